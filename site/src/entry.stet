// A dimension as it's being typed in, and what's wrong with it so far.
import ./chains { PointId }
import ./dimensions { Span }
import ./length { Callout, Unit }
import ./notation
import ./order { Order }

pub data Entry {
  from: PointId? = none,
  to: PointId? = none,
  distance: Text = "",
  variation: Text = "",
}

pub type Field = from | to | distance | variation
pub data Slip { field: Field, message: Text }

pub type Outcome = ready(Span, Callout) | unfinished(Slip)

pub fn Entry.of(span: Span, drawn: Callout, unit: Unit) -> Entry {
  Entry {
    from: span.from,
    to: span.to,
    distance: notation.figure(drawn.nominal, unit),
    variation: notation.variation(drawn, unit),
  }
}

pub fn Entry.read(self, order: Order, unit: Unit) -> Outcome {
  (span, drawn) = (@span(order), @callout(unit)) catch slip { return :unfinished(slip) }
  :ready(span, drawn)
}

// A point may have been removed since it was chosen.
fn Entry.span(self, order: Order) -> Span fails Slip {
  from = order.points.first_where(it => it.id == @from)?.id
    else fail Slip { field: :from, message: "Choose the point that it's measured from." }
  to = order.points.first_where(it => it.id == @to)?.id
    else fail Slip { field: :to, message: "Choose the point that it's measured to." }
  if from == to {
    fail Slip { field: :to, message: "Choose two different points." }
  }

  Span { from, to }
}

fn Entry.callout(self, unit: Unit) -> Callout fails Slip {
  nominal = notation.read_distance(@distance, unit) catch mistake {
    fail Slip { field: :distance, message: "Distance: {mistake.explain(unit)}" }
  }

  notation.callout_of(nominal, notation.read_variation(@variation, unit)) catch mistake {
    fail Slip { field: :variation, message: "Variation: {mistake.explain(unit)}" }
  }
}
