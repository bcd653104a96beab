// Short ways for the tests to write an order.
import ./dimensions { Side, Span }
import ./length { Limits, Unit }
import ./notation
import ./order { Order }

// The points are A, B, C, D and E, whose ids are 1 to 5. Each line reads like "AC 40 +0.2/-0.1".
pub fn order_of(workshop: [Str], buyer: [Str]) -> Order {
  var made = Order()
  for name in ["A", "B", "C", "D", "E"] { made.add_point(name) }
  for line in workshop { add_line(edit made, :workshop, line) }
  for line in buyer { add_line(edit made, :buyer, line) }
  made
}

fn add_line(edit made: Order, side: Side, line: Str) {
  [ends, distance, variation] = line.words().list() else panic("a line has three words")
  span = Span { from: Int(ends[0] - 'A') + 1, to: Int(ends[1] - 'A') + 1 }
  made.add_dimension(side, span, notation.read_callout(distance, variation, side.unit))
}

pub fn limits(low: Str, high: Str, unit: Unit = :mm) -> Limits {
  Limits { low: notation.read_distance(low, unit), high: notation.read_distance(high, unit) }
}
