// What goes on the inspection sheet.
import ./comparison { Finding }
import ./dimensions { Side, WorkshopDimension }
import ./length { Limits }
import ./notation
import ./order { Order }
import ./wording

// A buyer's dimension, with the limits that are printed for it in millimeters.
pub data Requirement { finding: Finding, limits: Limits }

// `checks` are what's measured on each piece. `changes` are the departures from the two drawings,
// and `open_items` are what still stands in the way of agreement.
pub data Sheet {
  is_agreed: Bool,
  checks: List<WorkshopDimension>,
  requirements: List<Requirement>,
  changes: List<Text>,
  open_items: List<Text>,
}

pub fn sheet_for(order: Order) -> Sheet {
  claim result.checks == order.workshop and result.requirements.size == order.buyer.size

  // A sheet is only agreed if every one of the buyer's dimensions passes or has been conceded.
  claim if result.is_agreed {
    every dimension in order.buyer {
      comparison.judge(order, dimension).verdict is :passes | :conceded
    }
  }

  // No printed limit is wider than the buyer agreed to.
  claim every at, requirement in result.requirements {
    agreed = order.buyer[at].agreed_limits()
    agreed.low <= requirement.limits.low and requirement.limits.high <= agreed.high
  }

  compared = comparison.compare(order)
  Sheet {
    is_agreed: compared.is_agreed(),
    checks: order.workshop,
    requirements: compared.findings.map(requirement_of),
    changes: order.workshop.filter_map(workshop_change) + compared.findings.filter_map(concession),
    open_items: open_items(compared),
  }
}

// A dimension that passes is held to its drawing, even if a concession was once granted for it.
fn requirement_of(finding: Finding) -> Requirement {
  dimension = finding.dimension
  limits = if finding.verdict == :passes {
    dimension.drawn.limits
  } else {
    dimension.agreed_limits()
  }

  Requirement { finding, limits: wording.shown_limits(limits) }
}

fn workshop_change(dimension: WorkshopDimension) -> Text? {
  (tag, now) = (Side.workshop.tag(dimension.number), notation.written(dimension.callout(), :mm))
  if dimension.is_added {
    return "{tag} is added to the workshop's drawing, as {now} mm."
  }

  if dimension.tightened is none { return none }
  "{tag} is tightened from {notation.written(dimension.drawn, :mm)} to {now} mm."
}

fn concession(finding: Finding) -> Text? {
  dimension = finding.dimension
  asked = try dimension.concession
  if finding.verdict == :passes or asked.answer != :granted { return none }
  reference = if asked.reference.is_empty() { "" } else { " ({asked.reference})" }
  "{Side.buyer.tag(dimension.number)} is accepted by concession at {wording.in_inches(dimension, asked.limits)}{reference}."
}

fn open_items(compared: comparison.Comparison) -> List<Text> {
  var items = List<Text>()
  if compared.findings.is_empty() {
    items.push("None of the buyer's dimensions has been entered.")
  }

  if compared.flaw is some(flaw) { items.push(wording.explain_flaw(flaw)) }
  for finding in compared.unsettled() {
    items.push(
      "{Side.buyer.tag(finding.dimension.number)}: {wording.explain(finding)}{unanswered(finding)}"
    )
  }

  items
}

fn unanswered(finding: Finding) -> Str {
  match finding.dimension.concession?.answer else return "" {
    :awaited => " A concession has been requested."
    :refused => " A concession was refused."
    :granted => " The concession doesn't cover that."
  }
}
