// What goes on the inspection sheet.
import ./chains { Part, meets }
import ./comparison { Finding, lies_in }
import ./dimensions { Answer, WorkshopDimension }
import ./length { Limits, micron }
import ./order { Order }
import ./sequence { is_workable }
import ./wording

// A buyer's dimension, with the limits that are printed for it in millimeters.
pub data Requirement { finding: Finding, limits: Limits }

// `checks` are what's measured on each piece. `changes` are the departures from the two drawings,
// and `open_items` are what still stands in the way of agreement.
pub data Sheet {
  is_agreed: Bool,
  checks: List<WorkshopDimension>,
  requirements: List<Requirement>,
  changes: List<Text>,
  open_items: List<Text>,
}

pub fn sheet_for(order: Order) -> Sheet {
  claim result.checks == order.workshop and result.requirements.size == order.buyer.size

  // A sheet is agreed just when the buyer has a dimension, each one passes or has been conceded,
  // a part can be made with its points in their listed order, and every workshop dimension has
  // room.
  claim result.is_agreed
    == (not order.buyer.is_empty()
      and (every dimension in order.buyer {
        comparison.judge(order, dimension).verdict is :passes | :conceded
      })
      and is_workable(order))

  // The limits that are measured are the ones that the verdicts go by, moves and all.
  claim every at, check in result.checks { check.limits() == order.links()[at].limits }

  // The workshop never signs for limits that are finer than it can hold.
  claim if result.is_agreed {
    every check in result.checks { check.limits().high - check.limits().low >= 2 * order.finest }
  }

  // A draft always says why it's one.
  claim result.is_agreed == result.open_items.is_empty()

  // Each moved, tightened or added dimension has a line among the changes, as does each concession
  // in force.
  claim result.changes.size
    == order.workshop.count(it => it.is_added or it.moved != 0 or it.tightened is not none)
      + result.requirements.count(
        it => it.finding.verdict != :passes
          and it.finding.dimension.concession?.answer == Answer.granted
      )

  // No printed limit is wider than the buyer agreed to.
  claim every at, requirement in result.requirements {
    agreed = order.buyer[at].agreed_limits()
    agreed.low <= requirement.limits.low and requirement.limits.high <= agreed.high
  }

  // Each row has its own dimension's verdict, and limits less than a micron inside those in force.
  // A dimension that passes is held to its drawing.
  claim every at, row in result.requirements {
    dimension = order.buyer[at]
    exact = if row.finding.verdict == :passes {
      dimension.drawn.limits
    } else {
      dimension.agreed_limits()
    }

    row.finding == comparison.judge(order, dimension)
      and 0 <= row.limits.low - exact.low < micron
      and 0 <= exact.high - row.limits.high < micron
  }

  // Whoever compares a row's worst case with its printed limits comes to the row's own verdict.
  claim every row in result.requirements {
    if row.finding.stack is some(stack) {
      (row.limits.low <= stack.range.low and stack.range.high <= row.limits.high)
        == (row.finding.verdict is :passes | :conceded)
    }
  }

  // An agreed sheet never disagrees with itself: a piece that meets its checks is within every one
  // of the buyer's limits, as they're printed.
  claim if result.is_agreed {
    every at, row in result.requirements {
      (left, right) = order.ends(order.buyer[at].span)
      every part: Part {
        if meets(part, order.links()) { lies_in(part, left, right, row.limits) }
      }
    }
  }

  compared = comparison.compare(order)
  Sheet {
    is_agreed: compared.is_agreed(),
    checks: order.workshop,
    requirements: compared.findings.map(requirement_of),
    changes: order.workshop.filter_map(wording.workshop_change)
      + compared.findings.filter_map(wording.buyer_change),
    open_items: open_items(compared),
  }
}

// A dimension that passes is held to its drawing, even if a concession was once granted for it.
fn requirement_of(finding: Finding) -> Requirement {
  dimension = finding.dimension
  limits = if finding.verdict == :passes {
    dimension.drawn.limits
  } else {
    dimension.agreed_limits()
  }

  Requirement { finding, limits: length.shown_limits(limits) }
}

fn open_items(compared: comparison.Comparison) -> List<Text> {
  claim result.is_empty() == compared.is_agreed()

  var items = List<Text>()
  if compared.findings.is_empty() { items.push(wording.no_buyer_dimensions) }
  if compared.flaw is some(flaw) { items.push(wording.explain_flaw(flaw)) }
  for finding in compared.unsettled() { items.push(wording.open_item(finding)) }
  items
}
