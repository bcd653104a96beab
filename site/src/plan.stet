// Plans the whole order at once: direct dimensions first, then moves and tightenings, and then a
// request for whatever is left out.
import ./comparison { Finding }
import ./dimensions { Answer }
import ./length { Limits }
import ./order { Order }
import ./remedies

// Returns the order as the plan would leave it, or none while the workshop's figures can't be
// right.
pub fn plan_for(order: Order) -> Order? {
  if comparison.find_flaw(order) is not none { return none }
  with_requests(with_controls(order), order)
}

// The limits that the plan aims to bring a buyer dimension within.
pub fn target(finding: Finding) -> Limits {
  dimension = finding.dimension
  if finding.verdict != :passes
      and dimension.concession is some(asked)
      and asked.answer != :refused {
    return asked.limits
  }

  dimension.drawn.limits
}

fn lies_within(finding: Finding, limits: Limits) -> Bool {
  finding.stack is some(stack) and stack.range.lies_within(limits)
}

// The findings that are outside their targets. After a plan, it could neither settle nor request
// these.
pub fn left_open(findings: [Finding]) -> List<Finding> {
  findings.filter(it => not lies_within(it, target(it)))
}

fn with_controls(order: Order) -> Order {
  var after = order
  for dimension in order.buyer {
    if comparison.judge(after, dimension).verdict != :uncontrolled { continue }
    control = remedies.direct_control(after, dimension) else continue
    after.add_control(dimension.span, control) catch _ { panic("the proposal has been tried") }
  }

  after
}

// Each dimension that had no concession before the plan gets the suggested one, if it needs it.
fn with_requests(take after: Order, before: Order) -> Order {
  for dimension in before.buyer {
    if dimension.concession is not none { continue }
    limits = remedies.least_concession(comparison.judge(after, dimension)) else continue
    after.request_concession(dimension.number, limits) catch _ {
      panic("a suggested concession is wider than the drawing")
    }
  }

  after
}
