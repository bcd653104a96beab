// Plans the whole order at once: direct dimensions first, then moves and tightenings, and then a
// request for whatever is left out.
import ./comparison { Finding }
import ./dimensions { Answer }
import ./fitting { Goal }
import ./length { Limits }
import ./order { Order }
import ./remedies
import ./slots { Frame }

// Returns the order as the plan would leave it, or none while the workshop's figures can't be
// right.
pub fn plan_for(order: Order) -> Order? {
  if comparison.find_flaw(order) is not none { return none }

  // The plan's own requests are targets for the next plan, so this goes on until that one would
  // change nothing. The targets only ever narrow, and the second round is nearly always the last.
  var planned = copy order
  loop {
    next = refitted(planned)
    if next == planned and planned != order { return planned }
    requested = with_requests(next, order)
    if requested == planned { return planned }
    planned = requested
  }
}

// Returns the order with the direct dimensions that it lacks, and its limits fitted to its targets.
fn refitted(order: Order) -> Order {
  controlled = with_controls(order)
  goals = order.buyer.map(dimension => {
    limits = target(comparison.judge(order, dimension))
    is_met = lies_within(comparison.judge(controlled, dimension), limits)
    Goal { span: dimension.span, limits, is_met }
  })

  frame = Frame.of(controlled) else return controlled
  after = fitting.fitted(controlled, frame, goals) else return controlled
  if is_sound(after, goals) { after } else { controlled }
}

// The workshop has room, and every goal that was met still is.
fn is_sound(order: Order, goals: [Goal]) -> Bool {
  compared = comparison.compare(order)
  for at, goal in goals {
    if goal.is_met and not lies_within(compared.findings[at], goal.limits) { return false }
  }

  compared.flaw is none
}

// The limits that the plan aims to bring a buyer dimension within.
pub fn target(finding: Finding) -> Limits {
  dimension = finding.dimension
  if finding.verdict != :passes
      and dimension.concession is some(asked)
      and asked.answer != :refused {
    return asked.limits
  }

  dimension.drawn.limits
}

fn lies_within(finding: Finding, limits: Limits) -> Bool {
  finding.stack is some(stack) and stack.range.lies_within(limits)
}

// The findings that are outside their targets. After a plan, it could neither settle nor request
// these.
pub fn left_open(findings: [Finding]) -> List<Finding> {
  findings.filter(it => not lies_within(it, target(it)))
}

fn with_controls(order: Order) -> Order {
  var after = order
  for dimension in order.buyer {
    if comparison.judge(after, dimension).verdict != :uncontrolled { continue }
    control = remedies.direct_control(after, dimension) else continue
    after.add_control(dimension.span, control) catch _ { panic("the proposal has been tried") }
  }

  after
}

// Each dimension that had no concession before the plan gets the suggested one, if it needs it.
fn with_requests(take after: Order, before: Order) -> Order {
  for dimension in before.buyer {
    if dimension.concession is not none { continue }
    match remedies.least_concession(comparison.judge(after, dimension)) {
      some(limits) => after.request_concession(dimension.number, limits)
      none => after.withdraw_concession(dimension.number)
    } catch _ {
      panic("a suggested concession is wider than the drawing")
    }
  }

  after
}
