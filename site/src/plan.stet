// Plans the whole order at once: direct dimensions first, then moves and tightenings, and then a
// request for whatever is left out.
import ./bounds { Bound }
import ./chains
import ./comparison { Finding }
import ./dimensions { Answer }
import ./easing
import ./fitting { Goal }
import ./length { Limits }
import ./order { Order }
import ./remedies
import ./slots { Frame }

// Returns the order as the plan would leave it, or none while the workshop's figures can't be
// right.
pub fn plan_for(order: Order) -> Order? {
  if comparison.find_flaw(order) is not none { return none }

  // The plan's own requests are targets for the next plan, so this goes on until that one would
  // change nothing. The targets only ever narrow, and the second round is nearly always the last.
  var planned = copy order
  loop {
    next = refitted(planned)
    if next == planned and planned != order { return planned }
    requested = with_requests(next, order)
    if requested == planned { return planned }
    planned = requested
  }
}

// Returns the order with the direct dimensions that it lacks, and its limits fitted to its targets.
fn refitted(order: Order) -> Order {
  targets = order.buyer.map(it => target(comparison.judge(order, it)))
  controlled = with_controls(order)
  was_met = met(controlled, targets)
  goals = List.filled_by(targets.size, at => {
    (left, right) = slots.places_of(order, order.buyer[at].span)
    Goal { target: Bound.of(left, right, targets[at]), is_met: was_met[at] }
  })

  // With lone chains, a fit from the drawing is the best that there is. Any other fit could differ
  // in each round, so it's only taken if it's clearly better.
  for is_from_drawing in [true, false] {
    frame = if is_from_drawing {
      Frame.as_drawn(controlled) else continue
    } else {
      Frame.as_it_stands(controlled)
    }

    after = fitting.fitted(controlled, frame, goals) else continue
    if after == controlled { return after }
    now_met = met(after, targets)
    if not is_sound(after, now_met, was_met) { continue }
    if now_met != was_met
        or narrowest_tightened(after) > narrowest_tightened(controlled) + fitting.allowance
        or (is_from_drawing and has_lone_chains(after) and eases(after, controlled)) {
      return after
    }

    break
  }

  easing.eased(controlled, goals.filter(it => it.is_met).map(it => it.target))
}

// Says whether each buyer dimension is within its target.
fn met(order: Order, targets: [Limits]) -> List<Bool> {
  List.filled_by(
    targets.size,
    at => lies_within(comparison.judge(order, order.buyer[at]), targets[at]),
  )
}

fn is_sound(order: Order, now_met: [Bool], was_met: [Bool]) -> Bool {
  for at, is_met in now_met {
    if was_met[at] and not is_met { return false }
  }

  comparison.find_flaw(order) is none
}

fn narrowest_tightened(order: Order) -> Int {
  order.workshop.filter(it => not it.is_kept).filter_map(it => it.tightened?.width()).min()
    else length.longest
}

// No two points are joined by more than one chain.
fn has_lone_chains(order: Order) -> Bool {
  links = order.links()
  for at, link in links {
    if (chains.tightest(links[..at], link.left, link.right) catch _ { return false }) is not none {
      return false
    }
  }

  true
}

// Some range is wider, or some size is nearer to its drawing.
fn eases(after: Order, before: Order) -> Bool {
  for at, was in before.workshop {
    now = after.workshop[at]
    if now.limits().width() > was.limits().width() or now.moved.abs() < was.moved.abs() {
      return true
    }
  }

  false
}

// The limits that the plan aims to bring a buyer dimension within.
pub fn target(finding: Finding) -> Limits {
  dimension = finding.dimension
  if finding.verdict != :passes
      and dimension.concession is some(asked)
      and asked.answer != :refused {
    return asked.limits
  }

  dimension.drawn.limits
}

fn lies_within(finding: Finding, limits: Limits) -> Bool {
  finding.stack is some(stack) and stack.range.lies_within(limits)
}

// The findings that are outside their targets. After a plan, it could neither settle nor request
// these.
pub fn left_open(findings: [Finding]) -> List<Finding> {
  findings.filter(it => not lies_within(it, target(it)))
}

fn with_controls(order: Order) -> Order {
  var after = order
  for dimension in order.buyer {
    if comparison.judge(after, dimension).verdict != :uncontrolled { continue }
    control = remedies.direct_control(after, dimension) else continue
    after.add_control(dimension.span, control) catch _ { panic("the proposal has been tried") }
  }

  after
}

// Each dimension that had no concession before the plan gets the suggested one, if it needs it.
fn with_requests(take after: Order, before: Order) -> Order {
  for dimension in before.buyer {
    if dimension.concession is not none { continue }
    match remedies.least_concession(comparison.judge(after, dimension)) {
      some(limits) => after.request_concession(dimension.number, limits)
      none => after.withdraw_concession(dimension.number)
    } catch _ {
      panic("a suggested concession is wider than the drawing")
    }
  }

  after
}
