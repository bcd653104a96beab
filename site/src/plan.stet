// Plans the whole order at once: direct dimensions first, then moves and tightenings, and then a
// request for whatever is left out.
import ./bounds { Bound }
import ./comparison { Finding, judge }
import ./dimensions { BuyerDimension }
import ./easing
import ./fitting { Fit, Target }
import ./length { Limits }
import ./loops { has_lone_chains }
import ./order { Order }
import ./remedies
import ./sequence { is_workable }
import ./slots { Frame, is_refitted }

// Returns the order as the plan would leave it, or none while the workshop's figures can't be
// right.
pub fn plan_for(order: Order) -> Order? {
  claim (result is none) == not is_workable(order)

  // It leaves the workshop room, and changes nothing but what it's meant to. So no kept dimension
  // or existing concession changes, and no concession is granted.
  claim if result is some(after) {
    is_workable(after) and is_refitted(after, order) and only_requests(after.buyer, order.buyer)
  }

  // Whatever is within its target stays so.
  claim if result is some(after) {
    every at, was in order.buyer {
      limits = target(judge(order, was))
      if lies_within(judge(order, was), limits) {
        lies_within(judge(after, after.buyer[at]), limits)
      }
    }
  }

  // No dimension is unsettled.
  claim if result is some(after) {
    every at, was in order.buyer {
      is_no_worse(judge(after, after.buyer[at]), judge(order, was))
    }
  }

  if comparison.find_flaw(order) is not none { return none }

  // The plan's own requests are targets for the next plan, so this goes on until that one would
  // change nothing. The targets only ever narrow, and the second round is nearly always the last.
  var planned = with_requests(refitted(order), order)
  loop {
    // However many rounds it takes, they add up to no more than one plan may change.
    invariant is_refitted(planned, order) and only_requests(planned.buyer, order.buyer)

    next = refitted(planned)
    if next == planned { break }
    planned = with_requests(next, order)
  }

  if not is_sound(planned, order, targets_of(order)) { panic("a plan does no harm") }
  prove every at, was in order.buyer {
    is_no_worse(judge(planned, planned.buyer[at]), judge(order, was))
  } by {
    target_keeps_it_settled(planned, order, at)
  }

  planned
}

// What passed still passes, and what the buyer had conceded is still settled.
spec fn is_no_worse(now: Finding, was: Finding) -> Bool {
  (was.verdict != :passes or now.verdict == :passes)
    and (was.verdict != :conceded or now.verdict is :passes | :conceded)
}

proof fn target_keeps_it_settled(after: Order, before: Order, at: Size) {
  require only_requests(after.buyer, before.buyer) and at < before.buyer.size
  claim if judge(before, before.buyer[at]) returns was
      and judge(after, after.buyer[at]) returns now {
    is_no_worse(now, was) or (lies_within(was, target(was)) and not lies_within(now, target(was)))
  }
}

// Some dimensions that had no concession now await one, and the rest are as they were.
spec fn only_requests(after: [BuyerDimension], before: [BuyerDimension]) -> Bool {
  after.size == before.size and every at, was in before {
    after[at] == was
      or (was.concession is none
        and after[at].concession is some(asked)
        and asked.answer == :awaited
        and after[at] == BuyerDimension { ..was, concession: asked })
  }
}

// The workshop has room, and whatever was within its target still is.
fn is_sound(after: Order, before: Order, targets: [Limits]) -> Bool {
  claim if result {
    is_workable(after) and every at, limits in targets {
      if lies_within(judge(before, before.buyer[at]), limits) {
        lies_within(judge(after, after.buyer[at]), limits)
      }
    }
  }

  for at, limits in targets {
    if lies_within(judge(before, before.buyer[at]), limits)
        and not lies_within(judge(after, after.buyer[at]), limits) {
      return false
    }
  }

  comparison.find_flaw(after) is none
}

fn targets_of(order: Order) -> List<Limits> { order.buyer.map(it => target(judge(order, it))) }

// Returns the order with the direct dimensions that it lacks, and its limits fitted to its targets.
fn refitted(order: Order) -> Order {
  claim is_refitted(result, order) and result.buyer == order.buyer

  controlled = with_controls(order)
  targets = placed(targets_of(order), controlled)

  // The limits in force are only tried if the drawing gives no sound fit.
  if Frame.as_drawn(controlled) is some(frame)
      and sound_fit(controlled, frame, targets) is some(fit) {
    // With lone chains this fit is the best that there is, so any improvement is worth taking.
    if is_worth_taking(fit, controlled, targets)
        or (has_lone_chains(controlled.links()) and fit.improves_on(controlled)) {
      return fit.after
    }
  } else if sound_fit(controlled, Frame.as_it_stands(controlled), targets) is some(fit) {
    if is_worth_taking(fit, controlled, targets) { return fit.after }
  }

  // There's no sound fit, or it isn't worth taking. So the limits are only eased where they are.
  easing.eased(controlled, targets.filter(it => it.is_met).map(it => it.bound))
}

// Puts each buyer dimension's target between its points, and says whether the order meets it.
fn placed(targets: [Limits], order: Order) -> List<Target> {
  List.filled_by(targets.size, at => {
    (left, right) = order.places_of(order.buyer[at].span)
    Target { bound: Bound.of(left, right, targets[at]), is_met: is_met(order, at, targets[at]) }
  })
}

// Returns none if this frame gives no fit, or one that would do harm.
fn sound_fit(order: Order, frame: Frame, targets: [Target]) -> Fit? {
  claim if result is some(fit) {
    is_refitted(fit.after, order) and fit.after.buyer == order.buyer
  }

  fit = try fitting.fitted(order, frame, targets)
  if fit.after == order or is_sound(fit.after, order, targets.map(it => it.bound.limits())) {
    fit
  } else {
    none
  }
}

// Limits aren't shuffled for nothing, and a fit could differ in each round. So one that changes
// anything has to meet another target, or widen the narrowest range.
fn is_worth_taking(fit: Fit, before: Order, targets: [Target]) -> Bool {
  if fit.after == before { return true }
  for at, it in targets {
    if not it.is_met and is_met(fit.after, at, it.bound.limits()) { return true }
  }

  fit.widens_narrowest(before)
}

fn is_met(order: Order, at: Size, limits: Limits) -> Bool {
  lies_within(judge(order, order.buyer[at]), limits)
}

// The limits that the plan tries to bring a buyer dimension within.
pub fn target(finding: Finding) -> Limits {
  drawn = finding.dimension.drawn.limits
  if finding.verdict == :passes { drawn } else { finding.dimension.unrefused_limits() else drawn }
}

fn lies_within(finding: Finding, limits: Limits) -> Bool {
  finding.stack is some(stack) and stack.range.lies_within(limits)
}

// The findings that are outside their targets. After a plan, it could neither settle nor request
// these.
pub fn left_open(findings: [Finding]) -> List<Finding> {
  findings.filter(it => not lies_within(it, target(it)))
}

fn with_controls(order: Order) -> Order {
  claim is_refitted(result, order) and result.buyer == order.buyer

  var after = order
  for dimension in order.buyer {
    if judge(after, dimension).verdict != :uncontrolled { continue }
    control = remedies.direct_control(after, dimension) else continue
    after.add_control(dimension.span, control) catch _ { panic("the proposal has been tried") }
  }

  after
}

// Each dimension that had no concession before the plan gets the suggested one, if it needs it.
fn with_requests(take after: Order, before: Order) -> Order {
  proved require is_refitted(after, before) and only_requests(after.buyer, before.buyer)
  claim is_refitted(result, before) and only_requests(result.buyer, before.buyer)

  for dimension in before.buyer {
    invariant is_refitted(after, before) and only_requests(after.buyer, before.buyer)

    if dimension.concession is not none { continue }
    match remedies.least_concession(judge(after, dimension)) {
      some(limits) => after.request_concession(dimension.number, limits)
      none => after.withdraw_concession(dimension.number)
    } catch _ {
      panic("a suggested concession is wider than the drawing")
    }
  }

  after
}
