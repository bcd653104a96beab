// Proposes ways to settle a dimension that doesn't pass. A proposal is tried on a copy of the
// order, and is only offered if the dimension then passes and the workshop still has room.
import ./chains { Step }
import ./comparison { Finding, Stack }
import ./dimensions { BuyerDimension, Span, WorkshopDimension }
import ./length { Callout, Grain, Limits, hundredth_mm, micron }
import ./order { Order }
import ./sequence { is_workable }

// A proposal is in round hundredths of a millimeter, unless there's only room for one in microns.
type Scale = Grain where it == hundredth_mm or it == micron
const scales: List<Scale> = [hundredth_mm, micron]

// Returns the order with the chain tightened until this dimension passes, or none if that would
// take a tolerance finer than the workshop can hold.
pub fn tightened(order: Order, dimension: BuyerDimension) -> Order? {
  claim if result is some(after) { is_cured(after, dimension) and is_trimmed(after, order) }
  claim if result is some(after) { is_workable(after) }

  for stack in stacks_to_trim(order, dimension) {
    for scale in scales {
      after = trim_chain(order, stack, dimension.drawn.limits, scale) else continue
      if is_cured(after, dimension) { return after }
    }
  }

  none
}

// The tightest chain needs the least trimming. If that won't do, a dimension that runs straight
// between the two points may.
fn stacks_to_trim(order: Order, dimension: BuyerDimension) -> List<Stack> {
  (left, right) = order.ends(dimension.span)
  straight = order.links().filter(it => it.left == left and it.right == right)
  [order.links(), straight].filter_map(links => comparison.worst_case(links, left, right)) catch _ {
    return []
  }
}

// Nothing has changed but the tightening of some workshop dimensions. None of those is kept, and
// each is within the limits that it had, and no finer than the workshop can hold.
spec fn is_trimmed(after: Order, before: Order) -> Bool {
  after.details == before.details
    and after.finest == before.finest
    and after.furthest == before.furthest
    and after.points == before.points
    and after.buyer == before.buyer
    and after.workshop.size == before.workshop.size
    and every at, was in before.workshop {
      now = after.workshop[at]
      now == was
        or (now == WorkshopDimension { ..was, tightened: now.tightened }
          and not was.is_kept
          and was.limits().low <= now.limits().low
          and now.limits().high <= was.limits().high
          and now.limits().high - now.limits().low >= 2 * before.finest)
    }
}

fn is_cured(order: Order, dimension: BuyerDimension) -> Bool {
  claim if result { comparison.judge(order, dimension).verdict == :passes }

  // A pass is worth nothing unless the workshop can still make the part, with room on every
  // dimension.
  claim if result { is_workable(order) }

  comparison.judge(order, dimension).verdict == :passes and comparison.find_flaw(order) is none
}

// Takes a little at a time from whichever end of the range is further out, so that both ends get
// their share before the links run out of room.
fn trim_chain(order: Order, stack: Stack, wanted: Limits, scale: Scale) -> Order? {
  claim if result is some(after) { is_trimmed(after, order) }

  var after = order
  var over = stack.range.high - wanted.high, under = wanted.low - stack.range.low
  while over > 0 or under > 0 {
    // The cuts so far have only narrowed limits that aren't kept.
    invariant is_trimmed(after, order)

    if over >= under {
      over -= try trim_loosest(edit after, stack.out, over, scale)
    } else {
      under -= try trim_loosest(edit after, stack.back, under, scale)
    }
  }

  after
}

// A cut takes an eighth of one link's share of the excess. That's small enough for the links to
// take turns and end up about even, and large enough that a huge excess takes few rounds. Any
// number near 8 would do as well, though it could change the figures that are proposed.
const cuts_per_share = 8

// Shortens a chain's reach at the link that strays furthest from its nominal size, and returns by
// how much. It goes by one mark of the scale, or faster when there's a long way to go.
fn trim_loosest(edit order: Order, steps: [Step], excess: Int, scale: Scale) -> Int? {
  proved require excess > 0
  claim is_trimmed(order, old order)

  least_width = 2 * order.finest
  links = steps.filter_map(
    step => order.workshop_dimension(step.link.number).map(it => (it, step.is_forward))
  )
  roomy = links.filter(((it, _)) => not it.is_kept and it.limits().width() > least_width)
  (loosest, is_forward) = try roomy.max_by(((dimension, is_upper)) => stray(dimension, is_upper))

  limits = loosest.limits()
  stride = length.round_up(excess / (cuts_per_share * steps.size) + 1, scale)
  cut = min(stride, limits.width() - least_width)
  trimmed = if is_forward {
    Limits { low: limits.low, high: limits.high - cut }
  } else {
    Limits { low: limits.low + cut, high: limits.high }
  }

  order.tighten(loosest.number, trimmed) catch _ {
    panic("a trimmed limit is within the ones that it had")
  }

  cut
}

fn stray(dimension: WorkshopDimension, is_upper: Bool) -> Int {
  (nominal, limits) = (dimension.nominal(), dimension.limits())
  if is_upper { limits.high - nominal } else { nominal - limits.low }
}

// Returns a workshop dimension straight between the buyer's two points, if adding it would make
// the buyer's dimension pass.
pub fn direct_control(order: Order, dimension: BuyerDimension) -> Callout? {
  claim if result is some(control) {
    control.is_in(:mm) and control.limits.lies_within(dimension.drawn.limits)
  }

  // It's no finer than the workshop can hold, and once it's added the buyer's dimension passes.
  claim if result is some(control) {
    control.limits.high - control.limits.low >= 2 * order.finest
      and with_control(order, dimension.span, control) is some(after)
      and is_cured(after, dimension)
      and is_workable(after)
  }

  claim if order.is_full(:workshop) { result is none }

  // Two dimensions between the same points would only confuse the workshop.
  ends = order.ends(dimension.span)
  if order.workshop.any(it => order.ends(it.span) == ends) { return none }

  for scale in scales {
    control = converted(dimension.drawn, scale) else continue

    // Trying it would show this too, but the plan may ask a hundred times.
    if control.limits.width() < 2 * order.finest { continue }
    after = try with_control(order, dimension.span, control)
    if is_cured(after, dimension) { return control }
  }

  none
}

// A buyer's figures in millimeters, with the limits rounded inward.
fn converted(drawn: Callout, scale: Scale) -> Callout? {
  limits = try drawn.limits.rounded_in(scale)
  nominal = length.round_down(drawn.nominal + scale / 2, scale).clamp(limits.low, limits.high)
  if nominal > 0 { Callout { nominal, limits } } else { none }
}

fn with_control(order: Order, span: Span, control: Callout) -> Order? {
  require control.is_in(:mm)

  var after = copy order
  after.add_control(span, control) catch _ { return none }
  after
}

// The least that the buyer would have to allow, to a thousandth of an inch. A side that's already
// met stays as the buyer drew it.
pub fn least_concession(finding: Finding) -> Limits? {
  claim if result is some(asked) {
    finding.stack is some(stack)
      and stack.range.lies_within(asked)
      and finding.dimension.drawn.limits.lies_within(asked)
  }

  // There's one for every range that's out, unless it goes below zero or to about 10 m.
  claim if finding.stack is some(stack)
      and 0 <= stack.range.low
      and stack.range.high <= length.longest - 25_400 {
    (result is none) == stack.range.lies_within(finding.dimension.drawn.limits)
  }

  // It asks for less than a thousandth of an inch more than is needed, and only on a side that's
  // out.
  claim if result is some(asked) and finding.stack is some(stack) {
    (worst, allowed) = (stack.range, finding.dimension.drawn.limits)
    (if worst.low < allowed.low {
      worst.low - asked.low < 25_400
    } else {
      asked.low == allowed.low
    })
      and (if worst.high > allowed.high {
        asked.high - worst.high < 25_400
      } else {
        asked.high == allowed.high
      })
  }

  (range, drawn) = ((try finding.stack).range, finding.dimension.drawn)
  covering = range.rounded_out(length.thousandth_inch)
  asked = Limits {
    low: if range.low < drawn.limits.low { covering.low } else { drawn.limits.low },
    high: if range.high > drawn.limits.high { covering.high } else { drawn.limits.high },
  }

  if finding.dimension.can_request(asked) { asked } else { none }
}
