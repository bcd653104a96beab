// Tries the whole plan on tangled drawings, where only some of its rules are promised.
import random
import ./comparison
import ./dimensions { Answer, Concession, Span }
import ./example
import ./length { Callout, Limits, hundredth_mm, micron }
import ./order { Order }
import ./plan
import ./planning { figures, planned }
import ./remedies
import ./samples { limits, mm, order_of }

// Both drawings describe one instrument, each with its own small errors. Some points may be close.
fn tangle(seed: u64, points: Size, extra_links: Int, buyers: Int) -> Order {
  var rng = random.new(seed), order = Order(), places: List<Int> = [0]
  grain = if rng.below(4) == 0 { micron } else { hundredth_mm }
  order.finest = [20, 20, 0, 25][rng.below(4)] * micron
  order.set_furthest([0, 100, 255, 1000][rng.below(4)] * micron)
  for at in 0..points {
    order.add_point("P{at}")
    places.push(
      places[at]
        + if rng.below(12) == 0 { mm("0.5") } else { (5 + rng.below(20)) * length.millimeter }
    )
  }

  for at in 1..points + extra_links {
    to = if at < points { at } else { 1 + rng.below(points - 1) }
    from = if rng.below(2) == 0 { to - 1 } else { rng.below(to) }
    if rng.below(15) == 0 { continue }
    nominal = places[to] - places[from] + length.round_down((rng.below(200) - 100) * micron, grain)
    (below, above) = (
      length.round_up((25 + rng.below(250)) * micron, grain),
      length.round_up((25 + rng.below(250)) * micron, grain),
    )
    drawn = Callout { nominal, limits: Limits { low: nominal - below, high: nominal + above } }
    var next = copy order
    number = next.add_dimension(:workshop, Span { from: from + 1, to: to + 1 }, drawn)
    if rng.below(6) == 0 {
      next.tighten(number, Limits { ..drawn.limits, low: nominal - order.finest })
    }

    if rng.below(6) == 0 { next.move_size(number, min(order.furthest, mm("0.1"))) }
    next.set_kept(number, rng.below(8) == 0)
    if comparison.find_flaw(next) is none { order = next }
  }

  for _ in 0..buyers {
    to = 1 + rng.below(points - 1)
    from = rng.below(to)
    nominal = length.round_up(
      places[to] - places[from] + (rng.below(400) - 100) * micron,
      length.thousandth_inch,
    )
    either_way = (1 + rng.below(15)) * length.thousandth_inch
    drawn = Callout {
      nominal,
      limits: Limits { low: nominal - either_way, high: nominal + either_way },
    }

    number = order.add_dimension(:buyer, Span { from: to + 1, to: from + 1 }, drawn)
    if rng.below(5) != 0 { continue }
    order.request_concession(number, Limits {
      ..drawn.limits,
      high: drawn.limits.high + either_way,
    })

    order.record_answer(number, Answer.all[rng.below(3)], "")
  }

  order
}

fn is_within_targets(order: Order, findings: [comparison.Finding]) -> Bool {
  findings.all(it => {
    comparison.judge(order, it.dimension).stack is some(stack)
      and stack.range.lies_within(plan.target(it))
  })
}

fn check(order: Order) {
  after = planned(order)
  expect comparison.find_flaw(after) is none
  for at, was in order.workshop { expect not was.is_kept or after.workshop[at] == was }

  before = comparison.compare(order).findings
  for at, was in before {
    now = comparison.judge(after, after.buyer[at])
    expect now.verdict.is_settled or not was.verdict.is_settled
    expect is_within_targets(after, [was]) or not is_within_targets(order, [was])
    suggested = remedies.least_concession(now).map(asked => Concession { limits: asked })
    expect now.dimension.concession
      == if was.dimension.concession is none { suggested } else { was.dimension.concession }
  }
}

type Extra = Int where 0 <= it <= 6

test "on any drawing, a plan does no harm, and leaves nothing for the next" (
  seed: u64,
  extra: Extra,
) {
  set_time_limit(120s)
  check(tangle(seed, 7, extra, 7))
}

test "with lone chains, no range could be 0.02 mm wider, and no move that much shorter" (
  seed: u64,
) {
  set_time_limit(120s)
  order = tangle(seed, 7, 0, 7)
  after = planned(order)
  met = comparison.compare(order).findings.filter(it => is_within_targets(after, [it]))
  met_after = comparison.compare(after).findings.filter(it => is_within_targets(after, [it]))
  for dimension in after.workshop {
    if dimension.is_kept { continue }
    (now, step) = (dimension.limits(), mm("0.02"))
    for wider in [Limits { ..now, low: now.low - step }, Limits { ..now, high: now.high + step }] {
      var tried = copy after
      tried.tighten(dimension.number, wider) catch _ { continue }
      expect not is_within_targets(tried, met + met_after)
    }

    if dimension.moved.abs() < step { continue }
    var tried = copy after
    tried.move_size(
      dimension.number,
      dimension.moved - if dimension.moved > 0 { step } else { -step },
    )
    expect not is_within_targets(tried, met + met_after) or comparison.find_flaw(tried) is not none
  }
}

test "a direct dimension beside a chain leaves that chain alone, but for what another needs" {
  var order = example.forceps()
  control = remedies.direct_control(order, order.buyer[1]) else panic("B2 can have one")
  order.add_control(order.buyer[1].span, control)
  expect figures(planned(order)) == [
    "24.00 ±0.20", "38.00 ±0.15", "70.00 ±0.25", "32.00 +0/−0.20", "115.95 ±0.50", "12.70 ±0.38",
  ]
}

test "a loose dimension across a chain isn't moved along with it" {
  var order = order_of(["AB 25 .1", "BC 25 .1", "AC 50 1"], ["AB 1 .01"])
  order.set_furthest(mm("1"))
  expect figures(planned(order)) == ["25.25 ±0.10", "25.00 ±0.10", "50.00 ±1.00"]
}

test "a close one is moved along, so that a part can still be made" {
  var order = order_of(["AB 25 .05", "BC 25 .05", "AC 50 .05"], ["AB 1 .005"])
  order.set_furthest(mm("1"))
  after = planned(order)
  expect comparison.compare(after).is_agreed() and after.workshop.all(it => it.tightened is none)
  expect after.workshop.all(it => it.moved != 0)
}

test "a tight spot in one place doesn't stop the plan in another" {
  // A to C has 0.05 mm of room, so no part is 0.02 mm inside all three of its dimensions.
  order = order_of(["AB 12.6 .1", "BC 12.6 .1", "AC 25.85 .5", "DE 25.4 .5"], ["DE 1 .01"])
  expect figures(planned(order)) == ["12.60 ±0.10", "12.60 ±0.10", "25.85 ±0.50", "25.40 ±0.25"]
}

test "no point is pushed past the next one" {
  // C would be held to 25.654 mm at most, and B is at least 25.8 mm along.
  var order = order_of(["AC 25.5 .5", "AB 25.9 .1"], ["AC 1 .01"])
  expect planned(order).workshop == order.workshop
  order.set_furthest(mm("0.5"))
  expect comparison.compare(planned(order)).is_agreed()
}

test "limits that were set by hand stay, if the plan's would be no wider" {
  var order = order_of(["AB 25.4 .5"], ["AB 1 .01"])
  order.tighten(1, limits("25.146", "25.654"))
  expect planned(order) == order
}

type Pick = Int where 0 <= it <= 7
data Odd { from: Pick, to: Pick, nominal: Pick, low: Pick, width: Pick, is_kept: Bool }

// These are at or near the ends of what can be entered. They're in microns, or in the buyer's
// grain.
const odd_sizes = [0, 1, 25, 40, 50, 1000, 9_999_960, 10_000_000]

fn odd_callout(odd: Odd, grain: Int) -> Callout? {
  (nominal, low) = (odd_sizes[odd.nominal] * grain, odd_sizes[odd.low] * grain)
  high = low + odd_sizes[odd.width] * grain
  if nominal == 0 or high > length.longest or odd.from % 4 == odd.to % 4 { return none }
  Callout { nominal, limits: Limits { low, high } }
}

test "nor do the oddest figures upset it" (
  workshop: [Odd; 6],
  buyer: [Odd; 4],
  finest: Pick,
  furthest: Pick,
) {
  set_time_limit(120s)
  var order = order_of([], [], points: 4)
  order.finest = odd_sizes[finest % 4] * micron
  order.set_furthest(odd_sizes[furthest] * micron)
  for odd in workshop {
    drawn = odd_callout(odd, micron) else continue
    var next = copy order
    number =
      next.add_dimension(:workshop, Span { from: odd.from % 4 + 1, to: odd.to % 4 + 1 }, drawn)
    next.set_kept(number, odd.is_kept and odd.from > 3)
    if comparison.find_flaw(next) is none { order = next }
  }

  for odd in buyer {
    drawn = odd_callout(odd, 127 * (1 + odd.from % 2 * 6)) else continue
    order.add_dimension(:buyer, Span { from: odd.from % 4 + 1, to: odd.to % 4 + 1 }, drawn)
  }

  check(order)
}

test "an order with nothing in it has nothing to change" { expect planned(Order()) == Order() }
