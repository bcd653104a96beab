import ./notation
import ./samples { limits, order_of }

fn verdicts(order: Order) -> List<Verdict> { compare(order).findings.map(it => it.verdict) }

fn range_of(order: Order) -> Limits? { compare(order).findings[0].stack?.range }

fn cramped(order: Order) -> List<Int> {
  if find_flaw(order) is some(:cramped(links)) { links.map(it => it.number) } else { [] }
}

test "a dimension from the other end collects the tolerance of both links" {
  order = order_of(["AB 38.1 +.1/-.2", "AD 139.7 +.3/-.05"], ["DB 4 .015"])
  expect range_of(order) == limits("101.45", "102.1")
  expect verdicts(order) == [:outside]
  expect compare(order).findings[0].excess() == some((-231_000, 119_000))
}

test "a range that just touches both limits passes, and a micron more on either side fails" {
  expect verdicts(order_of(["AB 25.4 .254"], ["AB 1 .01"])) == [:passes]
  expect verdicts(order_of(["AB 25.4 +.255/-.254"], ["AB 1 .01"])) == [:outside]
  expect verdicts(order_of(["AB 25.4 +.254/-.255"], ["AB 1 .01"])) == [:outside]
}

test "a range that would pass if the limit were rounded to the nearest micron fails" {
  // The buyer's upper limit is 25.5016 mm.
  expect verdicts(order_of(["AB 25.4 +.102/0"], ["AB 1 .004"])) == [:outside]
  expect verdicts(order_of(["AB 25.4 +.101/0"], ["AB 1 .004"])) == [:passes]
}

test "a narrow range in the wrong place fails" {
  expect verdicts(order_of(["AB 26 .01"], ["AB 1 .01"])) == [:outside]
}

test "a dimension with no chain is uncontrolled, even with a concession" {
  var order = order_of(["AB 10 .1", "CD 10 .1"], ["AD 1 .5"])
  order.request_concession(1, limits(".1", "5", :inches))
  order.record_answer(1, :granted, "")
  expect verdicts(order) == [:uncontrolled] and not compare(order).is_agreed()
}

test "a concession settles a dimension only if it's granted, and covers the range" {
  var order = order_of(["AB 25.4 .5"], ["AB 1 .01"])
  order.request_concession(1, limits(".98", "1.02", :inches))
  expect verdicts(order) == [:outside]
  order.record_answer(1, :granted, "")
  expect verdicts(order) == [:conceded] and compare(order).is_agreed()

  order.request_concession(1, limits(".98", "1.019", :inches))
  order.record_answer(1, :granted, "")
  expect verdicts(order) == [:outside]
}

test "two chains that each fail alone can pass together" {
  order = order_of(["AB 10 .1", "BC 15.2 .1", "AC 25.6 .3"], ["AC 1 .005"])
  expect range_of(order) == limits("25.3", "25.4")
  expect verdicts(order) == [:passes]
}

test "nothing passes on dimensions that contradict each other" {
  order = order_of(["AB 10 .1", "BC 10 .1", "AC 25.4 .1"], ["AC 1 .01", "AE 2 .01"])
  expect verdicts(order) == [:contradictory, :uncontrolled]
  expect compare(order).flaw is some(:contradiction(_))
}

test "points that are listed out of order are noticed, and hold up the agreement" {
  order = order_of(["AB 50.8 .1", "AD 25.4 .1"], ["AB 2 .01"])
  expect verdicts(order) == [:passes] and not compare(order).is_agreed()
  expect compare(order).flaw is some(:out_of_order(first, second))
    and (first.name, second.name) == ("B", "D")
}

test "a point that's out of order is noticed behind a neighbor with a loose tolerance" {
  // B may be on either side of both A and C, but C is always before A.
  order = order_of(["AD 25.4 .1", "BD 25.4 1", "CD 26 .1"], ["AD 1 .01"])
  expect verdicts(order) == [:passes] and not compare(order).is_agreed()
}

test "a dimension that's too long for its place is noticed, though no chain joins it to the rest" {
  too_long = order_of(["AD 25.4 .1", "BC 25.602 .101"], ["AD 1 .01"])
  expect verdicts(too_long) == [:passes] and not compare(too_long).is_agreed()

  // One exact part meets these, which only a workshop that makes no error can agree to.
  var just_fits = order_of(["AD 25.4 .1", "BC 25.601 .101"], ["AD 1 .01"])
  expect cramped(just_fits) == [1, 2]
  just_fits.finest = 0
  expect compare(just_fits).is_agreed()
}

test "the longest dimensions, end to end, are no flaw" {
  var order = order_of(["AB 10000 0", "BC 10000 0", "DE 10000 0"], [])
  order.finest = 0
  expect find_flaw(order) is none
  expect find_flaw(order_of(["AB 10000 +0/-.04", "BC 10000 +0/-.04", "DE 10000 +0/-.04"], []))
    is none
}

test "a mistyped overall length that only one part meets is a draft, though its verdict stands" {
  var order = order_of(["AB 12.6 .1", "BC 12.6 .1", "AC 25.9 .5"], ["CA 1 .002"])
  expect verdicts(order) == [:passes] and range_of(order) == limits("25.4", "25.4")
  expect cramped(order) == [1, 2, 3] and not compare(order).is_agreed()
  order.finest = 0
  expect compare(order).is_agreed()
}

test "a room of exactly twice the finest is enough, and a micron less isn't" {
  enough = order_of(["AB 12.6 .1", "BC 12.6 .1", "AC 25.86 .5"], ["CA 1 .002"])
  expect range_of(enough) == limits("25.36", "25.4") and compare(enough).is_agreed()

  var order = order_of(["AB 12.6 .1", "BC 12.6 .1", "AC 25.861 .5"], ["CA 1 .002"])
  expect cramped(order) == [1, 2, 3] and not compare(order).is_agreed()
  order.finest = 19 * length.micron
  expect compare(order).is_agreed()
}

test "the order of the points can take the room, which leaves the worst case as it was" {
  order = order_of(["AB 25.4 .2", "AC 25 .2", "DE 9 .1"], ["BA 1 .010"])
  expect verdicts(order) == [:passes] and range_of(order) == limits("25.2", "25.6")
  expect cramped(order) == [1, 2] and not compare(order).is_agreed()
}

test "a contradiction or a disorder is reported before a lack of room" {
  expect find_flaw(order_of(["DE 9 0", "AB 10 .1", "BA 11 .1"], [])) is some(:contradiction(_))
  expect find_flaw(order_of(["DE 9 0", "AB 11 .1", "AC 10 .1"], [])) is some(:out_of_order(_, _))
}

test "close points can have a worst case below zero" {
  order = order_of(["AB 10 .2", "AC 10.3 .2"], ["BC .012 .01"])
  expect range_of(order) == Limits { low: -100_000, high: 700_000 } and find_flaw(order) is none
}

test "an order with nothing to check isn't agreed" { expect not compare(Order()).is_agreed() }

type Place = Int where 0 <= it <= 3
type Small = Int where 0 <= it <= 3
data Drawn { from: Place, to: Place, low: Small, width: Small }

// The points A to D are at places 0 to 3 in the list, and the limits are whole millimeters up to 4.
fn sketched(drawn: [Drawn]) -> Order {
  lines = drawn.map(it => {
    ends = "{"ABCD"[it.from..it.from + 1]}{"ABCD"[it.to..it.to + 1]}"
    "{ends} 5 -{5 - high_of(it)}/-{5 - it.low}"
  })

  order_of(lines.map(it => it[..]), [])
}

fn high_of(drawn: Drawn) -> Int { min(drawn.low + drawn.width, 4) }

// Tries every place for each of the four points, and keeps the parts that meet the drawing.
fn every_part(drawn: [Drawn]) -> List<List<Int>> {
  var parts = List<List<Int>>()
  for b in -12..=12 {
    for c in -12..=12 {
      for d in -12..=12 {
        at = [0, b, c, d]
        if drawn.all(
          it => it.low <= at[max(it.from, it.to)] - at[min(it.from, it.to)] <= high_of(it)
        ) {
          parts.push(at)
        }
      }
    }
  }

  parts
}

fn is_in_order(places: List<Int>) -> Bool { places[0] <= places[1] <= places[2] <= places[3] }

fn check_flaw(drawn: [Drawn]) {
  parts = every_part(drawn)
  var order = sketched(drawn)
  order.finest = 0
  flaw = find_flaw(order)
  expect (flaw is none) == parts.any(is_in_order)
  expect (flaw is some(:contradiction(_))) == parts.is_empty()

  // What's blamed really is at fault. A point's id and a dimension's number count from 1.
  if flaw is some(:out_of_order(first, second)) {
    expect first.id < second.id
      and parts.all(places => places[second.id - 1] < places[first.id - 1])
  }

  if flaw is some(:misfits(numbers)) {
    expect not every_part(numbers.map(number => drawn[number - 1])).any(is_in_order)
  }

  for needed in 1..=3 {
    order.finest = needed * length.millimeter / 2
    expect cramped(order) == with_less_room(drawn, parts.filter(is_in_order), needed)
    expect flaw is none or find_flaw(order) == flaw
  }
}

// Numbers the dimensions that vary by less than so many millimeters over these parts.
fn with_less_room(drawn: [Drawn], parts: [List<Int>], needed: Int) -> List<Int> {
  var numbers = List<Int>()
  for at, it in drawn {
    sizes = parts.map(places => (places[it.to] - places[it.from]).abs())
    if (sizes.max() else continue) - (sizes.min() else continue) < needed { numbers.push(at + 1) }
  }

  numbers
}

test "there's a flaw just when no part can be made in the listed order, or a dimension lacks room" (
  drawn: [Drawn; 5],
  count: Small,
) {
  set_time_limit(120s)
  check_flaw(drawn[..count + 2].filter(it => it.from != it.to))
}

// Random drawings seldom have a flaw that no two neighbors show, so this tries a small world whole.
test "the same holds of every drawing of three dimensions that are short, long or loose" {
  set_time_limit(120s)
  var choices = List<Drawn>()
  for (from, to) in [(0, 1), (0, 2), (0, 3), (2, 1), (3, 1), (3, 2)] {
    for (low, width) in [(1, 0), (2, 0), (0, 3)] { choices.push(Drawn { from, to, low, width }) }
  }

  for third in 0..choices.size {
    for second in 0..third {
      for first in 0..second {
        check_flaw([choices[first], choices[second], choices[third]])
      }
    }
  }
}

type Far = Int where 0 <= it <= 11
data Measured { from: Far, to: Far, error: Small, spread: u8 }

// Floyd and Warshall's table of how far each point can lie beyond each other one.
fn farthest(links: [Link]) -> Map<(Int, Int), Int> {
  var most = Map<(Int, Int), Int>()
  for link in links {
    keep_least(edit most, (link.left, link.right), link.limits.high)
    keep_least(edit most, (link.right, link.left), -link.limits.low)
  }

  for via in 1..=12 {
    for from in 1..=12 {
      for to in 1..=12 {
        total = (most.get((from, via)) else continue) + (most.get((via, to)) else continue)
        keep_least(edit most, (from, to), total)
      }
    }
  }

  most
}

fn keep_least(edit most: Map<(Int, Int), Int>, ends: (Int, Int), size: Int) {
  most[ends] = min(most.get(ends) else size, size)
}

test "on a tangled drawing of twelve points, the search ends with another method's answer" (
  drawn: [Measured; 24],
) {
  set_time_limit(120s)
  var order = Order()
  for id in 1..=12 { order.add_point("{id}") }
  for it in drawn.filter(it => it.from != it.to) {
    nominal = (it.from - it.to).abs() * length.inch + it.error * 20 * length.micron
    spread = Int(it.spread) * length.micron
    callout = notation.callout_of(nominal, Limits { low: -spread, high: spread })
    order.add_dimension(:workshop, dimensions.Span { from: it.from + 1, to: it.to + 1 }, callout)
  }

  most = farthest(order.links())
  for far in 2..=12 {
    if not most.has((1, far)) {
      expect worst_case(order.links(), 1, far) is none
    } else if most.any(((from, to), size) => from == to and size < 0 and most.has((1, to))) {
      expect worst_case(order.links(), 1, far) fails Contradiction { .. }
    } else {
      range = worst_case(order.links(), 1, far)?.range else panic("they're joined")
      expect most.get((1, far)) == range.high and most.get((far, 1)) == -range.low
    }
  }
}
