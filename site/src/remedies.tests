import ./notation
import ./samples { limits, mm, order_of, order_sized }

fn tightened_limits(order: Order) -> List<Limits>? {
  tightened(order, order.buyer[0]).map(after => after.workshop.map(it => it.limits()))
}

test "the loosest link gives up its tolerance first, and a link outside the chain gives none" {
  // The buyer allows 101.6 ±0.254, and the chain gives ±0.4.
  order = order_of(["AB 38.1 .1", "AD 139.7 .3", "DE 5 .9"], ["DB 4 .01"])
  expect tightened_limits(order)
    == some([limits("38", "38.2"), limits("139.55", "139.85"), limits("4.1", "5.9")])
}

test "only the side that's out is tightened, which is the other side of a link that's subtracted" {
  order = order_of(["AB 38 .2", "AD 139.7 .05"], ["DB 4 .01"])
  expect tightened_limits(order) == some([limits("37.9", "38.2"), limits("139.65", "139.75")])
}

test "a tightening goes by the moved limits, and leaves the move as it is" {
  var order = order_of(["AB 25 .3"], ["AB 1 .005"])
  expect tightened_limits(order) is none
  order.set_furthest(mm("0.4"))
  order.move_size(1, mm("0.4"))
  expect tightened(order, order.buyer[0])?.workshop[0].callout()
    == notation.read_callout("25.4", ".12", :mm)
}

test "a kept link gives up nothing, however loose it is" {
  var order = order_of(["AB 38.1 .1", "AD 139.7 .2"], ["DB 4 .01"])
  order.set_kept(2, true)
  expect tightened_limits(order) == some([limits("38.05", "38.15"), limits("139.5", "139.9")])
  order.set_kept(1, true)
  expect tightened_limits(order) is none
}

test "nothing is proposed that's finer than the workshop can hold" {
  var order = order_of(["AB 12.7 .2", "BC 12.7 .2"], ["AC 1 .004"])
  order.finest = 50 * length.micron
  expect tightened_limits(order) == some([limits("12.65", "12.75"), limits("12.65", "12.75")])
  order.finest = 51 * length.micron
  expect tightened_limits(order) is none
}

test "a chain that misses the buyer's limits altogether can't be tightened into them" {
  order = order_of(["AB 15 .1", "BC 15 .1"], ["AC 1 .01"])
  expect tightened_limits(order) is none
  expect direct_control(order, order.buyer[0]) is none
}

test "nothing is proposed while the workshop's dimensions contradict each other, anywhere" {
  expect tightened_limits(order_of(["AB 25.4 .5", "CD 10 .1", "DC 10 .1"], ["AB 1 .01"]))
    is not none
  order = order_of(["AB 25.4 .5", "CD 10 .1", "DC 11 .1"], ["AB 1 .01", "AE 4 .01"])
  expect tightened_limits(order) is none and direct_control(order, order.buyer[1]) is none
}

test "a direct dimension isn't offered if it can't fit between the points around it" {
  order = order_of(["AD 25.4 .1"], ["BC 2 .01", "BC .5 .01"])
  expect direct_control(order, order.buyer[0]) is none
  expect direct_control(order, order.buyer[1]) is not none
}

test "a tightening isn't offered if it would put a point before the one that it follows" {
  // C would be held to 25.65 mm at most, and B is at least 25.8 or 25.5 mm along.
  expect tightened_limits(order_of(["AC 25.5 .5", "AB 25.9 .1"], ["AC 1 .01"])) is none
  expect tightened_limits(order_of(["AC 25.5 .5", "AB 25.6 .1"], ["AC 1 .01"])) is not none
}

test "a huge tolerance is trimmed without a long wait" {
  order = order_of(["AB 2540 2000", "BC 2540 2000"], ["AC 200 .01"])
  expect tightened_limits(order) is not none
}

test "a direct dimension has the buyer's limits, rounded inward" {
  // The buyer's limits are 6.096 and 6.604 mm.
  order = order_of([], ["BA .25 .01"])
  expect direct_control(order, order.buyer[0])
    == Callout { nominal: 6_350_000, limits: limits("6.1", "6.6") }
}

test "a direct dimension isn't offered for a full drawing" {
  (nearly, full) = (order_sized(5, 99, 100), order_sized(5, 100, 1))
  expect direct_control(nearly, nearly.buyer[0]) is not none
  expect direct_control(full, full.buyer[0]) is none
}

test "a direct dimension isn't offered where there already is one" {
  order = order_of(["BA 25.4 .5"], ["AB 1 .01"])
  expect direct_control(order, order.buyer[0]) is none
}

test "a direct dimension isn't offered if the other dimensions leave only a sliver of it" {
  // The buyer allows up to 25.654 mm. These chains begin at 25.62 and at 25.61.
  sliver = order_of(["AB 13 .2", "BC 13.02 .2"], ["AC 1 .01"])
  expect direct_control(sliver, sliver.buyer[0]) is none
  enough = order_of(["AB 13 .2", "BC 13.01 .2"], ["AC 1 .01"])
  expect direct_control(enough, enough.buyer[0]) is not none
}

test "nor is a tightening offered that leaves only a sliver of what it tightens" {
  // W3 would be cut to 25.65 mm, and the other chain begins at 25.62 or at 25.61.
  expect tightened_limits(order_of(["AB 13 .2", "BC 13.02 .2", "AC 25.8 .2"], ["AC 1 .01"])) is none
  expect tightened_limits(order_of(["AB 13 .2", "BC 13.01 .2", "AC 25.8 .2"], ["AC 1 .01"]))
    == some([limits("12.8", "13.2"), limits("12.81", "13.21"), limits("25.6", "25.65")])
}

test "nothing is proposed while any dimension lacks room" {
  var order = order_of(["AB 25.4 .5", "CD 10 .019"], ["AB 1 .01", "DE 1 .01"])
  expect tightened_limits(order) is none and direct_control(order, order.buyer[1]) is none
  order.finest = 19 * length.micron
  expect tightened_limits(order) is not none and direct_control(order, order.buyer[1]) is not none
}

test "no proposal takes the room from a dimension that it leaves alone" {
  // A to C would be held to 25.65 mm, or 25.654 at most. B begins at 25.615 or at 25.61.
  for (near, is_offered) in [("AB 25.715 .1", false), ("AB 25.71 .1", true)] {
    expect (tightened_limits(order_of(["AC 25.5 .5", near], ["AC 1 .01"])) is not none)
      == is_offered
    open = order_of([near], ["AC 1 .01"])
    expect (direct_control(open, open.buyer[0]) is not none) == is_offered
  }
}

test "a direct dimension may be just as fine as the workshop can hold, and no finer" {
  var order = order_of([], ["AB 1 .002"])
  order.finest = 50 * length.micron
  expect direct_control(order, order.buyer[0])?.limits == limits("25.35", "25.45")
  order.finest = 51 * length.micron
  expect direct_control(order, order.buyer[0]) is none
}

test "a tightening is found when there's room in microns, but not in hundredths" {
  // The buyer allows 75.865 to 76.027 mm, and four links of ±0.02 need 0.16 mm of that.
  order = order_of(["AB 19 .1", "BC 19 .1", "CD 19 .1", "DE 19 .1"], ["AE 2.99 .0032"])
  expect tightened_limits(order) is not none
}

test "so is a direct dimension" {
  // The buyer's limits are 9.4742 and 9.5758 mm.
  var order = order_of([], ["AB .375 .002"])
  order.finest = 50 * length.micron
  expect direct_control(order, order.buyer[0])
    == Callout { nominal: 9_525_000, limits: limits("9.475", "9.575") }
}

test "a loose dimension straight between the points is tightened if the chain has no room" {
  order = order_of(["AB 12.7 .02", "BC 12.7 .02", "CA 25.4 .2"], ["AC 1 .001"])
  expect tightened_limits(order)
    == some([limits("12.68", "12.72"), limits("12.68", "12.72"), limits("25.38", "25.42")])
}

test "a concession asks for just what's needed" {
  // The chain reaches 25.9 mm, which is 1.01969 in.
  order = order_of(["AB 25.4 +.5/-.1"], ["AB 1 .0105"])
  expect least_concession(comparison.judge(order, order.buyer[0]))
    == limits(".9895", "1.02", :inches)
}

test "tightening succeeds when there's room, and leaves the workshop what it can hold" (
  a: u8,
  b: u8,
  c: u8,
  wanted: u8,
) {
  sizes = [a, b, c].map(n => "{Int(n) / 100}.{(Int(n) % 100).zero_pad(2)}")
  order = order_of(
    ["AB 12.7 {sizes[0]}", "AC 50.8 {sizes[1]}", "CD 12.7 {sizes[2]}"],
    ["DB 2 0.{(Int(wanted) % 40 + 4).zero_pad(3)}"],
  )
  if [a, b, c].any(n => n < 2) {
    expect tightened(order, order.buyer[0]) is none
    return
  }

  after = tightened(order, order.buyer[0]) else panic("±0.1 mm has room for three links of ±0.02")
  for dimension in after.workshop { expect dimension.limits().width() >= 2 * order.finest }
}

// The buyer's limits are drawn in ten-thousandths of an inch around 2 in. Returns the line for
// them, and the least and the most whole microns that they allow.
fn near_two_inches(above: u8, below: u8) -> (Text, Int, Int) {
  line = "DB 2 +.{Int(above).zero_pad(4)}/-.{Int(below).zero_pad(4)}"
  (line, 50_800 - Int(below) * 254 / 100, 50_800 + Int(above) * 254 / 100)
}

test "a lone chain is tightened just when the buyer leaves room for each of its links" (
  microns: [u8; 3],
  above: u8,
  below: u8,
) {
  set_time_limit(120s)
  sizes = microns.map(n => "0.{Int(n).zero_pad(3)}")
  (line, least, most) = near_two_inches(above, below)
  var order = order_of(["AB 12.7 {sizes[0]}", "AC 50.8 {sizes[1]}", "CD 12.7 {sizes[2]}"], [line])
  spread = microns.sum(n => Int(n))
  room = min(most, 50_800 + spread) - max(least, 50_800 - spread)

  // The three links share that room, and none may already be finer than the workshop can hold.
  order.finest = min(room / 6, Int(microns.min() else 0)) * length.micron
  expect tightened_limits(order) is not none
  order.finest += length.micron
  expect tightened_limits(order) is none
}

test "an uncontrolled dimension gets a direct one just when the workshop can hold it" (
  above: u8,
  below: u8,
) {
  (line, least, most) = near_two_inches(above, below)
  var order = order_of([], [line])
  order.finest = (most - least) / 2 * length.micron
  expect direct_control(order, order.buyer[0]) is not none
  order.finest += length.micron
  expect direct_control(order, order.buyer[0]) is none
}

type Letter = Int where 0 <= it <= 4
data Drawn { from: Letter, to: Letter, above: u8, below: u8 }

// Every point is an inch from the last, so the nominal sizes agree however the dimensions cross.
fn lines_for(drawn: [Drawn], unit: length.Unit) -> List<Text> {
  drawn.filter(it => it.from != it.to).map(it => {
    ends = "{"ABCDE"[it.from..it.from + 1]}{"ABCDE"[it.to..it.to + 1]}"
    nominal = notation.figure((it.from - it.to).abs() * length.inch, unit)
    step = if unit == :mm { 3 * length.micron } else { length.inch / 10_000 }
    "{ends} {nominal} +{notation.figure(it.above * step, unit)}/-{notation.figure(it.below * step, unit)}"
  })
}

test "settling one dimension never unsettles another" (workshop: [Drawn; 6], buyer: [Drawn; 3]) {
  set_time_limit(120s)
  (metric, inch) = (lines_for(workshop, :mm), lines_for(buyer, :inches))
  order = order_of(metric.map(it => it[..]), inch.map(it => it[..]))
  before = comparison.compare(order).findings
  for finding in before {
    control = direct_control(order, finding.dimension)
    controlled = if control is some(it) {
      with_control(order, finding.dimension.span, it)
    } else {
      none
    }

    for proposal in [tightened(order, finding.dimension), controlled] {
      after = proposal else continue
      for other in before {
        expect other.verdict != :passes
          or comparison.judge(after, other.dimension).verdict == :passes
      }
    }
  }
}
