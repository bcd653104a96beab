// Lengths, the two drawings' units, and rounding. Every length is a whole number of nanometers, so
// a figure in inches and one in millimeters are compared with no rounding at all.
import json { Json }

pub const millimeter = 1_000_000
pub const inch = 25_400_000

// No figure on a drawing may be longer than this, which keeps every sum far from overflowing.
pub const longest = 10_000 * millimeter

// The distance between two marks on a scale, such as a hundredth of a millimeter.
pub type Grain = Int where 1 <= it <= inch

pub const micron: Grain = millimeter / 1000
pub const hundredth_mm: Grain = millimeter / 100
pub const thousandth_inch: Grain = inch / 1000

// A drawing's figures are multiples of its unit's grain. That's 0.001 mm, or 0.000005 in, which is
// fine enough for five decimal places and for sixty-fourths.
pub table Unit | symbol: Str | grain: Grain | usual_places: Int {
  mm           | "mm"        | micron       | 2
  inches       | "in"        | 127          | 3
}

// Returns the length of so many millionths of this unit, or none if that's finer than its grain.
pub fn Unit.from_millionths(self, millionths: Int) -> Int? {
  claim if result is some(length) {
    // An inch is exactly 25.4 mm, and a millionth of a millimeter is a nanometer.
    length * 10 == millionths * (if self == :inches { 254 } else { 10 })
  }

  claim (result is none) == (millionths % (if self == :inches { 5 } else { 1000 }) != 0)

  match self {
    :mm => if millionths % 1000 == 0 { millionths } else { none }
    :inches => if millionths % 5 == 0 { millionths / 5 * 127 } else { none }
  }
}

// The inverse of `from_millionths`. It refuses to round, so an inch figure has to be on its grain.
pub fn Unit.to_millionths(self, length: Int) -> Int {
  require self == :mm or length % 127 == 0
  claim length * 10 == result * (if self == :inches { 254 } else { 10 })

  match self {
    :mm => length
    :inches => length / 127 * 5
  }
}

// Every length from `low` to `high`, with both ends included.
pub data Limits { low: Int, high: Int } where low <= high
pub Limits is Json

pub fn Limits.width(self) -> Int { @high - @low }

pub fn Limits.has(self, length: Int) -> Bool { @low <= length <= @high }

pub fn Limits.lies_within(self, outer: Limits) -> Bool {
  claim result == (every length: Int {
    if @has(length) { outer.has(length) }
  })

  outer.low <= @low and @high <= outer.high
}

pub fn Limits.is_on(self, grain: Grain) -> Bool { @low % grain == 0 and @high % grain == 0 }

pub fn Limits.shifted(self, amount: Int) -> Limits {
  Limits { low: @low + amount, high: @high + amount }
}

// The narrowest limits that hold both.
pub fn Limits.joined(self, other: Limits) -> Limits {
  Limits { low: min(@low, other.low), high: max(@high, other.high) }
}

// The lengths that lie within both. There have to be some.
pub fn Limits.shared(self, other: Limits) -> Limits {
  Limits { low: max(@low, other.low), high: min(@high, other.high) }
}

// Rounds a pair of limits toward each other. Returns none if no mark of the scale lies within them.
pub fn Limits.rounded_in(self, grain: Grain) -> Limits? {
  // Rounding never widens a limit, and takes less than one mark from each end.
  claim if result is some(rounded) {
    rounded.is_on(grain)
      and @low <= rounded.low < @low + grain
      and @high - grain < rounded.high <= @high
  }

  claim if result is none { @high - @low < grain }

  low = round_up(@low, grain)
  high = round_down(@high, grain)
  if low <= high { Limits { low, high } } else { none }
}

// Rounds a worst-case range outward, so that it never looks better than it is.
pub fn Limits.rounded_out(self, grain: Grain) -> Limits {
  claim result.is_on(grain)
  claim @low - grain < result.low <= @low and @high <= result.high < @high + grain

  Limits { low: round_down(@low, grain), high: round_up(@high, grain) }
}

// A buyer's limits as they're shown in millimeters. They're rounded inward, or left exact if
// they're too close together for that.
pub fn shown_limits(limits: Limits) -> Limits {
  claim limits.low <= result.low and result.high <= limits.high
  claim result.low - limits.low < micron and limits.high - result.high < micron
  claim if limits.high - limits.low >= micron { result.is_on(micron) }

  limits.rounded_in(micron) else limits
}

// The workshop's figures are whole microns, so a reader who compares the printed range with the
// printed limits always comes to the page's own verdict.
pub proof fn shown_limits_agree(range: Limits, limits: Limits) {
  require range.is_on(micron)
  claim if shown_limits(limits) returns shown {
    range.lies_within(shown) == range.lies_within(limits)
  }
}

pub fn round_down(length: Int, grain: Grain) -> Int { length.floor_div(grain) * grain }

pub fn round_up(length: Int, grain: Grain) -> Int { round_down(length + grain - 1, grain) }

// What a drawing says of one distance: its nominal size, and the limits that its variation allows.
pub data Callout { nominal: Int, limits: Limits }
  where 0 < nominal <= longest and 0 <= limits.low and limits.high <= longest

pub Callout is Json

pub fn Callout.is_in(self, unit: Unit) -> Bool {
  @nominal % unit.grain == 0 and @limits.is_on(unit.grain)
}
