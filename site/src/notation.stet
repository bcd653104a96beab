// Reads and writes figures as drawings have them, such as 5 1/2, .250, ±0.1 and +0.2/−0.1.
import ./length { Callout, Limits, Unit }

pub type Mistake = blank | not_a_number | too_fine | too_long | other_unit | one_sided | below_zero

pub fn Mistake.explain(self, unit: Unit) -> Text {
  match self {
    :blank => "Fill this in."
    :not_a_number if unit == :mm => "Write a number such as 42 or 0.15."
    :not_a_number => "Write a number such as 1.625, .010 or 1 5/8."
    :too_fine if unit == :mm => "Millimeters go to three decimal places at most."
    :too_fine => "Inches go to five decimal places, or to sixty-fourths."
    :too_long => "That's longer than 10 meters."
    :other_unit if unit == :mm => "This drawing is in millimeters."
    :other_unit => "This drawing is in inches."
    :one_sided => "Give both sides, as in +0.2/-0, or leave out the sign for ±."
    :below_zero => "That would leave no distance between the points."
  }
}

// How far above and below its nominal size a distance may be.
pub type Variation = Limits

pub fn read_distance(text: Str, unit: Unit) -> Int {
  distance = read_length(text, unit)
  if distance == 0 { fail Mistake.below_zero }
  distance
}

// Reads 0.1, ±0.1 or +/-0.1 as the same either way, and +0.2/-0.1 or +0.2 0 as two sides.
pub fn read_variation(typed: Str, unit: Unit) -> Variation {
  text = typed.trim().replace("−", "-").replace("+/-", "±").replace("+-", "±")
  if text.starts_with("±") or not (text.has('+') or text.has('-')) {
    either_way = read_length(text.strip_prefix("±") else text, unit)
    return Limits { low: -either_way, high: either_way }
  }

  (first, second) = split_sides(text) else fail Mistake.one_sided
  (a, b) = (read_side(first, unit), read_side(second, unit))
  Limits { low: min(a, b), high: max(a, b) }
}

pub fn callout_of(nominal: Int, variation: Variation) -> Callout {
  claim if succeeds {
    result.nominal == nominal
      and result.limits.low == nominal + variation.low
      and result.limits.high == nominal + variation.high
  }

  claim succeeds
    == (nominal > 0
      and nominal + variation.low >= 0
      and max(nominal, nominal + variation.high) <= 10_000_000_000)

  (low, high) = (nominal + variation.low, nominal + variation.high)
  if nominal <= 0 or low < 0 { fail Mistake.below_zero }
  if max(nominal, high) > length.longest { fail Mistake.too_long }
  Callout { nominal, limits: Limits { low, high } }
}

pub fn read_callout(distance: Str, variation: Str, unit: Unit) -> Callout {
  callout_of(read_distance(distance, unit), read_variation(variation, unit))
}

// The second side begins at the last sign. If it has no sign, it's a zero after a slash or a space.
fn split_sides(text: Str) -> (Str, Str)? {
  if text.bytes.find_last_where(c => c is '+' | '-') is some(at) and at > 0 {
    first = text[..at].trim()
    return (first.strip_suffix("/") else first, text[at..])
  }

  at = try text.bytes.find_last_where(c => c is '/' | ' ')
  second = text[at + 1..]
  if second.to_float() != 0.0 { return none }
  first = text[..at].trim()
  (first.strip_suffix("/") else first, second)
}

fn read_side(text: Str, unit: Unit) -> Int {
  if text.strip_prefix("+") is some(rest) { return read_length(rest, unit) }
  if text.strip_prefix("-") is some(rest) { return -read_length(rest, unit) }
  if read_length(text, unit) != 0 { fail Mistake.one_sided }
  0
}

pub fn read_length(typed: Str, unit: Unit) -> Int {
  text = without_symbol(typed.trim(), unit)
  if text.is_empty() { fail Mistake.blank }

  millionths = if unit == :inches and text.has('/') {
    read_fraction(text)
  } else {
    read_decimal(text)
  }

  read = unit.from_millionths(millionths) else fail Mistake.too_fine
  if read > length.longest { fail Mistake.too_long }
  read
}

// A figure may end in its unit. One that ends in the other drawing's unit is in the wrong place.
fn without_symbol(text: Str, unit: Unit) -> Str {
  for (symbol, named) in [
    ("mm", Unit.mm),
    ("in", :inches),
    ("\"", :inches),
    ("\u{2033}", :inches),
  ] {
    number = text.strip_suffix(symbol) else continue
    if named != unit { fail Mistake.other_unit }
    return number.trim()
  }

  text
}

// Returns millionths.
fn read_decimal(text: Str) -> Int {
  (whole, after_point) = text.cut('.')
  places = after_point else ""
  digits = "{whole}{places}"
  if digits.is_empty() or not digits.bytes.all(c => c.is_digit()) { fail Mistake.not_a_number }
  if places.size > 6 and places[6..].bytes.any(c => c != '0') { fail Mistake.too_fine }

  read_whole("0{whole}") * 1_000_000 + read_whole(places.first_bytes(6).pad_end(6, '0'))
}

// Returns the millionths in a fraction such as 5/8, 1 5/8 or 1-5/8.
fn read_fraction(text: Str) -> Int {
  (before, some(below)) = text.cut('/') else fail Mistake.not_a_number
  gap = before.bytes.find_where(c => c is ' ' | '-')
  whole = if gap is some(at) { read_whole(before[..at]) } else { 0 }
  numerator = read_whole(if gap is some(at) { before[at + 1..] } else { before })
  denominator = read_whole(below)

  // A fraction such as 13/8 is far likelier to be 1 3/8 with its space left out, so it's refused.
  if numerator >= denominator { fail Mistake.not_a_number }
  if 64 % denominator != 0 { fail Mistake.too_fine }
  whole * 1_000_000 + numerator * 1_000_000 / denominator
}

fn read_whole(typed: Str) -> Int {
  digits = typed.trim()
  if digits.is_empty() or not digits.bytes.all(c => c.is_digit()) { fail Mistake.not_a_number }
  number = digits.to_int() else fail Mistake.too_long
  if number >= 1_000_000 { fail Mistake.too_long }
  number
}

// Writes a length exactly, with at least so many decimal places. Nothing here ever rounds.
pub fn figure(amount: Int, unit: Unit, places: Int? = none) -> Text {
  millionths = unit.to_millionths(amount).abs()
  fraction = (millionths % 1_000_000).zero_pad(6)
  needed = (fraction.bytes.find_last_where(c => c != '0') else -1) + 1
  sign = if amount < 0 { "−" } else { "" }
  "{sign}{millionths / 1_000_000}.{fraction[..max(needed, places else unit.usual_places)]}"
}

pub fn signed(amount: Int, unit: Unit, places: Int? = none) -> Text {
  if amount > 0 { "+{figure(amount, unit, places)}" } else { figure(amount, unit, places) }
}

pub fn mm(amount: Int) -> Text { "{figure(amount, :mm)} mm" }

// Writes millimeters to three places, as they are in a column of limits.
pub fn microns(amount: Int) -> Text { figure(amount, :mm, places: 3) }

// Both ends get the same number of places, so that they're easy to compare.
pub fn range(limits: Limits, unit: Unit, places: Int? = none) -> Text {
  shared = max(places_in(limits.low, unit, places), places_in(limits.high, unit, places))
  "{figure(limits.low, unit, shared)} to {figure(limits.high, unit, shared)}"
}

fn places_in(amount: Int, unit: Unit, least: Int?) -> Int {
  figure(amount, unit, least).cut('.').1?.size else panic("every figure has a point")
}

pub fn variation(callout: Callout, unit: Unit) -> Text {
  (above, below) = (callout.limits.high - callout.nominal, callout.limits.low - callout.nominal)
  if above == -below { return "±{figure(above, unit)}" }
  "{side(above, unit, zero: "+0")}/{side(below, unit, zero: "−0")}"
}

fn side(amount: Int, unit: Unit, zero: Str) -> Text {
  if amount == 0 { zero } else { signed(amount, unit) }
}

pub fn written(callout: Callout, unit: Unit) -> Text {
  "{figure(callout.nominal, unit)} {variation(callout, unit)}"
}

pub table sample_variations(unit: Unit) -> Str {
  :mm     => "0.1 for ±0.1, or +0.2/-0.1"
  :inches => ".01 for ±.01, or +.02/-.01"
}
