fn in_microns(low: Int, high: Int) -> Limits { Limits { low: low * 1000, high: high * 1000 } }

test "an inch is 25.4 mm, however it's written" {
  text = each("1", "1.", " 1.000 ", "1\"", "1 in")
  expect read_distance(text, :inches) == read_distance("25.4 mm", :mm)
}

test "decimals and fractions are read exactly" {
  expect read_distance(".25", :inches) == 6_350_000
  expect read_distance("5 1/2", :inches) == 139_700_000
  expect read_distance("5-1/2", :inches) == 139_700_000
  expect read_distance("1/64", :inches) == 396_875
  expect read_distance("0.00001", :inches) == 254
  expect read_distance("0.00100000", :mm) == 1000
}

test "a figure that can't be kept exactly is refused, and not rounded" {
  expect read_distance("0.0127", :mm) fails Mistake.too_fine
  expect read_distance("1.0000001", :inches) fails Mistake.too_fine
  expect read_distance("1/3", :inches) fails Mistake.too_fine
}

test "what isn't a distance is refused" {
  text = each("abc", ".", "-4", "1,5", "1.2.3", "1e3", "1/0", "13/8", "1 2", "/2", "1.5/2")
  expect read_distance(text, :inches) fails Mistake.not_a_number
}

test "other slips are named" {
  expect read_distance(" ", :mm) fails Mistake.blank
  expect read_distance("0", :mm) fails Mistake.below_zero
  expect read_distance("2 in", :mm) fails Mistake.other_unit
  expect read_distance("50mm", :inches) fails Mistake.other_unit
  expect read_distance("10000.001", :mm) fails Mistake.too_long
  expect read_distance("99999999999999999999", :mm) fails Mistake.too_long
  expect read_callout("1", "1.5", :mm) fails Mistake.below_zero
  expect read_callout("10000", "1", :mm) fails Mistake.too_long
}

test "a variation may be the same either way" {
  text = each("0.1", "±0.1", "+/-.1", "+- 0.10")
  expect read_variation(text, :mm) == in_microns(-100, 100)
}

test "a variation may have two sides" {
  expect read_variation("+0.2/-0.1", :mm) == in_microns(-100, 200)
  expect read_variation("−0.1 +0.2", :mm) == in_microns(-100, 200)
  expect read_variation("+0.2 / 0.0", :mm) == in_microns(0, 200)
  expect read_variation("0/-0.3", :mm) == in_microns(-300, 0)
  expect read_variation("+0.3/+0.1", :mm) == in_microns(100, 300)
  expect read_variation("+1/32/-1/64", :inches) == Limits { low: -396_875, high: 793_750 }
}

test "a side with no sign isn't guessed at" {
  text = each("+0.2", "-1/64", "+0.2/0.1", "0.2/-0.1")
  expect read_variation(text, :inches) fails Mistake.one_sided
}

test "figures are written in full" {
  expect figure(40_995_600, :mm) == "40.9956"
  expect figure(-500_000, :mm) == "−0.50"
  expect figure(396_875, :inches) == "0.015625"
  expect range(in_microns(39_900, 40_125), :mm) == "39.900 to 40.125"
  expect written(read_callout("5 1/2", ".02", :inches), :inches) == "5.500 ±0.020"
  expect written(read_callout("40", "+.2/-0", :mm), :mm) == "40.00 +0.20/−0"
}

test "what's written reads back the same" (unit: Unit, size: u16, a: i16, b: i16) {
  nominal = (Int(size) + 40_000) * unit.grain
  sides = Limits { low: Int(min(a, b)) * unit.grain, high: Int(max(a, b)) * unit.grain }
  callout = callout_of(nominal, sides)
  expect read_callout(figure(nominal, unit), variation(callout, unit), unit) == callout
}

type Whole = Int where 0 <= it <= 392
type Places = Int where 0 <= it <= 99_999

// Reading back what's written would miss a mistake that both made, so these do their own sums.
test "a decimal is read and written as the length that it names" (whole: Whole, places: Places) {
  inches = "{whole}.{places.zero_pad(5)}"
  expect read_length(inches, :inches) == (whole * 100_000 + places) * 254
  expect figure((whole * 100_000 + places) * 254, :inches, places: 5) == inches

  millimeters = "{whole}.{(places % 1000).zero_pad(3)}"
  expect read_length(millimeters, :mm) == (whole * 1000 + places % 1000) * 1000
  expect microns((whole * 1000 + places % 1000) * 1000) == millimeters
}

test "every fraction down to sixty-fourths is read as the length that it names" (whole: Whole) {
  for below in [2, 4, 8, 16, 32, 64] {
    for above in 1..below {
      expect read_length("{whole} {above}/{below}", :inches) * below
        == (whole * below + above) * 25_400_000
    }
  }
}

test "any text is either refused or read to the unit's grain" (unit: Unit, picks: List<u8>) {
  pieces = ["0", "1", "64", ".", "/", " ", "+", "-", "±", "−", "in", "é"]
  text = picks.map(pick => pieces[pick % 12]).join("")
  for (distance, sides) in [(text[..], "0"), ("100", text[..])] {
    callout = read_callout(distance, sides, unit) catch _ { continue }
    expect callout.is_in(unit)
  }
}
