expect Unit.inches.from_millionths(1_000_000) == Unit.mm.from_millionths(25_400_000)
expect Unit.inches.from_millionths(15_625) == 396_875
expect Unit.inches.from_millionths(1) is none
expect Unit.mm.from_millionths(12_700) is none
expect Unit.inches.to_millionths(396_875) == 15_625

test "limits are rounded toward each other, even when the nearest mark is outside" {
  // These are 1.614 in and 1.636 in.
  limits = Limits { low: 40_995_600, high: 41_554_400 }
  expect limits.rounded_in(micron) == Limits { low: 40_996_000, high: 41_554_000 }
  expect limits.rounded_in(hundredth_mm) == Limits { low: 41_000_000, high: 41_550_000 }

  close = Limits { low: 1_000_001, high: 1_019_999 }
  expect close.rounded_in(hundredth_mm) == Limits { low: 1_010_000, high: 1_010_000 }
}

test "limits that fall between two marks can't be rounded" {
  expect Limits { low: 1001, high: 1999 }.rounded_in(micron) is none
}

test "a range is rounded outward, below zero too" {
  expect Limits { low: -1, high: 1001 }.rounded_out(micron) == Limits { low: -1000, high: 2000 }
}

test "rounding keeps just the marks that were within the limits" (low: i16, width: u8, mark: i8) {
  limits = Limits { low, high: Int(low) + width }
  length = (Int(low) / 50 + mark % 8) * 50
  expect limits.has(length) == (limits.rounded_in(50) is some(rounded) and rounded.has(length))
}
