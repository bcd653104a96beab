import ./dimensions { Span }
import ./length { Callout }
import ./samples { mm }

fn drawn_between(low: Int, high: Int) -> WorkshopDimension {
  drawn = Callout { nominal: mm("30"), limits: Limits { low, high } }
  WorkshopDimension { number: 1, span: Span { from: 1, to: 2 }, drawn }
}

fn aim_between(low: Str, high: Str) -> Text { aim_for(drawn_between(mm(low), mm(high))).written() }

test "the aim is the middle of the limits, wherever the size lies" {
  expect aim_between("29.8", "30.2") == "30.00 ±0.20"
  expect aim_between("29.9", "30.3") == "30.10 ±0.20"
  expect aim_between("27.3", "27.36") == "27.33 ±0.03"
}

test "a middle between two hundredths is rounded, and the variation shrinks to fit" {
  expect aim_between("31.8", "31.95") == "31.88 ±0.07"
  expect aim_between("12.914", "12.954") == "12.93 ±0.01"
  expect aim_between("12.319", "13.081") == "12.70 ±0.38"

  // Half of the range is 0.1 mm, but that much below 25.40 would be too short.
  expect aim_between("25.301", "25.501") == "25.40 ±0.09"
}

test "the aim is in microns only if no hundredth lies within the limits" {
  expect aim_between("12.912", "12.92") == "12.92 ±0.00"
  expect aim_between("12.912", "12.918") == "12.915 ±0.003"
  expect aim_between("12.911", "12.914") == "12.913 ±0.001"
  expect aim_between("12.915", "12.915") == "12.915 ±0.00"
}

test "the shortest and longest limits have an aim" {
  expect aim_between("0", "0.004") == "0.00 ±0.00"
  expect aim_between("0", "10000") == "5000.00 ±5000.00"
  expect aim_between("9999.999", "10000") == "10000.00 ±0.00"
}
