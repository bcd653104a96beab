import ./notation
import ./samples { limits, mm, order_of }

test "a concession that's no longer needed doesn't widen the sheet" {
  var order = order_of(["AB 25.4 .5"], ["AB 1 .01"])
  order.request_concession(1, limits(".98", "1.02", :inches))
  order.record_answer(1, :granted, "")
  expect sheet_for(order).requirements[0].limits == limits("24.892", "25.908")

  order.tighten(1, limits("25.2", "25.6"))
  expect sheet_for(order).requirements[0].limits == limits("25.146", "25.654")
  expect sheet_for(order).changes == ["W1 is tightened from 25.40 ±0.50 to 25.40 ±0.20 mm."]
}

test "a request that hasn't been answered is an open item, and no change" {
  var order = order_of(["AB 25.4 +.5/0"], ["AB 1 .01"])
  order.request_concession(1, limits(".98", "1.02", :inches))
  sheet = sheet_for(order)
  expect not sheet.is_agreed and sheet.changes.is_empty()
  expect sheet.requirements[0].limits == limits("25.146", "25.654")
  expect sheet.open_items == [
    "B1: A part can meet every workshop dimension and still be 0.246 mm too long. A concession has been requested.",
  ]
}

test "a refused request is an open item too, and widens nothing" {
  var order = order_of(["AB 25.4 +.5/0"], ["AB 1 .01"])
  order.request_concession(1, limits(".98", "1.02", :inches))
  order.record_answer(1, :refused, "")
  sheet = sheet_for(order)
  expect sheet.requirements[0].limits == limits("25.146", "25.654")
  expect sheet.open_items == [
    "B1: A part can meet every workshop dimension and still be 0.246 mm too long. A concession was refused.",
  ]
}

test "an uncontrolled dimension isn't said to be accepted, though it once was" {
  var order = order_of(["AB 25.4 .5"], ["AB 1 .01"])
  order.request_concession(1, limits(".98", "1.02", :inches))
  order.record_answer(1, :granted, "Email")
  order.remove_dimension(:workshop, 1)
  expect sheet_for(order).changes
    == ["B1 has a concession for 1.000 ±0.020 in (Email), which doesn't settle it."]
}

test "the sheet says that a dimension is accepted just when its row says that it's conceded" {
  var seen = Set<comparison.Verdict>()
  for workshop in ["AB 25.4 .1", "AB 25.4 .5", "AB 25.4 .9", "CD 9 .1", "AB 25 .1,BA 26 .1"] {
    for answer in Answer.all {
      var order = order_of(workshop.split(',').list(), ["AB 1 .01"])
      order.request_concession(1, limits(".98", "1.02", :inches))
      order.record_answer(1, answer, "")
      sheet = sheet_for(order)
      verdict = sheet.requirements[0].finding.verdict
      expect sheet.changes.any(line => line.contains("accepted")) == (verdict == :conceded)
      seen.add(verdict)
    }
  }

  expect seen.size == comparison.Verdict.all.size
}

test "a contradiction that no buyer dimension rests on still keeps the sheet a draft" {
  sheet = sheet_for(order_of(["AB 25.4 .1", "CD 10 .1", "DC 11 .1"], ["AB 1 .01"]))
  expect not sheet.is_agreed and sheet.open_items.size == 1
}

test "points out of order keep the sheet a draft, until they're moved" {
  var order = order_of(["AB 50.8 .1", "AD 25.4 .1"], ["AB 2 .01"])
  expect not sheet_for(order).is_agreed
  expect sheet_for(order).open_items == [
    "“B” is listed before “D”, but the workshop's dimensions put it after. Check their figures, and the order of the points.",
  ]
  order.move_point(4, 2)
  expect sheet_for(order).is_agreed
}

test "too little room keeps the sheet a draft, which names the dimensions" {
  sheet = sheet_for(order_of(["AB 12.6 .1", "BC 12.6 .1", "AC 25.9 .5"], ["CA 1 .002"]))
  expect not sheet.is_agreed
    and sheet.open_items == [
      "The workshop has less room than it needs on W1, W2 and W3. Check the figures, or lower “Finest it can hold” if the workshop really can work so finely.",
    ]
}

test "a sheet with no buyer dimension is a draft" {
  sheet = sheet_for(order_of(["AB 25.4 .1"], []))
  expect not sheet.is_agreed
  expect sheet.open_items == ["None of the buyer's dimensions has been entered."]
}

test "every move is among the changes with both figures, even on a dimension that was added" {
  var order = order_of(["AB 25 .1", "BC 10 .1"], ["AB 1 .01"])
  order.add_control(dimensions.Span { from: 3, to: 4 }, notation.read_callout("5", ".1", :mm))
  order.set_furthest(mm("0.4"))
  expect not sheet_for(order).is_agreed
  for number in 1..=3 { order.move_size(number, mm("0.4")) }
  order.tighten(2, limits("10.4", "10.5"))
  expect sheet_for(order).is_agreed
    and sheet_for(order).changes == [
      "W1 is moved from 25.00 ±0.10 to 25.40 ±0.10 mm.",
      "W2 is moved and tightened from 10.00 ±0.10 to 10.40 +0.10/−0 mm.",
      "W3 is added to the workshop's drawing, and moved from 5.00 ±0.10 to 5.40 ±0.10 mm.",
    ]
}
