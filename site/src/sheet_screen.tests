import test_tabs { BrowserTab, css, open_tab }
import ./samples { crile, order_of }
import ./steps { open_order, request_concession, set_furthest, settle_example, tighten }

with test_tabs

test "the sheet is a draft, with nowhere to sign, while anything is open" {
  tab = open_tab("/")
  request_concession(tab)
  tab.click("Sheet")
  expect tab.texts(css(".stamp")) == ["Draft, not agreed"] and tab.is_visible("Print draft")
  expect tab.texts(css(".open-items li")).map(item => "{item[..2]}") == ["B2", "B4", "B5"]
  expect tab.texts(css(".requirements .limit"))[2..4] == ["115.443", "116.459"]
  expect tab.count(css(".signatures, .changes")) == 0
}

test "an order that's settled in all three ways makes an agreed sheet" {
  tab = open_tab("/")
  settle_example(tab, "M. Ortiz, 8 Jan")
  tab.click("Go to the sheet")

  expect tab.texts(css(".stamp")) == ["Agreed"] and tab.count(css(".signatures > div")) == 3
  expect tab.count(css(".open-items")) == 0
  expect tab.texts(css(".parties dd"))[..3]
    == ["Lakeshore Surgical, Chicago", "Chenab Instruments, Sialkot", "Example 1042"]
  expect tab.texts(css(".checks tr:nth-child(4) td"))[..3]
    == ["W4", "Ratchet → Ring end", "32.00 +0/−0.20"]
  expect tab.texts(css(".requirements tr:nth-child(2) td"))[..3]
    == ["B2", "Ring end → Serration end", "4.565 ±0.020"]
  expect tab.texts(css(".checks .limit")) == [
    "23.800", "24.200", "37.850", "38.150", "69.750", "70.250", "31.800", "32.000", "12.320",
    "13.080",
  ]

  // B2 is conceded from 4.535 to 4.591 in, and 4.591 in is 116.6114 mm.
  expect tab.texts(css(".requirements .limit")) == [
    "138.684", "140.716", "115.189", "116.611", "101.473", "102.489", "31.496", "32.004", "12.319",
    "13.081",
  ]
  expect tab.texts(css(".requirements td > span")) == [
    "139.400 to 140.400", "115.200 to 116.600", "101.550 to 102.250", "31.800 to 32.000",
    "12.320 to 13.080",
  ]
  expect tab.texts(css(".requirements .result"))
    == ["Passes", "Conceded", "Passes", "Passes", "Passes"]
  expect tab.texts(css(".changes li")) == [
    "W4 is tightened from 32.00 ±0.20 to 32.00 +0/−0.20 mm.",
    "W5 is added to the workshop's drawing, as 12.70 ±0.38 mm.",
    "B2 is accepted by concession at 4.565 +0.026/−0.030 in (M. Ortiz, 8 Jan).",
  ]

  // Loosening a link afterward takes the agreement away.
  tab.click("Drawings")
  tab.click("Edit W1")
  tab.type(css("#edited-variation"), "0.3")
  tab.click("Save")
  tab.click("Sheet")
  expect tab.texts(css(".stamp")) == ["Draft, not agreed"]
  expect tab.has_text(css(".open-items"), "The concession doesn't cover that.")
}

fn aims(tab: BrowserTab) -> List<Text> { tab.texts(css(".checks .aim")) }

// A row's size, aim, Least and Most.
fn figures(tab: BrowserTab, row: Int) -> List<Text> {
  tab.texts(css(".checks tr:nth-child({row}) td"))[2..6]
}

test "a draft has an aim after each size, and so has a dimension that's added" {
  tab = open_tab("/")
  tab.click("Sheet")
  expect tab.texts(css(".stamp")) == ["Draft, not agreed"]
  expect tab.texts(css(".checks th")) == [
    "No.", "Between", "Size, mm", "Aim for", "Least", "Most", "Piece 1", "Piece 2", "Piece 3",
    "Piece 4", "Piece 5",
  ]
  expect aims(tab) == ["24.00 ±0.20", "38.00 ±0.15", "70.00 ±0.25", "32.00 ±0.20"]
  expect tab.is_disabled("Undo")

  for step in ["Compare", "Show B5", "Add to the workshop", "Sheet"] { tab.click(step) }
  expect aims(tab)[4..] == ["12.70 ±0.38"]
}

test "the aim follows a tightening, and its Undo" {
  tab = open_tab("/")
  tighten(tab, "W4", "+0/-0.2")
  tab.click("Sheet")
  expect figures(tab, 4) == ["32.00 +0/−0.20", "31.90 ±0.10", "31.800", "32.000"]
  tab.click("Undo")
  expect aims(tab)[3] == "32.00 ±0.20"
}

test "limits that are drawn unevenly have an aim, which is no change" {
  tab = open_order(order_of(["AB 12.7 +.3/-.1"], ["BA .5 .02"], points: 2))
  tab.click("Sheet")
  expect tab.texts(css(".stamp")) == ["Agreed"] and tab.count(css(".changes")) == 0
  expect aims(tab) == ["12.80 ±0.20"]
}

test "the aim follows a move, and a tightening on top of it" {
  tab = open_tab("/")
  set_furthest(tab, "0.5")
  tighten(tab, "W4", "0.2", size: "31.8")
  tab.click("Sheet")
  expect aims(tab)[3] == "31.80 ±0.20"

  tab.click("Compare")
  tighten(tab, "W4", "+0.1/-0.2")
  tab.click("Sheet")
  expect figures(tab, 4)[1..] == ["31.75 ±0.15", "31.600", "31.900"]
  expect tab.texts(css(".checks tr:nth-child(4) td:nth-child(3) .moved")) == ["Moved from 32.00"]
}

test "the aims follow a plan, and stay within limits whose middle isn't a hundredth" {
  tab = open_order(crile())
  for step in ["Plan the whole order", "Accept the plan", "Sheet"] { tab.click(step) }
  expect figures(tab, 7) == ["27.50 −0.14/−0.20", "27.33 ±0.03", "27.300", "27.360"]
  expect figures(tab, 2) == ["41.00 −0.13/−0.20", "40.84 ±0.03", "40.800", "40.870"]
}

test "the aims leave the points' names readable, and push nothing out of the window" {
  tab = open_order(crile())
  for step in ["Plan the whole order", "Accept the plan", "Sheet"] { tab.click(step) }
  for width in [1280, 840, 390] {
    tab.resize(width, 800)
    expect tab.bounding_box(css(".checks tr:first-child .words")).width >= 120.0
    expect not tab.overflows_horizontally(css("html"))
  }
}

test "the aims along a chain add up to the aim of its overall length" {
  var order = crile()
  for number in 2..=7 { order.remove_dimension(:buyer, number) }
  tab = open_order(order)
  for step in ["Add to the workshop", "Sheet"] { tab.click(step) }
  expect tab.texts(css(".stamp")) == ["Agreed"]
  expect aims(tab) == [
    "36.00 ±0.20", "40.89 ±0.09", "5.49 ±0.09", "11.00 ±0.10", "79.79 ±0.09", "5.89 ±0.09",
    "27.39 ±0.09", "13.75 ±0.20", "159.45 ±0.09",
  ]
  expect figures(tab, 5) == ["80.00 ±0.30", "79.79 ±0.09", "79.700", "80.300"]
  expect figures(tab, 9) == ["158.75 ±0.79", "159.45 ±0.09", "157.960", "159.540"]
  expect tab.texts(css(".changes li"))
    == ["W9 is added to the workshop's drawing, as 158.75 ±0.79 mm."]
}

test "the aims go back to their middles once only one chain is left" {
  tab = open_order(order_of(["AB 12.6 .1", "BC 12.6 .1", "AC 25.81 .5"], ["CA 1 .02"], points: 3))
  tab.click("Sheet")
  expect tab.texts(css(".stamp")) == ["Agreed"]
  expect aims(tab) == ["12.67 ±0.03", "12.67 ±0.03", "25.34 ±0.03"]
  for step in ["Drawings", "Remove W3", "Sheet"] { tab.click(step) }
  expect aims(tab) == ["12.60 ±0.10", "12.60 ±0.10"]
}

test "the aims stay at their middles if those add up, or if nothing can" {
  tab = open_order(order_of(["AB 12.7 .1", "BC 12.7 .1", "AC 25.4 .15"], ["CA 1 .02"], points: 3))
  tab.click("Sheet")
  expect aims(tab) == ["12.70 ±0.10", "12.70 ±0.10", "25.40 ±0.15"]

  for step in ["Drawings", "Edit W3"] { tab.click(step) }
  tab.type(css("#edited-distance"), "26")
  for step in ["Save", "Sheet"] { tab.click(step) }
  expect tab.texts(css(".stamp")) == ["Draft, not agreed"]
  expect tab.has_text(css(".open-items"), "No part can meet W1, W2 and W3 at once")
  expect aims(tab) == ["12.70 ±0.10", "12.70 ±0.10", "26.00 ±0.15"]
}
