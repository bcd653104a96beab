import test_tabs { css, open_tab }

with test_tabs

test "the sheet is a draft, with nowhere to sign, while anything is open" {
  tab = open_tab("/")
  tab.click("Request a concession")
  tab.click("Save request")
  tab.click("Sheet")
  expect tab.texts(css(".stamp")) == ["Draft, not agreed"] and tab.is_visible("Print draft")
  expect tab.texts(css(".open-items li")).map(item => "{item[..2]}") == ["B2", "B4", "B5"]
  expect tab.texts(css(".requirements .limit"))[2..4] == ["115.443", "116.459"]
  expect tab.count(css(".signatures, .changes")) == 0
}

test "an order that's settled in all three ways makes an agreed sheet" {
  tab = open_tab("/")
  tab.click("Show B4")
  tab.click("Tighten")
  tab.click("Show B5")
  tab.click("Add to the workshop")
  tab.click("Show B2")
  tab.click("Request a concession")
  tab.click("Save request")
  tab.type("Who answered, and when", "M. Ortiz, 8 Jan")
  expect not tab.is_visible("Go to the sheet")
  tab.click("Granted")
  tab.click("Go to the sheet")

  expect tab.texts(css(".stamp")) == ["Agreed"] and tab.count(css(".signatures > div")) == 3
  expect tab.count(css(".open-items")) == 0
  expect tab.texts(css(".parties dd"))[..3]
    == ["Lakeshore Surgical, Chicago", "Chenab Instruments, Sialkot", "Example 1042"]
  expect tab.texts(css(".checks tr:nth-child(4) td"))[..3]
    == ["W4", "Ratchet → Ring end", "32.00 +0/−0.20"]
  expect tab.texts(css(".requirements tr:nth-child(2) td"))[..3]
    == ["B2", "Ring end → Serration end", "4.565 ±0.020"]
  expect tab.texts(css(".checks .limit")) == [
    "23.800", "24.200", "37.850", "38.150", "69.750", "70.250", "31.800", "32.000", "12.320",
    "13.080",
  ]

  // B2 is conceded from 4.535 to 4.591 in, and 4.591 in is 116.6114 mm.
  expect tab.texts(css(".requirements .limit")) == [
    "138.684", "140.716", "115.189", "116.611", "101.473", "102.489", "31.496", "32.004", "12.319",
    "13.081",
  ]
  expect tab.texts(css(".requirements td > span")) == [
    "139.400 to 140.400", "115.200 to 116.600", "101.550 to 102.250", "31.800 to 32.000",
    "12.320 to 13.080",
  ]
  expect tab.texts(css(".requirements .result"))
    == ["Passes", "Conceded", "Passes", "Passes", "Passes"]
  expect tab.texts(css(".changes li")) == [
    "W4 is tightened from 32.00 ±0.20 to 32.00 +0/−0.20 mm.",
    "W5 is added to the workshop's drawing, as 12.70 ±0.38 mm.",
    "B2 is accepted by concession at 4.565 +0.026/−0.030 in (M. Ortiz, 8 Jan).",
  ]

  // Loosening a link afterward takes the agreement away.
  tab.click("Drawings")
  tab.click("Edit W1")
  tab.type(css("#edited-variation"), "0.3")
  tab.click("Save")
  tab.click("Sheet")
  expect tab.texts(css(".stamp")) == ["Draft, not agreed"]
  expect tab.has_text(css(".open-items"), "The concession doesn't cover that.")
}
