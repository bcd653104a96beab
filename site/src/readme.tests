// Follows the example in README.md, with the buttons and the figures that it gives.
import test_tabs { BrowserTab, css, open_tab }
import ./steps { request_concession, verdicts, worst_case }

with test_tabs

fn allowed(tab: BrowserTab) -> List<Text> { tab.texts(css(".sum .allowed td")) }

test "the example goes from a failing B2 to an agreed sheet" {
  tab = open_tab("/")
  if each(false, true) {
    for step in ["Tighten", "Orders", "Add the example"] { tab.click(step) }
  }

  expect tab.is_visible("3 of 5 buyer dimensions break the order")
  expect tab.texts(css(".finding header :is(.tag, .verdict)")) == ["B2", "Fails"]
  expect tab.is_visible("4.565 ±0.020 in") and allowed(tab) == ["115.443", "116.459"]
  expect tab.is_visible("W2 + W3 + W4 − W1") and worst_case(tab) == ["115.200", "116.800"]

  tab.click("Tighten")
  expect tab.count(css(".term del")) == 4
  expect verdicts(tab)[1] == "Passes" and worst_case(tab) == ["115.450", "116.450"]

  tab.click("Show B4")
  expect verdicts(tab)[3] == "Fails" and worst_case(tab) == ["31.870", "32.120"]
  expect allowed(tab) == ["31.496", "32.004"]
  request_concession(tab)
  tab.click("Copy the request")
  expect tab.copied()?.contains("We ask you to accept: 1.250 +0.015/−0.010 in") == true
  tab.click("Granted")
  expect verdicts(tab)[3..] == ["Conceded", "Uncontrolled"]

  for step in ["Show B5", "Add to the workshop"] { tab.click(step) }
  expect tab.texts(css(".term :is(.tag, span)")) == ["W5", "12.70 ±0.38"]
  expect tab.is_visible("Every buyer dimension is settled")

  tab.click("Go to the sheet")
  expect tab.texts(css(".stamp")) == ["Agreed"] and tab.count(css(".changes li")) == 6
  expect tab.texts(css(".checks tr:nth-child(4) :is(.aim, .limit)"))
    == ["32.00 ±0.12", "31.870", "32.120"]
  expect tab.is_visible("Print")
}
