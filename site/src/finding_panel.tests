import test_tabs { css, open_tab }
import ./samples { order_of }
import ./steps { open_order, verdicts, worst_case }

with test_tabs

test "the sum shows which limit of each link makes the worst case" {
  tab = open_tab("/")
  expect tab.texts(css(".explanation")) == [
    "A part can meet every workshop dimension and still be 0.243 mm too short or 0.341 mm too long.",
  ]
  expect tab.texts(css(".sum td")) == [
    "−24.200", "−23.800", "+37.850", "+38.150", "+69.750", "+70.250", "+31.800", "+32.200",
    "115.200", "116.800", "115.443", "116.459",
  ]
  expect tab.texts(css(".sum .over")) == ["115.200", "116.800"]

  tab.click("Show B4")
  expect tab.texts(css(".sum .over")) == ["32.200"]
  tab.click("Show B3")
  expect tab.texts(css(".explanation"))
    == ["Even the worst part is within the buyer's limits, with 0.039 mm to spare."]
}

test "the chart shows the link at which the range outgrows the buyer's band" {
  tab = open_tab("/")
  expect tab.texts(css(".bar text")) == ["− W1", "+ W2", "+ W3", "+ W4"]
  expect tab.texts(css(".bar:has(.beyond) text")) == ["+ W3", "+ W4"]
  expect tab.texts(css(".legend")) == ["Buyer allows", "115.443", "116.459"]

  // The worst case is 1.6 mm wide and the band is 1.016 mm, which begins 0.243 mm further on.
  (band, worst) = (".buildup .allowed", ".bar.last .whole")
  per_mm = number(tab, worst, "width") / 1.6
  expect (number(tab, band, "width") / per_mm - 1.016).abs() < 0.001
  expect ((number(tab, band, "x") - number(tab, worst, "x")) / per_mm - 0.243).abs() < 0.001

  (under, over) = (".bar.last .whole + .beyond", ".bar.last .beyond + .beyond")
  expect (number(tab, under, "width") / per_mm - 0.243).abs() < 0.001
  expect (number(tab, over, "width") / per_mm - 0.341).abs() < 0.001
}

fn number(tab: test_tabs.BrowserTab, selector: Str, name: Str) -> F64 {
  tab.attribute(css(selector), name)?.to_float() else panic("the attribute is a number")
}

test "an uncontrolled dimension has no sum and no chart" {
  tab = open_tab("/")
  expect tab.count(css(".sum, .buildup")) == 2
  tab.click("Show B5")
  expect tab.count(css(".sum, .buildup")) == 0
  expect tab.has_text(css(".explanation"), "No chain of workshop dimensions joins these two points")
}

test "with two chains, the chart has one bar, and each limit is summed from its own chain" {
  tab = open_order(order_of(["AB 10 .1", "BC 15.2 .1", "AC 25.6 .3"], ["CA 1 .005"], points: 3))
  expect verdicts(tab) == ["Passes"] and worst_case(tab) == ["25.300", "25.400"]
  expect tab.texts(css(".bar text")) == ["Range"]
  expect tab.texts(css(".sum tbody td")) == ["·", "+10.100", "·", "+15.300", "+25.300", "·"]
  expect tab.texts(css(".finding > .note"))[0]
    .starts_with("The workshop's dimensions join these points in more than one way.")
}
