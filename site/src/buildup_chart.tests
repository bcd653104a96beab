import test_tabs { BrowserTab, css, open_tab }
import ./samples { crile, limits, mm, order_of }
import ./steps { open_order, request_concession, tighten, verdicts, worst_case }

with test_tabs

// A bar as it's read off the page, with its red and its conceded pieces from left to right.
data Seen { label: Text, whole: Limits, red: List<Limits>, conceded: List<Limits> = [] }

// Measures each bar to the nearest micron, against the band, whose limits are given in inches.
fn read_chart(tab: BrowserTab, low: Str, high: Str) -> List<Seen> {
  allowed = limits(low, high, :inches)
  var seen = List<Seen>()
  for at, label in tab.texts(css(".bar text")) {
    bar = ".bar:nth-of-type({at + 1})"
    seen.push(Seen {
      label,
      whole: measure(tab, "{bar} .whole", allowed),
      red: pieces(tab, bar, ".beyond", allowed),
      conceded: pieces(tab, bar, ".conceded", allowed),
    })
  }

  seen
}

fn pieces(tab: BrowserTab, bar: Str, kind: Str, allowed: Limits) -> List<Limits> {
  List.filled_by(tab.count(css("{bar} {kind}")), at => {
    measure(tab, "{bar} :nth-child({at + 1} of {kind})", allowed)
  })
}

fn measure(tab: BrowserTab, selector: Str, allowed: Limits) -> Limits {
  (band, shape) = (edges(tab, ".buildup .allowed"), edges(tab, selector))
  per_pixel = F64(allowed.width()) / (band.1 - band.0)
  Limits {
    low: nearest_micron(F64(allowed.low) + (shape.0 - band.0) * per_pixel),
    high: nearest_micron(F64(allowed.low) + (shape.1 - band.0) * per_pixel),
  }
}

fn edges(tab: BrowserTab, selector: Str) -> (F64, F64) {
  x = tab.attribute(css(selector), "x")?.to_float() else panic("x is a number")
  width = tab.attribute(css(selector), "width")?.to_float() else panic("a width is a number")
  (x, x + width)
}

fn nearest_micron(amount: F64) -> Int {
  ((amount / F64(length.micron)).round().to_int() else panic("it's finite")) * length.micron
}

fn expect_buildup(chart: [Seen], widths: [Str], worst: Limits) {
  expect chart.map(it => it.whole.width()) == widths.map(width => mm(width))
  expect chart.last()?.whole == worst
  for at in 1..chart.size { expect chart[at - 1].whole.lies_within(chart[at].whole) }
}

fn has_red(chart: [Seen]) -> Bool { chart.any(it => not it.red.is_empty()) }

fn planned_crile(furthest: Str) -> BrowserTab {
  var order = crile()
  order.set_furthest(mm(furthest))
  tab = open_order(order)
  for step in ["Plan the whole order", "Accept the plan", "Show B1"] { tab.click(step) }
  tab
}

test "after a plan, a dimension that passes has no red, and one that no part meets is all red" {
  tab = planned_crile("0")
  expect verdicts(tab)[0] == "Passes" and worst_case(tab) == ["159.220", "159.540"]
  b1 = read_chart(tab, "6-7/32", "6-9/32")
  expect b1.map(it => it.label) == ["+ W2", "+ W3", "+ W5", "+ W6", "+ W7"]
  expect_buildup(b1, ["0.07", "0.14", "0.2", "0.26", "0.32"], limits("159.22", "159.54"))
  expect not has_red(b1)

  tab.click("Show B3")
  b3 = read_chart(tab, "4.455", "4.485")
  expect_buildup(b3, ["0.06", "0.12", "0.18"], limits("112.95", "113.13"))
  for bar in b3 { expect bar.red == [bar.whole] }
}

test "a plan that moves sizes leaves no red on a dimension that passes" {
  tab = planned_crile(each("0.1", "0.25"))
  b1 = read_chart(tab, "6-7/32", "6-9/32")
  expect verdicts(tab)[0] == "Passes" and b1.size == 5 and not has_red(b1)
}

fn expect_passing_pair(tab: BrowserTab) {
  expect verdicts(tab) == ["Passes"] and worst_case(tab) == ["50.750", "50.900"]
  chart = read_chart(tab, "1.995", "2.005")
  expect_buildup(chart, ["0.05", "0.15"], limits("50.75", "50.9"))
  expect not has_red(chart)
}

test "limits that are tightened away from their size keep the bars within the worst case" {
  tab = open_order(order_of(["AB 25.4 .2", "BC 25.6 .2"], ["CA 2 .005"], points: 3))
  tighten(tab, "W1", "+0/-0.05")
  tighten(tab, "W2", "-0.1/-0.2")
  expect_passing_pair(tab)
}

test "so do limits that are drawn away from their size" {
  tab = open_order(order_of(["AB 25.4 .2", "BC 25.6 -.1/-.2"], ["CA 2 .005"], points: 3))
  tighten(tab, "W1", "+0/-0.05")
  expect_passing_pair(tab)
}

test "so do limits that are moved and tightened" {
  var order = order_of(["AB 25.4 .2", "BC 25.7 .2"], ["CA 2 .005"], points: 3)
  order.set_furthest(mm("0.1"))
  tab = open_order(order)
  tighten(tab, "W1", "+0/-0.05")
  tighten(tab, "W2", "-0.1/-0.2", size: "25.6")
  expect_passing_pair(tab)
}

test "a dimension that can only be too short has no red on the long side" {
  tab = open_order(order_of(["AB 25.4 .2", "BC 25.6 .2"], ["CA 2 +.005/-.001"], points: 3))
  tighten(tab, "W1", "+0/-0.05")
  tighten(tab, "W2", "-0.1/-0.2")
  expect verdicts(tab) == ["Fails"]
  chart = read_chart(tab, "1.999", "2.005")
  expect_buildup(chart, ["0.05", "0.15"], limits("50.75", "50.9"))

  // 1.999 in is 50.7746 mm.
  expect chart.map(it => it.red) == [[], [limits("50.75", "50.775")]]
}

test "a subtracted link's limits may lie away from its size too" {
  tab = open_order(order_of(["AC 50.8 .2", "BC 25.2 .2"], ["BA 1 .005"], points: 3))
  tighten(tab, "W1", "0.03")
  tighten(tab, "W2", "+0.2/+0.15")
  expect verdicts(tab) == ["Passes"] and worst_case(tab) == ["25.370", "25.480"]
  chart = read_chart(tab, ".995", "1.005")
  expect chart.map(it => it.label) == ["+ W1", "− W2"]
  expect_buildup(chart, ["0.06", "0.11"], limits("25.37", "25.48"))
  expect not has_red(chart)
}

test "the example's bars grow evenly, and the last two are red at both ends" {
  chart = read_chart(open_tab("/"), "4.545", "4.585")
  expect chart.map(it => (it.label, it.whole, it.red)) == [
    ("− W1", limits("115.8", "116.2"), []),
    ("+ W2", limits("115.65", "116.35"), []),
    ("+ W3", limits("115.4", "116.6"), [limits("115.4", "115.443"), limits("116.459", "116.6")]),
    ("+ W4", limits("115.2", "116.8"), [limits("115.2", "115.443"), limits("116.459", "116.8")]),
  ]
}

test "an overrun that's too small to see is drawn wider, but not past the end of its bar" {
  tab = open_order(order_of(["AB 25.4 .255"], ["BA 1 .01"]))
  [bar] = read_chart(tab, ".99", "1.01") else panic("there's one link")
  expect bar.whole == limits("25.145", "25.655")

  // Each overrun is 0.001 mm, and two pixels are 0.0035 mm.
  expect bar.red == [limits("25.145", "25.148"), limits("25.652", "25.655")]
}

test "a bar that's too thin to see is drawn wider, but not past the end of the next" {
  tab = open_order(order_of(["AB 25.4 .02", "BC 35 +0/-.1", "CD 25.4 .2"], ["DA 3 .1"]))
  chart = read_chart(tab, "2.9", "3.1")

  // Two pixels are 0.084 mm.
  expect chart.map(it => it.whole)
    == [limits("85.736", "85.82"), limits("85.68", "85.82"), limits("85.48", "86.02")]
  for bar in chart { expect bar.red == [bar.whole] }
}

test "a worst case that's too thin to see stays inside the band if it passes" {
  tab = open_order(order_of(["AB 27.92 .02"], ["BA 1 +.1/-.4"]))
  expect verdicts(tab) == ["Passes"]

  // Two pixels are 0.086 mm.
  expect read_chart(tab, ".6", "1.1")
    == [Seen { label: "+ W1", whole: limits("27.854", "27.94"), red: [] }]
}

// The worst case is 50.4 to 51.2 mm, and the buyer allows 50.673 to 50.927.
fn open_pair() -> BrowserTab {
  open_order(order_of(["AB 25.4 .2", "BC 25.4 .2"], ["CA 2 .005"], points: 3))
}

fn ask(tab: BrowserTab, variation: Str, answer: Str) {
  request_concession(tab, variation: variation)
  tab.click(answer)
}

test "what a granted concession doesn't cover is red" {
  tab = open_pair()
  ask(tab, ".010", "Granted")
  expect verdicts(tab) == ["Fails"]
  [first, last] = read_chart(tab, "1.995", "2.005") else panic("there are two links")
  expect last.red == [limits("50.4", "50.546"), limits("51.054", "51.2")]
  expect last.conceded == [limits("50.546", "50.673"), limits("50.927", "51.054")]
  expect first.red.is_empty()
  expect first.conceded == [limits("50.6", "50.673"), limits("50.927", "51")]
}

test "a dimension that's conceded has no red" {
  tab = open_pair()
  ask(tab, ".016", "Granted")
  chart = read_chart(tab, "1.995", "2.005")
  expect verdicts(tab) == ["Conceded"] and not has_red(chart)
  expect chart[1].conceded == [limits("50.4", "50.673"), limits("50.927", "51.2")]
}

test "a concession that's awaited or refused covers nothing" {
  tab = open_pair()
  ask(tab, each(".010", ".016"), each("Awaited", "Refused"))
  expect read_chart(tab, "1.995", "2.005").map(it => (it.red, it.conceded)) == [
    ([limits("50.6", "50.673"), limits("50.927", "51")], []),
    ([limits("50.4", "50.673"), limits("50.927", "51.2")], []),
  ]
}

test "the limits that were asked for are outlined, unless they've been refused" {
  tab = open_pair()
  ask(tab, ".010", each("Awaited", "Granted"))
  expect measure(tab, ".buildup .asked", limits("1.995", "2.005", :inches))
    == limits("50.546", "51.054")
  tab.click("Refused")
  expect tab.count(css(".buildup .asked")) == 0
}

test "a concession for one side leaves the other red" {
  tab = open_pair()
  ask(tab, "+.016/-.005", "Granted")
  last = read_chart(tab, "1.995", "2.005")[1]
  expect last.red == [limits("50.4", "50.673")] and last.conceded == [limits("50.927", "51.2")]
}

test "a bar that lies wholly beyond a granted concession is all red" {
  tab = open_order(order_of(["AB 26 .1"], ["BA 1 .005"]))
  ask(tab, ".01", "Granted")
  [bar] = read_chart(tab, ".995", "1.005") else panic("there's one link")
  expect bar.red == [limits("25.9", "26.1")] and bar.conceded.is_empty()
}

test "a red or a conceded piece that's too thin to see is drawn wider, and neither hides the other" {
  tab = open_pair()
  ask(tab, "+.00501/-.01574", "Granted")
  last = read_chart(tab, "1.995", "2.005")[1]

  // The granted limits are 50.4002 to 50.9273 mm, and two pixels are 0.0054 mm.
  expect last.red == [limits("50.4", "50.405"), limits("50.927", "51.2")]
  expect last.conceded == [limits("50.405", "50.673"), limits("50.922", "50.927")]
}

test "in a bar that has no room for both, the red keeps its two pixels" {
  tab = open_order(order_of(["AB 28.2 .05"], ["BA 1 +.1/-.4"]))
  ask(tab, "+.11/-.4", "Granted")
  [bar] = read_chart(tab, ".6", "1.1") else panic("there's one link")

  // The granted limits end at 28.194 mm, and two pixels are 0.088 mm.
  expect bar.whole == limits("28.15", "28.25")
  expect bar.red == [limits("28.162", "28.25")] and bar.conceded == [limits("28.15", "28.162")]
}
