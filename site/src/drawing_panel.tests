import test_tabs { BrowserTab, css, open_tab }
import ./samples { limits, mm, order_of }
import ./steps {
  choose_file, enter, open_drawings, open_order, request_concession, sizes, tighten, verdicts,
  worst_case,
}

with test_tabs

test "a dimension on each drawing is entered in its own unit, and compared" {
  tab = open_drawings()
  enter(tab, "workshop", "Ratchet", "Ring center", "19.2", "+0.1/-0.05")
  enter(tab, "buyer", "Pivot", "Ring center", "3 1/2", "1/32")
  expect sizes(tab, "workshop").last() == "19.20 +0.10/−0.05"
  expect sizes(tab, "buyer").last() == "3.500 ±0.03125"
  expect tab.value(css("#buyer-distance")) == "" and tab.is_focused(css("#buyer-from"))

  tab.click("Compare")
  expect verdicts(tab)[4..] == ["Passes", "Passes"]
  tab.click("Show B5")
  expect worst_case(tab) == ["12.500", "13.050"]
  tab.click("Show B6")
  expect worst_case(tab) == ["88.900", "89.550"]
}

test "a form that's half filled says what's missing, and adds nothing" {
  tab = open_drawings()
  tab.click("Add buyer dimension")
  expect tab.texts(css(".problem")) == ["Choose the point that it's measured from."]
  enter(tab, "buyer", "Tip", "Tip", "1", ".01")
  expect tab.texts(css(".problem")) == ["Choose two different points."]
  enter(tab, "buyer", "Tip", "Pivot", "38 mm", ".01")
  expect tab.texts(css(".problem")) == ["Distance: This drawing is in inches."]
  enter(tab, "buyer", "Tip", "Pivot", "1.5", "")
  expect tab.texts(css(".problem")) == ["Variation: Fill this in."]
  expect tab.is_focused(css("#buyer-variation")) and tab.is_disabled("Undo")

  tab.type(css("#buyer-variation"), ".004")
  expect tab.texts(css(".preview")) == ["That's 1.496 to 1.504 in, or 37.999 to 38.201 mm."]
  tab.click("Remove Pivot")
  tab.click("Add buyer dimension")
  expect tab.texts(css(".problem")) == ["Choose the point that it's measured to."]
}

test "a correction warns that it drops a tightening, and then does" {
  tab = open_tab("/")
  tab.click("Show B4")
  tab.click("Tighten")
  tab.click("Drawings")
  expect sizes(tab, "workshop")[3..] == ["32.00 ±0.20", "Tightened to +0/−0.20"]
  tab.click("Edit W4")
  expect tab.is_visible("If you change this dimension, its tightening is dropped.")
  tab.click("Save")
  expect sizes(tab, "workshop").size == 5

  tab.click("Edit W4")
  tab.type(css("#edited-distance"), "31.75")
  tab.click("Save")
  expect sizes(tab, "workshop")[3..] == ["31.75 ±0.20"]
}

test "removing a link leaves what rested on it uncontrolled" {
  tab = open_drawings()
  tab.click("Remove W3")
  tab.click("Remove B5")
  tab.click("Compare")
  expect verdicts(tab) == ["Uncontrolled", "Uncontrolled", "Uncontrolled", "Fails"]
}

test "a dimension that contradicts the others is pointed out at once, and nothing passes on it" {
  tab = open_drawings()
  enter(tab, "workshop", "Tip", "Ring end", "142", "0.5")
  expect tab.has_text(
    css(".flaw"),
    "No part can meet W2, W3, W4 and W5 at once: at best they miss by 0.90 mm.",
  )
  tab.click("Compare")
  expect verdicts(tab) == List<Text>.filled(4, "Contradictory") + ["Uncontrolled"]
}

test "a double click removes one dimension, and not the next as well" {
  tab = open_drawings()
  tab.double_click("Remove B1")
  expect sizes(tab, "buyer") == ["4.565 ±0.020", "4.015 ±0.020", "1.250 ±0.010", "0.500 ±0.015"]
}

test "a removed point doesn't stay chosen, even if a new one gets its id" {
  tab = open_drawings()
  tab.type(css("#buyer-from"), "Ring end")
  tab.click("Remove Ring end")
  tab.type("New point", "Tag hole")
  tab.press("enter")
  expect tab.value(css("#buyer-from")) == ""
}

test "a workshop dimension that's in no chain can be tightened from its drawing" {
  tab = open_drawings()
  for step in ["Remove B2", "Tighten W1"] { tab.click(step) }
  tab.type(css("dialog input[aria-label=Variation]"), "0.1")
  tab.click("Save")
  expect sizes(tab, "workshop")[..2] == ["24.00 ±0.20", "Tightened to ±0.10"]
}

fn changes(tab: BrowserTab) -> List<Text> {
  tab.click("Sheet")
  tab.texts(css(".changes li"))
}

fn toggle_mark(tab: BrowserTab, tag: Str) {
  for step in ["Drawings", "Mark {tag} as added"] { tab.click(step) }
}

test "a dimension that's entered by hand is among the changes while it's marked as added" {
  tab = open_order(order_of([], ["BA .5 .0005"], points: 2))
  advice = tab.texts(css(".finding .note")).join(" ")
  tab.click("Drawings")
  enter(tab, "workshop", "A", "B", "12.7", "0.02")
  tab.click("Compare")
  request_concession(tab)
  tab.click("Granted")
  conceded = "B1 is accepted by concession at 0.500 ±0.001 in."
  added = "W1 is added to the workshop's drawing, as 12.70 ±0.02 mm."
  expect changes(tab) == [conceded] and tab.texts(css(".stamp")) == ["Agreed"]

  toggle_mark(tab, "W1")
  expect sizes(tab, "workshop") == ["12.70 ±0.02", "Added for this order"]
  expect changes(tab) == [added, conceded] and tab.texts(css(".stamp")) == ["Agreed"]
  expect advice.contains("go to Drawings, and mark it as added for this order")
  tab.reload()
  expect changes(tab) == [added, conceded]

  for step in ["Orders", "Download"] { tab.click(step) }
  choose_file(tab, tab.downloads()[0].body)
  expect changes(tab) == [added, conceded]

  toggle_mark(tab, "W1")
  expect changes(tab) == [conceded]
  tab.click("Undo")
  expect changes(tab) == [added, conceded]
}

test "any workshop dimension takes the mark and loses it, and only its own line changes" {
  // W1 is as it was drawn, W2 is tightened, W3 is moved, W4 is kept and W5 was proposed.
  var order = order_of(["AB 10 .1", "BC 10 .1", "CD 10 .1", "DE 10 .1"], ["AB .394 .01"], points: 6)
  order.set_furthest(mm("1"))
  order.tighten(2, limits("9.95", "10.05"))
  order.move_size(3, mm("0.5"))
  order.set_kept(4, true)
  order.add_control(Span { from: 5, to: 6 }, order.workshop[0].drawn)
  tab = open_order(order)
  before = changes(tab)
  rest = tab.texts(css(".stamp, .sheet td"))

  for (tag, line) in [
    ("W1", "W1 is added to the workshop's drawing, as 10.00 ±0.10 mm."),
    ("W2", "W2 is added to the workshop's drawing, as 10.00 ±0.05 mm."),
    ("W3", "W3 is added to the workshop's drawing, and moved from 10.00 ±0.10 to 10.50 ±0.10 mm."),
    ("W4", "W4 is added to the workshop's drawing, as 10.00 ±0.10 mm."),
    ("W5", ""),
  ] {
    toggle_mark(tab, tag)
    expect tab.attribute("Mark {tag} as added", "aria-pressed") == "{tag != "W5"}"
    after = changes(tab)
    expect after.filter(it => it.starts_with(tag)).join("") == line
    expect after.filter(it => not it.starts_with(tag))
      == before.filter(it => not it.starts_with(tag))
    expect tab.texts(css(".stamp, .sheet td")) == rest
    toggle_mark(tab, tag)
    expect changes(tab) == before
  }
}

test "a tightening hides the remark that a dimension is added, until a correction drops it" {
  tab = open_drawings()
  tab.click("Mark W4 as added")
  tighten(tab, "W4", "0.1")
  expect sizes(tab, "workshop")[3..] == ["32.00 ±0.20", "Tightened to ±0.10"]

  tab.click("Edit W4")
  tab.type(css("#edited-distance"), "31.75")
  tab.click("Save")
  expect sizes(tab, "workshop")[3..] == ["31.75 ±0.20", "Added for this order"]
  expect changes(tab) == ["W4 is added to the workshop's drawing, as 31.75 ±0.20 mm."]
}
