import test_tabs { BrowserTab, css, open_tab, role }
import ./samples { mm, order_of }
import ./steps {
  enter, open_drawings, open_order, set_furthest, sizes, tighten, verdicts, worst_case,
}

with test_tabs

test "a tightening shows its effect before it's saved, and can be taken back" {
  tab = open_tab("/")
  tab.click("Show B4")
  tab.click("Tighten W4")
  tab.type("Variation", "+0/-0.2")
  expect tab.texts(css(".effects .verdict")) == ["Passes", "Fails", "Passes", "Passes"]
  expect tab.has_text(css(".effects"), "115.200 to 116.600 mm")
  expect verdicts(tab)[3] == "Fails"

  tab.press("enter")
  expect verdicts(tab)[3] == "Passes" and worst_case(tab) == ["31.800", "32.000"]
  expect tab.texts(css(".term span, .term del")) == ["32.00 +0/−0.20", "±0.20"]
  expect tab.texts(css(".workshop-line.selected .label")) == ["+ W4 32.00 +0/−0.20"]

  tab.click("Tighten W4")
  expect tab.value("Variation") == "+0/−0.20"
  tab.click("Restore as drawn")
  expect worst_case(tab) == ["31.800", "32.200"] and tab.count(css(".term del")) == 0
}

test "a looser or unreadable variation can't be saved, and Escape leaves things as they were" {
  tab = open_tab("/")
  tab.click("Tighten W1")
  tab.type("Variation", "+0.21/-0")
  expect tab.texts(role(:alert)).has("Tightened limits have to lie within the drawn ones.")
  expect tab.is_disabled("Save")
  tab.type("Variation", "a bit")
  tab.press("enter")
  expect tab.is_visible("Write a number such as 42 or 0.15.")
  tab.type("Variation", "0.01")
  tab.press("escape")
  expect worst_case(tab) == ["115.200", "116.800"] and tab.is_disabled("Undo")
}

test "a tightening that no part could meet says so before it's saved" {
  tab = open_drawings()
  enter(tab, "workshop", "Ratchet", "Ring center", "32.15", "0.05")
  tab.click("Compare")
  tab.click("Show B4")
  tab.click("Tighten W4")
  tab.type("Variation", "+0.14/-0.2")
  expect tab.count(css("dialog .flaw")) == 0
  tab.type("Variation", "+0.1/-0.2")
  expect tab.has_text(css("dialog .flaw"), "less room than it needs on W4 and W5.")
  tab.type("Variation", "+0/-0.2")
  expect tab.texts(css("dialog .flaw")) == [
    "“Ring center” is listed before “Ring end”, but the workshop's dimensions put it after. Check their figures, and the order of the points.",
  ]
}

test "a tightening that leaves too little room warns, can be saved, and holds up every proposal" {
  warning = "The workshop has less room than it needs on W1. Check the figures, or lower “Finest it can hold” if the workshop really can work so finely."
  tab = open_tab("/")
  tab.click("Tighten W1")
  tab.type("Variation", "0.02")
  expect tab.count(css(".flaw")) == 0
  tab.type("Variation", "0.019")
  expect tab.texts(css("dialog .flaw")) == [warning]
  tab.click("Save")

  expect tab.texts(css(".summary h2, .flaw")) == ["The workshop's figures need checking", warning]
  tab.click("Drawings")
  expect tab.texts(css(".flaw")) == [warning]
  tab.click("Sheet")
  expect tab.texts(css(".open-items li")).first() == warning
  tab.click("Compare")
  tab.click("Show B5")
  expect not tab.is_visible("Add to the workshop")

  for step in ["Show B2", "Tighten W1", "Restore as drawn", "Show B5"] { tab.click(step) }
  expect tab.is_visible("Add to the workshop") and tab.count(css(".flaw")) == 0
}

fn type_size_of_w4(tab: BrowserTab, size: Str) {
  tab.click("Show B4")
  tab.click("Tighten W4")
  tab.type("Size", size)
}

fn open_with_w4_moved() -> BrowserTab {
  tab = open_tab("/")
  set_furthest(tab, "0.25")
  type_size_of_w4(tab, "31.75")
  tab.click("Save")
  tab
}

test "a size moves no further than the order allows, and its effect shows before it's saved" {
  tab = open_tab("/")
  type_size_of_w4(tab, "31.75")
  expect tab.is_disabled("Save") and tab.has_text(css("dialog .danger"), "than 0.00 mm")
  tab.click("Cancel")

  set_furthest(tab, "0.25")
  type_size_of_w4(tab, "31.749")
  expect tab.is_disabled("Save") and tab.has_text(css("dialog .danger"), "than 0.25 mm")
  tab.type("Size", "31.75")
  expect tab.texts(css(".effects li > span:not(.verdict)"))[2..]
    == ["101.300 to 102.200 mm", "31.550 to 31.950 mm"]
  expect tab.texts(css(".effects .verdict")) == ["Passes", "Fails", "Fails", "Passes"]
  expect worst_case(tab) == ["31.800", "32.200"]
  tab.click("Save")
  expect worst_case(tab) == ["31.550", "31.950"]
}

test "a moved size is marked on every screen, and the sheet gives both figures" {
  tab = open_with_w4_moved()
  expect tab.texts(css(".term span, .term .moved")) == ["31.75 ±0.20", "Moved from 32.00"]
  expect tab.texts(css(".workshop-line.selected .label")) == ["+ W4 31.75 ±0.20 moved"]
  tab.click("Show B3")
  expect tab.texts(css(".proposal .moved")) == ["Moved from 32.00"]

  tab.click("Sheet")
  expect tab.texts(css(".checks tr:nth-child(4) .moved")) == ["Moved from 32.00"]
  expect tab.count(css(".checks .moved")) == 1
  expect tab.texts(css(".checks .limit"))[6..] == ["31.550", "31.950"]
  expect tab.texts(css(".changes li")) == ["W4 is moved from 32.00 ±0.20 to 31.75 ±0.20 mm."]

  tab.click("Drawings")
  expect sizes(tab, "workshop")[3..] == ["32.00 ±0.20", "Moved to 31.75 ±0.20"]
  tab.click("Edit W4")
  expect tab.is_visible("If you change this dimension, its move is dropped.")
}

test "a moved size is tightened within its moved limits, holds up the furthest, and can be restored" {
  tab = open_with_w4_moved()
  tab.click("Tighten W4")
  tab.type("Variation", "0.21")
  expect tab.is_disabled("Save")
  tab.type("Variation", "0.1")
  tab.click("Save")
  expect worst_case(tab) == ["31.650", "31.850"]

  set_furthest(tab, "0.2")
  expect tab.is_visible("W4 is already moved further than that.")
  tab.click("Drawings")
  expect tab.value("Furthest it can move a size") == "0.25"

  for step in ["Compare", "Show B4", "Tighten W4", "Restore as drawn"] { tab.click(step) }
  expect tab.texts(css(".term span, .term .moved")) == ["32.00 ±0.20"]
}

test "the marks on a moved, tightened and kept size stay clear of the figures beside them" {
  tab = open_with_w4_moved()
  tab.click("Tighten W4")
  tab.type("Variation", "-0.045/-0.105")
  for step in ["Keep", "Save"] { tab.click(step) }
  tab.resize(each(1280, 360), 800)
  (marks, figure) =
    (tab.bounding_box(css(".term button")), tab.bounding_boxes(css(".sum tbody td"))[0])
  expect marks.x + marks.width <= figure.x + 1.0
}

test "a size that's moved and tightened has both at stake, and every move holds up the furthest" {
  tab = open_tab("/")
  set_furthest(tab, "0.5")
  tighten(tab, "W3", "0.25", size: "70.3")
  tighten(tab, "W4", "0.1", size: "31.7")
  tab.click("Drawings")
  expect sizes(tab, "workshop")[4..] == ["32.00 ±0.20", "Moved to 31.70 ±0.10"]
  tab.click("Edit W4")
  expect tab.is_visible("If you change this dimension, its move and its tightening are dropped.")
  tab.click("Cancel")

  tab.type("Furthest it can move a size", "0.2")
  tab.press("enter")
  expect tab.is_visible("W3 and W4 are already moved further than that.")
  expect tab.value("Furthest it can move a size") == "0.50"
}

test "a size can be moved until its lower limit is zero, and no further" {
  var order = order_of(["AB 1 .1"], ["BA .04 .01"], points: 2)
  order.set_furthest(mm("2"))
  tab = open_order(order)
  tab.click("Tighten W1")
  tab.type("Size", "0.099")
  expect tab.is_visible("That would move the limits below zero, or past 10 meters.")
  expect tab.is_disabled("Save")
  tab.type("Size", "0.1")
  tab.click("Save")
  expect worst_case(tab) == ["0.000", "0.200"]
}
