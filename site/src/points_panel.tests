import test_tabs { BrowserTab, css }
import ./steps { open_drawings, verdicts }

with test_tabs

fn names(tab: BrowserTab) -> List<Text> { tab.texts(css(".diagram .name")) }

test "a point needs a name of its own, and what was typed stays to be corrected" {
  tab = open_drawings()
  tab.click("Add point")
  expect tab.is_visible("Give the point a name.")
  tab.type("New point", " pivot")
  tab.press("enter")
  expect tab.is_visible("Another point already has that name.")
    and tab.value("New point") == " pivot"
  tab.type("New point", "Tag hole")
  tab.press("enter")
  expect names(tab)[5..] == ["Ring end", "Tag hole"] and tab.value("New point") == ""
}

test "a new name shows everywhere, and a taken one is turned down" {
  tab = open_drawings()
  tab.type("Name of Pivot", "Tip")
  tab.press("enter")
  expect tab.value("Name of Pivot") == "Pivot"
  tab.type("Name of Pivot", "Box joint")
  tab.click("Compare")
  expect tab.has_text(css(".findings"), "Ring end → Box joint")
}

test "a name that was undone stays undone when the page is left" {
  tab = open_drawings()
  tab.type("Name of Pivot", "Box joint")
  tab.press("enter")
  tab.press("s")
  tab.press("backspace")
  tab.click("Undo")
  tab.reload()
  expect names(tab)[2] == "Pivot"
}

test "removing a point takes its dimensions, and Undo brings them back" {
  tab = open_drawings()
  tab.click("Remove Pivot")
  expect tab.is_visible("Removed “Pivot” and its 3 dimensions. Undo brings them back.")
  tab.click("Compare")
  expect verdicts(tab) == ["Uncontrolled", "Uncontrolled", "Fails", "Uncontrolled"]
  tab.click("Undo")
  expect verdicts(tab) == ["Passes", "Fails", "Passes", "Fails", "Uncontrolled"]
}

test "a point that's moved out of its place is noticed" {
  tab = open_drawings()
  tab.focus(css(".points > li:nth-child(2) button:not(.ghost)"))
  for key in ["space", "down", "space"] { tab.press(key) }
  expect names(tab)[..3] == ["Tip", "Pivot", "Serration end"]
  expect tab.has_text(css(".flaw"), "“Pivot” is listed before “Serration end”")
}

test "the finest that the workshop can hold limits what's proposed" {
  tab = open_drawings()
  tab.type("Finest it can hold", "fine")
  tab.press("enter")
  expect tab.value("Finest it can hold") == "0.02"
  tab.type("Finest it can hold", "0.13")
  tab.click("Compare")
  expect tab.count(css(".proposal")) == 0 and tab.has_text(css(".finding"), "finer than ±0.13 mm")
}
