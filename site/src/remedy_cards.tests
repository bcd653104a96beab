import test_tabs { css, open_tab, role }
import ./steps { enter, open_drawings, open_file, verdicts, worst_case }

with test_tabs

test "the proposed tightening makes the dimension pass, and can be undone and redone" {
  tab = open_tab("/")

  // The upper side of the range has to lose 0.35 mm, and the lower side 0.25 mm.
  expect tab.texts(css(".proposal li"))
    == ["W1 +0.14/−0.11", "W2 +0.11/−0.14", "W3 +0.11/−0.14", "W4 +0.12/−0.13"]
  expect tab.is_disabled("Undo")
  tab.click("Tighten")
  expect worst_case(tab) == ["115.450", "116.450"]
  expect verdicts(tab) == ["Passes", "Passes", "Passes", "Fails", "Uncontrolled"]
  expect tab.count(css(".remedy")) == 0

  tab.click("Undo")
  expect worst_case(tab) == ["115.200", "116.800"]
  tab.press("control+shift+z")
  expect worst_case(tab) == ["115.450", "116.450"]
  tab.reload()
  expect verdicts(tab)[1] == "Passes"
}

test "an uncontrolled dimension is settled by adding one to the workshop's" {
  tab = open_tab("/")
  tab.click("Show B5")
  expect tab.has_text(css(".remedy"), "would also hold 12.70 ±0.38 mm")
  tab.click("Add to the workshop")
  expect verdicts(tab)[4] == "Passes" and worst_case(tab) == ["12.320", "13.080"]
}

test "a direct dimension settles a failing one without touching its chain" {
  tab = open_tab("/")
  tab.click("Add to the workshop")
  expect verdicts(tab)[1] == "Passes" and worst_case(tab) == ["115.450", "116.450"]
  expect tab.texts(css(".term .tag")) == ["W5"]
}

test "while the points are out of order, nothing is proposed, and the page says why" {
  tab = open_drawings()
  enter(tab, "workshop", "Ratchet", "Ring center", "40", "0.1")
  tab.click("Compare")
  expect tab.texts(css(".remedy h3")) == ["Ask the buyer"]
  expect tab.is_visible("Nothing can be proposed to the workshop until its figures are put right.")
}

test "a second tab sees a change, and can't undo over it" {
  first = open_tab("/")
  second = open_tab("/")
  second.click("Tighten")
  first.click("Show B5")
  first.click("Add to the workshop")
  expect verdicts(second) == ["Passes", "Passes", "Passes", "Fails", "Passes"]
  expect second.is_disabled("Undo") and not first.is_disabled("Undo")
}

test "a kept dimension is left alone, and the mark outlasts a reload and a trip through a file" {
  tab = open_tab("/")
  tab.click("Tighten W4")
  tab.click("Keep")
  tab.click("Save")
  expect tab.texts(css(".proposal .tag")) == ["W1", "W2", "W3"]
  tab.reload()
  expect tab.texts(css(".term:has(.kept) .tag")) == ["W4"]
  tab.click("Orders")
  tab.click("Download")

  other = open_tab("/", browser: "the buyer's")
  open_file(other, tab.downloads()[0].body)
  other.click("Drawings")
  expect other.attribute("Keep W4", "aria-pressed") == "true"
  other.click("Keep W4")
  other.click("Compare")
  expect other.texts(css(".proposal .tag")) == ["W1", "W2", "W3", "W4"]
}

test "no tightening is proposed for a chain that's all kept, and the note says why" {
  tab = open_drawings()
  for step in ["Keep W4", "Compare", "Show B4"] { tab.click(step) }
  expect tab.count(css(".proposal")) == 0 and tab.count(role(:button, "Tighten")) == 0
  expect tab.texts(css(".remedy .note"))[0]
    == "No tightening was found that fits, if the workshop can't hold finer than ±0.02 mm. Check both drawings, and the order of the points. Kept dimensions were left alone."
}
