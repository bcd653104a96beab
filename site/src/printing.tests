// Looks at the sheet with its print styles, in a window that's the size of the paper.
import test_tabs { BrowserTab, css, open_tab }
import ./samples { crile, mm, order_of }
import ./steps { open_order, settle_example, tighten }

with test_tabs

// Inside the 12 mm margins, in pixels. A4 is the narrower paper, and Letter is the shorter.
const paper_width = 703
const paper_height = 965

fn print_sheet(tab: BrowserTab) {
  tab.click("Sheet")
  tab.resize(paper_width, paper_height)
  tab.set_printing(true)
}

// The text of each match that shows, once it's known to lie whole on the paper. A long sheet may
// run on to a second page.
fn printed(tab: BrowserTab, selector: Str) -> List<Text> {
  sheet = tab.bounding_box(css(".sheet"))
  for box in tab.bounding_boxes(css(selector)) {
    expect box.width >= 10.0 and box.height >= 10.0
    expect box.x >= 0.0 and box.x + box.width <= F64(paper_width)
    expect box.y >= 0.0 and box.y + box.height <= sheet.y + sheet.height
  }

  expect not tab.overflows_horizontally(css(selector))
  tab.texts(css(selector))
}

// Each of the five boxes in a row is at least 15 by 6.5 mm.
fn expect_room_to_write(tab: BrowserTab, rows: Int) {
  boxes = tab.bounding_boxes(css(".checks td.reading"))
  expect boxes.size == 5 * rows
  for box in boxes { expect box.width >= 57.0 and box.height >= 25.0 }
}

test "a draft prints with its stamp, its open items and every limit, and nowhere to sign" {
  tab = open_tab("/")
  print_sheet(tab)
  expect printed(tab, ".stamp") == ["Draft, not agreed"]
  expect printed(tab, ".open-items li").map(item => "{item[..2]}") == ["B2", "B4", "B5"]
  expect printed(tab, ".aim") == ["24.00 ±0.20", "38.00 ±0.15", "70.00 ±0.25", "32.00 ±0.20"]
  expect printed(tab, ".checks .limit")
    == ["23.800", "24.200", "37.850", "38.150", "69.750", "70.250", "31.800", "32.200"]
  expect printed(tab, ".requirements .limit") == [
    "138.684", "140.716", "115.443", "116.459", "101.473", "102.489", "31.496", "32.004", "12.319",
    "13.081",
  ]
  expect printed(tab, ".requirements .result")
    == ["Passes", "Fails", "Passes", "Fails", "Uncontrolled"]
  expect tab.count(css(".signatures")) == 0
}

test "an agreed sheet prints on one page, with all that it had on the screen" {
  tab = open_tab("/")
  settle_example(tab, "M. Ortiz, 8 Jan")
  tab.click("Sheet")
  cells = ".sheet h2, .sheet h3, .sheet dd, .sheet th, .sheet td, .sheet li"
  on_screen = tab.texts(css(cells))
  expect tab.texts(css(".top-bar, .print-bar")).size == 2

  print_sheet(tab)
  expect printed(tab, ".stamp") == ["Agreed"]
  expect printed(tab, cells) == on_screen
  expect printed(tab, ".limit").size == 20 and printed(tab, ".changes li").size == 3
  expect_room_to_write(tab, 5)
  expect printed(tab, ".signatures b") == ["Inspector", "For the workshop", "For the buyer"]
  sheet = tab.bounding_box(css(".sheet"))
  expect sheet.y + sheet.height <= F64(paper_height) and not tab.overflows_horizontally(css("html"))
  expect tab.texts(css(".top-bar, .print-bar")).is_empty()
}

test "a long word pushes nothing off the paper" {
  tab = open_tab("/")
  settle_example(tab, "mail/{"0123456789".repeat(15)}")
  tab.click("Drawings")
  tab.type("Name of Pivot", "Boxlock_pivot_pin_centerline_datum_A_per_drawing_KF1042_revision_C")
  tab.press("enter")
  print_sheet(tab)
  expect printed(tab, ".limit").size == 20 and printed(tab, ".result").size == 5
  expect printed(tab, ".changes li").size == 3 and printed(tab, ".aim").size == 5
  expect_room_to_write(tab, 5)
  expect not tab.overflows_horizontally(css("html"))
}

test "a planned sheet prints each move beside its limits, and among the changes" {
  var order = crile()
  order.set_furthest(mm("0.636"))
  tab = open_order(order)
  for step in ["Plan the whole order", "Accept the plan"] { tab.click(step) }
  print_sheet(tab)
  expect printed(tab, ".stamp") == ["Agreed"] and not tab.overflows_horizontally(css("html"))
  expect printed(tab, ".checks tr:last-child :is(.moved, .limit)").map(it => it.lower_ascii())
    == ["moved from 13.75", "12.914", "12.954"]
  expect printed(tab, ".aim").last() == "12.93 ±0.01"
  expect_room_to_write(tab, 8)

  moves = printed(tab, ".changes li").filter(it => it.contains("moved"))
  expect moves.last() == "W8 is moved and tightened from 13.75 ±0.20 to 13.114 −0.16/−0.20 mm."
  expect moves.map(it => "{it[..2]}") == printed(tab, ".checks tr:has(.moved) td:first-child")
}

test "an aim that's away from its size is printed, and isn't a move or a change" {
  tab = open_order(order_of(["AB 27.5 .2"], ["BA 1.076 .002"], points: 2))
  tighten(tab, "W1", "-0.14/-0.2")
  tab.click("Sheet")
  expect tab.texts(css(".aim")) == ["27.33 ±0.03"]

  print_sheet(tab)
  expect printed(tab, ".stamp") == ["Agreed"] and tab.count(css(".moved")) == 0
  expect printed(tab, ".checks td")[2..6]
    == ["27.50 −0.14/−0.20", "27.33 ±0.03", "27.300", "27.360"]
  expect printed(tab, ".changes li")
    == ["W1 is tightened from 27.50 ±0.20 to 27.50 −0.14/−0.20 mm."]
}
