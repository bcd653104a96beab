import test_tabs { BrowserTab, css, open_tab }
import ./steps { open_drawings, request_concession, verdicts }

with test_tabs

const b4_notice = "B4 needs an answer again, since a concession belongs to one buyer and one order."

// Settles the example, with a concession for B4, and ends on the Drawings screen.
fn settle(tab: BrowserTab) {
  for step in ["Tighten", "Show B5", "Add to the workshop", "Show B4"] { tab.click(step) }
  request_concession(tab)
  tab.type("Who answered, and when", "Email of 3 January")
  tab.click("Granted")
  tab.click("Drawings")
}

fn open_agreed() -> BrowserTab {
  tab = open_tab("/")
  settle(tab)
  tab
}

fn fill(tab: BrowserTab, field: Str, text: Str) {
  tab.type(field, text)
  tab.press("enter")
}

fn stamp(tab: BrowserTab) -> Text {
  tab.click("Sheet")
  tab.texts(css(".stamp")).join("")
}

fn expect_b4_awaited(tab: BrowserTab) {
  expect verdicts(tab) == ["Passes", "Passes", "Passes", "Fails", "Passes"]
  expect tab.is_visible("Concession for 1.250 +0.015/−0.010 in")
  expect tab.attribute("Awaited", "aria-pressed") == "true"
  expect tab.value("Who answered, and when") == "Email of 3 January"
  expect stamp(tab) == "Draft, not agreed"
}

test "another buyer has to answer again, and one Undo brings back the first with the answer" {
  tab = open_agreed()
  expect stamp(tab) == "Agreed"
  tab.click("Drawings")
  fill(tab, "Buyer", "Another buyer")
  expect tab.is_visible(b4_notice)
  tab.click("Compare")
  expect_b4_awaited(tab)
  expect tab.is_visible(b4_notice)

  tab.click("Undo")
  expect stamp(tab) == "Agreed"
  expect tab.texts(css(".parties dd"))[0] == "Lakeshore Surgical, Chicago"
  expect not tab.is_visible(b4_notice)
}

test "so does another order number, even if the page is closed straight after it's typed" {
  tab = open_agreed()
  tab.type("Order number", "PO 7")
  tab.close()
  later = open_tab("/")
  expect_b4_awaited(later)
  expect later.texts(css(".parties dd"))[2] == "PO 7"
}

test "a corrected typo costs one click for each answer, and the notice counts them down" {
  tab = open_tab("/")
  request_concession(tab)
  for step in ["Refused", "Show B4"] { tab.click(step) }
  request_concession(tab)
  for step in ["Granted", "Drawings"] { tab.click(step) }

  fill(tab, "Buyer", "Lakeshore Surgicals, Chicago")
  expect tab.is_visible(
    "B2 and B4 need an answer again, since a concession belongs to one buyer and one order."
  )
  tab.click("Compare")
  tab.click("Granted")
  expect verdicts(tab)[1] == "Conceded" and tab.is_visible(b4_notice)
  tab.click("Show B4")
  tab.click("Granted")
  expect verdicts(tab)[3] == "Conceded" and tab.count(css(".reopened")) == 0
}

test "the notice isn't printed, and doesn't follow the inspector to another order" {
  tab = open_agreed()
  fill(tab, "Order number", "")
  tab.click("Sheet")
  expect tab.texts(css(".reopened")) == [b4_notice]
  tab.set_printing(true)
  expect tab.texts(css(".reopened")).is_empty()
  tab.set_printing(false)
  for step in ["Orders", "Add the example", "Show B4"] { tab.click(step) }
  request_concession(tab)
  expect tab.count(css(".reopened")) == 0
}

test "capitals, spacing and the other names leave the sheet agreed" {
  tab = open_agreed()
  fill(tab, "Buyer", "LAKESHORE  SURGICAL, CHICAGO")
  fill(tab, "Name of Ratchet", "Catch")
  fill(tab, "Instrument", "Crile forceps")
  fill(tab, "Workshop", "Another workshop")
  expect stamp(tab) == "Agreed" and not tab.is_visible(b4_notice)
  expect tab.texts(css(".parties dd"))[1] == "Another workshop"
}

test "so does a number for an order that had none" {
  tab = open_drawings()
  fill(tab, "Order number", "")
  tab.click("Compare")
  settle(tab)
  fill(tab, "Order number", "PO 7")
  expect stamp(tab) == "Agreed" and tab.texts(css(".parties dd"))[2] == "PO 7"
}

test "a note that's being typed in one tab doesn't grant again what another tab has taken back" {
  first = open_agreed()
  second = open_tab("/")
  second.click("Show B4")
  second.type("Who answered, and when", "Email of 4 January")
  fill(first, "Buyer", "Another buyer")
  second.close()
  expect stamp(first) == "Draft, not agreed"
}
