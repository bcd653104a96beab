// Steps and questions that the page tests share.
import json
import test_tabs { BrowserTab, css, open_tab }
import ./order { Order }

pub fn verdicts(tab: BrowserTab) -> List<Text> { tab.texts(css(".findings .verdict")) }

pub fn worst_case(tab: BrowserTab) -> List<Text> { tab.texts(css(".sum .total td")) }

// Each size in a drawing's table, followed by its remark if it has one.
pub fn sizes(tab: BrowserTab, side: Str) -> List<Text> {
  tab.texts(css(".drawing[data-side={side}] .figures > *"))
}

pub fn enter(tab: BrowserTab, side: Str, from: Str, to: Str, distance: Str, variation: Str) {
  for (field, text) in [
    ("from", from),
    ("to", to),
    ("distance", distance),
    ("variation", variation),
  ] {
    tab.type(css("#{side}-{field}"), text)
  }

  tab.click("Add {side} dimension")
}

pub fn tighten(tab: BrowserTab, tag: Str, variation: Str, size: Str? = none) {
  tab.click("Tighten {tag}")
  if size is some(text) { tab.type("Size", text) }
  tab.type("Variation", variation)
  tab.click("Save")
}

// Ends on the Compare screen.
pub fn set_furthest(tab: BrowserTab, text: Str) {
  tab.click("Drawings")
  tab.type("Furthest it can move a size", text)
  tab.press("enter")
  tab.click("Compare")
}

// Asks for the suggested limits on the dimension that's shown, unless it's given a variation.
pub fn request_concession(tab: BrowserTab, variation: Str? = none) {
  tab.click("Request a concession")
  if variation is some(text) { tab.type("Variation", text) }
  tab.click("Save request")
}

// Settles the example in all three ways: B4 is tightened, B5 gets a direct dimension, and B2 is
// conceded with this note of who answered.
pub fn settle_example(tab: BrowserTab, reference: Str) {
  for step in ["Show B4", "Tighten", "Show B5", "Add to the workshop", "Show B2"] {
    tab.click(step)
  }

  request_concession(tab)
  tab.type("Who answered, and when", reference)
  expect not tab.is_visible("Go to the sheet")
  tab.click("Granted")
}

pub fn open_drawings() -> BrowserTab {
  tab = open_tab("/")
  tab.click("Drawings")
  tab
}

// Opens a page on this order, by way of a file.
pub fn open_order(order: Order) -> BrowserTab {
  tab = open_tab("/")
  open_file(tab, json.encode(order))
  tab
}

pub fn open_file(tab: BrowserTab, contents: [u8]) {
  tab.click("Orders")
  choose_file(tab, contents)
}

// The Orders dialog has to be open already.
pub fn choose_file(tab: BrowserTab, contents: [u8]) {
  tab.add_file("order.json", "application/json", contents)
  tab.type(css("input[type=file]"), "order.json")
}
