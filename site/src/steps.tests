// Steps and questions that the page tests share.
import json
import test_tabs { BrowserTab, css, open_tab }
import ./order { Order }

pub fn verdicts(tab: BrowserTab) -> List<Text> { tab.texts(css(".findings .verdict")) }

pub fn worst_case(tab: BrowserTab) -> List<Text> { tab.texts(css(".sum .total td")) }

pub fn enter(tab: BrowserTab, side: Str, from: Str, to: Str, distance: Str, variation: Str) {
  for (field, text) in [
    ("from", from),
    ("to", to),
    ("distance", distance),
    ("variation", variation),
  ] {
    tab.type(css("#{side}-{field}"), text)
  }

  tab.click("Add {side} dimension")
}

pub fn tighten(tab: BrowserTab, tag: Str, variation: Str, size: Str? = none) {
  tab.click("Tighten {tag}")
  if size is some(text) { tab.type("Size", text) }
  tab.type("Variation", variation)
  tab.click("Save")
}

// Ends on the Compare screen.
pub fn set_furthest(tab: BrowserTab, text: Str) {
  tab.click("Drawings")
  tab.type("Furthest it can move a size", text)
  tab.press("enter")
  tab.click("Compare")
}

// Opens a page on this order, by way of a file.
pub fn open_order(order: Order) -> BrowserTab {
  tab = open_tab("/")
  tab.add_file("order.json", "application/json", json.encode(order))
  tab.click("Orders")
  tab.type(css("input[type=file]"), "order.json")
  tab
}
