import json
import test_tabs { BrowserTab, TabStorageArea, css, open_tab }
import ./example
import ./order { Details, Order }
import ./samples { order_of }
import ./shelf { Shelf }

with test_tabs

fn named(instrument: Str) -> Order {
  var made = order_of(["AB 25.4 .5"], ["AB 1 .01"])
  made.set_details(Details { instrument })
  made
}

// This order has a dimension that ends at a point which it doesn't have.
fn broken(instrument: Str) -> Text { json.encode(named(instrument)).replace(`"to":2`, `"to":9`) }

fn saved_with_damage() -> Text {
  whole = json.encode(Shelf { open: named("First"), others: [named("Second"), named("Third")] })
  whole.replace(json.encode(named("First")), broken("First"))
}

fn open_on(area: TabStorageArea, text: Str) -> BrowserTab {
  tab = open_tab("/")
  tab.store(area, "orders", text)
  tab.reload()
  tab
}

fn has_warning(tab: BrowserTab) -> Bool { tab.count(css(".unreadable")) == 1 }

fn last_download(tab: BrowserTab) -> Text { tab.downloads().last()?.body.utf8_lossy() else "" }

fn kept_text(tab: BrowserTab) -> Text {
  tab.click("Download the text")
  last_download(tab)
}

fn titles(tab: BrowserTab) -> List<Text> {
  tab.click("Orders")
  listed = tab.texts(css(".description b"))
  tab.click("Close")
  listed
}

fn discard(tab: BrowserTab) {
  tab.click("Discard the text")
  tab.click("Discard")
}

test "one damaged order leaves the rest unchanged, and is kept until it's discarded" {
  tab = open_on(each(TabStorageArea.unsent, :local), saved_with_damage())
  expect has_warning(tab) and titles(tab) == ["Second", "Third"]
  for name in ["Third", "Second"] {
    for step in ["Orders", "Open {name}", "Orders", "Download", "Close"] { tab.click(step) }
    expect last_download(tab) == json.encode(named(name))
  }

  tab.click("Tighten")
  tab.reload()
  expect kept_text(tab) == broken("First")
  tab.click("Discard the text")
  tab.click("Cancel")
  expect has_warning(tab)

  discard(tab)
  expect not has_warning(tab)
  tab.reload()
  expect not has_warning(tab) and titles(tab) == ["Second", "Third"]
}

test "the same holds when none of the saved text can be read" {
  tab = open_on(each(TabStorageArea.unsent, :local), "Not an order")
  expect titles(tab) == [example.forceps().title()]
  tab.click("Tighten")
  tab.reload()
  expect kept_text(tab) == "Not an order"
  discard(tab)
  tab.reload()
  expect not has_warning(tab)
}

test "an earlier version's copy stands in if nothing newer can be read" {
  tab = open_on(:local, json.encode(Shelf { open: named("Old copy") }))
  tab.store(:unsent, "orders", "Not an order")
  tab.reload()
  expect titles(tab) == ["Old copy"] and kept_text(tab) == "Not an order"
}

test "orders that an earlier version hid come back, once" {
  (area, key) =
    each((TabStorageArea.unsent, "orders.unread"), (:local, "orders.unread"), (:local, "orders"))
  tab = open_on(:unsent, json.encode(Shelf { open: named("Since") }))
  tab.store(area, key, saved_with_damage())
  tab.reload()
  expect titles(tab) == ["Since", "Second", "Third"] and kept_text(tab) == broken("First")

  discard(tab)
  for step in ["Orders", "Open Second", "Orders", "Delete this order"] { tab.click(step) }
  tab.click(css(".confirm-buttons .danger"))
  tab.reload()
  expect titles(tab) == ["Since", "Third"] and not has_warning(tab)

  // Nor does later damage to another order bring them back.
  saved = tab.stored(:unsent, "orders") else panic("the changes were saved")
  tab.store(:unsent, "orders", saved.replace(json.encode(named("Third")), broken("Third")))
  tab.reload()
  expect titles(tab) == ["Since"] and kept_text(tab) == broken("Third")
}

test "Undo and Redo neither lose the text, nor bring it back" {
  tab = open_on(:unsent, saved_with_damage())
  for step in ["Tighten", "Undo", "Redo"] { tab.click(step) }
  expect kept_text(tab) == broken("First")
  discard(tab)
  for step in ["Undo", "Redo"] {
    tab.click(step)
    expect not has_warning(tab)
  }
}

test "a yes doesn't discard what was damaged while the question was open" {
  tab = open_on(:unsent, saved_with_damage())
  other = open_tab("/")
  other.click("Tighten")
  tab.click("Discard the text")
  saved = other.stored(:unsent, "orders") else panic("the change was saved")
  tab.store(:unsent, "orders", saved.replace(json.encode(named("Third")), broken("Third")))
  tab.click("Discard")
  expect kept_text(tab) == broken("Third") and kept_text(other) == broken("Third")
}

test "the warning isn't printed on the sheet" {
  tab = open_on(:unsent, saved_with_damage())
  tab.click("Sheet")
  expect tab.is_visible("Download the text")
  tab.set_printing(true)
  expect tab.texts(css(".unreadable")).is_empty()
}
