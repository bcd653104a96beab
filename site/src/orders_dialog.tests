import json
import test_tabs { BrowserTab, TabStorageArea, css, open_tab }
import ./samples { order_of, order_sized }
import ./shelf { Shelf }
import ./steps { choose_file, enter, open_file, open_order, verdicts, worst_case }

with test_tabs

fn start_new_order() -> BrowserTab {
  tab = open_tab("/")
  tab.click("Orders")
  tab.click("New order")
  tab
}

fn title(tab: BrowserTab) -> Text { tab.texts(css("h1")).join("") }

test "an order is entered from nothing, listed from the ring end, and the first is still there" {
  tab = start_new_order()
  tab.type("Instrument", "Mosquito forceps")
  for name in ["Ring end", "Pivot", "Tip"] {
    tab.type("New point", name)
    tab.press("enter")
  }

  enter(tab, "workshop", "Tip", "Pivot", "25", "+0.2/-0")
  enter(tab, "workshop", "Tip", "Ring end", "127", "0.1")
  enter(tab, "buyer", "Ring end", "Pivot", "4", ".02")
  tab.click("Compare")
  expect verdicts(tab) == ["Passes"] and worst_case(tab) == ["101.700", "102.100"]

  tab.reload()
  expect title(tab) == "Mosquito forceps"
  tab.click("Orders")
  tab.click("Open Kelly forceps, 5½ in")
  expect title(tab) == "Kelly forceps, 5½ in" and verdicts(tab).size == 5
  tab.click("Orders")
  expect tab.texts(css(".description b")) == ["Kelly forceps, 5½ in", "Mosquito forceps"]
}

test "the example invites the inspector to enter her own drawings" {
  tab = open_tab("/")
  tab.click("enter your own drawings")
  expect title(tab) == "Untitled order" and tab.is_visible("Begin with the points")
}

test "each screen of an empty order says what to do" {
  tab = start_new_order()
  expect tab.is_visible("Begin with the points")
  tab.click("Sheet")
  expect tab.texts(css(".open-items li")) == ["None of the buyer's dimensions has been entered."]
  tab.click("Compare")
  tab.click("Enter the drawings")
  expect tab.is_visible("Begin with the points")
}

test "a half-filled form doesn't follow the inspector to another order, and blank orders don't pile up" {
  tab = start_new_order()
  tab.type(css("#buyer-distance"), "4")
  tab.click("Orders")
  tab.click("New order")
  expect tab.value(css("#buyer-distance")) == ""
  tab.click("Orders")
  expect tab.count(css(".description")) == 2
}

test "an order is deleted only once that's confirmed, and Undo brings it back" {
  tab = open_tab("/")
  tab.click("Orders")
  tab.click("Delete this order")
  tab.click("Cancel")
  expect title(tab) == "Kelly forceps, 5½ in"
  tab.click("Delete this order")
  tab.click(css(".confirm-buttons .danger"))
  tab.click("Close")
  expect title(tab) == "Untitled order"
  tab.click("Undo")
  expect title(tab) == "Kelly forceps, 5½ in"
}

test "a yes doesn't delete an order that another tab opened meanwhile" {
  tab = open_tab("/")
  other = open_tab("/")
  tab.click("Orders")
  tab.click("Delete this order")

  other.click("enter your own drawings")
  other.type("Instrument", "Mosquito forceps")
  other.press("enter")
  tab.click(css(".confirm-buttons .danger"))
  expect tab.texts(css(".description b")) == ["Mosquito forceps", "Kelly forceps, 5½ in"]
}

test "a downloaded order opens in another browser, and a damaged one doesn't" {
  tab = open_tab("/")
  tab.click("Tighten")
  tab.click("Orders")
  tab.click("Download")
  saved = tab.downloads()[0].body

  other = open_tab("/", browser: "the buyer's")
  open_file(other, saved[..200])
  expect other.is_visible("That file isn't an order from this page, or it has been damaged.")
  choose_file(other, saved)
  expect verdicts(other) == ["Passes", "Passes", "Passes", "Fails", "Uncontrolled"]
}

test "a file isn't opened if two points share a name, or no point could be added to it" {
  (was, now) = each((`"Pivot"`, `"Tip"`), (`"id":5`, `"id":9223372036854775807`))
  var order = order_of([], [])
  order.rename_point(1, "Tip")
  order.rename_point(2, "Pivot")

  tab = open_tab("/")
  open_file(tab, json.encode(order).replace(was, now))
  expect tab.is_visible("That file isn't an order from this page, or it has been damaged.")
}

test "the largest order opens, and whatever is added to it is refused with the limit" {
  set_time_limit(120s)
  tab = open_order(order_sized(50, 100, 100))
  expect tab.texts(css(".tally li")) == ["Passes: 97", "Uncontrolled: 3"]
  expect tab.has_text(css(".finding"), "A drawing can't have more than 100 dimensions.")
  expect not tab.is_visible("Add to the workshop")
  saved = tab.stored(:unsent, "orders")

  tab.click("Drawings")
  tab.type("New point", "P51")
  tab.press("enter")
  for side in ["workshop", "buyer"] { enter(tab, side, "P49", "P50", "1", "0.1") }
  expect tab.texts(css(".problem")) == [
    "An order can't have more than 50 points.",
    "A drawing can't have more than 100 dimensions.",
    "A drawing can't have more than 100 dimensions.",
  ]
  expect saved is not none and tab.stored(:unsent, "orders") == saved
  expect tab.value(css("#buyer-distance")) == "1"
}

test "a larger file is refused with the limit, however large it is" {
  tab = open_tab("/")
  open_file(tab, each(json.encode(order_sized(51, 1, 1)), " ".repeat(1_000_001)))
  expect tab.is_visible(
    "That file is too large. An order can have 50 points, and 100 dimensions on each drawing."
  )
  expect tab.is_disabled("Undo")
}

test "a larger order that's already saved can be worked on, and grows only where it's not over" {
  set_time_limit(120s)
  tab = open_tab("/")
  tab.store(:unsent, "orders", json.encode(Shelf { open: order_sized(60, 2, 101) }))
  tab.reload()
  tab.click("Drawings")
  tab.type("New point", "P61")
  tab.press("enter")
  expect tab.texts(css(".problem")) == ["An order can't have more than 50 points."]

  enter(tab, "workshop", "P59", "P60", "25.4", "0.3")
  tab.click("Edit B1")
  tab.type(css("#edited-variation"), ".02")
  tab.click("Save")
  tab.reload()
  tab.click("Show B1")
  expect verdicts(tab)[0] == "Passes" and worst_case(tab) == ["25.100", "25.700"]
}

test "saved orders that can't be read are reported" {
  tab = open_tab("/")
  expect tab.count(css(".unreadable")) == 0
  tab.store(each(TabStorageArea.unsent, :local), "orders", "\{")
  tab.reload()
  expect tab.count(css(".unreadable")) == 1
}

test "orders that an earlier version saved are all still there, before and after a change" {
  tab = open_tab("/")
  saved = Shelf { open: order_of(["AB 25.4 .5"], ["AB 1 .01"]), others: [example.forceps()] }
  tab.store(:local, "orders", json.encode(saved))
  tab.reload()
  expect verdicts(tab) == ["Fails"]
  tab.click("Tighten")
  tab.reload()
  expect verdicts(tab) == ["Passes"]
  tab.click("Orders")
  expect tab.texts(css(".description b")) == ["Untitled order", "Kelly forceps, 5½ in"]
}
