import test_tabs { BrowserTab, css, open_tab }
import ./samples { crile, limits, mm, order_of }
import ./steps { open_order, verdicts }

with test_tabs

fn column(tab: BrowserTab, table: Str, number: Int, parts: Str) -> List<Text> {
  tab.texts(css(".plan-{table} td:nth-child({number}) :is({parts})"))
}

test "the example's plan can be cancelled, accepted as it's shown, and undone in one step" {
  tab = open_tab("/")
  tab.click("Plan the whole order")
  tab.click("Cancel")
  expect tab.is_disabled("Undo") and tab.is_visible("enter your own drawings")

  tab.click("Plan the whole order")
  expect tab.is_visible("With this plan: Every buyer dimension is settled.")
  expect column(tab, "changes", 2, "span")
    == ["24.00 ±0.20", "38.00 ±0.15", "70.00 ±0.25", "32.00 ±0.20", "Not on the drawing"]
  expect column(tab, "effects", 2, ".verdict")
    == ["Passes", "Fails", "Passes", "Fails", "Uncontrolled"]
  sizes = column(tab, "changes", 3, "span")
  worst_cases = column(tab, "effects", 3, "span:not(.verdict)")
  expect sizes[3..] == ["32.00 +0/−0.20", "12.70 ±0.38"]

  tab.click("Accept the plan")
  expect verdicts(tab) == List.filled(5, "Passes")
  tab.click("Plan the whole order")
  expect tab.is_visible("The plan finds nothing to change.")
    and not tab.is_visible("Accept the plan")
  tab.click("Close")
  tab.click("Sheet")
  expect tab.texts(css(".stamp")) == ["Agreed"]
  expect tab.texts(css(".checks td:nth-child(3)")) == sizes
  expect tab.texts(css(".requirements td > span")) == worst_cases

  tab.click("Undo")
  tab.click("Compare")
  expect tab.is_disabled("Undo") and tab.is_visible("enter your own drawings")
}

test "the plan shows its moves and its requests, and names what it has to leave open" {
  var order = order_of(
    ["AB 32 .2", "BC 30 .1", "CD 30 .1"],
    ["AB 1-1/4 .01", "BC 1 .01", "CD 1 .01", "DE 1 .0005"],
  )
  order.set_furthest(mm("0.5"))
  order.request_concession(3, limits(".9", "1.2", :inches))
  order.record_answer(3, :refused, "")
  tab = open_order(order)
  tab.click("Plan the whole order")
  expect tab.has_text(
    css(".outcome"),
    "3 of 4 buyer dimensions break the order. It asks the buyer to concede B2.",
  )
  expect tab.texts(css(".plan-changes .tag")) == ["W1"]
  expect column(tab, "changes", 3, "span, small")
    == ["31.80 ±0.20", "31.600 to 32.000", "Moved from 32.00"]
  expect column(tab, "effects", 2, "span")[..2] == ["31.800 to 32.200", "Fails"]

  // B2 reaches 30.1 mm, which is 1.18504 in.
  expect column(tab, "effects", 3, "span, small") == [
    "31.600 to 32.000", "Passes", "29.900 to 30.100", "Fails", "Request 1.000 +0.186/−0.010 in",
    "29.900 to 30.100", "Fails", "Concession refused", "Unknown", "Uncontrolled",
  ]
  expect tab.texts(css(".left-open li")).map(it => "{it[..2]}") == ["B3", "B4"]

  tab.resize(360, 740)
  expect not tab.overflows_horizontally(css("dialog.plan"))
  tab.click("Accept the plan")
  tab.click("Plan the whole order")
  expect tab.is_visible("The plan finds nothing to change.")
    and tab.count(css(".left-open li")) == 2
}

test "no plan is offered while the workshop lacks room, and the page says why" {
  tab = open_order(order_of(["AB 12.6 .1", "BC 12.6 .1", "AC 25.9 .5"], ["CA 1 .002"]))
  expect not tab.is_visible("Plan the whole order")
  expect tab.has_text(css(".flaw"), "less room than it needs on W1, W2 and W3")
  expect tab.is_visible("There's no plan until the workshop's figures are put right.")
}

test "a plan isn't left open over another tab's change" {
  (first, second) = (open_tab("/"), open_tab("/"))
  first.click("Plan the whole order")
  second.click("Tighten")
  expect not first.is_visible("Accept the plan") and verdicts(first)[1] == "Passes"
}

test "one message lists every awaited request, and the sheet is a draft until they're granted" {
  tab = open_order(crile())
  expect not tab.is_visible("Copy all requests")
  for step in ["Plan the whole order", "Accept the plan", "Copy all requests"] { tab.click(step) }
  expect tab.is_visible("Awaiting the buyer's answer: B3 and B6.")
  letter = tab.copied() else panic("it was copied")
  [subject, b3, b6] = letter.split_text("\n\n").list() else panic("there are two requests")
  expect subject == "Concession requests: Untitled order"
  expect b3.starts_with("Dimension B3, Ring end → Pivot\nYour drawing: 4.470 ±0.015 in")
  expect b6.lines() == [
    "Dimension B6, Ring end → Ring center",
    "Your drawing: 0.500 ±0.010 in (0.490 to 0.510 in)",
    "Our worst case: 0.5334 to 0.5493 in (13.550 to 13.950 mm)",
    "We ask you to accept: 0.500 +0.050/−0.010 in (0.490 to 0.550 in)",
  ]

  for step in ["Show B3", "Granted", "Copy all requests"] { tab.click(step) }
  expect tab.copied() == "Concession request: Untitled order\n{b6}"
  expect not tab.is_visible("Go to the sheet")
  for step in ["Show B6", "Granted"] { tab.click(step) }
  expect tab.is_visible("Go to the sheet") and not tab.is_visible("Copy all requests")
}
