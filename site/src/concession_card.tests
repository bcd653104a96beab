import test_tabs { BrowserTab, css, open_tab }
import ./steps { request_concession, sizes, tighten, verdicts, worst_case }

with test_tabs

fn request_least() -> BrowserTab {
  tab = open_tab("/")
  request_concession(tab)
  tab
}

test "a concession settles a dimension only while it's granted" {
  tab = request_least()

  // The worst case is 115.2 to 116.8 mm, which is 4.53543 to 4.59843 in.
  expect tab.is_visible("Concession for 4.565 +0.034/−0.030 in")
  expect verdicts(tab)[1] == "Fails" and tab.texts(css(".result small")) == ["Concession awaited"]
  tab.click("Granted")
  expect verdicts(tab)[1] == "Conceded"
  expect tab.texts(css(".findings .figures small"))[2] == "115.443 to 116.459 mm"
  expect tab.texts(css(".summary h2")) == ["2 of 5 buyer dimensions break the order"]
  tab.click("Refused")
  expect verdicts(tab)[1] == "Fails"
  tab.click("Granted")
  tab.click("Withdraw")
  expect verdicts(tab)[1] == "Fails" and tab.is_visible("Request a concession")
}

test "a reference that's still being typed is kept when an answer is clicked" {
  tab = request_least()
  tab.type("Who answered, and when", "M. Ortiz, 8 Jan")
  tab.click("Granted")
  tab.reload()
  tab.click("Show B2")
  expect tab.value("Who answered, and when") == "M. Ortiz, 8 Jan" and verdicts(tab)[1] == "Conceded"
}

test "a reference that was the last thing typed is still there after a reload" {
  tab = request_least()
  tab.click("Granted")
  tab.type("Who answered, and when", "M. Ortiz, 8 Jan")
  tab.reload()
  tab.click("Show B2")
  expect tab.value("Who answered, and when") == "M. Ortiz, 8 Jan"
}

test "new limits need a new answer, and the same limits don't" {
  tab = request_least()
  tab.click("Granted")
  tab.click("Change limits")
  tab.click("Save request")
  expect verdicts(tab)[1] == "Conceded"

  tab.click("Change limits")
  tab.type("Variation", ".05")
  tab.click("Save request")
  expect verdicts(tab)[1] == "Fails" and tab.attribute("Awaited", "aria-pressed") == "true"
}

test "a concession that's too small says so, and settles nothing" {
  tab = open_tab("/")
  tab.click("Request a concession")
  tab.type("Variation", ".015")
  expect tab.is_disabled("Save request")
  tab.type("Variation", ".030")
  expect tab.has_text(css(".cover"), "115.189 to 116.713 mm, which doesn't cover the worst case")
  tab.click("Save request")
  tab.click("Granted")
  expect verdicts(tab)[1] == "Fails"
  expect tab.is_visible("These limits don't cover the worst case, so they can't settle it.")
}

test "a granted concession that doesn't settle its dimension is shown beside it everywhere" {
  tab = open_tab("/")
  request_concession(tab, variation: ".030")
  tab.click("Granted")
  expect verdicts(tab)[1] == "Fails" and tab.texts(css(".result small")) == ["Concession granted"]
  tab.click("Plan the whole order")
  expect tab.texts(css(".plan-effects td:nth-child(2) :is(.verdict, small)"))
    == ["Passes", "Fails", "Concession granted", "Passes", "Fails", "Uncontrolled"]

  for step in ["Cancel", "Drawings"] { tab.click(step) }
  expect sizes(tab, "buyer")[1..3] == ["4.565 ±0.020", "Concession granted"]
  tab.click("Edit B2")
  expect tab.is_visible("If you change this dimension, its concession is dropped.")
}

test "a concession that's no longer needed says so, and is shown only on its card and its drawing" {
  tab = request_least()
  tab.click("Granted")
  tighten(tab, "W4", "0.02")
  tighten(tab, "W3", "0.05")
  expect verdicts(tab)[1] == "Passes" and worst_case(tab) == ["115.580", "116.420"]
  expect tab.is_visible("This is no longer needed, since the dimension passes as it was drawn.")
  expect tab.count(css(".result small")) == 0
  tab.click("Drawings")
  expect sizes(tab, "buyer")[1..3] == ["4.565 ±0.020", "Concession granted"]
}

test "a request has to be wider than the buyer's limits, and to include them" {
  refusal = "A concession has to be wider than the buyer's limits, and to include them."
  tab = open_tab("/")
  tab.click("Request a concession")
  for variation in [".020", "+.05/-.01"] {
    tab.type("Variation", variation)
    expect tab.is_visible(refusal) and tab.is_disabled("Save request")
  }

  tab.type("Variation", "+.021/-.020")
  expect not tab.is_visible(refusal)
  tab.click("Save request")
  expect tab.is_visible("Concession for 4.565 +0.021/−0.020 in")
}

test "the request is copied in the buyer's own unit" {
  tab = request_least()
  tab.click("Copy the request")
  expect tab.copied() == """
    Concession request: Kelly forceps, 5½ in (Example 1042)
    Dimension B2, Ring end → Serration end
    Your drawing: 4.565 ±0.020 in (4.545 to 4.585 in)
    Our worst case: 4.5354 to 4.5985 in (115.200 to 116.800 mm)
    We ask you to accept: 4.565 +0.034/−0.030 in (4.535 to 4.599 in)
    """
}
