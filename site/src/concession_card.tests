import test_tabs { BrowserTab, css, open_tab }
import ./steps { verdicts }

with test_tabs

fn request_least() -> BrowserTab {
  tab = open_tab("/")
  tab.click("Request a concession")
  tab.click("Save request")
  tab
}

test "a concession settles a dimension only while it's granted" {
  tab = request_least()

  // The worst case is 115.2 to 116.8 mm, which is 4.53543 to 4.59843 in.
  expect tab.is_visible("Concession for 4.565 +0.034/−0.030 in")
  expect verdicts(tab)[1] == "Fails" and tab.texts(css(".result small")) == ["Concession awaited"]
  tab.click("Granted")
  expect verdicts(tab)[1] == "Conceded"
  expect tab.texts(css(".findings .figures small"))[2] == "115.443 to 116.459 mm"
  expect tab.texts(css(".summary h2")) == ["2 of 5 buyer dimensions break the order"]
  tab.click("Refused")
  expect verdicts(tab)[1] == "Fails"
  tab.click("Granted")
  tab.click("Withdraw")
  expect verdicts(tab)[1] == "Fails" and tab.is_visible("Request a concession")
}

test "a reference that's still being typed is kept when an answer is clicked" {
  tab = request_least()
  tab.type("Who answered, and when", "M. Ortiz, 8 Jan")
  tab.click("Granted")
  tab.reload()
  tab.click("Show B2")
  expect tab.value("Who answered, and when") == "M. Ortiz, 8 Jan" and verdicts(tab)[1] == "Conceded"
}

test "a reference that was the last thing typed is still there after a reload" {
  tab = request_least()
  tab.click("Granted")
  tab.type("Who answered, and when", "M. Ortiz, 8 Jan")
  tab.reload()
  tab.click("Show B2")
  expect tab.value("Who answered, and when") == "M. Ortiz, 8 Jan"
}

test "new limits need a new answer, and the same limits don't" {
  tab = request_least()
  tab.click("Granted")
  tab.click("Change limits")
  tab.click("Save request")
  expect verdicts(tab)[1] == "Conceded"

  tab.click("Change limits")
  tab.type("Variation", ".05")
  tab.click("Save request")
  expect verdicts(tab)[1] == "Fails" and tab.attribute("Awaited", "aria-pressed") == "true"
}

test "a concession that's too small says so, and settles nothing" {
  tab = open_tab("/")
  tab.click("Request a concession")
  tab.type("Variation", ".015")
  expect tab.is_disabled("Save request")
  tab.type("Variation", ".030")
  expect tab.has_text(css(".cover"), "115.189 to 116.713 mm, which doesn't cover the worst case")
  tab.click("Save request")
  tab.click("Granted")
  expect verdicts(tab)[1] == "Fails"
  expect tab.is_visible("These limits don't cover the worst case, so they can't settle it.")
}

test "the request is copied in the buyer's own unit" {
  tab = request_least()
  tab.click("Copy the request")
  expect tab.copied() == """
    Concession request: Kelly forceps, 5½ in (Example 1042)
    Dimension B2, Ring end → Serration end
    Your drawing: 4.565 ±0.020 in (4.545 to 4.585 in)
    Our worst case: 4.5354 to 4.5985 in (115.200 to 116.800 mm)
    We ask you to accept: 4.565 +0.034/−0.030 in (4.535 to 4.599 in)
    """
}
