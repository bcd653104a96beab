import test_tabs { BrowserTab, css, open_tab }
import ./steps { request_concession, verdicts }

with test_tabs

fn request_b2_and_b4() -> BrowserTab {
  tab = open_tab("/")
  request_concession(tab)
  tab.click("Show B4")
  request_concession(tab)
  tab
}

// The "Awaiting" line, and the dimensions that are in the message.
fn awaiting(tab: BrowserTab) -> (List<Text>, List<Text>) {
  tab.click("Copy all requests")
  letter = tab.copied() else panic("it was copied")
  tags = letter.lines().filter_map(line => "{(try line.strip_prefix("Dimension "))[..2]}")
  (tab.texts(css(".awaited span")), tags)
}

fn warnings(tab: BrowserTab) -> List<Text> { tab.texts(css(".overview .alert")) }

test "a request that's no longer needed is left out of the message, with no warning" {
  tab = request_b2_and_b4()
  for step in ["Show B2", "Tighten"] { tab.click(step) }
  expect verdicts(tab)[1] == "Passes" and warnings(tab).is_empty()
  expect awaiting(tab) == (["Awaiting the buyer's answer: B4."], ["B4"])
  tab.click("Copy the request")
  expect tab.copied()?.contains("Dimension B2") == true

  tab.click("Undo")
  expect awaiting(tab) == (["Awaiting the buyer's answer: B2 and B4."], ["B2", "B4"])
}

test "a request that a yes wouldn't settle is left out of the message, with a warning" {
  tab = request_b2_and_b4()
  for step in ["Drawings", "Edit W1"] { tab.click(step) }
  tab.type(css("#edited-variation"), "0.3")
  for step in ["Save", "Compare"] { tab.click(step) }
  warning = "The request for B2 is left out, since a yes wouldn't settle it."
  for shown in ["Show B1", "Show B2", "Show B4"] {
    tab.click(shown)
    expect awaiting(tab) == (["Awaiting the buyer's answer: B4."], ["B4"])
    expect warnings(tab) == [warning]
  }

  tab.click("Withdraw")
  expect not tab.is_visible("Copy all requests") and tab.count(css(".awaited")) == 0
  expect warnings(tab) == [warning]

  for step in ["Show B2", "Copy the request", "Change limits"] { tab.click(step) }
  expect tab.copied()?.contains("Dimension B2") == true
  tab.type("Variation", ".04")
  tab.click("Save request")
  expect awaiting(tab) == (["Awaiting the buyer's answer: B2."], ["B2"])
  expect warnings(tab).is_empty()
}

test "a request is left out once its dimension has no worst case, and a refused one isn't warned of" {
  tab = request_b2_and_b4()
  for step in ["Drawings", "Remove W4", "Compare"] { tab.click(step) }
  expect not tab.is_visible("Copy all requests")
  expect warnings(tab)
    == ["The requests for B2 and B4 are left out, since a yes wouldn't settle them."]
  for step in ["Show B2", "Refused"] { tab.click(step) }
  expect warnings(tab) == ["The request for B4 is left out, since a yes wouldn't settle it."]
}
