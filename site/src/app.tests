import test_tabs { BrowserTab, css, open_tab, role, wait }
import ./steps { request_concession }

with test_tabs

test "the example is compared as it would be by hand" {
  tab = open_tab("/")
  expect tab.texts(css(".summary h2")) == ["3 of 5 buyer dimensions break the order"]
  expect tab.texts(css(".tally li")) == ["Passes: 2", "Fails: 2", "Uncontrolled: 1"]
  expect tab.texts(css(".findings .verdict"))
    == ["Passes", "Fails", "Passes", "Fails", "Uncontrolled"]
  expect tab.texts(css(".findings .figures:not(.result) > *")) == [
    "5.500 ±0.040 in", "138.684 to 140.716 mm", "139.400 to 140.600 mm", "W2 + W3 + W4",
    "4.565 ±0.020 in", "115.443 to 116.459 mm", "115.200 to 116.800 mm", "W2 + W3 + W4 − W1",
    "4.015 ±0.020 in", "101.473 to 102.489 mm", "101.550 to 102.450 mm", "W3 + W4",
    "1.250 ±0.010 in", "31.496 to 32.004 mm", "31.800 to 32.200 mm", "W4",
    "0.500 ±0.015 in", "12.319 to 13.081 mm", "Unknown",
  ]
}

test "every screen fits a phone, and picking a row there brings its chain into view" {
  tab = open_tab("/")
  tab.resize(360, 740)
  tab.click("Show B1")
  wait(1s)
  expect tab.bounding_box(css(".explanation")).y < 700.0
  for screen in ["Drawings", "Sheet", "Compare"] {
    tab.click(screen)
    expect not tab.overflows_horizontally(css("html"))
  }
}

test "every field that has no button of its own keeps what was typed when the page is closed" {
  set_time_limit(120s)
  var tab = open_tab("/"), tried = 0
  request_concession(tab)
  for screen in ["Drawings", "Compare", "Sheet"] {
    tab.click(screen)
    var typed = List<Text>()
    for at, (name, _) in loose_fields(tab) {
      typed.push("0.{101 + at}")
      tab.type(role(:field, name), typed[at])
      tab.close()
      tab = open_tab("/")
      tab.click(screen)
    }

    expect loose_fields(tab).map(((_, value)) => value) == typed
    tried += typed.size
  }

  // They're six points, four details, the finest tolerance, the furthest move and the concession's
  // reference.
  expect tried == 13
}

// Tabs through the screen, and returns the name and value of each field that isn't in a form.
fn loose_fields(tab: BrowserTab) -> List<(Text, Text)> {
  loose = "main input:not(form input)"
  focused = css("{loose}:focus")
  var found = List<(Text, Text)>()
  while found.size < tab.count(css(loose)) {
    tab.press("tab")
    if tab.count(focused) == 1 { found.push((tab.name_of(focused), tab.value(focused))) }
  }

  found
}

test "no screen panics under random clicks and typing" {
  set_time_limit(120s)
  tab = open_tab("/")
  tab.click(each("Drawings", "Compare"))
  tab.run_random_steps(80)
}
