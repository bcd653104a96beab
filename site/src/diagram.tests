import test_tabs { css, open_tab }

with test_tabs

test "the diagram picks out the chain behind the selected dimension" {
  tab = open_tab("/")
  expect tab.texts(css(".buyer-line.selected .label")) == ["B2 4.565 ±0.020"]
  expect tab.texts(css(".workshop-line.selected .label"))
    == ["− W1 24.00 ±0.20", "+ W2 38.00 ±0.15", "+ W3 70.00 ±0.25", "+ W4 32.00 ±0.20"]

  tab.click(css(".buyer-line", text: "B3 4.015 ±0.020"))
  expect tab.texts(css(".workshop-line.selected .label"))
    == ["+ W3 70.00 ±0.25", "+ W4 32.00 ±0.20"]
  expect tab.attribute("Show B3", "aria-current") == "true"

  tab.click("Show B5")
  expect tab.count(css(".workshop-line.selected")) == 0
}

test "a dimension line starts at the point that it's measured from, in its verdict's color" {
  tab = open_tab("/")
  tab.click("Show B4")
  expect tab.attribute(css(".buyer-line.selected"), "data-verdict") == "outside"
  ring_end = tab.attribute(css(".name", text: "Ring end"), "x")
  ratchet = tab.attribute(css(".name", text: "Ratchet"), "x")
  expect tab.attribute(css(".buyer-line.selected .origin"), "cx") == ring_end
  expect tab.attribute(css(".workshop-line.selected .origin"), "cx") == ratchet
}
