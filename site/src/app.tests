import test_tabs { css, open_tab }

with test_tabs

test "the first screen shows the rover as it got stuck" {
  tab = open_tab("/")
  expect tab.texts(css(".marker text")) == ["left, gravel", "Depth 5", "right, gravel", "Depth 4"]
  expect tab.texts(css(".battery strong")) == ["22 of 22"]
  expect tab.count(css(".cell.charged")) == 22
}
