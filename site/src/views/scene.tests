import test_tabs { css, open_tab }
import ../playing { open_escape, open_game, send }

with test_tabs

test "the first screen shows the rover as it got stuck" {
  tab = open_tab("/")
  expect tab.texts(css(".marker text")) == ["left, sand", "Depth 5", "right, sand", "Depth 4"]
  expect tab.texts(css(".battery strong")) == ["22 of 22"]
  expect tab.count(css(".cell.charged")) == 22
}

test "the picture changes a turn after the orders go" {
  tab = open_game("dunes", 7)
  expect tab.count(css(".ghost-wheel")) == 0
  send(tab, "534")
  expect tab.texts(css(".marker .depth")) == ["Depth 5", "Depth 4"]
  expect tab.is_visible("As it got stuck") and tab.count(css(".ghost-wheel")) > 0

  send(tab, "546")
  expect tab.texts(css(".marker .depth")) == ["Depth 4", "Depth 3"]
  expect tab.is_visible("As of sol 1") and tab.is_visible("16 of 20")
  expect tab.is_visible("You've heard up to sol 1. Sol 2's report arrives after you send these.")
  expect (tab.count(css(".cell.charged")), tab.count(css(".cell.faded"))) == (16, 2)
}

test "the rover is drawn at the depths that were reported" {
  // At depths 1 and 3 the axle is 20 below its height when clear, and falls 20 over its 190.
  tab = open_escape(4)
  expect tab.attribute(css(".chassis"), "style") == "transform: translateY(185px) rotate(6deg);"
  expect tab.attribute(css(".ruler.tone-right .marker"), "style") == "transform: translateY(30px);"
}
