import test_tabs { css, open_blank_tab }

with test_tabs

test "on a touch screen, the help explains “acts” and the cards, and fits the screen" {
  tab = open_blank_tab()
  tab.add_touch_screen()
  tab.visit("/")
  tab.resize(390, 800)
  tab.tap("How to play")
  for words in [
    "“acts” is the chance that an instruction acts and isn't skipped.",
    "Claims two dice that match, the higher pair if there are two.",
    "If either wheel already has the power to climb",
  ] {
    expect tab.has_text(css("dialog"), words)
  }

  expect not tab.overflows_horizontally(css("dialog"))
  expect tab.bounding_boxes(css("dialog, dialog *"))
    .all(box => 0.0 <= box.x and box.x + box.width <= 390.0)
}
