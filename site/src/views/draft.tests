import test_tabs { css }
import ../playing { open_game, pick }

with test_tabs

test "a card that's been moved by the keys, and not put down, is sent where it shows" {
  tab = open_game("dunes", 7)
  pick(tab, [6, 0, 5])
  tab.press_in("Move Stop if a wheel grips", "space")
  for key in ["down", "down", "s"] { tab.press(key) }
  expect tab.texts(css(".in-flight .title")) == [
    "Two lowest dice to the left wheel",
    "Matching pair to the battery",
    "Stop if a wheel grips",
  ]
}
