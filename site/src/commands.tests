import test_tabs { BrowserTab, css, open_tab }
import ./playing { drafted, open_game }

with test_tabs

test "holding 1 picks its card once" {
  tab = open_tab("/?site=dunes&seed=7")
  picked: List<Text> = ["Two lowest dice to the left wheel"]
  tab.key_down("1")
  expect drafted(tab) == picked
  for _ in 0..3 {
    tab.key_repeat("1")
    expect drafted(tab) == picked
  }

  tab.key_up("1")
  expect drafted(tab) == picked
  tab.press("1")
  expect drafted(tab).is_empty()
}

fn hold(tab: BrowserTab, key: Str, repeats: Int) {
  tab.key_down(key)
  for _ in 0..repeats { tab.key_repeat(key) }
  tab.key_up(key)
}

test "each number key picks or puts back once, however long it's down" {
  repeats = each(0..=3)
  tab = open_tab("/?site=dunes&seed=7")
  for number in 1..=hand_size {
    card = tab.attribute(css(".playing-card:nth-child({number})"), "aria-label")
    hold(tab, "{number}", repeats)
    expect drafted(tab) == [card else panic("the card has no label")]
    hold(tab, "{number}", repeats)
    expect drafted(tab).is_empty()
  }
}

test "Backspace goes on putting cards back while it's down" {
  tab = open_tab("/?site=dunes&seed=7")
  for key in ["1", "2", "3"] { tab.press(key) }
  hold(tab, "backspace", 1)
  expect drafted(tab) == ["Two lowest dice to the left wheel"]
}

test "a turn can be played from the keyboard" {
  tab = open_game("dunes", 7)
  for key in ["5", "1", "backspace", "3", "s"] { tab.press(key) }
  expect drafted(tab)
    == ["Highest safe die to the deeper wheel", "Highest odd die to the right wheel"]
  for key in ["4", "s", "s"] { tab.press(key) }
  expect tab.is_visible("Draft sol 2") and tab.is_focused(css("#board"))
}
