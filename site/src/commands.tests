import test_tabs { BrowserTab, css, open_tab }
import ./playing { drafted }

with test_tabs

test "holding 1 picks its card once" {
  tab = open_tab("/?site=dunes&seed=7")
  picked: List<Text> = ["Two lowest dice to the left wheel"]
  tab.key_down("1")
  expect drafted(tab) == picked
  for _ in 0..3 {
    tab.key_repeat("1")
    expect drafted(tab) == picked
  }

  tab.key_up("1")
  expect drafted(tab) == picked
  tab.press("1")
  expect drafted(tab).is_empty()
}

fn hold(tab: BrowserTab, key: Str, repeats: Int) {
  tab.key_down(key)
  for _ in 0..repeats { tab.key_repeat(key) }
  tab.key_up(key)
}

test "each number key picks or puts back once, however long it's held" {
  repeats = each(0..=3)
  tab = open_tab("/?site=dunes&seed=7")
  for number in 1..=hand_size {
    card = tab.attribute(css(".playing-card:nth-child({number})"), "aria-label")
    hold(tab, "{number}", repeats)
    expect drafted(tab) == [card else panic("the card has no label")]
    hold(tab, "{number}", repeats)
    expect drafted(tab).is_empty()
  }
}

test "Backspace goes on putting cards back while it's held" {
  tab = open_tab("/?site=dunes&seed=7")
  for key in ["1", "2", "3"] { tab.press(key) }
  hold(tab, "backspace", 1)
  expect drafted(tab) == ["Two lowest dice to the left wheel"]
}
