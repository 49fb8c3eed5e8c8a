import test_tabs { BrowserTab, css, open_tab }

with test_tabs

fn drafted(tab: BrowserTab) -> List<Text> { tab.texts(css(".instruction .title")) }

test "holding 1 picks its card once" {
  tab = open_tab("/?site=dunes&seed=7")
  picked: List<Text> = ["Two lowest dice to the left wheel"]
  tab.key_down("1")
  expect drafted(tab) == picked
  for _ in 0..3 {
    tab.key_repeat("1")
    expect drafted(tab) == picked
  }

  tab.key_up("1")
  expect drafted(tab) == picked
  tab.press("1")
  expect drafted(tab).is_empty()
}
