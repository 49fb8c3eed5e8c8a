// Steps that the page's tests share.
import test_tabs { BrowserTab, css, open_tab }

// Opens the page on a saved game, in which `sent` has already gone.
pub fn open_game(site: Str, seed: Int, sent: Str = "[]") -> BrowserTab {
  tab = open_tab("/")
  game =
    "\{\"site\":\"{site}\",\"seed\":{seed},\"sent\":{sent},\"draft\":[],\"has_listened\":false}"
  tab.store(:local, "orders-before-the-roll", "\{\"game\":{game}}")
  tab.reload()
  tab
}

// Clicks cards by their places in the hand, counting from 0.
pub fn pick(tab: BrowserTab, slots: [Int]) {
  for slot in slots { tab.click(css(".playing-card:nth-child({slot + 1})")) }
}

pub fn send(tab: BrowserTab, slots: [Int]) {
  pick(tab, slots)
  tab.click("Send orders")
}
