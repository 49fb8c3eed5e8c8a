// A mission warns before it can make a waiting expedition practice, and the page says once it has.
import test_tabs { BrowserTab, open_tab }
import ./playing { choose, has_notice, listed, pack, records, send_keys, set_out }

with test_tabs

const warning =
  "This mission shares dice with your waiting expedition. Playing on can make that practice."

const reminder = "Your expedition is waiting under New mission."
const practice_reminder = "{reminder} It's practice, and sets no record."

// This has had sol 1's report, and sol 2 is in flight.
fn open_expedition() -> BrowserTab {
  tab = open_tab("/?expedition=7")
  set_out(tab, "LC")
  send_keys(tab, "534 546")
  tab
}

fn open_mission(tab: BrowserTab, seed: Int) {
  tab.visit("/?site=pass&seed={seed}")
  if tab.is_visible("Take it") { tab.click("Take it") }
}

fn warns_on(tab: BrowserTab, seed: Int) -> Bool {
  open_mission(tab, seed)
  tab.is_visible(warning)
}

test "a mission warns that it shares dice, and then says that the expedition is practice" {
  tab = open_expedition()
  expect warns_on(tab, 8)
  send_keys(tab, "123")
  expect tab.is_visible(warning)
  tab.reload()
  expect tab.is_visible(warning) and tab.is_visible(reminder)

  send_keys(tab, "123")
  expect not tab.is_visible(warning) and tab.is_visible(practice_reminder)
  expect listed(tab, "#about-resume") == ["Site 1 of 5, Amber Dunes, practice"]
  choose(tab, "Resume expedition")
  send_keys(tab, "236 316 467 812")
  expect tab.is_visible("Free on sol 5!") and has_notice(tab) and records(tab).is_empty()
}

test "the seeds that warn are those of later sites, and of the site where it's still stuck" {
  tab = open_expedition()
  expect [6, 7, 12, 20, 11].filter(seed => warns_on(tab, seed)) == [7, 11]
  send_keys(tab, "123")
  choose(tab, "Resume expedition")
  send_keys(tab, "236 316 467 812")
  expect records(tab) == ["Expedition, Best: 1 site in 5 sols"]
  expect not warns_on(tab, 7) and warns_on(tab, 8)
}

test "an expedition that was practice from its start is said to be, and isn't warned for" {
  tab = open_tab("/?site=dunes&seed=20")
  send_keys(tab, "365 142")
  tab.visit("/?expedition=20")
  tab.click("Take it")
  pack(tab, "L")
  tab.visit("/?site=shoal&seed=21")
  expect not tab.is_visible(warning) and tab.is_visible(practice_reminder)
  expect listed(tab, "#about-resume") == ["Site 1 of 5, Amber Dunes, practice"]
}
