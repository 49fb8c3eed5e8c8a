// A mission warns before it can make a waiting expedition practice, and the page says once it has.
import test_tabs { BrowserTab, css, open_tab }
import ./playing {
  choose, damage, has_notice, listed, listen_if_offered, open_expedition, pack, put_aside_after,
  records, saved_expedition, send_keys, take_link,
}
import ./rules/playthroughs { first_leg, first_sols, sols_after }

with test_tabs

const warning =
  "This mission shares dice with your waiting expedition. Playing on can make that practice."

const reminder = "Your expedition is waiting under New mission."
const practice_reminder = "{reminder} It's practice, and sets no record."

fn warns_on(tab: BrowserTab, seed: Int) -> Bool {
  take_link(tab, "/?site=pass&seed={seed}")
  tab.is_visible(warning)
}

test "a mission warns that it shares dice, and then says that the expedition is practice" {
  tab = open_expedition("LC", sent: first_sols(first_leg.keys, 2))
  expect warns_on(tab, 8)
  send_keys(tab, "123")
  expect tab.is_visible(warning)
  tab.reload()
  expect tab.is_visible(warning) and tab.is_visible(reminder)

  send_keys(tab, "123")
  expect not tab.is_visible(warning) and tab.is_visible(practice_reminder)
  expect listed(tab, "#about-resume") == ["Site 1 of 5, Amber Dunes, practice"]
  choose(tab, "Resume expedition")
  send_keys(tab, sols_after(first_leg.keys, 2))
  expect tab.is_visible("Free on sol 5!") and has_notice(tab) and records(tab).is_empty()
}

test "the seeds that warn are those of later sites, and of the site where it's still stuck" {
  tab = open_expedition("LC", sent: first_sols(first_leg.keys, 2))
  expect [6, 7, 12, 20, 11].filter(seed => warns_on(tab, seed)) == [7, 11]
  send_keys(tab, "123")
  choose(tab, "Resume expedition")
  send_keys(tab, sols_after(first_leg.keys, 2))
  expect records(tab) == ["Expedition, Best: 1 site in 5 sols"]
  expect not warns_on(tab, 7) and warns_on(tab, 8)
}

test "the seeds that warn go on from 999999 to 0" {
  tab = open_tab("/?expedition=999998")
  pack(tab, "L")
  expect [999_997, 999_998, 999_999, 0, 2, 3].filter(seed => warns_on(tab, seed))
    == [999_998, 999_999, 0, 2]
}

test "a save whose mission has already shown the expedition's dice makes it practice" {
  tab = open_expedition("LC", sent: "534 546")
  tab.visit("/?site=pass&seed=20")
  send_keys(tab, "123 123")
  damage(tab, `"seed":20`, `"seed":8`)
  expect tab.is_visible("Draft sol 3") and tab.count(css(".toast")) == 0
  expect not tab.is_visible(warning) and tab.is_visible(practice_reminder)

  choose(tab, "Resume expedition")
  tab.visit("/?site=shoal&seed=8")
  expect tab.is_visible("Pebble Shoal") and has_notice(tab)
}

test "an expedition that was practice from its start is said to be, and isn't warned for" {
  tab = open_tab("/?site=dunes&seed=20")
  send_keys(tab, "365 142")
  tab.visit("/?expedition=20")
  tab.click("Take it")
  pack(tab, "L")
  tab.visit("/?site=shoal&seed=21")
  expect not tab.is_visible(warning) and tab.is_visible(practice_reminder)
  expect listed(tab, "#about-resume") == ["Site 1 of 5, Amber Dunes, practice"]
}

fn is_practice(tab: BrowserTab) -> Bool {
  (saved_expedition(tab) else panic("no expedition waits")).is_practice
}

// How far the expedition on seed 7 has got, and the first seed that it has dice to come from.
table Stage | sols_sent: Size | first_shared: Int {
  set_out   | 0               | 7
  stuck     | 5               | 7
  escaped   | 6               | 8
}

test "all through any mission, no move makes it practice unless the warning was showing" {
  set_time_limit(120s)
  stage = Stage.all[each(0..Stage.all.size)]
  seed = each(7, 8, 11, 12)
  tab = open_expedition("LC", sent: first_sols(first_leg.keys, stage.sols_sent))
  take_link(tab, "/?site=pass&seed={seed}")
  expect not is_practice(tab)

  while tab.count(css(".ending:not(.listening)")) == 0 {
    (was_practice, was_warned) = (is_practice(tab), tab.is_visible(warning))
    if tab.count(css(".playing-card")) > 0 { send_keys(tab, "123") } else { listen_if_offered(tab) }
    expect was_warned or is_practice(tab) == was_practice
    expect was_warned == (not was_practice and stage.first_shared <= seed <= 11)
    expect tab.is_visible(if is_practice(tab) { practice_reminder } else { reminder })
  }

  expect not tab.is_visible(warning)
}

test "a mission that shows the dice in flight makes the expedition practice, and a false start doesn't" {
  (keys, is_scouted) = each(("123", false), ("123 123", true))
  tab = put_aside_after("534")
  tab.visit("/?site=dunes&seed=7")
  send_keys(tab, keys)
  choose(tab, "Resume expedition")
  send_keys(tab, sols_after(first_leg.keys, 1))
  expect tab.is_visible("Free on sol 5!") and has_notice(tab) == is_scouted
  expect records(tab) == if is_scouted { [] } else { ["Expedition, Best: 1 site in 5 sols"] }
}
