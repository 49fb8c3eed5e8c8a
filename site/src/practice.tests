// Only a first try at a seed's dice sets a record.
import test_tabs { BrowserTab, css, open_tab }
import ./playing { open_save, records, send_keys }

with test_tabs

const link = "/?site=dunes&seed=7"
const winning_keys = "534 546 236 316 467 123"
const losing_keys = "123 123 123 123 123"

// A save from before there was practice, with sol 1 reported.
const earlier_save = `{"game":{"site":"dunes","seed":7,"sent":[[4,2,3],[4,3,5]],"draft":[],"has_listened":false},"records":[["dunes",8]]}`

fn has_notice(tab: BrowserTab) -> Bool {
  tab.is_visible("Practice: you've seen these dice, so this mission sets no record.")
}

test "a link that was lost is practice when it's opened again" {
  tab = open_tab(link)
  for group in losing_keys.split(' ') {
    expect not has_notice(tab)
    send_keys(tab, group)
  }

  expect not has_notice(tab)
  tab.click("Listen for the report")
  expect tab.is_visible("The rover fell silent on sol 5") and not has_notice(tab)

  tab.visit(link)
  expect tab.count(css("dialog")) == 0 and has_notice(tab)
  tab.reload()
  send_keys(tab, winning_keys)
  expect tab.is_visible("Free on sol 5!") and has_notice(tab)
  expect records(tab).is_empty()
  tab.click("Challenge a friend")
  message = tab.copied() else panic("nothing was copied")
  expect message.starts_with(
    "In practice, I freed the rover at Amber Dunes in 5 sols. Can you beat that?"
  )
  expect message.ends_with(link)
}

test "one report makes a seed practice at every site, even after another mission" {
  tab = open_tab(link)
  send_keys(tab, "534 546")
  tab.visit("/?site=pass&seed=1")
  tab.click("Take it")
  expect tab.is_visible("Winter Pass") and not has_notice(tab)
  tab.reload()
  tab.visit("/?site=pass&seed=7")
  expect has_notice(tab)
}

test "the mission in an earlier save isn't practice" {
  tab = open_save(earlier_save)
  expect not has_notice(tab) and tab.count(css(".toast")) == 0
  send_keys(tab, "236 316 467 123")
  expect records(tab) == ["Amber Dunes, Best: 5 sols"]
}

test "the dice that were reported in an earlier save can't improve its record" {
  tab = open_save(earlier_save)
  tab.click("New mission")
  tab.click("Pebble Shoal")
  tab.visit(link)
  send_keys(tab, winning_keys)
  expect records(tab) == ["Amber Dunes, Best: 8 sols"]
  expect tab.is_visible("Free on sol 5!") and has_notice(tab)
}
