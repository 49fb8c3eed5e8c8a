// Only a first try at a seed's dice sets a record.
import test_tabs { BrowserTab, css, open_tab }
import ./playing {
  choose, copy_challenge, damage, has_notice, open_save, records, saved_text, send_keys, take_link,
}
import ./rules/playthroughs {
  escape_keys, first_sols, groups, last_sol_escape_keys, losing_keys, sols_after,
}

with test_tabs

const link = "/?site=dunes&seed=7"

// A save from before there was practice, with sol 1 reported.
const earlier_save = `{"game":{"site":"dunes","seed":7,"sent":[[4,2,3],[4,3,5]],"draft":[],"has_listened":false},"records":[["dunes",8]]}`

test "a link that was lost is practice when it's opened again" {
  tab = open_tab(link)
  for group in groups(losing_keys) {
    expect not has_notice(tab)
    send_keys(tab, group)
  }

  expect not has_notice(tab)
  tab.click("Listen for the report")
  expect tab.is_visible("The rover fell silent on sol 5") and not has_notice(tab)

  tab.visit(link)
  expect tab.count(css("dialog")) == 0 and has_notice(tab)
  tab.reload()
  send_keys(tab, escape_keys)
  expect tab.is_visible("Free on sol 5!") and has_notice(tab)
  expect records(tab).is_empty()
  message = copy_challenge(tab)
  expect message.starts_with(
    "In practice, I freed the rover at Amber Dunes in 5 sols. Can you beat that?"
  )
  expect message.ends_with(link)
}

test "one report makes a seed practice at every site, even after another mission" {
  tab = open_tab(link)
  send_keys(tab, "534 546")
  tab.visit("/?site=pass&seed=1")
  tab.click("Take it")
  expect tab.is_visible("Winter Pass") and not has_notice(tab)
  tab.reload()
  tab.visit("/?site=pass&seed=7")
  expect has_notice(tab)
}

test "the mission in an earlier save isn't practice" {
  tab = open_save(earlier_save)
  expect not has_notice(tab) and tab.count(css(".toast")) == 0
  send_keys(tab, sols_after(escape_keys, 2))
  expect records(tab) == ["Amber Dunes, Best: 5 sols"]
}

test "the dice that were reported in an earlier save can't improve its record" {
  tab = open_save(earlier_save)
  choose(tab, "Pebble Shoal")
  tab.visit(link)
  send_keys(tab, escape_keys)
  expect records(tab) == ["Amber Dunes, Best: 8 sols"]
  expect tab.is_visible("Free on sol 5!") and has_notice(tab)
}

// How far an earlier mission got. `shows_dice` says whether it had a report from the link's seed.
table Earlier | address: Str          | keys: Str   | shows_dice: Bool | freed_on: Int? {
  picked      | link                  | "12"        | false            | none
  sent_once   | link                  | "123"       | false            | none
  reported    | link                  | "123 123"   | true             | none
  lost        | link                  | losing_keys | true             | none
  won         | link                  | escape_keys | true             | 5
  other_site  | "/?site=pass&seed=7"  | "123 123"   | true             | none
  other_seed  | "/?site=dunes&seed=8" | "123 123"   | false            | none
}

type Departure = new_mission | other_link | faulty_game | faulty_record

fn leave(tab: BrowserTab, departure: Departure) {
  match departure {
    :new_mission => choose(tab, "Pebble Shoal")
    :other_link => take_link(tab, "/?site=pass&seed=1")
    :faulty_game => damage(tab, `"sent":`, `"lost":`)
    :faulty_record => {
      comma = if saved_text(tab).contains(`"records":[]`) { "" } else { "," }
      damage(tab, `"records":[`, `"records":[null` + comma)
      leave(tab, :new_mission)
    }
  }
}

test "whatever came before, an escape counts just when none of its dice had been reported" {
  set_time_limit(120s)
  earlier = Earlier.all[each(0..Earlier.all.size)]
  departure = Departure.all[each(0..Departure.all.size)]
  tab = open_tab(earlier.address)
  send_keys(tab, earlier.keys)
  if earlier == :lost { tab.click("Listen for the report") }
  leave(tab, departure)

  tab.visit(link)
  for group in groups(escape_keys) {
    expect has_notice(tab) == earlier.shows_dice
    send_keys(tab, group)
  }

  expect tab.is_visible("Free on sol 5!") and has_notice(tab) == earlier.shows_dice
  best = if earlier.shows_dice { earlier.freed_on } else { 5 }
  expect records(tab).first() == best.map(sols => "Amber Dunes, Best: {sols} sols")
}

test "practice stays practice through its own link, and an escape that's listened for" {
  tab = open_tab("/?site=pass&seed=13")
  send_keys(tab, "123 123")
  tab.visit("/?site=dunes&seed=13")
  tab.click("Take it")
  send_keys(tab, first_sols(last_sol_escape_keys, 5))
  tab.visit("/?site=dunes&seed=13")
  send_keys(tab, sols_after(last_sol_escape_keys, 5))
  expect has_notice(tab)
  tab.click("Listen for the report")
  expect tab.is_visible("Free on sol 10!") and has_notice(tab) and records(tab).is_empty()
  tab.click("Play again")
  expect not has_notice(tab)
}

test "dice that one tab sees while another is asking about their link make it practice" {
  one = open_tab("/?site=pass&seed=7")
  send_keys(one, "123")
  other = open_tab(link)
  send_keys(one, "123")
  expect not has_notice(one)
  other.click("Take it")
  expect has_notice(one) and has_notice(other)
}

test "a first try outlasts a false start and its own link, and its record outlasts Play again" {
  tab = open_tab(link)
  always(
    () => not has_notice(tab),
    () => {
      send_keys(tab, "534")
      tab.visit("/?site=pass&seed=1")
      tab.click("Take it")
      tab.visit(link)
      send_keys(tab, "534 546")
      tab.visit(link)
      tab.reload()
      send_keys(tab, sols_after(escape_keys, 2))
    },
  )

  expect records(tab) == ["Amber Dunes, Best: 5 sols"]
  tab.click("Play again")
  tab.reload()
  expect records(tab) == ["Amber Dunes, Best: 5 sols"] and not has_notice(tab)
}
