// An expedition waits while single missions are played.
import test_tabs { css, open_tab }
import ./playing {
  choose, drafted, expedition_caution, expedition_link, held, listed, listen_if_offered,
  mission_caution, mission_link, open_expedition, pack, put_aside_after, question, records,
  send_keys, set_out, waits_at,
}
import ./rules/playthroughs { all_five, first_leg, first_sols, slow_escape_keys, sols_after }
import ./rules/sites { Site }

with test_tabs

test "an expedition waits while it's being packed, but not with nothing packed" {
  tab = open_tab(expedition_link)
  pack(tab, "L")
  choose(tab, "Winter Pass")
  expect tab.is_visible("Draft sol 1") and waits_at(tab) == "Site 1 of 5, Amber Dunes"

  choose(tab, "Resume expedition")
  expect held(tab) == "1 0 0" and tab.has_text(css(".packing footer"), "Pack 1 more")
  expect tab.is_focused(css("#board"))
  tab.click("Unpack Best fit to the left wheel")
  expect held(tab) == "0 0 0" and listed(tab, ".caution").is_empty()
  choose(tab, "Winter Pass")
  expect tab.is_visible("Draft sol 1") and waits_at(tab) is none
}

test "the list warns of just what could be lost, and its new expedition abandons the first" {
  tab = open_expedition("LC")
  expect listed(tab, ".caution") == [expedition_caution]
  choose(tab, "Winter Pass")
  expect listed(tab, ".caution") == [expedition_caution]
  send_keys(tab, "123")
  expect listed(tab, ".caution") == [mission_caution, expedition_caution]

  choose(tab, "Expedition")
  tab.click("Start it")
  expect tab.is_visible("Pack for Amber Dunes") and held(tab) == "0 0 0" and waits_at(tab) is none
}

test "the list names the site that the expedition has gone on to" {
  tab = open_expedition("LC", sent: first_leg.keys)
  tab.click("On to Pebble Shoal")
  before = tab.screen()
  for site in ["Winter Pass", "Old Lakebed"] { choose(tab, site) }
  expect waits_at(tab) == "Site 2 of 5, Pebble Shoal"
  choose(tab, "Resume expedition")
  expect tab.screen() == before
}

test "in the middle of a site, it comes back with its draft, tools, report and orders in flight" {
  tab = open_expedition("LC", sent: first_sols(first_leg.keys, 2))
  for key in ["2", "3"] { tab.press(key) }
  before = tab.screen()

  tab.visit(mission_link)
  for key in ["8", "9", "0"] { tab.press(key) }
  expect question(tab) is none and drafted(tab).is_empty() and waits_at(tab) is not none
  tab.reload()
  expect waits_at(tab) == "Site 1 of 5, Amber Dunes"

  choose(tab, "Resume expedition")
  expect tab.screen() == before and waits_at(tab) is none
  expect tab.is_visible("Draft sol 3") and drafted(tab).size == 2 and held(tab) == "1 0 1"
  expect tab.is_visible("As of sol 1") and tab.is_visible("16 of 20")
  expect tab.is_visible("Sol 2: sent, no report yet")

  send_keys(tab, "6")
  send_keys(tab, sols_after(first_leg.keys, 3))
  expect tab.is_visible("Free on sol 5!")
  expect tab.is_visible("Both wheels are clear, with 11 charge to spare.")
  expect records(tab) == ["Expedition, Best: 1 site in 5 sols"]
}

test "between sites, it waits through two missions and plays on to its end, and then isn't kept" {
  set_time_limit(240s)
  tab = open_expedition(all_five[0].packs, sent: all_five[0].keys)
  tab.visit(mission_link)
  send_keys(tab, slow_escape_keys)
  expect tab.is_visible("Free on sol 8!") and records(tab)[0] == "Amber Dunes, Best: 8 sols"
  tab.click("Play again")
  expect waits_at(tab) == "Site 1 of 5, Amber Dunes"

  choose(tab, "Resume expedition")
  expect tab.is_visible("Free on sol 5!")
  for at in 1..all_five.size {
    tab.click("On to {Site.all[at].title}")
    set_out(tab, all_five[at].packs)
    send_keys(tab, all_five[at].keys)
    listen_if_offered(tab)
  }

  expect tab.texts(css(".score")) == ["5 sites in 30 sols"]
  expect records(tab) == ["Amber Dunes, Best: 8 sols", "Expedition, Best: 5 sites in 30 sols"]
  tab.visit(mission_link)
  expect tab.is_visible("Draft sol 1") and waits_at(tab) is none
}

test "it comes back on its latest report, whichever one the mission was showing" {
  tab = put_aside_after("534 546 236")
  send_keys(tab, "365 142 362")
  tab.click("Sol 1")
  choose(tab, "Resume expedition")
  expect tab.texts(css(".sols [aria-selected=true]")) == ["Sol 2"]
}

test "no run of clicks and reloads breaks the page while an expedition waits" {
  set_time_limit(120s)
  put_aside_after("534 546").run_random_steps(60)
}
