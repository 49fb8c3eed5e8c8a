// No link, and no new expedition, loses a game that's under way without a question.
import test_tabs { css, open_tab }
import ./playing {
  choose, drafted, expedition_caution, expedition_link, held, listed, mission_caution, mission_link,
  open_escape, open_expedition, pack, pick, put_aside_after, question, save_key, saved_expedition,
  saved_text, send_keys, set_out, waits_at,
}
import ./rules/playthroughs { first_leg }

with test_tabs

test "a link doesn't replace a mission that's under way without asking" {
  tab = open_escape(2)
  tab.visit("/?site=pass&seed=1")
  tab.click("Keep my mission")
  expect tab.is_visible("Draft sol 3")

  tab.visit("/?site=pass&seed=1")
  tab.click("Take it")
  expect tab.is_visible("Draft sol 1") and tab.is_visible("Winter Pass")
}

test "each link's question names its challenge, and the list only warns of a mission" {
  tab = open_tab(mission_link)
  tab.press("1")
  tab.visit("/?site=pass&seed=1")
  expect tab.is_visible("Take the challenge at Winter Pass?")
  tab.click("Keep my mission")
  tab.visit(expedition_link)
  expect tab.is_visible("Take the challenge of an expedition?")
  tab.click("Keep my mission")

  tab.press("n")
  expect tab.is_visible(mission_caution)
  tab.click("Expedition")
  expect tab.count(css("dialog")) == 0 and tab.is_visible("Pack for Amber Dunes")
}

test "another link asks before it replaces the cards picked for sol 1" {
  tab = open_escape(0)
  pick(tab, "7")
  tab.visit("/?site=pass&seed=1")
  expect tab.count(css("dialog")) == 1
  tab.click("Keep my mission")
  expect drafted(tab) == ["Stop if a wheel grips"]
}

test "an expedition's link asks before it replaces a mission on the same seed" {
  tab = open_escape(2)
  tab.visit("/?expedition=7")
  tab.click("Keep my mission")
  expect tab.is_visible("Draft sol 3")
  tab.visit("/?expedition=7")
  tab.click("Take it")
  expect tab.is_visible("Pack for Amber Dunes") and tab.address() == "/"
}

test "from its first packed tool, an expedition's own link carries on and another's asks" {
  tab = open_tab("/?expedition=3")
  tab.visit("/?expedition=7")
  pack(tab, "R")
  tab.visit("/?expedition=7")
  expect tab.count(css("dialog")) == 0 and held(tab) == "0 1 0"
  tab.visit("/?expedition=8")
  expect tab.is_visible("That abandons the expedition that you're on.")
  tab.click("Keep my mission")
  tab.click("New mission")
  expect held(tab) == "0 1 0" and tab.is_visible(expedition_caution)
}

test "between sites, another expedition's link asks first, and a mission's puts it aside" {
  tab = open_expedition("LC", sent: first_leg.keys)
  if each(false, true) { tab.click("On to Pebble Shoal") }
  before = tab.screen()
  if each(false, true) {
    tab.visit("/?expedition=8")
    tab.click("Keep my mission")
  } else {
    tab.visit("/?site=shoal&seed=8")
    expect tab.count(css("dialog")) == 0 and tab.is_visible("Draft sol 1")
  }

  tab.visit(expedition_link)
  expect tab.screen() == before
}

test "a waiting expedition's own link resumes it, and asks only if the mission is under way" {
  tab = put_aside_after("534")
  tab.visit(expedition_link)
  expect question(tab) is none and tab.is_visible("Draft sol 2")

  tab.visit(mission_link)
  tab.press("1")
  tab.visit(expedition_link)
  expect question(tab) == "That abandons the mission that you're on."
  tab.click("Keep my mission")
  expect drafted(tab).size == 1 and waits_at(tab) is not none

  tab.visit(expedition_link)
  tab.click("Take it")
  expect tab.is_visible("Draft sol 2") and held(tab) == "1 0 1" and waits_at(tab) is none
}

test "a link to another mission asks about the mission alone, and the expedition waits on" {
  tab = put_aside_after("534")
  tab.press("1")
  tab.visit("/?site=pass&seed=21")
  expect question(tab) == "That abandons the mission that you're on."
  tab.click("Take it")
  expect tab.is_visible("Winter Pass") and waits_at(tab) == "Site 1 of 5, Amber Dunes"
}

test "another expedition's link asks once, and names all that would be lost" {
  tab = put_aside_after("")
  expect listed(tab, ".caution") == [expedition_caution]
  save = tab.stored(:local, save_key)
  tab.visit("/?expedition=100")
  expect question(tab) == "That abandons your waiting expedition."
  tab.click("Keep my mission")
  expect waits_at(tab) is not none and tab.stored(:local, save_key) == save

  tab.press("1")
  tab.visit("/?expedition=100")
  expect question(tab) == "That abandons the mission that you're on and your waiting expedition."
  tab.click("Take it")
  expect question(tab) is none and tab.is_visible("Pack for Amber Dunes")
  expect held(tab) == "0 0 0" and waits_at(tab) is none
}

test "on a phone, the list's new expedition asks first, and names all that would be lost" {
  set_time_limit(120s)
  tab = open_tab(expedition_link)
  tab.resize(390, 800)
  set_out(tab, "LC")
  choose(tab, "Expedition")
  expect tab.is_visible("Start a new expedition?")
  expect question(tab) == "That abandons the expedition that you're on."
  tab.click("Keep my expedition")

  tab.visit(mission_link)
  choose(tab, "Expedition")
  expect question(tab) == "That abandons your waiting expedition."
  tab.click("Keep my expedition")
  choose(tab, "Resume expedition")
  expect held(tab) == "1 0 1"

  tab.visit(mission_link)
  tab.press("1")
  choose(tab, "Expedition")
  expect question(tab) == "That abandons the mission that you're on and your waiting expedition."
  tab.click("Start it")
  expect tab.is_visible("Pack for Amber Dunes") and held(tab) == "0 0 0" and waits_at(tab) is none

  choose(tab, "Expedition")
  expect tab.count(css("dialog")) == 0 and tab.is_visible("Pack for Amber Dunes")
}

type Progress = packing | drafting | between_sites
type Whereabouts = in_hand | waiting | behind_a_mission

test "nothing in the list, and no link, loses an expedition unless a question is accepted" {
  set_time_limit(120s)
  tab = open_tab(expedition_link)
  progress = each(Progress.packing, Progress.drafting, Progress.between_sites)
  if progress == :packing { pack(tab, "L") } else { set_out(tab, "LC") }
  if progress == :between_sites { send_keys(tab, first_leg.keys) }
  whereabouts = each(Whereabouts.in_hand, Whereabouts.waiting, Whereabouts.behind_a_mission)
  if whereabouts != :in_hand { tab.visit(mission_link) }
  if whereabouts == :behind_a_mission { tab.press("1") }

  save = saved_text(tab)
  begun = saved_expedition(tab) else panic("no expedition has begun")
  for choice in listed(tab, ".site strong")
      + [expedition_link, "/?expedition=8", "/?site=pass&seed=21"] {
    if choice.starts_with("/") { tab.visit(choice) } else { choose(tab, choice) }
    if question(tab) is not none {
      tab.press("escape")
      expect tab.stored(:local, save_key) == save
    }

    expect saved_expedition(tab) == begun
    tab.store(:local, save_key, save)
  }
}

test "a link asks again if another tab has begun an expedition while it was asking" {
  one = open_tab(mission_link)
  one.press("1")
  other = open_tab("/?expedition=100")
  choose(one, "Expedition")
  pack(one, "L")
  choose(one, "Winter Pass")
  other.click("Take it")
  expect question(other) == "That abandons your waiting expedition."
  other.click("Keep my mission")
  expect waits_at(one) is not none
}

test "the list asks again if another tab has put more at stake while it was asking" {
  one = put_aside_after("534")
  other = open_tab("/")
  choose(other, "Expedition")
  one.press("1")
  other.click("Start it")
  expect question(other) == "That abandons the mission that you're on and your waiting expedition."
  other.click("Keep my expedition")
  expect drafted(one).size == 1 and waits_at(one) is not none
}

test "an expedition's own link doesn't start it over if another tab has resumed it meanwhile" {
  one = put_aside_after("534")
  one.press("1")
  other = open_tab(expedition_link)
  choose(one, "Resume expedition")
  send_keys(one, "546")
  other.click("Take it")
  expect question(other) is none and other.is_visible("Draft sol 3") and held(one) == "1 0 1"
}
