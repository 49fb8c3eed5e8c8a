// An expedition waits while single missions are played.
import test_tabs { css, open_tab }
import ./playing {
  choose, damage, drafted, expedition_link, has_notice, held, listed, listen_if_offered,
  mission_link, open_expedition, open_save, pack, put_aside_after, question, records, save_key,
  saved_expedition, saved_text, send_keys, set_out, waits_at,
}
import ./rules/playthroughs { all_five, first_leg, first_sols, sols_after }
import ./rules/sites { Site }

with test_tabs

const mission_caution = "A new mission abandons the one that you're on."
const expedition_caution = "A new expedition abandons the one that you've begun."

test "an expedition waits while it's being packed, but not with nothing packed" {
  tab = open_tab(expedition_link)
  pack(tab, "L")
  choose(tab, "Winter Pass")
  expect tab.is_visible("Draft sol 1") and waits_at(tab) == "Site 1 of 5, Amber Dunes"

  choose(tab, "Resume expedition")
  expect held(tab) == "1 0 0" and tab.has_text(css(".packing footer"), "Pack 1 more")
  expect tab.is_focused(css("#board"))
  tab.click("Unpack Best fit to the left wheel")
  expect held(tab) == "0 0 0" and listed(tab, ".caution").is_empty()
  choose(tab, "Winter Pass")
  expect tab.is_visible("Draft sol 1") and waits_at(tab) is none
}

test "the list warns of just what could be lost, and its new expedition abandons the first" {
  tab = open_expedition("LC")
  expect listed(tab, ".caution") == [expedition_caution]
  choose(tab, "Winter Pass")
  expect listed(tab, ".caution") == [expedition_caution]
  send_keys(tab, "123")
  expect listed(tab, ".caution") == [mission_caution, expedition_caution]

  choose(tab, "Expedition")
  tab.click("Start it")
  expect tab.is_visible("Pack for Amber Dunes") and held(tab) == "0 0 0" and waits_at(tab) is none
}

test "the list names the site that the expedition has gone on to" {
  tab = open_expedition("LC", sent: first_leg.keys)
  tab.click("On to Pebble Shoal")
  before = tab.screen()
  for site in ["Winter Pass", "Old Lakebed"] { choose(tab, site) }
  expect waits_at(tab) == "Site 2 of 5, Pebble Shoal"
  choose(tab, "Resume expedition")
  expect tab.screen() == before
}

test "in the middle of a site, it comes back with its draft, tools, report and orders in flight" {
  tab = open_expedition("LC", sent: first_sols(first_leg.keys, 2))
  for key in ["2", "3"] { tab.press(key) }
  before = tab.screen()

  tab.visit(mission_link)
  for key in ["8", "9", "0"] { tab.press(key) }
  expect question(tab) is none and drafted(tab).is_empty() and waits_at(tab) is not none
  tab.reload()
  expect waits_at(tab) == "Site 1 of 5, Amber Dunes"

  choose(tab, "Resume expedition")
  expect tab.screen() == before and waits_at(tab) is none
  expect tab.is_visible("Draft sol 3") and drafted(tab).size == 2 and held(tab) == "1 0 1"
  expect tab.is_visible("As of sol 1") and tab.is_visible("16 of 20")
  expect tab.is_visible("Sol 2: sent, no report yet")

  send_keys(tab, "6")
  send_keys(tab, sols_after(first_leg.keys, 3))
  expect tab.is_visible("Free on sol 5!")
  expect tab.is_visible("Both wheels are clear, with 11 charge to spare.")
  expect records(tab) == ["Expedition, Best: 1 site in 5 sols"]
}

test "between sites, it waits through two missions and plays on to its end, and then isn't kept" {
  set_time_limit(240s)
  tab = open_expedition(all_five[0].packs, sent: all_five[0].keys)
  tab.visit(mission_link)
  send_keys(tab, "365 142 362 253 613 567 467 416 567")
  expect tab.is_visible("Free on sol 8!") and records(tab)[0] == "Amber Dunes, Best: 8 sols"
  tab.click("Play again")
  expect waits_at(tab) == "Site 1 of 5, Amber Dunes"

  choose(tab, "Resume expedition")
  expect tab.is_visible("Free on sol 5!")
  for at in 1..all_five.size {
    tab.click("On to {Site.all[at].title}")
    set_out(tab, all_five[at].packs)
    send_keys(tab, all_five[at].keys)
    listen_if_offered(tab)
  }

  expect tab.texts(css(".score")) == ["5 sites in 30 sols"]
  expect records(tab) == ["Amber Dunes, Best: 8 sols", "Expedition, Best: 5 sites in 30 sols"]
  tab.visit(mission_link)
  expect tab.is_visible("Draft sol 1") and waits_at(tab) is none
}

test "its own link resumes it, and asks only if the mission is under way" {
  tab = put_aside_after("534")
  tab.visit(expedition_link)
  expect question(tab) is none and tab.is_visible("Draft sol 2")

  tab.visit(mission_link)
  tab.press("1")
  tab.visit(expedition_link)
  expect question(tab) == "That abandons the mission that you're on."
  tab.click("Keep my mission")
  expect drafted(tab).size == 1 and waits_at(tab) is not none

  tab.visit(expedition_link)
  tab.click("Take it")
  expect tab.is_visible("Draft sol 2") and held(tab) == "1 0 1" and waits_at(tab) is none
}

test "a link to another mission asks about the mission alone, and the expedition waits on" {
  tab = put_aside_after("534")
  tab.press("1")
  tab.visit("/?site=pass&seed=21")
  expect question(tab) == "That abandons the mission that you're on."
  tab.click("Take it")
  expect tab.is_visible("Winter Pass") and waits_at(tab) == "Site 1 of 5, Amber Dunes"
}

test "another expedition's link asks once, and names all that would be lost" {
  tab = put_aside_after("")
  expect listed(tab, ".caution") == [expedition_caution]
  save = tab.stored(:local, save_key)
  tab.visit("/?expedition=100")
  expect question(tab) == "That abandons your waiting expedition."
  tab.click("Keep my mission")
  expect waits_at(tab) is not none and tab.stored(:local, save_key) == save

  tab.press("1")
  tab.visit("/?expedition=100")
  expect question(tab) == "That abandons the mission that you're on and your waiting expedition."
  tab.click("Take it")
  expect question(tab) is none and tab.is_visible("Pack for Amber Dunes")
  expect held(tab) == "0 0 0" and waits_at(tab) is none
}

test "on a phone, the list's new expedition asks first, and names all that would be lost" {
  set_time_limit(120s)
  tab = open_tab(expedition_link)
  tab.resize(390, 800)
  set_out(tab, "LC")
  choose(tab, "Expedition")
  expect tab.is_visible("Start a new expedition?")
  expect question(tab) == "That abandons the expedition that you're on."
  tab.click("Keep my expedition")

  tab.visit(mission_link)
  choose(tab, "Expedition")
  expect question(tab) == "That abandons your waiting expedition."
  tab.click("Keep my expedition")
  choose(tab, "Resume expedition")
  expect held(tab) == "1 0 1"

  tab.visit(mission_link)
  tab.press("1")
  choose(tab, "Expedition")
  expect question(tab) == "That abandons the mission that you're on and your waiting expedition."
  tab.click("Start it")
  expect tab.is_visible("Pack for Amber Dunes") and held(tab) == "0 0 0" and waits_at(tab) is none

  choose(tab, "Expedition")
  expect tab.count(css("dialog")) == 0 and tab.is_visible("Pack for Amber Dunes")
}

type Progress = packing | drafting | between_sites
type Whereabouts = in_hand | waiting | behind_a_mission

test "nothing in the list, and no link, loses an expedition unless a question is accepted" {
  set_time_limit(120s)
  tab = open_tab(expedition_link)
  progress = each(Progress.packing, Progress.drafting, Progress.between_sites)
  if progress == :packing { pack(tab, "L") } else { set_out(tab, "LC") }
  if progress == :between_sites { send_keys(tab, first_leg.keys) }
  whereabouts = each(Whereabouts.in_hand, Whereabouts.waiting, Whereabouts.behind_a_mission)
  if whereabouts != :in_hand { tab.visit(mission_link) }
  if whereabouts == :behind_a_mission { tab.press("1") }

  save = saved_text(tab)
  begun = saved_expedition(tab) else panic("no expedition has begun")
  for choice in listed(tab, ".site strong")
      + [expedition_link, "/?expedition=8", "/?site=pass&seed=21"] {
    if choice.starts_with("/") { tab.visit(choice) } else { choose(tab, choice) }
    if question(tab) is not none {
      tab.press("escape")
      expect tab.stored(:local, save_key) == save
    }

    expect saved_expedition(tab) == begun
    tab.store(:local, save_key, save)
  }
}

test "a link asks again if another tab has begun an expedition while it was asking" {
  one = open_tab(mission_link)
  one.press("1")
  other = open_tab("/?expedition=100")
  choose(one, "Expedition")
  pack(one, "L")
  choose(one, "Winter Pass")
  other.click("Take it")
  expect question(other) == "That abandons your waiting expedition."
  other.click("Keep my mission")
  expect waits_at(one) is not none
}

test "the list asks again if another tab has put more at stake while it was asking" {
  one = put_aside_after("534")
  other = open_tab("/")
  choose(other, "Expedition")
  one.press("1")
  other.click("Start it")
  expect question(other) == "That abandons the mission that you're on and your waiting expedition."
  other.click("Keep my expedition")
  expect drafted(one).size == 1 and waits_at(one) is not none
}

test "its own link doesn't start it over if another tab has resumed it meanwhile" {
  one = put_aside_after("534")
  one.press("1")
  other = open_tab(expedition_link)
  choose(one, "Resume expedition")
  send_keys(one, "546")
  other.click("Take it")
  expect question(other) is none and other.is_visible("Draft sol 3") and held(one) == "1 0 1"
}

test "a waiting expedition that can't be read is warned of, and the mission plays on" {
  tab = put_aside_after("")
  send_keys(tab, "365")
  damage(tab, `"spare_cell"]`, `"spare_cell","left_fit"]`)
  expect tab.texts(css(".toast")) == ["Your waiting expedition couldn't be read. ×"]
  expect tab.is_visible("Draft sol 2") and waits_at(tab) is none
}

test "it still waits when the mission can't be read" {
  tab = put_aside_after("")
  send_keys(tab, "365")
  damage(tab, `"dunes","seed":20`, `"moon","seed":20`)
  expect tab.texts(css(".toast")) == ["Your saved mission couldn't be read, so here's a new one. ×"]
  expect tab.is_visible("Draft sol 1")
  choose(tab, "Resume expedition")
  expect held(tab) == "1 0 1"
}

test "a save from before an expedition could wait opens as it did, and can be put aside" {
  tab = open_save(
    `{"game":{"site":"dunes","seed":7,"sent":[[4,2,3]],"draft":[],"has_listened":false,"is_practice":false,"expedition":{"seed":7,"escapes":[],"packed":["left_fit","spare_cell"],"has_set_out":true}},"records":[["dunes",8]],"best_expedition":{"sites":1,"sols":5},"seen":[]}`
  )
  before = tab.screen()
  bests: List<Text> = ["Amber Dunes, Best: 8 sols", "Expedition, Best: 1 site in 5 sols"]
  expect tab.count(css(".toast")) == 0 and waits_at(tab) is none
  expect tab.is_visible("Draft sol 2") and held(tab) == "1 0 1" and records(tab) == bests

  tab.visit(mission_link)
  choose(tab, "Resume expedition")
  expect tab.screen() == before and records(tab) == bests
}

test "a mission that shows the dice in flight makes the expedition practice, and a false start doesn't" {
  (keys, is_scouted) = each(("123", false), ("123 123", true))
  tab = put_aside_after("534")
  tab.visit("/?site=dunes&seed=7")
  send_keys(tab, keys)
  choose(tab, "Resume expedition")
  send_keys(tab, sols_after(first_leg.keys, 1))
  expect tab.is_visible("Free on sol 5!") and has_notice(tab) == is_scouted
  expect records(tab) == if is_scouted { [] } else { ["Expedition, Best: 1 site in 5 sols"] }
}

test "it comes back on its latest report, whichever one the mission was showing" {
  tab = put_aside_after("534 546 236")
  send_keys(tab, "365 142 362")
  tab.click("Sol 1")
  choose(tab, "Resume expedition")
  expect tab.texts(css(".sols [aria-selected=true]")) == ["Sol 2"]
}

test "no run of clicks and reloads breaks the page while an expedition waits" {
  set_time_limit(120s)
  put_aside_after("534 546").run_random_steps(60)
}
