import json
import test_tabs { BrowserTab, css, open_blank_tab }
import ./playing { choose, game_json, open_save, pick, records }
import ./rules/playthroughs { escape_keys }
import ./rules/sites { Site }

with test_tabs

const sound_game = `{"site":"shoal","seed":7,"sent":[[4,2,3]],"draft":[],"has_listened":false}`

// Ways in which a hand or another version of the page might leave one part of a save.
table GameFault | sound: Str    | faulty: Str {
  unknown_site  | `"shoal"`     | `"moon"`
  huge_seed     | `:7,`         | `:1000000,`
  repeated_card | `[4,2,3]`     | `[4,2,4]`
  short_orders  | `[4,2,3]`     | `[4,2]`
  eighth_card   | `"draft":[]`  | `"draft":[7]`
  missing_field | `"draft":[],` | ""
  wrong_type    | `false`       | `"no"`
}

table RecordFault | entry: Str {
  unknown_site    | `["moon",4]`
  no_number       | `["pass"]`
  wrong_type      | `["pass","four"]`
  not_a_pair      | `null`
}

type Sols = Int where 3 <= it <= 12

test "a fault in one part of a save loses no other part" (
  bests: Map<Site, Sols>,
  game_fault: GameFault?,
  record_fault: (RecordFault, u8)?,
  is_already_open: Bool,
) {
  set_time_limit(120s)
  game_text: Text = if game_fault is some(it) {
    sound_game.replace(it.sound, it.faulty)
  } else {
    sound_game
  }

  var entries = bests.map((site, sols) => json.encode((site, sols)))
  if record_fault is some((fault, at)) { entries.insert(Int(at) % (entries.size + 1), fault.entry) }
  save = "\{\"game\":{game_text},\"records\":[{entries.join(",")}]}"

  tab = open_blank_tab()
  if is_already_open { tab.visit("/") }
  tab.store(:local, save_key, save)
  if not is_already_open { tab.visit("/") }

  // A pick writes the save again, so this sees what lasts.
  pick(tab, "1")
  tab.reload()
  expect tab.texts(css("#hand-title"))
    == [if game_fault is none { "Draft sol 2" } else { "Draft sol 1" }]
  tab.click("New mission")
  for site in Site.all {
    shown = tab.texts(css(".site:has(#about-{site.name}) .record"))
    expect shown.first() == bests.get(site).map(sols => "Best: {sols} sols")
  }

  // What couldn't be read is still there for a later version of the page.
  if game_fault is not none or record_fault is not none {
    expect tab.stored_keys(:local).any(key => tab.stored(:local, key) == save)
  }
}

const lost_warning = "Your saved mission couldn't be read, so here's a new one."

fn warnings(tab: BrowserTab) -> List<Text> {
  tab.texts(css(".toast[data-kind=warning]")).map(toast => toast.replace(" ×", ""))
}

test "a saved mission that can't be read is warned of until it's been replaced" {
  tab = open_save(
    `{"game":{"site":"shoal","seed":7,"sent":[[1,1,9]],"draft":[],"has_listened":false},"records":[["dunes",5]]}`
  )
  expect warnings(tab) == [lost_warning] and tab.is_visible("Draft sol 1")
  expect records(tab) == ["Amber Dunes, Best: 5 sols"]
  pick(tab, "1")
  tab.reload()
  expect warnings(tab).is_empty()
}

// Each save, and whether its mission can be read.
fn sample_saves() -> List<(Text, Bool)> {
  var samples = List<(Text, Bool)>()
  for rest in ["", `,"records":[null]`, `,"seen":"lost"`] {
    samples.push(("\{\"game\":{sound_game}{rest}}", true))
  }

  for fault in GameFault.all {
    samples.push(("\{\"game\":{sound_game.replace(fault.sound, fault.faulty)}}", false))
  }

  for text in ["", "rover", `{"game":{"site":`, "null", "[]", `{}`, `{"game":null}`] {
    samples.push((text, false))
  }

  samples
}

const saves = sample_saves()

test "the page warns just when it opens on a save whose mission is lost, even by a link" {
  (save, is_sound) = saves[each(0..saves.size)]
  tab = open_save(save, address: each("/", "/?site=shoal&seed=7"))
  expect tab.is_visible(if is_sound { "Draft sol 2" } else { "Draft sol 1" })
  expect warnings(tab) == if is_sound { [] } else { [lost_warning] }
}

test "a first visit gets no warning, and nor does a reload of it" {
  tab = open_blank_tab()
  tab.visit(each("/", "/?site=shoal&seed=7"))
  expect warnings(tab).is_empty()
  tab.reload()
  expect warnings(tab).is_empty()
}

const lost_expedition_warning = "Your waiting expedition couldn't be read."
const sound_expedition = `{"site":"dunes","seed":9,"sent":[],"draft":[],"has_listened":false,"expedition":{"seed":9,"escapes":[],"packed":["left_fit"],"has_set_out":false}}`

test "the mission and the waiting expedition each have their own warning, even by a link" {
  (is_mission_sound, is_expedition_sound) = (each(false, true), each(false, true))
  in_hand: Text = if is_mission_sound { sound_game } else { "null" }
  aside: Text = if is_expedition_sound { sound_expedition } else { each("null", "7", sound_game) }
  save = "\{\"game\":{in_hand},\"waiting_expedition\":{aside}}"
  tab = open_save(save, address: each("/", "/?site=shoal&seed=7"))
  expect tab.is_visible(if is_mission_sound { "Draft sol 2" } else { "Draft sol 1" })
  expect warnings(tab).has(lost_warning) == not is_mission_sound
  expect warnings(tab).has(lost_expedition_warning) == not is_expedition_sound

  pick(tab, "1")
  tab.reload()
  expect warnings(tab).is_empty()
}

type Start = again | onward | chosen(Site) | linked(Site)

test "no way of starting a mission loses a record" {
  won = game_json("dunes", 7, escape_keys)
  tab = open_save("\{\"game\":{won},\"records\":[[\"dunes\",5],[\"pass\",8]]}")
  way = each(
    Start.again,
    Start.onward,
    Start.chosen(:dunes),
    Start.chosen(:pass),
    Start.linked(:dunes),
    Start.linked(:pass),
  )
  match way {
    :again => tab.click("Play again")
    :onward => tab.click("On to Pebble Shoal")
    :chosen(site) => choose(tab, site.title)
    :linked(site) => tab.visit("/?site={site.name}&seed=7")
  }

  tab.reload()
  expect tab.is_visible("Draft sol 1")
  expect records(tab) == ["Amber Dunes, Best: 5 sols", "Winter Pass, Best: 8 sols"]
}
