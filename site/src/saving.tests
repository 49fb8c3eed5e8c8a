// What the page keeps between visits, and what it makes of a save that's damaged or old.
import json
import test_tabs { BrowserTab, css, open_blank_tab, open_tab }
import ./playing {
  choose, damage, drafted, has_notice, held, mission_link, open_expedition, open_game, open_save,
  pack, pick, press, put_aside_after, records, save_before_expeditions, save_key, send, send_keys,
  waits_at,
}
import ./rules/playthroughs { escape_keys, first_leg, sols_after }
import ./rules/sites { Site }

with test_tabs

test "a reload keeps the game and a half-made draft" {
  tab = open_tab("/")
  send(tab, "123")
  pick(tab, "47")
  before = tab.screen()
  tab.reload()
  expect tab.screen() == before and drafted(tab).size == 2
}

test "two tabs take turns at the same game" {
  one = open_game("dunes", 7)
  other = open_tab("/")
  pick(one, "53")
  send(other, "4")
  expect one.is_visible("Draft sol 2") and drafted(one).is_empty()
}

test "the same draft sent from two tabs goes once" {
  one = open_game("dunes", 7)
  pick(one, "534")
  other = open_tab("/")
  one.press("s")
  other.press("s")
  expect one.is_visible("Draft sol 2") and other.is_visible("Draft sol 2")
}

test "the game can be played when nothing can be saved" {
  tab = open_tab("/")
  tab.set_storage_full(true)
  send(tab, "123")
  expect tab.is_visible("Draft sol 2")
}

test "a save that can't be read gives a new game" {
  tab = open_game("dunes", 7, sent: "220")  // That repeats a card, and has a tool.
  expect tab.is_visible("Draft sol 1")
  send(tab, "123")
  expect tab.is_visible("Draft sol 2")
}

test "a saved game that can't be read doesn't take the records with it" {
  game = `{"site":"dunes","seed":7,"sent":[[1,1,9]],"draft":[],"has_listened":false}`
  tab = open_save("\{\"game\":{game},\"records\":[[\"dunes\",5],[\"pass\",8]]}")
  send(tab, "123")
  tab.reload()
  tab.click("New mission")
  expect tab.texts(css(".record")) == ["Best: 5 sols", "Best: 8 sols"]
}

const sound_game = `{"site":"shoal","seed":7,"sent":[[4,2,3]],"draft":[],"has_listened":false}`

// Ways in which a hand or another version of the page might leave one part of a save.
table GameFault | sound: Str    | faulty: Str {
  unknown_site  | `"shoal"`     | `"moon"`
  huge_seed     | `:7,`         | `:1000000,`
  repeated_card | `[4,2,3]`     | `[4,2,4]`
  short_orders  | `[4,2,3]`     | `[4,2]`
  eighth_card   | `"draft":[]`  | `"draft":[7]`
  missing_field | `"draft":[],` | ""
  wrong_type    | `false`       | `"no"`
}

table RecordFault | entry: Str {
  unknown_site    | `["moon",4]`
  no_number       | `["pass"]`
  wrong_type      | `["pass","four"]`
  not_a_pair      | `null`
}

type Sols = Int where 3 <= it <= 12

test "a fault in one part of a save loses no other part" (
  bests: Map<Site, Sols>,
  game_fault: GameFault?,
  record_fault: (RecordFault, u8)?,
  is_already_open: Bool,
) {
  set_time_limit(120s)
  game_text: Text = if game_fault is some(it) {
    sound_game.replace(it.sound, it.faulty)
  } else {
    sound_game
  }

  var entries = bests.map((site, sols) => json.encode((site, sols)))
  if record_fault is some((fault, at)) { entries.insert(Int(at) % (entries.size + 1), fault.entry) }
  save = "\{\"game\":{game_text},\"records\":[{entries.join(",")}]}"

  tab = open_blank_tab()
  if is_already_open { tab.visit("/") }
  tab.store(:local, save_key, save)
  if not is_already_open { tab.visit("/") }

  // A pick writes the save again, so this sees what lasts.
  pick(tab, "1")
  tab.reload()
  expect tab.texts(css("#hand-title"))
    == [if game_fault is none { "Draft sol 2" } else { "Draft sol 1" }]
  tab.click("New mission")
  for site in Site.all {
    shown = tab.texts(css(".site:has(#about-{site.name}) .record"))
    expect shown.first() == bests.get(site).map(sols => "Best: {sols} sols")
  }

  // What couldn't be read is still there for a later version of the page.
  if game_fault is not none or record_fault is not none {
    expect tab.stored_keys(:local).any(key => tab.stored(:local, key) == save)
  }
}

const lost_warning = "Your saved mission couldn't be read, so here's a new one."

fn warnings(tab: BrowserTab) -> List<Text> {
  tab.texts(css(".toast[data-kind=warning]")).map(toast => toast.replace(" ×", ""))
}

test "a saved mission that can't be read is warned of until it's been replaced" {
  tab = open_save(
    `{"game":{"site":"shoal","seed":7,"sent":[[1,1,9]],"draft":[],"has_listened":false},"records":[["dunes",5]]}`
  )
  expect warnings(tab) == [lost_warning] and tab.is_visible("Draft sol 1")
  expect records(tab) == ["Amber Dunes, Best: 5 sols"]
  pick(tab, "1")
  tab.reload()
  expect warnings(tab).is_empty()
}

// Each save, and whether its mission can be read.
fn sample_saves() -> List<(Text, Bool)> {
  var samples = List<(Text, Bool)>()
  for rest in ["", `,"records":[null]`, `,"seen":"lost"`] {
    samples.push(("\{\"game\":{sound_game}{rest}}", true))
  }

  for fault in GameFault.all {
    samples.push(("\{\"game\":{sound_game.replace(fault.sound, fault.faulty)}}", false))
  }

  for text in ["", "rover", `{"game":{"site":`, "null", "[]", `{}`, `{"game":null}`] {
    samples.push((text, false))
  }

  samples
}

const saves = sample_saves()

test "the page warns just when it opens on a save whose mission is lost, even by a link" {
  (save, is_sound) = saves[each(0..saves.size)]
  tab = open_save(save, address: each("/", "/?site=shoal&seed=7"))
  expect tab.is_visible(if is_sound { "Draft sol 2" } else { "Draft sol 1" })
  expect warnings(tab) == if is_sound { [] } else { [lost_warning] }
}

test "a first visit gets no warning, and nor does a reload of it" {
  tab = open_blank_tab()
  tab.visit(each("/", "/?site=shoal&seed=7"))
  expect warnings(tab).is_empty()
  tab.reload()
  expect warnings(tab).is_empty()
}

const lost_expedition_warning = "Your waiting expedition couldn't be read."
const sound_expedition = `{"site":"dunes","seed":9,"sent":[],"draft":[],"has_listened":false,"expedition":{"seed":9,"escapes":[],"packed":["left_fit"],"has_set_out":false}}`

test "the mission and the waiting expedition each have their own warning, even by a link" {
  (is_mission_sound, is_expedition_sound) = (each(false, true), each(false, true))
  in_hand: Text = if is_mission_sound { sound_game } else { "null" }
  waiting: Text = if is_expedition_sound { sound_expedition } else { each("null", "7", sound_game) }
  save = "\{\"game\":{in_hand},\"waiting_expedition\":{waiting}}"
  tab = open_save(save, address: each("/", "/?site=shoal&seed=7"))
  expect tab.is_visible(if is_mission_sound { "Draft sol 2" } else { "Draft sol 1" })
  expect warnings(tab).has(lost_warning) == not is_mission_sound
  expect warnings(tab).has(lost_expedition_warning) == not is_expedition_sound

  pick(tab, "1")
  tab.reload()
  expect warnings(tab).is_empty()
}

test "a saved expedition that cheats is warned of, and its record is kept" {
  tab = open_expedition("LC", sent: first_leg.keys)
  tab.click("On to Pebble Shoal")
  pack(tab, "RR")
  (sound, faulty) = each(
    ("[7,0,1]", "[8,0,1]"),
    (`"right_fit"]`, `"right_fit","right_fit"]`),
    (",[3,5,6],[7,0,1]", ""),
  )

  damage(tab, sound, faulty)
  expect tab.has_text(css(".toast"), "Your saved mission couldn't be read")
  expect tab.is_visible("Draft sol 1") and records(tab) == ["Expedition, Best: 1 site in 5 sols"]
}

test "a waiting expedition that can't be read is warned of, and the mission plays on" {
  tab = put_aside_after("")
  send_keys(tab, "365")
  damage(tab, `"spare_cell"]`, `"spare_cell","left_fit"]`)
  expect tab.texts(css(".toast")) == ["Your waiting expedition couldn't be read. ×"]
  expect tab.is_visible("Draft sol 2") and waits_at(tab) is none
}

test "an expedition still waits when the mission can't be read" {
  tab = put_aside_after("")
  send_keys(tab, "365")
  damage(tab, `"dunes","seed":20`, `"moon","seed":20`)
  expect tab.texts(css(".toast")) == ["Your saved mission couldn't be read, so here's a new one. ×"]
  expect tab.is_visible("Draft sol 1")
  choose(tab, "Resume expedition")
  expect held(tab) == "1 0 1"
}

test "deep nesting spoils only its own part of a save" {
  tab = put_aside_after(first_leg.keys)
  send_keys(tab, "365")
  damage(tab, `"seen":[7]`, `"seen":` + "[".repeat(1000) + "]".repeat(1000))
  expect tab.is_visible("Draft sol 2") and tab.count(css(".toast")) == 0
  expect waits_at(tab) == "Site 1 of 5, Amber Dunes" and not has_notice(tab)
  expect records(tab) == ["Expedition, Best: 1 site in 5 sols"]

  tab.visit("/?site=pass&seed=7")
  tab.click("Take it")
  expect has_notice(tab)
}

test "a save from before there were expeditions plays on, with no tools" {
  tab = open_save(save_before_expeditions)
  press(tab, "890")
  expect tab.count(css(".toast, .instruction, .tool")) == 0
  send_keys(tab, sols_after(escape_keys, 2))
  expect records(tab) == ["Amber Dunes, Best: 5 sols"]
}

test "a save from before an expedition could wait opens as it did, and can be put aside" {
  tab = open_save(
    `{"game":{"site":"dunes","seed":7,"sent":[[4,2,3]],"draft":[],"has_listened":false,"is_practice":false,"expedition":{"seed":7,"escapes":[],"packed":["left_fit","spare_cell"],"has_set_out":true}},"records":[["dunes",8]],"best_expedition":{"sites":1,"sols":5},"seen":[]}`
  )
  before = tab.screen()
  bests: List<Text> = ["Amber Dunes, Best: 8 sols", "Expedition, Best: 1 site in 5 sols"]
  expect tab.count(css(".toast")) == 0 and waits_at(tab) is none
  expect tab.is_visible("Draft sol 2") and held(tab) == "1 0 1" and records(tab) == bests

  tab.visit(mission_link)
  choose(tab, "Resume expedition")
  expect tab.screen() == before and records(tab) == bests
}
