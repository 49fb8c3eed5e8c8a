// Steps that the page's tests share.
import json
import test_tabs { BrowserTab, css, open_blank_tab, open_tab }
import ./rules/career { Career }
import ./rules/game { Game }
import ./rules/playthroughs { escape_keys, first_sols, groups, slots, tool_named }
import ./views/card_text

pub const save_key = "orders-before-the-roll"

// The expedition that most tests play, and a mission that shares none of its dice.
pub const expedition_link = "/?expedition=7"
pub const mission_link = "/?site=dunes&seed=20"

// What the list under "New mission" warns of.
pub const mission_caution = "A new mission abandons the one that you're on."
pub const expedition_caution = "A new expedition abandons the one that you've begun."

// An older page wrote this, two sols into the escape on seed 7.
pub const save_before_expeditions = `{"game":{"site":"dunes","seed":7,"sent":[[4,2,3],[4,3,5]],"draft":[],"has_listened":false,"is_practice":false},"records":[["dunes",8]],"seen":[7]}`

// Opens the page in a browser that has this text as its save.
pub fn open_save(save: Str, address: Str = "/") -> BrowserTab {
  tab = open_blank_tab()
  tab.store(:local, save_key, save)
  tab.visit(address)
  tab
}

// A single mission as it's saved, once the orders in `sent` have gone.
pub fn game_json(site: Str, seed: Int, sent: Str, has_listened: Bool = false) -> Text {
  json.fill(
    `{"site":?,"seed":?,"sent":?,"draft":[],"has_listened":?}`,
    site,
    seed,
    groups(sent).map(group => slots(group)),
    has_listened,
  )
}

pub fn open_game(site: Str, seed: Int, sent: Str = "", has_listened: Bool = false) -> BrowserTab {
  open_save("\{\"game\":{game_json(site, seed, sent, has_listened: has_listened)}}")
}

// Opens the escape on seed 7, once this many of its orders have been sent.
pub fn open_escape(sols_sent: Size) -> BrowserTab {
  open_game("dunes", 7, sent: first_sols(escape_keys, sols_sent))
}

// Opens an expedition's link, sets out with these tools, and sends these orders.
pub fn open_expedition(
  tools: Str,
  sent: Str = "",
  seed: Int = 7,
  browser: Str = "tab",
) -> BrowserTab {
  tab = open_tab("/?expedition={seed}", browser: browser)
  set_out(tab, tools)
  send_keys(tab, sent)
  tab
}

// Leaves an expedition waiting behind a new mission, once it has sent these orders.
pub fn put_aside_after(sent: Str) -> BrowserTab {
  tab = open_expedition("LC", sent: sent)
  tab.visit(mission_link)
  tab
}

// Opens a link, and agrees to abandon a game if that's asked.
pub fn take_link(tab: BrowserTab, address: Str) {
  tab.visit(address)
  if tab.is_visible("Take it") { tab.click("Take it") }
}

// Clicks the cards that these number keys would pick.
pub fn pick(tab: BrowserTab, group: Str) {
  for slot in slots(group) { tab.click(css(".playing-card:nth-child({slot + 1})")) }
}

// Plays a sol for each group, with the mouse.
pub fn send(tab: BrowserTab, keys: Str) {
  for group in groups(keys) {
    pick(tab, group)
    tab.click("Send orders")
  }
}

// Plays a sol for each group, with the keyboard. "534" presses 5, 3, 4 and then S.
pub fn send_keys(tab: BrowserTab, keys: Str) {
  for group in groups(keys) { press(tab, "{group}s") }
}

pub fn press(tab: BrowserTab, keys: Str) {
  for key in keys.chars { tab.press("{key}") }
}

pub fn listen_if_offered(tab: BrowserTab) {
  if tab.is_visible("Listen for the report") { tab.click("Listen for the report") }
}

// Packs a left fit, a right fit or a spare cell for each L, R or C.
pub fn pack(tab: BrowserTab, letters: Str) {
  for letter in letters.chars { tab.click("Pack {card_text.title(tool_named(letter).card)}") }
}

pub fn set_out(tab: BrowserTab, letters: Str) {
  pack(tab, letters)
  tab.click("Set out")
}

pub fn choose(tab: BrowserTab, entry: Str) {
  tab.click("New mission")
  tab.click(entry)
}

// Presses "Challenge a friend", and returns the message that it copies.
pub fn copy_challenge(tab: BrowserTab) -> Text {
  tab.click("Challenge a friend")
  tab.copied() else panic("nothing was copied")
}

pub fn saved_text(tab: BrowserTab) -> Text {
  tab.stored(:local, save_key) else panic("nothing was saved")
}

// The expedition that's under way in the save, in hand or waiting.
pub fn saved_expedition(tab: BrowserTab) -> Game? {
  (Career.read(saved_text(tab), 0) else panic("the save can't be read")).begun_expedition()
}

// Edits the save, and opens the page on it again.
pub fn damage(tab: BrowserTab, sound: Str, faulty: Str) {
  save = saved_text(tab)
  expect save.contains(sound)
  tab.store(:local, save_key, save.replace(sound, faulty))
  tab.reload()
}

pub fn drafted(tab: BrowserTab) -> List<Text> { tab.texts(css(".instruction .title")) }

// How many left fits, right fits and spare cells the page says are held.
pub fn held(tab: BrowserTab) -> Text { tab.texts(css(".held")).join(" ") }

// The texts that a selector finds under "New mission".
pub fn listed(tab: BrowserTab, selector: Str) -> List<Text> {
  tab.click("New mission")
  texts = tab.texts(css(selector))
  tab.click("Cancel")
  texts
}

// Each record in the list of sites, as in "Amber Dunes, Best: 5 sols".
pub fn records(tab: BrowserTab) -> List<Text> {
  tab.click("New mission")
  (sites, bests) = (tab.texts(css(".site:has(.record) strong")), tab.texts(css(".record")))
  tab.click("Cancel")
  List.filled_by(bests.size, at => "{sites[at]}, {bests[at]}")
}

// Where the list says that the waiting expedition is. The page has to agree that there is one.
pub fn waits_at(tab: BrowserTab) -> Text? {
  is_said = tab.is_visible("Your expedition is waiting under New mission.")
  expect listed(tab, ".site strong").find("Resume expedition")
    == if is_said { some(0) } else { none }
  listed(tab, "#about-resume").first()
}

// What the open question says would be lost.
pub fn question(tab: BrowserTab) -> Text? { tab.texts(css("dialog p")).first() }

// The buttons of the debrief.
pub fn actions(tab: BrowserTab) -> List<Text> { tab.texts(css(".ending button")) }

pub fn has_notice(tab: BrowserTab) -> Bool {
  tab.is_visible("Practice: you've seen these dice, so this mission sets no record.")
}
