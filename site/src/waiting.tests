// An expedition waits while single missions are played.
import test_tabs { BrowserTab, css, open_tab }
import ./playing { held, pack, send_keys, set_out }

with test_tabs

const link = "/?expedition=7"
const mission_caution = "A new mission abandons the one that you're on."
const expedition_caution = "A new expedition abandons the one that you've begun."

fn choose(tab: BrowserTab, entry: Str) {
  tab.click("New mission")
  tab.click(entry)
}

// The texts that a selector finds under "New mission".
fn listed(tab: BrowserTab, selector: Str) -> List<Text> {
  tab.click("New mission")
  texts = tab.texts(css(selector))
  tab.click("Cancel")
  texts
}

// Where the list says that the waiting expedition is. The page has to agree that there is one.
fn waits_at(tab: BrowserTab) -> Text? {
  is_said = tab.is_visible("Your expedition is waiting under New mission.")
  expect listed(tab, ".site strong").find("Resume expedition")
    == if is_said { some(0) } else { none }
  listed(tab, "#about-resume").first()
}

test "an expedition waits while it's being packed, but not with nothing packed" {
  tab = open_tab(link)
  pack(tab, "L")
  choose(tab, "Winter Pass")
  expect tab.is_visible("Draft sol 1") and waits_at(tab) == "Site 1 of 5, Amber Dunes"

  choose(tab, "Resume expedition")
  expect held(tab) == "1 0 0" and tab.has_text(css(".packing footer"), "Pack 1 more")
  expect tab.is_focused(css("#board"))
  tab.click("Unpack Best fit to the left wheel")
  expect held(tab) == "0 0 0" and listed(tab, ".caution").is_empty()
  choose(tab, "Winter Pass")
  expect tab.is_visible("Draft sol 1") and waits_at(tab) is none
}

test "the list warns of just what could be lost, and its new expedition abandons the first" {
  tab = open_tab(link)
  set_out(tab, "LC")
  expect listed(tab, ".caution") == [expedition_caution]
  choose(tab, "Winter Pass")
  expect listed(tab, ".caution") == [expedition_caution]
  send_keys(tab, "123")
  expect listed(tab, ".caution") == [mission_caution, expedition_caution]

  choose(tab, "Expedition")
  expect tab.is_visible("Pack for Amber Dunes") and held(tab) == "0 0 0" and waits_at(tab) is none
}

test "the list names the site that the expedition has gone on to" {
  tab = open_tab(link)
  set_out(tab, "LC")
  send_keys(tab, "534 546 236 316 467 812")
  tab.click("On to Pebble Shoal")
  before = tab.screen()
  for site in ["Winter Pass", "Old Lakebed"] { choose(tab, site) }
  expect waits_at(tab) == "Site 2 of 5, Pebble Shoal"
  choose(tab, "Resume expedition")
  expect tab.screen() == before
}
