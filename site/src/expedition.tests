// The ticket's cases for expeditions, played on the page.
import test_tabs { BrowserTab, css, open_tab }
import ./playing { held, send_keys, set_out }

with test_tabs

const link = "/?expedition=7"

fn open_packed(letters: Str, address: Str = link) -> BrowserTab {
  tab = open_tab(address)
  set_out(tab, letters)
  tab
}

fn press(tab: BrowserTab, keys: Str) {
  for key in keys.chars { tab.press("{key}") }
}

fn steps(tab: BrowserTab) -> List<Text> { tab.texts(css(".steps .why")) }

// What became of the left wheel, the right wheel and the battery.
fn results(tab: BrowserTab) -> List<Text> { tab.texts(css(".results .headline")) }

test "the fits are forecast like other cards, spent as they're sent, and reported a turn later" {
  tab = open_packed("LR")
  press(tab, "897")
  expect tab.texts(css(".acts b")) == ["96%", "76%", "98%"] and held(tab) == "1 1 0"
  expect tab.texts(css(".effects .effect-climbs b")) == ["96%", "76%"]
  expect tab.texts(css(".effects .effect-sinks b")) == ["0%", "0%"]
  expect tab.texts(css(".totals dd"))[2] == "19–20"

  press(tab, "s89")
  expect tab.count(css(".instruction")) == 0 and held(tab) == "0 0 0"
  expect tab.count(css(".tool[aria-disabled=true]")) == 3
  send_keys(tab, "123")
  expect steps(tab) == [
    "Claimed 2 and 6 for the left wheel.",
    "Skipped: no choice landed in the band (5–9), with only 1 and 3 left.",
    "Stopped: a wheel had grip. Resting gave 3 charge.",
  ]
  expect results(tab) == ["Climbed, 5 → 3", "Stayed at 4", "22 → 20"]
}

test "the fit that goes first has the first choice" {
  tab = open_packed("LR")
  send_keys(tab, "987 123")
  expect steps(tab)[0] == "Claimed 1 and 6 for the right wheel."
  expect steps(tab)[1].starts_with("Skipped: no choice landed")
  expect results(tab)[..2] == ["Stayed at 5", "Climbed, 4 → 2"]
}

test "a fit adds to what an earlier card gave its wheel" {
  tab = open_packed("LR")
  send_keys(tab, "589 123")
  expect steps(tab)[..2] == ["Claimed 6 for the left wheel.", "Claimed 2 for the left wheel."]
  expect results(tab) == ["Climbed, 5 → 3", "Stayed at 4", "22 → 18"]
}

test "a tie goes to one die, and then to the pair with the lowest" {
  (seed, claimed) = each((7, "5"), (8, "1 and 4"))
  tab = open_packed("RR", address: "/?expedition={seed}")
  send_keys(tab, "912 912 123")
  expect steps(tab)[0] == "Claimed {claimed} for the right wheel."
  expect seed == 8 or results(tab)[1] == "Climbed clear"
}

test "a spare cell holds off the fade unless a stop skips it, and is spent either way" {
  (keys, battery) = each(("057", "22 of 22"), ("570", "20 of 20"))
  tab = open_packed("CC")
  send_keys(tab, keys)
  expect held(tab) == "0 0 1"
  send_keys(tab, "123")
  expect tab.texts(css(".battery strong")) == [battery] and held(tab) == "0 0 1"
}

test "a tool is picked by a click or a held key, once however many are held, and can be moved" {
  tab = open_packed("CC")
  for _ in 0..2 { tab.click("Spare cell") }
  expect tab.count(css(".instruction")) == 0
  press(tab, "57")
  tab.key_down("0")
  tab.key_repeat("0")
  tab.key_up("0")
  tab.reload()
  tab.press_in("Move Spare cell", "space")
  for key in ["up", "up", "s"] { tab.press(key) }
  expect tab.texts(css(".in-flight .title"))[0] == "Spare cell"
}

test "a tool that two tabs send is spent once" {
  one = open_packed("CC")
  press(one, "057")
  other = open_tab("/")
  one.press("s")
  other.press("s")
  expect held(one) == "0 0 1" and held(other) == "0 0 1"
}
