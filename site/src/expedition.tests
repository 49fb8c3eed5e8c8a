// Expeditions, played on the page from the first packing to the logbook.
import test_tabs { BrowserTab, css, open_tab }
import ./playing {
  actions, copy_challenge, expedition_link, has_notice, held, listen_if_offered, open_expedition,
  press, records, send_keys, set_out,
}
import ./rules/playthroughs {
  Leg, all_five, escape_keys, first_leg, losing_keys, lost_at_last, slow_escape_keys,
}
import ./rules/sites { Site }

with test_tabs

fn steps(tab: BrowserTab) -> List<Text> { tab.texts(css(".steps .why")) }

// What became of the left wheel, the right wheel and the battery.
fn results(tab: BrowserTab) -> List<Text> { tab.texts(css(".results .headline")) }

test "the fits are forecast like other cards, spent as they're sent, and reported a turn later" {
  tab = open_expedition("LR")
  press(tab, "897")
  expect tab.texts(css(".acts b")) == ["96%", "76%", "98%"] and held(tab) == "1 1 0"
  expect tab.texts(css(".effects .effect-climbs b")) == ["96%", "76%"]
  expect tab.texts(css(".effects .effect-sinks b")) == ["0%", "0%"]
  expect tab.texts(css(".totals dd"))[2] == "19–20"

  press(tab, "s89")
  expect tab.count(css(".instruction")) == 0 and held(tab) == "0 0 0"
  expect tab.count(css(".tool[aria-disabled=true]")) == 3
  send_keys(tab, "123")
  expect steps(tab) == [
    "Claimed 2 and 6 for the left wheel.",
    "Skipped: no choice landed in the band (5–9), with only 1 and 3 left.",
    "Stopped: a wheel had grip. Resting gave 3 charge.",
  ]
  expect results(tab) == ["Climbed, 5 → 3", "Stayed at 4", "22 → 20"]
}

test "the fit that goes first has the first choice" {
  tab = open_expedition("LR", sent: "987 123")
  expect steps(tab)[0] == "Claimed 1 and 6 for the right wheel."
  expect steps(tab)[1].starts_with("Skipped: no choice landed")
  expect results(tab)[..2] == ["Stayed at 5", "Climbed, 4 → 2"]
}

test "a fit adds to what an earlier card gave its wheel" {
  tab = open_expedition("LR", sent: "589 123")
  expect steps(tab)[..2] == ["Claimed 6 for the left wheel.", "Claimed 2 for the left wheel."]
  expect results(tab) == ["Climbed, 5 → 3", "Stayed at 4", "22 → 18"]
}

test "a tie goes to one die, and then to the pair with the lowest" {
  (seed, claimed) = each((7, "5"), (8, "1 and 4"))
  tab = open_expedition("RR", sent: "912 912 123", seed: seed)
  expect steps(tab)[0] == "Claimed {claimed} for the right wheel."
  expect seed == 8 or results(tab)[1] == "Climbed clear"
}

test "a spare cell holds off the fade unless a stop skips it, and is spent either way" {
  (keys, battery) = each(("057", "22 of 22"), ("570", "20 of 20"))
  tab = open_expedition("CC", sent: keys)
  expect held(tab) == "0 0 1"
  send_keys(tab, "123")
  expect tab.texts(css(".battery strong")) == [battery] and held(tab) == "0 0 1"
}

test "a tool is picked by a click or a repeating key, once however many are held, and can be moved" {
  tab = open_expedition("CC")
  for _ in 0..2 { tab.click("Spare cell") }
  expect tab.count(css(".instruction")) == 0
  press(tab, "57")
  tab.key_down("0")
  tab.key_repeat("0")
  tab.key_up("0")
  tab.reload()
  tab.press_in("Move Spare cell", "space")
  for key in ["up", "up", "s"] { tab.press(key) }
  expect tab.texts(css(".in-flight .title"))[0] == "Spare cell"
}

test "a tool that two tabs send is spent once" {
  one = open_expedition("CC")
  press(one, "057")
  other = open_tab("/")
  one.press("s")
  other.press("s")
  expect held(one) == "0 0 1" and held(other) == "0 0 1"
}

test "an escape sets the record at once, and what's unspent carries on to the next site" {
  tab = open_expedition("LC", sent: first_leg.keys)
  expect tab.is_visible("Free on sol 5!") and actions(tab) == ["On to Pebble Shoal"]
  expect tab.is_visible("Both wheels are clear, with 11 charge to spare.")
  expect tab.is_visible("That earns 2 tools, and makes 1 site in 5 sols.")
  expect records(tab) == ["Expedition, Best: 1 site in 5 sols"]

  tab.reload()
  tab.visit(expedition_link)
  tab.click("On to Pebble Shoal")
  expect held(tab) == "0 0 1" and tab.count(css(".playing-card")) == 0
  set_out(tab, "RR")
  expect held(tab) == "0 2 1" and tab.texts(css(".battery strong")) == ["24 of 24"]

  tab.visit("/?site=pass&seed=8")
  expect not has_notice(tab) and tab.count(css(".playing-card")) == 7
  expect records(tab) == ["Expedition, Best: 1 site in 5 sols"]
  tab.visit("/?site=pass&seed=7")
  expect has_notice(tab)
}

test "an escape with little charge to spare earns one tool" {
  tab = open_expedition("CC", sent: slow_escape_keys, seed: 20)
  expect tab.is_visible("The dice were cruel: your orders climbed 9, and would average 10.9.")
  expect tab.is_visible("That earns 1 tool, and makes 1 site in 8 sols.")

  tab.click("On to Pebble Shoal")
  expect tab.is_visible(
    "Site 2 of 5: left wheel 3 deep in gravel, right wheel 5 deep in gravel, battery 24."
  )
  expect tab.has_text(css(".packing footer"), "Pack 1 more") and held(tab) == "0 0 2"
}

// Plays each site from its packing to its debrief.
fn play_legs(tab: BrowserTab, legs: [Leg], is_practice: Bool = false) {
  for at, leg in legs {
    if at > 0 {
      expect actions(tab) == ["On to {Site.all[at].title}"]
      tab.click("On to {Site.all[at].title}")
    }

    expect has_notice(tab) == is_practice
    set_out(tab, leg.packs)
    expect has_notice(tab) == is_practice
    send_keys(tab, leg.keys)
    listen_if_offered(tab)
    expect has_notice(tab) == is_practice
  }
}

test "the fifth escape ends it, with every result, and a worse expedition leaves its record" {
  set_time_limit(240s)
  tab = open_tab(expedition_link)
  play_legs(tab, all_five)
  tab.reload()
  expect tab.texts(css(".logbook strong")) == Site.all.map(site => copy site.title)
  expect tab.texts(css(".logbook span"))
    == all_five.map(leg => "{leg.result}, with {leg.charge} charge")
  expect tab.texts(css(".score")) == ["5 sites in 30 sols"]
  expect actions(tab) == ["Play again", "Challenge a friend"]
  expect records(tab) == ["Expedition, Best: 5 sites in 30 sols"]
  expect copy_challenge(tab).starts_with(
    "My expedition escaped 5 sites in 30 sols. Can you beat that? Same cards, same dice: http"
  )
  expect copy_challenge(tab).ends_with(expedition_link)

  tab.visit("/?expedition=999999")
  play_legs(tab, lost_at_last)
  expect records(tab) == ["Expedition, Best: 5 sites in 30 sols"]
}

test "a silent rover ends it, and a better expedition raises its record" {
  set_time_limit(240s)
  tab = open_tab("/?expedition=999999")
  play_legs(tab, lost_at_last)
  expect tab.texts(css(".logbook span")) == [
    "Free on sol 4, with 10 charge",
    "Free on sol 4, with 12 charge",
    "Free on sol 8, with 10 charge",
    "Free on sol 9, with 6 charge",
    "Silent on sol 11",
  ]
  expect tab.texts(css(".score")) == ["4 sites in 25 sols"]
  expect records(tab) == ["Expedition, Best: 4 sites in 25 sols"]
  expect copy_challenge(tab).ends_with("/?expedition=999999")

  tab.visit(expedition_link)
  play_legs(tab, all_five)
  expect records(tab) == ["Expedition, Best: 5 sites in 30 sols"]
}

test "losing the first site sets no record, and Play again is a new expedition" {
  tab = open_tab(expedition_link)
  lost = Leg { ..all_five[0], keys: losing_keys }
  play_legs(tab, [lost])
  expect tab.texts(css(".logbook span")) == ["Silent on sol 5"] and records(tab).is_empty()
  expect copy_challenge(tab).starts_with("My expedition escaped 0 sites in 0 sols.")
  tab.click("Play again")
  expect tab.is_visible("Pack for Amber Dunes") and held(tab) == "0 0 0" and not has_notice(tab)
}

fn open_after_seeing(seed: Int) -> BrowserTab {
  tab = open_tab("/?site=pass&seed={seed}")
  send_keys(tab, "123 123")
  tab.visit(expedition_link)
  tab.click("Take it")
  tab
}

test "an expedition whose last seed has been seen is practice throughout" {
  set_time_limit(240s)
  tab = open_after_seeing(11)
  play_legs(tab, all_five, is_practice: true)
  expect records(tab).is_empty()
  expect copy_challenge(tab)
    .starts_with("In practice, my expedition escaped 5 sites in 30 sols. Can you")
}

test "the seed after an expedition's last doesn't make it practice" {
  tab = open_after_seeing(12)
  play_legs(tab, all_five[..1])
  expect records(tab) == ["Expedition, Best: 1 site in 5 sols"]
}

test "every report of a mission that spare cells have drawn out stays in reach" {
  set_time_limit(120s)
  tab = open_expedition("CC", sent: escape_keys)
  tab.click("On to Pebble Shoal")
  set_out(tab, "CC")
  while tab.count(css(".playing-card")) > 0 { send_keys(tab, "0671") }
  listen_if_offered(tab)
  expect tab.is_visible("The rover fell silent on sol 16")
  for width in [390, 1280] {
    tab.resize(width, 800)
    expect not tab.overflows_horizontally(css(".sols"))
      and not tab.overflows_horizontally(css("html"))
  }
}

test "no run of clicks and reloads breaks an expedition" {
  set_time_limit(120s)
  tab = open_expedition("LC", sent: first_leg.keys)
  tab.click("On to Pebble Shoal")
  set_out(tab, "LR")
  tab.run_random_steps(60)
}
