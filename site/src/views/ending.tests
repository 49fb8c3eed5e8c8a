import test_tabs { BrowserTab, css, open_tab }
import ../playing {
  actions, copy_challenge, open_escape, open_game, pick, records, send, send_keys,
}
import ../rules/playthroughs { escape_keys, last_sol_escape_keys, losing_keys }

with test_tabs

fn line(tab: BrowserTab, name: Str) -> Text? {
  tab.attribute(css(".line.tone-{name}"), "aria-label")
}

test "a whole game can be won, and the debrief charts it" {
  tab = open_escape(0)
  send(tab, escape_keys)
  expect tab.texts(css(".ending h2")) == ["Free on sol 5!"]
  expect tab.is_visible("Both wheels are clear, with 11 charge to spare.")
  expect tab.is_visible("The dice were kind: your orders climbed 9, and would average 6.1.")
  expect tab.texts(css(".marker .depth")) == ["Clear", "Clear"]
    and tab.count(css(".playing-card")) == 0
  expect line(tab, "left") == "left: 5, 4, 3, 1, 0, 0"
  expect line(tab, "right") == "right: 4, 3, 2, 3, 1, 0"
  expect line(tab, "battery") == "battery: 22, 16, 15, 9, 10, 11"
  expect line(tab, "capacity") == "capacity: 22, 20, 18, 16, 14, 12"
  expect tab.attribute(css(".line.tone-left polyline"), "points")
    == "38,122 92,100 146,78 200,34 254,12 308,12"
  expect tab.attribute(css(".line.tone-battery polyline"), "points")
    == "38,12 92,42 146,47 200,77 254,72 308,67"

  tab.click("Play again")
  expect tab.is_visible("Draft sol 1") and tab.is_visible("Nothing heard yet")
}

test "once no orders can matter, the last report is simply listened for" {
  tab = open_game("dunes", 7, sent: losing_keys)
  expect tab.is_visible("It's out of your hands") and tab.count(css(".playing-card")) == 0
  expect tab.has_text(css(".ending p"), "freed the rover is 0%.")
  tab.click("Listen for the report")
  expect tab.texts(css(".ending h2")) == ["The rover fell silent on sol 5"]
  expect tab.is_visible("Its battery ran out with 7 notches still to climb.")
  tab.reload()
  expect tab.texts(css(".ending h2")) == ["The rover fell silent on sol 5"]
}

test "a double click on the last Send doesn't skip the debrief" {
  tab = open_escape(5)
  pick(tab, "123")
  tab.double_click("Send orders")
  expect tab.is_visible("Free on sol 5!")
}

test "an escape that's heard by listening counts like any other" {
  tab = open_game("dunes", 13, sent: last_sol_escape_keys)
  expect tab.has_text(css(".ending p"), "freed the rover is 25%.")
  tab.click("Listen for the report")
  expect tab.is_visible("Free on sol 10!")
  tab.click("New mission")
  expect tab.texts(css(".record")) == ["Best: 10 sols"]
}

test "a save can't end a mission that's still open, or get its report early" {
  fresh = open_game("dunes", 7, has_listened: true)
  expect fresh.is_visible("Draft sol 1") and fresh.count(css(".ending")) == 0

  tab = open_game("dunes", 7, sent: "534", has_listened: true)
  expect tab.is_visible("Draft sol 2") and tab.is_visible("Nothing heard yet")
}

test "orders that would average just under nothing aren't said to average -0.0" {
  tab = open_game("lakebed", 298, sent: "215 534 732 725 213 357 365", has_listened: true)
  expect tab.texts(css(".ending header p"))[1].ends_with("and would average 0.0.")
}

test "a loss on fair dice says so, and its challenge asks a friend to save the rover" {
  tab = open_tab("/?site=dunes&seed=7")
  send_keys(tab, losing_keys)
  tab.click("Listen for the report")
  expect tab.is_visible("The dice were fair: your orders climbed 2, and would average 2.6.")
  expect copy_challenge(tab)
    .starts_with("I lost a rover at Amber Dunes. Can you save it? Same cards, same dice:")
  expect tab.texts(css(".toast"))
    == ["Copied. Whoever opens the link gets the same cards and dice. ×"]
}

test "an escape from the last site leads on to no other" {
  tab = open_tab("/?site=pass&seed=4")
  send_keys(tab, "452 315 632 563 657 567")
  expect tab.is_visible("Free on sol 5!")
  expect tab.is_visible("Both wheels are clear, with 10 charge to spare.")
  expect actions(tab) == ["Play again", "Challenge a friend"]
  expect records(tab) == ["Winter Pass, Best: 5 sols"]
}
