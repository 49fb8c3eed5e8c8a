import test_tabs { BrowserTab, css }
import ../playing { open_escape, open_game, pick, send }

with test_tabs

fn line(tab: BrowserTab, name: Str) -> Text? {
  tab.attribute(css(".line.tone-{name}"), "aria-label")
}

test "a whole game can be won, and the debrief charts it" {
  tab = open_escape(0)
  for slots in [[4, 2, 3], [4, 3, 5], [1, 2, 5], [2, 0, 5], [3, 5, 6], [0, 1, 2]] {
    send(tab, slots)
  }

  expect tab.texts(css(".ending h2")) == ["Free on sol 5!"]
  expect tab.is_visible("Both wheels are clear, with 11 charge to spare.")
  expect tab.is_visible("The dice were kind: your orders climbed 9, and would average 6.1.")
  expect tab.texts(css(".marker .depth")) == ["Clear", "Clear"]
    and tab.count(css(".playing-card")) == 0
  expect line(tab, "left") == "left: 5, 4, 3, 1, 0, 0"
  expect line(tab, "right") == "right: 4, 3, 2, 3, 1, 0"
  expect line(tab, "battery") == "battery: 22, 16, 15, 9, 10, 11"
  expect line(tab, "capacity") == "capacity: 22, 20, 18, 16, 14, 12"
  expect tab.attribute(css(".line.tone-left polyline"), "points")
    == "38,122 92,100 146,78 200,34 254,12 308,12"
  expect tab.attribute(css(".line.tone-battery polyline"), "points")
    == "38,12 92,42 146,47 200,77 254,72 308,67"

  tab.click("Play again")
  expect tab.is_visible("Draft sol 1") and tab.is_visible("Nothing heard yet")
}

// These orders never charge the battery, and leave it too low to last through sol 5.
const doomed = "[[0,1,2],[0,1,2],[0,1,2],[0,1,2],[0,1,2]]"

test "once no orders can matter, the last report is simply waited for" {
  tab = open_game("dunes", 7, sent: doomed)
  expect tab.is_visible("It's out of your hands") and tab.count(css(".playing-card")) == 0
  expect tab.has_text(css(".ending p"), "freed the rover is 0%.")
  tab.click("Listen for the report")
  expect tab.texts(css(".ending h2")) == ["The rover fell silent on sol 5"]
  expect tab.is_visible("Its battery ran out with 7 notches still to climb.")
  tab.reload()
  expect tab.texts(css(".ending h2")) == ["The rover fell silent on sol 5"]
}

test "a double click on the last Send doesn't skip the debrief" {
  tab = open_escape(5)
  pick(tab, [0, 1, 2])
  tab.double_click("Send orders")
  expect tab.is_visible("Free on sol 5!")
}

test "an escape that's heard by listening counts like any other" {
  sent = "[[2,3,6],[4,6,5],[0,4,3],[5,6,3],[3,0,5],[0,4,3],[5,3,4],[3,2,5],[2,3,0],[3,2,0]]"
  tab = open_game("dunes", 13, sent: sent)
  expect tab.has_text(css(".ending p"), "freed the rover is 25%.")
  tab.click("Listen for the report")
  expect tab.is_visible("Free on sol 10!")
  tab.click("New mission")
  expect tab.texts(css(".record")) == ["Best: 10 sols"]
}

test "a save can't end a mission that's still open, or get its report early" {
  fresh = open_game("dunes", 7, has_listened: true)
  expect fresh.is_visible("Draft sol 1") and fresh.count(css(".ending")) == 0

  tab = open_game("dunes", 7, sent: "[[4,2,3]]", has_listened: true)
  expect tab.is_visible("Draft sol 2") and tab.is_visible("Nothing heard yet")
}

test "orders that would average just under nothing aren't said to average -0.0" {
  tab = open_game(
    "lakebed",
    298,
    sent: "[[1,0,4],[4,2,3],[6,2,1],[6,1,4],[1,0,2],[2,4,6],[2,5,4]]",
    has_listened: true,
  )
  expect tab.texts(css(".ending header p"))[1].ends_with("and would average 0.0.")
}
