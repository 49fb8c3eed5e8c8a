import test_tabs { css, open_tab, role, wait }
import ./playing { drafted, open_escape, open_game, pick, send }

with test_tabs

test "the first screen shows the rover as it got stuck" {
  tab = open_tab("/")
  expect tab.texts(css(".marker text")) == ["left, sand", "Depth 5", "right, sand", "Depth 4"]
  expect tab.texts(css(".battery strong")) == ["22 of 22"]
  expect tab.count(css(".cell.charged")) == 22
}

test "cards join the orders in the order that they're picked, up to three" {
  tab = open_game("dunes", 7)
  expect tab.count(css(".playing-card")) == 7 and tab.is_disabled("Pick 3 more")
  pick(tab, "71")
  expect tab.is_disabled("Pick 1 more")
  pick(tab, "6")
  tab.press_in("Highest odd die to the left wheel", "enter")
  expect drafted(tab) == [
    "Stop if a wheel grips",
    "Two lowest dice to the left wheel",
    "Matching pair to the battery",
  ]
  expect tab.texts(css(".playing-card .ordinal")) == ["2", "3", "1"]
  expect not tab.is_disabled("Send orders")
}

test "a card goes back from the hand, from the orders, or with the rest" {
  tab = open_game("dunes", 7)
  pick(tab, "7167")
  tab.click("Put back Two lowest dice to the left wheel")
  expect drafted(tab) == ["Matching pair to the battery"]
  tab.click("Clear")
  expect drafted(tab).is_empty() and tab.count(css(".vacant")) == 3
}

test "orders can be dragged into another order" {
  tab = open_game("dunes", 7)
  pick(tab, "716")
  tab.drag(css(".drafted li:nth-child(3) .title"), css(".drafted li:nth-child(1) .title"))
  expect drafted(tab) == [
    "Matching pair to the battery",
    "Stop if a wheel grips",
    "Two lowest dice to the left wheel",
  ]
}

test "the picture changes a turn after the orders go" {
  tab = open_game("dunes", 7)
  expect tab.count(css(".ghost-wheel")) == 0
  send(tab, "534")
  expect tab.texts(css(".marker .depth")) == ["Depth 5", "Depth 4"]
  expect tab.is_visible("As it got stuck") and tab.count(css(".ghost-wheel")) > 0

  send(tab, "546")
  expect tab.texts(css(".marker .depth")) == ["Depth 4", "Depth 3"]
  expect tab.is_visible("As of sol 1") and tab.is_visible("16 of 20")
  expect tab.is_visible("You've heard up to sol 1. Sol 2's report arrives after you send these.")
  expect (tab.count(css(".cell.charged")), tab.count(css(".cell.faded"))) == (16, 2)
}

test "the rover is drawn at the depths that were reported" {
  // At depths 1 and 3 the axle is 20 below its height when clear, and falls 20 over its 190.
  tab = open_escape(4)
  expect tab.attribute(css(".chassis"), "style") == "transform: translateY(185px) rotate(6deg);"
  expect tab.attribute(css(".ruler.tone-right .marker"), "style") == "transform: translateY(30px);"
}

test "a double click sends one set of orders" {
  tab = open_game("dunes", 7)
  pick(tab, "534")
  tab.double_click("Send orders")
  expect tab.is_visible("Draft sol 2")
}

test "a reload keeps the game and a half-made draft" {
  tab = open_tab("/")
  send(tab, "123")
  pick(tab, "47")
  before = tab.screen()
  tab.reload()
  expect tab.screen() == before and drafted(tab).size == 2
}

test "two tabs take turns at the same game" {
  one = open_game("dunes", 7)
  other = open_tab("/")
  pick(one, "53")
  send(other, "4")
  expect one.is_visible("Draft sol 2") and drafted(one).is_empty()
}

test "the same draft sent from two tabs goes once" {
  one = open_game("dunes", 7)
  pick(one, "534")
  other = open_tab("/")
  one.press("s")
  other.press("s")
  expect one.is_visible("Draft sol 2") and other.is_visible("Draft sol 2")
}

test "a save that can't be read gives a new game" {
  tab = open_game("dunes", 7, sent: "220")  // That repeats a card, and has a tool.
  expect tab.is_visible("Draft sol 1")
  send(tab, "123")
  expect tab.is_visible("Draft sol 2")
}

test "the game can be played when nothing can be saved" {
  tab = open_tab("/")
  tab.set_storage_full(true)
  send(tab, "123")
  expect tab.is_visible("Draft sol 2")
}

test "a turn can be played from the keyboard" {
  tab = open_game("dunes", 7)
  for key in ["5", "1", "backspace", "3", "s"] { tab.press(key) }
  expect drafted(tab)
    == ["Highest safe die to the deeper wheel", "Highest odd die to the right wheel"]
  for key in ["4", "s", "s"] { tab.press(key) }
  expect tab.is_visible("Draft sol 2") and tab.is_focused(css("#board"))
}

test "every tip that a mouse can open can be opened with Tab and the arrows" {
  set_time_limit(120s)
  tab = open_escape(4)
  tab.set_reduced_motion(true)
  tab.set_frame_rate(10)
  pick(tab, "457")
  tab.reload()

  // Tips can have the same words, so each is known by its place.
  focused = css("[data-tip]:focus")
  var reached = Set<Text>()
  for _ in 0..30 {
    tab.press("tab")
    while tab.count(focused) == 1 {
      box = tab.bounding_box(focused)
      place = "{box.x.to_fixed(0)}, {box.y.to_fixed(0)}"
      if reached.has(place) { break }
      reached.add(place)
      wait(400ms)
      expect tab.texts(role(:tooltip)).first() == tab.attribute(focused, "data-tip")
      tab.press("right")
    }
  }

  expect reached.size == tab.count(css("[data-tip]"))
}

test "the help gives the rules' own numbers, and keeps the keys from the game" {
  tab = open_game("dunes", 7)
  tab.press("?")
  expect tab.has_text(css("dialog"), "4–8 in sand, 5–7 in gravel, 4–6 in dust, 6–8 in clay")
  tab.press("1")
  tab.click("Close")
  expect tab.count(css("dialog")) == 0 and drafted(tab).is_empty()
}

test "the help explains expeditions and each tool" {
  tab = open_tab("/")
  tab.click("How to play")
  for words in [
    "More sites is better, then fewer sols.",
    "If you start a single mission meanwhile, it waits under “New mission” until you resume it",
    "You pack 2 at first. Each escape earns 1 more, or 2 with at least 10 charge to spare",
    "Ties go to fewer dice, then the lower total, then the pair with the lowest die.",
    "It adds 6 charge",
  ] {
    expect tab.has_text(css("dialog"), words)
  }

  expect tab.texts(css(".keys p"))[0]
    .contains("8 is the left fit, 9 the right fit and 0 the spare cell.")
}

test "a screen reader is told each report" {
  tab = open_game("dunes", 7)
  send(tab, "534 546")
  expect tab.texts(css("#news"))
    == ["Report for sol 1, left wheel: Climbed, 5 → 4; right wheel: Climbed, 4 → 3; charge: 16."]
}

test "the page fits a phone, and a turn brings the news into view" {
  tab = open_escape(1)
  tab.resize(360, 700)
  pick(tab, "546")
  expect not tab.overflows_horizontally(css("html"))
  tab.click("Send orders")
  wait(1s)
  expect 0.0 <= tab.bounding_box(css(".scene")).y < 50.0
}

test "no run of clicks and reloads breaks the page" {
  set_time_limit(120s)
  tab = open_escape(3)
  tab.run_random_steps(150)
}
