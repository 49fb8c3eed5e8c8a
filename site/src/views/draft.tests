import test_tabs { BrowserTab, css, wait }
import ../playing { drafted, open_expedition, open_game, pick, press }

with test_tabs

test "cards join the orders in the order that they're picked, up to three" {
  tab = open_game("dunes", 7)
  expect tab.count(css(".playing-card")) == 7 and tab.is_disabled("Pick 3 more")
  pick(tab, "71")
  expect tab.is_disabled("Pick 1 more")
  pick(tab, "6")
  tab.press_in("Highest odd die to the left wheel", "enter")
  expect drafted(tab) == [
    "Stop if a wheel grips",
    "Two lowest dice to the left wheel",
    "Matching pair to the battery",
  ]
  expect tab.texts(css(".playing-card .ordinal")) == ["2", "3", "1"]
  expect not tab.is_disabled("Send orders")
}

test "a card goes back from the hand, from the orders, or with the rest" {
  tab = open_game("dunes", 7)
  pick(tab, "7167")
  tab.click("Put back Two lowest dice to the left wheel")
  expect drafted(tab) == ["Matching pair to the battery"]
  tab.click("Clear")
  expect drafted(tab).is_empty() and tab.count(css(".vacant")) == 3
}

test "orders can be dragged into another order" {
  tab = open_game("dunes", 7)
  pick(tab, "716")
  tab.drag(css(".drafted li:nth-child(3) .title"), css(".drafted li:nth-child(1) .title"))
  expect drafted(tab) == [
    "Matching pair to the battery",
    "Stop if a wheel grips",
    "Two lowest dice to the left wheel",
  ]
}

test "a double click sends one set of orders" {
  tab = open_game("dunes", 7)
  pick(tab, "534")
  tab.double_click("Send orders")
  expect tab.is_visible("Draft sol 2")
}

test "a card that's been moved by the keys, and not put down, is sent where it shows" {
  tab = open_game("dunes", 7)
  pick(tab, "716")
  tab.press_in("Move Stop if a wheel grips", "space")
  for key in ["down", "down", "s"] { tab.press(key) }
  expect tab.texts(css(".in-flight .title")) == [
    "Two lowest dice to the left wheel",
    "Matching pair to the battery",
    "Stop if a wheel grips",
  ]
}

// A part of each drafted card, from the top of the screen down. A card that's lifted keeps its old
// place in the document, so this goes by where each is drawn.
fn as_shown(tab: BrowserTab, part: Str = ".title") -> List<Text> {
  parts = css(".instruction {part}")
  (texts, boxes) = (tab.texts(parts), tab.bounding_boxes(parts))
  List
    .filled_by(texts.size, row => row)
    .sorted_by(row => boxes[row].y.to_int_clamped(-9999, 9999))
    .map(row => texts[row])
}

fn handle(row: Int) -> Text { css(".drafted li:nth-child({row + 1}) [aria-label^=Move]") }

type Gesture = lifted_by_keys | put_down | canceled | lifted_by_pointer | lifted_by_finger

fn move_card(tab: BrowserTab, from: Int, to: Int, gesture: Gesture) {
  y = F64(56 * to + if to > from { 45 } else { 5 })
  if gesture == :lifted_by_pointer {
    tab.hover(handle(from))
    tab.pointer_down()
    tab.point_at(css(".slots"), 18.0, y)
    return
  }

  if gesture == :lifted_by_finger {
    tab.finger_down(handle(from), 10.0, 10.0)
    wait(600ms)
    tab.finger_move(css(".slots"), 18.0, y)
    return
  }

  tab.press_in(handle(from), "space")
  for _ in 0..(to - from).abs() {
    tab.press(if to > from { "down" } else { "up" })
  }

  if gesture == :put_down { tab.press("space") }
  if gesture == :canceled { tab.press("escape") }
}

test "however a card is moved and the orders are sent, they go in the order on the screen" {
  set_time_limit(120s)
  (gesture, is_clicked) = each(
    (Gesture.lifted_by_keys, false),
    (Gesture.lifted_by_keys, true),
    (Gesture.put_down, false),
    (Gesture.put_down, true),
    (Gesture.canceled, false),
    (Gesture.canceled, true),
    (Gesture.lifted_by_pointer, false),
  )

  // Each move is made on a sol of its own, so that one which outlasted its sol would show.
  tab = open_game("lakebed", 7)
  tab.set_reduced_motion(true)
  for (from, to) in [(0, 1), (2, 0), (1, 2)] {
    for key in ["6", "7", "1"] { tab.press(key) }
    var expected = drafted(tab)
    if gesture != :canceled {
      card = expected.remove(from)
      expected.insert(to, card)
    }

    move_card(tab, from, to, gesture)
    expect as_shown(tab) == expected
    if is_clicked { tab.click("Send orders") } else { tab.press("s") }
    if gesture == :lifted_by_pointer { tab.pointer_up() }
    expect tab.texts(css(".in-flight .title")) == expected
  }
}

fn let_go(tab: BrowserTab, gesture: Gesture) {
  match gesture {
    :lifted_by_keys => tab.press("space")
    :lifted_by_pointer => tab.pointer_up()
    :lifted_by_finger => tab.finger_up()
    :put_down | :canceled => {}
  }
}

// These are for the first hand at Amber Dunes on seed 20. `in_hand` has the numbers that the cards
// have there, from left to right.
table Figures     | acts: Str      | climbs: Str | charge: Str | in_hand: Str {
  left_right_stop | "100% 83% 36%" | "52% 13%"   | "18–20"     | "1 2 3"
  stop_left_right | "72% 28% 26%"  | "19% 0%"    | "18–20"     | "2 3 1"
  right_stop_left | "94% 55% 45%"  | "9% 52%"    | "18–20"     | "3 1 2"
  right_stop      | "94% 55%"      | "0% 52%"    | "19–20"     | "1 2"
  stop_left       | "72% 28%"      | "19% 0%"    | "19–20"     | "2 1"
}

fn expect_figures(tab: BrowserTab, figures: Figures) {
  expect as_shown(tab, part: ".acts b").join(" ") == figures.acts
  expect tab.texts(css(".effects .effect-climbs b")).join(" ") == figures.climbs
  expect tab.texts(css(".totals dd"))[2] == figures.charge
  expect tab.texts(css(".playing-card .ordinal")).join(" ") == figures.in_hand
  numbers = as_shown(tab, part: ".ordinal")
  expect numbers == List.filled_by(numbers.size, row => "{row + 1}")
}

const left_card = "Highest die to the left wheel"
const right_card = "Highest even die to the right wheel"
const stop_card = "Stop if two match"

fn open_left_right_stop() -> BrowserTab {
  tab = open_game("dunes", 20)
  tab.set_reduced_motion(true)
  press(tab, "137")
  tab
}

test "the figures follow a card that's lifted by the keys, and go back if the move is canceled" {
  tab = open_left_right_stop()
  tab.click("Move {stop_card}")
  for key in ["up", "up"] { tab.press(key) }
  expect_figures(tab, :stop_left_right)
  tab.press("escape")
  expect as_shown(tab) == [left_card, right_card, stop_card]
  expect_figures(tab, :left_right_stop)
}

test "the figures follow a card that's dragged, and stay when it's let go" {
  gesture = each(Gesture.lifted_by_pointer, Gesture.lifted_by_finger)
  tab = open_left_right_stop()
  move_card(tab, 0, 2, gesture)
  expect_figures(tab, :right_stop_left)
  let_go(tab, gesture)
  expect_figures(tab, :right_stop_left)
}

test "Backspace puts back the card that shows last, and the others stay as they showed" {
  tab = open_left_right_stop()
  tab.click("Move {left_card}")
  for key in ["down", "down", "backspace"] { tab.press(key) }
  expect as_shown(tab) == [right_card, stop_card]
  expect_figures(tab, :right_stop)

  tab.click("Clear")
  press(tab, "137")
  tab.click("Move {stop_card}")
  for key in ["up", "up", "backspace"] { tab.press(key) }
  expect as_shown(tab) == [stop_card, left_card]
  expect_figures(tab, :stop_left)
  tab.reload()
  expect_figures(tab, :stop_left)
}

// Every number and bar that depends on the orders.
fn figures(tab: BrowserTab) -> List<Text> {
  as_shown(tab, part: ".ordinal")
    + as_shown(tab, part: ".acts")
    + tab.texts(css(".playing-card, .forecast"))
    + tab.bounding_boxes(css(".forecast .bar")).map(bar => bar.height.to_fixed(1))
}

// `plain` has the same game in another browser, where cards are only ever picked.
fn expect_as_if_picked(tab: BrowserTab, plain: BrowserTab) {
  for title in as_shown(tab) { plain.click(title) }
  expect figures(tab) == figures(plain)
  plain.click("Clear")
}

type Sequel = let_go | cancel | backspace | number_key

test "whatever is done with a lifted card, the page is as if its order had simply been picked" {
  set_time_limit(120s)
  gesture = each(Gesture.lifted_by_keys, Gesture.lifted_by_pointer, Gesture.lifted_by_finger)
  sequel = each(Sequel.let_go, Sequel.cancel, Sequel.backspace, Sequel.number_key)

  // These have tools to pick, and orders in flight.
  tab = open_expedition("LC", sent: "534")
  plain = open_expedition("LC", sent: "534", browser: "other")
  for either in [tab, plain] { either.set_reduced_motion(true) }
  for (from, to) in [(0, 2), (1, 0), (2, 1)] {
    press(tab, "816")
    before = as_shown(tab)
    move_card(tab, from, to, gesture)
    lifted = as_shown(tab)
    expect lifted[to] == before[from]
    expect_as_if_picked(tab, plain)

    match sequel {
      :let_go => let_go(tab, gesture)
      :cancel => tab.press("escape")
      :backspace => tab.press("backspace")
      :number_key => tab.press("8")
    }

    match sequel {
      :let_go => expect as_shown(tab) == lifted
      :cancel => expect as_shown(tab) == before
      :backspace => expect as_shown(tab) == lifted[..2]
      :number_key => expect as_shown(tab).sorted() == before[1..].sorted()
    }

    expect_as_if_picked(tab, plain)
    if sequel != :let_go and gesture != :lifted_by_keys { let_go(tab, gesture) }
    tab.click("Clear")
  }
}
