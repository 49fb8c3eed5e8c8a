import test_tabs { BrowserTab, css }
import ../playing { open_game, pick }

with test_tabs

test "a card that's been moved by the keys, and not put down, is sent where it shows" {
  tab = open_game("dunes", 7)
  pick(tab, [6, 0, 5])
  tab.press_in("Move Stop if a wheel grips", "space")
  for key in ["down", "down", "s"] { tab.press(key) }
  expect tab.texts(css(".in-flight .title")) == [
    "Two lowest dice to the left wheel",
    "Matching pair to the battery",
    "Stop if a wheel grips",
  ]
}

// The drafted cards from the top of the screen down. A card that's held keeps its old place in the
// document, so this goes by where each is drawn.
fn as_shown(tab: BrowserTab) -> List<Text> {
  titles = css(".instruction .title")
  (texts, boxes) = (tab.texts(titles), tab.bounding_boxes(titles))
  [0, 1, 2].sorted_by(row => boxes[row].y.to_int_clamped(0, 9999)).map(row => texts[row])
}

fn handle(row: Int) -> Text { css(".drafted li:nth-child({row + 1}) [aria-label^=Move]") }

type Gesture = held_by_keys | put_down | canceled | held_by_pointer

fn move_card(tab: BrowserTab, from: Int, to: Int, gesture: Gesture) {
  if gesture == :held_by_pointer {
    tab.hover(handle(from))
    tab.pointer_down()
    tab.point_at(css(".slots"), 18.0, F64(56 * to + if to > from { 45 } else { 5 }))
    return
  }

  tab.press_in(handle(from), "space")
  for _ in 0..(to - from).abs() {
    tab.press(if to > from { "down" } else { "up" })
  }

  if gesture == :put_down { tab.press("space") }
  if gesture == :canceled { tab.press("escape") }
}

test "however a card is moved and the orders are sent, they go in the order on the screen" {
  set_time_limit(120s)
  (gesture, is_clicked) = each(
    (Gesture.held_by_keys, false),
    (Gesture.held_by_keys, true),
    (Gesture.put_down, false),
    (Gesture.put_down, true),
    (Gesture.canceled, false),
    (Gesture.canceled, true),
    (Gesture.held_by_pointer, false),
  )

  // Each move is made on a sol of its own, so that one which outlasted its sol would show.
  tab = open_game("lakebed", 7)
  tab.set_reduced_motion(true)
  for (from, to) in [(0, 1), (2, 0), (1, 2)] {
    for key in ["6", "7", "1"] { tab.press(key) }
    var expected = tab.texts(css(".instruction .title"))
    if gesture != :canceled {
      card = expected.remove(from)
      expected.insert(to, card)
    }

    move_card(tab, from, to, gesture)
    expect as_shown(tab) == expected
    if is_clicked { tab.click("Send orders") } else { tab.press("s") }
    if gesture == :held_by_pointer { tab.pointer_up() }
    expect tab.texts(css(".in-flight .title")) == expected
  }
}
