// The dice in flight mustn't show anywhere on the page, on any sol.
import test_tabs { BrowserTab, css, open_blank_tab }
import ../playing { open_game, pick, press, set_out }
import ../rules/playthroughs { escape_keys, first_sols, groups, sols_after }

with test_tabs

// The last group of `keys` hasn't been sent.
data Playthrough { seed: Int, keys: Text }

// A search of the seeds found these. Each pair plays the same cards and has had the same reports,
// but rolled differently for the sol in flight, which is sol 1 for the first and sol 4 for the
// last.
const twins: List<(Playthrough, Playthrough)> = [
  (Playthrough { seed: 3, keys: "157 237" }, Playthrough { seed: 8, keys: "157 247" }),
  (Playthrough { seed: 109, keys: "136 145 123" }, Playthrough { seed: 157, keys: "246 245 214" }),
  (
    Playthrough { seed: 27664, keys: "134 123 346 245" },
    Playthrough { seed: 32748, keys: "143 214 346 145" },
  ),
  (
    Playthrough { seed: 312915, keys: "124 256 236 246 134" },
    Playthrough { seed: 840527, keys: "214 156 236 236 143" },
  ),
]

// All the text but the hand's, whose other cards differ, and the marks that have no text.
fn shown(tab: BrowserTab) -> List<Text> {
  var seen =
    tab.texts(css(".masthead, .scene, .downlink, .desk > section > header, .console, #news"))
  for mark in [".spray", ".ghost-wheel", ".cell.charged", ".cell.faded", ".asleep", ".impossible"] {
    seen.push("{tab.count(css(mark))} of {mark}")
  }

  seen.push(tab.attribute(css(".scene > svg"), "aria-label") else panic("the picture has no label"))
  for side in ["left", "right"] {
    for column in 1..=15 {
      tip = tab.attribute(css("#odds-{side} .column:nth-of-type({column})"), "data-tip")
      seen.push(tip else panic("the column has no tip"))
    }
  }

  seen
}

// What shows with the last draft picked, and then the results that sending it brings.
fn before_and_after(site: Str, game: Playthrough) -> (List<Text>, List<Text>) {
  sols = groups(game.keys).size - 1
  tab = open_game(site, game.seed, sent: first_sols(game.keys, sols))
  pick(tab, sols_after(game.keys, sols))
  expect tab.is_visible("Sol {sols}: sent, no report yet")
  before = shown(tab)
  tab.click("Send orders")
  (before, tab.texts(css(".results dd")))
}

test "two games look the same until the dice in which they differ are reported" {
  set_time_limit(120s)
  site = each("dunes", "crater")
  (one, other) = twins[each(0..4)]
  (one_before, one_after) = before_and_after(site, one)
  (other_before, other_after) = before_and_after(site, other)
  expect one_before == other_before
  expect one_after != other_after
}

// The height from the top of the cards to the bottom of the wheels' charts and the button to send.
fn drafting_height(tab: BrowserTab) -> F64 {
  boxes = tab.bounding_boxes(css(".playing-card, .instruction, .vacant, .send, .charts .wheel"))
  expect boxes.all(box => box.height > 0.0 and box.x >= 0.0 and box.x + box.width <= 390.0)
  var top = boxes[0].y, bottom = boxes[0].y
  for box in boxes {
    (top, bottom) = (min(top, box.y), max(bottom, box.y + box.height))
  }

  bottom - top
}

test "on a phone, every card, each wheel's chances and Send orders fit on one screen" {
  set_time_limit(240s)
  (address, cards, keys) = each(
    ("/?expedition=7", 10, first_sols(escape_keys, 5)),
    ("/?expedition=8", 10, "135 138 130 135"),
    ("/?site=crater&seed=7", 7, "135 135 135 135"),
  )

  tab = open_blank_tab()
  if each(false, true) { tab.add_touch_screen() }
  tab.visit(address)
  tab.set_reduced_motion(true)
  tab.resize(390, 800)
  if cards == 10 { set_out(tab, "LC") }
  for group in groups(keys) {
    expect tab.count(css(".playing-card")) == cards and drafting_height(tab) <= 800.0
    press(tab, group)
    expect tab.is_visible("Send orders") and drafting_height(tab) <= 800.0
    expect not tab.overflows_horizontally(css("html"))
    tab.press("s")
  }
}
