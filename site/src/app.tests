import test_tabs { css, open_tab, role, wait }
import ./playing { drafted, open_escape, open_game, pick, press, send, send_keys }
import ./rules/playthroughs { escape_keys, first_sols, groups, sols_after }

with test_tabs

test "the first game in README.md goes as it says" {
  tab = open_tab("/?site=dunes&seed=7")
  expect tab.texts(css(".marker .depth")) == ["Depth 5", "Depth 4"]
  press(tab, first_sols(escape_keys, 1))
  expect drafted(tab)[0] == "Highest safe die to the deeper wheel"
  expect tab.texts(css("#odds-left .effect-climbs b")) == ["52%"]
  tab.press("s")
  expect tab.is_visible("Sol 1: sent, no report yet")

  send_keys(tab, groups(escape_keys)[1])
  expect tab.texts(css(".steps .why"))[0] == "Claimed 6 for the left wheel."
  expect tab.texts(css(".marker .depth")) == ["Depth 4", "Depth 3"]

  send_keys(tab, sols_after(escape_keys, 2))
  expect tab.is_visible("Free on sol 5!")
  expect tab.is_visible("Both wheels are clear, with 11 charge to spare.")
}

test "every tip that a mouse can open can be opened with Tab and the arrows" {
  set_time_limit(120s)
  tab = open_escape(4)
  tab.set_reduced_motion(true)
  tab.set_frame_rate(10)
  pick(tab, "457")
  tab.reload()

  // Tips can have the same words, so each is known by its place.
  focused = css("[data-tip]:focus")
  var reached = Set<Text>()
  for _ in 0..30 {
    tab.press("tab")
    while tab.count(focused) == 1 {
      box = tab.bounding_box(focused)
      place = "{box.x.to_fixed(0)}, {box.y.to_fixed(0)}"
      if reached.has(place) { break }
      reached.add(place)
      wait(400ms)
      expect tab.texts(role(:tooltip)).first() == tab.attribute(focused, "data-tip")
      tab.press("right")
    }
  }

  expect reached.size == tab.count(css("[data-tip]"))
}

test "a screen reader is told each report" {
  tab = open_game("dunes", 7)
  send(tab, "534 546")
  expect tab.texts(css("#news"))
    == ["Report for sol 1, left wheel: Climbed, 5 → 4; right wheel: Climbed, 4 → 3; charge: 16."]
}

test "the page fits a phone, and a turn brings the news into view" {
  tab = open_escape(1)
  tab.resize(360, 700)
  pick(tab, "546")
  expect not tab.overflows_horizontally(css("html"))
  tab.click("Send orders")
  wait(1s)
  expect 0.0 <= tab.bounding_box(css(".scene")).y < 50.0
}

test "no run of clicks and reloads breaks the page" {
  set_time_limit(120s)
  tab = open_escape(3)
  tab.run_random_steps(150)
}
