import test_tabs { css, role, wait }
import ./playing { open_escape, open_game, pick, send }

with test_tabs

test "every tip that a mouse can open can be opened with Tab and the arrows" {
  set_time_limit(120s)
  tab = open_escape(4)
  tab.set_reduced_motion(true)
  tab.set_frame_rate(10)
  pick(tab, "457")
  tab.reload()

  // Tips can have the same words, so each is known by its place.
  focused = css("[data-tip]:focus")
  var reached = Set<Text>()
  for _ in 0..30 {
    tab.press("tab")
    while tab.count(focused) == 1 {
      box = tab.bounding_box(focused)
      place = "{box.x.to_fixed(0)}, {box.y.to_fixed(0)}"
      if reached.has(place) { break }
      reached.add(place)
      wait(400ms)
      expect tab.texts(role(:tooltip)).first() == tab.attribute(focused, "data-tip")
      tab.press("right")
    }
  }

  expect reached.size == tab.count(css("[data-tip]"))
}

test "a screen reader is told each report" {
  tab = open_game("dunes", 7)
  send(tab, "534 546")
  expect tab.texts(css("#news"))
    == ["Report for sol 1, left wheel: Climbed, 5 → 4; right wheel: Climbed, 4 → 3; charge: 16."]
}

test "the page fits a phone, and a turn brings the news into view" {
  tab = open_escape(1)
  tab.resize(360, 700)
  pick(tab, "546")
  expect not tab.overflows_horizontally(css("html"))
  tab.click("Send orders")
  wait(1s)
  expect 0.0 <= tab.bounding_box(css(".scene")).y < 50.0
}

test "no run of clicks and reloads breaks the page" {
  set_time_limit(120s)
  tab = open_escape(3)
  tab.run_random_steps(150)
}
