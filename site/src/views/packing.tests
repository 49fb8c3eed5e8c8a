import test_tabs { css, open_tab }
import ../playing { choose, held, pack }

with test_tabs

test "an expedition begins by packing for Amber Dunes, with no hand in sight" {
  tab = open_tab("/?site=pass&seed=7")
  choose(tab, "Expedition")
  expect tab.is_visible("Pack for Amber Dunes") and held(tab) == "0 0 0"
  expect tab.is_visible(
    "Site 1 of 5: left wheel 5 deep in sand, right wheel 4 deep in sand, battery 22."
  )
  for key in ["1", "2", "3", "s"] { tab.press(key) }
  expect tab.count(css("dialog, .playing-card, .in-flight")) == 0
}

test "picks can change until Set out, which needs them all, and they outlast a reload" {
  tab = open_tab("/?expedition=7")
  pack(tab, "L")
  expect tab.is_disabled("Set out") and tab.has_text(css(".packing footer"), "Pack 1 more")
  pack(tab, "L")
  tab.press_in("Pack Spare cell", "enter")
  tab.reload()
  expect held(tab) == "2 0 0"
  tab.click("Unpack Best fit to the left wheel")
  expect held(tab) == "1 0 0" and tab.is_disabled("Set out")
  pack(tab, "C")
  expect held(tab) == "1 0 1"
  tab.click("Set out")
  expect tab.is_visible("Draft sol 1") and tab.is_focused(css("#board"))
}

test "two tabs pack no more between them than one could" {
  one = open_tab("/?expedition=7")
  other = open_tab("/")
  pack(one, "L")
  pack(other, "R")
  one.press_in("Pack Spare cell", "enter")
  expect held(one) == "1 1 0" and held(other) == "1 1 0"
}
