import test_tabs { css }
import ../playing { mission_caution, open_escape, send }

with test_tabs

test "choosing a site starts a mission there" {
  tab = open_escape(0)
  tab.click("New mission")
  expect not tab.is_visible(mission_caution)
  expect tab.texts(css("#about-lakebed small"))
    == ["4 deep in gravel, 5 deep in clay, at most 12 sols"]
  tab.click("Old Lakebed")
  expect tab.count(css("dialog")) == 0
  expect tab.texts(css(".marker text")) == ["left, gravel", "Depth 4", "right, clay", "Depth 5"]
}

test "a mission that's under way is warned of, and outlasts a change of mind" {
  tab = open_escape(2)
  tab.click("New mission")
  expect tab.is_visible(mission_caution)
  tab.press("escape")
  expect tab.count(css("dialog")) == 0 and tab.is_visible("Draft sol 3")
}

test "an escape sets a record for its site, and leads on to the next" {
  tab = open_escape(5)
  send(tab, "123")
  tab.click("On to Pebble Shoal")
  expect tab.is_visible("24 of 24")
  tab.reload()
  tab.click("New mission")
  expect tab.texts(css(".record")) == ["Best: 5 sols"]
  expect tab.count(css("li:first-child .record")) == 1
}
