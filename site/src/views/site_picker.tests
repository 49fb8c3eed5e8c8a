import test_tabs { css }
import ../playing { open_escape, open_save, send }

with test_tabs

const caution = "A new mission abandons the one that you're on."

test "choosing a site starts a mission there" {
  tab = open_escape(0)
  tab.click("New mission")
  expect not tab.is_visible(caution)
  expect tab.texts(css("#about-lakebed small"))
    == ["4 deep in gravel, 5 deep in clay, at most 12 sols"]
  tab.click("Old Lakebed")
  expect tab.count(css("dialog")) == 0
  expect tab.texts(css(".marker text")) == ["left, gravel", "Depth 4", "right, clay", "Depth 5"]
}

test "a mission that's under way is warned of, and outlasts a change of mind" {
  tab = open_escape(2)
  tab.click("New mission")
  expect tab.is_visible(caution)
  tab.press("escape")
  expect tab.count(css("dialog")) == 0 and tab.is_visible("Draft sol 3")
}

test "an escape sets a record for its site, and leads on to the next" {
  tab = open_escape(5)
  send(tab, "123")
  tab.click("On to Pebble Shoal")
  expect tab.is_visible("24 of 24")
  tab.reload()
  tab.click("New mission")
  expect tab.texts(css(".record")) == ["Best: 5 sols"]
  expect tab.count(css("li:first-child .record")) == 1
}

test "a saved game that can't be read doesn't take the records with it" {
  game = `{"site":"dunes","seed":7,"sent":[[1,1,9]],"draft":[],"has_listened":false}`
  tab = open_save("\{\"game\":{game},\"records\":[[\"dunes\",5],[\"pass\",8]]}")
  send(tab, "123")
  tab.reload()
  tab.click("New mission")
  expect tab.texts(css(".record")) == ["Best: 5 sols", "Best: 8 sols"]
}
