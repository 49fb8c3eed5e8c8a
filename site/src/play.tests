import test_tabs { css, open_tab }
import ./playing { choose, expedition_link, game_json, mission_link, open_save, records }
import ./rules/playthroughs { escape_keys }
import ./rules/sites { Site }

with test_tabs

type Start = again | onward | chosen(Site) | linked(Site)

test "no way of starting a mission loses a record" {
  won = game_json("dunes", 7, escape_keys)
  tab = open_save("\{\"game\":{won},\"records\":[[\"dunes\",5],[\"pass\",8]]}")
  way = each(
    Start.again,
    Start.onward,
    Start.chosen(:dunes),
    Start.chosen(:pass),
    Start.linked(:dunes),
    Start.linked(:pass),
  )
  match way {
    :again => tab.click("Play again")
    :onward => tab.click("On to Pebble Shoal")
    :chosen(site) => choose(tab, site.title)
    :linked(site) => tab.visit("/?site={site.name}&seed=7")
  }

  tab.reload()
  expect tab.is_visible("Draft sol 1")
  expect records(tab) == ["Amber Dunes, Best: 5 sols", "Winter Pass, Best: 8 sols"]
}

test "a button that starts a game moves the focus to the board, and a link doesn't" {
  (link, entry) = each((mission_link, "Winter Pass"), (expedition_link, "Expedition"))
  tab = open_tab(link)
  expect not tab.is_focused(css("#board"))
  choose(tab, entry)
  expect tab.is_focused(css("#board"))
}
