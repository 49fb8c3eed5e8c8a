import test_tabs { css, open_tab }
import ./playing { open_escape, pick, send }

with test_tabs

test "a friend who opens the link gets the same cards and dice" {
  tab = open_escape(6)
  tab.click("Challenge a friend")
  message = "{tab.copied() else ""}"
  expect message.starts_with("I freed the rover at Amber Dunes in 5 sols.")
  expect message.ends_with("/?site=dunes&seed=7")

  friend = open_tab("/?site=dunes&seed=7", browser: "phone")
  send(friend, [4, 2, 3])
  send(friend, [4, 3, 5])
  expect friend.texts(css(".steps .why"))[0] == "Claimed 6 for the left wheel."
  expect friend.address() == "/"
  friend.reload()
  expect friend.is_visible("Draft sol 3")
}

test "a link doesn't replace a mission that's under way without asking" {
  tab = open_escape(2)
  tab.visit("/?site=pass&seed=1")
  tab.click("Keep my mission")
  expect tab.is_visible("Draft sol 3")

  tab.visit("/?site=pass&seed=1")
  tab.click("Take it")
  expect tab.is_visible("Draft sol 1") and tab.is_visible("Winter Pass")
}

test "opening the link of the game in hand carries on with it" {
  tab = open_escape(2)
  tab.visit("/?site=dunes&seed=7")
  expect tab.count(css("dialog")) == 0 and tab.is_visible("Draft sol 3")
}

test "opening a link again keeps the cards picked for sol 1" {
  tab = open_tab("/?site=dunes&seed=7")
  pick(tab, [6, 0])
  tab.visit("/?site=dunes&seed=7")
  expect tab.texts(css(".instruction .title"))
    == ["Stop if a wheel grips", "Two lowest dice to the left wheel"]
}

test "another link asks before it replaces the cards picked for sol 1" {
  tab = open_escape(0)
  pick(tab, [6])
  tab.visit("/?site=pass&seed=1")
  expect tab.count(css("dialog")) == 1
  tab.click("Keep my mission")
  expect tab.texts(css(".instruction .title")) == ["Stop if a wheel grips"]
}

test "a damaged link says so, and leaves the game alone" {
  tab = open_escape(2)
  tab.visit(each("/?site=moon&seed=7", "/?site=pass&seed=-1", "/?site=pass", "/?seed=1e99"))
  expect tab.has_text(css(".toast"), "link is damaged") and tab.is_visible("Draft sol 3")
}
