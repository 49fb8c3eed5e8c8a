import test_tabs { BrowserTab, css, open_tab }
import ./playing {
  choose, copy_challenge, drafted, has_notice, held, listen_if_offered, open_escape, pack, pick,
  save_key, send, send_keys, set_out,
}

with test_tabs

test "a friend who opens the link gets the same cards and dice" {
  tab = open_escape(6)
  message = copy_challenge(tab)
  expect message.starts_with("I freed the rover at Amber Dunes in 5 sols.")
  expect message.ends_with("/?site=dunes&seed=7")

  friend = open_tab("/?site=dunes&seed=7", browser: "phone")
  send(friend, "534 546")
  expect friend.texts(css(".steps .why"))[0] == "Claimed 6 for the left wheel."
  expect friend.address() == "/"
  friend.reload()
  expect friend.is_visible("Draft sol 3")
}

test "a link doesn't replace a mission that's under way without asking" {
  tab = open_escape(2)
  tab.visit("/?site=pass&seed=1")
  tab.click("Keep my mission")
  expect tab.is_visible("Draft sol 3")

  tab.visit("/?site=pass&seed=1")
  tab.click("Take it")
  expect tab.is_visible("Draft sol 1") and tab.is_visible("Winter Pass")
}

test "opening the link of the game in hand carries on with it" {
  tab = open_escape(2)
  tab.visit("/?site=dunes&seed=7")
  expect tab.count(css("dialog")) == 0 and tab.is_visible("Draft sol 3")
}

test "opening a link again keeps the cards picked for sol 1" {
  tab = open_tab("/?site=dunes&seed=7")
  pick(tab, "71")
  tab.visit("/?site=dunes&seed=7")
  expect drafted(tab) == ["Stop if a wheel grips", "Two lowest dice to the left wheel"]
}

test "another link asks before it replaces the cards picked for sol 1" {
  tab = open_escape(0)
  pick(tab, "7")
  tab.visit("/?site=pass&seed=1")
  expect tab.count(css("dialog")) == 1
  tab.click("Keep my mission")
  expect drafted(tab) == ["Stop if a wheel grips"]
}

test "a damaged link says so, and leaves the game alone" {
  tab = open_escape(2)
  tab.visit(each("/?site=moon&seed=7", "/?site=pass&seed=-1", "/?site=pass", "/?seed=1e99"))
  expect tab.has_text(css(".toast"), "link is damaged") and tab.is_visible("Draft sol 3")
}

const damaged_notice: List<Text> = ["That challenge link is damaged, so it couldn't be opened. ×"]

test "a damaged link says that it couldn't be opened, and not that it gave a game" {
  tab = open_tab("/?site=dunes&seed=20")
  send_keys(tab, "365 142")
  tab.visit("/?site=moon&seed=7")
  expect tab.texts(css(".toast")) == damaged_notice and tab.is_visible("Draft sol 3")

  tab.visit("/?expedition=7")
  tab.click("Take it")
  set_out(tab, "LC")
  tab.visit("/?expedition=x")
  expect tab.texts(css(".toast")) == damaged_notice and held(tab) == "1 0 1"

  empty = open_tab("/?expedition=x", browser: "phone")
  expect empty.texts(css(".toast")) == damaged_notice
  expect empty.is_visible("Draft sol 1") and site_shown(empty) == "Amber Dunes"
}

// Each part of a link, left out, sound or damaged.
fn part(name: Str, sound: Str) -> List<Text> { ["", "&{name}={sound}", "&{name}=x"] }

type Situation = empty_browser | on_a_mission | on_an_expedition | with_one_waiting

test "whatever is wrong with a link, and whatever is in hand, it says the same and changes nothing" {
  set_time_limit(120s)
  situation = Situation.all[each(0..Situation.all.size)]
  tab = open_tab("/")
  if situation is :on_an_expedition | :with_one_waiting {
    tab.visit("/?expedition=3")
    pack(tab, "L")
  }

  if situation is :on_a_mission | :with_one_waiting {
    tab.visit("/?site=dunes&seed=20")
    pick(tab, "1")
  }

  var queries: List<Text> = ["&expedition", "&site=%E0%A4&seed=7", "&site=pass&seed=7.5"]
  for site in part("site", "pass") {
    for seed in part("seed", "7") {
      for expedition in part("expedition", "7") { queries.push(site + seed + expedition) }
    }
  }

  save = tab.stored(:local, save_key)
  for query in queries {
    if query is "" | "&site=pass&seed=7" | "&expedition=7" { continue }
    tab.visit("/?from=friend{query}")
    expect tab.texts(css(".toast")) == damaged_notice and tab.count(css("dialog")) == 0
    expect tab.stored(:local, save_key) == save
  }
}

fn copied_address(tab: BrowserTab) -> Text {
  message = copy_challenge(tab)
  query = message.cut_text("/?").1 else panic("the message has no link")
  "/?{query}"
}

fn site_shown(tab: BrowserTab) -> Text { tab.texts(css("figcaption .eyebrow"))[0] }

// Sends the first three cards until the mission ends, and returns every hand and report.
fn play_out(tab: BrowserTab) -> List<Text> {
  var shown = List<Text>()
  while tab.count(css(".playing-card")) > 0 {
    shown.append(tab.texts(css(".playing-card, .reports")))
    send_keys(tab, "123")
  }

  listen_if_offered(tab)
  shown + tab.texts(css(".reports"))
}

test "a loss at Old Lakebed has its own link, and is played again there on other dice" {
  link = "/?site=lakebed&seed=298"
  tab = open_tab(link)
  send_keys(tab, "215 534 732 725 213 357 365")
  expect tab.is_visible("The rover fell silent on sol 6") and copied_address(tab) == link

  tab.click("Play again")
  expect site_shown(tab) == "Old Lakebed" and not has_notice(tab)
  _ = play_out(tab)
  next_link = copied_address(tab)
  expect next_link.starts_with("/?site=lakebed&seed=") and next_link != link
}

test "at every site a new mission has fresh dice, and its link gives a friend the same game" {
  set_time_limit(120s)
  site = Site.all[each(0..Site.all.size)]
  tab = open_tab("/?site=dunes&seed=7")
  choose(tab, site.title)
  shown = play_out(tab)
  link = copied_address(tab)
  expect site_shown(tab) == site.title and not link.ends_with("&seed=7")

  friend = open_tab(link, browser: "phone")
  expect site_shown(friend) == site.title and play_out(friend) == shown

  tab.click("Play again")
  expect site_shown(tab) == site.title and play_out(tab) != shown
}

test "an expedition's link with a bad seed, or with a site or a seed beside it, is damaged" {
  tab = open_escape(2)
  query =
    each("1000000", "-1", "", "seven", "7&site=dunes&seed=7", "7&site=dunes", "7&seed=7", "7&site=")
  tab.visit("/?expedition={query}")
  expect tab.has_text(css(".toast"), "link is damaged") and tab.is_visible("Draft sol 3")
}

test "an expedition's link asks before it replaces a mission on the same seed" {
  tab = open_escape(2)
  tab.visit("/?expedition=7")
  tab.click("Keep my mission")
  expect tab.is_visible("Draft sol 3")
  tab.visit("/?expedition=7")
  tab.click("Take it")
  expect tab.is_visible("Pack for Amber Dunes") and tab.address() == "/"
}

test "from its first packed tool, an expedition's own link carries on and another's asks" {
  tab = open_tab("/?expedition=3")
  tab.visit("/?expedition=7")
  pack(tab, "R")
  tab.visit("/?expedition=7")
  expect tab.count(css("dialog")) == 0 and held(tab) == "0 1 0"
  tab.visit("/?expedition=8")
  expect tab.is_visible("That abandons the expedition that you're on.")
  tab.click("Keep my mission")
  tab.click("New mission")
  expect held(tab) == "0 1 0"
    and tab.is_visible("A new expedition abandons the one that you've begun.")
}
