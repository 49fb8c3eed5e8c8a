import test_tabs { BrowserTab, css, open_tab }
import ./playing {
  choose, copy_challenge, drafted, has_notice, held, listen_if_offered, open_escape, open_save,
  pack, pick, records, save_before_expeditions, save_key, send, send_keys, set_out,
}
import ./rules/playthroughs { escape_keys, sols_after }

with test_tabs

test "a friend who opens the link gets the same cards and dice" {
  tab = open_escape(6)
  message = copy_challenge(tab)
  expect message.starts_with("I freed the rover at Amber Dunes in 5 sols.")
  expect message.ends_with("/?site=dunes&seed=7")

  friend = open_tab("/?site=dunes&seed=7", browser: "phone")
  send(friend, "534 546")
  expect friend.texts(css(".steps .why"))[0] == "Claimed 6 for the left wheel."
  expect friend.address() == "/"
  friend.reload()
  expect friend.is_visible("Draft sol 3")
}

test "opening the link of the game in hand carries on with it" {
  tab = open_escape(2)
  tab.visit("/?site=dunes&seed=7")
  expect tab.count(css("dialog")) == 0 and tab.is_visible("Draft sol 3")
}

test "opening a link again keeps the cards picked for sol 1" {
  tab = open_tab("/?site=dunes&seed=7")
  pick(tab, "71")
  tab.visit("/?site=dunes&seed=7")
  expect drafted(tab) == ["Stop if a wheel grips", "Two lowest dice to the left wheel"]
}

fn copied_address(tab: BrowserTab) -> Text {
  message = copy_challenge(tab)
  query = message.cut_text("/?").1 else panic("the message has no link")
  "/?{query}"
}

fn site_shown(tab: BrowserTab) -> Text { tab.texts(css("figcaption .eyebrow"))[0] }

// Sends the first three cards until the mission ends, and returns every hand and report.
fn play_out(tab: BrowserTab) -> List<Text> {
  var shown = List<Text>()
  while tab.count(css(".playing-card")) > 0 {
    shown.append(tab.texts(css(".playing-card, .reports")))
    send_keys(tab, "123")
  }

  listen_if_offered(tab)
  shown + tab.texts(css(".reports"))
}

test "a loss at Old Lakebed has its own link, and is played again there on other dice" {
  link = "/?site=lakebed&seed=298"
  tab = open_tab(link)
  send_keys(tab, "215 534 732 725 213 357 365")
  expect tab.is_visible("The rover fell silent on sol 6") and copied_address(tab) == link

  tab.click("Play again")
  expect site_shown(tab) == "Old Lakebed" and not has_notice(tab)
  _ = play_out(tab)
  next_link = copied_address(tab)
  expect next_link.starts_with("/?site=lakebed&seed=") and next_link != link
}

test "at every site a new mission has fresh dice, and its link gives a friend the same game" {
  set_time_limit(120s)
  site = Site.all[each(0..Site.all.size)]
  tab = open_tab("/?site=dunes&seed=7")
  choose(tab, site.title)
  shown = play_out(tab)
  link = copied_address(tab)
  expect site_shown(tab) == site.title and not link.ends_with("&seed=7")

  friend = open_tab(link, browser: "phone")
  expect site_shown(friend) == site.title and play_out(friend) == shown

  tab.click("Play again")
  expect site_shown(tab) == site.title and play_out(tab) != shown
}

const damaged_notice: List<Text> = ["That challenge link is damaged, so it couldn't be opened. ×"]

test "a link with a bad or missing part, or with parts of both kinds, is damaged" {
  tab = open_escape(2)
  tab.visit(
    each(
      "/?site=moon&seed=7",
      "/?site=pass&seed=-1",
      "/?site=pass",
      "/?seed=1e99",
      "/?expedition=1000000",
      "/?expedition=-1",
      "/?expedition=",
      "/?expedition=seven",
      "/?expedition=7&site=dunes&seed=7",
      "/?expedition=7&site=dunes",
      "/?expedition=7&seed=7",
      "/?expedition=7&site=",
    )
  )

  expect tab.texts(css(".toast")) == damaged_notice and tab.is_visible("Draft sol 3")
}

test "a damaged link says that it couldn't be opened, and not that it gave a game" {
  tab = open_tab("/?site=dunes&seed=20")
  send_keys(tab, "365 142")
  tab.visit("/?site=moon&seed=7")
  expect tab.texts(css(".toast")) == damaged_notice and tab.is_visible("Draft sol 3")

  tab.visit("/?expedition=7")
  tab.click("Take it")
  set_out(tab, "LC")
  tab.visit("/?expedition=x")
  expect tab.texts(css(".toast")) == damaged_notice and held(tab) == "1 0 1"

  empty = open_tab("/?expedition=x", browser: "phone")
  expect empty.texts(css(".toast")) == damaged_notice
  expect empty.is_visible("Draft sol 1") and site_shown(empty) == "Amber Dunes"
}

test "a damaged link leaves an older page's save to be played on" {
  tab = open_save(save_before_expeditions)
  for damaged in ["/?expedition=1000000", "/?expedition=7&site=dunes&seed=7"] {
    tab.visit(damaged)
    expect tab.texts(css(".toast")) == damaged_notice and tab.is_visible("Draft sol 3")
  }

  send_keys(tab, sols_after(escape_keys, 2))
  expect records(tab) == ["Amber Dunes, Best: 5 sols"]
}

// Each part of a link, left out, sound or damaged.
fn part(name: Str, sound: Str) -> List<Text> { ["", "&{name}={sound}", "&{name}=x"] }

type Situation = empty_browser | on_a_mission | on_an_expedition | with_one_waiting

test "whatever is wrong with a link, and whatever is in hand, it says the same and changes nothing" {
  set_time_limit(120s)
  situation = Situation.all[each(0..Situation.all.size)]
  tab = open_tab("/")
  if situation is :on_an_expedition | :with_one_waiting {
    tab.visit("/?expedition=3")
    pack(tab, "L")
  }

  if situation is :on_a_mission | :with_one_waiting {
    tab.visit("/?site=dunes&seed=20")
    pick(tab, "1")
  }

  var queries: List<Text> = ["&expedition", "&site=%E0%A4&seed=7", "&site=pass&seed=7.5"]
  for site in part("site", "pass") {
    for seed in part("seed", "7") {
      for expedition in part("expedition", "7") { queries.push(site + seed + expedition) }
    }
  }

  save = tab.stored(:local, save_key)
  for query in queries {
    if query is "" | "&site=pass&seed=7" | "&expedition=7" { continue }
    tab.visit("/?from=friend{query}")
    expect tab.texts(css(".toast")) == damaged_notice and tab.count(css("dialog")) == 0
    expect tab.stored(:local, save_key) == save
  }
}
