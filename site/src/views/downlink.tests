import random
import test_tabs { BrowserTab, css, role }
import ../playing { drafted, open_escape, open_game, pick, send }
import ../rules/game { Game }
import ../rules/playthroughs { play_sols }
import ../rules/rover { Report }
import ../rules/sites { Site }
import ../rules/wheels { Side }
import ./report_text

with test_tabs

test "orders wait in flight, with no dice to see, until the next ones go" {
  tab = open_escape(0)
  send(tab, "534")
  expect tab.is_visible("Sol 1: sent, no report yet") and tab.is_visible("Nothing heard yet")
  expect tab.texts(css(".in-flight .title")) == [
    "Highest safe die to the deeper wheel",
    "Highest odd die to the right wheel",
    "Two lowest dice to the right wheel",
  ]
  expect tab.count(css(".rolled")) == 0

  send(tab, "546")
  expect tab.is_visible("Sol 2: sent, no report yet") and tab.count(css(".rolled")) == 4
}

test "a report shows who claimed each die, why the rest were skipped, and what came of it" {
  tab = open_escape(4)
  for index, face in [3, 6, 3, 4] {
    expect tab.attribute(css(".roll li:nth-child({index + 1}) .die"), "aria-label") == "{face}"
    expect tab.count(css(".roll li:nth-child({index + 1}) circle")) == face
  }

  expect tab.texts(css(".owner")) == ["#1 left", "#2 right", "#1 left", "#2 right"]
  expect tab.texts(css(".steps .why")) == [
    "Claimed 3 and 3 for the left wheel.",
    "Claimed 4 and 6 for the right wheel.",
    "Skipped: every die had been claimed.",
  ]
  expect tab.texts(css(".steps .skipped strong")) == ["Lowest die to the battery"]
  expect tab.texts(css(".results dd")) == [
    "Climbed, 3 → 1",
    "Power 6 was ideal for 4–8.",
    "Dug in, 2 → 3",
    "Power 10 was over the limit of 7.",
    "15 → 9",
    "Spent 6.",
  ]
  expect tab.count(css(".spray")) == 1
}

test "an old report can be read again, and a new one comes to the front" {
  tab = open_escape(5)
  tab.click(role(:tab, "Sol 2"))
  expect tab.texts(css(".owner")) == ["#1 left", "#2 right", "#2 right", "#3 battery"]
  send(tab, "123")
  expect tab.texts(css(".owner")) == ["#2 battery", "unused", "#1 right", "unused"]
  expect tab.is_visible("Sol 6: sent, but never run")
}

// Expects the report on show to give each die to its instruction, and to explain each instruction.
fn check_report(tab: BrowserTab, report: Report) {
  var owners: List<Text> = ["unused", "unused", "unused", "unused"]
  for position, step in report.steps {
    :claimed(dice, outlet) = step else continue
    place = if outlet is :wheel(side) { side.name } else { "battery" }
    for die in dice { owners[die] = "#{position + 1} {place}" }
  }

  expect tab.texts(css(".owner")) == owners
  for die, face in report.roll {
    expect tab.attribute(css(".roll li:nth-child({die + 1}) .die"), "aria-label") == "{face}"
  }

  expect tab.texts(css(".steps strong")) == report.cards.map(card_text.title)
  expect tab.texts(css(".steps .why"))
    == List.filled_by(3, at => report_text.explain_step(report, at))
  expect tab.count(css(".steps .skipped")) == report.steps.count(step => step is :skipped(_))
}

test "through a whole game, each report comes a turn late and accounts for every die" {
  set_time_limit(120s)
  site = Site.all[each(0..5)]
  seed = 100 + Int(site)
  tab = open_game(site.name, seed)
  var game = Game(site, seed), rng = random.new(seed)
  while game.phase() == :drafting {
    expect tab.count(css(".sols [role=tab]")) == max(game.sent.size - 1, 0)
    keys = rng.sample(["1", "2", "3", "4", "5", "6", "7"], 3).join("")
    pick(tab, keys)
    orders = drafted(tab)
    tab.click("Send orders")
    expect tab.texts(css(".in-flight .title")) == orders

    play_sols(edit game, keys)
    report = game.mission().reports.last() else continue
    check_report(tab, report)

    // The picture is of the last report, and of nothing later.
    depths = Side.all.map(side => report.after.wheels.on(side).depth)
    expect tab.texts(css(".marker .depth"))
      == depths.map(depth => if depth == 0 { "Clear" } else { "Depth {depth}" })
    expect tab.texts(css(".battery strong")) == ["{report.after.charge} of {report.after.capacity}"]
  }

  if game.phase() == :listening { tab.click("Listen for the report") }
  game.listen()
  for index, report in game.mission().reports {
    tab.click(role(:tab, "Sol {index + 1}"))
    check_report(tab, report)
  }

  expect tab.has_text(
    css(".ending h2"),
    if game.mission().fate() == :free { "Free on" } else { "fell silent" },
  )
}
