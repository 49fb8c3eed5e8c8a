import test_tabs { BrowserTab, css, open_tab, role, wait }
import ../playing { open_escape, open_game, pick, send, send_keys }
import ../rules/forecast
import ../rules/mission { Orders }
import ../rules/samples { in_gravel }

with test_tabs

fn effects(tab: BrowserTab, side: Str) -> List<Text> { tab.texts(css("#odds-{side} .effects li")) }

fn bar(tab: BrowserTab, power: Int, effect: Str) -> Text? {
  tab.attribute(css("#odds-right .column:nth-of-type({power + 1}) .effect-{effect}"), "height")
}

// Of the 1,296 rolls, the highest odd die is a 5 in 671, a 3 in 369 and a 1 in 175, and 81 have
// none. The right wheel starts at depth 4 in sand, where it grips from 5 to 9.
test "the forecast follows the draft, card by card" {
  tab = open_escape(0)
  expect effects(tab, "right") == ["100% stays put", "0% climbs", "0% digs in"]
  pick(tab, "3")
  expect effects(tab, "right") == ["48% stays put", "52% climbs", "0% digs in"]
  expect effects(tab, "left") == ["100% stays put", "0% climbs", "0% digs in"]
  expect tab.texts(css(".totals dd")) == ["0%", "0%", "19–20"]
  expect [bar(tab, 5, "climbs"), bar(tab, 5, "stays"), bar(tab, 3, "stays"), bar(tab, 0, "stays")]
    == ["52", "0", "28.6", "6.3"]
  expect tab.attribute(css("#odds-right .column:nth-of-type(2)"), "data-tip") == "Power 1: 14%"

  // The stop is set off by a 5, and the last card acts only if it isn't.
  pick(tab, "71")
  expect tab.texts(css(".acts b")) == ["94%", "52%", "48%"]
}

test "a band is drawn under the columns at which its wheel grips" {
  tab = open_escape(0)
  column_5 = tab.attribute(css("#odds-right .column:nth-of-type(6) .track"), "x")
  expect tab.attribute(css("#odds-right .grip"), "x") == column_5
  expect tab.attribute(css("#odds-right .grip"), "width") == "74"
  middle_of_7 = tab.attribute(css("#odds-right .column:nth-of-type(8) .power"), "x") else "?"
  expect tab.attribute(css("#odds-right .ideal"), "d")?.starts_with("M{middle_of_7} ") == true
  expect tab.attribute(css("#odds-left svg"), "aria-label") == "At depth 5 (100%) it needs 6–10."
}

test "the forecast allows for orders in flight, without knowing how they went" {
  // Sol 1's roll has no 5, so the right wheel hasn't moved, but Earth can't know that yet.
  tab = open_escape(0)
  send(tab, "367")
  expect tab.texts(css("#odds-right .band text")) == ["Depth 3", "52%", "Depth 4", "48%"]
  expect tab.texts(css("#odds-left .band text")) == ["Depth 5"]
  expect tab.count(css(".ghost-wheel.tone-right")) == 2
  expect tab.count(css(`.ghost-wheel.tone-right:is([cy="195"], [cy="205"])`)) == 2
}

test "the chances of each ending count both the sol in flight and the draft" {
  tab = open_escape(4)
  pick(tab, "457")
  expect tab.texts(css(".totals dd")) == ["49%", "16%", "0–10"]
}

test "the forecast says when the rover may be free already" {
  // The left wheel is clear, and the right needs a 3 or a 5, which 1,040 of the rolls have.
  tab = open_escape(5)
  expect tab.texts(css(".footnote")) == [
    "Sol 5 may already have freed the rover (80%). Only “Free” and “Dead by then” count that. Every other figure supposes that it hasn't.",
  ]
  expect tab.texts(css("#odds-right .band text")) == ["Depth 1"]
  expect tab.texts(css(".totals dd"))[..2] == ["80%", "0%"]
}

test "the forecast says when the battery may be dead already" {
  // There's 6 charge left. The orders in flight spend it all if there's a pair, as 936 rolls have.
  tab = open_game("dunes", 34, sent: "215 754 352 243")
  expect tab.has_text(css(".footnote"), "Sol 4 may already have drained the battery (72%).")
}

test "the forecast says when either ending may have come already" {
  tab = open_tab("/?site=dunes&seed=13")
  send_keys(tab, "143 265 652 164 254 624")
  expect tab.texts(css(".footnote"))[0]
    .starts_with("Sol 6 may already have freed the rover (16%) or drained the battery (6%).")
}

test "a power that has two possible effects is drawn as a stack" {
  // The two lowest dice most often add up to 4, which grips at depth 3 but not at depth 4.
  tab = open_escape(0)
  send(tab, "367")
  pick(tab, "4")
  expect effects(tab, "right") == ["42% stays put", "55% climbs", "3% digs in"]
  expect (bar(tab, 4, "stays"), bar(tab, 4, "climbs")) == ("25.1", "26.9")
  expect tab.attribute(css("#odds-right .column:nth-of-type(5) .effect-stays"), "y") == "28.9"
  expect tab.attribute(css("#odds-right .column:nth-of-type(5) .effect-climbs"), "y") == "2"
}

test "the last column holds every power from 14 up" {
  // These cards give 14 in 16 rolls and 15 in 5. The tallest column, at 7, has 164.
  tab = open_escape(0)
  pick(tab, "12")
  expect tab.attribute(css("#odds-left .column:nth-of-type(15) .effect-sinks"), "height") == "6.7"
}

test "each wheel's band is for its own soil" {
  tab = open_game("pass", 7)
  expect tab.attribute(css("#odds-left svg"), "aria-label") == "At depth 4 (100%) it needs 7–9."
  expect tab.attribute(css("#odds-right svg"), "aria-label") == "At depth 5 (100%) it needs 6–8."
}

test "charge left and the chances to act are said to suppose that the rover is still stuck" {
  sent = "756 632 175 723 412 176 437 217"
  tab = open_game("lakebed", 48, sent: sent)
  pick(tab, "756")
  expect tab.texts(css(".totals dd")) == ["0%", "97%", "2–4"]
  expect tab.texts(css(".acts b"))[0] == "72%"
  expect tab.texts(css(".footnote")) == [
    "Sol 8 may already have drained the battery (97%). Only “Free” and “Dead by then” count that. Every other figure supposes that it hasn't.",
  ]
}

// These keep a rover near enough to both endings to reach either.
type Shallow = Int where 0 <= it <= 2
type Low = Int where 1 <= it <= 8

test "the footnote owns up to every figure that leaves out some of the rolls" (
  left: Shallow,
  right: Shallow,
  charge: Low,
  sent: Orders,
  draft: Orders,
) {
  var mission = Mission(in_gravel(left, right, charge: charge))
  mission.send(sent, [1, 1, 1, 1])
  outlook = forecast.outlook(mission)
  odds = outlook.forecast(draft)
  is_whole = [odds.chance_to_act(0), odds.wheel_chance(:left, (_, _) => true)].all(
    chance => chance.out_of == 1296 * 1296
  )

  expect odds.chance_of(:free).out_of == 1296 * 1296
  expect footnote(mission, outlook).contains("Every other figure supposes") == not is_whole
}

test "the chance of each power can be read with the keyboard" {
  tab = open_escape(0)
  pick(tab, "3")
  tab.focus(css("#odds-right .column:nth-of-type(1)"))
  tab.press("right")
  wait(1s)
  expect tab.texts(role(:tooltip)) == ["Power 1: 14%"]
}
