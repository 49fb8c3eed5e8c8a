import ../rules/dice { Roll }
import ../rules/mission { Orders }
import ../rules/rover { Rover, work_sol }
import ../rules/samples { high_left, in_gravel, low_battery }

fn last_step(cards: [Card], roll: Roll) -> Text {
  explain_step(work_sol(in_gravel(1, 3), cards, roll), cards.size - 1)
}

test "each reason for a skip names the dice that the instruction saw" {
  expect last_step([high_left, :send(:highest_odd, :left)], [2, 5, 4, 2])
    == "Skipped: no odd die remained, only 2, 4 and 2."
  expect last_step([high_left, :send(:highest_even, :left)], [6, 5, 1, 3])
    == "Skipped: no even die remained, only 5, 1 and 3."
  expect last_step([high_left, :send(:pair, :right)], [6, 6, 1, 3])
    == "Skipped: no pair remained, only 6, 1 and 3."
  expect last_step([high_left, :stop_if(:two_match)], [6, 6, 1, 3])
    == "Skipped: no pair remained, only 6, 1 and 3."
  expect last_step([high_left, :stop_if(:six_remains)], [6, 2, 1, 3])
    == "Skipped: no 6 remained, only 2, 1 and 3."
  expect last_step([high_left, :stop_if(:wheel_grips)], [6, 2, 1, 3])
    == "Skipped: neither wheel had grip."
  expect last_step([high_left, :send(:highest_safe, :left)], [4, 2, 2, 3])
    == "Skipped: any die that remained (2, 2 and 3) would have spun the wheel."
}

test "running short of dice is a reason too" {
  two = Card.send(:two_lowest, :right)
  expect last_step([two, high_left, two], [1, 2, 3, 4])
    == "Skipped: it needs two dice, and only the 3 remained."
  expect last_step([two, two, high_left], [1, 2, 3, 4]) == "Skipped: every die had been claimed."
  expect last_step([two, two, :stop_if(:two_match)], [1, 2, 3, 4])
    == "Skipped: no dice remained to check."
}

test "a stop says what set it off, and what follows it names the stop" {
  expect last_step([high_left, :stop_if(:two_match)], [6, 6, 3, 3])
    == "Stopped: 3 and 3 matched. Resting gave 3 charge."
  expect last_step([:stop_if(:six_remains)], [6, 1, 3, 3])
    == "Stopped: a 6 remained. Resting gave 3 charge."
  expect last_step([high_left, :stop_if(:wheel_grips), low_battery], [4, 1, 3, 3])
    == "Skipped: instruction 2 had stopped the rover."
}

test "a best fit names its dice, or says why it took none" {
  // The left wheel grips from 3 to 5, and the right from 5 to 7.
  (left, right) = (Card.best_fit(:left), Card.best_fit(:right))
  expect last_step([right], [4, 1, 1, 2]) == "Claimed 2 and 4 for the right wheel."
  expect last_step([left], [6, 1, 6, 6])
    == "Skipped: no choice landed in the band (3–5), with only 6, 1, 6 and 6 left."
  expect last_step([high_left, left], [6, 1, 2, 3])
    == "Skipped: no choice landed in the band (3–5) on top of the 6 that the wheel had, with only 1, 2 and 3 left."
  expect last_step([high_left, left], [3, 2, 2, 2])
    == "Skipped: no choice bettered the 3 that the wheel had, with only 2, 2 and 2 left."
  expect explain_step(work_sol(in_gravel(0, 3), [left], [1, 2, 3, 4]), 0)
    == "Skipped: the left wheel was already clear."
}

test "the deeper wheel is named" {
  expect last_step([:send(:two_lowest, :deeper)], [4, 1, 3, 6])
    == "Claimed 1 and 3 for the right wheel."
}

fn left_wheel(start: Rover, cards: [Card], roll: Roll) -> Text {
  report = work_sol(start, cards, roll)
  "{wheel_headline(report, :left)}. {wheel_detail(report, :left)}"
}

test "a wheel's result is set against the band that it had that morning" {
  expect left_wheel(in_gravel(3, 1), [], [1, 1, 1, 1])
    == "Stayed at 3. No power, and it needed 5–7."
  expect left_wheel(in_gravel(3, 1), [high_left], [4, 1, 1, 1])
    == "Stayed at 3. Power 4 was too little for 5–7."
  expect left_wheel(in_gravel(3, 1), [high_left], [6, 1, 1, 1])
    == "Climbed, 3 → 1. Power 6 was ideal for 5–7."
  expect left_wheel(in_gravel(1, 1), [high_left], [5, 1, 1, 1])
    == "Climbed clear. Power 5 was within 3–5."
  expect left_wheel(in_gravel(0, 1), [high_left], [4, 1, 1, 1])
    == "Stayed clear. Power 4, and it could take 4."
  expect left_wheel(in_gravel(0, 1), [high_left], [5, 1, 1, 1])
    == "Dug in, 0 → 1. Power 5 was over the limit of 4."
  expect left_wheel(in_gravel(8, 1), [high_left, high_left, high_left], [5, 5, 5, 1])
    == "Spun on bedrock. Power 15 was over the limit of 12."
}

test "charge that doesn't fit is accounted for" {
  expect battery_detail(work_sol(in_gravel(1, 1), [low_battery], [5, 5, 6, 6]))
    == "Spent 2 and gained 5. It had no room for 5."
  expect battery_detail(work_sol(in_gravel(1, 1), [:spare_cell], [5, 5, 6, 6]))
    == "Spent 2 and gained 6. It had no room for 4."
}

test "every instruction of every report can be explained" (
  start: Rover,
  cards: List<Card>,
  roll: Roll,
) {
  report = work_sol(start, cards, roll)
  for position, step in report.steps {
    expect explain_step(report, position).starts_with("Skipped: ") == (step is :skipped(_))
  }
}

fn numbers_in(text: Str) -> List<Int> {
  text.bytes.filter(byte => byte.is_digit()).map(byte => Int(byte) - 48)
}

// This keeps its own list of the faces that remain, and reads each sentence against that.
test "each explanation is true of the dice that its instruction saw" (
  start: Rover,
  cards: Orders,
  roll: Roll,
) {
  report = work_sol(start, cards, roll)
  var remaining: List<Int> = [0, 1, 2, 3], stopper: Int? = none
  for position, card in cards {
    text = explain_step(report, position)
    left = remaining.map(die => Int(roll[die]))
    has_pair = Set.of(left).size < left.size
    if stopper is some(number) {
      expect text == "Skipped: instruction {number} had stopped the rover."
    } else if card == :spare_cell {
      expect text == "Added 6 charge, and kept the capacity from fading."
    } else if report.steps[position] is :claimed(dice, outlet) {
      expect text.starts_with("Claimed ") and numbers_in(text) == dice.map(die => Int(roll[die]))
      expect text.contains(match outlet {
        :wheel(:left) => "left"
        :wheel(:right) => "right"
        :battery => "battery"
      })

      remaining.retain(die => not dice.has(die))
    } else if text.starts_with("Stopped: ") {
      stopper = position + 1
      match card {
        :stop_if(:two_match) => {
          face = numbers_in(text)[0]
          expect text.contains("{face} and {face} matched") and left.count(it => it == face) >= 2
        }
        :stop_if(:six_remains) => expect text.contains("a 6 remained") and left.has(6)
        else => expect text.contains("a wheel had grip") and card == :stop_if(:wheel_grips)
      }
    } else if card == :stop_if(:wheel_grips) {
      expect text == "Skipped: neither wheel had grip."
    } else if left.is_empty() {
      expect text
        == if card is :send(_, _) | :best_fit(_) {
          "Skipped: every die had been claimed."
        } else {
          "Skipped: no dice remained to check."
        }
    } else if card is :best_fit(side) {
      if start.wheels.on(side).depth == 0 {
        expect text == "Skipped: the {side.name} wheel was already clear."
      } else {
        expect text.starts_with("Skipped: no choice ")
        expect numbers_in(text.cut_text("with only").1 else "") == left
      }
    } else {
      expect numbers_in(text.replace("no 6", "")) == left
      expect match card {
        :stop_if(:six_remains) => text.contains("no 6") and not left.has(6)
        :stop_if(:two_match) | :send(:pair, _) => text.contains("no pair") and not has_pair
        :send(:highest_odd, _) => text.contains("no odd") and left.all(face => face % 2 == 0)
        :send(:highest_even, _) => text.contains("no even") and left.all(face => face % 2 == 1)
        :send(:two_lowest, _) => text.contains("needs two") and left.size == 1
        :send(:highest_safe, :left | :right | :deeper) => text.contains("would have spun")
        else => false
      }
    }
  }
}
