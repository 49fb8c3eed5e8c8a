import ./cards { Card }
import ./dice { numbered_roll, roll_count }
import ./program { Step, run }
import ./wheels { Depth, Soil, Wheels, bedrock }

// The faces that a left fit claims after these cards, or why it's skipped.
fn fitted(soil: Soil, depth: Depth, roll: Roll, before: [Card] = []) -> Text {
  wheel = Wheel { soil, depth }
  steps = run(before + [Card.best_fit(:left)], roll, Wheels { left: wheel, right: wheel })
  match steps[before.size] {
    :claimed(dice, :wheel(:left)) => dice.map(die => "{roll[die]}").join("+")
    :skipped(reason) => reason.name
    else => panic("a left fit did something else")
  }
}

const low_left = Card.send(:lowest, :left)

// At depth 2, sand grips from 3 to 7.
test "the middle beats the rest of the band, even with one notch to go" {
  expect fitted(:sand, 2, [4, 6, 1, 6]) == "1+4"
  expect fitted(:sand, 1, [3, 6, 1, 6]) == "1+3"
  expect fitted(:sand, 1, [3, 6, 1, 6], before: [:send(:highest_odd, :left)]) == "1"
}

test "ties go to fewer dice, then the lower total, then the lowest die" {
  expect fitted(:sand, 2, [1, 4, 5, 3]) == "5"
  expect fitted(:sand, 2, [1, 2, 6, 6]) == "6"
  expect fitted(:sand, 2, [6, 4, 3, 6]) == "3"
  expect fitted(:sand, 2, [2, 3, 4, 1]) == "1+4"
}

test "a fit counts the power that its wheel has" {
  expect fitted(:sand, 2, [5, 2, 3, 6], before: [low_left]) == "3"
}

test "each reason for a skip" {
  expect fitted(:sand, 0, [1, 2, 3, 4]) == "wheel_clear"
  expect fitted(:clay, 8, [1, 2, 3, 4]) == "band_missed"
  expect fitted(:sand, 2, [3, 3, 4, 6], before: [low_left]) == "none_better"
  expect fitted(:sand, 2, [5, 1, 1, 1], before: [:send(:highest, :left)]) == "none_better"
  expect fitted(:sand, 0, [1, 2, 3, 4], before: List.filled(2, Card.send(:two_lowest, :right)))
    == "no_dice_left"
}

// This works from the rule in README.md, on faces alone. It lists the choices in the order that
// breaks ties, and takes the first that reaches the middle, or else the first in the band.
fn plain_fit(wheel: Wheel, power: Int, faces: [Int]) -> Text {
  if wheel.depth == 0 { return "wheel_clear" }
  var choices = faces.sorted().map(face => (face, "{face}"))
  for total in 2..=12 {
    for low in 1..=total / 2 {
      high = total - low
      if faces.has(low) and faces.count(it => it == high) >= (if low == high { 2 } else { 1 }) {
        choices.push((total, "{low}+{high}"))
      }
    }
  }

  landing = choices.filter(it => wheel.least_power() <= power + it.0 <= wheel.most_power())
  first = landing.first() else return "band_missed"
  if landing.first_where(it => power + it.0 == wheel.ideal_power()) is some(middle) {
    return middle.1
  }

  if power < wheel.least_power() { first.1 } else { "none_better" }
}

test "a fit agrees with a plain list of the choices, for every wheel and roll" {
  set_time_limit(120s)
  wheel = Wheel { soil: Soil.all[each(0..Soil.all.size)], depth: each(0..=bedrock) }
  for number in 0..roll_count {
    roll = numbered_roll(number)
    faces = roll.map(face => Int(face)).sorted()
    expect fitted(wheel.soil, wheel.depth, roll) == plain_fit(wheel, 0, faces)
    expect fitted(wheel.soil, wheel.depth, roll, before: [low_left])
      == plain_fit(wheel, faces[0], faces[1..])
    expect fitted(wheel.soil, wheel.depth, roll, before: [:send(:highest, :left)])
      == plain_fit(wheel, faces[3], faces[..3])
  }
}
