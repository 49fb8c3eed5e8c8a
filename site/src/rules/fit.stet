// Which dice fit a wheel best, on top of the power that it already has.
import ./dice { Die, Roll }
import ./wheels { Wheel }

// Two dice, or the same die twice for that one alone.
pub type Choice = (Die, Die)

const all_choices: [Choice; 10] = [
  (0, 0), (1, 1), (2, 2), (3, 3), (0, 1), (0, 2), (0, 3), (1, 2), (1, 3), (2, 3),
]

// The one or two `free` dice that come first by the card's rule, with the lower face first. They
// may still miss the band.
pub fn best_dice(wheel: Wheel, power: Int, roll: Roll, free: [Die]) -> List<Die> {
  proved require wheel.depth > 0 and not free.is_empty() and 0 <= power <= 1 << 62

  claim result.size == 1 or (result.size == 2 and result[0] != result[1])
  claim every die in result { free.has(die) }
  claim is_unbeaten(choice_of(result), wheel, power, roll, free)

  choices = all_choices.filter(choice => free.has(choice.0) and free.has(choice.1))
  (a, b) = choices.min_by(choice => rank(choice, wheel, power, roll)) else panic("a die is free")
  prove is_unbeaten((a, b), wheel, power, roll, free) by {
    prove every x in free {
      every y in free { not beats((x, y), (a, b), wheel, power, roll) }
    } by {
      prove choices.has((min(x, y), max(x, y)))
      ranks_follow_the_rule((min(x, y), max(x, y)), (a, b), wheel, power, roll)
    }
  }

  if a == b { return [a] }
  if roll[a] <= roll[b] { [a, b] } else { [b, a] }
}

// The best choice has the lowest rank.
fn rank(choice: Choice, wheel: Wheel, power: Int, roll: Roll) -> (Int, Int, Int, Int) {
  (a, b) = choice
  (count, total) = if a == b { (1, Int(roll[a])) } else { (2, roll[a] + roll[b]) }
  (-lift(wheel, power + total), count, total, min(roll[a], roll[b]))
}

proof fn ranks_follow_the_rule(one: Choice, other: Choice, wheel: Wheel, power: Int, roll: Roll) {
  require wheel.depth > 0 and 0 <= power <= 1 << 62

  claim beats(one, other, wheel, power, roll)
    == (rank(one, wheel, power, roll) < rank(other, wheel, power, roll))
}

// The notches that a power is worth, even to a wheel that has only one left to climb.
pub fn lift(wheel: Wheel, power: Int) -> Int {
  claim if wheel.depth > 0 { result == merit(wheel, power) }

  match wheel.traction(power) {
    :surges => 2
    :grips => 1
    else => 0
  }
}

// The band's middle beats the rest of it, which beats any power outside.
pub spec fn merit(wheel: Wheel, power: Int) -> Int {
  if power == wheel.ideal_power() { return 2 }
  if wheel.least_power() <= power <= wheel.most_power() { 1 } else { 0 }
}

pub spec fn choice_of(dice: [Die]) -> Choice { (dice[0], dice[dice.size - 1]) }

pub spec fn total_of(choice: Choice, roll: Roll) -> Int {
  if choice.0 == choice.1 { roll[choice.0] } else { roll[choice.0] + roll[choice.1] }
}

// No one or two of the free dice would do better.
pub spec fn is_unbeaten(chosen: Choice, wheel: Wheel, power: Int, roll: Roll, free: [Die]) -> Bool {
  every a in free {
    every b in free { not beats((a, b), chosen, wheel, power, roll) }
  }
}

// The card's rule, in its own words.
pub spec fn beats(one: Choice, other: Choice, wheel: Wheel, power: Int, roll: Roll) -> Bool {
  (total, other_total) = (total_of(one, roll), total_of(other, roll))
  if merit(wheel, power + total) != merit(wheel, power + other_total) {
    return merit(wheel, power + total) > merit(wheel, power + other_total)
  }

  if (one.0 == one.1) != (other.0 == other.1) { return one.0 == one.1 }
  if total != other_total { return total < other_total }
  min(roll[one.0], roll[one.1]) < min(roll[other.0], roll[other.1])
}

// Some one or two of the free dice would bring the wheel to more than this merit.
pub spec fn can_exceed(floor: Int, wheel: Wheel, power: Int, roll: Roll, free: [Die]) -> Bool {
  any a in free {
    any b in free { merit(wheel, power + total_of((a, b), roll)) > floor }
  }
}
