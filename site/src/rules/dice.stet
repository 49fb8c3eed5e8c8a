// The four dice that the rover rolls each sol.

pub const dice_count = 4

pub type Face = Int where 1 <= it <= 6

// A die is known by its place in the roll.
pub type Die = Int where 0 <= it < dice_count
pub type Roll = [Face; dice_count]

pub const all_dice: List<Die> = [0, 1, 2, 3]

pub fn pips(roll: Roll, dice: [Die]) -> Int { dice.sum(die => Int(roll[die])) }

// There are 6 × 6 × 6 × 6 ways for the dice to fall.
pub const roll_count = 1296

// A throw is a roll with its faces in rising order. `ways` has how many of all the rolls give each.
pub type Throws { pub readonly ways: Map<Roll, Int> }
  claim every roll in all_rolls() { @ways.has(in_order(roll)) }
  claim every throw, ways in @ways { ways == all_rolls().count(roll => in_order(roll) == throw) }

// Cards go by faces and not by places, so a forecast needs only these 126 of the rolls.
pub const throws = count_throws()

fn count_throws() -> Throws {
  var ways = Map<Roll, Int>()
  for number in 0..roll_count {
    invariant every throw: Roll {
      (ways.get(throw) else 0) == all_rolls()[..number].count(roll => in_order(roll) == throw)
    }

    invariant every roll in all_rolls()[..number] { ways.has(in_order(roll)) }

    ways.get_or_insert(in_order(numbered_roll(number)), 0) += 1
  }

  Throws { ways }
}

pub fn in_order(roll: Roll) -> Roll {
  claim is_permutation(result, roll)

  var sorted = roll
  sorted.sort()
  sorted
}

// Every way that the dice can fall.
pub spec fn all_rolls() -> [Roll] {
  opaque

  claim result.size == roll_count
  claim every at, roll in result { roll == numbered_roll(at) }

  range_list(0, roll_count).map(number => numbered_roll(number))
}

// Each number below `roll_count` gives a different roll.
pub fn numbered_roll(number: Size) -> Roll {
  [number % 6 + 1, number / 6 % 6 + 1, number / 36 % 6 + 1, number / 216 % 6 + 1]
}

// There are as many numbers as rolls, so if none is missing, none comes twice.
pub proof fn no_roll_is_missing(roll: Roll) {
  claim all_rolls().has(roll)

  number = (roll[0] - 1) + 6 * (roll[1] - 1) + 36 * (roll[2] - 1) + 216 * (roll[3] - 1)
  prove all_rolls()[number] == roll
}
