// The four dice that the rover rolls each sol.

pub const dice_count = 4

pub type Face = Int where 1 <= it <= 6

// A die is known by its place in the roll.
pub type Die = Int where 0 <= it < dice_count
pub type Roll = [Face; dice_count]

pub const all_dice: List<Die> = [0, 1, 2, 3]

pub fn pips(roll: Roll, dice: [Die]) -> Int { dice.sum(die => Int(roll[die])) }

// There are 6 × 6 × 6 × 6 ways for the dice to fall.
pub const roll_count = 1296

// A roll with its faces in rising order, and how many of all the rolls show those faces.
pub data Throw { roll: Roll, ways: Int }

// Cards go by faces and not by places, so a forecast needs only these 126 of the rolls.
pub const throws: List<Throw> = count_throws()

fn count_throws() -> List<Throw> {
  var counts = Map<Roll, Int>()
  for number in 0..roll_count {
    var roll = numbered_roll(number)
    roll.sort()
    counts.get_or_insert(roll, 0) += 1
  }

  counts.map((roll, ways) => Throw { roll, ways })
}

// Each number below `roll_count` gives a different roll.
pub fn numbered_roll(number: Size) -> Roll {
  [number % 6 + 1, number / 6 % 6 + 1, number / 36 % 6 + 1, number / 216 % 6 + 1]
}
