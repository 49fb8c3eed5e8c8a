// The four dice that the rover rolls each sol.

pub const dice_count = 4

pub type Face = Int where 1 <= it <= 6

// A die is known by its place in the roll.
pub type Die = Int where 0 <= it < dice_count
pub type Roll = [Face; dice_count]

pub const all_dice: List<Die> = [0, 1, 2, 3]

pub fn pips(roll: Roll, dice: [Die]) -> Int { dice.sum(die => Int(roll[die])) }
