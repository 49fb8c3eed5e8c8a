// The instruction cards, and which dice each kind of card picks.
import ./dice { Die, Roll }
import ./wheels { Side }

// A safe die is one that won't make its wheel spin.
pub type Pick = highest | lowest | highest_odd | highest_even | highest_safe | two_lowest | pair
pub type Target = left | right | deeper | battery
pub type Condition = two_match | six_remains | wheel_grips
pub type Card = send(Pick, Target) | stop_if(Condition) | best_fit(Side) | spare_cell

// Chooses among the dice that are `free`, or returns an empty list if they don't suit the pick.
// `room` is how much more power the target can safely take.
pub fn Pick.choose(self, roll: Roll, free: [Die], room: Int) -> List<Die> {
  claim every die in result { free.has(die) }
  claim result.size <= 2 and (result.size < 2 or result[0] != result[1])
  claim @names(result, roll, free, room)

  match self {
    :highest => highest(roll, free)
    :highest_odd => highest(roll, free.filter(die => roll[die] % 2 == 1))
    :highest_even => highest(roll, free.filter(die => roll[die] % 2 == 0))
    :highest_safe => highest(roll, free.filter(die => roll[die] <= room))
    :lowest => lowest(roll, free)
    :two_lowest => two_lowest(roll, free)
    :pair => highest_pair(roll, free)
  }
}

// `chosen` is what the card's words name among the free dice, and is empty only if none fit.
pub spec fn Pick.names(self, chosen: [Die], roll: Roll, free: [Die], room: Int) -> Bool {
  match self {
    :highest => is_best(chosen, roll, free, _ => true)
    :highest_odd => is_best(chosen, roll, free, face => face % 2 == 1)
    :highest_even => is_best(chosen, roll, free, face => face % 2 == 0)
    :highest_safe => is_best(chosen, roll, free, face => face <= room)
    :lowest => chosen.size == min(free.size, 1) and are_lowest(chosen, roll, free)
    :two_lowest => if chosen.is_empty() {
      every a in free {
        every b in free { a == b }
      }
    } else {
      chosen.size == 2 and are_lowest(chosen, roll, free)
    }
    :pair => if chosen.is_empty() {
      every a in free {
        every b in free { a == b or roll[a] != roll[b] }
      }
    } else {
      chosen.size == 2 and roll[chosen[0]] == roll[chosen[1]] and every a in free {
        every b in free { a == b or roll[a] != roll[b] or roll[a] <= roll[chosen[0]] }
      }
    }
  }
}

// `chosen` is the highest free die that fits, or is empty because none does.
spec fn is_best(chosen: [Die], roll: Roll, free: [Die], fits: fn(Int) -> Bool) -> Bool {
  if chosen.is_empty() {
    return every die in free { not fits(roll[die]) }
  }

  chosen.size == 1
    and fits(roll[chosen[0]])
    and every die in free { not fits(roll[die]) or roll[die] <= roll[chosen[0]] }
}

spec fn are_lowest(chosen: [Die], roll: Roll, free: [Die]) -> Bool {
  every taken in chosen {
    every other in free { chosen.has(other) or roll[taken] <= roll[other] }
  }
}

fn highest(roll: Roll, dice: [Die]) -> List<Die> {
  best = dice.max_by(die => roll[die]) else return []
  [best]
}

fn lowest(roll: Roll, dice: [Die]) -> List<Die> {
  least = dice.min_by(die => roll[die]) else return []
  [least]
}

fn two_lowest(roll: Roll, dice: [Die]) -> List<Die> {
  first = dice.min_by(die => roll[die]) else return []
  second = dice.filter(die => die != first).min_by(die => roll[die]) else return []
  [first, second]
}

pub fn highest_pair(roll: Roll, dice: [Die]) -> List<Die> {
  paired = dice.filter(die => twin_of(die, roll, dice) is not none)
  first = paired.max_by(die => roll[die]) else return []
  second = twin_of(first, roll, dice) else panic("a paired die has a twin")
  [first, second]
}

fn twin_of(die: Die, roll: Roll, dice: [Die]) -> Die? {
  dice.first_where(other => other != die and roll[other] == roll[die])
}
