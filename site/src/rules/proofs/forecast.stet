// The lemmas that take the forecast's sums over sorted throws to sums over every roll.
part of forecast

import ./counting { sum_by_tally, sum_of_equals }
import ./shuffling { order_of_dice_is_ignored }

// How many of the rolls that these throws stand for would leave the rover in this state.
spec fn ways_to(rover: Rover, mission: Mission, tally: [MapEntry<Roll, Int>]) -> Int {
  tally.sum(throw => if mission.rover_after(throw.key) == rover { throw.value } else { 0 })
}

// If sorting a roll never changes whether it passes a test, the throws can be tried in its place.
proof fn count_by_throws(
  tally: Throws,
  passes: fn(Roll) -> Bool,
  ways: fn(MapEntry<Roll, Int>) -> Int,
) {
  require every roll: Roll { passes(roll) == passes(in_order(roll)) }
  require every throw in tally.ways.entry_list() {
    ways(throw) == if passes(throw.key) { throw.value } else { 0 }
  }

  claim tally.ways.entry_list().sum(ways) == all_rolls().count(passes)

  sum_by_tally(
    tally.ways,
    ways,
    all_rolls(),
    in_order,
    roll => if passes(roll) { 1 } else { 0 },
    roll => if passes(roll) { 1 } else { 0 },
  )
  sum_of_equals(all_rolls(), passes, 1, roll => if passes(roll) { 1 } else { 0 })
}

proof fn throws_lead_where_rolls_do(mission: Mission, tally: Throws) {
  claim every rover: Rover {
    ways_to(rover, mission, tally.ways.entry_list())
      == all_rolls().count(roll => mission.rover_after(roll) == rover)
  } by {
    prove every roll: Roll {
      mission.rover_after(roll) == mission.rover_after(in_order(roll))
    } by {
      if mission.in_flight is some(orders) {
        order_of_dice_is_ignored(
          work_sol(mission.last_heard(), orders, roll),
          work_sol(mission.last_heard(), orders, in_order(roll)),
        )
      }
    }

    count_by_throws(
      tally,
      roll => mission.rover_after(roll) == rover,
      throw => if mission.rover_after(throw.key) == rover { throw.value } else { 0 },
    )
  }
}
