// The lemmas that take the forecast's sums over sorted throws to sums over every roll.
part of forecast

import ./counting { sum_by_tally }
import ./shuffling { order_of_dice_is_ignored }

// How many of the rolls that these throws stand for would leave the rover in this state.
spec fn ways_to(rover: Rover, mission: Mission, tally: [MapEntry<Roll, Int>]) -> Int {
  tally.sum(throw => if mission.rover_after(throw.key) == rover { throw.value } else { 0 })
}

// If sorting a roll never changes whether it passes a test, the throws can be tried in its place.
proof fn count_by_throws(
  tally: Throws,
  passes: fn(Roll) -> Bool,
  ways: fn(MapEntry<Roll, Int>) -> Int,
) {
  require every roll: Roll { passes(roll) == passes(in_order(roll)) }
  require every throw in tally.ways.entry_list() {
    ways(throw) == if passes(throw.key) { throw.value } else { 0 }
  }

  claim tally.ways.entry_list().sum(ways) == all_rolls().count(passes)

  sum_by_tally(
    tally.ways,
    ways,
    all_rolls(),
    in_order,
    roll => if passes(roll) { 1 } else { 0 },
    roll => if passes(roll) { 1 } else { 0 },
  )
}

proof fn throws_lead_where_rolls_do(mission: Mission, tally: Throws) {
  claim every rover: Rover {
    ways_to(rover, mission, tally.ways.entry_list())
      == all_rolls().count(roll => mission.rover_after(roll) == rover)
  } by {
    prove every roll: Roll {
      mission.rover_after(roll) == mission.rover_after(in_order(roll))
    } by {
      if mission.in_flight is some(orders) {
        order_of_dice_is_ignored(
          work_sol(mission.last_heard(), orders, roll),
          work_sol(mission.last_heard(), orders, in_order(roll)),
        )
      }
    }

    count_by_throws(
      tally,
      roll => mission.rover_after(roll) == rover,
      throw => if mission.rover_after(throw.key) == rover { throw.value } else { 0 },
    )
  }
}

// A sum over the outlook equals the sum over every roll for the orders in flight.
proof fn sum_by_outlook(
  known: Outlook,
  mission: Mission,
  worth: fn(Rover) -> Int,
  total: fn(MapEntry<Rover, Int>) -> Int,
  roll_worth: fn(Roll) -> Int,
) {
  require known.is_for(mission)
  require every entry in known.ways.entry_list() { total(entry) == entry.value * worth(entry.key) }
  require every roll: Roll { roll_worth(roll) == worth(mission.rover_after(roll)) }

  claim known.ways.entry_list().sum(total) == all_rolls().sum(roll_worth)

  prove every roll in all_rolls() {
    all_rolls().count(other => mission.rover_after(other) == mission.rover_after(roll)) > 0
  }

  sum_by_tally(known.ways, total, all_rolls(), roll => mission.rover_after(roll), roll_worth, worth)
}

proof fn chance_by_outlook(known: Outlook, mission: Mission, fate: Fate) {
  require known.is_for(mission)

  claim known.ways.entry_list().sum(entry => if entry.key.fate() == fate { entry.value } else { 0 })
    == all_rolls().count(roll => mission.rover_after(roll).fate() == fate)
  claim known.ways.values().sum() == roll_count

  sum_by_outlook(
    known,
    mission,
    rover => if rover.fate() == fate { 1 } else { 0 },
    entry => if entry.key.fate() == fate { entry.value } else { 0 },
    roll => if mission.rover_after(roll).fate() == fate { 1 } else { 0 },
  )
  sum_by_outlook(known, mission, _ => 1, entry => entry.value, _ => 1)
}

spec fn ways_over(states: [MapEntry<Rover, Int>], draft: [Card], figure: Figure) -> Int {
  states.sum(state => state.value * ways_from(state.key, draft, figure))
}

proof fn figure_by_outlook(known: Outlook, mission: Mission, draft: [Card], figure: Figure) {
  require known.is_for(mission) and draft.size <= orders_size

  claim ways_over(known.ways.entry_list(), draft, figure)
    == all_rolls().sum(roll => ways_from(mission.rover_after(roll), draft, figure))

  sum_by_outlook(
    known,
    mission,
    rover => ways_from(rover, draft, figure),
    state => state.value * ways_from(state.key, draft, figure),
    roll => ways_from(mission.rover_after(roll), draft, figure),
  )
}

spec fn ways_shown(
  rover: Rover,
  draft: [Card],
  figure: Figure,
  tally: [MapEntry<Roll, Int>],
) -> Int {
  tally.sum(throw => if shows(work_sol(rover, draft, throw.key), figure) { throw.value } else { 0 })
}

proof fn throws_show_what_rolls_do(rover: Rover, draft: [Card], tally: Throws) {
  require draft.size <= orders_size and rover.fate() == :stuck

  claim every figure: Figure {
    ways_shown(rover, draft, figure, tally.ways.entry_list()) == ways_from(rover, draft, figure)
  } by {
    prove every roll: Roll {
      shows(work_sol(rover, draft, roll), figure)
        == shows(work_sol(rover, draft, in_order(roll)), figure)
    } by {
      order_of_dice_is_ignored(work_sol(rover, draft, roll), work_sol(rover, draft, in_order(roll)))
    }

    count_by_throws(
      tally,
      roll => shows(work_sol(rover, draft, roll), figure),
      throw => if shows(work_sol(rover, draft, throw.key), figure) { throw.value } else { 0 },
    )
  }
}
