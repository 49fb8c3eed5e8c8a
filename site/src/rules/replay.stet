// Works out what Earth has heard from what really happened. This is the only code that's given dice
// which haven't been reported.
import ./dice { Roll }
import ./forecast { is_sure_to_end }
import ./mission { Mission, Orders }
import ./rover { Rover, work_sol }

// The orders that were sent for a sol, and the dice that they'd be run on.
pub data Sol { orders: Orders, roll: Roll }

pub fn replay(start: Rover, sols: [Sol], has_listened: Bool) -> Mission {
  proved require start.fate() == :stuck

  claim is_heard_of(result, start, sols, has_listened)

  var mission = Mission(start)
  for at, sol in sols {
    invariant follows(mission, start, sols[..at])
    invariant (mission.in_flight is none) == (at == 0)
    invariant if mission.fate() == :stuck { mission.reports.size == max(at - 1, 0) }

    // The first orders bring no report, so the roll that goes with them isn't used.
    mission.send(sol.orders, sols[max(at - 1, 0)].roll)
  }

  // With nothing sent, any roll shows that the end isn't settled.
  prove if sols.is_empty() { mission.rover_after([1, 1, 1, 1]).fate() == :stuck }

  // A save can say anything, so this is believed only where listening is allowed.
  if has_listened and sols.last() is some(last) and is_sure_to_end(mission) {
    mission.listen(last.roll)
  }

  mission
}

pub spec fn is_heard_of(mission: Mission, start: Rover, sols: [Sol], has_listened: Bool) -> Bool {
  if not follows(mission, start, sols) { return false }

  // While the rover is stuck, the reports are just one sol behind the orders.
  if mission.fate() == :stuck {
    return mission.reports.size == max(sols.size - 1, 0)
      and not (has_listened and mission.is_settled())
  }

  // The latest orders are reported only by listening, when any roll would have ended the mission.
  last = mission.reports.last() else return true
  mission.reports.size < sols.size
    or (has_listened and every roll: Roll {
      work_sol(last.before, last.cards, roll).after.fate() != :stuck
    })
}

// Each report has its own sol's cards and dice, and the next sol's orders are in flight.
spec fn follows(mission: Mission, start: Rover, sols: [Sol]) -> Bool {
  heard = mission.reports.size
  mission.start == start
    and heard <= sols.size
    and (every at, report in mission.reports {
      report.cards == sols[at].orders and report.roll == sols[at].roll
    })
    and if heard < sols.size {
      mission.in_flight == sols[heard].orders
    } else {
      mission.in_flight is none
    }
}

// Change any of the dice that haven't been reported, and Earth knows just what it did before.
pub proof fn unreported_dice_are_hidden(
  start: Rover,
  sols: [Sol],
  other_sols: [Sol],
  has_listened: Bool,
) {
  require start.fate() == :stuck

  (one, other) = (replay(start, sols, has_listened), replay(start, other_sols, has_listened))

  require other_sols.size == sols.size
  require every at, sol in sols {
    other_sols[at].orders == sol.orders
      and (at >= one.reports.size or other_sols[at].roll == sol.roll)
  }

  claim one == other

  reports_agree(one, other, min(one.reports.size, other.reports.size))
}

// Listening brings the end, if the orders in flight were sure to.
pub proof fn listening_brings_the_end(
  before: Mission,
  after: Mission,
  start: Rover,
  sols: [Sol],
  had_listened: Bool,
) {
  require is_heard_of(before, start, sols, had_listened) and is_heard_of(after, start, sols, true)
  require before.fate() == :stuck and before.is_settled()

  claim after.fate() != :stuck

  reports_agree(before, after, min(before.reports.size, after.reports.size))
}

proof fn reports_agree(one: Mission, other: Mission, count: Size) {
  require one.start == other.start and count <= one.reports.size and count <= other.reports.size
  require every at in 0..count {
    one.reports[at].cards == other.reports[at].cards
      and one.reports[at].roll == other.reports[at].roll
  }

  claim every at in 0..count { one.reports[at] == other.reports[at] }

  if count > 0 { reports_agree(one, other, count - 1) }
}
