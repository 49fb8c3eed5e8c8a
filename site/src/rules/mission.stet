// The mission as Earth knows it: the reports that have arrived, and the orders that are still out.
//
// A Mission holds no dice that haven't been reported. The roll for a sol is handed to it only at
// the moment when that sol's report arrives, so nothing that's worked out from a Mission can peek.
import ./cards { Card }
import ./dice { Roll }
import ./rover { Fate, Report, Rover, work_sol }

pub const orders_size = 3

pub type Orders = List<Card> where it.size == orders_size

pub type Mission {
  pub readonly start: Rover,
  pub readonly reports: List<Report>,
  pub readonly in_flight: Orders?,
}
  // Each sol ran three instructions, and began where the one before it ended.
  claim every at, report in @reports {
    report.cards.size == orders_size
      and report.before.fate() == :stuck
      and report.before == if at == 0 { @start } else { @reports[at - 1].after }
  }

pub fn Mission.new(start: Rover) -> Mission { Mission { start, reports: [], in_flight: none } }

pub fn Mission.last_heard(self) -> Rover {
  if @reports.last() is some(report) { report.after } else { @start }
}

pub fn Mission.fate(self) -> Fate { @last_heard().fate() }

// How the rover would stand now, if this was the roll for the orders in flight.
pub spec fn Mission.rover_after(self, roll: Roll) -> Rover {
  orders = @in_flight else return @last_heard()
  if @fate() == :stuck { work_sol(@last_heard(), orders, roll).after } else { @last_heard() }
}

// However the dice fell for the orders in flight, the mission has ended.
pub spec fn Mission.is_settled(self) -> Bool {
  every roll: Roll { @rover_after(roll).fate() != :stuck }
}

// The sol that the next orders are for, counting from 1.
pub fn Mission.next_sol(self) -> Int {
  @reports.size + (if @in_flight is none { 1 } else { 2 })
}

// Sends new orders, and only then hears how the previous ones went. `earlier_roll` is what was
// rolled for those. A mission that's over takes no more orders.
pub fn Mission.send(edit self, orders: Orders, earlier_roll: Roll) {
  claim if old @fate() != :stuck { identical(self, old self) } else { @in_flight == orders }

  claim @start == old @start

  // The only report that arrives is for the orders that were sent a turn before.
  claim if old @fate() == :stuck {
    match old @in_flight {
      some(earlier) =>
        @reports == old @reports + [work_sol(old @last_heard(), earlier, earlier_roll)]
      none => @reports == old @reports
    }
  }

  if @fate() != :stuck { return }
  @listen(earlier_roll)
  @in_flight = orders
}

// Hears how the orders in flight went, without sending any more.
pub fn Mission.listen(edit self, roll: Roll) {
  claim @start == old @start
  claim if old @fate() != :stuck or old @in_flight is none { identical(self, old self) }
  claim if old @fate() == :stuck and old @in_flight is some(orders) {
    @in_flight is none and @reports == old @reports + [work_sol(old @last_heard(), orders, roll)]
  }

  if @fate() != :stuck { return }
  orders = @in_flight.take() else return
  @reports.push(work_sol(@last_heard(), orders, roll))
}

// No mission outlasts its battery, which is what lets the page promise "at most 11 sols". Each
// spare cell that's used makes room for one more.
pub proof fn battery_limits_the_sols(mission: Mission) {
  claim 2 * (mission.reports.size - sols_on_cells(mission.reports)) <= mission.start.capacity + 1

  prove every at, report in mission.reports {
    report.before.capacity
      == mission.start.capacity - 2 * (at - sols_on_cells(mission.reports[..at]))
  }
}

pub spec fn sols_on_cells(reports: [Report]) -> Int {
  reports.count(report => report.steps.has(:charged))
}
