// Exact odds for the orders being drafted. They're counted over every way that the dice could have
// fallen for the orders in flight, and then every way that they could fall for the new ones.
import ./cards { Card }
import ./dice { Roll, Throws, all_rolls, in_order, no_roll_is_missing, roll_count, throws }
import ./mission { Mission, orders_size }
import ./rover { Fate, Report, Rover, work_sol }
import ./wheels { Depth, Side, Traction }

part proofs/forecast

// Something happens in `ways` of the `out_of` cases, which are all equally likely.
pub data Chance { ways: Int, out_of: Int }

// Each state that the rover may be in by now, and how many rolls would have left it there.
pub type Outlook { ways: Map<Rover, Int> }

pub fn outlook(mission: Mission) -> Outlook {
  claim result.is_for(mission)

  last_heard = mission.last_heard()
  var ways = Map<Rover, Int>()
  spec var done = 0
  for throw, rolls in throws.ways {
    invariant every rover: Rover {
      (ways.get(rover) else 0) == ways_to(rover, mission, throws.ways.entry_list()[..done])
    }

    spec done += 1
    now = match mission.in_flight {
      some(orders) if last_heard.fate() == :stuck => work_sol(last_heard, orders, throw).after
      else => last_heard
    }

    ways.get_or_insert(now, 0) += rolls
  }

  proof throws_lead_where_rolls_do(mission, throws)
  Outlook { ways }
}

// The outlook has just what trying all 1,296 rolls on the orders in flight would give.
pub spec fn Outlook.is_for(self, mission: Mission) -> Bool {
  every rover: Rover {
    (@ways.get(rover) else 0) == all_rolls().count(roll => mission.rover_after(roll) == rover)
  }
}

fn Outlook.chance_that(self, holds: fn(Rover) -> Bool) -> Chance {
  claim result.ways
    == @ways.entry_list().sum(entry => if holds(entry.key) { entry.value } else { 0 })
  claim result.out_of == @ways.values().sum()

  var total = 0
  for rover, ways in @ways {
    if holds(rover) { total += ways }
  }

  Chance { ways: total, out_of: @ways.values().sum() }
}

pub fn Outlook.chance_of(self, fate: Fate) -> Chance {
  claim every mission: Mission {
    if @is_for(mission) {
      result.ways == all_rolls().count(roll => mission.rover_after(roll).fate() == fate)
        and result.out_of == roll_count
    }
  } by {
    if @is_for(mission) { chance_by_outlook(self, mission, fate) }
  }

  @chance_that(rover => rover.fate() == fate)
}

pub fn is_sure_to_end(mission: Mission) -> Bool {
  claim result == mission.is_settled()

  prove every roll: Roll { all_rolls().has(roll) } by { no_roll_is_missing(roll) }
  outlook(mission).chance_of(:stuck).ways == 0
}

// The depths that a wheel may be at, from the shallowest.
pub fn Outlook.depths(self, side: Side) -> List<(Depth, Chance)> {
  possible = Set.of(@ways.map((rover, _) => rover.wheels.on(side).depth))
  var found = List<(Depth, Chance)>()
  for depth in possible {
    found.push((depth, @chance_that(rover => rover.wheels.on(side).depth == depth)))
  }

  found.sorted_by(((depth, _)) => depth)
}

// The outlook that matters to new orders, which are run only if the rover is still stuck.
pub fn Outlook.if_stuck(self) -> Outlook {
  var ways = @ways
  ways.retain((rover, _) => rover.fate() == :stuck)
  Outlook { ways }
}

// Each count is of pairs of rolls, one for the orders in flight and one for the draft. `runs` is
// how many of those pairs leave the rover still stuck when the draft reaches it.
pub type Forecast {
  runs: Int = 0,
  acts: List<Int>,
  powers: Map<(Side, Int, Traction), Int> = Map(),
  charges: Map<Int, Int> = Map(),
  fates: Map<Fate, Int> = Map(),
}

// What a forecast counts: that the draft is run, how it leaves the mission, that one of its
// instructions acts, and the power that a wheel gets.
pub type Figure = runs | leaves(Fate) | acts(Size) | powers(Side, Int, Traction)

pub spec fn Forecast.ways(self, figure: Figure) -> Int {
  match figure {
    :runs => @runs
    :leaves(fate) => @fates.get(fate) else 0
    :acts(at) => @acts.get(at) else 0
    :powers(side, power, traction) => @powers.get((side, power, traction)) else 0
  }
}

spec fn shows(report: Report, figure: Figure) -> Bool {
  match figure {
    :runs => true
    :leaves(fate) => report.after.fate() == fate
    :acts(at) => report.steps.get(at) is some(:claimed(_, _) | :stopped | :charged)
    :powers(side, power, traction) =>
      report.power(side) == power and report.traction(side) == traction
  }
}

// How many of the draft's rolls count toward a figure, if the draft finds the rover like this.
spec fn ways_from(rover: Rover, draft: [Card], figure: Figure) -> Int {
  if rover.fate() != :stuck {
    return if figure == :leaves(rover.fate()) { roll_count } else { 0 }
  }

  all_rolls().count(roll => shows(work_sol(rover, draft, roll), figure))
}

pub fn Outlook.forecast(self, draft: [Card]) -> Forecast {
  require draft.size <= orders_size

  // Each figure is what trying every pair of rolls would give.
  claim every mission: Mission {
    every figure: Figure {
      if @is_for(mission) {
        result.ways(figure)
          == all_rolls().sum(roll => ways_from(mission.rover_after(roll), draft, figure))
      }
    }
  } by {
    if @is_for(mission) { figure_by_outlook(self, mission, draft, figure) }
  }

  var forecast = Forecast { acts: List.filled(draft.size, 0) }
  spec var done = 0
  for rover, ways in @ways {
    invariant every figure: Figure {
      forecast.ways(figure) == ways_over(@ways.entry_list()[..done], draft, figure)
    }

    spec done += 1
    forecast.count_from(rover, draft, ways)
  }

  forecast
}

fn Forecast.count_from(edit self, rover: Rover, draft: [Card], ways: Int) {
  proved require draft.size <= orders_size and @acts.size == draft.size
  claim @acts.size == draft.size
  claim every figure: Figure {
    @ways(figure) == old @ways(figure) + ways * ways_from(rover, draft, figure)
  }

  if rover.fate() != :stuck {
    @fates.get_or_insert(rover.fate(), 0) += ways * roll_count
    return
  }

  spec var done = 0
  for throw, rolls in throws.ways {
    invariant every figure: Figure {
      @ways(figure)
        == old @ways(figure)
          + ways * ways_shown(rover, draft, figure, throws.ways.entry_list()[..done])
    }

    spec done += 1
    @count(work_sol(rover, draft, throw), ways * rolls)
  }

  proof throws_show_what_rolls_do(rover, draft, throws)
}

fn Forecast.count(edit self, report: Report, ways: Int) {
  proved require @acts.size == report.steps.size
  claim @acts.size == report.steps.size
  claim every figure: Figure {
    @ways(figure) == old @ways(figure) + if shows(report, figure) { ways } else { 0 }
  }

  @runs += ways
  @fates.get_or_insert(report.after.fate(), 0) += ways
  @charges.get_or_insert(report.after.charge, 0) += ways
  for side in Side.all {
    @powers.get_or_insert((side, report.power(side), report.traction(side)), 0) += ways
  }

  for at, step in report.steps {
    if step is not :skipped(_) { @acts[at] += ways }
  }
}

// How the mission will stand after the draft's sol. This counts an end that has already come.
pub fn Forecast.chance_of(self, fate: Fate) -> Chance {
  claim result.ways == @ways(:leaves(fate)) and result.out_of == 1296 * 1296

  Chance { ways: @fates.get(fate) else 0, out_of: roll_count * roll_count }
}

// The rest of the figures suppose that the draft is run at all.

// The chance that an instruction claims a die, stops the rover or is a spare cell that's used.
pub fn Forecast.chance_to_act(self, position: Size) -> Chance {
  claim result.ways == @ways(:acts(position)) and result.out_of == @ways(:runs)

  Chance { ways: @acts[position], out_of: @runs }
}

// The chance that a wheel's power and traction pass a test.
pub fn Forecast.wheel_chance(self, side: Side, holds: fn(Int, Traction) -> Bool) -> Chance {
  var total = 0
  for (wheel, power, traction), ways in @powers {
    if wheel == side and holds(power, traction) { total += ways }
  }

  Chance { ways: total, out_of: @runs }
}

// The least and the most charge that may be left, or none if the draft can't be run.
pub fn Forecast.charge_range(self) -> (Int, Int)? {
  (try @charges.keys().min(), try @charges.keys().max())
}

// Rounds to the nearest percent, except that 0 means never and 100 means always.
pub fn Chance.percent(self) -> Int {
  claim 0 <= result <= 100
  claim (result == 0) == (@ways <= 0)
  claim (result == 100) == (@ways > 0 and @ways >= @out_of)
  claim if 0 < @ways < @out_of { -@out_of < result * @out_of - 100 * @ways < @out_of }

  if @ways <= 0 { return 0 }
  if @ways >= @out_of { return 100 }
  ((200 * @ways + @out_of) / (2 * @out_of)).clamp(1, 99)
}

pub fn Chance.fraction(self) -> F64 {
  if @ways == 0 { 0.0 } else { F64(@ways) / F64(@out_of) }
}
