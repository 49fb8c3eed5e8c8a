import ./dice { Roll, numbered_roll }
import ./mission { Orders }
import ./samples { high_left, high_right, in_gravel, low_battery }

const left_first: Orders = [high_left, high_right, low_battery]

fn sent_once(start: Rover, orders: Orders) -> Mission {
  var mission = Mission(start)
  mission.send(orders, [1, 1, 1, 1])
  mission
}

test "the odds for the highest die are the ones worked out by hand" {
  // At depth 1 a wheel grips from 3 to 5. The highest of four dice is at most n in n⁴ rolls.
  forecast = outlook(Mission(in_gravel(1, 0))).forecast([high_left])
  expect forecast.wheel_chance(:left, (_, it) => it == :too_weak).ways == 16 * 1296
  expect forecast.wheel_chance(:left, (_, it) => it == :surges).ways == (256 - 81) * 1296
  expect forecast.wheel_chance(:left, (_, it) => it == :spins).ways == (1296 - 625) * 1296
  expect forecast.wheel_chance(:right, (_, it) => it == :coasts).percent() == 100
  expect forecast.chance_of(:free).ways == (625 - 16) * 1296
  expect forecast.charge_range() == (17, 17)
}

test "an instruction after a stop acts only when the stop doesn't" {
  // All four dice differ in 6 × 5 × 4 × 3 = 360 rolls.
  forecast = outlook(Mission(in_gravel(3, 3))).forecast([:stop_if(:two_match), high_left])
  expect forecast.chance_to_act(0).ways == (1296 - 360) * 1296
  expect forecast.chance_to_act(1).ways == 360 * 1296
}

test "orders in flight spread a wheel over the depths that they could have left it at" {
  depths = outlook(sent_once(in_gravel(1, 5), left_first)).depths(:left)
  expect depths.map(((depth, chance)) => (Int(depth), chance.ways)) == [(0, 609), (1, 16), (2, 671)]
}

test "new orders needn't allow for a rover that's already free" {
  depths = outlook(sent_once(in_gravel(1, 0), [high_left, low_battery, low_battery]))
    .if_stuck()
    .depths(:left)
  expect depths == [(1, Chance { ways: 16, out_of: 687 }), (2, Chance { ways: 671, out_of: 687 })]
}

test "a draft that can't be run has no odds of its own" {
  forecast =
    outlook(sent_once(in_gravel(5, 5, charge: 1, capacity: 2), left_first)).forecast([high_left])
  expect forecast.chance_of(:silent).percent() == 100
  expect forecast.chance_to_act(0).percent() == 0 and forecast.charge_range() is none
}

test "a rare thing isn't shown as impossible, nor a likely one as certain" {
  expect [0, 1, 6, 7, 648, 1295, 1296].map(ways => Chance { ways, out_of: 1296 }.percent())
    == [0, 1, 1, 1, 50, 99, 100]
  expect [332, 335].map(ways => Chance { ways, out_of: 1000 }.percent()) == [33, 34]
}

test "shuffling the dice changes nothing but which is which" (
  start: Rover,
  orders: Orders,
  roll: Roll,
) {
  var sorted = roll
  sorted.sort()
  (one, other) = (work_sol(start, orders, roll), work_sol(start, orders, sorted))
  expect one.after == other.after
  expect Side.all.all(side => one.power(side) == other.power(side))
  expect one.steps.map(step => step is :skipped(_)) == other.steps.map(step => step is :skipped(_))
}

test "no case is lost or counted twice" (start: Rover, sent: Orders, draft: Orders) {
  forecast = outlook(sent_once(start, sent)).forecast(draft)
  expect Fate.all.sum(fate => forecast.chance_of(fate).ways) == 1296 * 1296
  expect Side.all.all(side => forecast.wheel_chance(side, (_, _) => true).ways == forecast.runs)
}

// This plays the mission on with every roll in turn, and takes none of the forecast's shortcuts.
fn play_every_roll(mission: Mission, draft: Orders, visit: fn(Mission, Int)) {
  var by_state = Map<Rover, (Mission, Int)>()
  for number in 0..1296 {
    var sent = mission
    sent.send(draft, numbered_roll(number))
    by_state.get_or_insert(sent.last_heard(), (sent, 0)).1 += 1
  }

  for _, (sent, ways) in by_state {
    for number in 0..1296 {
      var heard = copy sent
      heard.listen(numbered_roll(number))
      visit(heard, ways)
    }
  }
}

test "the forecast agrees with playing out every roll" {
  draft: Orders = [:send(:highest_safe, :deeper), :stop_if(:two_match), :send(:two_lowest, :right)]
  mission = sent_once(in_gravel(1, 2, charge: 5), left_first)
  var fates = [0, 0, 0], runs = 0, right_spins = 0, third_acts = 0
  play_every_roll(mission, draft, (heard, ways) => {
    fates[Int(heard.fate())] += ways
    report = heard.reports.get(1) else return
    runs += ways
    if report.traction(:right) == :spins { right_spins += ways }
    if report.steps[2] is :claimed(_, _) { third_acts += ways }
  })

  forecast = outlook(mission).forecast(draft)
  expect fates.all(ways => ways > 0) and runs < 1296 * 1296
  expect Fate.all.map(fate => forecast.chance_of(fate).ways) == fates
  expect forecast.wheel_chance(:right, (_, it) => it == :spins)
    == Chance { ways: right_spins, out_of: runs }
  expect forecast.chance_to_act(2) == Chance { ways: third_acts, out_of: runs }
}

// Expects every figure that the page can ask for to be what playing out every roll gives.
fn check_every_figure(mission: Mission, draft: Orders) {
  var fates = [0, 0, 0], acts = [0, 0, 0], runs = 0, charges = Set<Int>()
  var powers = Map<(Side, Int, Traction), Int>(), depths = Map<(Side, Int), Int>()
  play_every_roll(mission, draft, (heard, ways) => {
    fates[Int(heard.fate())] += ways
    report = heard.reports.get(mission.next_sol() - 1) else return
    runs += ways
    charges.add(report.after.charge)
    for at in 0..3 {
      if report.steps[at] is :claimed(_, _) | :stopped | :charged { acts[at] += ways }
    }

    for side in Side.all {
      powers.get_or_insert((side, report.power(side), report.traction(side)), 0) += ways
      depths.get_or_insert((side, report.before.wheels.on(side).depth), 0) += ways
    }
  })

  forecast = outlook(mission).forecast(draft)
  for fate in Fate.all {
    expect forecast.chance_of(fate) == Chance { ways: fates[Int(fate)], out_of: 1296 * 1296 }
  }

  for at in 0..3 {
    expect forecast.chance_to_act(at) == Chance { ways: acts[at], out_of: runs }
  }

  for (side, power, traction), ways in powers {
    expect forecast.wheel_chance(side, (p, t) => (p, t) == (power, traction))
      == Chance { ways, out_of: runs }
  }

  sorted = charges.keys().sorted()
  expect forecast.charge_range() == sorted.first().map(least => (least, sorted[sorted.size - 1]))
  for side in Side.all {
    expect forecast.wheel_chance(side, (_, _) => true).ways == runs
    var expected = List<(Depth, Chance)>()
    for depth in 0..=8 {
      ways = depths.get((side, depth)) else continue
      expected.push((Depth(depth), Chance { ways: ways / 1296, out_of: runs / 1296 }))
    }

    expect outlook(mission).if_stuck().depths(side) == expected
  }
}

// These keep a rover near enough to both endings to reach either.
type Shallow = Int where 0 <= it <= 3
type Low = Int where 1 <= it <= 12

test "every figure agrees with playing out every roll, for any rover and any cards" (
  start: Rover,
  sent: Orders?,
  draft: Orders,
) {
  set_time_limit(120s)
  check_every_figure(
    if sent is some(orders) { sent_once(start, orders) } else { Mission(start) },
    draft,
  )
}

test "every figure agrees with playing out every roll, when the end may be near" (
  left: Shallow,
  right: Shallow,
  charge: Low,
  sent: Orders,
  draft: Orders,
) {
  set_time_limit(120s)
  check_every_figure(sent_once(in_gravel(left, right, charge: charge), sent), draft)
}

test "the forecast starts from the last report, and not from the first sol" {
  var mission = sent_once(in_gravel(3, 3, charge: 9), left_first)
  mission.send([high_right, :stop_if(:six_remains), high_left], [6, 5, 2, 1])
  expect mission.last_heard() == in_gravel(1, 2, charge: 6, capacity: 18)
  check_every_figure(mission, [:send(:pair, :deeper), :stop_if(:wheel_grips), high_left])
}

test "every figure agrees with playing out every roll, with tools in flight and in the draft" {
  mission = sent_once(in_gravel(1, 2, charge: 4), [high_left, :best_fit(:left), :best_fit(:right)])
  check_every_figure(mission, [:best_fit(:right), :stop_if(:two_match), :spare_cell])
}
