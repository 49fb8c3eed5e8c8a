// One sol on the planet: the rover runs its instructions, its wheels move, and its battery fades.
import ./cards { Card }
import ./dice { Roll }
import ./program { Step, pips_sent, power_to }
import ./wheels { Side, Traction, Wheels }

pub const heater_cost = 2
pub const cost_per_die = 1
pub const rest_bonus = 3
pub const cell_charge = 6
pub const fade_per_sol = 2

pub type Charge = Int where 0 <= it <= 99
pub type Fate = stuck | free | silent

// `capacity` is the most that the battery can still hold.
pub data Rover { wheels: Wheels, charge: Charge, capacity: Charge } where charge <= capacity

// A rover that gets clear on its last unit of charge has still escaped.
pub fn Rover.fate(self) -> Fate {
  claim (result == :free) == (@wheels.left.depth == 0 and @wheels.right.depth == 0)
  claim (result == :stuck) == (@wheels.total_depth() > 0 and @charge > 0)

  if @wheels.total_depth() == 0 { return :free }
  if @charge == 0 { :silent } else { :stuck }
}

// All that happened on one sol. Only `work_sol` can make one, so its parts always agree.
pub type Report {
  pub readonly cards: List<Card>,
  pub readonly roll: Roll,
  pub readonly steps: List<Step>,
  pub readonly before: Rover,
  pub readonly after: Rover,
}
  claim @steps == program.run(@cards, @roll, @before.wheels)
  claim every side: Side {
    @after.wheels.on(side) == @before.wheels.on(side).driven(power_to(:wheel(side), @steps, @roll))
  }
  // No run of luck keeps a battery going for ever. Only a spare cell holds off the fade.
  claim @after.capacity
    == if @steps.has(:charged) { @before.capacity } else { max(@before.capacity - fade_per_sol, 0) }
  // The battery is settled once, at the end of the sol.
  claim @after.charge == max(min(@before.charge + balance(@steps, @roll), @after.capacity), 0)

// A sol costs 2, and 1 for each die on a wheel. The battery's dice add their pips, a stop adds 3
// and a spare cell 6. The numbers are written out, so that a slip in a constant breaks the claim.
spec fn balance(steps: [Step], roll: Roll) -> Int {
  rest = if steps.has(:stopped) { 3 } else { 0 }
  pips_sent(:battery, steps, roll) + rest + 6 * cells_used(steps) - 2 - steps.sum(dice_on_wheels)
}

pub spec fn cells_used(steps: [Step]) -> Int { steps.count(step => step == :charged) }

pub spec fn dice_on_wheels(step: Step) -> Int {
  if step is :claimed(dice, outlet) and outlet != :battery { dice.size } else { 0 }
}

pub fn work_sol(before: Rover, cards: [Card], roll: Roll) -> Report {
  claim result.before == before and result.cards == cards and result.roll == roll
  claim never panics
  claim terminates

  steps = program.run(cards, roll, before.wheels)
  wheels = Wheels {
    left: before.wheels.left.driven(power_to(:wheel(:left), steps, roll)),
    right: before.wheels.right.driven(power_to(:wheel(:right), steps, roll)),
  }

  fade = if steps.has(:charged) { 0 } else { fade_per_sol }
  capacity = max(before.capacity - fade, 0)
  charge = (before.charge + charge_gained(steps, roll) - charge_spent(steps)).clamp(0, capacity)
  Report { cards, roll, steps, before, after: Rover { wheels, charge, capacity } }
}

pub fn charge_gained(steps: [Step], roll: Roll) -> Int {
  claim result
    == pips_sent(:battery, steps, roll)
      + (if steps.has(:stopped) { 3 } else { 0 })
      + 6 * cells_used(steps)

  rest = if steps.has(:stopped) { rest_bonus } else { 0 }
  power_to(:battery, steps, roll) + rest + cell_charge * steps.count(step => step == :charged)
}

pub fn charge_spent(steps: [Step]) -> Int {
  claim result == 2 + steps.sum(dice_on_wheels)
  claim never panics

  heater_cost + steps.sum(dice_driven) * cost_per_die
}

fn dice_driven(step: Step) -> Int {
  claim 0 <= result <= 2

  if step is :claimed(dice, :wheel(_)) { dice.size } else { 0 }
}

pub fn Report.power(self, side: Side) -> Int {
  // A wheel's power is the sum of its dice, each counted once.
  claim result == program.faces_sent(:wheel(side), @steps, @roll)

  proof program.power_counts_each_die_once(:wheel(side), @steps, @roll)
  power_to(:wheel(side), @steps, @roll)
}

pub fn Report.traction(self, side: Side) -> Traction {
  // A report says that a wheel climbed only if it did, and no wheel sinks unless it's said to spin.
  spec rise = @before.wheels.on(side).depth - @after.wheels.on(side).depth
  claim (result is :grips | :surges) == (rise > 0)
  claim if rise < 0 { result == :spins }

  @before.wheels.on(side).traction(@power(side))
}
