// Runs a list of instructions on a roll, and records what each of them did.
import ./cards { Card, Condition, Pick, Target, highest_pair }
import ./dice { Die, Roll, all_dice, pips }
import ./fit { best_dice, can_exceed, choice_of, is_unbeaten, lift, merit }
import ./wheels { Side, Wheel, Wheels }

// Where a die's pips end up, once "the deeper wheel" has been settled.
pub type Outlet = wheel(Side) | battery

// The last three are for a best fit.
pub type Skip =
  | after_stop
  | no_dice_left
  | no_die_fits
  | condition_not_met
  | wheel_clear
  | band_missed
  | none_better

// No card takes more than two dice.
pub type Taken = List<Die> where it.size <= 2
pub type Step = claimed(dice: Taken, outlet: Outlet) | stopped | charged | skipped(Skip)

pub fn Step.has_claimed(self, die: Die) -> Bool { self is :claimed(dice, _) and dice.has(die) }

// Returns one step for each instruction.
pub fn run(program: [Card], roll: Roll, wheels: Wheels) -> List<Step> {
  // Instructions run in the order sent, and each sees only what those before it did.
  claim result.size == program.size
  claim every at, card in program { result[at] == carry_out(card, result[..at], roll, wheels) }

  // No die is claimed by two instructions, or twice by one.
  claim every later, step in result {
    every earlier in 0..later {
      every die: Die {
        not (step.has_claimed(die) and result[earlier].has_claimed(die))
      }
    }
  }

  claim every step in result { names_each_die_once(step) }

  // An instruction is skipped for a stop exactly when an earlier one stopped.
  claim every at, step in result {
    (step == :skipped(:after_stop)) == result[..at].has(:stopped)
  }

  // What each step says happened is true, whether its instruction acted or was skipped.
  claim every at, card in program {
    is_true_account(result[at], card, result[..at], roll, wheels)
  }

  var steps = List<Step>()
  for card in program { steps.push(carry_out(card, steps, roll, wheels)) }
  steps
}

spec fn names_each_die_once(step: Step) -> Bool {
  :claimed(dice, _) = step else return true
  dice.size == 1 or (dice.size == 2 and dice[0] != dice[1])
}

// When each kind of step may be given for a card. Only one kind fits any case, so this says both
// that a reason is true, and that a card acts whenever it can.
pub spec fn is_true_account(
  step: Step,
  card: Card,
  earlier: [Step],
  roll: Roll,
  wheels: Wheels,
) -> Bool {
  if earlier.has(:stopped) { return step == :skipped(:after_stop) }
  free = unclaimed(earlier)
  match card {
    :stop_if(condition) => match step {
      :stopped => holds(condition, earlier, roll, wheels)
      :skipped(:condition_not_met) => not holds(condition, earlier, roll, wheels)
      else => false
    }
    :send(pick, target) => {
      room = safe_limit(target, earlier, roll, wheels)
      match step {
        :claimed(dice, outlet) => names_each_die_once(step)
          and outlet == outlet_for(target, wheels)
          and (every die in dice { free.has(die) })
          and pick.names(dice, roll, free, room)
        :skipped(:no_die_fits) => not free.is_empty() and pick.names([], roll, free, room)
        :skipped(:no_dice_left) => free.is_empty()
        else => false
      }
    }
    :best_fit(side) =>
      is_true_fit(step, side, wheels.on(side), pips_sent(:wheel(side), earlier, roll), roll, free)
    :spare_cell => step == :charged
  }
}

// `power` is what the wheel already has. Where several reasons for a skip hold, the first is given.
pub spec fn is_true_fit(
  step: Step,
  side: Side,
  wheel: Wheel,
  power: Int,
  roll: Roll,
  free: [Die],
) -> Bool {
  if free.is_empty() { return step == :skipped(:no_dice_left) }
  if wheel.depth == 0 { return step == :skipped(:wheel_clear) }
  if not can_exceed(0, wheel, power, roll, free) { return step == :skipped(:band_missed) }
  if not can_exceed(merit(wheel, power), wheel, power, roll, free) {
    return step == :skipped(:none_better)
  }

  :claimed(dice, outlet) = step else return false
  names_each_die_once(step)
    and outlet == :wheel(side)
    and (every die in dice { free.has(die) })
    and is_unbeaten(choice_of(dice), wheel, power, roll, free)
}

// What a stop card says, in its own words.
spec fn holds(condition: Condition, earlier: [Step], roll: Roll, wheels: Wheels) -> Bool {
  free = unclaimed(earlier)
  match condition {
    :two_match => any a in free {
      any b in free { a != b and roll[a] == roll[b] }
    }
    :six_remains => any die in free { roll[die] == 6 }
    :wheel_grips => would_climb(wheels.left, pips_sent(:wheel(:left), earlier, roll))
      or would_climb(wheels.right, pips_sent(:wheel(:right), earlier, roll))
  }
}

// A wheel that's already clear has nowhere to climb.
spec fn would_climb(wheel: Wheel, power: Int) -> Bool {
  wheel.depth > 0 and wheel.least_power() <= power <= wheel.most_power()
}

// The highest face that wouldn't take the target over its band, on top of what it already has.
pub spec fn safe_limit(target: Target, earlier: [Step], roll: Roll, wheels: Wheels) -> Int {
  left = wheels.left.most_power() - pips_sent(:wheel(:left), earlier, roll)
  right = wheels.right.most_power() - pips_sent(:wheel(:right), earlier, roll)
  match target {
    :left => left
    :right => right
    :deeper => if wheels.left.depth >= wheels.right.depth { left } else { right }
    :battery => 6
  }
}

pub fn unclaimed(steps: [Step]) -> List<Die> {
  claim every die: Die {
    result.has(die) == every step in steps { not step.has_claimed(die) }
  }

  all_dice.filter(die => not steps.any(step => step.has_claimed(die)))
}

// The pips that these steps have sent to an outlet.
pub fn power_to(outlet: Outlet, steps: [Step], roll: Roll) -> Int {
  claim result == pips_sent(outlet, steps, roll)
  claim 0 <= result <= 12 * steps.size
  claim never panics

  steps.sum(step => if step is :claimed(dice, to) and to == outlet { pips(roll, dice) } else { 0 })
}

pub spec fn pips_sent(outlet: Outlet, steps: [Step], roll: Roll) -> Int {
  steps.sum(step => {
    if step is :claimed(dice, to) and to == outlet { dice.sum(die => Int(roll[die])) } else { 0 }
  })
}

// The same, counted die by die.
pub spec fn faces_sent(outlet: Outlet, steps: [Step], roll: Roll) -> Int {
  all_dice.sum(die => if was_sent(die, outlet, steps) { Int(roll[die]) } else { 0 })
}

spec fn was_sent(die: Die, outlet: Outlet, steps: [Step]) -> Bool {
  steps.any(step => step.has_claimed(die) and step is :claimed(_, to) and to == outlet)
}

pub proof fn power_counts_each_die_once(outlet: Outlet, steps: [Step], roll: Roll) {
  require every step in steps { names_each_die_once(step) }
  require every later, step in steps {
    every earlier in 0..later {
      every die: Die {
        not (step.has_claimed(die) and steps[earlier].has_claimed(die))
      }
    }
  }

  claim pips_sent(outlet, steps, roll) == faces_sent(outlet, steps, roll)

  last = steps.last() else return
  earlier = steps[..steps.size - 1]
  power_counts_each_die_once(outlet, earlier, roll)
  prove every die: Die {
    was_sent(die, outlet, steps)
      == (was_sent(die, outlet, earlier) or was_sent(die, outlet, [last]))
  }

  prove every die: Die {
    not (was_sent(die, outlet, earlier) and was_sent(die, outlet, [last]))
  }

  prove pips_sent(outlet, [last], roll) == faces_sent(outlet, [last], roll)
  prove pips_sent(outlet, steps, roll)
    == pips_sent(outlet, earlier, roll) + pips_sent(outlet, [last], roll)
  prove faces_sent(outlet, steps, roll)
    == faces_sent(outlet, earlier, roll) + faces_sent(outlet, [last], roll)
}

fn carry_out(card: Card, earlier: [Step], roll: Roll, wheels: Wheels) -> Step {
  // Dice go only where the card says, and a stop card or a spare cell never takes any.
  claim if result is :claimed(_, outlet) {
    match card {
      :send(_, :left) => outlet == :wheel(:left)
      :send(_, :right) => outlet == :wheel(:right)
      :send(_, :deeper) => outlet == :wheel(wheels.deeper_side())
      :send(_, :battery) => outlet == :battery
      :best_fit(side) => outlet == :wheel(side)
      :stop_if(_) | :spare_cell => false
    }
  }

  // A report that blames a lack of dice is telling the truth.
  claim if result == :skipped(:no_dice_left) {
    every die: Die {
      any step in earlier { step.has_claimed(die) }
    }
  }

  claim is_true_account(result, card, earlier, roll, wheels)

  if earlier.has(:stopped) { return :skipped(:after_stop) }
  match card {
    :send(pick, target) => claim_dice(pick, outlet_for(target, wheels), earlier, roll, wheels)
    :stop_if(condition) if is_met(condition, earlier, roll, wheels) => :stopped
    :stop_if(_) => :skipped(:condition_not_met)
    :best_fit(side) => claim_best_fit(side, earlier, roll, wheels.on(side))
    :spare_cell => :charged
  }
}

fn claim_best_fit(side: Side, earlier: [Step], roll: Roll, wheel: Wheel) -> Step {
  spec had = pips_sent(:wheel(side), earlier, roll)
  claim is_true_fit(result, side, wheel, had, roll, unclaimed(earlier))

  // The dice that it spends always leave the wheel climbing, and never less than it would have.
  claim if result is :claimed(dice, _) {
    depth = wheel.driven(power_to(:wheel(side), earlier, roll) + pips(roll, dice)).depth
    depth < wheel.depth and depth <= wheel.driven(power_to(:wheel(side), earlier, roll)).depth
  }

  free = unclaimed(earlier)
  if free.is_empty() { return :skipped(:no_dice_left) }
  if wheel.depth == 0 { return :skipped(:wheel_clear) }
  power = power_to(:wheel(side), earlier, roll)
  dice = best_dice(wheel, power, roll, free)
  reached = lift(wheel, power + pips(roll, dice))
  if reached == 0 { return :skipped(:band_missed) }
  if reached <= lift(wheel, power) { :skipped(:none_better) } else { :claimed(dice, :wheel(side)) }
}

fn claim_dice(pick: Pick, outlet: Outlet, earlier: [Step], roll: Roll, wheels: Wheels) -> Step {
  free = unclaimed(earlier)
  if free.is_empty() { return :skipped(:no_dice_left) }
  dice = pick.choose(roll, free, room_at(outlet, earlier, roll, wheels))
  if dice.is_empty() { :skipped(:no_die_fits) } else { :claimed(dice, outlet) }
}

// How many more pips an outlet can safely take. Any one die is safe for the battery.
pub fn room_at(outlet: Outlet, earlier: [Step], roll: Roll, wheels: Wheels) -> Int {
  :wheel(side) = outlet else return 6
  wheels.on(side).most_power() - power_to(outlet, earlier, roll)
}

fn outlet_for(target: Target, wheels: Wheels) -> Outlet {
  match target {
    :left => :wheel(:left)
    :right => :wheel(:right)
    :deeper => :wheel(wheels.deeper_side())
    :battery => :battery
  }
}

fn is_met(condition: Condition, earlier: [Step], roll: Roll, wheels: Wheels) -> Bool {
  match condition {
    :two_match => not highest_pair(roll, unclaimed(earlier)).is_empty()
    :six_remains => unclaimed(earlier).any(die => roll[die] == 6)
    :wheel_grips => Side.all.any(side => {
      wheels.on(side).traction(power_to(:wheel(side), earlier, roll)) is :grips | :surges
    })
  }
}
