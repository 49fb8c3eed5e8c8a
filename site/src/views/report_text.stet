// Puts a report into words: what each instruction did or why it didn't, and what came of it.
import ../rules/cards { Card, highest_pair }
import ../rules/dice { Die }
import ../rules/program { Outlet, Skip, power_to, unclaimed }
import ../rules/rover { Report, cell_charge, charge_gained, charge_spent, rest_bonus }
import ../rules/wheels { Side, Wheel }

pub fn explain_step(report: Report, position: Size) -> Text {
  require position < report.steps.size

  // A panic would blank the report, so every step has to have its words.
  claim never panics

  left_over = unclaimed(report.steps[..position])
  match report.steps[position] {
    :claimed(dice, outlet) => "Claimed {faces(report, dice)} for the {outlet_name(outlet)}."
    :stopped => "Stopped: {why_it_stopped(report, position)}. Resting gave {rest_bonus} charge."
    :charged => "Added {cell_charge} charge, and kept the capacity from fading."
    :skipped(:after_stop) => "Skipped: instruction {stop_number(report)} had stopped the rover."
    :skipped(:no_dice_left) => "Skipped: every die had been claimed."
    :skipped(reason) if report.cards[position] is :best_fit(side) =>
      "Skipped: {why_nothing_fit(report, position, side, reason)}."
    :skipped(_) => "Skipped: {what_was_missing(report.cards[position], faces(report, left_over))}."
  }
}

fn stop_number(report: Report) -> Int {
  (report.steps.find(:stopped) else panic("nothing stopped the rover")) + 1
}

fn why_it_stopped(report: Report, position: Size) -> Text {
  :stop_if(condition) = report.cards[position] else panic("only a stop card stops the rover")
  match condition {
    :two_match => "{faces(report, highest_pair(report.roll, unclaimed(report.steps)))} matched"
    :six_remains => "a 6 remained"
    :wheel_grips => "a wheel had grip"
  }
}

fn what_was_missing(card: Card, left_over: Str) -> Text {
  match card {
    :stop_if(:wheel_grips) => "neither wheel had grip"
    _ if left_over.is_empty() => "no dice remained to check"
    :stop_if(:six_remains) => "no 6 remained, only {left_over}"
    :stop_if(:two_match) | :send(:pair, _) => "no pair remained, only {left_over}"
    :send(:highest_odd, _) => "no odd die remained, only {left_over}"
    :send(:highest_even, _) => "no even die remained, only {left_over}"
    :send(:highest_safe, _) => "any die that remained ({left_over}) would have spun the wheel"
    :send(:two_lowest, _) => "it needs two dice, and only the {left_over} remained"
    :send(:highest | :lowest, _) => panic("any die suits this card")
    :best_fit(_) | :spare_cell => panic("a tool has reasons of its own")
  }
}

fn why_nothing_fit(report: Report, position: Size, side: Side, reason: Skip) -> Text {
  if reason == :wheel_clear { return "the {side.name} wheel was already clear" }
  earlier = report.steps[..position]
  power = power_to(:wheel(side), earlier, report.roll)
  remaining = "with only {faces(report, unclaimed(earlier))} left"
  if reason == :none_better {
    return "no choice bettered the {power} that the wheel had, {remaining}"
  }

  head_start = if power == 0 { "" } else { " on top of the {power} that the wheel had" }
  "no choice landed in the band ({band(report.before.wheels.on(side))}){head_start}, {remaining}"
}

// The faces of some dice, as in "1, 5 and 3".
fn faces(report: Report, dice: [Die]) -> Text {
  shown = dice.map(die => "{report.roll[die]}")
  if shown.size < 2 { return shown.join("") }
  "{shown[..shown.size - 1].join(", ")} and {shown[shown.size - 1]}"
}

fn outlet_name(outlet: Outlet) -> Text {
  if outlet is :wheel(side) { "{side.name} wheel" } else { "battery" }
}

// The name of an outlet's color, which also serves as a short name for it.
pub fn tone(outlet: Outlet) -> Text {
  if outlet is :wheel(side) { side.name } else { "battery" }
}

pub fn wheel_headline(report: Report, side: Side) -> Text {
  (from, to) = (report.before.wheels.on(side).depth, report.after.wheels.on(side).depth)
  match report.traction(side) {
    :coasts => "Stayed clear"
    :idle | :too_weak => "Stayed at {from}"
    :spins if to == from => "Spun on bedrock"
    :spins => "Dug in, {from} → {to}"
    :grips | :surges if to == 0 => "Climbed clear"
    :grips | :surges => "Climbed, {from} → {to}"
  }
}

pub fn wheel_detail(report: Report, side: Side) -> Text {
  (power, wheel) = (report.power(side), report.before.wheels.on(side))
  match report.traction(side) {
    :coasts if power == 0 => "No power, and it needed none."
    :coasts => "Power {power}, and it could take {wheel.most_power()}."
    :idle => "No power, and it needed {band(wheel)}."
    :too_weak => "Power {power} was too little for {band(wheel)}."
    :grips => "Power {power} was within {band(wheel)}."
    :surges => "Power {power} was ideal for {band(wheel)}."
    :spins => "Power {power} was over the limit of {wheel.most_power()}."
  }
}

pub fn band(wheel: Wheel) -> Text { "{wheel.least_power()}–{wheel.most_power()}" }

pub fn battery_detail(report: Report) -> Text {
  (spent, gained) = (charge_spent(report.steps), charge_gained(report.steps, report.roll))
  spilled = report.before.charge + gained - spent - report.after.capacity
  var text = if gained == 0 { "Spent {spent}." } else { "Spent {spent} and gained {gained}." }
  if spilled > 0 { text.add(" It had no room for {spilled}.") }
  text
}
