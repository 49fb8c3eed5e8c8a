// The left wheel grips from 4 to 6, and the right from 6 to 8.
const bogged = Wheels {
  left: Wheel { soil: :gravel, depth: 2 },
  right: Wheel { soil: :gravel, depth: 4 },
}

const left = Outlet.wheel(:left)
const right = Outlet.wheel(:right)

test "the same cards in another order claim other dice" {
  (to_left, to_right) = (Card.send(:highest, :left), Card.send(:highest, :right))
  expect run([to_left, to_right], [2, 6, 5, 1], bogged)
    == [:claimed([1], left), :claimed([2], right)]
  expect run([to_right, to_left], [2, 6, 5, 1], bogged)
    == [:claimed([1], right), :claimed([2], left)]
}

test "a stop looks only at the dice that remain, and skips all that follows" {
  program: List<Card> = [:send(:highest, :left), :stop_if(:two_match), :send(:lowest, :right)]
  expect run(program, [3, 6, 3, 1], bogged)[1..] == [:stopped, :skipped(:after_stop)]
  expect run(program, [6, 6, 3, 1], bogged)[1..]
    == [:skipped(:condition_not_met), :claimed([3], right)]
}

test "a six that has been claimed doesn't stop the rover" {
  program: List<Card> = [:send(:highest, :left), :stop_if(:six_remains)]
  expect run(program, [6, 2, 3, 1], bogged)[1] == :skipped(:condition_not_met)
  expect run(program, [6, 2, 6, 1], bogged)[1] == :stopped
}

test "a stop for grip waits for a wheel to be inside its band" {
  program: List<Card> = [:send(:two_lowest, :left), :stop_if(:wheel_grips)]
  expect run(program, [1, 2, 6, 6], bogged)[1] == :skipped(:condition_not_met)
  expect run(program, [2, 2, 6, 6], bogged)[1] == :stopped
  expect run(program, [2, 3, 6, 6], bogged)[1] == :stopped
  expect run(program, [3, 4, 6, 6], bogged)[1] == :skipped(:condition_not_met)
}

test "a wheel that's already clear doesn't set off a stop for grip" {
  // The clear wheel gets no power, and then a power that's in the middle of its band.
  half_clear = Wheels { ..bogged, left: Wheel { soil: :gravel, depth: 0 } }
  program: List<Card> = [:stop_if(:wheel_grips), :send(:lowest, :left), :stop_if(:wheel_grips)]
  expect run(program, [3, 4, 6, 6], half_clear)
    == [:skipped(:condition_not_met), :claimed([0], left), :skipped(:condition_not_met)]
}

test "a safe die allows for the power that its wheel already has" {
  program: List<Card> = [:send(:highest, :deeper), :send(:highest_safe, :right)]
  expect run(program, [5, 4, 3, 1], bogged) == [:claimed([0], right), :claimed([2], right)]
  expect run(program, [6, 4, 3, 3], bogged)[1] == :skipped(:no_die_fits)
}

test "an instruction that finds every die gone says so" {
  program: List<Card> = [:send(:two_lowest, :left), :send(:pair, :right), :send(:lowest, :battery)]
  expect run(program, [1, 5, 2, 5], bogged)[2] == :skipped(:no_dice_left)
}

test "every pip goes to one place, or stays unused" (
  program: List<Card>,
  roll: Roll,
  wheels: Wheels,
) {
  steps = run(program, roll, wheels)
  sent = [left, right, Outlet.battery].sum(outlet => power_to(outlet, steps, roll))
  expect sent + pips(roll, unclaimed(steps)) == pips(roll, all_dice)
}
