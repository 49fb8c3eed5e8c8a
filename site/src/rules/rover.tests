import ./samples { high_left, high_right, in_gravel, low_battery }

test "each wheel answers its own dice, and the battery pays for each die" {
  report = work_sol(in_gravel(2, 4), [:send(:two_lowest, :right), high_left], [3, 4, 6, 5])
  expect (report.power(:left), report.traction(:left)) == (6, :grips)
  expect (report.power(:right), report.traction(:right)) == (7, :surges)
  expect report.after == in_gravel(1, 2, charge: 15, capacity: 18)
}

test "too much power digs in, and too little only spends charge" {
  report = work_sol(in_gravel(1, 4), [high_left, high_right], [6, 5, 1, 1])
  expect report.after == in_gravel(2, 4, charge: 16, capacity: 18)
}

test "a die sent to the battery adds its pips, up to what the battery can still hold" {
  expect work_sol(in_gravel(2, 2, charge: 10), [low_battery], [5, 5, 6, 6]).after.charge == 13
  expect work_sol(in_gravel(2, 2, charge: 19), [low_battery], [5, 5, 6, 6]).after.charge == 18
}

test "a stop earns a rest only if it's triggered" {
  tired = in_gravel(2, 2, charge: 10)
  expect work_sol(tired, [:stop_if(:two_match)], [1, 1, 2, 3]).after.charge == 11
  expect work_sol(tired, [:stop_if(:two_match)], [1, 4, 2, 3]).after.charge == 8
}

test "a rest adds to what the battery's dice gave" {
  cards: List<Card> = [low_battery, high_left, :stop_if(:two_match)]
  expect work_sol(in_gravel(2, 2, charge: 10), cards, [2, 4, 4, 6]).after.charge == 10 + 2 + 3 - 3
}

test "a battery that would run out partway is saved by what it gains that sol" {
  cards: List<Card> = [high_left, low_battery]
  expect work_sol(in_gravel(2, 2, charge: 1), cards, [4, 4, 4, 6]).after.charge == 2
}

test "the last unit of charge is enough to escape on" {
  dying = in_gravel(1, 0, charge: 1)
  expect work_sol(dying, [high_left], [4, 1, 1, 1]).after.fate() == :free
  expect work_sol(dying, [high_left], [2, 1, 1, 1]).after.fate() == :silent
}

test "a spare cell adds 6 up to the capacity, which doesn't fade that sol" {
  expect work_sol(in_gravel(2, 2, charge: 10), [:spare_cell], [1, 2, 3, 4]).after
    == in_gravel(2, 2, charge: 14, capacity: 20)
  expect work_sol(in_gravel(2, 2, charge: 19), [:spare_cell], [1, 2, 3, 4]).after
    == in_gravel(2, 2, charge: 20, capacity: 20)
}

test "a spare cell needs no die, but a stop skips it" {
  two = Card.send(:two_lowest, :left)
  spent = work_sol(in_gravel(2, 2, charge: 10), [two, two, :spare_cell], [1, 2, 3, 4])
  expect (spent.steps[2], spent.after.charge) == (:charged, 10)

  stopped = work_sol(in_gravel(2, 2, charge: 10), [:stop_if(:two_match), :spare_cell], [1, 1, 3, 4])
  expect stopped.after == in_gravel(2, 2, charge: 11, capacity: 18)
}
