import ./dice { all_dice }

test "each pick finds its own dice in one roll" {
  roll: Roll = [4, 6, 1, 3]
  expect Pick.highest.choose(roll, all_dice, 0) == [1]
  expect Pick.lowest.choose(roll, all_dice, 0) == [2]
  expect Pick.highest_odd.choose(roll, all_dice, 0) == [3]
  expect Pick.highest_even.choose(roll, all_dice, 0) == [1]
  expect Pick.highest_safe.choose(roll, all_dice, 4) == [0]
  expect Pick.two_lowest.choose(roll, all_dice, 0) == [2, 3]
  expect Pick.pair.choose(roll, all_dice, 0).is_empty()
}

test "a die that's gone isn't picked" {
  expect Pick.highest.choose([4, 6, 1, 3], [0, 2, 3], 0) == [0]
  expect Pick.pair.choose([5, 2, 5, 3], [1, 2, 3], 0).is_empty()
  expect Pick.two_lowest.choose([5, 2, 5, 3], [1], 0).is_empty()
}

test "the higher of two pairs is picked, and only two of three alike" {
  expect Pick.pair.choose([2, 5, 2, 5], all_dice, 0) == [1, 3]
  expect Pick.pair.choose([3, 3, 6, 3], all_dice, 0) == [0, 1]
}

test "a tie goes to the earlier die" {
  expect Pick.highest.choose([2, 5, 5, 2], all_dice, 0) == [1]
  expect Pick.lowest.choose([2, 5, 5, 2], all_dice, 0) == [0]
}
