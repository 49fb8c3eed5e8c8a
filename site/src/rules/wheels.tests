fn depths_by_power(soil: Soil, depth: Depth) -> List<Int> {
  List.filled_by(11, power => Int(Wheel { soil, depth }.driven(power).depth))
}

test "each soil has its own band of power, with a double climb in the middle" {
  // The power runs from 0 to 10.
  expect depths_by_power(:sand, 3) == [3, 3, 3, 3, 2, 2, 1, 2, 2, 4, 4]
  expect depths_by_power(:gravel, 3) == [3, 3, 3, 3, 3, 2, 1, 2, 4, 4, 4]
  expect depths_by_power(:dust, 3) == [3, 3, 3, 3, 2, 1, 2, 4, 4, 4, 4]
  expect depths_by_power(:clay, 3) == [3, 3, 3, 3, 3, 3, 2, 1, 2, 4, 4]
}

test "a wheel that's clear can dig itself back in" {
  expect depths_by_power(:gravel, 0) == [0, 0, 0, 0, 0, 1, 1, 1, 1, 1, 1]
}

test "a wheel that's clear has nothing to grip" {
  expect [0, 3, 4, 5].map(power => Wheel { soil: :gravel, depth: 0 }.traction(power))
    == [:coasts, :coasts, :coasts, :spins]
}

test "a wheel can't sink through bedrock" {
  expect Wheel { soil: :gravel, depth: bedrock }.driven(20).depth == bedrock
}

test "the left wheel counts as the deeper when they're level" {
  level = Wheel { soil: :gravel, depth: 2 }
  expect Wheels { left: level, right: level }.deeper_side() == :left
  expect Wheels { left: level, right: Wheel { soil: :dust, depth: 3 } }.deeper_side() == :right
}
