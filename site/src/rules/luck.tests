import ./samples { high_left, in_gravel }

test "the expected climb averages every roll, whatever was rolled" {
  // At depth 2, the highest die climbs 1 on a 4 or a 6, and 2 on a 5.
  report = work_sol(in_gravel(2, 2), [high_left], [1, 1, 1, 1])
  expect climb(report) == 0
  expect expected_climb([report]) == F64(175 + 671 + 2 * 369) / 1296.0
}

test "digging in counts against the climb" {
  expect climb(work_sol(in_gravel(1, 2), [high_left], [6, 1, 1, 1])) == -1
}
