import ./samples { high_left, high_right, in_gravel, low_battery }

const left_first: Orders = [high_left, high_right, low_battery]
const right_first: Orders = [high_right, high_left, low_battery]

test "a sol's report arrives only once the next sol's orders have gone" {
  var mission = Mission(in_gravel(3, 3))
  mission.send(left_first, [1, 1, 1, 1])
  expect mission.reports.is_empty() and mission.last_heard() == in_gravel(3, 3)
  expect mission.next_sol() == 2

  mission.send(right_first, [6, 5, 2, 1])
  expect mission.reports.map(report => report.cards) == [left_first]
  expect mission.last_heard() == in_gravel(1, 2, charge: 17, capacity: 18)
  expect mission.in_flight == right_first and mission.next_sol() == 3
}

test "orders that reach a rover that's already free are never run" {
  var mission = Mission(in_gravel(1, 1))
  mission.send(left_first, [1, 1, 1, 1])
  mission.send(right_first, [4, 4, 1, 1])
  expect mission.fate() == :free

  mission.send(left_first, [6, 6, 6, 6])
  mission.listen([6, 6, 6, 6])
  expect mission.fate() == :free and mission.reports.size == 1
}

test "listening brings the last report in, and leaves nothing in flight" {
  var mission = Mission(in_gravel(3, 3, charge: 2))
  mission.send(left_first, [1, 1, 1, 1])
  mission.listen([1, 1, 1, 1])
  expect mission.fate() == :silent and mission.in_flight is none
}
