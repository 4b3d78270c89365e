import ./dams { given_dam }

test "a request that has an obstacle never reaches the planner" {
  expect settle(given_dam([0, 0], [1, 3], 1, 100)) fails Obstacle(:target_gap(1))
}

test "gates that can't move together are only an obstacle to a release that would move them" {
  locked = given_dam([0, 0], [none, none], 0, 199)
  expect settle(GivenRequest { ..locked, release: 199 }).target() == [0, 0]
  expect settle(GivenRequest { ..locked, release: 200 }) fails Obstacle(:all_must_move_together)

  free = given_dam([0, 0], [none, none], 0, 200)
  expect settle(GivenRequest { ..free, release: 200 }).target() == [1, 1]
}
