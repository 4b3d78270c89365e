import ./dams { given_dam, small_given }
import ./slow_model

test "the gates ramp away from one that's fixed" {
  expect bounds(given_dam([5, 5, 5, 5, 5], [none, 5, none, none, none], 2, 100))
    == Bounds { least: [3, 5, 3, 1, 0], greatest: [7, 5, 7, 9, 11] }
}

test "a gate that can't move is fixed, and a top notch holds its neighbors down" {
  var given = given_dam([1, 1, 1, 1], [none, none, none, none], 2, 100)
  given.gates[3].top_notch = 2
  expect bounds(given) == Bounds { least: [0, 0, 0, 0], greatest: [8, 6, 4, 2] }

  if each(true, false) {
    given.gates[0].out_of_service = true
  } else {
    given.gates[0].flow_per_notch = 101
  }

  expect bounds(given) == Bounds { least: [1, 0, 0, 0], greatest: [1, 3, 4, 2] }
}

test "the widest gap leaves the gates independent" {
  expect bounds(given_dam([0, 0, 0, 0], [999, none, none, 0], Int.max_value(), 100))
    == Bounds { least: [999, 0, 0, 0], greatest: [999, 999, 999, 0] }
}

test "gates conflict if the ramp between them would be too steep" {
  expect bounds(given_dam([0, 0, 0], [0, none, 4], 2, 100)) succeeds
  expect bounds(given_dam([0, 0, 0], [0, none, 5], 2, 100)) fails Conflict {
    high: 3,
    is_high_fixed: true,
    at_least: 5,
    low: 1,
    at_most: 0,
  }
}

test "a keep_open holds a free gate and its neighbors up, and not down" {
  var given = given_dam([0, 0, 0], [none, none, none], 2, 100)
  given.gates[0].keep_open = 3
  expect bounds(given) == Bounds { least: [3, 1, 0], greatest: [999, 999, 999] }
}

test "a fixed gate stays fixed, whatever its keep_open" {
  var given = given_dam([1, 1], [none, none], 2, 100)
  given.gates[0].keep_open = 9
  match each(0, 1, 2) {
    0 => given.gates[0].target = 1
    1 => given.gates[0].out_of_service = true
    else => given.gates[0].flow_per_notch = 101
  }

  expect bounds(given) == Bounds { least: [1, 0], greatest: [1, 3] }
}

test "the bounds are those that a list of every setting has" (seed: u64) {
  given = small_given(seed)
  listed = slow_model.all_settings(given)
  if listed.is_empty() {
    expect bounds(given) fails Conflict { .. }
    return
  }

  Bounds { least, greatest } = bounds(given)
  for i in 0..given.gates.size {
    notches = listed.map(setting => setting[i])
    expect notches.min() == least[i] and notches.max() == greatest[i]
  }
}
