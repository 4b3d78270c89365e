import ./dams { given_dam, given_with_low_bays, small_given }
import ./request { NotchFlow }
import ./settings { Conflict }
import ./slow_model

// A dam whose gates are free and pass 100 for each notch. Each list sets a field of as many gates
// as it has values, from the left.
fn dam(
  present: [Notch],
  gap: Limit = 2,
  flows: [NotchFlow] = [],
  target: [Notch?] = [],
  top_notch: [Notch] = [],
  keep_open: [Notch] = [],
) -> GivenRequest {
  var given = given_dam(present, List<Notch?>.filled(present.size, none), gap, 1000)
  for i, flow in flows { given.gates[i].flow_per_notch = flow }
  for i, notch in target { given.gates[i].target = notch }
  for i, notch in top_notch { given.gates[i].top_notch = notch }
  for i, notch in keep_open { given.gates[i].keep_open = notch }
  given
}

fn compare_with_model(given: GivenRequest) {
  listed = slow_model.all_settings(given)
  totals = listed.map(setting => slow_model.total(given, setting))
  (some(least), some(greatest)) = (totals.min(), totals.max()) else {
    expect targets(given, 0) fails Conflict { .. }
    return
  }

  for release in max(least - 1, 0)..=greatest + 1 {
    if least <= release <= greatest {
      expect targets(given, release).map(notch => Int(notch))
        == slow_model.targets(given, listed, release)
    } else {
      refusal = OutOfReach { release, least, greatest }
      expect targets(given, release) fails OutOfReach(found) and found == refusal
    }
  }
}

test "the lowest gate opens first, then the one nearest the middle, then the left" {
  expect targets(dam([2, 2, 1]), 699) == [2, 2, 2]
  expect targets(dam([0, 0, 0, 0]), 100) == [0, 1, 0, 0]
  expect targets(dam([0, 0, 0, 0]), 300) == [1, 1, 1, 0]
}

test "the highest gate closes first, then the one furthest from the middle, then the right" {
  expect targets(dam([2, 3, 2]), 699) == [2, 2, 2]
  expect targets(dam([1, 1, 1, 1]), 300) == [1, 1, 1, 0]
  expect targets(dam([1, 1, 1, 1]), 100) == [0, 1, 0, 0]
}

test "opening and closing pass over a gate that's too large" {
  shut = dam([0, 0], gap: 3, flows: [350, 100])
  expect targets(shut, 300) == [0, 3]
  expect targets(shut, 350) == [1, 0]

  open = dam([2, 1], gap: 3, flows: [350, 100])
  expect targets(open, 700) == [2, 0]
  expect targets(open, 799) == [2, 0]
}

test "a lower release reopens what fits, but takes no gate above where it began" {
  expect targets(dam([1, 1, 3, 3], flows: [100, 350, 100, 350]), 300) == [1, 0, 2, 0]
  expect targets(dam([1, 1], flows: [100, 350]), 300) == [1, 0]
}

test "if every notch would cut below the release, the smallest gate closes" {
  expect targets(dam([1, 1, 1], flows: [10, 10, 1000]), 1019) == [0, 1, 1]
  expect targets(dam([1, 2, 1], flows: [10, 10, 1000]), 1029) == [1, 1, 1]
}

test "other targets may come closer, as README.md says" {
  expect targets(dam([2, 2], flows: [200, 300]), 600) == [1, 1]
}

test "if a given target moves a gate, none reopens above where step 3 began" {
  given = dam([1, 1, 0], flows: [100, 350, 10], target: [none, none, 1])
  expect targets(given, 310) == [1, 0, 1]
}

test "with a gap of 0, the gates take each notch together" {
  expect targets(dam([2, 2, 2], gap: 0), 1199) == [3, 3, 3]
  expect targets(dam([2, 2, 2], gap: 0), 899) == [2, 2, 2]
  expect targets(dam([2, 2, 2], gap: 0), 599) == [1, 1, 1]
}

test "a gate is lifted to its keep_open only as far as the release goes, and never against it" {
  given = dam([0, 2, 2, 2, 2], keep_open: [3, 0, 0, 0, 0])
  expect targets(given, 399) fails OutOfReach { least: 400, .. }
  expect targets(given, 400) == [0, 1, 1, 1, 1]
  expect targets(given, 700) == [0, 2, 2, 2, 1]
  expect targets(given, 800) == [0, 2, 2, 2, 2]
  expect targets(given, 900) == [1, 2, 2, 2, 2]
  expect targets(given, 1099) == [2, 2, 2, 2, 2]
  expect targets(given, 1100) == [3, 2, 2, 2, 2]
}

test "a gate that's below its keep_open closes no further, and is the first to open" {
  given = dam([3, 3, 3], gap: 9, keep_open: [0, 0, 5])
  expect targets(given, 500) == [1, 1, 3]
  expect targets(given, 1000) == [3, 3, 4]
}

test "if a release can't lift every bay, the one that adds the least flow goes first" {
  expect targets(dam([0, 2, 2, 0, 0], keep_open: [1, 0, 0, 0, 3]), 500) == [1, 2, 2, 0, 0]
  expect targets(dam([0, 0, 2, 2, 2, 1, 0], keep_open: [3, 0, 0, 0, 0, 0, 2]), 1000)
    == [1, 0, 2, 2, 2, 1, 2]
}

test "of two bays whose lifts add the same flow, the left goes first" {
  expect targets(dam([0, 2, 2, 2, 0], keep_open: [2, 0, 0, 0, 2]), 900) == [2, 2, 2, 2, 1]
}

test "a bay is lifted part of the way before its neighbor opens" {
  expect targets(dam([0, 0, 1, 1, 1, 0, 0], keep_open: [3, 0, 0, 0, 0, 0, 0]), 400)
    == [1, 0, 1, 1, 1, 0, 0]
}

test "what's too little for a large bay goes to the other gates" {
  large_bay = dam([0, 2, 2, 2, 2], flows: [1000], keep_open: [1])
  expect targets(large_bay, 1700) == [0, 2, 4, 6, 5]

  capped = dam([0, 2, 2, 2, 2], flows: [1000], top_notch: [999, 999, 999, 3], keep_open: [1])
  expect targets(capped, 1700) == [0, 2, 4, 3, 5]
}

test "if a given target moves a gate, the others close to lift one to its keep_open" {
  moved = dam([0, 2, 2, 2, 2], target: [none, none, none, none, 1], keep_open: [3, 0, 0, 0, 0])
  expect targets(moved, 700) == [3, 1, 1, 1, 1]

  held = dam([0, 2, 2, 2, 2], target: [none, none, none, none, 2], keep_open: [3, 0, 0, 0, 0])
  expect targets(held, 700) == [0, 2, 2, 1, 2]
}

test "the widest gap and the largest release overflow nothing" {
  given = dam([0, 999, 0], gap: Int.max_value())
  expect targets(given, 299_700) == [999, 999, 999]
  expect targets(given, 0) == [0, 0, 0]
  expect targets(given, Int.max_value()) fails OutOfReach { least: 0, greatest: 299_700, .. }
}

test "every release gets the targets or the refusal that the slow model gives" (seed: u64) {
  set_time_limit(120s)
  compare_with_model(small_given(seed))
}

test "so does every release for a dam with several bays below their keep_open" (seed: u64) {
  set_time_limit(120s)
  compare_with_model(given_with_low_bays(seed))
}
