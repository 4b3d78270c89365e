// Why the ramps from each gate's floor and ceiling give the least and the greatest setting.
part of settings

spec fn are_compatible(given: GivenRequest, high: Int, low: Int) -> Bool {
  0 <= high < given.gates.size
    and 0 <= low < given.gates.size
    and floor(given, high) - ceiling(given, low) <= reach(given, high, low)
}

spec fn has_no_conflict(given: GivenRequest) -> Bool {
  every high in 0..given.gates.size {
    every low in 0..given.gates.size { are_compatible(given, high, low) }
  }
}

// The notch is on the highest of the ramps that go down from the floors.
spec fn is_least(given: GivenRequest, i: Int, notch: Int) -> Bool {
  0 <= i < given.gates.size
    and (every j in 0..given.gates.size { notch >= floor(given, j) - reach(given, i, j) })
    and any j in 0..given.gates.size { notch == floor(given, j) - reach(given, i, j) }
}

spec fn is_greatest(given: GivenRequest, i: Int, notch: Int) -> Bool {
  0 <= i < given.gates.size
    and (every j in 0..given.gates.size { notch <= ceiling(given, j) + reach(given, i, j) })
    and any j in 0..given.gates.size { notch == ceiling(given, j) + reach(given, i, j) }
}

proof fn least_is_setting(given: GivenRequest, least: [Notch]) {
  require has_no_conflict(given) and least.size == given.gates.size
  require every i in 0..least.size { is_least(given, i, least[i]) }
  claim is_setting(given, least)
}

proof fn greatest_is_setting(given: GivenRequest, greatest: [Notch]) {
  require has_no_conflict(given) and greatest.size == given.gates.size
  require every i in 0..greatest.size { is_greatest(given, i, greatest[i]) }
  claim is_setting(given, greatest)
}

pub proof fn stays_within_reach(given: GivenRequest, notches: [Notch]) {
  require target_rules.is_within_limits(given, notches)
  claim if is_setting(given, notches) {
    every i in 0..notches.size { floor(given, i) <= notches[i] <= ceiling(given, i) }
  }

  claim every a in 0..notches.size {
    every b in 0..notches.size { (notches[a] - notches[b]).abs() <= reach(given, a, b) }
  }
}
