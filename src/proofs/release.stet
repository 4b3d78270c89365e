// Why single notches always get within one of the release, and why the first lift is the best.
part of release

spec fn is_at_most(low: [Notch], high: [Notch]) -> Bool {
  low.size == high.size and every i in 0..low.size { low[i] <= high[i] }
}

// Both keep the gap, and no gate is higher in `low` than in `high`.
spec fn is_under(given: GivenRequest, low: [Notch], high: [Notch]) -> Bool {
  gap = given.limits.neighbor_gap
  low.size == given.gates.size
    and is_at_most(low, high)
    and keeps_gap(low, gap)
    and keeps_gap(high, gap)
}

// Steps of 1, or of -1, lead from these notches to `end`.
spec fn is_on_course(given: GivenRequest, notches: [Notch], end: [Notch], step: Int) -> Bool {
  (step == 1 and is_under(given, notches, end)) or (step == -1 and is_under(given, end, notches))
}

spec fn is_nearest(given: GivenRequest, bounds: Bounds, notches: [Notch]) -> Bool {
  is_under(given, bounds.least, notches)
    and is_under(given, notches, bounds.greatest)
    and every i, gate in given.gates {
      notches[i] == min(max(gate.present, bounds.least[i]), bounds.greatest[i])
    }
}

spec fn can_step(given: GivenRequest, notches: [Notch], end: [Notch], i: Int, step: Int) -> Bool {
  gap = given.limits.neighbor_gap
  0 <= i < notches.size
    and end.size == notches.size
    and notches[i] != end[i]
    and (i == 0 or (notches[i] + step - notches[i - 1]).abs() <= gap)
    and (i + 1 == notches.size or (notches[i] + step - notches[i + 1]).abs() <= gap)
}

// The notches keep a release's rules on keep_open.
spec fn keeps_bay_rules(given: GivenRequest, release: Int, notches: [Notch]) -> Bool {
  target_rules.closes_none_too_far(given, notches)
    and (is_setting(given, notches) or target_rules.rules_out_settings(given, release))
    and (target_rules.lifts_a_bay(given, notches) or target_rules.rules_out_lifts(given, release))
}

// Below `highest`, no gate could take one more notch within the gap and the release.
spec fn is_full(given: GivenRequest, release: Int, highest: [Notch], notches: [Notch]) -> Bool {
  every higher: List<Notch> {
    every gate in 0..notches.size {
      if target_rules.is_one_higher(higher, notches, gate)
          and is_at_most(higher, highest)
          and keeps_gap(higher, given.limits.neighbor_gap) {
        target_rules.total(given, higher) > release
      }
    }
  }
}

spec fn is_low_bay(given: GivenRequest, i: Int) -> Bool {
  given.gates.get(i) is some(gate)
    and target_rules.is_free(gate, given.limits)
    and gate.present < gate.keep_open
}

// Since there's a setting, no lift needs a fixed gate to move, or any to pass its top.
spec fn can_lift_from(given: GivenRequest, notches: [Notch]) -> Bool {
  is_within_limits(given, notches) and any setting: List<Notch> { is_setting(given, setting) }
}

spec fn is_raised(given: GivenRequest, before: [Notch], after: [Notch]) -> Bool {
  is_at_most(before, after) and is_within_limits(given, after)
}

spec fn lift_fits(given: GivenRequest, notches: [Notch], bay: Int, release: Int) -> Bool {
  notches.size == given.gates.size
    and 0 <= bay < notches.size
    and target_rules.total(given, lifted(given, notches, bay, given.gates[bay].keep_open))
      <= release
}

proof fn totals_are_within(given: GivenRequest, bounds: Bounds) {
  require are_bounds(given, bounds)
  claim every notches: List<Notch> {
    if is_setting(given, notches) {
      target_rules.total(given, bounds.least)
        <= target_rules.total(given, notches)
        <= target_rules.total(given, bounds.greatest)
    }
  }
}

// Lifting any notches to the least gives a setting, so keep_open makes no difference to the
// greatest.
proof fn none_is_above_greatest(given: GivenRequest, bounds: Bounds) {
  require are_bounds(given, bounds)
  claim every notches: List<Notch> {
    if is_within_limits(given, notches) { is_at_most(notches, bounds.greatest) }
  } by {
    raised = range_list(0, given.gates.size).map(i => Notch(max(notches[i], bounds.least[i])))
    prove is_setting(given, raised)
  }
}

// Opening a gate adds flow, so for the present flow, targets that close none open none either.
proof fn only_opens(given: GivenRequest, release: Int) {
  claim every notches: List<Notch> {
    if is_at_most(target_rules.present(given), notches)
        and target_rules.total(given, notches) <= release {
      target_rules.goes_one_way(given, release, notches)
    }
  }
}

proof fn lift_keeps_limits(given: GivenRequest, notches: [Notch], bay: Size, notch: Notch) {
  require can_lift_from(given, notches) and is_low_bay(given, bay)
  require notch <= given.gates[bay].keep_open
  claim is_raised(given, notches, lifted(given, notches, bay, notch))

  prove every setting: List<Notch> {
    if is_setting(given, setting) {
      every i in 0..notches.size { notch - settings.reach(given, bay, i) <= setting[i] }
    }
  } by {
    settings.stays_within_reach(given, setting)
  }
}

// Any targets that get a bay to its keep_open, and close no gate, are at least that bay's lift.
proof fn some_lift_fits(given: GivenRequest, release: Int) {
  require not target_rules.target_moves_a_gate(given)
  require target_rules.total(given, target_rules.present(given)) <= release
  claim target_rules.rules_out_lifts(given, release) or any bay in 0..given.gates.size {
    is_low_bay(given, bay) and lift_fits(given, target_rules.present(given), bay, release)
  }

  prove every notches: List<Notch> {
    every bay in 0..given.gates.size {
      if target_rules.could_end_at(given, release, notches)
          and is_low_bay(given, bay)
          and notches[bay] >= given.gates[bay].keep_open {
        lift_fits(given, target_rules.present(given), bay, release)
      }
    }
  } by {
    settings.stays_within_reach(given, notches)
    prove is_at_most(
      lifted(given, target_rules.present(given), bay, given.gates[bay].keep_open),
      notches,
    )
  }
}

proof fn full_if_none_fits(given: GivenRequest, release: Int, highest: [Notch], notches: [Notch]) {
  require is_under(given, notches, highest)
  claim is_full(given, release, highest, notches) or any i in 0..notches.size {
    can_step(given, notches, highest, i, 1)
      and given.gates[i].flow_per_notch <= release - target_rules.total(given, notches)
  }

  prove every higher: List<Notch> {
    every gate in 0..notches.size {
      if target_rules.is_one_higher(higher, notches, gate)
          and is_at_most(higher, highest)
          and keeps_gap(higher, given.limits.neighbor_gap) {
        can_step(given, notches, highest, gate, 1)
          and target_rules.total(given, higher)
            == target_rules.total(given, notches) + given.gates[gate].flow_per_notch
      }
    }
  }
}

proof fn level_leaves_no_room(given: GivenRequest, release: Int, level: [Notch]) {
  require level.size == given.gates.size and keeps_gap(level, 0) and given.limits.neighbor_gap == 0
  require target_rules.is_close_below(given, release, target_rules.total(given, level))
  claim target_rules.leaves_no_room(given, release, level)
}

// If a gate has to be lifted, every setting opens one, and one that closes none is at least
// `start`.
proof fn lifting_breaks_a_rule(given: GivenRequest, bounds: Bounds, start: [Notch], release: Int) {
  require are_bounds(given, bounds) and is_nearest(given, bounds, start)
  require not target_rules.target_moves_a_gate(given) and release < target_rules.total(given, start)
  claim is_at_most(bounds.least, target_rules.present(given))
    or target_rules.rules_out_settings(given, release)

  prove every notches: List<Notch> {
    if is_setting(given, notches) and target_rules.goes_one_way(given, release, notches) {
      is_at_most(bounds.least, target_rules.present(given)) or is_at_most(start, notches)
    }
  }
}

proof fn step_keeps_course(
  given: GivenRequest,
  before: [Notch],
  end: [Notch],
  gate: Int,
  step: Int,
  after: [Notch],
) {
  require is_on_course(given, before, end, step) and can_step(given, before, end, gate, step)
  require after.size == before.size
  require every i in 0..before.size {
    after[i] == before[i] + if i == gate { step } else { 0 }
  }

  claim is_on_course(given, after, end, step)
  claim target_rules.total(given, after)
    == target_rules.total(given, before) + step * given.gates[gate].flow_per_notch
}

proof fn some_gate_can_step(given: GivenRequest, notches: [Notch], end: [Notch], step: Int) {
  require is_on_course(given, notches, end, step) and given.limits.neighbor_gap > 0
  claim notches == end or any i in 0..notches.size { can_step(given, notches, end, i, step) }

  if range_list(0, notches.size).first_where(i => notches[i] != end[i]) is some(i) {
    follow_blockers(given, notches, end, step, i)
  }
}

// A gate that's short of its end can only be blocked by a neighbor that's further behind, and which
// is then short of its own.
proof fn follow_blockers(
  given: GivenRequest,
  notches: [Notch],
  end: [Notch],
  step: Int,
  gate: Int,
) {
  require is_on_course(given, notches, end, step) and given.limits.neighbor_gap > 0
  require 0 <= gate < notches.size and notches[gate] != end[gate]
  claim any i in 0..notches.size { can_step(given, notches, end, i, step) }
  decreases if step == 1 { notches[gate] } else { 999 - notches[gate] }

  gap = given.limits.neighbor_gap
  if gate > 0 and (notches[gate] + step - notches[gate - 1]).abs() > gap {
    follow_blockers(given, notches, end, step, gate - 1)
  } else if gate + 1 < notches.size and (notches[gate] + step - notches[gate + 1]).abs() > gap {
    follow_blockers(given, notches, end, step, gate + 1)
  }
}

pub proof fn level_total(given: GivenRequest, notches: [Notch]) {
  require notches.size == given.gates.size and keeps_gap(notches, 0)
  claim every notch in notches { notch == notches[0] }
  claim target_rules.total(given, notches)
    == notches[0] * given.gates.sum(gate => gate.flow_per_notch)

  first_gates_total(given, notches, notches.size)
}

proof fn first_gates_total(given: GivenRequest, notches: [Notch], count: Int) {
  require notches.size == given.gates.size and 0 <= count <= notches.size
  require every notch in notches { notch == notches[0] }
  claim range_list(0, count).sum(i => given.gates[i].flow_per_notch * (notches.get(i) else 0))
    == notches[0] * given.gates[..count].sum(gate => gate.flow_per_notch)
  decreases count

  if count > 0 { first_gates_total(given, notches, count - 1) }
}
