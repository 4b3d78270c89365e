// Why single notches always get within one of the release.
part of release

spec fn is_at_most(low: [Notch], high: [Notch]) -> Bool {
  low.size == high.size and every i in 0..low.size { low[i] <= high[i] }
}

// The bounds keep the gap, and so do these notches between them.
spec fn is_between(given: Given, bounds: Bounds, notches: [Notch]) -> Bool {
  gap = given.limits.neighbor_gap
  notches.size == given.gates.size
    and is_within(notches, bounds)
    and keeps_gap(notches, gap)
    and keeps_gap(bounds.least, gap)
    and keeps_gap(bounds.greatest, gap)
}

spec fn is_nearest(given: Given, bounds: Bounds, notches: [Notch]) -> Bool {
  is_between(given, bounds, notches) and every i, gate in given.gates {
    notches[i] == min(max(gate.present, bounds.least[i]), bounds.greatest[i])
  }
}

spec fn can_step(given: Given, bounds: Bounds, notches: [Notch], i: Int, step: Int) -> Bool {
  gap = given.limits.neighbor_gap
  0 <= i < notches.size
    and bounds.least.size == notches.size
    and bounds.greatest.size == notches.size
    and bounds.least[i] <= notches[i] + step <= bounds.greatest[i]
    and (i == 0 or (notches[i] + step - notches[i - 1]).abs() <= gap)
    and (i + 1 == notches.size or (notches[i] + step - notches[i + 1]).abs() <= gap)
}

// The bound that a step of 1 or -1 goes toward.
spec fn far_end(bounds: Bounds, step: Int) -> [Notch] {
  if step == 1 { bounds.greatest } else { bounds.least }
}

proof fn totals_are_within(given: Given, bounds: Bounds) {
  require are_bounds(given, bounds)
  claim every notches: List<Notch> {
    if is_setting(given, notches) {
      target_rules.total(given, bounds.least)
        <= target_rules.total(given, notches)
        <= target_rules.total(given, bounds.greatest)
    }
  }
}

// Unless a given target moves a gate, lifting the present notches to the least gives a setting.
proof fn none_has_to_close(given: Given, bounds: Bounds) {
  require are_bounds(given, bounds)
  require keeps_gap(target_rules.present(given), given.limits.neighbor_gap)
  claim target_rules.moves_by_hand(given)
    or is_at_most(target_rules.present(given), bounds.greatest)

  lifted =
    range_list(0, given.gates.size).map(i => Notch(max(given.gates[i].present, bounds.least[i])))
  prove target_rules.moves_by_hand(given) or is_setting(given, lifted)
}

// If a gate has to be lifted, every setting opens one, and one that closes none is at least
// `start`.
proof fn lifting_breaks_a_rule(given: Given, bounds: Bounds, start: [Notch], release: Int) {
  require are_bounds(given, bounds) and is_nearest(given, bounds, start)
  require not target_rules.moves_by_hand(given) and release < target_rules.total(given, start)
  claim is_at_most(bounds.least, target_rules.present(given))
    or target_rules.rules_out_settings(given, release)

  prove every notches: List<Notch> {
    if is_setting(given, notches) and target_rules.goes_one_way(given, release, notches) {
      is_at_most(bounds.least, target_rules.present(given)) or is_at_most(start, notches)
    }
  }
}

proof fn step_stays_between(
  given: Given,
  bounds: Bounds,
  before: [Notch],
  gate: Int,
  step: Int,
  after: [Notch],
) {
  require is_between(given, bounds, before)
  require can_step(given, bounds, before, gate, step) and (step == 1 or step == -1)
  require after.size == before.size
  require every i in 0..before.size {
    after[i] == before[i] + if i == gate { step } else { 0 }
  }

  claim is_between(given, bounds, after)
  claim target_rules.total(given, after)
    == target_rules.total(given, before) + step * given.gates[gate].flow_per_notch
}

proof fn some_gate_can_step(given: Given, bounds: Bounds, notches: [Notch], step: Int) {
  require is_between(given, bounds, notches)
  require given.limits.neighbor_gap > 0 and (step == 1 or step == -1)
  claim notches == far_end(bounds, step)
    or any i in 0..notches.size { can_step(given, bounds, notches, i, step) }

  if range_list(0, notches.size).first_where(i => notches[i] != far_end(bounds, step)[i])
      is some(i) {
    follow_blockers(given, bounds, notches, step, i)
  }
}

// A gate that's short of its bound can only be blocked by a neighbor that's further behind, and
// which is then short of its own.
proof fn follow_blockers(given: Given, bounds: Bounds, notches: [Notch], step: Int, gate: Int) {
  require is_between(given, bounds, notches)
  require given.limits.neighbor_gap > 0 and (step == 1 or step == -1)
  require 0 <= gate < notches.size and notches[gate] != far_end(bounds, step)[gate]
  claim any i in 0..notches.size { can_step(given, bounds, notches, i, step) }
  decreases if step == 1 { notches[gate] } else { 999 - notches[gate] }

  gap = given.limits.neighbor_gap
  if gate > 0 and (notches[gate] + step - notches[gate - 1]).abs() > gap {
    follow_blockers(given, bounds, notches, step, gate - 1)
  } else if gate + 1 < notches.size and (notches[gate] + step - notches[gate + 1]).abs() > gap {
    follow_blockers(given, bounds, notches, step, gate + 1)
  }
}

pub proof fn level_total(given: Given, notches: [Notch]) {
  require notches.size == given.gates.size and keeps_gap(notches, 0)
  claim every notch in notches { notch == notches[0] }
  claim target_rules.total(given, notches)
    == notches[0] * given.gates.sum(gate => gate.flow_per_notch)

  first_gates_total(given, notches, notches.size)
}

proof fn first_gates_total(given: Given, notches: [Notch], count: Int) {
  require notches.size == given.gates.size and 0 <= count <= notches.size
  require every notch in notches { notch == notches[0] }
  claim range_list(0, count).sum(i => given.gates[i].flow_per_notch * (notches.get(i) else 0))
    == notches[0] * given.gates[..count].sum(gate => gate.flow_per_notch)
  decreases count

  if count > 0 { first_gates_total(given, notches, count - 1) }
}
