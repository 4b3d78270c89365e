// Why single notches always get within one of the release.
part of release

spec fn is_at_most(low: [Notch], high: [Notch]) -> Bool {
  low.size == high.size and every i in 0..low.size { low[i] <= high[i] }
}

spec fn can_step(given: Given, bounds: Bounds, notches: [Notch], i: Int, step: Int) -> Bool {
  gap = given.limits.neighbor_gap
  0 <= i < notches.size
    and bounds.least.size == notches.size
    and bounds.greatest.size == notches.size
    and bounds.least[i] <= notches[i] + step <= bounds.greatest[i]
    and (i == 0 or (notches[i] + step - notches[i - 1]).abs() <= gap)
    and (i + 1 == notches.size or (notches[i] + step - notches[i + 1]).abs() <= gap)
}

// The bound that a step of 1 or -1 goes toward.
spec fn far_end(bounds: Bounds, step: Int) -> [Notch] {
  if step == 1 { bounds.greatest } else { bounds.least }
}

proof fn totals_are_within(given: Given, bounds: Bounds) {
  require are_bounds(given, bounds)
  claim every notches: List<Notch> {
    if is_setting(given, notches) {
      target_rules.total(given, bounds.least)
        <= target_rules.total(given, notches)
        <= target_rules.total(given, bounds.greatest)
    }
  }
}

proof fn step_gives_setting(
  given: Given,
  bounds: Bounds,
  before: [Notch],
  gate: Int,
  step: Int,
  after: [Notch],
) {
  require are_bounds(given, bounds) and is_setting(given, before)
  require can_step(given, bounds, before, gate, step) and (step == 1 or step == -1)
  require after.size == before.size
  require every i in 0..before.size {
    after[i] == before[i] + if i == gate { step } else { 0 }
  }

  claim is_setting(given, after)
  claim target_rules.total(given, after)
    == target_rules.total(given, before) + step * given.gates[gate].flow_per_notch
}

proof fn some_gate_can_step(given: Given, bounds: Bounds, notches: [Notch], step: Int) {
  require are_bounds(given, bounds) and is_setting(given, notches)
  require given.limits.neighbor_gap > 0 and (step == 1 or step == -1)
  claim notches == far_end(bounds, step)
    or any i in 0..notches.size { can_step(given, bounds, notches, i, step) }

  if range_list(0, notches.size).first_where(i => notches[i] != far_end(bounds, step)[i])
      is some(i) {
    follow_blockers(given, bounds, notches, step, i)
  }
}

// A gate that's short of its bound can only be blocked by a neighbor that's further behind, and
// which is then short of its own.
proof fn follow_blockers(given: Given, bounds: Bounds, notches: [Notch], step: Int, gate: Int) {
  require are_bounds(given, bounds) and is_setting(given, notches)
  require given.limits.neighbor_gap > 0 and (step == 1 or step == -1)
  require 0 <= gate < notches.size and notches[gate] != far_end(bounds, step)[gate]
  claim any i in 0..notches.size { can_step(given, bounds, notches, i, step) }
  decreases if step == 1 { notches[gate] } else { 999 - notches[gate] }

  gap = given.limits.neighbor_gap
  if gate > 0 and (notches[gate] + step - notches[gate - 1]).abs() > gap {
    follow_blockers(given, bounds, notches, step, gate - 1)
  } else if gate + 1 < notches.size and (notches[gate] + step - notches[gate + 1]).abs() > gap {
    follow_blockers(given, bounds, notches, step, gate + 1)
  }
}

pub proof fn level_total(given: Given, notches: [Notch]) {
  require notches.size == given.gates.size and keeps_gap(notches, 0)
  claim every notch in notches { notch == notches[0] }
  claim target_rules.total(given, notches)
    == notches[0] * given.gates.sum(gate => gate.flow_per_notch)

  first_gates_total(given, notches, notches.size)
}

proof fn first_gates_total(given: Given, notches: [Notch], count: Int) {
  require notches.size == given.gates.size and 0 <= count <= notches.size
  require every notch in notches { notch == notches[0] }
  claim range_list(0, count).sum(i => given.gates[i].flow_per_notch * (notches.get(i) else 0))
    == notches[0] * given.gates[..count].sum(gate => gate.flow_per_notch)
  decreases count

  if count > 0 { first_gates_total(given, notches, count - 1) }
}
