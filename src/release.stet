// Works out every gate's target from a total release, by the three steps that README.md gives under
// "A total release".
part proofs/release

import ./old_orders { Notch }
import ./request { GivenRequest, Limit }
import ./settings { Bounds, are_bounds }
import ./target_rules { is_setting, is_within_limits, keeps_gap }

// The release is below every setting's total, or above them all.
pub data OutOfReach { release: Limit, least: Int, greatest: Int }

pub OutOfReach is Shown {
  fn text(self) -> LogLine {
    "a release of {@release} is out of reach: the gates can be set to pass {@least} to {@greatest}"
  }
}

// The refusal's totals are those of two settings, and every other setting's is between them.
spec fn is_true_of(given: GivenRequest, refusal: OutOfReach) -> Bool {
  (any notches: List<Notch> {
    is_setting(given, notches) and target_rules.total(given, notches) == refusal.least
  })
    and (any notches: List<Notch> {
      is_setting(given, notches) and target_rules.total(given, notches) == refusal.greatest
    })
    and every notches: List<Notch> {
      if is_setting(given, notches) {
        refusal.least <= target_rules.total(given, notches) <= refusal.greatest
      }
    }
}

// Fails with a Conflict if there's no setting, or with OutOfReach.
pub fn targets(given: GivenRequest, release: Limit) -> List<Notch> {
  proved require keeps_gap(target_rules.present(given), given.limits.neighbor_gap)
  claim never panics
  claim terminates
  claim if succeeds { target_rules.meets_release(given, release, result) }
  claim fails == target_rules.is_out_of_reach(given, release)
  claim if fails OutOfReach(refusal) { refusal.release == release and is_true_of(given, refusal) }

  bounds = settings.bounds(given)
  proof totals_are_within(given, bounds)
  (least, greatest) = (given.total(bounds.least), given.total(bounds.greatest))
  if not (least <= release <= greatest) { fail OutOfReach { release, least, greatest } }
  if given.limits.neighbor_gap == 0 { return level_targets(given, bounds, release) }

  start = starting_notches(given, bounds, release)
  proof none_is_above_greatest(given, bounds)
  proof only_opens(given, release)
  if given.total(start) <= release {
    opened(given, start, bounds.greatest, release)
  } else {
    lowered(given, start, bounds, release)
  }
}

// With a gap of 0, the gates take each notch together. So the steps end at the highest that doesn't
// pass the release, whether the gates open or close to it.
fn level_targets(given: GivenRequest, bounds: Bounds, release: Limit) -> List<Notch> {
  proved require are_bounds(given, bounds) and given.limits.neighbor_gap == 0
  proved require keeps_gap(target_rules.present(given), 0)
  proved require target_rules.total(given, bounds.least)
    <= release
    <= target_rules.total(given, bounds.greatest)
  claim target_rules.meets_release(given, release, result)

  proof level_total(given, bounds.least)
  proof level_total(given, bounds.greatest)
  proof level_total(given, target_rules.present(given))
  notch = release / given.gates.sum(gate => gate.flow_per_notch)
  prove bounds.least[0] <= notch <= bounds.greatest[0]
  level = List.filled(given.gates.size, Notch(notch))
  proof level_total(given, level)
  proof level_leaves_no_room(given, release, level)
  level
}

// Step 1 starts from the nearest setting, which lifts any bay that's below its keep_open. If the
// release doesn't cover those lifts, step 3 would close other gates to make room for them. Only a
// given target that moves a gate lets a release go both ways like that. Otherwise the steps start
// from the present notches, and a higher release lifts the bays that it can.
fn starting_notches(given: GivenRequest, bounds: Bounds, release: Limit) -> List<Notch> {
  proved require are_bounds(given, bounds)
  proved require keeps_gap(target_rules.present(given), given.limits.neighbor_gap)
  claim is_within_limits(given, result) and keeps_bay_rules(given, release, result)
  claim if target_rules.target_moves_a_gate(given) {
    is_setting(given, result)
  } else {
    is_at_most(target_rules.present(given), result)
      and (result == target_rules.present(given) or target_rules.total(given, result) <= release)
  }

  present = given.gates.map(gate => Notch(gate.present))
  nearest = nearest_setting(given, bounds)
  if given.gates.any(gate => gate.must_move()) { return nearest }
  if nearest == present or given.total(nearest) <= release { return nearest }

  proof lifting_breaks_a_rule(given, bounds, nearest, release)
  if given.total(present) <= release { bays_lifted(given, present, release) } else { present }
}

fn nearest_setting(given: GivenRequest, bounds: Bounds) -> List<Notch> {
  proved require are_bounds(given, bounds)
  proved require keeps_gap(target_rules.present(given), given.limits.neighbor_gap)
  claim is_setting(given, result) and is_nearest(given, bounds, result)
  claim target_rules.target_moves_a_gate(given) or is_at_most(target_rules.present(given), result)

  proof none_is_above_greatest(given, bounds)
  List.filled_by(
    given.gates.size,
    i => given.gates[i].present.clamp(bounds.least[i], bounds.greatest[i]),
  )
}

// Lifts each free gate that's below its keep_open as far toward it as the release allows. The one
// that takes the least flow to get there goes first, so if any can get there, that one does.
fn bays_lifted(given: GivenRequest, present: [Notch], release: Limit) -> List<Notch> {
  proved require present == target_rules.present(given) and can_lift_from(given, present)
  proved require target_rules.total(given, present) <= release
  proved require not target_rules.target_moves_a_gate(given)
  claim is_raised(given, present, result) and target_rules.total(given, result) <= release
  claim target_rules.lifts_a_bay(given, result) or target_rules.rules_out_lifts(given, release)

  var notches = copy present, waiting = low_bays(given)
  loop {
    decreases waiting.size
    invariant every i in waiting { is_low_bay(given, i) }

    // The first lift gets a bay there, unless none can get there.
    invariant target_rules.lifts_a_bay(given, notches)
      or target_rules.rules_out_lifts(given, release)
      or (notches == present
        and every i in 0..notches.size { waiting.has(i) or not is_low_bay(given, i) })

    proof some_lift_fits(given, release)
    bay = waiting.min_by(i => given.total(lifted(given, notches, i, given.gates[i].keep_open)))
      else return notches
    waiting.retain(i => i != bay)
    notches = lifted_within(given, notches, bay, release)
  }
}

// The free gates that stand below their keep_open, from the left.
fn low_bays(given: GivenRequest) -> List<Size> {
  claim every i in result { is_low_bay(given, i) }
  claim every i in 0..given.gates.size { result.has(i) or not is_low_bay(given, i) }

  var found = List<Size>()
  for i, gate in given.gates {
    is_free = settings.fixed_notch(gate, given.limits) is none
    if is_free and gate.present < gate.keep_open { found.push(i) }
  }

  found
}

// Lifts a bay as far toward its keep_open as the release allows, which may be not at all.
fn lifted_within(given: GivenRequest, notches: [Notch], bay: Size, release: Limit) -> List<Notch> {
  proved require can_lift_from(given, notches) and is_low_bay(given, bay)
  proved require target_rules.total(given, notches) <= release
  claim is_raised(given, notches, result) and target_rules.total(given, result) <= release
  claim result[bay] >= given.gates[bay].keep_open or not lift_fits(given, notches, bay, release)

  keep_open = given.gates[bay].keep_open
  for notch in reverse 1..keep_open + 1 {
    invariant notch > keep_open or not lift_fits(given, notches, bay, release)

    raised = lifted(given, notches, bay, notch)
    proof lift_keeps_limits(given, notches, bay, notch)
    if given.total(raised) <= release { return raised }
  }

  copy notches
}

// Opens a gate to `notch`, and the others only as far as the gap needs.
fn lifted(given: GivenRequest, notches: [Notch], bay: Size, notch: Notch) -> List<Notch> {
  require notches.size == given.gates.size and bay < notches.size

  List.filled_by(notches.size, i => max(notches[i], notch - settings.reach(given, bay, i)))
}

// Step 2 opens a notch at a time while one fits in the release, and takes no gate above `highest`.
fn opened(given: GivenRequest, start: [Notch], highest: [Notch], release: Limit) -> List<Notch> {
  proved require is_under(given, start, highest) and given.limits.neighbor_gap > 0
  proved require target_rules.total(given, start) <= release <= target_rules.total(given, highest)
  claim is_under(given, result, highest) and is_at_most(start, result)
  claim target_rules.is_close_below(given, release, target_rules.total(given, result))
  claim is_full(given, release, highest, result)

  var notches = copy start, total = given.total(start)
  loop {
    decreases release - total

    // Each notch stays within `highest` and the gap, and nothing closes.
    invariant is_under(given, notches, highest) and is_at_most(start, notches)
    invariant total == target_rules.total(given, notches) and total <= release

    proof some_gate_can_step(given, notches, highest, 1)
    fitting = movable(given, notches, highest, 1)
      .filter(i => given.gates[i].flow_per_notch <= release - total)
    proof full_if_none_fits(given, release, highest, notches)
    gate = fitting.min_by(i => rank(notches, i)) else return notches
    spec before = notches
    notches[gate] += 1
    proof step_keeps_course(given, before, highest, gate, 1, notches)
    total += given.gates[gate].flow_per_notch
  }
}

// Step 3 closes the notches that fit, then the smallest if the total is still above the release,
// and then reopens what that has left room for.
fn lowered(given: GivenRequest, start: [Notch], bounds: Bounds, release: Limit) -> List<Notch> {
  proved require are_bounds(given, bounds) and is_within_limits(given, start)
  proved require given.limits.neighbor_gap > 0
  proved require target_rules.total(given, bounds.least)
    <= release
    < target_rules.total(given, start)
  claim is_within_limits(given, result) and is_at_most(result, start)
  claim every i in 0..result.size { result[i] >= min(start[i], bounds.least[i]) }
  claim target_rules.is_close_below(given, release, target_rules.total(given, result))
  claim is_full(given, release, start, result)

  // Gates close only as far as the least setting. One that starts below that stays put, since step
  // 1 has left a bay low.
  lowest: List<Notch> = List.filled_by(start.size, i => min(start[i], bounds.least[i]))
  prove is_under(given, lowest, start) and is_at_most(lowest, bounds.least)
  var notches = closed(given, start, lowest, release)
  if given.total(notches) > release { notches = smallest_closed(given, notches, lowest) }
  opened(given, notches, start, release)
}

// Closes a notch at a time while one can close without cutting below the release, and takes no gate
// below `lowest`.
fn closed(given: GivenRequest, start: [Notch], lowest: [Notch], release: Limit) -> List<Notch> {
  proved require is_under(given, lowest, start) and release <= target_rules.total(given, start)
  claim is_under(given, lowest, result) and is_at_most(result, start)
  claim every i in 0..result.size {
    if can_step(given, result, lowest, i, -1) {
      target_rules.total(given, result) - given.gates[i].flow_per_notch < release
    }
  }

  var notches = copy start, total = given.total(start)
  loop {
    decreases total - release
    invariant is_under(given, lowest, notches) and is_at_most(notches, start)
    invariant total == target_rules.total(given, notches) and total >= release

    fitting = movable(given, notches, lowest, -1)
      .filter(i => given.gates[i].flow_per_notch <= total - release)
    gate = fitting.max_by(i => rank(notches, i)) else return notches
    spec before = notches
    notches[gate] -= 1
    proof step_keeps_course(given, before, lowest, gate, -1, notches)
    total -= given.gates[gate].flow_per_notch
  }
}

// Closes one notch of the smallest gate that can close.
fn smallest_closed(given: GivenRequest, start: [Notch], lowest: [Notch]) -> List<Notch> {
  proved require is_under(given, lowest, start) and start != lowest
  proved require given.limits.neighbor_gap > 0
  claim is_under(given, lowest, result) and is_at_most(result, start)
  claim any i in 0..start.size {
    can_step(given, start, lowest, i, -1)
      and target_rules.total(given, result)
        == target_rules.total(given, start) - given.gates[i].flow_per_notch
  }

  proof some_gate_can_step(given, start, lowest, -1)
  gate = movable(given, start, lowest, -1)
      .max_by(i => (-given.gates[i].flow_per_notch, rank(start, i)))
    else panic("a gate can close until all are at their lowest")
  var notches = copy start
  notches[gate] -= 1
  proof step_keeps_course(given, start, lowest, gate, -1, notches)
  notches
}

// The gates that could take a step of 1 or -1 toward `end` alone, and stay within the gap.
fn movable(given: GivenRequest, notches: [Notch], end: [Notch], step: Int) -> List<Size> {
  require end.size == notches.size and -1 <= step <= 1  // This keeps guards out of the loop.
  proved require is_on_course(given, notches, end, step)
  claim every i in result { can_step(given, notches, end, i, step) }
  claim every i in 0..notches.size { result.has(i) or not can_step(given, notches, end, i, step) }

  gap = given.limits.neighbor_gap
  var found = List<Size>()
  found.reserve(notches.size)
  for i, notch in notches {
    if notch == end[i] { continue }
    next = notch + step
    if notches.get(i - 1) is some(left) and (next - left).abs() > gap { continue }
    if notches.get(i + 1) is some(right) and (next - right).abs() > gap { continue }
    found.push(i)
  }

  found
}

// The lowest rank opens first, and the highest closes first. Gates are ranked by their notch, then
// by how far they are from the middle of the dam, and then from left to right.
fn rank(notches: [Notch], i: Size) -> (Int, Int, Int) {
  require i < notches.size

  (notches[i], (2 * i + 1 - notches.size).abs(), i)
}
