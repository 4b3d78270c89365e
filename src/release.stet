// Works out every gate's target from a total release.
part proofs/release

import ./old_orders { Notch }
import ./request { Given, Limit }
import ./settings { Bounds, are_bounds, is_within }
import ./target_rules { is_setting, is_within_limits, keeps_gap }

// The release is below every setting's total, or above them all.
pub data OutOfReach { release: Limit, least: Int, greatest: Int }

pub OutOfReach is Shown {
  fn text(self) -> LogLine {
    "a release of {@release} is out of reach: the gates can be set to pass {@least} to {@greatest}"
  }
}

// The refusal's totals are those of two settings, and every other setting's is between them.
spec fn is_true_of(given: Given, refusal: OutOfReach) -> Bool {
  (any notches: List<Notch> {
    is_setting(given, notches) and target_rules.total(given, notches) == refusal.least
  })
    and (any notches: List<Notch> {
      is_setting(given, notches) and target_rules.total(given, notches) == refusal.greatest
    })
    and every notches: List<Notch> {
      if is_setting(given, notches) {
        refusal.least <= target_rules.total(given, notches) <= refusal.greatest
      }
    }
}

// Fails with a Conflict if there's no setting, or with OutOfReach.
pub fn targets(given: Given, release: Limit) -> List<Notch> {
  proved require keeps_gap(target_rules.present(given), given.limits.neighbor_gap)
  claim never panics
  claim terminates
  claim if succeeds { target_rules.meets_release(given, release, result) }
  claim fails == target_rules.is_out_of_reach(given, release)
  claim if fails OutOfReach(refusal) { refusal.release == release and is_true_of(given, refusal) }

  bounds = settings.bounds(given)
  proof totals_are_within(given, bounds)
  (least, greatest) = (given.total(bounds.least), given.total(bounds.greatest))
  if not (least <= release <= greatest) { fail OutOfReach { release, least, greatest } }
  if given.limits.neighbor_gap == 0 { return level_targets(given, bounds, release) }

  start = nearest_setting(given, bounds)
  proof none_is_above_greatest(given, bounds)
  proof only_opens(given, release)
  if given.total(start) <= release { return opened(given, bounds, start, release) }
  if given.gates.any(gate => gate.must_move()) { return closed(given, bounds, start, release) }
  one_way_targets(given, bounds, start, release)
}

// If `start` has lifted a gate to its keep_open, closing from there would open some gates and close
// others, against the one-way rule. So this goes from the present notches: up, bays first, or
// down toward the least setting. If no gate was lifted, that's the same as closing from `start`.
fn one_way_targets(given: Given, bounds: Bounds, start: [Notch], release: Limit) -> List<Notch> {
  proved require are_bounds(given, bounds) and is_nearest(given, bounds, start)
  proved require keeps_gap(target_rules.present(given), given.limits.neighbor_gap)
  proved require is_at_most(target_rules.present(given), start) and given.limits.neighbor_gap > 0
  proved require not target_rules.moves_by_hand(given)
  proved require target_rules.total(given, bounds.least)
    <= release
    < target_rules.total(given, start)
  claim target_rules.meets_release(given, release, result)

  present = given.gates.map(gate => Notch(gate.present))
  eased = Bounds {
    least: List.filled_by(present.size, i => min(present[i], bounds.least[i])),
    greatest: bounds.greatest,
  }

  prove is_between(given, eased, present)
  proof lifting_breaks_a_rule(given, bounds, start, release)
  proof none_is_above_greatest(given, bounds)
  proof only_opens(given, release)
  if given.total(present) <= release {
    opened(given, eased, bays_lifted(given, present, release), release)
  } else {
    closed(given, eased, present, release)
  }
}

// Lifts each free gate that's below its keep_open as far toward it as the release allows. The one
// that takes the least flow to get there goes first, so if any can get there, that one does.
fn bays_lifted(given: Given, present: [Notch], release: Limit) -> List<Notch> {
  proved require present == target_rules.present(given) and can_lift_from(given, present)
  proved require target_rules.total(given, present) <= release
  proved require not target_rules.moves_by_hand(given)
  claim is_raised(given, present, result) and target_rules.total(given, result) <= release
  claim target_rules.lifts_a_bay(given, result) or target_rules.rules_out_lifts(given, release)

  var notches = copy present, waiting = low_bays(given)
  loop {
    decreases waiting.size
    invariant every i in waiting { is_low_bay(given, i) }

    // The first lift gets a bay there, unless none can get there.
    invariant target_rules.lifts_a_bay(given, notches)
      or target_rules.rules_out_lifts(given, release)
      or (notches == present
        and every i in 0..notches.size { waiting.has(i) or not is_low_bay(given, i) })

    proof some_lift_fits(given, release)
    bay = waiting.min_by(i => given.total(lifted(given, notches, i, given.gates[i].keep_open)))
      else return notches
    waiting.retain(i => i != bay)
    notches = lifted_within(given, notches, bay, release)
  }
}

// The free gates that stand below their keep_open, from the left.
fn low_bays(given: Given) -> List<Size> {
  claim every i in result { is_low_bay(given, i) }
  claim every i in 0..given.gates.size { result.has(i) or not is_low_bay(given, i) }

  var found = List<Size>()
  for i, gate in given.gates {
    is_free = settings.fixed_notch(gate, given.limits) is none
    if is_free and gate.present < gate.keep_open { found.push(i) }
  }

  found
}

// Lifts a bay as far toward its keep_open as the release allows, which may be not at all.
fn lifted_within(given: Given, notches: [Notch], bay: Size, release: Limit) -> List<Notch> {
  proved require can_lift_from(given, notches) and is_low_bay(given, bay)
  proved require target_rules.total(given, notches) <= release
  claim is_raised(given, notches, result) and target_rules.total(given, result) <= release
  claim result[bay] >= given.gates[bay].keep_open or not lift_fits(given, notches, bay, release)

  keep_open = given.gates[bay].keep_open
  for notch in reverse 1..keep_open + 1 {
    invariant notch > keep_open or not lift_fits(given, notches, bay, release)

    raised = lifted(given, notches, bay, notch)
    proof lift_keeps_limits(given, notches, bay, notch)
    if given.total(raised) <= release { return raised }
  }

  copy notches
}

// Opens a gate to `notch`, and the others only as far as the gap needs.
fn lifted(given: Given, notches: [Notch], bay: Size, notch: Notch) -> List<Notch> {
  require notches.size == given.gates.size and bay < notches.size

  List.filled_by(notches.size, i => max(notches[i], notch - settings.reach(given, bay, i)))
}

// Gates that take each notch together stop at the highest that doesn't pass the release, whether
// they open or close to it.
fn level_targets(given: Given, bounds: Bounds, release: Limit) -> List<Notch> {
  proved require are_bounds(given, bounds) and given.limits.neighbor_gap == 0
  proved require keeps_gap(target_rules.present(given), 0)
  proved require target_rules.total(given, bounds.least)
    <= release
    <= target_rules.total(given, bounds.greatest)
  claim target_rules.meets_release(given, release, result)

  proof level_total(given, bounds.least)
  proof level_total(given, bounds.greatest)
  proof level_total(given, target_rules.present(given))
  notch = release / given.gates.sum(gate => gate.flow_per_notch)
  prove bounds.least[0] <= notch <= bounds.greatest[0]
  level = List.filled(given.gates.size, Notch(notch))
  proof level_total(given, level)
  proof level_leaves_no_room(given, release, level)
  level
}

fn nearest_setting(given: Given, bounds: Bounds) -> List<Notch> {
  proved require are_bounds(given, bounds)
  proved require keeps_gap(target_rules.present(given), given.limits.neighbor_gap)
  claim is_setting(given, result) and is_nearest(given, bounds, result)
  claim target_rules.moves_by_hand(given) or is_at_most(target_rules.present(given), result)

  proof none_has_to_close(given, bounds)
  List.filled_by(
    given.gates.size,
    i => given.gates[i].present.clamp(bounds.least[i], bounds.greatest[i]),
  )
}

fn opened(given: Given, bounds: Bounds, start: [Notch], release: Limit) -> List<Notch> {
  proved require is_between(given, bounds, start) and given.limits.neighbor_gap > 0
  proved require target_rules.total(given, start)
    <= release
    <= target_rules.total(given, bounds.greatest)
  claim is_between(given, bounds, result) and is_at_most(start, result)
  claim target_rules.is_close_below(given, release, target_rules.total(given, result))
  claim is_full(given, release, bounds.greatest, result)

  var notches = copy start, total = given.total(start)
  loop {
    decreases release - total

    // Each notch stays within the bounds and the gap, and nothing closes.
    invariant is_between(given, bounds, notches) and is_at_most(start, notches)
    invariant total == target_rules.total(given, notches) and total <= release

    proof some_gate_can_step(given, bounds, notches, 1)
    fitting = movable(given, bounds, notches, 1)
      .filter(i => given.gates[i].flow_per_notch <= release - total)
    proof full_if_none_fits(given, bounds, release, notches)
    gate = fitting.min_by(i => rank(notches, i)) else return notches
    spec before = notches
    notches[gate] += 1
    proof step_stays_between(given, bounds, before, gate, 1, notches)
    total += given.gates[gate].flow_per_notch
  }
}

// Closes the notches that don't cut below the release, and then the smallest if one more is needed.
// That can leave room for others, which reopen.
fn closed(given: Given, bounds: Bounds, start: [Notch], release: Limit) -> List<Notch> {
  proved require is_between(given, bounds, start) and given.limits.neighbor_gap > 0
  proved require target_rules.total(given, bounds.least)
    <= release
    < target_rules.total(given, start)
  claim is_between(given, bounds, result) and is_at_most(result, start)
  claim is_full(given, release, start, result)
  claim target_rules.is_close_below(given, release, target_rules.total(given, result))

  var notches = copy start, total = given.total(start)
  while total > release {
    decreases total
    invariant total == target_rules.total(given, notches)

    proof some_gate_can_step(given, bounds, notches, -1)
    closable = movable(given, bounds, notches, -1)
    fitting = closable.filter(i => given.gates[i].flow_per_notch <= total - release)
    gate = fitting.max_by(i => rank(notches, i))
      else closable.max_by(i => (-given.gates[i].flow_per_notch, rank(notches, i)))
      else panic("only the least setting has no gate to close")
    spec before = notches
    notches[gate] -= 1
    proof step_stays_between(given, bounds, before, gate, -1, notches)
    total -= given.gates[gate].flow_per_notch
  }

  opened(given, Bounds { least: bounds.least, greatest: start }, notches, release)
}

// The gates that could take a step of 1 or -1 alone, and stay within the bounds and the gap.
fn movable(given: Given, bounds: Bounds, notches: [Notch], step: Int) -> List<Size> {
  proved require is_within(notches, bounds) and (step == 1 or step == -1)
  claim every i in result { can_step(given, bounds, notches, i, step) }
  claim every i in 0..notches.size {
    result.has(i) or not can_step(given, bounds, notches, i, step)
  }

  gap = given.limits.neighbor_gap
  var found = List<Size>()
  for i, notch in notches {
    next = notch + step
    if next < bounds.least[i] or next > bounds.greatest[i] { continue }
    if notches.get(i - 1) is some(left) and (next - left).abs() > gap { continue }
    if notches.get(i + 1) is some(right) and (next - right).abs() > gap { continue }
    found.push(i)
  }

  found
}

// The lowest rank opens first, and the highest closes first. Gates are ranked by their notch, then
// by how far they are from the middle of the dam, and then from left to right.
fn rank(notches: [Notch], i: Size) -> (Int, Int, Int) {
  require i < notches.size

  (notches[i], (2 * i + 1 - notches.size).abs(), i)
}
