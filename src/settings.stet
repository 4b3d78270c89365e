// Finds how far the gates can be set. A setting has every free gate from its keep_open to its top,
// with fixed gates at their notches and neighbors within the gap.
part proofs/settings

import ./obstacle { GateNumber }
import ./old_orders { Notch, max_notch }
import ./request { GivenRequest, GivenGate, Limits }
import ./target_rules { is_free, is_setting, keeps_gap, may_end_at }

// Two settings, which have every gate as low and as high as any setting has it.
pub data Bounds { least: List<Notch>, greatest: List<Notch> }

// One gate is fixed, or kept open, too far above the most that another can be.
pub data Conflict {
  high: GateNumber,
  is_high_fixed: Bool,
  at_least: Notch,
  low: GateNumber,
  at_most: Notch,
}

pub Conflict is Shown {
  fn text(self) -> LogLine {
    (left, right) = (min(@high, @low), max(@high, @low))
    held: LogLine = if @is_high_fixed { "is fixed at notch" } else { "has a keep_open of" }
    "gates {left} and {right} would end further apart than neighbor_gap allows: gate {@high} {held} {@at_least}, and gate {@low} can't be above {@at_most}"
  }
}

pub spec fn are_bounds(given: GivenRequest, bounds: Bounds) -> Bool {
  is_setting(given, bounds.least)
    and is_setting(given, bounds.greatest)
    and every notches: List<Notch> {
      if is_setting(given, notches) { is_within(notches, bounds) }
    }
}

pub spec fn is_within(notches: [Notch], bounds: Bounds) -> Bool {
  bounds.least.size == notches.size
    and bounds.greatest.size == notches.size
    and every i in 0..notches.size { bounds.least[i] <= notches[i] <= bounds.greatest[i] }
}

// What the conflict's message says is so, of the gates that it names.
spec fn is_true_of(given: GivenRequest, conflict: Conflict) -> Bool {
  Conflict { high, is_high_fixed, at_least, low, at_most } = conflict
  high <= given.gates.size
    and low <= given.gates.size
    and is_high_fixed != is_free(given.gates[high - 1], given.limits)
    and (is_high_fixed or at_least == given.gates[high - 1].keep_open)
    and at_least - at_most > given.limits.neighbor_gap * (high - low).abs()
    and every notch: Notch {
      (not is_high_fixed
          or notch == at_least
          or not may_end_at(given.gates[high - 1], given.limits, notch))
        and (notch <= at_most or not may_end_at(given.gates[low - 1], given.limits, notch))
    }
}

// Fails with a Conflict if there's no setting.
pub fn bounds(given: GivenRequest) -> Bounds {
  claim if succeeds { are_bounds(given, result) }
  claim if fails Conflict(found) { is_true_of(given, found) }
  claim every notches: List<Notch> {
    if is_setting(given, notches) { succeeds }
  } by {
    stays_within_reach(given, notches)
  }

  count = given.gates.size
  for high in 0..count {
    invariant every a in 0..high {
      every b in 0..count { are_compatible(given, a, b) }
    }

    for low in 0..count {
      (at_least, at_most) = (floor(given, high), ceiling(given, low))
      if at_least - at_most > reach(given, high, low) {
        is_high_fixed = fixed_notch(given.gates[high], given.limits) is not none
        fail Conflict { high: high + 1, is_high_fixed, at_least, low: low + 1, at_most }
      }
    }
  }

  least = List.filled_by(count, i => least_notch(given, i))
  greatest = List.filled_by(count, i => greatest_notch(given, i))
  proof least_is_setting(given, least)
  proof greatest_is_setting(given, greatest)
  prove every notches: List<Notch> {
    if is_setting(given, notches) { is_within(notches, Bounds { least, greatest }) }
  } by {
    stays_within_reach(given, notches)
  }

  Bounds { least, greatest }
}

fn least_notch(given: GivenRequest, i: Size) -> Notch {
  require i < given.gates.size
  claim is_least(given, i, result)

  var notch = floor(given, i)
  for other in 0..given.gates.size {
    notch = max(notch, floor(given, other) - reach(given, i, other))
  }

  notch
}

fn greatest_notch(given: GivenRequest, i: Size) -> Notch {
  require i < given.gates.size
  claim is_greatest(given, i, result)

  var notch = ceiling(given, i)
  for other in 0..given.gates.size {
    notch = min(notch, ceiling(given, other) + reach(given, i, other))
  }

  notch
}

// How low and how high a gate could be set if it had no neighbors.
fn floor(given: GivenRequest, i: Size) -> Notch {
  require i < given.gates.size

  fixed_notch(given.gates[i], given.limits) else given.gates[i].keep_open
}

fn ceiling(given: GivenRequest, i: Size) -> Notch {
  require i < given.gates.size

  fixed_notch(given.gates[i], given.limits) else given.gates[i].top_notch
}

// Returns none for a free gate.
pub fn fixed_notch(gate: GivenGate, limits: Limits) -> Notch? {
  if gate.target is some(target) { return target }
  if gate.out_of_service or gate.flow_per_notch > limits.flow_change { return gate.present }
  none
}

// How many notches apart two gates can be, by way of those between them. A gap that's wider than a
// gate's whole travel allows nothing more, and could overflow.
pub fn reach(given: GivenRequest, a: Size, b: Size) -> Int {
  require a < given.gates.size and b < given.gates.size

  min(given.limits.neighbor_gap, max_notch) * (a - b).abs()
}
