// The rules that the targets have to keep. They share no code with what works the targets out.
import ./old_orders { Notch }
import ./order_format { Stage }
import ./request { GivenRequest, GivenGate, Limits, SettledRequest }
import ./rules

// The planner's request is for the dam that was given, with targets that keep the rules.
pub spec fn answers(given: GivenRequest, settled: SettledRequest) -> Bool {
  settled.limits == given.limits
    and settled.gates.size == given.gates.size
    and (given.release is none
      or (given.release is some(release)
        and meets_release(given, release, settled.gates.map(gate => gate.target))))
    and every i, gate in given.gates {
      settled.gates[i].present == gate.present
        and settled.gates[i].flow_per_notch == gate.flow_per_notch
        and settled.gates[i].out_of_service == gate.out_of_service
        and (gate.target is none or gate.target == settled.gates[i].target)
        and settled.gates[i].target <= gate.top_notch
    }
}

// The release is out of reach, or no order keeps the limits, for any targets that keep the rules.
pub spec fn has_no_order(given: GivenRequest) -> Bool {
  (given.release is some(release) and is_out_of_reach(given, release))
    or every settled: SettledRequest {
      every stages: List<Stage> {
        not (answers(given, settled) and rules.keeps_limits(settled, stages))
      }
    }
}

pub spec fn is_setting(given: GivenRequest, notches: [Notch]) -> Bool {
  is_within_limits(given, notches) and every i, gate in given.gates {
    if is_free(gate, given.limits) { notches[i] >= gate.keep_open }
  }
}

pub spec fn is_free(gate: GivenGate, limits: Limits) -> Bool {
  gate.target is none and not gate.out_of_service and gate.flow_per_notch <= limits.flow_change
}

// All that's asked of a setting, apart from keep_open.
pub spec fn is_within_limits(given: GivenRequest, notches: [Notch]) -> Bool {
  notches.size == given.gates.size
    and (every i in 0..notches.size { may_end_at(given.gates[i], given.limits, notches[i]) })
    and keeps_gap(notches, given.limits.neighbor_gap)
}

pub spec fn may_end_at(gate: GivenGate, limits: Limits, notch: Int) -> Bool {
  0 <= notch <= gate.top_notch
    and if gate.target is some(target) {
      notch == target
    } else {
      notch == gate.present or is_free(gate, limits)
    }
}

pub spec fn keeps_gap(notches: [Notch], gap: Int) -> Bool {
  every i in 1..notches.size { (notches[i] - notches[i - 1]).abs() <= gap }
}

pub spec fn total(given: GivenRequest, notches: [Notch]) -> Int {
  range_list(0, given.gates.size).sum(i => given.gates[i].flow_per_notch * (notches.get(i) else 0))
}

pub spec fn meets_release(given: GivenRequest, release: Int, targets: [Notch]) -> Bool {
  is_within_limits(given, targets)
    and is_close_below(given, release, total(given, targets))
    and goes_one_way(given, release, targets)
    and closes_none_too_far(given, targets)
    and (is_setting(given, targets) or rules_out_settings(given, release))
    and (lifts_a_bay(given, targets) or rules_out_lifts(given, release))
    and (target_moves_a_gate(given) or leaves_no_room(given, release, targets))
}

// No free gate closes to below its keep_open. One that starts below doesn't close at all.
pub spec fn closes_none_too_far(given: GivenRequest, targets: [Notch]) -> Bool {
  targets.size == given.gates.size and every i, gate in given.gates {
    if is_free(gate, given.limits) { targets[i] >= min(gate.present, gate.keep_open) }
  }
}

// Every setting would exceed the release, or break the one-way rule.
pub spec fn rules_out_settings(given: GivenRequest, release: Int) -> Bool {
  every notches: List<Notch> {
    if is_setting(given, notches) {
      total(given, notches) > release or not goes_one_way(given, release, notches)
    }
  }
}

// Some free gate that starts below its keep_open ends at it or above.
pub spec fn lifts_a_bay(given: GivenRequest, notches: [Notch]) -> Bool {
  notches.size == given.gates.size and any i, gate in given.gates {
    is_free(gate, given.limits) and gate.present < gate.keep_open <= notches[i]
  }
}

// No targets within the limits, the release and the one-way rule get a gate up to its keep_open.
pub spec fn rules_out_lifts(given: GivenRequest, release: Int) -> Bool {
  every notches: List<Notch> {
    if lifts_a_bay(given, notches) { not could_end_at(given, release, notches) }
  }
}

// No gate could end a notch higher, with the others where they are.
pub spec fn leaves_no_room(given: GivenRequest, release: Int, targets: [Notch]) -> Bool {
  every notches: List<Notch> {
    every gate in 0..targets.size {
      if is_one_higher(notches, targets, gate) { not could_end_at(given, release, notches) }
    }
  }
}

pub spec fn is_one_higher(notches: [Notch], targets: [Notch], gate: Int) -> Bool {
  notches.size == targets.size and every i in 0..targets.size {
    notches[i] == targets[i] + if i == gate { 1 } else { 0 }
  }
}

// These notches are within the limits and the release, and keep the one-way rule.
pub spec fn could_end_at(given: GivenRequest, release: Int, notches: [Notch]) -> Bool {
  is_within_limits(given, notches)
    and total(given, notches) <= release
    and goes_one_way(given, release, notches)
}

// The flow doesn't exceed the release, and is short by less than one notch of the largest gate, or
// of all the gates if they have to move together.
pub spec fn is_close_below(given: GivenRequest, release: Int, flow: Int) -> Bool {
  flow <= release
    and if given.limits.neighbor_gap == 0 {
      release - flow < given.gates.sum(gate => gate.flow_per_notch)
    } else {
      any gate in given.gates { release - flow < gate.flow_per_notch }
    }
}

// The one-way rule. Unless a given target moves a gate, a release above the present flow closes no
// gate, one below it opens none, and the present flow itself moves nothing.
pub spec fn goes_one_way(given: GivenRequest, release: Int, targets: [Notch]) -> Bool {
  present_flow = total(given, present(given))
  target_moves_a_gate(given)
    or (targets.size == given.gates.size and every i, gate in given.gates {
      (release < present_flow or targets[i] >= gate.present)
        and (release > present_flow or targets[i] <= gate.present)
    })
}

pub spec fn present(given: GivenRequest) -> [Notch] { given.gates.map(gate => Notch(gate.present)) }

pub spec fn target_moves_a_gate(given: GivenRequest) -> Bool {
  any gate in given.gates { gate.target is some(target) and target != gate.present }
}

// There's no setting, or the release is below every setting's total, or above them all.
pub spec fn is_out_of_reach(given: GivenRequest, release: Int) -> Bool {
  (every notches: List<Notch> {
    not is_setting(given, notches) or release < total(given, notches)
  })
    or every notches: List<Notch> {
      not is_setting(given, notches) or release > total(given, notches)
    }
}

// **No harm.** No gate is driven past its top notch, at the end or after any stage on the way.
pub proof fn never_passes_top(
  given: GivenRequest,
  settled: SettledRequest,
  stages: [Stage],
  done: Size,
  i: Size,
) {
  require answers(given, settled) and rules.is_safe(settled, stages)
  require done <= stages.size and i < given.gates.size
  claim given.gates[i].present + rules.travel(stages[..done], i) <= given.gates[i].top_notch
}

// **No harm.** No stage of a release that closes a free gate leaves it below its keep_open.
pub proof fn stays_open(
  given: GivenRequest,
  settled: SettledRequest,
  stages: [Stage],
  done: Size,
  i: Size,
) {
  require answers(given, settled) and rules.is_safe(settled, stages)
  require done < stages.size and i < given.gates.size
  require given.release is not none and is_free(given.gates[i], given.limits)
  claim rules.shift(stages[done], i) >= 0
    or given.gates[i].present + rules.travel(stages[..done + 1], i) >= given.gates[i].keep_open
}
