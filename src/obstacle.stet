// Finds what rules out every order for a request, so that the dispatcher can be told what to
// change.
import ./old_orders { max_gates }
import ./order_format { Stage }
import ./request { SettledGate, GivenRequest, GivenGate, SettledRequest }
import ./rules
import ./target_rules { answers }

// Gates are numbered from 1 here, as a dispatcher counts them.
pub type GateNumber = Int where 1 <= it <= max_gates

pub type Obstacle =
  | out_of_service(gate: GateNumber)
  | present_gap(left_gate: GateNumber)
  | target_gap(left_gate: GateNumber)
  | notch_too_large(gate: GateNumber)
  | all_must_move_together

pub Obstacle is Shown {
  fn text(self) -> LogLine {
    match self {
      :out_of_service(gate) =>
        "gate {gate} is out of service, but its target isn't its present notch"
      :present_gap(left) =>
        "gates {left} and {left + 1} are already further apart than neighbor_gap"
      :target_gap(left) =>
        "the targets of gates {left} and {left + 1} are further apart than neighbor_gap"
      :notch_too_large(gate) => "one notch of gate {gate} changes the flow by more than flow_change"
      :all_must_move_together =>
        "neighbor_gap is 0, so all gates move together, and one notch of all exceeds flow_change"
    }
  }
}

// The request has no obstacle, so an order exists. Of the gates that still have to open, the lowest
// can always open a notch without leaving a neighbor too far behind, and likewise the highest can
// always close. Only a neighbor gap of 0 forces gates to move together.
pub spec fn is_clear(request: SettledRequest) -> Bool {
  SettledRequest { gates, limits } = request
  (every gate in gates {
    gate.target == gate.present
      or (not gate.out_of_service and gate.flow_per_notch <= limits.flow_change)
  })
    and (every i in 1..gates.size {
      (gates[i - 1].present - gates[i].present).abs() <= limits.neighbor_gap
        and (gates[i - 1].target - gates[i].target).abs() <= limits.neighbor_gap
    })
    and (limits.neighbor_gap > 0 or flow_of_moving(gates) <= limits.flow_change)
}

pub spec fn flow_of_moving(gates: [SettledGate]) -> Int {
  gates.sum(gate => if gate.target == gate.present { 0 } else { gate.flow_per_notch })
}

// What the obstacle's message says is so, of the gates that it names.
pub spec fn is_true_of(given: GivenRequest, obstacle: Obstacle) -> Bool {
  GivenRequest { gates, limits, .. } = given
  match obstacle {
    :out_of_service(number) =>
      gates.get(number - 1) is some(gate) and gate.out_of_service and is_moved(gate)
    :present_gap(left) => left < gates.size
      and (gates[left - 1].present - gates[left].present).abs() > limits.neighbor_gap
    :target_gap(left) => left < gates.size
      and gates[left - 1].target is some(a)
      and gates[left].target is some(b)
      and (a - b).abs() > limits.neighbor_gap
    :notch_too_large(number) => gates.get(number - 1) is some(gate)
      and is_moved(gate)
      and gate.flow_per_notch > limits.flow_change
    :all_must_move_together => limits.neighbor_gap == 0
      and (any gate in gates { is_moved(gate) })
      and gates.sum(gate => gate.flow_per_notch) > limits.flow_change
  }
}

// There's no obstacle in the present notches or the given targets.
pub spec fn has_none(given: GivenRequest) -> Bool {
  GivenRequest { gates, limits, .. } = given
  (every gate in gates {
    not is_moved(gate) or (not gate.out_of_service and gate.flow_per_notch <= limits.flow_change)
  })
    and (every left in 1..gates.size {
      not is_true_of(given, :present_gap(left)) and not is_true_of(given, :target_gap(left))
    })
    and not is_true_of(given, :all_must_move_together)
}

spec fn has_every_target(given: GivenRequest) -> Bool {
  every gate in given.gates { gate.target is not none }
}

spec fn is_moved(gate: GivenGate) -> Bool { gate.target is some(target) and target != gate.present }

// Finds an obstacle in the present notches or the given targets, which no choice of the other
// targets could remove.
pub fn find(given: GivenRequest) -> Obstacle? {
  claim if result is some(found) { is_true_of(given, found) } else { has_none(given) }

  // If every target is given, this finds all that can be in the way.
  claim every settled: SettledRequest {
    if has_every_target(given) and answers(given, settled) { (result is none) == is_clear(settled) }
  } by {
    level_gates_move_together(settled.gates)
  }

  GivenRequest { gates, limits, .. } = given
  if gates.find_where(gate => gate.out_of_service and gate.must_move()) is some(i) {
    return :out_of_service(i + 1)
  }

  for i in 1..gates.size {
    (left, right) = (gates[i - 1], gates[i])
    if (left.present - right.present).abs() > limits.neighbor_gap { return :present_gap(i) }
    if left.target is some(a) and right.target is some(b) and (a - b).abs() > limits.neighbor_gap {
      return :target_gap(i)
    }
  }

  if gates.find_where(gate => gate.must_move() and gate.flow_per_notch > limits.flow_change)
      is some(i) {
    return :notch_too_large(i + 1)
  }

  if is_locked(given) and gates.any(gate => gate.must_move()) { return :all_must_move_together }
  none
}

// Finds the one obstacle that has to wait for a release's targets. They keep the gap, and only move
// gates that could move alone. But whether they move any isn't known until they're worked out.
pub fn find_in_release(given: GivenRequest, settled: SettledRequest) -> Obstacle? {
  proved require has_none(given) and given.release is not none and answers(given, settled)
  claim (result is none) == is_clear(settled)
  claim if result is some(found) {
    found is :all_must_move_together
      and settled.limits.neighbor_gap == 0
      and (any gate in settled.gates { gate.target != gate.present })
      and settled.gates.sum(gate => gate.flow_per_notch) > settled.limits.flow_change
  }

  proof level_gates_move_together(settled.gates)
  moves_a_gate = settled.gates.any(gate => gate.target != gate.present)
  if is_locked(given) and moves_a_gate { :all_must_move_together } else { none }
}

// The gates can only move together, and one notch of them all is more than a stage may change.
fn is_locked(given: GivenRequest) -> Bool {
  given.limits.neighbor_gap == 0
    and given.gates.sum(gate => gate.flow_per_notch) > given.limits.flow_change
}

// Gates that are level at the start and at the end either all move, or none does.
pub proof fn level_gates_move_together(gates: [SettledGate]) {
  claim if every i in 1..gates.size {
    gates[i - 1].present == gates[i].present and gates[i - 1].target == gates[i].target
  } {
    flow_of_moving(gates)
      == if gates.any(gate => gate.target != gate.present) {
        gates.sum(gate => gate.flow_per_notch)
      } else {
        0
      }
  } by {
    prove every gate in gates {
      gate.present == gates[0].present and gate.target == gates[0].target
    }
  }
}

// **An obstacle rules out every order,** even one that moves gates away from their targets.
pub proof fn is_clear_if_possible(request: SettledRequest, stages: [Stage]) {
  require rules.keeps_limits(request, stages)
  claim is_clear(request)

  SettledRequest { gates, limits } = request
  prove rules.ends_within_gap(request, stages[..0])
  prove rules.ends_within_gap(request, stages[..stages.size])
  prove every i, gate in gates {
    gate.target == gate.present
      or (not gate.out_of_service and gate.flow_per_notch <= limits.flow_change)
  } by {
    if stages.first_where(stage => stage.group.get(i) == true) is some(stage) {
      prove gate.flow_per_notch <= rules.group_flow(gates, stage.group)
    } else {
      prove rules.travel(stages, i) == 0
    }
  }

  if limits.neighbor_gap == 0 and stages.size > 0 {
    // The gates are level before the first stage and after it, so it moves them all.
    group = stages[0].group
    prove rules.ends_within_gap(request, stages[..1])
    prove every i in 1..gates.size { group[i] == group[i - 1] }

    // So the flow limit lets them all move a notch.
    prove flow_of_moving(gates) <= rules.group_flow(gates, group)
  }
}
