// Finds what rules out every order for a request, so that the dispatcher can be told what to
// change.
import ./old_orders { max_gates }
import ./order_format { Stage }
import ./request { SettledGate, GivenRequest, GivenGate, SettledRequest }
import ./rules

// Gates are numbered from 1 here, as a dispatcher counts them.
pub type GateNumber = Int where 1 <= it <= max_gates

pub type Obstacle =
  | out_of_service(gate: GateNumber)
  | present_gap(left_gate: GateNumber)
  | target_gap(left_gate: GateNumber)
  | notch_too_large(gate: GateNumber)
  | all_must_move_together

pub Obstacle is Shown {
  fn text(self) -> LogLine {
    match self {
      :out_of_service(gate) =>
        "gate {gate} is out of service, but its target isn't its present notch"
      :present_gap(left) =>
        "gates {left} and {left + 1} are already further apart than neighbor_gap"
      :target_gap(left) =>
        "the targets of gates {left} and {left + 1} are further apart than neighbor_gap"
      :notch_too_large(gate) => "one notch of gate {gate} changes the flow by more than flow_change"
      :all_must_move_together =>
        "neighbor_gap is 0, so all gates move together, and one notch of all exceeds flow_change"
    }
  }
}

// The request has no obstacle.
pub spec fn is_clear(request: SettledRequest) -> Bool {
  SettledRequest { gates, limits } = request
  (every gate in gates {
    gate.target == gate.present
      or (not gate.out_of_service and gate.flow_per_notch <= limits.flow_change)
  })
    and (every i in 1..gates.size {
      (gates[i - 1].present - gates[i].present).abs() <= limits.neighbor_gap
        and (gates[i - 1].target - gates[i].target).abs() <= limits.neighbor_gap
    })
    and (limits.neighbor_gap > 0 or flow_of_moving(gates) <= limits.flow_change)
}

pub spec fn flow_of_moving(gates: [SettledGate]) -> Int {
  gates.sum(gate => if gate.target == gate.present { 0 } else { gate.flow_per_notch })
}

// What the obstacle's message says is so, of the gates that it names.
pub spec fn is_true_of(given: GivenRequest, obstacle: Obstacle) -> Bool {
  GivenRequest { gates, limits, .. } = given
  match obstacle {
    :out_of_service(number) =>
      gates.get(number - 1) is some(gate) and gate.out_of_service and is_moved(gate)
    :present_gap(left) => left < gates.size
      and (gates[left - 1].present - gates[left].present).abs() > limits.neighbor_gap
    :target_gap(left) => left < gates.size
      and gates[left - 1].target is some(a)
      and gates[left].target is some(b)
      and (a - b).abs() > limits.neighbor_gap
    :notch_too_large(number) => gates.get(number - 1) is some(gate)
      and is_moved(gate)
      and gate.flow_per_notch > limits.flow_change
    :all_must_move_together => limits.neighbor_gap == 0
      and (any gate in gates { is_moved(gate) })
      and gates.sum(gate => gate.flow_per_notch) > limits.flow_change
  }
}

spec fn is_moved(gate: GivenGate) -> Bool { gate.target is some(target) and target != gate.present }

// If there's no obstacle, an order exists. Of the gates that still have to open, the lowest can
// always open a notch without leaving a neighbor too far behind, and likewise the highest can
// always close. Only a neighbor gap of 0 forces gates to move together.
pub fn find(request: SettledRequest) -> Obstacle? {
  claim (result is none) == is_clear(request)
  claim if result is some(found) { is_true_of(request.by_hand(), found) }

  given = request.by_hand()
  proof level_gates_move_together(request.gates)
  find_in_given(given)
}

// Finds an obstacle in the present notches or the given targets, which no choice of the other
// targets could remove.
pub fn find_in_given(given: GivenRequest) -> Obstacle? {
  claim if result is some(found) { is_true_of(given, found) }

  GivenRequest { gates, limits, .. } = given
  if gates.find_where(gate => gate.out_of_service and gate.must_move()) is some(i) {
    return :out_of_service(i + 1)
  }

  for i in 1..gates.size {
    (left, right) = (gates[i - 1], gates[i])
    if (left.present - right.present).abs() > limits.neighbor_gap { return :present_gap(i) }
    if left.target is some(a) and right.target is some(b) and (a - b).abs() > limits.neighbor_gap {
      return :target_gap(i)
    }
  }

  if gates.find_where(gate => gate.must_move() and gate.flow_per_notch > limits.flow_change)
      is some(i) {
    return :notch_too_large(i + 1)
  }

  if limits.neighbor_gap == 0
      and gates.any(gate => gate.must_move())
      and gates.sum(gate => gate.flow_per_notch) > limits.flow_change {
    return :all_must_move_together
  }

  none
}

// Gates that are level at the start and at the end either all move, or none does.
pub proof fn level_gates_move_together(gates: [SettledGate]) {
  claim if every i in 1..gates.size {
    gates[i - 1].present == gates[i].present and gates[i - 1].target == gates[i].target
  } {
    flow_of_moving(gates)
      == if gates.any(gate => gate.target != gate.present) {
        gates.sum(gate => gate.flow_per_notch)
      } else {
        0
      }
  } by {
    prove every gate in gates {
      gate.present == gates[0].present and gate.target == gates[0].target
    }
  }
}

// **An obstacle rules out every order,** even one that moves gates away from their targets.
pub proof fn is_clear_if_possible(request: SettledRequest, stages: [Stage]) {
  require rules.keeps_limits(request, stages)
  claim is_clear(request)

  SettledRequest { gates, limits } = request
  prove rules.ends_within_gap(request, stages[..0])
  prove rules.ends_within_gap(request, stages[..stages.size])
  prove every i, gate in gates {
    gate.target == gate.present
      or (not gate.out_of_service and gate.flow_per_notch <= limits.flow_change)
  } by {
    if stages.first_where(stage => stage.group.get(i) == true) is some(stage) {
      prove gate.flow_per_notch <= rules.group_flow(gates, stage.group)
    } else {
      prove rules.travel(stages, i) == 0
    }
  }

  if limits.neighbor_gap == 0 and stages.size > 0 {
    // The gates are level before the first stage and after it, so it moves them all.
    group = stages[0].group
    prove rules.ends_within_gap(request, stages[..1])
    prove every i in 1..gates.size { group[i] == group[i - 1] }

    // So the flow limit lets them all move a notch.
    prove flow_of_moving(gates) <= rules.group_flow(gates, group)
  }
}
