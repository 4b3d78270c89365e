// The rules that an order's records have to keep, with the meaning that legacy/orders.h gives a
// record. They share no code with the planner, and don't rest on the C replay.
import ./old_orders { max_gates, max_notch }
import ./order_format { Stage }
import ./request { SettledGate, SettledRequest }

pub spec fn is_safe(request: SettledRequest, stages: [Stage]) -> Bool {
  keeps_limits(request, stages) and goes_straight(request.gates, stages)
}

// A gate only moves toward its target. Since it also ends there, it never passes it.
pub spec fn goes_straight(gates: [SettledGate], stages: [Stage]) -> Bool {
  every stage in stages {
    every i, gate in gates {
      (shift(stage, i) <= 0 or gate.target > gate.present)
        and (shift(stage, i) >= 0 or gate.target < gate.present)
    }
  }
}

// Every gate ends at its target, every stage keeps the neighbor and flow limits, and no gate that's
// out of service moves. Such an order may still send a gate the long way round.
pub spec fn keeps_limits(request: SettledRequest, stages: [Stage]) -> Bool {
  (every stage in stages { is_allowed(request, stage) })
    and always_keeps_gap(request, stages)
    and every i, gate in request.gates { gate.present + travel(stages, i) == gate.target }
}

pub spec fn is_allowed(request: SettledRequest, stage: Stage) -> Bool {
  stage.group.size == request.gates.size
    and stage.group.has(true)
    and (every i, gate in request.gates { not (stage.group[i] and gate.out_of_service) })
    and stage.step.abs() * group_flow(request.gates, stage.group) <= request.limits.flow_change
}

// What one notch passes, of all the gates in a group.
pub spec fn group_flow(gates: [SettledGate], group: [Bool]) -> Int {
  range_list(0, gates.size).sum(i => if group.get(i) == true { gates[i].flow_per_notch } else { 0 })
}

// At the start, and after each stage.
pub spec fn always_keeps_gap(request: SettledRequest, stages: [Stage]) -> Bool {
  every done in 0..=stages.size { ends_within_gap(request, stages[..done]) }
}

pub spec fn ends_within_gap(request: SettledRequest, stages: [Stage]) -> Bool {
  every i in 1..request.gates.size {
    left = request.gates[i - 1].present + travel(stages, i - 1)
    right = request.gates[i].present + travel(stages, i)
    (left - right).abs() <= request.limits.neighbor_gap
  }
}

// How many notches the stages open a gate in all. It's negative if they close it.
pub spec fn travel(stages: [Stage], gate: Int) -> Int { stages.sum(stage => shift(stage, gate)) }

pub spec fn shift(stage: Stage, gate: Int) -> Int {
  if stage.group.get(gate) == true { stage.step } else { 0 }
}

// Every gate goes from one stop to the other, alone and a notch at a time.
pub const max_stages = max_gates * max_notch

pub proof fn has_few_stages(gate_count: Int, stages: [Stage]) {
  require 0 <= gate_count <= max_gates
  require every stage in stages { stage.group.size == gate_count and stage.group.has(true) }
  require every i in 0..gate_count {
    is_one_way(stages, i) and travel(stages, i).abs() <= max_notch
  }

  claim stages.size <= max_stages

  each_stage_moves_a_notch(gate_count, stages)
}

spec fn is_one_way(stages: [Stage], gate: Int) -> Bool {
  (every stage in stages { shift(stage, gate) >= 0 })
    or every stage in stages { shift(stage, gate) <= 0 }
}

spec fn notches_moved(gate_count: Int, stages: [Stage]) -> Int {
  range_list(0, gate_count).sum(i => travel(stages, i).abs())
}

proof fn each_stage_moves_a_notch(gate_count: Int, stages: [Stage]) {
  require every stage in stages { stage.group.size == gate_count and stage.group.has(true) }
  require every i in 0..gate_count { is_one_way(stages, i) }
  claim stages.size <= notches_moved(gate_count, stages)

  if stages.last() is some(last) {
    earlier = stages[..stages.size - 1]
    each_stage_moves_a_notch(gate_count, earlier)
    prove every i in 0..gate_count {
      travel(stages, i).abs() == travel(earlier, i).abs() + shift(last, i).abs()
    }

    prove range_list(0, gate_count).sum(i => shift(last, i).abs()) >= 1 by {
      if last.group.find(true) is some(moved) { prove shift(last, moved).abs() >= 1 }
    }
  }
}
