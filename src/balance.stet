// The rule for a bank of gates, which the planner is proved to keep. It shares no code with the
// planner.
//
// A sign is 1 for opening, and -1 for closing.
import ./order_format { Stage }
import ./request { SettledGate, SettledRequest }

pub spec fn is_balanced(request: SettledRequest, stages: [Stage]) -> Bool {
  keeps_bank_rule(request, 1, stages.filter(stage => stage.step > 0))
    and keeps_bank_rule(request, -1, stages.filter(stage => stage.step < 0))
}

// `stages` are all those of one direction.
pub spec fn keeps_bank_rule(request: SettledRequest, sign: Int, stages: [Stage]) -> Bool {
  every gate in request.gates {
    if is_bank(request, sign, to_go(gate, sign)) {
      moves_together(request.gates, sign, stages)
        and is_fewest(request, sign, to_go(gate, sign), stages)
        and is_even(sign, stages)
    }
  }
}

pub spec fn has_bank(request: SettledRequest, sign: Int) -> Bool {
  any gate in request.gates { is_bank(request, sign, to_go(gate, sign)) }
}

spec fn to_go(gate: SettledGate, sign: Int) -> Int { (gate.target - gate.present) * sign }

// What one notch passes, of all the gates that go this way.
pub spec fn bank_flow(gates: [SettledGate], sign: Int) -> Int {
  gates.sum(gate => if to_go(gate, sign) > 0 { gate.flow_per_notch } else { 0 })
}

spec fn is_bank(request: SettledRequest, sign: Int, notches: Int) -> Bool {
  notches > 0
    and (every gate in request.gates { to_go(gate, sign) <= 0 or to_go(gate, sign) == notches })
    and bank_flow(request.gates, sign) <= request.limits.flow_change
}

spec fn moves_together(gates: [SettledGate], sign: Int, stages: [Stage]) -> Bool {
  every stage in stages {
    stage.group.size == gates.size
      and every i in 0..gates.size { stage.group[i] == (to_go(gates[i], sign) > 0) }
  }
}

spec fn is_allowed_step(request: SettledRequest, sign: Int, step: Int) -> Bool {
  1 <= step <= 9 and step * bank_flow(request.gates, sign) <= request.limits.flow_change
}

// The stages go the whole way, and one stage fewer would fall short with any step that's allowed.
spec fn is_fewest(request: SettledRequest, sign: Int, notches: Int, stages: [Stage]) -> Bool {
  stages.sum(stage => stage.step * sign) == notches
    and (every stage in stages { is_allowed_step(request, sign, stage.step * sign) })
    and every step in 1..=9 {
      if is_allowed_step(request, sign, step) { (stages.size - 1) * step < notches }
    }
}

// A later step is the same as an earlier one, or a notch larger.
spec fn is_even(sign: Int, stages: [Stage]) -> Bool {
  every later in 0..stages.size {
    every earlier in 0..later { 0 <= (stages[later].step - stages[earlier].step) * sign <= 1 }
  }
}
