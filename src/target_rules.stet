// The rules that the targets have to keep. They share no code with what works the targets out.
import ./old_orders { Notch }
import ./request { Given, GivenGate, Limits, Request }

// The planner's request is for the dam that was given, with targets that keep the rules.
pub spec fn answers(given: Given, asked: Request) -> Bool {
  asked.limits == given.limits
    and asked.gates.size == given.gates.size
    and every i, gate in given.gates {
      asked.gates[i].present == gate.present
        and asked.gates[i].flow_per_notch == gate.flow_per_notch
        and asked.gates[i].out_of_service == gate.out_of_service
        and (gate.target is none or gate.target == asked.gates[i].target)
    }
}

pub spec fn is_setting(given: Given, notches: [Notch]) -> Bool {
  notches.size == given.gates.size
    and (every i in 0..notches.size { may_end_at(given.gates[i], given.limits, notches[i]) })
    and keeps_gap(notches, given.limits.neighbor_gap)
}

pub spec fn may_end_at(gate: GivenGate, limits: Limits, notch: Int) -> Bool {
  0 <= notch <= gate.top_notch
    and if gate.target is some(target) {
      notch == target
    } else {
      notch == gate.present
        or (not gate.out_of_service and gate.flow_per_notch <= limits.flow_change)
    }
}

pub spec fn keeps_gap(notches: [Notch], gap: Int) -> Bool {
  every i in 1..notches.size { (notches[i] - notches[i - 1]).abs() <= gap }
}
