// The rules that the targets have to keep. They share no code with what works the targets out.
import ./request { Given, Request }

// The planner's request is for the dam that was given, with targets that keep the rules.
pub spec fn answers(given: Given, asked: Request) -> Bool {
  asked.limits == given.limits
    and asked.gates.size == given.gates.size
    and every i, gate in given.gates {
      asked.gates[i].present == gate.present
        and asked.gates[i].flow_per_notch == gate.flow_per_notch
        and asked.gates[i].out_of_service == gate.out_of_service
        and (gate.target is none or gate.target == asked.gates[i].target)
    }
}
