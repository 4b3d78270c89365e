// The rules are stated twice: of an order's records in rules.stet, and of the openings that the old
// replay reports in safety.stet. This proves that the second never refuses what the first allows.
import ./old_orders { Notch }
import ./order_format { Stage }
import ./request { SettledGate, SettledRequest }
import ./rules
import ./safety

// The openings that a faithful replay reports.
pub spec fn is_history(history: [List<Notch>], present: [Notch], stages: [Stage]) -> Bool {
  history.size == stages.size + 1 and every done, openings in history {
    openings.size == present.size
      and every i, notch in present { openings[i] == notch + rules.travel(stages[..done], i) }
  }
}

pub proof fn check_accepts(request: SettledRequest, stages: [Stage], history: [List<Notch>]) {
  require rules.is_safe(request, stages)
  claim if is_history(history, request.present(), stages) { safety.is_safe(request, history) }

  if not is_history(history, request.present(), stages) { return }
  gates = request.gates
  prove every done, openings in history { safety.is_allowed(request, openings) } by {
    prove every i, gate in gates { is_on_the_way(gate, openings[i]) } by {
      stays_on_the_way(request, stages, done, i)
    }
  }

  prove every done in 1..history.size {
    safety.may_follow(request, history[done - 1], history[done])
  } by {
    (stage, before, after) = (stages[done - 1], history[done - 1], history[done])
    prove every i in 0..gates.size { after[i] == before[i] + rules.shift(stage, i) }
    prove before != after

    flow_changes_by_group(gates, stage, before, after)
  }
}

spec fn is_on_the_way(gate: SettledGate, notch: Int) -> Bool {
  notch == gate.present
    or (not gate.out_of_service
      and min(gate.present, gate.target) <= notch <= max(gate.present, gate.target))
}

proof fn stays_on_the_way(request: SettledRequest, stages: [Stage], done: Int, i: Int) {
  require rules.is_safe(request, stages)
  require 0 <= done <= stages.size and 0 <= i < request.gates.size
  claim is_on_the_way(request.gates[i], request.gates[i].present + rules.travel(stages[..done], i))
}

proof fn flow_changes_by_group(
  gates: [SettledGate],
  stage: Stage,
  before: [Notch],
  after: [Notch],
) {
  require gates.size <= before.size and gates.size <= after.size
  require every i in 0..gates.size { after[i] == before[i] + rules.shift(stage, i) }
  claim safety.total_flow(gates, after) - safety.total_flow(gates, before)
    == stage.step * rules.group_flow(gates, stage.group)

  if gates.size > 0 {
    last = gates.size - 1
    flow_changes_by_group(gates[..last], stage, before, after)
    notch_flow = gates[last].flow_per_notch
    prove safety.total_flow(gates, after)
      == safety.total_flow(gates[..last], after) + notch_flow * after[last]
    prove safety.total_flow(gates, before)
      == safety.total_flow(gates[..last], before) + notch_flow * before[last]
    prove rules.group_flow(gates, stage.group)
      == rules.group_flow(gates[..last], stage.group)
        + if stage.group.get(last) == true { notch_flow } else { 0 }
  }
}
