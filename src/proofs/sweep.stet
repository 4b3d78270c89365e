part of sweep

// The neighbor limit can't shorten a bank's steps. Its gates keep their differences, and the
// difference from any other gate only moves from its present value toward its target value.
proof fn bank_is_sweep(request: Request, direction: Direction, stages: [Stage]) {
  require obstacle.is_clear(request) and balance.has_bank(request, direction.sign)
  require balance.keeps_bank_rule(request, direction.sign, stages)
  claim is_sweep(request, direction, stages)

  gates = request.gates
  group = gates.map(gate => to_go(gate, direction) > 0)
  notches = stages.sum(stage => stage.step * direction.sign)
  prove every i, gate in gates {
    to_go(gate, direction) == if group[i] { notches } else { 0 }
  }

  prove every stage in stages { stage.group == group and stage.step * direction.sign > 0 }
  prove rules.group_flow(gates, group) == balance.bank_flow(gates, direction.sign)
  prove group.has(true)
  prove every stage in stages { rules.is_allowed(request, stage) }
  prove every done in 0..=stages.size { rules.ends_within_gap(request, stages[..done]) } by {
    moved = stages[..done].sum(stage => stage.step * direction.sign)
    prove 0 <= moved <= notches
    travel_together(direction, group, stages[..done])
    cases direction
  }

  travel_together(direction, group, stages)
}

proof fn travel_together(direction: Direction, group: [Bool], stages: [Stage]) {
  require every stage in stages { stage.group == group }
  claim every i in 0..group.size {
    rules.travel(stages, i) * direction.sign
      == if group[i] { stages.sum(stage => stage.step * direction.sign) } else { 0 }
  }

  if stages.size > 0 { travel_together(direction, group, stages[..stages.size - 1]) }
}
