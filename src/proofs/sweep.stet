// Why the stages of a sweep keep the limits, and why it never gets stuck.
part of sweep

// The gates are within the neighbor limit now, and will be at the end. Any gate that has to move
// could do so alone, as far as the flow limit and a neighbor gap of 0 are concerned.
spec fn Sweep.is_sound(self) -> Bool {
  @gates.size <= max_gates
    and (every gate in @gates { -max_notch <= gate.level <= max_notch - gate.left })
    and (every gate in @gates {
      gate.left == 0 or (gate.flow_per_notch <= @limits.flow_change and @limits.neighbor_gap > 0)
    })
    and every i in 1..@gates.size {
      (a, b) = (@gates[i - 1], @gates[i])
      @are_near(a.level, b.level) and @are_near(a.level + a.left, b.level + b.left)
    }
}

spec fn Sweep.are_near(self, a: Int, b: Int) -> Bool { (a - b).abs() <= @limits.neighbor_gap }

// The members can all rise by this step, and neither pass their targets nor leave a neighbor
// behind.
spec fn Sweep.can_move(self, step: Int, members: [Bool]) -> Bool {
  members.size == @gates.size
    and (every i, gate in @gates { not members[i] or gate.left >= step })
    and every i in 1..@gates.size {
      @are_near(
        @gates[i - 1].level + if members[i - 1] { step } else { 0 },
        @gates[i].level + if members[i] { step } else { 0 },
      )
    }
}

spec fn Sweep.is_valid(self, group: Group, budget: Int) -> Bool {
  @can_move(group.step, group.members)
    and group.flow == group.step * @flow_of(group.members)
    and 0 <= group.flow <= budget
}

spec fn Sweep.flow_of(self, members: [Bool]) -> Int { group_flow(@gates, members) }

spec fn group_flow(gates: [Climber], members: [Bool]) -> Int {
  range_list(0, gates.size)
    .sum(i => if members.get(i) == true { gates[i].flow_per_notch } else { 0 })
}

spec fn Sweep.flow_left(self) -> Int { @gates.sum(gate => gate.left * gate.flow_per_notch) }

spec fn Sweep.affords_any_gate(self, budget: Int) -> Bool {
  budget >= 0 and every gate in @gates { gate.left == 0 or gate.flow_per_notch <= budget }
}

// The gate can take this step by itself, within its target, the budget and the neighbor limit.
spec fn Sweep.can_rise_alone(self, gate: Int, step: Int, budget: Int) -> Bool {
  0 <= gate < @gates.size
    and @gates[gate].left >= step
    and step * @gates[gate].flow_per_notch <= budget
    and (gate == 0 or @are_near(@gates[gate].level + step, @gates[gate - 1].level))
    and (gate == @gates.size - 1 or @are_near(@gates[gate].level + step, @gates[gate + 1].level))
}

// If `gate` rose by this step, it would leave `neighbor` too far behind.
spec fn Sweep.drags(self, step: Int, members: [Bool], gate: Int, neighbor: Int) -> Bool {
  0 <= gate < @gates.size
    and 0 <= neighbor < @gates.size
    and members.get(neighbor) == false
    and @gates[gate].level + step - @gates[neighbor].level > @limits.neighbor_gap
}

spec fn Sweep.is_after(self, before: Sweep, stage: Stage) -> Bool {
  @direction == before.direction
    and @limits == before.limits
    and @gates.size == before.gates.size
    and every i, gate in @gates {
      gate.is_after(before.gates[i], if stage.group.get(i) == true { stage.step.abs() } else { 0 })
    }
}

spec fn Climber.is_after(self, before: Climber, rise: Int) -> Bool {
  @level == before.level + rise
    and @left == before.left - rise
    and @flow_per_notch == before.flow_per_notch
}

// The stages so far keep the limits, and have brought the request's gates to where the sweep has
// them.
spec fn Sweep.follows(self, request: SettledRequest, stages: [Stage]) -> Bool {
  is_under_way(request, @direction, stages)
    and @limits == request.limits
    and @gates.size == request.gates.size
    and every i, gate in request.gates {
      rise = rules.travel(stages, i) * @direction.sign
      rise >= 0
        and @gates[i].level == gate.present * @direction.sign + rise
        and @gates[i].left == to_go(gate, @direction) - rise
        and @gates[i].flow_per_notch == gate.flow_per_notch
    }
}

// The neighbor limit can't shorten a bank's steps. Its gates keep their differences, and the
// difference from any other gate only moves from its present value toward its target value.
proof fn bank_is_sweep(request: SettledRequest, direction: Direction, stages: [Stage]) {
  require obstacle.is_clear(request) and balance.has_bank(request, direction.sign)
  require balance.keeps_bank_rule(request, direction.sign, stages)
  claim is_sweep(request, direction, stages)

  gates = request.gates
  group = gates.map(gate => to_go(gate, direction) > 0)
  notches = stages.sum(stage => stage.step * direction.sign)
  prove every i, gate in gates {
    to_go(gate, direction) == if group[i] { notches } else { 0 }
  }

  prove every stage in stages { stage.group == group and stage.step * direction.sign > 0 }
  prove rules.group_flow(gates, group) == balance.bank_flow(gates, direction.sign)
  prove group.has(true)
  prove every done in 0..=stages.size { rules.ends_within_gap(request, stages[..done]) } by {
    moved = stages[..done].sum(stage => stage.step * direction.sign)
    prove 0 <= moved <= notches
    travel_together(direction, group, stages[..done])
  }

  travel_together(direction, group, stages)
}

proof fn travel_together(direction: Direction, group: [Bool], stages: [Stage]) {
  require every stage in stages { stage.group == group }
  claim every i in 0..group.size {
    rules.travel(stages, i) * direction.sign
      == if group[i] { stages.sum(stage => stage.step * direction.sign) } else { 0 }
  }

  if stages.size > 0 { travel_together(direction, group, stages[..stages.size - 1]) }
}

// With a neighbor gap of 0, all the gates make the same move, so any that move are a bank.
proof fn starts_sound(request: SettledRequest, direction: Direction) {
  require obstacle.is_clear(request) and not balance.has_bank(request, direction.sign)
  claim Sweep.new(request, direction).is_sound()

  gates = request.gates
  if request.limits.neighbor_gap == 0 {
    prove every i in 0..gates.size { gates[i].present == gates[0].present }
    prove every i in 0..gates.size { gates[i].target == gates[0].target }
  }
}

proof fn starts_following(request: SettledRequest, direction: Direction) {
  require obstacle.is_clear(request)
  claim Sweep.new(request, direction).follows(request, [])
}

// A gate joins a group, with the chain of neighbors that it drags along on each side.
proof fn run_joins(
  sweep: Sweep,
  step: Int,
  before: [Bool],
  first: Int,
  gate: Int,
  last: Int,
  after: [Bool],
) {
  require sweep.is_sound() and step >= 1 and sweep.can_move(step, before)
  require 0 <= first <= gate <= last < before.size
  require every i in first..last + 1 { not before[i] and sweep.gates[i].left >= step }
  require not sweep.drags(step, before, first, first - 1)
  require not sweep.drags(step, before, last, last + 1)
  require after.size == before.size
  require every i in 0..before.size { after[i] == (before[i] or first <= i <= last) }
  claim sweep.can_move(step, after)
  claim sweep.flow_of(after)
    == sweep.flow_of(before) + sweep.gates[first..last + 1].sum(each => each.flow_per_notch)

  run_adds_flow(sweep.gates, before, first, last + 1, after)
}

proof fn run_adds_flow(gates: [Climber], before: [Bool], start: Int, end: Int, after: [Bool]) {
  require 0 <= start <= end <= gates.size and before.size == gates.size and after.size == gates.size
  require every i in 0..gates.size {
    if start <= i < end { after[i] and not before[i] } else { after[i] == before[i] }
  }

  claim group_flow(gates, after)
    == group_flow(gates, before) + gates[start..end].sum(gate => gate.flow_per_notch)
  decreases end

  if start < end {
    run_adds_flow(gates, before, start, end - 1, after.with_item_at(end - 1, false))
  }
}

proof fn keeps_following(
  request: SettledRequest,
  stages: [Stage],
  before: Sweep,
  stage: Stage,
  after: Sweep,
) {
  require obstacle.is_clear(request) and before.is_sound() and before.follows(request, stages)
  require stage.step * before.direction.sign > 0 and before.can_move(stage.step.abs(), stage.group)
  require 0 < stage.step.abs() * before.flow_of(stage.group) <= request.limits.flow_change
  require after.is_after(before, stage)
  claim after.is_sound()
  claim after.follows(request, stages + [stage])
  claim after.flow_left() == before.flow_left() - stage.step.abs() * before.flow_of(stage.group)

  rise_uses_flow(before.gates, stage.step.abs(), stage.group, after.gates)
  prove rules.is_allowed(request, stage)
  prove every i in 0..request.gates.size {
    rules.travel(stages + [stage], i) == rules.travel(stages, i) + rules.shift(stage, i)
  }

  prove rules.ends_within_gap(request, stages + [stage])
  prove rules.always_keeps_gap(request, stages + [stage])
}

proof fn rise_uses_flow(before: [Climber], step: Int, members: [Bool], after: [Climber]) {
  require after.size == before.size
  require every i, gate in after {
    gate.is_after(before[i], if members.get(i) == true { step } else { 0 })
  }

  claim after.sum(gate => gate.left * gate.flow_per_notch)
    == before.sum(gate => gate.left * gate.flow_per_notch) - step * group_flow(before, members)

  if before.size > 0 {
    last = before.size - 1
    rise_uses_flow(before[..last], step, members, after[..last])
    prove group_flow(before, members)
      == group_flow(before[..last], members)
        + if members.get(last) == true { before[last].flow_per_notch } else { 0 }
  }
}

proof fn ends_as_sweep(request: SettledRequest, stages: [Stage], sweep: Sweep) {
  require sweep.follows(request, stages) and sweep.flow_left() <= 0
  claim is_sweep(request, sweep.direction, stages)
}

// Of the gates that still have to move, the lowest can rise a notch. A neighbor is either no lower,
// or already at its target, which is within the limit of this gate's.
proof fn some_gate_can_rise(sweep: Sweep, budget: Int) {
  require sweep.is_sound() and sweep.flow_left() > 0 and sweep.affords_any_gate(budget)
  claim any gate in 0..sweep.gates.size { sweep.can_rise_alone(gate, 1, budget) }

  if sweep.gates.find_min_by(gate => if gate.left > 0 { gate.level } else { max_notch + 1 })
      is some(lowest) {
    prove sweep.can_rise_alone(lowest, 1, budget)
  }
}

proof fn is_short(request: SettledRequest, direction: Direction, stages: [Stage]) {
  require is_under_way(request, direction, stages)
  require every i in 0..request.gates.size { rules.travel(stages, i).abs() <= max_notch }
  claim stages.size <= rules.max_stages

  rules.has_few_stages(request.gates.size, stages)
}
