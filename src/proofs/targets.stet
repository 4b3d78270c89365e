// Why no other choice of targets would have got an order.
part of targets

proof fn obstacle_stays(given: Given, found: Obstacle) {
  require obstacle.is_true_of(given, found)
  claim has_no_order(given)

  prove every asked: Request {
    every stages: List<Stage> {
      if answers(given, asked) { not rules.keeps_limits(asked, stages) }
    }
  } by {
    if rules.keeps_limits(asked, stages) and answers(given, asked) {
      obstacle.is_clear_if_possible(asked, stages)
      is_not_clear(given, found, asked)
    }
  }
}

proof fn is_not_clear(given: Given, found: Obstacle, asked: Request) {
  require obstacle.is_true_of(given, found) and answers(given, asked)
  claim not obstacle.is_clear(asked)

  if found is :all_must_move_together and obstacle.is_clear(asked) {
    obstacle.level_gates_move_together(asked.gates)
    prove any gate in asked.gates { gate.target != gate.present }
    prove asked.gates.map(gate => gate.flow_per_notch)
      == given.gates.map(gate => gate.flow_per_notch)
    prove asked.gates.sum(gate => gate.flow_per_notch)
      == given.gates.sum(gate => gate.flow_per_notch)
  }
}

// If some targets that keep the rules have an order, they all do.
pub proof fn any_answer_will_do(given: Given, asked: Request) {
  require request.is_complete(given) and answers(given, asked)
  claim obstacle.is_clear(asked) or has_no_order(given)

  prove every other: Request {
    every stages: List<Stage> {
      if answers(given, other) and rules.keeps_limits(other, stages) { obstacle.is_clear(asked) }
    }
  } by {
    obstacle.is_clear_if_possible(other, stages)
    is_as_clear(given, asked, other)
  }
}

proof fn is_as_clear(given: Given, asked: Request, other: Request) {
  require request.is_complete(given) and answers(given, asked) and answers(given, other)
  require obstacle.is_clear(other)
  claim obstacle.is_clear(asked)

  (ours, theirs) = (asked.gates.map(gate => gate.target), other.gates.map(gate => gate.target))
  if given.release is none or given.limits.neighbor_gap == 0 {
    if given.release is not none {
      release.level_total(given, ours)
      release.level_total(given, theirs)
      prove ours[0] == theirs[0]
    }

    prove every i in 0..ours.size { ours[i] == theirs[i] }
    prove asked.gates == other.gates
  } else {
    prove every i, gate in asked.gates {
      gate.target == gate.present
        or (not gate.out_of_service and gate.flow_per_notch <= asked.limits.flow_change)
    } by {
      prove target_rules.may_end_at(given.gates[i], given.limits, ours[i])
      prove given.gates[i].target is none or other.gates[i] == gate
    }
  }
}
