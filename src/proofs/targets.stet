// Why no other choice of targets would have got an order.
part of targets

proof fn obstacle_stays(given: Given, found: Obstacle) {
  require obstacle.is_true_of(given, found)
  claim has_no_order(given)

  prove every asked: Request {
    every stages: List<Stage> {
      if answers(given, asked) { not rules.keeps_limits(asked, stages) }
    }
  } by {
    if rules.keeps_limits(asked, stages) and answers(given, asked) {
      obstacle.is_clear_if_possible(asked, stages)
      is_not_clear(given, found, asked)
    }
  }
}

proof fn is_not_clear(given: Given, found: Obstacle, asked: Request) {
  require obstacle.is_true_of(given, found) and answers(given, asked)
  claim not obstacle.is_clear(asked)

  if found is :all_must_move_together and obstacle.is_clear(asked) {
    obstacle.level_gates_move_together(asked.gates)
    prove any gate in asked.gates { gate.target != gate.present }
  }
}

// If some targets that keep the rules have an order, they all do.
pub proof fn any_answer_will_do(given: Given, asked: Request) {
  require request.is_complete(given) and answers(given, asked)
  claim obstacle.is_clear(asked) or has_no_order(given)

  prove every other: Request {
    every stages: List<Stage> {
      if answers(given, other) and rules.keeps_limits(other, stages) { obstacle.is_clear(asked) }
    }
  } by {
    obstacle.is_clear_if_possible(other, stages)
    is_as_clear(given, asked, other)
  }
}

proof fn is_as_clear(given: Given, asked: Request, other: Request) {
  require request.is_complete(given) and answers(given, asked) and answers(given, other)
  require obstacle.is_clear(other)
  claim obstacle.is_clear(asked)

  // With a gap of 0, only one notch is close enough below the release, so the targets are the same.
  if given.release is not none and given.limits.neighbor_gap == 0 {
    release.level_total(given, asked.gates.map(gate => gate.target))
    release.level_total(given, other.gates.map(gate => gate.target))
  }
}
