// Why no other choice of targets would have got an order.
part of targets

proof fn obstacle_stays(given: GivenRequest, found: Obstacle) {
  require obstacle.is_true_of(given, found)
  claim has_no_order(given)

  prove every settled: SettledRequest {
    every stages: List<Stage> {
      if answers(given, settled) { not rules.keeps_limits(settled, stages) }
    }
  } by {
    if rules.keeps_limits(settled, stages) and answers(given, settled) {
      obstacle.is_clear_if_possible(settled, stages)
      is_not_clear(given, found, settled)
    }
  }
}

proof fn is_not_clear(given: GivenRequest, found: Obstacle, settled: SettledRequest) {
  require obstacle.is_true_of(given, found) and answers(given, settled)
  claim not obstacle.is_clear(settled)

  if found is :all_must_move_together and obstacle.is_clear(settled) {
    obstacle.level_gates_move_together(settled.gates)
    prove any gate in settled.gates { gate.target != gate.present }
  }
}

// If some targets that keep the rules have an order, they all do.
proof fn any_answer_will_do(given: GivenRequest, settled: SettledRequest) {
  require request.is_complete(given) and answers(given, settled)
  claim obstacle.is_clear(settled) or has_no_order(given)

  prove every other: SettledRequest {
    every stages: List<Stage> {
      if answers(given, other) and rules.keeps_limits(other, stages) { obstacle.is_clear(settled) }
    }
  } by {
    obstacle.is_clear_if_possible(other, stages)
    is_as_clear(given, settled, other)
  }
}

proof fn is_as_clear(given: GivenRequest, settled: SettledRequest, other: SettledRequest) {
  require request.is_complete(given) and answers(given, settled) and answers(given, other)
  require obstacle.is_clear(other)
  claim obstacle.is_clear(settled)

  // With a gap of 0, only one notch is close enough below the release, so the targets are the same.
  if given.release is not none and given.limits.neighbor_gap == 0 {
    release.level_total(given, settled.gates.map(gate => gate.target))
    release.level_total(given, other.gates.map(gate => gate.target))
  }
}
