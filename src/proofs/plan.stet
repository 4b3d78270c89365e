// Why opening and closing can be planned apart, and merged in any order.
part of plan

spec fn openings_in(stages: [Stage]) -> [Stage] { stages.filter(stage => stage.step > 0) }
spec fn closings_in(stages: [Stage]) -> [Stage] { stages.filter(stage => stage.step < 0) }

// Unless two neighbors go opposite ways, only one of the sweeps moves them. If they do, their
// difference only moves from its present value toward its target value, and both of those are
// within the limit.
proof fn any_merge_is_safe(request: SettledRequest, stages: [Stage]) {
  require obstacle.is_clear(request)
  require sweep.is_sweep(request, :opening, openings_in(stages))
  require sweep.is_sweep(request, :closing, closings_in(stages))
  claim rules.is_safe(request, stages)

  prove every stage in stages {
    openings_in(stages).has(stage) or closings_in(stages).has(stage)
  }

  prove every stage in stages { rules.is_allowed(request, stage) }
  prove every i, gate in request.gates {
    gate.present + rules.travel(stages, i) == gate.target
  } by {
    travel_splits(stages, i)
  }

  prove every stage in stages {
    every i in 0..request.gates.size {
      rules.travel(closings_in(stages), i)
        <= rules.shift(stage, i)
        <= rules.travel(openings_in(stages), i)
    }
  } by {
    shift_is_within_travel(stages, stage)
  }

  prove rules.goes_straight(request.gates, stages)

  prove every done in 0..=stages.size { rules.ends_within_gap(request, stages[..done]) } by {
    start = stages[..done]
    prove stages == start + stages[done..]
    prove openings_in(stages) == openings_in(start) + openings_in(stages[done..])
    prove closings_in(stages) == closings_in(start) + closings_in(stages[done..])
    prove openings_in(start) == openings_in(stages)[..openings_in(start).size]
    prove closings_in(start) == closings_in(stages)[..closings_in(start).size]
    prove rules.ends_within_gap(request, openings_in(start))
    prove rules.ends_within_gap(request, closings_in(start))
    prove every i, gate in request.gates {
      opened = rules.travel(openings_in(start), i)
      closed = rules.travel(closings_in(start), i)
      rules.travel(start, i) == opened + closed
        and 0 <= opened <= max(gate.target - gate.present, 0)
        and min(gate.target - gate.present, 0) <= closed <= 0
    } by {
      travel_splits(start, i)
      travel_splits(stages[done..], i)
    }
  }
}

proof fn travel_splits(stages: [Stage], gate: Int) {
  claim rules.travel(stages, gate)
    == rules.travel(openings_in(stages), gate) + rules.travel(closings_in(stages), gate)
  claim rules.travel(closings_in(stages), gate) <= 0 <= rules.travel(openings_in(stages), gate)
}

proof fn shift_is_within_travel(stages: [Stage], stage: Stage) {
  require stages.has(stage)
  claim every i in 0..max_gates {
    rules.travel(closings_in(stages), i)
      <= rules.shift(stage, i)
      <= rules.travel(openings_in(stages), i)
  }
}
