// Judges a replayed order against its request. It shares no code with the planner.
//
// A history is what the old replay returns: every gate's notch at the start, and then after each
// stage.
import ./old_orders { Notch }
import ./request { SettledGate, SettledRequest }

pub spec fn is_safe(request: SettledRequest, history: [List<Notch>]) -> Bool {
  history.size >= 1
    and (every openings in history { is_allowed(request, openings) })
    and has_right_ends(request.gates, history[0], history[history.size - 1])
    and every stage in 1..history.size { may_follow(request, history[stage - 1], history[stage]) }
}

spec fn has_right_ends(gates: [SettledGate], first: [Notch], last: [Notch]) -> Bool {
  every i in 0..gates.size {
    first.get(i) == gates[i].present and last.get(i) == gates[i].target
  }
}

pub spec fn is_allowed(request: SettledRequest, openings: [Notch]) -> Bool {
  openings.size == request.gates.size
    and (every i in 0..openings.size { may_stand_at(request.gates[i], openings[i]) })
    and every i in 1..openings.size {
      (openings[i] - openings[i - 1]).abs() <= request.limits.neighbor_gap
    }
}

spec fn may_stand_at(gate: SettledGate, notch: Int) -> Bool {
  if gate.out_of_service {
    notch == gate.present
  } else {
    gate.present <= notch <= gate.target or gate.target <= notch <= gate.present
  }
}

pub spec fn may_follow(request: SettledRequest, before: [Notch], after: [Notch]) -> Bool {
  is_gradual(request, before, after) and is_progress(request.gates, before, after)
}

// Some gate moves, and none moves away from its target.
spec fn is_progress(gates: [SettledGate], before: [Notch], after: [Notch]) -> Bool {
  before != after and every i in 0..gates.size {
    distance(gates[i], after.get(i) else 0) <= distance(gates[i], before.get(i) else 0)
  }
}

spec fn distance(gate: SettledGate, notch: Int) -> Int { (gate.target - notch).abs() }

spec fn is_gradual(request: SettledRequest, before: [Notch], after: [Notch]) -> Bool {
  change = total_flow(request.gates, after) - total_flow(request.gates, before)
  change.abs() <= request.limits.flow_change
}

pub spec fn total_flow(gates: [SettledGate], openings: [Notch]) -> Int {
  range_list(0, gates.size).sum(i => gates[i].flow_per_notch * (openings.get(i) else 0))
}

pub table Breach | message: Str {
  wrong_start    | "it doesn't start at the present openings"
  wrong_end      | "it doesn't end at the target openings"
  wrong_gates    | "it has the wrong number of gates"
  out_of_service | "it moves a gate that's out of service"
  overshoot      | "it takes a gate beyond its present or target notch"
  reversal       | "it moves a gate away from its target"
  idle_stage     | "it has a stage that moves no gate"
  neighbor_gap   | "it takes two neighboring gates too far apart"
  flow_change    | "it changes the flow too much in one stage"
}

// Fails with a Breach unless the history is safe.
pub fn check(request: SettledRequest, history: [List<Notch>]) {
  claim never panics
  claim succeeds == is_safe(request, history)

  if history.is_empty() { fail Breach.wrong_start }
  for openings in history { check_openings(request, openings) }

  // This step spares the prover a long search.
  prove every openings in history { is_allowed(request, openings) }

  for i, gate in request.gates {
    if history[0][i] != gate.present { fail Breach.wrong_start }
    if history[history.size - 1][i] != gate.target { fail Breach.wrong_end }
  }

  for stage in 1..history.size {
    // So does this.
    invariant every done in 1..stage { may_follow(request, history[done - 1], history[done]) }

    check_stage(request, history[stage - 1], history[stage])
  }
}

fn check_stage(request: SettledRequest, before: [Notch], after: [Notch]) {
  require before.size == request.gates.size and after.size == request.gates.size
  claim succeeds == may_follow(request, before, after)

  if before == after { fail Breach.idle_stage }
  for i, gate in request.gates {
    if (gate.target - after[i]).abs() > (gate.target - before[i]).abs() { fail Breach.reversal }
  }

  change = flow(request.gates, after) - flow(request.gates, before)
  if change.abs() > request.limits.flow_change { fail Breach.flow_change }
}

fn check_openings(request: SettledRequest, openings: [Notch]) {
  claim succeeds == is_allowed(request, openings)

  if openings.size != request.gates.size { fail Breach.wrong_gates }
  for i, gate in request.gates {
    notch = openings[i]
    if gate.out_of_service and notch != gate.present { fail Breach.out_of_service }
    if notch < min(gate.present, gate.target) { fail Breach.overshoot }
    if notch > max(gate.present, gate.target) { fail Breach.overshoot }
  }

  for i in 1..openings.size {
    gap = (openings[i] - openings[i - 1]).abs()
    if gap > request.limits.neighbor_gap { fail Breach.neighbor_gap }
  }
}

fn flow(gates: [SettledGate], openings: [Notch]) -> Int {
  require openings.size == gates.size
  claim result == total_flow(gates, openings)

  var total = 0
  for i, gate in gates { total += gate.flow_per_notch * openings[i] }
  total
}

// **No harm.** However an order gets there, a repair crew never sees its gate move between two
// stages, and no gate is ever further open than it is at the start or at the end.
pub proof fn does_no_harm(
  request: SettledRequest,
  history: [List<Notch>],
  gate: Size,
  a: Size,
  b: Size,
) {
  require is_safe(request, history)
  require gate < request.gates.size and a < history.size and b < history.size
  claim if request.gates[gate].out_of_service { history[a][gate] == history[b][gate] }
  claim history[a][gate] <= max(history[0][gate], history[history.size - 1][gate])
}

// **No hunting.** A gate that has opened a notch never closes one later, or the other way round.
pub proof fn never_turns_back(
  request: SettledRequest,
  history: [List<Notch>],
  gate: Size,
  a: Size,
  b: Size,
) {
  require is_safe(request, history)
  require gate < request.gates.size and a <= b < history.size
  claim history[0][gate] <= history[a][gate] <= history[b][gate]
    or history[0][gate] >= history[a][gate] >= history[b][gate]
  decreases b

  if a < b { never_turns_back(request, history, gate, a, b - 1) }
}
