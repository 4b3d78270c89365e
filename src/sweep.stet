// Groups all the moves in one direction into stages.
part proofs/sweep

import ./balance
import ./obstacle
import ./old_orders { Notch, max_gates, max_notch }
import ./order_format { Stage, max_step }
import ./request { SettledGate, Limits, NotchFlow, SettledRequest, max_notch_flow }
import ./rules

pub table Direction | sign: Int {
  opening           | 1
  closing           | -1
}

// A stage, and the size of the change in flow that it makes.
pub data Move { stage: Stage, flow: StageFlow }

pub type StageFlow = Int where 1 <= it <= max_step * max_gates * max_notch_flow

pub spec fn stages_of(moves: [Move]) -> [Stage] { moves.map(move => move.stage) }

pub spec fn all_go(direction: Direction, moves: [Move]) -> Bool {
  every move in moves { move.stage.step * direction.sign > 0 }
}

// The stages take the gates that go in this direction to their targets, within the limits, while
// all the others stand still.
pub spec fn is_sweep(request: SettledRequest, direction: Direction, stages: [Stage]) -> Bool {
  is_under_way(request, direction, stages) and every i, gate in request.gates {
    rules.travel(stages, i) * direction.sign
      == max((gate.target - gate.present) * direction.sign, 0)
  }
}

spec fn is_under_way(request: SettledRequest, direction: Direction, stages: [Stage]) -> Bool {
  rules.always_keeps_gap(request, stages) and every stage in stages {
    stage.step * direction.sign > 0 and rules.is_allowed(request, stage)
  }
}

// Closing is planned as opening, with every notch negated. So a gate's level only ever rises.
type Climber { level: Int, left: Notch, flow_per_notch: NotchFlow }
type Sweep { direction: Direction, limits: Limits, gates: List<Climber> }

pub fn moves(request: SettledRequest, direction: Direction) -> List<Move> {
  proved require obstacle.is_clear(request)
  claim all_go(direction, result)
  claim balance.keeps_bank_rule(request, direction.sign, stages_of(result))
  claim is_sweep(request, direction, stages_of(result))
  claim result.size <= rules.max_stages by { is_short(request, direction, stages_of(result)) }

  if bank_moves(request, direction) is some(found) {
    proof bank_is_sweep(request, direction, stages_of(found))
    return found
  }

  proof starts_sound(request, direction)
  gentlest_moves(request, direction)
}

// The gates that go one way are a bank if they all have equally far to go, and one notch of them
// all is within the flow limit. Returns none if they aren't.
fn bank_moves(request: SettledRequest, direction: Direction) -> List<Move>? {
  claim (result is not none) == balance.has_bank(request, direction.sign)
  claim if result is some(found) { all_go(direction, found) }
  claim balance.keeps_bank_rule(request, direction.sign, stages_of(result else []))

  SettledRequest { gates, limits } = request
  first = try gates.first_where(gate => to_go(gate, direction) > 0)
  notches = to_go(first, direction)
  if gates.any(gate => to_go(gate, direction) > 0 and to_go(gate, direction) != notches) {
    return none
  }

  notch_flow = gates.sum(gate => if to_go(gate, direction) > 0 { gate.flow_per_notch } else { 0 })
  if notch_flow > limits.flow_change { return none }

  group = gates.map(gate => to_go(gate, direction) > 0)
  even_steps(notches, min(limits.flow_change / notch_flow, max_step)).map(step => Move {
    stage: Stage { step: step * direction.sign, group },
    flow: step * notch_flow,
  })
}

// Divides a distance into the fewest steps, as evenly as it can, with the smaller ones first.
fn even_steps(notches: Int, longest: Int) -> List<Int> {
  proved require notches > 0 and longest > 0
  claim result.sum() == notches and (result.size - 1) * longest < notches
  claim every step in result { 1 <= step <= longest }
  claim every later in 0..result.size {
    every earlier in 0..later { 0 <= result[later] - result[earlier] <= 1 }
  }

  count = notches.ceil_div(longest)
  short = notches / count
  List.filled(count - notches % count, short) + List.filled(notches % count, short + 1)
}

// How many notches a gate has to move in this direction.
fn to_go(gate: SettledGate, direction: Direction) -> Int {
  max((gate.target - gate.present) * direction.sign, 0)
}

// Filling each stage to the limit can leave a trickle for the last one. So this searches for the
// gentlest pace that takes no more stages than that does.
fn gentlest_moves(request: SettledRequest, direction: Direction) -> List<Move> {
  proved require Sweep.new(request, direction).is_sound() and obstacle.is_clear(request)
  claim is_sweep(request, direction, stages_of(result))

  var best = paced_moves(request, direction, 1)
  stage_count = best.size

  var fits = 1, too_slow = stage_count + 1
  while too_slow - fits > 1 {
    invariant is_sweep(request, direction, stages_of(best))

    shares = (fits + too_slow) / 2
    attempt = paced_moves(request, direction, shares)
    if attempt.size <= stage_count {
      best = attempt
      fits = shares
    } else {
      too_slow = shares
    }
  }

  best
}

// Divides the whole change in flow into equal shares, and releases one for each stage. A stage may
// use whatever has been released and not yet used, up to the limit.
fn paced_moves(request: SettledRequest, direction: Direction, shares: Int) -> List<Move> {
  proved require Sweep.new(request, direction).is_sound() and obstacle.is_clear(request)
  proved require shares >= 1
  claim is_sweep(request, direction, stages_of(result))
  claim result.size <= rules.max_stages by { is_short(request, direction, stages_of(result)) }

  var sweep = Sweep.new(request, direction)
  total = sweep.gates.sum(gate => gate.left * gate.flow_per_notch)
  var planned = List<Move>(), used = 0
  proof starts_following(request, direction)
  while used < total {
    decreases total - used
    invariant used >= 0
    invariant sweep.is_sound() and sweep.direction == direction
    invariant sweep.follows(request, stages_of(planned))
    invariant total - used == sweep.flow_left()

    proof is_short(request, direction, stages_of(planned))
    released = total * (planned.size + 1) / shares
    budget = min(max(released - used, sweep.least_budget()), request.limits.flow_change)
    move = sweep.best_move(budget)
    spec before = sweep
    sweep.apply(move.stage)
    proof keeps_following(request, stages_of(planned), before, move.stage, sweep)
    used += move.flow
    planned.push(move)
  }

  proof ends_as_sweep(request, stages_of(planned), sweep)
  planned
}

// A budget with which some gate is sure to be able to move. Only a neighbor gap of 0 could keep
// every gate from moving alone, and then they're a bank.
fn Sweep.least_budget(self) -> Int {
  claim @affords_any_gate(result)

  var largest = 0
  for gate in @gates {
    if gate.left > 0 { largest = max(largest, gate.flow_per_notch) }
  }

  largest
}

fn Sweep.new(request: SettledRequest, direction: Direction) -> Sweep {
  gates = request.gates.map(gate => Climber {
    level: gate.present * direction.sign,
    left: to_go(gate, direction),
    flow_per_notch: gate.flow_per_notch,
  })

  Sweep { direction, limits: request.limits, gates }
}

fn Sweep.apply(edit self, stage: Stage) {
  proved require @can_move(stage.step.abs(), stage.group)
  claim @is_after(old self, stage)

  for i, is_moved in stage.group {
    invariant @gates.size == stage.group.size
    invariant every j in 0..@gates.size {
      @gates[j].is_after(old @gates[j], if j < i and stage.group[j] { stage.step.abs() } else { 0 })
    }

    if not is_moved { continue }
    @gates[i].level += stage.step.abs()
    @gates[i].left -= stage.step.abs()
  }
}

// Tries longer and longer steps, and keeps the one that changes the flow most. Many gates moving a
// little are better balanced than a few moving a lot, so it stops once a group has used most of the
// budget and had to leave gates out.
fn Sweep.best_move(self, budget: Int) -> Move {
  proved require @is_sound() and @flow_left() > 0 and @affords_any_gate(budget)
  claim result.stage.step * @direction.sign > 0
  claim @can_move(result.stage.step.abs(), result.stage.group)
  claim result.flow == result.stage.step.abs() * @flow_of(result.stage.group)
  claim 0 < result.flow <= budget

  queue = @queue()
  var best = @gather(queue, 1, budget)
  proof some_gate_can_rise(self, budget)
  for step in 2..=max_step {
    invariant 1 <= best.step <= max_step and best.flow > 0 and @is_valid(best, budget)

    if best.is_full and best.flow > budget / 2 { break }
    group = @gather(queue, step, budget)
    if group.flow > best.flow { best = group }
  }

  Move { stage: Stage { step: best.step * @direction.sign, group: best.members }, flow: best.flow }
}

// The gates that still have to move, with those that have furthest to go first. Ties go from the
// middle of the dam outward, so that the flow doesn't lean toward one bank.
fn Sweep.queue(self) -> List<Size> {
  claim every i in result { i < @gates.size }
  claim every i, gate in @gates { gate.left == 0 or result.has(i) }

  var queue = List<Size>()
  for i, gate in @gates {
    if gate.left > 0 { queue.push(i) }
  }

  queue.sort_by(i => (-@gates[i].left, (2 * i + 1 - @gates.size).abs()))
  queue
}

// `is_full` says that the budget kept out a gate that could otherwise have joined.
type Group { step: Int, members: List<Bool>, flow: Int = 0, is_full: Bool = false }

// Takes each gate in the queue that can move by this step within the budget.
fn Sweep.gather(self, queue: [Size], step: Int, budget: Int) -> Group {
  proved require @is_sound() and 1 <= step <= max_step and budget >= 0
  proved require every gate in queue { gate < @gates.size }
  claim result.step == step and @is_valid(result, budget)
  claim every gate in queue {
    if @can_rise_alone(gate, step, budget) { result.flow > 0 }
  }

  var group = Group { step, members: List.filled(@gates.size, false) }
  for at, gate in queue {
    invariant every tried in queue[..at] {
      if @can_rise_alone(tried, step, budget) { group.flow > 0 }
    }

    invariant group.flow > 0 or not group.members.has(true)
    invariant group.step == step and @is_valid(group, budget)

    if group.members[gate] { continue }
    (first, last) = (@furthest_dragged(group, gate, -1), @furthest_dragged(group, gate, 1))
    run = @gates[first..last + 1]
    if run.any(each => each.left < step) { continue }

    flow = step * run.sum(each => each.flow_per_notch)
    if group.flow + flow > budget {
      group.is_full = true
      continue
    }

    spec before = group.members
    for i in first..last + 1 {
      invariant group.members.size == before.size
      invariant every j in 0..before.size { group.members[j] == (before[j] or first <= j < i) }

      group.members[i] = true
    }

    proof run_joins(self, step, before, first, gate, last, group.members)
    group.flow += flow
  }

  group
}

// A gate that joins a group drags along a neighbor that it would leave too far behind, and that one
// may drag the next. Returns the last gate of that chain on one side, which is -1 or 1.
fn Sweep.furthest_dragged(self, group: Group, gate: Int, side: Int) -> Int {
  proved require (side == -1 or side == 1) and 0 <= gate < @gates.size
  proved require group.members.size == @gates.size and 1 <= group.step <= max_step and @is_sound()
  claim 0 <= result < @gates.size and (result - gate) * side >= 0
  claim every i in 0..@gates.size {
    if gate < i <= result or result <= i < gate { @drags(group.step, group.members, i - side, i) }
  }

  claim not @drags(group.step, group.members, result, result + side)

  var last = gate
  while @gates.get(last + side) is some(neighbor) {
    decreases if side == 1 { @gates.size - last } else { last }

    gap = @gates[last].level + group.step - neighbor.level
    if group.members[last + side] or gap <= @limits.neighbor_gap { break }
    last += side
  }

  last
}
