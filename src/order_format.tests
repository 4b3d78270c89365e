import random
import ./old_orders { BadOrder, OldOrders, max_gates, max_notch }

test "a group of gates shares one record" {
  stages = [
    Stage { step: 2, group: [true, true, false, false] },
    Stage { step: -1, group: [false, false, true, false] },
  ]

  expect text([0, 0, 5, 2], stages)
    == "SPILLWAY 04\nFROM 000 000 005 002\n00001 +2 XX..\n00002 -1 ..X.\nEND 00002\n"
}

expect text([999], []) == "SPILLWAY 01\nFROM 999\nEND 00000\n"

type Moves = List<(Notch, Notch)> where 1 <= it.size <= max_gates

test "stages that move one gate at a time give the old writer's bytes" (moves: Moves) {
  var stages = List<Stage>()
  for gate, (present, target) in moves {
    var notch: Int = present
    while notch != target {
      step = (target - notch).clamp(-9, 9)
      stages.push(Stage { step, group: List.filled_by(moves.size, other => other == gate) })
      notch += step
    }
  }

  present = moves.map(move => move.0)
  expect text(present, stages) == OldOrders.write(present, moves.map(move => move.1))
}

// Plays the records as legacy/orders.h says. Returns none if one moves no gate, or passes a stop.
fn model_replay(present: [Notch], stages: [Stage]) -> List<List<Notch>>? {
  var openings = copy present, history: List<List<Notch>> = [openings]
  for stage in stages {
    if not stage.group.has(true) { return none }
    for i, moves in stage.group {
      if moves { openings[i] = try Notch.of(openings[i] + stage.step) }
    }

    history.push(openings)
  }

  history
}

fn old_replay(order: Str) -> List<List<Notch>>? {
  OldOrders.replay(order) catch BadOrder(_) { return none }
}

test "the old replay plays any records as the format says" (seed: u64) {
  var rng = random.new(seed)
  gate_count = [1, 2, 9, 10, 63, max_gates, 1 + rng.below(max_gates)][rng.below(7)]

  // Half of the dams start far enough from the stops that no gate can reach one.
  margin = [0, 12 * max_step][rng.below(2)]
  present: List<Notch> =
    List.filled_by(gate_count, _ => margin + rng.below(max_notch + 1 - 2 * margin))
  stages = List.filled_by(rng.below(13), _ => Stage {
    step: (1 + rng.below(max_step)) * [1, -1][rng.below(2)],
    group: List.filled_by(gate_count, _ => rng.below(3) > 0),
  })

  expect old_replay(text(present, stages)) == model_replay(present, stages)
}

test "the old replay moves every gate by every step, up to a stop and no further" {
  for gate in 0..max_gates {
    group = List.filled_by(max_gates, other => other == gate)
    for size in 1..=max_step {
      for (step, last_start) in [(size, max_notch - size), (-size, size)] {
        stages = [Stage { step, group }]
        present = List<Notch>.filled(max_gates, last_start)
        after = List<Notch>.filled_by(max_gates, i => if i == gate {
          last_start + step
        } else {
          last_start
        })

        expect OldOrders.replay(text(present, stages)) == [present, after]
        expect old_replay(text(List<Notch>.filled(max_gates, last_start + step.sign()), stages))
          is none
      }
    }
  }
}
