import ./old_orders { OldOrders, max_gates }

test "a group of gates shares one record" {
  stages = [
    Stage { step: 2, group: [true, true, false, false] },
    Stage { step: -1, group: [false, false, true, false] },
  ]

  expect text([0, 0, 5, 2], stages)
    == "SPILLWAY 04\nFROM 000 000 005 002\n00001 +2 XX..\n00002 -1 ..X.\nEND 00002\n"
}

expect text([999], []) == "SPILLWAY 01\nFROM 999\nEND 00000\n"

type Moves = List<(Notch, Notch)> where 1 <= it.size <= max_gates

test "stages that move one gate at a time give the old writer's bytes" (moves: Moves) {
  var stages = List<Stage>()
  for gate, (present, target) in moves {
    var notch: Int = present
    while notch != target {
      step = (target - notch).clamp(-9, 9)
      stages.push(Stage { step, group: List.filled_by(moves.size, other => other == gate) })
      notch += step
    }
  }

  present = moves.map(move => move.0)
  expect text(present, stages) == OldOrders.write(present, moves.map(move => move.1))
}
