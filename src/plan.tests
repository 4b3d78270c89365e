import ./dams { as_given, dam, each_small_request, possible_request, request_with_banks }
import ./old_orders { Notch, OldOrders }
import ./order_format
import ./request { Limit }
import ./safety

// The stages as they appear in an order, such as "+2 XX.".
fn records(request: SettledRequest) -> List<Text> {
  stages(request).map(stage => {
    group = stage.group.map(moves => if moves { "X" } else { "." }).join("")
    if stage.step > 0 { "+{stage.step} {group}" } else { "{stage.step} {group}" }
  })
}

fn replayed(request: SettledRequest) -> List<List<Notch>> {
  OldOrders.replay(order_format.text(request.present(), stages(request)))
}

test "gates that move alike share a record" {
  expect records(dam([0, 0, 0], [4, 4, 4], 1, 5000)) == ["+4 XXX"]
  expect records(dam([4, 4, 4], [0, 4, 0], 4, 5000)) == ["-4 X.X"]
}

test "gates that are already there need no stages" {
  expect records(dam([3, 3], [3, 3], 0, 0)).is_empty()
}

test "a move that's too long for one record is divided" {
  expect records(dam([0], [18], 0, Int.max_value())) == ["+9 X", "+9 X"]
}

test "many gates move a little, before a few move a lot" {
  expect records(dam([0, 0, 0], [3, 3, 3], 9, 300)) == ["+1 XXX", "+1 XXX", "+1 XXX"]
  expect records(dam([0, 0, 0], [3, 3, 2], 9, 300)) == ["+1 XX.", "+1 XXX", "+1 XXX"]
}

test "gates take turns from the middle outward" {
  expect records(dam([0, 0, 0, 0], [1, 1, 1, 1], 1, 200)) == ["+1 .XX.", "+1 X..X"]
}

test "a gate waits for a neighbor that it would leave too far behind" {
  expect records(dam([1, 0], [3, 2], 1, 100)) == ["+1 .X", "+1 X.", "+1 .X", "+1 X."]
}

test "a large gate that's waiting doesn't hold a small one to single notches" {
  var request = dam([0, 0], [1, 18], 99, 100)
  request.gates[1].flow_per_notch = 1
  expect records(request) == ["+9 .X", "+9 .X", "+1 X."]
}

test "every small request that has no obstacle gets a safe order" {
  each_small_request(request => {
    if obstacle.find(as_given(request)) is none {
      expect safety.check(request, replayed(request)) succeeds
    }
  })
}

test "larger requests get safe orders" (seed: u64) {
  request = possible_request(seed)
  expect safety.check(request, replayed(request)) succeeds
}

test "opening and closing take turns when flow moves between gates" {
  expect records(dam([3, 0], [0, 3], 3, 100))
    == ["+1 .X", "-1 X.", "+1 .X", "-1 X.", "+1 .X", "-1 X."]
}

// The total flow at the start, and after each stage.
fn flows(request: SettledRequest) -> List<Int> {
  replayed(request).map(openings => {
    var total = 0
    for i, gate in request.gates { total += gate.flow_per_notch * openings[i] }
    total
  })
}

test "the river neither surges nor runs dry on the way" (seed: u64) {
  request = possible_request(seed)
  river = flows(request)
  (first, last) = (river[0], river[river.size - 1])
  margin = request.limits.flow_change
  expect river.all(flow => min(first, last) - margin <= flow <= max(first, last) + margin)
}

test "each stage comes from the direction that has done the smaller share" (seed: u64) {
  river = flows(possible_request(seed))
  changes = List.filled_by(river.size - 1, stage => river[stage + 1] - river[stage])
  to_open = changes.sum(change => max(change, 0))
  to_close = changes.sum(change => max(-change, 0))
  var opened = 0, closed = 0
  for change in changes {
    if change > 0 {
      expect opened * to_close <= closed * to_open
      opened += change
    } else {
      expect closed * to_open <= opened * to_close
      closed -= change
    }
  }
}

test "the last stage isn't left with a trickle" {
  expect records(dam([0, 0], [10, 10], 9, 5000)) == ["+5 XX", "+5 XX"]
  expect records(dam([10], [0], 9, 400)) == ["-3 X", "-3 X", "-4 X"]
  expect records(dam([0, 0], [12, 2], 12, 5000)) == ["+2 XX", "+5 X.", "+5 X."]
  expect records(dam([0, 0, 0, 0], [1, 1, 1, 1], 1, 300)) == ["+1 .XX.", "+1 X..X"]
}

test "like gates that can't all move at once get the fewest stages, all within a notch in size" {
  for gate_count in [2, 7, 23] {
    for notches in [1, 4, 10] {
      for room in 1..=gate_count {
        request = dam(List.filled(gate_count, 0), List.filled(gate_count, notches), 1, room * 100)
        sizes =
          stages(request).map(stage => stage.step * stage.group.count(moves => moves)).sorted()
        expect sizes.size == (gate_count * notches).ceil_div(room)
        expect sizes[sizes.size - 1] - sizes[0] <= 1
      }
    }
  }
}

// A bank of like gates that all make the same move.
fn bank(
  gate_count: Size,
  present: Notch,
  target: Notch,
  gap: Limit,
  flow: Limit,
) -> SettledRequest {
  dam(List.filled(gate_count, present), List.filled(gate_count, target), gap, flow)
}

test "a bank of gates moves together in even steps, with the smaller ones first" {
  expect records(bank(11, 0, 3, 3, 3000)) == ["+1 XXXXXXXXXXX", "+2 XXXXXXXXXXX"]
  expect records(bank(5, 0, 20, 9, 4500)) == ["+6 XXXXX", "+7 XXXXX", "+7 XXXXX"]
  expect records(bank(5, 13, 0, 9, 1600))
    == ["-2 XXXXX", "-2 XXXXX", "-3 XXXXX", "-3 XXXXX", "-3 XXXXX"]
}

test "a bank stays together, even if splitting it would take fewer stages" {
  expect records(bank(5, 7, 0, 2, 900)) == List.filled(7, "-1 XXXXX")
}

test "the gates of a bank may differ in notch and in size, and needn't be side by side" {
  var request = dam([0, 1, 5, 2, 3], [7, 8, 5, 9, 10], 5, 1500)
  request.gates[1].flow_per_notch = 150
  request.gates[2].out_of_service = true
  request.gates[3].flow_per_notch = 150
  expect records(request) == ["+2 XX.XX", "+2 XX.XX", "+3 XX.XX"]
}

test "a bank that opens takes turns with one that closes" {
  (shut, open) = (List<Notch>.filled(5, 0), List<Notch>.filled(5, 20))
  expect records(dam(open + shut, shut + open, 20, 4500)) == [
    "+6 .....XXXXX",
    "-6 XXXXX.....",
    "+7 .....XXXXX",
    "-7 XXXXX.....",
    "+7 .....XXXXX",
    "-7 XXXXX.....",
  ]
}

test "gates aren't a bank if one notch of them all is too much, or their distances differ" {
  expect records(bank(4, 0, 1, 1, 399)) == ["+1 .XX.", "+1 X..X"]
  expect records(dam([0, 0], [10, 7], 9, 5000)) == ["+7 XX", "+3 X."]
}

test "one direction can be a bank when the other isn't" {
  expect records(dam([0, 0, 10, 7], [20, 20, 0, 0], 20, 5000))
    == ["+6 XX..", "-7 ..XX", "+7 XX..", "+7 XX..", "-3 ..X."]
}

// If the gates that go in the direction of `sign` are a bank, the openings that the old replay
// reports must keep the rule for one.
fn expect_bank_rule(request: SettledRequest, history: [List<Notch>], sign: Int) {
  to_go = request.gates.map(gate => max((gate.target - gate.present) * sign, 0))
  notches = to_go.max() else panic("there's a gate")
  var flow = 0
  for i, gate in request.gates {
    if to_go[i] > 0 { flow += gate.flow_per_notch }
  }

  is_alike = to_go.all(each => each == 0 or each == notches)
  if notches == 0 or not is_alike or flow > request.limits.flow_change { return }

  var steps = List<Int>()
  for stage in 1..history.size {
    moved = List.filled_by(to_go.size, i => (history[stage][i] - history[stage - 1][i]) * sign)
    step = moved.max() else panic("there's a gate")
    if step <= 0 { continue }
    expect moved == to_go.map(each => if each > 0 { step } else { 0 })
    steps.push(step)
  }

  expect steps.is_sorted() and steps[steps.size - 1] - steps[0] <= 1

  // With one stage fewer, some step would be at least this long.
  if steps.size > 1 {
    longer = notches.ceil_div(steps.size - 1)
    expect longer > 9 or longer * flow > request.limits.flow_change
  }
}

test "any bank moves together, safely, in the fewest and most even steps" (seed: u64) {
  request = request_with_banks(seed)
  history = replayed(request)
  expect safety.check(request, history) succeeds
  for sign in [1, -1] { expect_bank_rule(request, history, sign) }
}
