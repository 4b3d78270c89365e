import ./request { Limits }

// Gate 1 opens, gate 2 closes, and gate 3 is out of service.
const dam = SettledRequest {
  limits: Limits { neighbor_gap: 2, flow_change: 200 },
  gates: [
    SettledGate { present: 1, target: 4, flow_per_notch: 100 },
    SettledGate { present: 3, target: 2, flow_per_notch: 200 },
    SettledGate { present: 2, target: 2, flow_per_notch: 100, out_of_service: true },
  ],
}

fn breach(request: SettledRequest, history: List<List<Notch>>) -> Breach? {
  check(request, history) catch e { return e }
  none
}

test breach {
  dam, [[1, 3, 2], [3, 3, 2], [3, 2, 2], [4, 2, 2]] => none
  dam, []                                        => :wrong_start
  dam, [[3, 3, 2], [3, 2, 2], [4, 2, 2]]         => :wrong_start
  dam, [[1, 3, 2], [3, 3, 2], [3, 2, 2]]         => :wrong_end
  dam, [[1, 3, 2], [3, 3], [3, 2, 2], [4, 2, 2]] => :wrong_gates
  dam, [[1, 3, 2], [2, 3, 3], [3, 2, 2], [4, 2, 2]] => :out_of_service
  dam, [[1, 3, 2], [3, 3, 2], [5, 3, 2], [4, 2, 2]] => :overshoot
  dam, [[1, 3, 2], [1, 2, 2], [0, 2, 2], [2, 2, 2], [4, 2, 2]] => :overshoot
  dam, [[1, 3, 2], [4, 3, 2], [4, 2, 2]]         => :flow_change
}

test "a gate may not turn back, even between its present notch and its target" {
  expect breach(dam, [[1, 3, 2], [3, 3, 2], [2, 3, 2], [2, 2, 2], [4, 2, 2]]) == :reversal
  expect breach(dam, [[1, 3, 2], [1, 2, 2], [1, 3, 2], [3, 3, 2], [3, 2, 2], [4, 2, 2]])
    == :reversal
}

test "every stage has to move a gate" {
  expect breach(dam, [[1, 3, 2], [3, 3, 2], [3, 3, 2], [3, 2, 2], [4, 2, 2]]) == :idle_stage
}

test "each limit may be met exactly, and not passed, in either direction" {
  (from, to) = each(([Notch(0), 0], [Notch(2), 2]), ([Notch(2), 2], [Notch(0), 0]))
  gates = [0, 1].map(i => SettledGate { present: from[i], target: to[i], flow_per_notch: 100 })
  history: List<List<Notch>> = [from, [to[0], from[1]], to]

  exact = Limits { neighbor_gap: 2, flow_change: 200 }
  expect breach(SettledRequest { gates, limits: exact }, history) is none
  expect breach(SettledRequest { gates, limits: Limits { ..exact, neighbor_gap: 1 } }, history)
    == :neighbor_gap
  expect breach(SettledRequest { gates, limits: Limits { ..exact, flow_change: 199 } }, history)
    == :flow_change
}
