// Requests for the tests of several modules.
import random
import ./old_orders { Notch }
import ./request { SettledGate, GivenRequest, GivenGate, Limit, Limits, SettledRequest }

// A dam whose gates are all in service, and pass 100 for each notch.
pub fn dam(present: [Notch], target: [Notch], gap: Limit, flow: Limit) -> SettledRequest {
  SettledRequest {
    limits: Limits { neighbor_gap: gap, flow_change: flow },
    gates: List.filled_by(present.size, i => SettledGate {
      present: present[i],
      target: target[i],
      flow_per_notch: 100,
    }),
  }
}

// The same, in which a gate may have no target.
pub fn given_dam(present: [Notch], target: [Notch?], gap: Limit, flow: Limit) -> GivenRequest {
  var given = as_given(dam(present, present, gap, flow))
  for i, notch in target { given.gates[i].target = notch }
  given
}

// The same request, as a dispatcher would give it with every target.
pub fn as_given(request: SettledRequest) -> GivenRequest {
  gates = request.gates.map(gate => GivenGate {
    present: gate.present,
    target: gate.target,
    flow_per_notch: gate.flow_per_notch,
    out_of_service: gate.out_of_service,
  })

  GivenRequest { limits: request.limits, gates }
}

// The openings of three gates that each have the notches 0 to 2.
pub fn small_openings() -> List<List<Notch>> {
  List.filled_by(27, code => [code % 3, code / 3 % 3, code / 9])
}

// Visits every request for those three gates, under limits that range from impossible to loose,
// with no gate out of service or with one.
pub fn each_small_request<E>(visit: fn(SettledRequest) fails E) {
  for present in small_openings() {
    for target in small_openings() {
      for gap in 0..=2 {
        for flow in [0, 100, 200, 399, 400, 800] {
          var request = dam(present, target, gap, flow)
          request.gates[1].flow_per_notch = 200
          visit(request)
          request.gates[0].out_of_service = true
          visit(request)
        }
      }
    }
  }
}

// One to four gates with the notches 0 to 3, under limits that are often just met or just missed.
pub fn tight_request(seed: u64) -> SettledRequest {
  var rng = random.new(seed), gates = List<SettledGate>()
  var present = rng.below(4), target = rng.below(4)
  drift = rng.below(3)
  for _ in 0..=rng.below(4) {
    gates.push(SettledGate {
      present,
      target,
      flow_per_notch: 1 + rng.below(3),
      out_of_service: rng.below(if present == target { 2 } else { 12 }) == 0,
    })

    present = (present + rng.below(2 * drift + 1) - drift).clamp(0, 3)
    target = (target + rng.below(2 * drift + 1) - drift).clamp(0, 3)
  }

  flows = gates.map(gate => Int(gate.flow_per_notch))
  edge = [flows.sum(), flows[rng.below(flows.size)], 3][rng.below(3)]
  limits = Limits {
    neighbor_gap: [drift, drift, rng.below(4)][rng.below(3)],
    flow_change: edge + rng.below(3) - 1,
  }

  SettledRequest { limits, gates }
}

// A request that has no obstacle, with up to 24 gates of mixed sizes and some out of service.
pub fn possible_request(seed: u64) -> SettledRequest {
  var rng = random.new(seed)
  gap = [0, 1, 1, 2, 3, 5, 12][rng.below(7)]
  var gates = List<SettledGate>(), present = rng.below(41), target = rng.below(41)
  for _ in 0..=rng.below(24) {
    gates.push(SettledGate {
      present,
      target,
      flow_per_notch: [1, 70, 100, 100, 350][rng.below(5)],
      out_of_service: present == target and rng.below(2) == 0,
    })

    present = max(present + rng.below(2 * gap + 1) - gap, 0)
    target = max(target + rng.below(2 * gap + 1) - gap, 0)
  }

  flows = gates.map(gate => Int(gate.flow_per_notch))
  least = if gap == 0 { flows.sum() } else { flows.max() else panic("there's a gate") }
  spare = rng.below([1, 100, 1000, 100_000][rng.below(4)])
  SettledRequest { limits: Limits { neighbor_gap: gap, flow_change: least + spare }, gates }
}

// A request that has no obstacle, in which the gates that open all have one distance to go, and so
// do those that close. The flow limit is often near a whole step of either set, and the neighbor
// limit is often as tight as it can be.
pub fn request_with_banks(seed: u64) -> SettledRequest {
  var rng = random.new(seed), gates = List<SettledGate>()
  moves = [1 + rng.below(40), -1 - rng.below(40), 0]
  first_move = rng.below(2)
  move_count = 1 + rng.below(3)
  spread = [1, 3, 30][rng.below(3)]
  for _ in 0..=rng.below(24) {
    move = moves[(first_move + rng.below(move_count)) % 3]
    present = 40 + rng.below(spread)
    gates.push(SettledGate {
      present,
      target: present + move,
      flow_per_notch: [1, 70, 100, 100, 350][rng.below(5)],
      out_of_service: move == 0 and rng.below(2) == 0,
    })
  }

  var gap = 0
  for i in 1..gates.size {
    gap = max(gap, (gates[i].present - gates[i - 1].present).abs())
    gap = max(gap, (gates[i].target - gates[i - 1].target).abs())
  }

  flows = gates.map(gate => Int(gate.flow_per_notch))
  least = if gap == 0 { flows.sum() } else { flows.max() else panic("there's a gate") }
  chosen = moves[rng.below(2)]
  notch =
    gates.filter(gate => gate.target - gate.present == chosen).sum(gate => gate.flow_per_notch)
  flow = notch * (1 + rng.below(11)) + [-1, 0, rng.below(notch + 1)][rng.below(3)]
  limits = Limits { neighbor_gap: gap + [0, 0, 9][rng.below(3)], flow_change: max(flow, least) }
  SettledRequest { limits, gates }
}

// One to five unlike gates with the notches 0 to 5 at most, which start within the neighbor gap.
// Some have a target or a keep_open, are out of service or are too large to move.
pub fn small_given(seed: u64) -> GivenRequest {
  var rng = random.new(seed), gates = List<GivenGate>(), present = rng.below(6)
  gap = [0, 1, 1, 1, 2, 2, 5][rng.below(7)]
  for _ in 0..=rng.below(5) {
    top_notch = if rng.below(3) == 0 { present + rng.below(6 - present) } else { 5 }
    gates.push(GivenGate {
      present,
      target: if rng.below(6) == 0 { rng.below(top_notch + 1) } else { none },
      flow_per_notch: [1, 2, 2, 3, 7][rng.below(5)],
      out_of_service: rng.below(10) == 0,
      top_notch,
      keep_open: if rng.below(4) == 0 { rng.below(top_notch + 1) } else { 0 },
    })

    present = (present + rng.below(2 * gap + 1) - gap).clamp(0, 5)
  }

  GivenRequest {
    limits: Limits { neighbor_gap: gap, flow_change: [3, 7, 12, 40][rng.below(4)] },
    gates,
  }
}

// Three to five unlike gates with the notches 0 to 4, and no targets. Most of the low ones stand
// below their keep_open, so that many releases are within reach but don't cover every lift.
pub fn given_with_low_bays(seed: u64) -> GivenRequest {
  var rng = random.new(seed), gates = List<GivenGate>(), present = rng.below(3)
  gap = 1 + rng.below(3)
  for _ in 0..3 + rng.below(3) {
    is_low = present < 2 and rng.below(4) > 0
    gates.push(GivenGate {
      present,
      flow_per_notch: [1, 2, 2, 3, 7][rng.below(5)],
      out_of_service: rng.below(12) == 0,
      top_notch: 4,
      keep_open: if is_low { present + 1 + rng.below(3) } else { 0 },
    })

    present = (present + rng.below(2 * gap + 1) - gap).clamp(0, 4)
  }

  GivenRequest { limits: Limits { neighbor_gap: gap, flow_change: 40 }, gates }
}
