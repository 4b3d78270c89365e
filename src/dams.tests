// Requests for the tests of several modules.
import random
import ./old_orders { Notch }
import ./request { Gate, Limit, Limits, Request }

// A dam whose gates are all in service, and pass 100 for each notch.
pub fn dam(present: [Notch], target: [Notch], gap: Limit, flow: Limit) -> Request {
  Request {
    limits: Limits { neighbor_gap: gap, flow_change: flow },
    gates: List.filled_by(present.size, i => Gate {
      present: present[i],
      target: target[i],
      flow_per_notch: 100,
    }),
  }
}

// The openings of three gates that each have the notches 0 to 2.
pub fn small_openings() -> List<List<Notch>> {
  List.filled_by(27, code => [code % 3, code / 3 % 3, code / 9])
}

// Visits every request for those three gates, under limits that range from impossible to loose,
// with no gate out of service or with one.
pub fn each_small_request<E>(visit: fn(Request) fails E) {
  for present in small_openings() {
    for target in small_openings() {
      for gap in 0..=2 {
        for flow in [0, 100, 200, 399, 400, 800] {
          var request = dam(present, target, gap, flow)
          request.gates[1].flow_per_notch = 200
          visit(request)
          request.gates[0].out_of_service = true
          visit(request)
        }
      }
    }
  }
}

// A request that has no obstacle, with up to 24 gates of mixed sizes and some out of service.
pub fn possible_request(seed: u64) -> Request {
  var rng = random.new(seed)
  gap = [0, 1, 1, 2, 3, 5, 12][rng.below(7)]
  var gates = List<Gate>(), present = rng.below(41), target = rng.below(41)
  for _ in 0..=rng.below(24) {
    gates.push(Gate {
      present,
      target,
      flow_per_notch: [1, 70, 100, 100, 350][rng.below(5)],
      out_of_service: present == target and rng.below(2) == 0,
    })

    present = max(present + rng.below(2 * gap + 1) - gap, 0)
    target = max(target + rng.below(2 * gap + 1) - gap, 0)
  }

  flows = gates.map(gate => Int(gate.flow_per_notch))
  least = if gap == 0 { flows.sum() } else { flows.max() else panic("there's a gate") }
  spare = rng.below([1, 100, 1000, 100_000][rng.below(4)])
  Request { limits: Limits { neighbor_gap: gap, flow_change: least + spare }, gates }
}
