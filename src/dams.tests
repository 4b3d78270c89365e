// Requests for the tests of several modules.
import ./old_orders { Notch }
import ./request { Gate, Limit, Limits, Request }

// A dam whose gates are all in service, and pass 100 for each notch.
pub fn dam(present: [Notch], target: [Notch], gap: Limit, flow: Limit) -> Request {
  Request {
    limits: Limits { neighbor_gap: gap, flow_change: flow },
    gates: List.filled_by(present.size, i => Gate {
      present: present[i],
      target: target[i],
      flow_per_notch: 100,
    }),
  }
}

// The openings of three gates that each have the notches 0 to 2.
pub fn small_openings() -> List<List<Notch>> {
  List.filled_by(27, code => [code % 3, code / 3 % 3, code / 9])
}

// Visits every request for those three gates, under limits that range from impossible to loose,
// with no gate out of service or with one.
pub fn each_small_request<E>(visit: fn(Request) fails E) {
  for present in small_openings() {
    for target in small_openings() {
      for gap in 0..=2 {
        for flow in [0, 100, 200, 399, 400, 800] {
          var request = dam(present, target, gap, flow)
          request.gates[1].flow_per_notch = 200
          visit(request)
          request.gates[0].out_of_service = true
          visit(request)
        }
      }
    }
  }
}
