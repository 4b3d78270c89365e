import ./dams { as_given, dam, each_small_request, given_dam, small_openings, tight_request }
import ./old_orders { Notch }

test find {
  given_dam([0, 0, 0], [2, 4, 2], 2, 100)          => none
  given_dam([0, 0, 3], [0, 0, 0], 2, 100)          => :present_gap(2)
  given_dam([0, 0, 0], [3, 0, 0], 2, 100)          => :target_gap(1)
  given_dam([0, 1, 0], [0, 0, 0], 2, 99)           => :notch_too_large(2)
  given_dam([0, 1, 0], [0, 1, 0], 2, 0)            => none
  given_dam([1, 1, 1], [5, 5, 5], 0, 299)          => :all_must_move_together
  given_dam([1, 1, 1], [5, 5, 5], 0, 300)          => none
  given_dam([0, 0, 3], [none, none, none], 2, 100) => :present_gap(2)
  given_dam([0, 0, 0], [none, 3, 0], 2, 100)       => :target_gap(2)
  given_dam([0, 0, 0], [none, 9, none], 2, 100)    => none
  given_dam([0, 0, 0], [none, 1, none], 2, 99)     => :notch_too_large(2)
  given_dam([0, 0, 0], [none, 0, none], 2, 99)     => none
  given_dam([1, 1, 1], [none, 5, none], 0, 299)    => :all_must_move_together
  given_dam([1, 1, 1], [none, 5, none], 0, 300)    => none
  given_dam([1, 1, 1], [none, none, none], 0, 299) => none
}

test "a gate that's out of service can't be given a new target" {
  var request = dam([0, 0], [0, 1], 2, 100)
  request.gates[1].out_of_service = true
  expect find(as_given(request)) == :out_of_service(2)
}

// The model below is written from the spec, and tries every record that the format has, even one
// that moves a gate away from its target.

fn keeps_gap(request: SettledRequest, openings: [Notch]) -> Bool {
  for i in 1..openings.size {
    if (openings[i - 1] - openings[i]).abs() > request.limits.neighbor_gap { return false }
  }

  true
}

fn is_one_stage(request: SettledRequest, from: [Notch], to: [Notch]) -> Bool {
  var step = 0, flow = 0
  for i, gate in request.gates {
    move = to[i] - from[i]
    if move == 0 { continue }
    if gate.out_of_service or (step != 0 and move != step) { return false }
    step = move
    flow += move.abs() * gate.flow_per_notch
  }

  flow <= request.limits.flow_change and keeps_gap(request, to)
}

fn can_reach_target(request: SettledRequest, all_openings: [List<Notch>]) -> Bool {
  target = request.target()
  var reached: List<List<Notch>> = [request.present()], next = 0
  while next < reached.size {
    from = reached[next]
    if from == target { return true }
    for to in all_openings {
      if is_one_stage(request, from, to) { reached.push_unique(to) }
    }

    next += 1
  }

  false
}

test "there's an obstacle just when a search of every order finds none" {
  set_time_limit(120s)
  all_openings = small_openings()
  each_small_request(request => {
    is_possible = keeps_gap(request, request.present()) and can_reach_target(request, all_openings)
    expect (find(as_given(request)) is none) == is_possible
  })
}

// Every way to set some gates that each have the notches 0 to 3.
fn openings_of(gate_count: Size) -> List<List<Notch>> {
  List.filled_by(4.pow(gate_count), code => List.filled_by(gate_count, i => code / 4.pow(i) % 4))
}

test "the search agrees on dams of one to four unlike gates, with any out of service" (seed: u64) {
  set_time_limit(120s)
  request = tight_request(seed)
  is_possible = keeps_gap(request, request.present())
    and can_reach_target(request, openings_of(request.gates.size))
  expect (find(as_given(request)) is none) == is_possible
}
