// The steps for a release, as README.md gives them under "A total release" and "Keeping a bay
// open", with no care for speed. It shares no code with release.stet or settings.stet.
import ./old_orders { Notch }
import ./request { GivenRequest }

// Returns none for a free gate.
pub fn fixed_at(given: GivenRequest, i: Int) -> Notch? {
  gate = given.gates[i]
  is_stuck = gate.out_of_service or gate.flow_per_notch > given.limits.flow_change
  if gate.target is not none { gate.target } else if is_stuck { gate.present } else { none }
}

pub fn is_setting(given: GivenRequest, notches: [Int]) -> Bool {
  for i, notch in notches {
    if notch < 0 or notch > given.gates[i].top_notch { return false }
    if fixed_at(given, i) is some(fixed) and notch != fixed { return false }
    if fixed_at(given, i) is none and notch < given.gates[i].keep_open { return false }
    if i > 0 and (notch - notches[i - 1]).abs() > given.limits.neighbor_gap { return false }
  }

  true
}

pub fn all_settings(given: GivenRequest) -> List<List<Int>> {
  var starts: List<List<Int>> = [[]]
  for gate in given.gates {
    starts = starts.flat_map(start => List.filled_by(gate.top_notch + 1, notch => start + [notch]))
    starts.retain(start => is_setting(given, start))
  }

  starts
}

pub fn total(given: GivenRequest, notches: [Int]) -> Int {
  var sum = 0
  for i, notch in notches { sum += notch * given.gates[i].flow_per_notch }
  sum
}

// `settings` are all that there are, and the release is within their totals.
pub fn targets(given: GivenRequest, settings: [List<Int>], release: Int) -> List<Int> {
  start = nearest(given, settings)
  by_steps = take_steps(given, start, release)
  if moves_one_way(given, release, by_steps) { return by_steps }

  // The steps start from the present notches instead. No gate closes below its least.
  var eased = copy given
  for i, gate in given.gates {
    least = settings.map(setting => setting[i]).min() else panic("there's a setting")
    eased.gates[i].keep_open = min(gate.present, least)
  }

  present = given.gates.map(gate => Int(gate.present))
  is_higher = release > total(given, present)
  take_steps(eased, if is_higher { lift_bays(given, present, release) } else { present }, release)
}

fn lift_bays(given: GivenRequest, present: [Int], release: Int) -> List<Int> {
  var notches = copy present, taken = List<Int>()
  loop {
    var cheapest: Int? = none, least_added = 0
    for i, gate in given.gates {
      if fixed_at(given, i) is not none or notches[i] >= gate.keep_open or taken.has(i) { continue }
      added = total(given, lift(given, notches, i, gate.keep_open)) - total(given, notches)
      if cheapest is none or added < least_added { (cheapest, least_added) = (i, added) }
    }

    bay = cheapest else return notches
    taken.push(bay)
    while notches[bay] < given.gates[bay].keep_open {
      next = lift(given, notches, bay, notches[bay] + 1)
      if total(given, next) > release { break }
      notches = next
    }
  }
}

// Opens the gate, and then works outward, opening each that's left too far below its neighbor.
fn lift(given: GivenRequest, start: [Int], gate: Int, notch: Int) -> List<Int> {
  var notches = copy start
  notches[gate] = notch
  gap = given.limits.neighbor_gap
  for i in gate + 1..notches.size { notches[i] = max(notches[i], notches[i - 1] - gap) }
  for i in reverse 0..gate { notches[i] = max(notches[i], notches[i + 1] - gap) }
  notches
}

// Unless a given target moves a gate, none closes for a higher flow or opens for a lower one, and
// none moves for the present flow.
fn moves_one_way(given: GivenRequest, release: Int, notches: [Int]) -> Bool {
  if given.gates.any(gate => (gate.target else gate.present) != gate.present) { return true }

  flow = total(given, given.gates.map(gate => Int(gate.present)))
  for i, gate in given.gates {
    if notches[i] < gate.present and release >= flow { return false }
    if notches[i] > gate.present and release <= flow { return false }
  }

  true
}

fn take_steps(given: GivenRequest, start: [Int], release: Int) -> List<Int> {
  if total(given, start) > release { return step_3(given, start, release) }
  step_2(given, start, given.gates.map(gate => Int(gate.top_notch)), release)
}

fn step_2(given: GivenRequest, start: [Int], highest: [Int], release: Int) -> List<Int> {
  var notches = copy start
  loop {
    gate = next_gate(given, notches, 1, i => {
      notches[i] < highest[i] and total(given, stepped(given, notches, i, 1)) <= release
    })

    notches = stepped(given, notches, gate else return notches, 1)
  }
}

fn step_3(given: GivenRequest, start: [Int], release: Int) -> List<Int> {
  var notches = copy start
  loop {
    gate =
      next_gate(given, notches, -1, i => total(given, stepped(given, notches, i, -1)) >= release)
    notches = stepped(given, notches, gate else break, -1)
  }

  if total(given, notches) > release {
    flows = given.gates.map(gate => Int(gate.flow_per_notch))
    smallest = flows.sorted()
      .filter_map(flow => next_gate(given, notches, -1, i => flows[i] == flow))
      .first()
    notches = stepped(given, notches, smallest else panic("a gate can close"), -1)
  }

  step_2(given, notches, start, release)
}

// Of the allowed gates whose step gives a setting, returns the one that goes first.
fn next_gate(given: GivenRequest, notches: [Int], step: Int, is_allowed: fn(Int) -> Bool) -> Int? {
  var best: Int? = none
  for i in 0..notches.size {
    if not is_setting(given, stepped(given, notches, i, step)) or not is_allowed(i) { continue }
    if best is some(other) and not is_preferred(notches, i, other, step > 0) { continue }
    best = i
  }

  best
}

// The setting that no other beats at any gate.
fn nearest(given: GivenRequest, settings: [List<Int>]) -> List<Int> {
  var kept = copy settings
  for i, gate in given.gates {
    distance = settings.map(setting => (setting[i] - gate.present).abs()).min()
    kept.retain(setting => distance == (setting[i] - gate.present).abs())
  }

  [only] = kept else { panic("one setting is nearest") }
  only
}

fn stepped(given: GivenRequest, notches: [Int], gate: Int, step: Int) -> List<Int> {
  is_together = given.limits.neighbor_gap == 0
  List.filled_by(notches.size, i => notches[i] + if i == gate or is_together { step } else { 0 })
}

fn is_preferred(notches: [Int], gate: Int, other: Int, is_opening: Bool) -> Bool {
  middle = F64(notches.size - 1) / 2.0
  (out, other_out) = ((F64(gate) - middle).abs(), (F64(other) - middle).abs())
  if notches[gate] != notches[other] {
    if is_opening { notches[gate] < notches[other] } else { notches[gate] > notches[other] }
  } else if out != other_out {
    if is_opening { out < other_out } else { out > other_out }
  } else {
    if is_opening { gate < other } else { gate > other }
  }
}
