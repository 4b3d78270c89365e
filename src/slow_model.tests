// The rules for a release, in the ticket's own words, and with no care for speed.
import ./old_orders { Notch }
import ./request { Given }

// Returns none for a free gate.
pub fn fixed_at(given: Given, i: Int) -> Notch? {
  gate = given.gates[i]
  is_stuck = gate.out_of_service or gate.flow_per_notch > given.limits.flow_change
  if gate.target is not none { gate.target } else if is_stuck { gate.present } else { none }
}

pub fn is_setting(given: Given, notches: [Int]) -> Bool {
  for i, notch in notches {
    if notch < 0 or notch > given.gates[i].top_notch { return false }
    if fixed_at(given, i) is some(fixed) and notch != fixed { return false }
    if i > 0 and (notch - notches[i - 1]).abs() > given.limits.neighbor_gap { return false }
  }

  true
}

pub fn all_settings(given: Given) -> List<List<Int>> {
  var starts: List<List<Int>> = [[]]
  for gate in given.gates {
    starts = starts.flat_map(start => List.filled_by(gate.top_notch + 1, notch => start + [notch]))
    starts.retain(start => is_setting(given, start))
  }

  starts
}
