// Works out every gate's target from a total release.
import ./old_orders { Notch }
import ./request { Given, Limit }
import ./settings { Bounds }

// The release is below every setting's total, or above them all.
pub data OutOfReach { release: Limit, least: Int, greatest: Int }

pub OutOfReach is Shown {
  fn text(self) -> LogLine {
    "a release of {@release} is out of reach: the gates can be set to pass {@least} to {@greatest}"
  }
}

// Fails with a Conflict if there's no setting, or with OutOfReach.
pub fn targets(given: Given, release: Limit) -> List<Notch> {
  bounds = settings.bounds(given)
  (least, greatest) = (given.total(bounds.least), given.total(bounds.greatest))
  if not (least <= release <= greatest) { fail OutOfReach { release, least, greatest } }
  if given.limits.neighbor_gap == 0 { return level_targets(given, release) }

  start = nearest_setting(given, bounds)
  if given.total(start) <= release {
    opened(given, bounds, start, release)
  } else {
    closed(given, bounds, start, release)
  }
}

// Gates that take each notch together stop at the highest that doesn't pass the release, whether
// they open or close to it.
fn level_targets(given: Given, release: Limit) -> List<Notch> {
  notch = release / given.gates.sum(gate => gate.flow_per_notch)
  List.filled(given.gates.size, Notch(notch))
}

fn nearest_setting(given: Given, bounds: Bounds) -> List<Notch> {
  List.filled_by(
    given.gates.size,
    i => given.gates[i].present.clamp(bounds.least[i], bounds.greatest[i]),
  )
}

fn opened(given: Given, bounds: Bounds, start: [Notch], release: Limit) -> List<Notch> {
  var notches = copy start, total = given.total(start)
  loop {
    fitting = movable(given, bounds, notches, 1)
      .filter(i => given.gates[i].flow_per_notch <= release - total)
    gate = fitting.min_by(i => rank(notches, i)) else return notches
    notches[gate] += 1
    total += given.gates[gate].flow_per_notch
  }
}

fn closed(given: Given, bounds: Bounds, start: [Notch], release: Limit) -> List<Notch> {
  var notches = copy start, total = given.total(start)
  while total > release {
    gate = movable(given, bounds, notches, -1).max_by(i => rank(notches, i))
      else panic("only the least setting has no gate to close")
    notches[gate] -= 1
    total -= given.gates[gate].flow_per_notch
  }

  notches
}

// The gates that could take a step of 1 or -1 alone, and still give a setting.
fn movable(given: Given, bounds: Bounds, notches: [Notch], step: Int) -> List<Size> {
  gap = given.limits.neighbor_gap
  var found = List<Size>()
  for i, notch in notches {
    next = notch + step
    if next < bounds.least[i] or next > bounds.greatest[i] { continue }
    if notches.get(i - 1) is some(left) and (next - left).abs() > gap { continue }
    if notches.get(i + 1) is some(right) and (next - right).abs() > gap { continue }
    found.push(i)
  }

  found
}

// The lowest rank opens first, and the highest closes first. Gates are ranked by their notch, then
// by how far they are from the middle of the dam, and then from left to right.
fn rank(notches: [Notch], i: Size) -> (Int, Int, Int) {
  (notches[i], (2 * i + 1 - notches.size).abs(), i)
}
