// What a dispatcher asks for, in its two shapes. A GivenRequest is what the REQUEST file says, and
// may leave targets to be worked out from a release. `targets.settle` turns it into a
// SettledRequest, which has every target and is all that the planner sees.
import json { Json }
import ./old_orders { Notch, max_gates, max_notch }
import ./target_rules

// Flows are in cubic meters a second. The most for one notch is about ten times the Yangtze's
// greatest flood, and keeps every total within an Int.
pub const max_notch_flow = 1_000_000
pub type NotchFlow = Int where 1 <= it <= max_notch_flow
pub type Limit = Int where it >= 0

pub data SettledGate {
  present: Notch,
  target: Notch,
  flow_per_notch: NotchFlow,
  out_of_service: Bool = false,
}

// The gates in order from the left bank, so that each is the neighbor of the next.
pub type SettledGates = List<SettledGate> where 1 <= it.size <= max_gates

pub data Limits {
  neighbor_gap: Limit,  // how many notches apart two neighboring gates may be
  flow_change: Limit,   // how much one stage may raise or lower the total flow
}

pub data SettledRequest { limits: Limits, gates: SettledGates }

pub fn SettledRequest.present(self) -> List<Notch> { @gates.map(gate => gate.present) }
pub fn SettledRequest.target(self) -> List<Notch> { @gates.map(gate => gate.target) }

pub data GivenRequest {
  limits: Limits,
  release: Limit? = none,  // the total flow wanted, from which missing targets are worked out
  gates: GivenGates,
}

pub type GivenGates = List<GivenGate> where 1 <= it.size <= max_gates, "must have 1 to 64 gates"

pub data GivenGate {
  present: GivenNotch,
  target: GivenNotch? = none,
  flow_per_notch: NotchFlow,
  out_of_service: Bool = false,
  top_notch: Notch = max_notch,
  keep_open: GivenNotch = 0,  // the least notch that a release may set it to, if it's free
}
  where keep_open <= top_notch, "must not have a keep_open above its top_notch",
    present <= top_notch and (target else 0) <= top_notch,
    "must not have a present or target above its top_notch"

// The same numbers as a Notch, with another message. A number above 999 is refused here, before its
// gate's own rule is tried, and every refusal of a notch above the top has to name top_notch.
pub type GivenNotch = Int where 0 <= it <= max_notch, "must be 0 to 999, and not above top_notch"

GivenRequest is Json { null_is_none = false }
GivenGate is Json { null_is_none = false }

pub data MissingTarget { index: Size }

pub MissingTarget is Shown {
  fn text(self) -> LogLine { "\"gates[{@index}].target\": is needed" }
}

pub spec fn is_complete(given: GivenRequest) -> Bool {
  given.release is not none or every gate in given.gates { gate.target is not none }
}

// Reading is strict, or a misspelled "out_of_service" would leave its gate free to move.
pub fn parse(source: [u8]) -> GivenRequest {
  claim if succeeds {
    json.means_strictly(json.unmarked(source), result) and is_complete(result)
  }

  claim every given: GivenRequest {
    text = json.unmarked(source)
    if is_utf8(text) and json.means_strictly(text, given) and is_complete(given) { succeeds }
  }

  given = json.decode_strict<GivenRequest>(source)
  if given.release is none and given.gates.find_where(gate => gate.target is none) is some(index) {
    fail MissingTarget { index }
  }

  given
}

pub fn GivenRequest.with_targets(self, targets: [Notch]) -> SettledRequest {
  require targets.size == @gates.size

  gates = List.filled_by(@gates.size, i => SettledGate {
    present: @gates[i].present,
    target: targets[i],
    flow_per_notch: @gates[i].flow_per_notch,
    out_of_service: @gates[i].out_of_service,
  })

  SettledRequest { limits: @limits, gates }
}

// The flow that the gates pass at these notches.
pub fn GivenRequest.total(self, notches: [Notch]) -> Int {
  require notches.size == @gates.size
  claim result == target_rules.total(self, notches)

  var total = 0
  for i, gate in @gates { total += gate.flow_per_notch * notches[i] }
  total
}

pub fn GivenGate.must_move(self) -> Bool { @target is some(target) and target != @present }
