// What a dispatcher asks for: each gate's present and target notch, and the dam's limits.
import json { Json }
import ./old_orders { Notch, max_gates }

// Flows are in cubic meters a second. The most for one notch is about ten times the Yangtze's
// greatest flood, and keeps every total within an Int.
pub const max_notch_flow = 1_000_000
pub type NotchFlow = Int where 1 <= it <= max_notch_flow
pub type Limit = Int where it >= 0

pub data Gate {
  present: Notch,
  target: Notch,
  flow_per_notch: NotchFlow,
  out_of_service: Bool = false,
}

// The gates in order from the left bank, so that each is the neighbor of the next.
pub type Gates = List<Gate> where 1 <= it.size <= max_gates, "must have 1 to 64 gates"

pub data Limits {
  neighbor_gap: Limit,  // how many notches apart two neighboring gates may be
  flow_change: Limit,   // how much one stage may raise or lower the total flow
}

pub data Request { limits: Limits, gates: Gates }

Request is Json

// Reading is strict, or a misspelled "out_of_service" would leave its gate free to move.
pub fn parse(source: [u8]) -> Request {
  claim if succeeds { json.means_strictly(json.unmarked(source), result) }
  claim every asked: Request {
    if is_utf8(json.unmarked(source)) and json.means_strictly(json.unmarked(source), asked) {
      succeeds
    }
  }

  json.decode_strict<Request>(source)
}

pub fn Request.present(self) -> List<Notch> { @gates.map(gate => gate.present) }
pub fn Request.target(self) -> List<Notch> { @gates.map(gate => gate.target) }
