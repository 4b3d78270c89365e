// Settles every gate's target, for the planner.
import ./request { Given, Request }
import ./target_rules

pub fn settle(given: Given) -> Request {
  proved require request.is_complete(given)
  claim target_rules.answers(given, result)

  given.with_targets(given.gates.map(gate => gate.target else panic("it has every target")))
}
