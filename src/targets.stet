// Settles every gate's target, for the planner.
part proofs/targets

import ./obstacle { Obstacle }
import ./order_format { Stage }
import ./release
import ./request { GivenRequest, SettledRequest }
import ./rules
import ./target_rules { answers, has_no_order }

// Fails if there's no order: with an Obstacle in what was given, a Conflict, OutOfReach, or an
// Obstacle in a release's targets, in that order.
pub fn settle(given: GivenRequest) -> SettledRequest {
  proved require request.is_complete(given)
  claim never panics
  claim terminates
  claim if succeeds { answers(given, result) and obstacle.is_clear(result) }
  claim if fails { has_no_order(given) }
  claim if given.release is some(wanted) and target_rules.is_out_of_reach(given, wanted) { fails }

  if obstacle.find(given) is some(found) {
    proof obstacle_stays(given, found)
    fail found
  }

  wanted = given.release else return given.with_targets(
    given.gates.map(gate => gate.target else panic("it has every target"))
  )

  settled = given.with_targets(release.targets(given, wanted))
  if obstacle.find_in_release(given, settled) is some(found) {
    proof any_answer_will_do(given, settled)
    fail found
  }

  settled
}
