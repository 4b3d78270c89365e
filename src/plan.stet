// Divides a request into stages.
part proofs/plan

import ./balance
import ./obstacle
import ./old_orders { max_gates }
import ./order_format { Stage }
import ./request { SettledRequest }
import ./rules
import ./sweep { Direction, Move }

// `targets.settle` has refused any request that has no order, so this can't fail.
pub fn stages(request: SettledRequest) -> List<Stage> {
  proved require obstacle.is_clear(request)
  claim never panics
  claim terminates
  claim rules.is_safe(request, result) and balance.is_balanced(request, result)
  claim result.size <= rules.max_stages

  merged = interleave(sweep.moves(request, :opening), sweep.moves(request, :closing))
  proof any_merge_is_safe(request, merged)
  proof rules.has_few_stages(request.gates.size, merged)
  merged
}

// Opening everything and then closing would send a surge down the river. So each stage comes from
// the direction that has done the smaller share of its flow. The total flow then stays within one
// stage's change of the range from its present value to its target.
fn interleave(openings: [Move], closings: [Move]) -> List<Stage> {
  proved require openings.size <= rules.max_stages and closings.size <= rules.max_stages
  proved require every opening in openings { opening.stage.step > 0 }
  proved require every closing in closings { closing.stage.step < 0 }
  claim result.filter(stage => stage.step > 0) == openings.map(move => move.stage)
  claim result.filter(stage => stage.step < 0) == closings.map(move => move.stage)

  to_open = i128(openings.sum(move => move.flow))
  to_close = i128(closings.sum(move => move.flow))
  var merged = List<Stage>(), opened = 0, closed = 0, next_closing = 0
  for at, opening in openings {
    invariant opened == openings[..at].sum(move => move.flow)
    invariant next_closing <= closings.size
      and closed == closings[..next_closing].sum(move => move.flow)
    invariant merged.filter(stage => stage.step > 0) == openings[..at].map(move => move.stage)
    invariant merged.filter(stage => stage.step < 0)
      == closings[..next_closing].map(move => move.stage)

    while closed * to_open < opened * to_close {
      decreases closings.size - next_closing
      invariant next_closing <= closings.size
        and closed == closings[..next_closing].sum(move => move.flow)
      invariant merged.filter(stage => stage.step > 0) == openings[..at].map(move => move.stage)
      invariant merged.filter(stage => stage.step < 0)
        == closings[..next_closing].map(move => move.stage)

      merged.push(closings[next_closing].stage)
      closed += closings[next_closing].flow
      next_closing += 1
    }

    merged.push(opening.stage)
    opened += opening.flow
  }

  for at, closing in closings[next_closing..] {
    invariant merged.filter(stage => stage.step < 0)
      == closings[..next_closing + at].map(move => move.stage)

    merged.push(closing.stage)
  }

  merged
}
