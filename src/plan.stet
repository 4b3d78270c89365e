// Divides a request into stages. Nothing here is trusted: the order is replayed and checked later.
import ./obstacle
import ./order_format { Stage }
import ./request { Request }
import ./sweep

// Fails with an Obstacle if there's no order.
pub fn stages(request: Request) -> List<Stage> {
  if obstacle.find(request) is some(found) { fail found }
  moves = sweep.moves(request, :opening) + sweep.moves(request, :closing)
  moves.map(move => move.stage)
}
