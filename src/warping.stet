// Dynamic time warping: pairs the frames of two takes, in order, so that they differ the least.

import ./features { Frame, distance }

// A frame of each take, by its index.
pub data Pair { retake: Size, original: Size }

// Which takes moved on by a frame to reach a pair.
type Move = both | retake_only | original_only

// What it costs for one take to wait for the other, so that an even pace wins where the sound
// doesn't say otherwise.
const waiting_cost = 0.5

// Returns the cheapest path from the first frames to the last. The engineer's limits play no part
// here, since the path has to show what the actor did, even where that can't be fitted.
pub fn best_path(retake: [Frame], original: [Frame]) -> List<Pair> {
  require retake.size > 0, original.size > 0

  var moves = List<List<Move>>()

  // The cheapest cost of reaching each frame of the original, at the last frame of the retake and
  // at this one. Both are shifted by one, so that index 0 is before the original's start.
  var above = List.filled(original.size + 1, F64.infinity())
  var costs = List.filled(original.size + 1, F64.infinity())
  above[0] = 0.0
  for frame in retake {
    var row = List.filled(original.size, Move.both)
    costs[0] = F64.infinity()
    for at, other in original {
      (costs[at + 1], row[at]) =
        cheapest_move(distance(frame, other), above[at], above[at + 1], costs[at])
    }

    moves.push(row)
    swap(edit above, edit costs)
  }

  trace_back(moves, Pair { retake: retake.size - 1, original: original.size - 1 })
}

// Returns the cheapest way to a pair whose frames are `apart`, given the cost of the pair that each
// move would come from. Each take that moves pays for the distance, so no path gains by being
// short.
fn cheapest_move(apart: F64, both: F64, retake_only: F64, original_only: F64) -> (F64, Move) {
  together = both + 2.0 * apart
  alone = min(retake_only, original_only) + apart + waiting_cost
  if together <= alone { return (together, :both) }
  (alone, if retake_only <= original_only { :retake_only } else { :original_only })
}

fn trace_back(moves: [List<Move>], end: Pair) -> List<Pair> {
  var path: List<Pair> = [end], at = end
  while at.retake > 0 or at.original > 0 {
    move = moves[at.retake][at.original]
    if move is not :original_only { at.retake -= 1 }
    if move is not :retake_only { at.original -= 1 }
    path.push(at)
  }

  path.reverse()
  path
}
