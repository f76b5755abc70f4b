// Dynamic time warping: pairs the frames of two takes, in order, so that they differ the least.

import ./features { Frame, Part, blend, distance }
import ./stretches { Stretch }
import ./takes { Both }

// A frame of each take, by its index.
pub type Pair = Both<Size>

// Whether a path never goes back in either take.
pub spec fn never_goes_back(path: [Pair]) -> Bool {
  every last in 0..path.size {
    every first in 0..last {
      path[first].retake <= path[last].retake and path[first].original <= path[last].original
    }
  }
}

// Which takes moved on by a frame to reach a pair.
type Move = both | retake_only | original_only

// What it costs for one take to wait for the other, so that an even pace wins where the sound
// doesn't say otherwise.
const waiting_cost = 0.5

// The most that a frame's distance counts for while the other take waits. A pause is free, wherever
// the other take is. Otherwise a long one would be dragged to the other's quietest moment, and the
// words between would be mispaired. Its edges cost about as much as sounds that match.
table most_cost_alone(part: Part) -> F32 {
  :sound      => F32.infinity()
  :pause_edge => 3.0
  :pause      => 0.0
}

// What it costs for a frame to go by while the other take waits, at a frame that's `apart` from it.
// The wait itself is free if it's idle. Otherwise a line that's early in one take and late in the
// other would be cheaper to pair with silence than to wait for.
fn cost_alone(frame: Frame, apart: F32) -> F64 {
  F64(min(apart, most_cost_alone(frame.part))) + if frame.is_idle { 0.0 } else { waiting_cost }
}

// Every pair is tried if there are at most this many, as there are for two takes of 40 seconds.
const full_search_pairs = 16_000_000

// How many frames a longer take's path may stray from the rough path that guides it.
const corridor_radius = 100

// This is enough for a path that only says which sounds go together, and gives no landmarks.
pub const narrow_radius = 16

// Returns the cheapest path from the first frames to the last. The engineer's limits play no part
// here, since the path has to show what the actor did, even where that can't be fitted.
//
// Takes with more than `most_pairs` are first matched at half the detail, and then only near that
// path, so that time and memory grow with their length and not with its square. The corridor's
// `radius` doubles with each halving, up to the usual one.
pub fn best_path(
  retake: [Frame],
  original: [Frame],
  most_pairs: Size = full_search_pairs,
  radius: Size = corridor_radius,
) -> List<Pair> {
  require retake.size > 0, original.size > 0, most_pairs > 0
  claim never_goes_back(result)

  corridor = if retake.size <= most_pairs / original.size {
    List.filled(retake.size, Stretch { start: 0, end: original.size })
  } else {
    // allow(may-not-terminate): both takes are halved each time, and one pair is never too many.
    rough_path =
      best_path(halved(retake), halved(original), most_pairs, min(2 * radius, corridor_radius))
    corridor_around(rough_path, retake.size, original.size, radius)
  }

  best_path_within(corridor, retake, original)
}

// Each new frame overlaps its neighbors. Without that, the right path would cost as much as a wrong
// one whenever the takes happen to be half a new frame apart.
fn halved(frames: [Frame]) -> List<Frame> {
  List.filled_by(frames.size.ceil_div(2), at => {
    blend(frames[max(2 * at - 1, 0)..min(2 * at + 3, frames.size)])
  })
}

// Returns a reach for each frame of the retake, around a path through the halved takes.
fn corridor_around(
  rough_path: [Pair],
  retake_size: Size,
  original_size: Size,
  radius: Size,
) -> List<Stretch> {
  List.filled_by(retake_size, at => {
    first = rough_path.partition_point(pair => 2 * pair.retake + 1 < at - radius)
    last = rough_path.partition_point(pair => 2 * pair.retake <= at + radius) - 1
    Stretch {
      start: max(2 * rough_path[first].original - radius, 0),
      end: min(2 * rough_path[last].original + 2 + radius, original_size),
    }
  })
}

// The corridor has a reach for each frame of the retake: the original's that it may be paired with.
fn best_path_within(corridor: [Stretch], retake: [Frame], original: [Frame]) -> List<Pair> {
  claim never_goes_back(result)

  var moves = List<List<Move>>()

  // The cheapest cost of reaching each frame of the original, at the last frame of the retake and
  // at this one. Both are shifted by one, so that index 0 is before the original's start. A reach
  // never moves back, so what lies beyond it has never been set, and is still infinite.
  var above = List.filled(original.size + 1, F64.infinity())
  var costs = List.filled(original.size + 1, F64.infinity())
  above[0] = 0.0
  for index, frame in retake {
    reach = corridor[index]
    var row = List.filled(reach.end - reach.start, Move.both)
    costs[reach.start] = F64.infinity()
    for at in reach.start..reach.end {
      (costs[at + 1], row[at - reach.start]) =
        cheapest_move(frame, original[at], above[at], above[at + 1], costs[at])
    }

    moves.push(row)
    swap(edit above, edit costs)
  }

  trace_back(moves, corridor, Pair { retake: retake.size - 1, original: original.size - 1 })
}

// Returns the cheapest way to a pair of frames, given the cost of the pair that each move would
// come from. Each take that moves pays for the distance, so no path gains by being short.
fn cheapest_move(
  retake: Frame,
  original: Frame,
  both: F64,
  retake_only: F64,
  original_only: F64,
) -> (F64, Move) {
  apart = distance(retake, original)
  together = both + 2.0 * F64(apart)
  retake_alone = retake_only + cost_alone(retake, apart)
  original_alone = original_only + cost_alone(original, apart)
  alone = min(retake_alone, original_alone)
  if together <= alone { return (together, :both) }
  (alone, if retake_alone <= original_alone { :retake_only } else { :original_only })
}

fn trace_back(moves: [List<Move>], corridor: [Stretch], end: Pair) -> List<Pair> {
  claim never_goes_back(result)

  var path: List<Pair> = [end], at = end
  while at.retake > 0 or at.original > 0 {
    invariant every pair in path { at.retake <= pair.retake and at.original <= pair.original }

    move = moves[at.retake][at.original - corridor[at.retake].start]
    if move is not :original_only { at.retake -= 1 }
    if move is not :retake_only { at.original -= 1 }
    path.push(at)
  }

  path.reverse()
  path
}
