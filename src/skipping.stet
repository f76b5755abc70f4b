// Warps some frames of two takes onto each other, with leave to skip a run of either's if that's
// cheaper than pairing it.

import ./features { Frame, difference }
import ./takes { Take }
import ./warping { Pair }

// What it costs for one take to wait for the other. It's about as much as pairing two different
// sounds, so that a word isn't spread over a shorter one.
const waiting_cost: F32 = 0.3

// Leaving a frame out costs this much more than the usual difference between frames that match.
const leaving_cost: F32 = 0.21

// What it costs to start a skip inside the line. Without such skips, a word that's missing from the
// middle would be blamed on the last word.
const inner_skip_cost: F32 = 5.0

// A frame, and its index in the take.
pub data Compared { at: Size, frame: Frame }

// A run of one take's sounds that's left out. Each pair counts the sounds that lie before it.
pub data Skip { from: Pair, to: Pair }

// The take whose sounds are left out.
pub fn Skip.which(self) -> Take {
  if @from.original == @to.original { :retake } else { :original }
}

// The pair that has no sounds before it.
pub const origin = Pair { retake: 0, original: 0 }

// The cheapest way to account for the sounds before some pair, and the pair that it last came from.
data Route { cost: F32, from: Pair, is_skip: Bool = false }

// Returns the skips in the cheapest way to pair the sounds or leave them out, from the last on.
pub fn skips(retake: [Compared], original: [Compared], usual_difference: F32) -> List<Skip> {
  if retake.is_empty() or original.is_empty() { return [] }

  frame_cost = leaving_cost + usual_difference
  unreached = Route { cost: F32.infinity(), from: origin }
  var routes = List.filled(retake.size + 1, List.filled(original.size + 1, unreached))
  routes[0][0].cost = 0.0

  // The cheapest routes that end in a skip, which may go on. A skip in the retake runs down a
  // column, and one in the original runs along a row.
  var retake_skips = List.filled(original.size + 1, unreached)
  for r in 0..=retake.size {
    var original_skip = unreached
    for o in 0..=original.size {
      var best = cheaper(routes[r][o], cheaper(retake_skips[o], original_skip))
      if r > 0 and o > 0 {
        apart = difference(retake[r - 1].frame, original[o - 1].frame)
        best = cheaper(best, step_from(routes, r - 1, o - 1, 2.0 * apart))
        best = cheaper(best, step_from(routes, r - 1, o, apart + waiting_cost))
        best = cheaper(best, step_from(routes, r, o - 1, apart + waiting_cost))
      }

      routes[r][o] = best
      opened = Route { cost: best.cost, from: Pair { retake: r, original: o }, is_skip: true }
      retake_skips[o] =
        cheaper(retake_skips[o], opened.plus(opening_cost(o, original.size))).plus(frame_cost)
      original_skip =
        cheaper(original_skip, opened.plus(opening_cost(r, retake.size))).plus(frame_cost)
    }
  }

  var found = List<Skip>(), to = Pair { retake: retake.size, original: original.size }
  while to != origin {
    route = routes[to.retake][to.original]
    if route.is_skip { found.push(Skip { from: route.from, to }) }
    to = route.from
  }

  found
}

fn step_from(routes: [List<Route>], retake: Size, original: Size, cost: F32) -> Route {
  Route { cost: routes[retake][original].cost + cost, from: Pair { retake, original } }
}

// What it costs to start a skip when the other take is `at` this many of its sounds.
fn opening_cost(at: Size, size: Size) -> F32 {
  if 0 < at < size { inner_skip_cost } else { 0.0 }
}

fn Route.plus(self, cost: F32) -> Route { Route { ..self, cost: @cost + cost } }

fn cheaper(a: Route, b: Route) -> Route {
  if b.cost < a.cost { b } else { a }
}
