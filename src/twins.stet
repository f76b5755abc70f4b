// Pairs off the sounds of two takes, in order, to find the short ones that both takes have.

import ./sounds { Sound }
import ./timbre { Timbre, mismatch }
import ./warping { Pair }

// A sound that's surely a word, if it `is_long`, and otherwise might be one.
pub data Candidate { sound: Sound, is_long: Bool, timbres: List<Timbre> }

// Two sounds are the same word if their `mismatch` is less than this, and neither lasts this many
// times as long as the other. Time beyond `most_ms` doesn't count, since a pause in just one take
// cuts a longer sound in two.
const same_word = 1.5
const most_stretch = 1.8
const most_ms = 300

// What a pair is worth, less its mismatch. Finding a long sound's twin comes before all else.
const pair_worth = 8.0
const long_worth = 1000.0

// What it costs to pass over a sound between two pairs, so that twins are found near the line.
const skipping_cost = 2.0

// The best way to pair the sounds before some pair of indexes, and the pair that it came from.
data Chain { worth: F64 = 0.0, from: Pair? = none, is_pair: Bool = false }

// Returns the indexes of the sounds that are the same in both takes, in order.
pub fn twins(retake: [Candidate], original: [Candidate]) -> List<Pair> {
  var chains = List.filled(retake.size + 1, List.filled(original.size + 1, Chain {}))
  var best = Chain {}
  for r in 1..=retake.size {
    for o in 1..=original.size {
      var chain = Chain {}
      for from in [Pair { retake: r - 1, original: o }, Pair { retake: r, original: o - 1 }] {
        worth = chains[from.retake][from.original].worth - skipping_cost
        if worth > chain.worth { chain = Chain { worth, from } }
      }

      if worth_together(retake[r - 1], original[o - 1]) is some(gain) {
        worth = chains[r - 1][o - 1].worth + gain
        if worth > chain.worth {
          chain = Chain { worth, from: Pair { retake: r - 1, original: o - 1 }, is_pair: true }
        }
      }

      chains[r][o] = chain
      if chain.worth > best.worth { best = chain }
    }
  }

  var found = List<Pair>()
  while best.from is some(from) {
    if best.is_pair { found.push(from) }
    best = chains[from.retake][from.original]
  }

  found.reversed()
}

// Returns none if two sounds aren't the same word. Long ones are left for the warping to compare.
fn worth_together(a: Candidate, b: Candidate) -> F64? {
  (a_ms, b_ms) = (F64(min(a.sound.held_ms, most_ms)), F64(min(b.sound.held_ms, most_ms)))
  if max(a_ms, b_ms) > most_stretch * min(a_ms, b_ms) { return none }
  if a.is_long and b.is_long { return pair_worth + 2.0 * long_worth }

  apart = mismatch(a.timbres, b.timbres)
  if apart >= same_word { return none }
  pair_worth - apart + if a.is_long or b.is_long { long_worth } else { 0.0 }
}
