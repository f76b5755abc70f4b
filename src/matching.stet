// Warps one take onto the other, and reads off where they agree and where they don't.

import math
import ./features { Echo, Frame, difference, faintest_loudness, shared_change, silent_frame }
import ./landmarks { Landmark, Spot, are_usable }
import ./left_out { Likeness }
import ./timing { Marker }
import ./warping { Pair, best_path, never_goes_back }
import ./words

// The two takes and the path that pairs their frames. Each take has a silent frame added at both
// ends, for the other's lead-in and tail to be paired with.
pub type Matching { retake: List<Frame>, original: List<Frame>, path: List<Pair>, hop: Size }
  claim never_goes_back(@path)

// A landmark's sound changes by at least this many decibels in both takes. Where the sound is
// steadier, as in a held vowel or a pause, the path is only a guess, and nobody could see it's off.
const least_change: F32 = 4.0

// A landmark is the strongest change within this many frames to each side.
const landmark_spacing = 2

// A frame is audible if it's at least this many decibels above the floor.
const least_loudness: F32 = 4.0

// It's also audible if it has this much power. A dark vowel clears a noisy take's floor in so few
// bands that it would otherwise be left outside the line, where its timing isn't looked at.
const least_power: F32 = 0.02

// A pause is uneven if one take waits for at least this many frames of it.
const least_wait = 4

// It also has to be this many frames longer in one take, since an echo can fill a shorter one.
const least_surplus = 8

// The ends of an uneven pause are at least this many frames apart in the retake, so that there's
// something to stretch across a pause that only the original has.
const least_pause_span = 3

// The takes are compared over this many steps of the path at a time, which is about a syllable.
const syllable_steps = 20

// The takes are alike throughout if less than this share of any syllable is unmatched.
const alike_mismatch: F32 = 0.28

// Sound that's softer than this share of the line's usual loudness, such as a breath, counts for
// less when it's unmatched.
const softest_word: F32 = 0.7

// Matches two takes whose frames are `hop` samples apart.
pub fn Matching.new(retake: [Frame], original: [Frame], hop: Size) -> Matching {
  claim result.is_of(retake.size, original.size, hop)

  padded_retake = [silent_frame] + retake + [silent_frame]
  padded_original = [silent_frame] + original + [silent_frame]
  path = best_path(padded_retake, padded_original)
  Matching { retake: padded_retake, original: padded_original, path, hop }
}

// Whether the takes have these many frames of their own, `hop` samples apart.
pub spec fn Matching.is_of(self, retake: Size, original: Size, hop: Size) -> Bool {
  @hop == hop and @retake.size == retake + 2 and @original.size == original + 2
}

// Whether a spot runs forward, and ends by the last frame of each take.
pub spec fn Matching.holds(self, spot: Spot) -> Bool {
  spot.start.retake <= spot.end.retake <= (@retake.size - 3) * @hop
    and spot.start.original <= spot.end.original <= (@original.size - 3) * @hop
}

// Returns the moments where the takes can be seen to agree: the start and the end of the line, each
// clear change of sound, and both ends of each uneven pause.
pub fn Matching.landmarks(self) -> List<Landmark> {
  require @hop > 0, @retake.size > 2, @original.size > 2
  claim are_usable(result, (@original.size - 3) * @hop)
  claim every landmark in result { landmark.retake <= (@retake.size - 3) * @hop }

  partners = @partners()
  start = partners.find_where(partner => partner.is_audible)
  end = partners.find_last_where(partner => partner.is_audible)

  var found = List<Landmark>()
  for at, partner in partners {
    invariant every landmark in found { landmark.retake <= (at - 1) * @hop }
    invariant every landmark in found {
      every later in at..partners.size {
        if partners[later].is_paired() { landmark.original <= partners[later].original * @hop }
      }
    }

    if at == start or at == end or partner.is_beside_pause or is_clear_change(partners, at) {
      found.push(Landmark { retake: at * @hop, original: partner.original * @hop })
    }
  }

  found
}

// The frame of the original that changes most like a frame of the retake, among those it's paired
// with. The index doesn't count the added silence.
data Partner { original: Size, change: F32, is_audible: Bool, is_beside_pause: Bool = false }

// Whether the frame could be a landmark. One that has no partner never is.
spec fn Partner.is_paired(self) -> Bool {
  @is_audible or @is_beside_pause or @change >= least_change
}

// Whether the frames' partners come in the order of the frames.
spec fn are_in_order(partners: [Partner]) -> Bool {
  every last in 0..partners.size {
    every first in 0..last {
      if partners[first].is_paired() and partners[last].is_paired() {
        partners[first].original <= partners[last].original
      }
    }
  }
}

// Whether the frame at `at` has a partner that's no later than where the path goes after it.
spec fn Matching.is_not_late(self, partner: Partner, at: Int) -> Bool {
  not partner.is_paired() or every pair in @path {
    @unpadded(pair).retake <= at or partner.original <= @unpadded(pair).original
  }
}

// Whether that partner is no earlier than where the path has been before it.
spec fn Matching.is_not_early(self, partner: Partner, at: Int) -> Bool {
  not partner.is_paired() or every pair in @path {
    @unpadded(pair).retake >= at or partner.original >= @unpadded(pair).original
  }
}

// Whether a pause starts on a path and runs forward, to a frame of the retake that the path
// reaches.
spec fn is_pause_on(path: [Pair], before: Pair, after: Pair) -> Bool {
  path.has(before)
    and before.retake <= after.retake
    and before.original <= after.original
    and any pair in path {
      pair.retake == after.retake and after.original <= pair.original
    }
}

// Returns a partner for each of the retake's own frames.
fn Matching.partners(self) -> List<Partner> {
  require @retake.size > 2, @original.size > 2
  claim result.size == @retake.size - 2
  claim every partner in result { partner.original < @original.size - 2 }
  claim are_in_order(result)

  unpaired = Partner { original: 0, change: -1.0, is_audible: false }
  var partners = List.filled(@retake.size - 2, unpaired)
  for pair in @path {
    invariant every at in 0..partners.size { @is_not_late(partners[at], at) }
    invariant every at in 0..partners.size { @is_not_early(partners[at], at) }

    if not (0 < pair.retake < @retake.size - 1 and 0 < pair.original < @original.size - 1) {
      continue
    }

    (retake, original) = (@retake[pair.retake], @original[pair.original])
    change = shared_change(retake, original)
    if change > partners[pair.retake - 1].change {
      is_audible = are_audible(retake, original)
      partners[pair.retake - 1] = Partner { original: pair.original - 1, change, is_audible }
    }
  }

  // The path is only a guess inside such a pause, so its two ends stand for all of it.
  pauses = @uneven_pause_ends()
  for done, (before, after) in pauses {
    invariant are_in_order(partners)
    invariant every at in 0..partners.size { @is_not_late(partners[at], at) }
    invariant every at in 0..partners.size {
      if done == 0 or at > @unpadded(pauses[done - 1].1).retake { @is_not_early(partners[at], at) }
    }

    (first, last) = (@unpadded(before), @unpadded(after))
    for at in first.retake + 1..last.retake { partners[at] = unpaired }

    for pair in [first, last] {
      partners[pair.retake] = Partner {
        ..partners[pair.retake],
        original: pair.original,
        is_beside_pause: true,
      }
    }
  }

  partners
}

fn are_audible(retake: Frame, original: Frame) -> Bool {
  loudness = min(retake.loudness(), original.loudness())
  power = min(retake.power, original.power)

  // Where the floor hides a sound altogether, the path is only a guess, whatever its power.
  loudness >= least_loudness
    or (retake.is_plain() and original.is_plain())
    or (loudness >= faintest_loudness and power >= least_power)
}

// Says which of the retake's own frames were erased.
pub fn Matching.erased(self) -> List<Bool> {
  @retake[1..@retake.size - 1].map(frame => frame.is_erased)
}

// Returns each pause that only one take has, or that one holds for longer.
pub fn Matching.uneven_pauses(self) -> List<Spot> {
  @uneven_pause_ends()
    .map(((before, after)) => Spot { start: @moments(before), end: @moments(after) })
}

// Returns the two ends of each of those pauses.
fn Matching.uneven_pause_ends(self) -> List<(Pair, Pair)> {
  claim every pause in result { is_pause_on(@path, pause.0, pause.1) }
  claim every i in 1..result.size { result[i - 1].1.retake <= result[i].1.retake }

  var found = List<(Pair, Pair)>(), last_sound: Int? = none, waited = 0
  for step, pair in @path {
    invariant if last_sound is some(last) { last < step }
    invariant every pause in found { is_pause_on(@path, pause.0, pause.1) }
    invariant every pause in found { step > 0 and pause.1.retake <= @path[step - 1].retake }
    invariant every i in 1..found.size { found[i - 1].1.retake <= found[i].1.retake }

    if @retake[pair.retake].is_silent() or @original[pair.original].is_silent() {
      if @waits_for_pause(step) { waited += 1 }
      continue
    }

    if last_sound is some(last)
        and waited >= least_wait
        and @is_plainly_uneven(@path[last], pair)
        and @ends_of_pause(last, step) is some(ends) {
      found.push(ends)
    }

    last_sound = step
    waited = 0
  }

  found
}

// Whether the takes need such different times from one sound to the next that noise and echo can't
// be the cause. A soft sound between them may clear the floor in one take and not in the other, so
// half of its length is in doubt.
fn Matching.is_plainly_uneven(self, from: Pair, to: Pair) -> Bool {
  (retake, original) = (@retake[from.retake..to.retake], @original[from.original..to.original])
  sound =
    max(retake.count(frame => not frame.is_empty()), original.count(frame => not frame.is_empty()))
  (retake.size - original.size).abs() >= least_surplus + sound / 2
}

// Returns the ends of a pause that lies between two steps of the path, or none if the retake has
// nothing before it.
fn Matching.ends_of_pause(self, last_sound: Size, next_sound: Size) -> (Pair, Pair)? {
  require last_sound < next_sound
  claim if result is some((before, after)) {
    is_pause_on(@path, before, after) and after.retake == @path[next_sound].retake
  }

  // If the original has no pause here, it only crept on because a dark sound is much like silence.
  stop = @path[last_sound]
  var after = @path[next_sound]
  if after.original - stop.original <= least_wait { after.original = stop.original }

  // The last step with sound only has it dying away, so the pause starts before that.
  before =
    try @path[..last_sound].last_where(pair => pair.retake + least_pause_span <= after.retake)
  (before, after)
}

// Whether one take waits at this step of the path, while the other goes through a pause.
fn Matching.waits_for_pause(self, step: Size) -> Bool {
  last = @path.get(step - 1) else return false
  pair = @path[step]
  (pair.original == last.original and @retake[pair.retake].part is not :sound)
    or (pair.retake == last.retake and @original[pair.original].part is not :sound)
}

fn is_clear_change(partners: [Partner], at: Size) -> Bool {
  change = partners[at].change
  change >= least_change
    and partners[..at].last_items(landmark_spacing).all(other => other.change < change)
    and partners[at + 1..].first_items(landmark_spacing).all(other => other.change <= change)
}

// Returns a word that only one take has.
pub fn Matching.lone_word(self) -> Spot? {
  claim if result is some(spot) { @holds(spot) }

  likeness = Likeness {
    usual_difference: @usual_difference(),
    are_alike: @worst_mismatch().share < alike_mismatch,
  }

  word = try words.lone_word(@retake, @original, @path, likeness)
  Spot { start: @moments(word.first), end: @moments(word.last) }
}

// The median difference between sounds that the takes go through together, or 0 if there are none.
fn Matching.usual_difference(self) -> F32 {
  var differences = List<F32>()
  for step in 1..@path.size {
    (last, pair) = (@path[step - 1], @path[step])
    (retake, original) = (@retake[pair.retake], @original[pair.original])
    both_move = pair.retake > last.retake and pair.original > last.original
    if both_move and not retake.is_silent() and not original.is_silent() {
      differences.push(difference(retake, original))
    }
  }

  differences.sorted_by(apart => apart).get(differences.size / 2) else 0.0
}

// `share` is how much of the sound at the spot is in one take and not in the other. It's 0 where
// they sound the same, and about 1 where one has a word and the other has silence.
pub data Mismatch { spot: Spot, share: F32 }

// Returns the syllable where the takes sound the least alike, even after they've been lined up.
pub fn Matching.worst_mismatch(self) -> Mismatch {
  claim @holds(result.spot)

  shares = @unmatched_shares()
  steps = min(syllable_steps, shares.size)
  totals = List.filled_by(shares.size - steps + 1, at => math.sum(shares[at..at + steps]))
  worst = totals.find_max_by(total => total) else panic("a path is never empty")

  spot = Spot { start: @moments(@path[worst]), end: @moments(@path[worst + steps - 1]) }
  Mismatch { spot, share: totals[worst] / F32(steps) }
}

// Returns how much of the sound is unmatched at each step of the path. No step counts for more than
// 1, so that a loud click doesn't weigh as much as a word. Waiting for a pause is a matter of
// timing, and doesn't count at all.
fn Matching.unmatched_shares(self) -> List<F32> {
  softest = softest_word * max(speech_level(@retake), speech_level(@original))

  // One room may echo where the other doesn't, so sound is only unmatched if the other take's echo
  // couldn't account for it.
  var retake_echo = Echo {}, original_echo = Echo {}, shares = List<F32>()
  for step, pair in @path {
    (retake, original) = (@retake[pair.retake], @original[pair.original])
    retake_echo.hear(retake)
    original_echo.hear(original)
    unmatched = original_echo.exceeded_by(retake) + retake_echo.exceeded_by(original)
    heard = max(max(retake.loudness(), original.loudness()), softest)
    shares.push(if @waits_for_pause(step) { 0.0 } else { min(unmatched / heard, 1.0) })
  }

  shares
}

// The mean loudness of a take's audible frames.
fn speech_level(frames: [Frame]) -> F32 {
  levels = frames.map(frame => frame.loudness()).filter(level => level >= least_loudness)
  if levels.is_empty() { least_loudness } else { math.sum(levels) / F32(levels.size) }
}

// Where a pair's frames lie in the takes.
fn Matching.moments(self, pair: Pair) -> Marker {
  own = @unpadded(pair)
  Marker { retake: own.retake * @hop, original: own.original * @hop }
}

// A pair's indexes among the takes' own frames. An added silence lies at the frame beside it.
fn Matching.unpadded(self, pair: Pair) -> Pair {
  Pair {
    retake: (pair.retake - 1).clamp(0, @retake.size - 3),
    original: (pair.original - 1).clamp(0, @original.size - 3),
  }
}
