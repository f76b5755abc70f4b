// Looks at what the original has in place of a part of the retake that has no landmark.

import ./durations { in_frames, least_quiet_ms }
import ./landmarks { Landmark, next_landmark, spot_between }
import ./line { matched_line_shares, sure_word_share }
import ./powers { background_of, frame_powers }
import ./ranks { median }
import ./spectrum { SampleRate, hop_size }
import ./stretches { Stretch }

// A landmark has its speech within this many frames.
const landmark_reach = 4

// Noise has about this many times the background's power.
const noise_margin = 2.0

// A word may be this many times softer in the original, or than what else is heard there, and still
// be the same word. It lasts at least this many frames.
const most_softer = 8.0
const least_word_frames = 4

// Matching may fail to pair off a short word that has less than the first of these shares of the
// line's power, or any short word if the noise has more than the second.
const softest_twin = 0.12
const quiet_set_noise = 0.006

// A take holds a sound if it keeps this share of its line's power, which no breath does, for this
// long. An echo has died away by then. It may also take this share longer over the speech before.
const least_held = 0.006
const least_held_ms = 250
const pace_share = 0.3

// Each of the original's frames as a share of its line's mean power, and the share of its noise.
pub type Counterpart { shares: List<F64>, noise: F64, landmarks: List<Landmark>, rate: SampleRate }

pub fn Counterpart.new(original: [F32], landmarks: [Landmark], rate: SampleRate) -> Counterpart {
  (powers, hop) = (frame_powers(original, rate), hop_size(rate))
  line = Stretch {
    start: landmarks[0].original / hop,
    end: landmarks[landmarks.size - 1].original / hop + 1,
  }

  // What's louder than all the speech at the landmarks is a stray sound.
  loudest = landmarks
      .filter_map(landmark => {
        powers[max(landmark.original / hop - landmark_reach, 0)..].first_items(2 * landmark_reach)
          .max()
      })
      .max()
    else panic("there's a landmark")
  shares = matched_line_shares(powers, line, powers.map(power => power > loudest))
  Counterpart { shares, noise: noise_margin * background_of(shares), landmarks, rate }
}

// How many samples the original waits for a stretch of the retake's `quiet`. The retake has `total`
// samples of quiet between the same two landmarks, which share the difference.
pub fn Counterpart.wait_for(self, quiet: Stretch, total: Size) -> Int {
  hop = hop_size(@rate)
  (before, after) = @landmarks_around(quiet) else return 0
  spot = spot_between(before, after, quiet.start * hop, quiet.end * hop)
  if median(@shares[spot.start.original / hop..spot.end.original / hop])
      > @noise + sure_word_share {
    return 0
  }

  longer = (after.original - before.original) - (after.retake - before.retake)
  quiet.size() * hop + longer * quiet.size() * hop / total
}

// Whether the original may say a short `sound` too, at this `level`, though matching didn't find
// it.
pub fn Counterpart.may_say(self, sound: Stretch, level: F64) -> Bool {
  (before, after) = @landmarks_around(sound) else return true
  (hop, reach) = (hop_size(@rate), in_frames(least_quiet_ms, @rate))
  between = @shares[before.original / hop..after.original / hop]
  if median(between) * most_softer >= level { return true }

  // The words on both sides have their consonants and their echo there.
  (level < softest_twin or @noise > quiet_set_noise)
    and any at in reach..between.size - reach - least_word_frames {
      between[at..at + least_word_frames].all(share => share * most_softer >= level)
    }
}

// Whether one take holds a sound beside the retake's `pauses`, for much longer than the other does,
// and no landmark shows where it ends. They all lie between the same two landmarks.
pub fn Counterpart.differs_beside(self, pauses: [Stretch], retake_shares: [F64]) -> Bool {
  (before, after) = @landmarks_around(pauses[0]) else return false
  hop = hop_size(@rate)
  original = @shares[before.original / hop..after.original / hop]
  (from, to) = (before.retake / hop, after.retake / hop)
  lead = retake_shares[from..max(pauses[0].start, from)]
  tail = retake_shares[min(pauses[pauses.size - 1].end, to)..to]
  @is_held_longer(lead, original) or @is_held_longer(tail.reversed(), original.reversed())
}

// The frames of both takes run from a landmark toward the pause, and the retake's stop there.
fn Counterpart.is_held_longer(self, retake: [F64], original: [F64]) -> Bool {
  loud = max(least_held, noise_margin * @noise)
  beside = original.first_items(retake.size)
  in_original = original[beside.size..].find_where(share => share < loud) else 0
  in_retake = retake.count(share => share >= loud)
    - beside.count(share => share >= max(loud / most_softer, @noise))
  F64(max(in_original, in_retake))
    >= F64(in_frames(least_held_ms, @rate)) + pace_share * F64(retake.size)
}

// The landmarks on both sides of a stretch's middle, if it's inside the line.
pub fn Counterpart.landmarks_around(self, stretch: Stretch) -> (Landmark, Landmark)? {
  next = next_landmark(@landmarks, (stretch.start + stretch.end) * hop_size(@rate) / 2)
  (try @landmarks.get(next - 1), try @landmarks.get(next))
}
