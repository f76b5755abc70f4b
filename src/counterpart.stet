// Looks at what the original has in place of a part of the retake that has no landmark.

import ./blame { next_landmark, spot_between }
import ./breaths { frame_powers, word_share }
import ./claps { background_of }
import ./fitting { Landmark }
import ./loudness { Stretch, line_shares }
import ./sounds { in_frames, least_quiet_ms, median }
import ./spectrum { SampleRate, hop_size }

// A landmark has its speech within this many frames.
const landmark_reach = 4

// Noise has about this many times the background's power.
const noise_margin = 2.0

// A word may be this many times softer in the original, or than what else is heard there, and still
// be the same word. It lasts at least this many frames.
const most_softer = 8.0
const least_word_frames = 4

// Matching may fail to pair off a short word that has less than this share of the line's power.
const softest_twin = 0.12

// Each of the original's frames as a share of its line's mean power, and the share of its noise.
pub type Counterpart { shares: List<F64>, noise: F64, landmarks: List<Landmark>, rate: SampleRate }

pub fn Counterpart.new(original: [F32], landmarks: [Landmark], rate: SampleRate) -> Counterpart {
  (powers, hop) = (frame_powers(original, rate), hop_size(rate))
  line = Stretch {
    start: landmarks[0].original / hop,
    end: landmarks[landmarks.size - 1].original / hop + 1,
  }

  // What's louder than all the speech at the landmarks is a stray sound.
  loudest = landmarks
      .filter_map(landmark => {
        powers[max(landmark.original / hop - landmark_reach, 0)..].first_items(2 * landmark_reach)
          .max()
      })
      .max()
    else panic("there's a landmark")
  shares = line_shares(powers, line, powers.map(power => power > loudest))
  Counterpart { shares, noise: noise_margin * background_of(shares), landmarks, rate }
}

// How many samples the original waits for a stretch of the retake's `quiet`. The retake has `total`
// samples of quiet between the same two landmarks, which share the difference.
pub fn Counterpart.wait_for(self, quiet: Stretch, total: Size) -> Int {
  hop = hop_size(@rate)
  (before, after) = @landmarks_around(quiet) else return 0
  spot = spot_between(before, after, quiet.start * hop, quiet.end * hop)
  if median(@shares[spot.start.original / hop..spot.end.original / hop]) > @noise + word_share {
    return 0
  }

  longer = (after.original - before.original) - (after.retake - before.retake)
  quiet.size() * hop + longer * quiet.size() * hop / total
}

// Whether the original may say a short `sound` too, at this `level`, though matching didn't find
// it.
pub fn Counterpart.may_say(self, sound: Stretch, level: F64) -> Bool {
  (before, after) = @landmarks_around(sound) else return true
  (hop, reach) = (hop_size(@rate), in_frames(least_quiet_ms, @rate))
  between = @shares[before.original / hop..after.original / hop]
  if median(between) * most_softer >= level { return true }

  // The words on both sides have their consonants and their echo there.
  level < softest_twin and any at in reach..between.size - reach - least_word_frames {
    between[at..at + least_word_frames].all(share => share * most_softer >= level)
  }
}

// The landmarks on both sides of a stretch's middle, if it's inside the line.
pub fn Counterpart.landmarks_around(self, stretch: Stretch) -> (Landmark, Landmark)? {
  next = next_landmark(@landmarks, (stretch.start + stretch.end) * hop_size(@rate) / 2)
  (try @landmarks.get(next - 1), try @landmarks.get(next))
}
