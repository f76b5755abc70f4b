// Tells the retake's room tone from the faint sounds in it. A rumble wavers from frame to frame far
// more than a hiss does, so how far a sound has to stand out is measured too.

import math
import ./consonants { Groups }

// A gap is too brief to show its noise, or a breath fills it, if its quietest frame has more than
// this many times the power of the take's.
const noise_spread = 2.0

// The noise is in the quietest frames, up to the first that has this many times their mean power.
const noise_reach = 3.0

// Noise seldom has more than the least of these times its mean power. If it wavers, that's
// `wavering_margin` times its relative variance, up to the most.
const least_margin = 2.4
const most_margin = 12.0
const wavering_margin = 24.0

// Frames that are this far apart hardly overlap. The variance is taken from such pairs, since a
// faint consonant would add to the spread of the whole gap.
const wavering_lag = 3

// A sound has this share of the line's mean power, which is 80 dB down.
const faintest_share = 0.000_000_01

// The mean power of the noise in each group of bands, and the `ceiling` that it seldom exceeds.
pub type RoomTone { mean: Groups, ceiling: Groups }

// Measures the noise in the frames of a gap between words. The take's is the `usual` one.
pub fn RoomTone.new(gap: [Groups], usual: Groups) -> RoomTone {
  recorded = gap.filter(frame => math.sum(frame) > 0.0)
  is_shown = recorded.any(frame => math.sum(frame) <= noise_spread * math.sum(usual))
  var tone = RoomTone { mean: usual, ceiling: usual }
  for group in 0..usual.size {
    powers = if is_shown { recorded.map(frame => frame[group]) } else { [usual[group]] }
    mean = noise_among(powers)
    margin = (wavering_margin * wavering(powers, mean)).clamp(least_margin, most_margin)
    (tone.mean[group], tone.ceiling[group]) = (mean, margin * mean + faintest_share)
  }

  tone
}

// Returns the noise's mean power. A rumble's quietest few frames are far below that.
fn noise_among(powers: [F64]) -> F64 {
  var mean = 0.0
  for count, power in powers.sorted_by(power => power) {
    if count > 0 and power > noise_reach * mean { break }
    mean += (power - mean) / F64(count + 1)
  }

  mean
}

// The variance of the noise's power, over the square of its `mean`.
fn wavering(powers: [F64], mean: F64) -> F64 {
  var total = 0.0, pairs = 0
  for at in wavering_lag..powers.size {
    (earlier, later) = (powers[at - wavering_lag], powers[at])
    if max(earlier, later) < noise_reach * mean {
      total += ((later - earlier) / mean).powi(2) / 2.0
      pairs += 1
    }
  }

  if pairs == 0 { 0.0 } else { total / F64(pairs) }
}

pub fn RoomTone.power(self) -> F64 { math.sum(@mean) }

// How far a frame is above the noise, in the groups where it surely is.
pub fn RoomTone.excess_of(self, frame: Groups) -> F64 {
  var excess = 0.0
  for group, power in frame {
    if power > @ceiling[group] { excess += power - @mean[group] }
  }

  excess
}
