// Measures the mean power of a take's line, pauses included. A sound counts by how near it comes to
// that, and not to the loudest word, which may be a shout.
//
// There are four measures, since each step knows more about the line than the one before:
// - `estimated_line_power` comes before any sound is known to be a word, so it guesses by level.
// - `spoken_line_power` knows the words. It counts only them, and takes off the noise, since a
//   breath is to be erased by a margin of under a decibel.
// - `matched_line_shares` knows the landmarks, so it has just the line that the markers cover.
// - `banded_line_power` has that line too, but adds up the bands, to scale other sums of them. The
//   first three go by the samples, since the bands miss several decibels of a dark sound.
//
// Each threshold was set against one of these, so putting one for another changes answers.

import math
import ./features { Range }
import ./measured { Measured }
import ./powers { held_powers, hold_frames }
import ./spectrum { SampleRate, Spectrum, band_gain }
import ./stretches { Stretch }

// A breath that's erased before matching has at most this share of the line's mean power. That's
// 23.3 dB below it, since a breath of 24 dB seems louder without its edges.
pub const loudest_erased_breath = 0.0047

// One that a pause span takes in has at most this share, which is between 24 dB down and the 20 dB
// of a word that mustn't be lost.
pub const loudest_breath_in_span = 0.0056

// No frame of a breath has the first of these shares. What runs on from a word, and has more than
// the second, belongs to the word.
pub const sure_word_share = 0.06
pub const consonant_share = 0.007

// A word that's 15 dB below the line keeps this share of the line's mean power for `hold_frames`,
// and a breath doesn't.
const faintest_word = 0.018

// A frame is only counted if it stands above the noise by this many times the noise's power.
const least_contrast = 2.0

// The bands miss much of a dark sound, but never so much that it has this many times their power.
// So where the samples do, that's a knock or a stray sound that has been taken out.
const most_missed = 20.0

// Returns the power as the bands would measure it, if they missed none.
pub fn estimated_line_power(measured: Measured, range: Range, rate: SampleRate) -> F64 {
  (gain, noise) = (band_gain(rate), range.noise())
  powers = List.filled_by(measured.spectra.size, at => {
    heard = math.sum(range.above_noise(measured.spectra[at]))
    near = measured.powers[max(at - 1, 0)..].first_items(3)
    if heard < least_contrast * noise {
      0.0
    } else {
      min(gain * math.sum(near) / F64(near.size), most_missed * heard)
    }
  })

  // The line is the widest stretch that starts and ends with a word. Leaving out what's too soft
  // for one raises the mean, and then more may be too soft.
  held = held_powers(powers)
  var total = math.sum(powers), start = 0, end = powers.size
  while end - start > hold_frames {
    least = faintest_word * total / F64(end - start)
    if held[start] <= least {
      total -= powers[start]
      start += 1
    } else if held[end - hold_frames] <= least {
      end -= 1
      total -= powers[end]
    } else {
      break
    }
  }

  math.sum(powers[start..end]) / F64(end - start)
}

// Only the `spoken` frames count, so a stray sound in a pause is as good as quiet.
pub fn spoken_line_power(powers: [F64], line: Stretch, spoken: [Size], noise: F64) -> F64 {
  spoken.sum(at => powers[at] - noise) / F64(line.size())
}

// Returns each frame's power as a share of the line's, which counts all but its stray sounds.
pub fn matched_line_shares(powers: [F64], line: Stretch, is_stray: [Bool]) -> List<F64> {
  var mean = 0.0
  for at in line.start..line.end {
    if not is_stray[at] { mean += powers[at] / F64(line.size()) }
  }

  powers.map(power => power / mean)
}

// The stray sounds have to have been erased from the `spectra`.
pub fn banded_line_power(spectra: [Spectrum], line: Stretch) -> F64 {
  spectra[line.start..line.end].sum(spectrum => math.sum(spectrum)) / F64(line.size())
}

// How many of these frames belong to the word that they run on from.
pub fn consonant_frames(shares: [F64]) -> Size {
  var count = 0, most = 0.0, total = 0.0
  for at, share in shares {
    total += share - consonant_share
    if total > most { (count, most) = (at + 1, total) }
  }

  count
}
