// Finds the mean power of a take's line, before it's known which sounds belong to it. A word counts
// by how near it comes to that, and not to the loudest word, which may be a shout.

import math
import ./features { Range }
import ./powers { held_powers, hold_frames }
import ./spectrum { SampleRate, Spectrum, band_gain }

// A word that's 15 dB below the line keeps this share of the line's mean power for `hold_frames`,
// and a breath doesn't.
const faintest_word = 0.018

// A frame is only counted if it stands above the noise by this many times the noise's power.
const least_contrast = 2.0

// The bands miss much of a dark sound, but never so much that it has this many times their power.
// So where the samples do, that's a knock or a stray sound that has been taken out.
const most_missed = 20.0

// Returns that power as the bands would measure it, if they missed none. The `unfiltered` powers
// are those of the samples around each frame.
pub fn line_power(spectra: [Spectrum], range: Range, unfiltered: [F64], rate: SampleRate) -> F64 {
  (gain, noise) = (band_gain(rate), range.noise())
  powers = List.filled_by(spectra.size, at => {
    heard = math.sum(range.above_noise(spectra[at]))
    near = unfiltered[max(at - 1, 0)..].first_items(3)
    if heard < least_contrast * noise {
      0.0
    } else {
      min(gain * math.sum(near) / F64(near.size), most_missed * heard)
    }
  })

  // The line is the widest stretch that starts and ends with a word. Leaving out what's too soft
  // for one raises the mean, and then more may be too soft.
  held = held_powers(powers)
  var total = math.sum(powers), start = 0, end = powers.size
  while end - start > hold_frames {
    least = faintest_word * total / F64(end - start)
    if held[start] <= least {
      total -= powers[start]
      start += 1
    } else if held[end - hold_frames] <= least {
      end -= 1
      total -= powers[end]
    } else {
      break
    }
  }

  math.sum(powers[start..end]) / F64(end - start)
}
