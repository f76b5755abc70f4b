// Brings a shout down toward the other words. Each band is measured against its peak, so a shout
// would leave them barely above the floor, where one is much like another or like silence.

import math
import ./durations { edge_frames }
import ./features { Range }
import ./line { estimated_line_power }
import ./measured { Measured }
import ./powers { held_powers, peaks_in }
import ./ranks { ranked }
import ./spectrum { SampleRate, Spectrum }

// A syllable of a word that's 15 dB below the line has this share of the line's mean power.
const softest_syllable = 0.025

// No sound is left with more than this many times the power that a third of the syllables stay
// under. So one soft word doesn't make shouts of all the rest.
const most_contrast = 8.0

// Each frame's power as a share of its line's mean, and the share that a `soft` syllable has.
pub type Stress { shares: List<F64>, soft: F64 }

pub fn Stress.new(measured: Measured, range: Range, rate: SampleRate) -> Stress {
  line_power = estimated_line_power(measured, range, rate)
  shares = measured.spectra.map(spectrum => {
    (math.sum(range.above_noise(spectrum)) + range.unheard_hum(spectrum)) / line_power
  })

  held = held_powers(shares)
  syllables = peaks_in(held, softest_syllable, rate).map(at => held[at])
  soft = if syllables.is_empty() { F64.infinity() } else { ranked(syllables, syllables.size / 3) }
  Stress { shares, soft }
}

// Both takes are held to the same share of their lines, so that they stay alike.
pub fn tame(edit spectra: [Spectrum], own: Stress, other: Stress) {
  ceiling = most_contrast * max(own.soft, other.soft)
  for at, edit spectrum in spectra {
    // A frame is brought down as far as the loudest near it, so that a shout keeps its edges.
    near = own.shares[max(at - edge_frames, 0)..].first_items(2 * edge_frames + 1)
    if near.max() is some(share) and share > ceiling {
      for edit power in spectrum { power *= ceiling / share }
    }
  }
}
