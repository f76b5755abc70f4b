// Compares sounds by how they're spread over the bands. Unlike a frame's levels, that doesn't
// depend on the take's peaks, so it can be used before it's known which sounds belong to the line.

import math
import ./features { Range }
import ./spectrum { Spectrum, band_count }

// Each band's share of a sound's amplitude.
pub type Timbre { shares: [F64; band_count] }

// A tone has this share of its power in two bands. It has next to none in the lowest band, where a
// voice has its pitch.
const tone_share = 0.9
const tone_bass = 0.005

// A dull sound has this share of its power in these many of the lowest bands, which reach a little
// past 1 kHz. A breath or a clapperboard has less.
const dull_share = 0.6
const dull_bands = 7

// What it costs for one run of frames to wait for the other.
const waiting_cost = 1.0

// The timbre of some frames together, without the take's noise.
pub fn Timbre.new(spectra: [Spectrum], range: Range) -> Timbre {
  var sums = [0.0; band_count]
  for spectrum in spectra {
    for band, power in range.above_noise(spectrum) { sums[band] += power }
  }

  for edit sum in sums { sum = sum.sqrt() }
  total = math.sum(sums)
  if total > 0.0 {
    for edit sum in sums { sum /= total }
  }

  Timbre { shares: sums }
}

// How many bands one sound would have to be moved by, on average, to become the other. A change of
// pitch only moves a vowel a little.
fn Timbre.distance(self, other: Timbre) -> F64 {
  var carried = 0.0, moved = 0.0
  for band, share in @shares {
    carried += share - other.shares[band]
    moved += carried.abs()
  }

  moved
}

pub fn Timbre.is_tone(self) -> Bool { has_one_pitch(@shares.map(share => share * share)) }

// The same for some frames that stand well above the take's noise.
pub fn is_tone(spectra: [Spectrum]) -> Bool {
  has_one_pitch(List.filled_by(band_count, band => spectra.sum(spectrum => spectrum[band])))
}

fn has_one_pitch(powers: [F64]) -> Bool {
  total = math.sum(powers)
  powers[0] <= tone_bass * total
    and any band in 1..band_count { powers[band - 1] + powers[band] >= tone_share * total }
}

// A vowel is dull, but so is a thud. Only `pitch.voicing` tells them apart, and it needs samples.
pub fn is_dull(spectra: [Spectrum]) -> Bool {
  spectra.sum(spectrum => math.sum(spectrum[..dull_bands]))
    >= dull_share * spectra.sum(spectrum => math.sum(spectrum))
}

// The mean distance between two runs of frames that start together, when they're warped onto each
// other until either ends. It's infinite if either is empty.
pub fn mismatch(a: [Timbre], b: [Timbre]) -> F64 {
  var above = List.filled(b.size + 1, F64.infinity()), least = F64.infinity()
  above[0] = 0.0
  for i, first in a {
    var costs = List.filled(b.size + 1, F64.infinity())
    for j, second in b {
      apart = first.distance(second)
      costs[j + 1] = min(above[j] + 2.0 * apart, min(above[j + 1], costs[j]) + apart + waiting_cost)
      if i == a.size - 1 or j == b.size - 1 { least = min(least, costs[j + 1] / F64(i + j + 2)) }
    }

    above = costs
  }

  least
}
