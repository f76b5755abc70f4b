// Tells a voice from a noise by its harmonics. How dull a sound is doesn't tell that, since a thud
// is duller than any vowel.

import math { tau }
import ./fourier { Fourier }
import ./spectrum { SampleRate, cut_block, hann_window, lowest_hz }

// A sound has no pitch, or it has one, or it has a row of harmonics as well. A door may ring at a
// pitch, and that's also all that noise leaves of a dark vowel.
pub type Voicing = noise | pitch | voice

// A block is long enough to part the harmonics of a low voice. They're plain up to `highest_hz`.
const block_ms = 80
const highest_hz = 2000

// The periods of a voice, from 500 Hz down to 70, in tenths of a millisecond.
const shortest_period = 20
const longest_period = 140

// A sound has a pitch if this share of it repeats after half the longest period or more. Some whole
// number of any period lasts that long, and a resonance has forgotten its noise by then.
const least_repeated = 0.65

// Each bin is measured against those within this many hertz, and the logarithm of that counts for
// no more than `most_relief`. So a few strong pitches don't pass for a row of harmonics.
const relief_hz = 250
const most_relief = 1.0

// A voice's relief has this much ripple. Noise has about 0.2, and a clean vowel about 0.5.
const least_ripple = 0.33

// The samples `start..end` are a voice if any part of them has harmonics.
pub fn voicing(samples: [F32], start: Size, end: Size, rate: SampleRate) -> Voicing {
  taper = hann_window(rate * block_ms / 1000)
  var fourier = Fourier(taper.size)
  bin_hz = F64(rate) / F64(fourier.size)
  var block = List.filled(taper.size, 0.0)
  var powers = List.filled(highest_hz * fourier.size / rate, 0.0)
  var repeated = 0.0, total = 0.0
  for at in start..end by taper.size / 3 {
    cut_block(samples, at - taper.size / 4, taper, edit block)
    fourier.measure(block, edit powers)
    relief = relief_of(powers, reach: relief_hz * fourier.size / rate)
    if ripple(relief, shortest_period, bin_hz) >= least_ripple * F64(relief.size) { return :voice }

    // A rumble would hide the pitch.
    for bin, edit power in powers {
      if F64(bin) * bin_hz < lowest_hz { power = 0.0 }
    }

    repeated += ripple(powers, longest_period / 2, bin_hz)
    total += math.sum(powers)
  }

  if repeated > least_repeated * total { :pitch } else { :noise }
}

// How far each bin stands above those within `reach` of it, or below them.
fn relief_of(powers: [F64], reach: Size) -> List<F64> {
  logs = powers.map(power => power.ln())
  List.filled_by(logs.size, bin => {
    near = logs[max(bin - reach, 0)..min(bin + reach + 1, logs.size)]
    (logs[bin] - math.sum(near) / F64(near.size)).clamp(-most_relief, most_relief)
  })
}

// The most that the bins rise and fall with the harmonics of any one period, from `least_period`
// on.
fn ripple(bins: [F64], least_period: Int, bin_hz: F64) -> F64 {
  var most = 0.0
  for period in least_period..=longest_period {
    turn = tau * bin_hz * F64(period) / 10_000.0
    var total = 0.0
    for bin, height in bins { total += height * (turn * F64(bin)).cos() }
    if total > most { most = total }
  }

  most
}
