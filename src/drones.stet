// Tells a take of nothing but noise from a line. With silence around it, noise stands out as speech
// does, and only its length tells it from a "Shh".

import math
import ./durations { edge_frames, in_frames }
import ./measured { Measured }
import ./pitch { voicing }
import ./powers { held_powers, hold_frames }
import ./ranks { median }
import ./spectrum { SampleRate, Spectrum, band_count, hop_size, mean_spectrum }

// A take's sound runs from the first moment that has this share of its greatest power to the last.
const sound_share = 0.01

// A "Shh" lasts no longer than this.
const longest_hush_ms = 2000

// A sound holds one level if each part of this length is within this factor of the median. No band
// may rise by more either, as one would with a word under the noise.
const part_ms = 250
const steady_spread = 4.0

// It has a voice if most of this many parts do. Noise may seem to have one for a moment.
const voiced_parts = 3

// A hum has one pitch and no voice. All but this share of its power follows from that pitch.
const hum_residue = 0.002

// Whether a take's only sound has no voice, and holds one level for too long to be a word. Its
// level is that of the samples, since the bands leave out a hum.
pub fn is_drone(measured: Measured, samples: [F32], rate: SampleRate) -> Bool {
  Measured { spectra, powers } = measured
  held = held_powers(powers)
  least = sound_share * (held.max() else return false)
  first = held.find_where(power => power > least) else return false
  last = held.find_last_where(power => power > least) else first
  if last + hold_frames - first <= in_frames(longest_hush_ms, rate) + edge_frames { return false }

  // Every band hears a click where the sound starts or stops.
  start = first + 2 * edge_frames
  size = in_frames(part_ms, rate)
  parts = List.filled_by((last - start) / size, i => start + i * size)
  totals = parts.map(at => math.sum(powers[at..at + size]))
  level = median(totals)
  if totals.any(total => steady_spread * total < level) { return false }

  // There may be a far softer line under the sound, or before or after it.
  before = spectra[..max(first - size, 0)]
  after = spectra[min(last + size, spectra.size)..]
  if some_band_rises(spectra[start..last], size)
      or some_band_rises(before, size)
      or some_band_rises(after, size) {
    return false
  }

  hop = hop_size(rate)
  voiced = List.filled_by(voiced_parts, i => {
    from = parts[(i + 1) * parts.size / (voiced_parts + 1)] * hop
    to = from + (size - 1) * hop
    voicing(samples, from, to, rate) is not :noise and not is_sine_wave(samples[from..to], rate)
  })

  2 * voiced.count(has_voice => has_voice) < voiced_parts
}

fn some_band_rises(spectra: [Spectrum], size: Size) -> Bool {
  parts = List.filled_by(spectra.size / size, i => mean_spectrum(spectra[i * size..(i + 1) * size]))
  parts.size > 0 and any band in 0..band_count {
    powers = parts.map(part => part[band])
    most = steady_spread * median(powers)
    powers.any(power => power > most)
  }
}

// At one pitch, the samples a millisecond to either side add up to a fixed multiple of the one
// between them.
fn is_sine_wave(samples: [F32], rate: SampleRate) -> Bool {
  step = rate / 1000
  var power = 0.0, shared = 0.0, around = 0.0
  for at in step..samples.size - step {
    here = F64(samples[at])
    beside = F64(samples[at - step]) + F64(samples[at + step])
    power += here * here
    shared += here * beside
    around += beside * beside
  }

  around - shared * shared / power <= hum_residue * power
}
