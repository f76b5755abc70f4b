// A take as hearing holds it, with a spectrum and a power for each frame.

import ./powers { frame_powers }
import ./spectrum { SampleRate, Spectrum, hop_size, spectra }

// The `powers` are those of the samples, so they have what the bands miss of a dark sound. Erasing
// a sound, or changing its level, only touches the `spectra`.
pub data Measured { spectra: List<Spectrum>, powers: List<F64> }

pub fn Measured.new(samples: [F32], rate: SampleRate) -> Measured {
  claim result.spectra.size == samples.size / hop_size(rate) + 1

  Measured { spectra: spectra(samples, rate), powers: frame_powers(samples, rate) }
}
