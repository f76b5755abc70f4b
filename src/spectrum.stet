// Cuts a take into short frames, and measures each frame's power in bands of pitch.

import math { pi }
import ./fourier { Fourier }
import ./timing { grid_step }

// Samples per second, from telephone quality to the highest that recorders offer.
pub type SampleRate = Int where 8000 <= it <= 768_000

pub const band_count = 20

// The power in each band, from the lowest to the highest.
pub type Spectrum = [F64; band_count]

// Replaces frames with digital silence.
pub fn erase(edit spectra: [Spectrum]) { spectra.fill([0.0; band_count]) }

pub fn mean_spectrum(spectra: [Spectrum]) -> Spectrum {
  var mean = [0.0; band_count]
  for spectrum in spectra {
    for band, power in spectrum { mean[band] += power / F64(spectra.size) }
  }

  mean
}

// The bands cover the range that tells speech sounds apart, and leave out rumble and hum.
pub const lowest_hz = 150.0
const highest_hz = 7600.0

// A frame is long enough to hold two or three pulses of a low voice.
const frame_ms = 30

// The number of samples from one frame to the next, which is as near to 10 ms as the grid allows.
pub fn hop_size(rate: SampleRate) -> Int {
  claim result > 0 and result % grid_step == 0

  (rate / 100 + grid_step / 2) / grid_step * grid_step
}

// Returns the spectrum around sample 0, and around each hop after it up to the end of the take.
pub fn spectra(samples: [F32], rate: SampleRate) -> List<Spectrum> {
  claim result.size == samples.size / hop_size(rate) + 1

  hop = hop_size(rate)
  taper = hann_window(rate * frame_ms / 1000)
  var fourier = Fourier(taper.size)
  bands = mel_bands(rate, fourier.size)

  // F64 holds the square of any F32, so no take is too quiet or too loud to measure.
  var block = List.filled(taper.size, 0.0), powers = List.filled(fourier.size / 2, 0.0)
  var frames = List<Spectrum>()
  for frame in 0..=samples.size / hop {
    cut_block(samples, frame * hop - taper.size / 2, taper, edit block)
    fourier.measure(block, edit powers)
    frames.push(band_powers(powers, bands))
  }

  frames
}

// The power that the bands would add up to, if they took in all of a sound whose power is 1.
pub fn band_gain(rate: SampleRate) -> F64 {
  taper = hann_window(rate * frame_ms / 1000)
  math.dot(taper, taper) * F64(Fourier(taper.size).size / 2)
}

pub fn hann_window(length: Size) -> List<F64> {
  List.filled_by(length, i => (pi * (F64(i) + 0.5) / F64(length)).sin().powi(2))
}

// Fills `block` with the tapered samples from `start` on. What lies outside the take is silent. The
// mean is removed, since a constant offset would otherwise sound like a click at the take's ends.
pub fn cut_block(samples: [F32], start: Int, taper: [F64], edit block: [F64]) {
  from = max(start, 0)
  inside = samples[from..min(start + block.size, samples.size)]
  var total = 0.0
  for sample in inside { total += F64(sample) }
  mean = total / F64(inside.size)

  block.fill(0.0)
  for i, sample in inside {
    at = from - start + i
    block[at] = (F64(sample) - mean) * taper[at]
  }
}

// A weighted range of the transform's bins.
type Band { first_bin: Size, weights: List<F64> }

// Returns overlapping triangular bands, evenly spaced on the mel scale of perceived pitch.
fn mel_bands(rate: SampleRate, block_size: Size) -> List<Band> {
  lowest = to_mel(lowest_hz)
  spacing = (to_mel(min(highest_hz, 0.475 * F64(rate))) - lowest) / F64(band_count + 1)
  bin_pitches = List.filled_by(block_size / 2, bin => to_mel(F64(bin * rate) / F64(block_size)))

  List.filled_by(band_count, band => {
    center = lowest + F64(band + 1) * spacing
    first_bin = bin_pitches.partition_point(pitch => pitch <= center - spacing)
    end_bin = bin_pitches.partition_point(pitch => pitch < center + spacing)
    weights = bin_pitches[first_bin..end_bin].map(pitch => 1.0 - (pitch - center).abs() / spacing)
    Band { first_bin, weights }
  })
}

fn to_mel(hz: F64) -> F64 { 2595.0 * (1.0 + hz / 700.0).log10() }

fn band_powers(powers: [F64], bands: [Band]) -> Spectrum {
  var spectrum = [0.0; band_count]
  for i, band in bands {
    spectrum[i] = math.dot(band.weights, powers[band.first_bin..band.first_bin + band.weights.size])
  }

  spectrum
}
