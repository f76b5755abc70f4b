// Finds a faint noise that starts or stops during a take, as a fan's does, and lays it under the
// rest too. Each band has one floor for the whole take, which would otherwise be too low for it.

import math
import ./claps { claps_in, mute }
import ./durations { in_frames }
import ./measured { Measured }
import ./noise { is_unwavering }
import ./powers { background_of }
import ./spectrum { SampleRate, Spectrum, band_count, mean_spectrum }

// The take is looked at in parts of this many frames, to calm the flicker of noise.
const part_frames = 4

// A noise is heard by itself for this many parts, whose power varies by no more than this factor.
const lone_parts = 3
const steady_spread = 3.0

// It has between these shares of the loudest part's power. A fainter one is under the floor anyway.
const faintest_share = 0.000_001
const loudest_share = 0.004

// In a take whose background has more than this share, it's more likely to be a swell of voices, or
// an echo.
const loudest_background = 0.0003

// Only what a band has beyond this many times its background counts.
const least_contrast = 3.0

// It goes on for as long as each part's bands cover this share of it. Unlike a breath or a held
// consonant, it goes on to an end of the take, or is heard by itself for this long in all.
const covered_share = 0.3
const longest_breath_ms = 1500

// A part lacks the noise where it has less than this share of the noise's power.
const lacking_share = 0.5

// Returns the first frame where the loudest such noise is heard by itself. The take has no knocks.
pub fn passing_noise(take spectra: List<Spectrum>, rate: SampleRate) -> Size? {
  mute(edit spectra, claps_in(spectra, rate))
  whole = parts_of(spectra)
  background = List.filled_by(band_count, band => background_of(whole.map(part => part[band])))
  parts = above_background(whole, background)
  totals = parts.map(part => math.sum(part))
  peak = try totals.max()
  if math.sum(background) > loudest_background * peak { return none }

  var found: Size? = none, loudest = faintest_share * peak
  for at in 0..=parts.size - lone_parts {
    run = totals[at..at + lone_parts]
    level = run.min() else panic("a run isn't empty")
    is_steady = run.all(total => total <= steady_spread * level)
    if not (is_steady and loudest < level <= loudest_share * peak) { continue }

    // The end of a word that trails off may be as faint and as steady.
    start = at * part_frames
    is_voice = is_unwavering(spectra[start + part_frames..].first_items(part_frames))
    if not is_voice and goes_on(parts, at, rate) { (found, loudest) = (start, level) }
  }

  found
}

fn parts_of(spectra: [Spectrum]) -> List<Spectrum> {
  spectra.chunks(part_frames).map(frames => mean_spectrum(frames))
}

// Leaves only what would stand out from a noise that lies under the whole take.
fn above_background(take parts: List<Spectrum>, background: [F64]) -> List<Spectrum> {
  for edit part in parts {
    for band, edit power in part { power = max(power - least_contrast * background[band], 0.0) }
  }

  parts
}

fn goes_on(parts: [Spectrum], at: Size, rate: SampleRate) -> Bool {
  noise = mean_spectrum(parts[at..at + lone_parts])

  // The take's first and last parts have frames that are partly outside it.
  start = parts[..at].find_last_where(part => not covers(part, noise)) else 0
  end = at + (parts[at..].find_where(part => not covers(part, noise)) else parts.size - at)
  lone = parts[start..end].count(part => math.sum(part) <= steady_spread * math.sum(noise))
  start == 0 or end >= parts.size - 1 or lone * part_frames >= in_frames(longest_breath_ms, rate)
}

fn covers(part: Spectrum, noise: Spectrum) -> Bool {
  math.sum_of_pairs(part, noise, (own, other) => min(own, other)) >= covered_share * math.sum(noise)
}

// Adds the noise that's heard from the frame `start` on wherever it's lacking, except in digital
// silence.
pub fn spread_noise(edit measured: Measured, start: Size) {
  parts = parts_of(measured.spectra)
  noise = copy measured.spectra[start..].first_items(lone_parts * part_frames)
  (mean, noise_powers) = (mean_spectrum(noise), copy measured.powers[start..start + noise.size])
  for at, edit spectrum in measured.spectra {
    if math.sum(spectrum) == 0.0 { continue }

    (part, from) = (parts[at / part_frames], at % noise.size)
    if math.sum(part) < lacking_share * math.sum(mean) { measured.powers[at] += noise_powers[from] }
    for band, edit power in spectrum {
      if part[band] < lacking_share * mean[band] { power += noise[from][band] }
    }
  }
}
