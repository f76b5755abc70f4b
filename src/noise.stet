// Finds the steady noise that lies under a line, whatever quieter stretches the take has around it.

import math
import ./ranks { ranked }
import ./spectrum { Spectrum, band_count, mean_spectrum }

// A peak is the power that this many frames reach, so that a click doesn't set it.
pub const peak_frames = 6

// In a long take, it's the power that one in this many of the loud frames reach.
const loud_frames_per_peak = 50

// A frame is loud if it has this share of the take's peak power, which is 10 dB down.
const loud_share = 0.1

// The line runs from the first sound that stays above this share to the last. It's lower, since one
// bright vowel may be 10 dB above all the rest.
const line_share = 0.02

// After a shout, the other words may have only this share. Their vowels are still part of the line,
// and are told from noise by wavering less than this share of their power, for this many frames.
const faintest_vowel = 0.0005
const most_wavering = 0.16
const vowel_frames = 3

// A band with more than this share of the take's peak power, which is 23 dB down, is more likely to
// hold a hummed consonant than noise.
const loudest_noise = 0.005

// Powers are averaged over this many frames, to calm the flicker of noise.
const calming_frames = 4

// Noise lasts for this many frames, which is longer than most sounds of speech, and varies by no
// more than this factor, which a fade or an echo soon exceeds.
const steady_frames = 14
const steady_spread = 3.0

// The line's quietest moments may be this many times quieter than the noise, by chance.
const deepest_dip = 2.0

// A hum, or a vowel as dark as "ee", has this share of its power in these many of the lowest bands.
// Even the rumble of traffic has less.
const hum_share = 0.85
const hum_bands = 3

// A room's own hum goes on for this many frames on both sides of the line.
const hum_reach = 24

// How many frames have to reach a band's peak. If that didn't grow with the speech, a long take's
// peaks would be its rarest extremes, and its soft sounds would sink below the floor.
pub fn peak_rank(spectra: [Spectrum]) -> Size {
  totals = spectra.map(spectrum => math.sum(spectrum))
  least_loud = loud_share * peak_of(totals)
  max(peak_frames, totals.count(total => total > least_loud) / loud_frames_per_peak)
}

fn peak_of(powers: [F64]) -> F64 { ranked(copy powers, powers.size - peak_frames) }

// Returns the power of the noise in each band, or 0 where none shows. It's the highest level that
// the band holds steadily, even without the voice, and that the line itself never falls below.
pub fn steady_noise(spectra: [Spectrum]) -> Spectrum {
  require spectra.size >= peak_frames

  totals = spectra.map(spectrum => math.sum(spectrum))
  peak_total = peak_of(totals)
  is_loud = totals.map(total => total >= loud_share * peak_total)
  is_vowel = List.filled_by(spectra.size, at => {
    totals[at] >= faintest_vowel * peak_total
      and is_unwavering(spectra[max(at - 1, 0)..].first_items(calming_frames))
  })

  stays_loud = List.filled_by(spectra.size - peak_frames + 1, at => {
    totals[at..at + peak_frames].all(total => total >= line_share * peak_total)
      or not is_vowel[at..at + vowel_frames].has(false)
  })

  // The frames beside a hum or a vowel only glide into it.
  hums = List.filled_by(spectra.size, at => is_mostly_bass(spectra[at]) or is_vowel[at])
  is_humming = List.filled_by(hums.size, at => hums[max(at - 2, 0)..].first_items(5).has(true))

  var noise = [0.0; band_count]
  line_start = stays_loud.find(true) else return noise
  line_end = (stays_loud.find_last_where(loud => loud) else line_start) + peak_frames
  for band in 0..band_count {
    powers = List.filled_by(spectra.size - calming_frames + 1, at => {
      spectra[at..at + calming_frames].sum(spectrum => spectrum[band]) / F64(calming_frames)
    })

    in_line = powers[line_start..line_end - calming_frames + 1]
    ceiling = min(deepest_dip * ranked(copy in_line, in_line.size / 50), loudest_noise * peak_total)
    around = powers[max(line_start - hum_reach, 0)..min(line_end + hum_reach, powers.size)]
    hum_ceiling = min(deepest_dip * (around.min() else panic("it has the line")), ceiling)

    // Above that, a hum or a vowel is the actor's.
    is_voice = List.filled_by(spectra.size, at => {
      is_loud[at] or (is_humming[at] and spectra[at][band] > hum_ceiling)
    })

    noise[band] = highest_steady_level(powers, is_voice, ceiling)
  }

  noise
}

// A run only counts if the voice drops somewhere in it, since a held vowel is steady too.
fn highest_steady_level(powers: [F64], is_voice: [Bool], ceiling: F64) -> F64 {
  var highest = 0.0
  for at in 0..=powers.size - steady_frames {
    run = powers[at..at + steady_frames]
    level = run.min() else panic("a run isn't empty")
    if highest < level <= ceiling
        and run.all(power => power <= steady_spread * level)
        and is_voice[at + calming_frames - 1..at + steady_frames].has(false) {
      highest = level
    }
  }

  highest
}

fn is_mostly_bass(spectrum: Spectrum) -> Bool {
  math.sum(spectrum[..hum_bands]) > hum_share * math.sum(spectrum)
}

pub fn is_unwavering(frames: [Spectrum]) -> Bool {
  mean = mean_spectrum(frames)
  wavering = frames.sum(frame => math.sum_of_pairs(frame, mean, (a, b) => (a - b).abs()))
  wavering < most_wavering * math.sum(mean) * F64(frames.size)
}
