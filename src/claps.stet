// Finds the short sounds that are far louder than a take's line, such as a clapperboard. This goes
// by raw power, since every later step measures a take against its peaks, which a clap would set.

import math
import ./durations { edge_frames, in_frames, least_quiet_ms, longest_short_ms }
import ./powers { background_of, echo_share, peaks_in }
import ./spectrum { SampleRate, Spectrum, erase }
import ./timbre { is_dull }

// A clap has this many times the power of the line's loudest moment. A dull one needs more, since
// one vowel may be much stronger than another.
const bright_margin = 2.0
const dull_margin = 20.0

// A short sound stands alone if the take falls to this share of its power on both sides.
const quiet_share = 0.01

// A swell has this many times the power that a tenth of the frames stay under, which is 20 dB.
const least_contrast = 100.0

// A dull swell is a shouted word if a consonant leads into it. That has this share of the line's
// loudest moment, and this many times the power that a tenth of the frames stay under.
const lead_share = 0.003
const lead_contrast = 30.0

// The echo of an earlier clap has fallen by this factor within this time.
const echo_fall = 3.0
const echo_ms = 70

// The frames `start..end`, the power of the loudest, and that of any sound that `lead`s into it.
pub data Swell { start: Size, end: Size, power: F64, lead: F64, is_short: Bool, is_dull: Bool }

// Returns a take's claps, in order. One that `is_dull` may yet be a word, if the rest is soft.
pub fn claps_in(spectra: [Spectrum], rate: SampleRate) -> List<Swell> {
  swells = swells_in(spectra, rate)
  dull = swells.filter(swell => swell.is_dull)

  // If the line has only short words, any but the softest could be a clap.
  level = dull.filter(swell => not swell.is_short).map(swell => swell.power).max()
    else dull.map(swell => swell.power).min()
    else return []
  swells.filter(swell => {
    if swell.is_dull and swell.lead > lead_share * level { return false }

    margin = if swell.is_dull { dull_margin } else { bright_margin }
    swell.is_short and swell.power > margin * level
  })
}

// Replaces the claps with digital silence.
pub fn mute(edit spectra: [Spectrum], claps: [Swell]) {
  for clap in claps { erase(edit spectra[clap.start..clap.end]) }
}

// Returns a swell for each of those peaks.
fn swells_in(spectra: [Spectrum], rate: SampleRate) -> List<Swell> {
  powers = spectra.map(spectrum => math.sum(spectrum))
  (longest, reach) = (in_frames(longest_short_ms, rate), in_frames(least_quiet_ms, rate))

  var swells = List<Swell>()
  background = background_of(powers)
  for at in peaks_in(powers, least_contrast * background, rate) {
    power = powers[at]
    (before, after) = (powers[..at].last_items(reach), powers[at + 1..].first_items(reach))
    held = echo_share * power
    from = at - before.size + (before.find_where(other => other >= held) else before.size)
    to = at + 2 + (after.find_last_where(other => other >= held) else -1)
    is_short = to - from <= longest
      and is_quiet(powers[..from].last_items(reach), power)
      and is_quiet(powers[to..].first_items(reach), power)

    // Its edges and its echo belong to it, for as long as they fall away.
    var start = from, end = to
    while start > max(from - reach, 0) and powers[start - 1] < powers[start] { start -= 1 }
    while end < min(to + reach, powers.size) and powers[end] < powers[end - 1] { end += 1 }

    lead = lead_of(powers[..max(from - edge_frames, 0)], background, rate)
    swells.push(Swell { start, end, power, lead, is_short, is_dull: is_dull(spectra[from..to]) })
  }

  swells
}

// The power of the sound that these frames end with, or 0 if that's only noise or an echo.
fn lead_of(before: [F64], background: F64, rate: SampleRate) -> F64 {
  lead = before.last_items(edge_frames).max() else return 0.0
  is_echo = before.last_items(in_frames(echo_ms, rate)).any(power => power > echo_fall * lead)
  if is_echo or lead <= lead_contrast * background { 0.0 } else { lead }
}

// Whether the frames beside a sound of this `power` hold no more than its edge or its echo.
fn is_quiet(beside: [F64], power: F64) -> Bool {
  beside.all(other => other < echo_share * power)
    and 2 * beside.count(other => other > quiet_share * power) <= beside.size + 1
}
