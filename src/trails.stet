// Finds the sounds that a voice holds while it fades, as when a word trails off, and puts them back
// at full voice. The end of one is otherwise more like silence than like the other take's word.

import math
import ./durations { in_frames }
import ./sounds { Calm }
import ./spectrum { SampleRate, Spectrum, mean_spectrum }
import ./stretches { Stretch, stretches_of }

// A sound is held at a frame if the two beside it are at most this many decibels apart, and at
// least this much alike.
const most_step_db = 3.0
const least_likeness = 0.9

// It has begun to fade once it's this many decibels below its loudest. A mouth takes time to settle
// on a sound, so it may have been fading for this long by then.
const held_db = 1.5
const unseen_ms = 80

// The spectrum of a sound, or of the room after it, is the mean of this many frames.
const measured_frames = 4

// A fade lasts this long, and falls this far.
const least_fade_ms = 150
const least_fall_db = 3.0

// It's followed until it has fallen this far, or noise has made it only this much like its start.
const most_fall_db = 24.0
const drifted_likeness = 0.7

// A word falls by up to 20 dB in 300 ms. An echo or a knock falls nearly twice as fast.
const most_db_per_second = 85.0

// A fade stays this near to an even one, in decibels or as a share of its fall. Where one sound
// gives way to a softer one, the level falls in a step.
const uneven_db = 1.0
const uneven_share = 0.2

// Within this time of a fade's end, its word and any last consonant have died away to this share.
const longest_stop_ms = 220
const stopped_share = 0.001

// The room's noise seldom has this many times its mean power.
const noise_margin = 3.0

// The frames `start..end`, in which a sound fades from its `full` spectrum.
pub data Trail { start: Size, end: Size, full: Spectrum }

// Returns a take's trails, in order. One that starts as softly as a breath is left to be one.
pub fn trails_in(calm: Calm, rate: SampleRate) -> List<Trail> {
  spectra = calm.spectra[..]
  is_held = List.filled_by(spectra.size, at => {
    (some(before), some(after)) = (spectra.get(at - 1), spectra.get(at + 1)) else return false
    (db_of(before) - db_of(after)).abs() <= most_step_db
      and likeness(before, after) >= least_likeness
  })

  trails = stretches_of(is_held).filter_map(held => trail_in(spectra, held, rate))
  if trails.is_empty() { return trails }

  is_voice = calm.outweighs_breath()
  trails.filter(trail => is_voice[trail.start])
}

// Returns the part that fades, if any does, of a sound that's `held`.
fn trail_in(spectra: [Spectrum], held: Stretch, rate: SampleRate) -> Trail? {
  levels = spectra[held.start..held.end].map(spectrum => db_of(spectrum))
  top = try levels.max()
  start = held.start + (try levels.find_last_where(db => db >= top - held_db))
  head = spectra[held.start..=start].last_items(measured_frames)
  var full = mean_spectrum(head)
  lost = spectra[start..held.end].find_where(spectrum => {
    db_of(spectrum) < top - most_fall_db or likeness(spectrum, full) < drifted_likeness
  })

  fade = levels[start - held.start..].first_items(lost else levels.size)
  if fade.size < in_frames(least_fade_ms, rate) { return none }

  fall = fade[0] - fade[fade.size - 1]
  slope = fall / F64(fade.size - 1)
  if fall < least_fall_db or slope * F64(in_frames(1000, rate)) > most_db_per_second { return none }

  for i, db in fade {
    if (fade[0] - slope * F64(i) - db).abs() > max(uneven_db, uneven_share * fall) { return none }
  }

  gain = F64(10).pow(slope * F64(in_frames(unseen_ms, rate)) / 10.0)
  for edit power in full { power *= gain }
  Trail { start: start + 1 - head.size, end: start + fade.size, full }
}

// Holds a trail at full voice, and brings up the end of its word by as much.
pub fn hold(edit spectra: [Spectrum], trail: Trail, rate: SampleRate) {
  reach = min(trail.end + in_frames(longest_stop_ms, rate), spectra.size)
  lift_stop(edit spectra[trail.end - 1..reach], math.sum(trail.full))
  for edit spectrum in spectra[trail.start..trail.end] {
    for band, edit power in spectrum { power = max(power, trail.full[band]) }
  }
}

// The first of these frames is a trail's last, and would have the `full` power.
fn lift_stop(edit spectra: [Spectrum], full: F64) {
  room = mean_spectrum(spectra.sorted_by(frame => math.sum(frame)).first_items(measured_frames))
  sounds = spectra.map(spectrum => {
    var sound = spectrum
    for band, edit power in sound { power = max(power - noise_margin * room[band], 0.0) }
    sound
  })

  // If no quiet comes, a breath may have followed, so only the frames that fall away are lifted.
  (powers, noise) = (sounds.map(sound => math.sum(sound)), math.sum(room))
  quiet = max(stopped_share * powers[0], noise)
  has_stopped = powers.last_items(measured_frames).all(power => power <= quiet)
  for at in 1..powers.size {
    if not has_stopped and powers[at] >= powers[at - 1] { break }
    if powers[at] <= noise { continue }

    gain = full / max(powers[0], powers[at])
    for band, edit power in spectra[at] { power = max(power, gain * sounds[at][band]) }
  }
}

// This goes by a frame's strongest bands, which stay clear of the noise for the longest.
fn db_of(spectrum: Spectrum) -> F64 { 5.0 * math.dot(spectrum, spectrum).log10() }

// It's 1 for two frames that differ only in level, and 0 if they have no band in common.
fn likeness(a: Spectrum, b: Spectrum) -> F64 {
  math.dot(a, b) / (math.dot(a, a).sqrt() * math.dot(b, b).sqrt())
}
