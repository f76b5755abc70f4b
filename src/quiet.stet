// Finds the quiet between the retake's words, by the retake alone. Matching hides whatever the
// original's noise would, and a soft consonant too, but a pause span mustn't take in either. So
// here every sound is speech, however faint, unless it's a breath.

import math
import ./consonants { Groups, consonant_in, grouped }
import ./durations { edge_frames, in_frames, least_quiet_ms }
import ./features { speech_range }
import ./ignored { BareRetake }
import ./line { banded_line_power, consonant_frames, loudest_breath_in_span, sure_word_share }
import ./room { RoomTone }
import ./spectrum { SampleRate, hop_size }
import ./stretches { Stretch, stretches_of }

// Noise that has this share of the line's mean power, which is 24 dB down, could hide a soft word.
const loudest_noise = 0.004

// Noise that has this share of a word's level could hide its consonant, which may last this long.
const faintest_consonant = 0.0002
const longest_consonant_ms = 130

// A sound has stopped if it falls this fast, and by this factor in all or into the noise. What's
// left is the mouth dying away, which would fill most of a brief pause.
const stop_db_per_ms = 0.45
const stop_fall = 300.0

// A breath's level doesn't count its edges, or an echo, which have less than this share of its
// peak.
const edge_share = 0.02

// A word's level is its loudest frame within this time. A sound beside it that has this share of
// that is a weak syllable, even if it's as soft as a breath.
const word_ms = 400
const syllable_share = 0.02

// A sound beside a word is its consonant, unless it goes on for this many frames beyond the reach
// of one.
const least_breath_frames = 3

// One frame. Its `share` of the line's mean power is measured on the samples, and its `excess`
// over the noise on the bands.
data Moment {
  share: F64,
  groups: Groups,
  excess: F64,
  is_sound: Bool = true,
  is_word: Bool = false,
  noise: F64 = 0.0,
}

// Returns the stretches of the retake's frames that hold no speech. `is_landmark` says which frames
// matching has lined up.
pub fn quiet_in(retake: BareRetake, is_landmark: [Bool], rate: SampleRate) -> List<Stretch> {
  BareRetake { spectra, shares, line } = retake
  range = speech_range(spectra) else return []
  line_power = banded_line_power(spectra, line)
  var moments = List.filled_by(spectra.size, at => Moment {
    share: shares[at],
    groups: grouped(spectra[at], line_power),
    excess: math.sum(spectra[at]) / line_power,
    is_word: shares[at] >= sure_word_share,
  })

  room = grouped(range.noise_spectrum(), line_power)
  for gap in stretches_of(moments.map(moment => not moment.is_word)) {
    mark_noise(edit moments[gap.start..gap.end], room)
  }

  mark_stops(edit moments, rate)
  soft = stretches_of(moments.map(moment => moment.is_sound and not moment.is_word))
    .filter_map(sound => soft_part(edit moments, sound))

  for sound in soft {
    if is_lined_up(moments, sound, is_landmark, rate) { mark_word(edit moments, sound) }
  }

  for sound in soft + soft.reversed() { mark_weak_syllable(edit moments, sound, rate) }

  var is_quiet = moments.map(moment => not moment.is_sound)
  for sound in soft {
    if not moments[sound.start].is_word and breath_in(moments, sound, rate) is some(breath) {
      is_quiet[breath.start..breath.end].fill(true)
    }
  }

  stretches_of(
    List.filled_by(moments.size, at => is_quiet[at] and not is_in_doubt(moments, at, rate))
  )
}

// Marks the frames of a gap between loud ones that hold only noise.
fn mark_noise(edit gap: [Moment], usual: Groups) {
  room = RoomTone(gap.map(moment => moment.groups), usual)
  excess = gap.map(moment => room.excess_of(moment.groups))
  for at, edit moment in gap {
    // Frames overlap, so a sound is in more than one.
    is_lone = excess.get(at - 1) == 0.0 and excess.get(at + 1) == 0.0
    (moment.noise, moment.excess) = (room.power(), excess[at])
    moment.is_sound = excess[at] > 0.0 and not is_lone
  }
}

// Marks the frames in which a sound that has stopped only dies away.
fn mark_stops(edit moments: [Moment], rate: SampleRate) {
  fall = F64(10).pow(stop_db_per_ms * 100.0 * F64(hop_size(rate)) / F64(rate))
  is_falling = List.filled_by(moments.size, at => {
    at > 0 and fall * moments[at].excess < moments[at - 1].excess
  })

  for tail in stretches_of(is_falling) {
    (top, bottom) = (moments[tail.start - 1], moments[tail.end - 1])
    if bottom.is_sound and top.excess < stop_fall * bottom.excess { continue }

    for edit moment in moments[tail.start..tail.end] { moment.is_sound = moment.is_word }
  }
}

// Marks what's loud enough to be a word in a sound, and returns the rest, if there is any.
fn soft_part(edit moments: [Moment], sound: Stretch) -> Stretch? {
  shares = moments[sound.start..sound.end].map(moment => moment.share)
  first = if moments.get(sound.start - 1)?.is_word == true { consonant_frames(shares) } else { 0 }
  past = shares.size
    - if moments.get(sound.end)?.is_word == true {
      consonant_frames(shares[first..].reversed())
    } else {
      0
    }

  is_soft = first < past
    and level_of(moments[sound.start + first..sound.start + past]) <= loudest_breath_in_span
  for at, edit moment in moments[sound.start..sound.end] {
    moment.is_word = not (is_soft and first <= at < past)
  }

  if is_soft {
    Stretch { start: sound.start + first, end: sound.start + past }
  } else {
    none
  }
}

// A sound's mean share, without its edges.
fn level_of(sound: [Moment]) -> F64 {
  shares = sound.map(moment => moment.share)
  least = edge_share * (shares.max() else panic("a sound isn't empty"))
  body = shares.filter(share => share >= least)
  math.sum(body) / F64(body.size)
}

// Whether the retake's own noise could hide speech in a frame.
fn is_in_doubt(moments: [Moment], at: Size, rate: SampleRate) -> Bool {
  noise = moments[at].noise
  (before, after) = neighbors_of(moments, Stretch { start: at, end: at + 1 }, rate)
  noise > loudest_noise or [before, after].any(near => {
    near is some(word)
      and word.apart < in_frames(longest_consonant_ms, rate)
      and noise > faintest_consonant * min(word.peak, 1.0)
  })
}

// A word that's `apart` frames from a sound, and its greatest share.
data Neighbor { apart: Size, peak: F64 }

// Returns the words before and after a sound, if they're near enough for it to be part of them.
fn neighbors_of(moments: [Moment], sound: Stretch, rate: SampleRate) -> (Neighbor?, Neighbor?) {
  around = in_frames(least_quiet_ms + word_ms, rate)
  (
    neighbor_in(moments[..sound.start].last_items(around).reversed(), rate),
    neighbor_in(moments[sound.end..].first_items(around), rate),
  )
}

// The frames are listed away from the sound.
fn neighbor_in(beside: [Moment], rate: SampleRate) -> Neighbor? {
  apart =
    try beside.first_items(in_frames(least_quiet_ms, rate)).find_where(moment => moment.is_word)
  word = beside[apart..].first_items(in_frames(word_ms, rate))
  Neighbor { apart, peak: try word.map(moment => moment.share).max() }
}

fn mark_weak_syllable(edit moments: [Moment], sound: Stretch, rate: SampleRate) {
  level = level_of(moments[sound.start..sound.end])
  (before, after) = neighbors_of(moments, sound, rate)
  if [before, after].any(near => near is some(word) and level >= syllable_share * word.peak) {
    mark_word(edit moments, sound)
  }
}

fn mark_word(edit moments: [Moment], sound: Stretch) {
  for edit moment in moments[sound.start..sound.end] { moment.is_word = true }
}

// Whether a sound has a landmark of its own, as it does if the original says a word there.
fn is_lined_up(moments: [Moment], sound: Stretch, is_landmark: [Bool], rate: SampleRate) -> Bool {
  any at in max(sound.start - edge_frames, 0)..min(sound.end + edge_frames, moments.size) {
    is_landmark[at] and neighbors_of(moments, Stretch { start: at, end: at }, rate) is (none, none)
  }
}

// Returns the part of a soft sound that's a breath, and no consonant of the words beside it.
fn breath_in(moments: [Moment], sound: Stretch, rate: SampleRate) -> Stretch? {
  (before, after) = neighbors_of(moments, sound, rate)
  frames = moments[sound.start..sound.end].map(moment => moment.groups)
  start = sound.start + try frames_of_word(before, frames, rate)
  end = sound.end - try frames_of_word(after, frames.reversed(), rate)
  if start < end { Stretch { start, end } } else { none }
}

// How many frames of a sound belong to a word, or none if they all do. They're listed away from it.
fn frames_of_word(neighbor: Neighbor?, frames: [Groups], rate: SampleRate) -> Size? {
  word = neighbor else return 0
  reach = in_frames(least_quiet_ms, rate)
  near = reach - word.apart
  if frames.size < max(near + least_breath_frames, reach) { return none }

  consonant_in(frames, near, touches: word.apart == 0)
}
