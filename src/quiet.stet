// Finds the quiet between the retake's words, by the retake alone. Matching hides whatever the
// original's noise would, and a soft consonant too, but a pause span mustn't take in either. So
// here every sound is speech, however faint, unless it's a breath.

import math
import ./breaths { consonant_frames, word_share }
import ./features { speech_range }
import ./ignored { Measured }
import ./loudness { Stretch, loudest_breath, stretches_of }
import ./sounds { in_frames, least_quiet_ms }
import ./spectrum { SampleRate, Spectrum, band_count, hop_size }

// A sound has this share of the line's mean power, which is 70 dB down, in some group of bands. It
// also has this many times the noise there. One band's noise flickers too much to tell.
const faintest_share = 0.000_000_1
const noise_margin = 3.0
const group_size = 4

// The noise in a gap is in the frames that have no more than this many times its quietest.
const noise_spread = 2.0

// A sound has stopped if it falls this fast, and by this factor in all. What's left is the mouth
// dying away, which would fill most of a brief pause.
const stop_db_per_ms = 0.45
const stop_fall = 300.0

// A breath's level doesn't count its edges, which have less than this share.
const edge_share = 0.0001

// A frame's power in each group of bands, as a share of the line's mean power.
type Groups = [F64; band_count / group_size]

// One frame. Its `share` of the line's mean power is measured on the samples.
data Moment { share: F64, groups: Groups, is_sound: Bool = true, is_word: Bool = false }

// Returns the stretches of the retake's frames that hold no speech.
pub fn quiet_in(retake: Measured, rate: SampleRate) -> List<Stretch> {
  Measured { spectra, shares, line } = retake
  range = speech_range(spectra) else return []
  line_power = spectra[line.start..line.end].sum(spectrum => math.sum(spectrum)) / F64(line.size())
  var moments = List.filled_by(spectra.size, at => Moment {
    share: shares[at],
    groups: grouped(spectra[at], line_power),
    is_word: shares[at] >= word_share,
  })

  room = grouped(range.noise_spectrum(), line_power)
  for gap in stretches_of(moments.map(moment => not moment.is_word)) {
    mark_noise(edit moments[gap.start..gap.end], room)
  }

  mark_stops(edit moments, rate)
  soft = stretches_of(moments.map(moment => moment.is_sound and not moment.is_word))
    .filter_map(sound => soft_part(edit moments, sound))

  var is_quiet = moments.map(moment => not moment.is_sound)
  for sound in soft {
    if breath_in(moments, sound, rate) is some(breath) {
      is_quiet[breath.start..breath.end].fill(true)
    }
  }

  stretches_of(is_quiet)
}

fn grouped(spectrum: Spectrum, line_power: F64) -> Groups {
  var groups: Groups = [0.0; band_count / group_size]
  for band, power in spectrum { groups[band / group_size] += power / line_power }
  groups
}

fn Moment.power(self) -> F64 { math.sum(@groups) }

// Marks the frames of a gap between loud ones that hold only noise.
fn mark_noise(edit gap: [Moment], room: Groups) {
  noise = noise_in(gap, room)
  for edit moment in gap {
    moment.is_sound = any group in 0..noise.size {
      moment.groups[group] > noise_margin * noise[group] + faintest_share
    }
  }
}

// A gap shows its own noise best, unless it's too brief or a breath fills it.
fn noise_in(gap: [Moment], room: Groups) -> Groups {
  recorded = gap.filter(moment => moment.power() > 0.0)
  lowest = recorded.map(moment => moment.power()).min() else return room
  if lowest > noise_spread * math.sum(room) { return room }

  mean_of(recorded.filter(moment => moment.power() <= noise_spread * lowest))
}

fn mean_of(moments: [Moment]) -> Groups {
  var mean: Groups = [0.0; band_count / group_size]
  for moment in moments {
    for group, power in moment.groups { mean[group] += power / F64(moments.size) }
  }

  mean
}

// Marks the frames in which a sound that has stopped only dies away.
fn mark_stops(edit moments: [Moment], rate: SampleRate) {
  fall = F64(10).pow(stop_db_per_ms * 100.0 * F64(hop_size(rate)) / F64(rate))
  is_falling = List.filled_by(moments.size, at => {
    at > 0 and fall * moments[at].power() < moments[at - 1].power()
  })

  for tail in stretches_of(is_falling) {
    if moments[tail.start - 1].power() < stop_fall * moments[tail.end - 1].power() { continue }

    for edit moment in moments[tail.start..tail.end] { moment.is_sound = moment.is_word }
  }
}

// Marks what's loud enough to be a word in a sound, and returns the rest, if there is any.
fn soft_part(edit moments: [Moment], sound: Stretch) -> Stretch? {
  shares = moments[sound.start..sound.end].map(moment => moment.share)
  first = if moments.get(sound.start - 1)?.is_word == true { consonant_frames(shares) } else { 0 }
  past = shares.size
    - if moments.get(sound.end)?.is_word == true {
      consonant_frames(shares[first..].reversed())
    } else {
      0
    }

  body = shares[first..past].filter(share => share >= edge_share)
  is_soft = first < past and math.sum(body) <= loudest_breath * F64(body.size)
  for at, edit moment in moments[sound.start..sound.end] {
    moment.is_word = not (is_soft and first <= at < past)
  }

  if is_soft {
    Stretch { start: sound.start + first, end: sound.start + past }
  } else {
    none
  }
}

// Returns the part of a soft sound that's a breath. What's near a word may be its consonant.
fn breath_in(moments: [Moment], sound: Stretch, rate: SampleRate) -> Stretch? {
  reach = in_frames(least_quiet_ms, rate)
  is_near = moments[..sound.start].last_items(reach).any(moment => moment.is_word)
    or moments[sound.end..].first_items(reach).any(moment => moment.is_word)
  if is_near { none } else { sound }
}
