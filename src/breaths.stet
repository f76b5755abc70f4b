// Finds the breaths in and around a line by their level alone, however they sound. That's measured
// on the samples, since the bands miss several decibels of a dark sound, and a word may be only a
// little louder.

import math
import ./asides { Aside, Gap }
import ./durations { edge_frames, in_frames, least_quiet_ms }
import ./line { consonant_frames, loudest_erased_breath, spoken_line_power, sure_word_share }
import ./ranks { ranked }
import ./sounds { Sound }
import ./spectrum { SampleRate }
import ./stretches { Stretch, stretches_of }

// A breath is measured without its edges, which have less than this share of the line's mean power.
const faintest_share = 0.0001

// The line runs from the first sound that has this share of its words' mean power to the last. Its
// noise is measured that far, and this much further.
const line_end_share = 0.02
const room_ms = 400

// Noise seldom stands above its own power by this share, and never for this many frames.
const flicker_share = 0.4
const least_frames = 4

// A steady breath has this share of its frames within this factor of its mean power.
const steady_share = 0.8
const steady_spread = 2.5

// Soft consonants may fill a shorter gap than this.
const shortest_gap_ms = 230

// A take's gaps that have breaths, and what lies `before` and `after` the loud part of its line.
pub data Breaths { inside: List<Gap> = [], before: Margin = Margin {}, after: Margin = Margin {} }

// The quiet at one end of a take, if it has breaths, and whether a soft word seems to lie there.
pub data Margin { gaps: List<Gap> = [], has_word: Bool = false }

// The `words` are the sounds that seem to make up the line, in order, and the `powers` come from
// `frame_powers`.
pub fn Breaths.new(powers: [F64], words: [Sound], is_audible: [Bool], rate: SampleRate) -> Breaths {
  var found = Breaths {}
  spoken = words.flat_map(word => word.frames().indexes())
  meter = meter_for(powers, spoken, is_audible, rate) else return found
  for gap in stretches_of(meter.shares.map(share => share < sure_word_share)) {
    asides = meter.spans_in(gap).filter_map(span => meter.breath_at(span, gap))
    gaps: List<Gap> = if asides.is_empty() { [] } else { [Gap { frames: gap, asides }] }
    soft = spoken.partition_point(at => at < gap.end) - spoken.partition_point(at => at < gap.start)
    steady = asides.filter(aside => meter.is_steady(aside.frames)).sum(aside => aside.frames.size())
    margin = Margin { gaps, has_word: soft - steady >= meter.reach() }
    if gap.has(spoken[0]) {
      found.before = margin
    } else if gap.has(spoken[spoken.size - 1]) {
      found.after = margin
    } else {
      found.inside += gaps
    }
  }

  found
}

// Returns the gaps that have breaths. What's as soft as one may be the line's first or last word,
// or a syllable of it, if the `other` take has a soft word at that end.
pub fn Breaths.gaps(self, other: Breaths) -> List<Gap> {
  var gaps = copy @inside
  if not other.before.has_word { gaps += @before.gaps }
  if not other.after.has_word { gaps += @after.gaps }
  gaps
}

// Each frame's power above the take's noise, as a share of the line's mean power, and the least
// share that's a sound.
data Meter { shares: List<F64>, faintest: F64, rate: SampleRate }

// Returns none if there's no line, or if the noise is as loud as a breath.
fn meter_for(powers: [F64], spoken: [Size], is_audible: [Bool], rate: SampleRate) -> Meter? {
  line = try line_in(powers, spoken)

  // The noise is taken from the quietest frames, since a breath may not count as audible either.
  room = in_frames(room_ms, rate)
  around = Stretch { start: max(line.start - room, 0), end: min(line.end + room, powers.size) }
  quiet = around.indexes().filter_map(at => if is_audible[at] { none } else { powers[at] })
  noise = if quiet.is_empty() { 0.0 } else { ranked(quiet, quiet.size / 4) }

  mean = spoken_line_power(powers, line, spoken, noise)
  if noise >= loudest_erased_breath * mean { return none }

  Meter {
    shares: powers.map(power => (power - noise) / mean),
    faintest: max(faintest_share, flicker_share * noise / mean),
    rate,
  }
}

// Returns where the line starts and ends. Some of the `spoken` frames may be a breath, which
// would make the line seem longer, and so softer.
fn line_in(powers: [F64], spoken: [Size]) -> Stretch? {
  least = line_end_share * spoken.sum(at => powers[at]) / F64(spoken.size)
  loud = spoken.filter(at => powers[at..].first_items(least_frames).all(power => power >= least))
  Stretch { start: try loud.first(), end: min((try loud.last()) + least_frames, powers.size) }
}

// Returns the separate sounds in a gap. A soft word is one, across its stops.
fn Meter.spans_in(self, gap: Stretch) -> List<Stretch> {
  is_sound = @shares[gap.start..gap.end].map(share => share >= @faintest)
  var spans = List<Stretch>()
  for sound in stretches_of(is_sound, offset: gap.start) {
    if edit spans.last() is some(last) and sound.start - last.end < @reach() {
      last.end = sound.end
    } else {
      spans.push(sound)
    }
  }

  spans
}

fn Meter.reach(self) -> Int { in_frames(least_quiet_ms, @rate) }

// Returns the breath that a `span` of a `gap` is, leaving out what belongs to the words beside
// it.
fn Meter.breath_at(self, span: Stretch, gap: Stretch) -> Aside? {
  var from = gap.start, to = gap.end
  if span.start - from < @reach() { from += consonant_frames(@shares[from..span.end]) }
  first = max(span.start, from)
  if to - span.end < @reach() { to -= consonant_frames(@shares[first..to].reversed()) }
  if to - from < in_frames(shortest_gap_ms, @rate) { return none }

  rest = @shares[first..min(span.end, to)]
  start = first + (try rest.find_where(share => share >= @faintest))
  end = first + (try rest.find_last_where(share => share >= @faintest)) + 1

  // What stays this near a word may be a softer consonant.
  if end <= from + @reach() or start >= to - @reach() { return none }

  level = math.sum(@shares[start..end]) / F64(end - start)
  if end - start < least_frames or level < @faintest or level > loudest_erased_breath {
    return none
  }

  frames = Stretch {
    start: max(start - edge_frames, from + 1),
    end: min(end + edge_frames, to - 1),
  }

  Aside { frames }
}

// Whether a breath holds one level, as no word does.
fn Meter.is_steady(self, breath: Stretch) -> Bool {
  inner = @shares[breath.start + 1..breath.end - 1]
  level = math.sum(inner) / F64(inner.size)
  near = inner.count(share => level / steady_spread <= share <= steady_spread * level)
  F64(near) >= steady_share * F64(inner.size)
}
