// Finds the breaths in and around a line by their level alone, however they sound. That's measured
// on the samples, since the bands miss several decibels of a dark sound, and a word may be only a
// little louder.

import math
import ./durations { edge_frames, in_frames, least_quiet_ms }
import ./pauses { Aside, Pause }
import ./ranks { ranked }
import ./sounds { Sound, runs_of }
import ./spectrum { SampleRate }

// A breath has at most this share of the line's mean power. That's 23.3 dB below it, since a breath
// of 24 dB seems louder without its edges, which have less than `faintest_share`.
const loudest_breath = 0.0047
const faintest_share = 0.0001

// No frame of a breath has the first of these shares. What runs on from a word, and has more than
// the second, belongs to the word.
pub const word_share = 0.06
pub const consonant_share = 0.007

// The line runs from the first sound that has this share of its words' mean power to the last. Its
// noise is measured that far, and this much further.
const line_share = 0.02
const room_ms = 400

// Noise seldom stands above its own power by this share, and never for this many frames.
const flicker_share = 0.4
const least_frames = 4

// A steady breath has this share of its frames within this factor of its mean power.
const steady_share = 0.8
const steady_spread = 2.5

// Soft consonants may fill a shorter gap than this.
const shortest_pause_ms = 230

// A take's pauses that have breaths, and what lies `before` and `after` the loud part of its line.
pub data Breaths { inside: List<Pause> = [], before: Margin = Margin {}, after: Margin = Margin {} }

// The quiet at one end of a take, if it has breaths, and whether a soft word seems to lie there.
pub data Margin { pauses: List<Pause> = [], has_word: Bool = false }

// The `words` are the sounds that seem to make up the line, in order, and the `powers` come from
// `frame_powers`.
pub fn Breaths.new(powers: [F64], words: [Sound], is_audible: [Bool], rate: SampleRate) -> Breaths {
  var found = Breaths {}
  spoken = words.flat_map(word => indexes(word.start, word.end))
  meter = meter_for(powers, spoken, is_audible, rate) else return found
  for (start, end) in runs_of(meter.shares.map(share => share < word_share)) {
    asides = meter.spans_in(start, end).filter_map(span => meter.breath_at(span, (start, end)))
    pauses: List<Pause> = if asides.is_empty() { [] } else { [Pause { start, end, asides }] }
    soft = spoken[spoken.partition_point(at => at < start)..spoken.partition_point(at => at < end)]
    steady = asides.filter(aside => meter.is_steady(aside)).sum(aside => aside.end - aside.start)
    margin = Margin { pauses, has_word: soft.size - steady >= meter.reach() }
    if start <= spoken[0] < end {
      found.before = margin
    } else if start <= spoken[spoken.size - 1] < end {
      found.after = margin
    } else {
      found.inside += pauses
    }
  }

  found
}

// Returns the pauses that have breaths. What's as soft as one may be the line's first or last word,
// or a syllable of it, if the `other` take has a soft word at that end.
pub fn Breaths.pauses(self, other: Breaths) -> List<Pause> {
  var pauses = copy @inside
  if not other.before.has_word { pauses += @before.pauses }
  if not other.after.has_word { pauses += @after.pauses }
  pauses
}

// Each frame's power above the take's noise, as a share of the line's mean power, and the least
// share that's a sound.
data Meter { shares: List<F64>, faintest: F64, rate: SampleRate }

// Returns none if there's no line, or if the noise is as loud as a breath.
fn meter_for(powers: [F64], spoken: [Size], is_audible: [Bool], rate: SampleRate) -> Meter? {
  (start, end) = try line_in(powers, spoken)

  // The noise is taken from the quietest frames, since a breath may not count as audible either.
  room = in_frames(room_ms, rate)
  quiet = indexes(max(start - room, 0), min(end + room, powers.size))
    .filter_map(at => if is_audible[at] { none } else { powers[at] })
  noise = if quiet.is_empty() { 0.0 } else { ranked(quiet, quiet.size / 4) }

  // The line's mean counts its pauses, but not the stray sounds in them.
  line = spoken.sum(at => powers[at] - noise) / F64(end - start)
  if noise >= loudest_breath * line { return none }

  Meter {
    shares: powers.map(power => (power - noise) / line),
    faintest: max(faintest_share, flicker_share * noise / line),
    rate,
  }
}

// Returns where the line starts and ends. Some of the `spoken` frames may be a breath, which
// would make the line seem longer, and so softer.
fn line_in(powers: [F64], spoken: [Size]) -> (Size, Size)? {
  least = line_share * spoken.sum(at => powers[at]) / F64(spoken.size)
  loud = spoken.filter(at => powers[at..].first_items(least_frames).all(power => power >= least))
  (try loud.first(), min((try loud.last()) + least_frames, powers.size))
}

fn indexes(start: Size, end: Size) -> List<Size> {
  List.filled_by(end - start, i => Size(start + i))
}

// Returns the separate sounds in the frames `start..end`. A soft word is one, across its stops.
fn Meter.spans_in(self, start: Size, end: Size) -> List<(Size, Size)> {
  var spans = List<(Size, Size)>()
  for (from, to) in runs_of(@shares[start..end].map(share => share >= @faintest)) {
    if edit spans.last() is some(last) and start + from - last.1 < @reach() {
      last.1 = start + to
    } else {
      spans.push((start + from, start + to))
    }
  }

  spans
}

fn Meter.reach(self) -> Int { in_frames(least_quiet_ms, @rate) }

// Returns the breath that a `span` of a `pause` is, leaving out what belongs to the words beside
// it.
fn Meter.breath_at(self, span: (Size, Size), pause: (Size, Size)) -> Aside? {
  var (from, to) = pause
  if span.0 - from < @reach() { from += consonant_frames(@shares[from..span.1]) }
  first = max(span.0, from)
  if to - span.1 < @reach() { to -= consonant_frames(@shares[first..to].reversed()) }
  if to - from < in_frames(shortest_pause_ms, @rate) { return none }

  rest = @shares[first..min(span.1, to)]
  start = first + (try rest.find_where(share => share >= @faintest))
  end = first + (try rest.find_last_where(share => share >= @faintest)) + 1

  // What stays this near a word may be a softer consonant.
  if end <= from + @reach() or start >= to - @reach() { return none }

  level = math.sum(@shares[start..end]) / F64(end - start)
  if end - start < least_frames or level < @faintest or level > loudest_breath { return none }
  Aside { start: max(start - edge_frames, from + 1), end: min(end + edge_frames, to - 1) }
}

// Whether a breath holds one level, as no word does.
fn Meter.is_steady(self, breath: Aside) -> Bool {
  inner = @shares[breath.start + 1..breath.end - 1]
  level = math.sum(inner) / F64(inner.size)
  near = inner.count(share => level / steady_spread <= share <= steady_spread * level)
  F64(near) >= steady_share * F64(inner.size)
}

// How many of these frames belong to the word that they run on from.
pub fn consonant_frames(shares: [F64]) -> Size {
  var count = 0, most = 0.0, total = 0.0
  for at, share in shares {
    total += share - consonant_share
    if total > most { (count, most) = (at + 1, total) }
  }

  count
}
