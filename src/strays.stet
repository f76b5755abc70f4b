// Erases the sounds around a line that are no part of it, such as cue beeps, footsteps and breaths.

import ./asides { Aside, Gap }
import ./breaths { Breaths }
import ./durations { edge_frames, in_frames, least_quiet_ms, longest_short_ms, shortest_word_ms }
import ./features { Range, frames }
import ./sounds { Calm, Envelope, Sound, sounds_in }
import ./spectrum { SampleRate, Spectrum, erase }
import ./stretches { Stretch, stretches_of }
import ./takes { Both, both }
import ./timbre { Timbre, is_dull, mismatch }
import ./twins { Candidate, twins }

// Even with its echo, a short sound is shorter than a full word.
const full_word_ms = 300

// The ends of two lines are compared over this many frames, which is about four syllables.
const compared_frames = 80

// This many sounds at each end of a line are enough to fill those frames.
const compared_sounds = 16

// This many of the short sounds that come next may be part of the other take's line.
const search_reach = 4

// A short sound that lasts longer than this is often a syllable whose consonants the noise hides.
// So it may make the lines match this many times worse, and still be kept.
const syllable_ms = 130
const syllable_leeway = 1.2

// A take's `line` runs from the start of its first long sound to the end of its last.
// `candidates` has the sounds near its ends and beyond them that could be words, and `is_audible`
// says which frames stand above the take's noise.
pub type Outline {
  line: Stretch,
  long: List<Sound>,
  candidates: List<Candidate>,
  is_audible: List<Bool>,
  envelope: Envelope,
  pub readonly range: Range,
}

pub fn Outline.new(
  spectra: [Spectrum],
  calm: Calm,
  on_quiet_set: Bool,
  rate: SampleRate,
) -> Outline {
  range = calm.range
  envelope = Envelope(spectra, calm, on_quiet_set)
  is_audible = frames(spectra, range, range, on_quiet_set)
    .map(frame => not frame.is_silent() or frame.presence > 0.0)
  sounds = sounds_in(envelope, is_audible, rate)
    .filter(sound => is_long(sound, spectra, range) or could_be_word(sound, spectra, range))
  from = sounds.find_where(sound => is_long(sound, spectra, range)) else sounds.size
  to = (sounds.find_last_where(sound => is_long(sound, spectra, range)) else from - 1) + 1

  line = sounds[from..to]
  compared = sounds[..from] + both_ends(line, compared_sounds) + sounds[to..]
  Outline {
    line: Stretch { start: line.first()?.start else 0, end: line.last()?.end else 0 },
    long: line.filter(sound => is_long(sound, spectra, range)),
    candidates: compared.map(sound => candidate(sound, spectra, range)),
    is_audible,
    envelope,
    range,
  }
}

fn candidate(sound: Sound, spectra: [Spectrum], range: Range) -> Candidate {
  Candidate {
    sound,
    is_long: is_long(sound, spectra, range),
    timbres: both_ends(sound.full, compared_frames).map(at => Timbre(spectra[at..at + 1], range)),
  }
}

// The first `count` items and the last, or all of them if there are no others.
fn both_ends<T: Copy>(items: [T], count: Size) -> List<T> {
  head = items.first_items(count)
  head + items[head.size..].last_items(count)
}

// A room rings on at a beep's pitch, so a beep may seem longer than other short sounds.
fn is_long(sound: Sound, spectra: [Spectrum], range: Range) -> Bool {
  sound.ms >= full_word_ms
    or ((sound.held_ms > longest_short_ms or sound.outlasts_stray)
      and not is_beep(sound, spectra, range))
}

fn is_beep(sound: Sound, spectra: [Spectrum], range: Range) -> Bool {
  Timbre(spectra[sound.start..sound.end], range).is_tone()
}

fn could_be_word(sound: Sound, spectra: [Spectrum], range: Range) -> Bool {
  sound.held_ms >= shortest_word_ms and not is_beep(sound, spectra, range)
}

// A take's short sounds that the other take has too. A `likely` one lies outside the line and has
// its twin inside the other's, as a stray sound may if that line's last syllable stands apart. The
// rest lie outside the line, and have no twin. The `doubtful` ones sound like the edge of the
// other's line, as a stray sound may if that line has an extra word. The others only lie `between`
// words.
pub data ShortWords {
  certain: List<Sound> = [],
  likely: List<Sound> = [],
  doubtful: List<Sound> = [],
  between: List<Sound> = [],
}

// The words that bound the line's gaps.
pub fn ShortWords.spoken(self) -> List<Sound> { @certain + @likely + @doubtful }

pub fn ShortWords.are_certain(self) -> Bool {
  @likely.is_empty() and @doubtful.is_empty() and @between.is_empty()
}

// How long those last that are neither certain nor likely.
pub fn ShortWords.unlikely_ms(self) -> Int { (@doubtful + @between).sum(sound => sound.ms) }

pub fn short_words(outlines: Both<Outline>) -> Both<ShortWords> {
  pairs = twins(outlines.retake.candidates, outlines.original.candidates)
  spoken = both(which => {
    twin_of = Map.of(pairs, pair => (pair.of(which), pair.of(which.other())))
    Spoken(outlines.of(which), outlines.of(which.other()), twin_of)
  })

  both(which => spoken.of(which).short_words(spoken.of(which.other())))
}

fn Outline.has_in_line(self, index: Size) -> Bool { @line.has(@candidates[index].sound.start) }

// A take's sounds from the first that's long or has a twin to the last, and what's on each side.
data Spoken { inside: ShortWords, before: Side, after: Side }

// One end of those sounds, and the short ones beyond it, the nearest first. Frames are listed
// toward the line's middle, so those at its end run backward.
data Side { line: List<Timbre>, candidates: List<Candidate> }

// `twin_of` goes from the indexes of the outline's candidates to those of the other's.
fn Spoken.new(outline: Outline, other: Outline, twin_of: Map<Size, Size>) -> Spoken {
  all = outline.candidates
  is_word = List.filled_by(all.size, i => all[i].is_long or twin_of.has(i))

  // If none is known to be a word, they all count as coming before the line.
  from = is_word.find(true) else all.size
  to = (is_word.find_last_where(known => known) else from - 1) + 1

  var inside = ShortWords {}
  for i in from..to {
    if all[i].is_long { continue }

    sound = all[i].sound
    match twin_of.get(i) {
      some(twin) if other.has_in_line(twin) and not outline.has_in_line(i) =>
        inside.likely.push(sound)
      some(_) => inside.certain.push(sound)
      none => if not outline.has_in_line(i) { inside.between.push(sound) }
    }
  }

  line = all[from..to].flat_map(candidate => candidate.timbres)
  Spoken {
    inside,
    before: Side {
      line: copy line.first_items(compared_frames),
      candidates: all[..from].reversed(),
    },
    after: Side {
      line: line.last_items(compared_frames).reversed(),
      candidates: all[to..].map(next => Candidate { ..next, timbres: next.timbres.reversed() }),
    },
  }
}

fn Spoken.short_words(self, other: Spoken) -> ShortWords {
  var words = copy @inside
  words.add_side(@before, other.before)
  words.add_side(@after, other.after)
  words
}

fn ShortWords.add_side(edit self, own: Side, other: Side) {
  for candidate in own.candidates[..count_in_line(own, other.line)] {
    if is_syllable(candidate.sound) {
      @certain.push(candidate.sound)
    } else {
      @doubtful.push(candidate.sound)
    }
  }
}

fn is_syllable(sound: Sound) -> Bool { sound.held_ms > syllable_ms }

// How many of the nearest short sounds are part of the other take's line, where they may be longer,
// or have no pause beside them. They are if the lines match better with them than without.
fn count_in_line(own: Side, other_line: [Timbre]) -> Size {
  nearest = own.candidates.first_items(search_reach)
  var line = copy own.line
  for count, candidate in nearest {
    without = mismatch(line, other_line)
    line = candidate.timbres + line
    line.truncate(compared_frames)
    leeway = if is_syllable(candidate.sound) { syllable_leeway } else { 1.0 }
    if mismatch(line, other_line) >= leeway * without { return count }
  }

  nearest.size
}

// Replaces all that's audible outside the line with digital silence, except for the `kept` sounds.
// The noise is left, since the take's background is found from it.
pub fn Outline.erase_strays(self, edit spectra: [Spectrum], kept: [Sound]) {
  // With no line left, the noise would stand out from the erased frames, and pass for one.
  if @line.size() == 0 and kept.is_empty() {
    erase(edit spectra)
    return
  }

  var is_stray = with_edges(@is_audible)
  for Stretch { start, end } in kept.map(sound => sound.frames()) + [@line] {
    is_stray[max(start - edge_frames, 0)..min(end + edge_frames, spectra.size)].fill(false)
  }

  for stray in stretches_of(is_stray) { erase(edit spectra[stray.start..stray.end]) }
}

// Finds the breaths in and around the line, which has these short `words`. In noise or echo, a soft
// word can't be told from a breath by its level.
pub fn Outline.breaths(self, powers: [F64], words: [Sound], rate: SampleRate) -> Breaths {
  if not @envelope.on_quiet_set { return Breaths {} }

  Breaths(powers, (@long + words).sorted_by(sound => sound.start), @is_audible, rate)
}

// Returns the gaps that have something in them, between the line's long sounds and its short
// `words`, along with those that have `breathing`. What lies outside the line has to have been
// erased from `spectra`.
pub fn Outline.gaps(
  self,
  spectra: [Spectrum],
  words: [Sound],
  breathing: [Gap],
  rate: SampleRate,
) -> List<Gap> {
  spoken = (@long + words).sorted_by(sound => sound.start)
  var between = List<Stretch>()
  for i, sound in spoken {
    if i > 0 {
      between.push(Stretch { start: spoken[i - 1].end, end: sound.start })
    }

    between += @envelope.lulls_in(sound, rate)
  }

  var is_heard = with_edges(@is_audible)
  for at, spectrum in spectra {
    if spectrum.all(power => power == 0.0) { is_heard[at] = false }
  }

  for gap in breathing {
    for breath in gap.asides { is_heard[breath.frames.start..breath.frames.end].fill(false) }
  }

  breathing + between.filter_map(gap => {
    (from, to) = (gap.start + edge_frames, gap.end - edge_frames)
    if from >= to { return none }

    asides = stretches_of(is_heard[from..to], offset: from)
      .filter_map(heard => @aside(heard, gap, spectra, rate))
    if asides.is_empty() { none } else { Gap { frames: gap, asides } }
  })
}

// Returns none if what's `heard` in a gap is surely part of the line.
fn Outline.aside(
  self,
  heard: Stretch,
  gap: Stretch,
  spectra: [Spectrum],
  rate: SampleRate,
) -> Aside? {
  // What stays this near a word may be its first or last consonant.
  reach = in_frames(least_quiet_ms, rate)
  if heard.end <= gap.start + reach or heard.start >= gap.end - reach { return none }

  // A hiss is a breath even in noise or echo, and even if it's a little louder.
  sound = @envelope.sound_at(heard, rate)
  is_hiss = not is_dull(spectra[sound.start..sound.end])
  if is_hiss and @envelope.is_breath(heard) { return Aside { frames: heard } }

  held_end = sound.start + in_frames(sound.held_ms, rate)
  is_apart = min(sound.start - gap.start, gap.end - held_end) >= reach
  if is_long(sound, spectra, @range) or not is_apart { return none }

  word = if could_be_word(sound, spectra, @range) {
    candidate(sound, spectra, @range)
  } else {
    none
  }

  Aside { frames: heard, word }
}

// The frames beside a sound catch its edges.
fn with_edges(is_audible: [Bool]) -> List<Bool> {
  List.filled_by(is_audible.size, at => is_audible[max(at - 1, 0)..].first_items(3).has(true))
}
