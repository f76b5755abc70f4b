// Erases the sounds around a line that are no part of it, such as cue beeps, footsteps and breaths.

import ./features { Range, frames }
import ./sounds { Sound, sounds_in }
import ./spectrum { SampleRate, Spectrum, band_count }
import ./timbre { Timbre, mismatch }

// A sound may seem to last this long and still be short, since frames and a room add to its 100 ms.
// Even with its echo, it's shorter than a full word.
const longest_short_ms = 140
const full_word_ms = 300

// A briefer sound than this is a click, even if both takes have one.
const shortest_word_ms = 60

// The ends of two lines are compared over this many frames, which is about four syllables.
const compared_frames = 80

// A short word is looked for among this many of the short sounds that come next.
const search_reach = 4

// Two short sounds are the same word if their `mismatch` is less than this.
const same_word = 1.5

// A short sound that lasts longer than this is often a syllable whose consonants the noise hides.
// So it may make the lines match this many times worse, and still be kept.
const syllable_ms = 130
const syllable_leeway = 1.2

// The edges of a sound that's kept reach this many frames beyond it.
const edge_frames = 2

// A take's line, which runs from the `start` of its first long sound to the `end` of its last, and
// what lies on each side. `is_audible` says which frames stand above the take's noise.
pub type Outline { start: Size, end: Size, before: Side, after: Side, is_audible: List<Bool> }

// One end of the line, and the short sounds beyond it that could be words, the nearest first.
// Frames are listed toward the line's middle, so those at its end run backward.
data Side { line: List<Timbre>, candidates: List<Candidate> }
data Candidate { sound: Sound, timbres: List<Timbre> }

pub fn Outline.new(spectra: [Spectrum], range: Range, rate: SampleRate) -> Outline {
  is_audible = frames(spectra, range, range).map(frame => not frame.is_silent())
  sounds = sounds_in(spectra, is_audible, range, rate)
  from = sounds.find_where(sound => is_long(sound, spectra, range)) else sounds.size
  to = (sounds.find_last_where(sound => is_long(sound, spectra, range)) else from - 1) + 1

  // A take may have nothing but short sounds, and then they all count as coming before the line.
  line = sounds[from..to]
  full = line.flat_map(sound => sound.full)
  before = sounds[..from].reversed().filter(sound => could_be_word(sound, spectra, range))
  after = sounds[to..].filter(sound => could_be_word(sound, spectra, range))
  Outline {
    start: line.first()?.start else 0,
    end: line.last()?.end else 0,
    before: Side(full, before, spectra, range),
    after: Side(
      full.reversed(),
      after.map(sound => Sound { ..sound, full: sound.full.reversed() }),
      spectra,
      range,
    ),
    is_audible,
  }
}

// A room rings on at a beep's pitch, so a beep may seem longer than other short sounds.
fn is_long(sound: Sound, spectra: [Spectrum], range: Range) -> Bool {
  sound.ms >= full_word_ms
    or (sound.held_ms > longest_short_ms and not is_beep(sound, spectra, range))
}

fn is_beep(sound: Sound, spectra: [Spectrum], range: Range) -> Bool {
  Timbre(spectra[sound.start..sound.end], range).is_tone()
}

fn could_be_word(sound: Sound, spectra: [Spectrum], range: Range) -> Bool {
  sound.held_ms >= shortest_word_ms and not is_beep(sound, spectra, range)
}

fn Side.new(line: [Size], sounds: [Sound], spectra: [Spectrum], range: Range) -> Side {
  Side {
    line: timbres_at(line.first_items(compared_frames), spectra, range),
    candidates: sounds.map(sound => Candidate {
      sound,
      timbres: timbres_at(sound.full, spectra, range),
    }),
  }
}

fn timbres_at(indexes: [Size], spectra: [Spectrum], range: Range) -> List<Timbre> {
  indexes.map(at => Timbre(spectra[at..at + 1], range))
}

// The short sounds outside a take's line that the other take has too. The `doubtful` ones only
// sound like the edge of the other's line, as a stray sound may if that line has an extra word.
pub data ShortWords { certain: List<Sound> = [], doubtful: List<Sound> = [] }

pub fn short_words(own: Outline, other: Outline) -> ShortWords {
  var words = ShortWords {}
  words.add_side(own.before, other.before)
  words.add_side(own.after, other.after)
  words
}

fn ShortWords.add_side(edit self, own: Side, other: Side) {
  in_line = count_in_line(own, other.line)
  var next = 0
  for i, candidate in own.candidates {
    twin = other.candidates[next..].first_items(search_reach)
      .find_where(theirs => mismatch(candidate.timbres, theirs.timbres) < same_word)
    if twin is some(skipped) { next += skipped + 1 }

    if twin is not none or (i < in_line and candidate.is_syllable()) {
      @certain.push(candidate.sound)
    } else if i < in_line {
      @doubtful.push(candidate.sound)
    }
  }
}

fn Candidate.is_syllable(self) -> Bool { @sound.held_ms > syllable_ms }

// How many of the nearest short sounds are part of the other take's line, where they may be longer,
// or have no pause beside them. They are if the lines match better with them than without.
fn count_in_line(own: Side, other_line: [Timbre]) -> Size {
  nearest = own.candidates.first_items(search_reach)
  var line = copy own.line
  for count, candidate in nearest {
    without = mismatch(line, other_line)
    line = candidate.timbres + line
    line.truncate(compared_frames)
    leeway = if candidate.is_syllable() { syllable_leeway } else { 1.0 }
    if mismatch(line, other_line) >= leeway * without { return count }
  }

  nearest.size
}

// Replaces all that's audible outside the line with digital silence, except for the `kept` sounds.
// The noise is left, since the take's background is found from it.
pub fn Outline.erase_strays(self, edit spectra: [Spectrum], kept: [Sound]) {
  // With no line left, the noise would stand out from the erased frames, and pass for one.
  if @start == @end and kept.is_empty() {
    spectra.fill([0.0; band_count])
    return
  }

  // The frames beside a stray sound catch its edges.
  var is_stray =
    List.filled_by(spectra.size, at => @is_audible[max(at - 1, 0)..].first_items(3).has(true))
  for (start, end) in kept.map(sound => (sound.start, sound.end)) + [(@start, @end)] {
    is_stray[max(start - edge_frames, 0)..min(end + edge_frames, spectra.size)].fill(false)
  }

  for at, edit spectrum in spectra {
    if is_stray[at] { spectrum = [0.0; band_count] }
  }
}
