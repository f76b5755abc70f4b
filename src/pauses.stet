// Decides which sounds in a line's pauses are no part of it, such as breaths and footsteps.
//
// The takes are warped with leave to pass over those sounds for nothing. One is a word if it has a
// twin in the other take's pause, or if it's paired with the other's speech even so.

import ./features { Frame, Range, frames }
import ./spectrum { Spectrum, erase }
import ./stretches { Stretch }
import ./twins { Candidate, twins }
import ./warping { best_path, narrow_radius }

// A pause is looked for in the other take from this many frames into the words beside it.
const word_reach = 12

// The other take has an extra word there if it has this many more strong frames. Those have more
// power than a murmur in the background does.
const least_surplus = 12
const strong_power: F32 = 0.01

// A sound is paired with speech if the other take goes through this many frames of it meanwhile,
// and at least this share of the sound's own.
const least_paired_frames = 3
const least_paired_share = 0.33

// A sound in a pause. It has no `word` if it can't be one.
pub data Aside { frames: Stretch, word: Candidate? = none }

// The frames between two words, or beyond the first or last, and the sounds there.
pub data Pause { frames: Stretch, asides: List<Aside> }

pub fn hush(edit spectra: [Spectrum], asides: [Aside]) {
  for aside in asides { erase(edit spectra[aside.frames.start..aside.frames.end]) }
}

// Returns the take with no sound in its pauses.
pub fn hushed(take spectra: List<Spectrum>, pauses: [Pause]) -> List<Spectrum> {
  for pause in pauses { hush(edit spectra, pause.asides) }
  spectra
}

// A take whose asides may be passed over. `is_spoken` says which frames are surely speech.
pub type PausedTake { frames: List<Frame>, is_spoken: List<Bool>, pauses: List<Pause> }

// The ranges are those of the hushed takes, since a stray sound may set a band's peak.
pub fn PausedTake.new(
  spectra: [Spectrum],
  pauses: [Pause],
  own: Range,
  other: Range,
) -> PausedTake {
  bare = frames(hushed(copy spectra, pauses), own, other)
  var heard = frames(spectra, own, other)
  for at, edit frame in heard {
    (frame.part, frame.is_idle) = (bare[at].part, bare[at].is_idle)
  }

  PausedTake { frames: heard, is_spoken: bare.map(frame => not frame.is_silent()), pauses }
}

// Returns the stray sounds in the original's pauses, and then those in the retake's.
pub fn strays_in_pauses(
  original: PausedTake,
  retake: PausedTake,
  on_quiet_set: Bool,
) -> (List<Aside>, List<Aside>) {
  path = best_path(retake.frames, original.frames, radius: narrow_radius)
  (
    original.strays(
      retake,
      path.map(pair => Step { own: pair.original, other: pair.retake }),
      on_quiet_set,
    ),
    retake.strays(
      original,
      path.map(pair => Step { own: pair.retake, other: pair.original }),
      on_quiet_set,
    ),
  )
}

// A pair of frames on the path, as one take sees it.
data Step { own: Size, other: Size }

fn PausedTake.strays(self, other: PausedTake, path: [Step], on_quiet_set: Bool) -> List<Aside> {
  other_asides = other.pauses.flat_map(pause => pause.asides).sorted_by(aside => aside.frames.start)
  var strays = List<Aside>()
  for pause in @pauses {
    (first, last) = ends_of(path, pause.frames.start - word_reach, pause.frames.end + word_reach)
    from = other_asides.partition_point(aside => aside.frames.end <= first.other)
    to = other_asides.partition_point(aside => aside.frames.start <= last.other)
    words = pause.asides.filter_map(aside => aside.word)
    twinned = twins(words, other_asides[from..to].filter_map(aside => aside.word))
      .map(pair => words[pair.retake].sound.start)

    // A stray sound would be paired with a word that only the other take has, and then hide it.
    // But noise or echo may make one take seem to say more.
    surplus = other.strong_frames(first.other, last.other) - @strong_frames(first.own, last.own)
    has_extra_word = on_quiet_set and surplus >= least_surplus
    for aside in pause.asides {
      is_twin = aside.word is some(word) and twinned.has(word.sound.start)
      is_paired = not has_extra_word and other.speaks_through(aside, path)
      if not is_twin and not is_paired { strays.push(aside) }
    }
  }

  strays
}

// The first and last steps of the path that go through the frames `start..end`.
fn ends_of(path: [Step], start: Int, end: Int) -> (Step, Step) {
  (
    path[path.partition_point(step => step.own < start)],
    path[path.partition_point(step => step.own < end) - 1],
  )
}

// Whether this take speaks during the other's aside, and doesn't just wait for it to pass.
fn PausedTake.speaks_through(self, aside: Aside, path: [Step]) -> Bool {
  (first, last) = ends_of(path, aside.frames.start, aside.frames.end)
  paired = @is_spoken[first.other..last.other].count(is_spoken => is_spoken)
  paired >= least_paired_frames and F64(paired) >= least_paired_share * F64(last.own - first.own)
}

fn PausedTake.strong_frames(self, start: Size, end: Size) -> Int {
  @frames[start..end].count(frame => frame.power >= strong_power and not frame.is_silent())
}
