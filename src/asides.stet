// Decides which sounds between a line's words are no part of it, such as breaths and footsteps.
//
// The takes are warped with leave to pass over those sounds for nothing. One is a word if it has a
// twin in the other take's gap, or if it's paired with the other's speech even so.

import ./features { Frame, Range, frames }
import ./spectrum { Spectrum, erase }
import ./stretches { Stretch }
import ./takes { Both, both }
import ./twins { Candidate, twins }
import ./warping { best_path, narrow_radius }

// A gap is looked for in the other take from this many frames into the words beside it.
const word_reach = 12

// The other take has an extra word there if it has this many more strong frames. Those have more
// power than a murmur in the background does.
const least_surplus = 12
const strong_power: F32 = 0.01

// A sound is paired with speech if the other take goes through this many frames of it meanwhile,
// and at least this share of the sound's own.
const least_paired_frames = 3
const least_paired_share = 0.33

// A sound in a gap. It has no `word` if it can't be one.
pub data Aside { frames: Stretch, word: Candidate? = none }

// The frames between two words, or beyond the first or last, and the sounds there.
pub data Gap { frames: Stretch, asides: List<Aside> }

pub fn hush(edit spectra: [Spectrum], asides: [Aside]) {
  for aside in asides { erase(edit spectra[aside.frames.start..aside.frames.end]) }
}

// Returns the take with no sound in its gaps.
pub fn hushed(take spectra: List<Spectrum>, gaps: [Gap]) -> List<Spectrum> {
  for gap in gaps { hush(edit spectra, gap.asides) }
  spectra
}

// A take whose asides may be passed over. `is_spoken` says which frames are surely speech.
pub type GappedTake { frames: List<Frame>, is_spoken: List<Bool>, gaps: List<Gap> }

// The ranges are those of the hushed takes, since a stray sound may set a band's peak.
pub fn GappedTake.new(spectra: [Spectrum], gaps: [Gap], own: Range, other: Range) -> GappedTake {
  bare = frames(hushed(copy spectra, gaps), own, other)
  var heard = frames(spectra, own, other)
  for at, edit frame in heard {
    (frame.part, frame.is_idle) = (bare[at].part, bare[at].is_idle)
  }

  GappedTake { frames: heard, is_spoken: bare.map(frame => not frame.is_silent()), gaps }
}

// Returns the stray sounds in each take's gaps.
pub fn strays_in_gaps(takes: Both<GappedTake>, on_quiet_set: Bool) -> Both<List<Aside>> {
  path = best_path(takes.retake.frames, takes.original.frames, radius: narrow_radius)
  both(which => {
    steps = path.map(pair => Step { own: pair.of(which), other: pair.of(which.other()) })
    takes.of(which).strays(takes.of(which.other()), steps, on_quiet_set)
  })
}

// A pair of frames on the path, as one take sees it.
data Step { own: Size, other: Size }

fn GappedTake.strays(self, other: GappedTake, path: [Step], on_quiet_set: Bool) -> List<Aside> {
  other_asides = other.gaps.flat_map(gap => gap.asides).sorted_by(aside => aside.frames.start)
  var strays = List<Aside>()
  for gap in @gaps {
    (first, last) = ends_of(path, gap.frames.start - word_reach, gap.frames.end + word_reach)
    from = other_asides.partition_point(aside => aside.frames.end <= first.other)
    to = other_asides.partition_point(aside => aside.frames.start <= last.other)
    words = gap.asides.filter_map(aside => aside.word)
    twinned = twins(words, other_asides[from..to].filter_map(aside => aside.word))
      .map(pair => words[pair.retake].sound.start)

    // A stray sound would be paired with a word that only the other take has, and then hide it.
    // But noise or echo may make one take seem to say more.
    surplus = other.strong_frames(first.other, last.other) - @strong_frames(first.own, last.own)
    has_extra_word = on_quiet_set and surplus >= least_surplus
    for aside in gap.asides {
      is_twin = aside.word is some(word) and twinned.has(word.sound.start)
      is_paired = not has_extra_word and other.speaks_through(aside, path)
      if not is_twin and not is_paired { strays.push(aside) }
    }
  }

  strays
}

// The first and last steps of the path that go through the frames `start..end`.
fn ends_of(path: [Step], start: Int, end: Int) -> (Step, Step) {
  (
    path[path.partition_point(step => step.own < start)],
    path[path.partition_point(step => step.own < end) - 1],
  )
}

// Whether this take speaks during the other's aside, and doesn't just wait for it to pass.
fn GappedTake.speaks_through(self, aside: Aside, path: [Step]) -> Bool {
  (first, last) = ends_of(path, aside.frames.start, aside.frames.end)
  paired = @is_spoken[first.other..last.other].count(is_spoken => is_spoken)
  paired >= least_paired_frames and F64(paired) >= least_paired_share * F64(last.own - first.own)
}

fn GappedTake.strong_frames(self, start: Size, end: Size) -> Int {
  @frames[start..end].count(frame => frame.power >= strong_power and not frame.is_silent())
}
