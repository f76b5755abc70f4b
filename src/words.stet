// Looks for a word that only one take has, at both ends of a line and wherever one take says more.
//
// The main path has to pair every frame, so it smears such a word over the sounds beside it. Here
// the takes are warped again, and a run of frames is left out if that's cheaper than pairing it.

import ./features { Frame, difference }
import ./left_out { LeftOut, Likeness, least_word_frames }
import ./skipping { Compared, Skip, origin, skips }
import ./stretches { Stretch }
import ./takes { Both, both }
import ./warping { Pair }

// How many frames of sound are compared at each end, which is about three seconds of speech.
const end_frames = 250

// Inside the line, a word is looked for where one take goes through this many more frames of sound
// than the other, within this many steps of the main path. As many steps again are compared on each
// side.
const least_surplus = 15
const surplus_steps = 60

// A sound is held once this many frames differ by less than `held_difference`. The rest of it isn't
// compared, so that lingering doesn't look like saying more.
const held_frames = 8
const held_difference: F32 = 0.07

// The first and last frames of a word in one take, each paired with where the other take lacks it.
pub data Word { first: Pair, last: Pair }

pub spec fn Word.runs_forward(self) -> Bool {
  @first.retake <= @last.retake and @first.original <= @last.original
}

// Returns a word that only one take has. `path` is the main path.
pub fn lone_word(retake: [Frame], original: [Frame], path: [Pair], likeness: Likeness) -> Word? {
  claim if result is some(word) { word.runs_forward() }

  var guess: Word? = none
  for end in [End.last, :first] {
    (retake_sounds, original_sounds) = (sounds_toward(end, retake), sounds_toward(end, original))
    whole = Pair { retake: retake_sounds.size, original: original_sounds.size }
    is_cut_off = max(whole.retake, whole.original) == end_frames
    left_out = skips(retake_sounds, original_sounds, likeness.usual_difference)

    // Like syllables may be paired with their neighbors, if those are stressed a little more alike.
    // That leaves one over in each take.
    if likeness.are_alike and not is_cut_off and are_in_both(left_out) { continue }

    for (skip, word) in words_in(left_out, end, retake_sounds, original_sounds, likeness) {
      // The far side may be where the comparison was cut off. If it's the line's other end, then
      // it's looked at from there.
      is_far = skip.from == origin

      // Heard backward, an echo between two words rises like a word.
      may_be_echo = end is :first and skip.to != whole
      if is_far or may_be_echo { continue }

      // Where it was cut off in a word that only one take has, the skip may fall on the word
      // before.
      if skip.to == whole or not is_cut_off { return word }

      guess = guess else word
    }
  }

  inner_word(retake, original, path, likeness) else guess
}

fn inner_word(retake: [Frame], original: [Frame], path: [Pair], likeness: Likeness) -> Word? {
  claim if result is some(word) { word.runs_forward() }

  for step in uneven_steps(retake, original, path) {
    from = path[max(step - surplus_steps, 0)]
    to = path[min(step + 2 * surplus_steps, path.size - 1)]
    retake_sounds = sounds_between(from.retake, to.retake, retake)
    original_sounds = sounds_between(from.original, to.original, original)
    whole = Pair { retake: retake_sounds.size, original: original_sounds.size }
    left_out = skips(retake_sounds, original_sounds, likeness.usual_difference)
    for (skip, word) in words_in(left_out, :last, retake_sounds, original_sounds, likeness) {
      // The comparison is cut off on both sides.
      if skip.from != origin and skip.to != whole { return word }
    }
  }

  none
}

// Returns the first step of each run of the path in which one take has a surplus of sound. Runs
// overlap by half, so that a word lies inside one of them.
fn uneven_steps(retake: [Frame], original: [Frame], path: [Pair]) -> List<Int> {
  // A take that's slow throughout says no more for that, so both are brought to their mean pace.
  (retake_total, original_total) = (sound_count(retake), sound_count(original))
  least = least_surplus * (retake_total + original_total) / 2

  var steps = List<Int>()
  for step in 0..path.size by surplus_steps / 2 {
    (from, to) = (path[step], path[min(step + surplus_steps, path.size - 1)])
    surplus = sound_count(retake[from.retake..to.retake]) * original_total
      - sound_count(original[from.original..to.original]) * retake_total
    if surplus.abs() > least { steps.push(step) }
  }

  steps
}

fn sound_count(frames: [Frame]) -> Int { frames.count(frame => not frame.is_silent()) }

// Whether each take has a skip that's long enough for a word.
fn are_in_both(left_out: [Skip]) -> Bool {
  left_out.any(skip => skip.to.retake - skip.from.retake >= least_word_frames)
    and left_out.any(skip => skip.to.original - skip.from.original >= least_word_frames)
}

// Returns each word that's in one of the skips, in their order.
fn words_in(
  left_out: [Skip],
  end: End,
  retake: [Compared],
  original: [Compared],
  likeness: Likeness,
) -> List<(Skip, Word)> {
  claim every found in result { found.1.runs_forward() }

  found = left_out.filter_map(skip => {
    (skip, try word_in(skip, end, Both { retake, original }, likeness))
  })

  // If each take has a word there, they only match poorly, as they may in a hall.
  found.filter(((skip, _)) => {
    not found.any(((other, _)) => other.to == skip.from or other.from == skip.to)
  })
}

type End = first | last

// Returns the frames near one end of the line that aren't silent or held. They run toward that end,
// so the start of the line is heard backward.
fn sounds_toward(end: End, frames: [Frame]) -> List<Compared> {
  var sounds = List<Compared>()
  for step in 0..frames.size {
    at = if end is :first { step } else { frames.size - 1 - step }
    if not is_compared(frames, at) { continue }

    sounds.push(Compared {
      at,
      frame: if end is :first { frames[at].backward() } else { frames[at] },
    })

    if sounds.size == end_frames { break }
  }

  sounds.reverse()
  sounds
}

fn sounds_between(from: Size, to: Size, frames: [Frame]) -> List<Compared> {
  var sounds = List<Compared>()
  for at in from..to {
    if is_compared(frames, at) { sounds.push(Compared { at, frame: frames[at] }) }
  }

  sounds
}

// One frame between silences is only the flicker of something faint.
fn is_compared(frames: [Frame], at: Size) -> Bool {
  is_lone = frames[max(at - 1, 0)..].first_items(3).count(frame => not frame.is_silent()) == 1
  not frames[at].is_silent() and not is_lone and not is_held(frames, at)
}

fn is_held(frames: [Frame], at: Size) -> Bool {
  at >= held_frames
    and frames[at - held_frames..at].all(frame => difference(frame, frames[at]) < held_difference)
}

// Returns the word that a skip leaves out, if it's one.
fn word_in(skip: Skip, end: End, sounds: Both<[Compared]>, likeness: Likeness) -> Word? {
  claim if result is some(word) { word.runs_forward() }

  (own, other) = (skip.which(), skip.which().other())
  left_out = LeftOut {
    sounds: sounds.of(own),
    run: Stretch { start: skip.from.of(own), end: skip.to.of(own) },
    other: sounds.of(other),
    lacked_at: skip.from.of(other),
    is_backward: end is :first,
  }

  word = try left_out.word(likeness)
  beside = left_out.other[max(left_out.lacked_at - 1, 0)].at
  Word {
    first: both(which => if which == own { word.start } else { beside }),
    last: both(which => if which == own { Size(word.end - 1) } else { beside }),
  }
}
