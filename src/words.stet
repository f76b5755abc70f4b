// Looks for a word that only one take has, at both ends of a line and wherever one take says more.
//
// The main path has to pair every frame, so it smears such a word over the sounds beside it. Here
// the takes are warped again, and a run of frames is left out if that's cheaper than pairing it.

import ./features { Frame, difference }
import ./skipping { Compared, Skip, origin, skips }
import ./warping { Pair }

// How many frames of sound are compared at each end, which is about three seconds of speech.
const end_frames = 250

// Inside the line, a word is looked for where one take goes through this many more frames of sound
// than the other, within this many steps of the main path. As many steps again are compared on each
// side.
const least_surplus = 15
const surplus_steps = 60

// A sound is held once this many frames differ by less than `held_difference`. The rest of it isn't
// compared, so that lingering doesn't look like saying more.
const held_frames = 8
const held_difference: F32 = 0.07

// A consonant has up to this many frames, of which this many may catch the edge of a vowel.
const longest_consonant = 13
const vowel_edge = 3

// A word has a rise of at least this much, which an echo or a held sound doesn't have.
const least_rise: F32 = 0.2

// It has this many frames, which is about one vowel, with at least `loud_share` of the take's
// usual power. A click is too short for that, and a breath is too soft. They have to be a little
// above the floor too, since a fainter sound may be silent in the other take.
const least_loud_frames = 8
const loud_share: F32 = 0.08
const least_loudness: F32 = 1.5

// On a quiet set, there's no noise or echo to mistake for a word. So a frame with this much
// presence counts, and a word needs no rise if this many such frames differ this much from all that
// the other take says there.
const word_presence: F32 = 1.0
const least_new_frames = 6
const new_difference: F32 = 0.08

// A shout may put a word of the line so far below the peak that its voice has only this presence.
// Unless it comes after a pause, it needs this many such frames, since a few may be a consonant.
const soft_presence: F32 = 0.65
const least_soft_frames = 16

// A word of up to this many frames may be run on from the vowel before it, whose frames differ by
// less than `same_vowel`.
const longest_run_on = 12
const same_vowel: F32 = 0.12

// If frames that match usually differ by more than this, as in a hall, one vowel may only be
// masked. Then a word needs more loud frames than that has.
const doubtful_difference: F32 = 0.17
const least_frames_in_doubt = 12

// The first and last frames of a word in one take, each paired with where the other take lacks it.
pub data Word { first: Pair, last: Pair }

pub spec fn Word.runs_forward(self) -> Bool {
  @first.retake <= @last.retake and @first.original <= @last.original
}

// What the main path shows: the `usual_difference` between frames that match, and whether it finds
// the takes `alike` in every syllable.
pub data Likeness { usual_difference: F32, are_alike: Bool }

// Returns a word that only one take has. `path` is the main path.
pub fn lone_word(retake: [Frame], original: [Frame], path: [Pair], likeness: Likeness) -> Word? {
  claim if result is some(word) { word.runs_forward() }

  var guess: Word? = none
  for end in [End.last, :first] {
    (retake_sounds, original_sounds) = (sounds_toward(end, retake), sounds_toward(end, original))
    whole = Pair { retake: retake_sounds.size, original: original_sounds.size }
    is_cut_off = max(whole.retake, whole.original) == end_frames
    left_out = skips(retake_sounds, original_sounds, likeness.usual_difference)

    // Like syllables may be paired with their neighbors, if those are stressed a little more alike.
    // That leaves one over in each take.
    if likeness.are_alike and not is_cut_off and are_in_both(left_out) { continue }

    for (skip, word) in words_in(left_out, end, retake_sounds, original_sounds, likeness) {
      // The far side may be where the comparison was cut off. If it's the line's other end, then
      // it's looked at from there.
      is_far = skip.from == origin

      // Heard backward, an echo between two words rises like a word.
      may_be_echo = end is :first and skip.to != whole
      if is_far or may_be_echo { continue }

      // Where it was cut off in a word that only one take has, the skip may fall on the word
      // before.
      if skip.to == whole or not is_cut_off { return word }

      guess = guess else word
    }
  }

  inner_word(retake, original, path, likeness) else guess
}

fn inner_word(retake: [Frame], original: [Frame], path: [Pair], likeness: Likeness) -> Word? {
  claim if result is some(word) { word.runs_forward() }

  for step in uneven_steps(retake, original, path) {
    from = path[max(step - surplus_steps, 0)]
    to = path[min(step + 2 * surplus_steps, path.size - 1)]
    retake_sounds = sounds_between(from.retake, to.retake, retake)
    original_sounds = sounds_between(from.original, to.original, original)
    whole = Pair { retake: retake_sounds.size, original: original_sounds.size }
    left_out = skips(retake_sounds, original_sounds, likeness.usual_difference)
    for (skip, word) in words_in(left_out, :last, retake_sounds, original_sounds, likeness) {
      // The comparison is cut off on both sides.
      if skip.from != origin and skip.to != whole { return word }
    }
  }

  none
}

// Returns the first step of each run of the path in which one take has a surplus of sound. Runs
// overlap by half, so that a word lies inside one of them.
fn uneven_steps(retake: [Frame], original: [Frame], path: [Pair]) -> List<Int> {
  // A take that's slow throughout says no more for that, so both are brought to their mean pace.
  (retake_total, original_total) = (sound_count(retake), sound_count(original))
  least = least_surplus * (retake_total + original_total) / 2

  var steps = List<Int>()
  for step in 0..path.size by surplus_steps / 2 {
    (from, to) = (path[step], path[min(step + surplus_steps, path.size - 1)])
    surplus = sound_count(retake[from.retake..to.retake]) * original_total
      - sound_count(original[from.original..to.original]) * retake_total
    if surplus.abs() > least { steps.push(step) }
  }

  steps
}

fn sound_count(frames: [Frame]) -> Int { frames.count(frame => not frame.is_silent()) }

// Whether each take has a skip that's long enough for a word.
fn are_in_both(left_out: [Skip]) -> Bool {
  left_out.any(skip => skip.to.retake - skip.from.retake >= least_loud_frames)
    and left_out.any(skip => skip.to.original - skip.from.original >= least_loud_frames)
}

// Returns each word that's in one of the skips, in their order.
fn words_in(
  left_out: [Skip],
  end: End,
  retake: [Compared],
  original: [Compared],
  likeness: Likeness,
) -> List<(Skip, Word)> {
  claim every found in result { found.1.runs_forward() }

  found =
    left_out.filter_map(skip => { (skip, try word_in(skip, end, retake, original, likeness)) })

  // If each take has a word there, they only match poorly, as they may in a hall.
  found.filter(((skip, _)) => {
    not found.any(((other, _)) => other.to == skip.from or other.from == skip.to)
  })
}

type End = first | last

// Returns the frames near one end of the line that aren't silent or held. They run toward that end,
// so the start of the line is heard backward.
fn sounds_toward(end: End, frames: [Frame]) -> List<Compared> {
  var sounds = List<Compared>()
  for step in 0..frames.size {
    at = if end is :first { step } else { frames.size - 1 - step }
    if not is_compared(frames, at) { continue }

    sounds.push(Compared {
      at,
      frame: if end is :first { frames[at].backward() } else { frames[at] },
    })

    if sounds.size == end_frames { break }
  }

  sounds.reverse()
  sounds
}

fn sounds_between(from: Size, to: Size, frames: [Frame]) -> List<Compared> {
  var sounds = List<Compared>()
  for at in from..to {
    if is_compared(frames, at) { sounds.push(Compared { at, frame: frames[at] }) }
  }

  sounds
}

// One frame between silences is only the flicker of something faint.
fn is_compared(frames: [Frame], at: Size) -> Bool {
  is_lone = frames[max(at - 1, 0)..].first_items(3).count(frame => not frame.is_silent()) == 1
  not frames[at].is_silent() and not is_lone and not is_held(frames, at)
}

fn is_held(frames: [Frame], at: Size) -> Bool {
  at >= held_frames
    and frames[at - held_frames..at].all(frame => difference(frame, frames[at]) < held_difference)
}

// Returns the word that a skip leaves out, if it's enough of one.
fn word_in(
  skip: Skip,
  end: End,
  retake: [Compared],
  original: [Compared],
  likeness: Likeness,
) -> Word? {
  claim if result is some(word) { word.runs_forward() }

  (from, to) = (skip.from, skip.to)
  if from.original == to.original {
    left_out = LeftOut { sounds: retake, from: from.retake, to: to.retake }
    (first, last) = try left_out.word_frames(end, original, from.original, likeness)
    beside = original[max(from.original - 1, 0)].at
    Word {
      first: Pair { retake: first, original: beside },
      last: Pair { retake: last, original: beside },
    }
  } else {
    left_out = LeftOut { sounds: original, from: from.original, to: to.original }
    (first, last) = try left_out.word_frames(end, retake, from.retake, likeness)
    beside = retake[max(from.retake - 1, 0)].at
    Word {
      first: Pair { retake: beside, original: first },
      last: Pair { retake: beside, original: last },
    }
  }
}

// The run `from..to` of one take's sounds.
data LeftOut { sounds: [Compared], from: Size, to: Size }

// Returns the earliest and latest frames of the word in the run, if there is one. The `other` take
// lacks it after `at` of its own sounds.
fn LeftOut.word_frames(
  self,
  end: End,
  other: [Compared],
  at: Size,
  likeness: Likeness,
) -> (Size, Size)? {
  claim if result is some((first, last)) { first <= last }

  // Between takes that differ somewhere, an inner consonant may be all that shows of a syllable.
  run = @sounds[@from..@to]
  if (likeness.are_alike or @to == @sounds.size) and is_consonant(run) { return none }

  plain = run.filter(sound => sound.frame.presence >= word_presence)
  near = other[max(at - held_frames, 0)..min(at + held_frames, other.size)]
  new_frames = plain.count(sound => near.all(beside => is_apart(sound, beside, new_difference)))

  // The other take may run the word on from one that ends with the same vowel.
  run_on = last_sound_frames(other[..at]) - last_sound_frames(@sounds[..@from])
  if 3 * new_frames < plain.size and plain.size <= longest_run_on and 3 * run_on >= 2 * plain.size {
    return none
  }

  is_in_doubt = likeness.usual_difference > doubtful_difference
  least_frames = if is_in_doubt { least_frames_in_doubt } else { least_loud_frames }
  var word = if new_frames >= least_new_frames { plain } else { @rising_word(end) else [] }
  if word.size < least_frames { word = try @soft_word() }
  if word.size < least_frames { return none }

  // The outermost frames only catch the word's edges.
  (a, b) = (word[1].at, word[word.size - 2].at)
  (min(a, b), max(a, b))
}

// Whether a run is only a consonant, which may be just above the floor in one take and just below
// it in the other. Only a quiet set shows that.
fn is_consonant(run: [Compared]) -> Bool {
  vowel = run.count(sound => sound.frame.is_dull and sound.frame.loudness() >= least_loudness)
  run.size <= longest_consonant and vowel <= vowel_edge and run.any(sound => sound.frame.is_plain())
}

// Returns the run's loud frames, if they have a rise.
fn LeftOut.rising_word(self, end: End) -> List<Compared>? {
  usual_power = @sounds.sum(sound => sound.frame.power) / F32(@sounds.size)
  loud = @sounds[@from..@to].filter(sound => {
    sound.frame.power >= loud_share * usual_power and sound.frame.loudness() >= least_loudness
  })

  // At the end of the line, what comes before the first rise may be the echo of the word before.
  onset = try loud.find_where(sound => sound.frame.rise() >= least_rise)
  copy loud[if end is :last { onset } else { 0 }..]
}

// Returns the run's frames that have a soft voice, if they have a rise and are enough for a word.
fn LeftOut.soft_word(self) -> List<Compared>? {
  run = @sounds[@from..@to]
  dull = run.filter(sound => sound.frame.is_dull and sound.frame.presence >= soft_presence)
  is_after_pause = run[0].frame.part is not :sound
  is_word = (is_after_pause or dull.size >= least_soft_frames)
    and dull.any(sound => sound.frame.rise() >= least_rise)
  if is_word { dull } else { none }
}

// How many frames the last of these sounds lasts, not counting the few in which it dies away.
fn last_sound_frames(sounds: [Compared]) -> Int {
  last = sounds.get(sounds.size - 4) else return 0
  before = sounds[..sounds.size - 4].find_last_where(sound => is_apart(sound, last, same_vowel))
  (last.at - sounds[(before else -1) + 1].at).abs()
}

// Whether two frames would differ by more than `most`, if both were held.
fn is_apart(a: Compared, b: Compared, most: F32) -> Bool {
  difference(a.frame.held(), b.frame.held()) > most
}
