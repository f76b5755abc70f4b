// Looks for a word that only one take has, at both ends of a line and wherever one take says more.
//
// The main path has to pair every frame, so it smears such a word over the sounds beside it. Here
// each region is warped again, with leave to skip some sound (skipping.stet). What's skipped
// counts if it's a word (left_out.stet), and if `trust_in` believes a word in that position.

import ./features { Frame, difference }
import ./left_out { LeftOut, Likeness, least_left_out_frames }
import ./skipping { Compared, Skip, origin, skips }
import ./stretches { Stretch }
import ./takes { Both, Take, both }
import ./warping { Pair }

// How many frames of sound are compared at each end, which is about three seconds of speech.
const end_frames = 250

// Inside the line, a word is looked for where one take goes through this many more frames of sound
// than the other, within this many steps of the main path. As many steps again are compared on each
// side.
const least_surplus = 15
const surplus_steps = 60

// A sound is held once this many frames differ by less than `held_difference`. The rest of it isn't
// compared, so that lingering doesn't look like saying more.
const held_frames = 8
const held_difference: F32 = 0.07

// The first and last frames of a word in one take, each paired with where the other take lacks it.
pub data Word { first: Pair, last: Pair }

pub spec fn Word.runs_forward(self) -> Bool {
  @first.retake <= @last.retake and @first.original <= @last.original
}

// Where a word is looked for: at the line's end, at its start, or around a step of the main path.
type Region = end | start | inside(Size)

// Where a skip lies among the sounds that are compared. At either end of the line those run toward
// that end, so a skip that comes `last` reaches it.
type Position = first | between | last

type Trust = sure | guess | ignored

// How far to believe a word, by where it was found. The first row that matches wins.
table trust_in(region: Region, position: Position, is_cut_off: Bool) -> Trust {
  // This may be where the comparison was cut off. If it's the line's other end, then it's looked at
  // from there.
  _          | :first   | _    => :ignored
  // Inside the line, it's cut off on both sides.
  :inside(_) | :last    | _    => :ignored
  // Heard backward, an echo between two words rises like a word.
  :start     | :between | _    => :ignored
  // If it was cut off in a word that only one take has, the skip may fall on the word before.
  :end       | :between | true => :guess
  _          | _        | _    => :sure
}

// Returns a word that only one take has: the first that's sure, or else the first guess. `path` is
// the main path.
pub fn lone_word(retake: [Frame], original: [Frame], path: [Pair], likeness: Likeness) -> Word? {
  claim if result is some(word) { word.runs_forward() }

  inside = uneven_steps(retake, original, path).map(step => Region.inside(step))
  var guess: Word? = none
  for region in [Region.end, :start] + inside {
    comparison = Comparison(region, Both { retake, original }, path)
    for (skip, word) in comparison.words(likeness) {
      match trust_in(region, comparison.position_of(skip), comparison.is_cut_off()) {
        :sure => return word
        :guess => guess = guess else word
        :ignored => {}
      }
    }
  }

  guess
}

// Returns the first step of each run of the path in which one take has a surplus of sound. Runs
// overlap by half, so that a word lies inside one of them.
fn uneven_steps(retake: [Frame], original: [Frame], path: [Pair]) -> List<Int> {
  // A take that's slow throughout says no more for that, so both are brought to their mean pace.
  (retake_total, original_total) = (sound_count(retake), sound_count(original))
  least = least_surplus * (retake_total + original_total) / 2

  var steps = List<Int>()
  for step in 0..path.size by surplus_steps / 2 {
    (from, to) = (path[step], path[min(step + surplus_steps, path.size - 1)])
    surplus = sound_count(retake[from.retake..to.retake]) * original_total
      - sound_count(original[from.original..to.original]) * retake_total
    if surplus.abs() > least { steps.push(step) }
  }

  steps
}

fn sound_count(frames: [Frame]) -> Int { frames.count(frame => not frame.is_silent()) }

// The sounds of each take in one region.
data Comparison { region: Region, sounds: Both<List<Compared>> }

fn Comparison.new(region: Region, takes: Both<[Frame]>, path: [Pair]) -> Comparison {
  sounds = both(which => match region {
    :end | :start => sounds_toward(region, takes.of(which))
    :inside(step) => {
      from = path[max(step - surplus_steps, 0)]
      to = path[min(step + 2 * surplus_steps, path.size - 1)]
      sounds_between(from.of(which), to.of(which), takes.of(which))
    }
  })

  Comparison { region, sounds }
}

// Whether the line may go on beyond what's compared.
fn Comparison.is_cut_off(self) -> Bool {
  @region is :inside(_) or max(@sounds.retake.size, @sounds.original.size) == end_frames
}

fn Comparison.position_of(self, skip: Skip) -> Position {
  whole = Pair { retake: @sounds.retake.size, original: @sounds.original.size }
  if skip.from == origin { :first } else if skip.to == whole { :last } else { :between }
}

// Returns each word that's skipped, from the last on, unless the other take has one to answer it.
fn Comparison.words(self, likeness: Likeness) -> List<(Skip, Word)> {
  claim every found in result { found.1.runs_forward() }

  // Like syllables may be paired with their neighbors, if those are stressed a little more alike.
  // That leaves one over in each take.
  skipped = skips(@sounds.retake, @sounds.original, likeness.usual_difference)
  if likeness.are_alike and not @is_cut_off() and are_in_both(skipped) { return [] }

  // If each take has a word in the same place, they only match poorly, as they may in a hall.
  found = skipped.filter_map(skip => { (skip, try @word_in(skip, likeness)) })
  found.filter(((skip, _)) => {
    not found.any(((other, _)) => other.to == skip.from or other.from == skip.to)
  })
}

// Whether each take has a skip that's long enough for a word.
fn are_in_both(skipped: [Skip]) -> Bool {
  Take.all.all(which => {
    skipped.any(skip => skip.to.of(which) - skip.from.of(which) >= least_left_out_frames)
  })
}

// Returns the word that a skip leaves out, if it's one.
fn Comparison.word_in(self, skip: Skip, likeness: Likeness) -> Word? {
  claim if result is some(word) { word.runs_forward() }

  (own, other) = (skip.which(), skip.which().other())
  left_out = LeftOut {
    sounds: @sounds.of(own),
    run: Stretch { start: skip.from.of(own), end: skip.to.of(own) },
    other: @sounds.of(other),
    lacked_at: skip.from.of(other),
    is_backward: @region is :start,
  }

  word = try left_out.word(likeness)
  beside = left_out.other[max(left_out.lacked_at - 1, 0)].at
  Word {
    first: both(which => if which == own { word.start } else { beside }),
    last: both(which => if which == own { Size(word.end - 1) } else { beside }),
  }
}

// Returns the frames near one end of the line that aren't silent or held. They run toward that end,
// so the start of the line is heard backward.
fn sounds_toward(end: Region, frames: [Frame]) -> List<Compared> {
  var sounds = List<Compared>()
  for step in 0..frames.size {
    at = if end is :start { step } else { frames.size - 1 - step }
    if not is_compared(frames, at) { continue }

    sounds.push(Compared {
      at,
      frame: if end is :start { frames[at].backward() } else { frames[at] },
    })

    if sounds.size == end_frames { break }
  }

  sounds.reverse()
  sounds
}

fn sounds_between(from: Size, to: Size, frames: [Frame]) -> List<Compared> {
  var sounds = List<Compared>()
  for at in from..to {
    if is_compared(frames, at) { sounds.push(Compared { at, frame: frames[at] }) }
  }

  sounds
}

// One frame between silences is only the flicker of something faint.
fn is_compared(frames: [Frame], at: Size) -> Bool {
  is_lone = frames[max(at - 1, 0)..].first_items(3).count(frame => not frame.is_silent()) == 1
  not frames[at].is_silent() and not is_lone and not is_held(frames, at)
}

fn is_held(frames: [Frame], at: Size) -> Bool {
  at >= held_frames
    and frames[at - held_frames..at].all(frame => difference(frame, frames[at]) < held_difference)
}
