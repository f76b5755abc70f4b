// Says whether a run of sound that only one take has is a word. `LeftOut.word` has the rule.

import ./features { difference }
import ./skipping { Compared }
import ./stretches { Stretch }

// A word has this many frames, which is about one vowel. A click is too short for that.
pub const least_left_out_frames = 8

// If frames that match usually differ by more than this, as in a hall, one vowel may only be
// masked. Then a word needs more frames than that has.
const doubtful_difference: F32 = 0.17
const least_frames_in_doubt = 12

// A consonant has up to this many frames, of which this many may catch the edge of a vowel.
const longest_consonant = 13
const vowel_edge = 3

// A word of up to this many frames may be run on from the vowel before it, whose frames differ by
// less than `same_vowel`.
const longest_run_on = 12
const same_vowel: F32 = 0.12

// On a quiet set, there's no noise or echo to mistake for a word, so a frame with this much
// presence counts. A sound is new if this many such frames differ this much from all that the other
// take says within `near_frames`.
const word_presence: F32 = 1.0
const least_new_frames = 6
const new_difference: F32 = 0.08
const near_frames = 8

// A word has a rise of at least this much, which an echo or a held sound doesn't have.
const least_rise: F32 = 0.2

// A frame is loud if it has this share of the take's usual power, as a breath doesn't. It has to be
// a little above the floor too, since a fainter sound may be silent in the other take.
const loud_share: F32 = 0.08
const least_loudness: F32 = 1.5

// A shout may put a word of the line so far below the peak that its voice has only this presence.
// Unless it comes after a pause, it needs this many such frames, since a few may be a consonant.
const soft_presence: F32 = 0.65
const least_soft_frames = 16

// What the main path shows: the `usual_difference` between frames that match, and whether it finds
// the takes `alike` in every syllable.
pub data Likeness { usual_difference: F32, are_alike: Bool }

// The `run` of one take's `sounds` that the `other` take lacks, after `lacked_at` of its own. Both
// are listed from the last to the first if it `is_backward`.
pub data LeftOut {
  sounds: [Compared],
  run: Stretch,
  other: [Compared],
  lacked_at: Size,
  is_backward: Bool,
}

// Returns the take's frames that hold the word, if the run is one. Either test that rules a word
// out wins over any that would find one. Otherwise a word at full voice is a new sound, or else a
// loud one that rises. If that has too few frames, it may still be a soft one that rises.
pub fn LeftOut.word(self, likeness: Likeness) -> Stretch? {
  claim if result is some(word) { word.start < word.end }

  if @is_only_consonant(likeness) or @is_run_on() { return none }

  is_in_doubt = likeness.usual_difference > doubtful_difference
  least_frames = if is_in_doubt { least_frames_in_doubt } else { least_left_out_frames }
  full = if @new_frames() >= least_new_frames { @present() } else { @loud_and_rising() }
  word = if full.size >= least_frames { full } else { @soft_and_rising() }
  if word.size < least_frames { return none }

  // The outermost frames only catch the word's edges.
  (a, b) = (word[1].at, word[word.size - 2].at)
  Stretch { start: min(a, b), end: max(a, b) + 1 }
}

fn LeftOut.own(self) -> [Compared] { @sounds[@run.start..@run.end] }

// A consonant may be just above the floor in one take and just below it in the other. Only a quiet
// set shows that.
fn LeftOut.is_only_consonant(self, likeness: Likeness) -> Bool {
  // Between takes that differ somewhere, an inner consonant may be all that shows of a syllable.
  if not likeness.are_alike and @run.end < @sounds.size { return false }

  own = @own()
  vowel = own.count(sound => sound.frame.is_dull and sound.frame.loudness() >= least_loudness)
  own.size <= longest_consonant and vowel <= vowel_edge and own.any(sound => sound.frame.is_plain())
}

// Whether the other take says it too, run on from a word that ends with the same vowel.
fn LeftOut.is_run_on(self) -> Bool {
  size = @present().size
  longer = last_sound_frames(@other[..@lacked_at]) - last_sound_frames(@sounds[..@run.start])
  size <= longest_run_on and 3 * longer >= 2 * size and 3 * @new_frames() < size
}

// The frames that are surely speech. There are none except on a quiet set.
fn LeftOut.present(self) -> List<Compared> {
  @own().filter(sound => sound.frame.presence >= word_presence)
}

// How many of those are unlike all that the other take says there. Such a word needs no rise.
fn LeftOut.new_frames(self) -> Int {
  near = @other[max(@lacked_at - near_frames, 0)..min(@lacked_at + near_frames, @other.size)]
  @present().count(sound => near.all(beside => is_apart(sound, beside, new_difference)))
}

// The loud frames, or none at all if they have no rise.
fn LeftOut.loud_and_rising(self) -> List<Compared> {
  usual_power = @sounds.sum(sound => sound.frame.power) / F32(@sounds.size)
  loud = @own().filter(sound => {
    sound.frame.power >= loud_share * usual_power and sound.frame.loudness() >= least_loudness
  })

  // Heard forward, what comes before the first rise may be the echo of the word before.
  onset = loud.find_where(sound => sound.frame.rise() >= least_rise) else return []
  copy loud[if @is_backward { 0 } else { onset }..]
}

// The frames that have a soft voice, or none at all if they have no rise, or may be a consonant.
fn LeftOut.soft_and_rising(self) -> List<Compared> {
  soft = @own().filter(sound => sound.frame.is_dull and sound.frame.presence >= soft_presence)
  is_after_pause = @own()[0].frame.part is not :sound
  is_word = (is_after_pause or soft.size >= least_soft_frames)
    and soft.any(sound => sound.frame.rise() >= least_rise)
  if is_word { soft } else { [] }
}

// How many frames the last of these sounds lasts, not counting the few in which it dies away.
fn last_sound_frames(sounds: [Compared]) -> Int {
  last = sounds.get(sounds.size - 4) else return 0
  before = sounds[..sounds.size - 4].find_last_where(sound => is_apart(sound, last, same_vowel))
  (last.at - sounds[(before else -1) + 1].at).abs()
}

// Whether two frames would differ by more than `most`, if both were held.
fn is_apart(a: Compared, b: Compared, most: F32) -> Bool {
  difference(a.frame.held(), b.frame.held()) > most
}
