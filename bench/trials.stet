// Draws pairs of takes whose right answer is known, for each thing that an actor may do in a
// retake.

import ./judging { Takes }
import ./scenes { Draw, Scene, redraw_step }
import ./scripts {
  clipped_word_in_pause, clipped_words, extra_end_word, extra_middle_word, extra_word_in_pause,
  fading_vowel, fading_word, held_end_consonant, lingering_end_word, lone_syllables, longer_pause,
  other_line, other_middle_word, pause_in_one, same_line, same_pause, shouted_line, slow_long_line,
  soft_end_word, soft_word_in_pause, softer_word,
}
import ./staging { Location, Stray }
import ./voice { natural_line, quiet_for }
import ./wording { full_word, short_word, syllable }

// `staged` says what each one is. They're in the order of the rows of rates.md.
pub type Trial =
  | good
  | strays
  | lingering
  | pause
  | full_end_word
  | short_end_word
  | middle_word
  | swapped_word
  | other_line
  | soft_word
  | late_soft_word
  | short_words
  | word_in_long_line
  | slow_long_line
  | held_consonant
  | claps
  | strays_in_pause
  | strays_in_long_pause
  | word_in_pause
  | late_word_in_pause
  | held_hum
  | end_syllable
  | softer_word
  | lingering_louder
  | knocks
  | knock_in_pause
  | knock_in_long_pause
  | knocks_for_word
  | sigh
  | sigh_in_pause
  | sigh_in_long_pause
  | sigh_for_word
  | soft_word_in_pause
  | late_soft_word_in_pause
  | sigh_for_end_word
  | vowel_trails_off
  | word_trails_off
  | lingers_trailing_off
  | shout
  | shout_and_sigh
  | shout_and_lone_word
  | syllables
  | extra_syllable

// Returns the same takes whenever it's given the same seed. The words don't depend on the location.
pub fn drawn_takes(trial: Trial, location: Location, seed: Int) -> Takes {
  stray = [Stray.beep, :footstep, :grunt, :breath][seed / 4 % 4]
  var draw = Draw(location, :silent, seed)
  gap_ms = [0, 0, 90, 300][draw.rng.below(4)]
  scene = staged(trial, draw, stray, gap_ms)

  // allow(may-not-terminate): many draws are loud enough.
  if scene.is_too_soft { return drawn_takes(trial, location, seed + redraw_step) }
  scene.finished()
}

// Each trial is what the takes say, and then what's done to them. A word that's added to the line
// is `gap_ms` from it. A knock comes once the takes are recorded, since its length includes its
// echo, and it mustn't set the noise's level.
fn staged(trial: Trial, take draw: Draw, stray: Stray, gap_ms: Int) -> Scene {
  (odd, plain, pause) = (draw.odd, draw.odd.other(), draw.head.size)
  match trial {
    // The same words, at a pace that wanders within the limits.
    :good => same_line(draw)
    // A line of twenty words is said at a pace that's near the limit throughout.
    :slow_long_line => slow_long_line(draw)
    // Both takes have up to five short words that stand alone, and maybe a line beside them.
    :short_words => clipped_words(draw)
    // The line is one to four syllables that stand alone.
    :syllables => lone_syllables(draw, has_extra: false)

    // One take holds its first or last word, or a vowel of it, for much longer.
    :lingering => lingering_end_word(draw, gap_ms)
    // One take holds a consonant at either end of the line for 800 ms longer.
    :held_consonant => held_end_consonant(draw, letters: "lmnsS")
    // The same, with an "m" or an "n" that's within 15 dB of the line.
    :held_hum => held_end_consonant(draw, letters: "mn", within_db: 15.0)
    // One take pauses for 300 ms or more.
    :pause => pause_in_one(draw)

    // One take has an extra word at either end, of 300 ms or more.
    :full_end_word => extra_end_word(draw, full_word, gap_ms)
    // The same, with a word of under 300 ms.
    :short_end_word => extra_end_word(draw, short_word, gap_ms)
    // The same, with a syllable of 230 ms within 15 dB of the line. Half of them have a dark vowel.
    :end_syllable => extra_end_word(draw, syllable, gap_ms, within_db: 15.0)
    // A line of syllables that stand alone has one more at either end, in one take.
    :extra_syllable => lone_syllables(draw, has_extra: true)
    // One take has an extra word of 300 ms or more in the middle.
    :middle_word => extra_middle_word(draw)
    // The same, anywhere inside a line of twenty.
    :word_in_long_line => extra_middle_word(with_twenty_words(draw))
    // The takes have different words in the middle, which last just as long.
    :swapped_word => other_middle_word(draw)
    // The takes have different lines, which last just as long.
    :other_line => other_line(draw)

    // A good retake, with beeps, footsteps, grunts or a breath outside one take's line.
    :strays => same_line(with_room(draw)).with_outside(odd, stray)
    // The same, with short sounds that are up to 40 dB louder than the line.
    :claps => same_line(with_room(draw)).with_claps_outside(odd)
    // Both takes pause. One has short sounds or a breath there, and the other may have a breath.
    :strays_in_pause =>
      same_pause(draw, least_ms: 300).with_in_both_pauses(stray, :breath, 0.5, pause)
    // The same, and one take's pause is at least twice as long.
    :strays_in_long_pause =>
      longer_pause(draw, least_ms: 500).with_in_both_pauses(stray, :breath, 0.5, pause)

    // A good retake, with knocks outside one take's line. They take from 100 to 500 ms to die away,
    // and start from 15 dB below the line to 40 dB above it.
    :knocks => same_line(with_room(draw)).recorded().with_outside(odd, :knock)
    // Both takes pause, and one has such a knock there. It may need 900 ms, at any pace.
    :knock_in_pause => same_pause(draw, least_ms: 1060).recorded().with_in_pause(odd, :knock, pause)
    // The same, and that take's pause is at least twice as long.
    :knock_in_long_pause =>
      longer_pause(draw, least_ms: 530).recorded().with_in_pause(odd, :knock, pause)
    // One take has an extra word at either end, of 300 ms or more, where the other has knocks.
    :knocks_for_word =>
      extra_end_word(with_room(draw), full_word, gap_ms).recorded().with_outside(plain, :knock)

    // A good retake, with a breath of any color outside one take's line. It may be a sigh.
    :sigh => same_line(with_room(draw)).with_outside(odd, :sigh)
    // Both takes pause. One has such a breath there, and the other may have another.
    :sigh_in_pause => same_pause(draw, least_ms: 500).with_in_both_pauses(:sigh, :sigh, 0.75, pause)
    // The same, and one take's pause is at least twice as long.
    :sigh_in_long_pause =>
      longer_pause(draw, least_ms: 500).with_in_both_pauses(:sigh, :sigh, 0.75, pause)
    // One take has a word in a pause, where the other has such a breath.
    :sigh_for_word => extra_word_in_pause(draw).with_in_pause(plain, :sigh, pause)
    // The same, with a word of 300 ms or more at either end.
    :sigh_for_end_word =>
      extra_end_word(with_room(draw), full_word, gap_ms).with_outside(plain, :sigh)

    // Both takes have a short word that stands alone in a pause.
    :word_in_pause => clipped_word_in_pause(draw, late_ms: 0)
    // The same, and it comes 400 ms later in one of them, though the pause lasts as long.
    :late_word_in_pause => clipped_word_in_pause(draw, late_ms: 400)
    // Those two again, with any word that's from 15 to 23 dB below the line.
    :soft_word_in_pause => soft_word_in_pause(draw, late_ms: 0)
    :late_soft_word_in_pause => soft_word_in_pause(draw, late_ms: 400)

    // Both takes start or end on a word that's 18 dB down.
    :soft_word => soft_end_word(draw, gap_ms, late_ms: 0)
    // The same, and it's 600 ms further from the rest in one of them.
    :late_soft_word => soft_end_word(draw, gap_ms, late_ms: 600)
    // A good retake, where one take says a word up to 12 dB softer, anywhere in the line.
    :softer_word => softer_word(draw, gap_ms, other_lingers: false)
    // The same, and the other take lingers on that word.
    :lingering_louder => softer_word(draw, gap_ms, other_lingers: true)

    // Both takes hold the last vowel of the line, or the last before a pause, for 300 ms or more.
    // It fades by up to 20 dB in one take or both.
    :vowel_trails_off => fading_vowel(with_stop(draw), least_ms: 360, most_ms: 1200, lingers: false)
    // The same, where a whole word fades and no vowel is held.
    :word_trails_off => fading_word(with_stop(draw), lingers: false)
    // One take lingers on such a vowel or word.
    :lingers_trailing_off => {
      var stopped = with_stop(draw)
      if stopped.rng.chance(0.3) { return fading_word(stopped, lingers: true) }
      fading_vowel(stopped, least_ms: 150, most_ms: 450, lingers: true)
    }

    // Both takes shout one word, from 10 to 25 dB over the rest, which are within 15 dB of the
    // line.
    :shout => shouted_line(draw, has_extra: false)
    // The same, with a breath of any color outside one take's line.
    :shout_and_sigh => shouted_line(with_room(draw), has_extra: false).with_outside(odd, :sigh)
    // The same shout, and one take lacks another word of 300 ms or more, at either end or inside.
    :shout_and_lone_word => shouted_line(draw, has_extra: true)
  }
}

// Leaves room for stray sounds around the line.
fn with_room(take draw: Draw) -> Draw { Draw { ..draw, room_ms: 1500 } }

// Makes the head the whole line, or else has a pause follow it.
fn with_stop(take draw: Draw) -> Draw {
  match draw.end {
    :end => (draw.head, draw.tail) = (draw.line(), [])
    :start => draw.tail = quiet_for(draw.rng.between(250, 900)) + draw.tail
  }

  draw
}

fn with_twenty_words(take draw: Draw) -> Draw {
  count = draw.rng.between(1, 19)
  draw.head = natural_line(edit draw.rng, count)
  draw.tail = natural_line(edit draw.rng, 20 - count)
  draw
}
