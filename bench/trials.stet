// Draws pairs of takes whose right answer is known, for each thing that an actor may do in a
// retake.

import random
import /retake { Take }
import ./judging { PhoneRun, Takes, Truth }
import ./staging {
  LineEnd, Location, Stray, joined_at, recorded_at, with_claps, with_pause, with_strays,
  with_strays_in_pause,
}
import ./voice { Delivery, Phone, natural_line, natural_word, paced, softened, speak }
import ./wording {
  clipped_word, drawn_fade_db, drawn_out, full_word, reworded, short_word, standalone_word,
  syllable, wandering,
}

pub type Trial =
  // The same words, at a pace that wanders within the limits.
  | good
  // The same, with beeps, footsteps, grunts or a breath outside one take's line.
  | strays
  // One take holds its first or last word, or a vowel of it, for much longer.
  | lingering
  // One take pauses for 300 ms or more.
  | pause
  // One take has an extra word at either end, of 300 ms or more.
  | full_end_word
  // The same, with a word of under 300 ms.
  | short_end_word
  // One take has an extra word of 300 ms or more in the middle.
  | middle_word
  // The takes have different words in the middle, which last just as long.
  | swapped_word
  // The takes have different lines, which last just as long.
  | other_line
  // Both takes start or end on a word that's 18 dB down.
  | soft_word
  // The same, and it's 600 ms further from the rest in one of them.
  | late_soft_word
  // Both takes have up to five short words that stand alone, and maybe a line beside them.
  | short_words
  // One take has an extra word of 300 ms or more, anywhere inside a line of twenty.
  | word_in_long_line
  // A line of twenty words is said at a pace that's near the limit throughout.
  | slow_long_line
  // One take holds a consonant at either end of the line for 800 ms longer.
  | held_consonant
  // A good retake, with short sounds outside one take's line that are up to 40 dB louder than it.
  | claps
  // Both takes pause. One has short sounds or a breath there, and the other may have a breath.
  | strays_in_pause
  // The same, and one take's pause is at least twice as long.
  | strays_in_long_pause
  // Both takes have a short word that stands alone in a pause.
  | word_in_pause
  // The same, and it comes 400 ms later in one of them, though the pause lasts as long.
  | late_word_in_pause
  // One take holds an "m" or an "n" at either end for 800 ms longer, within 15 dB of the line.
  | held_hum
  // One take has an extra syllable of 230 ms at either end, within 15 dB of the line. Half of them
  // have a dark vowel.
  | end_syllable
  // A good retake, where one take says a word up to 12 dB softer, anywhere in the line.
  | softer_word
  // The same, and the other take lingers on that word.
  | lingering_louder
  // A good retake, with knocks outside one take's line. They take from 100 to 500 ms to die away,
  // and start from 15 dB below the line to 40 dB above it.
  | knocks
  // Both takes pause, and one has such a knock there.
  | knock_in_pause
  // The same, and that take's pause is at least twice as long.
  | knock_in_long_pause
  // One take has an extra word at either end, of 300 ms or more, where the other has knocks.
  | knocks_for_word
  // A good retake, with a breath of any color outside one take's line. It may be a sigh.
  | sigh
  // Both takes pause. One has such a breath there, and the other may have another.
  | sigh_in_pause
  // The same, and one take's pause is at least twice as long.
  | sigh_in_long_pause
  // One take has a word in a pause, where the other has such a breath.
  | sigh_for_word
  // Both takes have a word in a pause that's from 15 to 23 dB below the line.
  | soft_word_in_pause
  // The same, and it comes 400 ms later in one of them, though the pause lasts as long.
  | late_soft_word_in_pause
  // One take has an extra word at either end, of 300 ms or more, where the other has a breath of
  // any color.
  | sigh_for_end_word
  // Both takes hold the last vowel of the line, or the last before a pause, for 300 ms or more. It
  // fades by up to 20 dB in one take or both.
  | vowel_trails_off
  // The same, where a whole word fades and no vowel is held.
  | word_trails_off
  // One take lingers on such a vowel or word.
  | lingers_trailing_off
  // Both takes shout one word, from 10 to 25 dB over the rest, which are within 15 dB of the line.
  | shout
  // The same, with a breath of any color outside one take's line.
  | shout_and_sigh
  // The same shout, and one take lacks another word of 300 ms or more, at either end or inside.
  | shout_and_lone_word
  // The line is one to four syllables that stand alone. In half of the lines they're all the same.
  | syllables
  // The same, and one take has another such syllable at either end.
  | extra_syllable

// Returns the same takes whenever it's given the same seed. The words don't depend on the location.
pub fn drawn_takes(trial: Trial, location: Location, seed: Int) -> Takes {
  var rng = random.new(seed)
  (which, end) = (Take.all[seed % 2], LineEnd.all[seed / 2 % 2])
  Script { odd, plain, truth, fade, heard } = drawn_script(trial, end, edit rng)
  (first, second) = if which is :original { (odd, plain) } else { (plain, odd) }

  (rate, pitch_hz) = (location.rate, F64(rng.between(110, 230)))
  room_ms = if trial is :strays | :claps | :knocks | :knocks_for_word | :sigh | :sigh_for_end_word
      | :shout_and_sigh {
    1500
  } else {
    600
  }

  set_ms = if location is :noisy_room_cut_close { 0 } else { room_ms }
  var original = speak(first, Delivery {
    seed: rng.below(1000),
    rate,
    pitch_hz,
    lead_ms: set_ms,
    tail_ms: set_ms,
  })

  var retake = speak(wandering(second, edit rng), Delivery {
    seed: 1000 + rng.below(1000),
    rate,
    pitch_hz: pitch_hz * F64(rng.between(88, 113)) / 100.0,
    lead_ms: room_ms - rng.below(500),
    tail_ms: room_ms,
  })

  if fade is some(Fade { phones, odd_db, plain_db }) {
    (set_db, studio_db) = if which is :original { (odd_db, plain_db) } else { (plain_db, odd_db) }
    original = original.trailing_off(phones.from, phones.to, set_db)
    retake = retake.trailing_off(phones.from, phones.to, studio_db)
  }

  odd_take = if which is :original { original } else { retake }
  if heard.any(word => odd_take.below_line_db(word.from, word.to) > 15.0) {
    // allow(may-not-terminate): many draws are loud enough.
    return drawn_takes(trial, location, seed + 1_000_000)
  }

  (kind, other_kind) = if trial is :sigh | :sigh_in_pause | :sigh_in_long_pause | :shout_and_sigh {
    (Stray.sigh, Stray.sigh)
  } else {
    ([Stray.beep, :footstep, :grunt, :breath][seed / 4 % 4], Stray.breath)
  }

  match (trial, which) {
    (:strays | :sigh | :shout_and_sigh, :original) =>
      original = with_strays(original, kind, end, edit rng)
    (:strays | :sigh | :shout_and_sigh, :retake) =>
      retake = with_strays(retake, kind, end, edit rng)
    (:claps, :original) => original = with_claps(original, end, edit rng)
    (:claps, :retake) => retake = with_claps(retake, end, edit rng)
    (:strays_in_pause | :strays_in_long_pause | :sigh_in_pause | :sigh_in_long_pause, _) => {
      pause = pause_in(first)
      (set_kind, studio_kind) = if which is :original {
        (kind, other_kind)
      } else {
        (other_kind, kind)
      }

      has_both = rng.chance(if kind is :sigh { 0.75 } else { 0.5 })
      if which is :original or has_both {
        original = with_strays_in_pause(original, set_kind, pause, edit rng)
      }

      if which is :retake or has_both {
        retake = with_strays_in_pause(retake, studio_kind, pause, edit rng)
      }
    }
    (:sigh_for_end_word, :original) => retake = with_strays(retake, :sigh, end, edit rng)
    (:sigh_for_end_word, :retake) => original = with_strays(original, :sigh, end, edit rng)
    (:sigh_for_word, :original) =>
      retake = with_strays_in_pause(retake, :sigh, pause_in(second), edit rng)
    (:sigh_for_word, :retake) =>
      original = with_strays_in_pause(original, :sigh, pause_in(first), edit rng)
    (:soft_word_in_pause | :late_soft_word_in_pause, _) => {
      from = first.find_where(phone => phone.below_db > 0.0) else panic("the line has a soft word")
      to = from + first.count(phone => phone.below_db > 0.0)
      below_db = F64(rng.between(15, 23))
      original = original.with_level(from, to, below_db)
      retake = retake.with_level(from, to, below_db)
    }
    else => {}
  }

  // A knock comes last, since its length includes its echo, and it mustn't set the noise's level.
  original = recorded_at(location, original)
  match (trial, which) {
    (:knocks, :original) | (:knocks_for_word, :retake) =>
      original = with_strays(original, :knock, end, edit rng)
    (:knocks, :retake) | (:knocks_for_word, :original) =>
      retake = with_strays(retake, :knock, end, edit rng)
    (:knock_in_pause | :knock_in_long_pause, :original) =>
      original = with_strays_in_pause(original, :knock, pause_in(first), edit rng)
    (:knock_in_pause | :knock_in_long_pause, :retake) =>
      retake = with_strays_in_pause(retake, :knock, pause_in(second), edit rng)
    else => {}
  }

  Takes { original, retake, which, truth }
}

fn pause_in(phones: [Phone]) -> Size {
  phones.find_max_by(phone => phone.ms) else panic("the line has a pause")
}

// What the two takes say. The truth is about the `odd` one, and so are the words that have to be
// `heard`, within 15 dB of its line.
data Script {
  odd: List<Phone>,
  plain: List<Phone>,
  truth: Truth,
  fade: Fade? = none,
  heard: List<PhoneRun> = [],
}

// How far some phones fade in each take.
data Fade { phones: PhoneRun, odd_db: F64, plain_db: F64 }

fn drawn_script(trial: Trial, end: LineEnd, edit rng: random.Rng) -> Script {
  (head_words, tail_words) = (rng.between(1, 3), rng.between(1, 3))
  (head, tail) = (natural_line(edit rng, head_words), natural_line(edit rng, tail_words))
  line = head + tail
  gap_ms = [0, 0, 90, 300][rng.below(4)]
  match trial {
    :good | :strays | :claps | :knocks | :sigh => Script { odd: line, plain: line, truth: :fits }
    :lingering => {
      word = natural_word(edit rng, syllables: 2)
      (odd, at) = joined_at(end, line, drawn_out(word, edit rng), gap_ms)
      Script {
        odd,
        plain: joined_at(end, line, word, gap_ms).0,
        truth: :drags(PhoneRun { from: at, to: at + word.size }),
      }
    }
    :pause => Script {
      odd: with_pause(line, head.size, ms: rng.between(300, 1500)),
      plain: line,
      truth: :drags(PhoneRun { from: head.size, to: head.size + 1 }),
    }
    :full_end_word | :knocks_for_word | :sigh_for_end_word | :short_end_word | :end_syllable => {
      word = match trial {
        :full_end_word | :knocks_for_word | :sigh_for_end_word => full_word(edit rng)
        :short_end_word => short_word(edit rng)
        else => syllable(edit rng)
      }

      (odd, at) = joined_at(end, line, word, gap_ms)
      fault = PhoneRun { from: at, to: at + word.size }
      Script {
        odd,
        plain: line,
        truth: :extra(fault),
        heard: if trial is :end_syllable { [fault] } else { [] },
      }
    }
    :middle_word | :swapped_word => {
      word = full_word(edit rng)
      (odd, fault) = (head + word + tail, PhoneRun { from: head.size, to: head.size + word.size })
      if trial is :middle_word { return Script { odd, plain: line, truth: :extra(fault) } }

      Script { odd, plain: head + reworded(word, edit rng) + tail, truth: :differs(fault) }
    }
    :other_line => Script {
      odd: line,
      plain: reworded(line, edit rng),
      truth: :differs(PhoneRun { from: 0, to: line.size }),
    }
    :soft_word | :late_soft_word => {
      word = softened(full_word(edit rng), below_db: 18.0)
      (plain, _) = joined_at(end, line, word, gap_ms)
      if trial is :soft_word { return Script { odd: plain, plain, truth: :fits } }

      at = if end is :start { word.size } else { line.size }
      Script {
        odd: joined_at(end, line, word, gap_ms + 600).0,
        plain,
        truth: :drags(PhoneRun { from: at, to: at + 1 }),
      }
    }
    :short_words => {
      var said = if rng.chance(0.5) { line } else { clipped_word(edit rng) }
      for _ in 0..rng.between(1, 4) {
        word = clipped_word(edit rng)
        said = joined_at(end, said, word, pause_ms: rng.between(250, 500)).0
      }

      Script { odd: said, plain: said, truth: :fits }
    }
    :word_in_long_line => {
      count = rng.between(1, 19)
      (before, after) = (natural_line(edit rng, count), natural_line(edit rng, 20 - count))
      word = full_word(edit rng)
      Script {
        odd: before + word + after,
        plain: before + after,
        truth: :extra(PhoneRun { from: before.size, to: before.size + word.size }),
      }
    }
    :slow_long_line => {
      long = natural_line(edit rng, words: 20)
      Script { odd: paced(long, 0, long.size, percent: 120), plain: long, truth: :fits }
    }
    :held_consonant | :held_hum => {
      letter = if trial is :held_hum { "mn"[rng.below(2)] } else { "lmnsS"[rng.below(5)] }
      (odd, at) = joined_at(end, line, [Phone { letter, ms: 900 }], pause_ms: 0)
      fault = PhoneRun { from: at, to: at + 1 }
      Script {
        odd,
        plain: joined_at(end, line, [Phone { letter, ms: 100 }], pause_ms: 0).0,
        truth: :drags(fault),
        heard: if trial is :held_hum { [fault] } else { [] },
      }
    }
    :strays_in_pause | :strays_in_long_pause | :knock_in_pause | :knock_in_long_pause
        | :sigh_in_pause | :sigh_in_long_pause => {
      // The longest knock needs 900 ms, however the pace wanders.
      least_ms = match trial {
        :strays_in_pause => 300
        :knock_in_pause => 1060
        :knock_in_long_pause => 530
        else => 500
      }

      ms = rng.between(least_ms, 1500)
      plain = with_pause(line, head.size, ms)
      if trial is :strays_in_pause | :knock_in_pause | :sigh_in_pause {
        return Script { odd: plain, plain, truth: :fits }
      }

      Script {
        odd: with_pause(line, head.size, ms: 2 * ms + rng.below(500)),
        plain,
        truth: :drags(PhoneRun { from: head.size, to: head.size + 1 }),
      }
    }
    :softer_word | :lingering_louder => {
      syllables = if trial is :softer_word { rng.between(1, 3) } else { 2 }
      word = natural_word(edit rng, syllables)
      soft = softened(word, below_db: F64(min(rng.between(6, 24), 12)))
      gap = [Phone { letter: ' ', ms: gap_ms }]
      at = [0, head.size, line.size][rng.below(3)]
      (before, after) = (line[..at] + gap, gap + line[at..])
      if trial is :softer_word {
        return Script { odd: before + soft + after, plain: before + word + after, truth: :fits }
      }

      Script {
        odd: before + drawn_out(word, edit rng) + after,
        plain: before + soft + after,
        truth: :drags(PhoneRun { from: before.size, to: before.size + word.size }),
      }
    }
    :word_in_pause | :late_word_in_pause | :soft_word_in_pause | :late_soft_word_in_pause => {
      word = if trial is :word_in_pause | :late_word_in_pause {
        clipped_word(edit rng)
      } else {
        softened(standalone_word(edit rng), below_db: 18.0)
      }

      (soon_ms, rest_ms) = (rng.between(200, 400), rng.between(650, 900))
      plain = with_pause(head, head.size, soon_ms) + with_pause(word, word.size, rest_ms) + tail
      if trial is :word_in_pause | :soft_word_in_pause {
        return Script { odd: plain, plain, truth: :fits }
      }

      Script {
        odd: with_pause(head, head.size, soon_ms + 400)
          + with_pause(word, word.size, rest_ms - 400)
          + tail,
        plain,
        truth: :shifts(PhoneRun { from: head.size, to: head.size + word.size + 2 }),
      }
    }
    :sigh_for_word => {
      (word, ms) = (full_word(edit rng), rng.between(200, 500))
      Script {
        odd: with_pause(head, head.size, ms) + with_pause(word, word.size, ms) + tail,
        plain: with_pause(line, head.size, ms: 2 * ms + word.sum(phone => phone.ms)),
        truth: :extra(PhoneRun { from: head.size + 1, to: head.size + 1 + word.size }),
      }
    }
    :vowel_trails_off | :word_trails_off | :lingers_trailing_off => {
      if end is :end {
        return trailing_script(trial, line, after: [], rng: edit rng)
      }

      pause = Phone { letter: ' ', ms: rng.between(250, 900) }
      trailing_script(trial, head, after: [pause] + tail, rng: edit rng)
    }
    :shout | :shout_and_sigh | :shout_and_lone_word => shouted_script(trial, end, edit rng)
    :syllables | :extra_syllable => {
      (first, is_repeated) = (syllable(edit rng), rng.chance(0.5))
      var said = copy first, longer = copy first, at = 0
      for _ in 0..rng.between(1, 4) {
        word = if is_repeated { copy first } else { syllable(edit rng) }
        said = longer
        (longer, at) = joined_at(end, said, word, pause_ms: rng.between(200, 500))
      }

      if trial is :syllables { return Script { odd: said, plain: said, truth: :fits } }

      // Any one of the same syllables could be the extra one.
      fault = if is_repeated {
        PhoneRun { from: 0, to: longer.size }
      } else {
        PhoneRun { from: at, to: at + first.size }
      }

      Script { odd: longer, plain: said, truth: :extra(fault) }
    }
  }
}

fn shouted_script(trial: Trial, end: LineEnd, edit rng: random.Rng) -> Script {
  count = rng.between(3, 12)
  (shout, below_db) = (rng.below(count), F64(rng.between(10, 25)))
  outer = if (end is :start or shout == count - 1) and shout > 0 { 0 } else { count - 1 }
  drawn = rng.below(2 * count)
  lone = if drawn < count and drawn != shout { drawn } else { outer }

  var script = Script { odd: [], plain: [], truth: :fits }
  for i in 0..count {
    syllables = rng.between(1, 3)
    word = if i == lone { full_word(edit rng) } else { natural_word(edit rng, syllables) }
    said = softened(word, below_db: if i == shout { 0.0 } else { below_db })
      + [Phone { letter: ' ', ms: if i < count - 1 { [0, 0, 90, 400][rng.below(4)] } else { 0 } }]
    place = PhoneRun { from: script.odd.size, to: script.odd.size + word.size }
    script.odd += said
    script.heard.push(place)
    if i == lone and trial is :shout_and_lone_word {
      script.truth = :extra(place)
    } else {
      script.plain += said
    }
  }

  script
}

// A word that fades, between the phones `before` and `after` it.
fn trailing_script(trial: Trial, before: [Phone], after: [Phone], edit rng: random.Rng) -> Script {
  is_whole = trial is :word_trails_off or (trial is :lingers_trailing_off and rng.chance(0.3))
  var word = full_word(edit rng)
  vowel = word.find_last_where(phone => phone.is_vowel()) else panic("a word has a vowel")
  if not is_whole {
    word.truncate(vowel + 1)
    word[vowel].ms = if trial is :vowel_trails_off {
      rng.between(360, 1200)
    } else {
      rng.between(150, 450)
    }
  }

  var odd = copy word
  if trial is :lingers_trailing_off { odd[vowel].ms += word[vowel].ms / 2 + rng.between(350, 800) }

  // The other take may fade too, or only that one, if it has 300 ms for it.
  phones = PhoneRun {
    from: before.size + if is_whole { 0 } else { vowel },
    to: before.size + word.size,
  }

  (db, other_db) = (drawn_fade_db(edit rng), drawn_fade_db(edit rng))
  (odd_db, plain_db) = if is_whole or word[vowel].ms >= 360 {
    [(db, 0.0), (0.0, db), (db, other_db)][rng.below(3)]
  } else {
    (db, 0.0)
  }

  Script {
    odd: before + odd + after,
    plain: before + word + after,
    truth: if trial is :lingers_trailing_off { :drags(phones) } else { :fits },
    fade: Fade { phones, odd_db, plain_db },
  }
}
