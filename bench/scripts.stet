// What the two takes of a trial say, and the truth about them. Each function draws its words, and
// has them spoken. In trials.stet, each trial names one.

import random
import /src/takes { Both, both }
import ./judging { PhoneRun, Truth }
import ./scenes { Draw, Scene }
import ./staging { joined_at }
import ./voice { Phone, natural_line, natural_word, paced, quiet_for, softened, speak }
import ./wording {
  clipped_word, drawn_fade_db, drawn_out, full_word, last_vowel, reworded, standalone_word,
  syllable, wandering,
}

// Speaks the `odd` take's phones and the `plain` one's. The retake's pace wanders.
fn spoken(take draw: Draw, odd: [Phone], plain: [Phone], truth: Truth) -> Scene {
  said = both(which => if which == draw.odd { odd } else { plain })
  on_set = draw.on_set()
  retaken = wandering(said.retake, edit draw.rng)
  var in_studio = draw.in_studio(on_set)
  in_studio.lead_ms = draw.room_ms - draw.rng.below(500)
  takes = Both { original: speak(said.original, on_set), retake: speak(retaken, in_studio) }
  Scene { draw, takes, truth }
}

fn spoken_alike(take draw: Draw, phones: [Phone]) -> Scene { spoken(draw, phones, phones, :fits) }

fn run_at(from: Int, size: Int) -> PhoneRun { PhoneRun { from, to: from + size } }

// The line, with these phones between its head and its tail.
fn line_with(draw: Draw, middle: [Phone]) -> List<Phone> { draw.head + middle + draw.tail }

pub fn same_line(take draw: Draw) -> Scene { spoken_alike(draw, draw.line()) }

pub fn slow_long_line(take draw: Draw) -> Scene {
  line = natural_line(edit draw.rng, words: 20)
  spoken(draw, paced(line, 0, line.size, percent: 120), line, :fits)
}

pub fn clipped_words(take draw: Draw) -> Scene {
  var said = if draw.rng.chance(0.5) { draw.line() } else { clipped_word(edit draw.rng) }
  for _ in 0..draw.rng.between(1, 4) {
    word = clipped_word(edit draw.rng)
    said = joined_at(draw.end, said, word, pause_ms: draw.rng.between(250, 500)).0
  }

  spoken_alike(draw, said)
}

// In half of the lines, the syllables are all the same.
pub fn lone_syllables(take draw: Draw, has_extra: Bool) -> Scene {
  (first, is_repeated) = (syllable(edit draw.rng), draw.rng.chance(0.5))
  var said = copy first, longer = copy first, at = 0
  for _ in 0..draw.rng.between(1, 4) {
    word = if is_repeated { copy first } else { syllable(edit draw.rng) }
    said = longer
    (longer, at) = joined_at(draw.end, said, word, pause_ms: draw.rng.between(200, 500))
  }

  if not has_extra { return spoken_alike(draw, said) }

  // Any one of the same syllables could be the extra one.
  fault = if is_repeated { run_at(0, longer.size) } else { run_at(at, first.size) }
  spoken(draw, longer, said, :extra(fault))
}

pub fn lingering_end_word(take draw: Draw, gap_ms: Int) -> Scene {
  word = natural_word(edit draw.rng, syllables: 2)
  slow = drawn_out(word, edit draw.rng)
  (odd, at) = joined_at(draw.end, draw.line(), slow, gap_ms)
  (plain, _) = joined_at(draw.end, draw.line(), word, gap_ms)
  spoken(draw, odd, plain, :drags(run_at(at, word.size)))
}

pub fn held_end_consonant(take draw: Draw, letters: Str, within_db: F64 = F64.infinity()) -> Scene {
  letter = letters[draw.rng.below(letters.size)]
  (odd, at) = joined_at(draw.end, draw.line(), [Phone { letter, ms: 900 }], pause_ms: 0)
  (plain, _) = joined_at(draw.end, draw.line(), [Phone { letter, ms: 100 }], pause_ms: 0)
  (which, fault) = (draw.odd, run_at(at, 1))
  spoken(draw, odd, plain, :drags(fault)).needing(which, fault, within_db)
}

pub fn pause_in_one(take draw: Draw) -> Scene {
  ms = draw.rng.between(300, 1500)
  spoken(draw, line_with(draw, quiet_for(ms)), draw.line(), :drags(run_at(draw.head.size, 1)))
}

pub fn same_pause(take draw: Draw, least_ms: Int) -> Scene {
  ms = draw.rng.between(least_ms, 1500)
  spoken_alike(draw, line_with(draw, quiet_for(ms)))
}

pub fn longer_pause(take draw: Draw, least_ms: Int) -> Scene {
  ms = draw.rng.between(least_ms, 1500)
  longer_ms = 2 * ms + draw.rng.below(500)
  (odd, plain) = (line_with(draw, quiet_for(longer_ms)), line_with(draw, quiet_for(ms)))
  spoken(draw, odd, plain, :drags(run_at(draw.head.size, 1)))
}

pub fn extra_end_word(
  take draw: Draw,
  draw_word: fn(edit random.Rng) -> List<Phone>,
  gap_ms: Int,
  within_db: F64 = F64.infinity(),
) -> Scene {
  word = draw_word(edit draw.rng)
  (odd, at) = joined_at(draw.end, draw.line(), word, gap_ms)
  (which, fault) = (draw.odd, run_at(at, word.size))
  spoken(draw, odd, draw.line(), :extra(fault)).needing(which, fault, within_db)
}

pub fn extra_middle_word(take draw: Draw) -> Scene {
  word = full_word(edit draw.rng)
  spoken(draw, line_with(draw, word), draw.line(), :extra(run_at(draw.head.size, word.size)))
}

pub fn extra_word_in_pause(take draw: Draw) -> Scene {
  (word, ms) = (full_word(edit draw.rng), draw.rng.between(200, 500))
  odd = line_with(draw, quiet_for(ms) + word + quiet_for(ms))
  plain = line_with(draw, quiet_for(2 * ms + word.sum(phone => phone.ms)))
  spoken(draw, odd, plain, :extra(run_at(draw.head.size + 1, word.size)))
}

pub fn other_middle_word(take draw: Draw) -> Scene {
  word = full_word(edit draw.rng)
  other = reworded(word, edit draw.rng)
  fault = run_at(draw.head.size, word.size)
  spoken(draw, line_with(draw, word), line_with(draw, other), :differs(fault))
}

pub fn other_line(take draw: Draw) -> Scene {
  line = draw.line()
  other = reworded(line, edit draw.rng)
  spoken(draw, line, other, :differs(run_at(0, line.size)))
}

pub fn clipped_word_in_pause(take draw: Draw, late_ms: Int) -> Scene {
  word = clipped_word(edit draw.rng)
  word_in_pause(draw, word, late_ms)
}

pub fn soft_word_in_pause(take draw: Draw, late_ms: Int) -> Scene {
  word = softened(standalone_word(edit draw.rng), below_db: 18.0)
  place = run_at(draw.head.size + 1, word.size)
  var scene = word_in_pause(draw, word, late_ms)
  below_db = F64(scene.draw.rng.between(15, 23))
  scene.with_level(place, below_db)
}

fn word_in_pause(take draw: Draw, word: [Phone], late_ms: Int) -> Scene {
  (soon_ms, rest_ms) = (draw.rng.between(200, 400), draw.rng.between(650, 900))
  plain = line_with(draw, quiet_for(soon_ms) + word + quiet_for(rest_ms))
  if late_ms == 0 { return spoken_alike(draw, plain) }

  odd = line_with(draw, quiet_for(soon_ms + late_ms) + word + quiet_for(rest_ms - late_ms))
  spoken(draw, odd, plain, :shifts(run_at(draw.head.size, word.size + 2)))
}

pub fn soft_end_word(take draw: Draw, gap_ms: Int, late_ms: Int) -> Scene {
  word = softened(full_word(edit draw.rng), below_db: 18.0)
  (plain, _) = joined_at(draw.end, draw.line(), word, gap_ms)
  if late_ms == 0 { return spoken_alike(draw, plain) }

  (odd, _) = joined_at(draw.end, draw.line(), word, gap_ms + late_ms)
  gap = if draw.end is :start { word.size } else { draw.line().size }
  spoken(draw, odd, plain, :drags(run_at(gap, 1)))
}

pub fn softer_word(take draw: Draw, gap_ms: Int, other_lingers: Bool) -> Scene {
  syllables = if other_lingers { 2 } else { draw.rng.between(1, 3) }
  word = natural_word(edit draw.rng, syllables)
  soft = softened(word, below_db: F64(min(draw.rng.between(6, 24), 12)))
  line = draw.line()
  at = [0, draw.head.size, line.size][draw.rng.below(3)]
  (before, after) = (line[..at] + quiet_for(gap_ms), quiet_for(gap_ms) + line[at..])
  if not other_lingers {
    return spoken(draw, before + soft + after, before + word + after, :fits)
  }

  slow = drawn_out(word, edit draw.rng)
  spoken(draw, before + slow + after, before + soft + after, :drags(run_at(before.size, word.size)))
}

pub fn fading_word(take draw: Draw, lingers: Bool) -> Scene {
  word = full_word(edit draw.rng)
  fading(draw, word, from: 0, lingers: lingers)
}

// The word ends with a vowel that lasts from `least_ms` to `most_ms`.
pub fn fading_vowel(take draw: Draw, least_ms: Int, most_ms: Int, lingers: Bool) -> Scene {
  word = full_word(edit draw.rng)
  vowel = last_vowel(word)
  held = Phone { ..word[vowel], ms: draw.rng.between(least_ms, most_ms) }
  fading(draw, word[..vowel] + [held], from: vowel, lingers: lingers)
}

// A `word` comes after the head, and fades `from` one of its phones on.
fn fading(take draw: Draw, word: [Phone], from: Size, lingers: Bool) -> Scene {
  var odd = copy word
  vowel = last_vowel(word)
  if lingers {
    odd[vowel].ms += word[vowel].ms / 2 + draw.rng.between(350, 800)
  }

  // The other take may fade too, or only that one, if it has 300 ms for it.
  (db, other_db) = (drawn_fade_db(edit draw.rng), drawn_fade_db(edit draw.rng))
  (odd_db, plain_db) = if word[from..].sum(phone => phone.ms) >= 360 {
    [(db, 0.0), (0.0, db), (db, other_db)][draw.rng.below(3)]
  } else {
    (db, 0.0)
  }

  (which, phones) = (draw.odd, run_at(draw.head.size + from, word.size - from))
  truth: Truth = if lingers { :drags(phones) } else { :fits }
  spoken(draw, line_with(draw, odd), line_with(draw, word), truth)
    .trailing_off(which, phones, odd_db)
    .trailing_off(which.other(), phones, plain_db)
}

pub fn shouted_line(take draw: Draw, has_extra: Bool) -> Scene {
  edit rng = draw.rng
  count = rng.between(3, 12)
  (shout, below_db) = (rng.below(count), F64(rng.between(10, 25)))
  outer = if (draw.end is :start or shout == count - 1) and shout > 0 { 0 } else { count - 1 }
  drawn = rng.below(2 * count)
  lone = if drawn < count and drawn != shout { drawn } else { outer }

  var odd = List<Phone>(), plain = List<Phone>(), places = List<PhoneRun>()
  for i in 0..count {
    syllables = rng.between(1, 3)
    word = if i == lone { full_word(edit rng) } else { natural_word(edit rng, syllables) }
    said = softened(word, below_db: if i == shout { 0.0 } else { below_db })
      + quiet_for(if i < count - 1 { [0, 0, 90, 400][rng.below(4)] } else { 0 })
    places.push(run_at(odd.size, word.size))
    odd += said
    if i != lone or not has_extra { plain += said }
  }

  which = draw.odd
  var scene = spoken(draw, odd, plain, if has_extra { :extra(places[lone]) } else { :fits })
  for place in places { scene = scene.needing(which, place, db: 15.0) }
  scene
}
