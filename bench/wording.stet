// Draws the words of a trial, and the ways in which an actor may say them.

import random
import ./voice { Phone, natural_word, paced }

// A word that lasts 300 ms or more, however the pace wanders.
pub fn full_word(edit rng: random.Rng) -> List<Phone> {
  loop {
    syllables = rng.between(1, 3)
    word = natural_word(edit rng, syllables)
    if word.sum(phone => phone.ms) >= 360 { return word }
  }
}

pub fn short_word(edit rng: random.Rng) -> List<Phone> {
  loop {
    word = natural_word(edit rng, syllables: 1)
    if word.sum(phone => phone.ms) < 300 { return word }
  }
}

pub fn syllable(edit rng: random.Rng) -> List<Phone> {
  [
    Phone { letter: "lrmnsSptkbdfh"[rng.below(13)], ms: 90 },
    Phone { letter: "aeoiui"[rng.below(6)], ms: 140 },
  ]
}

// A word that lasts about as long as a stray sound may, or a little longer.
pub fn clipped_word(edit rng: random.Rng) -> List<Phone> {
  vowel = Phone { letter: "aeiou"[rng.below(5)], ms: rng.between(75, 150) }
  if rng.chance(0.5) { return [vowel] }

  [Phone { letter: "ptkbdh"[rng.below(6)], ms: 70 }, vowel]
}

// A clipped word, or one of one or two syllables.
pub fn standalone_word(edit rng: random.Rng) -> List<Phone> {
  syllables = rng.below(3)
  if syllables == 0 { clipped_word(edit rng) } else { natural_word(edit rng, syllables) }
}

// Gives each phone from 85% to 118% of its length, which the usual limits can make up for.
pub fn wandering(phones: [Phone], edit rng: random.Rng) -> List<Phone> {
  phones.map(phone => Phone { ..phone, ms: phone.ms * rng.between(85, 118) / 100 })
}

pub fn drawn_out(word: [Phone], edit rng: random.Rng) -> List<Phone> {
  if rng.chance(0.5) { return paced(word, 0, word.size, percent: 250) }

  vowel = last_vowel(word)
  paced(word, vowel, vowel + 1, percent: 600)
}

pub fn last_vowel(word: [Phone]) -> Size {
  word.find_last_where(phone => phone.is_vowel()) else panic("a word has a vowel")
}

// Keeps the rhythm, and puts another vowel for each vowel and another consonant for each consonant.
pub fn reworded(phones: [Phone], edit rng: random.Rng) -> List<Phone> {
  phones.map(phone => {
    if phone.letter == ' ' { return phone }

    kind = if phone.is_vowel() { "aeiou" } else { "lrmnsSptkbdfh" }
    others = kind.bytes.filter(letter => letter != phone.letter)
    Phone { ..phone, letter: others[rng.below(others.size)] }
  })
}

pub fn drawn_fade_db(edit rng: random.Rng) -> F64 { F64(min(rng.between(6, 30), 20)) }
