// The lines that the tests say, and the two places where they're recorded.

import random
import /bench/staging { LineEnd, Stray, with_strays }
import /bench/voice {
  Delivery, Phone, Recording, as_samples, dulled, dying_away, paced, quiet_for, read_script, speak,
  tone, usual_rate, white_noise,
}
import /retake { Take }

// Its words are the phones 0..4, 5..9 and 10..15.
pub const line = read_script("Sori mesa lunis")

// Two sentences, with the phones of a `pause` between them. That starts at 1.610 s on set, and at
// 1.110 s in the studio.
pub fn paused_line(pause: [Phone]) -> List<Phone> {
  read_script("Sori mesa") + pause + read_script("lunis mora")
}

pub fn paused_for(ms: Int) -> List<Phone> { paused_line(quiet_for(ms)) }

// What an original and its retake share. The original has the `seed`, and the retake has the next.
pub data Session { seed: Int = 1, rate: Int = usual_rate }

pub fn at_48k(seed: Int) -> Session { Session { seed, rate: 48_000 } }

pub fn before_the_hiss(phones: [Phone], session: Session = Session {}) -> Recording {
  speak(phones, Delivery { seed: session.seed, rate: session.rate, lead_ms: 600 })
}

pub fn on_set(phones: [Phone], session: Session = Session {}) -> Recording {
  before_the_hiss(phones, session).with_noise(below_db: 30.0)
}

// The actor starts half a second earlier than on the set, in a slightly higher voice.
pub fn in_studio(phones: [Phone], session: Session = Session {}, lead_ms: Int = 100) -> Recording {
  Session { seed, rate } = session
  speak(phones, Delivery { seed: seed + 1, rate, pitch_hz: 215.0, lead_ms, tail_ms: 500 })
}

// A stretch of one sample value and its negative, which alternate at some pitch.
pub data Buzz { level: F32, period: u8, length: u8 }

pub fn Buzz.samples(self) -> List<F32> {
  List.filled_by(Int(@length) * 8, i => {
    if i / (Int(@period) + 1) % 2 == 0 { @level } else { -@level }
  })
}

pub fn lingering() -> Recording { in_studio(paced(line, 10, 15, percent: 128)) }

// The phones in the studio, after three beeps at the line's level.
pub fn cued(phones: [Phone]) -> Recording {
  var retake = in_studio(phones, lead_ms: 3500)
  for ms in [500, 1500, 2500] {
    retake = retake.with_sound(tone(as_samples(80), hz: 1000.0), at: as_samples(ms), below_db: 0.0)
  }

  retake
}

pub fn with_knock(recording: Recording, ms: Int, at_ms: Int, below_db: F64 = 5.0) -> Recording {
  knock = dying_away(dulled(white_noise(as_samples(ms), seed: 3), above_hz: 1500.0))
  recording.with_sound(knock, at: as_samples(at_ms), below_db: below_db)
}

// Returns the original and the retake, where `which` has the `odd` phones and the other the
// `plain`.
pub fn takes_where(which: Take, odd: [Phone], plain: [Phone]) -> (Recording, Recording) {
  match which {
    :original => (on_set(odd), in_studio(plain))
    :retake => (on_set(plain), in_studio(odd))
  }
}

// Vowels of these lengths, with 350 ms between them.
pub fn staccato(vowels: Str, lengths: [Int]) -> List<Phone> {
  List
    .filled_by(vowels.size, i => List.filled(1, Phone { letter: vowels[i], ms: lengths[i] }))
    .join([Phone { letter: ' ', ms: 350 }])
}

// Returns an original and a retake, with room for stray sounds around them.
pub fn roomy_takes(
  original: [Phone],
  retake: [Phone],
  strays: (Stray?, Stray?),
  end: LineEnd,
  edit rng: random.Rng,
) -> (Recording, Recording) {
  var set = speak(original, Delivery { seed: 1, lead_ms: 1500, tail_ms: 1500 })
  var studio = speak(retake, Delivery { seed: 2, pitch_hz: 215.0, lead_ms: 1600, tail_ms: 1500 })
  if strays.0 is some(kind) { set = with_strays(set, kind, end, edit rng) }
  if strays.1 is some(kind) { studio = with_strays(studio, kind, end, edit rng) }
  (set.with_noise(below_db: 30.0), studio)
}

// The paused line on set, before its hiss is added. The pause runs from 1.610 to 2.610 s.
pub fn dry_paused_line() -> Recording { before_the_hiss(paused_for(1000)) }
