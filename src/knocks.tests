import random
import /bench/voice {
  Delivery, Phone, Recording, dulled, dying_away, natural_word, read_script, speak, tone,
  white_noise,
}
import ./spectrum { spectra }

// A word with a second of quiet before it, on a quiet set.
fn after_quiet(phones: [Phone], delivery: Delivery = Delivery { seed: 1 }) -> Recording {
  speak(phones, Delivery { ..delivery, lead_ms: 1000 }).with_noise(below_db: 30.0)
}

fn has_knock(recording: Recording) -> Bool {
  heard = spectra(recording.samples, recording.rate)
  without_knocks(heard, recording.samples, recording.rate) != heard
}

// Whether a sound leaves nothing in the quiet before the word that stands above the noise there.
fn leaves_nothing(sound: [F32], at_ms: Int, above_db: F64, rate: Int = 16_000) -> Bool {
  bare = after_quiet(read_script("mesa"), Delivery { seed: 1, rate })
  samples = bare.with_sound(sound, at: at_ms * rate / 1000, below_db: -above_db).samples
  loudest_before_word(without_knocks(spectra(samples, rate), samples, rate), rate)
    <= 1.5 * loudest_before_word(spectra(bare.samples, rate), rate)
}

fn loudest_before_word(heard: [Spectrum], rate: Int) -> F64 {
  heard[..in_frames(950, rate)].map(spectrum => math.sum(spectrum)).max() else 0.0
}

test "a knock leaves nothing behind at any rate, even if the take starts with it" {
  rate = each(8000, 44_100, 48_000)
  knock = dying_away(dulled(white_noise(rate / 2, seed: 3), above_hz: 1500.0, rate: rate))
  expect leaves_nothing(knock, at_ms: each(0, 20, 300), above_db: each(-20.0, 28.0), rate: rate)
}

test "a knock needn't fall evenly, and may ring at a few pitches" {
  var fading = white_noise(7000, seed: 3), ringing = tone(8000, hz: 180.0)
  for i, edit sample in fading { sample *= 1.0 - F32(i) / 7000.0 }
  for i, sample in tone(8000, hz: 470.0) { ringing[i] += sample }
  expect leaves_nothing(each(fading, dying_away(ringing)), at_ms: 300, above_db: 0.0)
}

test "a word that stands alone is no knock, however short or dark it is" {
  set_time_limit(120s)
  seed = each(0..300)
  var rng = random.new(seed)
  word = natural_word(edit rng, syllables: 1)
  vowel = [Phone { letter: "aeiou"[seed % 5], ms: rng.between(60, 140) }]
  delivery = Delivery { seed, pitch_hz: F64(rng.between(95, 260)) }
  expect not has_knock(after_quiet(word, delivery)) and not has_knock(after_quiet(vowel, delivery))
}

test "a word with no voice is no knock, if it's held at all" {
  word = read_script(each("S", "s", "h", "f", "ts", "Sh", "pst"))
  expect not has_knock(after_quiet(word, Delivery { seed: each(0..5) }))
}

test "a voice is no knock, though it dies away as one does" {
  bare = Delivery { seed: 3, pitch_hz: each(130.0, 215.0), lead_ms: 0, tail_ms: 0 }
  sigh = dying_away(speak([Phone { letter: "aeiou"[each(0..5)], ms: 450 }], bare).samples)
  expect not has_knock(after_quiet(read_script("mesa")).with_sound(sigh, at: 4000, below_db: 5.0))
}
