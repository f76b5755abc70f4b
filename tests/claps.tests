// A short sound changes nothing, even if it's far louder than the line.

import random
import /bench/staging { LineEnd, joined_at }
import /bench/voice {
  Delivery, Phone, Recording, as_samples, drawn_line, drawn_word, paced, read_script, speak, tone,
  white_noise,
}
import /retake { sync_tolerance_ms }
import ./answers { overlaps, refusal, worst_miss_ms }
import ./recordings {
  Session, before_the_hiss, in_studio, line, on_set, paused_for, roomy_takes, staccato,
}

// The phones on set, after 80 ms of noise that's `above_db` louder than they are.
fn after_a_clap(phones: [Phone], above_db: F64) -> Recording {
  speak(phones, Delivery { seed: 1, lead_ms: 1500 })
    .with_sound(white_noise(as_samples(80), seed: 3), at: as_samples(500), below_db: -above_db)
    .with_noise(below_db: 30.0)
}

test "a clapperboard is no part of the line" {
  word = read_script("tumanu")
  expect worst_miss_ms(after_a_clap(word, above_db: 30.0), in_studio(word)) <= sync_tolerance_ms
  expect worst_miss_ms(after_a_clap(line, above_db: 20.0), in_studio(line)) <= sync_tolerance_ms
}

fn clapped(recording: Recording, end: LineEnd, above_db: F64, edit rng: random.Rng) -> Recording {
  clap = white_noise(as_samples(rng.between(60, 100)), seed: rng.below(1000))
  quiet = as_samples(rng.between(200, 1200))
  at = match end {
    :start => recording.boundaries[0] - quiet - clap.size
    :end => recording.boundaries[recording.phones.size] + quiet
  }

  recording.with_sound(clap, at, below_db: -above_db)
}

test "claps in either take or both change neither the fit nor the refusal, however short the line" {
  set_time_limit(120s)
  (has_set, has_studio) = each((true, false), (false, true), (true, true))
  var rng = random.new(each(0..12))
  words = [drawn_line(edit rng), staccato("oia", [100; 3]), staccato("e", [100])][rng.below(3)]
  (end, above_db) = (LineEnd.all[rng.below(2)], F64(rng.between(20, 40)))
  (longer, at) = joined_at(end, words, drawn_word(edit rng, syllables: 2), pause_ms: 300)
  for retaken in [words, longer] {
    var (original, retake) = roomy_takes(words, retaken, (none, none), end, edit rng)
    if has_set { original = clapped(original, end, above_db, edit rng) }
    if has_studio { retake = clapped(retake, end, above_db, edit rng) }
    if retaken == words {
      expect worst_miss_ms(original, retake) <= sync_tolerance_ms
    } else {
      expect refusal(original, retake) is some(:sounds_different(spot))
        and overlaps(spot, :retake, retake.start_ms(at), retake.start_ms(at + 4))
    }
  }
}

test "a sound in a pause changes nothing, though it's 40 dB louder than the line" {
  grunt = speak([Phone { letter: 'e', ms: 90 }], Delivery { seed: 3, lead_ms: 0, tail_ms: 0 })
  sound =
    each(white_noise(as_samples(80), seed: 3), tone(as_samples(80), hz: 1000.0), grunt.samples)
  phones = paused_for(1000)
  (original, retake) = (on_set(phones), in_studio(phones))
  expect worst_miss_ms(original.with_sound(sound, at: as_samples(2000), below_db: -40.0), retake)
    <= sync_tolerance_ms
  expect worst_miss_ms(original, retake.with_sound(sound, at: as_samples(1500), below_db: -40.0))
    <= sync_tolerance_ms
}

test "beeps and a clap change nothing at any sample rate or gain" {
  (rate, gain) = (each(8000, 44_100, 48_000), F32(each(1e-12, 32_768.0)))
  original = before_the_hiss(line, Session { rate })
    .with_sound(white_noise(rate / 50, seed: 1), at: rate / 10, below_db: -20.0)
    .with_noise(below_db: 30.0)
  var retake = speak(paced(line, 10, 15, percent: 128), Delivery { seed: 2, rate, lead_ms: 9000 })
  for i in 0..30 {
    beep = tone(rate / 10, hz: 1000.0, rate: rate)
    retake = retake.with_sound(beep, at: i * rate * 3 / 10, below_db: 0.0)
  }

  expect worst_miss_ms(original, retake.amplified(gain)) <= 20
}
