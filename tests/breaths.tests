// A breath around the line or in a pause changes nothing.

import random
import /bench/staging { joined_at, with_pause, with_strays_in_pause }
import /bench/voice {
  Delivery, Phone, Recording, as_samples, paced, read_script, resonating, speak, white_noise,
}
import /retake { sync_tolerance_ms }
import ./answers { blames_pause, refusal, worst_miss_ms }
import ./recordings { before_the_hiss, dry_paused_line, in_studio, line, on_set, paused_for }

test "a breath or a click before the line isn't taken for a word" {
  var retake = in_studio(read_script("hhh  ") + line)
  for edit sample in retake.samples[..retake.boundaries[5]] { sample *= 0.5 }
  retake.boundaries.remove_range(0, 5)
  retake.samples[500] = 1.0
  expect worst_miss_ms(on_set(line), retake) <= 20
}

test "the wait after a breath isn't held to the limits" {
  breath = [Phone { letter: 'h', ms: 400 }]
  original = before_the_hiss(joined_at(:start, line, breath, 100).0).after_breathing(below_db: 24.0)
  retake = in_studio(joined_at(:start, paced(line, 10, 15, percent: 128), breath, 500).0)
    .after_breathing(below_db: 24.0)
  expect worst_miss_ms(original.with_noise(below_db: 30.0), retake) <= sync_tolerance_ms
}

test "nor is the wait after a sigh that both takes have" {
  bare = Delivery { seed: 4, lead_ms: 0, tail_ms: 0 }
  sigh = speak([Phone { letter: "oum"[each(0..3)], ms: 350 }], bare).samples
  phones = read_script("Sorimesalunis")
  original = speak(phones, Delivery { seed: 1, lead_ms: 1500 })
    .with_sound(sigh, at: as_samples(950), below_db: 24.0)
  retake = speak(phones, Delivery { seed: 2, pitch_hz: 215.0, lead_ms: 1500 })
    .with_sound(sigh, at: as_samples(450), below_db: 24.0)
  expect worst_miss_ms(original.with_noise(below_db: 30.0), retake) <= sync_tolerance_ms
}

fn with_breath(recording: Recording, at_ms: Int) -> Recording {
  breath = speak([Phone { letter: 'h', ms: 350 }], Delivery { seed: 3, lead_ms: 0, tail_ms: 0 })
  recording.with_sound(breath.samples, at: as_samples(at_ms), below_db: 24.0)
}

test "a breath in both takes' pause costs no good retake" {
  original = with_breath(dry_paused_line(), at_ms: 1710).with_noise(below_db: 30.0)
  retake = with_breath(in_studio(paused_for(1000)), at_ms: 1610)
  expect worst_miss_ms(original, retake) <= sync_tolerance_ms
}

test "a pause with a breath in it is held to the limits as a whole" {
  original = with_breath(dry_paused_line(), at_ms: 1710).with_noise(below_db: 30.0)
  retake = with_breath(in_studio(paused_for(2000)), at_ms: 1210)
  expect blames_pause(refusal(original, retake), :retake, 1110, 3110)
}

// Adds a breath through an open mouth, which sounds like a whispered vowel.
fn with_open_breath(recording: Recording, seed: Int, at_ms: Int) -> Recording {
  breath = resonating(white_noise(as_samples(350), seed), [500.0, 1500.0, 2500.0])
  recording.with_sound(breath, at: as_samples(at_ms), below_db: 24.0)
}

test "a breath through an open mouth in both takes' pause costs no good retake" {
  original = with_open_breath(dry_paused_line(), seed: 3, at_ms: 1710).with_noise(below_db: 30.0)
  retake = with_open_breath(in_studio(paused_for(1000)), seed: 4, at_ms: 1610)
  expect worst_miss_ms(original, retake) <= sync_tolerance_ms
}

test "a breath through an open mouth in the retake's pause is no word" {
  phones = paused_for(1000)
  retake = with_open_breath(in_studio(phones), seed: 4, at_ms: 1410)
  expect worst_miss_ms(on_set(phones), retake) <= sync_tolerance_ms
}

test "a sigh that's as soft as a breath is no word" {
  phones = paused_for(1000)
  sigh = speak([Phone { letter: 'o', ms: 350 }], Delivery { seed: 4, lead_ms: 0, tail_ms: 0 })
  retake = in_studio(phones).with_sound(sigh.samples, at: as_samples(1410), below_db: 24.0)
  expect worst_miss_ms(on_set(phones), retake) <= sync_tolerance_ms
}

test "a breath through an open mouth doesn't cut the worst spot short" {
  original = with_open_breath(dry_paused_line(), seed: 3, at_ms: 1710).with_noise(below_db: 30.0)
  retake = with_open_breath(in_studio(paused_for(2000)), seed: 4, at_ms: 1210)
  expect blames_pause(refusal(original, retake), :retake, 1110, 3110)
}

test "a breath in a pause of a line of short words changes nothing" {
  set_time_limit(120s)
  var rng = random.new(each(0..16))
  words = List.filled_by(2, _ => Phone { letter: "aeiou"[rng.below(5)], ms: 100 })
  phones = with_pause(words, 1, ms: rng.between(800, 1500))
  original = with_strays_in_pause(on_set(phones), :breath, 1, edit rng)
  expect worst_miss_ms(original, with_strays_in_pause(in_studio(phones), :breath, 1, edit rng))
    <= sync_tolerance_ms
}
