// Which takes have no speech, and which only seem to have none.

import random
import /bench/judging { roomy, usual }
import /bench/staging { room_tone }
import /bench/voice {
  Delivery, Phone, Recording, as_samples, dulled, speak, tone, usual_rate, white_noise,
}
import /retake { align, align_ms, align_with_pauses, align_with_pauses_ms }
import ./answers { aligned, is_fitted }
import ./recordings {
  Session, at_48k, cued, in_studio, line, lingering, on_set, paused_for, with_knock,
}

test "a take without speech is named" {
  nothing = List.filled(each(0, 1, as_samples(1000)), F32(0))
  expect align(nothing, lingering().samples, usual_rate, usual) fails :no_speech(:original)
  expect align(on_set(line).samples, nothing, usual_rate, usual) fails :no_speech(:retake)
}

test "a retake with nothing but cue beeps has no speech" {
  var retake = cued(line).with_noise(below_db: each(30.0, 300.0))
  retake.samples.truncate(retake.boundaries[0])
  expect aligned(on_set(line), retake) fails :no_speech(:retake)
}

test "a take with nothing but a door has no speech" {
  var original = with_knock(speak(line, Delivery { seed: 1, lead_ms: 1500 }), ms: 500, at_ms: 500)
    .with_noise(below_db: each(30.0, 300.0))
  original.samples.truncate(original.boundaries[0])
  expect aligned(original, in_studio(line)) fails :no_speech(:original)
}

// Three seconds of noise, with digital silence around it.
fn only_noise(seed: Int, lead_ms: Int, dull_hz: F64?) -> List<F32> {
  white = white_noise(3 * 48_000, seed)
  noise = if dull_hz is some(hz) { dulled(white, hz, rate: 48_000) } else { white }
  List.filled(as_samples(lead_ms, 48_000), F32(0))
    + noise
    + List.filled(as_samples(500, 48_000), F32(0))
}

test "takes of nothing but noise have no speech, though there's silence around it" {
  dull_hz: F64? = each(none, 500.0)
  (original, retake) = (only_noise(1, 600, dull_hz), only_noise(2, 100, dull_hz))
  expect align(original, retake, 48_000, usual) fails :no_speech(:original)
}

test "a line that's only a \"Shh\" is fitted" {
  phones = [Phone { letter: 'S', ms: 1500 }]
  expect is_fitted(on_set(phones, at_48k(seed: 1)), in_studio(phones, at_48k(seed: 1)))
}

test "a steady noise of any color that lasts over 2 s is no speech, in either take" {
  set_time_limit(120s)
  var rng = random.new(each(0..30))
  rate = [8000, usual_rate, 48_000][rng.below(3)]
  noise = room_tone(rng.between(2100, 6000) * rate / 1000, rate, edit rng)
  var bare = Recording { samples: noise, rate, phones: [], boundaries: [0, noise.size] }.padded(
    rng.between(300, 2000),
    rng.between(300, 2000),
  )
  if rng.chance(0.5) { bare = bare.with_noise(below_db: 40.0) }

  expect aligned(bare, bare) fails :no_speech(:original)
  expect aligned(on_set(paused_for(300), Session { rate }), bare) fails :no_speech(:retake)
}

test "a sound that's held is speech if it has a voice, or lasts no more than 2 s" {
  set_time_limit(120s)
  (letters, ms) = each(("aeioumn", 3000), ("sS", 1950))
  phones = [Phone { letter: letters[each(0..letters.size)], ms }]
  expect is_fitted(on_set(phones), in_studio(phones))
}

test "a line under a loud hiss is speech, though there's silence around the hiss" {
  dry = speak(paused_for(300), Delivery { seed: each(0..5), lead_ms: 2000, tail_ms: 2000 })
  original = dry.with_noise(below_db: 0.0).padded(600, 600)
  expect aligned(original, original).size >= 2
}

test "a take that has a line is speech, though a long noise before or after it is far louder" {
  spoken = in_studio(paused_for(300), at_48k(seed: 1))
  roar = white_noise(144_000, seed: 1).map(sample => 30.0 * sample)
  samples = each(roar + spoken.samples, spoken.samples + roar)
  original = Recording { samples, rate: 48_000, phones: [], boundaries: [] }.padded(600, 600)
  expect aligned(original, original).size >= 2
}

test "all four calls find no speech in a retake that's only a long tone" {
  hum = tone(as_samples(3000), hz: 220.0)
  original = on_set(line).samples
  retake = List.filled(as_samples(100), F32(0)) + hum + List.filled(as_samples(500), F32(0))
  expect align(original, retake, usual_rate, usual) fails :no_speech(:retake)
  expect align_ms(original, retake, usual_rate, usual) fails :no_speech(:retake)
  expect align_with_pauses(original, retake, usual_rate, usual, roomy) fails :no_speech(:retake)
  expect align_with_pauses_ms(original, retake, usual_rate, usual, roomy) fails :no_speech(:retake)
}
