// What mustn't cost a good retake on a quiet set, or hide a bad one.

import random
import /bench/judging { Stretch, Takes, roomy, usual }
import /bench/pausing { PausedTakes }
import /bench/staging { heard_at, room_tone }
import /bench/voice {
  Delivery, Phone, Recording, as_samples, dulled, quiet_for, read_script, softened, speak,
  usual_rate, white_noise,
}
import /retake { Fit, Limits, Marker, align, align_with_pauses }
import ./answers { aligned }
import ./takes { Session, at_48k, before_the_hiss, in_studio, on_set, paused_for }

// Whether the markers put every clear change of sound within 40 ms.
fn are_in_sync(markers: [Marker], original: Recording, retake: Recording) -> Bool {
  Takes { original, retake, which: :retake, truth: :fits }.markers_outcome(markers) == :right
}

fn is_fitted(original: Recording, retake: Recording, limits: Limits = usual) -> Bool {
  are_in_sync(aligned(original, retake, limits), original, retake)
}

// A line whose last vowel is phone 8.
fn held_for(ms: Int) -> List<Phone> { read_script("Sori mes") + [Phone { letter: 'i', ms }] }

test "a last word that lingers and trails off is too long" {
  (seed, db) = each((7, 12.0), (3, 20.0))
  retake = in_studio(held_for(600), at_48k(seed)).trailing_off(8, 9, db)
  expect aligned(on_set(held_for(200), at_48k(seed)), retake) fails :too_long(spot)
    and spot.start.retake < 75_360
    and spot.end.retake > 46_560
}

test "a word that lingers and trails off before a pause gets the blame" {
  rest = quiet_for(800) + read_script("lunis mora")
  takes = Takes {
    original: on_set(held_for(200) + rest, at_48k(seed: 3)),
    retake: in_studio(held_for(600) + rest, at_48k(seed: 3)).trailing_off(8, 9, db: 20.0),
    which: :retake,
    truth: :drags(Stretch { from: 8, to: 9 }),
  }

  expect PausedTakes { takes, limits: roomy, blame: :words }.finding().outcome == :right
}

test "a retake is too short if the original lingers and trails off" {
  original = before_the_hiss(held_for(600), at_48k(seed: 6))
    .trailing_off(8, 9, db: 20.0)
    .with_noise(below_db: 30.0)
  expect aligned(original, in_studio(held_for(200), at_48k(seed: 6))) fails :too_short(spot)
    and spot.start.original < 99_360
    and spot.end.original > 70_560
}

test "a last word that trails off ends with the lips, if the limits allow it" {
  (seed, db, set_ms, limits, end) = each(
    (7, 20.0, 600, usual, 99_360),
    (9, 12.0, 200, Limits { shortest_percent: 20, longest_percent: 500 }, 80_160),
  )

  original = on_set(held_for(set_ms), at_48k(seed))
  retake = in_studio(held_for(600), at_48k(seed)).trailing_off(8, 9, db)
  expect is_fitted(original, retake, limits)
  expect (heard_at(aligned(original, retake, limits), 75_360) - end).abs()
    <= as_samples(40, retake.rate)
}

// Its last word is the phones 16..20.
fn after_a_shout() -> List<Phone> {
  read_script("mora") + quiet_for(400) + softened(read_script("lunis Sori mesa"), below_db: 15.0)
}

test "a shout doesn't hide a missing last word" {
  seed = each(7, 19)
  expect aligned(
    on_set(after_a_shout(), at_48k(seed)),
    in_studio(after_a_shout()[..15], at_48k(seed)),
  ) fails :sounds_different(spot)
    and spot.start.original < 149_280
    and spot.end.original > 127_200
}

test "a shout costs no good retake" {
  seed = each(14, 20)
  expect is_fitted(on_set(after_a_shout(), at_48k(seed)), in_studio(after_a_shout(), at_48k(seed)))
}

test "a line of lone syllables is fitted" {
  (syllable, count, seed) = each(("hi", 3, 6), ("du", 1, 12), ("du", 1, 14))
  phones = List.filled(count, read_script(syllable)).join(quiet_for(300))
  expect is_fitted(on_set(phones, at_48k(seed)), in_studio(phones, at_48k(seed)))
}

test "faint rumble in the retake is quiet" {
  (seed, below_db) = (each(1, 2), each(60.0, 45.0))
  (original, dry) =
    (on_set(paused_for(300), at_48k(seed)), in_studio(paused_for(1000), at_48k(seed)))
  rumble = dulled(dulled(white_noise(dry.samples.size, seed), 150.0, dry.rate), 150.0, dry.rate)
  retake = dry.with_sound(rumble, at: 0, below_db: below_db)
  Fit { markers, spans } =
    align_with_pauses(original.samples, retake.samples, retake.rate, usual, roomy)
  expect are_in_sync(markers, original, retake)
  expect spans.count(kind => kind is :pause) == 1
  expect spans.find(:pause) is some(at)
    and 52_320 <= markers[at].retake <= 55_200
    and 99_360 <= markers[at + 1].retake <= 102_240
}

test "a hiss that starts or stops partway through the original costs no good retake" {
  phones = paused_for(500)
  faint = before_the_hiss(phones).with_noise(below_db: 60.0)
  (start, end) = each((24_000, faint.samples.size), (0, 40_000))
  original = faint.with_sound(white_noise(end - start, seed: 1), at: start, below_db: 30.0)
  expect is_fitted(original, in_studio(phones))
}

// Three seconds of noise, with digital silence around it.
fn only_noise(seed: Int, lead_ms: Int, dull_hz: F64?) -> List<F32> {
  white = white_noise(3 * 48_000, seed)
  noise = if dull_hz is some(hz) { dulled(white, hz, rate: 48_000) } else { white }
  List.filled(as_samples(lead_ms, 48_000), F32(0))
    + noise
    + List.filled(as_samples(500, 48_000), F32(0))
}

test "takes of nothing but noise have no speech, though there's silence around it" {
  dull_hz: F64? = each(none, 500.0)
  (original, retake) = (only_noise(1, 600, dull_hz), only_noise(2, 100, dull_hz))
  expect align(original, retake, 48_000, usual) fails :no_speech(:original)
}

test "a line that's only a \"Shh\" is fitted" {
  phones = [Phone { letter: 'S', ms: 1500 }]
  expect is_fitted(on_set(phones, at_48k(seed: 1)), in_studio(phones, at_48k(seed: 1)))
}

test "a steady noise of any color that lasts over 2 s is no speech, in either take" {
  set_time_limit(120s)
  var rng = random.new(each(0..30))
  rate = [8000, usual_rate, 48_000][rng.below(3)]
  noise = room_tone(rng.between(2100, 6000) * rate / 1000, rate, edit rng)
  var bare = Recording { samples: noise, rate, phones: [], boundaries: [0, noise.size] }.padded(
    rng.between(300, 2000),
    rng.between(300, 2000),
  )
  if rng.chance(0.5) { bare = bare.with_noise(below_db: 40.0) }

  expect aligned(bare, bare) fails :no_speech(:original)
  expect aligned(on_set(paused_for(300), Session { rate }), bare) fails :no_speech(:retake)
}

test "a sound that's held is speech if it has a voice, or lasts no more than 2 s" {
  set_time_limit(120s)
  (letters, ms) = each(("aeioumn", 3000), ("sS", 1950))
  phones = [Phone { letter: letters[each(0..letters.size)], ms }]
  expect is_fitted(on_set(phones), in_studio(phones))
}

test "a line under a loud hiss is speech, though there's silence around the hiss" {
  dry = speak(paused_for(300), Delivery { seed: each(0..5), lead_ms: 2000, tail_ms: 2000 })
  original = dry.with_noise(below_db: 0.0).padded(600, 600)
  expect aligned(original, original).size >= 2
}

test "a take that has a line is speech, though a long noise before or after it is far louder" {
  spoken = in_studio(paused_for(300), at_48k(seed: 1))
  roar = white_noise(144_000, seed: 1).map(sample => 30.0 * sample)
  samples = each(roar + spoken.samples, spoken.samples + roar)
  original = Recording { samples, rate: 48_000, phones: [], boundaries: [] }.padded(600, 600)
  expect aligned(original, original).size >= 2
}
