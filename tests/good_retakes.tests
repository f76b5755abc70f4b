// A retake that the limits allow is fitted in sync, whatever quiet lies around its line.

import random
import /bench/judging { misses_ms, rigid }
import /bench/voice {
  Delivery, Phone, Recording, drawn_line, drawn_word, paced, read_script, speak,
}
import /retake { Limits, sync_tolerance_ms }
import ./answers { aligned, worst_miss_ms }
import ./recordings { Session, before_the_hiss, in_studio, line, lingering, on_set }

test "a take that starts early and lingers on the last word is fitted with a few markers" {
  expect worst_miss_ms(on_set(line), lingering()) <= 20
  expect aligned(on_set(line), lingering()).size <= 5
}

test "a take matches itself with two markers, even if nothing may be stretched" {
  markers = aligned(on_set(line), on_set(line), rigid)
  expect markers.size == 2
  expect markers.all(marker => marker.retake == marker.original)
}

test "every common sample rate works" {
  rate = each(8000, 22_050, 44_100, 48_000, 96_000)
  original = on_set(line, Session { rate })
  retake = speak(paced(line, 10, 15, percent: 128), Delivery { seed: 2, rate, lead_ms: 100 })
  expect worst_miss_ms(original, retake) <= 20
}

test "varied performances within the limits are all fitted" {
  set_time_limit(120s)
  seed = each(0..20)
  var rng = random.new(seed)
  var phones = copy line
  rng.shuffle(edit phones[1..14])
  original = speak(phones, Delivery { seed, pitch_hz: 130.0 }).with_noise(below_db: 25.0)
  for edit phone in phones { phone.ms = phone.ms * rng.between(82, 122) / 100 }
  retake = speak(phones, Delivery { seed: seed + 100, lead_ms: rng.below(900) })
  expect worst_miss_ms(original, retake) <= sync_tolerance_ms
}

test "a held vowel is squeezed as a whole, though no moment inside it can be matched" {
  held = paced(line, 6, 7, percent: 700)
  expect worst_miss_ms(on_set(held), in_studio(paced(held, 6, 7, percent: 130))) <= 20
}

test "a word that's early in one take and late in the other is fitted" {
  word = read_script("no")
  original = speak(word, Delivery { seed: 1, tail_ms: 8000 }).with_noise(below_db: 30.0)
  retake = speak(word, Delivery { seed: 2, pitch_hz: 215.0, lead_ms: 8000 })
  expect worst_miss_ms(original, retake) <= sync_tolerance_ms
}

test "a good retake is fitted wherever the quiet lies, around its words or between them" {
  set_time_limit(120s)

  // The longest takes are matched roughly at first.
  quiet_ms = each(3000, 12_000, 50_000)
  var rng = random.new(quiet_ms + each(0..6))
  (word_count, shift_ms) = (rng.between(1, 3), quiet_ms * [-1, 1][rng.below(2)] / 3)
  var first = List<Phone>(), second = List<Phone>()
  for i in 0..=word_count {
    // What one quiet stretch of the retake gains, the next loses.
    first.push(Phone { letter: ' ', ms: quiet_ms / 2 })
    second.push(Phone { letter: ' ', ms: quiet_ms / 2 + shift_ms * [1, -1][i % 2] })
    word = if i < word_count { drawn_word(edit rng, syllables: 1) } else { [] }
    first += word
    second += word
  }

  (original, retake) = (on_set(first), in_studio(second))
  markers = aligned(original, retake, Limits { shortest_percent: 50, longest_percent: 400 })
  expect misses_ms(markers, original, retake).all(miss => miss <= sync_tolerance_ms)
}

test "takes that are cut close to the line are fitted" {
  close = speak(line, Delivery { seed: 3, lead_ms: 0, tail_ms: 0 })
  expect worst_miss_ms(close, lingering()) <= 20
  expect worst_miss_ms(on_set(line), close) <= 20
}

test "a take that's speech from its first sample to its last loses none of it" {
  phones = read_script(each("roni", "mima", "lomimo", "miSomira", "rirulino", "lemamiSa"))
  close = speak(phones, Delivery { seed: each(1..4), lead_ms: 0, tail_ms: 0 })
  expect worst_miss_ms(close, in_studio(phones)) <= sync_tolerance_ms
}

test "a noisy original with faint dither around it is fitted" {
  bare = before_the_hiss(line).with_noise(below_db: 20.0)
  original = bare.padded(500, 500).with_noise(below_db: 70.0)
  expect worst_miss_ms(original, lingering()) <= sync_tolerance_ms
}

test "a noisy original that fades in and out is fitted" {
  bare = speak(line, Delivery { seed: 1, lead_ms: 1000, tail_ms: 1000 }).with_noise(below_db: 20.0)
  expect worst_miss_ms(bare.faded(500, power: 2), lingering()) <= sync_tolerance_ms
}

type Handles = dither | softer_noise | fades | fades_up_to_the_line | cut_close

// Returns a noisy take of the phones, and the same take with quieter stretches around its line.
fn with_and_without(
  handles: Handles,
  phones: [Phone],
  edit rng: random.Rng,
) -> (Recording, Recording) {
  room_ms = if handles is :cut_close { 0 } else { rng.between(400, 900) }
  noise_db = F64(rng.between(15, 30))
  bare = speak(phones, Delivery { seed: rng.below(1000), lead_ms: room_ms, tail_ms: room_ms })
    .with_noise(below_db: noise_db)

  padded = bare.padded(rng.below(1500), rng.between(300, 1500))
  handled = match handles {
    :dither | :cut_close => padded.with_noise(below_db: F64(rng.between(60, 100)))
    :softer_noise => padded.with_noise(below_db: noise_db + 15.0)
    :fades => bare.faded(room_ms / 2, power: rng.between(1, 3))
    :fades_up_to_the_line => bare.faded(room_ms, power: rng.between(1, 3))
  }

  (handled, bare)
}

test "quieter stretches around the line, in either take, leave the fit as close as it was" {
  set_time_limit(120s)
  handles = each(Handles.all)
  var rng = random.new(100 * Int(handles) + each(0..10))
  phones = drawn_line(edit rng)
  (handled, bare) = with_and_without(handles, phones, edit rng)
  other = in_studio(paced(phones, 0, phones.size, percent: rng.between(90, 110)))

  // The two may differ by a frame.
  expect worst_miss_ms(handled, other) <= min(worst_miss_ms(bare, other) + 13, sync_tolerance_ms)
  expect worst_miss_ms(other, handled) <= min(worst_miss_ms(other, bare) + 13, sync_tolerance_ms)
}
