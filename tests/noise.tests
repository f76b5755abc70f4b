// Noise and echo seldom cost a good retake, or hide a bad one.

import random
import /bench/staging { LineEnd, Location, joined_at, on_location, with_pause }
import /bench/voice { Delivery, drawn_line, drawn_word, read_script, speak, white_noise }
import /retake { Take, sync_tolerance_ms }
import ./answers { aligned, is_fitted, pairs_of, refusal, worst_miss_ms }
import ./recordings { before_the_hiss, in_studio, line, lingering, on_set, paused_for }

test "a dull, echoing and noisy original is still followed" {
  original = speak(line, Delivery { seed: 1 }).in_a_room().with_noise(below_db: 15.0)
  expect worst_miss_ms(original, lingering()) <= sync_tolerance_ms
}

test "the echoes of a hall aren't taken for different words" {
  original = speak(line, Delivery { seed: 1, tail_ms: 700 }).in_a_hall().with_noise(below_db: 45.0)
  expect worst_miss_ms(original, lingering()) <= 2 * sync_tolerance_ms
}

test "a soft sound that a room's noise hides is no pause" {
  phones = read_script("moSano mumina Serama")
  close = speak(phones, Delivery { seed: 1, lead_ms: 0, tail_ms: 0 })
  original = close.in_a_room().with_noise(below_db: 20.0)
  expect worst_miss_ms(original, in_studio(phones)) <= sync_tolerance_ms
}

test "a first word that barely clears a loud hiss isn't missing from the retake" {
  phones = read_script("me mu sumuma")
  original = before_the_hiss(phones).with_noise(below_db: 5.0)
  expect worst_miss_ms(original, in_studio(phones)) <= sync_tolerance_ms
}

test "a vowel that a hall's echo masks isn't a missing word" {
  phones = read_script(each("Sisu lusomo resu", "laSa SiraSe nerisu", "lu ri su"))
  close = speak(phones, Delivery { seed: 1, lead_ms: 0, tail_ms: 0 })
  expect refusal(close.in_a_hall().with_noise(below_db: 45.0), in_studio(phones)) is none
}

// How many of 100 good retakes a location may cost, and how many of 20 bad ones it may hide. A loud
// noise can bury a dark word altogether.
const allowances: List<(Location, Int, Int)> = [
  (:small_room, 1, 0),
  (:noisy_room_cut_close, 1, 0),
  (:hall, 6, 0),
  (:loud_hiss, 1, 3),
  (:voices, 3, 0),
  (:rumble, 1, 4),
]

test "a noisy or echoing original seldom costs a good retake" {
  set_time_limit(120s)
  row = each(0..allowances.size)
  (location, most_refused, _) = allowances[row]
  var rng = random.new(row), refused = 0
  for _ in 0..100 {
    var phones = drawn_line(edit rng)
    original = on_location(location, phones)
    for edit phone in phones { phone.ms = phone.ms * rng.between(80, 125) / 100 }
    if refusal(original, in_studio(phones)) is not none { refused += 1 }
  }

  expect refused <= most_refused
}

test "noise and echo seldom hide a long pause or a full word that only one take has" {
  set_time_limit(120s)
  (row, which) = (each(0..allowances.size), each(Take.all))
  (location, _, most_fitted) = allowances[row]
  var rng = random.new(10 * row + Int(which)), fitted = 0
  for _ in 0..10 {
    phones = drawn_line(edit rng)
    paused = with_pause(phones, 2, ms: rng.between(400, 1500))
    (longer, _) = joined_at(LineEnd.all[rng.below(2)], phones, drawn_word(edit rng, 2), 90)
    for odd in [paused, longer] {
      (on_the_set, retaken) = if which is :original { (odd, phones) } else { (phones, odd) }
      if refusal(on_location(location, on_the_set), in_studio(retaken)) is none { fitted += 1 }
    }
  }

  expect fitted <= most_fitted
}

test "a hiss that starts or stops partway through the original costs no good retake" {
  phones = paused_for(500)
  faint = before_the_hiss(phones).with_noise(below_db: 60.0)
  (start, end) = each((24_000, faint.samples.size), (0, 40_000))
  original = faint.with_sound(white_noise(end - start, seed: 1), at: start, below_db: 30.0)
  expect is_fitted(original, in_studio(phones))
}

test "nor does one that starts or stops partway through the retake" {
  phones = paused_for(500)
  faint = in_studio(phones).with_noise(below_db: 60.0)
  (start, end) = each((16_000, faint.samples.size), (0, 32_000))
  retake = faint.with_sound(white_noise(end - start, seed: 1), at: start, below_db: 30.0)
  expect pairs_of(aligned(on_set(phones), retake)) == [(1800, 9800), (43_600, 51_600)]
}
