// A retake that's past the limits is refused, and the spot is where it's worst.

import random
import /bench/judging { loosest, rigid, usual }
import /bench/staging { LineEnd, joined_at }
import /bench/voice { Delivery, Phone, drawn_line, drawn_word, paced, read_script, speak }
import /retake { Limits, Take, sync_tolerance_ms }
import ./answers { aligned, is_at, overlaps, pairs_of, refusal, worst_miss_ms }
import ./recordings { in_studio, line, on_set, takes_where }

test "the worse of two dragged words is pointed to, and wider limits fit both" {
  retake = in_studio(paced(paced(line, 0, 2, percent: 200), 10, 15, percent: 200))
  expect refusal(on_set(line), retake) is some(:too_long(spot)) and is_at(spot, retake, 10, 15)
  expect worst_miss_ms(on_set(line), retake, Limits { ..usual, shortest_percent: 45 }) <= 30
}

test "a rushed word is pointed to" {
  retake = in_studio(paced(line, 5, 9, percent: 50))
  expect refusal(on_set(line), retake) is some(:too_short(spot)) and is_at(spot, retake, 5, 9)
}

test "a retake that's too slow or too fast throughout has the whole line as its worst spot" {
  (slow, fast) =
    (in_studio(paced(line, 0, 15, percent: 170)), in_studio(paced(line, 0, 15, percent: 60)))
  expect refusal(on_set(line), slow) is some(:too_long(spot)) and is_at(spot, slow, 0, 15)
  expect refusal(on_set(line), fast) is some(:too_short(spot)) and is_at(spot, fast, 0, 15)
}

test "each end of a word may miss by the sync tolerance, and no more" {
  var phones = copy line
  phones[6].ms += 2 * sync_tolerance_ms - 20
  expect worst_miss_ms(on_set(line), in_studio(phones), rigid) <= sync_tolerance_ms

  phones[6].ms += 40
  expect aligned(on_set(line), in_studio(phones), rigid) fails :too_long(_)
}

test "a lingering word or a held vowel at either end is only a matter of timing" {
  set_time_limit(120s)
  (which, end) = (each(Take.all), each(LineEnd.all))
  var rng = random.new(1000 * Int(which) + 100 * Int(end) + each(0..10))
  phones = drawn_line(edit rng)
  word = drawn_word(edit rng, syllables: 2)
  slow = if rng.below(2) == 0 {
    paced(word, 0, 4, percent: 250)
  } else {
    paced(word, 3, 4, percent: 600)
  }

  (original, retake) =
    takes_where(which, joined_at(end, phones, slow, 90).0, joined_at(end, phones, word, 90).0)
  expect refusal(original, retake, loosest) is none
  expect refusal(original, retake) is not some(:sounds_different(_))
}

test "a last hum that's held for too long is pointed to" {
  (word, hum) = (read_script("ritiba"), Phone { letter: 'm', ms: 100 })
  why = refusal(on_set(word + [hum]), in_studio(word + [Phone { ..hum, ms: 900 }]))
  expect why is some(:too_long(spot)) and overlaps(spot, :retake, 790, 1690)
}

test "a line that may not be stretched shares its miss, unless the original ends too soon" {
  var phones = copy line
  phones[6].ms += 50
  retake = in_studio(phones)
  expect pairs_of(aligned(on_set(line), retake, rigid)) == [(1800, 9400), (29_000, 36_600)]

  close = speak(line, Delivery { seed: 1, lead_ms: 0, tail_ms: 0 })
  expect close.samples.size == 26_400
  expect refusal(close, retake, rigid) is some(:too_long(spot))
    and pairs_of([spot.start, spot.end]) == [(1600, 0), (29_000, 26_400)]
}
