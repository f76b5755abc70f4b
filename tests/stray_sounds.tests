// Beeps, footsteps and other stray sounds change nothing. Breaths, claps and knocks have more tests
// in files of their own.

import random
import /bench/judging { loosest }
import /bench/staging { LineEnd, Stray, joined_at, with_strays_in_pause }
import /bench/voice {
  Delivery, Phone, Recording, as_samples, drawn_line, drawn_word, paced, quiet_for, read_script,
  speak, white_noise,
}
import /retake { Spot, Take, sync_tolerance_ms }
import ./answers { blames_pause, ms_in, overlaps, refusal, worst_miss_ms }
import ./recordings {
  before_the_hiss, cued, dry_paused_line, in_studio, line, lingering, on_set, paused_for,
  roomy_takes, takes_where,
}

test "cue beeps before the retake are no part of the line" {
  expect worst_miss_ms(on_set(line), cued(paced(line, 10, 15, percent: 128))) <= sync_tolerance_ms
}

test "footsteps after the original are no part of the line" {
  var original = speak(line, Delivery { seed: 1, lead_ms: 600, tail_ms: 2500 })
  for ms in [2700, 3200, 3700, 4200] {
    original =
      original.with_sound(white_noise(as_samples(40), seed: ms), at: as_samples(ms), below_db: 0.0)
  }

  expect worst_miss_ms(original.with_noise(below_db: 30.0), lingering()) <= sync_tolerance_ms
}

test "a tap before the original is no part of the line" {
  original = before_the_hiss(line)
    .with_sound(white_noise(as_samples(80), seed: each(0..5)), at: as_samples(100), below_db: 6.0)
  expect worst_miss_ms(original.with_noise(below_db: 30.0), lingering()) <= sync_tolerance_ms
}

test "a click in the echo after the line is no word" {
  set_time_limit(120s)
  var rng = random.new(each(0..30))
  phones = drawn_line(edit rng)
  var original =
    speak(phones, Delivery { seed: 1, tail_ms: 700 }).in_a_hall().with_noise(below_db: 35.0)
  at = original.boundaries[phones.size] + as_samples(rng.between(150, 600))
  for edit sample in original.samples[at..at + as_samples(20)] { sample += F32(0.2 * rng.normal()) }
  expect refusal(original, in_studio(phones), loosest) is none
}

test "a breath, a knock or an echo at either end is no word" {
  set_time_limit(120s)
  (which, end) = (each(Take.all), each(LineEnd.all))
  var rng = random.new(1000 * Int(which) + 100 * Int(end) + each(0..10))
  phones = drawn_line(edit rng)
  noise = [Phone { letter: 'h', ms: 500 }, Phone { letter: 'a', ms: 20 }][rng.below(2)]
  pause_ms = rng.between(100, 600)

  (original, retake) = takes_where(which, joined_at(end, phones, [noise], pause_ms).0, phones)
  expect refusal(original, retake) is none

  in_a_hall =
    speak(phones, Delivery { seed: 1, tail_ms: 700 }).in_a_hall().with_noise(below_db: 45.0)
  expect refusal(in_a_hall, in_studio(phones), loosest) is none
}

test "cue beeps aren't blamed for a missing word" {
  expect refusal(on_set(line), cued(read_script("mesa lunis"))) is some(:sounds_different(spot))
    and overlaps(spot, :original, 600, 1060)
    and spot.start.retake >= as_samples(3250)
}

test "a footstep in a pause is no word" {
  original = dry_paused_line()
    .with_sound(white_noise(as_samples(100), seed: 3), at: as_samples(2010), below_db: 0.0)
    .with_noise(below_db: 30.0)
  expect worst_miss_ms(original, in_studio(paused_for(1000))) <= sync_tolerance_ms
}

// What the original and the retake have beside the line.
const stray_pairs: List<(Stray?, Stray?)> = [
  (none, :beep),
  (:beep, none),
  (none, :footstep),
  (:footstep, none),
  (none, :grunt),
  (:grunt, none),
  (:footstep, :beep),
  (:beep, :beep),
  (none, :breath),
  (:breath, none),
  (:breath, :breath),
  (none, :knock),
  (:knock, none),
  (:knock, :knock),
  (none, :sigh),
  (:sigh, none),
  (:sigh, :sigh),
]

test "stray sounds outside the line leave the fit as close as it was" {
  set_time_limit(120s)
  (pair, end) = (each(0..stray_pairs.size), each(LineEnd.all))
  var rng = random.new(1000 * pair + 100 * Int(end) + each(0..6))
  phones = drawn_line(edit rng)
  retaken = paced(phones, 0, phones.size, percent: rng.between(90, 110))
  (bare_original, bare_retake) = roomy_takes(phones, retaken, (none, none), end, edit rng)
  (original, retake) = roomy_takes(phones, retaken, stray_pairs[pair], end, edit rng)

  // The two may differ by a frame.
  expect worst_miss_ms(original, retake)
    <= min(worst_miss_ms(bare_original, bare_retake) + 13, sync_tolerance_ms)
}

// Whether a spot lies inside a take's line, give or take 50 ms.
fn is_in_line(spot: Spot, which: Take, recording: Recording) -> Bool {
  (start, end) = ms_in(which, spot)
  recording.start_ms(0) - 50 <= start and end <= recording.start_ms(recording.phones.size) + 50
}

test "stray sounds outside the line neither hide a missing word nor get its blame" {
  set_time_limit(120s)
  (pair, end, which) = (each(0..stray_pairs.size), each(LineEnd.all), each(Take.all))
  var rng = random.new(1000 * pair + 100 * Int(end) + 10 * Int(which) + each(0..2))
  phones = drawn_line(edit rng)
  word = drawn_word(edit rng, syllables: 2)
  (longer, at) = joined_at(end, phones, word, pause_ms: 90)
  (first, second) = if which is :original { (longer, phones) } else { (phones, longer) }
  (original, retake) = roomy_takes(first, second, stray_pairs[pair], end, edit rng)
  odd = if which is :original { original } else { retake }
  expect refusal(original, retake) is some(:sounds_different(spot))
    and overlaps(spot, which, odd.start_ms(at), odd.start_ms(at + word.size))
    and is_in_line(spot, :original, original)
    and is_in_line(spot, :retake, retake)
}

test "stray sounds in a pause change neither the fit nor the worst spot" {
  set_time_limit(120s)
  pair = each(0..stray_pairs.size)
  var rng = random.new(100 * pair + each(0..3))
  (head, tail) = (drawn_line(edit rng), drawn_word(edit rng, syllables: 2))
  (word, ms) = (drawn_word(edit rng, syllables: 2), rng.between(600, 1200))
  for (pause_ms, added) in [(ms, List<Phone>()), (2 * ms, List<Phone>()), (ms, word)] {
    var original = on_set(head + quiet_for(ms) + tail)
    var retake = in_studio(head + quiet_for(pause_ms) + added + tail)
    if stray_pairs[pair].0 is some(kind) {
      original = with_strays_in_pause(original, kind, head.size, edit rng)
    }

    if stray_pairs[pair].1 is some(kind) {
      retake = with_strays_in_pause(retake, kind, head.size, edit rng)
    }

    (from_ms, to_ms) = (retake.start_ms(head.size), retake.start_ms(head.size + 1))
    if not added.is_empty() {
      // The tail may be taken for the added word, if they sound alike.
      expect refusal(original, retake) is some(:sounds_different(spot))
        and ms_in(:retake, spot).0 >= to_ms - 50
    } else if pause_ms == ms {
      expect worst_miss_ms(original, retake) <= sync_tolerance_ms
    } else {
      expect blames_pause(refusal(original, retake), :retake, from_ms, to_ms)
    }
  }
}

test "a short word that both takes have is lined up and held to the limits, among stray sounds" {
  set_time_limit(120s)
  (end, which) = (each(LineEnd.all), each(Take.all))
  var rng = random.new(1000 * Int(which) + 100 * Int(end) + each(0..10))
  phones = drawn_line(edit rng)
  word = [Phone { letter: "aeiou"[rng.below(5)], ms: rng.between(70, 100) }]
  strays: (Stray?, Stray?) = if rng.below(2) == 0 { (none, none) } else { (:footstep, :beep) }
  pause_ms = rng.between(250, 400)

  (plain, _) = joined_at(end, phones, word, pause_ms)
  (slower, _) = joined_at(end, phones, paced(word, 0, 1, percent: 125), pause_ms * 120 / 100)
  (original, retake) = roomy_takes(plain, slower, strays, end, edit rng)
  expect worst_miss_ms(original, retake) <= sync_tolerance_ms

  // The other take may pause too, or run straight on.
  (other, _) = joined_at(end, phones, word, [0, pause_ms][rng.below(2)])
  (paused, _) = joined_at(end, phones, word, 3 * pause_ms)
  (first, second) = if which is :original { (paused, other) } else { (other, paused) }
  (set, studio) = roomy_takes(first, second, strays, end, edit rng)
  odd = if which is :original { set } else { studio }
  at = if end is :start { 1 } else { phones.size }
  expect blames_pause(refusal(set, studio), which, odd.start_ms(at), odd.start_ms(at + 1))
}
