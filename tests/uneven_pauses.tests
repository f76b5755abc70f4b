// Without pause limits, a pause that differs between the takes is a matter of timing.

import random
import /bench/judging { loosest, rigid, usual }
import /bench/staging { heard_at, with_pause }
import /bench/voice { Recording, as_ms, drawn_line, paced, read_script }
import /retake { Limits, Take, sync_tolerance_ms }
import ./answers { aligned, blames_pause, is_at, overlaps, refusal, worst_miss_ms }
import ./recordings { in_studio, line, on_set, takes_where }

test "the limits apply to a pause inside the line" {
  retake = in_studio(paced(line, 4, 5, percent: 500))
  expect refusal(on_set(line), retake) is some(:too_long(spot)) and is_at(spot, retake, 4, 5)
}

test "a long pause that only the retake has makes it too long" {
  phones = read_script("mesalu Sori")
  why = refusal(on_set(phones), in_studio(with_pause(phones, 4, ms: 1200)))
  expect blames_pause(why, :retake, 560, 1760)
}

test "a short pause that only the retake has makes it too long" {
  phones = read_script("mesaSori lunis")
  why = refusal(on_set(phones), in_studio(with_pause(phones, 4, ms: 300)))
  expect blames_pause(why, :retake, 560, 860)
}

test "a pause that only the original has makes the retake too short" {
  phones = read_script("mesalu Sori")
  why = refusal(on_set(with_pause(phones, 4, ms: 1200)), in_studio(phones))
  expect blames_pause(why, :original, 1060, 2260)
}

test "a pause that the limits can absorb is squeezed out" {
  phones = read_script("mesaSori lunis")

  // Both ends of the pause belong at one moment of the original.
  var original = on_set(phones)
  original.boundaries.insert(4, original.boundaries[4])
  retake = in_studio(with_pause(phones, 4, ms: 300))
  expect worst_miss_ms(original, retake, Limits { ..usual, shortest_percent: 1 })
    <= sync_tolerance_ms
}

// Two takes of the same words, where one has a pause from `from_ms` to `to_ms`.
data PausedTakes { original: Recording, retake: Recording, from_ms: Int, to_ms: Int }

// Draws a line, and a pause before any syllable but the first, which only `which` take has.
fn drawn_pause(which: Take, seed: Int) -> PausedTakes {
  var rng = random.new(1000 * Int(which) + seed)
  phones = drawn_line(edit rng)
  vowels = List.filled_by(phones.size, i => Int(i)).filter(i => "aeiou".has(phones[i].letter))
  at = vowels[rng.between(1, vowels.size - 1)] - 1
  (original, retake) =
    takes_where(which, with_pause(phones, at, ms: rng.between(200, 1500)), phones)
  odd = if which is :original { original } else { retake }
  PausedTakes { original, retake, from_ms: odd.start_ms(at), to_ms: odd.start_ms(at + 1) }
}

test "a pause that only one take has is blamed on the timing, and pointed to" {
  set_time_limit(120s)
  which = each(Take.all)
  takes = drawn_pause(which, seed: each(0..40))
  limits = each(usual, Limits { shortest_percent: 95, longest_percent: 105 }, rigid)
  why = refusal(takes.original, takes.retake, limits)
  expect blames_pause(why, which, takes.from_ms, takes.to_ms)
}

test "a pause isn't blamed for a word that drags more" {
  retake = in_studio(with_pause(paced(line, 10, 15, percent: 250), 2, ms: 300))
  expect refusal(on_set(line), retake) is some(:too_long(spot))
    and overlaps(spot, :retake, retake.start_ms(11), retake.start_ms(16))
}

test "a pause that only one take has is fitted in sync, if the limits can absorb it" {
  set_time_limit(120s)
  which = each(Take.all)
  takes = drawn_pause(which, seed: each(0..40))
  markers = aligned(takes.original, takes.retake, loosest)

  wanted = takes.original.middles_of_sounds()
  for i, middle in takes.retake.middles_of_sounds() {
    // Something has to be stretched across the original's pause, and that's a sound beside it.
    if which is :original and takes.from_ms - 100 < as_ms(wanted[i]) < takes.to_ms + 100 {
      continue
    }

    expect as_ms(heard_at(markers, middle) - wanted[i]).abs() <= sync_tolerance_ms
  }
}
