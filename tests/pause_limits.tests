// How pause limits bear on a refusal, and what gets the blame.

import /bench/judging { Takes, loosest, roomy, usual }
import /bench/pausing { PauseTrial, drawn_pauses }
import /bench/voice { as_samples, paced, quiet_for, read_script, usual_rate }
import /retake { Limits, Marker, Overrun, PausedRefusal, Spot, align, align_with_pauses }
import ./answers { pairs_of, paused_refusal, pauses_ms, refusal }
import ./recordings { Buzz, in_studio, on_set, paused_for }

test "a pause that's past its own limits is blamed, and wider ones fit it" {
  (original, retake) = (on_set(paused_for(300)), in_studio(paused_for(2000)))
  expect paused_refusal(original, retake) is some(:too_long(Overrun { spot, miss, blame: :pause }))
    and as_samples(860) <= spot.start.retake <= as_samples(1150)
    and as_samples(3070) <= spot.end.retake <= as_samples(3360)
    and as_samples(120) <= miss <= as_samples(320)
  expect pauses_ms(original, retake, Limits { ..roomy, shortest_percent: 10 }).size == 1
}

test "a word that lingers after a pause is blamed, however wide the pause limits are" {
  retake = in_studio(paced(paused_for(1500), 16, 20, percent: 250))
  expect paused_refusal(on_set(paused_for(500)), retake, each(roomy, loosest))
      is some(:too_long(Overrun { spot, miss, blame: :words }))
    and as_samples(2610) <= spot.start.retake < as_samples(4400)
    and spot.end.retake > as_samples(3250)
    and as_samples(300) <= miss <= as_samples(500)
}

test "a pause that's too short for its own limits is blamed" {
  expect paused_refusal(on_set(paused_for(2000)), in_studio(paused_for(300)))
      is some(:too_short(Overrun { spot, miss: 14_690, blame: :pause }))
    and pairs_of([spot.start, spot.end]) == [(17_800, 25_800), (22_600, 57_800)]
}

test "a word that's rushed after a long pause is blamed" {
  retake = in_studio(paced(paused_for(1500), 16, 20, percent: 50))
  expect paused_refusal(on_set(paused_for(500)), retake)
      is some(:too_short(Overrun { spot, miss: 2400, blame: :words }))
    and pairs_of([spot.start, spot.end]) == [(51_800, 43_800), (55_800, 51_400)]
}

test "where only the original pauses, speech's limits apply, and the pause is blamed" {
  expect paused_refusal(on_set(paused_for(600)), in_studio(paused_for(0)), loosest)
      is some(:too_short(Overrun { spot, blame: :pause, .. }))
    and spot.start.original <= as_samples(1650)
    and spot.end.original >= as_samples(2170)
}

test "with speech's limits for pauses, the spot is the same as without them" {
  (original, retake) = (on_set(paused_for(500)), in_studio(paused_for(1500)))
  expect paused_refusal(original, retake, usual)
      is some(:too_long(Overrun { spot, blame: :pause, .. }))
    and refusal(original, retake) == :too_long(spot)
}

test "wide pause limits don't hide a missing word" {
  original = on_set(paused_for(500))
  retake = in_studio(read_script("Sori mesa") + quiet_for(1500) + read_script("mora"))
  expect paused_refusal(original, retake, loosest) is some(:sounds_different(spot))
    and refusal(original, retake) == :sounds_different(spot)
}

test "a bad sample comes first, and then no speech" {
  (nothing, broken) = (List.filled(as_samples(1000), F32(0)), [F32(0), F32.nan()])
  expect align_with_pauses(nothing, broken, usual_rate, usual, roomy) fails :bad_sample(:retake, 1)
  expect align_with_pauses(nothing, nothing, usual_rate, usual, roomy) fails :no_speech(:original)
}

test "a refusal over the limits says what misses, and by how much" {
  spot = Spot { start: Marker { retake: 1, original: 2 }, end: Marker { retake: 3, original: 4 } }
  place = "at samples 1 to 3 (2 to 4 in the original)"
  expect "{PausedRefusal.too_long(Overrun { spot, miss: 9, blame: :pause })}"
    == "the retake is too long {place}, where the pause misses by 9 samples"
  expect "{PausedRefusal.too_short(Overrun { spot, miss: 1, blame: :words })}"
    == "the retake is too short {place}, where the words miss by 1 sample"
  expect "{PausedRefusal.no_speech(:retake)}" == "there's no speech in the retake"
}

// Up to five buzzes, each with some digital silence after it.
fn with_silences(buzzes: [(Buzz, u8)]) -> List<F32> {
  buzzes.first_items(5).flat_map(
    ((buzz, quiet)) => buzz.samples() + List.filled(as_samples(2 * Int(quiet), 8000), F32(0))
  )
}

test "any sound at all gets the same refusal or fit as without pause limits, if they're speech's" (
  a: [(Buzz, u8)],
  b: [(Buzz, u8)],
  limits: Limits,
) {
  for (original, retake) in [
    (with_silences(a), with_silences(b)),
    (with_silences(a), with_silences(a)),
  ] {
    _ = align_with_pauses(original, retake, 8000, limits, limits) catch why {
      expect align(original, retake, 8000, limits) fails (why.plain())
      continue
    }

    expect align(original, retake, 8000, limits).size >= 2
  }
}

test "speech's limits for pauses change no verdict or spot, and wider ones lose no fit" {
  set_time_limit(120s)
  trial = each(PauseTrial.all)
  Takes { original, retake, .. } =
    drawn_pauses(trial, :quiet_set, :silent, seed: 10 * Int(trial) + each(0..2)).takes
  whys = [usual, roomy, loosest].map(limits => paused_refusal(original, retake, limits))
  expect whys[0]?.plain() == refusal(original, retake)
  expect whys.map(why => why is none).is_sorted()
}
