// A word that trails off is still lined up and held to the limits.

import /bench/judging { PhoneRun, Takes, roomy, usual }
import /bench/pausing { PausedTakes }
import /bench/staging { heard_at }
import /bench/voice { Phone, as_samples, quiet_for, read_script }
import /retake { Limits, align_with_pauses_ms }
import ./answers { aligned, is_fitted }
import ./recordings { Session, at_48k, before_the_hiss, in_studio, on_set }

// A line whose last vowel is phone 8.
fn held_for(ms: Int) -> List<Phone> { read_script("Sori mes") + [Phone { letter: 'i', ms }] }

test "a last word that lingers and trails off is too long" {
  (seed, db) = each((7, 12.0), (3, 20.0))
  retake = in_studio(held_for(600), at_48k(seed)).trailing_off(8, 9, db)
  expect aligned(on_set(held_for(200), at_48k(seed)), retake) fails :too_long(spot)
    and spot.start.retake < 75_360
    and spot.end.retake > 46_560
}

test "a word that lingers and trails off before a pause gets the blame" {
  rest = quiet_for(800) + read_script("lunis mora")
  takes = Takes {
    original: on_set(held_for(200) + rest, at_48k(seed: 3)),
    retake: in_studio(held_for(600) + rest, at_48k(seed: 3)).trailing_off(8, 9, db: 20.0),
    which: :retake,
    truth: :drags(PhoneRun { from: 8, to: 9 }),
  }

  expect PausedTakes { takes, limits: roomy, blame: :words }.finding().outcome == :right
}

test "a retake is too short if the original lingers and trails off" {
  original = before_the_hiss(held_for(600), at_48k(seed: 6))
    .trailing_off(8, 9, db: 20.0)
    .with_noise(below_db: 30.0)
  expect aligned(original, in_studio(held_for(200), at_48k(seed: 6))) fails :too_short(spot)
    and spot.start.original < 99_360
    and spot.end.original > 70_560
}

test "a last word that trails off ends with the lips, if the limits allow it" {
  (seed, db, set_ms, limits, end) = each(
    (7, 20.0, 600, usual, 99_360),
    (9, 12.0, 200, Limits { shortest_percent: 20, longest_percent: 500 }, 80_160),
  )

  original = on_set(held_for(set_ms), at_48k(seed))
  retake = in_studio(held_for(600), at_48k(seed)).trailing_off(8, 9, db)
  expect is_fitted(original, retake, limits)
  expect (heard_at(aligned(original, retake, limits), 75_360) - end).abs()
    <= as_samples(40, retake.rate)
}

test "a pause after a word that trails off is marked in milliseconds, at 44.1 kHz" {
  (session, rest) = (Session { rate: 44_100 }, read_script("lunis mora"))
  original = on_set(held_for(600) + quiet_for(400) + rest, session)
  retake = in_studio(held_for(600) + quiet_for(1200) + rest, session).trailing_off(8, 9, db: 20.0)
  fit = align_with_pauses_ms(original.samples, retake.samples, session.rate, usual, roomy)
  expect fit.markers.map(marker => (marker.retake_ms, marker.original_ms))
    == [(109, 608), (1583, 2082), (2757, 2464), (3882, 3583)]
  expect fit.spans == [:speech, :pause, :speech]
}
