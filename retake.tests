// The kinds of refusal and their order. Each other subject has a file in tests/.

import ./bench/judging { usual }
import ./bench/voice { as_samples, paced, usual_rate }
import ./tests/answers { aligned }
import ./tests/recordings { Buzz, in_studio, line, lingering, on_set }

test "any sound at all gets markers or a spot inside the takes" (
  a: [Buzz],
  b: [Buzz],
  limits: Limits,
) {
  original = a.first_items(8).flat_map(buzz => buzz.samples())
  retake = b.first_items(8).flat_map(buzz => buzz.samples())
  markers = align(original, retake, 8000, limits) catch why {
    if why is :too_long(spot) | :too_short(spot) | :sounds_different(spot) {
      expect spot.start.retake <= spot.end.retake <= retake.size
      expect spot.start.original <= spot.end.original <= original.size
    }

    return
  }

  expect markers.size >= 2
}

test "a sample that isn't a number is named" {
  var broken = lingering()
  broken.samples[77] = each(F32.nan(), F32.infinity())
  expect aligned(broken, lingering()) fails :bad_sample(:original, 77)
  expect aligned(lingering(), broken) fails :bad_sample(:retake, 77)
}

test "a bad sample comes first, then no speech, then a different sound, and then the limits" {
  (nothing, broken) = (List.filled(as_samples(1000), F32(0)), [F32(0), F32.nan(), F32.nan()])
  expect align(nothing, broken, usual_rate, usual) fails :bad_sample(:retake, 1)
  expect align(broken, broken, usual_rate, usual) fails :bad_sample(:original, 1)
  expect align(nothing, nothing, usual_rate, usual) fails :no_speech(:original)

  dragging = paced(line, 0, 4, percent: 200)
  expect aligned(on_set(line), in_studio(dragging)) fails :too_long(_)
  expect aligned(on_set(line), in_studio(dragging[..9])) fails :sounds_different(_)
}

test "a refusal says what's wrong, and where" {
  spot = Spot { start: Marker { retake: 1, original: 2 }, end: Marker { retake: 3, original: 4 } }
  place = "at samples 1 to 3 (2 to 4 in the original)"
  expect "{Refusal.too_long(spot)}" == "the retake is too long {place}"
  expect "{Refusal.too_short(spot)}" == "the retake is too short {place}"
  expect "{Refusal.sounds_different(spot)}" == "the retake sounds different {place}"
  expect "{Refusal.no_speech(:original)}" == "there's no speech in the original"
  expect "{Refusal.bad_sample(:retake, 7)}" == "sample 7 of the retake isn't a finite number"
}
