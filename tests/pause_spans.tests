// With pause limits, each of the retake's pauses is one span, which holds only quiet.

import /bench/judging { roomy, usual }
import /bench/voice { dulled, white_noise }
import /retake { Fit, align_with_pauses }
import ./answers { are_in_sync }
import ./takes { at_48k, in_studio, on_set, paused_for }

test "faint rumble in the retake is quiet" {
  (seed, below_db) = (each(1, 2), each(60.0, 45.0))
  (original, dry) =
    (on_set(paused_for(300), at_48k(seed)), in_studio(paused_for(1000), at_48k(seed)))
  rumble = dulled(dulled(white_noise(dry.samples.size, seed), 150.0, dry.rate), 150.0, dry.rate)
  retake = dry.with_sound(rumble, at: 0, below_db: below_db)
  Fit { markers, spans } =
    align_with_pauses(original.samples, retake.samples, retake.rate, usual, roomy)
  expect are_in_sync(markers, original, retake)
  expect spans.count(kind => kind is :pause) == 1
  expect spans.find(:pause) is some(at)
    and 52_320 <= markers[at].retake <= 55_200
    and 99_360 <= markers[at + 1].retake <= 102_240
}
