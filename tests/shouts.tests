// A shout neither hides a missing word nor costs a good retake.

import /bench/voice { Phone, quiet_for, read_script, softened }
import /retake { Fit }
import ./answers { aligned, are_in_sync, is_fitted, paused_fit }
import ./recordings { at_48k, in_studio, on_set }

// Its last word is the phones 16..20.
fn after_a_shout() -> List<Phone> {
  read_script("mora") + quiet_for(400) + softened(read_script("lunis Sori mesa"), below_db: 15.0)
}

test "a shout doesn't hide a missing last word" {
  seed = each(7, 19)
  expect aligned(
    on_set(after_a_shout(), at_48k(seed)),
    in_studio(after_a_shout()[..15], at_48k(seed)),
  ) fails :sounds_different(spot)
    and spot.start.original < 149_280
    and spot.end.original > 127_200
}

test "a shout costs no good retake" {
  seed = each(14, 20)
  expect is_fitted(on_set(after_a_shout(), at_48k(seed)), in_studio(after_a_shout(), at_48k(seed)))
}

test "a pause after a shout is one span" {
  (shout, rest) = (read_script("mora"), softened(read_script("lunis Sori mesa"), below_db: 12.0))
  original = on_set(shout + quiet_for(400) + rest)
  retake = in_studio(shout + quiet_for(1200) + rest)
  Fit { markers, spans } = paused_fit(original, retake)
  expect are_in_sync(markers, original, retake)
  expect spans.count(kind => kind is :pause) == 1
  expect spans.find(:pause) is some(at)
    and 8640 <= markers[at].retake <= 9600
    and 27_520 <= markers[at + 1].retake <= 28_480
}
