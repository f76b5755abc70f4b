// A knock or a door changes nothing, and a word is no knock.

import /bench/judging { misses_ms }
import /bench/voice { Delivery, quiet_for, read_script, softened, speak }
import /retake { sync_tolerance_ms }
import ./answers { aligned, overlaps, refusal, worst_miss_ms }
import ./recordings {
  dry_paused_line, in_studio, line, on_set, paused_for, paused_line, with_knock,
}

test "a door before the line is no word, though it takes half a second to die away" {
  early = speak(line, Delivery { seed: 1, lead_ms: 1500 })
  original = with_knock(early, ms: 500, at_ms: 500, below_db: each(5.0, -20.0))
  expect worst_miss_ms(original.with_noise(below_db: 30.0), in_studio(line)) <= sync_tolerance_ms
}

test "nor is a door before the retake's line" {
  early = in_studio(line, lead_ms: 1500)
  expect worst_miss_ms(on_set(line), with_knock(early, ms: 500, at_ms: 500)) <= sync_tolerance_ms
}

test "a knock after the line isn't held to the limits" {
  with_tail = speak(line, Delivery { seed: 1, lead_ms: 600, tail_ms: 1500 })
  original = with_knock(with_tail, ms: 250, at_ms: 2800).with_noise(below_db: 30.0)
  expect worst_miss_ms(original, in_studio(line)) <= sync_tolerance_ms
}

test "a knock in a pause is no word" {
  original = with_knock(dry_paused_line(), ms: 300, at_ms: 1860).with_noise(below_db: 30.0)
  expect worst_miss_ms(original, in_studio(paused_for(1000))) <= sync_tolerance_ms
}

test "a door doesn't hide a missing word" {
  cut_short = speak(line[..9], Delivery { seed: 2, pitch_hz: 215.0, lead_ms: 100, tail_ms: 1500 })
  expect refusal(on_set(line), with_knock(cut_short, ms: 500, at_ms: 1360))
      is some(:sounds_different(spot))
    and overlaps(spot, :original, 1700, 2250)
}

test "a short word that starts with a burst is no knock" {
  word = read_script("ta")
  expect refusal(on_set(line + quiet_for(300) + word), in_studio(line))
      is some(:sounds_different(spot))
    and overlaps(spot, :original, 2550, 2780)

  original = on_set(paused_line(quiet_for(250) + word + quiet_for(650)))
  retake = in_studio(paused_line(quiet_for(250) + softened(word, below_db: 12.0) + quiet_for(650)))
  expect misses_ms(aligned(original, retake), original, retake)
    .all(miss => miss <= sync_tolerance_ms)
}
