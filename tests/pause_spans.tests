// With pause limits, each of the retake's pauses is one span, which holds only quiet.

import /bench/judging { loosest, roomy, usual }
import /bench/voice {
  Delivery, Phone, as_samples, dulled, dying_away, quiet_for, read_script, resonating, softened,
  speak, tone, usual_rate, white_noise,
}
import /retake { Fit, align_with_pauses }
import ./answers { are_in_sync, pauses_ms, refusal }
import ./recordings { Session, at_48k, before_the_hiss, in_studio, on_set, paused_for, paused_line }

test "a pause that's well off is fitted as one span" {
  (set_ms, studio_ms) = each((500, 1500), (1000, 300), (1000, 1000))
  (original, retake) = (on_set(paused_for(set_ms)), in_studio(paused_for(studio_ms)))
  expect (refusal(original, retake) is none) == (set_ms == studio_ms)
  expect pauses_ms(original, retake) is [(start, end)]
    and 1090 <= start <= 1150
    and 1070 <= end - studio_ms <= 1130
}

test "a pause is fitted though the original has none, or though it's brief and the original's isn't" {
  (set_ms, studio_ms) = each((0, 600), (600, 150))
  expect pauses_ms(on_set(paused_for(set_ms)), in_studio(paused_for(studio_ms)), loosest).size == 1
}

test "a knock and a breath count as quiet" {
  knock = dying_away(dulled(white_noise(as_samples(300), seed: 3), above_hz: 1500.0))
  breath = resonating(white_noise(as_samples(350), seed: 4), [500.0, 1500.0, 2500.0])
  (original, bare) = (on_set(paused_for(500)), in_studio(paused_for(1500)))
  retake = bare
    .with_sound(knock, at: as_samples(1360), below_db: 5.0)
    .with_sound(breath, at: as_samples(2060), below_db: 24.0)
  expect pauses_ms(original, retake) == pauses_ms(original, bare)
}

test "a soft word that comes soon after a loud knock isn't lost with it" {
  phones = paused_line(quiet_for(800) + read_script("mesa") + quiet_for(400))
  knock = dying_away(dulled(white_noise(as_samples(300), seed: 3), above_hz: 1500.0))
  original = before_the_hiss(phones).with_level(10, 14, below_db: 19.0).with_noise(below_db: 30.0)
  retake = in_studio(phones)
    .with_level(10, 14, below_db: 19.0)
    .with_sound(knock, at: as_samples(1560), below_db: -28.0)
  expect pauses_ms(original, retake) is [(_, end), _] and end <= 1930
}

test "a short sound that only the retake has counts as quiet, however loud it is" {
  grunt = speak([Phone { letter: 'e', ms: 100 }], Delivery { seed: 3, lead_ms: 0, tail_ms: 0 })
  sound =
    each(white_noise(as_samples(100), seed: 3), tone(as_samples(100), hz: 1000.0), grunt.samples)
  (original, bare) = (on_set(paused_for(500)), in_studio(paused_for(1500)))
  retake =
    bare.with_sound(sound, at: as_samples(each(1310, 2310)), below_db: each(-40.0, 0.0, 18.0))
  expect pauses_ms(original, retake) == pauses_ms(original, bare)
}

// The paused line in the studio, where its second sentence starts with `word`. That's at 2.610 s.
fn resuming_with(word: Str) -> List<Phone> {
  read_script("Sori mesa") + quiet_for(1500) + read_script(word)
}

test "a pause keeps out of a word's first consonant, however soft it is, and takes in a closure" {
  (word, start_ms) = each(("hola", 2610), ("fola", 2610), ("bola", 2610), ("pola", 2668))
  phones = resuming_with(word)
  expect pauses_ms(on_set(phones), in_studio(phones)) is [(_, end)]
    and start_ms - 40 <= end <= start_ms + 20
}

test "a pause keeps out of a word's last consonant" {
  phones =
    read_script("Sori mesa{each("f", "p", "k", "d", "m")}") + quiet_for(600) + read_script("lunis")
  expect pauses_ms(on_set(phones), in_studio(phones)) is [(start, _)] and 1180 <= start <= 1240
}

test "a breath that runs into a word is quiet up to the word's first consonant" {
  phones = resuming_with(each("ola", "lola", "hola", "fola", "bola"))
  breath = resonating(white_noise(as_samples(350), seed: 4), [500.0, 1500.0, 2500.0])
  retake = in_studio(phones).with_sound(breath, at: as_samples(2260), below_db: 24.0)
  expect pauses_ms(on_set(phones), retake) is [(_, end)] and 2570 <= end <= 2630
}

test "a soft word's weakest syllable is no breath" {
  phones = paused_line(quiet_for(400) + read_script("tapiti") + quiet_for(400))
  original = before_the_hiss(phones).with_level(10, 16, below_db: 19.0).with_noise(below_db: 30.0)
  expect pauses_ms(original, in_studio(phones).with_level(10, 16, below_db: 19.0))
      is [_, (start, _)]
    and 2180 <= start <= 2240
}

test "a word splits a pause in two" {
  word = read_script("la")
  original = on_set(paused_line(quiet_for(300) + word + quiet_for(700)))
  retake = in_studio(paused_line(quiet_for(800) + softened(word, below_db: 12.0) + quiet_for(300)))
  expect refusal(original, retake) is some(:too_short(_))
  expect pauses_ms(original, retake) is [(_, end), (start, _)]
    and 1870 <= end <= 1930
    and 2120 <= start <= 2180
}

test "a soft word is no pause, though the original's noise hides it" {
  phones = paused_line(quiet_for(400) + read_script("nemo") + quiet_for(400))
  original = before_the_hiss(phones).with_level(10, 14, below_db: 18.0).with_noise(below_db: 10.0)
  retake = in_studio(phones).with_level(10, 14, below_db: 18.0)
  expect refusal(original, retake) is none
  expect pauses_ms(original, retake) is [(_, end), (start, _)] and end <= 1530 and start >= 1950
}

test "nor is a short one, which matching takes for a stray sound" {
  phones =
    paused_line(quiet_for(400) + [Phone { letter: "aeiou"[each(0..5)], ms: 100 }] + quiet_for(400))
  original = before_the_hiss(phones)
    .with_level(10, 11, below_db: 18.0)
    .with_noise(below_db: each(10.0, 30.0))
  retake = in_studio(phones).with_level(10, 11, below_db: 18.0)
  expect pauses_ms(original, retake) is [(_, end), (start, _)] and end <= 1530 and start >= 1590
}

test "nor is a word that's as soft as a breath, if it's lined up with a louder one" {
  phones = paused_line(quiet_for(400) + read_script("mesa") + quiet_for(400))
  original = before_the_hiss(phones).with_level(10, 14, below_db: 14.0).with_noise(below_db: 40.0)
  expect pauses_ms(original, in_studio(phones).with_level(10, 14, below_db: 24.0))
      is [(_, end), (start, _)]
    and end <= 1530
    and start >= 1950
}

test "brief quiet is no pause where the original holds a sound and doesn't wait" {
  var held = paused_for(0)
  held[8].ms += 300
  fit = align_with_pauses(
    on_set(held).samples,
    in_studio(paused_for(120)).samples,
    usual_rate,
    loosest,
    loosest,
  )
  expect not fit.spans.has(:pause)
}

test "the retake's own noise leaves a consonant's length to the speech, if it could hide one" {
  (noise_db, earliest, latest) = each((45.0, 2570, 2630), (30.0, 2480, 2630))
  phones = resuming_with(each("hola", "ola"))
  expect pauses_ms(on_set(phones), in_studio(phones).with_noise(below_db: noise_db)) is [(_, end)]
    and earliest <= end <= latest
}

test "a retake whose noise could hide a soft word has no pauses" {
  phones = paused_for(1000)
  expect pauses_ms(on_set(phones), in_studio(phones).with_noise(below_db: 20.0)).is_empty()
}

test "a pause is found at every common sample rate" {
  rate = each(8000, 11_025, 22_050, 44_100, 48_000, 96_000)
  original = on_set(paused_for(500), Session { rate })
  retake = speak(paused_for(1500), Delivery { seed: 2, rate, pitch_hz: 215.0, lead_ms: 100 })
  expect pauses_ms(original, retake) is [(start, end)]
    and 1090 <= start <= 1150
    and 2570 <= end <= 2630
}

test "a pause is found in takes that are cut close, padded, faded or rounded to 16 bits" {
  close = speak(paused_for(1500), Delivery { seed: 2, pitch_hz: 215.0, lead_ms: 0, tail_ms: 0 })
  var rounded = in_studio(paused_for(1500)).amplified(0.1)
  for edit sample in rounded.samples { sample = (sample * 32_768.0).round() / 32_768.0 }
  hissing = in_studio(paused_for(1500)).with_noise(below_db: 50.0)
  retake = [close, rounded, hissing.padded(500, 500), hissing.faded(100, power: 2)][each(0..4)]
  expect pauses_ms(on_set(paused_for(500)), retake) is [(start, end)]
    and -20 <= start - retake.start_ms(9) <= 40
    and -40 <= end - retake.start_ms(10) <= 20
}

test "faint rumble in the retake is quiet" {
  (seed, below_db) = (each(1, 2), each(60.0, 45.0))
  (original, dry) =
    (on_set(paused_for(300), at_48k(seed)), in_studio(paused_for(1000), at_48k(seed)))
  rumble = dulled(dulled(white_noise(dry.samples.size, seed), 150.0, dry.rate), 150.0, dry.rate)
  retake = dry.with_sound(rumble, at: 0, below_db: below_db)
  Fit { markers, spans } =
    align_with_pauses(original.samples, retake.samples, retake.rate, usual, roomy)
  expect are_in_sync(markers, original, retake)
  expect spans.count(kind => kind is :pause) == 1
  expect spans.find(:pause) is some(at)
    and 52_320 <= markers[at].retake <= 55_200
    and 99_360 <= markers[at + 1].retake <= 102_240
}
