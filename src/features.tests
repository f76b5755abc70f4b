import random
import ./spectrum { spectra }
import /bench/voice { Delivery, Recording, natural_line, read_script, speak }

fn line() -> Recording { speak(read_script("salamiS"), Delivery { seed: 1 }) }

fn range_in(samples: [F32]) -> Range? { speech_range(spectra(samples, 16_000)) }

// Returns the frames of `samples`, as they'd be compared with those of `other`.
fn frames_beside(samples: [F32], other: [F32]) -> List<Frame> {
  own = range_in(samples) else panic("the take has speech")
  frames(spectra(samples, 16_000), own, range_in(other) else panic("the other take has speech"))
}

fn distances(a: [F32], b: [F32]) -> List<F32> {
  (first, second) = (frames_beside(a, b), frames_beside(b, a))
  List.filled_by(first.size, at => distance(first[at], second[at]))
}

test "gain makes no difference to the frames" {
  gain: F32 = each(1e-20, 0.003, -1.0, 1e30)
  expect distances(line().samples, line().amplified(gain).samples).all(apart => apart < 0.001)
}

test "what one take's noise hides is hidden in the other" {
  expect distances(line().samples, line().with_noise(below_db: 20.0).samples)
    .all(apart => apart < 2.0)
}

test "padding a noisy take with zeros doesn't make its noise count as sound" {
  noisy = line().with_noise(below_db: 20.0).samples
  plain = frames_beside(noisy, line().samples)
  padded = frames_beside(noisy + List.filled(16_000, F32(0)), line().samples)
  for at, frame in plain { expect distance(frame, padded[at]) < 0.5 }
}

test "the peaks of a long speech are about those of its first ten seconds" {
  var rng = random.new(1)
  speech = speak(natural_line(edit rng, words: 600), Delivery { seed: 1 }).samples
  expect range_in(speech) is some(whole)
    and range_in(speech[..160_000]) is some(start)
    and 0.8 < math.sum(whole.peak) / math.sum(start.peak) < 1.25
}

test "the same vowel is nearer than another sound" {
  heard = frames_beside(line().samples, line().samples)
  (s, first_a, second_a, i) = (heard[28], heard[37], heard[55], heard[74])
  expect 2.0 * distance(first_a, second_a) < min(distance(first_a, s), distance(first_a, i))
}

test "silence, steady noise and a lone click aren't speech" {
  expect range_in([]) is none
  expect range_in(List.filled(16_000, F32(0))) is none
  expect range_in(line().with_noise(below_db: -40.0).samples) is none
  expect range_in(List.filled_by(16_000, i => F32(if i == 8000 { 1.0 } else { 0.0 }))) is none
}

test "a steady sound is speech if it has silence around it" {
  buzz = List.filled_by(16_000, i => F32(i % 100) / 100.0)
  expect range_in(buzz) is none
  expect range_in(buzz + List.filled(8000, F32(0))) is not none
}

test "bands that a take doesn't reach stay silent" {
  swelling_tone = List.filled_by(16_000, i => {
    F32((F64(i) * math.pi / 16_000.0).sin().powi(4) * (F64(i) * 0.2).sin())
  })

  heard = frames_beside(swelling_tone, swelling_tone)
  expect heard[40].levels[2] > 10.0
  expect heard.all(frame => frame.levels[10..].all(level => level == 0.0))
}
