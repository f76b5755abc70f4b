import random
import /bench/staging { heard_at }

const usual = Limits { shortest_percent: 75, longest_percent: 130 }
const roomy = Limits { shortest_percent: 25, longest_percent: 400 }
const rigid = Limits { shortest_percent: 100, longest_percent: 100 }
const loosest = Limits { shortest_percent: 1, longest_percent: 10_000 }

// At this rate, a sample is a tenth of a millisecond.
const long_takes = Bounds {
  end: Marker { retake: 1 << 40, original: 1 << 40 },
  rate: 10_000,
  speech: usual,
  pause: roomy,
}

// Markers that are given as pairs of retake and original. Every second span is a pause.
fn fit_of(pairs: [(Size, Size)]) -> Fit {
  Fit {
    markers: pairs.map(((retake, original)) => Marker { retake, original }),
    spans: List.filled_by(pairs.size - 1, i => SpanKind.all[i % 2]),
  }
}

// Puts such markers on milliseconds, and returns them as pairs.
fn rounded(pairs: [(Size, Size)], bounds: Bounds = long_takes) -> List<(Int, Int)> {
  fit = in_ms(fit_of(pairs), bounds) else return []
  fit.markers.map(marker => (marker.retake_ms, marker.original_ms))
}

test "times go to the nearest millisecond where the limits allow" {
  expect rounded([(1004, 6006), (11_006, 15_994)]) == [(100, 601), (1101, 1599)]
}

test "a millisecond is a thousandth of a second, however late it comes and at any rate" {
  rate = each(8000, 11_025, 44_100, 44_101, 768_000)
  expect rounded([(rate, 0), (36_000 * rate, 36_001 * rate)], Bounds { ..long_takes, rate })
    == [(1000, 0), (36_000_000, 36_001_000)]
}

test "a span at a limit isn't rounded past it" {
  expect rounded([(0, 1), (10_100, 7576)]) == [(0, 0), (1010, 758)]
  expect rounded([(0, 6), (10_100, 7581)]) == [(0, 0), (1010, 758)]
  expect rounded([(0, 2), (10_050, 13_067)]) == [(0, 0), (1005, 1306)]
}

test "a span that may not be stretched has one length in both takes" {
  expect rounded([(4, 1006), (10_007, 11_009)], Bounds { ..long_takes, speech: rigid })
    == [(0, 100), (1001, 1101)]
}

test "a pause keeps its own limits, and the speech beside it keeps speech's" {
  expect rounded([(0, 0), (10_000, 7500), (20_012, 10_003), (30_012, 17_503)])
    == [(0, 0), (1000, 750), (2001, 1001), (3001, 1751)]
}

test "a pause that's stretched a hundredfold is lengthened in the retake, and keeps its place" {
  expect rounded([(0, 0), (10_000, 10_000), (11_004, 110_400), (21_004, 120_400)], Bounds {
    ..long_takes,
    pause: loosest,
  }) == [(0, 0), (1000, 1000), (1101, 11_040), (2100, 12_040)]
}

test "markers that are under a millisecond apart still run forward" {
  expect rounded([(100_000, 100_000), (100_100, 100_100)], Bounds { ..long_takes, rate: 768_000 })
    == [(130, 130), (131, 131)]
  expect rounded([(0, 1000), (100, 1001)], Bounds { ..long_takes, speech: loosest })
    == [(0, 100), (10, 101)]
}

test "no time is past the end of its take" {
  end = Marker { retake: 10_009, original: 10_008 }
  expect rounded([(0, 0), (10_009, 10_008)], Bounds { ..long_takes, end }) == [(0, 0), (1000, 1000)]
}

test "the retake gives way if the line only just fits into the original" {
  end = Marker { retake: 20_000, original: 7509 }
  expect rounded([(1000, 0), (11_012, 7509)], Bounds { ..long_takes, end })
    == [(101, 0), (1101, 750)]
}

// A line that's squeezed or stretched to just its limits, in `count` spans of 200 to 1,200 ms.
fn strained(count: Int, bounds: Bounds, is_squeezed: Bool, seed: Int) -> Fit {
  var rng = random.new(seed)
  var pairs: List<(Size, Size)> = [(rng.between(1000, 2000), rng.between(1000, 2000))]
  for i in 0..count {
    limits = if i % 2 == 0 { bounds.speech } else { bounds.pause }
    percent = if is_squeezed { limits.shortest_percent } else { limits.longest_percent }
    steps = rng.between(bounds.rate / 500, bounds.rate * 6 / 500)
    pairs.push((pairs[i].0 + steps * 100, pairs[i].1 + steps * percent))
  }

  fit_of(pairs)
}

fn expect_within_limits(fit: MsFit, bounds: Bounds) {
  expect fit.spans.size == fit.markers.size - 1
  for i, kind in fit.spans {
    limits = if kind is :pause { bounds.pause } else { bounds.speech }
    length = fit.markers[i + 1].retake_ms - fit.markers[i].retake_ms
    heard = fit.markers[i + 1].original_ms - fit.markers[i].original_ms
    expect length > 0 and heard * 100 >= length * limits.shortest_percent
    expect heard * 100 <= length * limits.longest_percent
  }
}

// Expects the fit to keep its spans and its limits in milliseconds, and to move little.
fn expect_rounded(fit: Fit, bounds: Bounds, most_ms: Int) {
  moved = in_ms(fit, bounds) else panic("there's no fit in milliseconds")
  expect moved.spans == fit.spans
  expect_within_limits(moved, bounds)
  for i, marker in moved.markers {
    (rate, exact) = (bounds.rate, fit.markers[i])
    expect (marker.retake_ms * rate - exact.retake * 1000).abs() <= most_ms * rate
    expect (marker.original_ms * rate - exact.original * 1000).abs() <= most_ms * rate
  }
}

test "a line of nine spans can be rounded at any limits, though every span is at one" (
  speech: Limits,
  pause: Limits,
  rate: SampleRate,
  is_squeezed: Bool,
  seed: u16,
) {
  bounds = Bounds { ..long_takes, rate, speech, pause }
  expect_rounded(strained(9, bounds, is_squeezed, seed), bounds, most_ms: 5)
}

test "rounding doesn't add up over a long speech that's at the usual limits throughout" {
  (pause, is_squeezed) = (each(usual, roomy), each(true, false))
  bounds = Bounds { ..long_takes, rate: 44_100, pause }
  expect_rounded(strained(301, bounds, is_squeezed, seed: 1), bounds, most_ms: 5)
}

const tight = Limits { shortest_percent: 99, longest_percent: 101 }

test "a long run at a tight limit becomes one span, and a pause at another pace stays marked" {
  bounds = Bounds { ..long_takes, speech: tight, pause: tight }
  run = strained(301, bounds, is_squeezed: each(true, false), seed: 1)
  last = run.markers[301]
  fit = Fit {
    markers: run.markers + [
      Marker { retake: last.retake + 10_000, original: last.original + 10_000 },
      Marker { retake: last.retake + 20_000, original: last.original + 19_900 },
    ],
    spans: run.spans + [:pause, :speech],
  }

  expect in_ms(fit, bounds)?.spans == [:speech, :pause, :speech]
}

// Expects a fit in milliseconds for a long speech whose pauses have speech's limits.
fn expect_same_sound(limits: Limits, is_squeezed: Bool, seed: Int) {
  bounds = Bounds { ..long_takes, speech: limits, pause: limits }
  var fit = strained(81, bounds, is_squeezed, seed), rng = random.new(seed), eased = 0

  // Some spans are a few samples short of the limit.
  for edit marker in fit.markers[1..] {
    if limits.shortest_percent < limits.longest_percent { eased += rng.below(seed % 8 + 1) }
    marker.original += if is_squeezed { eased } else { -eased }
  }

  moved = in_ms(fit, bounds) else panic("there's no fit in milliseconds")
  expect_within_limits(moved, bounds)

  // Each of the old markers is within 7 ms of a moment that's heard within 7 ms of its place.
  saved = moved.markers.map(marker => {
    Marker { retake: marker.retake_ms * 10, original: marker.original_ms * 10 }
  })

  for Marker { retake, original } in fit.markers {
    expect heard_at(saved, retake - 70) - 70 <= original <= heard_at(saved, retake + 70) + 70
  }
}

test "with speech's limits for its pauses, a long speech near a limit always sounds the same" (
  limits: Limits,
  is_squeezed: Bool,
  seed: u16,
) {
  expect_same_sound(limits, is_squeezed, seed)
}

test "so does one at the limits where rounding loses the most" {
  set_time_limit(120s)
  (shortest_percent, longest_percent) = each((99, 101), (98, 102), (49, 199), (1, 9999))
  expect_same_sound(Limits { shortest_percent, longest_percent }, each(true, false), each(0..8))
}

test "there's no fit if a long run is at two tight limits, since its pauses can't be speech" {
  bounds = Bounds { ..long_takes, speech: rigid, pause: tight }
  expect in_ms(strained(101, bounds, is_squeezed: true, seed: 1), bounds) is none
}
