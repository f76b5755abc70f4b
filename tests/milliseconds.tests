// The calls that give their markers in whole milliseconds.

import /bench/judging { Takes, loosest, roomy, usual }
import /bench/pausing { PauseTrial, drawn_pauses }
import /bench/voice { Delivery, speak, usual_rate }
import /retake {
  Limits, Marker, MsMarker, Overrun, Spot, align, align_ms, align_with_pauses, align_with_pauses_ms,
}
import ./recordings { Session, in_studio, on_set, paused_for }

// Expects each marker to be within 2 ms of its pair of retake and original.
fn expect_near(markers: [MsMarker], pairs: [(F64, F64)]) {
  expect markers.size == pairs.size
  for i, (retake, original) in pairs {
    expect (F64(markers[i].retake_ms) - retake).abs() <= 2.0
    expect (F64(markers[i].original_ms) - original).abs() <= 2.0
  }
}

test "the markers come in milliseconds" {
  (original, retake) = (on_set(paused_for(500)), in_studio(paused_for(550)))
  expect_near(align_ms(original.samples, retake.samples, usual_rate, usual), [
    (112.5, 612.5),
    (1125.0, 1625.0),
    (1662.5, 2112.5),
    (2775.0, 3225.0),
  ])
}

test "a pause that's squeezed is still marked" {
  (original, retake) = (on_set(paused_for(500)), in_studio(paused_for(1500)))
  fit = align_with_pauses_ms(original.samples, retake.samples, usual_rate, usual, roomy)
  expect_near(fit.markers, [(112.5, 612.5), (1131.25, 1643.75), (2600.0, 2100.0), (3725.0, 3225.0)])
  expect fit.spans == [:speech, :pause, :speech]
}

test "a pause that's stretched is still marked" {
  (original, retake) = (on_set(paused_for(1000)), in_studio(paused_for(400)))
  fit = align_with_pauses_ms(original.samples, retake.samples, usual_rate, usual, roomy)
  expect_near(fit.markers, [(112.5, 612.5), (1137.5, 1637.5), (1493.75, 2593.75), (2625.0, 3725.0)])
  expect fit.spans == [:speech, :pause, :speech]
}

test "times don't drift at 44.1 kHz, even after a minute" {
  set_time_limit(120s)
  session = Session { rate: 44_100 }
  (original, retake) =
    (on_set(paused_for(500), session), in_studio(paused_for(550), session, lead_ms: 60_000))
  expect_near(align_ms(original.samples, retake.samples, session.rate, usual), [
    (60_072.6, 639.9),
    (60_335.6, 934.2),
    (61_024.9, 1623.6),
    (61_795.9, 2349.2),
    (62_675.7, 3229.0),
  ])
}

test "a refusal is still in samples" {
  start = Marker { retake: 17_800, original: 26_000 }
  (original, retake) = (on_set(paused_for(500)), in_studio(paused_for(1500)))
  expect align_ms(original.samples, retake.samples, usual_rate, usual) fails :too_long(Spot {
    start,
    end: Marker { retake: 41_800, original: 33_800 },
  })
}

test "so is a refusal with pause limits, and its miss" {
  spot = Spot {
    start: Marker { retake: 17_800, original: 25_800 },
    end: Marker { retake: 50_000, original: 30_600 },
  }

  expect align_with_pauses_ms(
    on_set(paused_for(300)).samples,
    in_studio(paused_for(2000)).samples,
    usual_rate,
    usual,
    roomy,
  ) fails :too_long(Overrun { spot, miss: 3600, blame: :pause })
}

// Expects markers within 2 ms of those in samples, inside the takes, and with each span at
// `limits`.
fn expect_alike(markers: [MsMarker], exact: [Marker], limits: [Limits], takes: Takes) {
  rate = takes.original.rate
  expect_near(markers, exact.map(marker => {
    (F64(marker.retake * 1000) / F64(rate), F64(marker.original * 1000) / F64(rate))
  }))

  last = markers[markers.size - 1]
  expect last.retake_ms * rate <= takes.retake.samples.size * 1000
  expect last.original_ms * rate <= takes.original.samples.size * 1000
  for i, own in limits {
    length = markers[i + 1].retake_ms - markers[i].retake_ms
    heard = markers[i + 1].original_ms - markers[i].original_ms
    expect length > 0 and heard * 100 >= length * own.shortest_percent
    expect heard * 100 <= length * own.longest_percent
  }
}

fn expect_same_answer(takes: Takes, limits: Limits) {
  (original, retake, rate) = (takes.original.samples, takes.retake.samples, takes.original.rate)
  exact = align(original, retake, rate, limits) catch why {
    expect align_ms(original, retake, rate, limits) fails (why)
    return
  }

  markers = align_ms(original, retake, rate, limits)
  expect_alike(markers, exact, List.filled(exact.size - 1, limits), takes)
}

fn expect_same_answer_with_pauses(takes: Takes, speech: Limits, pause: Limits) {
  (original, retake, rate) = (takes.original.samples, takes.retake.samples, takes.original.rate)
  exact = align_with_pauses(original, retake, rate, speech, pause) catch why {
    expect align_with_pauses_ms(original, retake, rate, speech, pause) fails (why)
    return
  }

  fit = align_with_pauses_ms(original, retake, rate, speech, pause)
  expect fit.spans == exact.spans
  limits = fit.spans.map(kind => if kind is :pause { pause } else { speech })
  expect_alike(fit.markers, exact.markers, limits, takes)
}

test "a drawn retake gets the same answer in milliseconds, and keeps its limits" {
  set_time_limit(120s)
  trial = each(PauseTrial.all)
  drawn = drawn_pauses(trial, :quiet_set, :silent, seed: Int(trial))
  expect_same_answer(drawn.takes, loosest)
  expect_same_answer_with_pauses(drawn.takes, usual, drawn.limits)
}

test "tight limits are kept at any rate, in takes that are cut close" {
  set_time_limit(120s)
  (rate, leeway) = (each(8000, 11_025, 44_100, 192_000), each(0, 1, 3))
  close = Delivery { seed: 1, rate, lead_ms: 0, tail_ms: 0 }
  takes = Takes {
    original: speak(paused_for(530), close),
    retake: speak(paused_for(500), Delivery { ..close, seed: 2, pitch_hz: 215.0 }),
    which: :retake,
    truth: :fits,
  }

  tight = Limits { shortest_percent: 100 - leeway, longest_percent: 100 + leeway }
  expect align(takes.original.samples, takes.retake.samples, rate, tight).size >= 2
  expect_same_answer(takes, tight)
  expect_same_answer_with_pauses(takes, tight, tight)
}
