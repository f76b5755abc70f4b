import ./timing { Limits, Marker }

// The retake's samples 1,000 to 5,000 are a pause, which may become from 25% to 400% as long.
const leeway = Leeway {
  speech: Limits { shortest_percent: 80, longest_percent: 125 },
  pause: Limits { shortest_percent: 25, longest_percent: 400 },
  pauses: [PauseSpan { start: 1000, end: 5000 }],
}

fn spot_of(retake_from: Size, retake_to: Size, original_from: Size, original_to: Size) -> Spot {
  Spot {
    start: Marker { retake: retake_from, original: original_from },
    end: Marker { retake: retake_to, original: original_to },
  }
}

test "the miss goes by each span's own limits, and is rounded up" {
  expect overrun_at(spot_of(0, 5000, 0, 1500), :too_long, [], leeway).miss == 300
  expect overrun_at(spot_of(0, 5001, 0, 1500), :too_long, [], leeway).miss == 301
  expect overrun_at(spot_of(0, 5001, 0, 17_300), :too_short, [], leeway).miss == 49
}

test "a pause is blamed only if it makes up more than half of the miss" {
  // The pause misses by 200 samples, and the words by 199 or 200.
  (words, blame) = each((601, Blame.pause), (600, Blame.words))
  pause = spot_of(1000, 5000, words, words + 800)
  expect overrun_at(spot_of(0, 5000, 0, words + 800), :too_long, [pause], leeway).blame == blame
}

test "a pause outside the spot isn't blamed, however much it misses by" {
  pause = spot_of(1000, 5000, 700, 700)
  expect overrun_at(spot_of(0, 1000, 0, 700), :too_long, [pause], leeway).blame == :words
}

// At this rate, a pause's margin is 400 samples, and the original has to wait for 2,000.
const rate = 10_000

test "a pause has what the original has left beside the speech, which may be nothing" {
  (next, expected) =
    each((3000, spot_of(600, 5100, 600, 3000)), (500, spot_of(600, 5100, 500, 500)))
  landmarks = [Landmark { retake: 0, original: 0 }, Landmark { retake: 5100, original: next }]
  expect pause_spots(leeway.pauses, [], landmarks, rate) == [expected]
}

test "a pause that only the original has counts once, unless it's brief" {
  landmarks = [Landmark { retake: 900, original: 0 }, Landmark { retake: 5100, original: 9000 }]
  (both, long, brief) = (
    spot_of(900, 5100, 0, 9000),
    spot_of(6000, 6300, 10_000, 12_000),
    spot_of(7000, 7300, 13_000, 14_999),
  )
  expect pause_spots(leeway.pauses, [both, long, brief], landmarks, rate) == [both, long]
}
