import ./timing { GridPosition, Limits }

const usual = Limits { shortest_percent: 80, longest_percent: 125 }
const rigid = Limits { shortest_percent: 100, longest_percent: 100 }
const tolerances = Tolerances { sync: 40, thinning: 15 }

// Fits landmarks that are given as pairs of retake and original, and returns such pairs.
fn fitted(
  pairs: [(GridPosition, Size)],
  limits: Limits,
  original_size: Size = 10_000,
) -> List<(Int, Int)> {
  landmarks = pairs.map(((retake, original)) => Landmark { retake, original })
  markers = fit(landmarks, original_size, tolerances, Leeway.even(limits)).markers
  markers.map(marker => (marker.retake, marker.original))
}

test "an early start is only a shift, which no limit forbids" {
  expect fitted([(0, 5000), (1000, 6000), (2000, 7000)], rigid) == [(0, 5000), (2000, 7000)]
}

test "a lingering last word is squeezed" {
  expect fitted([(0, 500), (1000, 1500), (2000, 2500), (3000, 3320)], usual)
    == [(0, 500), (2000, 2500), (3000, 3320)]
}

test "a word that's slightly too long is fitted by using the tolerance" {
  expect fitted([(0, 500), (1000, 1220)], usual) == [(0, 460), (1000, 1260)]
}

test "a word that's too long or too short is refused, and pointed to" {
  start = Marker { retake: 1000, original: 1500 }
  expect fitted([(0, 500), (1000, 1500), (2000, 2219), (3000, 3219)], usual) fails :too_long(Spot {
    start,
    end: Marker { retake: 2000, original: 2219 },
  })

  expect fitted([(0, 500), (1000, 1500), (2000, 2831), (3000, 3831)], usual) fails :too_short(Spot {
    start,
    end: Marker { retake: 2000, original: 2831 },
  })
}

test "markers stay inside an original that's cut close to the line" {
  expect fitted([(0, 0), (1000, 770)], usual) == [(0, 0), (1000, 800)]
  expect fitted([(0, 500), (1000, 1270)], usual, original_size: 1270) == [(0, 470), (1000, 1270)]
  expect fitted([(0, 0), (1000, 770)], usual, original_size: 799) fails :too_long(_)
}

fn spot_of(retake_from: Size, retake_to: Size, original_from: Size, original_to: Size) -> Spot {
  Spot {
    start: Marker { retake: retake_from, original: original_from },
    end: Marker { retake: retake_to, original: original_to },
  }
}

test "a pause is blamed only if it's in the spot, and the rest adds little" {
  (pause, brief_pause) = (spot_of(1000, 1500, 1000, 1000), spot_of(1000, 1040, 1000, 1000))
  expect narrowed(spot_of(0, 3000, 0, 2420), [pause], :too_long, 80, Leeway.even(rigid)) == pause

  for (spot, other) in [
    (spot_of(0, 3000, 0, 2419), pause),
    (spot_of(0, 3000, 0, 2900), brief_pause),
    (spot_of(2000, 3000, 1500, 1990), pause),
  ] {
    expect narrowed(spot, [other], :too_long, 80, Leeway.even(rigid)) == spot
  }
}

test "a pause that only touches the spot, or sticks out of it, isn't blamed" {
  pause = spot_of(1000, 1500, 1000, 1000)
  spot = each(spot_of(1500, 3000, 1000, 1990), spot_of(0, 1400, 110, 1000))
  expect narrowed(spot, [pause], :too_long, 80, Leeway.even(rigid)) == spot
}

// Speech has the usual limits, and the `pauses` may become from 25% to 400% of their length.
fn leeway_with(pauses: [(GridPosition, GridPosition)]) -> Leeway {
  Leeway {
    speech: usual,
    pause: Limits { shortest_percent: 25, longest_percent: 400 },
    pauses: pauses.map(((start, end)) => PauseSpan { start, end }),
  }
}

// Returns each marker, with `_` for a span of speech after it and `...` for a pause.
fn fitted_around(pauses: [(GridPosition, GridPosition)], pairs: [(GridPosition, Size)]) -> Text {
  landmarks = pairs.map(((retake, original)) => Landmark { retake, original })
  Fit { markers, spans } = fit(landmarks, 10_000, tolerances, leeway_with(pauses))
  var text = ""
  for i, marker in markers {
    if i > 0 {
      text.add(if spans[i - 1] is :pause { " ... " } else { " _ " })
    }

    text.add("{marker.retake}:{marker.original}")
  }

  text
}

test "a pause is a span of its own, even if speech's limits would have done" {
  expect fitted_around([(1100, 1900)], [(0, 0), (1000, 1000), (2000, 2000), (3000, 3000)])
    == "0:0 _ 1100:1100 ... 1900:1900 _ 3000:3000"
}

test "a pause takes up the difference, and the speech beside it keeps its pace" {
  expect fitted_around([(1100, 1900)], [(0, 0), (1000, 1000), (2000, 1500), (3000, 2500)])
    == "0:0 _ 1100:1100 ... 1900:1400 _ 3000:2500"
}

test "the speech beside a pause helps once the pause is at its limit" {
  expect fitted_around([(1000, 2000)], [(0, 0), (3000, 6500)])
    == "0:0 _ 1000:1250 ... 2000:5250 _ 3000:6500"
}

test "two pauses with no landmark between them share the difference" {
  expect fitted_around([(500, 1000), (1500, 2500)], [(0, 0), (3000, 4500)])
    == "0:0 _ 500:500 ... 1000:1500 _ 1500:2000 ... 2500:4000 _ 3000:4500"
}

test "a pause is refused one sample past its own limits" {
  // It can become 200 to 3,200 samples, the speech beside it 160 to 250, and each end may miss
  // by 40.
  (fits, misses) = each((280, 279), (3530, 3531))
  expect fitted_around([(1100, 1900)], [(1000, 1000), (2000, 1000 + fits)]).contains("...")
  expect fitted_around([(1100, 1900)], [(1000, 1000), (2000, 1000 + misses)]) fails :too_long(_)
    | :too_short(_)
}

test "a pause gives no leeway to a word that drags beside it" {
  expect fitted_around(
    [(1100, 1900)],
    [(0, 0), (1000, 700), (2000, 1700), (3000, 2700)],
  ) fails :too_long(Spot { start: Marker { retake: 0, .. }, end: Marker { retake: 1000, .. } })
}
