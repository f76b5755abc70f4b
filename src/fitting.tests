const usual = Limits { shortest_percent: 80, longest_percent: 125 }
const rigid = Limits { shortest_percent: 100, longest_percent: 100 }

// Fits landmarks that are given as pairs of retake and original, and returns such pairs.
fn fitted(
  pairs: [(GridPosition, Size)],
  limits: Limits,
  original_size: Size = 10_000,
) -> List<(Int, Int)> {
  landmarks = pairs.map(((retake, original)) => Landmark { retake, original })
  markers = fit(landmarks, original_size, Tolerances { sync: 40, thinning: 15 }, limits)
  markers.map(marker => (marker.retake, marker.original))
}

test "an early start is only a shift, which no limit forbids" {
  expect fitted([(0, 5000), (1000, 6000), (2000, 7000)], rigid) == [(0, 5000), (2000, 7000)]
}

test "a lingering last word is squeezed" {
  expect fitted([(0, 500), (1000, 1500), (2000, 2500), (3000, 3320)], usual)
    == [(0, 500), (2000, 2500), (3000, 3320)]
}

test "a word that's slightly too long is fitted by using the tolerance" {
  expect fitted([(0, 500), (1000, 1220)], usual) == [(0, 460), (1000, 1260)]
}

test "a word that's too long or too short is refused, and pointed to" {
  start = Marker { retake: 1000, original: 1500 }
  expect fitted([(0, 500), (1000, 1500), (2000, 2219), (3000, 3219)], usual) fails :too_long(Spot {
    start,
    end: Marker { retake: 2000, original: 2219 },
  })

  expect fitted([(0, 500), (1000, 1500), (2000, 2831), (3000, 3831)], usual) fails :too_short(Spot {
    start,
    end: Marker { retake: 2000, original: 2831 },
  })
}

test "markers stay inside an original that's cut close to the line" {
  expect fitted([(0, 0), (1000, 770)], usual) == [(0, 0), (1000, 800)]
  expect fitted([(0, 500), (1000, 1270)], usual, original_size: 1270) == [(0, 470), (1000, 1270)]
  expect fitted([(0, 0), (1000, 770)], usual, original_size: 799) fails :too_long(_)
}

fn spot_of(retake_from: Size, retake_to: Size, original_from: Size, original_to: Size) -> Spot {
  Spot {
    start: Marker { retake: retake_from, original: original_from },
    end: Marker { retake: retake_to, original: original_to },
  }
}

test "a pause is blamed only if it's in the spot, and the rest adds little" {
  (pause, brief_pause) = (spot_of(1000, 1500, 1000, 1000), spot_of(1000, 1040, 1000, 1000))
  expect narrowed(spot_of(0, 3000, 0, 2420), [pause], :too_long, 80, rigid) == pause

  for (spot, other) in [
    (spot_of(0, 3000, 0, 2419), pause),
    (spot_of(0, 3000, 0, 2900), brief_pause),
    (spot_of(2000, 3000, 1500, 1990), pause),
  ] {
    expect narrowed(spot, [other], :too_long, 80, rigid) == spot
  }
}

test "a pause that only touches the spot, or sticks out of it, isn't blamed" {
  pause = spot_of(1000, 1500, 1000, 1000)
  spot = each(spot_of(1500, 3000, 1000, 1990), spot_of(0, 1400, 110, 1000))
  expect narrowed(spot, [pause], :too_long, 80, rigid) == spot
}
