import ./timing { Limits }

// Thins positions that are 1,000 samples apart in the retake, with windows that reach `reach`
// samples to each side, and returns the markers as pairs of retake and original.
fn thinned(positions: [Int], reach: Int, slack: Size) -> List<(Int, Int)> {
  windows = List.filled_by(positions.size, i => Window {
    retake: i * 1000,
    squeezed: i * 500,
    stretched: i * 2000,
    earliest: positions[i] - reach,
    latest: positions[i] + reach,
  })

  limits = Limits { shortest_percent: 50, longest_percent: 200 }
  course = Course { windows, positions, spans: List.filled(positions.size - 1, SpanKind.speech) }
  thin(course, slack, proof_only(Leeway.even(limits))).markers
    .map(marker => (marker.retake, marker.original))
}

test "an even pace needs only its two ends" {
  expect thinned([500, 1400, 2300, 3200], reach: 100, slack: 0) == [(0, 500), (3000, 3200)]
}

test "a change of pace keeps its marker" {
  expect thinned([500, 1500, 2500, 3200, 3900], reach: 100, slack: 20)
    == [(0, 500), (2000, 2500), (4000, 3900)]
}

test "a wobble is left out only if it's within the slack" {
  expect thinned([500, 1520, 2500], reach: 100, slack: 20).size == 2
  expect thinned([500, 1521, 2500], reach: 100, slack: 20).size == 3
  expect thinned([500, 1480, 2500], reach: 100, slack: 20).size == 2
  expect thinned([500, 1479, 2500], reach: 100, slack: 20).size == 3
}

test "the slack never takes a moment out of its window" {
  expect thinned([500, 1520, 2500], reach: 19, slack: 20).size == 3
}
