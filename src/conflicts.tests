// Makes windows that reach 10 samples to each side of the given pairs of retake and original, with
// limits of 80% and 125%.
fn around(pairs: [(GridPosition, Int)]) -> List<Window> {
  pairs.map(((retake, original)) => Window {
    retake,
    squeezed: retake * 80 / 100,
    stretched: retake * 125 / 100,
    earliest: original - 10,
    latest: original + 10,
  })
}

test "a span that just reaches its windows at a limit is no conflict" {
  expect worst_conflict(around([(0, 0), (1000, 780)])) is none
  expect worst_conflict(around([(0, 0), (1000, 1270)])) is none
}

test "one sample more is a conflict" {
  expect worst_conflict(around([(0, 0), (1000, 779)]))
    == Conflict { first: 0, last: 1, strain: :too_long, excess: 1 }
  expect worst_conflict(around([(0, 0), (1000, 1271)]))
    == Conflict { first: 0, last: 1, strain: :too_short, excess: 1 }
}

test "small misses add up over several spans" {
  windows = around([(0, 0), (1000, 1000), (2000, 1785), (3000, 2570), (4000, 3570)])
  expect worst_conflict(windows) == Conflict { first: 1, last: 3, strain: :too_long, excess: 10 }
}

test "the worst of several conflicts is the one that's reported" {
  windows = around([(0, 0), (1000, 700), (2000, 1700), (3000, 3200), (4000, 4200), (5000, 4950)])
  expect worst_conflict(windows) == Conflict { first: 2, last: 3, strain: :too_short, excess: 230 }
}

test "fewer than two windows can't conflict" {
  expect worst_conflict([]) is none
  expect worst_conflict(around([(500, 9000)])) is none
}
