import random
import ./spectrum { band_count }

// Makes steady frames that have the same level in every band.
fn flat(levels: [u8]) -> List<Frame> {
  levels.map(level => Frame { levels: [F32(level); band_count], change: [0.0; band_count] })
}

fn path_between(retake: [u8], original: [u8]) -> List<(Int, Int)> {
  best_path(flat(retake), flat(original)).map(pair => (pair.retake, pair.original))
}

test "equal takes are paired frame by frame, even where the sound is steady" {
  expect path_between([0, 9, 9, 0], [0, 9, 9, 0]) == [(0, 0), (1, 1), (2, 2), (3, 3)]
}

test "either take can wait for the other" {
  expect path_between([0, 9, 5, 5], [0, 0, 9, 5]) == [(0, 0), (0, 1), (1, 2), (2, 3), (3, 3)]
}

test "a pause is waited for where it falls, and not dragged to the other take's silence" {
  var retake = flat([9, 9, 0, 0, 0, 0, 0, 0, 0, 0, 7, 7, 0])
  for edit frame in retake[2..10] { frame.part = :pause }
  path = best_path(retake, flat([9, 9, 7, 7, 0]))
  expect path.last_items(3).map(pair => (pair.retake, pair.original)) == [(10, 2), (11, 3), (12, 4)]
}

// The least that any path costs from the starts of the two takes, found by trying every path.
fn least_cost(retake: [u8], original: [u8]) -> F64 {
  if retake.is_empty() and original.is_empty() { return 0.0 }
  if retake.is_empty() or original.is_empty() { return F64.infinity() }

  (r, o) = (retake.size - 1, original.size - 1)
  apart = (F64(retake[r]) - F64(original[o])).abs()
  alone = min(least_cost(retake[..r], original), least_cost(retake, original[..o]))
  min(least_cost(retake[..r], original[..o]) + 2.0 * apart, alone + apart + waiting_cost)
}

type FewLevels = List<u8> where 1 <= it.size <= 6

test "the path is unbroken, and no other is cheaper" (retake: FewLevels, original: FewLevels) {
  var cost = 0.0, last = (-1, -1)
  for (r, o) in path_between(retake, original) {
    apart = (F64(retake[r]) - F64(original[o])).abs()
    step = (r - last.0, o - last.1)
    expect step is (1, 1) | (1, 0) | (0, 1)
    cost += if step == (1, 1) { 2.0 * apart } else { apart + waiting_cost }
    last = (r, o)
  }

  expect last == (retake.size - 1, original.size - 1)
  expect cost == least_cost(retake, original)
}

test "long takes get the same path from a rough guide as from a full search" {
  var rng = random.new(each(0..4))
  var retake = List.filled(rng.below(400), u8(0)), original = List.filled(rng.below(400), u8(0))
  for _ in 0..100 {
    level = u8(rng.below(30))
    retake.grow_by(rng.between(3, 12), level)
    original.grow_by(rng.between(3, 20), level)
  }

  (a, b) = (flat(retake), flat(original))
  expect best_path(a, b, most_pairs: 1000) == best_path(a, b)
}

test "a rough guide works for takes of very different lengths" {
  (short, long) =
    (flat(List.filled(each(1, 2, 3), u8(7))), flat(List.filled_by(999, i => u8(i % 9))))
  expect best_path(short, long, most_pairs: 1) == best_path(short, long)
  expect best_path(long, short, most_pairs: 1) == best_path(long, short)
}
