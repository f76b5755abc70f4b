import ./conflicts { worst_conflict }
import ./timing { Limits }

const usual = Limits { shortest_percent: 80, longest_percent: 125 }

// Makes a window at every 1,000 samples of the retake, which reaches `reach` samples to each side
// of its ideal position.
fn around(ideal: [Int], reach: Int, limits: Limits = usual) -> List<Window> {
  List.filled_by(ideal.size, i => Window {
    retake: i * 1000,
    squeezed: i * 10 * limits.shortest_percent,
    stretched: i * 10 * limits.longest_percent,
    earliest: ideal[i] - reach,
    latest: ideal[i] + reach,
  })
}

test "a timing that keeps the limits is left as it is" {
  ideal = [500, 1300, 2550, 3550]
  expect place(around(ideal, 100), ideal) == [500, 1300, 2550, 3550]
}

test "a miss is shared between its two ends, and goes no further than it must" {
  ideal = [500, 1500, 2200, 3200]
  expect place(around(ideal, 100), ideal) == [500, 1450, 2250, 3200]
}

test "a window that can't move leaves the whole miss to the other end" {
  ideal = [0, 700]
  var windows = around(ideal, 100)
  windows[0].earliest = 0
  expect place(windows, ideal) == [0, 800]
}

type SpanLength = Int where 0 <= it <= 2000

test "the largest miss is the least that the limits allow" (lengths: [SpanLength], limits: Limits) {
  ideal = List.filled_by(lengths.size + 1, i => lengths[..i].sum())

  // The worst conflict's two ends have to make up its excess between them.
  least = (worst_conflict(around(ideal, 0, limits))?.excess else 0).ceil_div(2)
  positions = place(around(ideal, least + 500, limits), ideal)
  expect List.filled_by(ideal.size, i => (positions[i] - ideal[i]).abs()).max() == least
}
