// Decides whether the limits leave any way to keep the retake in sync, and if not, where it's
// worst.

import ./timing { GridPosition, Leeway }

// A moment in the retake, and the part of the original where it counts as being in sync. The
// limits let the retake up to that moment become from `squeezed` to `stretched` samples long.
pub data Window { retake: GridPosition, squeezed: Int, stretched: Int, earliest: Int, latest: Int }

// Whether those two lengths are the ones that this leeway gives.
pub spec fn Window.has(self, leeway: Leeway) -> Bool {
  100 * @squeezed == leeway.shortest(0, @retake) and 100 * @stretched == leeway.longest(0, @retake)
}

// Why a part of the retake can't be fitted.
pub type Strain = too_long | too_short

// Two windows, by their indexes, that the limits don't let the retake meet both of. It would miss
// by `excess` samples.
pub data Conflict { first: Size, last: Size, strain: Strain, excess: Int }

// By how many samples the retake between two windows misses them, when it's squeezed or stretched
// as far as the limits allow. It's zero or less if there's no such miss.
pub spec fn excess(first: Window, last: Window, strain: Strain) -> Int {
  match strain {
    :too_long => last.squeezed - first.squeezed - (last.latest - first.earliest)
    :too_short => last.earliest - first.latest - (last.stretched - first.stretched)
  }
}

// Whether no two windows are missed by more than `bound` samples.
pub spec fn no_excess_over(bound: Int, windows: [Window]) -> Bool {
  every last in 0..windows.size {
    every first in 0..last {
      excess(windows[first], windows[last], :too_long) <= bound
        and excess(windows[first], windows[last], :too_short) <= bound
    }
  }
}

// Returns the two windows that are missed by the most, or none if every pair can be met.
pub fn worst_conflict(windows: [Window]) -> Conflict? {
  claim no_excess_over(result?.excess else 0, windows)
  claim if result is some(worst) { is_real(worst, windows) }

  var worst: Conflict? = none

  // The earlier windows that push the next one the latest, and that hold it the earliest.
  var pushing = 0, holding = 0
  for last, window in windows {
    invariant 0 <= pushing < max(last, 1) and 0 <= holding < max(last, 1)
    invariant every first in 0..last {
      push(windows[first]) <= push(windows[pushing])
        and hold(windows[first]) >= hold(windows[holding])
    }

    // So no conflict among the earlier windows is worse than the worst so far.
    invariant no_excess_over(worst?.excess else 0, windows[..last])

    // And that one is real.
    invariant if worst is some(found) { is_real(found, windows) }

    if last == 0 { continue }

    overrun = push(windows[pushing]) + window.squeezed - window.latest
    if overrun > (worst?.excess else 0) {
      worst = Conflict { first: pushing, last, strain: :too_long, excess: overrun }
    }

    shortfall = window.earliest - hold(windows[holding]) - window.stretched
    if shortfall > (worst?.excess else 0) {
      worst = Conflict { first: holding, last, strain: :too_short, excess: shortfall }
    }

    if push(window) >= push(windows[pushing]) { pushing = last }
    if hold(window) <= hold(windows[holding]) { holding = last }
  }

  worst
}

// Whether a conflict's two windows are missed by just what it says.
pub spec fn is_real(conflict: Conflict, windows: [Window]) -> Bool {
  conflict.first < conflict.last < windows.size
    and conflict.excess > 0
    and conflict.excess == excess(windows[conflict.first], windows[conflict.last], conflict.strain)
}

// Where a fully squeezed retake would start, if it met this window as early as it can.
fn push(window: Window) -> Int { window.earliest - window.squeezed }

// Where a fully stretched retake would start, if it met this window as late as it can.
fn hold(window: Window) -> Int { window.latest - window.stretched }

// A conflict never refuses a retake that could be fitted: wherever in the two windows their moments
// are put, the span between them breaks the limits.
pub proof fn a_conflict_cannot_be_met(
  first: Window,
  last: Window,
  strain: Strain,
  from: Int,
  to: Int,
) {
  require excess(first, last, strain) > 0
  require first.earliest <= from <= first.latest, last.earliest <= to <= last.latest
  claim not (last.squeezed - first.squeezed <= to - from <= last.stretched - first.stretched)
}
