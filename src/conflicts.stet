// Decides whether the limits leave any way to keep the retake in sync, and if not, where it's
// worst.

import ./timing { GridPosition, Limits, allows }

// A moment in the retake, and the part of the original where it counts as being in sync.
pub data Window { retake: GridPosition, earliest: Int, latest: Int }

// Why a part of the retake can't be fitted.
pub type Strain = too_long | too_short

// Two windows, by their indexes, that the limits don't let the retake meet both of. It would miss
// by `excess` samples.
pub data Conflict { first: Size, last: Size, strain: Strain, excess: Int }

// By how many samples the retake between two windows misses them, when it's squeezed or stretched
// as far as the limits allow. It's zero or less if there's no such miss.
pub spec fn excess(first: Window, last: Window, strain: Strain, limits: Limits) -> Int {
  match strain {
    :too_long =>
      limits.squeezed(last.retake) - limits.squeezed(first.retake) - (last.latest - first.earliest)
    :too_short => last.earliest
      - first.latest
      - (limits.stretched(last.retake) - limits.stretched(first.retake))
  }
}

// Whether no two windows are missed by more than `bound` samples.
pub spec fn no_excess_over(bound: Int, windows: [Window], limits: Limits) -> Bool {
  every last in 0..windows.size {
    every first in 0..last {
      excess(windows[first], windows[last], :too_long, limits) <= bound
        and excess(windows[first], windows[last], :too_short, limits) <= bound
    }
  }
}

// Returns the two windows that are missed by the most, or none if every pair can be met.
pub fn worst_conflict(windows: [Window], limits: Limits) -> Conflict? {
  claim no_excess_over(result?.excess else 0, windows, limits)
  claim if result is some(worst) { is_real(worst, windows, limits) }

  var worst: Conflict? = none

  // The earlier windows that push the next one the latest, and that hold it the earliest.
  var pushing = 0, holding = 0
  for last, window in windows {
    invariant 0 <= pushing < max(last, 1) and 0 <= holding < max(last, 1)
    invariant every first in 0..last {
      push(windows[first], limits) <= push(windows[pushing], limits)
        and hold(windows[first], limits) >= hold(windows[holding], limits)
    }

    invariant no_excess_over(worst?.excess else 0, windows[..last], limits)
    invariant if worst is some(found) { is_real(found, windows, limits) }

    if last == 0 { continue }

    overrun = push(windows[pushing], limits) + limits.squeezed(window.retake) - window.latest
    if overrun > (worst?.excess else 0) {
      worst = Conflict { first: pushing, last, strain: :too_long, excess: overrun }
    }

    shortfall = window.earliest - hold(windows[holding], limits) - limits.stretched(window.retake)
    if shortfall > (worst?.excess else 0) {
      worst = Conflict { first: holding, last, strain: :too_short, excess: shortfall }
    }

    if push(window, limits) >= push(windows[pushing], limits) { pushing = last }
    if hold(window, limits) <= hold(windows[holding], limits) { holding = last }
  }

  worst
}

// Whether a conflict's two windows are missed by just what it says.
pub spec fn is_real(conflict: Conflict, windows: [Window], limits: Limits) -> Bool {
  conflict.first < conflict.last < windows.size
    and conflict.excess > 0
    and conflict.excess
      == excess(windows[conflict.first], windows[conflict.last], conflict.strain, limits)
}

// Where a fully squeezed retake would start, if it met this window as early as it can.
fn push(window: Window, limits: Limits) -> Int { window.earliest - limits.squeezed(window.retake) }

// Where a fully stretched retake would start, if it met this window as late as it can.
fn hold(window: Window, limits: Limits) -> Int { window.latest - limits.stretched(window.retake) }

// A conflict never refuses a retake that could be fitted: wherever in the two windows their moments
// are put, the span between them breaks the limits.
pub proof fn a_conflict_cannot_be_met(
  first: Window,
  last: Window,
  strain: Strain,
  limits: Limits,
  from: Int,
  to: Int,
) {
  require excess(first, last, strain, limits) > 0
  require first.earliest <= from <= first.latest, last.earliest <= to <= last.latest
  claim not allows(limits, last.retake - first.retake, to - from)
}
