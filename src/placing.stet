// Chooses where in its window each moment of the retake goes, so that every span keeps the limits.

import ./conflicts { Window, no_excess_over }

// Returns a position in the original for each window. `ideal` has the positions that would be in
// perfect sync. They're kept where the limits allow, and elsewhere the miss is shared between the
// two ends of the part that doesn't fit.
pub fn place(windows: [Window], ideal: [Int]) -> List<Int> {
  require ideal.size == windows.size
  proved require in_order(windows) and no_excess_over(0, windows)
  proved require every window in windows { window.earliest <= window.latest }
  claim result.size == windows.size
  claim every i in 0..windows.size { windows[i].earliest <= result[i] <= windows[i].latest }
  claim every i in 1..windows.size {
    can_follow(windows[i - 1], result[i - 1], windows[i], result[i])
  }

  wanted = share_misses(windows, ideal)
  open = without_dead_ends(windows)

  var positions = List<Int>()
  for i, window in open {
    invariant positions.size == i
    invariant every k in 0..i { open[k].earliest <= positions[k] <= open[k].latest }

    var earliest = window.earliest, latest = window.latest
    if i > 0 {
      earliest = max(earliest, positions[i - 1] + shortest(open[i - 1], window))
      latest = min(latest, positions[i - 1] + longest(open[i - 1], window))
    }

    positions.push(wanted[i].clamp(earliest, latest))
  }

  positions
}

// Whether the windows run forward, and the limits leave each span between them some length.
pub spec fn in_order(windows: [Window]) -> Bool {
  every last in 0..windows.size {
    every first in 0..last {
      windows[first].retake < windows[last].retake
        and shortest(windows[first], windows[last]) <= longest(windows[first], windows[last])
    }
  }
}

// Whether the span between two windows keeps the limits, if they're met at `from` and `to`.
pub spec fn can_follow(first: Window, from: Int, last: Window, to: Int) -> Bool {
  shortest(first, last) <= to - from <= longest(first, last)
}

fn shortest(first: Window, last: Window) -> Int { last.squeezed - first.squeezed }

fn longest(first: Window, last: Window) -> Int { last.stretched - first.stretched }

// Narrows each window to the positions from which all the later windows can still be met.
fn without_dead_ends(windows: [Window]) -> List<Window> {
  proved require in_order(windows) and no_excess_over(0, windows)
  proved require every window in windows { window.earliest <= window.latest }
  claim result.size == windows.size
  claim every i in 0..windows.size { is_part_of(result[i], windows[i]) }
  claim every i in 1..windows.size { leads_to(result[i - 1], result[i]) }

  var open = copy windows
  for i in reverse 0..windows.size {
    invariant every k in 0..i { open[k] == windows[k] }

    // No narrowed window is empty, because every earlier one can still reach the last one narrowed.
    invariant every k in i..open.size { is_part_of(open[k], windows[k]) }
    invariant every k in i + 1..open.size { leads_to(open[k - 1], open[k]) }
    invariant if i < open.size {
      every k in 0..i { can_reach(windows[k], open[i]) }
    }

    if i + 1 == open.size { continue }

    window = windows[i]
    next = open[i + 1]
    open[i] = Window {
      ..window,
      earliest: max(window.earliest, next.earliest - longest(window, next)),
      latest: min(window.latest, next.latest - shortest(window, next)),
    }
  }

  open
}

spec fn is_part_of(part: Window, whole: Window) -> Bool {
  (part.retake, part.squeezed, part.stretched) == (whole.retake, whole.squeezed, whole.stretched)
    and whole.earliest <= part.earliest <= part.latest <= whole.latest
}

// Whether some position in `last` can follow every position in `first`.
spec fn leads_to(first: Window, last: Window) -> Bool {
  first.latest + shortest(first, last) <= last.latest
    and first.earliest + longest(first, last) >= last.earliest
}

// Whether some position in `last` can follow some position in `first`.
spec fn can_reach(first: Window, last: Window) -> Bool {
  first.earliest + shortest(first, last) <= last.latest
    and first.latest + longest(first, last) >= last.earliest
}

// Returns the timing within the limits whose largest distance from `ideal` is the least. It lies
// halfway between the closest timing that's never early and the closest that's never late.
fn share_misses(windows: [Window], ideal: [Int]) -> List<Int> {
  require ideal.size == windows.size
  claim result.size == windows.size

  var never_early = copy ideal, never_late = copy ideal
  for i in 1..windows.size {
    (before, after) = (windows[i - 1], windows[i])
    never_early[i] = max(never_early[i], never_early[i - 1] + shortest(before, after))
    never_late[i] = min(never_late[i], never_late[i - 1] + longest(before, after))
  }

  for i in reverse 1..windows.size {
    (before, after) = (windows[i - 1], windows[i])
    never_early[i - 1] = max(never_early[i - 1], never_early[i] - longest(before, after))
    never_late[i - 1] = min(never_late[i - 1], never_late[i] - shortest(before, after))
  }

  List.filled_by(windows.size, i => (never_early[i] + never_late[i]).floor_div(2))
}
