// Adds the two ends of each pause between the windows that have been placed.

import ./conflicts { Window }
import ./placing { can_follow, in_order }
import ./timing {
  GridPosition, Leeway, PauseSpan, SpanKind, allows, are_apart, is_marked, leeway_adds_up,
  marked_span_has_its_limits,
}

// A position in the original for each window, and what lies between each window and the next.
pub data Course { windows: List<Window>, positions: List<Int>, spans: List<SpanKind> }

// Whether a course meets its windows, and each span is rightly marked and keeps its own limits.
pub spec fn Course.keeps(self, leeway: Leeway) -> Bool {
  @positions.size == @windows.size
    and @spans.size == @windows.size - 1
    and every i in 0..@windows.size {
      0 <= @windows[i].earliest <= @positions[i] <= @windows[i].latest
    }
    and every i in 1..@windows.size {
      (from, to, kind) = (@windows[i - 1].retake, @windows[i].retake, @spans[i - 1])
      from < to
        and is_marked(kind, from, to, leeway.pauses)
        and allows(leeway.limits_for(kind), to - from, @positions[i] - @positions[i - 1])
    }
}

// Returns the course through the `windows` and the ends of the pauses between them. Nothing says
// where those ends belong, so the speech beside them keeps its own pace as far as it can.
pub fn spliced(windows: [Window], positions: [Int], leeway: Leeway) -> Course {
  require positions.size == windows.size, windows.size >= 2
  proved require in_order(windows) and are_apart(leeway.pauses)
  proved require every i in 0..windows.size {
    windows[i].has(leeway) and 0 <= windows[i].earliest <= positions[i] <= windows[i].latest
  }

  proved require every i in 1..windows.size {
    can_follow(windows[i - 1], positions[i - 1], windows[i], positions[i])
  }

  proved require every pause in leeway.pauses {
    windows[0].retake < pause.start
      and every window in windows { window.retake < pause.start or pause.end < window.retake }
  }

  claim result.windows.size >= 2 and result.keeps(leeway)
  claim result.windows[0] == windows[0] and result.last() == windows[windows.size - 1]
  claim result.reached() == positions[positions.size - 1]
  claim every window in windows { result.windows.has(window) }

  var course = Course { windows: [windows[0]], positions: [positions[0]], spans: [] }
  var next = 0
  for i in 1..windows.size {
    invariant course.last() == windows[i - 1] and course.reached() == positions[i - 1]

    (window, position) = (windows[i], positions[i])
    while leeway.pauses.get(next) is some(pause) and pause.start < window.retake {
      // Each end of a pause leaves the window within reach.
      invariant course.leads_to(window, position, leeway)
      invariant every k in 0..i { course.windows.has(windows[k]) }
      invariant is_next(leeway.pauses, next, course.last().retake)

      course.add_end(pause.start, :speech, window, position, leeway)
      course.add_end(pause.end, :pause, window, position, leeway)
      next += 1
    }

    course.add(window, position, :speech, proof_only(leeway))
  }

  course
}

// Whether the pauses before the `next` one are over by the retake's sample `at`, and the rest are
// yet to come.
spec fn is_next(pauses: [PauseSpan], next: Int, at: Int) -> Bool {
  0 <= next <= pauses.size and every k in 0..pauses.size {
    if k < next { pauses[k].end <= at } else { at < pauses[k].start }
  }
}

fn Course.last(self) -> Window { @windows[@windows.size - 1] }

// Where the last window is met.
fn Course.reached(self) -> Int { @positions[@positions.size - 1] }

// Whether the course can go on to meet a later window at `arrival`.
spec fn Course.leads_to(self, goal: Window, arrival: Int, leeway: Leeway) -> Bool {
  @last().has(leeway)
    and goal.has(leeway)
    and @last().retake < goal.retake
    and can_follow(@last(), @reached(), goal, arrival)
}

fn Course.add(edit self, window: Window, position: Int, kind: SpanKind, leeway: ProofOnly<Leeway>) {
  proved require are_apart(leeway.pauses) and @keeps(leeway) and @leads_to(window, position, leeway)
  proved require is_marked(kind, @last().retake, window.retake, leeway.pauses)
  proved require 0 <= window.earliest <= position <= window.latest
  claim @keeps(leeway)
  claim @windows == old @windows + [window] and @positions == old @positions + [position]

  proof leeway_adds_up(leeway, @last().retake, window.retake)
  proof marked_span_has_its_limits(leeway, kind, @last().retake, window.retake)
  @windows.push(window)
  @positions.push(position)
  @spans.push(kind)
}

// Adds a span up to the end of a pause `at`, from which the `goal` can still be met at `arrival`.
fn Course.add_end(
  edit self,
  at: GridPosition,
  kind: SpanKind,
  goal: Window,
  arrival: Int,
  leeway: Leeway,
) {
  proved require are_apart(leeway.pauses) and @keeps(leeway) and @leads_to(goal, arrival, leeway)
  proved require @last().retake < at < goal.retake
    and is_marked(kind, @last().retake, at, leeway.pauses)
  claim @keeps(leeway) and @leads_to(goal, arrival, leeway)
  claim @windows == old @windows + [@last()] and @last().retake == at

  (last, from) = (@last(), @reached())
  proof leeway_adds_up(leeway, last.retake, at)
  length = at - last.retake
  wanted = match kind {
    :speech => length
    :pause => {
      // The pauses that are left share the time that the speech doesn't need.
      paused = leeway.paused_before(goal.retake) - leeway.paused_before(last.retake)
      spare = arrival - from - (goal.retake - last.retake - paused)
      spare * length / paused
    }
  }

  (squeezed, stretched) = (leeway.squeezed(at), leeway.stretched(at))
  earliest = max(from + squeezed - last.squeezed, arrival - (goal.stretched - stretched))
  latest = min(from + stretched - last.stretched, arrival - (goal.squeezed - squeezed))
  position = (from + wanted).clamp(earliest, latest)
  @add(
    Window { retake: at, squeezed, stretched, earliest: position, latest: position },
    position,
    kind,
    proof_only(leeway),
  )
}
