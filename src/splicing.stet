// Adds the two ends of each pause between the windows that have been placed.

import ./conflicts { Window }
import ./placing { can_follow, in_order }
import ./timing { GridPosition, Leeway, SpanKind, allows, is_marked }

// A position in the original for each window, and what lies between each window and the next.
pub data Course { windows: List<Window>, positions: List<Int>, spans: List<SpanKind> }

// Whether a course meets its windows, and each span is rightly marked and keeps its own limits.
pub spec fn Course.keeps(self, leeway: Leeway) -> Bool {
  @positions.size == @windows.size
    and @spans.size == @windows.size - 1
    and every i in 0..@windows.size {
      0 <= @windows[i].earliest <= @positions[i] <= @windows[i].latest
    }
    and every i in 1..@windows.size {
      (from, to, kind) = (@windows[i - 1].retake, @windows[i].retake, @spans[i - 1])
      from < to
        and is_marked(kind, from, to, leeway.pauses)
        and allows(leeway.limits_for(kind), to - from, @positions[i] - @positions[i - 1])
    }
}

// Returns the course through the `windows` and the ends of the pauses between them. Nothing says
// where those ends belong, so the speech beside them keeps its own pace as far as it can.
pub fn spliced(windows: [Window], positions: [Int], leeway: Leeway) -> Course {
  require positions.size == windows.size, windows.size >= 2

  var course = Course { windows: [windows[0]], positions: [positions[0]], spans: [] }
  var next = 0
  for i in 1..windows.size {
    (window, position) = (windows[i], positions[i])
    while leeway.pauses.get(next) is some(pause) and pause.start < window.retake {
      course.add_end(pause.start, :speech, window, position, leeway)
      course.add_end(pause.end, :pause, window, position, leeway)
      next += 1
    }

    course.add(window, position, :speech)
  }

  course
}

fn Course.add(edit self, window: Window, position: Int, kind: SpanKind) {
  @windows.push(window)
  @positions.push(position)
  @spans.push(kind)
}

// Adds a span up to the end of a pause `at`, from which the `goal` can still be met at `arrival`.
fn Course.add_end(
  edit self,
  at: GridPosition,
  kind: SpanKind,
  goal: Window,
  arrival: Int,
  leeway: Leeway,
) {
  (last, from) = (@windows[@windows.size - 1], @positions[@positions.size - 1])
  length = at - last.retake
  wanted = match kind {
    :speech => length
    :pause => {
      // The pauses that are left share the time that the speech doesn't need.
      paused = leeway.paused_before(goal.retake) - leeway.paused_before(last.retake)
      spare = arrival - from - (goal.retake - last.retake - paused)
      spare * length / paused
    }
  }

  (squeezed, stretched) = (leeway.squeezed(at), leeway.stretched(at))
  earliest = max(from + squeezed - last.squeezed, arrival - (goal.stretched - stretched))
  latest = min(from + stretched - last.stretched, arrival - (goal.squeezed - squeezed))
  position = (from + wanted).clamp(earliest, latest)
  @add(
    Window { retake: at, squeezed, stretched, earliest: position, latest: position },
    position,
    kind,
  )
}
