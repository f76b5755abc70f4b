// Turns a position for every window into a short list of markers.

import ./conflicts { Window }
import ./splicing { Course }
import ./timing { Fit, Leeway, Marker, SpanKind, allows, is_marked, keeps_own_limits, marks_pauses }

// Keeps the first and last positions and the ends of each pause, and leaves out each run of others
// that one straight span can stand in for. Such a span has to meet their windows, and pass within
// `slack` samples of them.
pub fn thin(course: Course, slack: Size, leeway: ProofOnly<Leeway>) -> Fit {
  require course.windows.size >= 2
  proved require course.keeps(leeway)

  claim result.markers.size >= 2
  claim result.markers[0] == marker_at(course.windows, course.positions, 0)
  claim result.markers[result.markers.size - 1]
    == marker_at(course.windows, course.positions, course.windows.size - 1)
  claim keeps_own_limits(result, leeway.speech, leeway.pause)
  claim marks_pauses(result, leeway.pauses)
  claim ends_with_latest(result.markers)
  claim meets_all(result.markers, course.windows)

  Course { windows, positions, spans } = course
  proof runs_in_order(windows)
  var markers: List<Marker> = [marker_at(windows, positions, 0)], kinds = List<SpanKind>()
  var first = 0
  while first < windows.size - 1 {
    invariant markers[markers.size - 1] == marker_at(windows, positions, first)

    var last = first + 1
    while last + 1 < windows.size
        and spans[first] is :speech
        and spans[last] is :speech
        and can_join(windows, positions, first, last + 1, slack) {
      invariant allows(
        leeway.limits_for(spans[first]),
        windows[last].retake - windows[first].retake,
        positions[last] - positions[first],
      )
      invariant is_marked(spans[first], windows[first].retake, windows[last].retake, leeway.pauses)

      last += 1
    }

    from = marker_at(windows, positions, first)
    to = marker_at(windows, positions, last)
    prove meets(from, to, windows[first]) and meets(from, to, windows[last])

    // The span meets the windows at its ends, and `can_join` has checked those between them.
    prove every window in windows {
      if from.retake <= window.retake <= to.retake { meets(from, to, window) }
    }

    markers.push(to)
    kinds.push(spans[first])
    first = last
  }

  Fit { markers, spans: kinds }
}

proof fn runs_in_order(windows: [Window]) {
  require every i in 1..windows.size { windows[i - 1].retake < windows[i].retake }
  claim every last in 0..windows.size {
    every first in 0..last { windows[first].retake < windows[last].retake }
  }

  if windows.size > 0 { runs_in_order(windows[..windows.size - 1]) }
}

// Whether no marker is later than the last one, in either take.
pub spec fn ends_with_latest(markers: [Marker]) -> Bool {
  every marker in markers {
    marker.retake <= markers[markers.size - 1].retake
      and marker.original <= markers[markers.size - 1].original
  }
}

// Whether each span puts the moment of every window that it covers inside that window.
pub spec fn meets_all(markers: [Marker], windows: [Window]) -> Bool {
  every i in 1..markers.size {
    every window in windows {
      if markers[i - 1].retake <= window.retake <= markers[i].retake {
        meets(markers[i - 1], markers[i], window)
      }
    }
  }
}

// Whether stretching evenly from one marker to the other puts the window's moment inside it.
pub spec fn meets(from: Marker, to: Marker, window: Window) -> Bool {
  puts_between(from, to, window.retake, window.earliest, window.latest)
}

// Whether that puts the retake's moment `at` from `earliest` to `latest`.
pub spec fn puts_between(from: Marker, to: Marker, at: Int, earliest: Int, latest: Int) -> Bool {
  opaque
  (earliest - from.original) * (to.retake - from.retake)
    <= (at - from.retake) * (to.original - from.original)
    <= (latest - from.original) * (to.retake - from.retake)
}

fn marker_at(windows: [Window], positions: [Int], index: Int) -> Marker {
  Marker { retake: windows[index].retake, original: positions[index] }
}

// Whether one span from `first` to `last` can stand in for the positions between them.
fn can_join(windows: [Window], positions: [Int], first: Int, last: Int, slack: Size) -> Bool {
  claim if result {
    every i in first + 1..last {
      meets(marker_at(windows, positions, first), marker_at(windows, positions, last), windows[i])
    }
  }

  require 0 <= first < last < windows.size, windows[first].retake < windows[last].retake

  from = marker_at(windows, positions, first)
  to = marker_at(windows, positions, last)
  for i in first + 1..last {
    // These three are multiplied by the span's length in the retake, so that nothing is rounded.
    length = to.retake - from.retake
    earliest = (max(windows[i].earliest, positions[i] - slack) - from.original) * length
    latest = (min(windows[i].latest, positions[i] + slack) - from.original) * length
    heard = (windows[i].retake - from.retake) * (to.original - from.original)
    if heard < earliest or heard > latest { return false }
  }

  true
}
