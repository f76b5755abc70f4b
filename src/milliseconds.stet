// Puts markers on whole milliseconds. Rounding each to the nearest would take a span that's at a
// limit past it, and could put two markers on one millisecond, or one past the end of its take.

import ./spectrum { SampleRate }
import ./timing { Fit, Limits, Marker, SpanKind, allows }

// A marker whose two moments are whole milliseconds from the start of their takes.
pub data MsMarker { retake_ms: Size, original_ms: Size }

// Such markers, and what lies between them: `spans[i]` runs from `markers[i]` to the next.
pub data MsFit { markers: List<MsMarker>, spans: List<SpanKind> }

// What the markers have to keep to: the ends of the takes, in samples, and each kind's limits.
pub data Bounds { end: Marker, rate: SampleRate, speech: Limits, pause: Limits }

// Whether a span runs forward in both takes, and is one that the limits allow.
pub spec fn keeps_to(limits: Limits, from: MsMarker, to: MsMarker) -> Bool {
  from.retake_ms < to.retake_ms
    and from.original_ms < to.original_ms
    and allows(limits, to.retake_ms - from.retake_ms, to.original_ms - from.original_ms)
}

// Whether every span does that, at the limits of its own kind.
pub spec fn MsFit.keeps(self, speech: Limits, pause: Limits) -> Bool {
  @spans.size == @markers.size - 1 and every i in 1..@markers.size {
    keeps_to(if @spans[i - 1] is :pause { pause } else { speech }, @markers[i - 1], @markers[i])
  }
}

// Whether a marker is inside takes that have this many samples.
pub spec fn MsMarker.is_inside(self, retake_size: Int, original_size: Int, rate: Int) -> Bool {
  @retake_ms * rate <= retake_size * 1000 and @original_ms * rate <= original_size * 1000
}

// Whether both of its times are within `reach_ms` of those of a marker in samples.
pub spec fn MsMarker.is_near(self, exact: Marker, reach_ms: Int, rate: Int) -> Bool {
  (@retake_ms * rate - exact.retake * 1000).abs() <= reach_ms * rate
    and (@original_ms * rate - exact.original * 1000).abs() <= reach_ms * rate
}

// Whether each marker is within 5 ms of one in samples, and the first and last are of those two.
pub spec fn stays_near(markers: [MsMarker], exact: [Marker], rate: Int) -> Bool {
  markers.size >= 2
    and exact.size >= 2
    and markers[0].is_near(exact[0], 5, rate)
    and markers[markers.size - 1].is_near(exact[exact.size - 1], 5, rate)
    and every marker in markers {
      any other in exact { marker.is_near(other, 5, rate) }
    }
}

// Whether each span that's marked as a pause is within 5 ms of one in samples, at both ends.
pub spec fn MsFit.has_only_pauses_of(self, exact: Fit, rate: Int) -> Bool {
  @spans.size == @markers.size - 1
    and exact.spans.size == exact.markers.size - 1
    and every i in 0..@spans.size {
      if @spans[i] is :pause {
        any k in 0..exact.spans.size {
          exact.spans[k] is :pause
            and @markers[i].is_near(exact.markers[k], 5, rate)
            and @markers[i + 1].is_near(exact.markers[k + 1], 5, rate)
        }
      }
    }
}

const furthest_move_ms = 5

// Rounding costs a span less than 1 ms of its leeway. Two spans that bend by more than this have
// enough to spare for both.
const slightest_bend_ms = 2.0

// Returns the fit in milliseconds, or none if no times near its own keep the bounds. A span at a
// limit such as 99% has to be rounded away from it, and over dozens in a row that adds up. They're
// then joined, which sounds the same, though the pauses among them are no longer marked.
pub fn in_ms(fit: Fit, bounds: Bounds) -> MsFit? {
  require fit.markers.size >= 2, fit.spans.size == fit.markers.size - 1

  claim if result is some(moved) {
    moved.keeps(bounds.speech, bounds.pause)
      and stays_near(moved.markers, fit.markers, bounds.rate)
      and moved.has_only_pauses_of(fit, bounds.rate)
      and every marker in moved.markers { bounds.hold(marker) }
  }

  claim if result is some(moved) and fit.spans[0] is :speech { moved.spans[0] is :speech }
  claim if result is some(moved) and fit.spans[fit.spans.size - 1] is :speech {
    moved.spans[moved.spans.size - 1] is :speech
  }

  marker_for_marker(fit, bounds) else marker_for_marker(straightened(fit, bounds), bounds)
}

pub spec fn Bounds.hold(self, marker: MsMarker) -> Bool {
  marker.is_inside(@end.retake, @end.original, @rate)
}

fn marker_for_marker(fit: Fit, bounds: Bounds) -> MsFit? {
  claim if result is some(moved) {
    moved.spans == fit.spans and moved.keeps(bounds.speech, bounds.pause)
  }

  claim if result is some(moved) {
    moved.markers.size == fit.markers.size and every i in 0..fit.markers.size {
      bounds.hold(moved.markers[i]) and moved.markers[i].is_near(fit.markers[i], 5, bounds.rate)
    }
  }

  for reach_ms in 1..=furthest_move_ms {
    if nearest_within(reach_ms, fit, bounds) is some(markers) {
      return MsFit { markers, spans: fit.spans }
    }
  }

  none
}

// A place for a marker. Its `cost` adds up the squares of how far it moves the marker's times, and
// of how far the later ones then have to move.
data Choice { marker: MsMarker, cost: F64 }

// Returns the markers that cost the least, of those that move no time by more than `reach_ms`.
fn nearest_within(reach_ms: Int, fit: Fit, bounds: Bounds) -> List<MsMarker>? {
  require fit.spans.size == fit.markers.size - 1
  claim if result is some(markers) {
    markers.size == fit.markers.size and every i in 0..markers.size {
      bounds.hold(markers[i]) and markers[i].is_near(fit.markers[i], reach_ms, bounds.rate)
    }
  }

  claim if result is some(markers) {
    every i in 1..markers.size {
      keeps_to(bounds.limits_for(fit.spans[i - 1]), markers[i - 1], markers[i])
    }
  }

  // Going backward leaves each marker just the choices from which the last one can be reached.
  var choices = fit.markers.map(marker => choices_for(marker, reach_ms, bounds))
  for i in reverse 0..fit.spans.size {
    invariant every k in 0..choices.size {
      every choice in choices[k] {
        bounds.hold(choice.marker) and choice.marker.is_near(fit.markers[k], reach_ms, bounds.rate)
      }
    }

    limits = bounds.limits_for(fit.spans[i])
    choices[i] = choices[i].filter_map(choice => {
      next = try cheapest_after(choice.marker, choices[i + 1], limits)
      Choice { ..choice, cost: choice.cost + next.cost }
    })
  }

  first = try choices[0].min_by(choice => choice.cost)
  var markers: List<MsMarker> = [first.marker]
  for i, kind in fit.spans {
    invariant markers.size == i + 1 and every k in 0..markers.size {
      bounds.hold(markers[k]) and markers[k].is_near(fit.markers[k], reach_ms, bounds.rate)
    }

    next = try cheapest_after(markers[i], choices[i + 1], bounds.limits_for(kind))
    markers.push(next.marker)
  }

  markers
}

fn Bounds.limits_for(self, kind: SpanKind) -> Limits {
  match kind {
    :speech => @speech
    :pause => @pause
  }
}

fn choices_for(marker: Marker, reach_ms: Int, bounds: Bounds) -> List<Choice> {
  claim every choice in result {
    bounds.hold(choice.marker) and choice.marker.is_near(marker, reach_ms, bounds.rate)
  }

  Bounds { end, rate, .. } = bounds
  var choices = List<Choice>()
  for retake_ms in times_near(marker.retake, reach_ms, end.retake, rate) {
    for original_ms in times_near(marker.original, reach_ms, end.original, rate) {
      cost = cost_of(retake_ms, marker.retake, rate) + cost_of(original_ms, marker.original, rate)
      choices.push(Choice { marker: MsMarker { retake_ms, original_ms }, cost })
    }
  }

  choices
}

// The whole milliseconds within `reach_ms` of a sample, in a take that has `size` samples.
fn times_near(sample: Size, reach_ms: Int, size: Size, rate: SampleRate) -> List<Size> {
  claim every ms in result {
    ms * rate <= size * 1000 and (ms * rate - sample * 1000).abs() <= reach_ms * rate
  }

  earliest = max((sample * 1000).ceil_div(rate) - reach_ms, 0)
  latest = min(sample * 1000 / rate + reach_ms, size * 1000 / rate)
  var times = List<Size>()
  for ms in earliest..latest + 1 { times.push(ms) }
  times
}

fn cost_of(ms: Size, sample: Size, rate: SampleRate) -> F64 {
  (F64(ms * rate - sample * 1000) / F64(rate)).powi(2)
}

// The cheapest of the choices that a span from this marker may end at.
fn cheapest_after(from: MsMarker, choices: [Choice], limits: Limits) -> Choice? {
  claim if result is some(next) {
    keeps_to(limits, from, next.marker) and any choice in choices { choice.marker == next.marker }
  }

  choices.filter(choice => can_follow(from, choice.marker, limits)).min_by(choice => choice.cost)
}

fn can_follow(from: MsMarker, to: MsMarker, limits: Limits) -> Bool {
  is_allowed(limits, to.retake_ms - from.retake_ms, to.original_ms - from.original_ms)
}

// Whether a span of the retake may be heard at another length. Both are in the same unit.
fn is_allowed(limits: Limits, length: Int, heard: Int) -> Bool {
  length > 0 and length * limits.shortest_percent <= heard * 100 <= length * limits.longest_percent
}

// Joins each run of spans that one span of speech can stand in for.
fn straightened(fit: Fit, bounds: Bounds) -> Fit {
  require fit.markers.size >= 2, fit.spans.size == fit.markers.size - 1
  claim result.markers.size >= 2 and result.spans.size == result.markers.size - 1
  claim result.markers[0] == fit.markers[0]
    and result.markers[result.spans.size] == fit.markers[fit.spans.size]
  claim every marker in result.markers { fit.markers.has(marker) }
  claim if fit.spans[0] is :speech { result.spans[0] is :speech }
  claim if fit.spans[fit.spans.size - 1] is :speech {
    result.spans[result.spans.size - 1] is :speech
  }

  claim every i in 0..result.spans.size {
    if result.spans[i] is :pause {
      any k in 0..fit.spans.size {
        fit.spans[k] is :pause
          and result.markers[i] == fit.markers[k]
          and result.markers[i + 1] == fit.markers[k + 1]
      }
    }
  }

  var markers: List<Marker> = [fit.markers[0]], spans = List<SpanKind>()
  var first = 0
  while first < fit.spans.size {
    invariant if spans.is_empty() {
      first == 0
    } else {
      first > 0 and (spans[0] is :speech or fit.spans[0] is :pause)
    }

    var last = first + 1
    while last < fit.spans.size and is_straight(fit.markers[first..last + 2], bounds) { last += 1 }

    markers.push(fit.markers[last])
    spans.push(if last == first + 1 { fit.spans[first] } else { :speech })
    first = last
  }

  Fit { markers, spans }
}

// Whether every span keeps speech's limits, and they hardly bend from the first marker to the last.
fn is_straight(markers: [Marker], bounds: Bounds) -> Bool {
  (first, last) = (markers[0], markers[markers.size - 1])
  stretch = F64(last.original - first.original) / F64(last.retake - first.retake)
  for i in 1..markers.size {
    (from, to) = (markers[i - 1], markers[i])
    bend = F64(to.original - first.original) - stretch * F64(to.retake - first.retake)
    if bend.abs() * 1000.0 > slightest_bend_ms * F64(bounds.rate)
        or not is_allowed(bounds.speech, to.retake - from.retake, to.original - from.original) {
      return false
    }
  }

  true
}
