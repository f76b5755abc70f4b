// Puts markers on whole milliseconds. Rounding each to the nearest would take a span that's at a
// limit past it, and could put two markers on one millisecond, or one past the end of its take.

import ./spectrum { SampleRate }
import ./timing { Fit, Limits, Marker, SpanKind }

// A marker whose two moments are whole milliseconds from the start of their takes.
pub data MsMarker { retake_ms: Size, original_ms: Size }

// Such markers, and what lies between them: `spans[i]` runs from `markers[i]` to the next.
pub data MsFit { markers: List<MsMarker>, spans: List<SpanKind> }

// What the markers have to keep to: the ends of the takes, in samples, and each kind's limits.
pub data Bounds { end: Marker, rate: SampleRate, speech: Limits, pause: Limits }

pub const furthest_move_ms = 5

// Returns the fit in milliseconds, or none if no times near its own keep the bounds.
pub fn in_ms(fit: Fit, bounds: Bounds) -> MsFit? {
  for reach_ms in 1..=furthest_move_ms {
    if nearest_within(reach_ms, fit, bounds) is some(markers) {
      return MsFit { markers, spans: fit.spans }
    }
  }

  none
}

// A place for a marker. Its `cost` adds up the squares of how far it moves the marker's times, and
// of how far the later ones then have to move.
data Choice { marker: MsMarker, cost: F64 }

// Returns the markers that cost the least, of those that move no time by more than `reach_ms`.
fn nearest_within(reach_ms: Int, fit: Fit, bounds: Bounds) -> List<MsMarker>? {
  require fit.spans.size == fit.markers.size - 1

  // Going backward leaves each marker just the choices from which the last one can be reached.
  var choices = fit.markers.map(marker => choices_for(marker, reach_ms, bounds))
  for i in reverse 0..fit.spans.size {
    limits = bounds.limits_for(fit.spans[i])
    choices[i] = choices[i].filter_map(choice => {
      next = try cheapest_after(choice.marker, choices[i + 1], limits)
      Choice { ..choice, cost: choice.cost + next.cost }
    })
  }

  first = try choices[0].min_by(choice => choice.cost)
  var markers: List<MsMarker> = [first.marker]
  for i, kind in fit.spans {
    next = try cheapest_after(markers[i], choices[i + 1], bounds.limits_for(kind))
    markers.push(next.marker)
  }

  markers
}

fn Bounds.limits_for(self, kind: SpanKind) -> Limits {
  match kind {
    :speech => @speech
    :pause => @pause
  }
}

fn choices_for(marker: Marker, reach_ms: Int, bounds: Bounds) -> List<Choice> {
  Bounds { end, rate, .. } = bounds
  var choices = List<Choice>()
  for retake_ms in times_near(marker.retake, reach_ms, end.retake, rate) {
    for original_ms in times_near(marker.original, reach_ms, end.original, rate) {
      cost = cost_of(retake_ms, marker.retake, rate) + cost_of(original_ms, marker.original, rate)
      choices.push(Choice { marker: MsMarker { retake_ms, original_ms }, cost })
    }
  }

  choices
}

// The whole milliseconds within `reach_ms` of a sample, in a take that has `size` samples.
fn times_near(sample: Size, reach_ms: Int, size: Size, rate: SampleRate) -> List<Size> {
  earliest = max((sample * 1000).ceil_div(rate) - reach_ms, 0)
  latest = min(sample * 1000 / rate + reach_ms, size * 1000 / rate)
  var times = List<Size>()
  for ms in earliest..latest + 1 { times.push(ms) }
  times
}

fn cost_of(ms: Size, sample: Size, rate: SampleRate) -> F64 {
  (F64(ms * rate - sample * 1000) / F64(rate)).powi(2)
}

// The cheapest of the choices that a span from this marker may end at.
fn cheapest_after(from: MsMarker, choices: [Choice], limits: Limits) -> Choice? {
  choices.filter(choice => can_follow(from, choice.marker, limits)).min_by(choice => choice.cost)
}

fn can_follow(from: MsMarker, to: MsMarker, limits: Limits) -> Bool {
  (length, heard) = (to.retake_ms - from.retake_ms, to.original_ms - from.original_ms)
  length > 0 and length * limits.shortest_percent <= heard * 100 <= length * limits.longest_percent
}
