// Markers, the engineer's limits, and the rule that relates them.

// Pairs a moment in the retake with the moment in the original where it should be heard. Each is a
// number of samples from the start of its take.
pub data Marker { retake: Size, original: Size }

// How far a span of the retake may be squeezed or stretched, as percentages of its own length. With
// 80 and 125, a second of the retake may end up lasting from 0.8 to 1.25 seconds.
pub data Limits { shortest_percent: ShortestPercent, longest_percent: LongestPercent }

pub type ShortestPercent = Int where 1 <= it <= 100

// The upper end, a hundredfold stretch, keeps a position times a percentage inside an Int.
pub type LongestPercent = Int where 100 <= it <= 10_000

// Markers lie on a grid in the retake. One percent of a grid step is exactly one sample, so the
// limits never have to be rounded.
pub const grid_step = 100

pub type GridPosition = Int where 0 <= it <= 1 << 48 and it % grid_step == 0

pub type SpanKind = speech | pause

// The markers, and what lies between them: `spans[i]` runs from `markers[i]` to the next.
pub data Fit { markers: List<Marker>, spans: List<SpanKind> }

// The samples `start..end` of the retake, which hold only quiet.
pub data PauseSpan { start: GridPosition, end: GridPosition } where start < end

// The limits of each part of a retake: `pause` in its `pauses`, and `speech` everywhere else.
pub data Leeway { speech: Limits, pause: Limits, pauses: List<PauseSpan> }

// The same limits throughout.
pub fn Leeway.even(limits: Limits) -> Leeway {
  Leeway { speech: limits, pause: limits, pauses: [] }
}

pub fn Leeway.limits_for(self, kind: SpanKind) -> Limits {
  match kind {
    :speech => @speech
    :pause => @pause
  }
}

// How many of the retake's first `length` samples are in a pause.
pub fn Leeway.paused_before(self, length: Size) -> Int {
  claim result == paused_between(@pauses, 0, length)

  @pauses.sum(pause => min(pause.end, length) - min(pause.start, length))
}

// The shortest that the retake's first `length` samples may become.
internal fn Leeway.squeezed(self, length: GridPosition) -> Int {
  claim 100 * result == @shortest(0, length)

  proof paused_on_grid(@pauses, length)
  (steps, paused) = (length / grid_step, @paused_before(length) / grid_step)
  (steps - paused) * @speech.shortest_percent + paused * @pause.shortest_percent
}

// The longest that the retake's first `length` samples may become.
internal fn Leeway.stretched(self, length: GridPosition) -> Int {
  claim 100 * result == @longest(0, length)

  proof paused_on_grid(@pauses, length)
  (steps, paused) = (length / grid_step, @paused_before(length) / grid_step)
  (steps - paused) * @speech.longest_percent + paused * @pause.longest_percent
}

// Whether the span from one marker to another runs forward in both takes.
pub spec fn runs_forward(from: Marker, to: Marker) -> Bool {
  from.retake < to.retake and from.original < to.original
}

// Whether the limits let `retake_length` samples become `original_length` samples.
pub spec fn allows(limits: Limits, retake_length: Int, original_length: Int) -> Bool {
  retake_length * limits.shortest_percent <= original_length * 100
    and original_length * 100 <= retake_length * limits.longest_percent
}

// Whether every span runs forward and is one that the limits allow.
pub spec fn keeps_limits(markers: [Marker], limits: Limits) -> Bool {
  every i in 1..markers.size {
    runs_forward(markers[i - 1], markers[i])
      and allows(
        limits,
        markers[i].retake - markers[i - 1].retake,
        markers[i].original - markers[i - 1].original,
      )
  }
}

// Whether every span runs forward and keeps the limits of its own kind.
pub spec fn keeps_own_limits(fit: Fit, speech: Limits, pause: Limits) -> Bool {
  fit.spans.size == fit.markers.size - 1 and every i in 1..fit.markers.size {
    (from, to) = (fit.markers[i - 1], fit.markers[i])
    limits = if fit.spans[i - 1] is :pause { pause } else { speech }
    runs_forward(from, to) and allows(limits, to.retake - from.retake, to.original - from.original)
  }
}

// Whether the retake's samples `from..to` are just one of the pauses, if they're marked as a pause,
// and otherwise hold no part of any.
pub spec fn is_marked(kind: SpanKind, from: Int, to: Int, pauses: [PauseSpan]) -> Bool {
  match kind {
    :pause => any pause in pauses { pause.start == from and pause.end == to }
    :speech => every pause in pauses { pause.end <= from or to <= pause.start }
  }
}

// Whether every span is marked that way.
pub spec fn marks_pauses(fit: Fit, pauses: [PauseSpan]) -> Bool {
  fit.spans.size == fit.markers.size - 1 and every i in 1..fit.markers.size {
    is_marked(fit.spans[i - 1], fit.markers[i - 1].retake, fit.markers[i].retake, pauses)
  }
}

// Whether the pauses come in order, with something in each and something between them.
pub spec fn are_apart(pauses: [PauseSpan]) -> Bool {
  every last in 0..pauses.size {
    pauses[last].start < pauses[last].end
      and every first in 0..last { pauses[first].end < pauses[last].start }
  }
}

// How many of the retake's samples `from..to` are in a pause.
pub spec fn paused_between(pauses: [PauseSpan], from: Int, to: Int) -> Int {
  pauses.sum(pause => max(min(pause.end, to) - max(pause.start, from), 0))
}

// The shortest that those samples may become, in hundredths of a sample.
pub spec fn Leeway.shortest(self, from: Int, to: Int) -> Int {
  opaque
  paused = paused_between(@pauses, from, to)
  (to - from - paused) * @speech.shortest_percent + paused * @pause.shortest_percent
}

// The longest that they may become.
pub spec fn Leeway.longest(self, from: Int, to: Int) -> Int {
  opaque
  paused = paused_between(@pauses, from, to)
  (to - from - paused) * @speech.longest_percent + paused * @pause.longest_percent
}

proof fn paused_on_grid(pauses: [PauseSpan], to: GridPosition) {
  claim paused_between(pauses, 0, to) % grid_step == 0

  if pauses.size > 0 { paused_on_grid(pauses[..pauses.size - 1], to) }
}

pub proof fn paused_adds_up(pauses: [PauseSpan], from: Int, to: Int) {
  require 0 <= from <= to
  claim paused_between(pauses, 0, to)
    == paused_between(pauses, 0, from) + paused_between(pauses, from, to)

  if pauses.size > 0 { paused_adds_up(pauses[..pauses.size - 1], from, to) }
}

proof fn paused_is_a_part(pauses: [PauseSpan], from: Int, to: Int) {
  require are_apart(pauses), from <= to
  claim 0 <= paused_between(pauses, from, to) <= to - from
  claim if pauses.size > 0 {
    paused_between(pauses, from, to) <= max(min(to, pauses[pauses.size - 1].end) - from, 0)
  }

  if pauses.size > 0 { paused_is_a_part(pauses[..pauses.size - 1], from, to) }
}

// Whether a span has the leeway that the retake has up to its end, less that up to its start.
pub spec fn adds_up(leeway: Leeway, from: Int, to: Int) -> Bool {
  leeway.shortest(from, to) == leeway.shortest(0, to) - leeway.shortest(0, from)
    and leeway.longest(from, to) == leeway.longest(0, to) - leeway.longest(0, from)
    and to - from <= leeway.shortest(from, to) <= leeway.longest(from, to)
}

pub proof fn leeway_adds_up(leeway: Leeway, from: Int, to: Int) {
  require are_apart(leeway.pauses), 0 <= from <= to
  claim adds_up(leeway, from, to)

  paused_adds_up(leeway.pauses, from, to)
  paused_is_a_part(leeway.pauses, from, to)
}

// A span that's rightly marked has just the limits of its kind.
pub proof fn marked_span_has_its_limits(leeway: Leeway, kind: SpanKind, from: Int, to: Int) {
  require are_apart(leeway.pauses), from <= to, is_marked(kind, from, to, leeway.pauses)
  claim leeway.shortest(from, to) == (to - from) * leeway.limits_for(kind).shortest_percent
  claim leeway.longest(from, to) == (to - from) * leeway.limits_for(kind).longest_percent

  prove paused_between(leeway.pauses, from, to) == if kind is :pause { to - from } else { 0 }
}

// Pauses that have speech's limits might as well not be there.
pub proof fn even_leeway(limits: Limits, pauses: [PauseSpan]) {
  spec paused = Leeway { speech: limits, pause: limits, pauses }
  claim every from: Int {
    every to: Int {
      paused.shortest(from, to) == Leeway.even(limits).shortest(from, to)
        and paused.longest(from, to) == Leeway.even(limits).longest(from, to)
    }
  }
}
