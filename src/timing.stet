// Markers, the engineer's limits, and the rule that relates them.

// Pairs a moment in the retake with the moment in the original where it should be heard. Each is a
// number of samples from the start of its take.
pub data Marker { retake: Size, original: Size }

// How far a span of the retake may be squeezed or stretched, as percentages of its own length. With
// 80 and 125, a second of the retake may end up lasting from 0.8 to 1.25 seconds.
pub data Limits { shortest_percent: ShortestPercent, longest_percent: LongestPercent }

pub type ShortestPercent = Int where 1 <= it <= 100

// The upper end, a hundredfold stretch, keeps a position times a percentage inside an Int.
pub type LongestPercent = Int where 100 <= it <= 10_000

// Markers lie on a grid in the retake. One percent of a grid step is exactly one sample, so the
// limits never have to be rounded.
pub const grid_step = 100

pub type GridPosition = Int where 0 <= it <= 1 << 48 and it % grid_step == 0

// The shortest that the retake's first `length` samples may become.
internal fn Limits.squeezed(self, length: GridPosition) -> Int {
  length / grid_step * @shortest_percent
}

// The longest that the retake's first `length` samples may become.
internal fn Limits.stretched(self, length: GridPosition) -> Int {
  length / grid_step * @longest_percent
}

// Whether the span from one marker to another runs forward in both takes.
pub spec fn runs_forward(from: Marker, to: Marker) -> Bool {
  from.retake < to.retake and from.original < to.original
}

// Whether the limits let `retake_length` samples become `original_length` samples.
pub spec fn allows(limits: Limits, retake_length: Int, original_length: Int) -> Bool {
  retake_length * limits.shortest_percent <= original_length * 100
    and original_length * 100 <= retake_length * limits.longest_percent
}

// Whether every span runs forward and is one that the limits allow.
pub spec fn keeps_limits(markers: [Marker], limits: Limits) -> Bool {
  every i in 1..markers.size {
    runs_forward(markers[i - 1], markers[i])
      and allows(
        limits,
        markers[i].retake - markers[i - 1].retake,
        markers[i].original - markers[i - 1].original,
      )
  }
}
