// Calls the library on two recordings, and reads its answers for the tests.

import /bench/judging { Takes, misses_ms, roomy, usual }
import /bench/staging { heard_at }
import /bench/voice { Recording, as_ms }
import /retake { Fit, Limits, Marker, PausedRefusal, Refusal, Spot, Take, align, align_with_pauses }

pub fn aligned(original: Recording, retake: Recording, limits: Limits = usual) -> List<Marker> {
  align(original.samples, retake.samples, original.rate, limits)
}

pub fn refusal(original: Recording, retake: Recording, limits: Limits = usual) -> Refusal? {
  _ = aligned(original, retake, limits) catch why { return why }
  none
}

pub fn paused_fit(original: Recording, retake: Recording, pause_limits: Limits = roomy) -> Fit {
  align_with_pauses(original.samples, retake.samples, original.rate, usual, pause_limits)
}

pub fn paused_refusal(
  original: Recording,
  retake: Recording,
  pause_limits: Limits = roomy,
) -> PausedRefusal? {
  _ = paused_fit(original, retake, pause_limits) catch why { return why }
  none
}

// Aligns two takes, and returns the furthest that any phone then starts or ends from where it does
// in the original, in milliseconds.
pub fn worst_miss_ms(original: Recording, retake: Recording, limits: Limits = usual) -> Int {
  markers = aligned(original, retake, limits)
  var worst = 0
  for i, boundary in retake.boundaries {
    worst = max(worst, (heard_at(markers, boundary) - original.boundaries[i]).abs())
  }

  worst * 1000 / original.rate
}

// Whether the markers put every clear change of sound within 40 ms.
pub fn are_in_sync(markers: [Marker], original: Recording, retake: Recording) -> Bool {
  Takes { original, retake, which: :retake, truth: :fits }.markers_outcome(markers) == :right
}

pub fn is_fitted(original: Recording, retake: Recording, limits: Limits = usual) -> Bool {
  are_in_sync(aligned(original, retake, limits), original, retake)
}

// Whether a refusal blames the timing of a pause that only one take has. The spot has to hold the
// pause, give or take 40 ms, and at most 250 ms more on each side.
pub fn blames_pause(why: Refusal?, which: Take, from_ms: Int, to_ms: Int) -> Bool {
  spot = match (which, why) {
    (:retake, some(:too_long(spot))) | (:original, some(:too_short(spot))) => spot
    else => return false
  }

  (start, end) = ms_in(which, spot)
  from_ms - 250 <= start <= from_ms + 40 and to_ms - 40 <= end <= to_ms + 250
}

// Where a spot starts and ends in one take at the usual rate, in milliseconds.
pub fn ms_in(which: Take, spot: Spot) -> (Int, Int) {
  match which {
    :original => (as_ms(spot.start.original), as_ms(spot.end.original))
    :retake => (as_ms(spot.start.retake), as_ms(spot.end.retake))
  }
}

pub fn overlaps(spot: Spot, which: Take, from_ms: Int, to_ms: Int) -> Bool {
  (start, end) = ms_in(which, spot)
  start < to_ms and from_ms < end
}

// Whether a spot is the retake's phones `from..to`, to within `slack_ms` at each end.
pub fn is_at(spot: Spot, retake: Recording, from: Int, to: Int, slack_ms: Int = 40) -> Bool {
  slack = slack_ms * retake.rate / 1000
  (spot.start.retake - retake.boundaries[from]).abs() <= slack
    and (spot.end.retake - retake.boundaries[to]).abs() <= slack
}

// Expects the takes to be fitted in sync, and returns the retake's pause spans in milliseconds.
pub fn pauses_ms(
  original: Recording,
  retake: Recording,
  pause_limits: Limits = roomy,
) -> List<(Int, Int)> {
  Fit { markers, spans } = paused_fit(original, retake, pause_limits)
  expect misses_ms(markers, original, retake).all(miss => miss <= 40)

  var pauses = List<(Int, Int)>()
  for i, kind in spans {
    if kind is :pause {
      pauses.push(
        (markers[i].retake * 1000 / retake.rate, markers[i + 1].retake * 1000 / retake.rate)
      )
    }
  }

  pauses
}

// Each marker as its sample of the retake, and then of the original.
pub fn pairs_of(markers: [Marker]) -> List<(Int, Int)> {
  markers.map(marker => (Int(marker.retake), Int(marker.original)))
}
