// Calls the library on two recordings, and reads its answers for the tests.

import /bench/judging { Takes, roomy, usual }
import /bench/staging { heard_at }
import /bench/voice { Recording }
import /retake { Fit, Limits, Marker, PausedRefusal, Refusal, align, align_with_pauses }

pub fn aligned(original: Recording, retake: Recording, limits: Limits = usual) -> List<Marker> {
  align(original.samples, retake.samples, original.rate, limits)
}

pub fn refusal(original: Recording, retake: Recording, limits: Limits = usual) -> Refusal? {
  _ = aligned(original, retake, limits) catch why { return why }
  none
}

pub fn paused_fit(original: Recording, retake: Recording, pause_limits: Limits = roomy) -> Fit {
  align_with_pauses(original.samples, retake.samples, original.rate, usual, pause_limits)
}

pub fn paused_refusal(
  original: Recording,
  retake: Recording,
  pause_limits: Limits = roomy,
) -> PausedRefusal? {
  _ = paused_fit(original, retake, pause_limits) catch why { return why }
  none
}

// Aligns two takes, and returns the furthest that any phone then starts or ends from where it does
// in the original, in milliseconds.
pub fn worst_miss_ms(original: Recording, retake: Recording, limits: Limits = usual) -> Int {
  markers = aligned(original, retake, limits)
  var worst = 0
  for i, boundary in retake.boundaries {
    worst = max(worst, (heard_at(markers, boundary) - original.boundaries[i]).abs())
  }

  worst * 1000 / original.rate
}

// Whether the markers put every clear change of sound within 40 ms.
pub fn are_in_sync(markers: [Marker], original: Recording, retake: Recording) -> Bool {
  Takes { original, retake, which: :retake, truth: :fits }.markers_outcome(markers) == :right
}

pub fn is_fitted(original: Recording, retake: Recording, limits: Limits = usual) -> Bool {
  are_in_sync(aligned(original, retake, limits), original, retake)
}
