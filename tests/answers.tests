// Calls the library on two recordings, and reads its answers for the tests.

import /bench/judging { roomy, usual }
import /bench/voice { Recording }
import /retake { Fit, Limits, Marker, PausedRefusal, Refusal, align, align_with_pauses }

pub fn aligned(original: Recording, retake: Recording, limits: Limits = usual) -> List<Marker> {
  align(original.samples, retake.samples, original.rate, limits)
}

pub fn refusal(original: Recording, retake: Recording, limits: Limits = usual) -> Refusal? {
  _ = aligned(original, retake, limits) catch why { return why }
  none
}

pub fn paused_fit(original: Recording, retake: Recording, pause_limits: Limits = roomy) -> Fit {
  align_with_pauses(original.samples, retake.samples, original.rate, usual, pause_limits)
}

pub fn paused_refusal(
  original: Recording,
  retake: Recording,
  pause_limits: Limits = roomy,
) -> PausedRefusal? {
  _ = paused_fit(original, retake, pause_limits) catch why { return why }
  none
}
