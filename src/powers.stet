// Measures the power of each frame, and finds the background and the peaks among such powers.

import ./durations { in_frames, least_quiet_ms }
import ./ranks { ranked }
import ./spectrum { SampleRate, hop_size }

// Once a sound has fallen to this share of its last syllable's peak, the rest may be its echo.
pub const echo_share = 0.1

// A word keeps its power for this many frames, and a click doesn't.
pub const hold_frames = 5

// The mean power of the samples around each frame, without any constant offset.
pub fn frame_powers(samples: [F32], rate: SampleRate) -> List<F64> {
  hop = hop_size(rate)
  List.filled_by(samples.size / hop + 1, frame => {
    near = samples[max(frame * hop - hop / 2, 0)..].first_items(hop)
    mean = near.sum(sample => F64(sample)) / F64(near.size)
    near.sum(sample => (F64(sample) - mean).powi(2)) / F64(near.size)
  })
}

// The power that a tenth of the frames stay under, not counting digital silence.
pub fn background_of(powers: [F64]) -> F64 {
  recorded = powers.filter(power => power > 0.0)
  if recorded.is_empty() { 0.0 } else { ranked(recorded, recorded.size / 10) }
}

// Returns each frame that's louder than `least`, and than all those near it.
pub fn peaks_in(powers: [F64], least: F64, rate: SampleRate) -> List<Size> {
  reach = in_frames(least_quiet_ms, rate)
  List.filled_by(powers.size, at => Size(at)).filter(at => {
    powers[at] > least
      and powers[..at].last_items(reach).all(other => other < powers[at])
      and powers[at + 1..].first_items(reach).all(other => other <= powers[at])
  })
}

// The power that's kept for `hold_frames`, from each frame on.
pub fn held_powers(powers: [F64]) -> List<F64> {
  List.filled_by(powers.size, at => powers[at..].first_items(hold_frames).min() else 0.0)
}
