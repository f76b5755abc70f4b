// Measures each frame of a take against the mean power of its line.

import math
import ./breaths { frame_powers }
import ./sounds { runs_of }
import ./spectrum { SampleRate }

// The frames `start..end`.
pub data Stretch { start: Size, end: Size }

pub fn Stretch.size(self) -> Int { @end - @start }

// Returns each run of true flags.
pub fn stretches_of(flags: [Bool]) -> List<Stretch> {
  runs_of(flags).map(((start, end)) => Stretch { start, end })
}

// Each frame's power, as a share of the line's mean. It's measured on the samples, since the bands
// miss several decibels of a dark sound.
pub fn line_shares(samples: [F32], line: Stretch, rate: SampleRate) -> List<F64> {
  powers = frame_powers(samples, rate)
  mean = math.sum(powers[line.start..line.end]) / F64(line.size())
  powers.map(power => power / mean)
}
