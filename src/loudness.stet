// Measures each frame of a take against the mean power of its line.

import ./stretches { Stretch }

// A breath has at most this share of the line's mean power, which is between 24 dB down and the
// 20 dB of a word that mustn't be lost.
pub const loudest_breath = 0.0056

// Each frame's power, as a share of the line's mean without its stray sounds. The `powers` are
// those of the samples, since the bands miss several decibels of a dark sound.
pub fn line_shares(powers: [F64], line: Stretch, is_stray: [Bool]) -> List<F64> {
  var mean = 0.0
  for at in line.start..line.end {
    if not is_stray[at] { mean += powers[at] / F64(line.size()) }
  }

  powers.map(power => power / mean)
}
