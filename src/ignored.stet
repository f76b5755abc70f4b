// Says which of the retake's sounds count as quiet, though they're louder than a breath.

import math
import ./knocks { knocks_in }
import ./loudness { Stretch, line_shares, loudest_breath, stretches_of }
import ./sounds { echo_share, in_frames, longest_short_ms }
import ./spectrum { SampleRate, Spectrum, erase, spectra }

// A take's frames, and each one's share of the mean power of its `line`.
pub data Measured { spectra: List<Spectrum>, shares: List<F64>, line: Stretch }

// Measures the retake, with silence in place of its knocks and of the short sounds that matching
// has `erased`. The breaths that it erased are left, since it may have taken a consonant with one.
pub fn without_ignored(
  samples: [F32],
  line: Stretch,
  erased: [Bool],
  rate: SampleRate,
) -> Measured {
  var heard = spectra(samples, rate), is_stray = copy erased
  var ignored =
    knocks_in(heard, samples, rate).map(knock => Stretch { start: knock.start, end: knock.end })
  for knock in ignored { is_stray[knock.start..knock.end].fill(true) }

  var shares = line_shares(samples, line, is_stray, rate)
  ignored += stretches_of(
    List.filled_by(heard.size, at => erased[at] and math.sum(heard[at]) > 0.0)
  ).filter(sound => is_short(shares[sound.start..sound.end], rate))
  for sound in ignored {
    erase(edit heard[sound.start..sound.end])
    shares[sound.start..sound.end].fill(0.0)
  }

  Measured { spectra: heard, shares, line }
}

// Whether a sound is short, not counting its echo, and louder than a breath.
fn is_short(shares: [F64], rate: SampleRate) -> Bool {
  peak = shares.max() else panic("a sound isn't empty")
  held = shares.filter(share => share >= echo_share * peak)
  held.size <= in_frames(longest_short_ms, rate)
    and math.sum(held) > loudest_breath * F64(held.size)
}
