// Says which of the retake's sounds count as quiet, though they're louder than a breath.

import math
import ./counterpart { Counterpart }
import ./durations { in_frames, least_quiet_ms, longest_short_ms, shortest_word_ms }
import ./knocks { knocks_in }
import ./line { consonant_share, loudest_breath_in_span, matched_line_shares }
import ./powers { echo_share, frame_powers }
import ./spectrum { SampleRate, Spectrum, erase, spectra }
import ./stretches { Stretch, stretches_of }
import ./timbre { is_tone, is_dull }

// Another sound has begun if a frame has this many times the power that a knock has fallen to.
const least_rise = 10.0

// The retake's frames without those sounds, and each one's share of the mean power of its `line`.
pub data BareRetake { spectra: List<Spectrum>, shares: List<F64>, line: Stretch }

// Measures the retake, with silence in place of its knocks and of the short sounds that matching
// has `erased`. The breaths that it erased are left, since it may have taken a consonant with one.
pub fn without_ignored(
  samples: [F32],
  line: Stretch,
  erased: [Bool],
  original: Counterpart,
  rate: SampleRate,
) -> BareRetake {
  var heard = spectra(samples, rate), is_stray = copy erased
  var ignored = knocks_in(heard, samples, rate).map(knock => up_to_next_sound(knock, heard, rate))
  for knock in ignored { is_stray[knock.start..knock.end].fill(true) }

  var shares = matched_line_shares(frame_powers(samples, rate), line, is_stray)
  is_spoken = List.filled_by(shares.size, at => shares[at] >= consonant_share and not is_stray[at])
  for sound in stretches_of(
    List.filled_by(heard.size, at => erased[at] and math.sum(heard[at]) > 0.0)
  ) {
    held = held_part(sound, shares)
    level = math.sum(shares[held.start..held.end]) / F64(held.size())
    if level <= loudest_breath_in_span or not is_short(held, is_spoken, rate) { continue }

    // Matching also erases a word that it can't find in the original's noise.
    if not (could_be_word(heard[held.start..held.end], rate) and original.may_say(held, level)) {
      ignored.push(sound)
    }
  }

  for sound in ignored {
    erase(edit heard[sound.start..sound.end])
    shares[sound.start..sound.end].fill(0.0)
  }

  BareRetake { spectra: heard, shares, line }
}

// A knock ends with the quiet that follows it, and a soft word may count as that after a loud one.
fn up_to_next_sound(knock: Stretch, heard: [Spectrum], rate: SampleRate) -> Stretch {
  var lowest = F64.infinity()
  for at in max(knock.end - in_frames(least_quiet_ms, rate), knock.start)..knock.end {
    power = math.sum(heard[at])
    if power > least_rise * lowest { return Stretch { start: knock.start, end: at } }
    lowest = min(lowest, power)
  }

  knock
}

// A sound without its edges and its echo.
fn held_part(sound: Stretch, shares: [F64]) -> Stretch {
  own = shares[sound.start..sound.end]
  least = echo_share * (own.max() else panic("a sound isn't empty"))
  first = own.find_where(share => share >= least) else return sound
  last = own.find_last_where(share => share >= least) else first
  Stretch { start: sound.start + first, end: sound.start + last + 1 }
}

// Whether a sound is short, and apart from the words, as a consonant isn't.
fn is_short(sound: Stretch, is_spoken: [Bool], rate: SampleRate) -> Bool {
  reach = in_frames(least_quiet_ms, rate)
  sound.size() <= in_frames(longest_short_ms, rate)
    and not is_spoken[..sound.start].last_items(reach).has(true)
    and not is_spoken[sound.end..].first_items(reach).has(true)
}

fn could_be_word(sound: [Spectrum], rate: SampleRate) -> Bool {
  sound.size >= in_frames(shortest_word_ms, rate) and is_dull(sound) and not is_tone(sound)
}
