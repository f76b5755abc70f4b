// Tells a soft consonant from a breath that runs into it. Their levels may be the same, so this
// goes by where the sound changes.

import math
import ./spectrum { Spectrum, band_count }

// A frame's power in each group of bands, as a share of the line's mean power. One band flickers
// too much to show a faint sound.
pub type Groups = [F64; band_count / group_size]
const group_size = 4

// The breath is measured on this many frames.
const breath_frames = 8

// A frame isn't the breath if it has this many times its power in some group, and that group has
// this share of the frame's power. The click at the edge of a breath has less.
const least_excess = 6.0
const least_group_share = 0.3

// A "b" or a "d" hums while it's closed, with this share of its power in the lowest group. That
// isn't the breath either, if some other group has this many times less of it.
const hum_share = 0.9
const least_lack = 5.0

// A consonant may instead have less than this share of the breath's power. It then stays within
// this factor for this many frames, as a breath that fades out doesn't.
const softer_share = 0.25
const steady_spread = 2.5
const steady_frames = 3

pub fn grouped(spectrum: Spectrum, line_power: F64) -> Groups {
  var groups: Groups = [0.0; band_count / group_size]
  for band, power in spectrum { groups[band / group_size] += power / line_power }
  groups
}

pub fn mean_of(frames: [Groups]) -> Groups {
  var mean: Groups = [0.0; band_count / group_size]
  for frame in frames {
    for group, power in frame { mean[group] += power / F64(frames.size) }
  }

  mean
}

// How many frames of a soft sound belong to a word. They're listed away from it, and a consonant
// could only be in the first `near` of them. The sound `touches` the word if no quiet parts them.
pub fn consonant_in(sound: [Groups], near: Size, touches: Bool) -> Size {
  breath = mean_of(sound[near..].first_items(breath_frames))
  is_other = sound[..near].map(frame => exceeds(frame, breath) or is_darker_hum(frame, breath))
  var count = 0
  for at, other in is_other {
    if other and (if at == 0 { touches } else { is_other[at - 1] }) { count = at + 1 }
  }

  if not touches { return count }

  // The first frame may still have the word's edge.
  from = min(count + 1, near)
  powers = sound[from..near].map(frame => math.sum(frame))
  softer = powers.find_where(power => power >= softer_share * math.sum(breath)) else powers.size
  if softer >= steady_frames and powers[steady_frames - 1] < steady_spread * powers[0] {
    from + softer
  } else {
    count
  }
}

fn exceeds(frame: Groups, breath: Groups) -> Bool {
  any group in 0..frame.size {
    frame[group] > max(least_excess * breath[group], least_group_share * math.sum(frame))
  }
}

fn is_darker_hum(frame: Groups, breath: Groups) -> Bool {
  frame[0] > hum_share * math.sum(frame) and any group in 0..frame.size {
    least_lack * frame[group] / math.sum(frame) < breath[group] / math.sum(breath)
  }
}
