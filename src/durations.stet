// How long things last, and how milliseconds and frames convert.

import ./spectrum { SampleRate, hop_size }

// The edges of a sound reach this many frames beyond it.
pub const edge_frames = 2

// Two sounds are separate if there's this long between them, not counting an echo. It's what is
// left of 200 ms, once frames have overlapped its ends.
pub const least_quiet_ms = 150

// A sound may seem to last this long and still be short, since frames and a room add to its 100 ms.
pub const longest_short_ms = 140

// A briefer sound than this is a click, even if both takes have one.
pub const shortest_word_ms = 60

pub fn in_ms(frames: Int, rate: SampleRate) -> Int { frames * hop_size(rate) * 1000 / rate }

pub fn in_frames(ms: Int, rate: SampleRate) -> Int { ms * rate / 1000 / hop_size(rate) }
