// Takes out the sounds that have no voice and only die away, such as a knock or a door. They last
// as long as a word, so no later step could tell them from one.

import math
import ./durations { in_frames, least_quiet_ms }
import ./pitch { voicing }
import ./powers { background_of, echo_share, peaks_in }
import ./spectrum { SampleRate, Spectrum, erase, hop_size }
import ./stretches { Stretch }

// A knock starts at this many times the power of the room's noise, which is 15 dB.
const least_contrast = 30.0

// It has died away once it stays under this share of its peak, or under this many times the
// room's noise. That's a little short of 60 dB, since a frame misses some of so brief a peak.
const dead_share = 0.000_003
const noise_margin = 4.0

// The room's noise is in the frames that have no more than this many times the background.
const room_spread = 2.0

// A knock may seem to take this long, since frames add to its half a second.
const longest_knock_ms = 550

// Down to this share of its peak, its first half has this many times the power of its second.
const body_share = 0.01
const least_fall = 2.5

// A hiss is held if it stays within `echo_share` of its peak for over this long, and at this share
// of it on average.
const least_held_ms = 65
const held_share = 0.68

// A knock that has a pitch reaches its peak within this time. It takes this many times as long to
// fall to `body_share` as to `echo_share`.
const latest_peak_ms = 30
const least_ringing = 1.5

// Returns the `spectra` of a take's `samples`, with the room's noise in place of each knock.
pub fn without_knocks(
  take spectra: List<Spectrum>,
  samples: [F32],
  rate: SampleRate,
) -> List<Spectrum> {
  claim result.size == old spectra.size

  background = background_of(spectra.map(spectrum => math.sum(spectrum)))
  for knock in knocks_in(spectra, samples, rate) {
    room = spectra[..knock.start].last_items(in_frames(least_quiet_ms, rate))
      .filter(spectrum => math.sum(spectrum) <= room_spread * background)
    fill(edit spectra[knock.start..knock.end], room)
  }

  spectra
}

pub fn knocks_in(spectra: [Spectrum], samples: [F32], rate: SampleRate) -> List<Stretch> {
  powers = spectra.map(spectrum => math.sum(spectrum))
  background = background_of(powers)
  peaks_in(powers, least_contrast * background, rate)
    .filter_map(at => knock_at(at, powers, background, samples, rate))
}

// Returns the knock whose loudest frame is `at`, if it's one.
fn knock_at(
  at: Size,
  powers: [F64],
  background: F64,
  samples: [F32],
  rate: SampleRate,
) -> Stretch? {
  (peak, reach, hop) = (powers[at], in_frames(least_quiet_ms, rate), hop_size(rate))
  rise = powers[..=at].last_items(reach)
  from = at + 1 - rise.size + (try rise.find_where(power => power >= echo_share * peak))
  before = powers[..from].last_items(reach)

  // Near the take's start, there may be little before it but its own edge.
  room = if before.size < reach { background } else { max(try before.min(), background) }
  if peak <= least_contrast * room or before.any(power => power >= echo_share * peak) {
    return none
  }

  dead = max(dead_share * peak, noise_margin * room)
  var to = at + 1
  while powers[to..].first_items(reach).any(power => power > dead) {
    to += 1
    if to - from > in_frames(longest_knock_ms, rate) { return none }
  }

  body = down_to(body_share * peak, powers[from..to])
  if not dies_away(body, at - from, rate) { return none }
  match voicing(samples, from * hop, (from + body.size - 1) * hop, rate) {
    :noise => {}
    :pitch => if not rings_down(body, at - from, rate) { return none }
    :voice => return none
  }

  // Its edge belongs to it, and so does what's left of a loud one in the quiet that follows.
  var start = from
  while start > from - before.size and powers[start - 1] < powers[start] { start -= 1 }
  Stretch { start, end: min(to + reach, powers.size) }
}

// The frames up to the last that reaches a level.
fn down_to(level: F64, powers: [F64]) -> [F64] {
  powers[..=powers.find_last_where(power => power >= level) else panic("it has its peak")]
}

// Whether a sound only falls from its start on, where a consonant would be held.
fn dies_away(body: [F64], loudest: Size, rate: SampleRate) -> Bool {
  peak = body[loudest]
  var lowest = peak
  for power in body[loudest..] {
    if power > least_contrast * lowest { return false }
    lowest = min(lowest, power)
  }

  top = down_to(echo_share * peak, body)
  is_held =
    top.size > in_frames(least_held_ms, rate) and math.sum(top) >= held_share * peak * F64(top.size)
  not is_held and falls(body)
}

// Whether a sound falls at once and evenly, as a thing does that's struck. A dark word may have
// only a pitch too, but it's held for a while, and then stops.
fn rings_down(body: [F64], loudest: Size, rate: SampleRate) -> Bool {
  top = down_to(echo_share * body[loudest], body)
  loudest <= in_frames(latest_peak_ms, rate)
    and falls(top[loudest..])
    and F64(body.size) >= least_ringing * F64(top.size)
}

fn falls(powers: [F64]) -> Bool {
  half = powers.size / 2
  math.sum(powers[..half]) > least_fall * math.sum(powers.last_items(half))
}

// Digital silence would make the noise of a take with no speech stand out, as a line does.
fn fill(edit spectra: [Spectrum], room: [Spectrum]) {
  if room.is_empty() { return erase(edit spectra) }

  for i, edit spectrum in spectra { spectrum = room[i % room.size] }
}
