// Describes the sound of two takes in terms that don't depend on gain, microphone or room noise.

import math
import ./noise { peak_frames, peak_rank, steady_noise }
import ./ranks { ranked }
import ./spectrum { Spectrum, band_count }
import ./timbre { is_dull }

// A number of decibels for each band.
pub type Decibels = [F32; band_count]

// How far each band stands above the floor at one moment, and how much it's changing there. `power`
// is the sum over the bands, less the take's own noise, as a share of their peaks' sum.
pub data Frame {
  levels: Decibels,
  change: Decibels,
  power: F32 = 0.0,
  part: Part = :sound,
  // Whether it's deep in a long silence, inside the line or outside it.
  is_idle: Bool = false,
  // How surely it's speech, from 0 to 1, however few bands it reaches. Only a quiet set shows that.
  presence: F32 = 0.0,
  // Whether it's as dull as a vowel. That too is only said on a quiet set.
  is_dull: Bool = false,
  // Whether it's digital silence, as it is where a stray sound was.
  is_erased: Bool = false,
}

// Where a frame lies. The edges of a pause are the frames whose change spans its start or its end.
pub type Part = sound | pause_edge | pause

// The power that each band reaches in a take's speech, and the power of its background.
pub type Range { peak: Spectrum, background: Spectrum }

// The background is the power that a tenth of the frames stay under. But those may be a fade or
// near silence around the line, so it's never less than this share of the noise under the line.
const least_background = 0.5

// A take has speech if some band peaks at this many times its background, which is 15 dB.
const speech_contrast = 30.0

// The floor is this many times the background, so that the background seldom rises above it.
const background_margin = 5.0

// Noise has about this many times the background's power, since that's taken from its quiet frames.
const noise_margin = 2.0

// The floor is never lower than this share of the peak, which is 30 dB down.
const lowest_floor = 0.001

// Nor is it lower than this share of the loudest band's peak, which is 60 dB down. A band that a
// take doesn't reach holds only leakage, whose flicker would pass for changes of sound.
const faintest_sound = 0.000_001

// A band holds next to nothing but noise if its floor is this share of its peak, or more.
const buried_share = 0.5

// A frame's change is measured from this many frames before it to this many after.
const change_reach = 2

// A frame is silent if it's less than this many decibels above the floor, as a mean over the bands.
// A hummed consonant is only about one above it, since it reaches so few of them.
pub const faintest_loudness: F32 = 0.5

// It also has less power than this. In a take that's all speech, the floor can hide a whole vowel.
const strongest_silence: F32 = 0.02

// The bands miss much of a hum's power, so on a quiet set it counts this many more times.
const hum_weight = 4.0

// A frame's presence grows over the 10 dB above this power. From `plain_presence` on, it's speech.
const least_present = 0.001
const plain_presence: F32 = 0.6

// Speech and silence are at least this many decibels apart. A hum clears the floor in so few bands
// that it would otherwise be as much like silence as like another hum.
const presence_distance: F32 = 1.0

// Silence between two sounds is a pause if this many frames of it are empty. The gap between two
// words that run on is shorter.
const shortest_pause = 7

// A pause has speech on both sides: sound that outlasts a click, with more power than a breath.
const shortest_speech = 7
const faintest_speech: F32 = 0.0005

// A frame is idle if there's no sound within this many frames. Nearer than that, the floor may be
// hiding a soft part of the line.
const idle_reach = 75

// These many decibels are added to the loudness that a difference or a rise is measured against, so
// that the flicker of a faint sound doesn't count for much.
const difference_margin: F32 = 12.0
const rise_margin: F32 = 2.0

// How many decibels an echo fades by in each frame, in a room that rings for about half a second.
const echo_fade: F32 = 1.2

// Returns none if nothing in the take stands out from its background.
pub fn speech_range(spectra: [Spectrum]) -> Range? {
  // Digital silence, such as an editor's padding, would hide the room's real noise. So it only
  // counts as the background if nothing stands out without it.
  recorded = spectra.filter(spectrum => spectrum.any(power => power > 0.0))
  range_of(recorded) else range_of(spectra)
}

fn range_of(spectra: [Spectrum]) -> Range? {
  if spectra.size < peak_frames { return none }

  var range = Range { peak: [0.0; band_count], background: [0.0; band_count] }
  noise = steady_noise(spectra)
  rank = peak_rank(spectra)
  var has_speech = false
  for band in 0..band_count {
    powers = spectra.map(spectrum => spectrum[band])
    range.peak[band] = ranked(powers, powers.size - rank)
    range.background[band] = max(ranked(powers, powers.size / 10), least_background * noise[band])
    if range.peak[band] > speech_contrast * range.background[band] { has_speech = true }
  }

  if has_speech { range } else { none }
}

// Returns a take's frames. Each band is measured against its own peak, which cancels the take's
// gain and tone. Whatever the noise of the `other` take would hide is hidden in this one too.
pub fn frames(
  spectra: [Spectrum],
  own: Range,
  other: Range,
  on_quiet_set: Bool = false,
) -> List<Frame> {
  claim result.size == spectra.size

  var floors = [0.0; band_count]
  for band in 0..band_count {
    floors[band] = own.peak[band] * max(own.floor_share(band), other.floor_share(band))

    // Where the other take has only noise, its peak says nothing of what that would hide.
    if other.floor_share(band) >= buried_share {
      hidden = other.noise_floor(band) / other.peak_power() * own.peak_power()
      floors[band] = max(floors[band], hidden)
    }
  }

  levels = spectra.map(spectrum => levels_above(floors, spectrum))
  (noise, peak) = (own.noise(), own.peak_power())
  var heard = List.filled_by(levels.size, at => {
    // A take is taken to have silence around it, so a line that's cut close still has edges.
    before = levels.get(at - change_reach) else silence
    after = levels.get(at + change_reach) else silence
    var change = silence
    for band in 0..band_count { change[band] = after[band] - before[band] }
    total = math.sum(spectra[at])
    excess = max(total - noise, 0.0)
    presence = if on_quiet_set {
      presence_of((excess + own.unheard_hum(spectra[at])) / peak)
    } else {
      0.0
    }

    Frame {
      levels: levels[at],
      change,
      power: F32(excess / peak),
      presence,
      is_dull: on_quiet_set and is_dull(spectra[at..at + 1]),
      is_erased: total == 0.0,
    }
  })

  mark_pauses(edit heard)
  mark_idle(edit heard)
  heard
}

fn presence_of(power: F64) -> F32 { F32((power / least_present).clamp(1.0, 10.0).log10()) }

fn mark_idle(edit frames: [Frame]) {
  is_silent = frames.map(frame => frame.is_silent())
  for at, edit frame in frames {
    frame.is_idle =
      not is_silent[max(at - idle_reach, 0)..min(at + idle_reach + 1, is_silent.size)].has(false)
  }
}

fn mark_pauses(edit frames: [Frame]) {
  speech_starts = List.filled_by(max(frames.size - shortest_speech + 1, 0), at => {
    frames[at..at + shortest_speech].all(frame => not frame.is_silent() and not frame.is_empty())
  })

  first = speech_starts.find(true) else return
  last = speech_starts.find_last_where(starts => starts) else first
  var start = first
  for at in first..=last {
    if frames[at].is_silent() { continue }

    if frames[start..at].count(frame => frame.is_empty()) >= shortest_pause {
      for edit frame in frames[start - change_reach..at + change_reach] { frame.part = :pause_edge }
      for edit frame in frames[start + change_reach..at - change_reach] { frame.part = :pause }
    }

    start = at + 1
  }
}

const silence: Decibels = [0.0; band_count]

pub const silent_frame = Frame { levels: silence, change: silence }

// The share of a band's peak that sound has to exceed to be told from the background.
fn Range.floor_share(self, band: Int) -> F64 {
  if @peak[band] == 0.0 { return 1.0 }

  loudest = @peak.max() else panic("there's a band")
  hidden = max(@noise_floor(band), faintest_sound * loudest)
  max(lowest_floor, hidden / @peak[band])
}

// The sum of the bands' peaks.
pub fn Range.peak_power(self) -> F64 { math.sum(@peak) }

// The power of the take's noise, over all the bands.
pub fn Range.noise(self) -> F64 { noise_margin * math.sum(@background) }

// That power in each band.
pub fn Range.noise_spectrum(self) -> Spectrum {
  var noise = @background
  for edit power in noise { power *= noise_margin }
  noise
}

// What to add to a frame's power if it's a hum or a dark vowel. It's 0 unless the two lowest bands
// outweigh all the others, as they never do in a breath.
pub fn Range.unheard_hum(self, spectrum: Spectrum) -> F64 {
  excess = @above_noise(spectrum)
  hum_weight * max(math.sum(excess[..2]) - math.sum(excess[2..]), 0.0)
}

// The power that a band's noise seldom rises above.
pub fn Range.noise_floor(self, band: Int) -> F64 { background_margin * @background[band] }

// How far each band's power stands above the take's own noise.
pub fn Range.above_noise(self, spectrum: Spectrum) -> Spectrum {
  var excess = spectrum
  for band, edit power in excess { power = max(power - @noise_floor(band), 0.0) }

  excess
}

fn levels_above(floors: Spectrum, spectrum: Spectrum) -> Decibels {
  var levels = silence
  for band, power in spectrum {
    // A band that never has a peak has no floor either, and stays silent.
    if power > floors[band] > 0.0 { levels[band] = F32(10.0 * (power / floors[band]).log10()) }
  }

  levels
}

// How unlike two frames sound, in decibels. It's 0 for frames that are the same.
pub fn distance(a: Frame, b: Frame) -> F32 {
  // Four sums are kept side by side, so that they fit one vector register.
  var sums = [F32(0); 4]
  for first in 0..band_count by 4 {
    for k in 0..4 {
      band = first + k
      sums[k] += (a.levels[band] - b.levels[band]).abs() + (a.change[band] - b.change[band]).abs()
    }
  }

  (sums[0] + sums[1] + sums[2] + sums[3]) / F32(band_count)
    + presence_distance * (a.presence - b.presence).abs()
}

// How unlike two frames sound for their loudness. A vowel such as "oo" reaches few bands, so its
// `distance` from any other dark sound is small, even at full voice.
pub fn difference(a: Frame, b: Frame) -> F32 {
  (distance(a, b) + (a.motion() - b.motion()).abs())
    / (a.loudness() + b.loudness() + difference_margin)
}

// The mean of a run of frames, which lies where the middle one does.
pub fn blend(run: [Frame]) -> Frame {
  middle = run[run.size / 2]
  var mean = Frame { ..silent_frame, part: middle.part, is_idle: middle.is_idle }
  for frame in run {
    mean.presence += frame.presence / F32(run.size)
    for band in 0..band_count {
      mean.levels[band] += frame.levels[band] / F32(run.size)
      mean.change[band] += frame.change[band] / F32(run.size)
    }
  }

  mean
}

// The frame's mean level above the floor, in decibels.
pub fn Frame.loudness(self) -> F32 { math.sum(@levels) / F32(band_count) }

pub fn Frame.is_plain(self) -> Bool { @presence >= plain_presence }

pub fn Frame.is_silent(self) -> Bool {
  @loudness() < faintest_loudness and @power < strongest_silence and not @is_plain()
}

// Whether the take really has no speech here. A frame that's merely silent may hold a soft sound,
// which the floor hides.
pub fn Frame.is_empty(self) -> Bool { @power < faintest_speech }

// How much the bands are changing, in either direction, in decibels.
fn Frame.motion(self) -> F32 { @change.sum(change => change.abs()) / F32(band_count) }

// How much the bands are rising, for the frame's loudness.
pub fn Frame.rise(self) -> F32 {
  @change.sum(change => max(change, 0.0)) / F32(band_count) / (@loudness() + rise_margin)
}

// The frame as it would be in the middle of a held sound.
pub fn Frame.held(self) -> Frame { Frame { ..self, change: silence } }

// The frame as it would be if the take were played backward.
pub fn Frame.backward(self) -> Frame {
  var reversed = self
  for edit change in reversed.change { change = -change }
  reversed
}

// How much two frames change in the same way, in decibels. It's 0 if either is steady.
pub fn shared_change(a: Frame, b: Frame) -> F32 {
  max(math.dot(a.change, b.change) / F32(band_count), 0.0).sqrt()
}

// The levels that a live room would still hold, after the frames that it has heard.
pub data Echo { levels: Decibels = silence }

pub fn Echo.hear(edit self, frame: Frame) {
  for band, level in frame.levels { @levels[band] = max(level, @levels[band] - echo_fade) }
}

// How far a frame rises above the echo, as a mean over the bands.
pub fn Echo.exceeded_by(self, frame: Frame) -> F32 {
  math.sum_of_pairs(frame.levels, @levels, (level, echo) => max(level - echo, 0.0))
    / F32(band_count)
}
