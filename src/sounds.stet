// Cuts a take into separate sounds, and leaves out what's too soft to be speech.

import math
import ./durations { in_frames, in_ms, least_quiet_ms }
import ./features { Range }
import ./line { estimated_line_power }
import ./measured { Measured }
import ./powers { echo_share }
import ./ranks { median }
import ./spectrum { SampleRate, Spectrum, hop_size }
import ./stretches { Stretch, stretches_of }

// The lowest band counts this many times over, since it only catches part of a low voice.
const bass_weight = 2.5

// About how many frames a syllable lasts.
const syllable_frames = 24

// A line of clipped words has no such syllable, so this share of one that lasts these many stands
// in.
const clipped_share = 0.1
const clipped_frames = 8

// A frame is loud if it has this share of the power of the take's strongest syllable.
const loud_share = 0.03

// No frame counts for more than this many times that syllable, so that a clap doesn't set the
// level.
const loudest_share = 4.0

// A shout may be all the loud frames, so on a quiet set their mean power counts for at most this
// many times the line's.
const most_usual = 2.0

// A frame is a word's, however loud the others are, if it has this share of the line's mean power
// and this many times the noise's.
const soft_word_share = 0.025
const soft_word_contrast = 10.0

// Speech has this share of the loud frames' mean power. That's about 21 dB below the line, which is
// between the softest consonant and the loudest breath.
const softest_share = 0.005

// No frame of a breath has this share of that power.
const voice_share = 0.02

// Speech also has this many times the take's median power away from loud frames, since a background
// such as distant voices comes and goes.
const murmur_margin = 6.0

// The power of a held sound varies by no more than this factor.
const held_spread = 3.0

// A breath may swell to this many times the softest speech.
const breath_swell = 6.0

// A frame only catches the edge of a sound if it has less than this share of the sound's peak.
const edge_share = 0.01

// A take is on a quiet set if its noise and murmur have less than this share of the loud frames'
// mean power or the line's, and if for one in `loud_frames_per_stop` of those, a sound has fallen
// to `dry_share` of its power after `dry_ms`.
const quiet_set_share = 0.002
const dry_share = 0.002
const dry_ms = 55
const loud_frames_per_stop = 150

// A shout may have no such stop, so a frame is loud enough for one at this share of the words'
// median.
const middling_share = 0.25

// Its sounds die away within this many frames, so a soft one that lasts longer isn't an echo.
const dry_frames = 5

// There a sound of 100 ms stays within `echo_share` of its peak for less than the first of these
// times, and within `faint_share` for less than the second.
const longest_dry_ms = 123.0
const longest_faint_ms = 172.0
const faint_share = 0.0001

// Noise seldom stands above its own floor by this share of its power.
const flicker_share = 0.2

// The frames `start..end`. `held_ms` is how long they last without their echo, and `full` lists
// those that are strong enough to be speech. It `outlasts_stray` if it surely lasts over 100 ms.
pub data Sound {
  start: Size,
  end: Size,
  ms: Int,
  held_ms: Int,
  outlasts_stray: Bool,
  full: List<Size>,
}

pub fn Sound.frames(self) -> Stretch { Stretch { start: @start, end: @end } }

// A take without its claps, the range that's measured on that, and the mean power of its line.
pub data Calm { spectra: List<Spectrum>, range: Range, line_power: F64 }

pub fn Calm.new(take measured: Measured, range: Range, rate: SampleRate) -> Calm {
  line_power = estimated_line_power(measured, range, rate)
  Calm { spectra: take measured.spectra, range, line_power }
}

fn Calm.levels(self) -> Levels {
  levels_of(
    @powers(),
    least_word: max(soft_word_share * @line_power, soft_word_contrast * @range.noise()),
  )
}

// The loud frames' mean power, unless they're only a shout.
fn Calm.unshouted(self, usual: F64) -> F64 { min(usual, most_usual * @line_power) }

fn Calm.powers(self) -> List<F64> { @spectra.map(spectrum => power_of(spectrum, @range)) }

// Says which frames are too loud for any part of a breath.
pub fn Calm.outweighs_breath(self) -> List<Bool> {
  least = voice_share * @unshouted(@levels().usual)
  @spectra.map(spectrum => power_of(spectrum, @range) + @range.unheard_hum(spectrum) >= least)
}

// Whether the take has neither noise nor echo to speak of.
pub fn Calm.is_on_quiet_set(self, rate: SampleRate) -> Bool {
  Levels { least_loud, usual, murmur } = @levels()
  powers = @powers()
  middling = median(powers.filter(power => power >= soft_word_share * @line_power))
  murmur + @range.noise() <= quiet_set_share * max(usual, @line_power)
    and is_dry(powers, min(least_loud, middling_share * middling), rate)
}

// How far each frame stands above a take's noise, the least power that its speech has, and the most
// that its noise leaves. If both takes are `on_quiet_set`, their sounds are measured closely. One
// alone isn't, since it would then be cut into other sounds than the other take is.
pub data Envelope { powers: List<F64>, softest: F64, flicker: F64, on_quiet_set: Bool }

pub fn Envelope.new(spectra: [Spectrum], calm: Calm, on_quiet_set: Bool) -> Envelope {
  range = calm.range
  Levels { least_loud, usual, murmur } = calm.levels()
  Envelope {
    powers: spectra.map(spectrum => {
      power_of(spectrum, range) + if on_quiet_set { range.unheard_hum(spectrum) } else { 0.0 }
    }),
    softest: max(
      softest_share * if on_quiet_set { calm.unshouted(usual) } else { usual },
      min(murmur_margin * murmur, least_loud),
    ),
    flicker: flicker_share * range.noise(),
    on_quiet_set,
  }
}

// Whether the voice stops dead now and then. In a room that echoes, it only seems to by chance.
fn is_dry(powers: [F64], least_loud: F64, rate: SampleRate) -> Bool {
  fall = in_frames(dry_ms, rate)
  var stops = 0
  for at in dry_frames..max(powers.size - fall, dry_frames) {
    least = max(least_loud, powers[at + fall] / dry_share)
    if powers[at - dry_frames..=at].all(power => power >= least) { stops += 1 }
  }

  stops * loud_frames_per_stop >= powers.count(power => power >= least_loud)
}

// Returns a take's sounds, in order. `is_audible` says which frames stand above its noise.
pub fn sounds_in(envelope: Envelope, is_audible: [Bool], rate: SampleRate) -> List<Sound> {
  Envelope { powers, softest, .. } = envelope
  var spans = List<Stretch>()
  for audible in stretches_of(is_audible) {
    speech = envelope.speech_in(audible) else continue
    if edit spans.last() is some(last)
        and in_ms(speech.start - envelope.held_end(last), rate) < least_quiet_ms {
      last.end = speech.end
    } else {
      spans.push(speech)
    }
  }

  // A take with no quiet has its own soft speech for a background, so it's all one sound.
  runs = is_audible.chunks_by(audible => audible)
  if not runs.any(run => not run[0] and in_ms(run.size, rate) >= least_quiet_ms) {
    spans = [Stretch { start: 0, end: powers.size }]
  }

  spans.map(span => {
    full = span.indexes().filter(at => is_audible[at] and powers[at] >= softest)
    envelope.sound_of(span, full, rate)
  })
}

fn Envelope.sound_of(self, span: Stretch, take full: List<Size>, rate: SampleRate) -> Sound {
  Sound {
    start: span.start,
    end: span.end,
    ms: in_ms(span.size(), rate),
    held_ms: in_ms(@held_end(span) - span.start, rate),
    outlasts_stray: @outlasts_stray(span, rate),
    full,
  }
}

// Returns the stretches of a sound that are as soft as a breath, and as long as a pause. A breath
// that runs from one word to the next makes one sound of them.
pub fn Envelope.lulls_in(self, sound: Sound, rate: SampleRate) -> List<Stretch> {
  is_soft = @powers[sound.start..sound.end].map(power => power <= breath_swell * @softest)
  stretches_of(is_soft, offset: sound.start).filter_map(soft => {
    lull = try greatest_run(@powers[soft.start..soft.end].map(power => @softest - power))
    if in_ms(lull.size(), rate) < least_quiet_ms { none } else { lull.shifted(soft.start) }
  })
}

pub fn Envelope.is_breath(self, audible: Stretch) -> Bool { @speech_in(audible) is none }

// An audible run as a sound, without the edges that are far softer than the rest.
pub fn Envelope.sound_at(self, audible: Stretch, rate: SampleRate) -> Sound {
  peak = @powers[audible.start..audible.end].max() else panic("a sound isn't empty")
  full = audible.indexes().filter(at => @powers[at] >= edge_share * peak)
  span = Stretch { start: full[0], end: full[full.size - 1] + 1 }
  @sound_of(span, full, rate)
}

fn power_of(spectrum: Spectrum, range: Range) -> F64 {
  excess = range.above_noise(spectrum)
  bass_weight * excess[0] + math.sum(excess[1..])
}

// The least power of a take's loud frames, their mean power, and the median of those that are no
// word.
data Levels { least_loud: F64, usual: F64, murmur: F64 }

fn levels_of(powers: [F64], least_word: F64) -> Levels {
  strongest = max(
    strongest_held(powers, syllable_frames),
    clipped_share * strongest_held(powers, clipped_frames),
  )

  least_loud = loud_share * strongest
  loud = powers.filter(power => power >= least_loud)
  usual = loud.sum(power => min(power, loudest_share * strongest)) / F64(loud.size)

  // A murmur comes and goes, so a level that's held is a soft sound of the line, such as a hum.
  lulls = powers.chunks(syllable_frames / 2)
    .filter(part => part.all(power => power < min(least_loud, least_word)) and not is_held(part))
  Levels { least_loud, usual, murmur: median(lulls.flat_map(part => copy part)) }
}

// The greatest power that half of some run of this many frames reaches.
fn strongest_held(powers: [F64], frames: Size) -> F64 {
  powers.chunks(frames).map(run => median(run)).max() else 0.0
}

fn is_held(powers: [F64]) -> Bool {
  level = powers.min() else 0.0
  level > 0.0 and powers.all(power => power <= held_spread * level)
}

// Returns the part of an audible run that exceeds `softest` by the most in all, or none if the run
// is only a breath. So a breath is judged by its mean power, even if it runs into a word.
fn Envelope.speech_in(self, audible: Stretch) -> Stretch? {
  run = @powers[audible.start..audible.end]
  if math.sum(run) <= @softest * F64(run.size)
      and run.all(power => power <= breath_swell * @softest) {
    return none
  }

  greatest_run(run.map(power => power - @softest))?.shifted(audible.start)
}

// Returns the run of values that has the greatest sum, or none if no value is positive.
fn greatest_run(values: [F64]) -> Stretch? {
  var best: Stretch? = none, most = 0.0, from = 0, total = 0.0
  for at, value in values {
    if total <= 0.0 { (from, total) = (at, 0.0) }
    total += value
    if total > most { (best, most) = (Stretch { start: from, end: at + 1 }, total) }
  }

  best
}

// Where a sound's echo begins.
fn Envelope.held_end(self, sound: Stretch) -> Size {
  Stretch { start, end } = sound
  ending = @powers[start..end].last_items(if @on_quiet_set { dry_frames } else { syllable_frames })
  peak = ending.max() else panic("a sound isn't empty")
  last = ending.find_last_where(power => power >= echo_share * peak) else panic("it has its peak")
  end - ending.size + last + 1
}

// Whether a sound lasts over 100 ms, counting any soft consonant that runs into it. Only a quiet
// set shows that, since noise or echo adds to a sound.
fn Envelope.outlasts_stray(self, sound: Stretch, rate: SampleRate) -> Bool {
  Stretch { start, end } = sound
  peak = @powers[start..end].max() else panic("a sound isn't empty")
  if not @on_quiet_set or peak <= breath_swell * @softest { return false }

  faint = max(faint_share * peak, @flicker)
  from = @powers[..start].find_last_where(power => power < faint) else 0
  to = end + 1 + (@powers[end..].find_where(power => power < faint) else @powers.size - end - 1)
  frame_ms = 1000.0 * F64(hop_size(rate)) / F64(rate)
  frame_ms * width(@powers[from..to], echo_share * peak) > longest_dry_ms
    or frame_ms * width(@powers[from..to], faint) > longest_faint_ms
}

// How many frames it is from where the powers first reach a level to where they last do, counting
// the part of a frame that each of those takes.
fn width(powers: [F64], level: F64) -> F64 {
  first = powers.find_where(power => power >= level) else return 0.0
  last = powers.find_last_where(power => power >= level) else first
  F64(last - first)
    + overhang(powers[first], powers.get(first - 1), level)
    + overhang(powers[last], powers.get(last + 1), level)
}

// How far toward the frame that's `beyond` it a frame's amplitude stays above a level.
fn overhang(power: F64, beyond: F64?, level: F64) -> F64 {
  (power.sqrt() - level.sqrt()) / (power.sqrt() - (beyond else return 0.0).sqrt())
}
