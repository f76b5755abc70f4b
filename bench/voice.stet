// A small formant synthesizer, for speechlike takes whose true timing is known.

import math { pi }
import random

// Takes have this many samples a second, unless a test or a location says otherwise.
pub const usual_rate = 16_000

pub fn as_samples(ms: Int, rate: Int = usual_rate) -> Int { ms * rate / 1000 }

pub fn as_ms(samples: Int, rate: Int = usual_rate) -> Int { samples * 1000 / rate }

// How a letter of a script sounds: the strength of the voice and its three formants, and the
// strength and pitch of the hiss. A stop has no hiss for the share of its length that it's
// `closed`.
data Sound {
  voice: F64,
  formants: [F64; 3],
  hiss: F64 = 0.0,
  hiss_hz: F64 = 2500.0,
  closed: F64 = 0.0,
}

// `S` is the "sh" of "ship", and a space is a pause.
table sound_of(letter: u8) -> Sound {
  'a'  => Sound { voice: 1.0, formants: [730.0, 1090.0, 2440.0] }
  'e'  => Sound { voice: 0.9, formants: [530.0, 1840.0, 2480.0] }
  'i'  => Sound { voice: 0.8, formants: [270.0, 2290.0, 3010.0] }
  'o'  => Sound { voice: 0.9, formants: [570.0, 840.0, 2410.0] }
  'u'  => Sound { voice: 0.8, formants: [300.0, 870.0, 2240.0] }
  'l'  => Sound { voice: 0.5, formants: [360.0, 1300.0, 2800.0] }
  'r'  => Sound { voice: 0.5, formants: [420.0, 1200.0, 1600.0] }
  'm'  => Sound { voice: 0.3, formants: [250.0, 1000.0, 2200.0] }
  'n'  => Sound { voice: 0.3, formants: [250.0, 1600.0, 2600.0] }
  'b'  => stop(voice: 0.05, formant_hz: 900.0, burst_hz: 800.0)
  'd'  => stop(voice: 0.05, formant_hz: 1700.0, burst_hz: 4000.0)
  'p'  => stop(voice: 0.0, formant_hz: 900.0, burst_hz: 800.0)
  't'  => stop(voice: 0.0, formant_hz: 1700.0, burst_hz: 4000.0)
  'k'  => stop(voice: 0.0, formant_hz: 2000.0, burst_hz: 2000.0)
  'f'  => Sound { voice: 0.0, formants: [340.0, 1100.0, 2100.0], hiss: 0.03, hiss_hz: 6500.0 }
  's'  => Sound { voice: 0.0, formants: [400.0, 1600.0, 2600.0], hiss: 0.3, hiss_hz: 5500.0 }
  'S'  => Sound { voice: 0.0, formants: [400.0, 1900.0, 2600.0], hiss: 0.35, hiss_hz: 2800.0 }
  'h'  => Sound { voice: 0.0, formants: [500.0, 1500.0, 2500.0], hiss: 0.05, hiss_hz: 1500.0 }
  else => Sound { voice: 0.0, formants: [500.0, 1500.0, 2500.0] }
}

// A voiced stop has a briefer and softer burst.
fn stop(voice: F64, formant_hz: F64, burst_hz: F64) -> Sound {
  (hiss, closed) = if voice > 0.0 { (0.1, 0.85) } else { (0.25, 0.65) }
  Sound { voice, formants: [200.0, formant_hz, 2400.0], hiss, hiss_hz: burst_hz, closed }
}

// One letter of a script, how long it's held, and how far below full voice it is.
pub data Phone { letter: u8, ms: Int, below_db: F64 = 0.0 }

pub fn Phone.is_vowel(self) -> Bool { "aeiou".has(@letter) }

// Gives each letter of a script a natural length.
pub fn read_script(script: Str) -> List<Phone> {
  script.bytes.map(letter => Phone { letter, ms: if "aeiou".has(letter) { 140 } else { 90 } })
}

pub fn quiet_for(ms: Int) -> List<Phone> { [Phone { letter: ' ', ms }] }

// Makes up a word, whose syllables are each a consonant and a vowel.
pub fn drawn_word(edit rng: random.Rng, syllables: Int) -> List<Phone> {
  var letters = List<u8>()
  for _ in 0..syllables {
    for choices in ["lrmnsS", "aeiou"] { letters.push(choices[rng.below(choices.size)]) }
  }

  read_script(letters.utf8_lossy())
}

// Makes up a line of three words.
pub fn drawn_line(edit rng: random.Rng) -> List<Phone> {
  words = List.filled_by(3, _ => {
    syllables = rng.between(1, 3)
    drawn_word(edit rng, syllables)
  })

  words.join(read_script(" "))
}

// Makes up a word as it might really be spoken. It has stops and soft consonants, may start with a
// vowel or end without one, and has an uneven rhythm.
pub fn natural_word(edit rng: random.Rng, syllables: Int) -> List<Phone> {
  var phones = List<Phone>()
  for syllable in 0..syllables {
    if syllable > 0 or rng.chance(0.85) {
      phones.push(drawn_phone("lrmnsSptkbdfh", 60, 110, edit rng))
    }

    phones.push(drawn_phone("aeiou", 90, 180, edit rng))
  }

  if rng.chance(0.35) { phones.push(drawn_phone("lmnsptkdf", 60, 110, edit rng)) }
  phones
}

fn drawn_phone(letters: Str, shortest_ms: Int, longest_ms: Int, edit rng: random.Rng) -> Phone {
  Phone { letter: letters[rng.below(letters.size)], ms: rng.between(shortest_ms, longest_ms) }
}

// Makes up a line of such words, most of which run together.
pub fn natural_line(edit rng: random.Rng, words: Int) -> List<Phone> {
  var phones = List<Phone>()
  for word in 0..words {
    if word > 0 and rng.chance(0.3) { phones.push(drawn_phone(" ", 40, 150, edit rng)) }
    syllables = rng.between(1, 3)
    phones += natural_word(edit rng, syllables)
  }

  phones
}

pub fn softened(phones: [Phone], below_db: F64) -> List<Phone> {
  phones.map(phone => Phone { ..phone, below_db })
}

// Returns the phones with those in `from..to` held for `percent` of their length.
pub fn paced(take phones: List<Phone>, from: Int, to: Int, percent: Int) -> List<Phone> {
  for edit phone in phones[from..to] { phone.ms = phone.ms * percent / 100 }
  phones
}

// Who speaks, and when. The seed varies the melody, the stress and the vowels of a performance.
pub data Delivery {
  seed: Int,
  rate: Int = usual_rate,
  pitch_hz: F64 = 190.0,
  lead_ms: Int = 300,
  tail_ms: Int = 300,
}

// `boundaries` has the sample where each phone starts, and then the one where the last ends.
pub data Recording { samples: List<F32>, rate: Int, phones: List<Phone>, boundaries: List<Int> }

pub fn speak(phones: [Phone], delivery: Delivery) -> Recording {
  rate = delivery.rate
  var throat = Throat {
    rate: F64(rate),
    rng: random.new(delivery.seed),
    pitch_hz: delivery.pitch_hz,
  }

  var samples = List.filled(delivery.lead_ms * rate / 1000, F32(0))
  var boundaries: List<Int> = [samples.size]
  for phone in phones {
    throat.say(phone, edit samples)
    boundaries.push(samples.size)
  }

  throat.say(Phone { letter: ' ', ms: delivery.tail_ms }, edit samples)
  Recording { samples, rate, phones: copy phones, boundaries }
}

// A buzz that's shaped by three formants, and a hiss that's shaped by one.
type Throat {
  rate: F64,
  rng: random.Rng,
  pitch_hz: F64,
  sound: Sound = sound_of(' '),
  phase: F64 = 0.0,
  formants: [Resonator; 3] = [Resonator {}; 3],
  teeth: Resonator = Resonator {},
}

fn Throat.say(edit self, phone: Phone, edit samples: List<F32>) {
  var goal = sound_of(phone.letter)
  gain = F64(10).pow(-phone.below_db / 20.0)
  goal.voice *= gain * @vary(0.3)
  open_hiss = goal.hiss * gain * @vary(0.3)
  for edit formant in goal.formants { formant *= @vary(0.05) }
  pitch_hz = @pitch_hz * @vary(0.15)

  length = phone.ms * (@rate.to_int() else panic("a rate is finite")) / 1000
  for i in 0..length {
    goal.hiss = if F64(i) < goal.closed * F64(length) { 0.0 } else { open_hiss }
    if i % 16 == 0 { @glide_toward(goal, seconds: 16.0 / @rate) }

    @phase = (@phase + pitch_hz / @rate).floor_mod(1.0)
    var buzz = @sound.voice * (1.0 - 2.0 * @phase)
    for edit formant in @formants { buzz = formant.ring(buzz) }
    hiss = @teeth.ring(@sound.hiss * (@rng.float() - 0.5))
    samples.push(F32(0.1 * (buzz + hiss)))
  }
}

// Returns a random factor that's within `share` of 1.
fn Throat.vary(edit self, share: F64) -> F64 { 1.0 + share * (2.0 * @rng.float() - 1.0) }

// Moves part of the way to the next sound, since a mouth takes time to change its shape.
fn Throat.glide_toward(edit self, goal: Sound, seconds: F64) {
  @sound.voice += (goal.voice - @sound.voice) * seconds / 0.008
  @sound.hiss += (goal.hiss - @sound.hiss) * seconds / 0.008
  if goal.hiss > 0.0 { @teeth.tune(min(goal.hiss_hz, 0.45 * @rate), 1200.0, @rate) }
  for i, hz in goal.formants {
    @sound.formants[i] += (hz - @sound.formants[i]) * seconds / 0.02
    @formants[i].tune(@sound.formants[i], formant_width_hz(i), @rate)
  }
}

fn formant_width_hz(index: Int) -> F64 { 90.0 + 30.0 * F64(index) }

// A filter with two poles, which rings at one pitch.
type Resonator { feedback: (F64, F64) = (0.0, 0.0), last: (F64, F64) = (0.0, 0.0) }

fn Resonator.tune(edit self, hz: F64, bandwidth_hz: F64, rate: F64) {
  decay = (-pi * bandwidth_hz / rate).exp()
  @feedback = (2.0 * decay * (2.0 * pi * hz / rate).cos(), -decay * decay)
}

fn Resonator.ring(edit self, input: F64) -> F64 {
  (a, b) = @feedback
  output = (1.0 - a - b) * input + a * @last.0 + b * @last.1
  @last = (output, @last.0)
  output
}

// When a phone starts, in milliseconds. The one past the last starts where the line ends.
pub fn Recording.start_ms(self, phone: Int) -> Int { as_ms(@boundaries[phone], @rate) }

// The sample in the middle of each phone that isn't a pause.
pub fn Recording.middles_of_sounds(self) -> List<Int> {
  var middles = List<Int>()
  for i, phone in @phones {
    if phone.letter != ' ' { middles.push((@boundaries[i] + @boundaries[i + 1]) / 2) }
  }

  middles
}

// The samples `start..end`, which hold no speech. The sound after them is part of that `phone`.
pub data Quiet { start: Int, end: Int, phone: Int }

// Returns the quiet inside the line: its pauses, and the closures of the stops that have no voice.
pub fn Recording.quiet_stretches(self) -> List<Quiet> {
  var found = List<Quiet>(), start: Int? = none
  for i, phone in @phones {
    if phone.letter == ' ' { continue }

    (sound, from, to) = (sound_of(phone.letter), @boundaries[i], @boundaries[i + 1])
    closed = if sound.voice > 0.0 { 0.0 } else { sound.closed * F64(to - from) }
    end = from + (closed.to_int() else panic("a length is finite"))
    if start is some(at) and at < end { found.push(Quiet { start: at, end, phone: i }) }
    start = to
  }

  found
}

pub fn Recording.amplified(take self, gain: F32) -> Recording {
  for edit sample in @samples { sample *= gain }
  self
}

fn mean_power(samples: [F32]) -> F64 {
  samples.sum(sample => F64(sample) * F64(sample)) / F64(samples.size)
}

fn Recording.line_samples(self) -> [F32] {
  @samples[@boundaries[0]..@boundaries[@boundaries.size - 1]]
}

// The amplitude of a sound that's `below_db` decibels under the mean power of the line.
fn Recording.level_below(self, below_db: F64) -> F64 {
  (mean_power(@line_samples()) / F64(10).pow(below_db / 10.0)).sqrt()
}

// How many decibels the phones `from..to` are under the mean power of the line.
pub fn Recording.below_line_db(self, from: Int, to: Int) -> F64 {
  power = mean_power(@samples[@boundaries[from]..@boundaries[to]])
  10.0 * (mean_power(@line_samples()) / power).log10()
}

// Brings the phones `from..to` to `below_db` decibels under the mean power of the line. The phone
// after them has to be a pause, which holds their tail.
pub fn Recording.with_level(take self, from: Int, to: Int, below_db: F64) -> Recording {
  // The line's power changes with theirs, by less each time.
  for _ in 0..3 {
    gain = F32(F64(10).pow((@below_line_db(from, to) - below_db) / 20.0))
    for edit sample in @samples[@boundaries[from]..@boundaries[to + 1]] { sample *= gain }
  }

  self
}

// Fades the phones `from..to` evenly by `db` decibels. The quiet after them stays at that gain.
pub fn Recording.trailing_off(take self, from: Int, to: Int, db: F64) -> Recording {
  (start, end) = (@boundaries[from], @boundaries[to])
  for i, edit sample in @samples[start..@boundaries.get(to + 1) else @samples.size] {
    sample *= F32(F64(10).pow(-db / 20.0 * min(F64(i) / F64(end - start), 1.0)))
  }

  self
}

// Adds a steady hiss, `below_db` decibels under the mean power of the line.
pub fn Recording.with_noise(take self, below_db: F64) -> Recording {
  level = @level_below(below_db)
  var rng = random.new(@line_samples().size)
  for edit sample in @samples { sample += F32(level * rng.normal()) }
  self
}

// Adds a sound from sample `at` on, `below_db` decibels under the mean power of the line.
pub fn Recording.with_sound(take self, sound: [F32], at: Int, below_db: F64) -> Recording {
  gain = F32(@level_below(below_db) / mean_power(sound).sqrt())
  for i, sample in sound { @samples[at + i] += gain * sample }
  self
}

// Adds a noise that falls off above 150 Hz, as traffic does.
pub fn Recording.with_rumble(take self, below_db: F64) -> Recording {
  var rumble = white_noise(@samples.size, seed: @samples.size)
  dull(edit rumble, above_hz: 150.0, rate: @rate)
  @with_sound(rumble, at: 0, below_db: below_db)
}

// Adds a crowd of people who all talk at once.
pub fn Recording.with_voices(take self, below_db: F64) -> Recording {
  var rng = random.new(@samples.size)
  var crowd = List.filled(@samples.size, F32(0))
  for _ in 0..10 {
    pitch_hz = F64(rng.between(100, 240))
    delivery = Delivery { seed: rng.below(1000), rate: @rate, pitch_hz, lead_ms: 0, tail_ms: 90 }
    talk = speak(drawn_line(edit rng), delivery).samples
    start = rng.below(talk.size)
    for i, edit sample in crowd { sample += talk[(start + i) % talk.size] }
  }

  @with_sound(crowd, at: 0, below_db: below_db)
}

pub fn white_noise(size: Int, seed: Int) -> List<F32> {
  var rng = random.new(seed)
  List.filled_by(size, _ => F32(rng.normal()))
}

pub fn tone(size: Int, hz: F64, rate: Int = usual_rate) -> List<F32> {
  List.filled_by(size, i => F32((2.0 * pi * hz * F64(i) / F64(rate)).sin()))
}

pub fn dulled(take samples: List<F32>, above_hz: F64, rate: Int = usual_rate) -> List<F32> {
  dull(edit samples, above_hz, rate)
  samples
}

// Puts a sound through resonances in a row, which are as wide as the voice's formants.
pub fn resonating(take samples: List<F32>, pitches_hz: [F64], rate: Int = usual_rate) -> List<F32> {
  for i, hz in pitches_hz {
    var resonance = Resonator {}
    resonance.tune(hz, formant_width_hz(i), F64(rate))
    for edit sample in samples { sample = F32(resonance.ring(F64(sample))) }
  }

  samples
}

// Makes a sound swell up to its middle, and fade from there.
pub fn swelling(take samples: List<F32>) -> List<F32> {
  size = F64(samples.size)
  for i, edit sample in samples { sample *= F32((pi * F64(i) / size).sin()) }
  samples
}

// A noise in the shape of a letter's mouth.
pub fn whispered(letter: u8, noise: [F32], rate: Int) -> List<F32> {
  resonating(noise, sound_of(letter).formants, rate)
}

// Makes a sound fall evenly by 60 dB over its length.
pub fn dying_away(take samples: List<F32>) -> List<F32> {
  size = F64(samples.size)
  for i, edit sample in samples { sample *= F32(F64(10).pow(-3.0 * F64(i) / size)) }
  samples
}

// Makes the first phone into a breath, `below_db` decibels under the mean power of the line. The
// line then starts after the second phone, which is the wait.
pub fn Recording.after_breathing(take self, below_db: F64) -> Recording {
  power = mean_power(@samples[@boundaries[0]..@boundaries[1]])
  @phones.remove_range(0, 2)
  @boundaries.remove_range(0, 2)
  gain = F32(@level_below(below_db) / power.sqrt())
  for edit sample in @samples[..@boundaries[0]] { sample *= gain }
  self
}

fn dull(edit samples: [F32], above_hz: F64, rate: Int) {
  smoothing = F32(1.0 - (-2.0 * pi * above_hz / F64(rate)).exp())
  for i in 1..samples.size {
    samples[i] += (samples[i - 1] - samples[i]) * (1.0 - smoothing)
  }
}

// Puts digital silence before and after the take.
pub fn Recording.padded(take self, before_ms: Int, after_ms: Int) -> Recording {
  before = List.filled(before_ms * @rate / 1000, F32(0))
  for edit boundary in @boundaries { boundary += before.size }
  @samples = before + @samples + List.filled(after_ms * @rate / 1000, F32(0))
  self
}

// Fades the take in and out, by a straight ramp that's raised to `power`.
pub fn Recording.faded(take self, ms: Int, power: Int) -> Recording {
  length = ms * @rate / 1000
  for i in 0..length {
    gain = F32((F64(i) / F64(length)).powi(power))
    @samples[i] *= gain
    @samples[@samples.size - 1 - i] *= gain
  }

  self
}

// Dulls the sound as a distant microphone would, and adds the echoes of a small room.
pub fn Recording.in_a_room(take self) -> Recording {
  dull(edit @samples, above_hz: 1200.0, rate: @rate)
  for delay_ms in [13, 23, 37] {
    delay = delay_ms * @rate / 1000
    for i in delay..@samples.size { @samples[i] += 0.3 * @samples[i - delay] }
  }

  self
}

// Adds echoes that are about as strong as the voice, and take half a second to fade by 60 dB.
pub fn Recording.in_a_hall(take self) -> Recording {
  dry = copy @samples
  var rng = random.new(dry.size)
  for _ in 0..150 {
    delay = rng.between(@rate / 100, @rate / 2)
    gain = F32(0.22 * rng.normal() * F64(10).pow(-6.0 * F64(delay) / F64(@rate)))
    for i in delay..dry.size { @samples[i] += gain * dry[i - delay] }
  }

  self
}
