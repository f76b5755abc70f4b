// Stages takes for the tests and the sweeps: where a line is recorded, and what's heard around it.

import random
import /src/timing { Marker }
import ./voice {
  Delivery, Phone, Recording, dulled, dying_away, resonating, speak, swelling, tone, whispered,
  white_noise,
}

// Where an editor that follows the markers would play the retake's sample `at`.
pub fn heard_at(markers: [Marker], at: Int) -> Int {
  next = markers.partition_point(marker => marker.retake <= at)
  from = markers[max(next - 1, 0)]
  if next == 0 or next == markers.size { return from.original + at - from.retake }

  to = markers[next]
  from.original + (at - from.retake) * (to.original - from.original) / (to.retake - from.retake)
}

pub fn with_pause(take phones: List<Phone>, at: Int, ms: Int) -> List<Phone> {
  phones.insert(at, Phone { letter: ' ', ms })
  phones
}

pub type LineEnd = start | end

// Returns the phones with `added` at one end, after a pause, and the index where `added` starts.
pub fn joined_at(
  end: LineEnd,
  phones: [Phone],
  added: [Phone],
  pause_ms: Int,
) -> (List<Phone>, Int) {
  pause = [Phone { letter: ' ', ms: pause_ms }]
  match end {
    :start => (added + pause + phones, 0)
    :end => (phones + pause + added, phones.size + 1)
  }
}

// A `breath` is a bright hiss, and a `sigh` is a breath of any color, which may have some voice.
pub type Stray = beep | footstep | grunt | breath | knock | sigh

fn Stray.is_breath(self) -> Bool { self is :breath | :sigh }

fn drawn_stray(kind: Stray, rate: Int, edit rng: random.Rng) -> List<F32> {
  ms = match kind {
    :beep | :footstep | :grunt => min(rng.between(10, 130), 100)
    :breath | :sigh => rng.between(150, 700)
    :knock => min(rng.between(100, 600), 500)
  }

  bare = Delivery { seed: rng.below(1000), rate, lead_ms: 0, tail_ms: 0 }
  match kind {
    :beep => tone(ms * rate / 1000, hz: F64(rng.between(440, 3000)), rate: rate)
    :footstep => white_noise(ms * rate / 1000, bare.seed)
    :grunt => speak([Phone { letter: "aeiou"[rng.below(5)], ms }], bare).samples
    :breath => speak([Phone { letter: 'h', ms }], bare).samples
    :knock => dying_away(colored(white_noise(ms * rate / 1000, bare.seed), rate, edit rng))
    :sigh => {
      (letter, noise) = ("aeioumh"[rng.below(7)], white_noise(ms * rate / 1000, bare.seed))
      sound = match rng.below(5) {
        0 | 1 => whispered(letter, noise, rate)
        2 => colored(noise, rate, edit rng)
        else => speak([Phone { letter, ms }], Delivery {
          ..bare,
          pitch_hz: F64(rng.between(110, 230)),
        }).samples
      }

      if rng.chance(0.3) { swelling(sound) } else { sound }
    }
  }
}

// Makes a noise anything from a thud to a hiss, or makes it ring at one pitch.
fn colored(noise: [F32], rate: Int, edit rng: random.Rng) -> List<F32> {
  hz = 150.0 * F64(2).pow(4.5 * rng.float())
  if rng.chance(0.3) {
    resonating(noise, [hz], rate)
  } else {
    dulled(noise, above_hz: hz, rate: rate)
  }
}

// A steady noise: a hiss, a deep rumble, a hum, or any color between.
pub fn room_tone(size: Int, rate: Int, edit rng: random.Rng) -> List<F32> {
  noise = white_noise(size, seed: rng.below(1000))
  match rng.below(6) {
    0 => noise
    1 | 2 => dulled(dulled(noise, above_hz: 150.0, rate: rate), above_hz: 150.0, rate: rate)
    3 => tone(size, hz: F64(rng.between(50, 400)), rate: rate)
    else => colored(noise, rate, edit rng)
  }
}

// Adds a breath, or as many short sounds as there's room for, beyond one end of the line. Many are
// as loud, as long or as close as they may be.
pub fn with_strays(
  take recording: Recording,
  kind: Stray,
  end: LineEnd,
  edit rng: random.Rng,
) -> Recording {
  below_db = drawn_level(kind, edit rng)
  with_strays_at(below_db, recording, kind, end, edit rng)
}

// A knock starts this many decibels above its mean power.
const knock_start_db = 11.4

// How many decibels a stray sound is below the line.
fn drawn_level(kind: Stray, edit rng: random.Rng) -> F64 {
  match kind {
    :beep | :footstep | :grunt => F64(max(rng.between(-10, 12), 0))
    :breath => F64(24 + max(rng.between(-10, 12), 0))
    :knock => knock_start_db - F64(min(rng.between(-15, 50), 40))
    :sigh => F64(24 + max(rng.between(-30, 6), 0))
  }
}

// Adds short sounds of one kind that are up to 40 dB louder than the line.
pub fn with_claps(take recording: Recording, end: LineEnd, edit rng: random.Rng) -> Recording {
  kind = [Stray.footstep, :footstep, :beep, :grunt][rng.below(4)]
  above_db = F64(min(rng.between(5, 50), 40))
  with_strays_at(-above_db, recording, kind, end, edit rng)
}

fn with_strays_at(
  below_db: F64,
  take recording: Recording,
  kind: Stray,
  end: LineEnd,
  edit rng: random.Rng,
) -> Recording {
  var edge = recording.boundaries[if end is :start { 0 } else { recording.phones.size }]
  loop {
    sound = drawn_stray(kind, recording.rate, edit rng)
    quiet_ms = max(rng.between(-200, 700), if kind.is_breath() { 0 } else { 200 })
    quiet = quiet_ms * recording.rate / 1000
    at = if end is :start { edge - quiet - sound.size } else { edge + quiet }
    if at < 0 or at + sound.size > recording.samples.size { return recording }

    recording = recording.with_sound(sound, at, below_db)
    if kind.is_breath() { return recording }
    edge = if end is :start { at } else { at + sound.size }
  }
}

// Adds a breath, a knock, or as many short sounds as there's room for, inside the pause that's
// phone `pause`.
pub fn with_strays_in_pause(
  take recording: Recording,
  kind: Stray,
  pause: Int,
  edit rng: random.Rng,
) -> Recording {
  below_db = drawn_level(kind, edit rng)
  least_quiet = if kind.is_breath() { 0 } else { 200 * recording.rate / 1000 }
  var from = recording.boundaries[pause] + least_quiet
  to = recording.boundaries[pause + 1] - least_quiet
  while from < to {
    sound = drawn_stray(kind, recording.rate, edit rng)
    if kind.is_breath() and sound.size > to - from { continue }
    if sound.size > to - from { break }

    // Many are as close to a word as they may be.
    room = to - from - sound.size
    at = from + rng.between(-room / 4, room + room / 4).clamp(0, room)
    recording = recording.with_sound(sound, at, below_db)
    if kind.is_breath() or kind is :knock { break }
    from = at + sound.size + least_quiet
  }

  recording
}

// Where an original is recorded, and at what rate. Hearing counts in frames, whose length depends
// on the rate, so the quiet set is tried at the rates that editors use too.
pub table Location     | rate: Int {
  quiet_set            | 16_000
  quiet_set_44k        | 44_100
  quiet_set_48k        | 48_000
  small_room           | 16_000
  noisy_room_cut_close | 16_000
  hall                 | 16_000
  loud_hiss            | 16_000
  voices               | 16_000
  rumble               | 16_000
  passing_hiss         | 16_000
}

pub fn on_location(location: Location, phones: [Phone]) -> Recording {
  room_ms = if location is :noisy_room_cut_close { 0 } else { 600 }
  delivery = Delivery { seed: 1, rate: location.rate, lead_ms: room_ms, tail_ms: room_ms }
  recorded_at(location, speak(phones, delivery))
}

pub fn recorded_at(location: Location, take dry: Recording) -> Recording {
  match location {
    :quiet_set | :quiet_set_44k | :quiet_set_48k => dry.with_noise(below_db: 30.0)
    :small_room => dry.in_a_room().with_noise(below_db: 30.0)
    :noisy_room_cut_close => dry.in_a_room().with_noise(below_db: 20.0)
    :hall => dry.in_a_hall().with_noise(below_db: 35.0)
    :loud_hiss => dry.with_noise(below_db: 5.0)
    :voices => dry.with_voices(below_db: 20.0)
    :rumble => dry.with_rumble(below_db: 10.0)
    :passing_hiss => with_passing_noise(dry.with_noise(below_db: 60.0))
  }
}

// Adds a noise 30 dB below the line, which starts or stops anywhere in the take. Most are a hiss.
fn with_passing_noise(take recording: Recording) -> Recording {
  size = recording.samples.size
  var rng = random.new(size)
  at = rng.between(1, size - 1)
  (start, end) = if rng.chance(0.5) { (at, size) } else { (0, at) }
  noise = if rng.chance(0.7) {
    white_noise(size, seed: at)
  } else {
    room_tone(size, recording.rate, edit rng)
  }

  recording.with_sound(noise[start..end], at: start, below_db: 30.0)
}

// Where a retake is recorded. The number is how many decibels its noise is below the line. A
// `tone` is a steady noise of any color.
pub type Studio =
  | silent
  | hiss_60
  | hiss_40
  | hiss_30
  | hiss_20
  | live_room
  | live_hall
  | tone_60
  | tone_45

pub fn Studio.record(self, take dry: Recording) -> Recording {
  match self {
    :silent => dry
    :hiss_60 => dry.with_noise(below_db: 60.0)
    :hiss_40 => dry.with_noise(below_db: 40.0)
    :hiss_30 => dry.with_noise(below_db: 30.0)
    :hiss_20 => dry.with_noise(below_db: 20.0)
    :live_room => dry.in_a_room().with_noise(below_db: 60.0)
    :live_hall => dry.in_a_hall().with_noise(below_db: 60.0)
    :tone_60 | :tone_45 => {
      var rng = random.new(dry.samples.size)
      noise = room_tone(dry.samples.size, dry.rate, edit rng)
      dry.with_sound(noise, at: 0, below_db: if self is :tone_60 { 60.0 } else { 45.0 })
    }
  }
}
