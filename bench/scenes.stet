// The staging that both sweeps share. A trial starts with a `Draw`, has its lines spoken as a
// `Scene`, and then adds to that.
//
// A seed's numbers are drawn in one order, and some aren't used by every trial. Drawing them in any
// other way changes the takes, and so the counts, and the seeds that the tests name.

import random
import /retake { Take }
import /src/takes { Both, both }
import ./judging { PhoneRun, Takes, Truth }
import ./staging {
  LineEnd, Location, Stray, Studio, recorded_at, with_claps, with_strays, with_strays_in_pause,
}
import ./voice { Delivery, Phone, Recording, natural_line }

// What's drawn before a trial begins. The `odd` take is the one that a trial does something to, at
// one `end` of the line or of a word. Most lines are the `head` and then the `tail`.
pub data Draw {
  rng: random.Rng,
  odd: Take,
  end: LineEnd,
  head: List<Phone>,
  tail: List<Phone>,
  location: Location,
  studio: Studio,
  room_ms: Int = 600,
}

// A scene that's too soft is drawn again, from a seed that's this much higher.
pub const redraw_step = 1_000_000

pub fn Draw.new(location: Location, studio: Studio, seed: Int) -> Draw {
  var rng = random.new(seed)
  (head_words, tail_words) = (rng.between(1, 3), rng.between(1, 3))
  (head, tail) = (natural_line(edit rng, head_words), natural_line(edit rng, tail_words))
  (odd, end) = (Take.all[seed % 2], LineEnd.all[seed / 2 % 2])
  Draw { rng, odd, end, head, tail, location, studio }
}

pub fn Draw.line(self) -> List<Phone> { @head + @tail }

// How the original is spoken.
pub fn Draw.on_set(edit self) -> Delivery {
  pitch_hz = F64(@rng.between(110, 230))
  ms = if @location is :noisy_room_cut_close { 0 } else { @room_ms }
  Delivery { seed: @rng.below(1000), rate: @location.rate, pitch_hz, lead_ms: ms, tail_ms: ms }
}

// How the same actor speaks the retake. Each sweep then draws its lead-in.
pub fn Draw.in_studio(edit self, original: Delivery) -> Delivery {
  Delivery {
    seed: 1000 + @rng.below(1000),
    rate: original.rate,
    pitch_hz: original.pitch_hz * F64(@rng.between(88, 113)) / 100.0,
    tail_ms: @room_ms,
  }
}

// Two spoken takes, and the truth about the odd one. It `is_too_soft` if some word came out softer
// than the trial allows.
pub data Scene {
  draw: Draw,
  takes: Both<Recording>,
  truth: Truth,
  is_recorded: Bool = false,
  is_too_soft: Bool = false,
}

// Adds the noise and echo of the location and the studio, unless they're there already.
pub fn Scene.recorded(take self) -> Scene {
  if @is_recorded { return self }

  @takes.original = recorded_at(@draw.location, @takes.original)
  @takes.retake = @draw.studio.record(@takes.retake)
  @is_recorded = true
  self
}

pub fn Scene.finished(take self) -> Takes {
  Scene { draw, takes, truth, .. } = @recorded()
  Takes { original: takes.original, retake: takes.retake, which: draw.odd, truth }
}

// Asks that some phones of one take are within `db` decibels of its line.
pub fn Scene.needing(take self, which: Take, phones: PhoneRun, db: F64) -> Scene {
  if @takes.of(which).below_line_db(phones.from, phones.to) > db { @is_too_soft = true }
  self
}

pub fn Scene.with_level(take self, word: PhoneRun, below_db: F64) -> Scene {
  @takes = both(which => @takes.of(which).with_level(word.from, word.to, below_db))
  self
}

pub fn Scene.trailing_off(take self, which: Take, phones: PhoneRun, db: F64) -> Scene {
  edit recording = @takes.of(which)
  recording = (copy recording).trailing_off(phones.from, phones.to, db)
  self
}

pub fn Scene.with_outside(take self, which: Take, kind: Stray) -> Scene {
  edit recording = @takes.of(which)
  recording = with_strays(copy recording, kind, @draw.end, edit @draw.rng)
  self
}

pub fn Scene.with_claps_outside(take self, which: Take) -> Scene {
  edit recording = @takes.of(which)
  recording = with_claps(copy recording, @draw.end, edit @draw.rng)
  self
}

// The pause is the phone whose index is `pause`.
pub fn Scene.with_in_pause(take self, which: Take, kind: Stray, pause: Size) -> Scene {
  edit recording = @takes.of(which)
  recording = with_strays_in_pause(copy recording, kind, pause, edit @draw.rng)
  self
}

// The odd take's pause gets one `kind` of sound, and with this `chance` the other's gets `other`.
pub fn Scene.with_in_both_pauses(
  take self,
  kind: Stray,
  other: Stray,
  chance: F64,
  pause: Size,
) -> Scene {
  (odd, has_both) = (@draw.odd, @draw.rng.chance(chance))
  var scene = self
  for which in Take.all {
    if which == odd {
      scene = scene.with_in_pause(which, kind, pause)
    } else if has_both {
      scene = scene.with_in_pause(which, other, pause)
    }
  }

  scene
}
