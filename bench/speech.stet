// Aligns a good retake of a long speech, and fails unless it's in sync throughout.
//
//     speech plain|natural|paused|paused_ms MINUTES SEED

import random
import /retake { Marker, align, align_with_pauses, align_with_pauses_ms }
import ./judging { misses_ms, roomy, usual }
import ./staging { recorded_at }
import ./voice { Delivery, Phone, drawn_line, natural_line, speak }
import ./wording { wandering }

// Plain speech has few sounds and never pauses, so one part of it is much like another. Paused
// speech is natural, but the retake's pauses are up to twice as long or short, and have their own
// limits. Its markers may be asked for in milliseconds.
type Manner = plain | natural | paused | paused_ms

fn main() -> u8 {
  args = Env.args()
  named = Manner.all.first_where(kind => args.any(arg => arg == kind.name))
  (some(manner), [_, some(minutes), some(seed)]) = (named, args.map(arg => arg.to_int())) else {
    Log.line("usage: speech plain|natural|paused|paused_ms MINUTES SEED")
    return 2
  }

  var rng = random.new(seed)
  phones = drawn_speech(manner, minutes, edit rng)
  original = recorded_at(:quiet_set, speak(phones, Delivery { seed, lead_ms: 600 }))
  var retaken = wandering(phones, edit rng)
  for edit phone in retaken {
    if manner is :paused | :paused_ms and phone.letter == ' ' and phone.ms >= 200 {
      phone.ms = max(phone.ms * rng.between(50, 200) / 100, 200)
    }
  }

  retake = speak(retaken, Delivery { seed: seed + 1, pitch_hz: 215.0 })
  (on_set, in_studio, rate) = (original.samples, retake.samples, original.rate)
  markers = match manner {
    :plain | :natural => align(on_set, in_studio, rate, usual)
    :paused => align_with_pauses(on_set, in_studio, rate, usual, roomy).markers
    :paused_ms => align_with_pauses_ms(on_set, in_studio, rate, usual, roomy).markers
      .map(at => Marker {
        retake: at.retake_ms * rate / 1000,
        original: at.original_ms * rate / 1000,
      })
  }

  misses = misses_ms(markers, original, retake)
  worst = misses.max() else 0
  Console.print(
    "{markers.size} markers, {misses.size} changes of sound, {misses.count(miss => miss > 40)} over 40 ms, the worst {worst} ms"
  )
  if worst <= 40 { 0 } else { 1 }
}

fn drawn_speech(manner: Manner, minutes: Int, edit rng: random.Rng) -> List<Phone> {
  var phones = List<Phone>(), ms = 0
  while ms < minutes * 60_000 {
    words = rng.between(3, 12)
    sentence = match manner {
      :plain => drawn_line(edit rng) + [Phone { letter: ' ', ms: 90 }]
      :natural | :paused | :paused_ms =>
        natural_line(edit rng, words) + [Phone { letter: ' ', ms: rng.between(200, 900) }]
    }

    ms += sentence.sum(phone => phone.ms)
    phones += sentence
  }

  phones
}
