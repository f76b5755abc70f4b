// Draws pairs of takes whose pauses differ, and judges the call that has pause limits on them.

import random
import /retake { Blame, Limits, Take, align_with_pauses }
import ./judging { Outcome, PhoneRun, Takes, loosest, roomy, usual }
import ./staging { LineEnd, Location, Stray, Studio, recorded_at, with_strays_in_pause }
import ./voice { Delivery, Phone, Quiet, natural_line, natural_word, quiet_for, softened, speak }
import ./wording { drawn_fade_db, drawn_out, full_word, standalone_word, wandering }

pub table PauseTrial | limits: Limits {
  // Good words, and a pause that's up to three times as long in either take.
  well_off           | roomy
  // The same, with a breath, a knock or short sounds in the retake's pause.
  strays             | roomy
  // The same, with a breath of any color there. Many run on from a word, or into one.
  sigh               | roomy
  // The same, and the word on one side of the pause is up to about 19 dB below the line.
  soft_beside        | roomy
  // The same, and a word that's up to 19 dB below the line splits the pause in two.
  soft_inside        | roomy
  // One take lingers on a word beside such a pause, or holds a consonant there.
  lingering          | loosest
  // The retake's pause is at least eight times as long as the original's, or at most an eighth.
  too_far_off        | roomy
  // The original has no pause.
  retake_only        | loosest
  // The retake has none.
  original_only      | loosest
  // The retake is quiet for 100 to 200 ms, and the original for 200 ms or more.
  brief              | loosest
  // Both are quiet for just under 150 ms, or just over 200 ms.
  borderline         | roomy
  // A pause is well off, and the vowel before it is held, and fades by up to 20 dB in one take.
  trailing_off       | roomy
  // The same, and that take lingers on the vowel.
  lingers_trailing   | loosest
}

// A refusal of these takes has to give the `blame`, unless they fit.
pub data PausedTakes { takes: Takes, limits: Limits, blame: Blame }

// Returns the same takes whenever it's given the same seed.
pub fn drawn_pauses(
  trial: PauseTrial,
  location: Location,
  studio: Studio,
  seed: Int,
) -> PausedTakes {
  var rng = random.new(seed)
  trails_off = trial is :trailing_off | :lingers_trailing
  (which, side) = (Take.all[seed % 2], if trails_off { :end } else { LineEnd.all[seed / 2 % 2] })
  (head_words, tail_words) = (rng.between(1, 3), rng.between(1, 3))
  (head, tail) = (natural_line(edit rng, head_words), natural_line(edit rng, tail_words))
  (word, held) = drawn_word(trial, side, edit rng)
  set_word = if which is :original { held[..] } else { word[..] }
  studio_word = if which is :original { word[..] } else { held[..] }

  // The word comes just before the pause or just after it, or else has a pause on both sides.
  (head_ms, tail_ms) =
    (drawn_lengths(trial, which, edit rng), drawn_lengths(trial, which, edit rng))
  before = if trial is :soft_inside or side is :start { head_ms } else { (0, 0) }
  after = if trial is :soft_inside or side is :end { tail_ms } else { (0, 0) }
  first = head + quiet_for(before.0) + set_word + quiet_for(after.0) + tail
  second = wandering(head, edit rng)
    + quiet_for(before.1)
    + wandering(studio_word, edit rng)
    + quiet_for(after.1)
    + wandering(tail, edit rng)

  (from, to) = (head.size + 1, head.size + 1 + word.size)
  pause = if side is :start { from - 1 } else { to }
  (rate, pitch_hz) = (location.rate, F64(rng.between(110, 230)))
  set_ms = if location is :noisy_room_cut_close { 0 } else { 600 }
  var original = speak(first, Delivery {
    seed: rng.below(1000),
    rate,
    pitch_hz,
    lead_ms: set_ms,
    tail_ms: set_ms,
  })

  var retake = speak(second, Delivery {
    seed: 1000 + rng.below(1000),
    rate,
    pitch_hz: pitch_hz * F64(rng.between(88, 113)) / 100.0,
    lead_ms: rng.between(100, 600),
    tail_ms: 600,
  })

  match trial {
    // Its first phone may have the tail of a louder word, so its level is drawn and not set.
    :soft_beside => if max(original.below_line_db(from + 1, to), retake.below_line_db(from + 1, to))
        > 18.0 {
      // allow(may-not-terminate): most draws are loud enough.
      return drawn_pauses(trial, location, studio, seed + 1_000_000)
    }
    :soft_inside => {
      below_db = F64(min(rng.between(0, 30), 19))
      original = original.with_level(from, to, below_db)
      retake = retake.with_level(from, to, below_db)
    }
    :trailing_off | :lingers_trailing => {
      db = drawn_fade_db(edit rng)
      match which {
        :original => original = original.trailing_off(to - 1, to, db)
        :retake => retake = retake.trailing_off(to - 1, to, db)
      }
    }
    :sigh => retake = with_strays_in_pause(retake, :sigh, pause, edit rng)
    else => {}
  }

  // These come last, since a loud one mustn't set the level of the studio's hiss.
  retake = studio.record(retake)
  if trial is :strays {
    kind = [Stray.beep, :footstep, :grunt, :breath, :knock][rng.below(5)]
    retake = with_strays_in_pause(retake, kind, pause, edit rng)
  }

  lingers = trial is :lingering | :lingers_trailing
  fault = if lingers { PhoneRun { from, to } } else { PhoneRun { from: pause, to: pause + 1 } }

  takes = Takes {
    original: recorded_at(location, original),
    retake,
    which: if trial is :original_only { :original } else { which },
    truth: if lingers or trial is :too_far_off | :original_only { :drags(fault) } else { :fits },
  }

  PausedTakes { takes, limits: trial.limits, blame: if lingers { :words } else { :pause } }
}

// Returns the word at one `side` of the pause, and how one of the takes says it.
fn drawn_word(
  trial: PauseTrial,
  side: LineEnd,
  edit rng: random.Rng,
) -> (List<Phone>, List<Phone>) {
  word = match trial {
    :soft_beside => softened(full_word(edit rng), below_db: F64(rng.between(14, 22)))
    :soft_inside => softened(standalone_word(edit rng), below_db: 16.0)
    else => natural_word(edit rng, syllables: 2)
  }

  if trial is :trailing_off | :lingers_trailing {
    vowel = word.find_last_where(phone => phone.is_vowel()) else panic("a word has a vowel")
    long = word[..vowel] + [Phone { ..word[vowel], ms: rng.between(600, 1200) }]
    return (if trial is :trailing_off { long } else { word[..=vowel] }, long)
  }

  if trial is not :lingering { return (word, word) }
  if rng.chance(0.7) { return (word, drawn_out(word, edit rng)) }

  brief = Phone { letter: "lmnsS"[rng.below(5)], ms: 100 }
  held = Phone { ..brief, ms: 600 }
  if side is :start { ([brief] + word, [held] + word) } else { (word + [brief], word + [held]) }
}

// How many milliseconds a pause lasts in the original, and in the retake.
fn drawn_lengths(trial: PauseTrial, longer: Take, edit rng: random.Rng) -> (Int, Int) {
  short = rng.between(if trial is :strays | :sigh { 500 } else { 200 }, 1000)
  long = match trial {
    :too_far_off => short * rng.between(8, 10)
    // With none at all, the end of the word before would be judged by the start of the next.
    :retake_only => return (1, short)
    :original_only => return (short + 100, 0)
    :brief => return (max(rng.between(0, 800), 200), max(rng.between(50, 200), 100))
    :borderline => return if longer is :original { (149, 149) } else { (200, 200) }
    else => short * rng.between(100, 300) / 100
  }

  if longer is :original { (long, short) } else { (short, long) }
}

// How the call did. It `takes_word` if a pause span holds over 20 ms of a word. It `is_loose`
// if a pause isn't just one span that comes within 40 ms of its ends, or if what's no pause is one.
pub data Finding { outcome: Outcome, takes_word: Bool = false, is_loose: Bool = false }

pub fn PausedTakes.finding(self) -> Finding {
  Takes { original, retake, .. } = @takes
  fit = align_with_pauses(
    original.samples, retake.samples, original.rate, usual, @limits,
  ) catch why {
    outcome = @takes.refusal_outcome(why.plain())
    is_misblamed = why is :too_long(overrun) | :too_short(overrun) and overrun.blame != @blame
    return Finding {
      outcome: if is_misblamed and outcome is not :wrong { :misnamed } else { outcome },
    }
  }

  var spans = List<(Int, Int)>()
  for i, kind in fit.spans {
    if kind is :pause {
      spans.push((fit.markers[i].retake, fit.markers[i + 1].retake))
    }
  }

  (quiet, leeway) = (retake.quiet_stretches(), retake.rate * 20 / 1000)
  Finding {
    outcome: @takes.markers_outcome(fit.markers),
    takes_word: spans.any(((start, end)) => {
      not quiet.any(own => own.start - leeway <= start and end <= own.end + leeway)
    }),
    is_loose: quiet.any(own => not @is_marked_rightly(own, spans)),
  }
}

// Whether the spans in a stretch of the retake's quiet are as the rules for a pause say.
fn PausedTakes.is_marked_rightly(self, quiet: Quiet, spans: [(Int, Int)]) -> Bool {
  rate = @takes.retake.rate
  waited = @takes.original.quiet_stretches().first_where(other => other.phone == quiet.phone)
  ms = (quiet.end - quiet.start) * 1000 / rate
  waited_ms = (waited.map(other => other.end - other.start) else 0) * 1000 / rate
  match spans.filter(((start, end)) => start < quiet.end and quiet.start < end) {
    [] => ms < 100 or (ms < 200 and waited_ms < 200)
    [(start, end)] => ms >= 50
      and max(ms, waited_ms) >= 150
      and max(start - quiet.start, quiet.end - end) * 1000 <= 40 * rate
    else => false
  }
}
