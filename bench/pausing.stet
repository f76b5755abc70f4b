// Draws pairs of takes whose pauses differ, and judges the call that has pause limits on them.

import /retake { Blame, Limits, align_with_pauses }
import /src/takes { Both, both }
import ./judging { Outcome, PhoneRun, Takes, loosest, roomy, usual }
import ./scenes { Draw, Scene, redraw_step }
import ./staging { LineEnd, Location, Stray, Studio }
import ./voice { Phone, Quiet, natural_word, quiet_for, softened, speak }
import ./wording { drawn_fade_db, drawn_out, full_word, last_vowel, standalone_word, wandering }

// Each trial's pause limits, and what a refusal has to blame. `staged` says what each one is.
pub table PauseTrial | limits: Limits | blame: Blame {
  well_off           | roomy          | :pause
  strays             | roomy          | :pause
  sigh               | roomy          | :pause
  soft_beside        | roomy          | :pause
  soft_inside        | roomy          | :pause
  lingering          | loosest        | :words
  too_far_off        | roomy          | :pause
  retake_only        | loosest        | :pause
  original_only      | loosest        | :pause
  brief              | loosest        | :pause
  borderline         | roomy          | :pause
  trailing_off       | roomy          | :pause
  lingers_trailing   | loosest        | :words
}

// A refusal of these takes has to give the `blame`, unless they fit.
pub data PausedTakes { takes: Takes, limits: Limits, blame: Blame }

// Returns the same takes whenever it's given the same seed.
pub fn drawn_pauses(
  trial: PauseTrial,
  location: Location,
  studio: Studio,
  seed: Int,
) -> PausedTakes {
  scene = staged(trial, Draw(location, studio, seed))
  if scene.is_too_soft {
    // allow(may-not-terminate): most draws are loud enough.
    return drawn_pauses(trial, location, studio, seed + redraw_step)
  }

  PausedTakes { takes: scene.finished(), limits: trial.limits, blame: trial.blame }
}

fn staged(trial: PauseTrial, take draw: Draw) -> Scene {
  match trial {
    // Good words, and a pause that's up to three times as long in either take.
    :well_off => paused(draw, plain_word, well_off)
    // The same, with a breath, a knock or short sounds in the retake's pause. They come last, since
    // a loud one mustn't set the level of the studio's hiss.
    :strays => {
      var scene = paused(draw, plain_word, well_off, least_ms: 500).recorded()
      kind = [Stray.beep, :footstep, :grunt, :breath, :knock][scene.draw.rng.below(5)]
      scene.with_in_pause(:retake, kind, pause_of(scene))
    }
    // The same, with a breath of any color there. Many run on from a word, or into one.
    :sigh => {
      scene = paused(draw, plain_word, well_off, least_ms: 500)
      scene.with_in_pause(:retake, :sigh, pause_of(scene))
    }
    // The word on one side of such a pause is up to about 19 dB below the line. Its first phone may
    // have the tail of a louder word, so its level is drawn and not set.
    :soft_beside => {
      scene = paused(draw, soft_full_word, well_off)
      rest = PhoneRun { from: word_of(scene).from + 1, to: word_of(scene).to }
      scene.needing(:original, rest, db: 18.0).needing(:retake, rest, db: 18.0)
    }
    // A word that's up to 19 dB below the line splits such a pause in two.
    :soft_inside => {
      var scene = paused(draw, soft_standalone_word, well_off, on_both_sides: true)
      below_db = F64(min(scene.draw.rng.between(0, 30), 19))
      scene.with_level(word_of(scene), below_db)
    }
    // One take lingers on a word beside such a pause, or holds a consonant there.
    :lingering => word_drags(paused(draw, lingering_word, well_off))
    // The retake's pause is at least eight times as long as the original's, or at most an eighth.
    :too_far_off => pause_drags(paused(draw, plain_word, too_far_off))
    // The original has no pause.
    :retake_only => paused(draw, plain_word, only_in_retake)
    // The retake has none.
    :original_only =>
      pause_drags(paused(Draw { ..draw, odd: :original }, plain_word, only_in_original))
    // The retake is quiet for 100 to 200 ms, and the original for 200 ms or more.
    :brief => paused(draw, plain_word, brief)
    // Both are quiet for just under 150 ms, or just over 200 ms.
    :borderline => paused(draw, plain_word, borderline)
    // A pause is well off, and the vowel before it is held, and fades by up to 20 dB in one take.
    :trailing_off => vowel_fades(paused(Draw { ..draw, end: :end }, held_in_both, well_off))
    // The same, and only that take holds the vowel.
    :lingers_trailing =>
      word_drags(vowel_fades(paused(Draw { ..draw, end: :end }, held_in_one, well_off)))
  }
}

// How each take says the word beside the pause.
data Readings { odd: List<Phone>, plain: List<Phone> }

// Speaks the head, a word and the tail, with a pause at one end of the word. It's given a length of
// `least_ms` or more, from which `draw_lengths` makes its milliseconds in each take.
fn paused(
  take draw: Draw,
  draw_word: fn(edit Draw) -> Readings,
  draw_lengths: fn(edit Draw, Int) -> Both<Int>,
  least_ms: Int = 200,
  on_both_sides: Bool = false,
) -> Scene {
  readings = draw_word(edit draw)
  word = both(which => if which == draw.odd { readings.odd } else { readings.plain })
  sides = LineEnd.all.map(side => {
    ms = draw.rng.between(least_ms, 1000)
    lengths = draw_lengths(edit draw, ms)
    both(which => quiet_for(if on_both_sides or side == draw.end { lengths.of(which) } else { 0 }))
  })

  (before, after) = (sides[0], sides[1])
  said = draw.head + before.original + word.original + after.original + draw.tail
  retaken = wandering(draw.head, edit draw.rng)
    + before.retake
    + wandering(word.retake, edit draw.rng)
    + after.retake
    + wandering(draw.tail, edit draw.rng)

  on_set = draw.on_set()
  var in_studio = draw.in_studio(on_set)
  in_studio.lead_ms = draw.rng.between(100, 600)
  takes = Both { original: speak(said, on_set), retake: speak(retaken, in_studio) }
  Scene { draw, takes, truth: :fits }
}

fn word_of(scene: Scene) -> PhoneRun {
  to = scene.takes.original.phones.size - scene.draw.tail.size - 1
  PhoneRun { from: scene.draw.head.size + 1, to }
}

fn pause_of(scene: Scene) -> Size {
  if scene.draw.end is :start { word_of(scene).from - 1 } else { word_of(scene).to }
}

fn word_drags(take scene: Scene) -> Scene {
  scene.truth = :drags(word_of(scene))
  scene
}

fn pause_drags(take scene: Scene) -> Scene {
  scene.truth = :drags(PhoneRun { from: pause_of(scene), to: pause_of(scene) + 1 })
  scene
}

fn vowel_fades(take scene: Scene) -> Scene {
  (odd, to, db) = (scene.draw.odd, word_of(scene).to, drawn_fade_db(edit scene.draw.rng))
  scene.trailing_off(odd, PhoneRun { from: to - 1, to }, db)
}

fn alike(word: [Phone]) -> Readings { Readings { odd: word, plain: word } }

fn plain_word(edit draw: Draw) -> Readings { alike(natural_word(edit draw.rng, syllables: 2)) }

fn soft_full_word(edit draw: Draw) -> Readings {
  word = full_word(edit draw.rng)
  alike(softened(word, below_db: F64(draw.rng.between(14, 22))))
}

fn soft_standalone_word(edit draw: Draw) -> Readings {
  alike(softened(standalone_word(edit draw.rng), below_db: 16.0))
}

fn lingering_word(edit draw: Draw) -> Readings {
  word = natural_word(edit draw.rng, syllables: 2)
  if draw.rng.chance(0.7) {
    return Readings { odd: drawn_out(word, edit draw.rng), plain: word }
  }

  consonant = Phone { letter: "lmnsS"[draw.rng.below(5)], ms: 100 }
  held = Phone { ..consonant, ms: 600 }
  match draw.end {
    :start => Readings { odd: [held] + word, plain: [consonant] + word }
    :end => Readings { odd: word + [held], plain: word + [consonant] }
  }
}

// A word that ends with a vowel, which the odd take holds.
fn held_in_one(edit draw: Draw) -> Readings {
  word = natural_word(edit draw.rng, syllables: 2)
  vowel = last_vowel(word)
  held = Phone { ..word[vowel], ms: draw.rng.between(600, 1200) }
  Readings { odd: word[..vowel] + [held], plain: word[..=vowel] }
}

fn held_in_both(edit draw: Draw) -> Readings { alike(held_in_one(edit draw).odd) }

fn well_off(edit draw: Draw, ms: Int) -> Both<Int> {
  longer = ms * draw.rng.between(100, 300) / 100
  both(which => if which == draw.odd { longer } else { ms })
}

fn too_far_off(edit draw: Draw, ms: Int) -> Both<Int> {
  longer = ms * draw.rng.between(8, 10)
  both(which => if which == draw.odd { longer } else { ms })
}

// With no pause at all, the end of the word before would be judged by the start of the next.
fn only_in_retake(edit _draw: Draw, ms: Int) -> Both<Int> { Both { original: 1, retake: ms } }

fn only_in_original(edit _draw: Draw, ms: Int) -> Both<Int> {
  Both { original: ms + 100, retake: 0 }
}

fn brief(edit draw: Draw, _ms: Int) -> Both<Int> {
  original = max(draw.rng.between(0, 800), 200)
  Both { original, retake: max(draw.rng.between(50, 200), 100) }
}

fn borderline(edit draw: Draw, _ms: Int) -> Both<Int> {
  both(_ => if draw.odd is :original { 149 } else { 200 })
}

// How the call did. It `takes_word` if a pause span holds over 20 ms of a word. It `is_loose`
// if a pause isn't just one span that comes within 40 ms of its ends, or if what's no pause is one.
pub data Finding { outcome: Outcome, takes_word: Bool = false, is_loose: Bool = false }

pub fn PausedTakes.finding(self) -> Finding {
  Takes { original, retake, .. } = @takes
  fit = align_with_pauses(
    original.samples, retake.samples, original.rate, usual, @limits,
  ) catch why {
    outcome = @takes.refusal_outcome(why.plain())
    is_misblamed = why is :too_long(overrun) | :too_short(overrun) and overrun.blame != @blame
    return Finding {
      outcome: if is_misblamed and outcome is not :wrong { :misnamed } else { outcome },
    }
  }

  var spans = List<(Int, Int)>()
  for i, kind in fit.spans {
    if kind is :pause {
      spans.push((fit.markers[i].retake, fit.markers[i + 1].retake))
    }
  }

  (quiet, leeway) = (retake.quiet_stretches(), retake.rate * 20 / 1000)
  Finding {
    outcome: @takes.markers_outcome(fit.markers),
    takes_word: spans.any(((start, end)) => {
      not quiet.any(own => own.start - leeway <= start and end <= own.end + leeway)
    }),
    is_loose: quiet.any(own => not @is_marked_rightly(own, spans)),
  }
}

// Whether the spans in a stretch of the retake's quiet are as the rules for a pause say.
fn PausedTakes.is_marked_rightly(self, quiet: Quiet, spans: [(Int, Int)]) -> Bool {
  rate = @takes.retake.rate
  waited = @takes.original.quiet_stretches().first_where(other => other.phone == quiet.phone)
  ms = (quiet.end - quiet.start) * 1000 / rate
  waited_ms = (waited.map(other => other.end - other.start) else 0) * 1000 / rate
  match spans.filter(((start, end)) => start < quiet.end and quiet.start < end) {
    [] => ms < 100 or (ms < 200 and waited_ms < 200)
    [(start, end)] => ms >= 50
      and max(ms, waited_ms) >= 150
      and max(start - quiet.start, quiet.end - end) * 1000 <= 40 * rate
    else => false
  }
}
