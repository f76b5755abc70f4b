// Compares the takes by their sound alone, with no regard for the limits.

import ./asides { Gap, GappedTake, hush, hushed, strays_in_gaps }
import ./claps { claps_in, mute }
import ./drones { is_drone }
import ./features { Frame, Range, frames, speech_range }
import ./knocks { without_knocks }
import ./landmarks { Landmark, Spot, are_usable, lies_inside, surplus }
import ./levelling { flattened, level }
import ./matching { Matching }
import ./measured { Measured }
import ./passing { passing_noise, spread_noise }
import ./refusals { Refusal }
import ./shouts { Stress, tame }
import ./sounds { Calm }
import ./spectrum { SampleRate, Spectrum, erase, hop_size }
import ./strays { Outline, ShortWords, short_words }
import ./takes { Both, Take, both }
import ./trails { hold, trails_in }
import ./warping { best_path, narrow_radius }

// If more than this share of a syllable is unmatched, the takes aren't saying the same thing.
const greatest_mismatch: F32 = 0.6

// The moments where two takes of the same words agree, and the pauses that they don't agree on.
// `erased` says which of the retake's frames were left out as stray sounds.
pub data Heard { landmarks: List<Landmark>, uneven_pauses: List<Spot>, erased: List<Bool> }

// The steps have the numbers that they have in README.md.
pub fn hear(original: [F32], retake: [F32], rate: SampleRate) -> Heard fails Refusal {
  claim if succeeds {
    result.landmarks.size >= 2 and are_usable(result.landmarks, original.size)
  }

  claim if succeeds {
    every landmark in result.landmarks { landmark.retake <= retake.size }
  }

  claim never (fails :too_long(_) | :too_short(_))
  claim if fails :sounds_different(spot) { lies_inside(spot, original, retake) }
  claim (fails :bad_sample(_, _))
    == (original.any(x => not x.is_finite()) or retake.any(x => not x.is_finite()))

  if original.find_where(sample => not sample.is_finite()) is some(index) {
    fail :bad_sample(:original, index)
  }

  if retake.find_where(sample => not sample.is_finite()) is some(index) {
    fail :bad_sample(:retake, index)
  }

  // 1. Measure each take.
  var takes = Both { original: measure(original, rate), retake: measure(retake, rate) }

  // 2. Find each line, and erase what's no part of it.
  lines = find_lines(edit takes, rate)
  erase_around_lines(edit takes, lines)
  erase_between_words(edit takes, lines, rate)

  // 3. Even out the words' levels. An echo would pass for a word that's louder.
  if lines.on_quiet_set {
    tame_shouts(edit takes, lines, rate)
    level_words(edit takes)
  }

  // 4. Pair the frames.
  matched = likeliest_match(edit takes, lines, rate)

  // 5. Look for a word that only one take has.
  if different_words(matched) is some(spot) { fail :sounds_different(spot) }

  landmarks = matched.landmarks()
  if landmarks.size < 2 { fail :sounds_different(matched.worst_mismatch().spot) }

  Heard { landmarks, uneven_pauses: matched.uneven_pauses(), erased: matched.erased() }
}

// Returns a take without its knocks, and with any faint noise throughout. A take of nothing but
// noise is left silent.
fn measure(samples: [F32], rate: SampleRate) -> Measured {
  claim result.spectra.size == samples.size / hop_size(rate) + 1

  var measured = Measured(samples, rate)
  if is_drone(measured, samples, rate) { erase(edit measured.spectra) }

  var bare = without_knocks(measured.spectra, samples, rate)
  if passing_noise(bare, rate) is some(start) {
    // A knock can't be heard to die away in that noise until it's the take's background.
    spread_noise(edit measured, start)
    bare = without_knocks(measured.spectra, samples, rate)
  }

  Measured { spectra: bare, powers: measured.powers }
}

// Where each take's line lies, which of its short sounds may be `words`, and whether both takes are
// free of noise and echo.
data Lines { outlines: Both<Outline>, words: Both<ShortWords>, on_quiet_set: Bool }

fn find_lines(edit takes: Both<Measured>, rate: SampleRate) -> Lines fails Refusal {
  claim succeeds or fails :no_speech(_)

  calm = both(which => calmed(which, edit takes.of(which), rate))
  on_quiet_set = Take.all.all(which => calm.of(which).is_on_quiet_set(rate))
  outlines = both(which => Outline(takes.of(which).spectra, calm.of(which), on_quiet_set, rate))
  words = short_words(outlines)
  Lines { outlines, words, on_quiet_set }
}

// Holds the take's trailing words at full voice, and returns it without its claps.
fn calmed(which: Take, edit measured: Measured, rate: SampleRate) -> Calm fails Refusal {
  calm = without_claps(which, edit measured, rate)
  trails = trails_in(calm, rate)
  if trails.is_empty() { return calm }

  for trail in trails { hold(edit measured.spectra, trail, rate) }
  without_claps(which, edit measured, rate)
}

// Returns the take without its claps, and erases from it those that can't be words.
fn without_claps(which: Take, edit measured: Measured, rate: SampleRate) -> Calm fails Refusal {
  claps = claps_in(measured.spectra, rate)
  mute(edit measured.spectra, claps.filter(clap => not clap.is_dull))
  var calm = copy measured
  mute(edit calm.spectra, claps)
  range = range_in(which, calm.spectra)
  Calm(calm, range, rate)
}

fn erase_around_lines(edit takes: Both<Measured>, lines: Lines) {
  for which in Take.all {
    (outline, words) = (lines.outlines.of(which), lines.words.of(which))
    outline.erase_strays(edit takes.of(which).spectra, kept: words.spoken() + words.between)
  }
}

fn erase_between_words(edit takes: Both<Measured>, lines: Lines, rate: SampleRate) fails Refusal {
  claim succeeds or fails :no_speech(_)

  gaps = gaps_in(takes, lines, rate)
  if gaps.original.is_empty() and gaps.retake.is_empty() { return }

  ranges = both(which => range_in(which, hushed(copy takes.of(which).spectra, gaps.of(which))))
  gapped = both(which => {
    GappedTake(takes.of(which).spectra, gaps.of(which), ranges.of(which), ranges.of(which.other()))
  })

  strays = strays_in_gaps(gapped, lines.on_quiet_set)
  for which in Take.all { hush(edit takes.of(which).spectra, strays.of(which)) }
}

// Returns the gaps between each take's words that have a breath or another sound in them.
fn gaps_in(takes: Both<Measured>, lines: Lines, rate: SampleRate) -> Both<List<Gap>> {
  Lines { outlines, words, .. } = lines
  spoken = both(which => words.of(which).spoken())
  breaths = both(which => {
    outlines.of(which).breaths(takes.of(which).powers, spoken.of(which), rate)
  })

  both(which => {
    breathing = breaths.of(which).gaps(breaths.of(which.other()))
    outlines.of(which).gaps(takes.of(which).spectra, spoken.of(which), breathing, rate)
  })
}

fn tame_shouts(edit takes: Both<Measured>, lines: Lines, rate: SampleRate) {
  stress = both(which => Stress(takes.of(which), lines.outlines.of(which).range, rate))
  for which in Take.all {
    tame(edit takes.of(which).spectra, stress.of(which), stress.of(which.other()))
  }
}

// Brings up the words that either take says more softly than the other.
fn level_words(edit takes: Both<Measured>) fails Refusal {
  claim succeeds or fails :no_speech(_)

  ranges = both(which => range_in(which, takes.of(which).spectra))
  flat = both(which => flattened(takes.of(which).spectra, ranges.of(which)))

  // If a take has hardly any quiet, nothing may stand out from it once it's flat.
  heard = frames_of(both(which => flat.of(which)[..]), on_quiet_set: true) catch _ { return }
  level(edit takes, ranges, best_path(heard.retake, heard.original, radius: narrow_radius))
}

// Only matching shows whether an uncertain short sound is a word. So if there are any, the takes
// are matched both with them and without.
fn likeliest_match(edit takes: Both<Measured>, lines: Lines, rate: SampleRate) -> Matching
    fails Refusal {
  claim succeeds or fails :no_speech(_)
  claim if succeeds {
    result.is_of(old takes.retake.spectra.size, old takes.original.spectra.size, hop_size(rate))
  }

  whole = matching_of(takes, lines.on_quiet_set, rate)
  if Take.all.all(which => lines.words.of(which).are_certain()) { return whole }

  for which in Take.all {
    (outline, words) = (lines.outlines.of(which), lines.words.of(which))
    outline.erase_strays(edit takes.of(which).spectra, kept: words.certain)
  }

  bare = matching_of(takes, lines.on_quiet_set, rate) catch _ { return whole }
  if were_strays(lines.words, whole, bare, rate) { bare } else { whole }
}

// Whether the uncertain words, which the `whole` match has and the `bare` one lacks, were strays.
fn were_strays(words: Both<ShortWords>, whole: Matching, bare: Matching, rate: SampleRate) -> Bool {
  match bare.lone_word() {
    // They were if the takes only have the same words without them.
    none => whole.lone_word() is not none
    // If none is likely, they also were if more is then missing than they could make up.
    some(missing) => Take.all.all(which => words.of(which).likely.is_empty())
      and surplus(missing).abs() * 1000 / rate
        > Take.all.sum(which => words.of(which).unlikely_ms())
  }
}

fn matching_of(takes: Both<Measured>, on_quiet_set: Bool, rate: SampleRate) -> Matching
    fails Refusal {
  claim if succeeds {
    result.is_of(takes.retake.spectra.size, takes.original.spectra.size, hop_size(rate))
  }

  heard = frames_of(both(which => takes.of(which).spectra[..]), on_quiet_set)
  Matching(heard.retake, heard.original, hop_size(rate))
}

// The ranges are measured anew, since what was erased from a take may have set a band's peak.
fn frames_of(spectra: Both<[Spectrum]>, on_quiet_set: Bool) -> Both<List<Frame>> fails Refusal {
  claim if succeeds {
    result.retake.size == spectra.retake.size and result.original.size == spectra.original.size
  }

  ranges = both(which => range_in(which, spectra.of(which)))
  both(which => frames(spectra.of(which), ranges.of(which), ranges.of(which.other()), on_quiet_set))
}

fn range_in(which: Take, heard: [Spectrum]) -> Range fails Refusal {
  speech_range(heard) else fail :no_speech(which)
}

// Returns where the takes say different things, if they do.
fn different_words(matched: Matching) -> Spot? {
  (word, mismatch) = (matched.lone_word(), matched.worst_mismatch())
  if mismatch.share <= greatest_mismatch { return word }

  // The least alike syllable may only be one that the word pushed aside. But if the two disagree on
  // which take says more, the takes differ by too much for their ends to be compared.
  if word is some(spot) and surplus(spot).sign() == surplus(mismatch.spot).sign() { return spot }
  mismatch.spot
}
