// Compares the takes by their sound alone, with no regard for the limits.

import ./asides { Gap, GappedTake, hush, hushed, strays_in_gaps }
import ./claps { claps_in, mute }
import ./drones { is_drone }
import ./features { Frame, Range, frames, speech_range }
import ./knocks { without_knocks }
import ./landmarks { Landmark, Spot, are_usable, lies_inside, surplus }
import ./levelling { flattened, level }
import ./matching { Matching }
import ./measured { Measured }
import ./passing { passing_noise, spread_noise }
import ./refusals { Refusal }
import ./shouts { Stress, tame }
import ./sounds { Calm }
import ./spectrum { SampleRate, Spectrum, erase, hop_size }
import ./strays { Outline, short_words }
import ./takes { Take }
import ./trails { hold, trails_in }
import ./warping { best_path, narrow_radius }

// If more than this share of a syllable is unmatched, the takes aren't saying the same thing.
const greatest_mismatch: F32 = 0.6

// The moments where two takes of the same words agree, and the pauses that they don't agree on.
// `erased` says which of the retake's frames were left out as stray sounds.
pub data Heard { landmarks: List<Landmark>, uneven_pauses: List<Spot>, erased: List<Bool> }

// Compares the takes by their sound alone, with no regard for the limits.
pub fn hear(original: [F32], retake: [F32], rate: SampleRate) -> Heard fails Refusal {
  claim if succeeds {
    result.landmarks.size >= 2 and are_usable(result.landmarks, original.size)
  }

  claim if succeeds {
    every landmark in result.landmarks { landmark.retake <= retake.size }
  }

  claim never (fails :too_long(_) | :too_short(_))
  claim if fails :sounds_different(spot) { lies_inside(spot, original, retake) }
  claim (fails :bad_sample(_, _))
    == (original.any(x => not x.is_finite()) or retake.any(x => not x.is_finite()))

  if original.find_where(sample => not sample.is_finite()) is some(index) {
    fail :bad_sample(:original, index)
  }

  if retake.find_where(sample => not sample.is_finite()) is some(index) {
    fail :bad_sample(:retake, index)
  }

  matched = match_lines(measure(original, rate), measure(retake, rate), rate)
  if different_words(matched) is some(spot) { fail :sounds_different(spot) }

  landmarks = matched.landmarks()
  if landmarks.size < 2 { fail :sounds_different(matched.worst_mismatch().spot) }

  Heard { landmarks, uneven_pauses: matched.uneven_pauses(), erased: matched.erased() }
}

// Returns a take without its knocks, and with any faint noise throughout. A take of nothing but
// noise is left silent.
fn measure(samples: [F32], rate: SampleRate) -> Measured {
  claim result.spectra.size == samples.size / hop_size(rate) + 1

  var measured = Measured(samples, rate)
  if is_drone(measured, samples, rate) { erase(edit measured.spectra) }

  var bare = without_knocks(measured.spectra, samples, rate)
  if passing_noise(bare, rate) is some(start) {
    // A knock can't be heard to die away in that noise until it's the take's background.
    spread_noise(edit measured, start)
    bare = without_knocks(measured.spectra, samples, rate)
  }

  Measured { spectra: bare, powers: measured.powers }
}

// Matches the takes, without the stray sounds around their lines or in their pauses.
fn match_lines(take original: Measured, take retake: Measured, rate: SampleRate) -> Matching
    fails Refusal {
  claim if succeeds {
    result.is_of(retake.spectra.size, original.spectra.size, hop_size(rate))
  }

  claim succeeds or fails :no_speech(_)

  original_calm = calmed(:original, edit original, rate)
  retake_calm = calmed(:retake, edit retake, rate)
  on_quiet_set = original_calm.is_on_quiet_set(rate) and retake_calm.is_on_quiet_set(rate)
  original_outline = Outline(original.spectra, original_calm, on_quiet_set, rate)
  retake_outline = Outline(retake.spectra, retake_calm, on_quiet_set, rate)
  (original_words, retake_words) = short_words(original_outline, retake_outline)
  (original_spoken, retake_spoken) = (original_words.spoken(), retake_words.spoken())
  original_outline.erase_strays(edit original.spectra, original_spoken + original_words.between)
  retake_outline.erase_strays(edit retake.spectra, retake_spoken + retake_words.between)

  original_breaths = original_outline.breaths(original.powers, original_spoken, rate)
  retake_breaths = retake_outline.breaths(retake.powers, retake_spoken, rate)
  original_gaps = original_outline.gaps(
    original.spectra,
    original_spoken,
    original_breaths.gaps(retake_breaths),
    rate,
  )
  retake_gaps =
    retake_outline.gaps(retake.spectra, retake_spoken, retake_breaths.gaps(original_breaths), rate)
  clear_gaps(edit original.spectra, original_gaps, edit retake.spectra, retake_gaps, on_quiet_set)
  if on_quiet_set {
    original_stress = Stress(original, original_calm.range, rate)
    retake_stress = Stress(retake, retake_calm.range, rate)
    tame(edit original.spectra, original_stress, retake_stress)
    tame(edit retake.spectra, retake_stress, original_stress)
    level_words(edit original.spectra, edit retake.spectra)
  }

  matched = match_spectra(original.spectra, retake.spectra, on_quiet_set, rate)

  likely = original_words.likely + retake_words.likely
  doubtful =
    original_words.doubtful + original_words.between + retake_words.doubtful + retake_words.between
  if likely.is_empty() and doubtful.is_empty() { return matched }

  // The uncertain words were strays too if the takes only have the same words without them. If all
  // are doubtful, they also were if more is then missing than they could make up.
  original_outline.erase_strays(edit original.spectra, original_words.certain)
  retake_outline.erase_strays(edit retake.spectra, retake_words.certain)
  bare = match_spectra(original.spectra, retake.spectra, on_quiet_set, rate) catch _ {
    return matched
  }

  word = bare.lone_word() else return if matched.lone_word() is none { matched } else { bare }
  is_more_missing = surplus(word).abs() * 1000 / rate > doubtful.sum(sound => sound.ms)
  if likely.is_empty() and is_more_missing { bare } else { matched }
}

// Holds the take's trailing words at full voice, and returns it without its claps.
fn calmed(which: Take, edit measured: Measured, rate: SampleRate) -> Calm fails Refusal {
  calm = without_claps(which, edit measured, rate)
  trails = trails_in(calm, rate)
  if trails.is_empty() { return calm }

  for trail in trails { hold(edit measured.spectra, trail, rate) }
  without_claps(which, edit measured, rate)
}

// Returns the take without its claps, and erases from it those that can't be words.
fn without_claps(which: Take, edit measured: Measured, rate: SampleRate) -> Calm fails Refusal {
  claps = claps_in(measured.spectra, rate)
  mute(edit measured.spectra, claps.filter(clap => not clap.is_dull))
  var calm = copy measured
  mute(edit calm.spectra, claps)
  range = range_in(which, calm.spectra)
  Calm(calm, range, rate)
}

// Erases the stray sounds from the pauses of both takes.
fn clear_gaps(
  edit original: [Spectrum],
  original_gaps: [Gap],
  edit retake: [Spectrum],
  retake_gaps: [Gap],
  on_quiet_set: Bool,
) fails Refusal {
  if original_gaps.is_empty() and retake_gaps.is_empty() { return }

  original_range = range_in(:original, hushed(copy original, original_gaps))
  retake_range = range_in(:retake, hushed(copy retake, retake_gaps))
  (original_strays, retake_strays) = strays_in_gaps(
    GappedTake(original, original_gaps, original_range, retake_range),
    GappedTake(retake, retake_gaps, retake_range, original_range),
    on_quiet_set,
  )

  hush(edit original, original_strays)
  hush(edit retake, retake_strays)
}

// Brings up the words that either take says more softly than the other. It needs a quiet set,
// since an echo would pass for a word that's louder.
fn level_words(edit original: [Spectrum], edit retake: [Spectrum]) fails Refusal {
  (original_range, retake_range) = (range_in(:original, original), range_in(:retake, retake))
  (flat_original, flat_retake) =
    (flattened(original, original_range), flattened(retake, retake_range))

  // If a take has hardly any quiet, nothing may stand out from it once it's flat.
  (retake_frames, original_frames) = frames_of(
    flat_original,
    flat_retake,
    on_quiet_set: true,
  ) catch _ {
    return
  }

  path = best_path(retake_frames, original_frames, radius: narrow_radius)
  level(edit retake, retake_range, edit original, original_range, path)
}

// The takes are measured anew, since what was erased from them may have set a band's peak.
fn match_spectra(
  original: [Spectrum],
  retake: [Spectrum],
  on_quiet_set: Bool,
  rate: SampleRate,
) -> Matching fails Refusal {
  claim if succeeds { result.is_of(retake.size, original.size, hop_size(rate)) }

  (retake_frames, original_frames) = frames_of(original, retake, on_quiet_set)
  Matching(retake_frames, original_frames, hop_size(rate))
}

// Returns the retake's frames, and then the original's.
fn frames_of(
  original: [Spectrum],
  retake: [Spectrum],
  on_quiet_set: Bool,
) -> (List<Frame>, List<Frame>) fails Refusal {
  claim if succeeds {
    result.0.size == retake.size and result.1.size == original.size
  }

  (original_range, retake_range) = (range_in(:original, original), range_in(:retake, retake))
  (
    frames(retake, retake_range, original_range, on_quiet_set),
    frames(original, original_range, retake_range, on_quiet_set),
  )
}

fn range_in(which: Take, heard: [Spectrum]) -> Range fails Refusal {
  speech_range(heard) else fail :no_speech(which)
}

// Returns where the takes say different things, if they do.
fn different_words(matched: Matching) -> Spot? {
  (word, mismatch) = (matched.lone_word(), matched.worst_mismatch())
  if mismatch.share <= greatest_mismatch { return word }

  // The least alike syllable may only be one that the word pushed aside. But if the two disagree on
  // which take says more, the takes differ by too much for their ends to be compared.
  if word is some(spot) and surplus(spot).sign() == surplus(mismatch.spot).sign() { return spot }
  mismatch.spot
}
