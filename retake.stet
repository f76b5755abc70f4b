// Lines up a rerecorded line with the original, and returns stretch markers for a dubbing editor.

pub module

part laws

import ./src/asides { Gap, GappedTake, hush, hushed, strays_in_gaps }
import ./src/blame { blames_rightly, is_measured, overrun_at, pause_spots }
import ./src/claps { claps_in, mute }
import ./src/conflicts { Strain }
import ./src/drones { is_drone }
import ./src/features { Frame, Range, frames, speech_range }
import ./src/fitting {
  Misfit, can_be_fitted, is_to_blame, keeps_in_sync, more_leeway_fits_too, narrowed, same_misfit,
}
import ./src/knocks { without_knocks }
import ./src/landmarks { Landmark, are_usable, lie_between, surplus }
import ./src/levelling { flattened, level }
import ./src/matching { Matching }
import ./src/milliseconds { Bounds, in_ms, keeps_to, stays_near }
import ./src/passing { passing_noise, spread_noise }
import ./src/pauses { pauses_in }
import ./src/powers { frame_powers }
import ./src/shouts { Stress, tame }
import ./src/sounds { Calm }
import ./src/spectrum { Spectrum, erase, hop_size, spectra }
import ./src/strays { Outline, short_words }
import ./src/timing { Leeway, PauseSpan, even_leeway, keeps_own_limits, marks_pauses }
import ./src/trails { hold, trails_in }
import ./src/warping { best_path, narrow_radius }

pub type SampleRate = spectrum.SampleRate
pub type Limits = timing.Limits
pub type ShortestPercent = timing.ShortestPercent
pub type LongestPercent = timing.LongestPercent
pub type Marker = timing.Marker
pub type Spot = landmarks.Spot
pub type Fit = timing.Fit
pub type SpanKind = timing.SpanKind
pub type MsMarker = milliseconds.MsMarker
pub type MsFit = milliseconds.MsFit
pub type Overrun = blame.Overrun
pub type Blame = blame.Blame

pub type Take = original | retake

// Why there are no markers.
pub type Refusal =
  // The retake would have to be squeezed past the limit, and this is where it's worst.
  | too_long(Spot)
  // The retake would have to be stretched past the limit, and this is where it's worst.
  | too_short(Spot)
  // No timing makes the takes sound alike, as when a word is missing, and this is where it's worst.
  | sounds_different(Spot)
  // Nothing in the take stands out from its background.
  | no_speech(Take)
  // The take's sample at this index is infinite or not a number.
  | bad_sample(take: Take, index: Size)

Refusal is Shown {
  fn text(self) -> Text {
    match self {
      :too_long(spot) => "the retake is too long at {describe(spot)}"
      :too_short(spot) => "the retake is too short at {describe(spot)}"
      :sounds_different(spot) => "the retake sounds different at {describe(spot)}"
      :no_speech(which) => "there's no speech in the {which.name}"
      :bad_sample(which, index) => "sample {index} of the {which.name} isn't a finite number"
    }
  }
}

// Why there are no markers, even with pause limits. The kinds are those of `Refusal`.
pub type PausedRefusal =
  | too_long(Overrun)
  | too_short(Overrun)
  | sounds_different(Spot)
  | no_speech(Take)
  | bad_sample(take: Take, index: Size)

// The same refusal, without its miss and its blame.
pub fn PausedRefusal.plain(self) -> Refusal {
  match self {
    :too_long(overrun) => :too_long(overrun.spot)
    :too_short(overrun) => :too_short(overrun.spot)
    :sounds_different(spot) => :sounds_different(spot)
    :no_speech(which) => :no_speech(which)
    :bad_sample(which, index) => :bad_sample(which, index)
  }
}

PausedRefusal is Shown {
  fn text(self) -> Text {
    (:too_long(overrun) | :too_short(overrun)) = self else return "{@plain()}"
    culprit = match overrun.blame {
      :pause => "the pause misses"
      :words => "the words miss"
    }

    "{@plain()}, where {culprit} by {overrun.miss.with_noun("sample", "samples")}"
  }
}

fn describe(spot: Spot) -> Text {
  "samples {spot.start.retake} to {spot.end.retake}"
    + " ({spot.start.original} to {spot.end.original} in the original)"
}

// How far from the original any change of sound may be heard, in milliseconds. It's about one frame
// of film.
export const sync_tolerance_ms = 40

// A marker is left out if that moves no change of sound by more than this many milliseconds.
const thinning_tolerance_ms = 15

// If more than this share of a syllable is unmatched, the takes aren't saying the same thing.
const greatest_mismatch: F32 = 0.6

// Returns the markers that line `retake` up with `original`. Both are mono, at `rate`, and at any
// gain. The editor stretches the retake evenly between each marker and the next. The markers cover
// the line itself, so what comes before the first and after the last is only moved along with them.
export fn align(original: [F32], retake: [F32], rate: SampleRate, limits: Limits) -> List<Marker>
    fails Refusal {
  // Markers run forward, keep the limits, and lie inside both takes.
  claim if succeeds { result.size >= 2 and timing.keeps_limits(result, limits) }
  claim if succeeds {
    every marker in result {
      marker.retake <= retake.size and marker.original <= original.size
    }
  }

  claim if fails :too_long(spot) | :too_short(spot) | :sounds_different(spot) {
    lies_inside(spot, original, retake)
  }

  // A spot that's blamed on a limit really is past that limit.
  claim if fails :too_long(spot) {
    (spot.end.original - spot.start.original) * 100
      < (spot.end.retake - spot.start.retake) * limits.shortest_percent
  }

  claim if fails :too_short(spot) {
    (spot.end.original - spot.start.original) * 100
      > (spot.end.retake - spot.start.retake) * limits.longest_percent
  }

  // Once the takes are heard to say the same, they're fitted unless two landmarks can't both be put
  // within 40 ms of their places. The markers then put all of them there.
  spec reach = rate * 40 / 1000
  spec leeway = Leeway.even(limits)
  claim if hear(original, retake, rate) returns heard {
    succeeds == can_be_fitted(heard.landmarks, reach, original.size, leeway)
  }

  claim if succeeds and hear(original, retake, rate) returns heard {
    keeps_in_sync(result, heard.landmarks, reach, original.size)
  }

  // A refusal over the limits names the worst spot, or a pause in it that misses by nearly as much.
  claim if fails :too_long(spot) and hear(original, retake, rate) returns heard {
    is_to_blame(spot, :too_long, heard.landmarks, heard.uneven_pauses, reach, original.size, leeway)
  }

  claim if fails :too_short(spot) and hear(original, retake, rate) returns heard {
    is_to_blame(
      spot, :too_short, heard.landmarks, heard.uneven_pauses, reach, original.size, leeway,
    )
  }

  // Any other refusal comes from hearing, so no limits can cause it or lift it.
  claim if hear(original, retake, rate) fails why { fails why }
  claim if hear(original, retake, rate) succeeds { succeeds or fails :too_long(_) | :too_short(_) }

  // The rules in laws.stet need to know where a refusal over the limits comes from.
  claim if hear(original, retake, rate) returns heard and fails why {
    fit_heard(heard, original.size, rate, leeway) fails misfit and why == refusal_for(misfit)
  }

  heard = hear(original, retake, rate)
  fit_heard(heard, original.size, rate, Leeway.even(limits)).markers catch misfit {
    fail refusal_for(misfit)
  }
}

fn refusal_for(misfit: Misfit) -> Refusal {
  match misfit {
    :too_long(spot) => :too_long(spot)
    :too_short(spot) => :too_short(spot)
  }
}

// Lines the takes up as `align` does, but makes each pause between the retake's words one span,
// which keeps the `pause_limits`. The other spans are speech, and keep the `limits`.
export fn align_with_pauses(
  original: [F32],
  retake: [F32],
  rate: SampleRate,
  limits: Limits,
  pause_limits: Limits,
) -> Fit fails PausedRefusal {
  require pause_limits.shortest_percent <= limits.shortest_percent,
    "the shortest pause limit can't be above the shortest for speech"
  require pause_limits.longest_percent >= limits.longest_percent,
    "the longest pause limit can't be below the longest for speech"

  // Markers run forward and lie inside both takes, and each span keeps the limits of its kind.
  claim if succeeds {
    result.markers.size >= 2 and keeps_own_limits(result, limits, pause_limits)
  }

  claim if succeeds {
    result.spans[0] is :speech and result.spans[result.spans.size - 1] is :speech
  }

  claim if succeeds {
    every marker in result.markers {
      marker.retake <= retake.size and marker.original <= original.size
    }
  }

  claim if fails :too_long(overrun) | :too_short(overrun) {
    lies_inside(overrun.spot, original, retake)
  }

  claim if fails :sounds_different(spot) { lies_inside(spot, original, retake) }

  // The rules for fitting are those of `align`, with each pause that's heard at its own limits.
  spec reach = rate * 40 / 1000
  claim if hear(original, retake, rate) returns heard
      and pauses_in(original, retake, heard.landmarks, heard.erased, rate) returns pauses {
    own = Leeway { speech: limits, pause: pause_limits, pauses }
    succeeds == can_be_fitted(heard.landmarks, reach, original.size, own)
      and (if succeeds {
        marks_pauses(result, pauses)
          and keeps_in_sync(result.markers, heard.landmarks, reach, original.size)
      })
      and (if fails why {
        fit_heard(heard, original.size, rate, own) fails misfit
          and why.plain() == refusal_for(misfit)
      })
      and (if fails :too_long(overrun) {
        heard.explains(overrun, :too_long, original.size, rate, own)
      })
      and (if fails :too_short(overrun) {
        heard.explains(overrun, :too_short, original.size, rate, own)
      })
  }

  claim if hear(original, retake, rate) returns heard
      and pauses_in(original, retake, heard.landmarks, heard.erased, rate) returns pauses
      and pause_spots(pauses, heard.uneven_pauses, heard.landmarks, rate) returns spots {
    own = Leeway { speech: limits, pause: pause_limits, pauses }
    (if fails :too_long(overrun) { blames_rightly(overrun, :too_long, spots, own) })
      and (if fails :too_short(overrun) { blames_rightly(overrun, :too_short, spots, own) })
  }

  // Any other refusal comes from hearing, so no limits can cause it or lift it.
  claim if hear(original, retake, rate) fails why { fails own and own.plain() == why }
  claim if hear(original, retake, rate) succeeds { succeeds or fails :too_long(_) | :too_short(_) }

  heard = hear(original, retake, rate) catch why {
    match why {
      :sounds_different(spot) => fail :sounds_different(spot)
      :no_speech(which) => fail :no_speech(which)
      :bad_sample(which, index) => fail :bad_sample(which, index)
      :too_long(_) | :too_short(_) => panic("hearing doesn't know the limits")
    }
  }

  leeway = Leeway {
    speech: limits,
    pause: pause_limits,
    pauses: pauses_in(original, retake, heard.landmarks, heard.erased, rate),
  }

  fit_heard(heard, original.size, rate, leeway) catch misfit {
    spots = pause_spots(leeway.pauses, heard.uneven_pauses, heard.landmarks, rate)
    match misfit {
      :too_long(spot) => fail :too_long(overrun_at(spot, :too_long, spots, leeway))
      :too_short(spot) => fail :too_short(overrun_at(spot, :too_short, spots, leeway))
    }
  }
}

// Returns the markers of `align` in whole milliseconds, each time within 5 ms of its sample. They
// keep the limits as they are, with no more rounding. A refusal is still in samples.
export fn align_ms(
  original: [F32],
  retake: [F32],
  rate: SampleRate,
  limits: Limits,
) -> List<MsMarker> fails Refusal {
  // The whole numbers run forward, keep the limits, and lie inside both takes.
  claim if succeeds {
    every i in 1..result.size { keeps_to(limits, result[i - 1], result[i]) }
  }

  claim if succeeds {
    every marker in result { marker.is_inside(retake.size, original.size, rate) }
  }

  // The answer is that of the call in samples.
  claim if align(original, retake, rate, limits) fails why { fails why }
  claim if align(original, retake, rate, limits) returns exact {
    succeeds and stays_near(result, exact, rate)
  }

  markers = align(original, retake, rate, limits)
  fit = Fit { markers, spans: List.filled(markers.size - 1, SpanKind.speech) }
  end = Marker { retake: retake.size, original: original.size }
  rounded(fit, Bounds { end, rate, speech: limits, pause: limits }).markers
}

// Returns the fit of `align_with_pauses` in whole milliseconds, in the same way.
export fn align_with_pauses_ms(
  original: [F32],
  retake: [F32],
  rate: SampleRate,
  limits: Limits,
  pause_limits: Limits,
) -> MsFit fails PausedRefusal {
  require pause_limits.shortest_percent <= limits.shortest_percent,
    "the shortest pause limit can't be above the shortest for speech"
  require pause_limits.longest_percent >= limits.longest_percent,
    "the longest pause limit can't be below the longest for speech"

  // The whole numbers run forward and lie inside both takes, and each span keeps its own limits.
  claim if succeeds { result.keeps(limits, pause_limits) }
  claim if succeeds {
    result.spans[0] is :speech and result.spans[result.spans.size - 1] is :speech
  }

  claim if succeeds {
    every marker in result.markers { marker.is_inside(retake.size, original.size, rate) }
  }

  // The answer is that of the call in samples.
  claim if align_with_pauses(original, retake, rate, limits, pause_limits) fails why { fails why }
  claim if align_with_pauses(original, retake, rate, limits, pause_limits) returns exact {
    succeeds
      and stays_near(result.markers, exact.markers, rate)
      and result.has_only_pauses_of(exact, rate)
  }

  fit = align_with_pauses(original, retake, rate, limits, pause_limits)
  end = Marker { retake: retake.size, original: original.size }
  rounded(fit, Bounds { end, rate, speech: limits, pause: pause_limits })
}

// No spot is past its limits if this fails, so there's no refusal to give.
fn rounded(fit: Fit, bounds: Bounds) -> MsFit {
  in_ms(fit, bounds) else panic("these limits are too tight for whole milliseconds")
}

// Whether a refusal names the worst spot, and gives its miss.
spec fn Heard.explains(
  self,
  overrun: Overrun,
  strain: Strain,
  original_size: Size,
  rate: SampleRate,
  leeway: Leeway,
) -> Bool {
  is_to_blame(
    overrun.spot,
    strain,
    @landmarks,
    @uneven_pauses,
    rate * 40 / 1000,
    original_size,
    leeway,
  ) and is_measured(overrun, strain, leeway)
}

// Fits what was heard, or names the worst spot.
inline fn fit_heard(heard: Heard, original_size: Size, rate: SampleRate, leeway: Leeway) -> Fit
    fails Misfit {
  tolerances = tolerances_at(rate)
  fitting.fit(heard.landmarks, original_size, tolerances, leeway) catch misfit {
    // A span can be fitted if it misses by no more than the tolerance at each end.
    slack = 2 * tolerances.sync
    match misfit {
      :too_long(spot) =>
        fail :too_long(narrowed(spot, heard.uneven_pauses, :too_long, slack, leeway))
      :too_short(spot) =>
        fail :too_short(narrowed(spot, heard.uneven_pauses, :too_short, slack, leeway))
    }
  }
}

fn tolerances_at(rate: SampleRate) -> fitting.Tolerances {
  fitting.Tolerances {
    sync: rate * sync_tolerance_ms / 1000,
    thinning: rate * thinning_tolerance_ms / 1000,
  }
}

// The moments where two takes of the same words agree, and the pauses that they don't agree on.
// `erased` says which of the retake's frames were left out as stray sounds.
data Heard { landmarks: List<Landmark>, uneven_pauses: List<Spot>, erased: List<Bool> }

// Compares the takes by their sound alone, with no regard for the limits.
fn hear(original: [F32], retake: [F32], rate: SampleRate) -> Heard fails Refusal {
  claim if succeeds {
    result.landmarks.size >= 2 and are_usable(result.landmarks, original.size)
  }

  claim if succeeds {
    every landmark in result.landmarks { landmark.retake <= retake.size }
  }

  claim never (fails :too_long(_) | :too_short(_))
  claim if fails :sounds_different(spot) { lies_inside(spot, original, retake) }
  claim (fails :bad_sample(_, _))
    == (original.any(x => not x.is_finite()) or retake.any(x => not x.is_finite()))

  if original.find_where(sample => not sample.is_finite()) is some(index) {
    fail :bad_sample(:original, index)
  }

  if retake.find_where(sample => not sample.is_finite()) is some(index) {
    fail :bad_sample(:retake, index)
  }

  (original_spectra, original_powers) = measure(original, rate)
  (retake_spectra, retake_powers) = measure(retake, rate)
  matched = match_lines(original_spectra, retake_spectra, original_powers, retake_powers, rate)
  if different_words(matched) is some(spot) { fail :sounds_different(spot) }

  landmarks = matched.landmarks()
  if landmarks.size < 2 { fail :sounds_different(matched.worst_mismatch().spot) }

  Heard { landmarks, uneven_pauses: matched.uneven_pauses(), erased: matched.erased() }
}

// Whether a spot runs backward in neither take, and lies inside both.
pub spec fn lies_inside(spot: Spot, original: [F32], retake: [F32]) -> Bool {
  spot.start.retake <= spot.end.retake <= retake.size
    and spot.start.original <= spot.end.original <= original.size
}

// Returns a take's spectra, without its knocks and with any faint noise throughout, and the power
// of the samples around each frame. A take of nothing but noise is left silent.
fn measure(samples: [F32], rate: SampleRate) -> (List<Spectrum>, List<F64>) {
  claim result.0.size == samples.size / hop_size(rate) + 1

  var heard = spectra(samples, rate), powers = frame_powers(samples, rate)
  if is_drone(heard, powers, samples, rate) { erase(edit heard) }

  bare = without_knocks(heard, samples, rate)
  start = passing_noise(bare, rate) else return (bare, powers)

  // A knock can't be heard to die away in that noise until it's the take's background.
  spread_noise(edit heard, edit powers, start)
  (without_knocks(heard, samples, rate), powers)
}

// Matches the takes, without the stray sounds around their lines or in their pauses.
fn match_lines(
  take original: List<Spectrum>,
  take retake: List<Spectrum>,
  original_powers: [F64],
  retake_powers: [F64],
  rate: SampleRate,
) -> Matching fails Refusal {
  claim if succeeds { result.is_of(retake.size, original.size, hop_size(rate)) }
  claim succeeds or fails :no_speech(_)

  original_calm = calmed(:original, edit original, original_powers, rate)
  retake_calm = calmed(:retake, edit retake, retake_powers, rate)
  on_quiet_set = original_calm.is_on_quiet_set(rate) and retake_calm.is_on_quiet_set(rate)
  original_outline = Outline(original, original_calm, on_quiet_set, rate)
  retake_outline = Outline(retake, retake_calm, on_quiet_set, rate)
  (original_words, retake_words) = short_words(original_outline, retake_outline)
  (original_spoken, retake_spoken) = (original_words.spoken(), retake_words.spoken())
  original_outline.erase_strays(edit original, original_spoken + original_words.between)
  retake_outline.erase_strays(edit retake, retake_spoken + retake_words.between)

  original_breaths = original_outline.breaths(original_powers, original_spoken, rate)
  retake_breaths = retake_outline.breaths(retake_powers, retake_spoken, rate)
  original_gaps =
    original_outline.gaps(original, original_spoken, original_breaths.gaps(retake_breaths), rate)
  retake_gaps =
    retake_outline.gaps(retake, retake_spoken, retake_breaths.gaps(original_breaths), rate)
  clear_gaps(edit original, original_gaps, edit retake, retake_gaps, on_quiet_set)
  if on_quiet_set {
    original_stress = Stress(original, original_calm.range, original_powers, rate)
    retake_stress = Stress(retake, retake_calm.range, retake_powers, rate)
    tame(edit original, original_stress, retake_stress)
    tame(edit retake, retake_stress, original_stress)
    level_words(edit original, edit retake)
  }

  matched = match_spectra(original, retake, on_quiet_set, rate)

  likely = original_words.likely + retake_words.likely
  doubtful =
    original_words.doubtful + original_words.between + retake_words.doubtful + retake_words.between
  if likely.is_empty() and doubtful.is_empty() { return matched }

  // The uncertain words were strays too if the takes only have the same words without them. If all
  // are doubtful, they also were if more is then missing than they could make up.
  original_outline.erase_strays(edit original, original_words.certain)
  retake_outline.erase_strays(edit retake, retake_words.certain)
  bare = match_spectra(original, retake, on_quiet_set, rate) catch _ { return matched }
  word = bare.lone_word() else return if matched.lone_word() is none { matched } else { bare }
  is_more_missing = surplus(word).abs() * 1000 / rate > doubtful.sum(sound => sound.ms)
  if likely.is_empty() and is_more_missing { bare } else { matched }
}

// Holds the take's trailing words at full voice, and returns it without its claps.
fn calmed(which: Take, edit heard: [Spectrum], powers: [F64], rate: SampleRate) -> Calm
    fails Refusal {
  calm = without_claps(which, edit heard, powers, rate)
  trails = trails_in(calm, rate)
  if trails.is_empty() { return calm }

  for trail in trails { hold(edit heard, trail, rate) }
  without_claps(which, edit heard, powers, rate)
}

// Returns the take without its claps, and erases from it those that can't be words.
fn without_claps(which: Take, edit heard: [Spectrum], powers: [F64], rate: SampleRate) -> Calm
    fails Refusal {
  claps = claps_in(heard, rate)
  mute(edit heard, claps.filter(clap => not clap.is_dull))
  var calm = copy heard
  mute(edit calm, claps)
  range = range_in(which, calm)
  Calm(calm, range, powers, rate)
}

// Erases the stray sounds from the pauses of both takes.
fn clear_gaps(
  edit original: [Spectrum],
  original_gaps: [Gap],
  edit retake: [Spectrum],
  retake_gaps: [Gap],
  on_quiet_set: Bool,
) fails Refusal {
  if original_gaps.is_empty() and retake_gaps.is_empty() { return }

  original_range = range_in(:original, hushed(copy original, original_gaps))
  retake_range = range_in(:retake, hushed(copy retake, retake_gaps))
  (original_strays, retake_strays) = strays_in_gaps(
    GappedTake(original, original_gaps, original_range, retake_range),
    GappedTake(retake, retake_gaps, retake_range, original_range),
    on_quiet_set,
  )

  hush(edit original, original_strays)
  hush(edit retake, retake_strays)
}

// Brings up the words that either take says more softly than the other. It needs a quiet set,
// since an echo would pass for a word that's louder.
fn level_words(edit original: [Spectrum], edit retake: [Spectrum]) fails Refusal {
  (original_range, retake_range) = (range_in(:original, original), range_in(:retake, retake))
  (flat_original, flat_retake) =
    (flattened(original, original_range), flattened(retake, retake_range))

  // If a take has hardly any quiet, nothing may stand out from it once it's flat.
  (retake_frames, original_frames) = frames_of(
    flat_original,
    flat_retake,
    on_quiet_set: true,
  ) catch _ {
    return
  }

  path = best_path(retake_frames, original_frames, radius: narrow_radius)
  level(edit retake, retake_range, edit original, original_range, path)
}

// The takes are measured anew, since what was erased from them may have set a band's peak.
fn match_spectra(
  original: [Spectrum],
  retake: [Spectrum],
  on_quiet_set: Bool,
  rate: SampleRate,
) -> Matching fails Refusal {
  claim if succeeds { result.is_of(retake.size, original.size, hop_size(rate)) }

  (retake_frames, original_frames) = frames_of(original, retake, on_quiet_set)
  Matching(retake_frames, original_frames, hop_size(rate))
}

// Returns the retake's frames, and then the original's.
fn frames_of(
  original: [Spectrum],
  retake: [Spectrum],
  on_quiet_set: Bool,
) -> (List<Frame>, List<Frame>) fails Refusal {
  claim if succeeds {
    result.0.size == retake.size and result.1.size == original.size
  }

  (original_range, retake_range) = (range_in(:original, original), range_in(:retake, retake))
  (
    frames(retake, retake_range, original_range, on_quiet_set),
    frames(original, original_range, retake_range, on_quiet_set),
  )
}

fn range_in(which: Take, heard: [Spectrum]) -> Range fails Refusal {
  speech_range(heard) else fail :no_speech(which)
}

// Returns where the takes say different things, if they do.
fn different_words(matched: Matching) -> Spot? {
  (word, mismatch) = (matched.lone_word(), matched.worst_mismatch())
  if mismatch.share <= greatest_mismatch { return word }

  // The least alike syllable may only be one that the word pushed aside. But if the two disagree on
  // which take says more, the takes differ by too much for their ends to be compared.
  if word is some(spot) and surplus(spot).sign() == surplus(mismatch.spot).sign() { return spot }
  mismatch.spot
}
