// Lines up a rerecorded line with the original, and returns stretch markers for a dubbing editor.

pub module

part laws

import ./src/blame { blames_rightly, is_measured, overrun_at, pause_spots }
import ./src/conflicts { Strain }
import ./src/fitting {
  Misfit, can_be_fitted, is_to_blame, keeps_in_sync, more_leeway_fits_too, narrowed, same_misfit,
}
import ./src/hearing { Heard, hear }
import ./src/landmarks { are_usable, lie_between, lies_inside }
import ./src/milliseconds { Bounds, in_ms, keeps_to, stays_near }
import ./src/pauses { pauses_in }
import ./src/refusals
import ./src/spectrum
import ./src/takes
import ./src/timing { Leeway, PauseSpan, even_leeway, keeps_own_limits, marks_pauses }

pub type SampleRate = spectrum.SampleRate
pub type Limits = timing.Limits
pub type ShortestPercent = timing.ShortestPercent
pub type LongestPercent = timing.LongestPercent
pub type Marker = timing.Marker
pub type Spot = landmarks.Spot
pub type Fit = timing.Fit
pub type SpanKind = timing.SpanKind
pub type MsMarker = milliseconds.MsMarker
pub type MsFit = milliseconds.MsFit
pub type Overrun = blame.Overrun
pub type Blame = blame.Blame
pub type Take = takes.Take
pub type Refusal = refusals.Refusal
pub type PausedRefusal = refusals.PausedRefusal

// How far from the original any change of sound may be heard, in milliseconds. It's about one frame
// of film.
export const sync_tolerance_ms = 40

// A marker is left out if that moves no change of sound by more than this many milliseconds.
const thinning_tolerance_ms = 15

// Returns the markers that line `retake` up with `original`. Both are mono, at `rate`, and at any
// gain. The editor stretches the retake evenly between each marker and the next. The markers cover
// the line itself, so what comes before the first and after the last is only moved along with them.
export fn align(original: [F32], retake: [F32], rate: SampleRate, limits: Limits) -> List<Marker>
    fails Refusal {
  // Markers run forward, keep the limits, and lie inside both takes.
  claim if succeeds { result.size >= 2 and timing.keeps_limits(result, limits) }
  claim if succeeds {
    every marker in result {
      marker.retake <= retake.size and marker.original <= original.size
    }
  }

  claim if fails :too_long(spot) | :too_short(spot) | :sounds_different(spot) {
    lies_inside(spot, original, retake)
  }

  // A spot that's blamed on a limit really is past that limit.
  claim if fails :too_long(spot) {
    (spot.end.original - spot.start.original) * 100
      < (spot.end.retake - spot.start.retake) * limits.shortest_percent
  }

  claim if fails :too_short(spot) {
    (spot.end.original - spot.start.original) * 100
      > (spot.end.retake - spot.start.retake) * limits.longest_percent
  }

  // Once the takes are heard to say the same, they're fitted unless two landmarks can't both be put
  // within 40 ms of their places. The markers then put all of them there.
  spec reach = rate * 40 / 1000
  spec leeway = Leeway.even(limits)
  claim if hear(original, retake, rate) returns heard {
    succeeds == can_be_fitted(heard.landmarks, reach, original.size, leeway)
  }

  claim if succeeds and hear(original, retake, rate) returns heard {
    keeps_in_sync(result, heard.landmarks, reach, original.size)
  }

  // A refusal over the limits names the worst spot, or a pause in it that misses by nearly as much.
  claim if fails :too_long(spot) and hear(original, retake, rate) returns heard {
    is_to_blame(spot, :too_long, heard.landmarks, heard.uneven_pauses, reach, original.size, leeway)
  }

  claim if fails :too_short(spot) and hear(original, retake, rate) returns heard {
    is_to_blame(
      spot, :too_short, heard.landmarks, heard.uneven_pauses, reach, original.size, leeway,
    )
  }

  // Any other refusal comes from hearing, so no limits can cause it or lift it.
  claim if hear(original, retake, rate) fails why { fails why }
  claim if hear(original, retake, rate) succeeds { succeeds or fails :too_long(_) | :too_short(_) }

  // The rules in laws.stet need to know where a refusal over the limits comes from.
  claim if hear(original, retake, rate) returns heard and fails why {
    fit_heard(heard, original.size, rate, leeway) fails misfit and why == refusal_for(misfit)
  }

  heard = hear(original, retake, rate)
  fit_heard(heard, original.size, rate, Leeway.even(limits)).markers catch misfit {
    fail refusal_for(misfit)
  }
}

fn refusal_for(misfit: Misfit) -> Refusal {
  match misfit {
    :too_long(spot) => :too_long(spot)
    :too_short(spot) => :too_short(spot)
  }
}

// Lines the takes up as `align` does, but makes each pause between the retake's words one span,
// which keeps the `pause_limits`. The other spans are speech, and keep the `limits`.
export fn align_with_pauses(
  original: [F32],
  retake: [F32],
  rate: SampleRate,
  limits: Limits,
  pause_limits: Limits,
) -> Fit fails PausedRefusal {
  require pause_limits.shortest_percent <= limits.shortest_percent,
    "the shortest pause limit can't be above the shortest for speech"
  require pause_limits.longest_percent >= limits.longest_percent,
    "the longest pause limit can't be below the longest for speech"

  // Markers run forward and lie inside both takes, and each span keeps the limits of its kind.
  claim if succeeds {
    result.markers.size >= 2 and keeps_own_limits(result, limits, pause_limits)
  }

  claim if succeeds {
    result.spans[0] is :speech and result.spans[result.spans.size - 1] is :speech
  }

  claim if succeeds {
    every marker in result.markers {
      marker.retake <= retake.size and marker.original <= original.size
    }
  }

  claim if fails :too_long(overrun) | :too_short(overrun) {
    lies_inside(overrun.spot, original, retake)
  }

  claim if fails :sounds_different(spot) { lies_inside(spot, original, retake) }

  // The rules for fitting are those of `align`, with each pause that's heard at its own limits.
  spec reach = rate * 40 / 1000
  claim if hear(original, retake, rate) returns heard
      and pauses_in(original, retake, heard.landmarks, heard.erased, rate) returns pauses {
    own = Leeway { speech: limits, pause: pause_limits, pauses }
    succeeds == can_be_fitted(heard.landmarks, reach, original.size, own)
      and (if succeeds {
        marks_pauses(result, pauses)
          and keeps_in_sync(result.markers, heard.landmarks, reach, original.size)
      })
      and (if fails why {
        fit_heard(heard, original.size, rate, own) fails misfit
          and why.plain() == refusal_for(misfit)
      })
      and (if fails :too_long(overrun) {
        explains(heard, overrun, :too_long, original.size, rate, own)
      })
      and (if fails :too_short(overrun) {
        explains(heard, overrun, :too_short, original.size, rate, own)
      })
  }

  claim if hear(original, retake, rate) returns heard
      and pauses_in(original, retake, heard.landmarks, heard.erased, rate) returns pauses
      and pause_spots(pauses, heard.uneven_pauses, heard.landmarks, rate) returns spots {
    own = Leeway { speech: limits, pause: pause_limits, pauses }
    (if fails :too_long(overrun) { blames_rightly(overrun, :too_long, spots, own) })
      and (if fails :too_short(overrun) { blames_rightly(overrun, :too_short, spots, own) })
  }

  // Any other refusal comes from hearing, so no limits can cause it or lift it.
  claim if hear(original, retake, rate) fails why { fails own and own.plain() == why }
  claim if hear(original, retake, rate) succeeds { succeeds or fails :too_long(_) | :too_short(_) }

  heard = hear(original, retake, rate) catch why {
    match why {
      :sounds_different(spot) => fail :sounds_different(spot)
      :no_speech(which) => fail :no_speech(which)
      :bad_sample(which, index) => fail :bad_sample(which, index)
      :too_long(_) | :too_short(_) => panic("hearing doesn't know the limits")
    }
  }

  leeway = Leeway {
    speech: limits,
    pause: pause_limits,
    pauses: pauses_in(original, retake, heard.landmarks, heard.erased, rate),
  }

  fit_heard(heard, original.size, rate, leeway) catch misfit {
    spots = pause_spots(leeway.pauses, heard.uneven_pauses, heard.landmarks, rate)
    match misfit {
      :too_long(spot) => fail :too_long(overrun_at(spot, :too_long, spots, leeway))
      :too_short(spot) => fail :too_short(overrun_at(spot, :too_short, spots, leeway))
    }
  }
}

// Returns the markers of `align` in whole milliseconds, each time within 5 ms of its sample. They
// keep the limits as they are, with no more rounding. A refusal is still in samples.
export fn align_ms(
  original: [F32],
  retake: [F32],
  rate: SampleRate,
  limits: Limits,
) -> List<MsMarker> fails Refusal {
  // The whole numbers run forward, keep the limits, and lie inside both takes.
  claim if succeeds {
    every i in 1..result.size { keeps_to(limits, result[i - 1], result[i]) }
  }

  claim if succeeds {
    every marker in result { marker.is_inside(retake.size, original.size, rate) }
  }

  // The answer is that of the call in samples.
  claim if align(original, retake, rate, limits) fails why { fails why }
  claim if align(original, retake, rate, limits) returns exact {
    succeeds and stays_near(result, exact, rate)
  }

  markers = align(original, retake, rate, limits)
  fit = Fit { markers, spans: List.filled(markers.size - 1, SpanKind.speech) }
  end = Marker { retake: retake.size, original: original.size }
  rounded(fit, Bounds { end, rate, speech: limits, pause: limits }).markers
}

// Returns the fit of `align_with_pauses` in whole milliseconds, in the same way.
export fn align_with_pauses_ms(
  original: [F32],
  retake: [F32],
  rate: SampleRate,
  limits: Limits,
  pause_limits: Limits,
) -> MsFit fails PausedRefusal {
  require pause_limits.shortest_percent <= limits.shortest_percent,
    "the shortest pause limit can't be above the shortest for speech"
  require pause_limits.longest_percent >= limits.longest_percent,
    "the longest pause limit can't be below the longest for speech"

  // The whole numbers run forward and lie inside both takes, and each span keeps its own limits.
  claim if succeeds { result.keeps(limits, pause_limits) }
  claim if succeeds {
    result.spans[0] is :speech and result.spans[result.spans.size - 1] is :speech
  }

  claim if succeeds {
    every marker in result.markers { marker.is_inside(retake.size, original.size, rate) }
  }

  // The answer is that of the call in samples.
  claim if align_with_pauses(original, retake, rate, limits, pause_limits) fails why { fails why }
  claim if align_with_pauses(original, retake, rate, limits, pause_limits) returns exact {
    succeeds
      and stays_near(result.markers, exact.markers, rate)
      and result.has_only_pauses_of(exact, rate)
  }

  fit = align_with_pauses(original, retake, rate, limits, pause_limits)
  end = Marker { retake: retake.size, original: original.size }
  rounded(fit, Bounds { end, rate, speech: limits, pause: pause_limits })
}

// No spot is past its limits if this fails, so there's no refusal to give.
fn rounded(fit: Fit, bounds: Bounds) -> MsFit {
  in_ms(fit, bounds) else panic("these limits are too tight for whole milliseconds")
}

// Whether a refusal names the worst spot, and gives its miss.
spec fn explains(
  heard: Heard,
  overrun: Overrun,
  strain: Strain,
  original_size: Size,
  rate: SampleRate,
  leeway: Leeway,
) -> Bool {
  is_to_blame(
    overrun.spot,
    strain,
    heard.landmarks,
    heard.uneven_pauses,
    rate * 40 / 1000,
    original_size,
    leeway,
  ) and is_measured(overrun, strain, leeway)
}

// Fits what was heard, or names the worst spot. This is step 6 in README.md.
inline fn fit_heard(heard: Heard, original_size: Size, rate: SampleRate, leeway: Leeway) -> Fit
    fails Misfit {
  tolerances = tolerances_at(rate)
  fitting.fit(heard.landmarks, original_size, tolerances, leeway) catch misfit {
    // A span can be fitted if it misses by no more than the tolerance at each end.
    slack = 2 * tolerances.sync
    match misfit {
      :too_long(spot) =>
        fail :too_long(narrowed(spot, heard.uneven_pauses, :too_long, slack, leeway))
      :too_short(spot) =>
        fail :too_short(narrowed(spot, heard.uneven_pauses, :too_short, slack, leeway))
    }
  }
}

fn tolerances_at(rate: SampleRate) -> fitting.Tolerances {
  fitting.Tolerances {
    sync: rate * sync_tolerance_ms / 1000,
    thinning: rate * thinning_tolerance_ms / 1000,
  }
}
