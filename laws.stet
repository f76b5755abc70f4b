// The rules that compare two calls. Like the other claims, they're about calls that don't panic.

part of retake

// Widening the pause limits never loses a fit.
pub proof fn wider_pause_limits_fit_too(
  original: [F32],
  retake: [F32],
  rate: SampleRate,
  limits: Limits,
  narrow: Limits,
  wide: Limits,
) {
  require wide.shortest_percent <= narrow.shortest_percent <= limits.shortest_percent
  require wide.longest_percent >= narrow.longest_percent >= limits.longest_percent
  claim if hear(original, retake, rate) returns heard
      and pauses_in(original, retake, heard.landmarks, heard.erased, rate) returns _ {
    not (align_with_pauses(original, retake, rate, limits, narrow) succeeds
      and align_with_pauses(original, retake, rate, limits, wide) fails _)
  }

  if hear(original, retake, rate) returns heard
      and pauses_in(original, retake, heard.landmarks, heard.erased, rate) returns pauses {
    own = Leeway { speech: limits, pause: narrow, pauses }
    more_leeway_fits_too(heard.landmarks, rate * 40 / 1000, original.size, own, wide)
  }
}

// With speech's limits for its pauses, a retake gets the verdict and the spot that `align` gives.
pub proof fn even_pause_limits_change_nothing(
  original: [F32],
  retake: [F32],
  rate: SampleRate,
  limits: Limits,
) {
  claim if hear(original, retake, rate) returns heard
      and pauses_in(original, retake, heard.landmarks, heard.erased, rate) returns _
      and align_with_pauses(original, retake, rate, limits, limits) fails why {
    if align(original, retake, rate, limits) fails plain { why.plain() == plain }
  }

  claim if hear(original, retake, rate) returns heard
      and pauses_in(original, retake, heard.landmarks, heard.erased, rate) returns _
      and align_with_pauses(original, retake, rate, limits, limits) fails _ {
    if align(original, retake, rate, limits) returns _ { false }
  }

  claim if hear(original, retake, rate) returns heard
      and pauses_in(original, retake, heard.landmarks, heard.erased, rate) returns _
      and align_with_pauses(original, retake, rate, limits, limits) returns _ {
    if align(original, retake, rate, limits) fails _ { false }
  }

  if hear(original, retake, rate) returns heard
      and pauses_in(original, retake, heard.landmarks, heard.erased, rate) returns pauses {
    even_fits_alike(heard, original.size, rate, limits, pauses)
  }
}

proof fn even_fits_alike(
  heard: Heard,
  size: Size,
  rate: SampleRate,
  limits: Limits,
  pauses: [PauseSpan],
) {
  require heard.landmarks.size >= 2,
    are_usable(heard.landmarks, size),
    lie_between(pauses, heard.landmarks)

  spec paused = Leeway { speech: limits, pause: limits, pauses }
  claim can_be_fitted(heard.landmarks, rate * 40 / 1000, size, paused)
    == can_be_fitted(heard.landmarks, rate * 40 / 1000, size, Leeway.even(limits))
  claim if fit_heard(heard, size, rate, paused) fails a
      and fit_heard(heard, size, rate, Leeway.even(limits)) fails b {
    a == b
  }

  even_leeway(limits, pauses)
  same_misfit(heard.landmarks, size, tolerances_at(rate), limits, pauses)
}
