// Goes from the moments that match to markers within the limits, or to the worst spot.

import ./conflicts { Strain, Window, excess, worst_conflict }
import ./landmarks { Landmark, Spot, are_usable, lie_between, lies_between }
import ./placing { in_order, place }
import ./splicing { spliced }
import ./thinning { ends_with_latest, meets_all, puts_between, thin }
import ./timing {
  Fit, Leeway, Limits, Marker, PauseSpan, adds_up, are_apart, even_leeway, keeps_own_limits,
  leeway_adds_up, marks_pauses, paused_adds_up,
}

// The part of the retake that misses the limits by the most, and in which direction.
pub type Misfit = too_long(Spot) | too_short(Spot)

// Distances in samples. A landmark may never be heard more than `sync` from where it belongs, and a
// marker is left out only if that moves no landmark by more than `thinning`.
pub data Tolerances { sync: Size, thinning: Size }

// Returns markers that run from the first landmark to the last, and keep every one of them in sync.
pub fn fit(
  landmarks: [Landmark],
  original_size: Size,
  tolerances: Tolerances,
  leeway: Leeway,
) -> Fit fails Misfit {
  proved require landmarks.size >= 2 and are_usable(landmarks, original_size)
  proved require lie_between(leeway.pauses, landmarks)

  claim succeeds == can_be_fitted(landmarks, tolerances.sync, original_size, leeway)
  claim if succeeds {
    result.markers.size >= 2
      and result.markers[result.markers.size - 1].original <= original_size
      and ends_with_latest(result.markers)
      and keeps_own_limits(result, leeway.speech, leeway.pause)
      and marks_pauses(result, leeway.pauses)
      and keeps_in_sync(result.markers, landmarks, tolerances.sync, original_size)
  }

  claim if fails :too_long(spot) { past_limit(spot, :too_long, leeway) > 0 }
  claim if fails :too_short(spot) { past_limit(spot, :too_short, leeway) > 0 }
  claim if fails :too_long(spot) | :too_short(spot) {
    spot.start.retake < spot.end.retake <= landmarks[landmarks.size - 1].retake
      and spot.start.original <= spot.end.original <= original_size
  }

  claim if fails :too_long(spot) {
    is_worst(spot, :too_long, landmarks, tolerances.sync, original_size, leeway)
  }

  claim if fails :too_short(spot) {
    is_worst(spot, :too_short, landmarks, tolerances.sync, original_size, leeway)
  }

  windows = windows_for(landmarks, tolerances.sync, original_size, leeway)
  if worst_conflict(windows) is some(worst) {
    prove none_misses_by_over(100 * worst.excess, landmarks, tolerances.sync, original_size, leeway)
    spot = Spot { start: landmarks[worst.first].marker(), end: landmarks[worst.last].marker() }
    match worst.strain {
      :too_long => fail :too_long(spot)
      :too_short => fail :too_short(spot)
    }
  }

  prove can_be_fitted(landmarks, tolerances.sync, original_size, leeway)
  positions = place(windows, landmarks.map(landmark => Int(landmark.original)))
  thinned = thin(spliced(windows, positions, leeway), tolerances.thinning, proof_only(leeway))
  prove meets_all(thinned.markers, windows)
  thinned
}

// Where each landmark may be heard, and how far the retake before it may be squeezed or stretched.
fn windows_for(
  landmarks: [Landmark],
  reach: Size,
  original_size: Size,
  leeway: Leeway,
) -> List<Window> {
  proved require are_usable(landmarks, original_size) and are_apart(leeway.pauses)
  claim result.size == landmarks.size and in_order(result)
  claim every i in 0..result.size {
    every at: Int {
      (result[i].earliest <= at <= result[i].latest)
        == (0 <= at <= original_size and (at - landmarks[i].original).abs() <= reach)
    }
  }

  claim every i in 0..result.size {
    result[i].retake == landmarks[i].retake
      and result[i].earliest == earliest(landmarks[i], reach)
      and result[i].latest == latest(landmarks[i], reach, original_size)
      and result[i].has(leeway)
  }

  claim every last in 0..result.size {
    every first in 0..last {
      100 * excess(result[first], result[last], :too_long) == out_of_reach(
        landmarks[first],
        landmarks[last],
        :too_long,
        reach,
        original_size,
        leeway,
      )
        and 100 * excess(result[first], result[last], :too_short) == out_of_reach(
          landmarks[first],
          landmarks[last],
          :too_short,
          reach,
          original_size,
          leeway,
        )
    }
  }

  prove every last in 0..landmarks.size {
    every first in 0..last {
      adds_up(leeway, landmarks[first].retake, landmarks[last].retake)
    }
  } by {
    leeway_adds_up(leeway, landmarks[first].retake, landmarks[last].retake)
  }

  landmarks.map(landmark => Window {
    retake: landmark.retake,
    squeezed: leeway.squeezed(landmark.retake),
    stretched: leeway.stretched(landmark.retake),
    earliest: max(landmark.original - reach, 0),
    latest: min(landmark.original + reach, original_size),
  })
}

// Returns the pause in a spot that's to blame for its miss, or else the spot itself. Under tight
// limits, every span around a pause misses by about as much as the pause does, and which of them is
// the worst is down to chance. So a pause is blamed if the rest of the spot adds less than it does,
// and no more than `slack` samples.
pub fn narrowed(spot: Spot, pauses: [Spot], strain: Strain, slack: Size, leeway: Leeway) -> Spot {
  claim result
    == (pauses.first_where(pause => is_culprit(pause, spot, strain, slack, leeway)) else spot)
  claim result == spot or (pauses.has(result) and lies_between(result, spot.start, spot.end))
  claim if past_limit(spot, strain, leeway) > 0 { past_limit(result, strain, leeway) > 0 }
  claim past_limit(result, strain, leeway) >= past_limit(spot, strain, leeway) - 100 * slack

  for pause in pauses {
    if not spot.holds(pause) { continue }

    own = miss(pause, strain, leeway)
    rest = miss(spot, strain, leeway) - own
    if rest < own and rest <= 100 * slack { return pause }
  }

  spot
}

spec fn is_culprit(pause: Spot, spot: Spot, strain: Strain, slack: Size, leeway: Leeway) -> Bool {
  own = past_limit(pause, strain, leeway)
  rest = past_limit(spot, strain, leeway) - own
  lies_between(pause, spot.start, spot.end) and rest < own and rest <= 100 * slack
}

// By how much a spot is past its limits, going by its two ends, in hundredths of a sample.
pub fn miss(spot: Spot, strain: Strain, leeway: Leeway) -> Int {
  proved require spot.start.retake <= spot.end.retake
  claim result == past_limit(spot, strain, leeway)

  proof paused_adds_up(leeway.pauses, spot.start.retake, spot.end.retake)
  paused = leeway.paused_before(spot.end.retake) - leeway.paused_before(spot.start.retake)
  spoken = spot.end.retake - spot.start.retake - paused
  original = spot.end.original - spot.start.original
  Leeway { speech, pause, .. } = leeway
  match strain {
    :too_long => spoken * speech.shortest_percent + paused * pause.shortest_percent - original * 100
    :too_short => original * 100 - spoken * speech.longest_percent - paused * pause.longest_percent
  }
}

// The claims' own measure of that, so that a slip in `miss` can't change them too.
pub spec fn past_limit(spot: Spot, strain: Strain, leeway: Leeway) -> Int {
  wanted = 100 * (spot.end.original - spot.start.original)
  if strain is :too_long {
    leeway.shortest(spot.start.retake, spot.end.retake) - wanted
  } else {
    wanted - leeway.longest(spot.start.retake, spot.end.retake)
  }
}

// A landmark may be heard within `reach` samples of its place, and inside the original.
spec fn earliest(landmark: Landmark, reach: Size) -> Int { max(landmark.original - reach, 0) }

spec fn latest(landmark: Landmark, reach: Size, original_size: Size) -> Int {
  min(landmark.original + reach, original_size)
}

// By how much the retake between two landmarks misses wherever they may be heard, in hundredths of
// a sample. It's zero or less if there's no such miss.
spec fn out_of_reach(
  first: Landmark,
  last: Landmark,
  strain: Strain,
  reach: Size,
  original_size: Size,
  leeway: Leeway,
) -> Int {
  match strain {
    :too_long => leeway.shortest(first.retake, last.retake)
      - 100 * (latest(last, reach, original_size) - earliest(first, reach))
    :too_short => 100 * (earliest(last, reach) - latest(first, reach, original_size))
      - leeway.longest(first.retake, last.retake)
  }
}

// Whether no two landmarks are missed by more than `bound`.
spec fn none_misses_by_over(
  bound: Int,
  landmarks: [Landmark],
  reach: Size,
  original_size: Size,
  leeway: Leeway,
) -> Bool {
  every last in 0..landmarks.size {
    every first in 0..last {
      out_of_reach(landmarks[first], landmarks[last], :too_long, reach, original_size, leeway)
          <= bound
        and out_of_reach(
          landmarks[first],
          landmarks[last],
          :too_short,
          reach,
          original_size,
          leeway,
        ) <= bound
    }
  }
}

// Whether the limits let every two landmarks be put within `reach` samples of their places.
pub spec fn can_be_fitted(
  landmarks: [Landmark],
  reach: Size,
  original_size: Size,
  leeway: Leeway,
) -> Bool {
  none_misses_by_over(0, landmarks, reach, original_size, leeway)
}

pub proof fn more_leeway_fits_too(
  landmarks: [Landmark],
  reach: Size,
  original_size: Size,
  leeway: Leeway,
  wide: Limits,
) {
  require are_usable(landmarks, original_size), are_apart(leeway.pauses)
  require wide.shortest_percent <= leeway.pause.shortest_percent
  require wide.longest_percent >= leeway.pause.longest_percent

  spec wider = Leeway { ..leeway, pause: wide }
  claim if can_be_fitted(landmarks, reach, original_size, leeway) {
    can_be_fitted(landmarks, reach, original_size, wider)
  }
}

// Whether the markers cover all the landmarks, and put each within `reach` samples of its place.
pub spec fn keeps_in_sync(
  markers: [Marker],
  landmarks: [Landmark],
  reach: Size,
  original_size: Size,
) -> Bool {
  markers.size > 0
    and landmarks.size > 0
    and markers[0].retake == landmarks[0].retake
    and markers[markers.size - 1].retake == landmarks[landmarks.size - 1].retake
    and every i in 1..markers.size {
      every landmark in landmarks {
        if markers[i - 1].retake <= landmark.retake <= markers[i].retake {
          puts_between(
            markers[i - 1],
            markers[i],
            landmark.retake,
            earliest(landmark, reach),
            latest(landmark, reach, original_size),
          )
        }
      }
    }
}

// Whether a spot is the worst one, or a pause inside it that misses by at most twice `reach` less.
pub spec fn is_to_blame(
  spot: Spot,
  strain: Strain,
  landmarks: [Landmark],
  pauses: [Spot],
  reach: Size,
  original_size: Size,
  leeway: Leeway,
) -> Bool {
  any worst: Spot {
    is_worst(worst, strain, landmarks, reach, original_size, leeway)
      and (spot == worst or (pauses.has(spot) and lies_between(spot, worst.start, worst.end)))
      and past_limit(spot, strain, leeway) >= past_limit(worst, strain, leeway) - 100 * 2 * reach
  }
}

// Whether a spot runs between two landmarks that are missed by as much as any two are.
spec fn is_worst(
  spot: Spot,
  strain: Strain,
  landmarks: [Landmark],
  reach: Size,
  original_size: Size,
  leeway: Leeway,
) -> Bool {
  any last in 0..landmarks.size {
    any first in 0..last {
      spot.start.retake == landmarks[first].retake
        and spot.start.original == landmarks[first].original
        and spot.end.retake == landmarks[last].retake
        and spot.end.original == landmarks[last].original
        and none_misses_by_over(
          out_of_reach(landmarks[first], landmarks[last], strain, reach, original_size, leeway),
          landmarks,
          reach,
          original_size,
          leeway,
        )
    }
  }
}

// Pauses that have speech's limits don't move the worst spot, even where two are as bad.
pub proof fn same_misfit(
  landmarks: [Landmark],
  size: Size,
  tolerances: Tolerances,
  limits: Limits,
  pauses: [PauseSpan],
) {
  require landmarks.size >= 2, are_usable(landmarks, size), lie_between(pauses, landmarks)

  spec paused = Leeway { speech: limits, pause: limits, pauses }
  claim if fit(landmarks, size, tolerances, paused) fails a
      and fit(landmarks, size, tolerances, Leeway.even(limits)) fails b {
    a == b
  }

  even_leeway(limits, pauses)
  if windows_for(landmarks, tolerances.sync, size, paused) returns x
      and windows_for(landmarks, tolerances.sync, size, Leeway.even(limits)) returns y {
    prove x == y
  }
}
