// Goes from the moments that match to markers within the limits, or to the worst spot.

import ./conflicts { Strain, Window, excess, no_excess_over, worst_conflict }
import ./placing { in_order, place }
import ./splicing { spliced }
import ./thinning { ends_with_latest, meets_all, thin }
import ./timing {
  Fit, GridPosition, Leeway, Marker, PauseSpan, are_apart, keeps_own_limits, marks_pauses,
  paused_between,
}

// A moment where the same change of sound was found in both takes.
pub data Landmark { retake: GridPosition, original: Size }

// A part of the line, from one pair of moments to another.
pub data Spot { start: Marker, end: Marker }

// Whether a spot lies from one pair of moments to another, and runs backward in neither take.
pub spec fn lies_between(spot: Spot, from: Marker, to: Marker) -> Bool {
  from.retake <= spot.start.retake <= spot.end.retake <= to.retake
    and from.original <= spot.start.original <= spot.end.original <= to.original
}

// How many samples longer the spot is in the retake than in the original.
pub fn surplus(spot: Spot) -> Int {
  (spot.end.retake - spot.start.retake) - (spot.end.original - spot.start.original)
}

// The part of the retake that misses the limits by the most, and in which direction.
pub type Misfit = too_long(Spot) | too_short(Spot)

// Distances in samples. A landmark may never be heard more than `sync` from where it belongs, and a
// marker is left out only if that moves no landmark by more than `thinning`.
pub data Tolerances { sync: Size, thinning: Size }

// Returns markers that run from the first landmark to the last, and keep every one of them in sync.
pub fn fit(
  landmarks: [Landmark],
  original_size: Size,
  tolerances: Tolerances,
  leeway: Leeway,
) -> Fit fails Misfit {
  proved require landmarks.size >= 2 and are_usable(landmarks, original_size)
  proved require lie_between(leeway.pauses, landmarks)

  spec allowed = windows_around(landmarks, tolerances.sync, original_size, leeway)
  claim succeeds == can_be_fitted(landmarks, tolerances.sync, original_size, leeway)
  claim if succeeds {
    result.markers.size >= 2
      and result.markers[result.markers.size - 1].original <= original_size
      and ends_with_latest(result.markers)
      and keeps_own_limits(result, leeway.speech, leeway.pause)
      and marks_pauses(result, leeway.pauses)
      and keeps_in_sync(result.markers, landmarks, tolerances.sync, original_size, leeway)
  }

  claim if fails :too_long(spot) { past_limit(spot, :too_long, leeway) > 0 }
  claim if fails :too_short(spot) { past_limit(spot, :too_short, leeway) > 0 }
  claim if fails :too_long(spot) | :too_short(spot) {
    spot.start.retake < spot.end.retake <= landmarks[landmarks.size - 1].retake
      and spot.start.original <= spot.end.original <= original_size
  }

  claim if fails :too_long(spot) { is_worst(spot, :too_long, landmarks, allowed) }
  claim if fails :too_short(spot) { is_worst(spot, :too_short, landmarks, allowed) }

  windows =
    landmarks.map(landmark => window_around(landmark, tolerances.sync, original_size, leeway))
  if worst_conflict(windows) is some(worst) {
    spot = Spot { start: landmarks[worst.first].marker(), end: landmarks[worst.last].marker() }
    match worst.strain {
      :too_long => fail :too_long(spot)
      :too_short => fail :too_short(spot)
    }
  }

  positions = place(windows, landmarks.map(landmark => Int(landmark.original)))
  thin(spliced(windows, positions, leeway), tolerances.thinning, proof_only(leeway))
}

// Returns the pause in a spot that's to blame for its miss, or else the spot itself. Under tight
// limits, every span around a pause misses by about as much as the pause does, and which of them is
// the worst is down to chance. So a pause is blamed if the rest of the spot adds less than it does,
// and no more than `slack` samples.
pub fn narrowed(spot: Spot, pauses: [Spot], strain: Strain, slack: Size, leeway: Leeway) -> Spot {
  claim result == spot or (pauses.has(result) and lies_between(result, spot.start, spot.end))
  claim if past_limit(spot, strain, leeway) > 0 { past_limit(result, strain, leeway) > 0 }
  claim past_limit(result, strain, leeway) >= past_limit(spot, strain, leeway) - 100 * slack

  for pause in pauses {
    own = miss(pause, strain, leeway)
    rest = miss(spot, strain, leeway) - own
    if spot.holds(pause) and rest < own and rest <= 100 * slack { return pause }
  }

  spot
}

pub fn Spot.holds(self, part: Spot) -> Bool {
  @start.retake <= part.start.retake <= part.end.retake <= @end.retake
    and @start.original <= part.start.original <= part.end.original <= @end.original
}

// By how much a spot is past its limits, going by its two ends, in hundredths of a sample.
pub fn miss(spot: Spot, strain: Strain, leeway: Leeway) -> Int {
  paused = leeway.paused_before(spot.end.retake) - leeway.paused_before(spot.start.retake)
  spoken = spot.end.retake - spot.start.retake - paused
  original = spot.end.original - spot.start.original
  Leeway { speech, pause, .. } = leeway
  match strain {
    :too_long => spoken * speech.shortest_percent + paused * pause.shortest_percent - original * 100
    :too_short => original * 100 - spoken * speech.longest_percent - paused * pause.longest_percent
  }
}

// The claims' own measure of that, so that a slip in `miss` can't change them too.
pub spec fn past_limit(spot: Spot, strain: Strain, leeway: Leeway) -> Int {
  paused = paused_between(leeway.pauses, spot.start.retake, spot.end.retake)
  spoken = spot.end.retake - spot.start.retake - paused
  wanted = 100 * (spot.end.original - spot.start.original)
  if strain is :too_long {
    spoken * leeway.speech.shortest_percent + paused * leeway.pause.shortest_percent - wanted
  } else {
    wanted - spoken * leeway.speech.longest_percent - paused * leeway.pause.longest_percent
  }
}

// Where each landmark may be heard: within `reach` samples of its place, and inside the original.
spec fn windows_around(
  landmarks: [Landmark],
  reach: Size,
  original_size: Size,
  leeway: Leeway,
) -> [Window] {
  landmarks.map(landmark => window_around(landmark, reach, original_size, leeway))
}

// Whether the limits let every two landmarks be put within `reach` samples of their places.
pub spec fn can_be_fitted(
  landmarks: [Landmark],
  reach: Size,
  original_size: Size,
  leeway: Leeway,
) -> Bool {
  no_excess_over(0, windows_around(landmarks, reach, original_size, leeway))
}

// Whether the markers cover all the landmarks, and put each within `reach` samples of its place.
pub spec fn keeps_in_sync(
  markers: [Marker],
  landmarks: [Landmark],
  reach: Size,
  original_size: Size,
  leeway: Leeway,
) -> Bool {
  markers.size > 0
    and landmarks.size > 0
    and markers[0].retake == landmarks[0].retake
    and markers[markers.size - 1].retake == landmarks[landmarks.size - 1].retake
    and meets_all(markers, windows_around(landmarks, reach, original_size, leeway))
}

// Whether a spot is the worst one, or a pause inside it that misses by at most twice `reach` less.
pub spec fn is_to_blame(
  spot: Spot,
  strain: Strain,
  landmarks: [Landmark],
  pauses: [Spot],
  reach: Size,
  original_size: Size,
  leeway: Leeway,
) -> Bool {
  any worst: Spot {
    is_worst(worst, strain, landmarks, windows_around(landmarks, reach, original_size, leeway))
      and (spot == worst or (pauses.has(spot) and lies_between(spot, worst.start, worst.end)))
      and past_limit(spot, strain, leeway) >= past_limit(worst, strain, leeway) - 100 * 2 * reach
  }
}

// Whether a spot runs between two landmarks whose windows are missed by as much as any two are.
spec fn is_worst(spot: Spot, strain: Strain, landmarks: [Landmark], windows: [Window]) -> Bool {
  landmarks.size == windows.size and any last in 0..landmarks.size {
    any first in 0..last {
      spot.start.retake == landmarks[first].retake
        and spot.start.original == landmarks[first].original
        and spot.end.retake == landmarks[last].retake
        and spot.end.original == landmarks[last].original
        and no_excess_over(excess(windows[first], windows[last], strain), windows)
    }
  }
}

// Whether the landmarks run forward in the retake, and lie in order inside the original.
pub spec fn are_usable(landmarks: [Landmark], original_size: Int) -> Bool {
  every last in 0..landmarks.size {
    landmarks[last].original <= original_size and every first in 0..last {
      landmarks[first].retake < landmarks[last].retake
        and landmarks[first].original <= landmarks[last].original
    }
  }
}

// Whether the pauses come in order, and each lies between one landmark and the next. A pause is one
// straight span, which a landmark inside it might have to bend.
pub spec fn lie_between(pauses: [PauseSpan], landmarks: [Landmark]) -> Bool {
  are_apart(pauses) and every pause in pauses {
    landmarks.size > 0
      and landmarks[0].retake < pause.start
      and pause.end < landmarks[landmarks.size - 1].retake
      and every landmark in landmarks {
        landmark.retake < pause.start or pause.end < landmark.retake
      }
  }
}

// The part of the original that's within `reach` samples of a landmark.
fn window_around(landmark: Landmark, reach: Size, original_size: Size, leeway: Leeway) -> Window {
  claim every at: Int {
    (result.earliest <= at <= result.latest)
      == (0 <= at <= original_size and (at - landmark.original).abs() <= reach)
  }

  claim result.retake == landmark.retake

  Window {
    retake: landmark.retake,
    squeezed: leeway.squeezed(landmark.retake),
    stretched: leeway.stretched(landmark.retake),
    earliest: max(landmark.original - reach, 0),
    latest: min(landmark.original + reach, original_size),
  }
}

fn Landmark.marker(self) -> Marker { Marker { retake: @retake, original: @original } }
