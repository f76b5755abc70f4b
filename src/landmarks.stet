// The moments that hearing pairs in the two takes, and the parts of the line between them.

import ./timing { GridPosition, Marker, PauseSpan, are_apart }

// A moment where the same change of sound was found in both takes.
pub data Landmark { retake: GridPosition, original: Size }

// A part of the line, from one pair of moments to another.
pub data Spot { start: Marker, end: Marker }

// Whether a spot lies from one pair of moments to another, and runs backward in neither take.
pub spec fn lies_between(spot: Spot, from: Marker, to: Marker) -> Bool {
  from.retake <= spot.start.retake <= spot.end.retake <= to.retake
    and from.original <= spot.start.original <= spot.end.original <= to.original
}

// Whether a spot runs backward in neither take, and lies inside both.
pub spec fn lies_inside(spot: Spot, original: [F32], retake: [F32]) -> Bool {
  spot.start.retake <= spot.end.retake <= retake.size
    and spot.start.original <= spot.end.original <= original.size
}

// How many samples longer the spot is in the retake than in the original.
pub fn surplus(spot: Spot) -> Int {
  (spot.end.retake - spot.start.retake) - (spot.end.original - spot.start.original)
}

pub fn Spot.holds(self, part: Spot) -> Bool {
  @start.retake <= part.start.retake <= part.end.retake <= @end.retake
    and @start.original <= part.start.original <= part.end.original <= @end.original
}

// Whether the landmarks run forward in the retake, and lie in order inside the original.
pub spec fn are_usable(landmarks: [Landmark], original_size: Int) -> Bool {
  every last in 0..landmarks.size {
    landmarks[last].original <= original_size and every first in 0..last {
      landmarks[first].retake < landmarks[last].retake
        and landmarks[first].original <= landmarks[last].original
    }
  }
}

// Whether the pauses come in order, and each lies between one landmark and the next. A pause is one
// straight span, which a landmark inside it might have to bend.
pub spec fn lie_between(pauses: [PauseSpan], landmarks: [Landmark]) -> Bool {
  are_apart(pauses) and every pause in pauses {
    landmarks.size > 0
      and landmarks[0].retake < pause.start
      and pause.end < landmarks[landmarks.size - 1].retake
      and every landmark in landmarks {
        landmark.retake < pause.start or pause.end < landmark.retake
      }
  }
}

pub fn Landmark.marker(self) -> Marker { Marker { retake: @retake, original: @original } }

// The index of the first landmark that's after the retake's sample `at`.
pub fn next_landmark(landmarks: [Landmark], at: Size) -> Size {
  landmarks.partition_point(landmark => landmark.retake <= at)
}

// The part of the retake's samples `start..end` that's between two landmarks, and what the original
// has left for it if the speech beside it keeps its pace.
pub fn spot_between(before: Landmark, after: Landmark, start: Int, end: Int) -> Spot {
  (lead, tail) = (max(start - before.retake, 0), max(after.retake - end, 0))
  from = min(before.original + lead, after.original)
  Spot {
    start: Marker { retake: before.retake + lead, original: from },
    end: Marker { retake: after.retake - tail, original: max(after.original - tail, from) },
  }
}
