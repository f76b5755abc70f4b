// Tells whether a spot that's past its limits is so because of its pauses, or of its words.

import ./conflicts { Strain }
import ./fitting { miss, past_limit }
import ./landmarks { Landmark, Spot, lies_between, next_landmark, spot_between, surplus }
import ./spectrum { SampleRate }
import ./timing { Leeway, PauseSpan }

// A pause may have left this much of its quiet to the speech at each end.
const margin_ms = 40

// A pause that only the original has lasts this long, with the bit of speech that's stretched
// across it.
const least_wait_ms = 200

pub type Blame = pause | words

// A spot that's `miss` samples past its limits, going by its two ends, and what's mostly to blame.
pub data Overrun { spot: Spot, miss: Size, blame: Blame }

// The `pauses` are those of either take, each with what the other take has in its place.
pub fn overrun_at(spot: Spot, strain: Strain, pauses: [Spot], leeway: Leeway) -> Overrun {
  proved require spot.start.retake <= spot.end.retake and past_limit(spot, strain, leeway) > 0
  claim result.spot == spot and is_measured(result, strain, leeway)
  claim blames_rightly(result, strain, pauses, leeway)

  whole = miss(spot, strain, leeway)
  own = pauses.sum(pause => if spot.holds(pause) { miss(pause, strain, leeway) } else { 0 })
  Overrun { spot, miss: whole.ceil_div(100), blame: if 2 * own > whole { :pause } else { :words } }
}

// Whether the spot really is past its limits, and the miss says by how much, rounded up.
pub spec fn is_measured(overrun: Overrun, strain: Strain, leeway: Leeway) -> Bool {
  overrun.miss > 0
    and 100 * (overrun.miss - 1) < past_limit(overrun.spot, strain, leeway) <= 100 * overrun.miss
}

// Whether a pause is blamed just if the spot's pauses make up more than half of its miss.
pub spec fn blames_rightly(
  overrun: Overrun,
  strain: Strain,
  pauses: [Spot],
  leeway: Leeway,
) -> Bool {
  own = pauses.sum(pause => {
    if lies_between(pause, overrun.spot.start, overrun.spot.end) {
      past_limit(pause, strain, leeway)
    } else {
      0
    }
  })

  (overrun.blame is :pause) == (2 * own > past_limit(overrun.spot, strain, leeway))
}

// Returns where the retake's `pauses` lie in both takes, and then each of the `uneven` ones that
// only the original has.
pub fn pause_spots(
  pauses: [PauseSpan],
  uneven: [Spot],
  landmarks: [Landmark],
  rate: SampleRate,
) -> List<Spot> {
  // Pauses with no landmark between them make one spot, since nothing shows how to part them.
  margin = rate * margin_ms / 1000
  own = pauses.chunks_by(pause => next_landmark(landmarks, pause.start)).map(run => {
    next = next_landmark(landmarks, run[0].start)
    (before, after) = (landmarks[next - 1], landmarks[next])
    spot_between(before, after, run[0].start - margin, run[run.size - 1].end + margin)
  })

  own + uneven.filter(spot => {
    surplus(spot) < 0
      and spot.end.original - spot.start.original >= rate * least_wait_ms / 1000
      and not pauses.any(pause => pause.start < spot.end.retake and spot.start.retake < pause.end)
  })
}
