// Decides which of the retake's quiet stretches are pauses, and gives each its span.

import ./blame { next_landmark }
import ./fitting { Landmark, are_usable, lie_between }
import ./ignored { without_ignored }
import ./loudness { Stretch }
import ./quiet { quiet_in }
import ./spectrum { SampleRate, hop_size }
import ./timing { GridPosition, PauseSpan, grid_step }

// Quiet seems about 20 ms shorter than it is. So these tell 150 ms from 200, and 50 ms from 100.
const shortest_pause_ms = 155
const shortest_shared_ms = 55

// Returns the retake's pauses, between the first landmark and the last. `erased` says which of its
// frames were left out when the takes were matched.
pub fn pauses_in(
  retake: [F32],
  landmarks: [Landmark],
  erased: [Bool],
  rate: SampleRate,
) -> List<PauseSpan> {
  proved require landmarks.size >= 2 and are_usable(landmarks, Int.max_value())
  claim lie_between(result, landmarks)

  hop = hop_size(rate)
  line = Stretch {
    start: landmarks[0].retake / hop,
    end: landmarks[landmarks.size - 1].retake / hop + 1,
  }

  var pauses = List<PauseSpan>()
  for quiet in quiet_in(without_ignored(retake, line, erased, rate), rate) {
    // The frame after the quiet may have only just missed the start of a word.
    (start, end) = (quiet.start * hop, quiet.end * hop - (hop / 2).round_up(grid_step))
    next = next_landmark(landmarks, (start + end) / 2)
    if next == 0 or next == landmarks.size { continue }

    (before, after) = (landmarks[next - 1], landmarks[next])
    pause = PauseSpan {
      start: max(start, before.retake + grid_step),
      end: min(end, after.retake - grid_step),
    }

    length = quiet.size() * hop
    wait = length + (after.original - before.original) - (after.retake - before.retake)
    least_ms = if wait * 1000 >= shortest_pause_ms * rate {
      shortest_shared_ms
    } else {
      shortest_pause_ms
    }

    if length * 1000 >= least_ms * rate and pause.start < pause.end { pauses.push(pause) }
  }

  pauses
}
