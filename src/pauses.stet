// Decides which of the retake's quiet stretches are pauses, and gives each its span.

import ./counterpart { Counterpart }
import ./ignored { without_ignored }
import ./landmarks { Landmark, are_usable, lie_between, next_landmark }
import ./quiet { quiet_in }
import ./spectrum { SampleRate, hop_size }
import ./stretches { Stretch }
import ./timing { GridPosition, PauseSpan, grid_step }

// Quiet seems about 20 ms shorter than it is. So these tell 150 ms from 200, and 50 ms from 100.
const shortest_pause_ms = 155
const shortest_shared_ms = 55

// Returns the retake's pauses, between the first landmark and the last. `erased` says which of its
// frames were left out when the takes were matched.
pub fn pauses_in(
  original: [F32],
  retake: [F32],
  landmarks: [Landmark],
  erased: [Bool],
  rate: SampleRate,
) -> List<PauseSpan> {
  proved require landmarks.size >= 2 and are_usable(landmarks, Int.max_value())
  claim lie_between(result, landmarks)

  hop = hop_size(rate)
  line = Stretch {
    start: landmarks[0].retake / hop,
    end: landmarks[landmarks.size - 1].retake / hop + 1,
  }

  counterpart = Counterpart(original, landmarks, rate)
  bare = without_ignored(retake, line, erased, counterpart, rate)
  var is_landmark = List.filled(erased.size, false)
  for landmark in landmarks { is_landmark[landmark.retake / hop] = true }

  quiet = quiet_in(bare, is_landmark, rate)
    .filter(stretch => lasts(stretch.size() * hop, shortest_shared_ms, rate))

  var found = List<Stretch>()
  for run in quiet.chunks_by(stretch => counterpart.landmarks_around(stretch)) {
    total = run.sum(stretch => stretch.size() * hop)
    pauses = run.filter(stretch => {
      longest = max(stretch.size() * hop, counterpart.wait_for(stretch, total))
      lasts(longest, shortest_pause_ms, rate)
    })

    // With limits of its own, a pause would make up for that sound, and leave it far out of sync.
    if not pauses.is_empty() and not counterpart.differs_beside(pauses, bare.shares) {
      found += pauses
    }
  }

  spans_for(found, landmarks, hop)
}

fn lasts(samples: Int, ms: Int, rate: SampleRate) -> Bool { samples * 1000 >= ms * rate }

// Returns a span for each pause that's inside the line. It stops short of the landmarks around it.
fn spans_for(pauses: [Stretch], landmarks: [Landmark], hop: GridPosition) -> List<PauseSpan> {
  proved require are_usable(landmarks, Int.max_value())
  require hop > 0, every i in 1..pauses.size { pauses[i - 1].end < pauses[i].start < pauses[i].end }
  claim lie_between(result, landmarks)

  var spans = List<PauseSpan>()
  for i, pause in pauses {
    invariant every span in spans { i > 0 and span.end <= pauses[i - 1].end * hop }

    (start, end) = (pause.start * hop, pause.end * hop)
    next = next_landmark(landmarks, (start + end) / 2)
    if next == 0 or next == landmarks.size { continue }

    // Stretching a pause would carry the edge of a word in it far out of sync, so it then keeps
    // clear of the next. If it's squeezed, there may be no room in the original for the quiet that
    // it leaves.
    (before, after) = (landmarks[next - 1], landmarks[next])
    is_stretched = after.original - before.original > after.retake - before.retake
    shift = (hop / 2).round_up(grid_step)
    from = max(if is_stretched { start } else { start - hop + shift }, before.retake + grid_step)
    to = min(if is_stretched { end - shift } else { end }, after.retake - grid_step)
    if from < to { spans.push(PauseSpan { start: from, end: to }) }
  }

  spans
}
