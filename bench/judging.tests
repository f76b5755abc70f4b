import ./voice { Delivery, as_samples, paced, read_script, speak }

// Its words are the phones 0..4, 5..9 and 10..15.
const line = read_script("Sori mesa lunis")

fn takes_of(retaken: [Phone], truth: Truth) -> Takes {
  original = speak(line, Delivery { seed: 1 })
  Takes { original, retake: speak(retaken, Delivery { seed: 2 }), which: :retake, truth }
}

test "markers are graded by the change of sound that they miss the most" {
  (error_ms, outcome) = each((0, Outcome.right), (70, Outcome.near), (-150, Outcome.far))
  var takes = takes_of(line, :fits)
  takes.original.boundaries[8] += as_samples(error_ms)
  expect takes.outcome() == outcome
}

test "a refusal is graded by its reason and its spot" {
  dragging = paced(line, 10, 15, percent: 200)
  (first_word, last_word) = (PhoneRun { from: 0, to: 4 }, PhoneRun { from: 10, to: 15 })
  expect takes_of(dragging, :drags(last_word)).outcome() == :right
  expect takes_of(dragging, :drags(first_word)).outcome() == :far
  expect takes_of(dragging, :differs(last_word)).outcome() == :misnamed
  expect takes_of(dragging, :fits).outcome() == :wrong
  expect takes_of(line, :drags(last_word)).outcome() == :wrong
}
