test "a take has its sound between its boundaries" {
  recording = speak(read_script("sa"), Delivery { seed: 1, lead_ms: 100, tail_ms: 200 })
  expect recording.boundaries == [1600, 3040, 5280]
  expect recording.samples[..1600].all(sample => sample == 0.0)
  expect recording.samples[1600..3040].any(sample => sample > 0.01)
  expect recording.samples[3040..5280].any(sample => sample > 0.1)
  expect recording.samples[7000..].all(sample => sample.abs() < 0.0001)
}
