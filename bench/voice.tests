test "a take has its sound between its boundaries" {
  recording = speak(read_script("sa"), Delivery { seed: 1, lead_ms: 100, tail_ms: 200 })
  expect recording.boundaries == [1600, 3040, 5280]
  expect recording.samples[..1600].all(sample => sample == 0.0)
  expect recording.samples[1600..3040].any(sample => sample > 0.01)
  expect recording.samples[3040..5280].any(sample => sample > 0.1)
  expect recording.samples[7000..].all(sample => sample.abs() < 0.0001)
}

test "a stop is silent until its burst" {
  recording = speak(read_script(each("apa", "ata", "aka")), Delivery { seed: 1 })
  stop = recording.samples[recording.boundaries[1]..recording.boundaries[2]]
  expect 100.0 * mean_power(stop[as_samples(48)..as_samples(58)])
    < mean_power(stop[as_samples(70)..])
}

test "a softened word has just that much less power" {
  (word, delivery) = (read_script("sati"), Delivery { seed: 1 })
  (full, soft) = (speak(word, delivery), speak(softened(word, below_db: 20.0), delivery))
  expect (mean_power(full.samples) / mean_power(soft.samples) - 100.0).abs() < 0.01
}

test "natural lines have every consonant, and few gaps between their words" {
  var rng = random.new(1)
  letters = natural_line(edit rng, words: 100).map(phone => phone.letter)
  expect "lrmnsSptkbdfh".bytes.all(letter => letters.has(letter))
  expect 15 <= letters.count(letter => letter == ' ') <= 45
}
