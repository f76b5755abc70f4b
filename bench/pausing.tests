import ./voice { as_samples }

test "on a quiet set, each pause is one span that holds only quiet, or else it's blamed" {
  set_time_limit(120s)
  trial = each(PauseTrial.well_off, :strays, :too_far_off, :retake_only, :brief, :borderline)
  expect drawn_pauses(trial, :quiet_set, :silent, seed: each(0..12)).finding()
    == Finding { outcome: :right }
}

test "a span that takes in a word, or leaves too much quiet, is found out" {
  (shift_ms, takes_word, is_loose) = each((0, false, false), (60, true, false), (-60, false, true))
  var drawn = drawn_pauses(:well_off, :quiet_set, :silent, seed: 0)
  pause = drawn.takes.retake.phones.find_max_by(phone => phone.ms) else panic("there's a pause")
  drawn.takes.retake.boundaries[pause] += as_samples(shift_ms)
  finding = drawn.finding()
  expect (finding.takes_word, finding.is_loose) == (takes_word, is_loose)
}

test "a pause doesn't make up for a consonant that's held beside it, though no landmark parts them" {
  seed = each(17, 36, 47, 91, 116, 160, 190, 199)
  expect drawn_pauses(:lingering, :small_room, :silent, seed).finding().outcome != :wrong
}

test "a short word at full voice is no pause, though matching loses it in a loud hiss" {
  expect not drawn_pauses(:well_off, :loud_hiss, :silent, seed: 328).finding().takes_word
}

test "a pause neither takes in a word that trails off, nor makes up for one that lingers" {
  set_time_limit(120s)
  trial = each(PauseTrial.trailing_off, :lingers_trailing)
  seed = each(0..24)

  // At seed 14 the next word has the same vowel, and is more like the retake's held one.
  expect drawn_pauses(trial, :quiet_set, :silent, seed).finding()
    == Finding { outcome: if trial is :trailing_off and seed == 14 { :wrong } else { :right } }
}

test "steady noise that's 45 dB or more below the retake's line is quiet, whatever its color" {
  set_time_limit(120s)
  (trial, studio) = (each(PauseTrial.well_off, :retake_only), each(Studio.tone_60, :tone_45))
  expect drawn_pauses(trial, :quiet_set, studio, seed: each(0..16)).finding()
    == Finding { outcome: :right }
}
