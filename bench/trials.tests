import /src/features { speech_range }
import /src/measured { Measured }
import /src/sounds { Calm }

test "on a quiet set, a good retake is in sync, and a long word or pause is pointed to" {
  set_time_limit(120s)
  trial = each(Trial.good, :lingering, :pause)
  expect drawn_takes(trial, :quiet_set, seed: each(0..40)).outcome() == :right
}

test "on a quiet set, short words that stand alone are all lined up, however many there are" {
  set_time_limit(120s)
  expect drawn_takes(:short_words, :quiet_set, seed: each(0..40)).outcome() == :right
}

test "on a quiet set, short sounds that are up to 40 dB louder than the line change nothing" {
  set_time_limit(120s)
  expect drawn_takes(:claps, :quiet_set, seed: each(0..40)).outcome() == :right
}

test "on a quiet set, a stray sound in a pause changes nothing, and a short word there is a word" {
  set_time_limit(120s)
  trial = each(Trial.strays_in_pause, :strays_in_long_pause, :word_in_pause, :late_word_in_pause)
  expect drawn_takes(trial, :quiet_set, seed: each(0..40)).outcome() == :right
}

test "on a quiet set, a knock of any length, color or level changes nothing, and hides nothing" {
  set_time_limit(120s)
  trial = each(Trial.knocks, :knock_in_pause, :knock_in_long_pause, :knocks_for_word)
  expect drawn_takes(trial, :quiet_set, seed: each(0..40)).outcome() == :right
}

test "on a quiet set, a breath of any color changes nothing, and hides nothing" {
  set_time_limit(120s)
  trial = each(Trial.sigh, :sigh_in_pause, :sigh_in_long_pause, :sigh_for_word, :sigh_for_end_word)
  seed = each(0..40)

  // The missing word of seed 2 is blamed on the timing with no breath there, too.
  expect drawn_takes(trial, :quiet_set, seed).outcome()
    == if trial is :sigh_for_word and seed == 2 { :misnamed } else { :right }
}

test "on a quiet set, a hum at either end is part of the line, if it's within 15 dB" {
  set_time_limit(120s)
  expect drawn_takes(:held_hum, :quiet_set, seed: each(0..40)).outcome() != :wrong
}

test "on a quiet set, a syllable at either end is part of the line, if it's within 15 dB" {
  set_time_limit(120s)
  seed = each(0..40)

  // Seed 19 has a "ki" after a long "i", and passes for the rest of that vowel.
  expect (drawn_takes(:end_syllable, :quiet_set, seed).outcome() == :wrong) == (seed == 19)
}

test "on a quiet set, a word that's softer in one take is lined up and held to the limits" {
  set_time_limit(120s)
  seed = each(0..40)
  expect drawn_takes(:softer_word, :quiet_set, seed).outcome() == :right

  // Two are refused as a different sound. At seed 5 the noise hides the soft word's last "t". At 29
  // the takes stress two like syllables so differently that one of them seems to be extra.
  expect drawn_takes(:lingering_louder, :quiet_set, seed).outcome()
    == if seed is 5 | 29 { :misnamed } else { :right }
}

test "markers that are given in noise or echo are never far out of sync" {
  set_time_limit(120s)
  expect drawn_takes(:good, each(Location.all), seed: each(0..20)).outcome() != :far
}

test "on a quiet set, a full word that's dropped or added anywhere gets no markers" {
  set_time_limit(120s)
  trial = each(Trial.full_end_word, :middle_word)
  expect drawn_takes(trial, :quiet_set, seed: each(0..40)).outcome() != :wrong
}

test "on a quiet set, a full word that's dropped or added anywhere in a long line is pointed to" {
  set_time_limit(120s)
  expect drawn_takes(:word_in_long_line, :quiet_set, seed: each(0..24)).outcome() == :right
}

test "a long line in a hall isn't taken for one on a quiet set, whose levels can be compared" {
  set_time_limit(120s)
  original = drawn_takes(:slow_long_line, :hall, seed: each(0..16)).original
  measured = Measured(original.samples, original.rate)
  expect speech_range(measured.spectra) is some(range)
    and not Calm(measured, range, original.rate).is_on_quiet_set(original.rate)
}

test "a clap in the echo of another isn't taken for a knock that dies away into the line" {
  expect drawn_takes(:claps, :small_room, seed: each(8, 44)).outcome() == :right
}

test "an end word that's nearly as soft as a breath is still a word, if both takes have it" {
  expect drawn_takes(:late_soft_word, :quiet_set_44k, seed: each(46, 239, 332)).outcome() == :right
  expect drawn_takes(:soft_word, :quiet_set_44k, seed: each(137, 326)).outcome() == :right
}

test "a grunt that sounds like the start of the line is no extra word" {
  expect drawn_takes(:strays, :quiet_set, seed: each(9, 265)).outcome() == :right
}

test "a grunt that sounds like a last syllable that stands apart is no extra word" {
  expect drawn_takes(:strays, :quiet_set, seed: each(858, 2379)).outcome() == :right
}

test "a last hum that's held gets no markers, though it outlasts the quiet around the line" {
  expect drawn_takes(:held_consonant, :quiet_set, seed: 79).outcome() == :right
}

test "a dark first word is lined up, though it barely clears the noise" {
  expect drawn_takes(:good, each(Location.loud_hiss, :rumble), seed: 305).outcome() == :right
}

test "a word that lingers in loud noise gets no markers, since they'd be far out of sync" {
  set_time_limit(120s)
  location = each(Location.loud_hiss, :rumble)
  expect drawn_takes(:lingering, location, seed: each(0..30)).outcome() != :wrong
}

test "on a quiet set, a word that trails off is lined up and held to the limits" {
  set_time_limit(120s)
  trial = each(Trial.vowel_trails_off, :word_trails_off, :lingers_trailing_off)
  seed = each(0..40)

  // At seed 6 the takes stress the held vowel so differently that it seems to be another word.
  expect drawn_takes(trial, :quiet_set, seed).outcome()
    == if trial is :lingers_trailing_off and seed == 6 { :misnamed } else { :right }
}

test "on a quiet set, a shout costs no good retake, and a word that one take lacks gets no markers" {
  set_time_limit(120s)
  seed = each(0..40)
  expect drawn_takes(:shout, :quiet_set, seed).outcome() == :right
  expect drawn_takes(:shout_and_lone_word, :quiet_set, seed).outcome() != :wrong
}

test "on a quiet set, lone syllables are fitted at every rate" {
  set_time_limit(120s)
  location = each(Location.quiet_set, :quiet_set_44k, :quiet_set_48k)
  expect drawn_takes(:syllables, location, seed: each(0..120)).outcome() == :right
}

test "on a quiet set, a lone syllable that only one take has gets no markers" {
  set_time_limit(120s)
  expect drawn_takes(:extra_syllable, :quiet_set, seed: each(0..60)).outcome() != :wrong
}

test "a faint noise that starts or stops anywhere in the original changes no verdict" {
  set_time_limit(120s)
  trial = each(Trial.good, :sigh, :shout, :lingering, :pause, :full_end_word)
  expect drawn_takes(trial, :passing_hiss, seed: each(0..24)).outcome() == :right
}

test "a swell of background voices isn't spread as a passing noise, where it would hide a word" {
  expect drawn_takes(:late_soft_word_in_pause, :voices, seed: 6).outcome() == :right
}
