import random
import ./bench/judging { loosest, misses_ms, rigid, usual }
import ./bench/staging { LineEnd, Location, heard_at, joined_at, with_pause }
import ./bench/trials { Trial, drawn_takes }
import ./bench/voice {
  Delivery, Phone, Recording, as_ms, as_samples, drawn_line, drawn_word, paced, read_script, speak,
  usual_rate,
}
import ./tests/answers { aligned, blames_pause, overlaps, refusal, worst_miss_ms }
import ./tests/takes {
  Buzz, Session, before_the_hiss, in_studio, line, lingering, on_set, takes_where,
}

test "a take that starts early and lingers on the last word is fitted with a few markers" {
  expect worst_miss_ms(on_set(line), lingering()) <= 20
  expect aligned(on_set(line), lingering()).size <= 5
}

test "a take matches itself with two markers, even if nothing may be stretched" {
  markers = aligned(on_set(line), on_set(line), rigid)
  expect markers.size == 2
  expect markers.all(marker => marker.retake == marker.original)
}

test "a quieter or louder take gets the same markers" {
  gain: F32 = each(1e-12, 0.001, 0.3, 32_768.0)
  markers = aligned(on_set(line), lingering())
  expect aligned(on_set(line), lingering().amplified(gain)) == markers
  expect aligned(on_set(line).amplified(gain), lingering()) == markers
}

test "gain changes neither the markers nor the refusal, whatever is said and wherever" {
  set_time_limit(120s)
  (trial, location) = (each(Trial.all), each(Location.all))
  var takes = drawn_takes(trial, location, seed: 10 * Int(trial) + Int(location))

  // These are powers of two, so that no sample is rounded. But the far end of a voice's tail is too
  // faint to be made any quieter, so both retakes lose it.
  (louder, quieter) = (takes.original.amplified(1024.0), takes.retake.amplified(1.0 / 4096.0))
  takes.retake = quieter.amplified(4096.0)
  why = refusal(takes.original, takes.retake)
  expect refusal(louder, quieter) == why
  if why is none {
    expect aligned(louder, quieter) == aligned(takes.original, takes.retake)
  }
}

test "a take that's 40 dB quieter still aligns after it's rounded to 16 bits" {
  var quiet = lingering().amplified(0.01)
  for edit sample in quiet.samples { sample = (sample * 32_768.0).round() / 32_768.0 }
  expect worst_miss_ms(on_set(line), quiet) <= 20
}

test "a noisy original with faint dither around it is fitted" {
  bare = before_the_hiss(line).with_noise(below_db: 20.0)
  original = bare.padded(500, 500).with_noise(below_db: 70.0)
  expect worst_miss_ms(original, lingering()) <= sync_tolerance_ms
}

test "a noisy original that fades in and out is fitted" {
  bare = speak(line, Delivery { seed: 1, lead_ms: 1000, tail_ms: 1000 }).with_noise(below_db: 20.0)
  expect worst_miss_ms(bare.faded(500, power: 2), lingering()) <= sync_tolerance_ms
}

type Handles = dither | softer_noise | fades | fades_up_to_the_line | cut_close

// Returns a noisy take of the phones, and the same take with quieter stretches around its line.
fn with_and_without(
  handles: Handles,
  phones: [Phone],
  edit rng: random.Rng,
) -> (Recording, Recording) {
  room_ms = if handles is :cut_close { 0 } else { rng.between(400, 900) }
  noise_db = F64(rng.between(15, 30))
  bare = speak(phones, Delivery { seed: rng.below(1000), lead_ms: room_ms, tail_ms: room_ms })
    .with_noise(below_db: noise_db)

  padded = bare.padded(rng.below(1500), rng.between(300, 1500))
  handled = match handles {
    :dither | :cut_close => padded.with_noise(below_db: F64(rng.between(60, 100)))
    :softer_noise => padded.with_noise(below_db: noise_db + 15.0)
    :fades => bare.faded(room_ms / 2, power: rng.between(1, 3))
    :fades_up_to_the_line => bare.faded(room_ms, power: rng.between(1, 3))
  }

  (handled, bare)
}

test "quieter stretches around the line, in either take, leave the fit as close as it was" {
  set_time_limit(120s)
  handles = each(Handles.all)
  var rng = random.new(100 * Int(handles) + each(0..10))
  phones = drawn_line(edit rng)
  (handled, bare) = with_and_without(handles, phones, edit rng)
  other = in_studio(paced(phones, 0, phones.size, percent: rng.between(90, 110)))

  // The two may differ by a frame.
  expect worst_miss_ms(handled, other) <= min(worst_miss_ms(bare, other) + 13, sync_tolerance_ms)
  expect worst_miss_ms(other, handled) <= min(worst_miss_ms(other, bare) + 13, sync_tolerance_ms)
}

test "a word that's early in one take and late in the other is fitted" {
  word = read_script("no")
  original = speak(word, Delivery { seed: 1, tail_ms: 8000 }).with_noise(below_db: 30.0)
  retake = speak(word, Delivery { seed: 2, pitch_hz: 215.0, lead_ms: 8000 })
  expect worst_miss_ms(original, retake) <= sync_tolerance_ms
}

test "a good retake is fitted wherever the quiet lies, around its words or between them" {
  set_time_limit(120s)

  // The longest takes are matched roughly at first.
  quiet_ms = each(3000, 12_000, 50_000)
  var rng = random.new(quiet_ms + each(0..6))
  (word_count, shift_ms) = (rng.between(1, 3), quiet_ms * [-1, 1][rng.below(2)] / 3)
  var first = List<Phone>(), second = List<Phone>()
  for i in 0..=word_count {
    // What one quiet stretch of the retake gains, the next loses.
    first.push(Phone { letter: ' ', ms: quiet_ms / 2 })
    second.push(Phone { letter: ' ', ms: quiet_ms / 2 + shift_ms * [1, -1][i % 2] })
    word = if i < word_count { drawn_word(edit rng, syllables: 1) } else { [] }
    first += word
    second += word
  }

  (original, retake) = (on_set(first), in_studio(second))
  markers = aligned(original, retake, Limits { shortest_percent: 50, longest_percent: 400 })
  expect misses_ms(markers, original, retake).all(miss => miss <= sync_tolerance_ms)
}

test "takes that are cut close to the line are fitted" {
  close = speak(line, Delivery { seed: 3, lead_ms: 0, tail_ms: 0 })
  expect worst_miss_ms(close, lingering()) <= 20
  expect worst_miss_ms(on_set(line), close) <= 20
}

test "every common sample rate works" {
  rate = each(8000, 22_050, 44_100, 48_000, 96_000)
  original = on_set(line, Session { rate })
  retake = speak(paced(line, 10, 15, percent: 128), Delivery { seed: 2, rate, lead_ms: 100 })
  expect worst_miss_ms(original, retake) <= 20
}

test "varied performances within the limits are all fitted" {
  set_time_limit(120s)
  seed = each(0..20)
  var rng = random.new(seed)
  var phones = copy line
  rng.shuffle(edit phones[1..14])
  original = speak(phones, Delivery { seed, pitch_hz: 130.0 }).with_noise(below_db: 25.0)
  for edit phone in phones { phone.ms = phone.ms * rng.between(82, 122) / 100 }
  retake = speak(phones, Delivery { seed: seed + 100, lead_ms: rng.below(900) })
  expect worst_miss_ms(original, retake) <= sync_tolerance_ms
}

test "a held vowel is squeezed as a whole, though no moment inside it can be matched" {
  held = paced(line, 6, 7, percent: 700)
  expect worst_miss_ms(on_set(held), in_studio(paced(held, 6, 7, percent: 130))) <= 20
}

// Whether a spot is the retake's phones `from..to`, to within `slack_ms` at each end.
fn is_at(spot: Spot, retake: Recording, from: Int, to: Int, slack_ms: Int = 40) -> Bool {
  slack = slack_ms * retake.rate / 1000
  (spot.start.retake - retake.boundaries[from]).abs() <= slack
    and (spot.end.retake - retake.boundaries[to]).abs() <= slack
}

test "the worse of two dragged words is pointed to, and wider limits fit both" {
  retake = in_studio(paced(paced(line, 0, 2, percent: 200), 10, 15, percent: 200))
  expect refusal(on_set(line), retake) is some(:too_long(spot)) and is_at(spot, retake, 10, 15)
  expect worst_miss_ms(on_set(line), retake, Limits { ..usual, shortest_percent: 45 }) <= 30
}

test "a rushed word is pointed to" {
  retake = in_studio(paced(line, 5, 9, percent: 50))
  expect refusal(on_set(line), retake) is some(:too_short(spot)) and is_at(spot, retake, 5, 9)
}

test "a retake that's too slow or too fast throughout has the whole line as its worst spot" {
  (slow, fast) =
    (in_studio(paced(line, 0, 15, percent: 170)), in_studio(paced(line, 0, 15, percent: 60)))
  expect refusal(on_set(line), slow) is some(:too_long(spot)) and is_at(spot, slow, 0, 15)
  expect refusal(on_set(line), fast) is some(:too_short(spot)) and is_at(spot, fast, 0, 15)
}

test "each end of a word may miss by the sync tolerance, and no more" {
  var phones = copy line
  phones[6].ms += 2 * sync_tolerance_ms - 20
  expect worst_miss_ms(on_set(line), in_studio(phones), rigid) <= sync_tolerance_ms

  phones[6].ms += 40
  expect aligned(on_set(line), in_studio(phones), rigid) fails :too_long(_)
}

test "the limits apply to a pause inside the line" {
  retake = in_studio(paced(line, 4, 5, percent: 500))
  expect refusal(on_set(line), retake) is some(:too_long(spot)) and is_at(spot, retake, 4, 5)
}

test "a long pause that only the retake has makes it too long" {
  phones = read_script("mesalu Sori")
  why = refusal(on_set(phones), in_studio(with_pause(phones, 4, ms: 1200)))
  expect blames_pause(why, :retake, 560, 1760)
}

test "a short pause that only the retake has makes it too long" {
  phones = read_script("mesaSori lunis")
  why = refusal(on_set(phones), in_studio(with_pause(phones, 4, ms: 300)))
  expect blames_pause(why, :retake, 560, 860)
}

test "a pause that only the original has makes the retake too short" {
  phones = read_script("mesalu Sori")
  why = refusal(on_set(with_pause(phones, 4, ms: 1200)), in_studio(phones))
  expect blames_pause(why, :original, 1060, 2260)
}

test "a pause that the limits can absorb is squeezed out" {
  phones = read_script("mesaSori lunis")

  // Both ends of the pause belong at one moment of the original.
  var original = on_set(phones)
  original.boundaries.insert(4, original.boundaries[4])
  retake = in_studio(with_pause(phones, 4, ms: 300))
  expect worst_miss_ms(original, retake, Limits { ..usual, shortest_percent: 1 })
    <= sync_tolerance_ms
}

// Two takes of the same words, where one has a pause from `from_ms` to `to_ms`.
data PausedTakes { original: Recording, retake: Recording, from_ms: Int, to_ms: Int }

// Draws a line, and a pause before any syllable but the first, which only `which` take has.
fn drawn_pause(which: Take, seed: Int) -> PausedTakes {
  var rng = random.new(1000 * Int(which) + seed)
  phones = drawn_line(edit rng)
  vowels = List.filled_by(phones.size, i => Int(i)).filter(i => "aeiou".has(phones[i].letter))
  at = vowels[rng.between(1, vowels.size - 1)] - 1
  (original, retake) =
    takes_where(which, with_pause(phones, at, ms: rng.between(200, 1500)), phones)
  odd = if which is :original { original } else { retake }
  PausedTakes { original, retake, from_ms: odd.start_ms(at), to_ms: odd.start_ms(at + 1) }
}

test "a pause that only one take has is blamed on the timing, and pointed to" {
  set_time_limit(120s)
  which = each(Take.all)
  takes = drawn_pause(which, seed: each(0..40))
  limits = each(usual, Limits { shortest_percent: 95, longest_percent: 105 }, rigid)
  why = refusal(takes.original, takes.retake, limits)
  expect blames_pause(why, which, takes.from_ms, takes.to_ms)
}

test "a pause isn't blamed for a word that drags more" {
  retake = in_studio(with_pause(paced(line, 10, 15, percent: 250), 2, ms: 300))
  expect refusal(on_set(line), retake) is some(:too_long(spot))
    and overlaps(spot, :retake, retake.start_ms(11), retake.start_ms(16))
}

test "a pause that only one take has is fitted in sync, if the limits can absorb it" {
  set_time_limit(120s)
  which = each(Take.all)
  takes = drawn_pause(which, seed: each(0..40))
  markers = aligned(takes.original, takes.retake, loosest)

  wanted = takes.original.middles_of_sounds()
  for i, middle in takes.retake.middles_of_sounds() {
    // Something has to be stretched across the original's pause, and that's a sound beside it.
    if which is :original and takes.from_ms - 100 < as_ms(wanted[i]) < takes.to_ms + 100 {
      continue
    }

    expect as_ms(heard_at(markers, middle) - wanted[i]).abs() <= sync_tolerance_ms
  }
}

test "a lingering word or a held vowel at either end is only a matter of timing" {
  set_time_limit(120s)
  (which, end) = (each(Take.all), each(LineEnd.all))
  var rng = random.new(1000 * Int(which) + 100 * Int(end) + each(0..10))
  phones = drawn_line(edit rng)
  word = drawn_word(edit rng, syllables: 2)
  slow = if rng.below(2) == 0 {
    paced(word, 0, 4, percent: 250)
  } else {
    paced(word, 3, 4, percent: 600)
  }

  (original, retake) =
    takes_where(which, joined_at(end, phones, slow, 90).0, joined_at(end, phones, word, 90).0)
  expect refusal(original, retake, loosest) is none
  expect refusal(original, retake) is not some(:sounds_different(_))
}

test "a last hum that's held for too long is pointed to" {
  (word, hum) = (read_script("ritiba"), Phone { letter: 'm', ms: 100 })
  why = refusal(on_set(word + [hum]), in_studio(word + [Phone { ..hum, ms: 900 }]))
  expect why is some(:too_long(spot)) and overlaps(spot, :retake, 790, 1690)
}

test "a take that's speech from its first sample to its last loses none of it" {
  phones = read_script(each("roni", "mima", "lomimo", "miSomira", "rirulino", "lemamiSa"))
  close = speak(phones, Delivery { seed: each(1..4), lead_ms: 0, tail_ms: 0 })
  expect worst_miss_ms(close, in_studio(phones)) <= sync_tolerance_ms
}

test "any sound at all gets markers or a spot inside the takes" (
  a: [Buzz],
  b: [Buzz],
  limits: Limits,
) {
  original = a.first_items(8).flat_map(buzz => buzz.samples())
  retake = b.first_items(8).flat_map(buzz => buzz.samples())
  markers = align(original, retake, 8000, limits) catch why {
    if why is :too_long(spot) | :too_short(spot) | :sounds_different(spot) {
      expect spot.start.retake <= spot.end.retake <= retake.size
      expect spot.start.original <= spot.end.original <= original.size
    }

    return
  }

  expect markers.size >= 2
}

test "a sample that isn't a number is named" {
  var broken = lingering()
  broken.samples[77] = each(F32.nan(), F32.infinity())
  expect aligned(broken, lingering()) fails :bad_sample(:original, 77)
  expect aligned(lingering(), broken) fails :bad_sample(:retake, 77)
}

test "a bad sample comes first, then no speech, then a different sound, and then the limits" {
  (nothing, broken) = (List.filled(as_samples(1000), F32(0)), [F32(0), F32.nan(), F32.nan()])
  expect align(nothing, broken, usual_rate, usual) fails :bad_sample(:retake, 1)
  expect align(broken, broken, usual_rate, usual) fails :bad_sample(:original, 1)
  expect align(nothing, nothing, usual_rate, usual) fails :no_speech(:original)

  dragging = paced(line, 0, 4, percent: 200)
  expect aligned(on_set(line), in_studio(dragging)) fails :too_long(_)
  expect aligned(on_set(line), in_studio(dragging[..9])) fails :sounds_different(_)
}

test "a refusal says what's wrong, and where" {
  spot = Spot { start: Marker { retake: 1, original: 2 }, end: Marker { retake: 3, original: 4 } }
  place = "at samples 1 to 3 (2 to 4 in the original)"
  expect "{Refusal.too_long(spot)}" == "the retake is too long {place}"
  expect "{Refusal.too_short(spot)}" == "the retake is too short {place}"
  expect "{Refusal.sounds_different(spot)}" == "the retake sounds different {place}"
  expect "{Refusal.no_speech(:original)}" == "there's no speech in the original"
  expect "{Refusal.bad_sample(:retake, 7)}" == "sample 7 of the retake isn't a finite number"
}
