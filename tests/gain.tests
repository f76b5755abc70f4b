// A quieter take aligns just as well as a loud one.

import /bench/judging { Takes, loosest }
import /bench/pausing { PauseTrial, drawn_pauses }
import /bench/staging { Location, Studio }
import /bench/trials { Trial, drawn_takes }
import ./answers { aligned, pairs_of, paused_fit, refusal, worst_miss_ms }
import ./recordings { line, lingering, on_set }

test "a quieter or louder take gets the same markers" {
  gain: F32 = each(1e-12, 0.001, 0.3, 32_768.0)
  markers = aligned(on_set(line), lingering())
  expect aligned(on_set(line), lingering().amplified(gain)) == markers
  expect aligned(on_set(line).amplified(gain), lingering()) == markers
}

test "gain changes neither the markers nor the refusal, whatever is said and wherever" {
  set_time_limit(120s)
  (trial, location) = (each(Trial.all), each(Location.all))
  var takes = drawn_takes(trial, location, seed: 10 * Int(trial) + Int(location))

  // These are powers of two, so that no sample is rounded. But the far end of a voice's tail is too
  // faint to be made any quieter, so both retakes lose it.
  (louder, quieter) = (takes.original.amplified(1024.0), takes.retake.amplified(1.0 / 4096.0))
  takes.retake = quieter.amplified(4096.0)
  why = refusal(takes.original, takes.retake)
  expect refusal(louder, quieter) == why
  if why is none {
    expect aligned(louder, quieter) == aligned(takes.original, takes.retake)
  }
}

test "a take that's 40 dB quieter still aligns after it's rounded to 16 bits" {
  var quiet = lingering().amplified(0.01)
  for edit sample in quiet.samples { sample = (sample * 32_768.0).round() / 32_768.0 }
  expect worst_miss_ms(on_set(line), quiet) <= 20
}

test "gain changes neither the markers nor their spans" {
  set_time_limit(120s)
  trial = each(PauseTrial.strays, :sigh, :soft_inside, :brief)
  Takes { original, retake, .. } =
    drawn_pauses(trial, :quiet_set, each(Studio.silent, :hiss_40), seed: 1).takes

  // These are powers of two, so that no sample is rounded.
  expect paused_fit(original.amplified(1024.0), retake.amplified(1.0 / 4096.0), loosest)
    == paused_fit(original, retake, loosest)
}

test "a retake gets the same markers if its samples are negated, or have an offset" {
  (sign, offset) = each((1.0, 0.0), (-1.0, 0.0), (1.0, 0.25))
  var retake = lingering()
  for edit sample in retake.samples { sample = F32(sign) * sample + F32(offset) }
  expect pairs_of(aligned(on_set(line), retake))
    == [(1800, 9800), (19_200, 27_200), (30_400, 36_000)]
}
