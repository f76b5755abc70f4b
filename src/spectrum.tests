fn tone(hz: F64, rate: SampleRate, length: Size) -> List<F32> {
  List.filled_by(length, i => F32((2.0 * pi * hz * F64(i) / F64(rate)).sin()))
}

fn loudest_band(hz: F64, rate: SampleRate) -> Int? {
  spectra(tone(hz, rate, rate / 20), rate)[2].find_max_by(power => power)
}

test "a tone lands in the same band at every full sample rate" {
  rate = each(16_000, 22_050, 44_100, 48_000, 96_000, 768_000)
  expect [250.0, 1000.0, 6700.0].map(hz => loudest_band(hz, rate)) == [0, 5, 19]
}

test "at telephone quality the bands end below the highest pitch that can be recorded" {
  expect loudest_band(3450.0, 8000) == 19
}

test "frames are about 10 ms apart" (rate: SampleRate) {
  expect 6 * rate <= 1000 * hop_size(rate) <= 14 * rate
}

test "a click is loudest in the frame that's centered on it" {
  var samples = List.filled(1000, F32(0))
  samples[600] = 1.0
  frames = spectra(samples, 8000)
  expect frames.size == 11
  expect frames.find_max_by(frame => frame[10]) == 6
}

test "a constant offset is silent, even at the ends of the take" {
  samples = List.filled(each(0, 1, 1000), F32(0.25))
  expect spectra(samples, 8000).all(frame => frame.all(power => power == 0.0))
}
