import ./spectrum { spectra }
import /bench/voice { Delivery, Recording, Phone, paced, read_script, speak, tone }

fn noise_in(recording: Recording) -> Spectrum { steady_noise(spectra(recording.samples, 16_000)) }

test "the noise under a line is found, however much of the take is quieter" {
  noisy = speak(read_script("sala miS"), Delivery { seed: 1 }).with_noise(below_db: 20.0)
  lead_in = spectra(noisy.samples, 16_000)[2..22]
  found = noise_in(noisy.padded(each(0, 10_000), 0).with_noise(below_db: 70.0))
  for band in 0..band_count {
    mean = lead_in.sum(spectrum => spectrum[band]) / F64(lead_in.size)
    expect found[band] > mean / 2.0

    // This line never leaves the low bands alone for long, so there its softest sound may count.
    if band >= 10 { expect found[band] < 2.0 * mean }
  }
}

test "a held vowel isn't noise" {
  held = speak(paced(read_script("a"), 0, 1, percent: 700), Delivery { seed: 1 })
  expect noise_in(held).all(power => power == 0.0)
}

test "a last hum isn't noise, however long it's held" {
  phones = read_script(each("ba", "muda")) + [Phone { letter: 'm', ms: 900 }]
  recording = speak(phones, Delivery { seed: 1 })
  hum = spectra(recording.samples, 16_000)[recording.boundaries[phones.size] / 200 - 10]
  expect noise_in(recording)[0] < hum[0] / 100.0
}

test "a room's hum is noise, even if the take is quieter around it" {
  dry = speak(read_script("sala miS"), Delivery { seed: 1, lead_ms: 500, tail_ms: 500 })
  humming = dry.with_sound(tone(dry.samples.size, hz: 240.0), at: 0, below_db: 25.0)
  hum = spectra(humming.samples, 16_000)[10]
  expect noise_in(humming.padded(2000, 2000).with_noise(below_db: 70.0))[0] > hum[0] / 2.0
}
