# Reviews

## 2027-01-07, of commit e916714
I called the library from Rust with a synthesizer of my own, and from Stet with the project's. No real recording was at hand.

These showed nothing wrong:
- Eleven rates from 8 to 96 kHz, voices from 85 to 300 Hz, gains of 1e-30 and 1e30, a constant offset, mains hum, noise gates, coarse samples, five minutes of lead-in, and pauses of up to a minute.
- A line said twice, and a sentence or a repeated word too many or too few. All were refused, though up to 1 in 12 as too long or too short.
- 30,000 random pairs of words, noises, tones and silence. None ended in an error.
- Milliseconds against samples, on 1,800 lines at tight limits. No time moved by over 2 ms, and no span changed its kind.
- The small caller, on files that were empty, cut short, missing, the same twice, or at two rates.

### Bugs
All use bench/voice.stet and `align` with limits of 75% and 130%, at 16 kHz unless it says otherwise. For a seed `s`, the original is `Delivery { seed: s, lead_ms: 600 }`, and the retake is `Delivery { seed: s + 1, pitch_hz: 215.0, lead_ms: 100, tail_ms: 500 }`. Counts are for the seeds 1 to 100. Markers are (retake, original).

**1. After a shouted word, a retake that lacks its last word gets markers, and a good one is refused.** The line is `mora`, a pause of 400 ms, and `softened(read_script("lunis Sori mesa"), 15.0)`, as in "Stop! Put that down." The original has `with_noise(below_db: 30.0)`.
- With seed 20, the retake ends after `Sori`. It should sound different at `mesa` (rules 10 and 15), which lasts 460 ms and is 11 dB below the line's mean power, on a quiet set. It gets the markers (1600, 9600) and (9200, 17200), which cover only the shout, and no warning. The calls with pause limits and in milliseconds do the same. 25 of 100 get markers, and 19 at 48 kHz. With seed 25, every word of the original is within 14 dB of the line.
- With seed 40, the retake has the same words and the same timing, so it should be fitted (rule 4). It "sounds different" at 35,800 to 49,600 in the original, where the two words are 11 and 7 dB below the line. 13 of 100 are refused, and 26 at 48 kHz.
- With 12 dB in place of 15, neither happens at 16 kHz. At 48 kHz, 1 gets markers and 4 are refused.

**2. A good retake is refused if a soft hiss starts during the original,** as when a fan comes on. The line is `Sori mesa`, a pause of 500 ms, and `lunis mora`, with the same timing in both takes. The original has `with_noise(below_db: 60.0)`, and then `with_sound(white_noise(size - 24_000, s), 24_000, 30.0)`, where `size` is its number of samples.
- It should be fitted (rule 4). Its noise is never within 30 dB of the line, so it's a quiet set throughout. With the same hiss from sample 0, all 100 are fitted.
- With seed 1, it "sounds different" at 26,000 to 29,800 (34,000 to 37,800 in the original). 55 of 100 are refused.

**3. A good retake of a few short words is refused.** The line is `hi` three times, with pauses of 300 ms, at 48 kHz. The original has `with_noise(below_db: 30.0)`.
- It should be fitted (rules 4 and 14). Both takes have all three words, each 230 ms long, with the same timing, on a quiet set.
- With seed 6, it "sounds different" at 60,500 to 67,000 (92,000 in the original), as if the original lacked the last word. 13 of 100 are refused. So are 11 of 100 where the whole line is `du`. README.md gives 1 of 400 for short words that stand alone.

**4. A long cry is said to have no speech.** The line is `n`, and then `o` held for 8 s. The original has `with_noise(below_db: 30.0)`.
- It should be fitted (rule 4). The retake has 600 ms of quiet around it, so it isn't the "syllable with no quiet" of README.md's limits.
- With seed 1, the answer is "there's no speech in the retake". All 100 are refused. Held for 5 s, all are fitted.

### Known gaps, for the owner to decide
README.md or NOTES.md names each of these. I saw them all, and none comes with a warning.
- **Another word in the same rhythm gets markers.** With seed 1 on a quiet set, `Sori lasa lunis` is fitted to `Sori mesa lunis`.
- **A missing last word gets markers if it's soft, or in loud noise.** With seed 1, `Sori mesa` is fitted to an original that goes on with `mora` 25 dB softer, and to `Sori mesa lunis` in hiss 5 dB below the line.
- **Milliseconds can lose the marks on pauses, at wider limits than the 99% that README.md names.** With 97% and 103% for speech and pauses alike, and a retake of two minutes that's 3% slow throughout, spans were joined in all 11 fits. At 99% and 101%, that happened in 1 of 12 fits of just 30 s. This is NOTES.md's open question. I didn't reach the error that it also names.
