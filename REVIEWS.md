# Reviews

## 2027-01-07, of commit e916714
I called the library from Rust with a synthesizer of my own, and from Stet with the project's. No real recording was at hand.

These showed nothing wrong:
- Eleven rates from 8 to 96 kHz, voices from 85 to 300 Hz, gains of 1e-30 and 1e30, a constant offset, mains hum, noise gates, coarse samples, five minutes of lead-in, and pauses of up to a minute.
- A line said twice, and a sentence or a repeated word too many or too few. All were refused, though up to 1 in 12 as too long or too short.
- 30,000 random pairs of words, noises, tones and silence. None ended in an error.
- Milliseconds against samples, on 1,800 lines at tight limits. No time moved by over 2 ms, and no span changed its kind.
- The small caller, on files that were empty, cut short, missing, the same twice, or at two rates.

### Bugs
All use bench/voice.stet and `align` with limits of 75% and 130%, at 16 kHz unless it says otherwise. For a seed `s`, the original is `Delivery { seed: s, lead_ms: 600 }`, and the retake is `Delivery { seed: s + 1, pitch_hz: 215.0, lead_ms: 100, tail_ms: 500 }`. Counts are for the seeds 1 to 100. Markers are (retake, original).

**1. After a shouted word, a retake that lacks its last word gets markers, and a good one is refused.** The line is `mora`, a pause of 400 ms, and `softened(read_script("lunis Sori mesa"), 15.0)`, as in "Stop! Put that down." The original has `with_noise(below_db: 30.0)`.
- With seed 20, the retake ends after `Sori`. It should sound different at `mesa` (rules 10 and 15), which lasts 460 ms and is 11 dB below the line's mean power, on a quiet set. It gets the markers (1600, 9600) and (9200, 17200), which cover only the shout, and no warning. The calls with pause limits and in milliseconds do the same. 25 of 100 get markers, and 19 at 48 kHz. With seed 25, every word of the original is within 14 dB of the line.
- With seed 40, the retake has the same words and the same timing, so it should be fitted (rule 4). It "sounds different" at 35,800 to 49,600 in the original, where the two words are 11 and 7 dB below the line. 13 of 100 are refused, and 26 at 48 kHz.
- With 12 dB in place of 15, neither happens at 16 kHz. At 48 kHz, 1 gets markers and 4 are refused.

**2. A good retake is refused if a soft hiss starts during the original,** as when a fan comes on. The line is `Sori mesa`, a pause of 500 ms, and `lunis mora`, with the same timing in both takes. The original has `with_noise(below_db: 60.0)`, and then `with_sound(white_noise(size - 24_000, s), 24_000, 30.0)`, where `size` is its number of samples.
- It should be fitted (rule 4). Its noise is never within 30 dB of the line, so it's a quiet set throughout. With the same hiss from sample 0, all 100 are fitted.
- With seed 1, it "sounds different" at 26,000 to 29,800 (34,000 to 37,800 in the original). 55 of 100 are refused.

**3. A good retake of a few short words is refused.** The line is `hi` three times, with pauses of 300 ms, at 48 kHz. The original has `with_noise(below_db: 30.0)`.
- It should be fitted (rules 4 and 14). Both takes have all three words, each 230 ms long, with the same timing, on a quiet set.
- With seed 6, it "sounds different" at 60,500 to 67,000 (92,000 in the original), as if the original lacked the last word. 13 of 100 are refused. So are 11 of 100 where the whole line is `du`. README.md gives 1 of 400 for short words that stand alone.

**4. A long cry is said to have no speech.** The line is `n`, and then `o` held for 8 s. The original has `with_noise(below_db: 30.0)`.
- It should be fitted (rule 4). The retake has 600 ms of quiet around it, so it isn't the "syllable with no quiet" of README.md's limits.
- With seed 1, the answer is "there's no speech in the retake". All 100 are refused. Held for 5 s, all are fitted.

### Known gaps, for the owner to decide
README.md or NOTES.md names each of these. I saw them all, and none comes with a warning.
- **Another word in the same rhythm gets markers.** With seed 1 on a quiet set, `Sori lasa lunis` is fitted to `Sori mesa lunis`.
- **A missing last word gets markers if it's soft, or in loud noise.** With seed 1, `Sori mesa` is fitted to an original that goes on with `mora` 25 dB softer, and to `Sori mesa lunis` in hiss 5 dB below the line.
- **Milliseconds can lose the marks on pauses, at wider limits than the 99% that README.md names.** With 97% and 103% for speech and pauses alike, and a retake of two minutes that's 3% slow throughout, spans were joined in all 11 fits. At 99% and 101%, that happened in 1 of 12 fits of just 30 s. This is NOTES.md's open question. I didn't reach the error that it also names.

## 2027-01-07, of commit 4c6ef99
This looked where the review above didn't: at words that change in level, the retake's own room, pause limits, and unusual voices and paces. I called the library from Stet with the project's synthesizer, and through the small caller. No real recording was at hand.

These showed nothing wrong, or at most 6 wrong answers of 100:
- Retakes at half and twice the pace, and slow or fast speech in both takes.
- Whispered lines, lines of vowels or hums alone, and a dull, thin or telephone-like original.
- Pauses that change places, eight words with pauses between them, and a retake with mains hum or a click in its pause.
- Cue beeps, thuds, rows of knocks, a clap at the first sample, and a thousand footsteps in each take.
- A take against a delayed and quieter copy of itself, and half an hour against itself, which took 7 s.
- The small caller, on files with six channels, extensible headers and extra chunks of odd sizes, and on limits out of range.

### Bugs
The takes, limits and counts are as in the review above, but at 48 kHz unless it says otherwise. Each original has `with_noise(below_db: 30.0)`.

**5. A last word that lingers and trails off gets markers that leave it out of sync.** The line is `Sori mes` and then `i`, which lasts 200 ms in the original and 600 ms in the retake. The retake's `i` fades evenly in decibels from its start to its end, by 12 dB, and what follows stays at that gain.
- It should be too long at that word (rules 2, 3 and 15), as all 100 are with no fade. This is the case that SPEC.md opens with.
- With seed 7, it gets the markers (5500, 31250), (21000, 45000) and (57000, 81000), and no warning. The word goes on to 75,360, so she's heard for 400 ms after the lips stop. What's left outside the markers is only 6 dB below the line's mean power.
- With seed 9, it "sounds different" at 69,500 to 75,000. It still does with limits of 20% and 500%, where it should be fitted (rule 4).

| The word fades by | Gets markers | "Sounds different" | At 16 kHz |
|-|-:|-:|-:|
| 12 dB | 12 | 8 | 6 and 5 |
| 15 dB | 25 | 33 | 12 and 19 |
| 20 dB | 48 | 44 | 21 and 55 |

- It also happens before a pause. Go on with 800 ms of quiet and `lunis mora` in both takes, unfaded, and give pause limits of 25% and 400%. With a fade of 20 dB, 35 of 100 get markers, and with seed 3 the word ends 347 ms late.
- It also happens if the original is the take that trails off (27 get markers at 20 dB), and with a voice made of harmonics, as the small caller's is (all five vowels got markers at 20 dB).

**6. With pause limits, a faint, low room tone in the retake costs a good retake.** The line is `Sori mesa`, a pause, and `lunis mora`. The pause lasts 300 ms in the original and 1 s in the retake, and its limits are 25% and 400%. The retake has `with_sound(dulled(dulled(white_noise(size, s), 150.0, rate), 150.0, rate), 0, 60.0)`, a steady rumble 60 dB below the line, as from ventilation.
- It should be fitted, with one pause span that leaves at most 40 ms at each end (rules 4 and 26). README.md leaves more to the speech only for noise within about 37 dB of the line. With white noise at 60 dB, all 100 are right.
- With seed 2, it's too long at 53,500 to 101,500, "where the pause misses by 5,400 samples". 33 of 100 are refused, and 26 at 16 kHz.
- Another 60 leave more than 40 ms of the quiet as speech. With seed 1, the pause starts at 53,280, and its span at 60,800, which is 157 ms later.
- With a pause of 600 ms in the original and 200 ms in the retake, 14 are refused as too short, and 7 split the pause into two spans.
- It's milder if the noise is dulled just once, as in `with_rumble`: none is refused, and 14 leave too much. With white noise at 70 dB added to the first rumble, 4 are refused and 46 leave too much.

**7. A clapperboard costs a good retake if the line has no voice, as in "Shh!"** The line is `S`, held for 600 ms in both takes. The original has 900 ms of lead-in, and `with_sound(white_noise(2400, s), 9600, -30.0)`, a clap of 50 ms that's 30 dB over the line and ends 650 ms before it.
- It should be fitted (rule 11), as all 100 are with no clap, with one of 25 dB, or if the line is `Sa`.
- With seed 1, it's "too long at samples 5500 to 33500 (10000 to 12000 in the original)", which pairs the retake's word with the clap. All 100 are refused, and 42 at 16 kHz. With the clap in the retake, all 100 are too short.

### Known gaps, for the owner to decide
README.md names each of these, and the review above doesn't list them. The first three come with no warning.
- **A held last consonant gets markers.** After `Sori mesa`, an `S` lasts 100 ms in the original and 600 ms in the retake. 86 of 100 get markers that stop before it, though none does at 16 kHz. With `s` it's 13, and with `f` all 100.
- **A pause span takes in a held, soft consonant,** so an editor that fills pauses with room tone would cut it out. With a pause of 500 ms in the original and 1 s in the retake, and then 300 ms of `f` and `unis mora`, all 100 spans take in the `f`.
- **A very soft word between two pauses can be 400 ms out.** In `Sori mesa lunis`, `mesa` is 23 dB below the line in both takes. The pauses around it last 400 and 800 ms in the original, and 800 and 400 ms in the retake. 36 of 100 get markers, and 77 at 16 kHz.
- **A good retake is refused if it opens with a soft "Shh".** The line is 500 ms of `S`, which comes out about 18 dB below the line, a pause of 400 ms, and `lunis mora`. 41 of 100 sound different. That's far more than README.md's 11 of 400 for a soft end word. With the `S` set to 14 dB below the line, none is refused.
- **Hiss in the retake takes away most of what pause limits give.** With bug 6's takes, and white noise 30 dB below the line in place of the rumble, 94 of 100 are refused.
