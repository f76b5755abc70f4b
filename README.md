# Fit the Retake
A library for a Rust dubbing editor. It lines up a rerecorded line with the original, and returns a few stretch markers that stay within the engineer's limits. If the takes can't be matched within them, it says why and points to the worst spot. The editor keeps the files and does the stretching.

## Try it
    stet build --lib rust retake.stet -o dist/rust
    cd hosts/rust
    cargo run --release -- 65 140

That fits two synthesized takes, letting each span end up from 65% to 140% of its length. The actor starts early and lingers on the last word:

      retake  original  stretch
     0.219 s   0.615 s      99%
     1.417 s   1.802 s      71%
     1.990 s   2.208 s

With `90 110` there's no fit:

    The retake drags from 1.344 s to 1.979 s (1.740 s to 2.198 s in the original). It would need 72%.

To fit your own takes, name two WAV files after the limits, with the original first.

## Call it
Build the crate to ship with `stet release retake.stet --lib rust -o dist/rust`, and add `stet_retake = { path = "dist/rust" }` to your dependencies.

```rust
use stet_retake::{align, stet, Limits, Refusal};

fn show_fit(original: &[f32], retake: &[f32]) {
    let limits = Limits { shortest_percent: 80, longest_percent: 125 };
    match align(original, retake, 48_000, &limits) {
        Ok(markers) => {
            for marker in markers {
                println!("play sample {} at {}", marker.retake, marker.original);
            }
        }
        Err(stet::Error::Failed(
            Refusal::TooLong(spot) | Refusal::TooShort(spot) | Refusal::SoundsDifferent(spot),
        )) => println!("ask again: listen from {} to {}", spot.start.retake, spot.end.retake),
        Err(other) => println!("{other}"),
    }
}
```

- Both takes are mono, at any gain, and at one rate from 8 to 768 kHz.
- The shortest percentage is from 1 to 100, and the longest from 100 to 10,000.
- A marker pairs a sample of the retake with one of the original. Stretch evenly from each marker to the next. What lies before the first and after the last only moves along with them.

| Refusal | Meaning |
|-|-|
| `TooLong(spot)`, `TooShort(spot)` | The retake would have to be squeezed, or stretched, past the limit. The spot is the part that misses by the most time. A pause that only the retake has makes it too long, and one that only the original has makes it too short. |
| `SoundsDifferent(spot)` | No timing makes the takes alike, as when a word is missing or added. The spot is that word, or else the least alike syllable. |
| `NoSpeech(take)` | Nothing in that take stands out from its background, except for beeps, clicks or knocks. |
| `BadSample { take, index }` | That sample is infinite or not a number. |

If only one take has a word at the start or end of the line, lasting 300 ms or more at about the line's usual loudness, the retake sounds different. On a quiet set, a word or a held consonant at either end is part of the line if it lasts over 100 ms, within 15 dB of the line's mean power. **A shorter or softer word can go unnoticed, and so can one word said for another, or a consonant that's as soft as a breath.** A room's echo is no word, and fades or near silence around the line change nothing. Where noise or echo leaves a brief pause or a short word in doubt, you get markers.

On a quiet set, a word that's up to 12 dB softer in either take is the same word, and is lined up like any other. **A word that's softer than that, or softer in noise or echo, may sound different.** A quiet set means that both takes have their noise about 25 dB or more below the line, and next to no echo.

These are ignored before and after the line, and in its pauses:
- Cue beeps, footsteps and other sounds of 100 ms or less that only one take has, however many there are, even if they're up to 40 dB louder than the line, as a clapperboard may be. Each needs 200 ms of quiet between it and any word or other sound.
- A knock or a door: a sound with no voice that's loudest at its start, and then only dies away, by 60 dB within half a second. It may start up to 40 dB louder than the line, and needs the same quiet before its start and after it has died away.
- A breath whose mean power is 24 dB or more below the line's, in one take or both. It may have any color, or some voice, as a sigh does. **A word that's as soft as that may be lost with it.** In noise or echo, a breath that's duller than a hiss may be taken for a word.

**A louder breath, or a sound that lasts or rings for longer than that, or is closer, may be taken for part of the line.** A short word that both takes have is part of it. A pause is held to the limits from word to word, whatever is ignored in it.

### Limits
A good retake may be refused if:
- The original is cut so close that the line can't be squeezed into it, even by less than 40 ms.
- A take is one syllable with no quiet around it.
- The original peaks at about 30 steps of its integer samples, which is 61 dB below full scale in 16 bits.
- The voice is as high as 400 Hz.
- A take fades in and out, and its noise is within about 10 dB of the line.
- A take is clipped at a fifth of its peak, or lower.
- A breath is less than 24 dB below the line.
- A knock or a door rings for longer than half a second.

Timed by hand, a five-second line at 48 kHz takes about 55 ms. An hour takes about 35 s, and 600 MB beyond the takes themselves.

## How it works
1. Every 10 ms or so, each take is measured in 20 mel bands. Each band is taken against its own peak and the noisier take's background, so gain, tone and room noise drop out (src/spectrum.stet, src/features.stet). The background is the steady noise under the line, even if the take is quieter around it (src/noise.stet).
2. Each take is cut into sounds (src/sounds.stet). Knocks are taken out first (src/knocks.stet, src/pitch.stet), and claps are set aside (src/claps.stet). Breaths and short sounds outside the line or in its pauses are erased, unless the other take has the same short word (src/strays.stet, src/breaths.stet, src/twins.stet, src/pauses.stet), and the take is measured again.
3. If neither take has noise or echo, a word that's softer in one is brought up to the other's level (src/levelling.stet).
4. Dynamic time warping pairs the frames, with no regard for the limits, and either take may wait for the other's pause (src/warping.stet). The line's two ends, the ends of such a pause, and the moments where both takes change in the same way, are the *landmarks* (src/matching.stet).
5. Each end of the line, and each part where one take says more, is warped again with leave to skip some sound, to find a word that only one take has (src/words.stet).
6. Each landmark has to be heard within 40 ms of its place in the original. Either two landmarks make that impossible (src/conflicts.stet), or all of them are placed (src/placing.stet), and then thinned to markers (src/thinning.stet).

## What's proved
For any samples and limits, whenever a call of `align` returns:
- There are at least two markers. They run strictly forward in both takes, and none is past the end of either.
- No span between markers breaks the limits, even by a sample.
- Every spot lies inside both takes, and runs backward in neither. It may have no length, as in the take that lacks a word.
- A spot that's called too long or too short really is past that limit, going by its two ends.
- You get `BadSample` if some sample isn't finite, and only then.

The rest starts from what's *heard* in steps 1 to 5: the landmarks and pauses, or that the takes differ or have no speech.
- The limits can neither cause nor lift any refusal but `TooLong` and `TooShort`.
- The markers run from the first landmark to the last, and put every one within 40 ms of its place.
- Takes that are heard to say the same are refused only if two landmarks can't both be put within 40 ms, inside the original, by any span that keeps the limits.
- The spot then runs between two landmarks that miss by as much as any two do. Or it's a pause inside that span, which misses by at most 80 ms less.

**The proofs don't say that anything is heard rightly.** They would still hold if the landmarks were the wrong moments, or if every retake sounded different.

The rate and the limits are checked on each call. Indexes and sums are checked at run time, and a failed check comes back as an error.

## What's only tested
Everything about hearing is only tested: that the landmarks are the right moments, that a quiet take gets the same answer, that fades and near silence around the line change nothing, nor do short sounds, claps, knocks and breaths there or in its pauses, that a word is no knock, that a softer word is the same word, that a hum or a short word at either end is heard, that a pause is found and named in place of a wider spot, and that a missing, added or changed word, a different line, or a take without speech, is noticed. So are which sample `BadSample` names, the shortness of the marker list, and the Rust caller.

**The tests use synthesized voices, and no real recording has been tried.** Every threshold was set on those voices, so try real sessions before relying on it.

### How often hearing goes wrong
A sweep draws 400 lines for each kind of retake (bench/trials.stet) and each location of the original (bench/staging.stet), with limits of 75% and 130%. The lines have stops, soft onsets and words that run together, and most have two to seven words. These are the wrong answers of 400, where a good retake is refused or a bad one gets markers:

| Retake | Quiet set | Quiet, 48 kHz | Small room | Hall | Voices | Hiss | Rumble |
|-|-:|-:|-:|-:|-:|-:|-:|
| Good | 0 | 0 | 3 | 26 | 14 | 0 | 3 |
| Good, with stray sounds | 0 | 1 | 9 | 104 | 69 | 0 | 1 |
| Good, with short words that stand alone | 0 | 1 | 38 | 87 | 70 | 11 | 6 |
| Good, of twenty words at a strained pace | 0 | 2 | 4 | 88 | 6 | 5 | 21 |
| Good, with claps up to 40 dB over the line | 1 | 4 | 53 | 186 | 35 | 97 | 10 |
| Good, with knocks or doors around the line | 0 | 0 | 2 | 29 | 22 | 1 | 1 |
| Good, with a breath of any color around the line | 0 | 0 | 3 | 29 | 26 | 0 | 1 |
| Good, with a breath or short sounds in a pause | 0 | 0 | 3 | 63 | 111 | 3 | 1 |
| Good, with a knock or a door in a pause | 1 | 0 | 1 | 31 | 16 | 2 | 0 |
| Good, with a breath of any color in a pause | 0 | 0 | 7 | 52 | 93 | 3 | 1 |
| Good, with a short word in a pause | 0 | 0 | 6 | 49 | 12 | 1 | 2 |
| Good, with a word 15 to 23 dB below the line in a pause | 1 | 2 | 1 | 38 | 25 | 6 | 1 |
| Good, with a word up to 12 dB softer in one take | 1 | 1 | 105 | 191 | 163 | 200 | 191 |
| The other take lingers on that word | 0 | 0 | 1 | 2 | 2 | 24 | 19 |
| Good, with an end word 18 dB softer | 10 | 11 | 17 | 24 | 26 | 3 | 4 |
| That soft word is 600 ms out | 3 | 4 | 44 | 36 | 105 | 372 | 306 |
| An end word lingers | 0 | 0 | 0 | 1 | 1 | 4 | 8 |
| An end consonant is held | 7 | 65 | 102 | 52 | 108 | 342 | 254 |
| The same, a hum within 15 dB of the line | 2 | 0 | 66 | 122 | 253 | 379 | 388 |
| A pause of 300 ms or more | 0 | 0 | 0 | 0 | 4 | 1 | 1 |
| A pause is twice as long, with a breath or short sounds | 0 | 0 | 0 | 0 | 0 | 3 | 1 |
| The same, with a knock or a door | 0 | 0 | 1 | 0 | 0 | 2 | 1 |
| The same, with a breath of any color | 0 | 1 | 0 | 0 | 0 | 3 | 1 |
| A short word in a pause is 400 ms out | 0 | 0 | 4 | 3 | 1 | 36 | 48 |
| The same, any word 15 to 23 dB below the line | 124 | 134 | 207 | 153 | 146 | 396 | 396 |
| A full end word is dropped or added | 0 | 0 | 0 | 2 | 0 | 36 | 43 |
| The same, under 300 ms | 19 | 18 | 52 | 83 | 106 | 167 | 180 |
| The same, a syllable within 15 dB of the line | 5 | 3 | 21 | 48 | 56 | 161 | 185 |
| A full end word has knocks or doors in its place | 0 | 0 | 0 | 1 | 0 | 35 | 46 |
| The same, with a breath of any color | 0 | 0 | 0 | 1 | 1 | 37 | 44 |
| A full word in a pause has such a breath in its place | 0 | 0 | 5 | 4 | 1 | 46 | 45 |
| A full middle word is dropped or added | 1 | 0 | 0 | 1 | 0 | 1 | 3 |
| The same, in a line of twenty words | 0 | 0 | 0 | 0 | 0 | 3 | 3 |
| Another middle word, with the same rhythm | 64 | 49 | 68 | 29 | 24 | 113 | 79 |
| Another line, with the same rhythm | 11 | 4 | 14 | 3 | 3 | 25 | 13 |

Background voices are 20 dB below the line, hiss 5 and rumble 10, and the hall rings for half a second. All but one column is at 16 kHz.

The knocks take 100 to 500 ms to die away, run from a thud to a hiss or ring at one pitch, and start from 15 dB below the line to 40 dB above it. A breath of any color is a whispered vowel, such a noise or a sigh, and most are just 24 dB below the line.

[bench/rates.md](bench/rates.md) has all the counts. An answer is `right` if the markers put every clear edge of a vowel within 40 ms, or the refusal has the right reason and its spot reaches the fault. It's `near` if they miss by up to 100 ms, and `far` beyond that. A `misnamed` refusal has the wrong reason.
- No retake in the first row is `far` out of sync. In a hall about 1 in 3 is `near`, and elsewhere at most 6 of 400. In the next three rows, at most 3 of 400 are `far`.
- On the quiet set, 11 of the 400 that linger on a word that's softer in the other take are `misnamed` as a different sound.
- A word in a pause is mostly heard down to about 19 dB below the line on a quiet set, and seldom beyond 22 dB.
- If both takes have a dull breath at the same end of the line, the two may pass for a soft word. On a quiet set, a sweep that wasn't kept lost about 1 good retake in 75 that way.
- A 0 doesn't mean never. Of 3,000 lines on the quiet set, no good retake is refused, but 1 with stray sounds is. None with a full end word in only one take gets markers.
- Of twelve good retakes of an hour of natural speech, eleven are in sync throughout, and the other has one change of sound that's 51 ms out. With only six consonants and no pauses, one of twelve is refused, since one misheard syllable is enough.

The limits above come from earlier sweeps, which weren't kept. Those also found that a pause can go unnoticed if it's under 200 ms, or cuts off just a soft consonant or a word of 100 ms, mostly in noise or echo.

### Checking those figures
`stet test --scripts` fails if any count moves for the quiet set at 16 kHz or for a good retake, and it aligns two speeches of about an hour. slow/rates.sh writes all of bench/rates.md anew, so run it after any change to hearing, and bring the table above up to date. The other figures come from these, where a speech's seed is from 1 to 12:

    stet build bench/rates.stet -o tmp/rates
    tmp/rates 3000 quiet_set good strays full_end_word
    stet build bench/speech.stet -o tmp/speech
    tmp/speech natural 60 1
    tmp/speech plain 60 6
