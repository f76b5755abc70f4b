# Fit the Retake
A library for a Rust dubbing editor. It lines up a rerecorded line with the original, and returns a few stretch markers that stay within the engineer's limits. If the takes can't be matched within them, it says why and points to the worst spot. The editor keeps the files and does the stretching.

## Try it
    stet build --lib rust retake.stet -o dist/rust
    cd hosts/rust
    cargo run --release -- 65 140

That fits two synthesized takes, letting each span end up from 65% to 140% of its length. The actor starts early and lingers on the last word:

      retake  original  stretch
     0.219 s   0.615 s      99%
     1.417 s   1.802 s      70%
     1.979 s   2.198 s

With `90 110` there's no fit:

    The retake drags from 1.344 s to 1.979 s (1.740 s to 2.198 s in the original). It would need 72%.

To fit your own takes, name two WAV files after the limits, with the original first.

## Call it
Build the crate to ship with `stet release retake.stet --lib rust -o dist/rust`, and add `stet_retake = { path = "dist/rust" }` to your dependencies.

```rust
use stet_retake::{align, stet, Limits, Refusal};

fn show_fit(original: &[f32], retake: &[f32]) {
    let limits = Limits { shortest_percent: 80, longest_percent: 125 };
    match align(original, retake, 48_000, &limits) {
        Ok(markers) => {
            for marker in markers {
                println!("play sample {} at {}", marker.retake, marker.original);
            }
        }
        Err(stet::Error::Failed(
            Refusal::TooLong(spot) | Refusal::TooShort(spot) | Refusal::SoundsDifferent(spot),
        )) => println!("ask again: listen from {} to {}", spot.start.retake, spot.end.retake),
        Err(other) => println!("{other}"),
    }
}
```

- Both takes are mono, at any gain, and at one rate from 8 to 768 kHz.
- The shortest percentage is from 1 to 100, and the longest from 100 to 10,000.
- A marker pairs a sample of the retake with one of the original. Stretch evenly from each marker to the next. What lies before the first and after the last only moves along with them.

| Refusal | Meaning |
|-|-|
| `TooLong(spot)`, `TooShort(spot)` | The retake would have to be squeezed, or stretched, past the limit. The spot is the part that misses by the most time. A pause that only the retake has makes it too long, and one that only the original has makes it too short. |
| `SoundsDifferent(spot)` | No timing makes the takes alike, as when a word is missing or added. The spot is that word, or else the least alike syllable. |
| `NoSpeech(take)` | Nothing in that take stands out from its background, except for beeps or clicks. |
| `BadSample { take, index }` | That sample is infinite or not a number. |

If only one take has a word at the start or end of the line, lasting 300 ms or more at about the line's usual loudness, the retake sounds different. **A shorter or softer word can go unnoticed.** A room's echo is no word, and fades or near silence around the line change nothing. Where noise or echo leaves a brief pause or a short word in doubt, you get markers.

These are ignored before and after the line:
- Cue beeps, footsteps and other sounds of 100 ms or less that only one take has, however many there are, even if they're as loud as the line. Each needs 200 ms of quiet between it and the line or any other sound.
- A breath whose mean power is 24 dB or more below the line's, in one take or both.

**A louder breath, or a sound that's longer or closer than that, may be taken for part of the line.** A short word that both takes have is part of it.

A five-second line at 48 kHz takes about 45 ms. An hour takes about 27 s, and 500 MB beyond the takes themselves.

## How it works
1. Every 10 ms or so, each take is measured in 20 mel bands. Each band is taken against its own peak and the noisier take's background, so gain, tone and room noise drop out (src/spectrum.stet, src/features.stet). The background is the steady noise under the line, even if the take is quieter around it (src/noise.stet).
2. Each take is cut into sounds (src/sounds.stet). Breaths and short sounds outside the line are erased, unless the other take has the same short word (src/strays.stet, src/timbre.stet), and the take is measured again.
3. Dynamic time warping pairs the frames, with no regard for the limits, and either take may wait for the other's pause (src/warping.stet). The line's two ends, the ends of such a pause, and the moments where both takes change in the same way, are the *landmarks* (src/matching.stet).
4. Each end of the line is warped again, with leave to skip some sound, to find a word that only one take has (src/words.stet).
5. Each landmark has to be heard within 40 ms of its place in the original. Either two landmarks make that impossible (src/conflicts.stet), or all of them are placed (src/placing.stet), and then thinned to markers (src/thinning.stet).

## What's proved
For any samples and limits, whenever a call returns:
- There are at least two markers. They run strictly forward in both takes, and none is past the end of either.
- No span between markers breaks the limits, even by a sample.
- A spot that's called too long or too short really is past that limit, going by its two ends.

And for whatever landmarks the fitting is given:
- The markers run from the first landmark to the last, and put every one within the tolerance of its place.
- The fitting refuses only if two landmarks can't both be put within the tolerance, inside the original, by any span that keeps the limits. No two landmarks miss by more than the ends of its spot do.

## What's only tested
Everything about hearing is only tested: that the landmarks are the right moments, that the tolerance passed to the fitting is 40 ms, that a quiet take gets the same markers, that fades, near silence, short sounds and breaths around the line change nothing, that a pause is found and blamed on the timing, and that a missing or added word, a different line, or a take without speech, is noticed. So are naming a pause in place of the fitting's spot, which may miss by up to 80 ms more, the shortness of the marker list, and the Rust caller. The rate and the limits are checked on each call. Indexes and sums are checked at run time, and a failed check comes back as an error.

**The tests use synthesized voices, and no real recording has been tried.** Every threshold was set on those voices, so try real sessions before relying on it. On those voices:
- Every sound typically lands within 20 ms of its place, or 30 ms if the original is noisy or has a small room's echo.
- In a hall that rings for half a second, the worst miss in a line is typically 45 ms, and about 1 good retake in 20 is refused. In a small room, or with hiss or rumble 5 to 10 dB below the line, it's under 1 in 100, and with voices 20 dB down, about 1.
- A soft sound that's buried in the original's noise can't be lined up.
- A full word that's missing or added at either end is noticed in over 99 lines of 100, and in about 98 if the original has echo, or 94 if that word is a single vowel in a hall. The rest are words that blend into the sounds beside them, and limits such as 75% and 130% nearly always refuse those for their timing. In about 1 line of 100, and more if the line is a single word, the spot is on another word. Noise hides more: with rumble 10 dB below the line, about 1 such word in 6 goes unnoticed.
- A pause that cuts off just one soft consonant at the start or end of the line can go unnoticed, and so can one of under 200 ms, mostly in noise or echo. If the original has echo, the spot misses a pause's edge in up to 1 line of 10, and in a hall about 1 pause in 40 is still called a different sound.
- A word that's drawn out to several times its length is called a different sound in up to 1 line of 100.
- Fades and near silence can still cost a good retake if the noise is within about 10 dB of the line. An original that's noisy, has a small room's echo, and is cut with no lead-in or tail gets about 1 good retake in 100 refused.
- On a quiet set, beeps, footsteps or breaths alone cost no good retake in thousands of drawn lines, and all three together cost about 1 in 300 at most. In a small room or in loud noise, short sounds cost up to 3 in 100. They often cost one in a hall, where the echo makes them longer, or among background voices, where there's no quiet between them.
- In noise or echo, a pause beside a word of 100 ms at the line's end is missed or misplaced more often, if the other take runs straight on there.
