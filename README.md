# Fit the Retake
This is a library for a Rust dubbing editor. When an actor rerecords a line, her timing seldom matches her lips. The library compares the retake with the original, and returns a few markers that say how to stretch it back into sync, within the limits that the engineer sets. If that can't be done, it says why and points to the worst spot, so the engineer can ask for another take. The editor keeps the files and does the stretching.

**No real recording has been tried.** Every threshold was set on synthesized voices, so read the [limits](#limits), and try real sessions before you rely on it.

## Fit a retake
Build the library, and run the first example:

    stet build --lib rust retake.stet -o dist/rust
    cd hosts/rust
    cargo run --release --example markers

In that example, the actor starts early and lingers on the last word. Each part of the retake may end up from 65% to 140% of its length.

```rust
use fit::voice::{speak, LINE, LINGERING};
use stet_retake::{align, stet, Limits};

fn main() {
    // These two takes are synthesized. An editor would pass its own samples.
    let original: Vec<f32> = speak(&LINE, 0.6, 180.0, 48_000).samples;
    let retake: Vec<f32> = speak(&LINGERING, 0.2, 205.0, 48_000).samples;

    let limits = Limits { shortest_percent: 65, longest_percent: 140 };
    match align(&original, &retake, 48_000, &limits) {
        Ok(markers) => {
            for marker in markers {
                println!("play sample {} at {}", marker.retake, marker.original);
            }
        }
        Err(stet::Error::Failed(refusal)) => println!("ask for another take: {refusal}"),
        Err(stet::Error::Call(error)) => println!("the call went wrong: {error}"),
    }
}
```

It prints three markers:

```text
play sample 10500 at 29500
play sample 68000 at 86500
play sample 95500 at 106000
```

A marker pairs a sample of the retake with one of the original. Stretch the retake evenly over each *span*, from one marker to the next. What lies before the first marker and after the last only moves along with them, so starting early or late costs nothing.

Both takes are mono, at any gain, and at one rate from 8 to 768 kHz. The shortest percentage is from 1 to 100, and the longest is from 100 to 10,000.

For your own editor, build the crate with `stet release retake.stet --lib rust -o dist/rust`, and add `stet_retake = { path = "dist/rust" }` to your dependencies.

### Read a refusal
| Refusal | Meaning |
|-|-|
| `TooLong(spot)`, `TooShort(spot)` | The retake would have to be squeezed, or stretched, past the limit. The spot is the part that misses by the most time. |
| `SoundsDifferent(spot)` | No timing makes the takes alike, as when a word is missing or added. The spot is that word, or else the least alike syllable. |
| `NoSpeech(take)` | Nothing in that take stands out from its background, except for beeps, clicks, knocks or one long, steady noise. |
| `BadSample { take, index }` | That sample is infinite or not a number. |

A spot has a `start` and an `end`, and each is a marker.

Cue beeps, footsteps, claps, knocks and soft breaths are ignored, both around the line and in its pauses. [NOTES.md](NOTES.md) has the exact rules for what counts as a word, a pause or a stray sound.

### Give pauses limits of their own, or ask for milliseconds
Nobody hears a pause being squeezed, so `align_with_pauses` takes a second pair of limits for the retake's pauses. They have to be at least as wide as those for speech, or the call is a `stet::Error::Call`, whatever the takes. Each pause becomes one span, which is marked so that the editor can fill it with room tone. `TooLong` and `TooShort` then hold the `spot`, the `miss`, which is how many samples it's past its limits, and the `blame`, which is either a pause or the words.

`align_ms` and `align_with_pauses_ms` take the same arguments as the other two calls, and give the markers in whole milliseconds. Store them as they come, since they keep the limits exactly. Each time is the nearest millisecond, unless some span would then break its limits, have no length or end outside a take. It moves by at most 5 ms, and nearly always by 1 ms or less. A refusal is still in samples.

`cargo run --release --example pauses` shows both together:

```rust
use fit::voice::{speak, LINE};
use stet_retake::{align_with_pauses_ms, Limits};

fn main() {
    // Each take says the line twice, and the retake waits a second longer in between.
    let say = |wait, pitch| speak(&LINE, wait, pitch, 48_000).samples;
    let original = [say(0.6, 180.0), say(0.2, 180.0)].concat();
    let retake = [say(0.2, 205.0), say(1.2, 205.0)].concat();

    let speech = Limits { shortest_percent: 80, longest_percent: 125 };
    let pauses = Limits { shortest_percent: 25, longest_percent: 400 };
    match align_with_pauses_ms(&original, &retake, 48_000, &speech, &pauses) {
        Ok(fit) => {
            for (ends, kind) in fit.markers.windows(2).zip(&fit.spans) {
                let (from, to) = (&ends[0], &ends[1]);
                print!("{kind:?}: play {} to {} ms", from.retake_ms, to.retake_ms);
                println!(" from {} to {} ms", from.original_ms, to.original_ms);
            }
        }
        Err(why) => println!("{why}"),
    }
}
```

It prints three spans:

```text
Speech: play 219 to 1829 ms from 615 to 2225 ms
Pause: play 1829 to 3354 ms from 2225 to 2750 ms
Speech: play 3354 to 4969 ms from 2750 to 4365 ms
```

### Try your own files
The small caller in hosts/rust fits two WAV files, and prints a table of markers or the reason why there are none:

    cargo run --release -- 75 130 --pauses 25 400 original.wav retake.wav

You can leave out the pause limits, and with no files it fits the first example's takes. With `--ms` just before the files, each marker is a line of milliseconds such as `2600,2100`. The retake's time comes first, and the line ends with `,pause` if a pause starts there.

## Limits
Levels here are measured against the line's mean power. The library works best on a *quiet set*, where both takes have their noise about 25 dB or more below the line, and next to no echo. **In noise or echo, most of these mistakes are far more common,** above all with a word that's soft, is shouted or trails off. [bench/README.md](bench/README.md) has the measured rates.

A good retake may be refused in these cases:
- The original is cut so close that the line can't be squeezed into it. The retake is then too long, even by less than 40 ms.
- A take is one syllable with no quiet around it.
- A take is clipped at a fifth of its peak or lower, or the original peaks at only about 30 steps of its integer samples.
- A take fades in and out, and its noise is within about 10 dB of the line.
- The voice is as high as 400 Hz, a cry is held for over about 6 s, or a "Shh" is held for over 2 s.
- The line opens with a soft "Shh". At 18 dB below the line, about 4 in 10 such retakes are refused.
- A word is over 12 dB softer in one take, or is softer at all in noise or echo.
- A stray sound passes for part of the line. That can happen if it lasts over 100 ms, or comes within 200 ms of a word or another sound. A knock or a door may ring for up to half a second.
- A breath is less than 24 dB below the line, or is duller than a hiss in noise or echo, or both takes have a dull breath at the same end of the line.
- A clap is more than 40 dB above the line, or more than 25 dB above a line that has no voice.
- A hum of one pitch starts or stops partway through a take. It isn't handled as a faint hiss is, which may come and go.

A bad retake may get markers, with no warning, in these cases:
- One word is said for another in the same rhythm.
- A missing or added word lasts under 300 ms, is soft, or is buried in loud noise. On a quiet set, it's nearly always noticed if it lasts over 100 ms, within 15 dB of the line.
- A soft consonant, such as "f" or "sh", is held too long at either end of the line.
- A word between two pauses is out of place, and is more than about 19 dB below the line.
- Only one take pauses, and the pause is under 200 ms, or cuts off just a soft consonant or a word of 100 ms.
- Both takes are only a noise of 2 s or less with silence around it, or a buzz with a row of harmonics, which may pass for a voice.

A refusal may also give the wrong reason, or point to the wrong one of several lone syllables.

With pause limits, quiet is judged in the retake, and whatever is in doubt counts as speech:
- If the retake's noise is within about 24 dB of the line, it has no pauses.
- If that noise is within about 37 dB of the line, or of a softer word, 130 ms beside the word is left to the speech, since it could be a consonant. So is an echo, until it has faded. Such a retake is often refused if the pause is brief in either take, or if the original has none.
- Up to about 190 ms of a breath that runs on from a word, or into one, may be taken for a consonant.
- **A pause span can still take in a consonant that's as soft as a breath,** if it's held, if a breath runs right up to it, or if noise hides it. Filling that span with room tone would cut the consonant out.

In milliseconds, dozens of spans in a row at a tight limit may need more than 5 ms. Spans that keep speech's limits and lie within 2 ms of one straight span are then joined. That sounds the same, but **the pauses among them aren't marked**. It can happen in 30 s of speech at 99% and 101%, or in two minutes at 97% and 103%. If joining doesn't help, as with a long speech at 100% for speech and 99% for pauses, the call is a `stet::Error::Call`. Widen the limits, or ask in samples.

A five-second line at 48 kHz takes about 60 ms, and pause limits add about a quarter to that. An hour takes 20 to 40 s, and 600 MB beyond the takes themselves.

## What's proved
These hold for any samples and limits, whenever a call gives markers or a refusal. It isn't proved that a call always gives one of those. The rate, the limits, indexes and sums are checked as it runs, and a failed check comes back as an error.

These are proved of `align`:
- There are at least two markers. They run strictly forward in both takes, and none is past the end of either.
- No span between markers breaks the limits, even by a sample.
- Every spot lies inside both takes, and runs backward in neither. It may have no length, as in the take that lacks a word.
- A spot that's called too long or too short really is past that limit, going by its two ends.
- You get `BadSample` if some sample isn't finite, and only then.
- The limits can neither cause nor lift any refusal but `TooLong` and `TooShort`.

The rules below start from what the library *hears*: whether the takes say the same, where the pauses are, and the *landmarks*, which are the moments that it pairs in the two takes. **Hearing is only tested.** The proofs would still hold if the landmarks were the wrong moments or covered only part of the line, if a missing word went unnoticed, if every retake sounded different, or if a word were heard as a pause.
- The markers run from the first landmark to the last, and put every landmark within 40 ms of its place in the original.
- Takes that are heard to say the same are refused only if the limits leave no way to do that for some two landmarks, without going past an end of the original.
- The spot then runs between the two landmarks that miss by the most. Or it's a pause between those two, which misses by at most 80 ms less.

All of that is proved of `align_with_pauses` too, with each span at its own limits, and so is this:
- A span that's marked as speech keeps speech's limits, and one that's marked as a pause keeps the pause limits, to the sample. The first and last spans are speech.
- Each pause that's heard in the retake is exactly one span, and no other span is marked as a pause.
- The miss is how far the spot is past its limits, rounded up. A pause gets the blame if the pauses that were heard in the spot make up more than half of the miss, and otherwise the words do.
- Any refusal but `TooLong` and `TooShort` is the very one that `align` gives.
- If the pause limits equal speech's, the verdict and the spot are those of `align`. Widening them never loses a fit (laws.stet).

These are proved of `align_ms` and `align_with_pauses_ms`:
- A retake is refused exactly when the call in samples refuses it, and with the very same refusal.
- There are at least two markers. They run strictly forward, none is past the end of either take, and each span keeps the limits of its kind, going by the whole milliseconds. The first and last spans are speech.
- Each marker is within 5 ms of a marker in samples, in both takes. The first is that near the first, and the last that near the last.
- A span that's marked as a pause is within 5 ms of a pause span in samples, at both ends.

**In milliseconds, sync between the first marker and the last is only tested,** since the proofs would allow markers and pauses to be left out. It's also only tested that the times are the nearest, and that a fit in samples gives one in milliseconds rather than an error, which it may not at very tight limits.

## What's only tested
Everything about hearing is only tested, on synthesized voices. That covers whether the landmarks are the right moments, whether a quieter take gets the same answer, which sounds are ignored, and whether a different word or a take without speech is noticed. It also covers finding the retake's pauses, keeping words out of their spans, and placing them in the original. Which sample `BadSample` names, how few markers there are, and the Rust caller are only tested too.

`stet prove` checks the proofs, and `stet test --scripts` runs the tests and the examples above. Each subject has a file in tests/, and they share the helpers in recordings.tests and answers.tests.

## How it works
retake.stet has the four calls and their claims. The other files named here are in src/, where `hear` in hearing.stet takes the first five steps.

1. Each take is measured in 20 bands of pitch, about every 10 ms (spectrum.stet). A take of nothing but noise is erased (drones.stet), knocks are taken out (knocks.stet), and a faint noise that starts or stops is laid under the whole take (passing.stet).
2. Each line is found, and what's no part of it is erased. Claps are set aside (claps.stet), a word that trails off is put back at full voice (trails.stet), and the take is cut into sounds (sounds.stet). Breaths and short sounds then go, around the line (strays.stet) and between its words (asides.stet), unless the other take has the same short word.
3. On a quiet set, the words' levels are evened out. A shout is brought down (shouts.stet), and a word that's softer in one take is brought up (levelling.stet).
4. Dynamic time warping pairs the frames, with no regard for the limits (warping.stet). It goes by features that leave out gain, tone and room noise (features.stet). If some short sounds may or may not be words, both ways are tried. The landmarks are the line's two ends, the ends of each pause that differs, and the moments where both takes change alike (matching.stet).
5. Each end of the line, and each part where one take says more, is searched for a word that only one take has (words.stet).
6. Each landmark has to be heard within 40 ms of its place in the original (fitting.stet). Either two landmarks make that impossible, or all of them are placed, and then thinned to markers.

With pause limits, the retake's pauses are found before step 6 (pauses.stet), and a refusal gets its miss and its blame after it (blame.stet). For milliseconds, the finished markers' times are chosen together (milliseconds.stet).
