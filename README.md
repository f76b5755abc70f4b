# Fit the Retake
A library for a Rust dubbing editor. It lines up a rerecorded line with the original, and returns a few stretch markers that stay within the engineer's limits. If the takes can't be matched within them, it says why and points to the worst spot. The editor keeps the files and does the stretching.

## Try it
    stet build --lib rust retake.stet -o dist/rust
    cd hosts/rust
    cargo run --release -- 65 140

That fits two synthesized takes, letting each span end up from 65% to 140% of its length. The actor starts early and lingers on the last word:

      retake  original  stretch
     0.219 s   0.615 s      99%
     1.417 s   1.802 s      71%
     1.990 s   2.208 s

With `90 110` there's no fit:

    The retake drags from 1.344 s to 1.979 s (1.740 s to 2.198 s in the original). It would need 72%.

To fit your own takes, name two WAV files after the limits, with the original first.

To give pauses limits of their own, put `--pauses SHORTEST LONGEST` straight after the two limits, as in `75 130 --pauses 25 400 original.wav retake.wav`. A pause's row then ends with `pause`, and a refusal over the limits ends with `The pause misses by 0.200 s.` or `The words miss by 0.402 s.`

For whole milliseconds, put `--ms` after the limits and any `--pauses`. Each marker is then a line with the retake's time and the original's, as in `2600,2100`, which ends with `,pause` if a pause starts there.

## Call it
Build the crate to ship with `stet release retake.stet --lib rust -o dist/rust`, and add `stet_retake = { path = "dist/rust" }` to your dependencies.

```rust
use stet_retake::{align, stet, Limits, Refusal};

fn show_fit(original: &[f32], retake: &[f32]) {
    let limits = Limits { shortest_percent: 80, longest_percent: 125 };
    match align(original, retake, 48_000, &limits) {
        Ok(markers) => {
            for marker in markers {
                println!("play sample {} at {}", marker.retake, marker.original);
            }
        }
        Err(stet::Error::Failed(
            Refusal::TooLong(spot) | Refusal::TooShort(spot) | Refusal::SoundsDifferent(spot),
        )) => println!("ask again: listen from {} to {}", spot.start.retake, spot.end.retake),
        Err(other) => println!("{other}"),
    }
}
```

- Both takes are mono, at any gain, and at one rate from 8 to 768 kHz.
- The shortest percentage is from 1 to 100, and the longest from 100 to 10,000.
- A marker pairs a sample of the retake with one of the original. Stretch evenly from each marker to the next. What lies before the first and after the last only moves along with them.

| Refusal | Meaning |
|-|-|
| `TooLong(spot)`, `TooShort(spot)` | The retake would have to be squeezed, or stretched, past the limit. The spot is the part that misses by the most time. A pause that only the retake has makes it too long, and one that only the original has makes it too short. |
| `SoundsDifferent(spot)` | No timing makes the takes alike, as when a word is missing or added. The spot is that word, or else the least alike syllable. |
| `NoSpeech(take)` | Nothing in that take stands out from its background, except for beeps, clicks, knocks or one long, steady noise. |
| `BadSample { take, index }` | That sample is infinite or not a number. |

If only one take has a word at the start or end of the line, lasting 300 ms or more at about the line's usual loudness, the retake sounds different. On a quiet set, a word or a held consonant at either end is part of the line if it lasts over 100 ms, within 15 dB of the line's mean power. **A shorter or softer word can go unnoticed, and so can one word said for another, or a consonant that's as soft as a breath.** A room's echo is no word, and fades or near silence around the line change nothing. Where noise or echo leaves a brief pause or a short word in doubt, you get markers.

On a quiet set, a word that's up to 12 dB softer in either take is the same word, and is lined up like any other. **A word that's softer than that, or softer in noise or echo, may sound different.** A quiet set means that both takes have their noise about 25 dB or more below the line, and next to no echo.

These hold on a quiet set too:
- A word that trails off, by up to 20 dB over 300 ms or more, is one word for as long as it's less than 20 dB below the line. It's lined up and held to the limits to that point, in either take, at the line's end or before a pause.
- A word within 15 dB of the line's mean power counts in full, even beside a shout.
- A line of one or several lone syllables is fitted like any other.
- A hiss that's 30 dB below the line may start or stop partway through a take.

These are ignored before and after the line, and in its pauses:
- Cue beeps, footsteps and other sounds of 100 ms or less that only one take has, however many there are, even if they're up to 40 dB louder than the line, as a clapperboard may be. Each needs 200 ms of quiet between it and any word or other sound.
- A knock or a door: a sound with no voice that's loudest at its start, and then only dies away, by 60 dB within half a second. It may start up to 40 dB louder than the line, and needs the same quiet before its start and after it has died away.
- A breath whose mean power is 24 dB or more below the line's, in one take or both. It may have any color, or some voice, as a sigh does. **A word that's as soft as that may be lost with it.** In noise or echo, a breath that's duller than a hiss may be taken for a word.

**A louder breath, or a sound that lasts or rings for longer than that, or is closer, may be taken for part of the line.** A short word that both takes have is part of it. A pause is held to the limits from word to word, whatever is ignored in it.

A take whose only sound has no voice, and holds one level for over 2 s, has no speech. **So a "Shh" that's held for longer is refused, and two takes of a shorter noise get markers** if there's silence around it. A buzz with a row of harmonics may pass for a voice.

### Give pauses limits of their own
Nobody hears a pause being squeezed, so `align_with_pauses` takes wider limits for the retake's pauses, and says which spans they are.

```rust
use stet_retake::{align_with_pauses, stet, Blame, Limits, PausedRefusal, SpanKind};

fn show_fit(original: &[f32], retake: &[f32]) {
    let speech = Limits { shortest_percent: 80, longest_percent: 125 };
    let pauses = Limits { shortest_percent: 25, longest_percent: 400 };
    match align_with_pauses(original, retake, 48_000, &speech, &pauses) {
        Ok(fit) => {
            for (ends, kind) in fit.markers.windows(2).zip(&fit.spans) {
                let what = match kind {
                    SpanKind::Speech => "stretch the speech",
                    SpanKind::Pause => "fill with room tone",
                };
                println!("{what} from {} to {}", ends[0].original, ends[1].original);
            }
        }
        Err(stet::Error::Failed(PausedRefusal::TooLong(over) | PausedRefusal::TooShort(over))) => {
            let what = match over.blame {
                Blame::Pause => "the pause",
                Blame::Words => "the words",
            };
            println!("mind {what} after {}: {} samples out", over.spot.start.retake, over.miss);
        }
        Err(other) => println!("{other}"),
    }
}
```

- The shortest pause limit is from 1 up to speech's shortest, and the longest from speech's longest up to 10,000. Any others are a `stet::Error::Call`, whatever the takes.
- A pause is quiet between two words of the retake that lasts 200 ms or more, or 100 ms or more where the original waits 200 ms or more. Quiet of under 50 ms is never one, nor is quiet of under 150 ms in both takes. The ignored sounds above count as quiet, and so does a stop's silent closure. A word splits a pause in two.
- Each pause is one span. It may leave up to 40 ms of quiet at each end to the speech, and takes in at most 20 ms of a word that's less than 20 dB below the line. The first and last spans are speech.
- Where the retake runs on, and only the original pauses, speech's limits apply.
- The refusals are those of `align`. `TooLong` and `TooShort` also have the `miss`, which is how many samples the spot is past its limits, and the `blame`. That's a pause if the spot's pauses make up more than half of the miss, counting one that only the original has, and otherwise the words.

Quiet is judged in the retake, and **where there's a doubt, it's speech**:
- Steady noise that's 45 dB or more below the line is quiet, whatever its color, except beside a far softer word.
- If the retake's noise is within about 24 dB of the line, it has no pauses.
- If that noise is within about 37 dB of the line, or of a softer word, 130 ms beside the word is left to the speech, since it could be a consonant. So is an echo, until it has faded. Such a retake may be refused if its pause is brief, or if the original has none.
- Up to about 190 ms of a breath that runs on from a word, or into one, may be taken for a consonant.
- A short sound with a voice is a word if the original's noise could hide one like it, or if it's soft and the original has a sound there too.
- A pause keeps speech's limits, and isn't marked, if one take holds a sound beside it for 250 ms longer than the other, and matching can't find where that sound ends. The pause would otherwise make up for it.

**A pause span can still take in a consonant that's as soft as a breath,** if it's held, or if a breath runs right up to it, or if noise hides it. The rates are below.

### Get the markers in milliseconds
`align_ms` and `align_with_pauses_ms` take the same arguments, and give the same markers in whole milliseconds. Store them as they come, since they keep the limits exactly. A refusal is the same too, and still in samples.

```rust
let fit = align_with_pauses_ms(original, retake, 44_100, &speech, &pauses)?;
for marker in &fit.markers {
    println!("play {} ms at {} ms", marker.retake_ms, marker.original_ms);
}
```

**A time moves by at most 5 ms,** and nearly always by 1 ms or less. It's the nearest millisecond, unless some span would then break its limits, have no length or end outside a take. The 40 ms of sync and the edges of a pause may be out by as much as the times move.

Where dozens of spans in a row are at a limit such as 99%, 5 ms may not be enough. Spans that keep speech's limits and lie within 2 ms of one straight span are then joined, which sounds the same, but **the pauses among them aren't marked**. A long speech can lose its marks that way at 97% and 103% too, as when two minutes of it are 3% slow throughout. If joining doesn't help, as with a long speech at limits of 100% for speech and 99% for pauses, the call is a `stet::Error::Call`. Widen the limits, or ask in samples.

### Limits
A good retake may be refused if:
- The original is cut so close that the line can't be squeezed into it, even by less than 40 ms.
- A take is one syllable with no quiet around it.
- The original peaks at about 30 steps of its integer samples, which is 61 dB below full scale in 16 bits.
- The voice is as high as 400 Hz.
- A take fades in and out, and its noise is within about 10 dB of the line.
- A take is clipped at a fifth of its peak, or lower.
- A breath is less than 24 dB below the line.
- A knock or a door rings for longer than half a second.
- A cry is held for over about 6 s.
- A clap is more than 25 dB above a line that has no voice.

Timed by hand, a five-second line at 48 kHz takes about 60 ms. An hour takes 20 to 40 s, and 600 MB beyond the takes themselves. Pause limits add about a quarter to a line's time, and less to an hour's. Milliseconds add next to nothing.

## How it works
1. Every 10 ms or so, each take is measured in 20 mel bands. Each band is taken against its own peak and the noisier take's background, so gain, tone and room noise drop out (src/spectrum.stet, src/features.stet). The background is the steady noise under the line, even if the take is quieter around it (src/noise.stet). A faint noise that starts or stops is laid under the whole take (src/passing.stet), and a take of nothing but noise is erased (src/drones.stet).
2. Each take is cut into sounds (src/sounds.stet). Knocks are taken out first (src/knocks.stet, src/pitch.stet), and claps are set aside (src/claps.stet). A word that trails off is put back at full voice (src/trails.stet), and a soft word is told from a breath by the line's mean power (src/line.stet). Breaths and short sounds outside the line or in its pauses are erased, unless the other take has the same short word (src/strays.stet, src/breaths.stet, src/twins.stet, src/pauses.stet), and the take is measured again.
3. If neither take has noise or echo, a shout is brought down toward the other words (src/shouts.stet), and a word that's softer in one take is brought up to the other's level (src/levelling.stet).
4. Dynamic time warping pairs the frames, with no regard for the limits, and either take may wait for the other's pause (src/warping.stet). The line's two ends, the ends of such a pause, and the moments where both takes change in the same way, are the *landmarks* (src/matching.stet).
5. Each end of the line, and each part where one take says more, is warped again with leave to skip some sound, to find a word that only one take has (src/words.stet).
6. Each landmark has to be heard within 40 ms of its place in the original. Either two landmarks make that impossible (src/conflicts.stet), or all of them are placed (src/placing.stet), and then thinned to markers (src/thinning.stet).

With pause limits, steps 1 to 5 are the same, and the retake's pauses are found before step 6. The retake is measured again without its knocks and short strays (src/ignored.stet), and every sound that stands out from its room tone is speech unless it's a breath (src/room.stet, src/quiet.stet, src/consonants.stet). The original says where a brief quiet is a pause (src/counterpart.stet, src/waits.stet). Each pause lies between two landmarks, and its ends are placed after them (src/splicing.stet). A refusal gets its miss and its blame last (src/blame.stet).

For milliseconds, the finished markers' times are chosen together, as the nearest that keep every span's limits (src/milliseconds.stet).

## What's proved
These hold for any samples and limits, whenever a call gives markers or a refusal. It isn't proved that a call always gives one of those. The rate, the limits, indexes and sums are checked as it runs, and a failed check comes back as an error.

For `align`:
- There are at least two markers. They run strictly forward in both takes, and none is past the end of either.
- No span between markers breaks the limits, even by a sample.
- Every spot lies inside both takes, and runs backward in neither. It may have no length, as in the take that lacks a word.
- A spot that's called too long or too short really is past that limit, going by its two ends.
- You get `BadSample` if some sample isn't finite, and only then.
- The limits can neither cause nor lift any refusal but `TooLong` and `TooShort`.

The rules below start from what the library *hears*: whether the takes say the same, where the pauses are, and the *landmarks*, which are the moments that it pairs in the two takes. **Hearing is only tested.** The proofs would still hold if the landmarks were the wrong moments or covered only part of the line, if a missing word went unnoticed, if every retake sounded different, or if a word were heard as a pause.
- The markers run from the first landmark to the last, and put every landmark within 40 ms of its place in the original.
- Takes that are heard to say the same are refused only if the limits leave no way to do that for some two landmarks, without going past an end of the original.
- The spot then runs between the two landmarks that miss by the most. Or it's a pause between those two, which misses by at most 80 ms less.

All of that is proved of `align_with_pauses` too, with each span at its own limits, and so is this:
- A span that's marked as speech keeps speech's limits, and one that's marked as a pause keeps the pause limits, to the sample. The first and last spans are speech.
- Each pause that's heard in the retake is exactly one span, and no other span is marked as a pause.
- The miss is how far the spot is past its limits, rounded up. A pause gets the blame if the pauses that were heard in the spot make up more than half of the miss, and otherwise the words do.
- Any refusal but `TooLong` and `TooShort` is the very one that `align` gives.
- If the pause limits equal speech's, the verdict and the spot are those of `align`. Widening them never loses a fit (laws.stet).

For `align_ms` and `align_with_pauses_ms`:
- A retake is refused exactly when the call in samples refuses it, and with the very same refusal.
- There are at least two markers. They run strictly forward, none is past the end of either take, and each span keeps the limits of its kind, going by the whole milliseconds. The first and last spans are speech.
- Each marker is within 5 ms of a marker in samples, in both takes. The first is that near the first, and the last that near the last.
- A span that's marked as a pause is within 5 ms of a pause span in samples, at both ends.

**In milliseconds, sync between the first marker and the last is only tested,** since the proofs would allow markers and pauses to be left out. It's also only tested that the times are the nearest, and that a fit in samples gives one in milliseconds rather than an error, which it may not at very tight limits.

## What's only tested
Everything about hearing is only tested: that the landmarks are the right moments, that a quiet take gets the same answer, that fades and near silence around the line change nothing, nor do short sounds, claps, knocks and breaths there or in its pauses, that a word is no knock, that a softer word is the same word, that one that trails off is followed to its end, that neither a shout nor faint noise hides a word or costs a good retake, that a hum or a short word at either end is heard, that a pause is found and named in place of a wider spot, and that a missing, added or changed word, a different line, or a take without speech, is noticed. So is finding the retake's pauses: that each is found, that its span holds only quiet, how near it comes to the words, and where it lies in the original. So are which sample `BadSample` names, the shortness of the marker list, and the Rust caller.

**The tests use synthesized voices, and no real recording has been tried.** Every threshold was set on those voices, so try real sessions before relying on it.

[bench/README.md](bench/README.md) says how often hearing goes wrong on those voices.
