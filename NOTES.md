# Notes

## What must always hold
These have no exceptions:

1. Markers run forward in both takes, and lie inside both.
2. No span between markers is squeezed or stretched past its limits, going by the numbers that I get, whether they're samples or whole milliseconds. A pause span has my pause limits. Any other is speech, and has my speech limits, as the first and last spans always do. Without pause limits, every span is speech.
3. Pause limits never cause or lift a refusal other than too long or too short. If they equal speech's, the verdict and the spot are those of the call without them. Widening them never loses a fit.

The rest are as sure as the measured rates. I accept the limits that README.md gives, and they win over these rules.

4. If I get markers, the retake follows the lips, to within 40 ms wherever the sound clearly changes in both takes. A word or a pause that both takes have is lined up and held to my limits, even if the word is short, or softer in one. On a quiet set, that goes for a line of one or several lone syllables too, at every rate.
5. A retake that can be fitted within my limits isn't refused. This wins over one word said for another in the same rhythm.
6. A refusal points to the worst spot.
7. A quieter take aligns just as well as a loud one. Fades or near silence around the line, in either take, don't cost me a good retake.
8. A retake with different words is refused. If only one take has a word at the start or end of the line, lasting 300 ms or more at about the line's usual loudness, the spot overlaps that word, in the take that has it. On a quiet set, any word within 15 dB of the line's mean power counts in full, and so does a held consonant at either end, if it lasts over 100 ms. There, neither a shout nor faint noise hides a missing word or costs me a good retake.
9. On a quiet set, a word that's up to 12 dB softer in either take is the same word, anywhere in the line. So is one that fades by up to 20 dB, over 300 ms or more, in either take or both, at the line's end or before a pause. That's lined up and held to my limits for as long as it's less than 20 dB below the line.
10. The same words with a pause in only one take are a matter of timing. If the limits can't absorb the pause, the retake is too long if it has the pause, and too short if the original has it. If that's the worst spot, the spot holds the pause, give or take 40 ms, and at most 250 ms more on each side.
11. Stray sounds around the line or in a pause change neither my verdict nor the worst spot, and hide no missing word. A pause that has them is one pause, from word to word, and is held to my limits as a whole. They are:
    - Sounds of 100 ms or less that only one take has, however many there are, and up to 40 dB louder than the line. Each needs 200 ms of quiet between it and any word or other sound.
    - Knocks, which have no voice, are loudest at their start, and then only die away, by 60 dB within half a second. One may start as loud, and needs the same quiet before its start and after it has died away. A word is no knock, however short it is.
    - Breaths, in one take or both. Whatever has a mean power 24 dB or more below the line's is a breath, however it sounds, and even if it has some voice, as a sigh does.
12. Rule 11 wins over a word of 100 ms or less, over one of under 300 ms in noise or echo, and over a word or a held consonant that's as soft as a breath. Otherwise rule 8 wins. But where noise or echo leaves it in doubt whether one take has a brief pause, or a word of under 300 ms, I get markers.
13. On a quiet set, a hiss that's 30 dB below the line, and starts or stops partway through a take, costs no more than the same hiss throughout.
14. A take whose only sound has no voice, and holds one level for over 2 s, has no speech, even with silence around it.

With pause limits, these hold too:

15. A pause is quiet between two words of the retake that lasts 200 ms or more, or 100 ms or more where the original waits 200 ms or more. Quiet of under 50 ms is never one, nor is quiet of under 150 ms in both takes. Stray sounds count as quiet, as does a stop's silent closure. A word splits a pause in two. Where only the original pauses, speech's limits apply.
16. Each pause is exactly one span, even if speech's limits would have done, and it may leave up to 40 ms of quiet at each end to the speech. But if one take holds a sound beside a pause, and its end can't be found, that pause keeps speech's limits and isn't marked.
17. A pause span holds only quiet. It takes in at most 20 ms of any word that's less than 20 dB below the line, even one that trails off. Quiet is judged in the retake, so noise in the original never turns a soft word into a pause. If the retake's own noise or echo leaves a doubt, it's speech.
18. On a quiet set, steady noise that's 45 dB or more below the line is quiet, whatever its color. Beside a word so soft that such noise could hide its consonant, rule 17 wins, and 130 ms stays with the speech.
19. A refusal over the limits gives the miss: by how many samples the spot is past its limits, going by its two ends, rounded up. It blames a pause if the spot's pauses make up more than half of that, and else the words. A pause that only the original has counts as one here.

And in milliseconds, where a rule that gives a distance may be out by as much as the times move:

20. Each marker is two whole numbers of milliseconds, one from the start of each take. A millisecond is exactly a thousandth of a second, at any rate.
21. The answer is that of the call in samples. A fit has the same markers and kinds of span, and no time moves by more than 5 ms. An error or a refusal is the same, and is still in samples. But where whole milliseconds can't follow a long run of spans at a limit, those spans are joined, and their pauses aren't marked. If that doesn't help, the call is an error.

## Other rules
- Each end of a word or a pause may miss by 40 ms, so it can be up to 80 ms past the limits and still be fitted.
- If several refusals apply, a bad sample comes first, then no speech, then a different sound, and then the limits. The original is checked before the retake.
- A retake that's too slow or too fast throughout has the whole line as its worst spot.
- If the limits can absorb a pause that only the original has, about 35 ms of the retake is stretched across it.
- A pause is named in place of a wider span that holds all of it, if it makes up most of that span's miss, and the rest is 80 ms or less, which could be fitted.
- Where the limits keep a part from matching exactly, the miss is shared between its two ends.
- A marker is left out if that moves no landmark by more than 15 ms, and takes none out of sync.
- A take has speech if some band stands 15 dB above its background for about 60 ms in all. The background is the noise under the line, even if the take is quieter before or after it. A faint noise that starts or stops counts as lying under all of it, if it's heard alone for 150 ms, and reaches an end of the take or is heard alone for 1.5 s in all.
- A room's echo outside the line is ignored. A word or a long, loud noise there is a different sound. A lingering word is a matter of timing.
- A held sound that fades evenly may be followed past 20 dB below the line, to where it stops or has fallen by 24 dB. One that falls faster than about 85 dB a second is an echo or a knock.
- A soft consonant of about 100 ms that's heard in only one take is no extra word, if it's at an end of the line or the takes are otherwise alike.
- Beeps, and clicks of under about 50 ms, are ignored around the line and in its pauses, even if both takes have them. So are claps, which have no voice and are well above the line's loudest vowel, and so are knocks. A short, loud vowel that has a consonant before it is a shout. Other short sounds that are alike in both, at the same end or in the same pause, are taken for a word.
- Any sound outside the line that's more than about 21 dB below it is taken for a breath, even if it's a word. So is a hiss in a pause. A dark sound, such as a hum, may be a few decibels softer than that and still be a word.
- On a quiet set, whatever is more than about 23 dB below the line is a breath, around it or in a pause of 230 ms or more, unless the other take says a louder word there. If both takes have such a sound at the same end, it may be a word, unless it holds one level. What stays within 150 ms of a word may be taken for its consonant.
- A take is on a quiet set if its noise is about 25 dB or more below the line, and its voice dies away by 27 dB within about 50 ms, once in every few seconds of speech. A rule for a quiet set needs that of both takes.
- A sound that dies away as a knock does is a voice if it has a row of harmonics. One that only rings at a few pitches is a knock, and so may be a dark voice that fades in the same way, if noise hides its harmonics.
- Quiet is a pause from about 175 ms on, or from about 75 ms where the original waits about 175 ms.
- A pause before the first marker or after the last has no span, as when the original's noise hides the line's first word.
- The speech between a pause and the nearest landmark keeps its own pace as far as the limits allow. Pauses with no landmark between them share the difference by their lengths.
- For the blame, a pause includes up to 40 ms at each end that it left to the speech. One that only the original has counts from about 175 ms on. Quiet that's in doubt counts as words.
- A sound that's as soft as a breath is no part of a pause if it's lined up with a word of the original, or if it's within 150 ms and about 17 dB of a soft word.
- With pause limits, a short sound with a voice is a word if the original's noise could hide one like it, or if it's soft and the original has a sound there too.
- Where the nearest milliseconds would break a rule, the furthest that any time moves is as few milliseconds as will do.
- For rule 14, a hum of one pitch has no voice.
- The caller in hosts/rust reads a WAV file's first channel, and refuses two files whose rates differ. It rounds the percentage that a spot would need away from the limit.
