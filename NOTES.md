# Notes

## Open questions
- Noise that's 45 dB below the line is meant to be quiet (rule 36). But beside a very soft word, such noise could hide the word's consonant, and a pause span mustn't take that in (rules 24 and 27). I let those two win, so 130 ms beside that word is still left to the speech. Is that what you'd want?

## What must always hold
Rules 1, 2, 22 and 23 have no exceptions. The others rest on hearing, and are as sure as README.md's rates, within the limits that it gives.

1. Markers run forward in both takes, and lie inside both.
2. No span between markers is squeezed or stretched past the engineer's limits. Without pause limits, that goes for a pause inside the line too.
3. If I get markers, the retake follows the lips, to within 40 ms wherever the sound clearly changes in both takes.
4. A retake that can be fitted within my limits isn't refused.
5. A refusal points to the worst spot.
6. A quieter take aligns just as well as a loud one.
7. Fades or near silence around a line, in either take, don't cost me a good retake.
8. I don't get markers if only one take has a word at the start or end of the line, lasting 300 ms or more at about the line's usual loudness. The refusal's spot overlaps that word, in the take that has it.
9. The same words with a pause in only one take are a matter of timing. If the limits can't absorb the pause, the retake is too long if it has the pause, and too short if the original has it. If that's the worst spot, the spot holds the pause, give or take 40 ms, and at most 250 ms more on each side.
10. A retake with different words is refused.
11. A sound of 100 ms or less that only one take has, around the line or in a pause, changes nothing if 200 ms or more of quiet parts it from the words and from any other sound. That holds even if it's up to 40 dB louder than the line, and however many there are. A knock is such a sound: it has no voice, is loudest at its start, and then only dies away, by 60 dB within half a second. Its start may be 40 dB over the line, and it needs that quiet before its start and after it has died away. A word is no knock, however short it is.
12. A breath around the line or in a pause changes nothing if its mean power is 24 dB or more below the line's, whether one take has it or both. Whatever is that soft is a breath, however it sounds, and even if it has some voice, as a sigh does.
13. Such sounds and breaths don't hide a missing word, and change neither my verdict nor the worst spot. A pause that has them is one pause, from word to word, and is held to my limits as a whole.
14. A word or a pause that both takes have is lined up and held to my limits, even if the word is short, or softer in one.
15. On a quiet set, a word or a held consonant at either end is part of the line if it lasts over 100 ms, within 15 dB of the line's mean power.
16. A word that's up to 12 dB softer in either take is the same word, anywhere in the line, and is lined up like any other.

Where two of them pull against each other:

17. Rule 4 wins over one word said for another in the same rhythm.
18. Rule 11 wins over a word of 100 ms or less, and over one of under 300 ms in noise or echo. Otherwise rule 10 wins.
19. Rule 12 wins over a word or a held consonant that's as soft as a breath, in a pause as at the ends.
20. The guesses in noise or echo aren't to be sharpened.
21. I accept the refusals that README.md gives as limits: an original that's cut too close, a bare syllable with no quiet, an original near the bottom of its integer samples, a voice of 400 Hz, fades in very loud noise, clipping, a louder breath, a knock that rings for longer, a cry that's held for over about 6 s, and a clap more than 25 dB above a line that has no voice. This wins over rule 11 too.

With pause limits, all those rules hold too, where "my limits" are each span's own. So do these:

22. Speech spans keep my speech limits to the sample, and pause spans keep my pause limits to the sample. The first and last spans are speech.
23. Pause limits never cause or lift a refusal other than too long or too short. If they equal speech's, the verdict and the spot are those of the call without them. Widening them never loses a fit.
24. A pause span holds only quiet. It takes in at most 20 ms of any word that's less than 20 dB below the line.
25. A pause is quiet between two words of the retake that lasts 200 ms or more, or 100 ms or more where the original waits 200 ms or more. Quiet of under 50 ms is never one, nor is quiet of under 150 ms in both takes. Ignored breaths, knocks and short sounds count as quiet, as does a stop's silent closure. A word splits a pause in two.
26. Each pause is exactly one span, even if speech's limits would have done. It may leave up to 40 ms of quiet at each end to the speech.
27. Quiet is judged in the retake, so noise in the original never turns a soft word into a pause. If the retake's own noise or echo leaves a doubt, it's speech. Where only the original pauses, speech's limits apply.
28. A refusal over the limits gives the miss: by how many samples the spot is past its limits, going by its two ends, rounded up. It blames a pause if the spot's pauses make up more than half of that, and else the words. A pause that only the original has counts as one here.
29. If one take holds a sound beside a pause, and its end can't be found, that pause keeps speech's limits and isn't marked. This wins over rule 26.

In milliseconds, all those rules hold too, with pause limits or without. Rules 1, 2 and 22 hold exactly, of the whole numbers that I store. Those that give a distance may be out by as much as the times move.

30. Each marker is two whole numbers of milliseconds, one from the start of each take. A millisecond is exactly a thousandth of a second, at any rate.
31. A fit in milliseconds sounds the same as the one in samples. No time moves by more than 5 ms. It has the same markers and the same kinds of span, except as rule 39 says.
32. The same takes, rates and limits are an error, apart from rule 39's. The refusals are those of the call in samples, and are still in samples.

On a quiet set, these hold too:

33. If I get markers, she stops when the lips stop, even if her last word trails off. A word that fades by up to 20 dB, over 300 ms or more, is one word for as long as it's less than 20 dB below the line. It's lined up and held to my limits to that point, and no pause span takes it in. That goes for either take or both, at the line's end or before a pause.
34. Neither a shout nor faint noise hides a missing word, or costs me a good retake. A word within 15 dB of the line's mean power counts in full, however loud another word is. It's missed if one take lacks it, and lined up if both have it.
35. A line of one or several lone syllables, which both takes have, is fitted like any other, at every rate.
36. Steady noise that's 45 dB or more below the line is quiet, whatever its color. Beside a word so soft that such noise could hide its consonant, rules 24 and 27 win.
37. A hiss that's 30 dB below the line, and starts or stops partway through a take, costs no more than the same hiss throughout.

And anywhere:

38. A take whose only sound has no voice, and holds one level for over 2 s, has no speech, even with silence around it.
39. Where whole milliseconds can't follow a long run of spans at a limit, those spans are joined, and their pauses aren't marked. This wins over rule 26. If that doesn't help, the call is an error.

## Other rules
- The silence before and after the line lies outside the markers, so starting early or late costs nothing.
- Each end of a word or a pause may miss by 40 ms, so it can be up to 80 ms past the limits and still be fitted.
- Where noise or echo leaves it in doubt whether one take has a brief pause, or a word of under 300 ms, I get markers. This outranks rules 9 and 10.
- If several refusals apply, a bad sample comes first, then no speech, then a different sound, and then the limits. The original is checked before the retake.
- A retake that's too slow or too fast throughout has the whole line as its worst spot.
- If the limits can absorb a pause that only the original has, about 35 ms of the retake is stretched across it.
- A pause is named in place of a wider span that holds all of it, if it makes up most of that span's miss, and the rest is 80 ms or less, which could be fitted.
- Where the limits keep a part from matching exactly, the miss is shared between its two ends.
- A marker is left out if that moves no landmark by more than 15 ms, and takes none out of sync.
- If the original is cut so close that the line can't be squeezed into it, the retake is too long, even by less than 40 ms.
- A take has speech if some band stands 15 dB above its background for about 60 ms in all. The background is the noise under the line, even if the take is quieter before or after it. A faint noise that starts or stops counts as lying under all of it, if it's heard alone for 150 ms, and reaches an end of the take or is heard alone for 1.5 s in all.
- A room's echo outside the line is ignored. A word or a long, loud noise there is a different sound. A lingering word is a matter of timing.
- A held sound that fades evenly may be followed past 20 dB below the line, to where it stops or has fallen by 24 dB. One that falls faster than about 85 dB a second is an echo or a knock.
- A soft consonant of about 100 ms that's heard in only one take is no extra word, if it's at an end of the line or the takes are otherwise alike.
- Beeps, and clicks of under about 50 ms, are ignored around the line and in its pauses, even if both takes have them. So are claps, which have no voice and are well above the line's loudest vowel, and so are knocks. A short, loud vowel that has a consonant before it is a shout. Other short sounds that are alike in both, at the same end or in the same pause, are taken for a word.
- Any sound outside the line that's more than about 21 dB below it is taken for a breath, even if it's a word. So is a hiss in a pause. A dark sound, such as a hum, may be a few decibels softer than that and still be a word.
- On a quiet set, whatever is more than about 23 dB below the line is a breath, around it or in a pause of 230 ms or more, unless the other take says a louder word there. If both takes have such a sound at the same end, it may be a word, unless it holds one level. What stays within 150 ms of a word may be taken for its consonant.
- A take is on a quiet set if its noise is about 25 dB or more below the line, and its voice dies away by 27 dB within about 50 ms, once in every few seconds of speech. Rules 15 and 16 need that of both takes, and so does rule 12 for a breath that's duller than a hiss.
- A sound that dies away as a knock does is a voice if it has a row of harmonics. One that only rings at a few pitches is a knock, and so may be a dark voice that fades in the same way, if noise hides its harmonics.
- Quiet is a pause from about 175 ms on, or from about 75 ms where the original waits about 175 ms.
- A pause before the first marker or after the last has no span, as when the original's noise hides the line's first word.
- The speech between a pause and the nearest landmark keeps its own pace as far as the limits allow. Pauses with no landmark between them share the difference by their lengths.
- For the blame, a pause includes up to 40 ms at each end that it left to the speech. One that only the original has counts from about 175 ms on. Quiet that's in doubt counts as words.
- A sound that's as soft as a breath is no part of a pause if it's lined up with a word of the original, or if it's within 150 ms and about 17 dB of a soft word.
- Times go to the nearest millisecond if that keeps the rules. Otherwise the furthest that any moves is as few milliseconds as will do.
- A take that has nothing but beeps, clicks or knocks has no speech. For rule 38, a hum of one pitch has no voice, but a buzz with a row of harmonics may pass for one.
- The caller in hosts/rust reads a WAV file's first channel, and refuses two files whose rates differ. It rounds the percentage that a spot would need away from the limit.
