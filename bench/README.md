# How often hearing goes wrong
These rates are for synthesized voices, since no real recording has been tried. The [limits](../README.md#limits) say what they mean for a session.

## Without pause limits
A sweep draws 400 lines for each kind of retake (bench/trials.stet) and each location of the original (bench/staging.stet), with limits of 75% and 130%. The lines have stops, soft onsets and words that run together, and most have two to seven words. These are the wrong answers of 400, where a good retake is refused or a bad one gets markers:

| Retake | Quiet set | Quiet, 48 kHz | Passing noise | Small room | Hall | Voices | Hiss | Rumble |
|-|-:|-:|-:|-:|-:|-:|-:|-:|
| Good | 0 | 0 | 0 | 1 | 19 | 14 | 0 | 2 |
| Good, with stray sounds | 0 | 1 | 5 | 9 | 102 | 73 | 0 | 1 |
| Good, with short words that stand alone | 0 | 1 | 1 | 5 | 41 | 62 | 5 | 2 |
| Good, of twenty words at a strained pace | 0 | 3 | 0 | 4 | 89 | 6 | 5 | 20 |
| Good, with claps up to 40 dB over the line | 1 | 4 | 5 | 53 | 186 | 35 | 88 | 9 |
| Good, with knocks or doors around the line | 0 | 0 | 1 | 1 | 24 | 22 | 1 | 1 |
| Good, with a breath of any color around the line | 0 | 0 | 0 | 2 | 24 | 27 | 0 | 1 |
| Good, with a breath or short sounds in a pause | 0 | 0 | 1 | 2 | 54 | 112 | 3 | 1 |
| Good, with a knock or a door in a pause | 1 | 0 | 4 | 0 | 26 | 14 | 2 | 0 |
| Good, with a breath of any color in a pause | 0 | 1 | 0 | 5 | 45 | 91 | 2 | 1 |
| Good, with a short word in a pause | 0 | 0 | 0 | 2 | 34 | 12 | 1 | 2 |
| Good, with a word 15 to 23 dB below the line in a pause | 1 | 1 | 6 | 0 | 34 | 23 | 5 | 0 |
| Good, with a word up to 12 dB softer in one take | 0 | 1 | 2 | 102 | 190 | 160 | 196 | 192 |
| The other take lingers on that word | 0 | 0 | 0 | 1 | 2 | 2 | 24 | 19 |
| Good, with an end word 18 dB softer | 12 | 11 | 9 | 13 | 17 | 23 | 3 | 4 |
| That soft word is 600 ms out | 2 | 2 | 2 | 35 | 29 | 100 | 372 | 306 |
| Good, with a held vowel that trails off | 1 | 0 | 2 | 5 | 45 | 156 | 139 | 123 |
| Good, with a whole word that trails off | 3 | 12 | 5 | 104 | 142 | 138 | 118 | 110 |
| One take lingers on such a vowel or word | 0 | 0 | 0 | 5 | 7 | 19 | 67 | 64 |
| Good, with a word shouted 10 to 25 dB over the rest | 0 | 1 | 1 | 20 | 43 | 53 | 53 | 38 |
| The same, with a breath of any color | 1 | 7 | 1 | 25 | 56 | 66 | 55 | 37 |
| The same shout, and another word is dropped or added | 1 | 0 | 1 | 22 | 38 | 25 | 140 | 130 |
| Good, of one to four lone syllables | 0 | 0 | 0 | 2 | 12 | 17 | 3 | 1 |
| One such syllable is dropped or added | 0 | 2 | 0 | 7 | 9 | 13 | 71 | 92 |
| An end word lingers | 0 | 0 | 0 | 0 | 1 | 1 | 4 | 8 |
| An end consonant is held | 6 | 65 | 5 | 102 | 53 | 107 | 344 | 254 |
| The same, a hum within 15 dB of the line | 2 | 0 | 2 | 66 | 124 | 249 | 380 | 388 |
| A pause of 300 ms or more | 0 | 0 | 0 | 0 | 0 | 4 | 1 | 1 |
| A pause is twice as long, with a breath or short sounds | 0 | 0 | 0 | 0 | 0 | 0 | 3 | 1 |
| The same, with a knock or a door | 0 | 0 | 0 | 1 | 0 | 0 | 2 | 1 |
| The same, with a breath of any color | 0 | 0 | 0 | 0 | 0 | 0 | 3 | 1 |
| A short word in a pause is 400 ms out | 0 | 0 | 0 | 4 | 3 | 1 | 34 | 47 |
| The same, any word 15 to 23 dB below the line | 124 | 130 | 147 | 208 | 154 | 149 | 396 | 397 |
| A full end word is dropped or added | 0 | 0 | 0 | 0 | 2 | 0 | 36 | 43 |
| The same, under 300 ms | 19 | 18 | 17 | 52 | 83 | 106 | 170 | 180 |
| The same, a syllable within 15 dB of the line | 5 | 3 | 4 | 20 | 50 | 57 | 160 | 186 |
| A full end word has knocks or doors in its place | 0 | 0 | 0 | 0 | 1 | 1 | 37 | 47 |
| The same, with a breath of any color | 0 | 0 | 0 | 0 | 1 | 0 | 38 | 45 |
| A full word in a pause has such a breath in its place | 0 | 0 | 0 | 5 | 4 | 1 | 44 | 46 |
| A full middle word is dropped or added | 1 | 0 | 1 | 0 | 1 | 0 | 1 | 3 |
| The same, in a line of twenty words | 0 | 0 | 0 | 0 | 0 | 0 | 3 | 3 |
| Another middle word, with the same rhythm | 64 | 49 | 55 | 68 | 29 | 24 | 116 | 83 |
| Another line, with the same rhythm | 13 | 4 | 11 | 14 | 4 | 3 | 24 | 13 |

The passing noise is 30 dB below the line, and starts or stops anywhere in the original. Most are a hiss. Background voices are 20 dB below the line, hiss 5 and rumble 10, and the hall rings for half a second. All but one column is at 16 kHz.

The knocks take 100 to 500 ms to die away, run from a thud to a hiss or ring at one pitch, and start from 15 dB below the line to 40 dB above it. A breath of any color is a whispered vowel, such a noise or a sigh, and most are just 24 dB below the line.

[bench/rates.md](rates.md) has all the counts. An answer is `right` if the markers put every clear edge of a vowel within 40 ms, or the refusal has the right reason and its spot reaches the fault. It's `near` if they miss by up to 100 ms, and `far` beyond that. A `misnamed` refusal has the wrong reason.
- No retake in the first row is `far` out of sync. In a hall about 1 in 3 is `near`, and elsewhere at most 6 of 400. In the next three rows, at most 3 of 400 are `far`.
- On the quiet set, 11 of the 400 that linger on a word that's softer in the other take are `misnamed` as a different sound.
- A word that trails off is only followed well on a quiet set. In noise or echo, such a retake is often refused, and a lingering one may get markers.
- Where one take has a lone syllable too many, the spot is `far` from it in 13 of 400 on the quiet set, and 12 are `misnamed`.
- A word in a pause is mostly heard down to about 19 dB below the line on a quiet set, and seldom beyond 22 dB.
- If both takes have a dull breath at the same end of the line, the two may pass for a soft word. On a quiet set, a sweep that wasn't kept lost about 1 good retake in 75 that way.
- A 0 doesn't mean never. Of 3,000 lines on the quiet set, no good retake is refused, but 1 with stray sounds is. None with a full end word in only one take gets markers.
- Of twelve good retakes of an hour of natural speech, all are in sync throughout. With only six consonants and no pauses, one of twelve is refused, since one misheard syllable is enough, and another has one change of sound that's 58 ms out.

Several of the library's limits come from earlier sweeps, which weren't kept. Those also found that a pause can go unnoticed if it's under 200 ms, or cuts off just a soft consonant or a word of 100 ms, mostly in noise or echo.

## With pause limits
A second sweep (bench/pausing.stet) draws 400 lines in the same way, with pause limits of 25% and 400%, or of 1% and 10,000% where it says *widest*. A pause that's *well off* is up to three times as long in either take. These are the wrong answers of 400, with a retake that has no noise or echo:

| Retake | Quiet set | Quiet, 48 kHz | Small room | Hall | Voices | Hiss | Rumble |
|-|-:|-:|-:|-:|-:|-:|-:|
| Good, with a pause well off | 0 | 0 | 2 | 28 | 5 | 3 | 2 |
| The same, with a hissed breath, a knock or short sounds in it | 0 | 0 | 3 | 35 | 14 | 3 | 2 |
| The same, with a breath of any color | 0 | 0 | 1 | 37 | 48 | 3 | 2 |
| The same, beside a word up to about 19 dB below the line | 2 | 3 | 5 | 28 | 32 | 6 | 9 |
| The same, split by such a word | 0 | 4 | 1 | 34 | 29 | 3 | 0 |
| Good, and only the retake pauses (widest) | 1 | 3 | 3 | 38 | 17 | 3 | 5 |
| Good, with 100 to 200 ms of quiet where the original pauses (widest) | 0 | 0 | 1 | 31 | 5 | 3 | 3 |
| A word lingers, or a consonant is held, beside a pause well off (widest) | 0 | 5 | 0 | 1 | 2 | 80 | 53 |
| Good, with a vowel that trails off into a pause well off | 2 | 1 | 2 | 51 | 165 | 106 | 97 |
| That take lingers on the vowel (widest) | 0 | 0 | 0 | 0 | 0 | 35 | 40 |
| A pause is eight to ten times as long in one take | 0 | 0 | 1 | 0 | 0 | 1 | 1 |
| Only the original pauses (widest) | 2 | 4 | 2 | 2 | 4 | 2 | 2 |

In these many of the 400, a pause span takes in more than 20 ms of a word:

| Retake | Quiet set | Quiet, 48 kHz | Small room | Hall | Voices | Hiss | Rumble |
|-|-:|-:|-:|-:|-:|-:|-:|
| Good, with a pause well off | 0 | 0 | 0 | 0 | 0 | 0 | 0 |
| The same, with a hissed breath, a knock or short sounds in it | 2 | 2 | 2 | 2 | 2 | 2 | 2 |
| The same, with a breath of any color | 5 | 2 | 5 | 4 | 2 | 5 | 5 |
| The same, beside a word up to about 19 dB below the line | 0 | 1 | 0 | 0 | 0 | 0 | 0 |
| The same, split by such a word | 0 | 0 | 0 | 3 | 0 | 0 | 0 |
| A word lingers, or a consonant is held, beside a pause well off (widest) | 0 | 2 | 0 | 0 | 0 | 0 | 0 |
| Good, with a vowel that trails off into a pause well off | 0 | 0 | 0 | 0 | 0 | 0 | 0 |

And this is what the retake's own noise or echo does, with an original from a quiet set:

| Of 400 | Any color, 45 dB down | Hiss 60 dB down | 40 dB | 30 dB | 20 dB | Small room | Hall |
|-|-:|-:|-:|-:|-:|-:|-:|
| A good retake with a pause well off is refused | 0 | 0 | 0 | 22 | 286 | 16 | 61 |
| One is refused where only the retake pauses (widest) | 1 | 1 | 1 | 385 | 400 | 368 | 382 |
| A word that lingers beside a pause gets markers (widest) | 0 | 0 | 0 | 0 | 0 | 8 | 0 |
| A pause that's well off takes in a word | 0 | 0 | 2 | 0 | 0 | 0 | 0 |
| The same, with a breath of any color in it | 4 | 6 | 7 | 0 | 0 | 17 | 16 |
| The same, split by a word up to 19 dB below the line | 2 | 1 | 2 | 0 | 0 | 7 | 12 |

[bench/pause_rates.md](pause_rates.md) has all the counts. There a refusal is also `misnamed` if it has the wrong blame. Markers are `loose` if a pause has no span or several, or leaves over 40 ms of quiet to the speech, or if what's no pause has one.
- On a quiet set, all 400 with a pause well off are in sync, and none is `loose`. With a breath of any color, 28 are `loose`, since many of those run on from a word or into one.
- A word in a pause that matching doesn't hear stays out of the pause spans, but its place is a guess. Of the 400 that are split by a word, 6 are `far` out of sync on a quiet set, up to 34 in echo or among voices, and about 120 in the hiss or the rumble.
- With a retake's noise of any color at 45 dB, 1 of 400 with a pause well off is `loose`. Beside a word up to 19 dB below the line, 111 are, since the noise could hide its consonant.
- Where only the retake pauses, 12 of 400 are `near` on a quiet set, since the original has no room for the quiet that's left to the speech.
- Where only the original pauses, the closure of a "p", "t" or "k" may be the retake's pause, and the sweep counts those markers as wrong. Among voices, 145 of those 400 are `misnamed`.

## Checking these figures
`stet test --scripts` fails if any count moves for the quiet set at 16 kHz or for a good retake, and it aligns four speeches of about an hour, two with pause limits, and one of those in milliseconds. For the second sweep, it checks the quiet set with a retake that has no noise. slow/rates.sh and slow/pause_rates.sh write all of bench/rates.md and bench/pause_rates.md anew, so run them after any change to hearing, and bring the tables above up to date. The other figures come from these, where a speech's seed is from 1 to 12:

    stet build bench/rates.stet -o tmp/rates
    tmp/rates 3000 quiet_set good strays full_end_word
    stet build bench/speech.stet -o tmp/speech
    tmp/speech natural 60 1
    tmp/speech plain 60 6
    tmp/speech paused 60 1
