// A short word that both takes have is lined up and held to the limits.

import /bench/staging { joined_at }
import /bench/voice { Phone, paced, quiet_for, read_script }
import /retake { sync_tolerance_ms }
import ./answers { aligned, blames_pause, refusal, worst_miss_ms }
import ./recordings { cued, in_studio, on_set, paused_line, staccato }

fn after_a_short_word(pause_ms: Int) -> List<Phone> {
  joined_at(:start, read_script("mesa lunis"), [Phone { letter: 'o', ms: 100 }], pause_ms).0
}

test "a short word that both takes have is part of the line" {
  original = on_set(after_a_short_word(400))
  expect blames_pause(refusal(original, in_studio(after_a_short_word(900))), :retake, 200, 1100)
  expect worst_miss_ms(original, in_studio(after_a_short_word(480))) <= sync_tolerance_ms
}

// The paused line, with a short word that comes `ms` into its pause.
fn with_word_in_pause(ms: Int) -> List<Phone> {
  paused_line(quiet_for(ms) + [Phone { letter: 'o', ms: 100 }] + quiet_for(900 - ms))
}

test "a short word that both takes have in a pause is still a word" {
  original = on_set(with_word_in_pause(250))
  expect aligned(original, in_studio(with_word_in_pause(650))) fails :too_long(_) | :too_short(_)
  expect worst_miss_ms(original, in_studio(with_word_in_pause(250))) <= sync_tolerance_ms
}

test "a line of short words is fitted, though one of them lasts a little longer in the retake" {
  lengths = each([135, 105, 105, 105], [105, 135, 105, 105])
  (original, retake) = (staccato("uieu", [105; 4]), staccato("uieu", lengths))
  expect worst_miss_ms(on_set(original), in_studio(retake)) <= sync_tolerance_ms
}

test "a line that's just one short word is fitted, even after cue beeps" {
  word = [Phone { letter: 'o', ms: 100 }]
  expect worst_miss_ms(on_set(word), cued(paced(word, 0, 1, percent: each(100, 130))))
    <= sync_tolerance_ms
}
