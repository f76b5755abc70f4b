// A line of one or several lone syllables is fitted like any other.

import /bench/voice { quiet_for, read_script }
import ./answers { is_fitted }
import ./recordings { at_48k, in_studio, on_set }

test "a line of lone syllables is fitted" {
  (syllable, count, seed) = each(("hi", 3, 6), ("du", 1, 12), ("du", 1, 14))
  phones = List.filled(count, read_script(syllable)).join(quiet_for(300))
  expect is_fitted(on_set(phones, at_48k(seed)), in_studio(phones, at_48k(seed)))
}
