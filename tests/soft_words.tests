// A word that's soft in one take or both is lined up and held to the limits.

import /bench/judging { misses_ms }
import /bench/staging { LineEnd, joined_at }
import /bench/voice { Phone, quiet_for, read_script, softened }
import /retake { Take, sync_tolerance_ms }
import ./answers { aligned, blames_pause, refusal, worst_miss_ms }
import ./recordings { before_the_hiss, in_studio, line, on_set, paused_line, takes_where }

// The line, with the phones `from..to` said 12 dB softer.
fn with_softer(from: Int, to: Int) -> List<Phone> {
  line[..from] + softened(line[from..to], below_db: 12.0) + line[to..]
}

test "a word that's 12 dB softer in one take is the same word" {
  expect worst_miss_ms(on_set(line), in_studio(with_softer(0, 4))) <= sync_tolerance_ms
  expect worst_miss_ms(on_set(with_softer(5, 9)), in_studio(line)) <= sync_tolerance_ms
}

test "a short word that's 12 dB softer in one take is lined up and held to the limits" {
  set_time_limit(120s)
  (which, at) = (each(Take.all), each(0, 5, 15))
  word = [Phone { letter: "aeiou"[each(0..5)], ms: 100 }]
  soft = line[..at] + quiet_for(300) + softened(word, below_db: 12.0) + quiet_for(300) + line[at..]
  (original, retake) =
    takes_where(which, soft, line[..at] + quiet_for(300) + word + quiet_for(300) + line[at..])
  expect misses_ms(aligned(original, retake), original, retake)
    .all(miss => miss <= sync_tolerance_ms)

  (set, studio) =
    takes_where(which, soft, line[..at] + quiet_for(800) + word + quiet_for(800) + line[at..])
  expect aligned(set, studio) fails :too_long(_) | :too_short(_)
}

test "an end word that both takes say up to 18 dB softer is lined up and held to the limits" {
  set_time_limit(120s)
  (which, end) = (each(Take.all), each(LineEnd.all))
  word = softened(read_script(each("mano", "tade", "sole")), below_db: each(12.0, 18.0))
  (plain, _) = joined_at(end, line, word, pause_ms: 300)
  expect worst_miss_ms(on_set(plain), in_studio(joined_at(end, line, word, 380).0))
    <= sync_tolerance_ms

  (original, retake) = takes_where(which, joined_at(end, line, word, 900).0, plain)
  odd = if which is :original { original } else { retake }
  at = if end is :start { word.size } else { line.size }
  expect blames_pause(refusal(original, retake), which, odd.start_ms(at), odd.start_ms(at + 1))
}

test "a word in a pause that's a few decibels louder than a breath is still a word" {
  (script, below_db) = each(("ta", 18.0), ("e", 18.0), ("mesa", 21.0), ("tade", 21.0))
  word = read_script(script)
  (from, to) = (10, 10 + word.size)
  soon = paused_line(quiet_for(250) + word + quiet_for(650))
  late = paused_line(quiet_for(650) + word + quiet_for(250))
  original = before_the_hiss(soon).with_level(from, to, below_db).with_noise(below_db: 30.0)
  expect refusal(original, in_studio(soon).with_level(from, to, below_db)) is none
  expect aligned(original, in_studio(late).with_level(from, to, below_db)) fails :too_long(_)
    | :too_short(_)
}
