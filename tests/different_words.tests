// A retake with different words is refused, and the spot points to them.

import random
import /bench/judging { loosest }
import /bench/staging { LineEnd, joined_at }
import /bench/voice { drawn_line, drawn_word, read_script }
import /retake { Take }
import /src/spectrum { hop_size }
import ./answers { aligned, overlaps, refusal }
import ./recordings { in_studio, line, on_set, takes_where }

test "an extra word is pointed to" {
  retake = in_studio(line + read_script(" mano"))
  expect refusal(on_set(line), retake) is some(:sounds_different(spot))
    and spot.start.retake >= retake.boundaries[15]
    and spot.end.retake <= retake.boundaries[20]
}

test "a missing word is pointed to" {
  original = on_set(line)

  // The last hiss takes a frame to fade after its boundary.
  word_end = original.boundaries[15] + hop_size(original.rate)
  expect refusal(original, in_studio(copy line[..9])) is some(:sounds_different(spot))
    and spot.start.original >= original.boundaries[9]
    and spot.end.original <= word_end
}

test "a missing last word is refused, though it sounds much like the one before" {
  original = on_set(read_script("Sori mesa lun lumina"))
  expect refusal(original, in_studio(read_script("Sori mesa lun"))) is some(:sounds_different(spot))
    and overlaps(spot, :original, 2110, 2800)
}

test "an extra last word is refused, though it sounds much like the one before" {
  retake = in_studio(read_script("Sori mesa luni limona"))
  expect refusal(on_set(read_script("Sori mesa luni")), retake) is some(:sounds_different(spot))
    and overlaps(spot, :retake, 1750, 2440)
}

test "a word that only one take has, at either end, is refused and pointed to under any limits" {
  set_time_limit(120s)
  (which, end) = (each(Take.all), each(LineEnd.all))
  var rng = random.new(1000 * Int(which) + 100 * Int(end) + each(0..20))
  phones = drawn_line(edit rng)
  syllables = rng.between(1, 3)
  var word = drawn_word(edit rng, syllables)
  if syllables == 1 { word[1].ms = 300 - word[0].ms }

  (longer, at) = joined_at(end, phones, word, pause_ms: [0, 90, 600][rng.below(3)])
  (original, retake) = takes_where(which, longer, phones)
  odd = if which is :original { original } else { retake }
  expect refusal(original, retake, loosest) is some(:sounds_different(spot))
    and overlaps(spot, which, odd.start_ms(at), odd.start_ms(at + word.size))
}

test "on a quiet set, an end word of 230 ms that only one take has is refused under any limits" {
  set_time_limit(120s)
  (which, end) = (each(Take.all), each(LineEnd.all))
  word = read_script(each("no", "ta", "Se", "la", "so"))
  (longer, at) = joined_at(end, line, word, pause_ms: each(0, 90, 400))
  (original, retake) = takes_where(which, longer, line)
  odd = if which is :original { original } else { retake }
  expect refusal(original, retake, loosest) is some(:sounds_different(spot))
    and overlaps(spot, which, odd.start_ms(at), odd.start_ms(at + word.size))
}

test "a short, dark last word that only one take has is pointed to" {
  (which, from_ms) = each((Take.original, 1610), (Take.retake, 1110))
  (original, retake) = takes_where(which, read_script("kikufane mi"), read_script("kikufane"))
  expect refusal(original, retake) is some(:sounds_different(spot))
    and overlaps(spot, which, from_ms, from_ms + 230)
}

test "a word that only one take has in the middle of the line is refused under any limits" {
  which = each(Take.all)
  (original, retake) =
    takes_where(which, read_script("Sori takeda lunis"), read_script("Sori lunis"))
  odd = if which is :original { original } else { retake }
  expect refusal(original, retake, loosest) is some(:sounds_different(spot))
    and overlaps(spot, which, odd.start_ms(5), odd.start_ms(11))
}

test "a word that's missing from the middle of a long line is refused under any limits" {
  (head, tail) =
    (read_script("Sori mesa lunis tade kosifa"), read_script("molane safi rotunas Seli mudara"))
  original = on_set(head + read_script("lumo") + tail)
  expect refusal(original, in_studio(head + tail), loosest) is some(:sounds_different(spot))
    and overlaps(spot, :original, original.start_ms(27), original.start_ms(31))
}

test "another word in the middle of the line is refused under any limits" {
  retake = in_studio(read_script("Sori {each("Sumi", "kotu", "safi")} lunis"))

  // Each take has a word that the other lacks, so the spot may be on either.
  expect refusal(on_set(line), retake, loosest) is some(:sounds_different(spot))
    and (overlaps(spot, :original, 1150, 1610) or overlaps(spot, :retake, 650, 1110))
}

test "words that change places are refused under any limits" {
  retake = in_studio(read_script(each("mesa Sori lunis", "Sori lunis mesa")))
  expect aligned(on_set(line), retake, loosest) fails :sounds_different(_)
}

test "another line with the same rhythm is refused" {
  expect aligned(on_set(line), in_studio(read_script("masa Suli soSam"))) fails :sounds_different(_)
}
