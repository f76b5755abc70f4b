// Aligns two synthesized takes, and compares the answer with what's known of them.

import /retake { Limits, Marker, Refusal, Spot, Take, align }
import ./staging { heard_at }
import ./voice { Phone, Recording }

pub const usual = Limits { shortest_percent: 75, longest_percent: 130 }
pub const roomy = Limits { shortest_percent: 25, longest_percent: 400 }
pub const rigid = Limits { shortest_percent: 100, longest_percent: 100 }

// These absorb nearly any timing, so that a refusal can't be owed to the limits.
pub const loosest = Limits { shortest_percent: 1, longest_percent: 10_000 }

// The truth's phones are those of the take that `which` names.
pub data Takes { original: Recording, retake: Recording, which: Take, truth: Truth }

// The takes can be fitted, or else some phones last too long, or some of them are too long and the
// others too short, or the other take lacks them, or it says something else in their place.
pub type Truth = fits | drags(PhoneRun) | shifts(PhoneRun) | extra(PhoneRun) | differs(PhoneRun)

// The phones `from..to`.
pub data PhoneRun { from: Int, to: Int }

pub type Outcome =
  // The markers put every clear change within 40 ms, or the refusal is right and overlaps the
  // fault.
  | right
  // The markers or the spot miss by up to 100 ms.
  | near
  // They miss by more.
  | far
  // A bad retake is refused for the wrong reason.
  | misnamed
  // A good retake is refused, or a bad one gets markers.
  | wrong

pub fn Takes.outcome(self) -> Outcome {
  markers = align(@original.samples, @retake.samples, @original.rate, usual) catch why {
    return @refusal_outcome(why)
  }

  @markers_outcome(markers)
}

pub fn Takes.refusal_outcome(self, why: Refusal) -> Outcome {
  match (@truth, @which, why) {
    (:fits, _, _) => :wrong
    (:drags(fault), :retake, :too_long(spot))
      | (:drags(fault), :original, :too_short(spot))
      | (:shifts(fault), _, :too_long(spot) | :too_short(spot))
      | (:extra(fault), _, :sounds_different(spot)) =>
        graded(@gap_ms(@which, spot, fault), most_ms: 0)
    (:differs(fault), _, :sounds_different(spot)) =>
      graded(min(@gap_ms(:original, spot, fault), @gap_ms(:retake, spot, fault)), most_ms: 0)
    else => :misnamed
  }
}

pub fn Takes.markers_outcome(self, markers: [Marker]) -> Outcome {
  if @truth is :fits {
    graded(misses_ms(markers, @original, @retake).max() else 0, most_ms: 40)
  } else {
    :wrong
  }
}

fn graded(miss_ms: Int, most_ms: Int) -> Outcome {
  if miss_ms <= most_ms { :right } else if miss_ms <= 100 { :near } else { :far }
}

// How far a spot is from the fault, in one take. It's negative if they overlap.
fn Takes.gap_ms(self, which: Take, spot: Spot, fault: PhoneRun) -> Int {
  (start, end, boundaries) = match which {
    :original => (spot.start.original, spot.end.original, @original.boundaries)
    :retake => (spot.start.retake, spot.end.retake, @retake.boundaries)
  }

  max(start - boundaries[fault.to], boundaries[fault.from] - end) * 1000 / @original.rate
}

// How far the markers put each clear change of sound from its place, for two takes of one script.
pub fn misses_ms(markers: [Marker], original: Recording, retake: Recording) -> List<Int> {
  silence = Phone { letter: ' ', ms: 1 }
  var misses = List<Int>(), last = silence
  for i, phone in original.phones + [silence] {
    if phone.ms == 0 { continue }

    if is_clear_change(last, phone) or is_clear_change(phone, last) {
      miss = heard_at(markers, retake.boundaries[i]) - original.boundaries[i]
      misses.push(miss.abs() * 1000 / original.rate)
    }

    last = phone
  }

  misses
}

// A vowel has a clear edge, unless it glides into an l, an r or another vowel.
fn is_clear_change(vowel: Phone, other: Phone) -> Bool {
  vowel.is_vowel() and not other.is_vowel() and other.letter is not 'l' | 'r'
}
