// Reads the landmarks off the warping path.

import ./features { Frame, shared_change, silent_frame }
import ./fitting { Landmark, are_usable }
import ./warping { best_path }

// What a frame of the retake was matched with: the frame of the original that changes most like it.
data Partner { original: Size, change: F32, is_audible: Bool }

// A landmark's sound changes by at least this many decibels in both takes. Where the sound is
// steadier, as in a held vowel or a pause, the path is only a guess, and nobody could see it's off.
const least_change: F32 = 4.0

// A landmark is the strongest change within this many frames to each side.
const landmark_spacing = 2

// The line starts and ends where both takes are at least this many decibels above the floor.
const least_loudness: F32 = 4.0

// Returns the moments where the takes can be seen to agree: the start and the end of the line, and
// each clear change of sound. Frames are `hop` samples apart.
pub fn landmarks(retake: [Frame], original: [Frame], hop: Size) -> List<Landmark> {
  require hop > 0, original.size > 0
  claim are_usable(result, (original.size - 1) * hop)
  claim every landmark in result { landmark.retake <= (retake.size - 1) * hop }

  partners = find_partners(retake, original)
  start = partners.find_where(partner => partner.is_audible)
  end = partners.find_last_where(partner => partner.is_audible)

  var found = List<Landmark>()
  for at, partner in partners {
    invariant are_usable(found, (original.size - 1) * hop)
    invariant every landmark in found { landmark.retake <= (at - 1) * hop }

    if at == start or at == end or is_clear_change(partners, at) {
      found.push(Landmark { retake: at * hop, original: partner.original * hop })
    }
  }

  found
}

fn find_partners(retake: [Frame], original: [Frame]) -> List<Partner> {
  require original.size > 0
  claim result.size == retake.size
  claim every partner in result { partner.original < original.size }

  var partners = List.filled(retake.size, Partner { original: 0, change: -1.0, is_audible: false })
  for pair in best_path(between_silences(retake), between_silences(original)) {
    invariant every partner in partners { partner.original < original.size }

    (r, o) = (pair.retake - 1, pair.original - 1)
    if not (0 <= r < retake.size and 0 <= o < original.size) { continue }

    change = shared_change(retake[r], original[o])
    if change > partners[r].change {
      is_audible = min(retake[r].loudness(), original[o].loudness()) >= least_loudness
      partners[r] = Partner { original: o, change, is_audible }
    }
  }

  partners
}

// Adds a silent frame at each end, for the other take's lead-in and tail to be paired with.
fn between_silences(frames: [Frame]) -> List<Frame> { [silent_frame] + frames + [silent_frame] }

fn is_clear_change(partners: [Partner], at: Size) -> Bool {
  change = partners[at].change
  change >= least_change
    and partners[..at].last_items(landmark_spacing).all(other => other.change < change)
    and partners[at + 1..].first_items(landmark_spacing).all(other => other.change <= change)
}
