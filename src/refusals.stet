// The reasons for giving no markers, and how they read.

import ./blame { Overrun }
import ./landmarks { Spot }
import ./takes { Take }

// Why there are no markers.
pub type Refusal =
  // The retake would have to be squeezed past the limit, and this is where it's worst.
  | too_long(Spot)
  // The retake would have to be stretched past the limit, and this is where it's worst.
  | too_short(Spot)
  // No timing makes the takes sound alike, as when a word is missing, and this is where it's worst.
  | sounds_different(Spot)
  // Nothing in the take stands out from its background.
  | no_speech(Take)
  // The take's sample at this index is infinite or not a number.
  | bad_sample(take: Take, index: Size)

Refusal is Shown {
  fn text(self) -> Text {
    match self {
      :too_long(spot) => "the retake is too long at {describe(spot)}"
      :too_short(spot) => "the retake is too short at {describe(spot)}"
      :sounds_different(spot) => "the retake sounds different at {describe(spot)}"
      :no_speech(which) => "there's no speech in the {which.name}"
      :bad_sample(which, index) => "sample {index} of the {which.name} isn't a finite number"
    }
  }
}

// Why there are no markers, even with pause limits. The kinds are those of `Refusal`.
pub type PausedRefusal =
  | too_long(Overrun)
  | too_short(Overrun)
  | sounds_different(Spot)
  | no_speech(Take)
  | bad_sample(take: Take, index: Size)

// The same refusal, without its miss and its blame.
pub fn PausedRefusal.plain(self) -> Refusal {
  match self {
    :too_long(overrun) => :too_long(overrun.spot)
    :too_short(overrun) => :too_short(overrun.spot)
    :sounds_different(spot) => :sounds_different(spot)
    :no_speech(which) => :no_speech(which)
    :bad_sample(which, index) => :bad_sample(which, index)
  }
}

PausedRefusal is Shown {
  fn text(self) -> Text {
    (:too_long(overrun) | :too_short(overrun)) = self else return "{@plain()}"
    culprit = match overrun.blame {
      :pause => "the pause misses"
      :words => "the words miss"
    }

    "{@plain()}, where {culprit} by {overrun.miss.with_noun("sample", "samples")}"
  }
}

fn describe(spot: Spot) -> Text {
  "samples {spot.start.retake} to {spot.end.retake}"
    + " ({spot.start.original} to {spot.end.original} in the original)"
}
