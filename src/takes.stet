// The two takes, and a value for each of them.

pub type Take = original | retake

pub fn Take.other(self) -> Take {
  if self is :original { :retake } else { :original }
}

// Hearing treats the takes alike, so it holds them by name, and writes each step once.
pub data Both<T> { original: T, retake: T }

// The original's value is made first, so its failure is the one that's reported.
pub fn both<T, E>(make: fn(Take) -> T fails E) -> Both<T> fails E {
  Both { original: make(:original), retake: make(:retake) }
}

pub fn Both.of(self, which: Take) -> edit T {
  if which is :original { @original } else { @retake }
}
