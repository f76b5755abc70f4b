// Lines up a rerecorded line with the original, and returns stretch markers for a dubbing editor.

pub module

import ./src/timing

pub type LongestPercent = timing.LongestPercent

pub type ShortestPercent = timing.ShortestPercent

pub type Marker = timing.Marker
pub type Limits = timing.Limits
