//! Speechlike takes for the demo and the tests. These are sums of harmonics, so the library is also
//! tried on a voice that's made differently from the one in its own tests.
use crate::Take;
use std::f64::consts::{PI, TAU};

/// The first two formants of a few vowels, in hertz.
const VOWELS: [(f64, f64); 5] =
    [(730.0, 1090.0), (270.0, 2290.0), (570.0, 840.0), (530.0, 1840.0), (300.0, 870.0)];

/// A line of six syllables, by their lengths in seconds.
pub const LINE: [f64; 6] = [0.22, 0.30, 0.18, 0.26, 0.20, 0.50];

/// The same line, with a last word that lingers.
pub const LINGERING: [f64; 6] = [0.22, 0.30, 0.18, 0.26, 0.20, 0.70];

/// Speaks a syllable of each of the `lengths`, after `lead` seconds of silence.
pub fn speak(lengths: &[f64], lead: f64, pitch: f64, rate: u32) -> Take {
    let count = |seconds: f64| (seconds * f64::from(rate)).round() as usize;
    let mut samples = vec![0.0; count(lead)];
    for (index, &length) in lengths.iter().enumerate() {
        // The vowels come in an order that doesn't soon repeat.
        let vowel = VOWELS[(index + index / 5 + index / 23) % VOWELS.len()];
        samples.extend(syllable(vowel, pitch, count(length), rate));
    }
    samples.extend(vec![0.0; count(0.3)]);
    Take { samples, rate }
}

/// A vowel that swells and fades, on a falling pitch.
fn syllable((first, second): (f64, f64), pitch: f64, length: usize, rate: u32) -> Vec<f32> {
    let resonance = |hz: f64, formant: f64| 1.0 / (1.0 + ((hz - formant) / 120.0).powi(2));
    let strengths: Vec<f64> = (1..=(3800.0 / pitch) as usize)
        .map(|harmonic| harmonic as f64 * pitch)
        .map(|hz| resonance(hz, first) + 0.5 * resonance(hz, second) + 0.2 * resonance(hz, 2700.0))
        .collect();

    let mut phase = 0.0;
    (0..length)
        .map(|i| {
            let progress = i as f64 / length as f64;
            phase += TAU * pitch * (1.0 - 0.1 * progress) / f64::from(rate);
            let swell = (2.0 * (PI * progress).sin()).min(1.0).powi(2);
            let wave: f64 =
                (1..).zip(&strengths).map(|(n, s)| s * (f64::from(n) * phase).sin()).sum();
            (0.2 * swell * wave) as f32
        })
        .collect()
}
