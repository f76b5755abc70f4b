//! The part of a dubbing editor that calls the library, and words its answer for the engineer.
use stet_retake::{align, stet, Limits, Marker, Refusal, Spot};

pub mod voice;
pub mod wav;

/// A mono recording.
pub struct Take {
    pub samples: Vec<f32>,
    pub rate: u32,
}

/// Returns a table of markers, or else the reason why there are none.
pub fn fit(original: &Take, retake: &Take, limits: &Limits) -> Result<String, String> {
    let rate = original.rate;
    if retake.rate != rate {
        return Err(format!(
            "The original is at {rate} Hz, but the retake is at {} Hz.",
            retake.rate
        ));
    }

    match align(&original.samples, &retake.samples, rate.into(), limits) {
        Ok(markers) => Ok(table(&markers, rate)),
        Err(stet::Error::Failed(refusal)) => Err(advice(&refusal, rate)),
        Err(stet::Error::Call(error)) => Err(error.to_string()),
    }
}

fn table(markers: &[Marker], rate: u32) -> String {
    let mut text = String::from("  retake  original  stretch\n");
    for (i, marker) in markers.iter().enumerate() {
        text +=
            &format!("{:>8}  {:>8}", seconds(marker.retake, rate), seconds(marker.original, rate));
        if let Some(next) = markers.get(i + 1) {
            text += &format!("  {:>6.0}%", percent(marker, next));
        }
        text.push('\n');
    }
    text
}

fn advice(refusal: &Refusal, rate: u32) -> String {
    let place = |spot: &Spot| {
        format!(
            "from {} to {} ({} to {} in the original)",
            seconds(spot.start.retake, rate),
            seconds(spot.end.retake, rate),
            seconds(spot.start.original, rate),
            seconds(spot.end.original, rate),
        )
    };
    // The percentage is rounded away from the limit, to one that would really hold the spot.
    let needs = |spot: &Spot, round: fn(f64) -> f64| {
        format!("It would need {}%.", round(percent(&spot.start, &spot.end)))
    };

    match refusal {
        Refusal::TooLong(spot) => {
            format!("The retake drags {}. {}", place(spot), needs(spot, f64::floor))
        }
        Refusal::TooShort(spot) => {
            format!("The retake rushes {}. {}", place(spot), needs(spot, f64::ceil))
        }
        Refusal::SoundsDifferent(spot) => format!("The retake sounds different {}.", place(spot)),
        Refusal::NoSpeech(_) | Refusal::BadSample { .. } => {
            format!("Check the recording: {refusal}.")
        }
    }
}

fn seconds(samples: usize, rate: u32) -> String {
    format!("{:.3} s", samples as f64 / f64::from(rate))
}

/// How long the retake between two markers becomes, as a percentage of its own length.
fn percent(from: &Marker, to: &Marker) -> f64 {
    100.0 * (to.original - from.original) as f64 / (to.retake - from.retake) as f64
}
