//! The part of a dubbing editor that calls the library, and words its answer for the engineer.
use stet_retake::{
    align, align_ms, align_with_pauses, align_with_pauses_ms, stet, Blame, Limits, Marker,
    MsMarker, Overrun, PausedRefusal, Refusal, SpanKind, Spot,
};

pub mod voice;
pub mod wav;

/// A mono recording.
pub struct Take {
    pub samples: Vec<f32>,
    pub rate: u32,
}

/// How the markers are printed.
pub enum Form {
    /// A table to read.
    Table,
    /// Lines of whole milliseconds, as the editor saves them.
    Milliseconds,
}

/// Returns the markers, or else the reason why there are none.
pub fn fit(original: &Take, retake: &Take, limits: &Limits, form: Form) -> Result<String, String> {
    let rate = shared_rate(original, retake)?;
    let (original, retake) = (&original.samples, &retake.samples);
    let answer = match form {
        Form::Table => {
            align(original, retake, rate.into(), limits).map(|markers| table(&markers, &[], rate))
        }
        Form::Milliseconds => {
            align_ms(original, retake, rate.into(), limits).map(|markers| cues(&markers, &[]))
        }
    };
    answer.map_err(|error| match error {
        stet::Error::Failed(refusal) => advice(&refusal, rate),
        stet::Error::Call(error) => error.to_string(),
    })
}

/// The same, where the retake's pauses have limits of their own.
pub fn fit_with_pauses(
    original: &Take,
    retake: &Take,
    limits: &Limits,
    pause_limits: &Limits,
    form: Form,
) -> Result<String, String> {
    let rate = shared_rate(original, retake)?;
    let (original, retake) = (&original.samples, &retake.samples);
    let answer = match form {
        Form::Table => align_with_pauses(original, retake, rate.into(), limits, pause_limits)
            .map(|fit| table(&fit.markers, &fit.spans, rate)),
        Form::Milliseconds => {
            align_with_pauses_ms(original, retake, rate.into(), limits, pause_limits)
                .map(|fit| cues(&fit.markers, &fit.spans))
        }
    };
    answer.map_err(|error| match error {
        stet::Error::Failed(refusal) => advice_with_pauses(&refusal, rate),
        stet::Error::Call(error) => error.to_string(),
    })
}

fn shared_rate(original: &Take, retake: &Take) -> Result<u32, String> {
    if retake.rate != original.rate {
        return Err(format!(
            "The original is at {} Hz, but the retake is at {} Hz.",
            original.rate, retake.rate
        ));
    }
    Ok(original.rate)
}

fn table(markers: &[Marker], spans: &[SpanKind], rate: u32) -> String {
    let mut text = String::from("  retake  original  stretch\n");
    for (i, marker) in markers.iter().enumerate() {
        text +=
            &format!("{:>8}  {:>8}", seconds(marker.retake, rate), seconds(marker.original, rate));
        if let Some(next) = markers.get(i + 1) {
            text += &format!("  {:>6.0}%", percent(marker, next));
        }
        if let Some(SpanKind::Pause) = spans.get(i) {
            text += "  pause";
        }
        text.push('\n');
    }
    text
}

fn cues(markers: &[MsMarker], spans: &[SpanKind]) -> String {
    let mut text = String::new();
    for (i, marker) in markers.iter().enumerate() {
        text += &format!("{},{}", marker.retake_ms, marker.original_ms);
        if let Some(SpanKind::Pause) = spans.get(i) {
            text += ",pause";
        }
        text.push('\n');
    }
    text
}

fn advice(refusal: &Refusal, rate: u32) -> String {
    // The percentage is rounded away from the limit, to one that would really hold the spot.
    let needs = |spot: &Spot, round: fn(f64) -> f64| {
        format!("It would need {}%.", round(percent(&spot.start, &spot.end)))
    };

    match refusal {
        Refusal::TooLong(spot) => {
            format!("{} {}", fault("drags", spot, rate), needs(spot, f64::floor))
        }
        Refusal::TooShort(spot) => {
            format!("{} {}", fault("rushes", spot, rate), needs(spot, f64::ceil))
        }
        Refusal::SoundsDifferent(spot) => fault("sounds different", spot, rate),
        Refusal::NoSpeech(_) | Refusal::BadSample { .. } => {
            format!("Check the recording: {refusal}.")
        }
    }
}

fn advice_with_pauses(refusal: &PausedRefusal, rate: u32) -> String {
    let misses = |verb: &str, overrun: &Overrun| {
        let culprit = match overrun.blame {
            Blame::Pause => "The pause misses",
            Blame::Words => "The words miss",
        };
        format!(
            "{} {culprit} by {}.",
            fault(verb, &overrun.spot, rate),
            seconds(overrun.miss, rate)
        )
    };

    match refusal {
        PausedRefusal::TooLong(overrun) => misses("drags", overrun),
        PausedRefusal::TooShort(overrun) => misses("rushes", overrun),
        PausedRefusal::SoundsDifferent(spot) => fault("sounds different", spot, rate),
        PausedRefusal::NoSpeech(_) | PausedRefusal::BadSample { .. } => {
            format!("Check the recording: {refusal}.")
        }
    }
}

/// Says what the retake does at a spot.
fn fault(verb: &str, spot: &Spot, rate: u32) -> String {
    format!(
        "The retake {verb} from {} to {} ({} to {} in the original).",
        seconds(spot.start.retake, rate),
        seconds(spot.end.retake, rate),
        seconds(spot.start.original, rate),
        seconds(spot.end.original, rate),
    )
}

fn seconds(samples: usize, rate: u32) -> String {
    format!("{:.3} s", samples as f64 / f64::from(rate))
}

/// How long the retake between two markers becomes, as a percentage of its own length.
fn percent(from: &Marker, to: &Marker) -> f64 {
    100.0 * (to.original - from.original) as f64 / (to.retake - from.retake) as f64
}
