//! Calls the library as an editor would.
use fit::voice::{speak, LINE, LINGERING};
use stet_retake::{
    align, align_with_pauses, align_with_pauses_ms, stet, Limits, Marker, PausedRefusal, Refusal,
    Take,
};

const RATE: u32 = 48_000;
const LIMITS: Limits = Limits { shortest_percent: 65, longest_percent: 140 };

fn original() -> Vec<f32> {
    speak(&LINE, 0.6, 180.0, RATE).samples
}

fn retake() -> Vec<f32> {
    speak(&LINGERING, 0.2, 205.0, RATE).samples
}

fn aligned(retake: &[f32], limits: &Limits) -> Result<Vec<Marker>, stet::Error<Refusal>> {
    align(&original(), retake, RATE.into(), limits)
}

fn seconds(samples: usize) -> f64 {
    samples as f64 / f64::from(RATE)
}

/// When the retake's moment `at` is heard, once it's stretched by the markers. Both are in seconds.
fn heard_at(markers: &[Marker], at: f64) -> f64 {
    let next = markers.partition_point(|marker| seconds(marker.retake) <= at);
    let from = &markers[next.max(1) - 1];
    let stretch = match markers.get(next) {
        Some(to) if next > 0 => {
            seconds(to.original - from.original) / seconds(to.retake - from.retake)
        }
        _ => 1.0,
    };
    seconds(from.original) + (at - seconds(from.retake)) * stretch
}

/// Checks that each syllable of the retake ends where the original's does.
fn assert_in_sync(markers: &[Marker], original: &[f64], retake: &[f64]) {
    let (mut wanted, mut at) = (0.6, 0.2);
    for (original_length, retake_length) in original.iter().zip(retake) {
        wanted += original_length;
        at += retake_length;
        let heard = heard_at(markers, at);
        assert!((heard - wanted).abs() <= 0.04, "{at} s is heard at {heard} s, not {wanted} s");
    }
}

#[test]
fn an_early_and_lingering_retake_is_brought_into_sync() {
    let markers = aligned(&retake(), &LIMITS).unwrap();
    assert!(markers.len() <= 5, "{markers:?}");
    assert_in_sync(&markers, &LINE, &LINGERING);
}

#[test]
fn a_quiet_retake_gets_the_same_markers() {
    let quiet: Vec<f32> = retake().iter().map(|sample| sample * 0.003).collect();
    assert_eq!(aligned(&quiet, &LIMITS).unwrap(), aligned(&retake(), &LIMITS).unwrap());
}

#[test]
fn tight_limits_point_to_the_last_word() {
    let result = aligned(&retake(), &Limits { shortest_percent: 95, longest_percent: 105 });
    let Err(stet::Error::Failed(Refusal::TooLong(spot))) = result else { panic!("{result:?}") };
    assert!((seconds(spot.start.retake) - 1.36).abs() < 0.1, "{spot:?}");
    assert!((seconds(spot.end.retake) - 2.06).abs() < 0.1, "{spot:?}");
}

#[test]
fn an_empty_retake_has_no_speech() {
    assert!(matches!(
        aligned(&[], &LIMITS),
        Err(stet::Error::Failed(Refusal::NoSpeech(Take::Retake)))
    ));
}

#[test]
fn impossible_limits_and_rates_are_rejected() {
    for (shortest_percent, longest_percent) in [(0, 125), (101, 125), (80, 99), (80, 10_001)] {
        let result = aligned(&retake(), &Limits { shortest_percent, longest_percent });
        assert!(matches!(result, Err(stet::Error::Call(_))));
    }
    for rate in [0, 7999, 768_001] {
        assert!(matches!(align(&original(), &retake(), rate, &LIMITS), Err(stet::Error::Call(_))));
    }
}

#[test]
fn pause_limits_have_to_be_as_wide_as_those_of_speech_whatever_the_takes() {
    let answer = |(shortest_percent, longest_percent)| {
        let pause_limits = Limits { shortest_percent, longest_percent };
        align_with_pauses(&[], &[], RATE.into(), &LIMITS, &pause_limits)
    };
    for bad in [(66, 400), (25, 139), (0, 400), (25, 10_001)] {
        assert!(matches!(answer(bad), Err(stet::Error::Call(_))));
    }
    for good in [(65, 140), (1, 10_000)] {
        assert!(matches!(answer(good), Err(stet::Error::Failed(PausedRefusal::NoSpeech(_)))));
    }
}

#[test]
fn a_ten_minute_speech_stays_in_sync_within_modest_memory() {
    // Both the rhythm and the pace wander, without repeating.
    let original: Vec<f64> = (0..2400).map(|i| 0.25 + 0.1 * f64::from(i * i).sin()).collect();
    let pace = |i: i32| 1.0 + 0.2 * (f64::from(i) / 90.0).sin();
    let retake: Vec<f64> = (0..).zip(&original).map(|(i, length)| length * pace(i)).collect();
    let (on_set, in_studio) =
        (speak(&original, 0.6, 280.0, RATE), speak(&retake, 0.2, 300.0, RATE));

    // Trying every pair of frames would take over 3 GB.
    let markers = stet::Limits::new()
        .memory(200 << 20)
        .run(|| align(&on_set.samples, &in_studio.samples, RATE.into(), &LIMITS))
        .unwrap();
    assert!(markers.len() < 200, "{} markers", markers.len());
    assert_in_sync(&markers, &original, &retake);
}

/// The rough path once slipped by a whole repeat of the vowels here, when it was found on frames
/// that hadn't been smoothed.
#[test]
fn a_long_speech_that_nearly_repeats_itself_is_matched_at_the_right_repeat() {
    let scrambled = |i: u64| {
        let mixed = i.wrapping_mul(0x9e37_79b9_7f4a_7c15);
        ((mixed ^ mixed >> 31).wrapping_mul(0xbf58_476d_1ce4_e5b9) >> 40) as f64
            / f64::from(1 << 24)
    };
    let lengths: Vec<f64> = (1..=1000).map(|i| 0.15 + 0.2 * scrambled(i)).collect();
    let (on_set, in_studio) =
        (speak(&lengths, 0.6, 280.0, RATE), speak(&lengths, 0.2, 300.0, RATE));
    let markers = align(&on_set.samples, &in_studio.samples, RATE.into(), &LIMITS).unwrap();
    assert_in_sync(&markers, &lengths, &lengths);
}

const TIGHT: Limits = Limits { shortest_percent: 99, longest_percent: 101 };

/// Eighty phrases, each after a pause that's `extra` seconds over its usual length.
fn phrases(pace: f64, extra: f64, pitch: f64) -> Vec<f32> {
    let phrase = |i: i32| {
        let lengths = [0.2, 0.3 + 0.1 * f64::from(i * i).sin(), 0.25].map(|length| length * pace);
        speak(&lengths, 0.15 + extra, pitch, RATE).samples
    };
    (0..80).flat_map(phrase).collect()
}

#[test]
fn a_speech_that_is_at_a_tight_limit_throughout_sounds_the_same_in_milliseconds() {
    let (on_set, in_studio) = (phrases(1.0, 0.0, 180.0), phrases(1.0102, 0.0046, 205.0));
    let exact = align_with_pauses(&on_set, &in_studio, RATE.into(), &TIGHT, &TIGHT).unwrap();
    let saved = align_with_pauses_ms(&on_set, &in_studio, RATE.into(), &TIGHT, &TIGHT).unwrap();
    assert!(saved.markers.len() < exact.markers.len(), "no spans were joined");

    let per_ms = RATE as usize / 1000;
    let loaded: Vec<Marker> = (saved.markers.iter())
        .map(|at| Marker { retake: at.retake_ms * per_ms, original: at.original_ms * per_ms })
        .collect();
    for ends in loaded.windows(2) {
        let (length, heard) =
            (ends[1].retake - ends[0].retake, ends[1].original - ends[0].original);
        assert!(length > 0 && (99 * length..=101 * length).contains(&(100 * heard)), "{ends:?}");
    }
    for marker in &exact.markers {
        let heard = heard_at(&loaded, seconds(marker.retake));
        assert!((heard - seconds(marker.original)).abs() <= 0.005, "{marker:?} is at {heard} s");
    }
}

#[test]
fn limits_that_whole_milliseconds_cannot_keep_are_an_error_that_says_so() {
    let rigid = Limits { shortest_percent: 100, longest_percent: 100 };
    let (on_set, in_studio) = (phrases(1.0, 0.0, 180.0), phrases(1.0, 0.005, 205.0));
    align_with_pauses(&on_set, &in_studio, RATE.into(), &rigid, &TIGHT).unwrap();

    let result = align_with_pauses_ms(&on_set, &in_studio, RATE.into(), &rigid, &TIGHT);
    let Err(stet::Error::Call(error)) = result else { panic!("{result:?}") };
    assert!(error.to_string().contains("too tight for whole milliseconds"), "{error}");
}
