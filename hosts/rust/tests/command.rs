//! Runs the caller on WAV files.
use fit::voice::{speak, LINE, LINGERING};
use fit::{wav, Take};
use std::process::Command;

/// A WAV file, with a chunk of odd length before the ones that matter.
fn wav_file(encoding: u16, channels: u16, bits: u16, rate: u32, data: &[u8]) -> Vec<u8> {
    let frame_size = channels * bits / 8;
    [
        &b"RIFF"[..],
        &(46 + data.len() as u32).to_le_bytes(),
        b"WAVEJUNK\x01\0\0\0x\0fmt \x10\0\0\0",
        &encoding.to_le_bytes(),
        &channels.to_le_bytes(),
        &rate.to_le_bytes(),
        &(rate * u32::from(frame_size)).to_le_bytes(),
        &frame_size.to_le_bytes(),
        &bits.to_le_bytes(),
        b"data",
        &(data.len() as u32).to_le_bytes(),
        data,
    ]
    .concat()
}

fn saved(name: &str, take: &Take) -> String {
    let path = format!("{}/{name}.wav", env!("CARGO_TARGET_TMPDIR"));
    let data: Vec<u8> = take.samples.iter().flat_map(|sample| sample.to_le_bytes()).collect();
    std::fs::write(&path, wav_file(3, 1, 32, take.rate, &data)).unwrap();
    path
}

/// Returns what the caller printed, as an error if it didn't succeed.
fn run(args: &[&str]) -> Result<String, String> {
    let output = Command::new(env!("CARGO_BIN_EXE_fit")).args(args).output().unwrap();
    if output.status.success() {
        Ok(String::from_utf8(output.stdout).unwrap())
    } else {
        Err(String::from_utf8(output.stderr).unwrap())
    }
}

#[test]
fn files_get_the_same_answers_as_the_demo() {
    let original = saved("original", &speak(&LINE, 0.6, 180.0, 48_000));
    let retake = saved("retake", &speak(&LINGERING, 0.2, 205.0, 48_000));

    let table = run(&["65", "140", &original, &retake]).unwrap();
    assert!(table.starts_with("  retake  original  stretch\n"), "{table}");
    assert_eq!(run(&["65", "140"]), Ok(table));

    let advice = run(&["90", "110", &original, &retake]).unwrap_err();
    assert!(advice.starts_with("The retake drags from 1.3"), "{advice}");
    assert_eq!(run(&["90", "110"]), Err(advice));
}

#[test]
fn a_retake_that_just_misses_a_limit_is_not_said_to_need_that_limit() {
    let pace = |length| speak(&[length; 120], 0.3, 180.0, 8000);
    let (brisk, slow) = (saved("brisk", &pace(0.25)), saved("slow", &pace(0.251)));

    let advice = run(&["100", "100", &brisk, &slow]).unwrap_err();
    assert!(advice.ends_with("It would need 99%.\n"), "{advice}");
    let advice = run(&["100", "100", &slow, &brisk]).unwrap_err();
    assert!(advice.ends_with("It would need 101%.\n"), "{advice}");
}

/// Saves a line that pauses for `seconds` after its third syllable.
fn saved_with_pause(name: &str, lengths: &[f64], pitch: f64, seconds: f64) -> String {
    let mut take = speak(lengths, 0.3, pitch, 16_000);
    take.samples.splice(16_000..16_000, vec![0.0; (seconds * 16_000.0) as usize]);
    saved(name, &take)
}

#[test]
fn a_pause_has_a_row_of_its_own_with_the_option() {
    let original = saved_with_pause("pauses", &LINE, 180.0, 0.5);
    let retake = saved_with_pause("pauses_longer", &LINE, 205.0, 1.5);

    let table = run(&["75", "130", "--pauses", "25", "400", &original, &retake]).unwrap();
    let pauses: Vec<&str> = table.lines().filter(|row| row.ends_with("%  pause")).collect();
    let [row] = pauses[..] else { panic!("{table}") };
    let start: f64 = row.split_whitespace().next().unwrap().parse().unwrap();
    assert!((0.98..=1.04).contains(&start), "{table}");

    let advice = run(&["75", "130", &original, &retake]).unwrap_err();
    assert!(advice.ends_with("%.\n"), "{advice}");
}

#[test]
fn a_refusal_with_the_option_ends_with_the_blame_and_the_miss() {
    let original = saved_with_pause("waits", &LINE, 180.0, 0.3);
    let waiting = saved_with_pause("waits_longer", &LINE, 205.0, 2.0);
    let lingering = saved_with_pause("waits_and_lingers", &LINGERING, 205.0, 0.6);

    for (set, studio, fault, blame, seconds) in [
        (&original, &waiting, "The retake drags", "The pause misses", 0.18..0.28),
        (&waiting, &original, "The retake rushes", "The pause misses", 0.75..0.95),
        (&original, &lingering, "The retake drags", "The words miss", 0.1..0.2),
    ] {
        let advice = run(&["95", "105", "--pauses", "25", "400", set, studio]).unwrap_err();
        let (place, miss) = advice.split_once(&format!("original). {blame} by ")).expect(&advice);
        let miss: f64 = miss.strip_suffix(" s.\n").expect(&advice).parse().unwrap();
        assert!(place.starts_with(fault) && seconds.contains(&miss), "{advice}");
    }
}

#[test]
fn bad_pause_limits_print_why() {
    for (shortest, longest, why) in [
        ("76", "400", "can't be above the shortest for speech"),
        ("25", "129", "can't be below the longest for speech"),
        ("0", "400", "pause_limits"),
        ("25", "10001", "pause_limits"),
        ("25", "wide", "usage"),
    ] {
        let error = run(&["75", "130", "--pauses", shortest, longest]).unwrap_err();
        assert!(error.contains(why), "{error}");
    }
    assert!(run(&["75", "130", "--pauses", "25"]).unwrap_err().starts_with("usage"));
}

/// Checks that a line has two whole numbers, each within 2 of its time, and returns what follows.
fn after_times(line: &str, times: [f64; 2]) -> Vec<&str> {
    let mut fields = line.split(',');
    for time in times {
        let ms: u32 = fields.next().expect(line).parse().expect(line);
        assert!((f64::from(ms) - time).abs() <= 2.0, "{line} for {times:?}");
    }
    fields.collect()
}

#[test]
fn milliseconds_are_printed_as_a_line_for_each_marker() {
    let cues = run(&["65", "140", "--ms"]).unwrap();
    assert_eq!(cues.lines().count(), 3, "{cues}");
    for (line, times) in cues.lines().zip([[219.0, 615.0], [1417.0, 1802.0], [1990.0, 2208.0]]) {
        assert!(after_times(line, times).is_empty(), "{cues}");
    }
}

#[test]
fn only_the_line_that_starts_a_pause_says_so() {
    let original = saved_with_pause("cues", &LINE, 180.0, 0.5);
    let retake = saved_with_pause("cues_longer", &LINE, 205.0, 1.5);
    let table = run(&["75", "130", "--pauses", "25", "400", &original, &retake]).unwrap();
    let cues = run(&["75", "130", "--pauses", "25", "400", "--ms", &original, &retake]).unwrap();

    assert_eq!(cues.lines().count(), table.lines().count() - 1, "{cues}");
    assert_eq!(cues.matches("pause").count(), 1, "{cues}");
    for (line, row) in cues.lines().zip(table.lines().skip(1)) {
        let cells: Vec<&str> = row.split_whitespace().collect();
        let times = [cells[0], cells[2]].map(|cell| 1000.0 * cell.parse::<f64>().unwrap());
        let rest: &[&str] = if row.ends_with("pause") { &["pause"] } else { &[] };
        assert_eq!(after_times(line, times), rest);
    }
}

#[test]
fn refusals_and_errors_are_the_same_with_milliseconds() {
    for args in [
        &["90", "110"][..],
        &["90", "110", "--pauses", "25", "400"],
        &["0", "110"],
        &["75", "130", "--pauses", "76", "400"],
        &["75", "130", "--pauses", "25", "129"],
        &["75", "130", "--pauses", "25", "10001"],
    ] {
        let reason = run(args).unwrap_err();
        assert_eq!(run(&[args, &["--ms"]].concat()), Err(reason));
    }
    assert!(run(&["75", "130", "--ms", "--pauses", "25", "400"]).unwrap_err().starts_with("usage"));
}

#[test]
fn takes_at_different_rates_are_refused() {
    let original = saved("at_16000", &speak(&LINE, 0.6, 180.0, 16_000));
    let retake = saved("at_8000", &speak(&LINE, 0.6, 180.0, 8000));
    assert_eq!(
        run(&["80", "125", &original, &retake]).unwrap_err(),
        "The original is at 16000 Hz, but the retake is at 8000 Hz.\n"
    );
}

#[cfg(unix)]
#[test]
fn a_file_whose_name_is_not_utf8_is_read() {
    use std::{ffi::OsStr, os::unix::ffi::OsStrExt, path::Path};

    let plain = saved("cafe", &speak(&LINE, 0.6, 180.0, 8000));
    let latin1 = Path::new(&plain).with_file_name(OsStr::from_bytes(b"caf\xe9.wav"));
    std::fs::copy(&plain, &latin1).unwrap();

    let mut command = Command::new(env!("CARGO_BIN_EXE_fit"));
    let output = command.args(["80", "125", &plain]).arg(latin1).output().unwrap();
    assert!(output.status.success(), "{output:?}");
}

#[test]
fn integer_samples_are_read_from_the_first_channel() {
    let samples = |channels, bits, data: &[u8]| {
        wav::decode(&wav_file(1, channels, bits, 8000, data)).unwrap().samples
    };
    assert_eq!(samples(2, 16, &[1, 1, 9, 9, 0xfe, 0xff, 9, 9]), [257.0, -2.0]);
    assert_eq!(samples(1, 24, &[1, 0, 1, 0xfe, 0xff, 0xff]), [65_537.0, -2.0]);
    assert_eq!(samples(1, 32, &[0xfe, 0xff, 0xff, 0xff]), [-2.0]);
}

#[test]
fn a_file_that_is_cut_short_is_refused() {
    let file = wav_file(1, 1, 16, 8000, &[0; 8]);
    assert!((0..file.len()).all(|length| wav::decode(&file[..length]).is_err()));
}
