//! Prints the markers that fit a retake to the original, or the reason why it can't be fitted.
use fit::{fit, voice, wav, Take};
use std::process::ExitCode;
use stet_retake::Limits;

const USAGE: &str = "usage: fit SHORTEST_PERCENT LONGEST_PERCENT [ORIGINAL.wav RETAKE.wav]";

fn run(args: &[String]) -> Result<String, String> {
    let [shortest, longest, files @ ..] = args else { return Err(USAGE.into()) };
    let limits = Limits {
        shortest_percent: shortest.parse().map_err(|_| USAGE)?,
        longest_percent: longest.parse().map_err(|_| USAGE)?,
    };
    let (original, retake) = match files {
        [] => (
            voice::speak(&voice::LINE, 0.6, 180.0, 48_000),
            voice::speak(&voice::LINGERING, 0.2, 205.0, 48_000),
        ),
        [original, retake] => (read_take(original)?, read_take(retake)?),
        _ => return Err(USAGE.into()),
    };
    fit(&original, &retake, &limits)
}

fn read_take(path: &str) -> Result<Take, String> {
    let file = std::fs::read(path).map_err(|error| format!("Can't read {path}: {error}."))?;
    wav::decode(&file).map_err(|reason| format!("Can't read {path}: {reason}."))
}

fn main() -> ExitCode {
    match run(&std::env::args().skip(1).collect::<Vec<_>>()) {
        Ok(table) => {
            print!("{table}");
            ExitCode::SUCCESS
        }
        Err(reason) => {
            eprintln!("{reason}");
            ExitCode::FAILURE
        }
    }
}
