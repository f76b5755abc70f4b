//! Prints the markers that fit a retake to the original, or the reason why it can't be fitted.
use fit::{fit, voice};
use std::process::ExitCode;
use stet_retake::Limits;

const USAGE: &str = "usage: fit SHORTEST_PERCENT LONGEST_PERCENT";

fn run(args: &[String]) -> Result<String, String> {
    let [shortest, longest] = args else { return Err(USAGE.into()) };
    let limits = Limits {
        shortest_percent: shortest.parse().map_err(|_| USAGE)?,
        longest_percent: longest.parse().map_err(|_| USAGE)?,
    };
    let original = voice::speak(&voice::LINE, 0.6, 180.0, 48_000);
    let retake = voice::speak(&voice::LINGERING, 0.2, 205.0, 48_000);
    fit(&original, &retake, &limits)
}

fn main() -> ExitCode {
    match run(&std::env::args().skip(1).collect::<Vec<_>>()) {
        Ok(table) => {
            print!("{table}");
            ExitCode::SUCCESS
        }
        Err(reason) => {
            eprintln!("{reason}");
            ExitCode::FAILURE
        }
    }
}
