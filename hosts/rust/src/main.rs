//! Prints the markers that fit a retake to the original, or the reason why it can't be fitted.
use fit::{fit, fit_with_pauses, voice, wav, Form, Take};
use std::{ffi::OsString, path::Path, process::ExitCode};
use stet_retake::Limits;

const USAGE: &str = "usage: fit SHORTEST_PERCENT LONGEST_PERCENT [--pauses SHORTEST LONGEST] \
                     [--ms] [ORIGINAL.wav RETAKE.wav]";

fn run(args: &[OsString]) -> Result<String, String> {
    let (limits, rest) = read_limits(args)?;
    let (pause_limits, rest) = match rest {
        [option, rest @ ..] if option == "--pauses" => {
            let (pause_limits, rest) = read_limits(rest)?;
            (Some(pause_limits), rest)
        }
        rest => (None, rest),
    };
    let (form, files) = match rest {
        [option, files @ ..] if option == "--ms" => (Form::Milliseconds, files),
        files => (Form::Table, files),
    };
    let (original, retake) = match files {
        [] => (
            voice::speak(&voice::LINE, 0.6, 180.0, 48_000),
            voice::speak(&voice::LINGERING, 0.2, 205.0, 48_000),
        ),
        [original, retake] => (read_take(original.as_ref())?, read_take(retake.as_ref())?),
        _ => return Err(USAGE.into()),
    };
    match pause_limits {
        Some(pause_limits) => fit_with_pauses(&original, &retake, &limits, &pause_limits, form),
        None => fit(&original, &retake, &limits, form),
    }
}

/// Returns the limits that the first two arguments give, and the rest of the arguments.
fn read_limits(args: &[OsString]) -> Result<(Limits, &[OsString]), String> {
    let [shortest, longest, rest @ ..] = args else { return Err(USAGE.into()) };
    let percent = |arg: &OsString| arg.to_string_lossy().parse().map_err(|_| USAGE);
    Ok((Limits { shortest_percent: percent(shortest)?, longest_percent: percent(longest)? }, rest))
}

fn read_take(path: &Path) -> Result<Take, String> {
    let name = path.display();
    let file = std::fs::read(path).map_err(|error| format!("Can't read {name}: {error}."))?;
    wav::decode(&file).map_err(|reason| format!("Can't read {name}: {reason}."))
}

fn main() -> ExitCode {
    match run(&std::env::args_os().skip(1).collect::<Vec<_>>()) {
        Ok(table) => {
            print!("{table}");
            ExitCode::SUCCESS
        }
        Err(reason) => {
            eprintln!("{reason}");
            ExitCode::FAILURE
        }
    }
}
