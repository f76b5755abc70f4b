use fit::voice::{speak, LINE};
use stet_retake::{align_with_pauses_ms, Limits};

fn main() {
    // Each take says the line twice, and the retake waits a second longer in between.
    let say = |wait, pitch| speak(&LINE, wait, pitch, 48_000).samples;
    let original = [say(0.6, 180.0), say(0.2, 180.0)].concat();
    let retake = [say(0.2, 205.0), say(1.2, 205.0)].concat();

    let speech = Limits { shortest_percent: 80, longest_percent: 125 };
    let pauses = Limits { shortest_percent: 25, longest_percent: 400 };
    match align_with_pauses_ms(&original, &retake, 48_000, &speech, &pauses) {
        Ok(fit) => {
            for (ends, kind) in fit.markers.windows(2).zip(&fit.spans) {
                let (from, to) = (&ends[0], &ends[1]);
                print!("{kind:?}: play {} to {} ms", from.retake_ms, to.retake_ms);
                println!(" from {} to {} ms", from.original_ms, to.original_ms);
            }
        }
        Err(why) => println!("{why}"),
    }
}
