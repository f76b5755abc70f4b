use fit::voice::{speak, LINE, LINGERING};
use stet_retake::{align, stet, Limits};

fn main() {
    // These two takes are synthesized. An editor would pass its own samples.
    let original: Vec<f32> = speak(&LINE, 0.6, 180.0, 48_000).samples;
    let retake: Vec<f32> = speak(&LINGERING, 0.2, 205.0, 48_000).samples;

    let limits = Limits { shortest_percent: 65, longest_percent: 140 };
    match align(&original, &retake, 48_000, &limits) {
        Ok(markers) => {
            for marker in markers {
                println!("play sample {} at {}", marker.retake, marker.original);
            }
        }
        Err(stet::Error::Failed(refusal)) => println!("ask for another take: {refusal}"),
        Err(stet::Error::Call(error)) => println!("the call went wrong: {error}"),
    }
}
