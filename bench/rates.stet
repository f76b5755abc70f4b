// Prints how often each trial comes out right at each location.
//
//     rates LINES [TRIAL or LOCATION]...

import parallel
import ./judging { Outcome }
import ./staging { Location }
import ./trials { Trial, drawn_takes }

fn main() -> u8 {
  args = Env.args()
  lines = args.first()?.to_int() else {
    Log.line("usage: rates LINES [TRIAL or LOCATION]...")
    return 2
  }

  var trials = Trial.all.filter(trial => args.any(arg => arg == trial.name))
  var locations = Location.all.filter(location => args.any(arg => arg == location.name))
  if trials.is_empty() { trials = copy Trial.all }
  if locations.is_empty() { locations = copy Location.all }

  Console.print("| trial | location | {Outcome.all.map(outcome => outcome.name).join(" | ")} |")
  Console.print("|-|-|{"-:|".repeat(Outcome.all.size)}")
  for trial in trials {
    for location in locations {
      outcomes = parallel.filled_by(lines, seed => drawn_takes(trial, location, seed).outcome())
      counts = Outcome.all.map(kind => "{outcomes.count(outcome => outcome == kind)}")
      Console.print("| {trial.name} | {location.name} | {counts.join(" | ")} |")
    }
  }

  0
}
