// Prints how often the call with pause limits comes out right. Each location of the original is
// tried with a silent studio, and each other studio with a quiet set.
//
//     pause_rates LINES [TRIAL, LOCATION or STUDIO]...

import parallel
import ./judging { Outcome }
import ./pausing { PauseTrial, drawn_pauses }
import ./staging { Location, Studio }

fn main() -> u8 {
  args = Env.args()
  lines = args.first()?.to_int() else {
    Log.line("usage: pause_rates LINES [TRIAL, LOCATION or STUDIO]...")
    return 2
  }

  var trials = PauseTrial.all.filter(trial => args.any(arg => arg == trial.name))
  var places = places_where(name => args.any(arg => arg == name))
  if trials.is_empty() { trials = copy PauseTrial.all }
  if places.is_empty() { places = places_where(_ => true) }

  outcomes = Outcome.all.map(outcome => outcome.name).join(" | ")
  Console.print("| trial | location | studio | {outcomes} | takes a word | loose |")
  Console.print("|-|-|-|{"-:|".repeat(Outcome.all.size + 2)}")
  for trial in trials {
    for (location, studio) in places {
      findings =
        parallel.filled_by(lines, seed => drawn_pauses(trial, location, studio, seed).finding())
      counts = Outcome.all.map(kind => findings.count(finding => finding.outcome == kind)) + [
        findings.count(finding => finding.takes_word),
        findings.count(finding => finding.is_loose),
      ]
      cells = counts.map(count => "{count}").join(" | ")
      Console.print("| {trial.name} | {location.name} | {studio.name} | {cells} |")
    }
  }

  0
}

fn places_where(is_wanted: fn(Str) -> Bool) -> List<(Location, Studio)> {
  Location.all
      .filter(location => is_wanted(location.name))
      .map(location => (location, Studio.silent))
    + Studio.all
      .filter(studio => studio is not :silent and is_wanted(studio.name))
      .map(studio => (Location.quiet_set, studio))
}
