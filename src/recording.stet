// Chooses between the logs of one flight, which may be cut short or deaf to an engine.
import ./circling { Circling, Sample }
import ./flight { Flight, max_recorder_difference }

// Says whether these are two logs of one flight, of which ours should count. It's no ranking, since
// each of three logs can be better than the next.
pub fn is_better(ours: Flight, theirs: Flight) -> Bool {
  theirs.is_same_as(ours) and shows_engine_in(ours, theirs) and not shows_engine_in(theirs, ours)
}

fn shows_engine_in(ours: Flight, theirs: Flight) -> Bool {
  powered = ours.powered else return false
  theirs.climbs().any(climb => powered.any(sample => is_in_climb(sample, ours, climb, theirs)))
}

// Takes a sample from our log, and a climb from theirs. If the marks don't settle whether the two
// were together, as just after a release or at the end of a log, the sample's own place does.
fn is_in_climb(sample: Sample, ours: Flight, climb: Circling, theirs: Flight) -> Bool {
  if not (climb.entry.time <= sample.time <= climb.exit.time) { return false }
  match ours.together_around(theirs, sample.time) {
    [true, true] => true
    [false, false] | [false] => false
    else => climb.is_near(sample, max_recorder_difference)
  }
}

// Puts a log last if another is better, so that it's not counted just to be replaced.
pub fn in_loading_order(logs: [Flight]) -> List<Flight> {
  claim is_permutation(result, logs)

  var best = List<Flight>(), beaten = List<Flight>()
  for log in logs {
    if logs.any(other => is_better(other, log)) { beaten.push(log) } else { best.push(log) }
  }

  best + beaten
}
