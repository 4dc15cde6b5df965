// Chooses between the logs of a flight that had several recorders, which may not all hear an
// engine.
import ./circling { Circling, Sample }
import ./flight { Flight, max_recorder_difference }
import ./igc { Fix }

// A flight as one recorder logged it. Only the flight is saved.
pub data Recording { flight: Flight, powered: List<Sample> }

pub fn Recording.of(name: Str, fixes: [Fix]) -> Recording {
  Recording {
    flight: Flight.of(name, fixes),
    powered: fixes
      .filter(fix => fix.is_engine_on)
      .map(fix => Sample { time: fix.time, at: fix.at, height: fix.height }),
  }
}

// Says whether the other is this same flight, with a climb during which this had the engine on.
pub fn Recording.shows_engine_in(self, other: Flight) -> Bool {
  not @powered.is_empty() and @flight.is_same_as(other) and other.climbs().any(climb => {
    @powered.any(sample => is_in_climb(sample, @flight, climb, other))
  })
}

// Takes a sample from our log, and a climb from theirs. If the marks don't settle whether the two
// were together, as just after a release or at the end of a log, the sample's own place does.
fn is_in_climb(sample: Sample, ours: Flight, climb: Circling, theirs: Flight) -> Bool {
  if not (climb.entry.time <= sample.time <= climb.exit.time) { return false }
  match ours.together_around(theirs, sample.time) {
    [true, true] => true
    [false, false] | [false] => false
    else => climb.is_near(sample, max_recorder_difference)
  }
}

// A day keeps the first log of each flight, so this puts last any that has missed an engine.
pub fn in_loading_order(recordings: [Recording]) -> List<Flight> {
  var sound = List<Flight>(), misled = List<Flight>()
  for recording in recordings {
    if recordings.any(other => other.shows_engine_in(recording.flight)) {
      misled.push(recording.flight)
    } else {
      sound.push(recording.flight)
    }
  }

  sound + misled
}
