// Chooses between the logs of a flight that had several recorders, which may not all hear an
// engine.
import ./flight { Flight }
import ./igc { Fix }

// A flight as one recorder logged it. Only the flight is saved.
pub data Recording { flight: Flight, engine_times: List<Int> }

pub fn Recording.of(name: Str, fixes: [Fix]) -> Recording {
  Recording {
    flight: Flight.of(name, fixes),
    engine_times: fixes.filter(fix => fix.is_engine_on).map(fix => fix.time),
  }
}

// Says whether the other is this same flight, with a climb during which this had the engine on.
pub fn Recording.shows_engine_in(self, other: Flight) -> Bool {
  not @engine_times.is_empty() and @flight.is_same_as(other) and other.climbs().any(climb => {
    @engine_times.any(time => climb.entry.time <= time <= climb.exit.time)
  })
}

// A day keeps the first log of each flight, so this puts last any that has missed an engine.
pub fn in_loading_order(recordings: [Recording]) -> List<Flight> {
  var sound = List<Flight>(), misled = List<Flight>()
  for recording in recordings {
    if recordings.any(other => other.shows_engine_in(recording.flight)) {
      misled.push(recording.flight)
    } else {
      sound.push(recording.flight)
    }
  }

  sound + misled
}
