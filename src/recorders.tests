// Makes up the logs that different recorders would have of one flight.
import ./flight { Flight }
import ./geo { Vector }
import ./logbook { Entry, Outcome }
import ./pilot { Pilot, launched, noon }
import ./power { NoiseLevel }
import ./track

// Returns what a recorder has of the flight, if it takes no fix after `end`.
pub fn log_of(pilot: Pilot, name: Str, end: Int, interval: Int = 4) -> Flight {
  Flight.of(name, track.flights(pilot.sampled(interval).filter(fix => fix.time <= end))[0])
}

// Returns a recorder's log in parts, which it wrote if it restarted at some seconds after noon.
pub fn parts_of_log(name: Str, glider: Pilot, restarts: [Int], end: Int) -> List<Flight> {
  edges = [0] + restarts.filter(restart => restart < end) + [end]
  List.filled_by(edges.size - 1, part => {
    fixes = glider.sampled(4).filter(fix => edges[part] <= fix.time - noon < edges[part + 1])
    Flight.of("{name}{part}", track.flights(fixes, pilot.airfield_height)[0])
  })
}

// Flies for half an hour, with a climb from minute 4 to 6, and others from 10 to 12 and 16 to 18.
pub fn three_climbs(powered: [Bool]) -> Pilot {
  var glider = launched(Vector { east: 3.0 })
  glider.glide(30)
  for is_powered in powered {
    glider.is_engine_on = is_powered
    glider.circle(5)
    glider.is_engine_on = false
    glider.glide(240)
  }

  glider.glide(480)
  glider
}

pub type Quarters = Int where 12 <= it < 120  // of a minute

// A recorder that's switched off in the air.
pub data Recorder { runs_for: Quarters, has_sensor: Bool }

pub fn Recorder.log(self, name: Str, take glider: Pilot) -> Flight {
  if not @has_sensor { glider = glider.deaf() }
  log_of(glider, name, noon + 15 * @runs_for, interval: 3)
}

// Goes by what the pilot did, and by when each recorder was on.
pub fn should_replace(ours: Recorder, theirs: Recorder, powered: [Bool]) -> Bool {
  hears = heard_in(ours, theirs, powered)
  if hears != heard_in(theirs, ours, powered) {
    hears
  } else {
    ours.runs_for >= theirs.runs_for + 20
  }
}

pub fn heard_in(ours: Recorder, theirs: Recorder, powered: [Bool]) -> Bool {
  ours.has_sensor and not theirs.has_sensor and any climb in 0..3 {
    start = 16 + 24 * climb
    powered[climb] and ours.runs_for > start and theirs.runs_for > start + 3
  }
}

pub type Noise = Int where 0 <= it <= 999

// A quiet engine runs in the first of two climbs, and the cockpit is noisy in the second.
pub fn electric_log(
  name: Str,
  has_sensor: Bool,
  noise: Int,
  level: NoiseLevel,
  end: Int,
) -> Flight {
  var glider = three_climbs([has_sensor, false])
  for edit fix in glider.fixes[600..720] { fix.noise = noise }
  Flight.of(name, track.flights(glider.fixes[..end])[0], level)
}

// Returns the log as it was saved before there was `--engine-noise`.
pub fn saved_before_levels(log: Flight) -> Flight {
  Flight { ..log, sensor_checksum: none, sensed: none }
}

// Returns the log as it was saved before one log could replace another.
pub fn saved_before_replacing(log: Flight) -> Flight {
  Flight { ..saved_before_levels(log), powered: none, logged_seconds: none }
}

pub fn outcomes_of(entries: [Entry]) -> List<Outcome> { entries.map(entry => entry.outcome) }
