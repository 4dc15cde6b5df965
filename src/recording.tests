import ./geo { Vector }
import ./pilot { Pilot, launched, noon }
import ./track

// Returns what a recorder has of the flight, if it takes no fix after `end`.
fn log_of(pilot: Pilot, name: Str, end: Int, interval: Int = 4) -> Flight {
  Flight.of(name, track.flights(pilot.sampled(interval).filter(fix => fix.time <= end))[0])
}

type Second = Int where 0 <= it < 60
type Interval = Int where 1 <= it <= 8
type Sink = Int where 1 <= it <= 3
type Veer = Int where -90 <= it <= 90

test "however soon a glider climbs after release, its tug's engine isn't in that climb" (
  release: Second,
  veer: Veer,
  sink: Sink,
  logged_after_release: u8,
  wind: i8,
) {
  var glider = Pilot(Vector { east: F64(wind) / 16.0 })
  glider.fly(1800 + release, climb: 0.7, airspeed: 33.0)
  var tug = copy glider
  for edit fix in tug.fixes { fix.is_engine_on = true }
  tug.is_engine_on = true
  tug.fly(15, climb: -5.0, airspeed: 33.0, turn: -12.0)
  tug.fly(180, climb: -5.0, airspeed: 33.0)
  end = glider.time + Int(logged_after_release)

  glider.heading += F64(veer)
  glider.fly(48 / sink, climb: -F64(sink))
  glider.circle(6)
  glider.glide(60)
  soared = log_of(glider, "glider", glider.time)
  expect soared.climbs().size == 1
  expect not shows_engine_in(log_of(tug, "tug", end), soared)
}

test "however briefly an engine runs in a climb, the log that heard it shows that" (
  delay: Second,
  start: u8,
  seconds: Second,
  logged_afterward: u8,
  interval: Interval,
  wind: i8,
) {
  var glider = launched(Vector { east: F64(wind) / 16.0 }, noon + delay)
  glider.circle(13)
  glider.glide(300)
  phone = log_of(glider, "phone", glider.time)
  [climb] = phone.climbs() else panic("it climbed once")
  first =
    climb.entry.time + 3 + Int(start) * (climb.exit.time - climb.entry.time - 3 - interval) / 255
  last = first + interval + seconds
  for edit fix in glider.fixes { fix.is_engine_on = first <= fix.time < last }
  expect is_better(log_of(glider, "recorder", last + Int(logged_afterward), interval), phone)
}
