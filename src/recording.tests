import ./geo { Vector }
import ./pilot { Pilot, launched, noon }
import ./power { usual_noise_level }
import ./recorders { electric_log, log_of, saved_before_replacing, three_climbs }
import ./track

type Second = Int where 0 <= it < 60
type Interval = Int where 1 <= it <= 8
type Sink = Int where 1 <= it <= 3
type Veer = Int where -90 <= it <= 90

test "however soon a glider climbs after release, its tug's engine isn't in that climb" (
  release: Second,
  veer: Veer,
  sink: Sink,
  logged_after_release: u8,
  wind: i8,
) {
  var glider = Pilot(Vector { east: F64(wind) / 16.0 })
  glider.fly(1800 + release, climb: 0.7, airspeed: 33.0)
  var tug = copy glider
  for edit fix in tug.fixes { fix.is_engine_sensed = true }
  tug.is_engine_on = true
  tug.fly(15, climb: -5.0, airspeed: 33.0, turn: -12.0)
  tug.fly(180, climb: -5.0, airspeed: 33.0)
  end = glider.time + Int(logged_after_release)

  glider.heading += F64(veer)
  glider.fly(48 / sink, climb: -F64(sink))
  glider.circle(6)
  glider.glide(60)
  soared = log_of(glider, "glider", glider.time)
  expect soared.climbs().size == 1
  expect not shows_engine_in(log_of(tug, "tug", end), soared)
}

test "however briefly an engine runs in a climb, the log that heard it shows that" (
  delay: Second,
  start: u8,
  seconds: Second,
  logged_afterward: u8,
  interval: Interval,
  wind: i8,
) {
  var glider = launched(Vector { east: F64(wind) / 16.0 }, noon + delay)
  glider.circle(13)
  glider.glide(300)
  phone = log_of(glider, "phone", glider.time)
  [climb] = phone.climbs() else panic("it climbed once")
  first =
    climb.entry.time + 3 + Int(start) * (climb.exit.time - climb.entry.time - 3 - interval) / 255
  last = first + interval + seconds
  for edit fix in glider.fixes { fix.is_engine_sensed = first <= fix.time < last }
  expect is_better_alone(log_of(glider, "recorder", last + Int(logged_afterward), interval), phone)
}

test "a log has to hold five more minutes, and a gap in it holds none" {
  glider = three_climbs([false])
  short = log_of(glider, "short", noon + 420, interval: 3)
  expect is_better_alone(log_of(glider, "long", noon + 720, interval: 3), short)
  expect not is_better_alone(log_of(glider, "long", noon + 717, interval: 3), short)

  var patchy = copy glider
  patchy.fixes.remove_range(500, 860)
  patchy_log = log_of(patchy, "patchy", noon + 1000)
  expect not is_better_alone(patchy_log, short)
  expect is_better_alone(log_of(glider, "whole", noon + 1000), patchy_log)
}

test "if each log hears an engine in a climb of the other, the longer is better" {
  short = log_of(three_climbs([true, false]), "short", noon + 800)
  long = log_of(three_climbs([false, true]), "long", noon + 1400)
  expect shows_engine_in(short, long) and shows_engine_in(long, short)
  expect is_better_alone(long, short) and not is_better_alone(short, long)
  expect is_better_alone(long, saved_before_replacing(short))
}

test "with no level given, or noise in both, length still settles such a tie" {
  long = electric_log("long", has_sensor: false, 550, usual_noise_level, end: 1400)
  expect is_better_alone(
    long,
    electric_log("short", has_sensor: true, 40, usual_noise_level, end: 800),
  )

  var glider = three_climbs([false, false])
  for edit fix in glider.fixes[240..360] { fix.noise = 800 }
  short = Flight.of("short", track.flights(glider.fixes[..800])[0], 700)
  expect shows_engine_in(short, long) and is_better_alone(long, short)
}
