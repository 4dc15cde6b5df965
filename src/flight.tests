import ./geo { Vector }
import ./pilot { Pilot, Sensor, launched, noon }

fn soaring(start: Int = noon) -> Pilot {
  var glider = launched(Vector { east: 4.0 }, start)
  glider.circle(10)
  glider.glide(600)
  glider.land()
  glider
}

test "a flight is its climbs and the glides between them" {
  flight = soaring().flight()
  [climb] = flight.climbs() else panic("there's one climb")
  [before, after] = flight.glides else panic("there are two glides")
  expect before.all(sample => noon + 185 < sample.time < climb.entry.time)
  expect after.all(sample => sample.time > climb.exit.time)
}

test "circling on tow or under power isn't a climb" {
  var glider = Pilot()
  glider.fly(100, climb: 2.5)
  glider.circle(8, climb: 4.0)
  glider.glide(200)
  glider.is_engine_on = true
  glider.circle(8)
  glider.is_engine_on = false
  glider.glide(200)
  expect glider.flight().circlings.is_empty()
}

type Step = glide | cruise_level | climb_straight | circle | switch_engine

test "whatever a pilot does, no climb includes the launch or a moment of engine power" (
  steps: List<Step>,
) {
  var glider = Pilot()
  glider.fly(120, climb: 6.0)
  for step in steps.first_items(12) {
    match step {
      :glide => glider.glide(55)
      :cruise_level => glider.fly(40, climb: 0.0)
      :climb_straight => glider.fly(40, climb: 2.0)
      :circle => glider.circle(4)
      :switch_engine => glider.is_engine_on = not glider.is_engine_on
    }
  }

  glider.glide(10)
  for climb in glider.flight().climbs() {
    before = glider.fixes.filter(fix => fix.time <= climb.exit.time)
    since_engine = before[(before.find_last_where(fix => fix.is_engine_sensed) else 0)..]
    expect any index in 1..since_engine.size {
      since_engine[index].height < since_engine[index - 1].height
        and since_engine[index].time < climb.entry.time
    }
  }
}

type EngineSensor = Sensor where it != :missing
type Interval = Int where 1 <= it <= 5
type Leg = glide | short_glide | long_straight_climb | circle | blip_engine | lose_log | jump

// This goes by what the pilot did, and so covers reading the log and timing the circles too.
test "a climb counts just if the pilot has glided since the last sign of power" (
  legs: List<Leg>,
  sensor: EngineSensor,
  interval: Interval,
) {
  var glider = Pilot(), has_glided = false, soared = List<(Int, Int)>()
  glider.fly(120, climb: 12.0)
  for leg in legs.first_items(10) {
    match leg {
      :glide => {
        glider.glide(60)
        has_glided = true
      }
      :short_glide => {
        glider.glide(35)
        glider.fly(35, climb: 1.0)
      }
      :circle => {
        start = glider.time
        glider.circle(4)
        if has_glided { soared.push((start, glider.time)) }
        glider.fly(45, climb: 0.0)
      }
      :long_straight_climb => glider.fly(100, climb: 2.0)
      :blip_engine => {
        glider.is_engine_on = true
        glider.fly(interval, climb: 0.0)
        glider.is_engine_on = false
      }
      :lose_log => {
        glider.fly(15, climb: 0.0)
        glider.fixes.truncate(glider.fixes.size - 15)
      }
      :jump => glider.position.east += 2000.0
    }

    if leg is :long_straight_climb | :blip_engine | :lose_log | :jump { has_glided = false }
    glider.fly(10, climb: 0.0)
  }

  glider.fly(30, climb: 0.0)
  [fixes] = track.flights(igc.read(glider.igc(interval, sensor)).fixes) else {
    panic("it never landed")
  }

  climbs = Flight.of("a.igc", fixes).climbs()
  expect climbs.size == soared.size
  for index, (start, end) in soared {
    expect start <= climbs[index].entry.time and climbs[index].exit.time <= end
  }
}

type Noise = Int where 0 <= it <= 999

test "a climb counts just if it's quieter than the level, off tow and with no other sign" (
  level: NoiseLevel,
  drawn: Noise,
  is_on_tow: Bool,
  is_engine_on: Bool,
) {
  noise = each(Int(drawn), level - 1, Int(level))
  var glider = Pilot()
  glider.fly(120, climb: 6.0)
  if not is_on_tow { glider.glide(60) }
  start = glider.fixes.size
  glider.is_engine_on = is_engine_on
  glider.circle(5)
  for edit fix in glider.fixes[start..] { fix.noise = noise }

  flight = Flight.of("a.igc", track.flights(glider.fixes)[0], level)
  shows_engine = is_engine_on or noise >= level
  expect flight.climbs().size == if is_on_tow or shows_engine { 0 } else { 1 }
  expect flight.powered?.is_empty() == not shows_engine
}

test "a flight's date is the local one" {
  var glider = Pilot(start: noon + 11 * 3600, from: Vector { east: 6_000_000.0 })
  glider.fly(150, climb: 2.0)
  expect "{glider.flight().date}" == "2026-06-15"
  expect "{soaring().flight().date}" == "2026-06-14"
}

test "a flight is known again from another recorder, or from a part of it" {
  first = soaring().flight("a.igc", interval: 1)
  var second = soaring(start: noon + each(0, 2))
  second.fixes.truncate(each(500, 2000))
  again = second.flight("b.igc", interval: each(1, 4, 10))
  expect first.is_same_as(again) and again.is_same_as(first)
}

test "the checksum that saved logs are known by stays as it is" {
  fix = Fix { time: noon, at: pilot.airfield, height: 0, noise: 550 }
  expect sensor_checksum([fix, Fix { ..fix, noise: 30, is_engine_sensed: true }]) == 0x27e82a12
}

test "the next glider along the same path is another flight, and so is the tug" {
  glider = soaring().flight()
  expect not glider.is_same_as(soaring(start: noon + each(20, 3600)).flight())

  var tug = Pilot(Vector { east: 4.0 })
  tug.fly(120, climb: 6.25, airspeed: 35.0)
  tug.heading = 180.0
  tug.land()
  expect not glider.is_same_as(tug.flight())
}

// Returns a mark for each minute from `first` up to `end`, this far north of the airfield.
fn marks_at(north: F64, first: Int, end: Int) -> List<Mark> {
  at = pilot.airfield.moved(Vector { north })
  List.filled_by(end - first, index => Mark { minute: first + index, at })
}

test "two logs are one flight if they share half of the shorter, within 150 m for nine tenths" {
  (theirs, is_same) = each(
    (marks_at(149.0, 0, 20), true),
    (marks_at(151.0, 0, 20), false),
    (marks_at(0.0, 10, 100), true),
    (marks_at(0.0, 11, 100), false),
    (marks_at(0.0, 0, 18) + marks_at(500.0, 18, 20), true),
    (marks_at(0.0, 0, 17) + marks_at(500.0, 17, 20), false),
  )
  ours = Flight { ..soaring().flight(), marks: marks_at(0.0, 0, 20) }
  other = Flight { ..ours, marks: theirs }
  expect ours.is_same_as(other) == is_same and other.is_same_as(ours) == is_same
}
