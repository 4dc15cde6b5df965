// A simulated pilot, who flies a track for a test, one second at a time.
import time
import ./geo { Point, Vector, rounded }
import ./flight { Flight }
import ./igc { Fix }
import ./track

// The middle of a cell.
pub const airfield = Point { latitude: 52_185_000, longitude: -112_500 }
pub const airfield_height = 80
pub const noon = 1_781_438_400  // on 2026-06-14

// The tickets' logs are from this second airfield, which is at 120 m, on 2026-05-01.
const club = Point { latitude: 51_505_000, longitude: -1_507_500 }
const club_height = 120
const club_midnight = 1_777_593_600

pub type Pilot {
  pub wind: Vector,
  pub time: Int,
  pub position: Vector,  // from the airfield
  pub heading: F64 = 0.0,
  pub height: F64 = 0.0,  // above the airfield
  pub is_engine_on: Bool = false,
  pub noise: Int = 40,  // that ENL reads while the engine is off
  pub fixes: List<Fix> = [],
  pub home: Point = airfield,
  pub home_height: Int = airfield_height,
}

// Starts with half a minute on the ground, facing north.
pub fn Pilot.new(wind: Vector = Vector {}, start: Int = noon, from: Vector = Vector {}) -> Pilot {
  var pilot = Pilot { wind, time: start, position: from }
  pilot.wait(30)
  pilot
}

// Starts on the ground at the club, facing north, at this many seconds after midnight.
pub fn at_club(
  start: Int,
  wait: Int = 30,
  wind: Vector = Vector {},
  from: Vector = Vector {},
) -> Pilot {
  var pilot = Pilot {
    wind,
    time: club_midnight + start,
    position: from,
    home: club,
    home_height: club_height,
  }

  pilot.wait(wait)
  pilot
}

// Starts with an aerotow to 750 m, and a glide that ends at 690 m, 3.5 minutes after the start.
// In still air, that's 5,700 m to the north.
pub fn launched(wind: Vector = Vector {}, start: Int = noon, from: Vector = Vector {}) -> Pilot {
  var pilot = Pilot(wind, start, from)
  pilot.fly(120, climb: 6.25, airspeed: 35.0)
  pilot.glide(60)
  pilot
}

// The chart is flat, so that north stays north however far east the glider goes.
pub fn Pilot.at(self) -> Point {
  due_north = @home.moved(Vector { north: @position.north })
  Point { ..due_north, longitude: due_north.moved(Vector { east: @position.east }).longitude }
}

fn Pilot.record(edit self) {
  height = @home_height + rounded(@height)
  @fixes.push(Fix {
    time: @time,
    at: @at(),
    height,
    is_engine_sensed: @is_engine_on,
    noise: @noise,
  })

  @time += 1
}

pub fn Pilot.wait(edit self, seconds: Int) {
  for _ in 0..seconds { @record() }
}

// `turn` is in degrees per second, to the right.
pub fn Pilot.fly(edit self, seconds: Int, climb: F64, airspeed: F64 = 25.0, turn: F64 = 0.0) {
  for _ in 0..seconds {
    @record()
    @heading += turn
    nose = Vector { east: @heading.to_radians().sin(), north: @heading.to_radians().cos() }
    @position = @position.plus(nose.times(airspeed)).plus(@wind)
    @height += climb
  }
}

pub fn Pilot.glide(edit self, seconds: Int) { @fly(seconds, climb: -1.0) }

// Each circle takes 24 seconds.
pub fn Pilot.circle(edit self, turns: Int, climb: F64 = 2.0) { @fly(24 * turns, climb, turn: 15.0) }

pub fn Pilot.land(edit self) {
  @fly(rounded(@height / 5.0), climb: -5.0)
  @height = 0.0
  @wait(30)
}

// Returns what a recorder would have if it took a fix at this interval.
pub fn Pilot.sampled(self, interval: Int) -> List<Fix> {
  @fixes.filter(fix => fix.time % interval == 0)
}

// Returns the flight as a recorder has it that can't tell when the engine is on.
pub fn Pilot.deaf(take self) -> Pilot {
  for edit fix in @fixes { fix.is_engine_sensed = false }
  self
}

// How a file shows the engine. The first three read 850 while it's on, and FXA is no engine sensor.
pub table Sensor | code: Str {
  noise          | "ENL"
  engine_probe   | "MOP"
  revolutions    | "RPM"
  events         | ""
  missing        | "FXA"
}

pub fn Pilot.igc(self, interval: Int = 2, sensor: Sensor = :noise) -> Text {
  date = time.date(Moment.from_seconds(@fixes[0].time))
  var text = "AXXX001\nHFDTE{date.day.zero_pad(2)}{date.month.zero_pad(2)}{date.year % 100}\n"
  if sensor != :events { text.add("I013638{sensor.code}\n") }
  for fix in @sampled(interval) {
    moment = time.time_of_day(Moment.from_seconds(fix.time))
    clock = "{moment.hour.zero_pad(2)}{moment.minute.zero_pad(2)}{moment.second.zero_pad(2)}"
    if sensor == :events {
      text.add("E{clock}{if fix.is_engine_sensed { "EON" } else { "EOF" }}\n")
    }

    text.add("B{clock}")
    text.add(angle(fix.at.latitude, 2) + if fix.at.latitude < 0 { "S" } else { "N" })
    text.add(angle(fix.at.longitude, 3) + if fix.at.longitude < 0 { "W" } else { "E" })
    text.add("A{fix.height.zero_pad(5)}{fix.height.zero_pad(5)}")
    if sensor != :events {
      text.add(if fix.is_engine_sensed { "850" } else { fix.noise.zero_pad(3) })
    }

    text.add("\n")
  }

  text
}

fn angle(millionths: Int, width: Size) -> Text {
  thousandths = (millionths.abs() * 6 + 50) / 100
  "{(thousandths / 60_000).zero_pad(width)}{(thousandths % 60_000).zero_pad(5)}"
}

// Returns the glider's first flight, as it's read from an IGC file.
pub fn Pilot.flight(self, name: Str = "a.igc", interval: Int = 2) -> Flight {
  Flight.of(name, track.flights(igc.read(@igc(interval)).fixes)[0])
}
