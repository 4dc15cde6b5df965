// Reads IGC files, which is the format that gliders' flight recorders write.
import time
import ./geo { Point }

pub const seconds_per_day = 86_400

// A fix's clock is wrong if it's more than this many seconds from those of the fixes around it.
const max_clock_step = 600

pub data Fix {
  time: Int,  // in seconds since 1970, in UTC
  at: Point,
  height: Int,                     // in metres, from whatever the recorder takes as sea level
  is_engine_sensed: Bool = false,  // by MOP, RPM or an event, and never by noise
  noise: Int = 0,                  // in the cockpit, from 0 to 999
}

pub data Track {
  fixes: List<Fix>,  // in order of time
  has_engine_sensor: Bool,
  damaged_lines: Int,
}

pub table Problem | message: Str {
  no_date         | "it isn't an IGC file, or has no valid date before its first fix"
  bad_extensions  | "its I record is damaged, so an engine couldn't be noticed"
  no_fixes        | "it has no valid fixes"
  several_logs    | "it holds more than one log, so load each from its own file"
}

type Measure = noise | engine(running_level: Int)

// These levels are well below what a running engine gives, since it's better to lose a glide than
// to count a powered climb.
table measure_of(sensor_code: Str) -> Measure? {
  "ENL" => :noise
  "MOP" => :engine(400)  // a sensor at the engine, for quiet ones
  "RPM" => :engine(100)
  else  => none
}

// Where an engine sensor's reading is in each B record.
data Sensor { start: Int, end: Int, measure: Measure }

// What a B record holds.
data Reading {
  second_of_day: Int,
  at: Point,
  is_valid: Bool,
  pressure_height: Int,
  satellite_height: Int,
  is_engine_sensed: Bool,
  noise: Int,
}

// Skips any fix that's damaged, and counts it.
pub fn read(contents: [u8]) -> Track {
  claim if succeeds { is_in_order(result.fixes) }

  var date: time.Date? = none, sensors = List<Sensor>(), is_switched_on = false
  var readings = List<Reading>(), damaged_lines = 0
  for raw_line in contents.split('\n') {
    line = raw_line.trim()
    if line.starts_with("HFDTE") {
      if not readings.is_empty() { fail Problem.several_logs }
      date = read_date(line)
    } else if line.starts_with("I") and (date is not none or digits(line, 1, 3) is not none) {
      sensors = read_sensors(line) else fail Problem.bad_extensions
    } else if line.starts_with("E") {
      is_switched_on = read_engine_event(line) else is_switched_on
    } else if line.starts_with("B") {
      if date is none { fail Problem.no_date }
      var reading = read_fix(line, sensors) else {
        damaged_lines += 1
        continue
      }

      if not reading.is_valid { continue }
      if is_switched_on { reading.is_engine_sensed = true }
      readings.push(reading)
    }
  }

  first_day = date else fail Problem.no_date
  timed = with_times(readings, first_day)
  if timed.is_empty() { fail Problem.no_fixes }
  Track {
    fixes: to_fixes(timed),
    has_engine_sensor: not sensors.is_empty(),
    damaged_lines: damaged_lines + readings.size - timed.size,
  }
}

pub spec fn is_in_order(fixes: [Fix]) -> Bool {
  every later in 0..fixes.size {
    every earlier in 0..later { fixes[earlier].time <= fixes[later].time }
  }
}

// Pressure gives the smoother height, but a recorder with no barometer writes a constant there.
fn to_fixes(timed: [(Int, Reading)]) -> List<Fix> {
  has_barometer = timed.any(((_, reading)) => reading.pressure_height != timed[0].1.pressure_height)
  var fixes = timed.map(((moment, reading)) => Fix {
    time: moment,
    at: reading.at,
    height: if has_barometer { reading.pressure_height } else { reading.satellite_height },
    is_engine_sensed: reading.is_engine_sensed,
    noise: reading.noise,
  })

  fixes.sort_by_int(fix => fix.time)
  fixes
}

// A fix only gives the time of day, and a flight may go on past midnight in UTC. So each takes its
// day from the one before, and any with a wrong clock is left out, or it would mislead the rest.
fn with_times(readings: [Reading], first_day: time.Date) -> List<(Int, Reading)> {
  midnight = first_day.day_number() * seconds_per_day
  var timed = List<(Int, Reading)>()
  for index, reading in readings {
    if has_wrong_clock(readings, index) { continue }
    moment = match timed.last() {
      some((previous, _)) => nearest_time(previous, reading.second_of_day)
      none => midnight + reading.second_of_day
    }

    timed.push((if moment < midnight { moment + seconds_per_day } else { moment }, reading))
  }

  timed
}

// This looks at two fixes on each side, since the next one may be the one that's wrong.
fn has_wrong_clock(readings: [Reading], index: Int) -> Bool {
  clock = readings[index].second_of_day
  others = [-2, -1, 1, 2].filter_map(step => readings.get(index + step)?.second_of_day)
  others.size >= 2
    and others.all(other => (nearest_time(clock, other) - clock).abs() > max_clock_step)
}

fn nearest_time(previous: Int, second_of_day: Int) -> Int {
  half_day = seconds_per_day / 2
  previous + (second_of_day - previous + half_day).floor_mod(seconds_per_day) - half_day
}

fn digits(line: [u8], start: Int, end: Int) -> Int? {
  Int.of(try (try line.slice(start, end)).parse_digits(10))
}

// Reads HFDTE140626, or the newer HFDTEDATE:140626,01.
fn read_date(line: [u8]) -> time.Date? {
  text = (line.cut(':').1 else line["HFDTE".size..]).trim()
  year = try digits(text, 4, 6)
  century = if year < 80 { 2000 } else { 1900 }
  time.Date.of(century + year, try digits(text, 2, 4), try digits(text, 0, 2))
}

// Reads a line such as I023638FXA3941ENL, which gives each extension's first and last column.
fn read_sensors(line: [u8]) -> List<Sensor>? {
  var sensors = List<Sensor>()
  for index in 0..(try digits(line, 1, 3)) {
    entry = try line.slice(3 + 7 * index, 10 + 7 * index)
    start = (try digits(entry, 0, 2)) - 1
    end = try digits(entry, 2, 4)
    if start < 35 or end <= start { return none }
    if measure_of(try entry[4..].utf8()) is some(measure) {
      sensors.push(Sensor { start, end, measure })
    }
  }

  sensors
}

// Returns whether the event starts the engine or stops it, and none for any other event.
fn read_engine_event(line: [u8]) -> Bool? {
  code = try line.slice(7, 10)
  if code == "EON".bytes { true } else if code == "EOF".bytes { false } else { none }
}

// Reads a line such as B1101355206343N00006198WA0058700558.
fn read_fix(line: [u8], sensors: [Sensor]) -> Reading? {
  if line.size < 35 or line[24] is not ('A' | 'V') { return none }
  clock =
    try time.TimeOfDay.of(try digits(line, 1, 3), try digits(line, 3, 5), try digits(line, 5, 7))

  var is_engine_sensed = false, noise = 0
  for sensor in sensors {
    value = try digits(line, sensor.start, sensor.end)
    match sensor.measure {
      :noise => noise = max(noise, value)
      :engine(running_level) => if value >= running_level { is_engine_sensed = true }
    }
  }

  Reading {
    second_of_day: clock.ms_since_midnight() / 1000,
    at: Point {
      latitude: try read_angle(line[7..15], 'N', 'S', max_degrees: 90),
      longitude: geo.wrapped(try read_angle(line[15..24], 'E', 'W', max_degrees: 180)),
    },
    is_valid: line[24] == 'A',
    pressure_height: try line[25..30].to_int(),
    satellite_height: try line[30..35].to_int(),
    is_engine_sensed,
    noise,
  }
}

// Reads degrees, five digits of thousandths of a minute, and a hemisphere.
fn read_angle(field: [u8], positive: u8, negative: u8, max_degrees: Int) -> Int? {
  last = field.size - 1
  thousandths = try digits(field, last - 5, last)
  angle = (try digits(field, 0, last - 5)) * 1_000_000 + (thousandths * 100 + 3) / 6
  if thousandths > 60_000 or angle > max_degrees * 1_000_000 { return none }
  if field[last] == positive { angle } else if field[last] == negative { -angle } else { none }
}
