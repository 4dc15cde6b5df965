// These tests run the real main on a simulated machine.
import random
import server/scenarios {
  CommandResult, check_all_or_nothing, check_concurrent, read_file_bytes, run_command, write_file,
}
import ./geo { Vector }
import ./pilot { Pilot, Sensor, at_club, launched, noon }

const saved_day = "thermal-memory/2026-06-14.day"

// Glides north from the airfield in still air, and may climb 10 km out, at 52.2748,-0.1112.
fn flown(start: Int, turns: Int) -> Pilot {
  var glider = launched(start: start)
  glider.glide(172)
  glider.circle(turns)
  glider.glide(120)
  glider
}

const a_log = flown(noon, turns: 6).igc(4)
const b_log = flown(noon + 60, turns: 4).igc(4)
const sled_log = flown(noon + 1800, turns: 0).igc(4)

// These are of one day, and a and b share a thermal.
const three_flights: [(Str, [u8])] = [
  ("a.igc", a_log.bytes),
  ("b.igc", b_log.bytes),
  ("sled.igc", sled_log.bytes),
]

// Runs a test's commands on a machine that has these logs, and no memory yet.
fn with_logs(logs: [(Str, [u8])], scene: fn()) {
  scenarios.run(main, autostart: false, files: logs, scene)
}

// Returns what a command prints, which has to succeed with no warning.
fn output_of(command: Str) -> Text {
  result = run_command(command)
  expect (result.exit_code, result.stderr) == (0, "")
  result.stdout
}

fn load_all(logs: [(Str, [u8])]) -> Text {
  output_of("load {logs.map(((name, _)) => name).join(" ")}")
}

test "loading says what each flight and the whole day had" with scenarios {
  // The way crosses seven cells. a and b find nothing in six of them, and sled in all seven.
  with_logs(three_flights, () => {
    expect output_of("load a.igc b.igc sled.igc") == """
      2026-06-14: 3 new flights. The day has 1 thermal, and 13 crossings that found nothing.
        a.igc     12:00  1 climb in 7 min of free flight
        b.igc     12:01  1 climb in 6 min of free flight
        sled.igc  12:30  0 climbs in 5 min of free flight

      """
  })
}

test "every flight in a log is loaded, and each log goes to its own day" with scenarios {
  with_logs(three_flights, () => {
    var glider = flown(noon, turns: 6)
    glider.land()
    glider.fly(120, climb: 6.25)
    glider.glide(120)
    write_file("twice.igc", glider.igc())
    write_file("eve.igc", flown(noon - 86_400, turns: 6).igc())
    _ = output_of("load twice.igc eve.igc a.igc")
    expect output_of("day 2026-06-13").count("eve.igc") == 1
    expect output_of("day 2026-06-14").count("twice.igc") == 2
    expect output_of("spots --wind 0/0 --time 12:00").contains("2 of 2  2 of 2")
  })
}

test "loading a flight again leaves the memory as it was" with scenarios {
  with_logs(three_flights, () => {
    _ = output_of("load a.igc")
    before = read_file_bytes(saved_day) else panic("it was saved")
    write_file("copy.igc", flown(noon, turns: 6).igc(4))
    expect output_of("load a.igc copy.igc").ends_with("""
        a.igc     12:00  already loaded as a.igc
        copy.igc  12:00  already loaded as a.igc

      """)
    expect read_file_bytes(saved_day) == before
  })
}

test "another recorder's log that's no better changes no answer, and needs no forgetting"
    with scenarios {
  with_logs(three_flights, () => {
    _ = output_of("load a.igc")
    before = output_of("day 2026-06-14")
    write_file("spare.igc", flown(noon, turns: 6).igc(1))
    expect output_of("load spare.igc").ends_with("  spare.igc  12:00  already loaded as a.igc\n")
    expect output_of("day 2026-06-14") == before
    expect run_command("forget 2026-06-14 spare.igc").exit_code == 2
    expect output_of("forget 2026-06-14 a.igc").ends_with("The day has no flights.\n")
    expect output_of("load spare.igc").contains("1 new flight.")
  })
}

test "a wrong clock in one fix doesn't move a flight to another day" with scenarios {
  with_logs([], () => {
    log = flown(noon + 3600, turns: 6).igc()
    write_file("good.igc", log)
    write_file("bad.igc", log.replace(each("B130000", "B130100"), each("B000000", "B010100")))
    result = run_command("load bad.igc")
    expect result.stdout.starts_with("2026-06-14: 1 new flight.")
    expect result.stderr == "thermals: bad.igc: skipped 1 damaged fix\n"
    expect output_of("load good.igc").contains("already loaded as bad.igc")
  })
}

test "a recorder that was last on in the early morning dates an evening flight" with scenarios {
  with_logs([], () => {
    var glider = flown(noon + 7 * 3600, turns: 6)
    glider.fixes = Pilot(start: noon - 6 * 3600).fixes + glider.fixes
    write_file("evening.igc", glider.igc())
    expect output_of("load evening.igc").starts_with("2026-06-14: 1 new flight.")
  })
}

test "two logs that were joined into one file are refused" with scenarios {
  with_logs([], () => {
    write_file("both.igc", flown(noon, turns: 6).igc() + flown(noon + 90_000, turns: 6).igc())
    expect run_command("load both.igc") == CommandResult {
      exit_code: 1,
      stderr: "thermals: both.igc: not loaded: it holds more than one log, so load each from its own file\n",
    }
  })
}

test "a log with dropouts isn't taken for a glider that shared its thermal" with scenarios {
  var patchy = launched(), other = launched(start: noon + 24)
  patchy.circle(20, climb: 0.4)
  other.circle(20, climb: 0.4)
  other.glide(600)
  patchy.heading = 90.0
  patchy.glide(600)
  patchy.fixes.remove_range(500, 572)
  patchy.fixes.remove_range(260, 332)
  with_logs([], () => {
    write_file("patchy.igc", patchy.igc())
    write_file("other.igc", other.igc())
    expect output_of("load patchy.igc other.igc").starts_with("2026-06-14: 2 new flights.")
    expect output_of("day 2026-06-14").contains("other.igc")
  })
}

// Writes two recorders' logs of one climb under power. Only engine.igc shows the engine.
fn write_motor_glider() {
  var glider = launched()
  glider.is_engine_on = true
  glider.circle(6)
  glider.is_engine_on = false
  glider.glide(120)
  write_file("engine.igc", glider.igc())
  write_file("deaf.igc", glider.deaf().igc())
}

test "a climb doesn't count if another log in the load shows its engine" with scenarios {
  with_logs([], () => {
    write_motor_glider()
    output = output_of("load {each("engine.igc deaf.igc", "deaf.igc engine.igc")}")
    expect output.contains("0 climbs") and output.contains("already loaded as engine.igc")
  })
}

type Seconds = Int where 1 <= it <= 5
data Recorder { hears_engine: Bool, interval: Seconds, is_loaded_later: Bool }

test "whatever recorders a glider has, just its unpowered climbs count if one hears the engine" (
  powered: List<Bool>,
  before: List<Recorder>,
  after: List<Recorder>,
  is_loaded_later: Bool,
) with scenarios {
  var glider = launched()
  for is_powered in powered.first_items(3) {
    glider.is_engine_on = is_powered
    glider.circle(5)
    glider.is_engine_on = false
    glider.glide(90)
  }

  recorders = before.first_items(2)
    + [Recorder { hears_engine: true, interval: 4, is_loaded_later }]
    + after.first_items(1)
  with_logs([], () => {
    var commands = List<Text>()
    for index, recorder in recorders {
      heard = if recorder.hears_engine { glider } else { glider.deaf() }
      write_file("{index}.igc", heard.igc(recorder.interval))
      if index == 0 or recorder.is_loaded_later { commands.push("load") }
      commands[commands.size - 1].add(" {index}.igc")
    }

    climbs = powered.first_items(3).count(is_powered => not is_powered)
    expect output_of(commands[0]).contains(" 1 new flight.")
    for command in commands[1..] { _ = output_of(command) }
    output = output_of("day 2026-06-14")
    expect output.count(".igc") == 1 and output.contains("  {climbs} climb")
  })
}

// Tows a glider north to 900 m, and writes glider.igc. Returns the tug as it is at the release.
fn write_aerotow(seconds: Int) -> Pilot {
  var tug = at_club(12 * 3600), glider = at_club(12 * 3600, from: Vector { north: -50.0 })
  tug.is_engine_on = true
  tug.fly(seconds, climb: 900.0 / F64(seconds), airspeed: 33.0)
  glider.fly(seconds, climb: 900.0 / F64(seconds), airspeed: 33.0)
  glider.glide(60)
  glider.circle(10)
  glider.fly(330, climb: -3.5)
  glider.land()
  write_file("glider.igc", glider.igc(4))
  tug
}

test "a glider's log replaces its tug's, which stops at the release" with scenarios {
  with_logs([], () => {
    write_file("tug.igc", write_aerotow(300).igc(4))
    expect output_of("load tug.igc") == """
      2026-05-01: 1 new flight. Nobody circled, so nothing is counted until the wind command gives the day's wind.
        tug.igc  12:00  0 climbs in 0 min of free flight

      """
    expect output_of("load glider.igc") == """
      2026-05-01: 1 new flight. The day has 1 thermal, and 7 crossings that found nothing.
        glider.igc  12:00  1 climb in 10 min of free flight, in place of tug.igc

      """
    expect output_of("forget 2026-05-01 glider.igc")
      == "2026-05-01: forgot 1 flight. Nobody circled, so nothing is counted until the wind command gives the day's wind.\n"
  })
}

test "a whole log replaces its fragments, and names them in order of takeoff" with scenarios {
  var glider = flown(noon, turns: 6)
  glider.glide(300)
  whole = glider.igc()
  var ending = copy glider
  ending.fixes.remove_range(0, 560)
  glider.fixes.truncate(300)
  with_logs([], () => {
    write_file("whole.igc", whole)
    write_file("start.igc", glider.igc())
    write_file("end.igc", ending.igc())
    expect output_of("load end.igc start.igc --ground 80").contains("2 new flights")
    before = read_file_bytes(saved_day) else panic("it was saved")
    expect output_of("load whole.igc").ends_with(", in place of start.igc and end.igc\n")
    expect output_of("day 2026-06-14").count(".igc") == 1
    _ = output_of("forget 2026-06-14 whole.igc")
    expect read_file_bytes(saved_day) == before
  })
}

test "a tug that has turned for home says nothing of its glider's climb" with scenarios {
  with_logs([], () => {
    var tug = write_aerotow(1200)
    tug.heading = 180.0
    tug.fly(110, climb: -8.0)
    tug.land()
    write_file("tug.igc", tug.igc(4))
    expect output_of("load {each("glider.igc tug.igc", "tug.igc glider.igc")}") == """
      2026-05-01: 1 new flight. The day has 1 thermal, and 7 crossings that found nothing.
        glider.igc  12:00  1 climb in 10 min of free flight
        tug.igc     12:00  already loaded as glider.igc

      """
  })
}

// Writes three logs of a motor glider that climbs twice, the second time under power. phone.igc
// has all 21 minutes and no engine sensor, spare.igc has 15, and recorder.igc has 12.
fn write_two_climbs() {
  var glider = at_club(12 * 3600)
  glider.fly(120, climb: 5.0, airspeed: 33.0)
  glider.glide(100)
  glider.circle(6)
  glider.glide(120)
  glider.is_engine_on = true
  glider.circle(6)
  glider.is_engine_on = false
  glider.glide(80)
  write_file("recorder.igc", glider.igc(4))
  glider.fly(180, climb: -1.5)
  write_file("spare.igc", glider.igc(4))
  glider.fly(300, climb: -1.5)
  glider.land()
  write_file("phone.igc", glider.igc(4, sensor: :missing))
}

test "a later log that shows an engine in a climb replaces a longer one" with scenarios {
  with_logs([], () => {
    write_two_climbs()
    expect run_command("load phone.igc").stdout == """
      2026-05-01: 1 new flight. The day has 2 thermals, and 15 crossings that found nothing.
        phone.igc  12:00  2 climbs in 17 min of free flight

      """
    expect output_of("load recorder.igc") == """
      2026-05-01: 1 new flight. The day has 1 thermal, and 4 crossings that found nothing.
        recorder.igc  12:00  1 climb in 5 min of free flight, in place of phone.igc

      """
    expect run_command("load spare.igc phone.igc").stdout == """
      2026-05-01: 0 new flights. The day has 1 thermal, and 4 crossings that found nothing.
        spare.igc  12:00  already loaded as recorder.igc
        phone.igc  12:00  already loaded as recorder.igc

      """
  })
}

test "a replaced log adds nothing, until the log that replaced it is forgotten" with scenarios {
  question = each("day 2026-06-14", "map --wind 000/0 --time 12:00")
  with_logs(three_flights, () => {
    write_motor_glider()
    _ = output_of("load deaf.igc sled.igc b.igc")
    before = read_file_bytes(saved_day) else panic("it was saved")
    _ = output_of("load engine.igc")
    _ = output_of("load engine.igc sled.igc b.igc --memory other")
    expect output_of(question) == output_of("{question} --memory other")

    expect output_of("forget 2026-06-14 engine.igc").starts_with("2026-06-14: forgot 1 flight.")
    expect read_file_bytes(saved_day) == before
  })
}

test "a replaced log can be forgotten, and then doesn't come back" with scenarios {
  with_logs([], () => {
    write_motor_glider()
    _ = output_of("load deaf.igc")
    _ = output_of("load engine.igc")
    expect output_of("forget 2026-06-14 deaf.igc").starts_with("2026-06-14: forgot 1 flight.")
    expect output_of("forget 2026-06-14 engine.igc").ends_with("The day has no flights.\n")
  })
}

test "a file that can't be used is named, and the others are loaded" with scenarios {
  with_logs(three_flights, () => {
    write_file("letter", "Dear club")
    result = run_command("load missing letter a.igc")
    expect result.exit_code == 1
    expect result.stderr == """
      thermals: missing: not loaded: no such file or folder
      thermals: letter: not loaded: it isn't an IGC file, or has no valid date before its first fix

      """
    expect result.stdout.contains("1 new flight.")
  })
}

test "a log with damage or with no engine sensor is loaded with a warning" with scenarios {
  with_logs([], () => {
    write_file("old.igc", flown(noon, turns: 6).igc(sensor: :missing) + "B1210")
    result = run_command("load old.igc")
    expect result.exit_code == 0
    expect result.stderr == """
      thermals: old.igc: skipped 1 damaged fix
      thermals: old.igc: has no engine sensor, so only the way it flew can show an engine

      """
  })
}

// Climbs once in a west wind, which is in metres per second.
fn climbing_log(interval: Int, wind: Int, circle_seconds: Int) -> Text {
  var glider = launched(Vector { east: F64(wind) })
  glider.glide(60)
  glider.fly(240, climb: 2.0, turn: 360.0 / F64(circle_seconds))
  glider.glide(200)
  glider.land()
  glider.wait(60)
  glider.igc(interval)
}

const too_sparse =
  "thermals: c.igc: skipped 1 flight with over 8 s between fixes, which can't show circling\n"

test "a log that's too sparse to show its climbs isn't counted as finding nothing" with scenarios {
  with_logs([], () => {
    write_file("c.igc", climbing_log(interval: each(12, 15), wind: 10, circle_seconds: 24))
    expect run_command("load c.igc") == CommandResult { exit_code: 0, stderr: too_sparse }
  })
}

test "a log with a fix every 9 or 10 s is skipped, and one every 8 s is counted" with scenarios {
  with_logs([], () => {
    write_file("c.igc", climbing_log(interval: each(10, 9), wind: 5, circle_seconds: 21))
    expect run_command("load c.igc") == CommandResult { exit_code: 0, stderr: too_sparse }

    write_file("c.igc", climbing_log(interval: 8, wind: 5, circle_seconds: 21))
    expect output_of("load c.igc").starts_with("2026-06-14: 1 new flight. The day has 1 thermal")
  })
}

// It has a fix every second in circles, and every 10 s otherwise.
const mixed_log: [u8] = embed "../test/mixed.igc"

test "a log that's only sparse between its climbs is loaded" with scenarios {
  with_logs([("mixed.igc", mixed_log)], () => {
    expect output_of("load mixed.igc") == """
      2026-05-01: 1 new flight. The day has 3 thermals, and 26 crossings that found nothing.
        mixed.igc  12:00  3 climbs in 24 min of free flight

      """
  })
}

type Interval = Int where 1 <= it <= 30
type Breeze = Int where 0 <= it <= 8
type CircleSeconds = Int where 20 <= it <= 35

test "at any interval, an ordinary climb is found or its flight is skipped" (
  interval: Interval,
  wind: Breeze,
  circle_seconds: CircleSeconds,
) with scenarios {
  with_logs([], () => {
    write_file("c.igc", climbing_log(interval, wind, circle_seconds))
    result = run_command("load c.igc")
    if interval <= 8 {
      expect result.stdout.contains("The day has 1 thermal")
    } else {
      expect result == CommandResult { exit_code: 0, stderr: too_sparse }
    }
  })
}

type Stretch = Int where 1 <= it <= 100
data Pace { interval: Interval, fixes: Stretch }

test "a flight is skipped just if most of its fixes in the file are over 8 s from the one before" (
  paces: [Pace; 3],
) with scenarios {
  // The recorder rests for 50 fixes, which aren't the flight's, and takes one every 10 s on tow.
  on_ground = each(3, 30)
  var intervals = List.filled(12, 10)
  for pace in paces {
    intervals.append(List.filled(pace.fixes, Int(pace.interval)))
  }

  var glider = Pilot()
  glider.wait(50 * on_ground - 30)
  takeoff = glider.fixes.size
  glider.fly(120, climb: 6.25, airspeed: 35.0)
  glider.fly(intervals.sum(), climb: 0.0)

  var logged = List.filled_by(51, index => glider.fixes[index * on_ground]), at = takeoff
  for interval in intervals {
    at += interval
    logged.push(glider.fixes[at])
  }

  glider.fixes = logged
  is_skipped = 2 * intervals.count(interval => interval > 8) > intervals.size + 1
  with_logs([], () => {
    write_file("c.igc", glider.igc(1))
    result = run_command("load c.igc")
    expect result.stderr == if is_skipped { too_sparse } else { "" }
    expect result.stdout.contains("1 new flight") == not is_skipped
  })
}

test "a log that's all in the air needs --ground" with scenarios {
  with_logs([], () => {
    var glider = flown(noon, turns: 6)
    glider.fixes.remove_range(0, 100)
    write_file("part.igc", glider.igc())
    refusal = run_command("load part.igc")
    expect refusal.exit_code == 1 and refusal.stderr.contains("--ground")
    expect output_of("load part.igc --ground 80").contains("The day has 1 thermal")
  })
}

test "a damaged day is reported, and never overwritten" with scenarios {
  with_logs(three_flights, () => {
    _ = output_of("load a.igc")
    write_file(saved_day, "junk")
    expect run_command("load b.igc") == CommandResult {
      exit_code: 2,
      stderr: "thermals: \"{saved_day}\" is damaged: remove it, and load its flights again\n",
    }

    expect run_command("spots --wind 0/0 --time 12:00").stderr.contains("is damaged")
    expect read_file_bytes(saved_day) == "junk".bytes
  })
}

test "a load that a damaged day stops still says what it saved before that" with scenarios {
  with_logs(three_flights, () => {
    _ = output_of("load a.igc")
    write_file(saved_day, "junk")
    write_file("eve.igc", flown(noon - 86_400, turns: 6).igc())
    result = run_command("load b.igc eve.igc")
    expect result.exit_code == 2 and result.stdout.starts_with("2026-06-13: 1 new flight.")
  })
}

type Flip = u8 where it > 0

test "a change to any byte of a saved day is noticed" (place: u16, flip: Flip) with scenarios {
  with_logs(three_flights, () => {
    _ = output_of("load a.igc")
    var saved = read_file_bytes(saved_day) else panic("it was saved")
    at = Int(place) % saved.size
    saved[at] ^= flip
    write_file(saved_day, saved)
    expect run_command("day 2026-06-14").stderr.contains("is damaged")
  })
}

// Loads five days. On each, a glider crosses at 12:00 and another at 12:30, and on all but the last
// the first of them climbs.
fn load_week() {
  for day in 0..5 {
    write_file("first.igc", flown(noon + day * 86_400, turns: if day < 4 { 6 } else { 0 }).igc(4))
    write_file("second.igc", flown(noon + day * 86_400 + 1800, turns: 0).igc(4))
    _ = output_of("load first.igc second.igc")
  }
}

test "spots lists where thermals started, with the evidence" with scenarios {
  with_logs([], () => {
    load_week()
    expect output_of("spots --wind 000/0 --time 12:30") == """
      Wind 000/0 (within 3 kt), 11:00 to 14:00 UTC: flown on 4 of 5 days.

      Source           Rating      Chance  Crossings    Days    Climb  Evidence
      52.2748,-0.1112  dependable     33%     4 of 8  4 of 4  2.0 m/s  moderate

      Crossings and Days give how many found a thermal. Unlisted ground may just be unknown.

      """
  })
}

test "asking for more spots than there are lists them all" with scenarios {
  with_logs(three_flights, () => {
    _ = output_of("load a.igc")
    question = "spots --wind 000/0 --time 12:00"
    expect output_of("{question} --top 9223372036854775807") == output_of(question)
  })
}

test "any number in an option is used, or else refused as a mistake" (drawn: Int) with scenarios {
  number = each(drawn, Int.min_value(), Int.max_value())
  forecast = "--wind 000/0 --time 12:00"
  with_logs(three_flights, () => {
    _ = output_of("load a.igc")
    for (command, is_allowed) in [
      ("spots {forecast} --top={number}", number >= 1),
      ("spots {forecast} --height={number}", 0 <= number <= 5000),
      ("spots {forecast} --from={number},0", -90 <= number <= 90),
      ("spots {forecast} --from=0,0 --within={number}", number > 0),
      ("map {forecast} --radius={number}", 0 <= number <= 1000),
      ("load b.igc --ground={number}", -9999 <= number <= 99_999),
      ("load b.igc --engine-noise={number}", 100 <= number <= 999),
      ("spots --time 12:00 --wind={number}/5", 0 <= number <= 360),
      ("spots --time 12:00 --wind=90/{number}", 0 <= number <= 999),
      ("map {forecast} --around={number},0", -90 <= number <= 90),
      ("map {forecast} --around=0,{number}", -180 <= number <= 180),
    ] {
      expect run_command(command).exit_code == if is_allowed { 0 } else { 2 }
    }
  })
}

test "other winds and other hours are unknown" with scenarios {
  with_logs(three_flights, () => {
    _ = output_of("load a.igc")
    conditions = each("--wind 270/15 --time 12:00", "--wind 000/0 --time 16:00")
    expect output_of("{each("spots", "map")} {conditions}")
      .ends_with("so all the ground is unknown.\n")
  })
}

test "ground that was tried is poor, and ground that nobody crossed is unknown" with scenarios {
  with_logs([], () => {
    load_week()
    write_file("late.igc", flown(noon + 3600, turns: 0).igc(4))
    write_file("later.igc", flown(noon + 5400, turns: 0).igc(4))
    _ = output_of("load late.igc later.igc")
    expect output_of("at 52.255,-0.11 --wind 000/0 --time 12:00").ends_with("""
      The ground at 52.2550,-0.1100 is rated poor.

      Source  Rating  Chance  Crossings    Days  Climb  Evidence
      -       poor        0%    0 of 10  0 of 4      -  moderate

      """)
    expect output_of("at -33.5,151 --wind 000/0 --time 12:00").ends_with(
      "The ground at -33.5000,151.0000 is unknown: it has no crossings in such conditions.\n"
    )
    expect output_of("map --wind 000/0 --time 12:00 --around 52.275,-0.11 --radius 3") == """
      Wind 000/0 (within 3 kt), 11:00 to 14:00 UTC: flown on 4 of 5 days.

              |-0.158   |-0.083
       52.305 . . . . . . .
       52.295 . . . x . . .
       52.285 . . . x . . .
       52.275 . . . + . . .
       52.265 . . . x . . .
       52.255 . . . x . . .
       52.245 . . . x . . .

      # dependable   + mixed   x poor   o unsure   . unknown

      """
  })
}

test "each command that takes a forecast says how to write it" with scenarios {
  command = each("spots", "at", "map")
  with_logs([], () => {
    expect output_of("{command} --help").contains("--wind DEGREES/KNOTS")
  })
}

test "a wrong forecast or a missing memory is an error" with scenarios {
  with_logs(three_flights, () => {
    expect run_command("spots --wind west --time 12:00").stderr.contains("such as 270/12")
    expect run_command("spots --wind 270/12 --time 25:00").exit_code == 2
    _ = output_of("--memory elsewhere load a.igc")
    expect output_of("spots --wind 0/0 --time 12:00 --memory elsewhere").contains("1 of 1 day.")
    expect run_command("spots --wind 270/12 --time 12:00") == CommandResult {
      exit_code: 2,
      stderr: "thermals: there's no memory in thermal-memory yet, so load some flights first\n",
    }
  })
}

test "day lists the flights, and each thermal once" with scenarios {
  with_logs(three_flights, () => {
    _ = output_of("load b.igc a.igc")
    lines = output_of("day 2026-06-14").lines().map(line => copy line)
    expect lines[..6] == [
      "2026-06-14: The day has 1 thermal, and 6 crossings that found nothing.",
      "",
      "  a.igc  12:00  1 climb in 7 min of free flight",
      "  b.igc  12:01  1 climb in 6 min of free flight",
      "",
      "From   To     Source           Wind     Climb  Gliders",
    ]
    expect lines[6..] == ["12:06  12:08  52.2748,-0.1112  000/0  2.0 m/s        2"]
    expect run_command("day 2026-06-15") == CommandResult {
      exit_code: 2,
      stderr: "thermals: no flight has been loaded for 2026-06-15\n",
    }
  })
}

test "a day on which nobody circled is counted once it's given a wind" with scenarios {
  with_logs(three_flights, () => {
    query = "at 52.255,-0.11 --wind 000/0 --time 12:00"
    expect output_of("load sled.igc").contains("nothing is counted until")
    expect output_of(query).contains("is unknown")
    expect output_of("wind 2026-06-14 000/0")
      == "2026-06-14: the wind was 000/0. The day has 0 thermals, and 7 crossings that found nothing.\n"
    expect output_of(query).contains("is rated unsure")

    _ = output_of("load a.igc")
    expect run_command("wind 2026-06-14 270/20").stderr.contains("has been measured")
    expect run_command("wind 2026-06-15 270/20").stderr.contains("no flight has been loaded")
  })
}

test "forgetting a flight undoes loading it" with scenarios {
  with_logs(three_flights, () => {
    _ = output_of("load sled.igc")
    before = read_file_bytes(saved_day) else panic("it was saved")
    _ = output_of("load a.igc")
    expect output_of("forget 2026-06-14 a.igc").starts_with("2026-06-14: forgot 1 flight.")
    expect read_file_bytes(saved_day) == before
    expect run_command("forget 2026-06-14 a.igc")
      == CommandResult { exit_code: 2, stderr: "thermals: that day has no flight from a.igc\n" }

    _ = output_of("forget 2026-06-14 sled.igc")
    expect output_of("day 2026-06-14") == "2026-06-14: The day has no flights.\n"
    expect output_of("spots --wind 0/0 --time 12:00").contains("flown on 0 of 0 days")
  })
}

// Returns a log that climbs over the field at 51.5216,-1.5062 in still air, on 2026-05-01.
fn field_log(hour: Int, minute: Int, second: Int, turns: Int, rate: F64) -> Text {
  // One fix of each circle is on the edge of rounding, and this puts it as first-rules.day has it.
  nudge = Vector { east: -0.05 }
  var glider = at_club(3600 * hour + 60 * minute + second, wait: 10, from: nudge)
  glider.fly(32, climb: 12.0, airspeed: 30.0)
  glider.fly(24, climb: -2.0)
  glider.fly(12, climb: 0.0)
  glider.circle(turns, climb: rate)
  glider.fly(7, climb: 0.0)
  glider.igc(4)
}

// Sixteen gliders climb over the field, nine minutes apart. Returns the command that loads them.
fn write_busy_day() -> Text {
  var command = "load"
  for index in 0..16 {
    name = "g{(index + 1).zero_pad(2)}.igc"
    write_file(name, field_log(11, 5 + 9 * index, 52, turns: 4, rate: 2.0))
    command.add(" {name}")
  }

  command
}

fn expect_busy_day() {
  expect output_of("day 2026-05-01") == """
    2026-05-01: The day has 8 thermals, and 0 crossings that found nothing.

      g01.igc  11:06  1 climb in 1 min of free flight
      g02.igc  11:15  1 climb in 1 min of free flight
      g03.igc  11:24  1 climb in 1 min of free flight
      g04.igc  11:33  1 climb in 1 min of free flight
      g05.igc  11:42  1 climb in 1 min of free flight
      g06.igc  11:51  1 climb in 1 min of free flight
      g07.igc  12:00  1 climb in 1 min of free flight
      g08.igc  12:09  1 climb in 1 min of free flight
      g09.igc  12:18  1 climb in 1 min of free flight
      g10.igc  12:27  1 climb in 1 min of free flight
      g11.igc  12:36  1 climb in 1 min of free flight
      g12.igc  12:45  1 climb in 1 min of free flight
      g13.igc  12:54  1 climb in 1 min of free flight
      g14.igc  13:03  1 climb in 1 min of free flight
      g15.igc  13:12  1 climb in 1 min of free flight
      g16.igc  13:21  1 climb in 1 min of free flight

    From   To     Source           Wind     Climb  Gliders
    11:07  11:17  51.5216,-1.5062  000/0  2.0 m/s        2
    11:25  11:35  51.5216,-1.5062  000/0  2.0 m/s        2
    11:43  11:53  51.5216,-1.5062  000/0  2.0 m/s        2
    12:01  12:11  51.5216,-1.5062  000/0  2.0 m/s        2
    12:19  12:29  51.5216,-1.5062  000/0  2.0 m/s        2
    12:37  12:47  51.5216,-1.5062  000/0  2.0 m/s        2
    12:55  13:05  51.5216,-1.5062  000/0  2.0 m/s        2
    13:13  13:23  51.5216,-1.5062  000/0  2.0 m/s        2

    """
  expect output_of("at 51.5216,-1.5062 --wind 000/0 --time 14:00") == """
    Wind 000/0 (within 3 kt), 13:00 to 16:00 UTC: flown on 1 of 1 day.

    The ground at 51.5216,-1.5062 is rated unsure.

    Source           Rating  Chance  Crossings    Days    Climb  Evidence
    51.5216,-1.5062  unsure     33%     2 of 2  1 of 1  2.0 m/s  weak

    """
  expect output_of("spots --wind 000/0 --time 12:00") == """
    Wind 000/0 (within 3 kt), 11:00 to 14:00 UTC: flown on 1 of 1 day.

    Source           Rating  Chance  Crossings    Days    Climb  Evidence
    51.5216,-1.5062  unsure     66%     8 of 8  1 of 1  2.0 m/s  weak

    Crossings and Days give how many found a thermal. Unlisted ground may just be unknown.

    """
}

test "a field that's in use for hours gives one thermal after another" with scenarios {
  with_logs([], () => {
    expect output_of(write_busy_day()).starts_with(
      "2026-05-01: 16 new flights. The day has 8 thermals, and 0 crossings that found nothing.\n"
    )
    expect_busy_day()
  })
}

// The first release saved this for the busy day, which it counted as one thermal.
const old_busy_day: [u8] = embed "../test/first-rules.day"

test "a day that was saved under the first rules is judged by today's" with scenarios {
  file = "thermal-memory/2026-05-01.day"
  with_logs([], () => {
    load = write_busy_day()
    _ = output_of(load)
    fresh = Day.read(read_file_bytes(file) else []) else panic("it was saved")
    write_file(file, old_busy_day)
    expect_busy_day()
    expect read_file_bytes(file) == old_busy_day

    expect output_of(load).starts_with("2026-05-01: 0 new flights. The day has 8 thermals,")
    again = Day.read(old_busy_day) else panic("it was read above")
    expect read_file_bytes(file) == again.saved()
    expect again.counts == fresh.counts
    expect again.flights == fresh.flights.map(flight => {
      Flight { ..flight, powered: none, logged_seconds: none, sensor_checksum: none, sensed: none }
    })
  })
}

test "a log in a first release's day can be replaced, and brought back" with scenarios {
  with_logs([], () => {
    _ = output_of(write_busy_day())
    write_file("thermal-memory/2026-05-01.day", old_busy_day)
    write_file("whole.igc", field_log(11, 5, 52, turns: 20, rate: 2.0))
    expect output_of("load whole.igc").ends_with(", in place of g01.igc\n")
    _ = output_of("forget 2026-05-01 whole.igc")
    expect_busy_day()
  })
}

test "a first release's day whose circles drift impossibly is damaged" with scenarios {
  with_logs(three_flights, () => {
    var saved = copy old_busy_day
    saved[134] ^= 0x80
    _ = output_of("load a.igc")
    write_file("thermal-memory/2026-05-01.day", saved)
    expect run_command("day 2026-05-01").stderr.contains("is damaged")
  })
}

test "a gaggle that spans two hours counts once in the forecasts for either" with scenarios {
  with_logs([], () => {
    for (name, minute) in [("a.igc", 49), ("b.igc", 55), ("c.igc", 61)] {
      write_file(name, field_log(12, minute, 20, turns: 18, rate: 1.0))
    }

    expect output_of("load a.igc c.igc") == """
      2026-05-01: 2 new flights. The day has 2 thermals, and 0 crossings that found nothing.
        a.igc  12:49  1 climb in 7 min of free flight
        c.igc  13:01  1 climb in 7 min of free flight

      """
    expect output_of("load b.igc") == """
      2026-05-01: 1 new flight. The day has 1 thermal, and 0 crossings that found nothing.
        b.igc  12:55  1 climb in 7 min of free flight

      """
    expect output_of("spots --wind 000/0 --time 14:00") == """
      Wind 000/0 (within 3 kt), 13:00 to 16:00 UTC: flown on 1 of 1 day.

      Source           Rating  Chance  Crossings    Days    Climb  Evidence
      51.5216,-1.5062  unsure     20%     1 of 1  1 of 1  1.0 m/s  weak

      Crossings and Days give how many found a thermal. Unlisted ground may just be unknown.

      """
    expect output_of("spots --wind 000/0 --time 13:00") == """
      Wind 000/0 (within 3 kt), 12:00 to 15:00 UTC: flown on 1 of 1 day.

      Source           Rating  Chance  Crossings    Days    Climb  Evidence
      51.5216,-1.5062  unsure     20%     1 of 1  1 of 1  1.0 m/s  weak

      Crossings and Days give how many found a thermal. Unlisted ground may just be unknown.

      """
  })
}

// Two days' logs, from a ticket. One source is on the corner of four cells, and there are two more
// to the west.
const corner_logs = embed "../test/corner/"
const corner_forecast = "--wind 270/3 --time 13:00"

test "a source on a corner is one spot, and sources over 600 m apart are two" with scenarios {
  with_logs(corner_logs, () => {
    expect load_all(corner_logs) == """
      2026-05-01: 5 new flights. The day has 4 thermals, and 4 crossings that found nothing.
        a1.igc  12:02  1 climb in 2 min of free flight
        a2.igc  12:22  1 climb in 1 min of free flight
        a3.igc  12:42  0 climbs in 1 min of free flight
        a4.igc  13:02  1 climb in 1 min of free flight
        a5.igc  13:22  1 climb in 1 min of free flight
      2026-05-02: 5 new flights. The day has 4 thermals, and 4 crossings that found nothing.
        b1.igc  12:02  1 climb in 1 min of free flight
        b2.igc  12:22  1 climb in 2 min of free flight
        b3.igc  12:42  0 climbs in 1 min of free flight
        b4.igc  13:02  1 climb in 2 min of free flight
        b5.igc  13:22  1 climb in 1 min of free flight

      """
    expect output_of("spots {corner_forecast}") == """
      Wind 270/3 (within 3.75 kt), 12:00 to 15:00 UTC: flown on 2 of 2 days.

      Source           Rating      Chance  Crossings    Days    Climb  Evidence
      51.5203,-1.4996  dependable     40%     4 of 6  2 of 2  2.0 m/s  moderate
      51.5078,-1.5670  unsure         42%     3 of 3  2 of 2  2.0 m/s  weak
      51.5002,-1.5577  unsure         20%     1 of 1  1 of 1  2.0 m/s  weak

      Crossings and Days give how many found a thermal. Unlisted ground may just be unknown.

      """
  })
}

test "the spots are the same whatever the order of loading" (seed: u64) with scenarios {
  var names = corner_logs.map(((name, _)) => name), rng = random.new(seed)
  rng.shuffle(edit names)
  with_logs(corner_logs, () => {
    _ = load_all(corner_logs)
    for batch in names.chunks(1 + rng.below(5)) {
      _ = output_of("load {batch.join(" ")} --memory other")
    }

    question = "spots {corner_forecast} --cup"
    expect output_of("{question} --memory other") == output_of(question)
  })
}

test "at gives the line of a spot that's within 600 m, and otherwise the cell's" with scenarios {
  with_logs(corner_logs, () => {
    _ = load_all(corner_logs)
    expect output_of("at 51.5170,-1.5040 {corner_forecast}") == """
      Wind 270/3 (within 3.75 kt), 12:00 to 15:00 UTC: flown on 2 of 2 days.

      The ground at 51.5170,-1.5040 is rated dependable.

      Source           Rating      Chance  Crossings    Days    Climb  Evidence
      51.5203,-1.4996  dependable     40%     4 of 6  2 of 2  2.0 m/s  moderate

      """
    expect output_of("at 51.5150,-1.4996 {corner_forecast}").contains("is rated dependable")
    expect output_of("at 51.5148,-1.4996 {corner_forecast}").contains("is rated unsure")
  })
}

test "on the map, a spot's rating is in the cell of its Source alone" with scenarios {
  with_logs(corner_logs, () => {
    _ = load_all(corner_logs)
    expect output_of("map {corner_forecast} --around 51.525,-1.495 --radius 1") == """
      Wind 270/3 (within 3.75 kt), 12:00 to 15:00 UTC: flown on 2 of 2 days.

              |-1.508
       51.535 . o .
       51.525 o # .
       51.515 o o .

      # dependable   + mixed   x poor   o unsure   . unknown

      """
  })
}

test "ground beside a listed spot counts as crossed, and ground further off is unknown"
    with scenarios {
  with_logs(three_flights, () => {
    _ = output_of("load a.igc")
    expect output_of("at 52.2748,-0.1030 --wind 000/0 --time 12:00").contains("is rated unsure")
    expect output_of("at 52.2748,-0.1020 --wind 000/0 --time 12:00").contains("is unknown")
  })
}

test "a height adds where to look, which is downwind of the Source" with scenarios {
  with_logs(corner_logs, () => {
    _ = load_all(corner_logs)
    expect output_of("spots {corner_forecast} --height 900 --top 1").contains("""
      Source           Rating      Chance  Crossings    Days    Climb  Evidence  Look at
      51.5203,-1.4996  dependable     40%     4 of 6  2 of 2  2.0 m/s  moderate  51.5203,-1.4928

      """)
    expect output_of("spots {corner_forecast} --height 0").contains("moderate  51.5203,-1.4996\n")
  })
}

test "a start adds bearings and distances, and the range comes before the top" with scenarios {
  with_logs(corner_logs, () => {
    _ = load_all(corner_logs)
    expect output_of("spots {corner_forecast} --from 51.505,-1.5075 --within 3.8 --top 2") == """
      Wind 270/3 (within 3.75 kt), 12:00 to 15:00 UTC: flown on 2 of 2 days.

      Source           Rating      Chance  Crossings    Days    Climb  Evidence  Bearing  Distance
      51.5203,-1.4996  dependable     40%     4 of 6  2 of 2  2.0 m/s  moderate      018    1.8 km
      51.5002,-1.5577  unsure         20%     1 of 1  1 of 1  2.0 m/s  weak          261    3.5 km

      Crossings and Days give how many found a thermal. Unlisted ground may just be unknown.

      """
  })
}

test "with a height, the bearing, the distance and the range go by where to look" with scenarios {
  with_logs(corner_logs, () => {
    _ = load_all(corner_logs)
    options = "--height 900 --from 51.505,-1.5075 --within 3.8"
    expect output_of("spots {corner_forecast} {options}") == """
      Wind 270/3 (within 3.75 kt), 12:00 to 15:00 UTC: flown on 2 of 2 days.

      Source           Rating      Chance  Crossings    Days    Climb  Evidence  Look at          Bearing  Distance
      51.5203,-1.4996  dependable     40%     4 of 6  2 of 2  2.0 m/s  moderate  51.5203,-1.4928      031    2.0 km
      51.5078,-1.5670  unsure         42%     3 of 3  2 of 2  2.0 m/s  weak      51.5078,-1.5602      275    3.7 km
      51.5002,-1.5577  unsure         20%     1 of 1  1 of 1  2.0 m/s  weak      51.5002,-1.5510      260    3.1 km

      Crossings and Days give how many found a thermal. Unlisted ground may just be unknown.

      """
  })
}

test "no spot in range isn't the same as no spot" with scenarios {
  with_logs(corner_logs, () => {
    _ = load_all(corner_logs)
    expect output_of("spots {corner_forecast} --from -33.5,151 --within 0.5") == """
      Wind 270/3 (within 3.75 kt), 12:00 to 15:00 UTC: flown on 2 of 2 days.

      No spot is in range.

      """
    question = "spots --wind 270/30 --time 13:00"
    expect output_of("{question} --from -33.5,151 --within 0.5") == output_of(question)
  })
}

test "a range needs a start" with scenarios {
  with_logs(corner_logs, () => {
    _ = load_all(corner_logs)
    result = run_command("spots {corner_forecast} --within 5")
    expect (result.exit_code, result.stdout) == (2, "")
    expect result.stderr.contains("--within needs --from")
  })
}

test "a waypoint file has a line for each spot that the table would have" with scenarios {
  with_logs(corner_logs, () => {
    _ = load_all(corner_logs)
    expect output_of("spots {corner_forecast} --height 900 --cup") == """
      name,code,country,lat,lon,elev,style,rwdir,rwlen,freq,desc
      "T1 40%",T1,,5131.217N,00129.569W,,1,,,,"dependable, 2.0 m/s"
      "T2 42%",T2,,5130.467N,00133.613W,,1,,,,"unsure, 2.0 m/s"
      "T3 20%",T3,,5130.011N,00133.060W,,1,,,,"unsure, 2.0 m/s"

      """
    expect output_of("spots {corner_forecast} --from 51.505,-1.56 --within 1 --top 1 --cup")
        .lines()[1..]
      == [`"T1 42%",T1,,5130.467N,00134.019W,,1,,,,"unsure, 2.0 m/s"`]
  })
}

test "with no spots, a waypoint file is its header alone" with scenarios {
  options = each("--wind 270/30 --time 13:00", "{corner_forecast} --from 0,0 --within 1")
  with_logs(corner_logs, () => {
    _ = load_all(corner_logs)
    expect output_of("spots {options} --cup")
      == "name,code,country,lat,lon,elev,style,rwdir,rwlen,freq,desc\n"
  })
}

test "a bad value is refused with its option's name" with scenarios {
  with_logs(three_flights, () => {
    _ = output_of("load a.igc")
    for (option, values) in [
      ("--height", "-1 5001 900.5 high"),
      ("--from", "52 91,0 0,181 nan,0 home"),
      ("--within", "0 -0.0 -2.5 nan inf far"),
    ] {
      for value in values.words() {
        start = if option == "--within" { "--from 52,0" } else { "" }
        result = run_command("spots --wind 000/0 --time 12:00 {start} {option} {value}")
        expect (result.exit_code, result.stdout) == (2, "") and result.stderr.contains(option)
      }
    }
  })
}

// Takes off from the club in 270/8, at ten past the hour, and is towed to 600 m.
fn towed(hour: Int, heading: F64 = 0.0) -> Pilot {
  var glider = at_club(3600 * hour + 600, wind: Vector { east: 8.0 * 1852.0 / 3600.0 })
  glider.heading = heading
  glider.fly(120, climb: 5.0, airspeed: 33.0)
  glider
}

// Climbs once for each of these readings of ENL, and glides on.
fn noisy_climbs(take glider: Pilot, noises: [Int]) -> Pilot {
  glider.glide(80)
  for noise in noises {
    glider.noise = noise
    glider.circle(5)
    glider.noise = 30
    glider.glide(100)
  }

  glider
}

fn landed_log(take glider: Pilot, interval: Int = 4, sensor: Sensor = :noise) -> Text {
  glider.fly(geo.rounded(glider.height).ceil_div(8), climb: -8.0)
  glider.height = 0.0
  glider.wait(30)
  glider.igc(interval, sensor)
}

fn write_vent() {
  write_file("vent.igc", landed_log(noisy_climbs(towed(12), [550, 620])))
}

test "a noisy cockpit's climbs count under a higher level, which is for that load alone"
    with scenarios {
  with_logs([], () => {
    write_vent()
    write_file("other.igc", landed_log(noisy_climbs(towed(13, heading: 90.0), [550, 30])))
    expect output_of("load --engine-noise 700 vent.igc") == """
      2026-05-01: 1 new flight. The day has 2 thermals, and 5 crossings that found nothing.
        vent.igc  12:10  2 climbs in 9 min of free flight

      """
    expect output_of("load other.igc") == """
      2026-05-01: 1 new flight. The day has 3 thermals, and 12 crossings that found nothing.
        other.igc  13:10  1 climb in 6 min of free flight

      """
    expect output_of("day 2026-05-01") == """
      2026-05-01: The day has 3 thermals, and 12 crossings that found nothing.

        vent.igc   12:10  2 climbs in 9 min of free flight
        other.igc  13:10  1 climb in 6 min of free flight

      From   To     Source           Wind     Climb  Gliders
      12:14  12:15  51.5585,-1.5044  270/8  2.0 m/s        1
      12:17  12:19  51.5810,-1.4941  270/8  2.0 m/s        1
      13:17  13:19  51.5042,-1.3734  270/8  2.0 m/s        1

      """
  })
}

test "noise at the level shows an engine, and noise just under it doesn't" with scenarios {
  with_logs([], () => {
    write_file("under.igc", landed_log(noisy_climbs(towed(12), [699])))
    write_file("level.igc", landed_log(noisy_climbs(towed(13, heading: 90.0), [700])))
    expect output_of("load --engine-noise 700 under.igc level.igc") == """
      2026-05-01: 2 new flights. The day has 1 thermal, and 8 crossings that found nothing.
        under.igc  12:10  1 climb in 5 min of free flight
        level.igc  13:10  0 climbs in 3 min of free flight

      """
  })
}

// Gives the log a second sensor, which has this reading while ENL is 550, and otherwise 0.
fn with_sensor(log: Str, code: Str, reading: Int) -> Text {
  log.lines()
    .map(line => {
      if line.starts_with("I") { return "I023638ENL3941{code}" }
      if not line.starts_with("B") { return "{line}" }
      if line.ends_with("550") { "{line}{reading}" } else { "{line}000" }
    })
    .join("\n")
}

test "the highest level hides no tow, and no engine that MOP, RPM or an event shows"
    with scenarios {
  var on_tow = towed(14, heading: 270.0)
  on_tow.noise = 550
  on_tow.circle(4, climb: 3.0)
  on_tow.noise = 30
  with_logs([], () => {
    write_file("mop.igc", with_sensor(landed_log(noisy_climbs(towed(11), [550])), "MOP", 400))
    eastward = landed_log(noisy_climbs(towed(12, heading: 90.0), [550]))
    write_file("rpm.igc", with_sensor(eastward, "RPM", 100))
    write_file(
      "event.igc",
      landed_log(noisy_climbs(towed(13, heading: 180.0), [550]))
        .replace("B131352", "E131352EON\nB131352")
        .replace("B131552", "E131552EOF\nB131552"),
    )
    write_file("tow.igc", landed_log(noisy_climbs(on_tow, [550])))
    expect output_of("load --engine-noise 999 mop.igc rpm.igc event.igc tow.igc") == """
      2026-05-01: 4 new flights. The day has 1 thermal, and 14 crossings that found nothing.
        mop.igc    11:10  0 climbs in 3 min of free flight
        rpm.igc    12:10  0 climbs in 3 min of free flight
        event.igc  13:10  0 climbs in 3 min of free flight
        tow.igc    14:10  1 climb in 6 min of free flight

      """
  })
}

test "a lower level shows a quiet engine" with scenarios {
  with_logs([], () => {
    write_file("electric.igc", landed_log(noisy_climbs(towed(12), [250, 99])))
    expect output_of("load --engine-noise 100 electric.igc") == """
      2026-05-01: 1 new flight. The day has 1 thermal, and 5 crossings that found nothing.
        electric.igc  12:10  1 climb in 6 min of free flight

      """
  })
}

test "noise under the level doesn't make a short log the better one" with scenarios {
  var short = noisy_climbs(towed(12), [550])
  short.fixes.truncate(390)
  phone = landed_log(noisy_climbs(towed(12), [30, 30, 30]), interval: 5, sensor: :missing)
  with_logs([], () => {
    write_file("part.igc", short.igc(4))
    write_file("phone.igc", phone)
    expect run_command("load --engine-noise 700 part.igc phone.igc").stdout == """
      2026-05-01: 1 new flight. The day has 3 thermals, and 8 crossings that found nothing.
        phone.igc  12:10  3 climbs in 13 min of free flight
        part.igc   12:10  already loaded as phone.igc

      """

    // Nor does it when the other comes later, without the option.
    _ = output_of("load --memory later --engine-noise 700 part.igc")
    expect run_command("load --memory later phone.igc").stdout.ends_with("in place of part.igc\n")
  })
}

test "a level that isn't a whole number from 100 to 999 is refused, and nothing is loaded"
    with scenarios {
  with_logs([], () => {
    write_vent()
    for level in ["1000", "99", "0", "-700", "700.5", "7e2", "loud", ""] {
      result = run_command("load vent.igc --engine-noise {level}")
      expect (result.exit_code, result.stdout) == (2, "")
      expect result.stderr.contains("--engine-noise")
    }

    expect run_command("day 2026-05-01").stderr.contains("there's no memory")
  })
}

test "a log keeps its level until it's forgotten" with scenarios {
  (first, second, climbs) = each(("--engine-noise 700", "", 0), ("", "--engine-noise 700", 2))
  file = "thermal-memory/2026-05-01.day"
  with_logs([], () => {
    write_vent()
    _ = output_of("load vent.igc {first}")
    before = read_file_bytes(file) else panic("it was saved")
    expect output_of("load vent.igc {second}").ends_with("already loaded as vent.igc\n")
    expect read_file_bytes(file) == before

    _ = output_of("forget 2026-05-01 vent.igc")
    expect output_of("load vent.igc {second}").contains("12:10  {climbs} climbs")
  })
}

// Two days in 270/15, with sources of 2.5 and 0.7 m/s among thermals of 1.5 m/s.
const strengths_logs = embed "../test/strengths/"

test "in wind, a strong source and a weak one keep their empty crossings" with scenarios {
  with_logs(strengths_logs, () => {
    expect load_all(strengths_logs) == """
      2026-05-01: 5 new flights. The day has 5 thermals, and 22 crossings that found nothing.
        a1.igc  12:00  1 climb in 3 min of free flight
        a2.igc  12:40  0 climbs in 4 min of free flight
        a3.igc  13:20  0 climbs in 4 min of free flight
        a4.igc  14:00  1 climb in 5 min of free flight
        a5.igc  16:00  3 climbs in 10 min of free flight
      2026-05-02: 5 new flights. The day has 5 thermals, and 22 crossings that found nothing.
        b1.igc  12:00  0 climbs in 4 min of free flight
        b2.igc  12:40  1 climb in 3 min of free flight
        b3.igc  13:20  1 climb in 5 min of free flight
        b4.igc  14:00  0 climbs in 4 min of free flight
        b5.igc  16:00  3 climbs in 10 min of free flight

      """
    expect output_of("spots --wind 270/15 --time 13:00") == """
      Wind 270/15 (within 6.75 kt), 12:00 to 15:00 UTC: flown on 2 of 2 days.

      Source           Rating  Chance  Crossings    Days    Climb  Evidence
      51.5912,-1.5126  mixed      20%     2 of 6  2 of 2  0.7 m/s  moderate
      51.5618,-1.5078  mixed      16%     2 of 8  2 of 2  2.5 m/s  moderate

      Crossings and Days give how many found a thermal. Unlisted ground may just be unknown.

      """
  })
}

// Four gliders circle in 270/10, and one climbs 5 km east of them in 090/10.
const front_logs = embed "../test/front/"

test "a thermal beyond a sea-breeze front has its own wind and source" with scenarios {
  with_logs(front_logs, () => {
    expect output_of("load w1.igc w2.igc w3.igc w4.igc east.igc").starts_with(
      "2026-05-01: 5 new flights. The day has 2 thermals, and 0 crossings that found nothing.\n"
    )
    expect output_of("day 2026-05-01") == """
      2026-05-01: The day has 2 thermals, and 0 crossings that found nothing.

        w1.igc    12:03  1 climb in 4 min of free flight
        w2.igc    12:03  1 climb in 4 min of free flight
        w3.igc    12:04  1 climb in 4 min of free flight
        w4.igc    12:04  1 climb in 4 min of free flight
        east.igc  12:05  1 climb in 4 min of free flight

      From   To     Source           Wind      Climb  Gliders
      12:05  12:11  51.5588,-1.5260  270/10  2.0 m/s        4
      12:07  12:12  51.5588,-1.4143  090/10  2.0 m/s        1

      """
  })
}

// The second rules saved this for those logs, and gave every thermal a west wind.
const blended_front_day: [u8] = embed "../test/second-rules-front.day"

test "so it has in a day that was saved with its winds blended" with scenarios {
  question = each("day 2026-05-01", "map --wind 090/10 --time 12:00")
  with_logs(front_logs, () => {
    _ = output_of("load w1.igc w2.igc w3.igc w4.igc east.igc")
    fresh = output_of(question)
    write_file("thermal-memory/2026-05-01.day", blended_front_day)
    expect output_of(question) == fresh
  })
}

// These are logs of two flights. Of the first, whole.igc has no sensor, p1.igc has the two real
// thermals, and p2.igc shows the engine. Of the second, mop.igc shows the engine and stops early,
// and a recorder with no sensor wrote one.igc and the longer two.igc.
const parts_logs = embed "../test/parts/"

test "a better log in two parts keeps its thermals, though the worse was loaded first"
    with scenarios {
  with_logs(parts_logs, () => {
    expect run_command("load whole.igc").stdout == """
      2026-05-01: 1 new flight. The day has 3 thermals, and 19 crossings that found nothing.
        whole.igc  12:00  3 climbs in 21 min of free flight

      """
    expect output_of("load p1.igc p2.igc") == """
      2026-05-01: 2 new flights. The day has 2 thermals, and 19 crossings that found nothing.
        p1.igc  12:00  2 climbs in 10 min of free flight
        p2.igc  12:14  0 climbs in 6 min of free flight, in place of whole.igc

      """
  })
}

test "a powered climb doesn't count though the other log is in parts, and one is longer"
    with scenarios {
  with_logs(parts_logs, () => {
    expect run_command("load mop.igc one.igc two.igc").stdout == """
      2026-05-01: 1 new flight. The day has 1 thermal, and 30 crossings that found nothing.
        mop.igc  12:00  1 climb in 22 min of free flight
        one.igc  12:00  already loaded as mop.igc
        two.igc  12:13  already loaded as mop.igc

      """
  })
}

// Loads the files in each order, split between loads in each way, and then all of them again.
// Returns what `day` says.
fn day_after_any_loads(files: [Str], date: Str) -> Text {
  var left = files.list(), commands = List<Text>()
  while not left.is_empty() {
    if commands.is_empty() or each(false, true) { commands.push("load") }
    commands[commands.size - 1].add(" {left.remove(each(0..left.size))}")
  }

  for command in commands {
    // Whatever a load says is new does count.
    lines = run_command(command).stdout.lines().map(line => copy line)
    counted = output_of("day {date}")
    for line in lines[1..] {
      expect line.contains("already loaded") or counted.contains(line.trim().cut(' ').0)
    }
  }

  before = read_file_bytes("thermal-memory/{date}.day") else panic("it was saved")
  expect run_command("load {files.join(" ")}").stdout.contains(" 0 new flights.")
  expect read_file_bytes("thermal-memory/{date}.day") == before
  output_of("day {date}")
}

test "logs in parts come out the same in any order, however they're split between loads"
    with scenarios {
  (better, worse) = each(("mop.igc", "one.igc two.igc"), ("p1.igc p2.igc", "whole.igc"))
  with_logs(parts_logs, () => {
    _ = output_of("load {better} --memory alone")
    files = "{better} {worse}"
    expect day_after_any_loads(files.words().list(), "2026-05-01")
      == output_of("day 2026-05-01 --memory alone")
  })
}

test "so they do if a hover cuts either file in two" with scenarios {
  var glider = launched()
  glider.circle(5)
  glider.glide(90)
  is_powered_first = each(true, false)
  glider.is_engine_on = is_powered_first
  glider.circle(5)
  glider.is_engine_on = false
  glider.glide(96)

  // A recorder with a fix every 8 s doesn't see this.
  glider.fly(6, climb: 0.0, airspeed: 0.0)
  glider.glide(90)
  glider.is_engine_on = not is_powered_first
  glider.circle(5)
  glider.is_engine_on = false
  glider.fly(600, climb: -0.3)
  (hearing_interval, deaf_interval) = each((8, 1), (1, 8))
  hearing = glider.igc(hearing_interval)
  glider.fly(1500, climb: -0.3)
  with_logs([], () => {
    write_file("hearing.igc", hearing)
    write_file("deaf.igc", glider.deaf().igc(deaf_interval))
    cut = if hearing_interval == 1 { "hearing.igc" } else { "deaf.igc" }
    expect output_of("load {cut} --memory cut").contains("2 new flights")
    expect output_of("load hearing.igc --memory alone").contains("The day has 2 thermals")
    expect day_after_any_loads(["hearing.igc", "deaf.igc"], "2026-06-14")
      == output_of("day 2026-06-14 --memory alone")
  })
}

table Concurrent | arguments: Str {
  load_a         | "load a.igc"
  load_b         | "load b.igc"
  load_b_noisy   | "load b.igc --engine-noise 700"
  spots          | "spots --wind 000/0 --time 12:00"
  wind           | "wind 2026-06-14 270/10"
  forget         | "forget 2026-06-14 sled.igc"
}

test "two commands at once act as if one ran after the other" with scenarios {
  set_time_limit(120s)
  (first, second) = (each(Concurrent.all), each(Concurrent.all))
  with_logs(three_flights, () => {
    _ = output_of("load sled.igc")
    check_concurrent(first.arguments, second.arguments)
  })
}

// This loads one file, since a load of several goes on without one that it can't read.
test "whatever fails, a day is the old one or the new one" with scenarios {
  command = each("load b.igc", "wind 2026-06-14 270/10", "forget 2026-06-14 sled.igc")
  with_logs(three_flights, () => {
    _ = output_of("load sled.igc")
    check_all_or_nothing(command)
  })
}
