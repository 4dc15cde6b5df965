// Two logs of one flight, whole or in parts: which counts, and what `forget` brings back.
import server/scenarios { read_file_bytes, run_command, write_file }
import /src/geo { Vector }
import /src/pilot { Pilot, at_club, launched, noon }
import ./machine { flown, output_of, saved_day, three_flights, with_logs }

test "another recorder's log that's no better changes no answer, and needs no forgetting"
    with scenarios {
  with_logs(three_flights, () => {
    _ = output_of("load a.igc")
    before = output_of("day 2026-06-14")
    write_file("spare.igc", flown(noon, turns: 6).igc(1))
    expect output_of("load spare.igc").ends_with("  spare.igc  12:00  already loaded as a.igc\n")
    expect output_of("day 2026-06-14") == before
    expect run_command("forget 2026-06-14 spare.igc").exit_code == 2
    expect output_of("forget 2026-06-14 a.igc").ends_with("The day has no flights.\n")
    expect output_of("load spare.igc").contains("1 new flight.")
  })
}

test "a log with dropouts isn't taken for a glider that shared its thermal" with scenarios {
  var patchy = launched(), other = launched(start: noon + 24)
  patchy.circle(20, climb: 0.4)
  other.circle(20, climb: 0.4)
  other.glide(600)
  patchy.heading = 90.0
  patchy.glide(600)
  patchy.fixes.remove_range(500, 572)
  patchy.fixes.remove_range(260, 332)
  with_logs([], () => {
    write_file("patchy.igc", patchy.igc())
    write_file("other.igc", other.igc())
    expect output_of("load patchy.igc other.igc").starts_with("2026-06-14: 2 new flights.")
    expect output_of("day 2026-06-14").contains("other.igc")
  })
}

// Writes two recorders' logs of one climb under power. Only engine.igc shows the engine.
fn write_motor_glider() {
  var glider = launched()
  glider.is_engine_on = true
  glider.circle(6)
  glider.is_engine_on = false
  glider.glide(120)
  write_file("engine.igc", glider.igc())
  write_file("deaf.igc", glider.deaf().igc())
}

test "a climb doesn't count if another log in the load shows its engine" with scenarios {
  with_logs([], () => {
    write_motor_glider()
    output = output_of("load {each("engine.igc deaf.igc", "deaf.igc engine.igc")}")
    expect output.contains("0 climbs") and output.contains("already loaded as engine.igc")
  })
}

type Seconds = Int where 1 <= it <= 5
data Recorder { hears_engine: Bool, interval: Seconds, is_loaded_later: Bool }

test "whatever recorders a glider has, just its unpowered climbs count if one hears the engine" (
  powered: List<Bool>,
  before: List<Recorder>,
  after: List<Recorder>,
  is_loaded_later: Bool,
) with scenarios {
  var glider = launched()
  for is_powered in powered.first_items(3) {
    glider.is_engine_on = is_powered
    glider.circle(5)
    glider.is_engine_on = false
    glider.glide(90)
  }

  recorders = before.first_items(2)
    + [Recorder { hears_engine: true, interval: 4, is_loaded_later }]
    + after.first_items(1)
  with_logs([], () => {
    var commands = List<Text>()
    for index, recorder in recorders {
      heard = if recorder.hears_engine { glider } else { glider.deaf() }
      write_file("{index}.igc", heard.igc(recorder.interval))
      if index == 0 or recorder.is_loaded_later { commands.push("load") }
      commands[commands.size - 1].add(" {index}.igc")
    }

    climbs = powered.first_items(3).count(is_powered => not is_powered)
    expect output_of(commands[0]).contains(" 1 new flight.")
    for command in commands[1..] { _ = output_of(command) }
    output = output_of("day 2026-06-14")
    expect output.count(".igc") == 1 and output.contains("  {climbs} climb")
  })
}

// Tows a glider north to 900 m, and writes glider.igc. Returns the tug as it is at the release.
fn write_aerotow(seconds: Int) -> Pilot {
  var tug = at_club(12 * 3600), glider = at_club(12 * 3600, from: Vector { north: -50.0 })
  tug.is_engine_on = true
  tug.fly(seconds, climb: 900.0 / F64(seconds), airspeed: 33.0)
  glider.fly(seconds, climb: 900.0 / F64(seconds), airspeed: 33.0)
  glider.glide(60)
  glider.circle(10)
  glider.fly(330, climb: -3.5)
  glider.land()
  write_file("glider.igc", glider.igc(4))
  tug
}

test "a glider's log replaces its tug's, which stops at the release" with scenarios {
  with_logs([], () => {
    write_file("tug.igc", write_aerotow(300).igc(4))
    expect output_of("load tug.igc") == """
      2026-05-01: 1 new flight. Nobody circled, so nothing is counted until the wind command gives the day's wind.
        tug.igc  12:00  0 climbs in 0 min of free flight

      """
    expect output_of("load glider.igc") == """
      2026-05-01: 1 new flight. The day has 1 thermal, and 7 crossings that found nothing.
        glider.igc  12:00  1 climb in 10 min of free flight, in place of tug.igc

      """
    expect output_of("forget 2026-05-01 glider.igc")
      == "2026-05-01: forgot 1 flight. Nobody circled, so nothing is counted until the wind command gives the day's wind.\n"
  })
}

test "a whole log replaces its fragments, and names them in order of takeoff" with scenarios {
  var glider = flown(noon, turns: 6)
  glider.glide(300)
  whole = glider.igc()
  var ending = copy glider
  ending.fixes.remove_range(0, 560)
  glider.fixes.truncate(300)
  with_logs([], () => {
    write_file("whole.igc", whole)
    write_file("start.igc", glider.igc())
    write_file("end.igc", ending.igc())
    expect output_of("load end.igc start.igc --ground 80").contains("2 new flights")
    before = read_file_bytes(saved_day) else panic("it was saved")
    expect output_of("load whole.igc").ends_with(", in place of start.igc and end.igc\n")
    expect output_of("day 2026-06-14").count(".igc") == 1
    _ = output_of("forget 2026-06-14 whole.igc")
    expect read_file_bytes(saved_day) == before
  })
}

test "a tug that has turned for home says nothing of its glider's climb" with scenarios {
  with_logs([], () => {
    var tug = write_aerotow(1200)
    tug.heading = 180.0
    tug.fly(110, climb: -8.0)
    tug.land()
    write_file("tug.igc", tug.igc(4))
    expect output_of("load {each("glider.igc tug.igc", "tug.igc glider.igc")}") == """
      2026-05-01: 1 new flight. The day has 1 thermal, and 7 crossings that found nothing.
        glider.igc  12:00  1 climb in 10 min of free flight
        tug.igc     12:00  already loaded as glider.igc

      """
  })
}

// Writes three logs of a motor glider that climbs twice, the second time under power. phone.igc
// has all 21 minutes and no engine sensor, spare.igc has 15, and recorder.igc has 12.
fn write_two_climbs() {
  var glider = at_club(12 * 3600)
  glider.fly(120, climb: 5.0, airspeed: 33.0)
  glider.glide(100)
  glider.circle(6)
  glider.glide(120)
  glider.is_engine_on = true
  glider.circle(6)
  glider.is_engine_on = false
  glider.glide(80)
  write_file("recorder.igc", glider.igc(4))
  glider.fly(180, climb: -1.5)
  write_file("spare.igc", glider.igc(4))
  glider.fly(300, climb: -1.5)
  glider.land()
  write_file("phone.igc", glider.igc(4, sensor: :missing))
}

test "a later log that shows an engine in a climb replaces a longer one" with scenarios {
  with_logs([], () => {
    write_two_climbs()
    expect run_command("load phone.igc").stdout == """
      2026-05-01: 1 new flight. The day has 2 thermals, and 15 crossings that found nothing.
        phone.igc  12:00  2 climbs in 17 min of free flight

      """
    expect output_of("load recorder.igc") == """
      2026-05-01: 1 new flight. The day has 1 thermal, and 4 crossings that found nothing.
        recorder.igc  12:00  1 climb in 5 min of free flight, in place of phone.igc

      """
    expect run_command("load spare.igc phone.igc").stdout == """
      2026-05-01: 0 new flights. The day has 1 thermal, and 4 crossings that found nothing.
        spare.igc  12:00  already loaded as recorder.igc
        phone.igc  12:00  already loaded as recorder.igc

      """
  })
}

test "a replaced log adds nothing, until the log that replaced it is forgotten" with scenarios {
  question = each("day 2026-06-14", "map --wind 000/0 --time 12:00")
  with_logs(three_flights, () => {
    write_motor_glider()
    _ = output_of("load deaf.igc sled.igc b.igc")
    before = read_file_bytes(saved_day) else panic("it was saved")
    _ = output_of("load engine.igc")
    _ = output_of("load engine.igc sled.igc b.igc --memory other")
    expect output_of(question) == output_of("{question} --memory other")

    expect output_of("forget 2026-06-14 engine.igc").starts_with("2026-06-14: forgot 1 flight.")
    expect read_file_bytes(saved_day) == before
  })
}

test "a replaced log can be forgotten, and then doesn't come back" with scenarios {
  with_logs([], () => {
    write_motor_glider()
    _ = output_of("load deaf.igc")
    _ = output_of("load engine.igc")
    expect output_of("forget 2026-06-14 deaf.igc").starts_with("2026-06-14: forgot 1 flight.")
    expect output_of("forget 2026-06-14 engine.igc").ends_with("The day has no flights.\n")
  })
}

// These are logs of two flights. Of the first, whole.igc has no sensor, p1.igc has the two real
// thermals, and p2.igc shows the engine. Of the second, mop.igc shows the engine and stops early,
// and a recorder with no sensor wrote one.igc and the longer two.igc.
pub const parts_logs = embed "../../test/parts/"

test "a better log in two parts keeps its thermals, though the worse was loaded first"
    with scenarios {
  with_logs(parts_logs, () => {
    expect run_command("load whole.igc").stdout == """
      2026-05-01: 1 new flight. The day has 3 thermals, and 19 crossings that found nothing.
        whole.igc  12:00  3 climbs in 21 min of free flight

      """
    expect output_of("load p1.igc p2.igc") == """
      2026-05-01: 2 new flights. The day has 2 thermals, and 19 crossings that found nothing.
        p1.igc  12:00  2 climbs in 10 min of free flight
        p2.igc  12:14  0 climbs in 6 min of free flight, in place of whole.igc

      """
  })
}

test "a powered climb doesn't count though the other log is in parts, and one is longer"
    with scenarios {
  with_logs(parts_logs, () => {
    expect run_command("load mop.igc one.igc two.igc").stdout == """
      2026-05-01: 1 new flight. The day has 1 thermal, and 30 crossings that found nothing.
        mop.igc  12:00  1 climb in 22 min of free flight
        one.igc  12:00  already loaded as mop.igc
        two.igc  12:13  already loaded as mop.igc

      """
  })
}

// Loads the files in each order, split between loads in each way, and then all of them again.
// Returns what `day` says.
fn day_after_any_loads(files: [Str], date: Str) -> Text {
  var left = files.list(), commands = List<Text>()
  while not left.is_empty() {
    if commands.is_empty() or each(false, true) { commands.push("load") }
    commands[commands.size - 1].add(" {left.remove(each(0..left.size))}")
  }

  for command in commands {
    // Whatever a load says is new does count.
    lines = run_command(command).stdout.lines().map(line => copy line)
    counted = output_of("day {date}")
    for line in lines[1..] {
      expect line.contains("already loaded") or counted.contains(line.trim().cut(' ').0)
    }
  }

  before = read_file_bytes("thermal-memory/{date}.day") else panic("it was saved")
  expect run_command("load {files.join(" ")}").stdout.contains(" 0 new flights.")
  expect read_file_bytes("thermal-memory/{date}.day") == before
  output_of("day {date}")
}

test "logs in parts come out the same in any order, however they're split between loads"
    with scenarios {
  (better, worse) = each(("mop.igc", "one.igc two.igc"), ("p1.igc p2.igc", "whole.igc"))
  with_logs(parts_logs, () => {
    _ = output_of("load {better} --memory alone")
    files = "{better} {worse}"
    expect day_after_any_loads(files.words().list(), "2026-05-01")
      == output_of("day 2026-05-01 --memory alone")
  })
}

test "so they do if a hover cuts either file in two" with scenarios {
  var glider = launched()
  glider.circle(5)
  glider.glide(90)
  is_powered_first = each(true, false)
  glider.is_engine_on = is_powered_first
  glider.circle(5)
  glider.is_engine_on = false
  glider.glide(96)

  // A recorder with a fix every 8 s doesn't see this.
  glider.fly(6, climb: 0.0, airspeed: 0.0)
  glider.glide(90)
  glider.is_engine_on = not is_powered_first
  glider.circle(5)
  glider.is_engine_on = false
  glider.fly(600, climb: -0.3)
  (hearing_interval, deaf_interval) = each((8, 1), (1, 8))
  hearing = glider.igc(hearing_interval)
  glider.fly(1500, climb: -0.3)
  with_logs([], () => {
    write_file("hearing.igc", hearing)
    write_file("deaf.igc", glider.deaf().igc(deaf_interval))
    cut = if hearing_interval == 1 { "hearing.igc" } else { "deaf.igc" }
    expect output_of("load {cut} --memory cut").contains("2 new flights")
    expect output_of("load hearing.igc --memory alone").contains("The day has 2 thermals")
    expect day_after_any_loads(["hearing.igc", "deaf.igc"], "2026-06-14")
      == output_of("day 2026-06-14 --memory alone")
  })
}
