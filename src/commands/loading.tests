// What `load` makes of a file, and which files and flights it turns away.
import server/scenarios { CommandResult, read_file_bytes, run_command, write_file }
import /src/geo { Vector }
import /src/pilot { Pilot, at_club, launched, noon }
import ./machine { flown, output_of, saved_day, three_flights, with_logs }

test "loading says what each flight and the whole day had" with scenarios {
  // The way crosses seven cells. a and b find nothing in six of them, and sled in all seven.
  with_logs(three_flights, () => {
    expect output_of("load a.igc b.igc sled.igc") == """
      2026-06-14: 3 new flights. The day has 1 thermal, and 13 crossings that found nothing.
        a.igc     12:00  1 climb in 7 min of free flight
        b.igc     12:01  1 climb in 6 min of free flight
        sled.igc  12:30  0 climbs in 5 min of free flight

      """
  })
}

test "every flight in a log is loaded, and each log goes to its own day" with scenarios {
  with_logs(three_flights, () => {
    var glider = flown(noon, turns: 6)
    glider.land()
    glider.fly(120, climb: 6.25)
    glider.glide(120)
    write_file("twice.igc", glider.igc())
    write_file("eve.igc", flown(noon - 86_400, turns: 6).igc())
    _ = output_of("load twice.igc eve.igc a.igc")
    expect output_of("day 2026-06-13").count("eve.igc") == 1
    expect output_of("day 2026-06-14").count("twice.igc") == 2
    expect output_of("spots --wind 0/0 --time 12:00").contains("2 of 2  2 of 2")
  })
}

test "loading a flight again leaves the memory as it was" with scenarios {
  with_logs(three_flights, () => {
    _ = output_of("load a.igc")
    before = read_file_bytes(saved_day) else panic("it was saved")
    write_file("copy.igc", flown(noon, turns: 6).igc(4))
    expect output_of("load a.igc copy.igc").ends_with("""
        a.igc     12:00  already loaded as a.igc
        copy.igc  12:00  already loaded as a.igc

      """)
    expect read_file_bytes(saved_day) == before
  })
}

test "a wrong clock in one fix doesn't move a flight to another day" with scenarios {
  with_logs([], () => {
    log = flown(noon + 3600, turns: 6).igc()
    write_file("good.igc", log)
    write_file("bad.igc", log.replace(each("B130000", "B130100"), each("B000000", "B010100")))
    result = run_command("load bad.igc")
    expect result.stdout.starts_with("2026-06-14: 1 new flight.")
    expect result.stderr == "thermals: bad.igc: skipped 1 damaged fix\n"
    expect output_of("load good.igc").contains("already loaded as bad.igc")
  })
}

test "a recorder that was last on in the early morning dates an evening flight" with scenarios {
  with_logs([], () => {
    var glider = flown(noon + 7 * 3600, turns: 6)
    glider.fixes = Pilot(start: noon - 6 * 3600).fixes + glider.fixes
    write_file("evening.igc", glider.igc())
    expect output_of("load evening.igc").starts_with("2026-06-14: 1 new flight.")
  })
}

test "two logs that were joined into one file are refused" with scenarios {
  with_logs([], () => {
    write_file("both.igc", flown(noon, turns: 6).igc() + flown(noon + 90_000, turns: 6).igc())
    expect run_command("load both.igc") == CommandResult {
      exit_code: 1,
      stderr: "thermals: both.igc: not loaded: it holds more than one log, so load each from its own file\n",
    }
  })
}

test "a file that can't be used is named, and the others are loaded" with scenarios {
  with_logs(three_flights, () => {
    write_file("letter", "Dear club")
    result = run_command("load missing letter a.igc")
    expect result.exit_code == 1
    expect result.stderr == """
      thermals: missing: not loaded: no such file or folder
      thermals: letter: not loaded: it isn't an IGC file, or has no valid date before its first fix

      """
    expect result.stdout.contains("1 new flight.")
  })
}

test "a log with damage or with no engine sensor is loaded with a warning" with scenarios {
  with_logs([], () => {
    write_file("old.igc", flown(noon, turns: 6).igc(sensor: :missing) + "B1210")
    result = run_command("load old.igc")
    expect result.exit_code == 0
    expect result.stderr == """
      thermals: old.igc: skipped 1 damaged fix
      thermals: old.igc: has no engine sensor, so only the way it flew can show an engine

      """
  })
}

// Climbs once in a west wind, which is in metres per second.
fn climbing_log(interval: Int, wind: Int, circle_seconds: Int) -> Text {
  var glider = launched(Vector { east: F64(wind) })
  glider.glide(60)
  glider.fly(240, climb: 2.0, turn: 360.0 / F64(circle_seconds))
  glider.glide(200)
  glider.land()
  glider.wait(60)
  glider.igc(interval)
}

const too_sparse =
  "thermals: c.igc: skipped 1 flight with over 8 s between fixes, which can't show circling\n"

test "a log that's too sparse to show its climbs isn't counted as finding nothing" with scenarios {
  with_logs([], () => {
    write_file("c.igc", climbing_log(interval: each(12, 15), wind: 10, circle_seconds: 24))
    expect run_command("load c.igc") == CommandResult { exit_code: 0, stderr: too_sparse }
  })
}

test "a log with a fix every 9 or 10 s is skipped, and one every 8 s is counted" with scenarios {
  with_logs([], () => {
    write_file("c.igc", climbing_log(interval: each(10, 9), wind: 5, circle_seconds: 21))
    expect run_command("load c.igc") == CommandResult { exit_code: 0, stderr: too_sparse }

    write_file("c.igc", climbing_log(interval: 8, wind: 5, circle_seconds: 21))
    expect output_of("load c.igc").starts_with("2026-06-14: 1 new flight. The day has 1 thermal")
  })
}

// It has a fix every second in circles, and every 10 s otherwise.
const mixed_log: [u8] = embed "../../test/mixed.igc"

test "a log that's only sparse between its climbs is loaded" with scenarios {
  with_logs([("mixed.igc", mixed_log)], () => {
    expect output_of("load mixed.igc") == """
      2026-05-01: 1 new flight. The day has 3 thermals, and 26 crossings that found nothing.
        mixed.igc  12:00  3 climbs in 24 min of free flight

      """
  })
}

type Interval = Int where 1 <= it <= 30
type Breeze = Int where 0 <= it <= 8
type CircleSeconds = Int where 20 <= it <= 35

test "at any interval, an ordinary climb is found or its flight is skipped" (
  interval: Interval,
  wind: Breeze,
  circle_seconds: CircleSeconds,
) with scenarios {
  with_logs([], () => {
    write_file("c.igc", climbing_log(interval, wind, circle_seconds))
    result = run_command("load c.igc")
    if interval <= 8 {
      expect result.stdout.contains("The day has 1 thermal")
    } else {
      expect result == CommandResult { exit_code: 0, stderr: too_sparse }
    }
  })
}

type Stretch = Int where 1 <= it <= 100
data Pace { interval: Interval, fixes: Stretch }

test "a flight is skipped just if most of its fixes in the file are over 8 s from the one before" (
  paces: [Pace; 3],
) with scenarios {
  // The recorder rests for 50 fixes, which aren't the flight's, and takes one every 10 s on tow.
  on_ground = each(3, 30)
  var intervals = List.filled(12, 10)
  for pace in paces {
    intervals.append(List.filled(pace.fixes, Int(pace.interval)))
  }

  var glider = Pilot()
  glider.wait(50 * on_ground - 30)
  takeoff = glider.fixes.size
  glider.fly(120, climb: 6.25, airspeed: 35.0)
  glider.fly(intervals.sum(), climb: 0.0)

  var logged = List.filled_by(51, index => glider.fixes[index * on_ground]), at = takeoff
  for interval in intervals {
    at += interval
    logged.push(glider.fixes[at])
  }

  glider.fixes = logged
  is_skipped = 2 * intervals.count(interval => interval > 8) > intervals.size + 1
  with_logs([], () => {
    write_file("c.igc", glider.igc(1))
    result = run_command("load c.igc")
    expect result.stderr == if is_skipped { too_sparse } else { "" }
    expect result.stdout.contains("1 new flight") == not is_skipped
  })
}

test "a log that's all in the air needs --ground" with scenarios {
  with_logs([], () => {
    var glider = flown(noon, turns: 6)
    glider.fixes.remove_range(0, 100)
    write_file("part.igc", glider.igc())
    refusal = run_command("load part.igc")
    expect refusal.exit_code == 1 and refusal.stderr.contains("--ground")
    expect output_of("load part.igc --ground 80").contains("The day has 1 thermal")
  })
}

test "one that starts on tow is loaded with it, and its circles measure the wind" with scenarios {
  var glider = at_club(12 * 3600)
  glider.fly(120, climb: 5.0, airspeed: 33.0)
  glider.glide(100)
  glider.circle(6)
  glider.glide(120)
  glider.fixes.remove_range(0, 92)
  with_logs([], () => {
    write_file("air.igc", glider.igc(4))
    refusal = run_command("load air.igc")
    expect (refusal.exit_code, refusal.stdout) == (1, "") and refusal.stderr.contains("--ground")
    expect output_of("load --ground 120 air.igc") == """
      2026-05-01: 1 new flight. The day has 1 thermal, and 3 crossings that found nothing.
        air.igc  12:01  1 climb in 5 min of free flight

      """
    wind = run_command("wind 2026-05-01 270/12")
    expect (wind.exit_code, wind.stdout) == (2, "") and wind.stderr.contains("measured")
  })
}
