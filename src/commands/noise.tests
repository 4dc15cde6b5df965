// `load --engine-noise`.
import server/scenarios { read_file_bytes, run_command, write_file }
import /src/geo { Vector }
import /src/pilot { Pilot, Sensor, at_club }
import ./machine { output_of, with_logs }

// Takes off from the club in 270/8, at ten past the hour, and is towed to 600 m.
fn towed(hour: Int, heading: F64 = 0.0) -> Pilot {
  var glider = at_club(3600 * hour + 600, wind: Vector { east: 8.0 * 1852.0 / 3600.0 })
  glider.heading = heading
  glider.fly(120, climb: 5.0, airspeed: 33.0)
  glider
}

// Climbs once for each of these readings of ENL, and glides on.
fn noisy_climbs(take glider: Pilot, noises: [Int]) -> Pilot {
  glider.glide(80)
  for noise in noises {
    glider.noise = noise
    glider.circle(5)
    glider.noise = 30
    glider.glide(100)
  }

  glider
}

fn landed_log(take glider: Pilot, interval: Int = 4, sensor: Sensor = :noise) -> Text {
  glider.fly(geo.rounded(glider.height).ceil_div(8), climb: -8.0)
  glider.height = 0.0
  glider.wait(30)
  glider.igc(interval, sensor)
}

fn write_vent() {
  write_file("vent.igc", landed_log(noisy_climbs(towed(12), [550, 620])))
}

test "a noisy cockpit's climbs count under a higher level, which is for that load alone"
    with scenarios {
  with_logs([], () => {
    write_vent()
    write_file("other.igc", landed_log(noisy_climbs(towed(13, heading: 90.0), [550, 30])))
    expect output_of("load --engine-noise 700 vent.igc") == """
      2026-05-01: 1 new flight. The day has 2 thermals, and 5 crossings that found nothing.
        vent.igc  12:10  2 climbs in 9 min of free flight

      """
    expect output_of("load other.igc") == """
      2026-05-01: 1 new flight. The day has 3 thermals, and 12 crossings that found nothing.
        other.igc  13:10  1 climb in 6 min of free flight

      """
    expect output_of("day 2026-05-01") == """
      2026-05-01: The day has 3 thermals, and 12 crossings that found nothing.

        vent.igc   12:10  2 climbs in 9 min of free flight
        other.igc  13:10  1 climb in 6 min of free flight

      From   To     Source           Wind     Climb  Gliders
      12:14  12:15  51.5585,-1.5044  270/8  2.0 m/s        1
      12:17  12:19  51.5810,-1.4941  270/8  2.0 m/s        1
      13:17  13:19  51.5042,-1.3734  270/8  2.0 m/s        1

      """
  })
}

test "noise at the level shows an engine, and noise just under it doesn't" with scenarios {
  with_logs([], () => {
    write_file("under.igc", landed_log(noisy_climbs(towed(12), [699])))
    write_file("level.igc", landed_log(noisy_climbs(towed(13, heading: 90.0), [700])))
    expect output_of("load --engine-noise 700 under.igc level.igc") == """
      2026-05-01: 2 new flights. The day has 1 thermal, and 8 crossings that found nothing.
        under.igc  12:10  1 climb in 5 min of free flight
        level.igc  13:10  0 climbs in 3 min of free flight

      """
  })
}

// Gives the log a second sensor, which has this reading while ENL is 550, and otherwise 0.
fn with_sensor(log: Str, code: Str, reading: Int) -> Text {
  log.lines()
    .map(line => {
      if line.starts_with("I") { return "I023638ENL3941{code}" }
      if not line.starts_with("B") { return "{line}" }
      if line.ends_with("550") { "{line}{reading}" } else { "{line}000" }
    })
    .join("\n")
}

test "the highest level hides no tow, and no engine that MOP, RPM or an event shows"
    with scenarios {
  var on_tow = towed(14, heading: 270.0)
  on_tow.noise = 550
  on_tow.circle(4, climb: 3.0)
  on_tow.noise = 30
  with_logs([], () => {
    write_file("mop.igc", with_sensor(landed_log(noisy_climbs(towed(11), [550])), "MOP", 400))
    eastward = landed_log(noisy_climbs(towed(12, heading: 90.0), [550]))
    write_file("rpm.igc", with_sensor(eastward, "RPM", 100))
    write_file(
      "event.igc",
      landed_log(noisy_climbs(towed(13, heading: 180.0), [550]))
        .replace("B131352", "E131352EON\nB131352")
        .replace("B131552", "E131552EOF\nB131552"),
    )
    write_file("tow.igc", landed_log(noisy_climbs(on_tow, [550])))
    expect output_of("load --engine-noise 999 mop.igc rpm.igc event.igc tow.igc") == """
      2026-05-01: 4 new flights. The day has 1 thermal, and 14 crossings that found nothing.
        mop.igc    11:10  0 climbs in 3 min of free flight
        rpm.igc    12:10  0 climbs in 3 min of free flight
        event.igc  13:10  0 climbs in 3 min of free flight
        tow.igc    14:10  1 climb in 6 min of free flight

      """
  })
}

test "a lower level shows a quiet engine" with scenarios {
  with_logs([], () => {
    write_file("electric.igc", landed_log(noisy_climbs(towed(12), [250, 99])))
    expect output_of("load --engine-noise 100 electric.igc") == """
      2026-05-01: 1 new flight. The day has 1 thermal, and 5 crossings that found nothing.
        electric.igc  12:10  1 climb in 6 min of free flight

      """
  })
}

test "noise under the level doesn't make a short log the better one" with scenarios {
  var short = noisy_climbs(towed(12), [550])
  short.fixes.truncate(390)
  phone = landed_log(noisy_climbs(towed(12), [30, 30, 30]), interval: 5, sensor: :missing)
  with_logs([], () => {
    write_file("part.igc", short.igc(4))
    write_file("phone.igc", phone)
    expect run_command("load --engine-noise 700 part.igc phone.igc").stdout == """
      2026-05-01: 1 new flight. The day has 3 thermals, and 8 crossings that found nothing.
        phone.igc  12:10  3 climbs in 13 min of free flight
        part.igc   12:10  already loaded as phone.igc

      """

    // Nor does it when the other comes later, without the option.
    _ = output_of("load --memory later --engine-noise 700 part.igc")
    expect run_command("load --memory later phone.igc").stdout.ends_with("in place of part.igc\n")
  })
}

test "a level that isn't a whole number from 100 to 999 is refused, and nothing is loaded"
    with scenarios {
  with_logs([], () => {
    write_vent()
    for level in ["1000", "99", "0", "-700", "700.5", "7e2", "loud", ""] {
      result = run_command("load vent.igc --engine-noise {level}")
      expect (result.exit_code, result.stdout) == (2, "")
      expect result.stderr.contains("--engine-noise")
    }

    expect run_command("day 2026-05-01").stderr.contains("there's no memory")
  })
}

test "a log keeps its level until it's forgotten" with scenarios {
  (first, second, climbs) = each(("--engine-noise 700", "", 0), ("", "--engine-noise 700", 2))
  file = "thermal-memory/2026-05-01.day"
  with_logs([], () => {
    write_vent()
    _ = output_of("load vent.igc {first}")
    before = read_file_bytes(file) else panic("it was saved")
    expect output_of("load vent.igc {second}").ends_with("already loaded as vent.igc\n")
    expect read_file_bytes(file) == before

    _ = output_of("forget 2026-05-01 vent.igc")
    expect output_of("load vent.igc {second}").contains("12:10  {climbs} climbs")
  })
}
