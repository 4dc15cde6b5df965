// A day's thermals and wind, and the commands `day`, `wind` and `forget`.
import server/scenarios { CommandResult, read_file_bytes, run_command, write_file }
import /src/geo { Vector }
import /src/pilot { at_club }
import ./machine { flown, output_of, saved_day, three_flights, with_logs }

test "day lists the flights, and each thermal once" with scenarios {
  with_logs(three_flights, () => {
    _ = output_of("load b.igc a.igc")
    lines = output_of("day 2026-06-14").lines().map(line => copy line)
    expect lines[..6] == [
      "2026-06-14: The day has 1 thermal, and 6 crossings that found nothing.",
      "",
      "  a.igc  12:00  1 climb in 7 min of free flight",
      "  b.igc  12:01  1 climb in 6 min of free flight",
      "",
      "From   To     Source           Wind     Climb  Gliders",
    ]
    expect lines[6..] == ["12:06  12:08  52.2748,-0.1112  000/0  2.0 m/s        2"]
    expect run_command("day 2026-06-15") == CommandResult {
      exit_code: 2,
      stderr: "thermals: no flight has been loaded for 2026-06-15\n",
    }
  })
}

test "a day on which nobody circled is counted once it's given a wind" with scenarios {
  with_logs(three_flights, () => {
    query = "at 52.255,-0.11 --wind 000/0 --time 12:00"
    expect output_of("load sled.igc").contains("nothing is counted until")
    expect output_of(query).contains("is unknown")
    expect output_of("wind 2026-06-14 000/0")
      == "2026-06-14: the wind was 000/0. The day has 0 thermals, and 7 crossings that found nothing.\n"
    expect output_of(query).contains("is rated unsure")

    _ = output_of("load a.igc")
    expect run_command("wind 2026-06-14 270/20").stderr.contains("has been measured")
    expect run_command("wind 2026-06-15 270/20").stderr.contains("no flight has been loaded")
  })
}

// Is towed north from the club to 600 m, and glides straight on until it lands.
fn sled_ride(start: Int) -> Text {
  var glider = at_club(start)
  glider.fly(120, climb: 5.0, airspeed: 33.0)
  glider.glide(200)
  glider.fly(100, climb: -4.0)
  glider.wait(30)
  glider.igc(4)
}

test "two days of sled rides, once given a wind, make poor ground with unknown ground beside it"
    with scenarios {
  with_logs([("rota.txt", "Saturday: winch and two-seater\n".bytes)], () => {
    var command = "load --memory club rota.txt"
    for day, letter in ["a", "b"] {
      for ride in 0..5 {
        name = "{letter}{ride + 1}.igc"
        write_file(name, sled_ride(86_400 * day + 11 * 3600 + 600 + 1800 * ride))
        command.add(" {name}")
      }
    }

    loaded = run_command(command)
    expect loaded.exit_code == 1 and loaded.stderr.contains("rota.txt")
    expect loaded.stdout == """
      2026-05-01: 5 new flights. Nobody circled, so nothing is counted until the wind command gives the day's wind.
        a1.igc  11:10  0 climbs in 4 min of free flight
        a2.igc  11:40  0 climbs in 4 min of free flight
        a3.igc  12:10  0 climbs in 4 min of free flight
        a4.igc  12:40  0 climbs in 4 min of free flight
        a5.igc  13:10  0 climbs in 4 min of free flight
      2026-05-02: 5 new flights. Nobody circled, so nothing is counted until the wind command gives the day's wind.
        b1.igc  11:10  0 climbs in 4 min of free flight
        b2.igc  11:40  0 climbs in 4 min of free flight
        b3.igc  12:10  0 climbs in 4 min of free flight
        b4.igc  12:40  0 climbs in 4 min of free flight
        b5.igc  13:10  0 climbs in 4 min of free flight

      """
    for date in ["2026-05-01", "2026-05-02"] {
      expect output_of("wind {date} 000/0 --memory club")
        == "{date}: the wind was 000/0. The day has 0 thermals, and 25 crossings that found nothing.\n"
    }

    expect output_of("at 51.575,-1.5075 --wind 000/0 --time 12:00 --memory club") == """
      Wind 000/0 (within 3 kt), 11:00 to 14:00 UTC: flown on 2 of 2 days.

      The ground at 51.5750,-1.5075 is rated poor.

      Source  Rating  Chance  Crossings    Days  Climb  Evidence
      -       poor        0%    0 of 10  0 of 2      -  moderate

      """
    expect output_of("at 51.575,-1.4925 --wind 000/0 --time 12:00 --memory club") == """
      Wind 000/0 (within 3 kt), 11:00 to 14:00 UTC: flown on 2 of 2 days.

      The ground at 51.5750,-1.4925 is unknown: it has no crossings in such conditions.

      """
  })
}

test "forgetting a flight undoes loading it" with scenarios {
  with_logs(three_flights, () => {
    _ = output_of("load sled.igc")
    before = read_file_bytes(saved_day) else panic("it was saved")
    _ = output_of("load a.igc")
    expect output_of("forget 2026-06-14 a.igc").starts_with("2026-06-14: forgot 1 flight.")
    expect read_file_bytes(saved_day) == before
    expect run_command("forget 2026-06-14 a.igc")
      == CommandResult { exit_code: 2, stderr: "thermals: that day has no flight from a.igc\n" }

    _ = output_of("forget 2026-06-14 sled.igc")
    expect output_of("day 2026-06-14") == "2026-06-14: The day has no flights.\n"
    expect output_of("spots --wind 0/0 --time 12:00").contains("flown on 0 of 0 days")
  })
}

// Returns a log that climbs over the field at 51.5216,-1.5062 in still air, on 2026-05-01.
pub fn field_log(hour: Int, minute: Int, second: Int, turns: Int, rate: F64) -> Text {
  // One fix of each circle is on the edge of rounding, and this puts it as first-rules.day has it.
  nudge = Vector { east: -0.05 }
  var glider = at_club(3600 * hour + 60 * minute + second, wait: 10, from: nudge)
  glider.fly(32, climb: 12.0, airspeed: 30.0)
  glider.fly(24, climb: -2.0)
  glider.fly(12, climb: 0.0)
  glider.circle(turns, climb: rate)
  glider.fly(7, climb: 0.0)
  glider.igc(4)
}

// Sixteen gliders climb over the field, nine minutes apart. Returns the command that loads them.
pub fn write_busy_day() -> Text {
  var command = "load"
  for index in 0..16 {
    name = "g{(index + 1).zero_pad(2)}.igc"
    write_file(name, field_log(11, 5 + 9 * index, 52, turns: 4, rate: 2.0))
    command.add(" {name}")
  }

  command
}

pub fn expect_busy_day() {
  expect output_of("day 2026-05-01") == """
    2026-05-01: The day has 8 thermals, and 0 crossings that found nothing.

      g01.igc  11:06  1 climb in 1 min of free flight
      g02.igc  11:15  1 climb in 1 min of free flight
      g03.igc  11:24  1 climb in 1 min of free flight
      g04.igc  11:33  1 climb in 1 min of free flight
      g05.igc  11:42  1 climb in 1 min of free flight
      g06.igc  11:51  1 climb in 1 min of free flight
      g07.igc  12:00  1 climb in 1 min of free flight
      g08.igc  12:09  1 climb in 1 min of free flight
      g09.igc  12:18  1 climb in 1 min of free flight
      g10.igc  12:27  1 climb in 1 min of free flight
      g11.igc  12:36  1 climb in 1 min of free flight
      g12.igc  12:45  1 climb in 1 min of free flight
      g13.igc  12:54  1 climb in 1 min of free flight
      g14.igc  13:03  1 climb in 1 min of free flight
      g15.igc  13:12  1 climb in 1 min of free flight
      g16.igc  13:21  1 climb in 1 min of free flight

    From   To     Source           Wind     Climb  Gliders
    11:07  11:17  51.5216,-1.5062  000/0  2.0 m/s        2
    11:25  11:35  51.5216,-1.5062  000/0  2.0 m/s        2
    11:43  11:53  51.5216,-1.5062  000/0  2.0 m/s        2
    12:01  12:11  51.5216,-1.5062  000/0  2.0 m/s        2
    12:19  12:29  51.5216,-1.5062  000/0  2.0 m/s        2
    12:37  12:47  51.5216,-1.5062  000/0  2.0 m/s        2
    12:55  13:05  51.5216,-1.5062  000/0  2.0 m/s        2
    13:13  13:23  51.5216,-1.5062  000/0  2.0 m/s        2

    """
  expect output_of("at 51.5216,-1.5062 --wind 000/0 --time 14:00") == """
    Wind 000/0 (within 3 kt), 13:00 to 16:00 UTC: flown on 1 of 1 day.

    The ground at 51.5216,-1.5062 is rated unsure.

    Source           Rating  Chance  Crossings    Days    Climb  Evidence
    51.5216,-1.5062  unsure     33%     2 of 2  1 of 1  2.0 m/s  weak

    """
  expect output_of("spots --wind 000/0 --time 12:00") == """
    Wind 000/0 (within 3 kt), 11:00 to 14:00 UTC: flown on 1 of 1 day.

    Source           Rating  Chance  Crossings    Days    Climb  Evidence
    51.5216,-1.5062  unsure     66%     8 of 8  1 of 1  2.0 m/s  weak

    Crossings and Days give how many found a thermal. Unlisted ground may just be unknown.

    """
}

test "a field that's in use for hours gives one thermal after another" with scenarios {
  with_logs([], () => {
    expect output_of(write_busy_day()).starts_with(
      "2026-05-01: 16 new flights. The day has 8 thermals, and 0 crossings that found nothing.\n"
    )
    expect_busy_day()
  })
}

test "a gaggle that spans two hours counts once in the forecasts for either" with scenarios {
  with_logs([], () => {
    for (name, minute) in [("a.igc", 49), ("b.igc", 55), ("c.igc", 61)] {
      write_file(name, field_log(12, minute, 20, turns: 18, rate: 1.0))
    }

    expect output_of("load a.igc c.igc") == """
      2026-05-01: 2 new flights. The day has 2 thermals, and 0 crossings that found nothing.
        a.igc  12:49  1 climb in 7 min of free flight
        c.igc  13:01  1 climb in 7 min of free flight

      """
    expect output_of("load b.igc") == """
      2026-05-01: 1 new flight. The day has 1 thermal, and 0 crossings that found nothing.
        b.igc  12:55  1 climb in 7 min of free flight

      """
    expect output_of("spots --wind 000/0 --time 14:00") == """
      Wind 000/0 (within 3 kt), 13:00 to 16:00 UTC: flown on 1 of 1 day.

      Source           Rating  Chance  Crossings    Days    Climb  Evidence
      51.5216,-1.5062  unsure     20%     1 of 1  1 of 1  1.0 m/s  weak

      Crossings and Days give how many found a thermal. Unlisted ground may just be unknown.

      """
    expect output_of("spots --wind 000/0 --time 13:00") == """
      Wind 000/0 (within 3 kt), 12:00 to 15:00 UTC: flown on 1 of 1 day.

      Source           Rating  Chance  Crossings    Days    Climb  Evidence
      51.5216,-1.5062  unsure     20%     1 of 1  1 of 1  1.0 m/s  weak

      Crossings and Days give how many found a thermal. Unlisted ground may just be unknown.

      """
  })
}

// Four gliders circle in 270/10, and one climbs 5 km east of them in 090/10.
pub const front_logs = embed "../../test/front/"

test "a thermal beyond a sea-breeze front has its own wind and source" with scenarios {
  with_logs(front_logs, () => {
    expect output_of("load w1.igc w2.igc w3.igc w4.igc east.igc").starts_with(
      "2026-05-01: 5 new flights. The day has 2 thermals, and 0 crossings that found nothing.\n"
    )
    expect output_of("day 2026-05-01") == """
      2026-05-01: The day has 2 thermals, and 0 crossings that found nothing.

        w1.igc    12:03  1 climb in 4 min of free flight
        w2.igc    12:03  1 climb in 4 min of free flight
        w3.igc    12:04  1 climb in 4 min of free flight
        w4.igc    12:04  1 climb in 4 min of free flight
        east.igc  12:05  1 climb in 4 min of free flight

      From   To     Source           Wind      Climb  Gliders
      12:05  12:11  51.5588,-1.5260  270/10  2.0 m/s        4
      12:07  12:12  51.5588,-1.4143  090/10  2.0 m/s        1

      """
  })
}
