// What `spots`, `at` and `map` say for a forecast.
import random
import server/scenarios { write_file }
import /src/pilot { noon }
import ./machine {
  corner_forecast, corner_logs, flown, load_all, output_of, three_flights, with_logs,
}

// Loads five days. On each, a glider crosses at 12:00 and another at 12:30, and on all but the last
// the first of them climbs.
fn load_week() {
  for day in 0..5 {
    write_file("first.igc", flown(noon + day * 86_400, turns: if day < 4 { 6 } else { 0 }).igc(4))
    write_file("second.igc", flown(noon + day * 86_400 + 1800, turns: 0).igc(4))
    _ = output_of("load first.igc second.igc")
  }
}

test "spots lists where thermals started, with the evidence" with scenarios {
  with_logs([], () => {
    load_week()
    expect output_of("spots --wind 000/0 --time 12:30") == """
      Wind 000/0 (within 3 kt), 11:00 to 14:00 UTC: flown on 4 of 5 days.

      Source           Rating      Chance  Crossings    Days    Climb  Evidence
      52.2748,-0.1112  dependable     33%     4 of 8  4 of 4  2.0 m/s  moderate

      Crossings and Days give how many found a thermal. Unlisted ground may just be unknown.

      """
  })
}

test "asking for more spots than there are lists them all" with scenarios {
  with_logs(three_flights, () => {
    _ = output_of("load a.igc")
    question = "spots --wind 000/0 --time 12:00"
    expect output_of("{question} --top 9223372036854775807") == output_of(question)
  })
}

test "other winds and other hours are unknown" with scenarios {
  with_logs(three_flights, () => {
    _ = output_of("load a.igc")
    conditions = each("--wind 270/15 --time 12:00", "--wind 000/0 --time 16:00")
    expect output_of("{each("spots", "map")} {conditions}")
      .ends_with("so all the ground is unknown.\n")
  })
}

test "ground that was tried is poor, and ground that nobody crossed is unknown" with scenarios {
  with_logs([], () => {
    load_week()
    write_file("late.igc", flown(noon + 3600, turns: 0).igc(4))
    write_file("later.igc", flown(noon + 5400, turns: 0).igc(4))
    _ = output_of("load late.igc later.igc")
    expect output_of("at 52.255,-0.11 --wind 000/0 --time 12:00").ends_with("""
      The ground at 52.2550,-0.1100 is rated poor.

      Source  Rating  Chance  Crossings    Days  Climb  Evidence
      -       poor        0%    0 of 10  0 of 4      -  moderate

      """)
    expect output_of("at -33.5,151 --wind 000/0 --time 12:00").ends_with(
      "The ground at -33.5000,151.0000 is unknown: it has no crossings in such conditions.\n"
    )
    expect output_of("map --wind 000/0 --time 12:00 --around 52.275,-0.11 --radius 3") == """
      Wind 000/0 (within 3 kt), 11:00 to 14:00 UTC: flown on 4 of 5 days.

              |-0.158   |-0.083
       52.305 . . . . . . .
       52.295 . . . x . . .
       52.285 . . . x . . .
       52.275 . . . + . . .
       52.265 . . . x . . .
       52.255 . . . x . . .
       52.245 . . . x . . .

      # dependable   + mixed   x poor   o unsure   . unknown

      """
  })
}

test "a source on a corner is one spot, and sources over 600 m apart are two" with scenarios {
  with_logs(corner_logs, () => {
    expect load_all(corner_logs) == """
      2026-05-01: 5 new flights. The day has 4 thermals, and 4 crossings that found nothing.
        a1.igc  12:02  1 climb in 2 min of free flight
        a2.igc  12:22  1 climb in 1 min of free flight
        a3.igc  12:42  0 climbs in 1 min of free flight
        a4.igc  13:02  1 climb in 1 min of free flight
        a5.igc  13:22  1 climb in 1 min of free flight
      2026-05-02: 5 new flights. The day has 4 thermals, and 4 crossings that found nothing.
        b1.igc  12:02  1 climb in 1 min of free flight
        b2.igc  12:22  1 climb in 2 min of free flight
        b3.igc  12:42  0 climbs in 1 min of free flight
        b4.igc  13:02  1 climb in 2 min of free flight
        b5.igc  13:22  1 climb in 1 min of free flight

      """
    expect output_of("spots {corner_forecast}") == """
      Wind 270/3 (within 3.75 kt), 12:00 to 15:00 UTC: flown on 2 of 2 days.

      Source           Rating      Chance  Crossings    Days    Climb  Evidence
      51.5203,-1.4996  dependable     40%     4 of 6  2 of 2  2.0 m/s  moderate
      51.5078,-1.5670  unsure         42%     3 of 3  2 of 2  2.0 m/s  weak
      51.5002,-1.5577  unsure         20%     1 of 1  1 of 1  2.0 m/s  weak

      Crossings and Days give how many found a thermal. Unlisted ground may just be unknown.

      """
  })
}

test "the spots are the same whatever the order of loading" (seed: u64) with scenarios {
  var names = corner_logs.map(((name, _)) => name), rng = random.new(seed)
  rng.shuffle(edit names)
  with_logs(corner_logs, () => {
    _ = load_all(corner_logs)
    for batch in names.chunks(1 + rng.below(5)) {
      _ = output_of("load {batch.join(" ")} --memory other")
    }

    question = "spots {corner_forecast} --cup"
    expect output_of("{question} --memory other") == output_of(question)
  })
}

test "at gives the line of a spot that's within 600 m, and otherwise the cell's" with scenarios {
  with_logs(corner_logs, () => {
    _ = load_all(corner_logs)
    expect output_of("at 51.5170,-1.5040 {corner_forecast}") == """
      Wind 270/3 (within 3.75 kt), 12:00 to 15:00 UTC: flown on 2 of 2 days.

      The ground at 51.5170,-1.5040 is rated dependable.

      Source           Rating      Chance  Crossings    Days    Climb  Evidence
      51.5203,-1.4996  dependable     40%     4 of 6  2 of 2  2.0 m/s  moderate

      """
    expect output_of("at 51.5150,-1.4996 {corner_forecast}").contains("is rated dependable")
    expect output_of("at 51.5148,-1.4996 {corner_forecast}").contains("is rated unsure")
  })
}

test "on the map, a spot's rating is in the cell of its Source alone" with scenarios {
  with_logs(corner_logs, () => {
    _ = load_all(corner_logs)
    expect output_of("map {corner_forecast} --around 51.525,-1.495 --radius 1") == """
      Wind 270/3 (within 3.75 kt), 12:00 to 15:00 UTC: flown on 2 of 2 days.

              |-1.508
       51.535 . o .
       51.525 o # .
       51.515 o o .

      # dependable   + mixed   x poor   o unsure   . unknown

      """
  })
}

test "ground beside a listed spot counts as crossed, and ground further off is unknown"
    with scenarios {
  with_logs(three_flights, () => {
    _ = output_of("load a.igc")
    expect output_of("at 52.2748,-0.1030 --wind 000/0 --time 12:00").contains("is rated unsure")
    expect output_of("at 52.2748,-0.1020 --wind 000/0 --time 12:00").contains("is unknown")
  })
}

// Two days in 270/15, with sources of 2.5 and 0.7 m/s among thermals of 1.5 m/s.
const strengths_logs = embed "../../test/strengths/"

test "in wind, a strong source and a weak one keep their empty crossings" with scenarios {
  with_logs(strengths_logs, () => {
    expect load_all(strengths_logs) == """
      2026-05-01: 5 new flights. The day has 5 thermals, and 22 crossings that found nothing.
        a1.igc  12:00  1 climb in 3 min of free flight
        a2.igc  12:40  0 climbs in 4 min of free flight
        a3.igc  13:20  0 climbs in 4 min of free flight
        a4.igc  14:00  1 climb in 5 min of free flight
        a5.igc  16:00  3 climbs in 10 min of free flight
      2026-05-02: 5 new flights. The day has 5 thermals, and 22 crossings that found nothing.
        b1.igc  12:00  0 climbs in 4 min of free flight
        b2.igc  12:40  1 climb in 3 min of free flight
        b3.igc  13:20  1 climb in 5 min of free flight
        b4.igc  14:00  0 climbs in 4 min of free flight
        b5.igc  16:00  3 climbs in 10 min of free flight

      """
    expect output_of("spots --wind 270/15 --time 13:00") == """
      Wind 270/15 (within 6.75 kt), 12:00 to 15:00 UTC: flown on 2 of 2 days.

      Source           Rating  Chance  Crossings    Days    Climb  Evidence
      51.5912,-1.5126  mixed      20%     2 of 6  2 of 2  0.7 m/s  moderate
      51.5618,-1.5078  mixed      16%     2 of 8  2 of 2  2.5 m/s  moderate

      Crossings and Days give how many found a thermal. Unlisted ground may just be unknown.

      """
  })
}
