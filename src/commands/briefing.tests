// The options of `spots` that say where to fly.
import server/scenarios { run_command }
import ./machine { corner_forecast, corner_logs, load_all, output_of, three_flights, with_logs }

test "a height adds where to look, which is downwind of the Source" with scenarios {
  with_logs(corner_logs, () => {
    _ = load_all(corner_logs)
    expect output_of("spots {corner_forecast} --height 900 --top 1").contains("""
      Source           Rating      Chance  Crossings    Days    Climb  Evidence  Look at
      51.5203,-1.4996  dependable     40%     4 of 6  2 of 2  2.0 m/s  moderate  51.5203,-1.4928

      """)
    expect output_of("spots {corner_forecast} --height 0").contains("moderate  51.5203,-1.4996\n")
  })
}

test "a start adds bearings and distances, and the range comes before the top" with scenarios {
  with_logs(corner_logs, () => {
    _ = load_all(corner_logs)
    expect output_of("spots {corner_forecast} --from 51.505,-1.5075 --within 3.8 --top 2") == """
      Wind 270/3 (within 3.75 kt), 12:00 to 15:00 UTC: flown on 2 of 2 days.

      Source           Rating      Chance  Crossings    Days    Climb  Evidence  Bearing  Distance
      51.5203,-1.4996  dependable     40%     4 of 6  2 of 2  2.0 m/s  moderate      018    1.8 km
      51.5002,-1.5577  unsure         20%     1 of 1  1 of 1  2.0 m/s  weak          261    3.5 km

      Crossings and Days give how many found a thermal. Unlisted ground may just be unknown.

      """
  })
}

test "with a height, the bearing, the distance and the range go by where to look" with scenarios {
  with_logs(corner_logs, () => {
    _ = load_all(corner_logs)
    options = "--height 900 --from 51.505,-1.5075 --within 3.8"
    expect output_of("spots {corner_forecast} {options}") == """
      Wind 270/3 (within 3.75 kt), 12:00 to 15:00 UTC: flown on 2 of 2 days.

      Source           Rating      Chance  Crossings    Days    Climb  Evidence  Look at          Bearing  Distance
      51.5203,-1.4996  dependable     40%     4 of 6  2 of 2  2.0 m/s  moderate  51.5203,-1.4928      031    2.0 km
      51.5078,-1.5670  unsure         42%     3 of 3  2 of 2  2.0 m/s  weak      51.5078,-1.5602      275    3.7 km
      51.5002,-1.5577  unsure         20%     1 of 1  1 of 1  2.0 m/s  weak      51.5002,-1.5510      260    3.1 km

      Crossings and Days give how many found a thermal. Unlisted ground may just be unknown.

      """
  })
}

test "no spot in range isn't the same as no spot" with scenarios {
  with_logs(corner_logs, () => {
    _ = load_all(corner_logs)
    expect output_of("spots {corner_forecast} --from -33.5,151 --within 0.5") == """
      Wind 270/3 (within 3.75 kt), 12:00 to 15:00 UTC: flown on 2 of 2 days.

      No spot is in range.

      """
    question = "spots --wind 270/30 --time 13:00"
    expect output_of("{question} --from -33.5,151 --within 0.5") == output_of(question)
  })
}

test "a range needs a start" with scenarios {
  with_logs(corner_logs, () => {
    _ = load_all(corner_logs)
    result = run_command("spots {corner_forecast} --within 5")
    expect (result.exit_code, result.stdout) == (2, "")
    expect result.stderr.contains("--within needs --from")
  })
}

test "a waypoint file has a line for each spot that the table would have" with scenarios {
  with_logs(corner_logs, () => {
    _ = load_all(corner_logs)
    expect output_of("spots {corner_forecast} --height 900 --cup") == """
      name,code,country,lat,lon,elev,style,rwdir,rwlen,freq,desc
      "T1 40%",T1,,5131.217N,00129.569W,,1,,,,"dependable, 2.0 m/s"
      "T2 42%",T2,,5130.467N,00133.613W,,1,,,,"unsure, 2.0 m/s"
      "T3 20%",T3,,5130.011N,00133.060W,,1,,,,"unsure, 2.0 m/s"

      """
    expect output_of("spots {corner_forecast} --from 51.505,-1.56 --within 1 --top 1 --cup")
        .lines()[1..]
      == [`"T1 42%",T1,,5130.467N,00134.019W,,1,,,,"unsure, 2.0 m/s"`]
  })
}

test "with no spots, a waypoint file is its header alone" with scenarios {
  options = each("--wind 270/30 --time 13:00", "{corner_forecast} --from 0,0 --within 1")
  with_logs(corner_logs, () => {
    _ = load_all(corner_logs)
    expect output_of("spots {options} --cup")
      == "name,code,country,lat,lon,elev,style,rwdir,rwlen,freq,desc\n"
  })
}

test "a bad value is refused with its option's name" with scenarios {
  with_logs(three_flights, () => {
    _ = output_of("load a.igc")
    for (option, values) in [
      ("--height", "-1 5001 900.5 high"),
      ("--from", "52 91,0 0,181 nan,0 home"),
      ("--within", "0 -0.0 -2.5 nan inf far"),
    ] {
      for value in values.words() {
        start = if option == "--within" { "--from 52,0" } else { "" }
        result = run_command("spots --wind 000/0 --time 12:00 {start} {option} {value}")
        expect (result.exit_code, result.stdout) == (2, "") and result.stderr.contains(option)
      }
    }
  })
}
