// The command line itself. Each command's own tests are in commands/.
import server/scenarios { CommandResult, run_command }
import ./commands/machine { output_of, three_flights, with_logs }

test "any number in an option is used, or else refused as a mistake" (drawn: Int) with scenarios {
  number = each(drawn, Int.min_value(), Int.max_value())
  forecast = "--wind 000/0 --time 12:00"
  with_logs(three_flights, () => {
    _ = output_of("load a.igc")
    for (command, is_allowed) in [
      ("spots {forecast} --top={number}", number >= 1),
      ("spots {forecast} --height={number}", 0 <= number <= 5000),
      ("spots {forecast} --from={number},0", -90 <= number <= 90),
      ("spots {forecast} --from=0,0 --within={number}", number > 0),
      ("map {forecast} --radius={number}", 0 <= number <= 1000),
      ("load b.igc --ground={number}", -9999 <= number <= 99_999),
      ("load b.igc --engine-noise={number}", 100 <= number <= 999),
      ("spots --time 12:00 --wind={number}/5", 0 <= number <= 360),
      ("spots --time 12:00 --wind=90/{number}", 0 <= number <= 999),
      ("map {forecast} --around={number},0", -90 <= number <= 90),
      ("map {forecast} --around=0,{number}", -180 <= number <= 180),
    ] {
      expect run_command(command).exit_code == if is_allowed { 0 } else { 2 }
    }
  })
}

test "each command that takes a forecast says how to write it" with scenarios {
  command = each("spots", "at", "map")
  with_logs([], () => {
    expect output_of("{command} --help").contains("--wind DEGREES/KNOTS")
  })
}

test "a wrong forecast or a missing memory is an error" with scenarios {
  with_logs(three_flights, () => {
    expect run_command("spots --wind west --time 12:00").stderr.contains("such as 270/12")
    expect run_command("spots --wind 270/12 --time 25:00").exit_code == 2
    _ = output_of("--memory elsewhere load a.igc")
    expect output_of("spots --wind 0/0 --time 12:00 --memory elsewhere").contains("1 of 1 day.")
    expect run_command("spots --wind 270/12 --time 12:00") == CommandResult {
      exit_code: 2,
      stderr: "thermals: there's no memory in thermal-memory yet, so load some flights first\n",
    }
  })
}
