// The memory, when it's damaged, when the machine fails and when two commands run at once.
import server/scenarios {
  CommandResult, check_all_or_nothing, check_concurrent, read_file_bytes, run_command, write_file,
}
import /src/pilot { noon }
import ./machine { flown, output_of, saved_day, three_flights, with_logs }

test "a damaged day is reported, and never overwritten" with scenarios {
  with_logs(three_flights, () => {
    _ = output_of("load a.igc")
    write_file(saved_day, "junk")
    expect run_command("load b.igc") == CommandResult {
      exit_code: 2,
      stderr: "thermals: \"{saved_day}\" is damaged: remove it, and load its flights again\n",
    }

    expect run_command("spots --wind 0/0 --time 12:00").stderr.contains("is damaged")
    expect read_file_bytes(saved_day) == "junk".bytes
  })
}

test "a load that a damaged day stops still says what it saved before that" with scenarios {
  with_logs(three_flights, () => {
    _ = output_of("load a.igc")
    write_file(saved_day, "junk")
    write_file("eve.igc", flown(noon - 86_400, turns: 6).igc())
    result = run_command("load b.igc eve.igc")
    expect result.exit_code == 2 and result.stdout.starts_with("2026-06-13: 1 new flight.")
  })
}

type Flip = u8 where it > 0

test "a change to any byte of a saved day is noticed" (place: u16, flip: Flip) with scenarios {
  with_logs(three_flights, () => {
    _ = output_of("load a.igc")
    var saved = read_file_bytes(saved_day) else panic("it was saved")
    at = Int(place) % saved.size
    saved[at] ^= flip
    write_file(saved_day, saved)
    expect run_command("day 2026-06-14").stderr.contains("is damaged")
  })
}

table Concurrent | arguments: Str {
  load_a         | "load a.igc"
  load_b         | "load b.igc"
  load_b_noisy   | "load b.igc --engine-noise 700"
  spots          | "spots --wind 000/0 --time 12:00"
  wind           | "wind 2026-06-14 270/10"
  forget         | "forget 2026-06-14 sled.igc"
}

test "two commands at once act as if one ran after the other" with scenarios {
  set_time_limit(120s)
  (first, second) = (each(Concurrent.all), each(Concurrent.all))
  with_logs(three_flights, () => {
    _ = output_of("load sled.igc")
    check_concurrent(first.arguments, second.arguments)
  })
}

// This loads one file, since a load of several goes on without one that it can't read.
test "whatever fails, a day is the old one or the new one" with scenarios {
  command = each("load b.igc", "wind 2026-06-14 270/10", "forget 2026-06-14 sled.igc")
  with_logs(three_flights, () => {
    _ = output_of("load sled.igc")
    check_all_or_nothing(command)
  })
}
