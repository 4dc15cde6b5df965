// Days that earlier releases saved.
import server/scenarios { read_file, read_file_bytes, run_command, write_file }
import /src/day { Day }
import /src/recorders { saved_before_replacing }
import ./days { expect_busy_day, field_log, front_logs, write_busy_day }
import ./machine { output_of, three_flights, with_logs }
import ./two_logs { parts_logs }

// The first release saved this for the busy day, which it counted as one thermal.
const old_busy_day: [u8] = embed "../../test/first-rules.day"

test "a day that was saved under the first rules is judged by today's" with scenarios {
  file = "thermal-memory/2026-05-01.day"
  with_logs([], () => {
    load = write_busy_day()
    _ = output_of(load)
    fresh = Day.read(read_file_bytes(file) else []) else panic("it was saved")
    write_file(file, old_busy_day)
    expect_busy_day()
    expect read_file_bytes(file) == old_busy_day

    expect output_of(load).starts_with("2026-05-01: 0 new flights. The day has 8 thermals,")
    again = Day.read(old_busy_day) else panic("it was read above")
    expect read_file_bytes(file) == again.saved()
    expect again.counts == fresh.counts
    expect again.flights() == fresh.flights().map(flight => saved_before_replacing(flight))
  })
}

test "a log in a first release's day can be replaced, and brought back" with scenarios {
  with_logs([], () => {
    _ = output_of(write_busy_day())
    write_file("thermal-memory/2026-05-01.day", old_busy_day)
    write_file("whole.igc", field_log(11, 5, 52, turns: 20, rate: 2.0))
    expect output_of("load whole.igc").ends_with(", in place of g01.igc\n")
    _ = output_of("forget 2026-05-01 whole.igc")
    expect_busy_day()
  })
}

test "a first release's day whose circles drift impossibly is damaged" with scenarios {
  with_logs(three_flights, () => {
    var saved = copy old_busy_day
    saved[134] ^= 0x80
    _ = output_of("load a.igc")
    write_file("thermal-memory/2026-05-01.day", saved)
    expect run_command("day 2026-05-01").stderr.contains("is damaged")
  })
}

// The second rules saved this for the logs in test/front/, and gave every thermal a west wind.
const blended_front_day: [u8] = embed "../../test/second-rules-front.day"

test "a thermal beyond a front has its own wind in a day that was saved with its winds blended"
    with scenarios {
  question = each("day 2026-05-01", "map --wind 090/10 --time 12:00")
  with_logs(front_logs, () => {
    _ = output_of("load w1.igc w2.igc w3.igc w4.igc east.igc")
    fresh = output_of(question)
    write_file("thermal-memory/2026-05-01.day", blended_front_day)
    expect output_of(question) == fresh
  })
}

// The last release that kept a day's logs in four lists saved this, after the loads in the test.
const four_lists_day: [u8] = embed "../../test/four-lists.day"

test "a saved day's logs keep their standing and their noise level" with scenarios {
  file = "thermal-memory/2026-05-01.day"
  with_logs(parts_logs, () => {
    // This differs from p1.igc in one reading of noise, so it only looks like it.
    p1 = read_file("p1.igc") else panic("it's one of the logs")
    write_file("twin.igc", p1.replace("0093500935030", "0093500935031"))
    for files in ["whole.igc", "p1.igc p2.igc", "mop.igc --engine-noise 700", "one.igc two.igc"] {
      expect run_command("load {files}").exit_code == 0
    }

    expect output_of("load twin.igc").ends_with("already loaded as p1.igc\n")
    saved = Day.read(four_lists_day) else panic("a saved day has to stay readable")
    expect read_file_bytes(file) == saved.saved()
    expect saved.flights().map(flight => flight.has_own_noise_level()) == [true, false, false]
  })
}
