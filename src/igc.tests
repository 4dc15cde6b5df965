import ./power

const midnight = 1_781_395_200  // at the start of 2026-06-14

fn read_lines(lines: [Str]) -> Track { read("AXXX001\r\nHFDTE140626\r\n{lines.join("\r\n")}") }

test "a fix has a time, a place and a height" {
  track = read_lines(["B1101355206343N00006198WA0058700558", "B1101363330000S15115000EA-001200558"])
  expect track.fixes == [
    Fix {
      time: midnight + 39_695,
      at: Point { latitude: 52_105_717, longitude: -103_300 },
      height: 587,
    },
    Fix {
      time: midnight + 39_696,
      at: Point { latitude: -33_500_000, longitude: 151_250_000 },
      height: -12,
    },
  ]
  expect not track.has_engine_sensor
}

test "the date may be in either form" {
  header = each("HFDTE140626", "HFDTEDATE:140626,01", "HFDTEDATE: 140626")
  expect read("{header}\nB0000005206343N00006198WA0058700558").fixes[0].time == midnight
}

test "a recorder with no barometer gives the satellites' height" {
  track = read_lines(["B1101355206343N00006198WA0000000558", "B1101365206343N00006198WA0000000560"])
  expect track.fixes.map(fix => fix.height) == [558, 560]
}

test "time goes on past midnight, and fixes are put in order" {
  track = read_lines(
    ["235958", "000002", "235959", "000003"]
      .map(clock => { "B{clock}5206343N00006198WA0058700558" })
      .map(line => line[..])
  )
  expect track.fixes.map(fix => fix.time - midnight) == [86_398, 86_399, 86_402, 86_403]
}

type SecondOfDay = Int where 0 <= it < seconds_per_day
type FixNumber = Int where 0 <= it < 8

// Each fix has its number as its height.
fn read_times(times: [Int]) -> Track {
  lines = List.filled_by(times.size, number => {
    clock = time.time_of_day(Moment.from_seconds(times[number]))
    "B{clock.hour.zero_pad(2)}{clock.minute.zero_pad(2)}{clock.second.zero_pad(2)}"
      + "5206343N00006198WA{number.zero_pad(5)}00000"
  })

  read_lines(lines.map(line => line[..]))
}

// If a log's first fix says 23:55 and the rest 00:05, nothing shows that it's wrong. So this one
// starts from 00:10, and has two fixes before midnight.
type Start = Int where 600 < it < seconds_per_day - 4

test "one wrong clock changes no other fix's time" (
  start: Start,
  damaged: FixNumber,
  wrong_clock: SecondOfDay,
) {
  true_times = List.filled_by(8, number => midnight + start + 4 * number)
  var times = copy true_times
  times[damaged] = each(midnight + wrong_clock, true_times[damaged] + 12 * 3600, midnight)
  expect read_times(times).fixes.filter(fix => fix.height != damaged).map(fix => fix.time)
    == true_times.filter(moment => moment != true_times[damaged])
}

test "a recorder may be off for 11 hours, or for the rest of its first day" (
  start: SecondOfDay,
  pause: SecondOfDay,
) {
  resumed = start + 4 + pause % max(11 * 3600, seconds_per_day - start - 4)
  times = [start, start + 4, resumed, resumed + 4].map(second => midnight + second)
  expect read_times(times).fixes.map(fix => fix.time) == times
}

fn engine_in(track: Track, noise_level: power.NoiseLevel = power.usual_noise_level) -> List<Bool> {
  track.fixes.map(fix => power.is_engine_on(fix, noise_level))
}

test "any engine sensor can show that the engine is on" {
  track = read_lines([
    "I023638FXA3941{each("ENL", "MOP", "RPM")}",
    "B1101355206343N00006198WA0058700558999050",
    "B1101365206343N00006198WA0058700558000400",
  ])
  expect track.has_engine_sensor
  expect engine_in(track) == [false, true]
}

test "each sensor has its own level" {
  (code, level) = each(("ENL", 400), ("MOP", 400), ("RPM", 100))
  fix = "B1101355206343N00006198WA0058700558"
  track = read_lines(["I013638{code}", "{fix}{(level - 1).zero_pad(3)}", "{fix}{level}"])
  expect engine_in(track) == [false, true]
}

test "a noise level is for ENL alone" (noise_level: power.NoiseLevel) {
  (code, level) = each(("ENL", Int(noise_level)), ("MOP", 400), ("RPM", 100))
  fix = "B1101355206343N00006198WA0058700558"
  track = read_lines(["I013638{code}", "{fix}{(level - 1).zero_pad(3)}", "{fix}{level}"])
  expect engine_in(track, noise_level) == [false, true]
}

test "events can show the engine too" {
  track = read_lines([
    "E110135EON",
    "E110135PEV",
    "B1101355206343N00006198WA0058700558",
    "E110136EOF",
    "B1101365206343N00006198WA0058700558",
  ])
  expect track.fixes.map(fix => fix.is_engine_sensed) == [true, false]
}

test "a damaged fix is skipped and counted" {
  damaged = each(
    "B11013552063",
    "B2501355206343N00006198WA0058700558000",
    "B1101359106343N00006198WA0058700558000",
    "B1101355276343N00006198WA0058700558000",
    "B1101355206343X00006198WA0058700558000",
    "B1101355206343N00006198WA00x8700558000",
    "B1101355206343N00006198WA0058700558",  // The engine's reading is missing.
  )
  track = read_lines(["I013638ENL", damaged, "B1101365206343N00006198WA0058700558000"])
  expect (track.fixes.size, track.damaged_lines) == (1, 1)
}

test "a file that can't be trusted is refused" {
  expect read(each("", "It's a letter.\nBye", "HFDTE310226")) fails :no_date
  expect read_lines(["I023638FXA39"]) fails :bad_extensions
  expect read("I023638FXA39\nHFDTE140626") fails :bad_extensions
  expect read_lines(["B1101350000000N00000000EV0000000000"]) fails :no_fixes
}

test "no damage makes the reader panic" (position: u16, new_byte: u8?) {
  var contents = copy """
    HFDTEDATE:140626,01
    I023638FXA3941ENL
    E110135EON
    B1101359000000N18000000EA0058700558999050
    """.bytes
  index = Int(position) % contents.size
  if new_byte is some(byte) { contents[index] = byte } else { contents.truncate(index) }
  _ = read(contents) catch _ { return }
}
