// What the tests of commands share. They run the real main on a simulated machine.
import server/scenarios { run_command }
import /src/main
import /src/pilot { Pilot, launched, noon }

// Runs a test's commands on a machine that has these logs, and no memory yet.
pub fn with_logs(logs: [(Str, [u8])], scene: fn()) {
  scenarios.run(main.main, autostart: false, files: logs, scene)
}

// Returns what a command prints, which has to succeed with no warning.
pub fn output_of(command: Str) -> Text {
  result = run_command(command)
  expect (result.exit_code, result.stderr) == (0, "")
  result.stdout
}

pub fn load_all(logs: [(Str, [u8])]) -> Text {
  output_of("load {logs.map(((name, _)) => name).join(" ")}")
}

pub const saved_day = "thermal-memory/2026-06-14.day"

// Glides north from the airfield in still air, and may climb 10 km out, at 52.2748,-0.1112.
pub fn flown(start: Int, turns: Int) -> Pilot {
  var glider = launched(start: start)
  glider.glide(172)
  glider.circle(turns)
  glider.glide(120)
  glider
}

const a_log = flown(noon, turns: 6).igc(4)
const b_log = flown(noon + 60, turns: 4).igc(4)
const sled_log = flown(noon + 1800, turns: 0).igc(4)

// These are of one day, and a and b share a thermal.
pub const three_flights: [(Str, [u8])] = [
  ("a.igc", a_log.bytes),
  ("b.igc", b_log.bytes),
  ("sled.igc", sled_log.bytes),
]

// Two days' logs, from a ticket. One source is on the corner of four cells, and there are two more
// to the west.
pub const corner_logs = embed "../../test/corner/"
pub const corner_forecast = "--wind 270/3 --time 13:00"
