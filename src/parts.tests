import ./flight { Mark }
import ./geo { Vector }
import ./pilot { airfield, launched }

// A log from one minute up to another, of a glider that's this far north of the airfield.
fn log_of(name: Str, first: Int, end: Int, north: F64 = 0.0) -> Flight {
  at = airfield.moved(Vector { north })
  marks = List.filled_by(end - first, index => Mark { minute: first + index, at })
  Flight { ..launched().flight(name), takeoff: 60 * first, marks }
}

// Returns the names of each whole log's parts, which can't depend on the order that they come in.
fn names(logs: [Flight]) -> List<Text> {
  expect joined(logs.reversed()) == joined(logs)
  joined(logs).map(whole => whole.parts.map(part => part.name).join(" "))
}

test "parts are joined only if another log ties them to one flight" {
  (one, two) = (log_of("a1", 0, 13), log_of("a2", 13, 54))
  expect names([one, two]) == ["a1", "a2"]
  expect names([one, two, log_of("b", 0, 15)]) == ["a1 a2", "b"]
  expect names([one, two, log_of("b", 0, 14)]) == ["a1", "b", "a2"]
  expect names([one, two, log_of("b", 0, 30, north: 500.0)]) == ["a1", "b", "a2"]
}

test "two logs that are both in parts are told apart by their overlaps" {
  expect names([
    log_of("a1", 0, 13),
    log_of("a2", 15, 54),
    log_of("b1", 0, 20),
    log_of("b2", 21, 30),
  ]) == ["a1 a2", "b1 b2"]
}

test "a part continues its own file, or else the log that ended last" {
  starts = [log_of("a", 0, 10), log_of("b", 0, 12), log_of("c", 0, 60)]
  expect names(starts + [log_of("next", 13, 60)]) == ["a", "b next", "c"]
  expect names(starts + [log_of("a", 13, 60)]) == ["a a", "b", "c"]
}
