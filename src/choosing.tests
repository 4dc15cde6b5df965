// Which of a flight's logs a Day counts, as they're loaded and forgotten.
import random
import ./day { Day }
import ./flight { Flight }
import ./geo { Vector }
import ./pilot { launched, noon }
import ./power { NoiseLevel, usual_noise_level }
import ./recorders {
  Noise, Recorder, electric_log, log_of, outcomes_of, parts_of_log, saved_before_levels,
  saved_before_replacing, should_replace, three_climbs,
}
import ./recording { is_better_alone }
import ./track

fn names(day: Day) -> List<Text> { day.flights().map(flight => flight.name) }

test "of two logs the better counts, or else the first, in one load or two" (
  first: Recorder,
  second: Recorder,
  powered: [Bool; 3],
) {
  glider = three_climbs(powered)
  logs = [first.log("first", glider), second.log("second", glider)]
  var day = Day()
  for batch in logs.chunks(each(1, 2)) { _ = day.load(batch) }
  expect names(day) == [if should_replace(second, first, powered) { "second" } else { "first" }]
}

// Each is better than the one before it, and the first is better than the last.
fn ring_of_logs() -> List<Flight> {
  glider = three_climbs([false, false, true])
  var patchy = copy glider
  patchy.fixes.remove_range(700, 940)
  var gapped = copy glider
  gapped.fixes.remove_range(940, 1100)
  [
    Recorder { runs_for: 110, has_sensor: false }.log("phone", glider),
    Recorder { runs_for: 70, has_sensor: true }.log("recorder", patchy),
    Recorder { runs_for: 90, has_sensor: false }.log("spare", gapped),
  ]
}

test "a log that was replaced or turned away stays out, though it beats what counts now" {
  [phone, recorder, spare] = ring_of_logs() else panic("there are three")
  expect is_better_alone(recorder, phone)
    and is_better_alone(spare, recorder)
    and is_better_alone(phone, spare)
  var day = Day()
  for log in each([phone, recorder, spare], [recorder, phone, spare]) { _ = day.load([log]) }
  before = day.saved()
  expect outcomes_of(day.load([Flight { ..phone, name: "renamed" }])) == [:known_as("spare")]
  expect day.saved() == before

  _ = day.forget("spare")
  expect names(day) == ["recorder"]
  _ = day.forget("recorder")
  _ = day.load([phone])
  expect names(day) == ["phone"]
}

test "nor does a log that was judged just as that one was, though its noise differs" {
  [phone, recorder, spare] = ring_of_logs() else panic("there are three")
  var day = Day()
  for log in each([phone, recorder, spare], [recorder, phone, spare]) { _ = day.load([log]) }
  var glider = three_climbs([false, false, true])
  for edit fix in glider.fixes { fix.noise = 399 }
  twin = Recorder { runs_for: 110, has_sensor: false }.log("twin", glider)
  expect not twin.fingerprint().is_copy_of(phone.fingerprint()) and is_better_alone(twin, spare)
  expect outcomes_of(day.load([twin])) == [:known_as("spare")]
  expect names(day) == ["spare"]
}

type Pick = Int where 0 <= it < 6
type Picks = List<Pick> where it.size <= 8
type Step = load(Picks) | forget(Pick)
type Steps = List<Step> where it.size <= 24

test "whatever is loaded and forgotten, no flight counts twice, and no log gets a second try" (
  steps: Steps,
) {
  set_time_limit(120s)
  glider = three_climbs([false, false, true])
  [ending] = track.flights(glider.fixes[1200..], pilot.airfield_height) else panic("it flew")
  logs = ring_of_logs() + [
    log_of(glider, "start", noon + 400),
    Flight.of("ending", ending),
    launched(start: noon + 600).flight("other"),
  ]

  var day = Day(), offered = List<Flight>()
  for step in steps {
    match step {
      :load(picks) => {
        _ = day.load(picks.map(pick => logs[pick]))
        offered.append(picks.map(pick => logs[pick]))
      }
      :forget(pick) => {
        _ = day.forget(logs[pick].name)
        offered.retain(log => not log.is_same_as(logs[pick]))
      }
    }

    for flight in day.flights() {
      expect day.flights().count(one => one.is_same_as(flight)) == 1
    }

    var again = copy day
    _ = again.load(offered)
    expect again == day
  }

  // Nothing is left that could keep a log out.
  for log in logs { _ = day.forget(log.name) }
  expect day == Day()
}

fn chosen(times: [Int; 3], picks: [Bool; 3]) -> List<Int> {
  [0, 1, 2].filter_map(index => if picks[index] { times[index] } else { none })
}

// Loads the logs in any order, with any of them in one load.
fn loaded_anyhow(take logs: List<Flight>, seed: u64) -> Day {
  var rng = random.new(seed), day = Day(), batch = List<Flight>()
  rng.shuffle(edit logs)
  for log in logs {
    batch.push(log)
    if rng.below(2) == 0 { _ = day.load(replace(edit batch, [])) }
  }

  _ = day.load(batch)
  day
}

type Climb = Int where 0 <= it < 3

test "the one log that shows an engine counts, with its real thermals, whichever is in parts" (
  powered: Climb,
  restarts: [Bool; 3],
  deaf_restarts: [Bool; 3],
  seed: u64,
) {
  var glider = three_climbs([powered == 0, powered == 1, powered == 2])
  glider.fly(1200, climb: 0.1)
  hearing = parts_of_log("hearing", glider, chosen([380, 890, 1260], restarts), each(1680, 3000))
  glider = glider.deaf()
  deaf = parts_of_log("deaf", glider, chosen([530, 740, 1500], deaf_restarts), 3000)

  day = loaded_anyhow(hearing + deaf, seed)
  expect names(day) == hearing.map(part => part.name)
  expect day.thermals().size == 2

  var again = copy day
  _ = again.load(deaf + hearing)
  expect again == day
}

test "of two logs that lost only to one that's replaced, just the better comes back" (seed: u64) {
  var glider = three_climbs([false, false, true])
  ending = parts_of_log("hearing", glider, [890], 1800)[1]
  glider = glider.deaf()
  (short, long) = (log_of(glider, "short", noon + 400), log_of(glider, "long", noon + 800))
  var day = loaded_anyhow([short, long, log_of(glider, "whole", noon + 1800)], seed)
  expect outcomes_of(day.load([ending])) == [:in_place_of(["whole"])]
  expect names(day) == ["long", "hearing1"]
}

test "a log doesn't come back with a climb in which the replaced one showed an engine" {
  var glider = three_climbs([true, false, false])
  var day = Day()
  _ = day.load([log_of(glider, "hearing", noon + 1200)])
  glider = glider.deaf()
  glider.fly(1200, climb: 0.1)
  _ = day.load([log_of(glider, "deaf", noon + 800), parts_of_log("late", glider, [500], 3000)[1]])
  expect names(day) == ["late1"]
}

type Ending = Int where 24 <= it <= 50  // in minutes
data Restarting { restarts: [Bool; 3], is_late: Bool, end: Ending }

test "however three recorders restart, the real thermals count, and the powered climb doesn't" (
  powered: Climb,
  recorders: [Restarting; 3],
  has_second_sensor: Bool,
  are_alike: Bool,
  seed: u64,
) {
  var glider = three_climbs([powered == 0, powered == 1, powered == 2]), logs = List<Flight>()
  glider.fly(1200, climb: 0.1)
  for index, recorder in recorders {
    if index > Int(has_second_sensor) { glider = glider.deaf() }

    if not are_alike {
      for edit fix in glider.fixes { fix.at = fix.at.moved(Vector { east: 10.0 }) }
    }

    times = if recorder.is_late { [530, 890, 1260] } else { [380, 740, 1260] }
    logs.append(
      parts_of_log("{index}-", glider, chosen(times, recorder.restarts), 60 * recorder.end)
    )
  }

  day = loaded_anyhow(logs, seed)
  expect day.thermals().all(found => (found.start - noon) / 360 != powered)

  // Parts that no engine tells apart go by length, which can leave minutes out. That's so if two
  // logs show it, or if a part has lost the one before it, for being just like another recorder's.
  if not has_second_sensor and not are_alike { expect day.thermals().size == 2 }
}

test "a part that shares little with the better log gives way too, until that's forgotten" {
  var glider = three_climbs([true, false, false])
  glider.fly(1200, climb: 0.1)
  hearing = log_of(glider, "hearing", noon + 1500)
  glider = glider.deaf()
  deaf = parts_of_log("deaf", glider, [1260], 3000)
  expect not deaf[1].is_same_as(hearing)

  var day = Day()
  _ = day.load(deaf)
  before = day.saved()
  expect outcomes_of(day.load([hearing])) == [:in_place_of(["deaf0", "deaf1"])]
  expect outcomes_of(day.load(deaf)) == [:known_as("hearing"), :known_as("hearing")]
  _ = day.forget("hearing")
  expect day.saved() == before

  // Until the first part is loaded, nothing shows that the second is worse.
  day = Day()
  _ = day.load([hearing, deaf[1]])
  expect names(day) == ["hearing", "deaf1"]
  expect outcomes_of(day.load([deaf[0]])) == [:known_as("hearing")]
  expect names(day) == ["hearing"]
}

test "so does a part with the powered climb, if it's the only one that's loaded" (seed: u64) {
  var glider = three_climbs([false, false, true])
  glider.fly(1200, climb: 0.1)
  hearing = log_of(glider, "hearing", noon + 1260)
  glider = glider.deaf()
  ending = parts_of_log("deaf", glider, [890], 3000)[1]
  expect not ending.is_same_as(hearing)
  expect names(loaded_anyhow([hearing, ending], seed)) == ["hearing"]
}

test "forgetting a log gives no second try to one that only touched it, and lost to another" {
  glider = three_climbs([false, false, false])
  ending = parts_of_log("ending", glider, [1200], 1800)[1]
  short = log_of(glider, "short", noon + 1350)
  var day = Day()
  for log in [ending, log_of(glider, "whole", noon + 1800), short] { _ = day.load([log]) }
  _ = day.forget(ending.name)
  before = day.saved()
  expect outcomes_of(day.load([short])) == [:known_as("whole")]
  expect day.saved() == before
}

test "no level lets the noise of a log in parts outweigh an engine's own sensor" (seed: u64) {
  var glider = three_climbs([false, false])
  for edit fix in glider.fixes[600..720] { fix.noise = 200 }
  noisy = [glider.fixes[..480], glider.fixes[480..]].map(fixes => {
    Flight.of("noisy", track.flights(fixes, pilot.airfield_height)[0], 100)
  })

  sensed = electric_log("sensed", has_sensor: true, 40, usual_noise_level, end: 800)
  expect names(loaded_anyhow(noisy + [sensed], seed)) == ["sensed"]
}

// What a recorder's sensors read during a flight's one climb. All such logs have the same track.
data Sensors { noise: Noise, is_engine_on: Bool = false }

fn Sensors.log(self, name: Str, level: NoiseLevel) -> Flight {
  var glider = launched()
  start = glider.fixes.size
  glider.is_engine_on = @is_engine_on
  glider.circle(5)
  for edit fix in glider.fixes[start..] { fix.noise = @noise }
  glider.is_engine_on = false
  glider.glide(90)
  Flight.of(name, track.flights(glider.fixes)[0], level)
}

test "a log that's loaded again at any level changes nothing, whatever became of it" (
  logs: [(Sensors, NoiseLevel); 3],
  later_level: NoiseLevel,
) {
  var day = Day()
  for index, (sensors, level) in logs { _ = day.load([sensors.log("{index}", level)]) }
  before = day.saved()
  level = each(later_level, 100, 400, 999)
  _ = day.load(logs.map(((sensors, _)) => sensors.log("again", level)))
  expect day.saved() == before
}

test "nor does one that an earlier release saved" (sensors: Sensors, drawn: NoiseLevel) {
  log = sensors.log("saved", usual_noise_level)
  var day = Day()
  _ = day.load([each(saved_before_levels(log), saved_before_replacing(log))])
  before = day.saved()
  expect outcomes_of(day.load([sensors.log("again", each(drawn, 100, 999))]))
    == [:known_as("saved")]
  expect day.saved() == before
}

test "another log of the very same track is no copy, and wins if its own level shows an engine" (
  first: Sensors,
  second: Sensors,
  levels: [NoiseLevel; 2],
) {
  var day = Day()
  _ = day.load([first.log("first", levels[0])])
  _ = day.load([second.log("second", levels[1])])
  first_hears = first.is_engine_on or first.noise >= levels[0]
  second_hears = second.is_engine_on or second.noise >= levels[1]
  is_replaced = first != second and second_hears and not first_hears
  expect names(day) == [if is_replaced { "second" } else { "first" }]
}

test "at any level, an engine's own sensor replaces an earlier release's log that was deaf to it" {
  deaf = Sensors { noise: 30 }.log("deaf", usual_noise_level)
  var day = Day()
  _ = day.load([each(saved_before_levels(deaf), saved_before_replacing(deaf))])
  recorder = Sensors { noise: 30, is_engine_on: true }.log("recorder", each(100, 400, 999))
  expect outcomes_of(day.load([recorder])) == [:in_place_of(["deaf"])]
}

test "no level lets a longer log's noise outweigh an engine's own sensor" (
  noises: [Noise; 2],
  levels: [NoiseLevel; 2],
) {
  (short_level, long_level) = each((levels[0], levels[1]), (999, 400), (400, 100))
  var short = electric_log("short", has_sensor: true, noises[0], short_level, end: 800)
  var long = electric_log("long", has_sensor: false, noises[1], long_level, end: 1400)
  if short_level == 400 and long_level == 400 { return }  // No level was given.

  // Before there were levels, a day didn't save which sign an engine gave.
  if each(false, true) {
    if short_level == 400 { short = saved_before_levels(short) }
    if long_level == 400 { long = saved_before_levels(long) }
  }

  var day = Day()
  for log in each([short, long], [long, short]) { _ = day.load([log]) }
  expect names(day) == ["short"]
}
