import random
import ./day { Day }
import ./geo { Vector }
import ./pilot { Pilot, launched, noon }
import ./power { NoiseLevel, usual_noise_level }
import ./track

// Returns what a recorder has of the flight, if it takes no fix after `end`.
fn log_of(pilot: Pilot, name: Str, end: Int, interval: Int = 4) -> Flight {
  Flight.of(name, track.flights(pilot.sampled(interval).filter(fix => fix.time <= end))[0])
}

type Second = Int where 0 <= it < 60
type Interval = Int where 1 <= it <= 8
type Sink = Int where 1 <= it <= 3
type Veer = Int where -90 <= it <= 90

test "however soon a glider climbs after release, its tug's engine isn't in that climb" (
  release: Second,
  veer: Veer,
  sink: Sink,
  logged_after_release: u8,
  wind: i8,
) {
  var glider = Pilot(Vector { east: F64(wind) / 16.0 })
  glider.fly(1800 + release, climb: 0.7, airspeed: 33.0)
  var tug = copy glider
  for edit fix in tug.fixes { fix.is_engine_sensed = true }
  tug.is_engine_on = true
  tug.fly(15, climb: -5.0, airspeed: 33.0, turn: -12.0)
  tug.fly(180, climb: -5.0, airspeed: 33.0)
  end = glider.time + Int(logged_after_release)

  glider.heading += F64(veer)
  glider.fly(48 / sink, climb: -F64(sink))
  glider.circle(6)
  glider.glide(60)
  soared = log_of(glider, "glider", glider.time)
  expect soared.climbs().size == 1
  expect not shows_engine_in(log_of(tug, "tug", end), soared)
}

test "however briefly an engine runs in a climb, the log that heard it shows that" (
  delay: Second,
  start: u8,
  seconds: Second,
  logged_afterward: u8,
  interval: Interval,
  wind: i8,
) {
  var glider = launched(Vector { east: F64(wind) / 16.0 }, noon + delay)
  glider.circle(13)
  glider.glide(300)
  phone = log_of(glider, "phone", glider.time)
  [climb] = phone.climbs() else panic("it climbed once")
  first =
    climb.entry.time + 3 + Int(start) * (climb.exit.time - climb.entry.time - 3 - interval) / 255
  last = first + interval + seconds
  for edit fix in glider.fixes { fix.is_engine_sensed = first <= fix.time < last }
  expect is_better(log_of(glider, "recorder", last + Int(logged_afterward), interval), phone)
}

// Flies for half an hour, with a climb from minute 4 to 6, and others from 10 to 12 and 16 to 18.
fn three_climbs(powered: [Bool]) -> Pilot {
  var glider = launched(Vector { east: 3.0 })
  glider.glide(30)
  for is_powered in powered {
    glider.is_engine_on = is_powered
    glider.circle(5)
    glider.is_engine_on = false
    glider.glide(240)
  }

  glider.glide(480)
  glider
}

type Quarters = Int where 12 <= it < 120  // of a minute

// A recorder that's switched off in the air.
data Recorder { runs_for: Quarters, has_sensor: Bool }

fn Recorder.log(self, name: Str, take glider: Pilot) -> Flight {
  if not @has_sensor { glider = glider.deaf() }
  log_of(glider, name, noon + 15 * @runs_for, interval: 3)
}

// Goes by what the pilot did, and by when each recorder was on.
fn should_replace(ours: Recorder, theirs: Recorder, powered: [Bool]) -> Bool {
  hears = heard_in(ours, theirs, powered)
  if hears != heard_in(theirs, ours, powered) {
    hears
  } else {
    ours.runs_for >= theirs.runs_for + 20
  }
}

fn heard_in(ours: Recorder, theirs: Recorder, powered: [Bool]) -> Bool {
  ours.has_sensor and not theirs.has_sensor and any climb in 0..3 {
    start = 16 + 24 * climb
    powered[climb] and ours.runs_for > start and theirs.runs_for > start + 3
  }
}

fn load_all(edit day: Day, logs: [Flight]) { _ = day.load(in_loading_order(logs)) }

fn names(day: Day) -> List<Text> { day.flights.map(flight => flight.name) }

test "of two logs the better counts, or else the first, in one load or two" (
  first: Recorder,
  second: Recorder,
  powered: [Bool; 3],
) {
  glider = three_climbs(powered)
  logs = [first.log("first", glider), second.log("second", glider)]
  var day = Day()
  for batch in logs.chunks(each(1, 2)) { load_all(edit day, batch) }
  expect names(day) == [if should_replace(second, first, powered) { "second" } else { "first" }]
}

test "a log has to hold five more minutes, and a gap in it holds none" {
  glider = three_climbs([false])
  short = log_of(glider, "short", noon + 420, interval: 3)
  expect is_better(log_of(glider, "long", noon + 720, interval: 3), short)
  expect not is_better(log_of(glider, "long", noon + 717, interval: 3), short)

  var patchy = copy glider
  patchy.fixes.remove_range(500, 860)
  patchy_log = log_of(patchy, "patchy", noon + 1000)
  expect not is_better(patchy_log, short)
  expect is_better(log_of(glider, "whole", noon + 1000), patchy_log)
}

test "if each log hears an engine in a climb of the other, the longer is better" {
  short = log_of(three_climbs([true, false]), "short", noon + 800)
  long = log_of(three_climbs([false, true]), "long", noon + 1400)
  expect shows_engine_in(short, long) and shows_engine_in(long, short)
  expect is_better(long, short) and not is_better(short, long)
  expect is_better(long, as_saved_earlier(short))
}

fn as_saved_last(log: Flight) -> Flight { Flight { ..log, sensor_checksum: none, sensed: none } }

fn as_saved_earlier(log: Flight) -> Flight {
  Flight { ..as_saved_last(log), powered: none, logged_seconds: none }
}

test "an older day's log is kept if it heard an engine, and replaced if it plainly didn't" (
  saved: Recorder,
  later: Recorder,
  powered: [Bool; 3],
) {
  glider = three_climbs(powered)
  is_replaced = is_better(later.log("later", glider), as_saved_earlier(saved.log("saved", glider)))

  // Its marks give its length to within a minute, and can't show if it ended as a climb began.
  extra = later.runs_for - saved.runs_for
  is_plain = (extra <= 16 or extra >= 20)
    and not [16, 40, 64].any(start => start < saved.runs_for < start + 4)
  if heard_in(saved, later, powered) {
    expect not is_replaced
  } else if is_plain or heard_in(later, saved, powered) {
    expect is_replaced == should_replace(later, saved, powered)
  }
}

test "an older day's tug is replaced by its glider, and a log that starts in the climb isn't" {
  var glider = Pilot()
  glider.fly(1200, climb: 0.75, airspeed: 33.0)
  var tug = copy glider
  tug.heading = 180.0
  tug.is_engine_on = true
  tug.fly(each(0, 110), climb: -8.0)
  glider.glide(90)
  glider.circle(10)
  glider.glide(600)
  whole = glider.flight()
  expect is_better(whole, as_saved_earlier(tug.flight()))

  [fragment] = track.flights(glider.fixes[1400..1800], pilot.airfield_height) else panic("it flew")
  expect is_better(whole, Flight.of("part", fragment))
  expect not is_better(whole, as_saved_earlier(Flight.of("part", fragment)))
}

// Each is better than the one before it, and the first is better than the last.
fn ring_of_logs() -> List<Flight> {
  glider = three_climbs([false, false, true])
  var patchy = copy glider
  patchy.fixes.remove_range(700, 940)
  var gapped = copy glider
  gapped.fixes.remove_range(940, 1100)
  [
    Recorder { runs_for: 110, has_sensor: false }.log("phone", glider),
    Recorder { runs_for: 70, has_sensor: true }.log("recorder", patchy),
    Recorder { runs_for: 90, has_sensor: false }.log("spare", gapped),
  ]
}

test "a log that was replaced or turned away stays out, though it beats what counts now" {
  [phone, recorder, spare] = ring_of_logs() else panic("there are three")
  expect is_better(recorder, phone) and is_better(spare, recorder) and is_better(phone, spare)
  var day = Day()
  for log in each([phone, recorder, spare], [recorder, phone, spare]) { load_all(edit day, [log]) }
  before = day.saved()
  expect day.load([Flight { ..phone, name: "renamed" }]) == [:known_as("spare")]
  expect day.saved() == before

  _ = day.forget("spare")
  expect names(day) == ["recorder"]
  _ = day.forget("recorder")
  load_all(edit day, [phone])
  expect names(day) == ["phone"]
}

test "nor does a log that was judged just as that one was, though its noise differs" {
  [phone, recorder, spare] = ring_of_logs() else panic("there are three")
  var day = Day()
  for log in each([phone, recorder, spare], [recorder, phone, spare]) { load_all(edit day, [log]) }
  var glider = three_climbs([false, false, true])
  for edit fix in glider.fixes { fix.noise = 399 }
  twin = Recorder { runs_for: 110, has_sensor: false }.log("twin", glider)
  expect not twin.is_copy_of(phone) and is_better(twin, spare)
  expect day.load([twin]) == [:known_as("spare")]
  expect names(day) == ["spare"]
}

type Pick = Int where 0 <= it < 6
type Picks = List<Pick> where it.size <= 8
type Step = load(Picks) | forget(Pick)
type Steps = List<Step> where it.size <= 24

test "whatever is loaded and forgotten, no flight counts twice, and no log gets a second try" (
  steps: Steps,
) {
  set_time_limit(120s)
  glider = three_climbs([false, false, true])
  [ending] = track.flights(glider.fixes[1200..], pilot.airfield_height) else panic("it flew")
  logs = ring_of_logs() + [
    log_of(glider, "start", noon + 400),
    Flight.of("ending", ending),
    launched(start: noon + 600).flight("other"),
  ]

  var day = Day(), offered = List<Flight>()
  for step in steps {
    match step {
      :load(picks) => {
        load_all(edit day, picks.map(pick => logs[pick]))
        offered.append(picks.map(pick => logs[pick]))
      }
      :forget(pick) => {
        _ = day.forget(logs[pick].name)
        offered.retain(log => not log.is_same_as(logs[pick]))
      }
    }

    for flight in day.flights { expect day.flights.count(one => one.is_same_as(flight)) == 1 }
    var again = copy day
    load_all(edit again, offered)
    expect again == day
  }

  // Nothing is left that could keep a log out.
  for log in logs { _ = day.forget(log.name) }
  expect day == Day()
}

// Returns a recorder's log in parts, which it wrote if it restarted at some seconds after noon.
fn parts_of_log(name: Str, glider: Pilot, restarts: [Int], end: Int) -> List<Flight> {
  edges = [0] + restarts.filter(restart => restart < end) + [end]
  List.filled_by(edges.size - 1, part => {
    fixes = glider.sampled(4).filter(fix => edges[part] <= fix.time - noon < edges[part + 1])
    Flight.of("{name}{part}", track.flights(fixes, pilot.airfield_height)[0])
  })
}

fn chosen(times: [Int; 3], picks: [Bool; 3]) -> List<Int> {
  [0, 1, 2].filter_map(index => if picks[index] { times[index] } else { none })
}

// Loads the logs in any order, with any of them in one load.
fn loaded_anyhow(take logs: List<Flight>, seed: u64) -> Day {
  var rng = random.new(seed), day = Day(), batch = List<Flight>()
  rng.shuffle(edit logs)
  for log in logs {
    batch.push(log)
    if rng.below(2) == 0 { load_all(edit day, replace(edit batch, [])) }
  }

  load_all(edit day, batch)
  day
}

type Climb = Int where 0 <= it < 3

test "the one log that shows an engine counts, with its real thermals, whichever is in parts" (
  powered: Climb,
  restarts: [Bool; 3],
  deaf_restarts: [Bool; 3],
  seed: u64,
) {
  var glider = three_climbs([powered == 0, powered == 1, powered == 2])
  glider.fly(1200, climb: 0.1)
  hearing = parts_of_log("hearing", glider, chosen([380, 890, 1260], restarts), each(1680, 3000))
  glider = glider.deaf()
  deaf = parts_of_log("deaf", glider, chosen([530, 740, 1500], deaf_restarts), 3000)

  day = loaded_anyhow(hearing + deaf, seed)
  expect names(day) == hearing.map(part => part.name)
  expect day.thermals().size == 2

  var again = copy day
  load_all(edit again, deaf + hearing)
  expect again == day
}

test "of two logs that lost only to one that's replaced, just the better comes back" (seed: u64) {
  var glider = three_climbs([false, false, true])
  ending = parts_of_log("hearing", glider, [890], 1800)[1]
  glider = glider.deaf()
  (short, long) = (log_of(glider, "short", noon + 400), log_of(glider, "long", noon + 800))
  var day = loaded_anyhow([short, long, log_of(glider, "whole", noon + 1800)], seed)
  expect day.load([ending]) == [:in_place_of(["whole"])]
  expect names(day) == ["long", "hearing1"]
}

test "a log doesn't come back with a climb in which the replaced one showed an engine" {
  var glider = three_climbs([true, false, false])
  var day = Day()
  load_all(edit day, [log_of(glider, "hearing", noon + 1200)])
  glider = glider.deaf()
  glider.fly(1200, climb: 0.1)
  load_all(edit day, [
    log_of(glider, "deaf", noon + 800),
    parts_of_log("late", glider, [500], 3000)[1],
  ])
  expect names(day) == ["late1"]
}

type Ending = Int where 24 <= it <= 50  // in minutes
data Restarting { restarts: [Bool; 3], is_late: Bool, end: Ending }

test "however three recorders restart, the real thermals count, and the powered climb doesn't" (
  powered: Climb,
  recorders: [Restarting; 3],
  has_second_sensor: Bool,
  are_alike: Bool,
  seed: u64,
) {
  var glider = three_climbs([powered == 0, powered == 1, powered == 2]), logs = List<Flight>()
  glider.fly(1200, climb: 0.1)
  for index, recorder in recorders {
    if index > Int(has_second_sensor) { glider = glider.deaf() }

    if not are_alike {
      for edit fix in glider.fixes { fix.at = fix.at.moved(Vector { east: 10.0 }) }
    }

    times = if recorder.is_late { [530, 890, 1260] } else { [380, 740, 1260] }
    logs.append(
      parts_of_log("{index}-", glider, chosen(times, recorder.restarts), 60 * recorder.end)
    )
  }

  day = loaded_anyhow(logs, seed)
  expect day.thermals().all(found => (found.start - noon) / 360 != powered)

  // Parts that no engine tells apart go by length, which can leave minutes out. That's so if two
  // logs show it, or if a part has lost the one before it, for being just like another recorder's.
  if not has_second_sensor and not are_alike { expect day.thermals().size == 2 }
}

test "a part that shares little with the better log gives way too, until that's forgotten" {
  var glider = three_climbs([true, false, false])
  glider.fly(1200, climb: 0.1)
  hearing = log_of(glider, "hearing", noon + 1500)
  glider = glider.deaf()
  deaf = parts_of_log("deaf", glider, [1260], 3000)
  expect not deaf[1].is_same_as(hearing)

  var day = Day()
  load_all(edit day, deaf)
  before = day.saved()
  expect day.load([hearing]) == [:in_place_of(["deaf0", "deaf1"])]
  expect day.load(deaf) == [:known_as("hearing"), :known_as("hearing")]
  _ = day.forget("hearing")
  expect day.saved() == before

  // Until the first part is loaded, nothing shows that the second is worse.
  day = Day()
  load_all(edit day, [hearing, deaf[1]])
  expect names(day) == ["hearing", "deaf1"]
  expect day.load([deaf[0]]) == [:known_as("hearing")]
  expect names(day) == ["hearing"]
}

test "so does a part with the powered climb, if it's the only one that's loaded" (seed: u64) {
  var glider = three_climbs([false, false, true])
  glider.fly(1200, climb: 0.1)
  hearing = log_of(glider, "hearing", noon + 1260)
  glider = glider.deaf()
  ending = parts_of_log("deaf", glider, [890], 3000)[1]
  expect not ending.is_same_as(hearing)
  expect names(loaded_anyhow([hearing, ending], seed)) == ["hearing"]
}

test "forgetting a log gives no second try to one that only touched it, and lost to another" {
  glider = three_climbs([false, false, false])
  ending = parts_of_log("ending", glider, [1200], 1800)[1]
  short = log_of(glider, "short", noon + 1350)
  var day = Day()
  for log in [ending, log_of(glider, "whole", noon + 1800), short] { load_all(edit day, [log]) }
  _ = day.forget(ending.name)
  before = day.saved()
  expect day.load([short]) == [:known_as("whole")]
  expect day.saved() == before
}

test "no level lets the noise of a log in parts outweigh an engine's own sensor" (seed: u64) {
  var glider = three_climbs([false, false])
  for edit fix in glider.fixes[600..720] { fix.noise = 200 }
  noisy = [glider.fixes[..480], glider.fixes[480..]].map(fixes => {
    Flight.of("noisy", track.flights(fixes, pilot.airfield_height)[0], 100)
  })

  sensed = electric_log("sensed", has_sensor: true, 40, usual_noise_level, end: 800)
  expect names(loaded_anyhow(noisy + [sensed], seed)) == ["sensed"]
}

type Noise = Int where 0 <= it <= 999

// What a recorder's sensors read during a flight's one climb. All such logs have the same track.
data Sensors { noise: Noise, is_engine_on: Bool = false }

fn Sensors.log(self, name: Str, level: NoiseLevel) -> Flight {
  var glider = launched()
  start = glider.fixes.size
  glider.is_engine_on = @is_engine_on
  glider.circle(5)
  for edit fix in glider.fixes[start..] { fix.noise = @noise }
  glider.is_engine_on = false
  glider.glide(90)
  Flight.of(name, track.flights(glider.fixes)[0], level)
}

test "a log that's loaded again at any level changes nothing, whatever became of it" (
  logs: [(Sensors, NoiseLevel); 3],
  later_level: NoiseLevel,
) {
  var day = Day()
  for index, (sensors, level) in logs { load_all(edit day, [sensors.log("{index}", level)]) }
  before = day.saved()
  level = each(later_level, 100, 400, 999)
  load_all(edit day, logs.map(((sensors, _)) => sensors.log("again", level)))
  expect day.saved() == before
}

test "nor does one that an earlier release saved" (sensors: Sensors, drawn: NoiseLevel) {
  log = sensors.log("saved", usual_noise_level)
  var day = Day()
  load_all(edit day, [each(as_saved_last(log), as_saved_earlier(log))])
  before = day.saved()
  expect day.load([sensors.log("again", each(drawn, 100, 999))]) == [:known_as("saved")]
  expect day.saved() == before
}

test "another log of the very same track is no copy, and wins if its own level shows an engine" (
  first: Sensors,
  second: Sensors,
  levels: [NoiseLevel; 2],
) {
  var day = Day()
  load_all(edit day, [first.log("first", levels[0])])
  load_all(edit day, [second.log("second", levels[1])])
  first_hears = first.is_engine_on or first.noise >= levels[0]
  second_hears = second.is_engine_on or second.noise >= levels[1]
  is_replaced = first != second and second_hears and not first_hears
  expect names(day) == [if is_replaced { "second" } else { "first" }]
}

test "at any level, an engine's own sensor replaces an earlier release's log that was deaf to it" {
  deaf = Sensors { noise: 30 }.log("deaf", usual_noise_level)
  var day = Day()
  load_all(edit day, [each(as_saved_last(deaf), as_saved_earlier(deaf))])
  recorder = Sensors { noise: 30, is_engine_on: true }.log("recorder", each(100, 400, 999))
  expect day.load([recorder]) == [:in_place_of(["deaf"])]
}

// A quiet engine runs in the first of two climbs, and the cockpit is noisy in the second.
fn electric_log(name: Str, has_sensor: Bool, noise: Int, level: NoiseLevel, end: Int) -> Flight {
  var glider = three_climbs([has_sensor, false])
  for edit fix in glider.fixes[600..720] { fix.noise = noise }
  Flight.of(name, track.flights(glider.fixes[..end])[0], level)
}

test "no level lets a longer log's noise outweigh an engine's own sensor" (
  noises: [Noise; 2],
  levels: [NoiseLevel; 2],
) {
  (short_level, long_level) = each((levels[0], levels[1]), (999, 400), (400, 100))
  var short = electric_log("short", has_sensor: true, noises[0], short_level, end: 800)
  var long = electric_log("long", has_sensor: false, noises[1], long_level, end: 1400)
  if short_level == 400 and long_level == 400 { return }  // No level was given.

  // The last release didn't save which sign an engine gave.
  if each(false, true) {
    if short_level == 400 { short = as_saved_last(short) }
    if long_level == 400 { long = as_saved_last(long) }
  }

  var day = Day()
  for log in each([short, long], [long, short]) { load_all(edit day, [log]) }
  expect names(day) == ["short"]
}

test "with no level given, or noise in both, length still settles such a tie" {
  long = electric_log("long", has_sensor: false, 550, usual_noise_level, end: 1400)
  expect is_better(long, electric_log("short", has_sensor: true, 40, usual_noise_level, end: 800))

  var glider = three_climbs([false, false])
  for edit fix in glider.fixes[240..360] { fix.noise = 800 }
  short = Flight.of("short", track.flights(glider.fixes[..800])[0], 700)
  expect shows_engine_in(short, long) and is_better(long, short)
}
