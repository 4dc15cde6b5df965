import ./circling
import ./geo { Point, Vector }
import ./pilot { launched, noon }
import ./recorders { outcomes_of }
import ./report
import ./track

fn flown(name: Str, delay: Int, turns: Int, interval: Int = 2) -> Flight {
  var glider = launched(Vector { east: 5.0 }, noon + delay)
  glider.glide(60)
  glider.circle(turns)
  glider.glide(200)
  glider.flight(name, interval)
}

fn loaded(batches: [List<Flight>]) -> Day {
  var day = Day()
  for batch in batches { _ = day.load(batch) }
  day
}

fn thermal_count(day: Day) -> Int { day.counts.by_slot.values().sum(count => count.thermals) }

test "a flight that's loaded again changes nothing, under any name or from another recorder" {
  first = flown("a", delay: 0, turns: 6)
  again = flown("copy", delay: 0, turns: 6, interval: each(2, 5))
  var day = Day()
  expect outcomes_of(day.load([first, again])) == [:added, :known_as("a")]
  expect bytes.encode(Day { ..day, logbook: Logbook.of(day.flights(), []) })
    == bytes.encode(loaded([[first]]))

  before = bytes.encode(day)
  expect outcomes_of(day.load([again, first])) == [:known_as("a"), :known_as("a")]
  expect bytes.encode(day) == before
}

test "a day reads back exactly as it was saved" {
  var day = loaded([[flown("a", delay: 0, turns: 6)]])
  day.report_wind(Wind { from_degrees: 5, knots: 7 })
  expect bytes.try_decode<Day>(bytes.encode(day)) == day
}

// The second rules saved these for `demo/season.py logs 1 16 20`. The first is from an early
// release, and has three sets of circles whose winds are far from the rest.
const second_rules_day: [u8] = embed "../test/second-rules.day"
const agreeing_day: [u8] = embed "../test/second-rules-agreeing.day"

test "a saved day keeps its counts if its circles all agree, and is counted afresh if they don't" {
  (saved, is_kept) = each((agreeing_day, true), (second_rules_day, false))
  day = Day.read(saved) else panic("a saved day has to stay readable")
  expect day.flights().size == 16
  expect day.counts == counts_for(day.flights(), day.reported_wind)
  expect (day.counts == decode(saved)?.counts) == is_kept
}

// The third rules saved this for those logs and test/front/. When `current_rules` is raised, put a
// day that the new rules saved beside these, and test them all.
const saved_club_day: [u8] = embed "../test/third-rules.day"

test "the way that flights are counted can't change unless current_rules is raised" {
  day = Day.read(saved_club_day) else panic("a saved day has to stay readable")
  expect day.flights().size == 21
  expect day.counts == counts_for(day.flights(), day.reported_wind)
  expect decode(saved_club_day)?.rules == current_rules
}

test "a day is damaged if its thermals started nowhere on Earth" {
  day = loaded([[flown("a", delay: 0, turns: 6)]])
  count = day.counts.by_slot.values().first_where(one => one.thermals == 1) else panic("a climbed")
  var saved = day.saved()
  expect Day.read(saved) == day

  // The latitude's bytes end with its highest.
  latitude = bytes.encode(count.total_latitude)
  at = saved.find_bytes(latitude) else panic("it was saved")
  saved[at + latitude.size - 1] = 0x7f
  expect Day.read(saved) is none
}

test "whatever a day with no checksum holds, it's refused or can be shown" (
  takeoff: Int?,
  circlings: List<circling.Circling>,
  glide: List<circling.Sample>,
) {
  var flight = flown("a", delay: 0, turns: 6)
  flight.takeoff = takeoff else flight.takeoff
  flight.circlings.extend(circlings)
  flight.glides.push(glide)
  read = Day.read(bytes.encode(DayV1 { flights: [flight] }))
  expect read is not none or takeoff is not none or circlings.size + glide.size > 0
  if read is some(day) {
    expect report.flying_day(flight.date, day).contains("Gliders")
  }
}

test "a late flight joins the thermal that it shared" {
  day = loaded([[flown("a", delay: 0, turns: 6)], [flown("b", delay: 60, turns: 4)]])
  expect (day.flights().size, thermal_count(day)) == (2, 1)
}

test "a flight that never circled is counted once another shows the wind" {
  (straight, circled) = (flown("a", delay: 3600, turns: 0), flown("b", delay: 0, turns: 6))
  expect loaded([[straight]]).counts == Counts {}
  expect loaded([[straight], [circled]]).counts.by_slot
    .any((slot, _) => slot.conditions.hours == [13])
}

type Pick = Int where 0 <= it < 4

test "neither order, batches nor repeats change what's saved" (batches: List<List<Pick>>) {
  flights = [flown("a", 0, 6), flown("b", 40, 4), flown("c", 1500, 0), flown("d", 1800, 3)]
  picked = Set.of(batches.flat_map(batch => batch)).keys().sorted()
  piecemeal = loaded(batches.map(batch => batch.map(pick => flights[pick])))
  expect bytes.encode(piecemeal) == bytes.encode(loaded([picked.map(pick => flights[pick])]))
}

test "nor does the order of two flights with one name that took off together" {
  var beside = launched(Vector { east: 5.0 }, from: Vector { east: 400.0 })
  beside.glide(60)
  beside.circle(6)
  beside.glide(200)
  (first, second) = (flown("a", delay: 0, turns: 6), beside.flight("a"))
  expect loaded([[first], [second]]).counts == loaded([[second], [first]]).counts
}

type Move =
  | fly(seconds: u8, climb: i8, airspeed: u8, turn: i8)
  | circle
  | wait
  | skip(seconds: i16)
  | jump(to: Point)

test "no track, however wild, stops a load or counts twice" (
  wind_east: i8,
  start: Point,
  moves: List<Move>,
) {
  var glider = launched(Vector { east: F64(wind_east) / 4.0 })
  for move in moves.first_items(8) {
    match move {
      :fly(seconds, climb, airspeed, turn) => {
        glider.fly(seconds, F64(climb) / 4.0, F64(airspeed) / 2.0, F64(turn))
      }
      :circle => glider.circle(4)
      :wait => glider.wait(20)
      :skip(seconds) => glider.time += seconds
      :jump(to) => glider.position = pilot.airfield.offset_to(to)
    }
  }

  // Moves the whole track, which may put it over a pole or the 180th meridian.
  var log = glider.fixes.sorted_by(fix => fix.time)
  for edit fix in log { fix.at = start.moved(pilot.airfield.offset_to(fix.at)) }
  flights = track.flights(log, fallback_ground: 0).map(fixes => Flight.of("wild", fixes))
  expect flights.all(flight => older_days.is_possible(flight))
  expect loaded([flights, flights]) == loaded([flights])
}
