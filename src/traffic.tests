// Draws a day's traffic over one cell, and checks what each forecast makes of it.
import bytes
import random
import ./air { Wind }
import ./circling { Circling, Sample }
import ./day { Day }
import ./flight { Flight, Mark }
import ./geo { Vector }
import ./outlook { Forecast, Outlook }
import ./pilot { airfield, launched, noon }
import ./thermal

// The places are 400 m apart in still air, so only the two at the ends aren't close.
type Place = Int where -1 <= it <= 1
type Minute = Int where 0 <= it < 24 * 60
type Wait = Int where 0 <= it <= 14
type Stay = Int where 1 <= it <= 14

// A glider starts to climb this many minutes after the one before it did.
data Arrival { wait: Wait, stay: Stay, place: Place }
type Arrivals = List<Arrival> where it.size <= 24

// Its times are in minutes after noon.
data Visit { number: Int, start: Int, end: Int, place: Int }

fn visits_of(first: Minute, arrivals: [Arrival]) -> List<Visit> {
  var visits = List<Visit>(), start: Int = first
  for number, arrival in arrivals {
    start += arrival.wait
    visits.push(Visit { number, start, end: start + arrival.stay, place: arrival.place })
  }

  visits
}

fn flights_of(visits: [Visit]) -> List<Flight> {
  any_flight = launched().flight()
  visits.map(visit => {
    at = airfield.moved(Vector { north: 400.0 * F64(visit.place) })
    entry = Sample { time: noon + 60 * visit.start, at, height: 500 }
    exit = Sample { time: noon + 60 * visit.end, at, height: 500 + 60 * (visit.end - visit.start) }
    Flight {
      ..any_flight,
      name: visit.number.zero_pad(2),
      marks: [Mark { minute: visit.number, at }],
      circlings: [Circling { entry, exit }],
      glides: [],
    }
  })
}

fn day_of(visits: [Visit]) -> Day {
  var day = Day()
  expect day.load(flights_of(visits)).all(entry => entry.outcome is :added)
  day
}

// Returns how many thermals a forecast finds in the cell.
fn credited(day: Day, hour: Int) -> Int {
  var outlook = Outlook(Forecast { wind: Wind { from_degrees: 0, knots: 0 }, hour })
  outlook.add_day(day.counts)
  outlook.record(airfield.cell()).count.thermals
}

fn Visit.starts_around(self, hour: Int) -> Bool {
  (@start - 60 * (hour - 13)).floor_mod(24 * 60) < 3 * 60
}

fn Visit.is_close_to(self, other: Visit, minutes: Int = 10) -> Bool {
  (@place - other.place).abs() <= 1 and max(@start, other.start) - min(@end, other.end) <= minutes
}

// These two are a slow model, written from the rules' words.
fn model_gaggles(visits: [Visit]) -> List<List<Visit>> {
  var gaggles = List<List<Visit>>(), left = copy visits
  while not left.is_empty() {
    var gaggle: List<Visit> = [left.remove(0)]
    while left.find_where(visit => gaggle.any(other => visit.is_close_to(other, minutes: 0)))
        is some(index) {
      gaggle.push(left.remove(index))
    }

    gaggles.push(gaggle)
  }

  gaggles
}

fn model_thermals(visits: [Visit]) -> List<List<Visit>> {
  var thermals = List<List<Visit>>()
  for gaggle in model_gaggles(visits) {
    joined = thermals.find_where(earlier => {
      gaggle[0].start - earlier[0].start <= 10
        and gaggle.any(visit => earlier.any(other => visit.is_close_to(other)))
    })

    if joined is some(index) { thermals[index].extend(gaggle) } else { thermals.push(gaggle) }
  }

  thermals
}

test "the thermals are the model's" (arrivals: Arrivals) {
  visits = visits_of(0, arrivals)
  day = day_of(visits)
  found = if day.air() is some(day_air) { thermal.thermals(day.flights(), day_air) } else { [] }
  expect found.map(one => (one.start, one.end, one.gliders)) == model_thermals(visits).map(one => {
    end = one.map(visit => visit.end).max() else panic("a thermal has a climb")
    (noon + 60 * one[0].start, noon + 60 * end, Int(one.size))
  })
}

test "each forecast counts the model's thermals" (first: Minute, arrivals: Arrivals) {
  visits = visits_of(first, arrivals)
  (day, thermals) = (day_of(visits), model_thermals(visits))
  for hour in 0..24 {
    expect credited(day, hour) == thermals.count(one => one.any(visit => visit.starts_around(hour)))
  }
}

test "every climb's hour is credited, and no gaggle counts twice" (
  first: Minute,
  arrivals: Arrivals,
) {
  visits = visits_of(first, arrivals)
  (day, gaggles) = (day_of(visits), model_gaggles(visits))
  for hour in 0..24 {
    around = gaggles.count(gaggle => gaggle.any(visit => visit.starts_around(hour)))
    expect min(around, 1) <= credited(day, hour) <= around
  }
}

test "neither the order of loading nor its batches decide a tie" (arrivals: Arrivals, seed: u64) {
  // The flights all take off together, and share two names.
  var flights = flights_of(visits_of(0, arrivals)), rng = random.new(seed)
  for edit flight in flights { flight.name = "{rng.below(2)}.igc" }
  var at_once = Day(), piecemeal = Day()
  _ = at_once.load(flights)
  rng.shuffle(edit flights)
  for batch in flights.chunks(1 + rng.below(4)) { _ = piecemeal.load(batch) }
  expect bytes.encode(piecemeal) == bytes.encode(at_once)
}
