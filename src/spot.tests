import ./air { Degrees, Wind }
import ./circling { Circling, Sample }
import ./flight { Flight, Mark }
import ./geo { Vector }
import ./pilot { airfield, launched, noon }

const calm = Wind { from_degrees: 0, knots: 0 }
const calm_noon = Forecast { wind: calm, hour: 12 }

// A place is some metres from a middle, and a time is some seconds after noon.
fn sample_at(middle: Point, east: Int, north: Int, time: Int, height: Int) -> Sample {
  at = middle.moved(Vector { east: F64(east), north: F64(north) })
  Sample { time: noon + time, at, height }
}

// A climb of 100 s at 2 m/s, in still air.
fn climb(east: Int, north: Int, time: Int, middle: Point = airfield) -> Circling {
  Circling {
    entry: sample_at(middle, east, north, time, height: 500),
    exit: sample_at(middle, east, north, time + 100, height: 700),
  }
}

// A glide to the north at 25 m/s, which sinks at 1 m/s.
fn glide(east: Int, from: Int, to: Int, time: Int, middle: Point = airfield) -> List<Sample> {
  List.filled_by((to - from) / 125 + 1, step => {
    sample_at(middle, east, from + 125 * step, time + 5 * step, height: 900 - 5 * step)
  })
}

fn day_of(climbs: [Circling], glides: [List<Sample>] = []) -> Day {
  marks: List<Mark> = [Mark { minute: 0, at: airfield }]
  var day = Day()
  _ = day.load([Flight { ..launched().flight(), marks, circlings: climbs, glides }])
  day.report_wind(calm)
  day
}

// Returns each spot's thermals and empty crossings.
fn tallies(days: [Day]) -> List<(Int, Int)> {
  all_spots(days, calm_noon).map(spot => (spot.record.count.thermals, spot.record.count.blanks))
}

test "a source is one spot wherever it is, even on a cell's corner or the 180th meridian" {
  middle = Point {
    latitude: each(52_185_000, 52_180_000, 0),
    longitude: each(0, 7500, -180_000_000),
  }

  climbs = [climb(-90, -50, 0, middle), climb(30, 100, 1000, middle), climb(60, -50, 2000, middle)]
  day = day_of(climbs, [glide(0, -2000, 2000, 3000, middle)])
  [spot] = listed([day, day], calm_noon) else panic("it's one source")
  expect spot.source.distance_to(middle) < 1.0
  expect (spot.record.count.thermals, spot.record.crossings(), spot.record.days) == (6, 8, 2)
}

test "a crossing has to spend 10 s within 600 m of the centre" {
  thermal_day = day_of([climb(0, 0, 0)])
  expect tallies([thermal_day, day_of([], [glide(each(0, 580), -1000, 1000, 0)])]) == [(1, 1)]
  expect tallies([thermal_day, day_of([], [glide(each(590, 610), -1000, 1000, 0)])]) == [(1, 0)]
}

test "one crossing counts against both of two grounds that overlap" {
  day = day_of([climb(0, 0, 0), climb(800, 0, 1000)], [glide(400, -1000, 1000, 2000)])
  expect tallies([day]) == [(1, 1), (1, 1)]
}

test "a crossing is excused by any thermal from the ground, even another spot's" {
  climbs = [climb(0, 0, 0), climb(0, 0, 1000), climb(500, 0, 2000), climb(1000, 0, 4000)]
  expect tallies([day_of(climbs, [glide(1000, -500, 500, 2400)])]) == [(3, 0), (1, 0)]
  expect tallies([day_of(climbs, [glide(1000, -500, 500, 2401)])]) == [(3, 0), (1, 1)]
}

test "a thermal or an empty crossing from before the forecast's hours still excuses one" {
  (inside, within_hours) = (climb(0, 0, 0), glide(0, -500, 500, -3500))
  expect tallies([day_of([inside], [within_hours])]) == [(1, 1)]
  expect tallies([day_of([climb(0, 0, -3700), inside], [within_hours])]) == [(1, 0)]
  expect tallies([day_of([inside], [glide(0, -500, 500, -3700), within_hours])]) == [(1, 0)]
}

test "in wind, a crossing counts against the ground upwind, and only in forecasts of that wind" {
  // At 860 m, air that rose at 2.5 m/s has drifted 530 m in 3 knots, and 710 m in 4.
  for (knots, east, blanks) in [(3, 1000, 1), (3, -300, 0), (4, 700, 0)] {
    var windy = day_of([], [glide(east, -1000, 1000, 0)])
    windy.report_wind(Wind { from_degrees: 270, knots })
    expect tallies([day_of([climb(0, 0, 0)]), windy]) == [(1, blanks)]
  }
}

test "a crossing counts on a day that has nothing to say of any cell" {
  // It's 10 s long, and a cell's edge cuts it in two.
  short = day_of([], [glide(0, 400, 650, 0)])
  expect short.counts.by_slot.is_empty()
  expect tallies([day_of([climb(0, 500, 0)]), short]) == [(1, 1)]
}

type Knots = Int where 0 <= it <= 40
type Gain = Int where 35 <= it <= 600  // in a climb of 100 s
type Height = Int where 200 <= it <= 3000

test "sinking through a spot's lift marks it down, and passing it by doesn't, however strong it is" (
  from_degrees: Degrees,
  knots: Knots,
  gains: [Gain; 3],
  height: Height,
  heading: Degrees,
) {
  // Lift can drift for 40 km here, and only at the equator do straight offsets hold for that far.
  middle = Point { latitude: 0, longitude: 0 }
  forecast = Forecast { wind: Wind { from_degrees, knots }, hour: 12 }
  wind = forecast.wind.velocity()

  // The sources are 5 km apart across the wind. A glider that climbs is in air that rises 1 m/s
  // faster.
  sources = [0.0, 5000.0, -5000.0].map(metres => middle.moved(toward(from_degrees + 90, metres)))
  climbs = List.filled_by(3, index => {
    at = sources[index].moved(wind.times(300.0 / (F64(gains[index]) / 100.0 + 1.0)))
    Circling {
      entry: Sample { time: noon, at, height: 300 },
      exit: Sample {
        time: noon + 100,
        at: at.moved(wind.times(100.0)),
        height: 300 + gains[index],
      },
    }
  })

  // Later, a glider passes the first source's lift at this distance.
  (miss, blanks) = each((0.0, 1), (500.0, 1), (-700.0, 0))
  passing = List.filled_by(13, step => {
    now = height + 30 - 5 * step
    lift = wind.times(F64(now) / (F64(gains[0]) / 100.0 + 1.0))
    offset = toward(heading, 125.0 * F64(step - 6)).plus(toward(heading + 90, miss))
    Sample { time: noon + 2000 + 5 * step, at: middle.moved(lift.plus(offset)), height: now }
  })

  spots = all_spots([day_of(climbs, [passing])], forecast)
  expect sources.map(source => nearest(spots, source)?.record.count.blanks else -1)
    == [blanks, 0, 0]
}

fn toward(degrees: Int, metres: F64) -> Vector {
  angle = F64(degrees).to_radians()
  Vector { east: angle.sin(), north: angle.cos() }.times(metres)
}

fn spot_with(thermals: Size, blanks: Size, days: Size, source: Point = airfield) -> Spot {
  record = Record { count: Count { thermals, blanks }, days, thermal_days: min(thermals, days) }
  Spot { source, climb_rate: 2.0, record }
}

test "spots are ranked by chance, without the poor ones" {
  spots = [spot_with(30, 90, 3), spot_with(6, 3, 3), spot_with(3, 120, 3), spot_with(1, 0, 1)]
  expect ranked(spots).map(spot => (spot.record.count.thermals, spot.record.crossings()))
    == [(6, 9), (30, 120), (1, 1)]
}

test "one good day doesn't outrank a spot that has proved itself" {
  expect ranked([spot_with(8, 0, 1), spot_with(10, 10, 5)]).map(spot => spot.record.rating())
    == [:dependable, :unsure]
}

test "equal chances go by days, and then by Source, south and then west first" {
  in_order: List<Spot> = [
    spot_with(1, 2, 3, Point { latitude: 9, longitude: 9 }),
    spot_with(1, 2, 2, Point { latitude: 1, longitude: 9 }),
    spot_with(1, 2, 2, Point { latitude: 2, longitude: 1 }),
    spot_with(1, 2, 2, Point { latitude: 2, longitude: 2 }),
  ]
  expect ranked(in_order.reversed()) == in_order
}

test "a place takes the nearest spot, and a cell takes the first of those in it" {
  north = [-400.0, 400.0].map(metres => airfield.moved(Vector { north: metres }))
  spots = [spot_with(10, 10, 5, north[0]), spot_with(1, 0, 1, north[1])]
  for (metres, index) in [(-999.0, 0), (-10.0, 0), (0.0, 0), (10.0, 1), (999.0, 1)] {
    expect nearest(spots, airfield.moved(Vector { north: metres })) == spots[index]
  }

  expect nearest(spots, airfield.moved(Vector { north: each(-1001.0, 1001.0) })) is none
  expect ratings_by_cell(spots) == Map.of_pairs([(airfield.cell(), Rating.dependable)])
}

// Days are drawn with climbs and glides on a coarse grid, in still air, from 10:30 to 11:30. So a
// forecast for 12:00 matches about half of them.
type Step = Int where -5 <= it <= 5
type Tick = Int where 0 <= it <= 40
type Length = Int where 1 <= it <= 12
data Drawn { east: Step, north: Step, tick: Tick, glide_length: Length? }
type DrawnDays = List<List<Drawn>> where it.size <= 3

fn drawn_days(drawn: DrawnDays, middle: Point) -> List<Day> {
  drawn.map(events => {
    var climbs = List<Circling>(), glides = List<List<Sample>>()
    for event in events {
      (east, north, time) = (170 * event.east, 170 * event.north, 90 * event.tick - 5400)
      match event.glide_length {
        some(length) => glides.push(glide(east, north - 125 * length, north, time, middle))
        none => climbs.push(climb(east, north, time, middle))
      }
    }

    day_of(climbs, glides)
  })
}

// This is a slow model for those days, written from the rules' words. It returns how many empty
// crossings of a ground a day has from 11:00 on.
fn model_blanks(day: Day, centre: Point) -> Int {
  var crossings = List<(Int, Int)>()
  for flown in day.flights()[0].glides {
    for run in flown.split_where(sample => sample.at.distance_to(centre) > 600.0) {
      if run.size >= 3 { crossings.push((run[0].time, run[run.size - 1].time)) }
    }
  }

  here = day.thermals().filter(found => found.source.distance_to(centre) <= 600.0)
  var counted = List<Int>()
  for (first, last) in crossings.sorted() {
    is_excused = here.any(found => max(first, found.start) - min(last, found.end) <= 300)
    if not is_excused and counted.all(earlier => first - earlier >= 600) { counted.push(first) }
  }

  counted.count(time => time >= noon - 3600)
}

fn matching_thermals(day: Day) -> List<Thermal> {
  day.thermals().filter(found => found.climb_starts.any(time => time >= noon - 3600))
}

test "each spot's crossings and days are the model's" (drawn: DrawnDays) {
  days = drawn_days(drawn, airfield)
  var free = days.map(day => matching_thermals(day))
  grounds = ground.gather(free.join([]))
  spots = all_spots(days, calm_noon)
  expect spots.size == grounds.size
  for number, centre in grounds.map(one => one.centre) {
    var expected = Record {}
    for index, day in days {
      thermals = free[index].count(found => found.source.distance_to(centre) <= 600.0)
      free[index].retain(found => found.source.distance_to(centre) > 600.0)
      blanks = model_blanks(day, centre)
      expected.count.add(Count { thermals, blanks })
      if thermals + blanks > 0 { expected.days += 1 }
      if thermals > 0 { expected.thermal_days += 1 }
    }

    expect figures(spots[number].record) == figures(expected)
  }

  expect free.all(left => left.is_empty())
}

fn figures(record: Record) -> List<Int> {
  [record.count.thermals, record.count.blanks, record.days, record.thermal_days]
}

type Shift = Int where 0 <= it <= 15_000

test "wherever the cells' edges fall, the spots are the same" (
  drawn: DrawnDays,
  north: Shift,
  east: Shift,
) {
  moved = Point { latitude: airfield.latitude + north, longitude: airfield.longitude + east }
  before = all_spots(drawn_days(drawn, airfield), calm_noon)
  after = all_spots(drawn_days(drawn, moved), calm_noon)
  expect after.map(spot => figures(spot.record)) == before.map(spot => figures(spot.record))
  for index, spot in after {
    expect moved.offset_to(spot.source).minus(airfield.offset_to(before[index].source)).length()
      < 1.0
  }
}
