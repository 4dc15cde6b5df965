import ./circling { Sample }
import ./pilot { Pilot, airfield, launched, noon }

const westerly = Vector { east: 6.0 }

fn climber(delay: Int = 0, from: Vector = Vector {}, rate: F64 = 2.0, turns: Int = 8) -> Pilot {
  var glider = launched(westerly, noon + delay, from)
  glider.circle(turns, rate)
  glider.glide(30)
  glider
}

fn thermals_of(gliders: [Pilot]) -> List<Thermal> {
  flights = gliders.map(glider => glider.flight())
  day_air = Air.of(flights.flat_map(flight => flight.circlings), none) else panic("they circled")
  thermals(flights, day_air)
}

fn glider_counts(gliders: [Pilot]) -> List<Int> { thermals_of(gliders).map(found => found.gliders) }

test "a thermal is traced to the ground upwind of the climb" {
  [found] = thermals_of([climber()]) else panic("there's one thermal")

  // The circles start around a point 1,175 m east and 5,700 m north, at 690 m. Air that rises at
  // 3 m/s took 230 s to get there.
  expected = airfield.moved(Vector { east: 1175.0 - 230.0 * 6.0, north: 5700.0 })
  expect found.source.distance_to(expected) < 60.0
  expect found.climb_rate.is_near(2.0, 0.1)
}

test "a gaggle is one thermal" {
  expect glider_counts([climber(), climber(delay: 20), climber(delay: 45, rate: 1.5)]) == [3]
}

test "so is a glider that joins the drifting air later, or at another height" {
  var high = Pilot(westerly)
  high.fly(120, climb: 14.0, airspeed: 35.0)
  high.glide(60)
  high.circle(8)
  expect glider_counts([climber(), high]) == [2]
  expect glider_counts([climber(delay: 400, from: westerly.times(400.0)), climber()]) == [2]
}

test "and one that finds the same place later, and climbs at another rate" {
  expect glider_counts([climber(rate: 3.0), climber(delay: 400, rate: 0.8)]) == [2]
}

test "gliders that never met are one thermal if others circled with them in turn" {
  gliders = List.filled_by(11, index => climber(delay: 120 * index))
  expect glider_counts([gliders[0], gliders[10]]) == [1, 1]
  expect glider_counts(gliders) == [11]
}

test "a thermal can be joined for just 10 minutes" {
  expect glider_counts([climber(), climber(delay: 1200), climber(delay: 600)]) == [2, 1]
  expect glider_counts([climber(), climber(delay: 604)]) == [1, 1]
}

test "a gaggle that starts in time joins whole, even if only its last climb is close" {
  aside = climber(delay: 560, from: Vector { north: 800.0 })
  between = climber(delay: 680, from: Vector { north: 400.0 })
  expect glider_counts([climber(), aside]) == [1, 1]
  expect glider_counts([climber(), aside, between]) == [3]
}

test "a climb between two thermals joins the earlier, and leaves them apart" {
  aside = climber(delay: 60, from: Vector { north: 900.0 })
  between = climber(delay: 400, from: Vector { north: 500.0 })
  expect glider_counts([aside, between]) == [2]
  expect glider_counts([climber(), aside, between]) == [2, 1]
}

test "a glider that loses a thermal and finds it again has found one" {
  var glider = climber()
  glider.fly(12, climb: -1.0, turn: 15.0)
  glider.glide(30)
  glider.circle(5)
  expect glider.flight().climbs().size == 2
  expect glider_counts([glider]) == [1]
}

test "thermals a kilometre apart are two" {
  expect glider_counts([climber(), climber(from: Vector { north: 1000.0 })]) == [1, 1]
}

// A climb of two minutes at 2 m/s, which starts this far north of the airfield.
fn climb_at(north: Int, start: Int, height: Int = 500, wind: Vector = Vector {}) -> Climb {
  at = airfield.moved(Vector { north: F64(north) })
  entry = Sample { time: noon + start, at, height }
  exit = Sample { time: entry.time + 120, at: at.moved(wind.times(120.0)), height: height + 240 }
  Climb { flight: 0, turns: Circling { entry, exit }, wind }
}

test "climbs are close up to 600 m and 10 minutes apart" {
  first = climb_at(north: 0, start: 0)
  expect is_close(first, climb_at(north: 599, start: each(0, 120, 720)))
  expect not is_close(first, climb_at(north: 601, start: each(0, 120, 720)))
  expect not is_close(first, climb_at(north: 0, start: 721))
}

test "a climb in the same place isn't in the same plume once the wind has turned" {
  first = climb_at(north: 0, start: 0, wind: westerly)
  expect is_close(first, climb_at(north: 0, start: 400, wind: westerly))
  expect not is_close(first, climb_at(north: 0, start: 400, wind: westerly.times(-1.0)))
}

test "but two gliders in one plume at once are one thermal, though the wind is stronger aloft" {
  low = climb_at(north: 0, start: 0, height: 400, wind: Vector { north: 5.0 })
  high = climb_at(north: 2200, start: 0, height: 1400, wind: Vector { north: 8.2 })
  expect is_together(low, high)
}

test "a thermal has the ground and the wind of its lowest climb" {
  lowest = climb_at(north: 300, start: 60, height: 300, wind: westerly)
  found =
    merged([climb_at(north: 0, start: 0), lowest, climb_at(north: -200, start: 90, height: 900)])
  expect found.wind == westerly
  expect found.source.distance_to(airfield.moved(Vector { east: -600.0, north: 300.0 })) < 1.0
}

type Knots = Int where 0 <= it <= 25
type Circles = Int where 5 <= it <= 15  // Four are measured as under a minute.
type Gaggle = Int where 1 <= it <= 4
type Delay = Int where 400 <= it <= 3600
type Kilometres = Int where 5 <= it <= 30

// Its circles start around one place, which is this far north of the airfield, in any wind.
fn circler(wind: Vector, delay: Int, north: F64, turns: Int) -> Pilot {
  var glider = launched(wind, noon + delay, Vector { north }.minus(wind.times(180.0)))
  glider.circle(turns)
  glider.glide(30)
  glider
}

test "a climb of a minute has the wind and source that it has alone, beside a gaggle in another wind" (
  directions: [air.Degrees; 2],
  speeds: [Knots; 2],
  turns: Circles,
  gaggle: Gaggle,
  delay: Delay,
  apart: Kilometres,
) {
  ours = air.Wind { from_degrees: directions[0], knots: speeds[0] }.velocity()
  var theirs = air.Wind { from_degrees: directions[1], knots: speeds[1] }.velocity()
  if air.in_knots(theirs.minus(ours)).length() < 6.0 { theirs = ours.plus(Vector { east: 3.1 }) }

  // It's beyond a front, or over the same place once the wind has turned.
  lone = each(circler(ours, 0, 1000.0 * F64(apart), turns), circler(ours, delay, 0.0, turns))
  others = List.filled_by(gaggle, index => circler(theirs, 24 * index, 0.0, turns: 8))
  [alone] = thermals_of([lone]) else panic("it climbed once")

  // Air that hardly moves is still where the gaggle left it, and then the thermal is theirs.
  if air.in_knots(theirs).length() < 6.0 and alone.start > noon + 400 { return }
  expect thermals_of(others + [lone]).any(found => {
    found.wind.minus(alone.wind).length() < 0.01 and found.source.distance_to(alone.source) < 5.0
  })
}
