import ./pilot { Pilot, airfield, launched }

// This goes through an IGC file, so that positions are rounded as a recorder rounds them.
fn found_in(glider: Pilot, interval: Int = 2) -> List<Circling> {
  circlings(track.flights(igc.read(glider.igc(interval)).fixes)[0])
}

test "a climb's rate and drift are measured, in any wind, either way round and at any interval" {
  wind = each(Vector {}, Vector { east: 5.0 }, Vector { east: -6.0, north: -10.0 })
  var glider = launched(wind)
  glider.fly(200, climb: 2.0, turn: each(15.0, -11.0, 19.0))
  glider.glide(60)
  [climb] = found_in(glider, each(1, 2, 4, 5)) else panic("there's one climb")
  expect climb.is_climb()
  expect climb.climb_rate().is_near(2.0, 0.1)
  expect climb.drift().minus(wind).length() < 0.3
}

test "a climb is placed at the middle of its circles" {
  var glider = launched()
  radius = 25.0 * 24.0 / 6.283
  middle = airfield.moved(glider.position.plus(Vector { east: radius }))
  glider.circle(5)
  expect found_in(glider)[0].entry.at.distance_to(middle) < 25.0
}

test "moving the circle or reversing it doesn't split a climb, but gliding away does" {
  var glider = launched()
  glider.circle(3)
  glider.fly(8, climb: 1.0)
  glider.fly(96, climb: 2.0, turn: -15.0)
  glider.glide(60)
  glider.circle(3)
  glider.glide(20)
  expect found_in(glider).map(climb => climb.is_climb()) == [true, true]
}

test "circling that gains nothing shows the wind, but isn't a climb" {
  var glider = launched(Vector { north: 4.0 })
  glider.circle(6, climb: each(-1.0, 0.0, 0.2))
  [circling] = found_in(glider) else panic("it circled once")
  expect not circling.is_climb()
  expect circling.drift().north.is_near(4.0, 0.3)
}

test "circling on afterward doesn't hide a climb" {
  var glider = launched()
  glider.circle(5)
  glider.circle(25, climb: each(-1.0, 0.1))
  climb = found_in(glider)[0]
  expect climb.is_climb()

  // Its ends are the centres of circles, so it stops within a circle of where the lift did.
  expect (climb.exit.time - (pilot.noon + 210 + 120)).abs() < 24
}

test "one turn, weaving, a straight climb and a tug's wide turns aren't circling" {
  var glider = launched()
  glider.circle(1)
  glider.fly(100, climb: 2.0)
  for _ in 0..10 {
    glider.fly(12, climb: 2.0, turn: 15.0)
    glider.fly(12, climb: 2.0, turn: -15.0)
  }

  glider.fly(200, climb: 2.0, airspeed: 32.0, turn: 9.0)
  expect found_in(glider).is_empty()
}

// Saved days hold these steps, so their size can't change.
test "steering is in half metres per second, and is taken off the drift" {
  entry = Sample { time: 0, at: airfield, height: 500 }
  exit = Sample { time: 100, at: airfield, height: 700 }
  steering = Steering { east: 4, north: -1 }
  expect Circling { entry, exit, steering }.wind() == Vector { east: -2.0, north: 0.5 }
}

test "a climb gains 30 m at 0.3 m/s" {
  (seconds, gain, is_climb) = each((100, 30, true), (101, 30, false), (50, 29, false))
  entry = Sample { time: 0, at: airfield, height: 500 }
  exit = Sample { time: seconds, at: airfield, height: 500 + gain }
  expect Circling { entry, exit }.is_climb() == is_climb
}

test "a circle is at most 1,000 m long and takes at most 45 s" {
  (seconds, metres, is_circle) =
    each((30.0, 970.0, true), (30.0, 1050.0, false), (43.0, 800.0, true), (50.0, 800.0, false))
  var glider = launched()
  glider.fly(200, climb: 2.0, airspeed: metres / seconds, turn: 360.0 / seconds)
  expect found_in(glider).size == Int(is_circle)
}
