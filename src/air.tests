import ./pilot { airfield, noon }

fn drifting(time: Int, seconds: Int, drift: Vector) -> Circling {
  Circling {
    entry: Sample { time, at: airfield, height: 600 },
    exit: Sample {
      time: time + seconds,
      at: airfield.moved(drift.times(F64(seconds))),
      height: 600 + 2 * seconds,
    },
  }
}

fn wind_from(circlings: [Circling], time: Int, reported: Wind? = none) -> Vector? {
  Air.of(circlings, reported)?.wind_at(Sample { time, at: airfield, height: 500 })
}

test "a west wind blows toward the east" {
  wind = Wind.read("270/10") else panic("that's a wind")
  expect wind.velocity().minus(Vector { east: 5.144 }).length() < 0.001
  expect "{Wind.of(Vector { north: 10.0, east: -10.0 })}" == "135/27"
  expect Wind.read(each("270", "361/5", "90/-1", "90/1000", "W/10", "")) is none
}

test "air is traced upwind for as long as it took to rise" {
  source = source_of(Sample { time: noon, at: airfield, height: 600 }, Vector { east: 5.0 }, 2.0)
  expect airfield.offset_to(source).minus(Vector { east: -1000.0 }).length() < 1.0
}

test "the wind follows a change during the day" {
  (morning, evening) = (Vector { east: 5.0 }, Vector { north: -4.0 })
  circlings = [drifting(noon, 200, morning), drifting(noon + 4 * 3600, 200, evening)]
  expect wind_from(circlings, noon + 600) is some(early) and early.minus(morning).length() < 0.1
  expect wind_from(circlings, noon + 5 * 3600) is some(late) and late.minus(evening).length() < 0.1
}

test "a long climb corrects a short one's drift" {
  circlings = [drifting(noon, 25, Vector { east: 7.4 }), drifting(noon, 275, Vector { east: 5.0 })]
  expect wind_from(circlings, noon) is some(wind) and wind.east.is_near(5.2, 0.01)
}

// Returns the eastward wind that each of a day's climbs is given, in tenths of a metre per second.
fn winds_in_climbs(climbs: [Circling]) -> List<Int> {
  day_air = Air.of(climbs, none) else panic("they circled")
  climbs.map(climb => rounded(10.0 * day_air.wind_in(climb).east))
}

test "where winds differ, a climb of a minute has its own, and a shorter one has that climb's" {
  long = drifting(noon, 275, Vector { east: 5.0 })
  expect winds_in_climbs([long, drifting(noon, 60, Vector { east: 8.0 })]) == [50, 80]
  expect winds_in_climbs([long, drifting(noon, 59, Vector { east: 8.0 })]) == [50, 50]
}

test "circles that don't climb give no wind to others then, unless there's no long climb" {
  var sinking = drifting(noon, 200, Vector { east: -5.0 })
  sinking.exit.height = 400
  long = drifting(noon + 3600, 100, Vector { east: 5.0 })
  short = drifting(noon + 3600, 40, Vector { east: 5.0 })
  expect wind_from([sinking, long], noon) == long.wind()
  expect wind_from([sinking, short], noon) == sinking.wind()
  expect winds_in_climbs([short, drifting(noon, 40, Vector { east: -5.0 })]) == [50, -50]
}

test "a glide goes by the nearest long climb in time and place, however long ago that began" {
  here = drifting(noon, 1800, Vector { east: 1.0 })
  var beyond = drifting(noon + 1800, 100, Vector { east: -5.0 })
  beyond.entry.at = beyond.entry.at.moved(Vector { north: 5000.0 })
  beyond.exit.at = beyond.exit.at.moved(Vector { north: 5000.0 })
  later = drifting(noon + 3600, 100, Vector { north: 5.0 })
  expect wind_from([beyond, later, here], noon + each(-600, 1700, 1900)) == here.wind()
  expect wind_from([beyond, here, later], noon + 2800) == later.wind()

  there = Sample { ..beyond.entry, time: noon + 1500 }
  expect Air.of([here, later, beyond], none)?.wind_at(there) == beyond.wind()
}

type Component = Int where -10 <= it <= 10  // in metres per second
type Minute = Int where 0 <= it < 120
type Seconds = Int where 20 <= it <= 200
data Drawn { minute: Minute, seconds: Seconds, east: Component, north: Component }

test "wherever a glider is, it's given a wind that was measured, if any two are over 5 knots apart" (
  first: Drawn,
  others: List<Drawn>,
  minute: Minute,
) {
  circlings = ([first] + others.first_items(5)).map(one => {
    drifting(noon + 60 * one.minute, one.seconds, Vector {
      east: F64(one.east),
      north: F64(one.north),
    })
  })

  winds = circlings.map(turns => turns.wind())
  wind = wind_from(circlings, noon + 60 * minute) else panic("they circled")
  if winds.any(a => winds.any(b => in_knots(a.minus(b)).length() > 5.0)) {
    expect winds.has(wind)
  } else {
    expect winds.all(measured => in_knots(measured.minus(wind)).length() <= 5.0)
  }
}

test "a reported wind is used only if nobody circled" {
  reported = Wind { from_degrees: 180, knots: 20 }
  expect wind_from([], noon) is none
  expect wind_from([], noon, reported) == reported.velocity()
  expect wind_from([drifting(noon, 100, Vector {})], noon, reported) == Vector {}
}
