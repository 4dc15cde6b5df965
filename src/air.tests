import ./pilot { airfield, noon }

fn drifting(time: Int, seconds: Int, drift: Vector) -> Circling {
  Circling {
    entry: Sample { time, at: airfield, height: 600 },
    exit: Sample {
      time: time + seconds,
      at: airfield.moved(drift.times(F64(seconds))),
      height: 600 + 2 * seconds,
    },
  }
}

fn wind_from(circlings: [Circling], time: Int, reported: Wind? = none) -> Vector? {
  Air.of(circlings, reported)?.wind_at(Sample { time, at: airfield, height: 500 })
}

test "a west wind blows toward the east" {
  wind = Wind.read("270/10") else panic("that's a wind")
  expect wind.velocity().minus(Vector { east: 5.144 }).length() < 0.001
  expect "{Wind.of(Vector { north: 10.0, east: -10.0 })}" == "135/27"
  expect Wind.read(each("270", "361/5", "90/-1", "90/1000", "W/10", "")) is none
}

test "air is traced upwind for as long as it took to rise" {
  source = source_of(Sample { time: noon, at: airfield, height: 600 }, Vector { east: 5.0 }, 2.0)
  expect airfield.offset_to(source).minus(Vector { east: -1000.0 }).length() < 1.0
}

test "the wind follows a change during the day" {
  (morning, evening) = (Vector { east: 5.0 }, Vector { north: -4.0 })
  circlings = [drifting(noon, 200, morning), drifting(noon + 4 * 3600, 200, evening)]
  expect wind_from(circlings, noon + 600) is some(early) and early.minus(morning).length() < 0.1
  expect wind_from(circlings, noon + 5 * 3600) is some(late) and late.minus(evening).length() < 0.1
}

test "a long climb corrects a short one's drift" {
  circlings = [drifting(noon, 25, Vector { east: 8.0 }), drifting(noon, 275, Vector { east: 5.0 })]
  expect wind_from(circlings, noon) is some(wind) and wind.east.is_near(5.25, 0.01)
}

type Component = Int where -10 <= it <= 10  // in metres per second
type Minute = Int where 0 <= it < 120
type Seconds = Int where 20 <= it <= 200
data Drawn { minute: Minute, seconds: Seconds, east: Component, north: Component }

test "wherever a glider is, it's given a wind that was measured, if any two are over 5 knots apart" (
  first: Drawn,
  others: List<Drawn>,
  minute: Minute,
) {
  circlings = ([first] + others.first_items(5)).map(one => {
    drifting(noon + 60 * one.minute, one.seconds, Vector {
      east: F64(one.east),
      north: F64(one.north),
    })
  })

  winds = circlings.map(turns => turns.wind())
  wind = wind_from(circlings, noon + 60 * minute) else panic("they circled")
  if winds.any(a => winds.any(b => in_knots(a.minus(b)).length() > 5.0)) {
    expect winds.has(wind)
  } else {
    expect winds.all(measured => in_knots(measured.minus(wind)).length() <= 5.0)
  }
}

test "a reported wind is used only if nobody circled" {
  reported = Wind { from_degrees: 180, knots: 20 }
  expect wind_from([], noon) is none
  expect wind_from([], noon, reported) == reported.velocity()
  expect wind_from([drifting(noon, 100, Vector {})], noon, reported) == Vector {}
}
