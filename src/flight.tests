import ./geo { Vector }
import ./pilot { Pilot, launched, noon }

fn soaring(start: Int = noon) -> Pilot {
  var glider = launched(Vector { east: 4.0 }, start)
  glider.circle(10)
  glider.glide(600)
  glider.land()
  glider
}

test "a flight is its climbs and the glides between them" {
  flight = soaring().flight()
  [climb] = flight.climbs() else panic("there's one climb")
  [before, after] = flight.glides else panic("there are two glides")
  expect before.all(sample => noon + 185 < sample.time < climb.entry.time)
  expect after.all(sample => sample.time > climb.exit.time)
}

test "circling on tow or under power isn't a climb" {
  var glider = Pilot()
  glider.fly(100, climb: 2.5)
  glider.circle(8, climb: 4.0)
  glider.glide(200)
  glider.is_engine_on = true
  glider.circle(8)
  glider.is_engine_on = false
  glider.glide(200)
  expect glider.flight().circlings.is_empty()
}

type Step = glide | cruise_level | climb_straight | circle | switch_engine

test "whatever a pilot does, no climb includes the launch or a moment of engine power" (
  steps: List<Step>,
) {
  var glider = Pilot()
  glider.fly(120, climb: 6.0)
  for step in steps.first_items(12) {
    match step {
      :glide => glider.glide(55)
      :cruise_level => glider.fly(40, climb: 0.0)
      :climb_straight => glider.fly(40, climb: 2.0)
      :circle => glider.circle(4)
      :switch_engine => glider.is_engine_on = not glider.is_engine_on
    }
  }

  glider.glide(10)
  for climb in glider.flight().climbs() {
    before = glider.fixes.filter(fix => fix.time <= climb.exit.time)
    since_engine = before[(before.find_last_where(fix => fix.is_engine_on) else 0)..]
    expect any index in 1..since_engine.size {
      since_engine[index].height < since_engine[index - 1].height
        and since_engine[index].time < climb.entry.time
    }
  }
}

test "a flight's date is the local one" {
  var glider = Pilot(start: noon + 11 * 3600, from: Vector { east: 6_000_000.0 })
  glider.fly(150, climb: 2.0)
  expect "{glider.flight().date}" == "2026-06-15"
  expect "{soaring().flight().date}" == "2026-06-14"
}

test "a flight is known again from another recorder, or from a part of it" {
  first = soaring().flight("a.igc", interval: 1)
  var second = soaring(start: noon + each(0, 2))
  second.fixes.truncate(each(500, 2000))
  again = second.flight("b.igc", interval: each(1, 4, 10))
  expect first.is_same_as(again) and again.is_same_as(first)
}

test "the next glider along the same path is another flight, and so is the tug" {
  glider = soaring().flight()
  expect not glider.is_same_as(soaring(start: noon + each(20, 3600)).flight())

  var tug = Pilot(Vector { east: 4.0 })
  tug.fly(120, climb: 6.25, airspeed: 35.0)
  tug.heading = 180.0
  tug.land()
  expect not glider.is_same_as(tug.flight())
}
