import ./pilot { Pilot, launched, noon }

fn top(flight: [Fix]) -> Int {
  flight.map(fix => fix.height).max() else panic("it has fixes")
}

test "each flight in a log is found, with heights above the airfield" {
  var glider = launched()
  glider.land()
  glider.fly(30, climb: 12.0)
  glider.glide(200)
  glider.land()
  expect flights(igc.read(glider.igc(each(1, 3))).fixes).map(flight => top(flight)) == [750, 360]
}

test "a tow along the ground or a hop isn't a flight" {
  var glider = Pilot()
  glider.fly(300, climb: 0.0, airspeed: 5.0)
  glider.fly(10, climb: 5.0)
  glider.land()
  expect flights(glider.fixes).is_empty()
}

test "a long wait after landing on a hill doesn't move the ground" {
  var glider = launched()
  glider.glide(390)
  glider.wait(3000)
  expect flights(glider.fixes).map(flight => top(flight)) == [750]
}

test "nor does a first fix that's from where the recorder was last used" {
  var glider = launched()
  glider.glide(390)
  if each(true, false) { glider.wait(30) }
  glider.fixes[0].at = pilot.airfield.moved(Vector { east: 20_000.0 })
  expect flights(glider.fixes).map(flight => top(flight)) == [750]
}

test "nor does hovering into a strong wind" {
  var glider = launched()
  glider.wind = Vector { north: -24.0 }
  glider.fly(600, climb: 0.2)
  glider.fly(100, climb: 1.0, airspeed: 40.0)
  expect flights(glider.fixes).map(flight => top(flight)).first() == 750
}

test "a log that starts in the air takes the ground from its landing" {
  var glider = launched()
  glider.land()
  expect flights(glider.fixes[60..]).map(flight => top(flight)) == [750]
}

type Resting = Int where 0 <= it < 30

test "no wrong fix on the ground changes a flight's heights" (
  index: Resting,
  east: i16,
  north: i16,
  height: i16,
) {
  var glider = launched()
  glider.glide(390)
  if each(true, false) { glider.wait(30) }
  glider.fixes[index].at = pilot.airfield.moved(Vector { east: F64(east), north: F64(north) })
  glider.fixes[index].height += height
  [flight] = flights(glider.fixes) else panic("it flew once")
  expect flight.first_where(fix => fix.time == noon + 150)?.height == 750
}

test "a log that's all in the air needs to be told where the ground is" {
  glider = launched()
  log = glider.fixes[60..]
  expect flights(log) fails UnknownGround {}
  expect flights(log, fallback_ground: 30).map(flight => top(flight)) == [800]
}

data Dropout { start: u8, seconds: u8 }

test "no dropouts in the air cut a flight in two" (dropouts: List<Dropout>, wind: i8, climb: i8) {
  var glider = launched(Vector { east: F64(wind) / 16.0 })
  glider.circle(40, climb: F64(climb) / 256.0)
  glider.land()
  for dropout in dropouts {
    start = noon + 210 + 2 * Int(dropout.start)
    glider.fixes.retain(fix => not (start < fix.time < start + 16 + Int(dropout.seconds)))
  }

  expect flights(glider.fixes).map(flight => flight[0].time < noon + 60) == [true]
}

test "a recorder that rests on the ground still has its flights told apart" {
  var glider = launched()
  glider.land()
  glider.fixes.truncate(glider.fixes.size - 29)
  glider.time += 600
  glider.fly(30, climb: 12.0)
  glider.glide(200)
  expect flights(glider.fixes).size == 2
}

test "thinning loses no sign of an engine" {
  var glider = launched()
  glider.fixes[each(99..102)].is_engine_sensed = true
  expect flights(glider.fixes)[0].filter(fix => fix.is_engine_sensed).map(fix => fix.time)
    == [noon + 99]
}

test "nor does it lose the loudest noise" {
  var glider = launched()
  for edit fix in glider.fixes[99..102] { fix.noise = 300 }
  glider.fixes[each(99..102)].noise = 700
  expect flights(glider.fixes)[0].filter(fix => fix.noise > 40).map(fix => (fix.time, fix.noise))
    == [(noon + 99, 700)]
}

test "gaps and jumps break a track" {
  fixes = launched().fixes
  expect is_continuous(fixes[100], fixes[115])
  expect not is_continuous(fixes[100], fixes[116])
  expect not is_continuous(fixes[100], Fix { ..fixes[103], at: fixes[0].at })
  expect not is_continuous(fixes[100], Fix { ..fixes[103], height: 0 })
}
