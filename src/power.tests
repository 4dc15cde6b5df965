import ./pilot { Pilot, launched }

fn freedom(flight: [Fix]) -> List<Bool> {
  free_flight(flight, usual_noise_level, circling_legs(flight))
}

// Says whether the glider is in free flight at the end of its track so far.
fn ends_free(glider: Pilot) -> Bool {
  flight = track.flights(glider.fixes).last() else panic("it has flown")
  freedom(flight).last() == true
}

fn was_ever_free(glider: Pilot) -> Bool { freedom(track.flights(glider.fixes)[0]).has(true) }

test "a glider is free once it has glided down from an aerotow or a winch launch" {
  var glider = Pilot()
  (seconds, climb) = each((240, 2.5), (120, 3.0), (30, 13.0))
  glider.fly(seconds, climb)
  glider.glide(35)
  glider.circle(4)
  expect not was_ever_free(glider)
  glider.glide(50)
  glider.circle(40)
  expect ends_free(glider)
}

test "a tow that levels off, meets sink and circles tightly in a thermal is still a tow" {
  var glider = Pilot()
  glider.fly(120, climb: 2.5)
  glider.fly(300, climb: 0.0)
  glider.fly(20, climb: -1.5)
  glider.circle(10, climb: 4.0)
  expect not was_ever_free(glider)
}

test "a wrong height on tow isn't a release" {
  var glider = Pilot()
  glider.fly(150, climb: 2.5)
  glider.circle(10)
  error = each(-500, -60, 60, 500)
  for edit fix in glider.fixes[150..each(153, 159, 180)] { fix.height += error }
  expect not was_ever_free(glider)
}

test "after an engine has run, the glider has to glide down again" {
  var glider = launched()
  glider.is_engine_on = true
  glider.glide(100)
  expect not ends_free(glider)
  glider.is_engine_on = false
  glider.circle(5)
  expect not ends_free(glider)
  glider.glide(50)
  expect ends_free(glider)
}

test "so it does after a long straight climb, which may be an engine that has no sensor" {
  var glider = launched()
  glider.fly(each(90, 140, 400), climb: 2.0)
  glider.circle(5)
  expect not ends_free(glider)
}

test "and after a gap in the log" {
  var glider = launched()
  glider.circle(10)
  glider.fixes.remove_range(250, 280)
  expect not ends_free(glider)
}

test "pulling up in lift on the way to a thermal is still free flight" {
  var glider = launched()
  glider.fly(40, climb: 2.0)
  glider.circle(5)
  expect ends_free(glider)
}
