import ./pilot { Pilot }
import ./recorders { Recorder, heard_in, saved_before_replacing, should_replace, three_climbs }
import ./recording { is_better_alone }
import ./track

test "an older day's log is kept if it heard an engine, and replaced if it plainly didn't" (
  saved: Recorder,
  later: Recorder,
  powered: [Bool; 3],
) {
  glider = three_climbs(powered)
  is_replaced =
    is_better_alone(later.log("later", glider), saved_before_replacing(saved.log("saved", glider)))

  // Its marks give its length to within a minute, and can't show if it ended as a climb began.
  extra = later.runs_for - saved.runs_for
  is_plain = (extra <= 16 or extra >= 20)
    and not [16, 40, 64].any(start => start < saved.runs_for < start + 4)
  if heard_in(saved, later, powered) {
    expect not is_replaced
  } else if is_plain or heard_in(later, saved, powered) {
    expect is_replaced == should_replace(later, saved, powered)
  }
}

test "an older day's tug is replaced by its glider, and a log that starts in the climb isn't" {
  var glider = Pilot()
  glider.fly(1200, climb: 0.75, airspeed: 33.0)
  var tug = copy glider
  tug.heading = 180.0
  tug.is_engine_on = true
  tug.fly(each(0, 110), climb: -8.0)
  glider.glide(90)
  glider.circle(10)
  glider.glide(600)
  whole = glider.flight()
  expect is_better_alone(whole, saved_before_replacing(tug.flight()))

  [fragment] = track.flights(glider.fixes[1400..1800], pilot.airfield_height) else panic("it flew")
  expect is_better_alone(whole, Flight.of("part", fragment))
  expect not is_better_alone(whole, saved_before_replacing(Flight.of("part", fragment)))
}
