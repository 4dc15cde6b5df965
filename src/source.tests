// Plants a thermal anywhere on Earth, in any wind and at any hour, and asks the forecasts for it.
import ./air { Degrees, Wind }
import ./counts { Hour }
import ./day { Day }
import ./flight { Flight }
import ./geo { Point, Vector }
import ./outlook { Forecast, Outlook }
import ./pilot { airfield, launched, noon }
import ./spot
import ./thermal
import ./track

type Knots = Int where 0 <= it <= 30
type Rate = Int where 1 <= it <= 4

// The test moves a track as though the ground were flat, which would bend it near a pole.
type Latitude = Int where -70 <= it <= 70

fn outlook_of(day: Day, from_degrees: Degrees, knots: Knots, hour: Hour) -> Outlook {
  var outlook = Outlook(Forecast { wind: Wind { from_degrees, knots }, hour })
  outlook.add_day(day.counts)
  outlook
}

test "a thermal is credited to its own ground, wind and hour, and to no others" (
  latitude: Latitude,
  longitude: geo.Longitude,
  from_degrees: Degrees,
  knots: Knots,
  hour: Hour,
  rate: Rate,
) {
  toward = F64(from_degrees + 180).to_radians()
  wind = Vector { east: toward.sin(), north: toward.cos() }.times(F64(knots) * 0.5144)
  var glider = launched(wind, start: noon + 3600 * (hour - 12))

  // The circles are 95 m to the glider's right, in air that has risen 1 m/s faster than it climbs.
  age = glider.height / F64(rate + 1)
  planted = glider.position.plus(Vector { east: 95.0 }).minus(wind.times(age))
  glider.circle(8, climb: F64(rate))
  glider.glide(30)

  club = Point { latitude: latitude * 1_000_000, longitude }
  for edit fix in glider.fixes { fix.at = club.moved(airfield.offset_to(fix.at)) }
  var day = Day()
  _ = day.load([Flight.of("a.igc", track.flights(glider.fixes)[0])])

  for asked in 0..24 {
    spots = spot.listed([day], Forecast { wind: Wind { from_degrees, knots }, hour: asked })
    expect spots.size == Int((asked - hour + 1).floor_mod(24) <= 2)
    for found in spots {
      expect found.source.distance_to(club.moved(planted)) < 100.0
      expect found.climb_rate.is_near(F64(rate), 0.1)
    }
  }

  if knots >= 6 {
    for veer in [90, 180, 270] {
      expect outlook_of(day, (from_degrees + veer) % 360, knots, hour).like_days == 0
    }
  }
}

test "a pilot who moves the circle in still air doesn't make a wind" {
  (turns, climb) = each((3, 2.0), (1, -1.0))
  var glider = launched()
  glider.fly(24 * turns + 6, climb, turn: 15.0)
  glider.fly(20, climb)
  glider.fly(24 * turns + 6, climb, turn: 15.0)
  glider.glide(200)
  var day = Day()
  _ = day.load([glider.flight()])
  expect outlook_of(day, from_degrees: 0, knots: 0, hour: 12).like_days == 1
}

type Circling = Int where 15 <= it <= 60
type Pause = Int where 0 <= it <= 20
type Interval = Int where 1 <= it <= 5

// The pilot circles for some seconds, and then flies straight, or may turn more widely.
data Move { after: Circling, seconds: Pause, is_widening: Bool }

fn expect_own_ground_and_wind(from_degrees: Degrees, knots: Knots, interval: Int, moves: [Move]) {
  wind = Wind { from_degrees, knots }.velocity()
  var glider = launched(wind)
  planted = glider.position.plus(Vector { east: 95.0 }).minus(wind.times(glider.height / 3.0))
  glider.circle(3)
  for move in moves.first_items(6) {
    glider.fly(move.after, climb: 2.0, turn: 15.0)
    glider.fly(move.seconds, climb: 2.0, turn: if move.is_widening { 7.0 } else { 0.0 })
  }

  glider.circle(2)
  glider.glide(30)
  var day = Day()
  _ = day.load([glider.flight(interval: interval)])
  first = thermal.thermals(day.flights(), day.air() else panic("it circled"))[0]
  expect air.in_knots(first.wind.minus(wind)).length() < 1.5
  expect first.source.distance_to(airfield.moved(planted)) < 200.0
}

test "however a pilot moves the circle, a thermal has its own ground and wind" (
  from_degrees: Degrees,
  knots: Knots,
  interval: Interval,
  moves: List<Move>,
) {
  expect_own_ground_and_wind(from_degrees, knots, interval, moves)
}

test "so it has if the turn is widened again and again, with 5 s between fixes" {
  moves = List.filled(each(4, 5, 6), Move { after: 16, seconds: 19, is_widening: true })
  expect_own_ground_and_wind(from_degrees: 0, knots: 21, interval: 5, moves)
}
