import ./counts { Count }
import ./geo { Vector }
import ./pilot { airfield }
import ./rating { Record }

fn spot_at(source: Point, climb_rate: F64 = 2.0) -> Spot {
  Spot { source, climb_rate, record: Record { count: Count { thermals: 1 } } }
}

test "the lift is carried downwind for as long as it takes to rise, at 1 m/s more than the climb" {
  // At 2.54 m/s, 1,270 m takes 500 s, in which 18 knots go 4,630 m.
  (from_degrees, drift) = each((270, Vector { east: 4630.0 }), (0, Vector { north: -4630.0 }))
  place = place_of(spot_at(airfield, climb_rate: 1.54), Wind { from_degrees, knots: 18 }, 1270)
  expect place.distance_to(airfield.moved(drift)) < 1.0
}

test "the range goes by the distance before it's rounded, and includes its limit" {
  source = airfield.moved(Vector { north: 3040.0 })
  exact = airfield.course_to(source).kilometres
  for (within, count) in [(3.0, 0), (3.039, 0), (exact, 1), (3.041, 1)] {
    request = Request { top: 10, start: Start { from: airfield, within } }
    expect waypoints([spot_at(source)], Wind { from_degrees: 0, knots: 0 }, request).size == count
  }
}

type Metres = Int where -9000 <= it <= 9000
type Range = Int where 1 <= it <= 12
type Few = Int where 1 <= it <= 8

test "whatever is asked, the spots shown are the first in range, unchanged and in order" (
  offsets: List<(Metres, Metres)>,
  wind: Wind,
  height: Height?,
  within: Range?,
  top: Few,
) {
  listed = offsets.map(((east, north)) => spot_at(airfield.moved(Vector {
    east: F64(east),
    north: F64(north),
  })))

  start = Start { from: airfield, within: within.map(kilometres => F64(kilometres)) }
  in_range = listed.filter(spot => {
    kilometres = airfield.course_to(place_of(spot, wind, height)).kilometres
    kilometres <= (start.within else F64.infinity())
  })

  expect waypoints(listed, wind, Request { top, height, start }).map(one => one.spot)
    == in_range.first_items(top)
}
