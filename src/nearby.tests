import ./geo { Vector }

type Metres = Int where -900 <= it <= 900

fn expect_all_found(middle: Point, offsets: [(Int, Int)], reach: F64) {
  points =
    offsets.map(((east, north)) => middle.moved(Vector { east: F64(east), north: F64(north) }))
  nearby = Nearby(points, reach)
  for place in points {
    var in_reach = List<Size>()
    for index, point in points {
      if point.distance_to(place) <= reach { in_reach.push(index) }
    }

    expect nearby.around(place) == in_reach
  }
}

test "it finds the same points as measuring them all does" (
  middle: Point,
  offsets: List<(Metres, Metres)>,
) {
  expect_all_found(
    middle,
    offsets.first_items(8).map(((east, north)) => (Int(east), Int(north))),
    each(300.0, 600.0),
  )
}

test "so it does at the poles, on the equator and on the 180th meridian" {
  latitude = each(-90_000_000, -89_990_000, 0, 52_180_000, 80_000_000, 89_997_000)
  longitude = each(-180_000_000, 0, 179_999_000)
  offsets = [(0, 0), (599, 0), (-599, 0), (0, 599), (0, -599), (420, 420), (-420, -420), (601, 0)]
  expect_all_found(Point { latitude, longitude }, offsets, 600.0)
}
