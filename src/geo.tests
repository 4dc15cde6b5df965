const airfield = Point { latitude: 52_180_000, longitude: -110_000 }

test "a degree is 111 km northward, and half of that eastward at 60°" {
  start = Point { latitude: 60_000_000, longitude: 0 }
  expect start.offset_to(Point { ..start, latitude: 61_000_000 }).north.is_near(111_195.0, 1.0)
  expect start.offset_to(Point { ..start, longitude: 1_000_000 }).east.is_near(55_597.0, 1.0)
}

test "measuring undoes moving, even across the 180th meridian" {
  start = each(airfield, Point { latitude: -39_000_000, longitude: 179_999_000 })
  offset = Vector { east: each(-3000.0, 0.0, 2000.0), north: each(-2500.0, 0.0, 40.0) }
  expect start.offset_to(start.moved(offset)).minus(offset).length() < 2.0
}

test "any move from any point ends on the Earth" (start: Point, east: i32, north: i32) {
  _ = start.moved(Vector { east: F64(east), north: F64(north) })
}

test "a right turn is positive" {
  expect Vector { north: 1.0 }.turn_to(Vector { east: 5.0 }).is_near(90.0, 1e-9)
  expect Vector { north: 1.0 }.turn_to(Vector { east: -1.0, north: 1.0 }).is_near(-45.0, 1e-9)
}

test "cells are the same size on both sides of zero" {
  expect Point { latitude: 9_999, longitude: 14_999 }.cell() == Cell { row: 0, column: 0 }
  expect Point { latitude: -1, longitude: -15_000 }.cell() == Cell { row: -1, column: -1 }
}

test "a point is read and printed in degrees" {
  expect Place.read("52.18, -0.11")?.point == airfield
  expect "{airfield}" == "52.1800,-0.1100"
  expect Place.read(each("52.18", "91,0", "0,181", "nan,0", "a,b", "")) is none
}

test "cells go on across the 180th meridian" {
  last = Point { latitude: 0, longitude: 179_999_999 }.cell()
  expect last.shifted(north: 0, east: 1) == Point { latitude: 0, longitude: -half_turn }.cell()
}

test "a course follows the great circle" {
  heathrow = Point { latitude: 51_470_000, longitude: -454_300 }
  kennedy = Point { latitude: 40_641_300, longitude: -73_778_100 }
  expect (heathrow.course_to(kennedy).bearing, kennedy.course_to(heathrow).bearing) == (288, 51)
  expect heathrow.course_to(kennedy).kilometres.is_near(5540.0, 0.5)
}

test "a bearing just west of north is 000, and so is that of no distance" (place: Point) {
  expect airfield.course_to(airfield.moved(Vector { east: -8.0, north: 1000.0 })).bearing == 0
  expect airfield.course_to(airfield.moved(Vector { east: -9.0, north: 1000.0 })).bearing == 359
  expect place.course_to(place) == Course { bearing: 0, kilometres: 0.0 }
}

type Kilometres = Int where 1 <= it <= 20_000

test "a course leads to where the same move ends, from anywhere" (
  start: Point,
  bearing: Bearing,
  kilometres: Kilometres,
) {
  angle = F64(bearing).to_radians()
  move = Vector { east: angle.sin(), north: angle.cos() }.times(1000.0 * F64(kilometres))
  course = start.course_to(start.moved(move))
  expect course.bearing == bearing and course.kilometres.is_near(F64(kilometres), 0.001)
}
