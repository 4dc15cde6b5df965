// Places on the Earth, the distances between them, and the grid that counts are kept on.
import bytes { Bytes }

const earth_radius = 6_371_000.0  // in metres
const half_turn = 180_000_000

// Both are in millionths of a degree, with north and east positive.
pub type Latitude = Int where -90_000_000 <= it <= 90_000_000
pub type Longitude = Int where -180_000_000 <= it < 180_000_000

pub data Point { latitude: Latitude, longitude: Longitude }

pub Point is Bytes
Point is Ordered

// A distance over the ground in metres, or a velocity in metres per second.
pub data Vector { east: F64 = 0.0, north: F64 = 0.0 }

pub fn Vector.plus(self, other: Vector) -> Vector {
  Vector { east: @east + other.east, north: @north + other.north }
}

pub fn Vector.minus(self, other: Vector) -> Vector { @plus(other.times(-1.0)) }

pub fn Vector.times(self, factor: F64) -> Vector {
  Vector { east: @east * factor, north: @north * factor }
}

pub fn Vector.length(self) -> F64 { (@east * @east + @north * @north).sqrt() }

// Returns the angle from this direction to the other, in degrees. A right turn is positive.
pub fn Vector.turn_to(self, other: Vector) -> F64 {
  across = @north * other.east - @east * other.north
  along = @east * other.east + @north * other.north
  across.atan2(along).to_degrees()
}

pub fn rounded(number: F64) -> Int {
  number.round().to_int() else panic("every measurement is finite")
}

// Brings a longitude, or a difference between two, into the range from 180° west to 180° east.
pub fn wrapped(longitude: Int) -> Longitude {
  (longitude + half_turn).floor_mod(2 * half_turn) - half_turn
}

fn radians(angle: Int) -> F64 { (F64(angle) / 1e6).to_radians() }

fn millionths(angle: F64) -> Int { rounded(angle.to_degrees() * 1e6) }

// This treats the ground as flat, which is close enough over the distances that air drifts.
pub fn Point.offset_to(self, other: Point) -> Vector {
  narrowing = radians((@latitude + other.latitude) / 2).cos()
  Vector {
    east: radians(wrapped(other.longitude - @longitude)) * earth_radius * narrowing,
    north: radians(other.latitude - @latitude) * earth_radius,
  }
}

pub fn Point.distance_to(self, other: Point) -> F64 { @offset_to(other).length() }

// This follows a great circle, so that any offset from any point ends somewhere on the Earth.
pub fn Point.moved(self, offset: Vector) -> Point {
  distance = offset.length()
  if distance == 0.0 { return self }

  arc = distance / earth_radius
  east = arc.sin() * offset.east / distance
  north = arc.sin() * offset.north / distance
  latitude = radians(@latitude)
  along_axis = latitude.sin() * arc.cos() + latitude.cos() * north
  from_axis = latitude.cos() * arc.cos() - latitude.sin() * north
  Point {
    latitude: millionths(along_axis.atan2(from_axis.hypot(east))),
    longitude: wrapped(@longitude + millionths(east.atan2(from_axis))),
  }
}

// The way to a place along the great circle. The bearing is the true one at the start.
pub data Course { bearing: Bearing, kilometres: F64 }
pub type Bearing = Int where 0 <= it < 360

pub fn Point.course_to(self, other: Point) -> Course {
  (from, to) = (radians(@latitude), radians(other.latitude))
  apart = radians(wrapped(other.longitude - @longitude))

  // This is where the other point is from the Earth's centre, by the directions at this one.
  east = to.cos() * apart.sin()
  north = from.cos() * to.sin() - from.sin() * to.cos() * apart.cos()
  up = from.sin() * to.sin() + from.cos() * to.cos() * apart.cos()
  Course {
    bearing: rounded(east.atan2(north).to_degrees()).floor_mod(360),
    kilometres: east.hypot(north).atan2(up) * earth_radius / 1000.0,
  }
}

pub Point is Shown {
  fn text(self) -> Text {
    "{(F64(@latitude) / 1e6).to_fixed(4)},{(F64(@longitude) / 1e6).to_fixed(4)}"
  }
}

// A point as a person types it. Point itself mustn't be FromText, or it would be saved as its text,
// which is rounded.
pub data Place { point: Point }

pub Place is Shown, FromText {
  misfit = "must be a latitude and a longitude in degrees, such as 52.18,-0.11"

  fn text(self) -> Text { "{@point}" }

  fn read(text: Str) -> Place? {
    (latitude, longitude) = text.cut(',')
    point = Point {
      latitude: try read_degrees(latitude, 90_000_000),
      longitude: wrapped(try read_degrees(try longitude, half_turn)),
    }

    Place { point }
  }
}

fn read_degrees(text: Str, limit: Size) -> Int? {
  degrees = try text.trim().to_float()
  (degrees * 1e6).round().to_int(-limit, limit)
}

// A cell is 0.01° from south to north and 0.015° from west to east, which at 50° of latitude is
// about 1.1 km each way. Tracing a thermal to the ground isn't much more exact than that.
const cell_height = 10_000
const cell_width = 15_000

pub data Cell { row: Int, column: Int }

pub fn Point.cell(self) -> Cell {
  claim 0 <= @latitude - result.row * 10_000 < 10_000
  claim 0 <= @longitude - result.column * 15_000 < 15_000

  Cell { row: @latitude.floor_div(cell_height), column: @longitude.floor_div(cell_width) }
}

// Returns the cell that's this many cells away. Beyond a pole, that's one that no point is in.
pub fn Cell.shifted(self, north: Int, east: Int) -> Cell {
  claim result.row == @row + north
  claim -12_000 <= result.column < 12_000 and (result.column - @column - east) % 24_000 == 0

  Cell { row: @row + north, column: wrapped((@column + east) * cell_width).floor_div(cell_width) }
}

// Returns each cell that has any ground within this many metres, once, and perhaps a few more.
pub fn Point.cells_within(self, metres: F64) -> List<Cell> {
  north = millionths(metres / earth_radius) + 1

  // Degrees of longitude are shortest on the side of the pole. Close to it, they're all in reach.
  narrowing = radians(min(@latitude.abs() + north, half_turn / 2)).cos()
  east = rounded(min(F64(north) / narrowing, F64(half_turn)))
  first = Cell {
    row: (@latitude - north).floor_div(cell_height),
    column: (@longitude - east).floor_div(cell_width),
  }

  rows = (@latitude + north).floor_div(cell_height) - first.row + 1
  columns =
    min((@longitude + east).floor_div(cell_width) - first.column + 1, 2 * half_turn / cell_width)
  List.filled_by(rows * columns, index => first.shifted(index / columns, index % columns))
}

// These give the middle of the cell, in degrees.
pub fn Cell.latitude(self) -> F64 { (F64(@row) + 0.5) * F64(cell_height) / 1e6 }
pub fn Cell.longitude(self) -> F64 { (F64(@column) + 0.5) * F64(cell_width) / 1e6 }
