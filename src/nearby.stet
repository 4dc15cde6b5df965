// Finds which of many points are near a place, without measuring the way to them all.
import ./geo { Cell, Point }

pub type Nearby {
  pub readonly points: List<Point>,
  pub readonly reach: F64,  // in metres

  // The cells only narrow the search. Each has every point that may be in reach of any part of it.
  by_cell: Map<Cell, List<Size>>,
}

pub fn Nearby.new(take points: List<Point>, reach: F64) -> Nearby {
  claim result.points == old points and identical(result.reach, reach)

  var by_cell = Map<Cell, List<Size>>()
  for index, point in points {
    for cell in point.cells_within(reach) { by_cell.get_or_insert(cell, []).push(index) }
  }

  Nearby { points, reach, by_cell }
}

// Returns the positions of the points that are in reach of the place, in order.
pub fn Nearby.around(self, place: Point) -> List<Size> {
  claim every index in result {
    index < @points.size and @points[index].distance_to(place) <= @reach
  }

  candidates = @by_cell.get(place.cell()) else return []
  candidates.filter(index => @points[index].distance_to(place) <= @reach)
}
