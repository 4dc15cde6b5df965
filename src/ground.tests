import random
import ./geo { Vector }
import ./pilot { airfield, noon }

// The thermal starts some minutes after noon, and some metres from a place.
fn thermal_at(east: Int, north: Int, minute: Int = 0, from: Point = airfield) -> Thermal {
  start = noon + 60 * minute
  Thermal {
    start,
    end: start + 60,
    climb_starts: [start],
    source: from.moved(Vector { east: F64(east), north: F64(north) }),
    wind: Vector {},
    climb_rate: 2.0,
    gliders: 1,
  }
}

// The thermals start a minute apart, this far to the north.
fn members_along(norths: [Int]) -> List<List<Size>> {
  gather(List.filled_by(norths.size, index => thermal_at(0, norths[index], minute: index)))
    .map(ground => ground.members.sorted())
}

test "a ground reaches 600 m from its centre" {
  expect members_along([]).is_empty()
  expect members_along([0, 599, -599]) == [[0, 1, 2]]
  expect members_along([0, 601, -601]) == [[0], [1], [2]]
}

test "the centre is the source with the most others within 300 m" {
  expect members_along([0, 500, 799, 1090]) == [[1, 2, 3], [0]]
  expect members_along([0, 500, 801, 1102]) == [[0, 1], [2, 3]]
}

test "thermals that are in a spot already don't help to choose the next centre" {
  expect members_along([1400, 0, 0, 0, 0, 0, 590, 590, 850, 1900])
    == [[1, 2, 3, 4, 5, 6, 7], [0, 8, 9]]
}

test "ties go to the earliest, then the southernmost, then the westernmost" {
  (winner, loser) = each(
    (thermal_at(300, 300), thermal_at(0, 0, minute: 1)),
    (thermal_at(300, 0), thermal_at(0, 300)),
    (thermal_at(-200, 0), thermal_at(200, 0)),
  )
  expect gather(each([winner, loser], [loser, winner])).map(ground => ground.centre)
    == [winner.source]
}

// The places are on a coarse grid and the times are few, so that there are many ties.
type Step = Int where -6 <= it <= 6
type Minute = Int where 0 <= it <= 2

fn drawn_thermals(middle: Point, drawn: [(Step, Step, Minute)]) -> List<Thermal> {
  drawn.map(((east, north, minute)) => thermal_at(70 * east, 140 * north, minute, from: middle))
}

// This is a slow model, written from the ticket's words. It returns each centre and its thermals.
fn model_grounds(thermals: [Thermal]) -> List<(Point, List<Thermal>)> {
  var free = copy thermals, grounds = List<(Point, List<Thermal>)>()
  while free.find_min_by(
    one => (
      -free.count(other => other.source.distance_to(one.source) <= 300.0),
      one.start,
      one.source.latitude,
      one.source.longitude,
    )
  ) is some(chosen) {
    centre = free[chosen].source
    grounds.push((centre, free.filter(one => one.source.distance_to(centre) <= 600.0)))
    free.retain(one => one.source.distance_to(centre) > 600.0)
  }

  grounds
}

test "the grounds are the model's, anywhere on Earth" (
  middle: Point,
  drawn: List<(Step, Step, Minute)>,
) {
  thermals = drawn_thermals(middle, drawn)
  expect gather(thermals)
      .map(one => (one.centre, one.members.sorted().map(index => thermals[index])))
    == model_grounds(thermals)
}

test "each thermal is in one ground, whatever their order" (
  drawn: List<(Step, Step, Minute)>,
  seed: u64,
) {
  var thermals = drawn_thermals(airfield, drawn), rng = random.new(seed)
  before = gather(thermals).map(one => (one.centre, one.members.size))
  rng.shuffle(edit thermals)
  grounds = gather(thermals)
  expect grounds.map(one => (one.centre, one.members.size)) == before
  expect grounds.flat_map(one => one.members).sorted() == List.filled_by(drawn.size, index => index)
}
