// Finds whose lift a glider is in. A ground's lift leans downwind, and the weaker it is, the
// further it leans.
import ./air
import ./circling { Sample }
import ./geo { Point, Vector, rounded }
import ./ground
import ./nearby { Nearby }

// The ground upwind of a glider is searched in steps of at most this many metres.
const max_step = 1000.0

// Points are rounded, and distances take the ground as flat, so a search reaches a little further
// than it would have to on paper.
const slack = 10.0

// The air that rises from a ground, and how fast gliders climb in it.
pub data Plume { centre: Point, climb_rate: F64 }

pub type Plumes {
  centres: Nearby,  // with the reach that `at` needs
  climb_rates: List<F64>,
  weakest: F64,
  strongest: F64,
}

pub fn Plumes.new(plumes: [Plume]) -> Plumes {
  require not plumes.is_empty()

  rates = plumes.map(plume => plume.climb_rate).sorted_by(rate => rate)
  Plumes {
    centres: Nearby(plumes.map(plume => plume.centre), ground.radius + max_step / 2.0 + slack),
    climb_rates: plumes.map(plume => plume.climb_rate),
    weakest: rates[0],
    strongest: rates[rates.size - 1],
  }
}

// Returns the position of each plume whose lift would be at this place, in this wind.
//
// Each plume traces the air here to a source of its own, but all of those are on one line upwind,
// between the strongest plume's and the weakest's. The line is cut into equal steps, and searched
// around the middle of each. That misses nothing: a source is at most half a step from a middle, so
// a centre within a ground's radius of it is within that radius plus half a step of the middle.
pub fn Plumes.at(self, place: Sample, wind: Vector) -> List<Size> {
  youngest = air.age_at(place.height, @strongest)
  spread = air.age_at(place.height, @weakest) - youngest
  steps = rounded((wind.length() * spread / max_step).floor()) + 1
  var found = List<Size>()
  for step in 0..steps {
    age = youngest + spread * (F64(step) + 0.5) / F64(steps)
    for number in @centres.around(place.at.moved(wind.times(-age))) {
      source = air.source_of(place, wind, @climb_rates[number])
      if @covers(number, source) { found.push_unique(number) }
    }
  }

  found
}

// Returns the position of each plume whose ground holds this source.
pub fn Plumes.over(self, source: Point) -> List<Size> {
  @centres.around(source).filter(number => @covers(number, source))
}

fn Plumes.covers(self, number: Size, source: Point) -> Bool {
  @centres.points[number].distance_to(source) <= ground.radius
}
