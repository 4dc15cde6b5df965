// Finds whose lift a glider is in. A ground's lift leans downwind, and the weaker it is, the
// further it leans.
import ./air
import ./circling { Sample }
import ./geo { Point, Vector, rounded }
import ./ground
import ./nearby { Nearby }

// The ground upwind of a glider is searched in steps of at most this many metres.
const max_step = 1000.0

// The air that rises from a ground, and how fast gliders climb in it.
pub data Plume { centre: Point, climb_rate: F64 }

pub type Plumes {
  centres: Nearby,  // with enough reach to cover a step
  climb_rates: List<F64>,
  weakest: F64,
  strongest: F64,
}

pub fn Plumes.new(plumes: [Plume]) -> Plumes {
  require not plumes.is_empty()

  rates = plumes.map(plume => plume.climb_rate).sorted_by(rate => rate)
  Plumes {
    centres: Nearby(plumes.map(plume => plume.centre), ground.radius + 0.51 * max_step),
    climb_rates: plumes.map(plume => plume.climb_rate),
    weakest: rates[0],
    strongest: rates[rates.size - 1],
  }
}

// Returns the position of each plume whose lift would be at this place, in this wind.
pub fn Plumes.at(self, place: Sample, wind: Vector) -> List<Size> {
  youngest = air.age_at(place, @strongest)
  spread = air.age_at(place, @weakest) - youngest
  steps = rounded((wind.length() * spread / max_step).floor()) + 1
  var found = List<Size>()
  for step in 0..steps {
    age = youngest + spread * (F64(step) + 0.5) / F64(steps)
    for number in @centres.around(place.at.moved(wind.times(-age))) {
      source = air.source_of(place, wind, @climb_rates[number])
      if @centres.points[number].distance_to(source) <= ground.radius { found.push_unique(number) }
    }
  }

  found
}
