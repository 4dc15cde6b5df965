// How the air moved on a flying day, and so which ground it came from.
import ./circling { Circling, Sample }
import ./geo { Point, Vector, rounded }

// A circling glider sinks through the air at about this rate, so a thermal rises that much faster
// than the glider climbs.
const glider_sink = 1.0

// This stands in for the day's climbs, if there were none.
const usual_climb_rate = 1.5

const knots_per_metre_per_second = 3600.0 / 1852.0

// The wind as a forecast gives it, in knots, and by the direction that it comes from.
pub data Wind { from_degrees: Degrees, knots: Knots }
pub type Degrees = Int where 0 <= it <= 360
pub type Knots = Int where 0 <= it <= 999

pub Wind is Shown, FromText {
  misfit = "must be the direction that the wind comes from and its speed in knots, such as 270/12"

  fn text(self) -> Text { "{@from_degrees.zero_pad(3)}/{@knots}" }

  fn read(text: Str) -> Wind? {
    (direction, speed) = text.cut('/')
    Wind {
      from_degrees: try Degrees.of(try direction.to_int()),
      knots: try Knots.of(try (try speed).to_int()),
    }
  }
}

pub fn Wind.velocity(self) -> Vector {
  angle = F64(@from_degrees).to_radians()
  Vector { east: angle.sin(), north: angle.cos() }.times(-F64(@knots) / knots_per_metre_per_second)
}

pub fn Wind.of(velocity: Vector) -> Wind {
  knots = rounded(in_knots(velocity).length())
  toward = rounded(Vector { north: 1.0 }.turn_to(velocity))
  Wind { from_degrees: if knots == 0 { 0 } else { toward + 180 }, knots }
}

pub fn in_knots(velocity: Vector) -> Vector { velocity.times(knots_per_metre_per_second) }

// A circling, with what it says about the wind.
data Sounding { at: Point, time: Int, wind: Vector, seconds: F64 }

pub type Air {
  soundings: List<Sounding>,
  reported: Vector,  // only used if there are no soundings
  pub readonly typical_climb_rate: F64,
}

// Takes all of a day's circlings. If there are none, the wind has to have been reported.
pub fn Air.of(circlings: [Circling], reported: Wind?) -> Air? {
  if circlings.is_empty() and reported is none { return none }
  var rates = circlings.filter(turns => turns.is_climb()).map(climb => climb.climb_rate())
  rates.sort_by(rate => rate)
  Air {
    soundings: circlings.map(turns => Sounding {
      at: turns.entry.at,
      time: turns.entry.time,
      wind: turns.wind(),
      seconds: turns.seconds(),
    }),
    reported: reported?.velocity() else Vector {},
    typical_climb_rate: rates.get(rates.size / 2) else usual_climb_rate,
  }
}

// Returns the mean wind in the day's circles, in which the long and the nearby count most. A long
// climb mostly gets its own wind. A short one's is less exact, so it borrows from its neighbours.
pub fn Air.wind_at(self, place: Sample) -> Vector {
  if @soundings.is_empty() { return @reported }
  var total = Vector {}, total_weight = 0.0
  for sounding in @soundings {
    half_hours = F64(sounding.time - place.time) / 1800.0
    tens_of_km = sounding.at.distance_to(place.at) / 10_000.0
    weight = sounding.seconds / (1.0 + half_hours * half_hours + tens_of_km * tens_of_km).powi(2)
    total = total.plus(sounding.wind.times(weight))
    total_weight += weight
  }

  total.times(1.0 / total_weight)
}

// Returns where air that's now at this place left the ground, if a glider would climb in it at this
// rate.
pub fn source_of(place: Sample, wind: Vector, climb_rate: F64) -> Point {
  place.at.moved(wind.times(-age_at(place, climb_rate)))
}

// Returns how many seconds ago that air left the ground.
pub fn age_at(place: Sample, climb_rate: F64) -> F64 {
  // Below the airfield, in a valley, the ground can't be far away.
  F64(max(place.height, 0)) / (climb_rate + glider_sink)
}

// Returns where air that left the ground at this source is, once it has risen to this height.
pub fn lift_from(source: Point, height: Size, wind: Vector, climb_rate: F64) -> Point {
  source.moved(wind.times(F64(height) / (climb_rate + glider_sink)))
}
