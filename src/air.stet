// How the air moved on a flying day, and so which ground it came from.
import ./circling { Circling, Sample }
import ./geo { Point, Vector, rounded }

// A circling glider sinks through the air at about this rate, so a thermal rises that much faster
// than the glider climbs.
const glider_sink = 1.0

// This stands in for the day's climbs, if there were none.
const usual_climb_rate = 1.5

const max_blend_knots = 5.0

// A climb that lasts this long shows its wind well enough by itself.
const long_climb_seconds = 60.0

const knots_per_metre_per_second = 3600.0 / 1852.0

// The wind as a forecast gives it, in knots, and by the direction that it comes from.
pub data Wind { from_degrees: Degrees, knots: Knots }
pub type Degrees = Int where 0 <= it <= 360
pub type Knots = Int where 0 <= it <= 999

pub Wind is Shown, FromText {
  misfit = "must be the direction that the wind comes from and its speed in knots, such as 270/12"

  fn text(self) -> Text { "{@from_degrees.zero_pad(3)}/{@knots}" }

  fn read(text: Str) -> Wind? {
    (direction, speed) = text.cut('/')
    Wind {
      from_degrees: try Degrees.of(try direction.to_int()),
      knots: try Knots.of(try (try speed).to_int()),
    }
  }
}

pub fn Wind.velocity(self) -> Vector {
  angle = F64(@from_degrees).to_radians()
  Vector { east: angle.sin(), north: angle.cos() }.times(-F64(@knots) / knots_per_metre_per_second)
}

pub fn Wind.of(velocity: Vector) -> Wind {
  knots = rounded(in_knots(velocity).length())
  toward = rounded(Vector { north: 1.0 }.turn_to(velocity))
  Wind { from_degrees: if knots == 0 { 0 } else { toward + 180 }, knots }
}

pub fn in_knots(velocity: Vector) -> Vector { velocity.times(knots_per_metre_per_second) }

// Says whether two winds may be blended. A mean of any others could be a wind that blew nowhere.
pub fn winds_agree(a: Vector, b: Vector) -> Bool {
  in_knots(a.minus(b)).length() <= max_blend_knots
}

// A circling, with what it says about the wind.
data Sounding { turns: Circling, wind: Vector }

type Winds =
  | reported(Vector)           // Nobody circled.
  | agreeing(List<Sounding>)   // These are all the day's circles.
  | differing(List<Sounding>)  // These are its long climbs, or all its circles if it has none.

pub type Air { winds: Winds, pub readonly typical_climb_rate: F64 }

// Takes all of a day's circlings. If there are none, the wind has to have been reported.
pub fn Air.of(circlings: [Circling], reported: Wind?) -> Air? {
  var rates = circlings.filter(turns => turns.is_climb()).map(climb => climb.climb_rate())
  rates.sort_by(rate => rate)
  Air {
    winds: if circlings.is_empty() {
      :reported((try reported).velocity())
    } else {
      winds_in(circlings)
    },
    typical_climb_rate: rates.get(rates.size / 2) else usual_climb_rate,
  }
}

fn winds_in(circlings: [Circling]) -> Winds {
  soundings = circlings.map(turns => Sounding { turns, wind: turns.wind() })
  if soundings.all(a => soundings.all(b => winds_agree(a.wind, b.wind))) {
    return :agreeing(soundings)
  }

  long = soundings.filter(sounding => is_long_climb(sounding.turns))
  :differing(if long.is_empty() { soundings } else { long })
}

fn is_long_climb(turns: Circling) -> Bool {
  turns.is_climb() and turns.seconds() >= long_climb_seconds
}

// Returns the wind that a climb is credited to.
pub fn Air.wind_in(self, climb: Circling) -> Vector {
  if @winds is :differing(_) and is_long_climb(climb) {
    climb.wind()
  } else {
    @wind_at(climb.entry)
  }
}

pub fn Air.wind_at(self, place: Sample) -> Vector {
  match @winds {
    :reported(wind) => wind
    :agreeing(soundings) => mean_wind(soundings, place)
    :differing(soundings) => nearest_wind(soundings, place)
  }
}

// The long and the nearby count most. A long climb mostly gets its own wind. A short one's is less
// exact, so it borrows from its neighbours.
fn mean_wind(soundings: [Sounding], place: Sample) -> Vector {
  var total = Vector {}, total_weight = 0.0
  for sounding in soundings {
    weight = sounding.turns.seconds() / remoteness(sounding.turns.entry, place).powi(2)
    total = total.plus(sounding.wind.times(weight))
    total_weight += weight
  }

  total.times(1.0 / total_weight)
}

// A climb may last a long time, so it's taken at its nearest moment.
fn nearest_wind(soundings: [Sounding], place: Sample) -> Vector {
  nearest = soundings.min_by(sounding => remoteness(sounding.turns.nearest_to(place.time), place))
  nearest?.wind else panic("winds only differ if somebody circled")
}

// This is 1 for the same place and time. Half an hour adds as much as 10 km does.
fn remoteness(from: Sample, to: Sample) -> F64 {
  half_hours = F64(from.time - to.time) / 1800.0
  tens_of_km = from.at.distance_to(to.at) / 10_000.0
  1.0 + half_hours * half_hours + tens_of_km * tens_of_km
}

// Returns where air that's now at this place left the ground, if a glider would climb in it at this
// rate.
pub fn source_of(place: Sample, wind: Vector, climb_rate: F64) -> Point {
  place.at.moved(wind.times(-age_at(place.height, climb_rate)))
}

// Returns where air that left the ground at this source is, once it has risen to this height.
pub fn lift_from(source: Point, height: Size, wind: Vector, climb_rate: F64) -> Point {
  source.moved(wind.times(age_at(height, climb_rate)))
}

// Returns how many seconds ago the air at this height left the ground.
pub fn age_at(height: Int, climb_rate: F64) -> F64 {
  // Below the airfield, in a valley, the ground can't be far away.
  F64(max(height, 0)) / (climb_rate + glider_sink)
}
