// Finds where a glider circled, how fast it climbed there, and how the circles drifted.
import math { tau }
import ./geo { Point, Vector, rounded }
import ./igc { Fix }
import ./track

// A soaring glider's circle takes 20 to 35 seconds, and is 500 to 900 m long through the air. A
// tug's is usually longer.
const max_circle_seconds = 45
const max_circle_length = 1000.0
const min_turn_rate = 4.0  // in degrees per second

// A pilot may straighten up for this long to move the circle, and still be in the same thermal.
const max_pause_seconds = 30

const min_gain = 30
const min_climb_rate = 0.3

pub data Sample { time: Int, at: Point, height: Int }

// One full turn, from the fix at `first` to the fix at `last`.
pub data Circle { first: Int, last: Int, centre: Sample }

// How fast a pilot moved the circles through the air, in steps of `steering_step`.
pub data Steering { east: Int = 0, north: Int = 0 }

// In metres per second. Any less is lost in a recorder's rounding, and then the drift is more
// exact.
const steering_step = 0.5

// Two circles or more, by the centres of the first and the last.
pub data Circling { entry: Sample, exit: Sample, steering: Steering = Steering {} }
  where entry.time < exit.time

pub fn Circling.seconds(self) -> F64 { F64(@exit.time - @entry.time) }

pub fn Circling.climb_rate(self) -> F64 { F64(@exit.height - @entry.height) / @seconds() }

// How the circles moved over the ground.
pub fn Circling.drift(self) -> Vector { @entry.at.offset_to(@exit.at).times(1.0 / @seconds()) }

// The circles are carried along by the air, so what their pilot didn't do is the wind.
pub fn Circling.wind(self) -> Vector {
  steered = Vector { east: F64(@steering.east), north: F64(@steering.north) }
  @drift().minus(steered.times(steering_step))
}

// Returns where the circles were at this time, or else at the end of them that's nearer to it.
pub fn Circling.nearest_to(self, time: Int) -> Sample {
  if time <= @entry.time { return @entry }
  if time >= @exit.time { return @exit }
  seconds = F64(time - @entry.time)
  Sample {
    time,
    at: @entry.at.moved(@drift().times(seconds)),
    height: @entry.height + rounded(@climb_rate() * seconds),
  }
}

pub fn Circling.is_climb(self) -> Bool {
  @exit.height - @entry.height >= min_gain and @climb_rate() >= min_climb_rate
}

// Says whether a sample is on these circles, give or take a margin in metres. It takes them to
// have moved steadily.
pub fn Circling.is_near(self, sample: Sample, margin: F64) -> Bool {
  seconds = F64(sample.time - @entry.time)
  off_centre = @entry.at.offset_to(sample.at).minus(@drift().times(seconds))
  above = F64(sample.height - @entry.height) - @climb_rate() * seconds
  off_centre.length() <= max_circle_length / tau + margin and above.abs() <= margin
}

pub fn circlings(fixes: [Fix]) -> List<Circling> {
  every_circle = circles(fixes)
  var found = List<Circling>(), start = 0
  for end in 1..=every_circle.size {
    if every_circle.get(end) is some(next)
        and fixes[next.first].time - fixes[every_circle[end - 1].last].time <= max_pause_seconds {
      continue
    }

    if end - start >= 2 {
      turns = summarize(every_circle[start..end].map(c => c.centre))
      flown = fixes[every_circle[start].first..every_circle[end - 1].last + 1]
      found.push(Circling { ..turns, steering: steering_in(flown, turns.drift()) })
    }

    start = end
  }

  found
}

// Keeps just the part that climbed, if one did, since pilots circle on after a thermal has died.
fn summarize(centres: [Sample]) -> Circling {
  var best = Circling { entry: centres[0], exit: centres[1] }, base = centres[0]
  for centre in centres[1..] {
    if surplus(base, centre) > surplus(best.entry, best.exit) {
      best = Circling { entry: base, exit: centre }
    }

    if surplus(base, centre) <= 0.0 { base = centre }
  }

  if best.is_climb() {
    best
  } else {
    Circling { entry: centres[0], exit: centres[centres.size - 1] }
  }
}

// Returns the height gained beyond what the weakest climb would give in that time.
fn surplus(from: Sample, to: Sample) -> F64 {
  F64(to.height - from.height) - min_climb_rate * F64(to.time - from.time)
}

fn steering_in(fixes: [Fix], drift: Vector) -> Steering {
  wind = wind_from_speeds(fixes) else return Steering {}
  steps = drift.minus(wind).times(1.0 / steering_step)
  if steps.length() < 1.0 { return Steering {} }
  Steering { east: rounded(steps.east), north: rounded(steps.north) }
}

// At a steady airspeed, a glider's velocities over the ground lie on a ring around the wind,
// however long it stays on each heading. Returns none if they make no ring.
fn wind_from_speeds(fixes: [Fix]) -> Vector? {
  velocities = List.filled_by(fixes.size - 1, leg => track.velocity(fixes[leg], fixes[leg + 1]))
  rough_wind = try ring_centre(turning_velocities(velocities, Vector {}))
  ring_centre(turning_velocities(velocities, rough_wind))
}

// Gives each leg a weight, by how surely it was turning. A leg cuts the corner of its turn through
// the air, so it's stretched to the speed that was flown, which takes a rough idea of the wind.
fn turning_velocities(velocities: [Vector], wind: Vector) -> List<(Vector, F64)> {
  var weighted = List<(Vector, F64)>()
  for leg in 1..velocities.size - 1 {
    through_air = velocities[leg].minus(wind)
    turn_in = velocities[leg - 1].minus(wind).turn_to(through_air).abs()
    turn_out = through_air.turn_to(velocities[leg + 1].minus(wind)).abs()
    half_turn = ((turn_in + turn_out) / 4.0).to_radians()
    if half_turn > 0.0 {
      stretched = wind.plus(through_air.times(half_turn / half_turn.sin()))
      weighted.push((stretched, min(turn_in, turn_out)))
    }
  }

  weighted
}

// Fits a ring to the velocities, by weighted least squares.
fn ring_centre(weighted: [(Vector, F64)]) -> Vector? {
  var total = Vector {}
  for (velocity, weight) in weighted { total = total.plus(velocity.times(weight)) }
  mean = total.times(1.0 / weighted.sum(((_, weight)) => weight))
  var east_east = 0.0, east_north = 0.0, north_north = 0.0, pull = Vector {}
  for (velocity, weight) in weighted {
    offset = velocity.minus(mean)
    east_east += weight * offset.east * offset.east
    east_north += weight * offset.east * offset.north
    north_north += weight * offset.north * offset.north
    pull = pull.plus(offset.times(weight * offset.length().powi(2) / 2.0))
  }

  centre = mean.plus(
    Vector {
      east: pull.east * north_north - pull.north * east_north,
      north: pull.north * east_east - pull.east * east_north,
    }.times(1.0 / (east_east * north_north - east_north * east_north))
  )

  // A circling glider is faster than the wind on its way downwind. This is false for a NaN too.
  if weighted.any(((velocity, _)) => velocity.length() >= centre.length()) { centre } else { none }
}

// The way from one fix to the next.
data Leg { seconds: F64, velocity: Vector, is_continuous: Bool }

// The fixes have to be thinned, as those of `track.flights` are.
pub fn circles(fixes: [Fix]) -> List<Circle> {
  legs = List.filled_by(max(fixes.size - 1, 0), index => Leg {
    seconds: F64(fixes[index + 1].time - fixes[index].time),
    velocity: track.velocity(fixes[index], fixes[index + 1]),
    is_continuous: track.is_continuous(fixes[index], fixes[index + 1]),
  })

  var found = List<Circle>(), first = 0
  while first < legs.size {
    if full_turn(legs[first..]) is some(turn) and air_length(turn) <= max_circle_length {
      found.push(Circle { first, last: first + turn.size, centre: centre_of(fixes[first..], turn) })
      first += turn.size
    } else {
      first += 1
    }
  }

  found
}

// Returns the legs of a turn that starts at once and goes all the way round. The last is cut off
// where the turn closes, or else the circle's centre would be pulled toward it.
fn full_turn(legs: [Leg]) -> List<Leg>? {
  var turned = 0.0, seconds = 0.0
  for index in 1..legs.size {
    leg = legs[index - 1]
    if not leg.is_continuous or not legs[index].is_continuous { return none }
    step = leg.velocity.turn_to(legs[index].velocity)
    if index == 1 and step.abs() < min_turn_rate * leg.seconds { return none }
    if (turned + step).abs() >= 360.0 {
      var turn = copy legs[..index]
      turn[index - 1].seconds *= (360.0 - turned.abs()) / step.abs()
      return turn
    }

    turned += step
    seconds += leg.seconds
    is_reversing = step * turned < 0.0 and step.abs() > min_turn_rate * leg.seconds
    if is_reversing or seconds >= F64(max_circle_seconds) { return none }
  }

  none
}

// Returns the length of a full turn, with the wind taken out.
fn air_length(turn: [Leg]) -> F64 {
  var travel = Vector {}
  for leg in turn { travel = travel.plus(leg.velocity.times(leg.seconds)) }
  wind = travel.times(1.0 / turn.sum(leg => leg.seconds))
  turn.sum(leg => leg.velocity.minus(wind).length() * leg.seconds)
}

// Returns the glider's mean position over a turn that begins at the first of these fixes.
fn centre_of(fixes: [Fix], turn: [Leg]) -> Sample {
  start = fixes[0]
  seconds = turn.sum(leg => leg.seconds)
  var offset = Vector {}, height = 0.0
  for index, leg in turn {
    share = leg.seconds / seconds
    middle = start.at.offset_to(fixes[index].at).plus(leg.velocity.times(leg.seconds / 2.0))
    offset = offset.plus(middle.times(share))
    height += F64(fixes[index].height + fixes[index + 1].height) / 2.0 * share
  }

  Sample {
    time: start.time + rounded(seconds / 2.0),
    at: start.at.moved(offset),
    height: rounded(height),
  }
}
