// Judges the ground around each source, for one forecast. The grounds depend on the forecast, so
// this works from the days' flights, and never from their counts by cell.
import parallel
import ./counts { Conditions, Count }
import ./crossing
import ./day { Day }
import ./geo { Cell, Point }
import ./ground
import ./outlook { Forecast }
import ./plume { Plume, Plumes }
import ./rating { Rating, Record }
import ./thermal { Thermal }

// The source and the climb rate are the record's, which has had a thermal.
pub data Spot { source: Point, climb_rate: F64, record: Record }

// A thermal, and the position of its day.
data Sighting { day: Size, thermal: Thermal }

// The thermals that one ground took, and the position of each one's day.
data Finds { centre: Point, count: Count, days: List<Size> }

fn Finds.of(centre: Point, members: [Sighting]) -> Finds {
  claim result.count.thermals == members.size

  var count = Count {}
  for seen in members { count.add(Count.of(seen.thermal, centre)) }
  Finds { centre, count, days: members.map(seen => seen.day) }
}

fn Finds.climb_rate(self) -> F64 {
  @count.climb_rate() else panic("a ground takes the thermal at its centre")
}

// Returns the spots that may be worth a try, with the best first.
pub fn listed(days: [Day], forecast: Forecast) -> List<Spot> { ranked(all_spots(days, forecast)) }

fn all_spots(days: [Day], forecast: Forecast) -> List<Spot> {
  // Between them, the spots have just as many thermals as match the forecast.
  claim result.sum(spot => Int(spot.record.count.thermals))
    == sightings_of(days.map(day => day.thermals()), forecast).size

  thermals = parallel.map(days, day => day.thermals())
  sightings = sightings_of(thermals, forecast)
  if sightings.is_empty() { return [] }

  grounds = ground.gather(sightings.map(seen => seen.thermal))
  finds = grounds.map(one => Finds.of(one.centre, one.members.map(index => sightings[index])))

  // A spot's Climb says where its lift is at a glide's height, and so which glides crossed it.
  plumes = Plumes(finds.map(one => Plume { centre: one.centre, climb_rate: one.climb_rate() }))
  blanks =
    parallel.filled_by(days.size, day => blanks_on(days[day], thermals[day], plumes, forecast))
  var blank_days = List.filled(grounds.size, List<Size>())
  for day, numbers in blanks {
    for number in numbers { blank_days[number].push(day) }
  }

  List.filled_by(grounds.size, number => Spot.of(finds[number], blank_days[number]))
}

// Takes each day's thermals, and returns those that match the forecast.
fn sightings_of(thermals: [List<Thermal>], forecast: Forecast) -> List<Sighting> {
  claim result.size == thermals.sum(of_day => Int(of_day.count(found => matches(found, forecast))))
  claim every seen in result { matches(seen.thermal, forecast) }

  var sightings = List<Sighting>()
  for day, of_day in thermals {
    for found in of_day {
      if matches(found, forecast) { sightings.push(Sighting { day, thermal: found }) }
    }
  }

  sightings
}

fn matches(found: Thermal, forecast: Forecast) -> Bool {
  forecast.is_like(Conditions.of(found.wind, found.climb_starts))
}

// Returns the number of a ground for each empty crossing of it that matches the forecast. It takes
// all the day's thermals, since one that doesn't match still excuses a crossing.
fn blanks_on(day: Day, thermals: [Thermal], plumes: Plumes, forecast: Forecast) -> List<Size> {
  day_air = day.air() else return []
  blanks = crossing.blanks(
    day.flights(),
    day_air,
    thermals,
    grounds_at: (place, wind) => plumes.at(place, wind),
    grounds_of: source => plumes.over(source),
  )

  blanks
    .filter(blank => forecast.is_like(Conditions.of(blank.wind, [blank.first.time])))
    .map(blank => blank.ground)
}

// Takes the day of each empty crossing. Whether a glider has been directly overhead is left out:
// that only tells poor from unknown, and neither is listed.
fn Spot.of(finds: Finds, blank_days: [Size]) -> Spot {
  claim result.record.count.thermals == finds.count.thermals
    and result.record.count.blanks == blank_days.size

  record = Record {
    count: Count { ..finds.count, blanks: blank_days.size },
    days: Set.of(finds.days + blank_days).size,
    thermal_days: Set.of(finds.days).size,
  }

  source = record.source() else panic("a ground takes the thermal at its centre")
  Spot { source, climb_rate: finds.climb_rate(), record }
}

// The dependable ones come first, so that one good day can't outrank them, and then the best
// chance.
fn ranked(spots: [Spot]) -> List<Spot> {
  claim is_permutation(result, spots.filter(spot => is_worth_a_try(spot.record)))
  claim every later in 0..result.size {
    every earlier in 0..later {
      may_come_before(result[earlier].record, result[later].record)
    }
  }

  spots
    .filter(spot => spot.record.rating() is not (:poor | :unknown))
    .sorted_by(
      spot => (
        spot.record.rating() != :dependable,
        -spot.record.chance(),
        -spot.record.days,
        spot.source.latitude,
        spot.source.longitude,
      )
    )
}

// This is why `Spot.of` needn't look for gliders that were directly overhead.
pub proof fn overflight_changes_no_listing(record: Record) {
  require record.count.thermals > 0

  spec overflown = Record { ..record, is_overflown: true }
  claim is_worth_a_try(overflown) == is_worth_a_try(record)
  claim if is_worth_a_try(record) { overflown.rating() == record.rating() }
}

spec fn is_worth_a_try(record: Record) -> Bool { record.rating() is :dependable | :mixed | :unsure }

spec fn may_come_before(first: Record, second: Record) -> Bool {
  if (first.rating() == :dependable) == (second.rating() == :dependable) {
    first.chance() >= second.chance()
  } else {
    first.rating() == :dependable
  }
}

// Returns the spot whose Source is nearest to the place, if any is within a ground's radius.
pub fn nearest(spots: [Spot], place: Point) -> Spot? {
  claim (result is none) == every spot in spots { not (spot.source.distance_to(place) <= 600.0) }
  claim if result is some(found) {
    (any spot in spots { identical(spot, found) }) and found.source.distance_to(place) <= 600.0
  }

  spots
    .filter(spot => spot.source.distance_to(place) <= ground.radius)
    .min_by(spot => spot.source.distance_to(place))
}

// Gives each cell that holds a Source the rating of the first of those spots.
pub fn ratings_by_cell(spots: [Spot]) -> Map<Cell, Rating> {
  claim every cell: Cell {
    result.get(cell) == spots.first_where(spot => spot.source.cell() == cell)?.record.rating()
  }

  var ratings = Map<Cell, Rating>()
  for spot in reverse spots { ratings[spot.source.cell()] = spot.record.rating() }
  ratings
}
