// Turns a day's flights into counts for each cell, by wind and time of day.
import bytes { Bytes }
import ./air { Air, Wind }
import ./circling { Sample }
import ./crossing
import ./flight { Flight }
import ./geo { Cell, Point, Vector, rounded }
import ./thermal { Thermal }

pub type Hour = Int where 0 <= it < 24

// The wind is a velocity in whole knots, and the hours are in UTC. A thermal is counted under all
// of its hours together, and not under each, so that no forecast can add it up twice.
pub data Conditions { wind_east: Int, wind_north: Int, hours: List<Hour> }

pub Conditions is Bytes {
  version = 2

  fn upgrade(take old: ConditionsV1) -> Conditions {
    Conditions { wind_east: old.wind_east, wind_north: old.wind_north, hours: [old.hour] }
  }
}

data ConditionsV1 { wind_east: Int, wind_north: Int, hour: Hour }

pub ConditionsV1 is Bytes

pub fn Conditions.of(wind: Vector, times: [Int]) -> Conditions {
  claim has_hours_of(result, times)

  knots = air.in_knots(wind)
  var hours = List<Hour>()
  for time in times { hours.push_unique(time.floor_div(3600).floor_mod(24)) }
  Conditions { wind_east: rounded(knots.east), wind_north: rounded(knots.north), hours }
}

pub spec fn has_hours_of(conditions: Conditions, times: [Int]) -> Bool {
  (every time in times {
    any hour in conditions.hours { is_during(time, hour) }
  })
    and every hour in conditions.hours {
      any time in times { is_during(time, hour) }
    }
}

pub spec fn is_during(time: Int, hour: Int) -> Bool {
  3600 * hour <= time.floor_mod(86_400) < 3600 * (hour + 1)
}

pub data Slot { cell: Cell, conditions: Conditions }

pub fn slots_of(thermals: [Thermal]) -> List<Slot> {
  claim result.size == thermals.size
  claim every index, found in thermals {
    result[index].cell == found.source.cell()
      and has_hours_of(result[index].conditions, found.climb_starts)
  }

  thermals.map(found => Slot {
    cell: found.source.cell(),
    conditions: Conditions.of(found.wind, found.climb_starts),
  })
}

// Each crossing is either a thermal or a blank. The totals are over the thermals.
pub data Count {
  thermals: Size = 0,
  blanks: Size = 0,
  total_climb_rate: Int = 0,  // in centimetres per second
  total_latitude: Int = 0,
  total_longitude: Int = 0,
}

// The longitude is taken on the same side of the 180th meridian as the place that the thermal is
// near, so that the totals around one place give a mean.
pub fn Count.of(found: Thermal, near: Point) -> Count {
  Count {
    thermals: 1,
    total_climb_rate: rounded(found.climb_rate * 100.0),
    total_latitude: found.source.latitude,
    total_longitude: near.longitude + geo.wrapped(found.source.longitude - near.longitude),
  }
}

// In metres per second. Returns none if there was no thermal.
pub fn Count.climb_rate(self) -> F64? {
  if @thermals == 0 { return none }
  F64(@total_climb_rate) / F64(@thermals) / 100.0
}

pub fn Count.add(edit self, other: Count) {
  @thermals += other.thermals
  @blanks += other.blanks
  @total_climb_rate += other.total_climb_rate
  @total_latitude += other.total_latitude
  @total_longitude += other.total_longitude
}

pub data Counts {
  by_slot: Map<Slot, Count> = Map(),
  overflown: Set<Cell> = Set(),  // where a glider itself has been, wherever its air came from
}

// Returns none if the day's wind isn't known.
pub fn air_of(flights: [Flight], reported: Wind?) -> Air? {
  claim (result is none)
    == (reported is none and every flight in flights { flight.circlings.is_empty() })

  Air.of(flights.flat_map(flight => flight.circlings), reported)
}

pub fn Counts.of(flights: [Flight], day_air: Air) -> Counts {
  // Each thermal is counted once, in the slot for its source, its wind and its hours.
  claim holds_thermals(result, slots_of(thermal.thermals(flights, day_air)))

  // The ground that's overflown is just what a glider was over in free flight.
  claim every cell: Cell {
    result.overflown.has(cell) == any flight in flights { was_over(flight, cell) }
  }

  // An empty crossing is only counted where a glide's air came from.
  claim every slot, count in result.by_slot {
    count.thermals + count.blanks > 0
      and (count.blanks == 0 or any flight in flights { searched(flight, day_air, slot.cell) })
  }

  thermals = thermal.thermals(flights, day_air)
  slots = slots_of(thermals)
  var counts = Counts { overflown: overflown_by(flights) }
  for index, found in thermals {
    invariant holds_thermals(counts, slots[..index])
    invariant every _, count in counts.by_slot { count.thermals > 0 and count.blanks == 0 }

    counts.add(slots[index], Count.of(found, found.source))
  }

  // A cell has no strength of its own, so its air is taken to rise as the day's thermals do.
  blanks = crossing.blanks(
    flights,
    day_air,
    thermals,
    grounds_at: (place, wind) => [air.source_of(place, wind, day_air.typical_climb_rate).cell()],
    grounds_of: source => [source.cell()],
  )

  for blank in blanks {
    invariant holds_thermals(counts, slots)

    conditions = Conditions.of(blank.wind, [blank.first.time])
    counts.add(Slot { cell: blank.ground, conditions }, Count { blanks: 1 })
  }

  counts
}

// Takes the slot of each thermal.
pub spec fn holds_thermals(counts: Counts, slots: [Slot]) -> Bool {
  (every slot in slots { counts.by_slot.has(slot) })
    and every slot, count in counts.by_slot { count.thermals == slots.count(each => each == slot) }
}

pub spec fn was_over(flight: Flight, cell: Cell) -> Bool {
  (any climb in flight.climbs() { climb.entry.at.cell() == cell }) or any glide in flight.glides {
    any sample in glide { sample.at.cell() == cell }
  }
}

pub spec fn searched(flight: Flight, day_air: Air, cell: Cell) -> Bool {
  any glide in flight.glides { meets_air_from(glide, day_air, cell) }
}

// At 150 m or more, the glide was in air that one of its winds traces to the cell.
spec fn meets_air_from(glide: [Sample], day_air: Air, cell: Cell) -> Bool {
  any sample in glide {
    any other in glide {
      sample.height >= 150
        and air.source_of(sample, day_air.wind_at(other), day_air.typical_climb_rate).cell() == cell
    }
  }
}

fn Counts.add(edit self, slot: Slot, count: Count) {
  @by_slot.get_or_insert(slot, Count {}).add(count)
}

fn overflown_by(flights: [Flight]) -> Set<Cell> {
  claim every cell: Cell {
    result.has(cell) == any flight in flights { was_over(flight, cell) }
  }

  var cells = Set<Cell>()
  for index, flight in flights {
    invariant every cell: Cell {
      cells.has(cell) == any done in flights[..index] { was_over(done, cell) }
    }

    cells.extend(cells_below(flight))
  }

  cells
}

fn cells_below(flight: Flight) -> List<Cell> {
  claim every cell: Cell { result.has(cell) == was_over(flight, cell) }

  flight.climbs().map(climb => climb.entry.at.cell())
    + flight.glides.flat_map(glide => glide.map(sample => sample.at.cell()))
}
