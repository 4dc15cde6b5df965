// Turns a day's flights into counts for each cell, by wind and time of day.
import bytes { Bytes }
import ./air { Air, Wind }
import ./circling { Sample }
import ./flight { Flight }
import ./geo { Cell, Vector, rounded }
import ./thermal { Thermal }

// Below this height a pilot is landing, and has stopped looking for lift.
const min_search_height = 150

// A shorter pass only clips a corner of the cell.
const min_pass_seconds = 10

// A glider that sinks more slowly than this, in metres per second, is in rising air.
const min_sink_rate = 0.3

// A glide's wind is worked out again after this many samples, which is about two minutes.
const samples_per_wind = 20

pub type Hour = Int where 0 <= it < 24

// The wind is a velocity in whole knots, and the hours are in UTC. A thermal is counted under all
// of its hours together, and not under each, so that no forecast can add it up twice.
pub data Conditions { wind_east: Int, wind_north: Int, hours: List<Hour> }

pub Conditions is Bytes {
  version = 2

  fn upgrade(take old: ConditionsV1) -> Conditions {
    Conditions { wind_east: old.wind_east, wind_north: old.wind_north, hours: [old.hour] }
  }
}

data ConditionsV1 { wind_east: Int, wind_north: Int, hour: Hour }

pub ConditionsV1 is Bytes

pub fn Conditions.of(wind: Vector, times: [Int]) -> Conditions {
  knots = air.in_knots(wind)
  var hours = List<Hour>()
  for time in times { hours.push_unique(time.floor_div(3600).floor_mod(24)) }
  Conditions { wind_east: rounded(knots.east), wind_north: rounded(knots.north), hours }
}

pub data Slot { cell: Cell, conditions: Conditions }

// Each crossing is either a thermal or a blank. The totals are over the thermals.
pub data Count {
  thermals: Size = 0,
  blanks: Size = 0,
  total_climb_rate: Int = 0,  // in centimetres per second
  total_latitude: Int = 0,
  total_longitude: Int = 0,
}

pub fn Count.add(edit self, other: Count) {
  @thermals += other.thermals
  @blanks += other.blanks
  @total_climb_rate += other.total_climb_rate
  @total_latitude += other.total_latitude
  @total_longitude += other.total_longitude
}

pub data Counts {
  by_slot: Map<Slot, Count> = Map(),
  overflown: Set<Cell> = Set(),  // where a glider itself has been, wherever its air came from
}

// Returns none if the day's wind isn't known.
pub fn air_of(flights: [Flight], reported: Wind?) -> Air? {
  Air.of(flights.flat_map(flight => flight.circlings), reported)
}

pub fn Counts.of(flights: [Flight], day_air: Air) -> Counts {
  var counts = Counts {}, passes = List<Pass>()
  for flight in flights {
    for climb in flight.climbs() { counts.overflown.add(climb.entry.at.cell()) }
    for glide in flight.glides {
      for sample in glide { counts.overflown.add(sample.at.cell()) }
      passes.append(passes_along(glide, day_air).filter(pass => pass.found_nothing()))
    }
  }

  thermals = thermal.thermals(flights, day_air)
  for found in thermals {
    counts.add(found.source.cell(), Conditions.of(found.wind, found.climb_starts), Count {
      thermals: 1,
      total_climb_rate: rounded(found.climb_rate * 100.0),
      total_latitude: found.source.latitude,
      total_longitude: found.source.longitude,
    })
  }

  for blank in blanks_among(passes, thermals) {
    counts.add(blank.cell, Conditions.of(blank.wind, [blank.first.time]), Count { blanks: 1 })
  }

  counts
}

fn Counts.add(edit self, cell: Cell, conditions: Conditions, count: Count) {
  @by_slot.get_or_insert(Slot { cell, conditions }, Count {}).add(count)
}

// A part of a glide, through air that came from one cell.
data Pass { cell: Cell, wind: Vector, first: Sample, last: Sample }

// A pilot who flies through lift without circling hasn't shown a thermal, but nor was there
// nothing.
fn Pass.found_nothing(self) -> Bool {
  seconds = @last.time - @first.time
  seconds >= min_pass_seconds and F64(@first.height - @last.height) >= min_sink_rate * F64(seconds)
}

// A glide is traced to the ground as a climb is, so that both speak of the same ground.
fn passes_along(glide: [Sample], day_air: Air) -> List<Pass> {
  var passes = List<Pass>(), is_searching = false
  for chunk in glide.chunks(samples_per_wind) {
    wind = day_air.wind_at(chunk[chunk.size / 2])
    for sample in chunk {
      was_searching = replace(edit is_searching, sample.height >= min_search_height)
      if not is_searching { continue }

      cell = air.source_of(sample, wind, day_air.typical_climb_rate).cell()
      if was_searching and edit passes.last() is some(pass) and pass.cell == cell {
        pass.last = sample
      } else {
        passes.push(Pass { cell, wind, first: sample, last: sample })
      }
    }
  }

  passes
}

// A gaggle that finds a thermal counts once, so a gaggle that finds nothing does too. And a pass
// while the cell had a thermal, such as the finder's own way in and out, is part of that event.
fn blanks_among(take passes: List<Pass>, thermals: [Thermal]) -> List<Pass> {
  margin = thermal.lifetime / 2
  by_cell = thermals.group_by(found => found.source.cell())
  var blanks = List<Pass>(), latest_blank = Map<Cell, Int>()
  passes.sort_by_int(pass => pass.first.time)
  for pass in passes {
    time = pass.first.time
    if by_cell.get(pass.cell) is some(here)
        and here.any(
          found => found.start - margin <= pass.last.time and time <= found.end + margin
        ) {
      continue
    }

    if latest_blank.get(pass.cell) is some(latest) and time - latest < thermal.lifetime { continue }
    latest_blank[pass.cell] = time
    blanks.push(pass)
  }

  blanks
}
