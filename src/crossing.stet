// Finds the crossings that found nothing. The rules are the same for any kind of ground, so the
// caller names grounds by a type G, and says which of them a glide or a thermal belongs to.
import ./air { Air }
import ./circling { Sample }
import ./flight { Flight }
import ./geo { Point, Vector }
import ./thermal { Thermal }

// Below this height a pilot is landing, and has stopped looking for lift.
const min_search_height = 150

// A shorter pass only clips a corner of the ground.
const min_pass_seconds = 10

// A glider that sinks more slowly than this, in metres per second, is in rising air.
const min_sink_rate = 0.3

// A glide's wind is worked out again after this many samples, which is about two minutes.
const samples_per_wind = 20

// A part of a glide, through air that came from one ground.
pub data Pass<G> { ground: G, wind: Vector, first: Sample, last: Sample }

// Returns a day's passes that count against their ground, in order of time. `grounds_at` gives the
// grounds that the air at a place came from, in a wind, and `grounds_of` those that hold a source.
pub fn blanks<G: Key + Plain>(
  flights: [Flight],
  day_air: Air,
  thermals: [Thermal],
  grounds_at: pure fn(Sample, Vector) -> List<G>,
  grounds_of: pure fn(Point) -> List<G>,
) -> List<Pass<G>> {
  claim every pass in result {
    any flight in flights { searched(flight, day_air, pass.ground, grounds_at) }
  }

  var passes = List<Pass<G>>(), by_ground = Map<G, List<Thermal>>()
  for flight in flights {
    invariant every pass in passes {
      any one in flights { searched(one, day_air, pass.ground, grounds_at) }
    }

    for glide in flight.glides {
      passes.append(passes_along(glide, day_air, grounds_at).filter(pass => pass.found_nothing()))
    }
  }

  for found in thermals {
    for ground in grounds_of(found.source) { by_ground.get_or_insert(ground, []).push(found) }
  }

  blanks_among(passes, by_ground)
}

pub spec fn searched<G: Key + Plain>(
  flight: Flight,
  day_air: Air,
  ground: G,
  grounds_at: pure fn(Sample, Vector) -> List<G>,
) -> Bool {
  any glide in flight.glides { meets_air_from(glide, day_air, ground, grounds_at) }
}

// At 150 m or more, the glide was in air that one of its winds traces to the ground.
spec fn meets_air_from<G: Key + Plain>(
  glide: [Sample],
  day_air: Air,
  ground: G,
  grounds_at: pure fn(Sample, Vector) -> List<G>,
) -> Bool {
  any sample in glide {
    any other in glide {
      sample.height >= 150 and grounds_at(sample, day_air.wind_at(other)).has(ground)
    }
  }
}

// A pilot who flies through lift without circling hasn't shown a thermal, but nor was there
// nothing.
fn Pass.found_nothing(self) -> Bool {
  seconds = @last.time - @first.time
  seconds >= min_pass_seconds and F64(@first.height - @last.height) >= min_sink_rate * F64(seconds)
}

// A glide is traced to the ground as a climb is, so that both speak of the same ground.
fn passes_along<G: Key + Plain>(
  glide: [Sample],
  day_air: Air,
  grounds_at: pure fn(Sample, Vector) -> List<G>,
) -> List<Pass<G>> {
  claim every pass in result { meets_air_from(glide, day_air, pass.ground, grounds_at) }

  var ended = List<Pass<G>>(), going = List<Pass<G>>()
  for chunk in glide.chunks(samples_per_wind) {
    wind = day_air.wind_at(chunk[chunk.size / 2])
    prove glide.has(chunk[chunk.size / 2])
    for sample in chunk {
      invariant every pass in ended { meets_air_from(glide, day_air, pass.ground, grounds_at) }
      invariant every pass in going { meets_air_from(glide, day_air, pass.ground, grounds_at) }

      grounds: List<G> = if sample.height >= min_search_height {
        grounds_at(sample, wind)
      } else {
        []
      }

      ended.append(going.filter(pass => not grounds.has(pass.ground)))
      going = grounds.map(ground => match going.first_where(pass => pass.ground == ground) {
        some(pass) => Pass { ..pass, last: sample }
        none => Pass { ground, wind, first: sample, last: sample }
      })
    }
  }

  ended + going
}

// A gaggle that finds a thermal counts once, so a gaggle that finds nothing does too. And a pass
// while the ground had a thermal, such as the finder's own way in and out, is part of that event.
fn blanks_among<G: Key + Plain>(
  take passes: List<Pass<G>>,
  by_ground: Map<G, List<Thermal>>,
) -> List<Pass<G>> {
  claim every blank in result {
    any pass in old passes { identical(pass, blank) }
  }

  margin = thermal.lifetime / 2
  var counted = List<Pass<G>>(), latest_blank = Map<G, Int>()
  passes.sort_by_int(pass => pass.first.time)
  for pass in passes {
    time = pass.first.time
    if by_ground.get(pass.ground) is some(here)
        and here.any(
          found => found.start - margin <= pass.last.time and time <= found.end + margin
        ) {
      continue
    }

    if latest_blank.get(pass.ground) is some(latest) and time - latest < thermal.lifetime {
      continue
    }

    latest_blank[pass.ground] = time
    counted.push(pass)
  }

  counted
}
