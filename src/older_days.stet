// Guesses at what earlier releases didn't save. A log that's loaded today needs none of this.
import ./circling { Circling }
import ./flight { Flight, sample_seconds }
import ./igc { seconds_per_day }

// An older day only shows how long a log is by its marks, which are a minute apart.
pub fn extra_seconds(ours: Flight, theirs: Flight) -> Int {
  60 * (ours.marks.size - theirs.marks.size)
}

// An older day doesn't say when a log's engine ran. So it may have, at any time that the log was
// with the other and wasn't in free flight.
pub fn may_have_heard_engine_in(saved: Flight, other: Flight) -> Bool {
  if saved.powered is not none { return false }
  free = free_periods(saved)
  for climb in other.climbs() {
    for time in max(climb.entry.time, saved.takeoff)..=latest_time_in(climb, saved) {
      is_free = free.any(period => period.first <= time <= period.last)
      if not is_free and saved.together_around(other, time).has(true) { return true }
    }
  }

  false
}

// A log may have gone on for up to a minute after its last mark. But if it was soaring in this very
// climb as its marks ran out, the thermal is real, and it's taken to end with its free flight.
fn latest_time_in(climb: Circling, saved: Flight) -> Int {
  (some(free), some(mark)) =
    (free_periods(saved).last(), saved.marks.last()) else return climb.exit.time
  ends_free = free.last + sample_seconds > 60 * mark.minute
  shares_climb = saved.climbs().any(own => own.exit.time > climb.entry.time)
  if ends_free and shares_climb { min(free.last, climb.exit.time) } else { climb.exit.time }
}

data Period { first: Int, last: Int }

// Returns when the log was in free flight. Each period is a glide, or glides with climbs between
// them.
fn free_periods(log: Flight) -> List<Period> {
  climbs = log.climbs()
  var periods = List<Period>()
  for glide in log.glides {
    (some(first), some(last)) = (glide.first(), glide.last()) else continue
    if edit periods.last() is some(period)
        and climbs.any(climb => period.last < climb.entry.time < first.time) {
      period.last = last.time
    } else {
      periods.push(Period { first: first.time, last: last.time })
    }
  }

  periods
}

// The first release saved no checksum. So this says whether a log could have given the flight. The
// limits are loose, so that none is refused.
pub fn is_possible(flight: Flight) -> Bool {
  midnight = flight.date.day_number() * seconds_per_day
  samples = flight.circlings.flat_map(turns => [turns.entry, turns.exit]) + flight.glides.join([])
  midnight - seconds_per_day <= flight.takeoff <= midnight + 2 * seconds_per_day
    and samples.all(sample => {
      flight.takeoff <= sample.time <= flight.takeoff + 366 * seconds_per_day
        and -200_000 <= sample.height <= 200_000
    })
    and flight.circlings.all(
      turns => turns.drift().length() <= 400.0 and turns.wind().length() <= 400.0
    )
}
