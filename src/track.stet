// Cuts a recorder's log into flights, and measures their heights from the ground.
import ./geo { Vector }
import ./igc { Fix }

// Over a shorter time than this, a recorder's rounding hides the glider's heading.
const min_leg_seconds = 3

// In a longer gap than this, the glider could have done anything.
const max_leg_seconds = 15

// With longer between fixes, a glider often turns half a circle or more, and its climbs are missed.
pub const max_usual_leg_seconds = 8

const min_takeoff_speed = 10.0  // over the ground, in metres per second
const min_flight_height = 100
const min_flight_seconds = 120

pub type UnknownGround {}

// Returns the flights, with their heights above the airfield. `fallback_ground` is the airfield's
// height, for a log in which the glider is never at rest.
pub fn flights(log: [Fix], fallback_ground: Int? = none) -> List<List<Fix>> {
  claim if succeeds and igc.is_in_order(log) {
    every flight in result { shows_engine(flight, log) }
  }

  var fixes = thinned(log)
  ground = ground_height(fixes) else fallback_ground else fail UnknownGround {}
  for edit fix in fixes { fix.height -= ground }

  var found = List<List<Fix>>(), start = 0
  for end in 1..=fixes.size {
    if end < fixes.size and not ends_flight(fixes[end - 1], fixes[end]) { continue }
    if is_flight(fixes[start..end]) { found.push(copy fixes[start..end]) }
    start = end
  }

  found
}

// Whenever the log senses an engine or is noisy, the latest of these fixes shows as much.
spec fn shows_engine(fixes: [Fix], log: [Fix]) -> Bool {
  every index in 0..fixes.size {
    every logged in log {
      has_signs_of(fixes[index], logged) or not stands_for(fixes, index, logged.time)
    }
  }
}

spec fn has_signs_of(kept: Fix, logged: Fix) -> Bool {
  (kept.is_engine_sensed or not logged.is_engine_sensed) and kept.noise >= logged.noise
}

spec fn stands_for(fixes: [Fix], index: Int, time: Int) -> Bool {
  0 <= index < fixes.size
    and (time == fixes[index].time
      or (index + 1 < fixes.size and fixes[index].time < time < fixes[index + 1].time))
}

// If a fix that's left out sensed an engine, the kept fix before it does. That also takes its
// noise, if it was louder.
fn thinned(log: [Fix]) -> List<Fix> {
  claim if igc.is_in_order(log) { shows_engine(result, log) }

  var kept = List<Fix>()
  for done, fix in log {
    invariant kept.is_empty() == (done == 0)
    invariant if igc.is_in_order(log) and kept.last() is some(latest) {
      latest.time <= log[done - 1].time < latest.time + min_leg_seconds
        and (every index in 0..kept.size - 1 { kept[index].time < latest.time })
        and (every at in 0..done { has_signs_of(latest, log[at]) or log[at].time < latest.time })
        and every index in 0..kept.size - 1 {
          every logged in log {
            has_signs_of(kept[index], logged) or not stands_for(kept, index, logged.time)
          }
        }
    }

    if edit kept.last() is some(last) and fix.time - last.time < min_leg_seconds {
      if fix.is_engine_sensed { last.is_engine_sensed = true }
      last.noise = max(last.noise, fix.noise)
    } else {
      kept.push(fix)
    }
  }

  kept
}

// Prefers the takeoff to the landing, which may have been in a field somewhere else. Rests in
// between are left out, since a glider can stand still over the ground in a strong wind.
fn ground_height(fixes: [Fix]) -> Int? {
  is_fast = List.filled_by(fixes.size, index => {
    index > 0 and velocity(fixes[index - 1], fixes[index]).length() >= min_takeoff_speed
  })

  // One wrong position makes two fast legs, so it takes three to show that the glider is flying.
  is_flying = List.filled_by(fixes.size, index => {
    index >= 2 and not is_fast[index - 2..index + 1].has(false)
  })

  takeoff = is_flying.find(true) else fixes.size
  landing = is_flying.find_last_where(flying => flying) else 0
  resting_height(fixes[..takeoff]) else resting_height(fixes[landing..])
}

// This is the median, since a recorder's first heights can be far off.
fn resting_height(fixes: [Fix]) -> Int? {
  var heights = List<Int>()
  for index in 1..fixes.size {
    if is_at_rest(fixes[index - 1], fixes[index]) { heights.push(fixes[index].height) }
  }

  heights.sort()
  heights.get(heights.size / 2)
}

fn is_at_rest(from: Fix, to: Fix) -> Bool {
  velocity(from, to).length() < 3.0 and 2 * (to.height - from.height).abs() < to.time - from.time
}

// A glider that circles through a gap in its log comes back to where it was, without having rested.
fn ends_flight(from: Fix, to: Fix) -> Bool {
  is_at_rest(from, to) and (is_continuous(from, to) or from.height < min_flight_height)
}

fn is_flight(fixes: [Fix]) -> Bool {
  fixes.any(fix => fix.height >= min_flight_height)
    and fixes[fixes.size - 1].time - fixes[0].time >= min_flight_seconds
}

// A flight that can't would only ever count against the ground that it crossed. This goes by the
// log that the flight was cut from, since thinning leaves out only the fixes that are close.
pub fn can_show_circling(flight: [Fix], log: [Fix]) -> Bool {
  start = log.partition_point(fix => fix.time < flight[0].time)
  end = log.partition_point(fix => fix.time < flight[flight.size - 1].time + min_leg_seconds)
  var long_legs = 0
  for index in start + 1..end {
    if log[index].time - log[index - 1].time > max_usual_leg_seconds { long_legs += 1 }
  }

  2 * long_legs <= end - start
}

pub fn velocity(from: Fix, to: Fix) -> Vector {
  from.at.offset_to(to.at).times(1.0 / F64(to.time - from.time))
}

// Returns false across a gap in the log, or a jump that no glider could make.
pub fn is_continuous(from: Fix, to: Fix) -> Bool {
  claim result == could_be_flown(from, to)

  seconds = to.time - from.time
  0 < seconds <= max_leg_seconds
    and (to.height - from.height).abs() <= 30 * seconds
    and velocity(from, to).length() <= 120.0
}

// The fixes are at most 15 s apart, and the glider moved at most 30 m/s up or down and 120 m/s over
// the ground.
pub spec fn could_be_flown(from: Fix, to: Fix) -> Bool {
  seconds = to.time - from.time
  1 <= seconds <= 15
    and -30 * seconds <= to.height - from.height <= 30 * seconds
    and velocity(from, to).length() <= 120.0
}
