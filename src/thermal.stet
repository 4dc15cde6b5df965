// Gathers a day's climbs into thermals, so that each counts once however many gliders used it.
import graph
import ./air { Air, source_of }
import ./circling { Circling }
import ./flight { Flight }
import ./geo { Point, Vector }

// About how long one thermal lasts, in seconds.
pub const lifetime = 600

// Circles whose centres are this close, in metres, are in one thermal.
const reach = 600.0

pub data Thermal {
  start: Int,
  end: Int,
  climb_starts: List<Int>,  // in order
  source: Point,
  wind: Vector,
  climb_rate: F64,
  gliders: Int,
}

data Climb { flight: Int, turns: Circling, wind: Vector }

// Returns the thermals in order of time.
pub fn thermals(flights: [Flight], day_air: Air) -> List<Thermal> {
  var climbs = List<Climb>()
  for index, flight in flights {
    for turns in flight.climbs() {
      climbs.push(Climb { flight: index, turns, wind: day_air.wind_at(turns.entry) })
    }
  }

  climbs.sort_by_int(climb => climb.turns.entry.time)
  var groups = Map<Size, List<Climb>>()
  for index, label in thermal_labels(climbs) { groups.get_or_insert(label, []).push(climbs[index]) }
  groups.map((_, group) => merged(group))
}

// Gives each climb the position of its thermal's first climb. The climbs are in order of time.
fn thermal_labels(climbs: [Climb]) -> List<Size> {
  claim result.size == climbs.size
  claim every index in 0..climbs.size {
    result[index] <= index and result[result[index]] == result[index]
  }

  // However steady the traffic, a thermal doesn't go on gathering gliders that climb alone.
  claim every index in 0..climbs.size {
    if is_alone(climbs, index) { is_in_time(climbs[result[index]], climbs[index]) }
  }

  // A gaggle is never split.
  claim every later in 0..climbs.size {
    every earlier in 0..later {
      if is_together(climbs[earlier], climbs[later]) { result[earlier] == result[later] }
    }
  }

  // A climb doesn't start a thermal if it's in time for that of an earlier one that it's close to.
  claim every later in 0..climbs.size {
    every earlier in 0..later {
      if is_close(climbs[earlier], climbs[later]) returns true
          and is_in_time(climbs[result[earlier]], climbs[later]) {
        result[later] < later
      }
    }
  }

  gaggles = gaggle_labels(climbs)
  var labels = List<Size>()
  for index, first in gaggles {
    invariant labels.size == index
    invariant every done in 0..index {
      labels[done] <= done and labels[labels[done]] == labels[done]
    }

    invariant every done in 0..index { labels[done] <= gaggles[done] }
    invariant every done in 0..index { labels[done] == labels[gaggles[done]] }
    invariant every done in 0..index {
      gaggles[done] < done or is_in_time(climbs[labels[done]], climbs[done])
    }

    invariant every later in 0..index {
      every earlier in 0..later {
        if is_close(climbs[earlier], climbs[later]) returns true
            and is_in_time(climbs[labels[earlier]], climbs[later]) {
          labels[later] < later
        }
      }
    }

    labels.push(if first < index { labels[first] } else { next_label(climbs, gaggles, labels) })
  }

  labels
}

// Finds the thermal for the gaggle that starts with the first climb that has no label yet. That's
// the earliest one that it can join, or else a new one.
fn next_label(climbs: [Climb], gaggles: [Size], labels: [Size]) -> Size {
  proved require labels.size < gaggles.size == climbs.size, gaggles[labels.size] == labels.size
  proved require every done in 0..labels.size {
    gaggles[done] <= done and labels[done] <= done and labels[done] == labels[gaggles[done]]
  }

  claim result <= labels.size and is_in_time(climbs[result], climbs[labels.size])
  claim result == labels.size or labels.has(result)
  claim every earlier in 0..labels.size {
    if is_close(climbs[earlier], climbs[labels.size]) returns true
        and is_in_time(climbs[labels[earlier]], climbs[labels.size]) {
      result <= labels[earlier]
    }
  }

  first = labels.size
  var members: List<Size> = [first], earliest = first
  for index in first + 1..gaggles.size {
    invariant members.size > 0 and members[0] == first

    if gaggles[index] == first { members.push(index) }
  }

  for other, gaggle in gaggles {
    invariant earliest <= first and is_in_time(climbs[earliest], climbs[first])
    invariant earliest == first or labels.has(earliest)
    invariant every earlier in 0..min(other, first) {
      if is_close(climbs[earlier], climbs[first]) returns true
          and is_in_time(climbs[labels[earlier]], climbs[first]) {
        earliest <= labels[earlier]
      }
    }

    if labels.get(gaggle) is some(label)
        and label < earliest
        and is_in_time(climbs[label], climbs[first])
        and members.any(own => is_close(climbs[min(own, other)], climbs[max(own, other)])) {
      earliest = label
    }
  }

  earliest
}

// Gives each climb the position of its gaggle's first climb.
fn gaggle_labels(climbs: [Climb]) -> List<Size> {
  claim result.size == climbs.size
  claim every index in 0..climbs.size {
    result[index] == index or (result[index] < index and not is_alone(climbs, index))
  }

  claim every later in 0..climbs.size {
    every earlier in 0..later {
      if is_together(climbs[earlier], climbs[later]) { result[earlier] == result[later] }
    }
  }

  var sets = graph.UnionFind.new()
  for later in 0..climbs.size {
    for earlier in 0..later {
      invariant every index in 0..climbs.size {
        first = sets.smallest_in_set(index)
        first == index
          or (0 <= first < index and not is_alone(climbs, index) and not is_alone(climbs, first))
      }

      invariant every done in 0..later {
        every other in 0..done { is_joined_if_together(sets, climbs, other, done) }
      }

      invariant every other in 0..earlier { is_joined_if_together(sets, climbs, other, later) }

      if is_together(climbs[earlier], climbs[later]) {
        prove not is_alone(climbs, earlier) and not is_alone(climbs, later)
        prove not is_alone(climbs, sets.smallest_in_set(earlier))
        prove not is_alone(climbs, sets.smallest_in_set(later))
        _ = sets.union(earlier, later)
      }
    }
  }

  sets.labels(climbs.size)
}

spec fn is_alone(climbs: [Climb], index: Int) -> Bool {
  opaque

  (every earlier in 0..index { is_apart(climbs[earlier], climbs[index]) })
    and (every later in index + 1..climbs.size { is_apart(climbs[index], climbs[later]) })
}

spec fn is_apart(earlier: Climb, later: Climb) -> Bool {
  if is_together(earlier, later) returns together { not together }
}

spec fn is_joined_if_together(sets: graph.UnionFind, climbs: [Climb], a: Int, b: Int) -> Bool {
  if is_together(climbs[a], climbs[b]) {
    sets.smallest_in_set(a) == sets.smallest_in_set(b)
  } else {
    true
  }
}

// Says whether a gaggle starts soon enough to join a thermal, given the first climb of each.
fn is_in_time(thermal: Climb, gaggle: Climb) -> Bool {
  gaggle.turns.entry.time - thermal.turns.entry.time <= lifetime
}

fn is_together(earlier: Climb, later: Climb) -> Bool {
  later.turns.entry.time <= earlier.turns.exit.time and is_close(earlier, later)
}

fn is_close(earlier: Climb, later: Climb) -> Bool {
  later.turns.entry.time - earlier.turns.exit.time <= lifetime
    and (is_in_same_air(earlier, later) or is_in_same_plume(earlier, later))
}

// A thermal may have broken away from the ground, and be drifting as a whole.
fn is_in_same_air(earlier: Climb, later: Climb) -> Bool {
  since_exit = later.turns.entry.time - earlier.turns.exit.time
  drift = if since_exit < 0 { earlier.turns.drift() } else { earlier.wind }
  earlier.turns.exit.at.moved(drift.times(F64(since_exit))).distance_to(later.turns.entry.at)
    <= reach
}

// Or it may stand over its source, leaning downwind. Both climbs are traced at one rate, since two
// pilots get different rates from the same thermal.
fn is_in_same_plume(earlier: Climb, later: Climb) -> Bool {
  wind = earlier.wind.plus(later.wind).times(0.5)
  rate = (earlier.turns.climb_rate() + later.turns.climb_rate()) / 2.0
  source = source_of(earlier.turns.entry, wind, rate)
  source.distance_to(source_of(later.turns.entry, wind, rate)) <= reach
}

// The lowest climb gives the source, since it has the shortest way to be traced.
fn merged(climbs: [Climb]) -> Thermal {
  lowest = climbs.min_by(climb => climb.turns.entry.height) else panic("a group has a climb")
  end = climbs.map(climb => climb.turns.exit.time).max() else panic("a group has a climb")
  gain = climbs.sum(climb => climb.turns.exit.height - climb.turns.entry.height)
  climb_rate = F64(gain) / climbs.sum(climb => climb.turns.seconds())
  Thermal {
    start: climbs[0].turns.entry.time,
    end,
    climb_starts: climbs.map(climb => climb.turns.entry.time),
    source: source_of(lowest.turns.entry, lowest.wind, climb_rate),
    wind: lowest.wind,
    climb_rate,
    gliders: Set.of(climbs.map(climb => climb.flight)).size,
  }
}
