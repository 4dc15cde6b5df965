// Gathers a day's climbs into thermals, so that each counts once however many gliders used it.
import graph
import ./air { Air, source_of }
import ./circling { Circling }
import ./flight { Flight }
import ./geo { Point, Vector }

// About how long one thermal lasts, in seconds.
pub const lifetime = 600

// Circles whose centres are this close, in metres, are in one thermal.
const reach = 600.0

pub data Thermal {
  start: Int,
  end: Int,
  climb_starts: List<Int>,  // in order
  source: Point,
  wind: Vector,
  climb_rate: F64,
  gliders: Int,
}

data Climb { flight: Int, turns: Circling, wind: Vector }

// Returns the thermals in order of time.
pub fn thermals(flights: [Flight], day_air: Air) -> List<Thermal> {
  // Every climb is in a thermal, and the thermals hold no more climbs than were flown.
  claim every flight in flights {
    every turns in flight.climbs() {
      any found in result { found.climb_starts.has(turns.entry.time) }
    }
  }

  claim result.sum(found => Int(found.climb_starts.size))
    == flights.sum(flight => climb_count(flight))

  // There's one thermal for each group.
  spec in_order = climbs_of(flights, day_air)
  claim result.size == groups(in_order).size
  claim every number, group in groups(in_order) {
    result[number].climb_starts == group.map(index => in_order[index].turns.entry.time)
  }

  climbs = climbs_of(flights, day_air)
  grouped = groups(climbs)
  day_thermals = grouped.map(group => merged(group.map(index => climbs[index])))
  prove every number, group in grouped {
    every index in group {
      day_thermals[number].climb_starts.has(climbs[index].turns.entry.time)
    }
  }

  prove every climb in climbs {
    any found in day_thermals { found.climb_starts.has(climb.turns.entry.time) }
  }

  day_thermals
}

spec fn climb_count(flight: Flight) -> Int { flight.circlings.count(turns => turns.is_climb()) }

// Returns all the flights' climbs, in order of time.
fn climbs_of(flights: [Flight], day_air: Air) -> List<Climb> {
  claim result.size == flights.sum(flight => climb_count(flight))
  claim every flight in flights {
    every turns in flight.climbs() {
      any climb in result { climb.turns == turns }
    }
  }

  claim every climb in result {
    0 <= climb.flight < flights.size and flights[climb.flight].climbs().has(climb.turns)
  }

  claim every index in 1..result.size {
    result[index - 1].turns.entry.time <= result[index].turns.entry.time
  }

  var climbs = List<Climb>()
  for index, flight in flights {
    for turns in flight.climbs() {
      climbs.push(Climb { flight: index, turns, wind: day_air.wind_in(turns) })
    }
  }

  climbs.sort_by_int(climb => climb.turns.entry.time)
  climbs
}

// Returns the positions of each thermal's climbs.
fn groups(climbs: [Climb]) -> List<List<Int>> {
  claim result.sum(group => Int(group.size)) == climbs.size
  claim every index in 0..climbs.size {
    any group in result { group.has(index) }
  }

  claim every group in result {
    group.size > 0 and every index in group { 0 <= index < climbs.size }
  }

  // Two climbs are in the same group just if they have the same label.
  claim every a, ours in result {
    every b, theirs in result {
      every x in ours {
        every y in theirs {
          (a == b) == (thermal_labels(climbs)[x] == thermal_labels(climbs)[y])
        }
      }
    }
  }

  labels = thermal_labels(climbs)
  var by_label = Map<Size, List<Int>>()
  for index, label in labels {
    invariant by_label.values().sum(group => Int(group.size)) == index
    invariant every done in 0..index {
      by_label.get(labels[done]) is some(group) and group.has(done)
    }

    invariant every key, group in by_label {
      group.size > 0 and every done in group { 0 <= done < index and labels[done] == key }
    }

    by_label.get_or_insert(label, []).push(index)
  }

  by_label.values()
}

// Gives each climb the position of its thermal's first climb. The climbs are in order of time.
fn thermal_labels(climbs: [Climb]) -> List<Size> {
  claim result.size == climbs.size
  claim every index in 0..climbs.size {
    result[index] <= index and result[result[index]] == result[index]
  }

  // A gaggle is never split.
  claim every later in 0..climbs.size {
    every earlier in 0..later {
      if is_together(climbs[earlier], climbs[later]) { result[earlier] == result[later] }
    }
  }

  // A gaggle only joins a thermal that it's in time for and close to, and takes the earliest.
  claim every index in 0..climbs.size { follows_rule(climbs, gaggle_labels(climbs), result, index) }

  gaggles = gaggle_labels(climbs)
  var labels = List<Size>()
  for index, first in gaggles {
    invariant labels.size == index
    invariant every done in 0..index {
      labels[done] <= done and labels[labels[done]] == labels[done]
    }

    invariant every done in 0..index { labels[done] <= gaggles[done] }

    // A gaggle's climbs all have the label of its first.
    invariant every done in 0..index { labels[done] == labels[gaggles[done]] }

    invariant every done in 0..index { follows_rule(climbs, gaggles, labels, done) }

    label = if first < index { labels[first] } else { next_label(climbs, gaggles, labels) }
    proof rule_is_kept(climbs, gaggles, labels, label)  // This makes the proof much quicker.
    labels.push(label)
  }

  labels
}

spec fn follows_rule(climbs: [Climb], gaggles: [Size], labels: [Size], index: Int) -> Bool {
  opaque

  0 <= index < labels.size <= gaggles.size
    and if gaggles[index] < index {
      labels[index] == labels[gaggles[index]]
    } else {
      is_right_thermal(climbs, gaggles, labels[..index], labels[index])
    }
}

proof fn rule_is_kept(climbs: [Climb], gaggles: [Size], labels: [Size], label: Size) {
  require labels.size < gaggles.size
  require every done in 0..labels.size { follows_rule(climbs, gaggles, labels, done) }
  require if gaggles[labels.size] < labels.size {
    label == labels[gaggles[labels.size]]
  } else {
    is_right_thermal(climbs, gaggles, labels, label)
  }

  claim every done in 0..=labels.size { follows_rule(climbs, gaggles, labels + [label], done) }
}

// This is about the gaggle that starts with the first climb that has no label yet.
spec fn is_right_thermal(climbs: [Climb], gaggles: [Size], labels: [Size], label: Int) -> Bool {
  opaque

  (label == labels.size or any other in 0..climbs.size {
    may_join(climbs, gaggles, labels, other) and label == labels[gaggles[other]]
  })
    and every other in 0..climbs.size {
      not may_join(climbs, gaggles, labels, other) or label <= labels[gaggles[other]]
    }
}

// The other climb is in an earlier gaggle, whose thermal started at most 10 minutes before this
// gaggle, and it's close to one of this gaggle's climbs.
spec fn may_join(climbs: [Climb], gaggles: [Size], labels: [Size], other: Int) -> Bool {
  first = labels.size
  0 <= other < gaggles.size == climbs.size
    and gaggles[other] < first < climbs.size
    and labels[gaggles[other]] < first
    and climbs[first].turns.entry.time - climbs[labels[gaggles[other]]].turns.entry.time <= 600
    and any own in first..climbs.size { gaggles[own] == first and are_close(climbs, own, other) }
}

spec fn are_close(climbs: [Climb], a: Int, b: Int) -> Bool {
  0 <= a < climbs.size and 0 <= b < climbs.size and is_close(climbs[min(a, b)], climbs[max(a, b)])
}

// Finds the thermal for the gaggle that starts with the first climb that has no label yet. That's
// the earliest one that it can join, or else a new one.
fn next_label(climbs: [Climb], gaggles: [Size], labels: [Size]) -> Size {
  proved require labels.size < gaggles.size == climbs.size, gaggles[labels.size] == labels.size
  proved require every done in 0..labels.size {
    gaggles[done] <= done and labels[done] <= done and labels[done] == labels[gaggles[done]]
  }

  claim result <= labels.size
  claim result == labels.size or labels.has(result)
  claim is_right_thermal(climbs, gaggles, labels, result)

  first = labels.size
  var members: List<Size> = [first], earliest = first
  for index in first + 1..gaggles.size {
    invariant members.size > 0 and members[0] == first
    invariant every own in members { first <= own < gaggles.size and gaggles[own] == first }
    invariant every own in first..index { gaggles[own] != first or members.has(own) }

    if gaggles[index] == first { members.push(index) }
  }

  for other, gaggle in gaggles {
    invariant earliest <= first
    invariant earliest == first or labels.has(earliest)
    invariant earliest == first or any seen in 0..other {
      may_join(climbs, gaggles, labels, seen) and earliest == labels[gaggles[seen]]
    }

    invariant every seen in 0..other {
      not may_join(climbs, gaggles, labels, seen) or earliest <= labels[gaggles[seen]]
    }

    if labels.get(gaggle) is some(label)
        and label < earliest
        and is_in_time(climbs[label], climbs[first])
        and touches(climbs, members, other) {
      earliest = label
    }
  }

  earliest
}

fn touches(climbs: [Climb], members: [Size], other: Size) -> Bool {
  proved require other < climbs.size, every own in members { own < climbs.size }

  claim result == any own in members { are_close(climbs, own, other) }

  members.any(own => is_close(climbs[min(own, other)], climbs[max(own, other)]))
}

// Gives each climb the position of its gaggle's first climb.
fn gaggle_labels(climbs: [Climb]) -> List<Size> {
  claim result.size == climbs.size
  claim every index in 0..climbs.size {
    result[index] == index or (result[index] < index and not is_alone(climbs, index))
  }

  claim every later in 0..climbs.size {
    every earlier in 0..later {
      if is_together(climbs[earlier], climbs[later]) { result[earlier] == result[later] }
    }
  }

  // However the climbs are put on two sides, a gaggle is only on both if two climbs that are
  // together are. So nothing but a chain of those makes a gaggle.
  claim every sides: List<Bool> {
    if parts_nobody(sides, climbs) {
      every index in 0..climbs.size { sides[result[index]] == sides[index] }
    }
  }

  var sets = graph.UnionFind.new()
  for later in 0..climbs.size {
    for earlier in 0..later {
      invariant every index in 0..climbs.size {
        first = sets.smallest_in_set(index)
        first == index
          or (0 <= first < index and not is_alone(climbs, index) and not is_alone(climbs, first))
      }

      invariant every done in 0..later {
        every other in 0..done { is_joined_if_together(sets, climbs, other, done) }
      }

      invariant every sides: List<Bool> {
        if parts_nobody(sides, climbs) {
          every index in 0..climbs.size { sides[sets.smallest_in_set(index)] == sides[index] }
        }
      }

      invariant every other in 0..earlier { is_joined_if_together(sets, climbs, other, later) }

      if is_together(climbs[earlier], climbs[later]) {
        prove not is_alone(climbs, earlier) and not is_alone(climbs, later)
        prove not is_alone(climbs, sets.smallest_in_set(earlier))
        _ = sets.union(earlier, later)
      }
    }
  }

  sets.labels(climbs.size)
}

spec fn parts_nobody(sides: [Bool], climbs: [Climb]) -> Bool {
  sides.size == climbs.size and every later in 0..climbs.size {
    every earlier in 0..later {
      sides[earlier] == sides[later] or is_apart(climbs[earlier], climbs[later])
    }
  }
}

spec fn is_alone(climbs: [Climb], index: Int) -> Bool {
  opaque

  (every earlier in 0..index { is_apart(climbs[earlier], climbs[index]) })
    and (every later in index + 1..climbs.size { is_apart(climbs[index], climbs[later]) })
}

spec fn is_apart(earlier: Climb, later: Climb) -> Bool {
  if is_together(earlier, later) returns together { not together }
}

spec fn is_joined_if_together(sets: graph.UnionFind, climbs: [Climb], a: Int, b: Int) -> Bool {
  if is_together(climbs[a], climbs[b]) {
    sets.smallest_in_set(a) == sets.smallest_in_set(b)
  } else {
    true
  }
}

// Says whether a gaggle starts soon enough to join a thermal, given the first climb of each.
fn is_in_time(thermal: Climb, gaggle: Climb) -> Bool {
  gaggle.turns.entry.time - thermal.turns.entry.time <= lifetime
}

fn is_together(earlier: Climb, later: Climb) -> Bool {
  later.turns.entry.time <= earlier.turns.exit.time and is_close(earlier, later)
}

fn is_close(earlier: Climb, later: Climb) -> Bool {
  later.turns.entry.time - earlier.turns.exit.time <= lifetime
    and (is_in_same_air(earlier, later) or is_in_same_plume(earlier, later))
}

// A thermal may have broken away from the ground, and be drifting as a whole.
fn is_in_same_air(earlier: Climb, later: Climb) -> Bool {
  since_exit = later.turns.entry.time - earlier.turns.exit.time
  drift = if since_exit < 0 { earlier.turns.drift() } else { earlier.wind }
  earlier.turns.exit.at.moved(drift.times(F64(since_exit))).distance_to(later.turns.entry.at)
    <= reach
}

// Or it may stand over its source, leaning downwind. Both climbs are traced at one rate, since two
// pilots get different rates from the same thermal.
fn is_in_same_plume(earlier: Climb, later: Climb) -> Bool {
  // Once the wind has turned, there's another plume. But gliders that climb at the same moment may
  // be in one, with the wind changing on the way up between them.
  is_afterward = later.turns.entry.time > earlier.turns.exit.time
  if is_afterward and not air.winds_agree(earlier.wind, later.wind) { return false }

  wind = earlier.wind.plus(later.wind).times(0.5)
  rate = (earlier.turns.climb_rate() + later.turns.climb_rate()) / 2.0
  source = source_of(earlier.turns.entry, wind, rate)
  source.distance_to(source_of(later.turns.entry, wind, rate)) <= reach
}

// The lowest climb gives the source, since it has the shortest way to be traced.
fn merged(climbs: [Climb]) -> Thermal {
  claim result.climb_starts == climbs.map(climb => climb.turns.entry.time)

  lowest = climbs.min_by(climb => climb.turns.entry.height) else panic("a group has a climb")
  end = climbs.map(climb => climb.turns.exit.time).max() else panic("a group has a climb")
  gain = climbs.sum(climb => climb.turns.exit.height - climb.turns.entry.height)
  climb_rate = F64(gain) / climbs.sum(climb => climb.turns.seconds())
  Thermal {
    start: climbs[0].turns.entry.time,
    end,
    climb_starts: climbs.map(climb => climb.turns.entry.time),
    source: source_of(lowest.turns.entry, lowest.wind, climb_rate),
    wind: lowest.wind,
    climb_rate,
    gliders: Set.of(climbs.map(climb => climb.flight)).size,
  }
}
