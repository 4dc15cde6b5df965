// Says when a log starts to count, and which logs then stop. There are three occasions, and a rule
// for each: `counts_on_arrival`, `counts_after_all` and `is_restored`.
//
// `counted` are the logs that count at that moment. `wholes` has all of the day's logs, whether or
// not they count.
import ./flight { Flight, Route }
import ./parts { Whole, any_part }
import ./recording { are_whole, is_better, is_better_alone, shows_engine_in, wins_by_engine }

// The rule for a log that's just been loaded. A part that only wins by another part's engine is
// left to `counts_after_all`, so that it's the part with the engine that takes a rival's place.
pub fn counts_on_arrival(log: Flight, counted: [Flight], wholes: [Whole]) -> Bool {
  claim if result { outdoes_its_rivals(log, counted, wholes) }
  claim if not loses_in_parts(log, wholes) and every other in counted { not other.was_with(log) } {
    result
  }

  // Where parts settle nothing, it counts just if it's better than every counted log of its flight.
  claim if not loses_in_parts(log, wholes) and every other in counted {
    not wins_in_parts(log, other, wholes) and not wins_in_parts(other, log, wholes)
  } {
    result == every other in counted { not other.is_same_as(log) or is_better_alone(log, other) }
  }

  // A log that nothing keeps out is only made to wait if it wins in parts.
  claim if tops_its_flight(log, counted, wholes) and not loses_in_parts(log, wholes) {
    result or has_won_in_parts(log, wholes)
  }

  rivals = counted.filter(other => displaces(log, other, wholes))
  prove every rival in rivals {
    if is_better(log, rival, wholes) and not is_better_alone(log, rival) {
      wins_in_parts(log, rival, wholes)
    }
  }

  not is_kept_out(log, counted, wholes)
    and (rivals.is_empty()
      or rivals.any(rival => is_better_alone(log, rival) or shows_engine_in(log, rival)))
}

// The rule for a log that doesn't count, once a load has brought a new one. It only gets another
// try against logs that count if it wins in parts. And an engine that was shown in its climb is
// still there when the log that showed it has been replaced.
pub fn counts_after_all(log: Flight, counted: [Flight], wholes: [Whole]) -> Bool {
  claim if result { outdoes_its_rivals(log, counted, wholes) }
  claim if tops_its_flight(log, counted, wholes)
      and is_unbeaten(log, wholes)
      and has_won_in_parts(log, wholes) {
    result
  }

  not is_kept_out(log, counted, wholes)
    and (not has_flight(counted, log.route())
      or any_part(wholes, other => wins_in_parts(log, other, wholes)))
    and not any_part(wholes, other => is_better(other, log, wholes) and shows_engine_in(other, log))
}

// The rule for a replaced log, once others have been forgotten. It isn't `counts_after_all`,
// because a load brings new evidence and judges again, while `forget` only undoes a mistake. So
// this weighs no engine and displaces nothing: a log that has counted gets its place back, if a
// forgotten log could have taken it and it's empty. That goes by `was_with`, since a part can lose
// to a log that shares too little of it to be taken for the same flight.
pub fn is_restored(log: Flight, forgotten: [Flight], counted: [Flight]) -> Bool {
  was_with_any(forgotten, log.route()) and not has_flight(counted, log.route())
}

// A log that never counted has no place to get back. This says whether it's forgotten along with
// those that kept it out, so that it can be loaded afresh.
pub fn is_freed(log: Route, forgotten: [Flight], counted: [Flight]) -> Bool {
  has_flight(forgotten, log) or (was_with_any(forgotten, log) and not was_with_any(counted, log))
}

pub fn has_flight(logs: [Flight], log: Route) -> Bool {
  logs.any(known => known.route().is_same_as(log))
}

fn was_with_any(logs: [Flight], log: Route) -> Bool {
  logs.any(known => known.route().was_with(log))
}

// Neither of a load's rules lets a log in if this is so.
fn is_kept_out(log: Flight, counted: [Flight], wholes: [Whole]) -> Bool {
  counted.any(other => other.is_same_as(log) and not is_better(log, other, wholes))
    or loses_in_parts(log, wholes)
}

// Says whether the other is a rival, which has to stop counting if this log starts.
pub fn displaces(log: Flight, other: Flight, wholes: [Whole]) -> Bool {
  claim if other.is_same_as(log) { result }
  claim if result { other.was_with(log) }

  other.is_same_as(log) or wins_in_parts(log, other, wholes)
}

// Whole logs are settled as they arrive, against those that count. Parts can't be, since the part
// that shows an engine may come last, or never count itself. So a win in parts holds whenever it
// comes to light, and whether or not the winner counts.
pub fn wins_in_parts(ours: Flight, theirs: Flight, wholes: [Whole]) -> Bool {
  claim if result {
    theirs.was_with(ours) and ours != theirs and is_better(ours, theirs, wholes)
  }

  claim if result {
    any whole in wholes { whole.parts.has(theirs) }
  }

  wins_by_engine(ours, theirs, wholes) and not are_whole(ours, theirs, wholes)
}

pub fn loses_in_parts(log: Flight, wholes: [Whole]) -> Bool {
  claim if result {
    any whole in wholes {
      any other in whole.parts { other != log and log.was_with(other) }
    }
  }

  any_part(wholes, other => wins_in_parts(other, log, wholes))
}

// Puts a log last if another is better, so that it's not counted just to be replaced.
pub fn best_first(logs: [Flight]) -> List<Flight> {
  claim is_permutation(result, logs)

  wholes = parts.joined(logs)
  var best = List<Flight>(), beaten = List<Flight>()
  for done, log in logs {
    invariant is_permutation(best + beaten, logs[..done])

    if logs.any(other => is_better(other, log, wholes)) { beaten.push(log) } else { best.push(log) }
  }

  best + beaten
}

// The rest are terms for the claims above.

// It's better than every counted log of its flight.
pub spec fn tops_its_flight(log: Flight, counted: [Flight], wholes: [Whole]) -> Bool {
  every other in counted { not other.is_same_as(log) or is_better(log, other, wholes) }
}

pub spec fn is_unbeaten(log: Flight, wholes: [Whole]) -> Bool {
  not loses_in_parts(log, wholes) and every whole in wholes {
    every other in whole.parts { not is_better(other, log, wholes) }
  }
}

pub spec fn outdoes_its_rivals(log: Flight, counted: [Flight], wholes: [Whole]) -> Bool {
  every other in counted {
    not displaces(log, other, wholes) or is_better(log, other, wholes)
  }
}

pub spec fn has_won_in_parts(log: Flight, wholes: [Whole]) -> Bool {
  any whole in wholes {
    any other in whole.parts { wins_in_parts(log, other, wholes) }
  }
}
