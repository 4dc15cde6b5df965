// Chooses between the logs of one flight, which may be cut short, in parts or deaf to an engine.
import ./circling { Circling, Sample }
import ./flight { Flight, max_recorder_difference }
import ./older_days
import ./parts { Whole }

const min_extra_minutes = 5

// Says whether these are two logs of one flight, of which ours should count. It's no ranking, since
// each of three logs can be better than the next.
pub fn is_better(ours: Flight, theirs: Flight) -> Bool {
  // No length makes up for counting a climb in which the other log heard an engine, unless that
  // has such a climb too.
  claim if result and shows_engine_in(theirs, ours) { shows_engine_in(ours, theirs) }

  // Where a noise level was given, nothing less than MOP, RPM or an event makes up for one of them.
  claim if result
      and (ours.has_own_noise_level() or theirs.has_own_noise_level())
      and shows_engine_in(theirs, ours)
      and sign_in(theirs, ours) == :sensor {
    sign_in(ours, theirs) == :sensor
  }

  if not theirs.is_same_as(ours) { return false }
  we_show_engine = shows_engine_in(ours, theirs)
  if we_show_engine != shows_engine_in(theirs, ours) { return we_show_engine }

  // If each shows one, a noise level may have brought that about, and it mustn't hide a surer sign.
  if we_show_engine and (ours.has_own_noise_level() or theirs.has_own_noise_level()) {
    (our_sign, their_sign) = (sign_in(ours, theirs), sign_in(theirs, ours))
    if our_sign != their_sign { return Int(our_sign) > Int(their_sign) }
  }

  holds_more(ours, theirs) and not older_days.may_have_heard_engine_in(theirs, ours)
}

// So of two logs, the order of loading can only matter if neither is better.
pub proof fn never_both_better(a: Flight, b: Flight) {
  claim not (is_better(a, b) and is_better(b, a))
}

fn holds_more(ours: Flight, theirs: Flight) -> Bool {
  extra_seconds = match (ours.logged_seconds, theirs.logged_seconds) {
    (some(our_seconds), some(their_seconds)) => our_seconds - their_seconds
    else => older_days.extra_seconds(ours, theirs)
  }

  extra_seconds >= 60 * min_extra_minutes
}

fn shows_engine_in(ours: Flight, theirs: Flight) -> Bool {
  powered = ours.powered else return false
  has_any_in_climbs(powered, ours, theirs)
}

// How a log shows an engine, from the least sure to the most. An older day doesn't say which.
type Sign = noise | either | sensor

// Takes a log that shows an engine in a climb of theirs.
fn sign_in(ours: Flight, theirs: Flight) -> Sign {
  sensed = ours.sensed else return :either
  if has_any_in_climbs(sensed, ours, theirs) { :sensor } else { :noise }
}

fn has_any_in_climbs(samples: [Sample], ours: Flight, theirs: Flight) -> Bool {
  theirs.climbs().any(climb => samples.any(sample => is_in_climb(sample, ours, climb, theirs)))
}

// Takes a sample from our log, and a climb from theirs. If the marks don't settle whether the two
// were together, as just after a release or at the end of a log, the sample's own place does.
fn is_in_climb(sample: Sample, ours: Flight, climb: Circling, theirs: Flight) -> Bool {
  if not (climb.entry.time <= sample.time <= climb.exit.time) { return false }
  match ours.together_around(theirs, sample.time) {
    [true, true] => true
    [false, false] | [false] => false
    else => climb.is_near(sample, max_recorder_difference)
  }
}

// Says whether these are from two logs of one flight, of which one or both are in parts, and an
// engine makes ours the better. Two that only overlap at their ends are taken for parts too. Length
// is left to `is_better`. `logs` are all of the day's, here and below, whether or not they count.
fn wins_in_parts(ours: Flight, theirs: Flight, logs: [Whole]) -> Bool {
  claim if result { theirs.was_with(ours) and ours != theirs }
  claim if result {
    has_surer_sign(parts_with(ours, logs), parts_with(theirs, logs))
  }

  if not theirs.was_with(ours) or ours == theirs { return false }
  (our_parts, their_parts) = (parts_with(ours, logs), parts_with(theirs, logs))
  if our_parts.size == 1 and their_parts.size == 1 and theirs.is_same_as(ours) { return false }
  has_surer_sign(our_parts, their_parts)
}

// This weighs engines as `is_better` does, over all the parts of two logs.
fn has_surer_sign(our_parts: [Flight], their_parts: [Flight]) -> Bool {
  our_sign = surest_sign(our_parts, their_parts) else return false
  their_sign = surest_sign(their_parts, our_parts) else return true
  Int(our_sign) > Int(their_sign)
    and (our_parts + their_parts).any(part => part.has_own_noise_level())
}

fn parts_with(part: Flight, logs: [Whole]) -> [Flight] {
  whole = logs.first_where(one => one.parts.has(part)) else panic("it's one of the day's logs")
  whole.parts
}

// Returns none if none of our parts shows an engine in a climb of theirs.
fn surest_sign(our_parts: [Flight], their_parts: [Flight]) -> Sign? {
  var signs = List<Sign>()
  for ours in our_parts {
    for theirs in their_parts {
      if shows_engine_in(ours, theirs) { signs.push(sign_in(ours, theirs)) }
    }
  }

  signs.max_by(sign => Int(sign))
}

// Says whether a counted log would have to give way to this one.
pub fn is_rival(other: Flight, log: Flight, logs: [Whole]) -> Bool {
  claim if other.is_same_as(log) { result }
  claim if result { other.was_with(log) }

  other.is_same_as(log) or wins_in_parts(log, other, logs)
}

// Says whether a new log should count at once. A part that only wins by another part's engine is
// left to `may_return`, so that it's the part with the engine that takes a rival's place.
pub fn may_enter(log: Flight, counted: [Flight], logs: [Whole]) -> Bool {
  claim if result { beats_its_rivals(log, counted, logs) }
  claim if not loses_in_parts(log, logs) and every other in counted { not other.was_with(log) } {
    result
  }

  // Where parts settle nothing, it counts just if it's better than every counted log of its flight.
  claim if not loses_in_parts(log, logs) and every other in counted {
    not wins_in_parts(log, other, logs) and not wins_in_parts(other, log, logs)
  } {
    result == every other in counted { not other.is_same_as(log) or is_better(log, other) }
  }

  rivals = counted.filter(other => is_rival(other, log, logs))
  may_count(log, counted, logs)
    and (rivals.is_empty()
      or rivals.any(rival => is_better(log, rival) or shows_engine_in(log, rival)))
}

// Says whether a log that lost to another should count after all. It only gets another try against
// logs that count if it wins in parts. And an engine that was shown in its climb is still there
// when the log that showed it has been replaced.
pub fn may_return(log: Flight, counted: [Flight], logs: [Whole]) -> Bool {
  claim if result { beats_its_rivals(log, counted, logs) }

  may_count(log, counted, logs)
    and (not counted.any(other => other.is_same_as(log))
      or any_part(logs, other => wins_in_parts(log, other, logs)))
    and not any_part(logs, other => beats(other, log, logs) and shows_engine_in(other, log))
}

pub spec fn beats_its_rivals(log: Flight, counted: [Flight], logs: [Whole]) -> Bool {
  every other in counted { not is_rival(other, log, logs) or beats(log, other, logs) }
}

fn may_count(log: Flight, counted: [Flight], logs: [Whole]) -> Bool {
  counted.all(other => not other.is_same_as(log) or beats(log, other, logs))
    and not loses_in_parts(log, logs)
}

pub fn loses_in_parts(log: Flight, logs: [Whole]) -> Bool {
  claim if result {
    any whole in logs {
      any other in whole.parts { other != log and log.was_with(other) }
    }
  }

  any_part(logs, other => wins_in_parts(other, log, logs))
}

fn any_part(logs: [Whole], test: pure fn(Flight) -> Bool) -> Bool {
  logs.any(whole => whole.parts.any(part => test(part)))
}

// Says whether ours should count and not theirs, whichever of them is in parts.
pub fn beats(ours: Flight, theirs: Flight, logs: [Whole]) -> Bool {
  wins_in_parts(ours, theirs, logs)
    or (is_better(ours, theirs) and not wins_in_parts(theirs, ours, logs))
}

pub proof fn never_beat_each_other(a: Flight, b: Flight, logs: [Whole]) {
  claim not (beats(a, b, logs) and beats(b, a, logs))
}

// Puts a log last if another is better, so that it's not counted just to be replaced.
pub fn in_loading_order(logs: [Flight]) -> List<Flight> {
  claim is_permutation(result, logs)

  wholes = parts.joined(logs)
  var best = List<Flight>(), beaten = List<Flight>()
  for done, log in logs {
    invariant is_permutation(best + beaten, logs[..done])

    if logs.any(other => beats(other, log, wholes)) { beaten.push(log) } else { best.push(log) }
  }

  best + beaten
}
