// Says which of two logs of one flight is the better. Either may be cut short, in parts or deaf to
// an engine. `wholes` says which logs are parts of one, and has to hold both.
import ./circling { Circling, Sample }
import ./flight { Flight, max_recorder_difference }
import ./older_days
import ./parts { Whole, parts_of }

const min_extra_minutes = 5

// Says whether ours should count, and not theirs. An engine decides if it can, over all the parts
// of each, and otherwise these two parts are compared by themselves. It's no ranking, since each of
// three logs can be better than the next.
pub fn is_better(ours: Flight, theirs: Flight, wholes: [Whole]) -> Bool {
  claim if result { theirs.was_with(ours) and ours != theirs }

  if not theirs.was_with(ours) { return false }
  wins_by_engine(ours, theirs, wholes)
    or (not wins_by_engine(theirs, ours, wholes) and is_better_alone(ours, theirs))
}

// So of two logs, the order of loading can only matter if neither is better.
pub proof fn never_both_better(a: Flight, b: Flight, wholes: [Whole]) {
  claim not (is_better(a, b, wholes) and is_better(b, a, wholes))
  claim not (is_better_alone(a, b) and is_better_alone(b, a))
}

// Says whether ours is the better, and it's an engine that makes it so.
pub fn wins_by_engine(ours: Flight, theirs: Flight, wholes: [Whole]) -> Bool {
  theirs.was_with(ours)
    and ours != theirs
    and engine_favors(parts_of(ours, wholes), parts_of(theirs, wholes))
}

// Says whether these are two logs of one flight, and neither is in parts. Two that only overlap at
// their ends are taken to be in parts.
pub fn are_whole(ours: Flight, theirs: Flight, wholes: [Whole]) -> Bool {
  theirs.is_same_as(ours)
    and parts_of(ours, wholes).size == 1
    and parts_of(theirs, wholes).size == 1
}

// So for two whole logs, it's just as if there were no such thing as parts.
pub proof fn parts_leave_whole_logs_alone(ours: Flight, theirs: Flight, wholes: [Whole]) {
  require are_whole(ours, theirs, wholes) returns _, are_whole(ours, theirs, wholes)
  require is_better(ours, theirs, wholes) returns _, is_better_alone(ours, theirs) returns _

  claim is_better(ours, theirs, wholes) == is_better_alone(ours, theirs)

  prove identical(parts_of(ours, wholes), [ours][..])
  prove identical(parts_of(theirs, wholes), [theirs][..])
}

// Says whether ours is the better if any other parts are left out.
pub fn is_better_alone(ours: Flight, theirs: Flight) -> Bool {
  // No length makes up for counting a climb in which the other log heard an engine, unless that
  // has such a climb too.
  claim if result and shows_engine_in(theirs, ours) { shows_engine_in(ours, theirs) }

  // Where a noise level was given, nothing less than MOP, RPM or an event makes up for one of them.
  claim if result
      and (ours.has_own_noise_level() or theirs.has_own_noise_level())
      and sign_in(theirs, ours) == :sensor {
    sign_in(ours, theirs) == :sensor
  }

  if not theirs.is_same_as(ours) { return false }
  if engine_favors([ours], [theirs]) { return true }
  not engine_favors([theirs], [ours])
    and holds_more(ours, theirs)
    and not older_days.may_have_heard_engine_in(theirs, ours)
}

fn holds_more(ours: Flight, theirs: Flight) -> Bool {
  extra_seconds = match (ours.logged_seconds, theirs.logged_seconds) {
    (some(our_seconds), some(their_seconds)) => our_seconds - their_seconds
    else => older_days.extra_seconds(ours, theirs)
  }

  extra_seconds >= 60 * min_extra_minutes
}

// Ours wins if it shows an engine in a climb of theirs, and theirs shows none in ours. If each
// shows one, the two cancel out, unless a noise level was given. That may have brought the tie
// about, and it mustn't hide a surer sign.
fn engine_favors(our_parts: [Flight], their_parts: [Flight]) -> Bool {
  our_sign = surest_sign(our_parts, their_parts)
  their_sign = surest_sign(their_parts, our_parts)
  Int(our_sign) > Int(their_sign)
    and (their_sign == :nothing or has_own_level(our_parts) or has_own_level(their_parts))
}

fn has_own_level(parts: [Flight]) -> Bool { parts.any(part => part.has_own_noise_level()) }

// How a log shows an engine in another's climb, from the least sure to the most. An older day
// doesn't say whether it was by noise or by a sensor.
type Sign = nothing | noise | either | sensor

fn surest_sign(our_parts: [Flight], their_parts: [Flight]) -> Sign {
  claim if our_parts.size == 1 and their_parts.size == 1 {
    result == sign_in(our_parts[0], their_parts[0])
  }

  var surest = Sign.nothing
  for ours in our_parts {
    for theirs in their_parts {
      sign = sign_in(ours, theirs)
      if Int(sign) > Int(surest) { surest = sign }
    }
  }

  surest
}

fn sign_in(ours: Flight, theirs: Flight) -> Sign {
  if not shows_engine_in(ours, theirs) { return :nothing }
  sensed = ours.sensed else return :either
  if has_any_in_climbs(sensed, ours, theirs) { :sensor } else { :noise }
}

pub fn shows_engine_in(ours: Flight, theirs: Flight) -> Bool {
  powered = ours.powered else return false
  has_any_in_climbs(powered, ours, theirs)
}

fn has_any_in_climbs(samples: [Sample], ours: Flight, theirs: Flight) -> Bool {
  theirs.climbs().any(climb => samples.any(sample => is_in_climb(sample, ours, climb, theirs)))
}

// Takes a sample from our log, and a climb from theirs. If the marks don't settle whether the two
// were together, as just after a release or at the end of a log, the sample's own place does.
fn is_in_climb(sample: Sample, ours: Flight, climb: Circling, theirs: Flight) -> Bool {
  if not (climb.entry.time <= sample.time <= climb.exit.time) { return false }
  match ours.together_around(theirs, sample.time) {
    [true, true] => true
    [false, false] | [false] => false
    else => climb.is_near(sample, max_recorder_difference)
  }
}
