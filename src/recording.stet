// Chooses between the logs of one flight, which may be cut short or deaf to an engine.
import ./circling { Circling, Sample }
import ./flight { Flight, max_recorder_difference, sample_seconds }

const min_extra_minutes = 5

// Says whether these are two logs of one flight, of which ours should count. It's no ranking, since
// each of three logs can be better than the next.
pub fn is_better(ours: Flight, theirs: Flight) -> Bool {
  // No length makes up for counting a climb in which the other log heard an engine, unless that
  // has such a climb too.
  claim if result and shows_engine_in(theirs, ours) { shows_engine_in(ours, theirs) }

  // Where a noise level was given, nothing less than MOP, RPM or an event makes up for one of them.
  claim if result
      and (ours.has_own_noise_level() or theirs.has_own_noise_level())
      and shows_engine_in(theirs, ours)
      and sign_in(theirs, ours) == :sensor {
    sign_in(ours, theirs) == :sensor
  }

  if not theirs.is_same_as(ours) { return false }
  we_show_engine = shows_engine_in(ours, theirs)
  if we_show_engine != shows_engine_in(theirs, ours) { return we_show_engine }

  // If each shows one, a noise level may have brought that about, and it mustn't hide a surer sign.
  if we_show_engine and (ours.has_own_noise_level() or theirs.has_own_noise_level()) {
    (our_sign, their_sign) = (sign_in(ours, theirs), sign_in(theirs, ours))
    if our_sign != their_sign { return Int(our_sign) > Int(their_sign) }
  }

  holds_more(ours, theirs) and not may_have_heard_engine_in(theirs, ours)
}

// So of two logs, the order of loading can only matter if neither is better.
pub proof fn never_both_better(a: Flight, b: Flight) {
  claim not (is_better(a, b) and is_better(b, a))
}

// An older day only shows how long a log is by its marks, which are a minute apart.
fn holds_more(ours: Flight, theirs: Flight) -> Bool {
  match (ours.logged_seconds, theirs.logged_seconds) {
    (some(our_seconds), some(their_seconds)) =>
      our_seconds - their_seconds >= 60 * min_extra_minutes
    else => ours.marks.size - theirs.marks.size >= min_extra_minutes
  }
}

fn shows_engine_in(ours: Flight, theirs: Flight) -> Bool {
  powered = ours.powered else return false
  has_any_in_climbs(powered, ours, theirs)
}

// How a log shows an engine, from the least sure to the most. An older day doesn't say which.
type Sign = noise | either | sensor

// Takes a log that shows an engine in a climb of theirs.
fn sign_in(ours: Flight, theirs: Flight) -> Sign {
  sensed = ours.sensed else return :either
  if has_any_in_climbs(sensed, ours, theirs) { :sensor } else { :noise }
}

fn has_any_in_climbs(samples: [Sample], ours: Flight, theirs: Flight) -> Bool {
  theirs.climbs().any(climb => samples.any(sample => is_in_climb(sample, ours, climb, theirs)))
}

// Takes a sample from our log, and a climb from theirs. If the marks don't settle whether the two
// were together, as just after a release or at the end of a log, the sample's own place does.
fn is_in_climb(sample: Sample, ours: Flight, climb: Circling, theirs: Flight) -> Bool {
  if not (climb.entry.time <= sample.time <= climb.exit.time) { return false }
  match ours.together_around(theirs, sample.time) {
    [true, true] => true
    [false, false] | [false] => false
    else => climb.is_near(sample, max_recorder_difference)
  }
}

// An older day doesn't say when a log's engine ran. So it may have, at any time that the log was
// with the other and wasn't in free flight.
fn may_have_heard_engine_in(saved: Flight, other: Flight) -> Bool {
  if saved.powered is not none { return false }
  free = saved.free_periods()
  for climb in other.climbs() {
    for time in max(climb.entry.time, saved.takeoff)..=latest_time_in(climb, saved) {
      is_free = free.any(period => period.first <= time <= period.last)
      if not is_free and saved.together_around(other, time).has(true) { return true }
    }
  }

  false
}

// A log may have gone on for up to a minute after its last mark. But if it was soaring in this very
// climb as its marks ran out, the thermal is real, and it's taken to end with its free flight.
fn latest_time_in(climb: Circling, saved: Flight) -> Int {
  (some(free), some(mark)) =
    (saved.free_periods().last(), saved.marks.last()) else return climb.exit.time
  ends_free = free.last + sample_seconds > 60 * mark.minute
  shares_climb = saved.climbs().any(own => own.exit.time > climb.entry.time)
  if ends_free and shares_climb { min(free.last, climb.exit.time) } else { climb.exit.time }
}

// Says whether a log that lost to another should count after all. Takes all of the day's logs,
// since an engine that was shown in its climb is still there when the log that showed it has gone.
pub fn may_return(log: Flight, counted: [Flight], logs: [Flight]) -> Bool {
  not counted.any(other => other.is_same_as(log))
    and not logs.any(other => is_better(other, log) and shows_engine_in(other, log))
}

// Puts a log last if another is better, so that it's not counted just to be replaced.
pub fn in_loading_order(logs: [Flight]) -> List<Flight> {
  claim is_permutation(result, logs)

  var best = List<Flight>(), beaten = List<Flight>()
  for done, log in logs {
    invariant is_permutation(best + beaten, logs[..done])

    if logs.any(other => is_better(other, log)) { beaten.push(log) } else { best.push(log) }
  }

  best + beaten
}
