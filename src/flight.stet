// What's remembered of one flight, as one recorder logged it. Where several may be of the same
// flight, a `Flight` is called a log. The part likeness.stet compares them.
import bytes { Bytes }
import crc
import time
import ./circling { Circling, Sample }
import ./geo { Point }
import ./igc { Fix, seconds_per_day }
import ./power { NoiseLevel, usual_noise_level }
import ./track

part likeness

pub const sample_seconds = 5

// Where the glider was on a whole minute since 1970.
pub data Mark { minute: Int, at: Point }

Mark is Ordered

pub data Flight {
  name: Text,
  date: time.Date,  // by the sun at takeoff, so that no club's day is split at midnight in UTC
  takeoff: Int,
  marks: List<Mark>,
  free_seconds: Int,
  circlings: List<Circling>,   // in free flight
  glides: List<List<Sample>>,  // the rest of its free flight, between the climbs

  // Days from earlier releases lack these.
  powered: List<Sample>? = none,  // its fixes with the engine on
  logged_seconds: Int? = none,    // less any gaps
  sensor_checksum: u32? = none,   // of its noise and other signs of an engine, as they were logged
  sensed: List<Sample>? = none,   // its fixes at which MOP, RPM or an event showed the engine

  own_level: OwnLevel? = none,  // if it was loaded with a noise level other than the usual one
}

pub Flight is Bytes { own_level as "usual_verdict" }

// The level itself isn't kept. What the usual one would have made of the log is, so that the log
// can be known again at any level, even in a day that has no checksum of it.
pub data OwnLevel { usual_verdict: Verdict }

pub OwnLevel is Bytes {
  version = 2

  fn upgrade(take old: Verdict) -> OwnLevel { OwnLevel { usual_verdict: old } }
}

// What was made of a log. Neither `--ground` nor the way of measuring circles can change it.
pub data Verdict { free_seconds: Int, powered_times: List<Int>? }

pub Verdict is Bytes

// Takes one of the flights that `track.flights` returns.
pub fn Flight.of(name: Str, fixes: [Fix], noise_level: NoiseLevel = usual_noise_level) -> Flight {
  // Its circlings are just those that are found in the stretches of free flight.
  claim if succeeds {
    every turns in result.circlings {
      any span in power.free_spans(fixes, noise_level) { circles_in(fixes, span, turns) }
    }
  }

  claim if succeeds {
    every span in power.free_spans(fixes, noise_level) {
      every turns in circling.circlings(fixes[span.start..span.end]) { result.circlings.has(turns) }
    }
  }

  // Each point of a glide is a fix that was in free flight.
  claim if succeeds {
    every glide in result.glides {
      every sample in glide {
        is_free_fix(fixes, noise_level, power.circling_legs(fixes), sample)
      }
    }
  }

  // Other logs are told of an engine at just these times, so noise under the level plays no part.
  claim if succeeds {
    result.powered is some(samples) and every time: Int {
      (any sample in samples { sample.time == time }) == any fix in fixes {
        fix.time == time and (fix.is_engine_sensed or fix.noise >= noise_level)
      }
    }
  }

  claim if succeeds { result.has_own_noise_level() == (noise_level != 400) }

  // What it's known again by doesn't depend on the level.
  claim if succeeds {
    result.takeoff == fixes[0].time
      and result.marks == marks_along(fixes)
      and result.sensor_checksum == sensor_checksum(fixes)
      and result.fingerprint().usual_verdict() == usual_verdict(fixes)
  }

  var circlings = List<Circling>(), glides = List<List<Sample>>()
  spans = power.free_spans(fixes, noise_level)
  for span in spans {
    free = fixes[span.start..span.end]
    found = circling.circlings(free)
    glides.append(glides_between(found.filter(turns => turns.is_climb()), free))
    circlings.append(found)
  }

  takeoff = fixes[0]
  Flight {
    name,
    date: solar_date(takeoff) else fail igc.Problem.no_date,
    takeoff: takeoff.time,
    marks: marks_along(fixes),
    free_seconds: seconds_in(spans, fixes),
    circlings,
    glides,
    powered: fixes.filter(fix => power.is_engine_on(fix, noise_level)).map(fix => sample_of(fix)),
    logged_seconds: seconds_along(fixes),
    sensor_checksum: sensor_checksum(fixes),
    sensed: fixes.filter(fix => fix.is_engine_sensed).map(fix => sample_of(fix)),
    own_level: if noise_level == usual_noise_level {
      none
    } else {
      OwnLevel { usual_verdict: usual_verdict(fixes) }
    },
  }
}

pub fn Flight.has_own_noise_level(self) -> Bool { @own_level is not none }

// Wherever the order of logs could decide a tie or how a sum is rounded, they're sorted by this,
// so that the order of loading can't.
pub fn Flight.sort_key(self) -> (Int, Str, [Mark]) { (@takeoff, @name[..], @marks[..]) }

fn seconds_in(spans: [power.Span], fixes: [Fix]) -> Int {
  spans.sum(span => fixes[span.end - 1].time - fixes[span.start].time)
}

// This is saved, so it mustn't change between releases.
fn sensor_checksum(fixes: [Fix]) -> u32 {
  var readings = List<u8>()
  for fix in fixes {
    readings.put_le32(u32.wrap(fix.noise))
    readings.push(if fix.is_engine_sensed { 1 } else { 0 })
  }

  crc.crc32(0, readings)
}

fn usual_verdict(fixes: [Fix]) -> Verdict {
  Verdict {
    free_seconds: seconds_in(power.free_spans(fixes, usual_noise_level), fixes),
    powered_times: fixes
      .filter(fix => power.is_engine_on(fix, usual_noise_level))
      .map(fix => fix.time),
  }
}

fn sample_of(fix: Fix) -> Sample { Sample { time: fix.time, at: fix.at, height: fix.height } }

spec fn circles_in(fixes: [Fix], span: power.Span, turns: Circling) -> Bool {
  0 <= span.start <= span.end <= fixes.size
    and circling.circlings(fixes[span.start..span.end]).has(turns)
}

spec fn is_free_fix(fixes: [Fix], level: NoiseLevel, is_circling: [Bool], sample: Sample) -> Bool {
  any now in 0..fixes.size {
    is_sample_of(sample, fixes[now]) and power.has_glided(fixes, level, is_circling, now)
  }
}

spec fn is_sample_of(sample: Sample, fix: Fix) -> Bool {
  sample.time == fix.time and sample.at == fix.at and sample.height == fix.height
}

pub fn Flight.climbs(self) -> List<Circling> {
  claim every climb in result {
    @circlings.has(climb) and climb.exit.height - climb.entry.height >= 30
  }

  @circlings.filter(turns => turns.is_climb())
}

fn solar_date(fix: Fix) -> time.Date? {
  solar_time = fix.time + fix.at.longitude * seconds_per_day / 360_000_000
  time.Date.from_day_number(try time.DayNumber.of(solar_time.floor_div(seconds_per_day)))
}

fn glides_between(climbs: [Circling], fixes: [Fix]) -> List<List<Sample>> {
  claim every glide in result {
    every sample in glide {
      any fix in fixes { is_sample_of(sample, fix) }
    }
  }

  var glides = List<List<Sample>>(), glide = List<Sample>()
  for fix in fixes {
    if climbs.any(climb => climb.entry.time <= fix.time <= climb.exit.time) {
      if not glide.is_empty() { glides.push(replace(edit glide, [])) }
    } else if glide.is_empty() or fix.time - glide[glide.size - 1].time >= sample_seconds {
      glide.push(sample_of(fix))
    }
  }

  if not glide.is_empty() { glides.push(glide) }
  glides
}

fn seconds_along(fixes: [Fix]) -> Int {
  var seconds = 0
  for index in 1..fixes.size {
    (from, to) = (fixes[index - 1], fixes[index])
    if track.is_continuous(from, to) { seconds += to.time - from.time }
  }

  seconds
}

fn marks_along(fixes: [Fix]) -> List<Mark> {
  var marks = List<Mark>()
  for index in 1..fixes.size {
    (from, to) = (fixes[index - 1], fixes[index])
    minute = from.time.ceil_div(60)
    if minute * 60 < to.time and track.is_continuous(from, to) {
      travel = track.velocity(from, to).times(F64(minute * 60 - from.time))
      marks.push(Mark { minute, at: from.at.moved(travel) })
    }
  }

  marks
}
