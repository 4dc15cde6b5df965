// What's remembered of one flight, and how to know it again.
import crc
import time
import ./circling { Circling, Sample }
import ./geo { Point }
import ./igc { Fix, seconds_per_day }
import ./power { NoiseLevel, usual_noise_level }
import ./track

pub const sample_seconds = 5

// Two recorders in one glider differ by less than this, even if their clocks and intervals do.
pub const max_recorder_difference = 150.0

// Where the glider was on a whole minute since 1970.
pub data Mark { minute: Int, at: Point }

Mark is Ordered

pub data Flight {
  name: Text,
  date: time.Date,  // by the sun at takeoff, so that no club's day is split at midnight in UTC
  takeoff: Int,
  marks: List<Mark>,
  free_seconds: Int,
  circlings: List<Circling>,   // in free flight
  glides: List<List<Sample>>,  // the rest of its free flight, between the climbs

  // Days from earlier releases lack these.
  powered: List<Sample>? = none,  // its fixes with the engine on
  logged_seconds: Int? = none,    // less any gaps
  sensor_checksum: u32? = none,   // of its noise and other signs of an engine, as they were logged
  sensed: List<Sample>? = none,   // its fixes at which MOP, RPM or an event showed the engine

  // If it was loaded with another noise level, this is what the usual one would have made of it.
  // It's only for knowing the log again, even in a day that has no checksum of it.
  usual_verdict: Verdict? = none,
}

// What was made of a log. Neither `--ground` nor the way of measuring circles can change it.
pub data Verdict { free_seconds: Int, powered_times: List<Int>? }

// Takes one of the flights that `track.flights` returns.
pub fn Flight.of(name: Str, fixes: [Fix], noise_level: NoiseLevel = usual_noise_level) -> Flight {
  // Its circlings are just those that are found in the stretches of free flight.
  claim if succeeds {
    every turns in result.circlings {
      any span in power.free_spans(fixes, noise_level) { circles_in(fixes, span, turns) }
    }
  }

  claim if succeeds {
    every span in power.free_spans(fixes, noise_level) {
      every turns in circling.circlings(fixes[span.start..span.end]) { result.circlings.has(turns) }
    }
  }

  // Each point of a glide is a fix that was in free flight.
  claim if succeeds {
    every glide in result.glides {
      every sample in glide {
        is_free_fix(fixes, noise_level, power.circling_legs(fixes), sample)
      }
    }
  }

  // Other logs are told of an engine at just these times, so noise under the level plays no part.
  claim if succeeds {
    result.powered is some(samples) and every time: Int {
      (any sample in samples { sample.time == time }) == any fix in fixes {
        fix.time == time and (fix.is_engine_sensed or fix.noise >= noise_level)
      }
    }
  }

  claim if succeeds { result.has_own_noise_level() == (noise_level != 400) }

  // What it's known again by doesn't depend on the level.
  claim if succeeds {
    result.takeoff == fixes[0].time
      and result.marks == marks_along(fixes)
      and result.sensor_checksum == sensor_checksum(fixes)
      and (result.usual_verdict else result.verdict()) == usual_verdict(fixes)
  }

  var circlings = List<Circling>(), glides = List<List<Sample>>()
  spans = power.free_spans(fixes, noise_level)
  for span in spans {
    free = fixes[span.start..span.end]
    found = circling.circlings(free)
    glides.append(glides_between(found.filter(turns => turns.is_climb()), free))
    circlings.append(found)
  }

  takeoff = fixes[0]
  Flight {
    name,
    date: solar_date(takeoff) else fail igc.Problem.no_date,
    takeoff: takeoff.time,
    marks: marks_along(fixes),
    free_seconds: seconds_in(spans, fixes),
    circlings,
    glides,
    powered: fixes.filter(fix => power.is_engine_on(fix, noise_level)).map(fix => sample_of(fix)),
    logged_seconds: seconds_along(fixes),
    sensor_checksum: sensor_checksum(fixes),
    sensed: fixes.filter(fix => fix.is_engine_sensed).map(fix => sample_of(fix)),
    usual_verdict: if noise_level == usual_noise_level { none } else { usual_verdict(fixes) },
  }
}

pub fn Flight.has_own_noise_level(self) -> Bool { @usual_verdict is not none }

fn seconds_in(spans: [power.Span], fixes: [Fix]) -> Int {
  spans.sum(span => fixes[span.end - 1].time - fixes[span.start].time)
}

// This is saved, so it mustn't change between releases.
fn sensor_checksum(fixes: [Fix]) -> u32 {
  var readings = List<u8>()
  for fix in fixes {
    readings.put_le32(u32.wrap(fix.noise))
    readings.push(if fix.is_engine_sensed { 1 } else { 0 })
  }

  crc.crc32(0, readings)
}

fn usual_verdict(fixes: [Fix]) -> Verdict {
  Verdict {
    free_seconds: seconds_in(power.free_spans(fixes, usual_noise_level), fixes),
    powered_times: fixes
      .filter(fix => power.is_engine_on(fix, usual_noise_level))
      .map(fix => fix.time),
  }
}

fn sample_of(fix: Fix) -> Sample { Sample { time: fix.time, at: fix.at, height: fix.height } }

spec fn circles_in(fixes: [Fix], span: power.Span, turns: Circling) -> Bool {
  0 <= span.start <= span.end <= fixes.size
    and circling.circlings(fixes[span.start..span.end]).has(turns)
}

spec fn is_free_fix(fixes: [Fix], level: NoiseLevel, is_circling: [Bool], sample: Sample) -> Bool {
  any now in 0..fixes.size {
    is_sample_of(sample, fixes[now]) and power.has_glided(fixes, level, is_circling, now)
  }
}

spec fn is_sample_of(sample: Sample, fix: Fix) -> Bool {
  sample.time == fix.time and sample.at == fix.at and sample.height == fix.height
}

pub fn Flight.climbs(self) -> List<Circling> {
  claim every climb in result {
    @circlings.has(climb) and climb.exit.height - climb.entry.height >= 30
  }

  @circlings.filter(turns => turns.is_climb())
}

pub data Period { first: Int, last: Int }

// Returns when it was in free flight. Each period is a glide, or glides with climbs between them.
pub fn Flight.free_periods(self) -> List<Period> {
  climbs = @climbs()
  var periods = List<Period>()
  for glide in @glides {
    (some(first), some(last)) = (glide.first(), glide.last()) else continue
    if edit periods.last() is some(period)
        and climbs.any(climb => period.last < climb.entry.time < first.time) {
      period.last = last.time
    } else {
      periods.push(Period { first: first.time, last: last.time })
    }
  }

  periods
}

// Says whether a log could have given this flight. The limits are loose, so that none is refused.
pub fn Flight.is_possible(self) -> Bool {
  midnight = @date.day_number() * seconds_per_day
  samples = @circlings.flat_map(turns => [turns.entry, turns.exit]) + @glides.join([])
  midnight - seconds_per_day <= @takeoff <= midnight + 2 * seconds_per_day
    and samples.all(sample => {
      @takeoff <= sample.time <= @takeoff + 366 * seconds_per_day
        and -200_000 <= sample.height <= 200_000
    })
    and @circlings.all(turns => turns.drift().length() <= 400.0 and turns.wind().length() <= 400.0)
}

fn solar_date(fix: Fix) -> time.Date? {
  solar_time = fix.time + fix.at.longitude * seconds_per_day / 360_000_000
  time.Date.from_day_number(try time.DayNumber.of(solar_time.floor_div(seconds_per_day)))
}

fn glides_between(climbs: [Circling], fixes: [Fix]) -> List<List<Sample>> {
  claim every glide in result {
    every sample in glide {
      any fix in fixes { is_sample_of(sample, fix) }
    }
  }

  var glides = List<List<Sample>>(), glide = List<Sample>()
  for fix in fixes {
    if climbs.any(climb => climb.entry.time <= fix.time <= climb.exit.time) {
      if not glide.is_empty() { glides.push(replace(edit glide, [])) }
    } else if glide.is_empty() or fix.time - glide[glide.size - 1].time >= sample_seconds {
      glide.push(sample_of(fix))
    }
  }

  if not glide.is_empty() { glides.push(glide) }
  glides
}

fn seconds_along(fixes: [Fix]) -> Int {
  var seconds = 0
  for index in 1..fixes.size {
    (from, to) = (fixes[index - 1], fixes[index])
    if track.is_continuous(from, to) { seconds += to.time - from.time }
  }

  seconds
}

fn marks_along(fixes: [Fix]) -> List<Mark> {
  var marks = List<Mark>()
  for index in 1..fixes.size {
    (from, to) = (fixes[index - 1], fixes[index])
    minute = from.time.ceil_div(60)
    if minute * 60 < to.time and track.is_continuous(from, to) {
      travel = track.velocity(from, to).times(F64(minute * 60 - from.time))
      marks.push(Mark { minute, at: from.at.moved(travel) })
    }
  }

  marks
}

// Flights are told apart by where they went, since one flight can come under several names, from
// several recorders, or with part of it missing. Two logs have to share half of the shorter.
pub fn Flight.is_same_as(self, other: Flight) -> Bool {
  claim if result { @was_with(other) }

  if @has_track_of(other) { return true }
  together = marks_together(@marks, other.marks)
  together >= 2 and 2 * together >= min(@marks.size, other.marks.size)
}

// Says whether the two went the same way where they overlap, which may be only at their ends.
pub fn Flight.was_with(self, other: Flight) -> Bool {
  @has_track_of(other) or marks_together(@marks, other.marks) >= 2
}

// Their marks may share one minute, which is too little to show that they were together.
pub fn Flight.ends_before(self, other: Flight) -> Bool {
  @marks.last() is some(end) and other.marks.first() is some(start) and end.minute <= start.minute
}

fn Flight.has_track_of(self, other: Flight) -> Bool {
  @takeoff == other.takeoff and @marks == other.marks
}

// Says whether the two came from one log, under whatever name and whatever noise level.
pub fn Flight.is_copy_of(self, other: Flight) -> Bool {
  // So at the usual level, looks alone decide whether a log is new.
  claim if result and not @has_own_noise_level() and not other.has_own_noise_level() {
    @looks_like(other)
  }

  @has_track_of(other)
    and could_be_equal(@sensor_checksum, other.sensor_checksum)
    and (@usual_verdict else @verdict()).agrees_with(other.usual_verdict else other.verdict())
}

pub proof fn is_known_at_any_level(names: [Text; 2], fixes: [Fix], levels: [NoiseLevel; 2]) {
  claim if Flight.of(names[0], fixes, levels[0]) returns first
      and Flight.of(names[1], fixes, levels[1]) returns again {
    first.is_copy_of(again)
  }
}

// Says whether the two have one track and were judged the same, even if their sensors differ.
pub fn Flight.looks_like(self, other: Flight) -> Bool {
  @has_track_of(other) and @verdict().agrees_with(other.verdict())
}

fn Flight.verdict(self) -> Verdict {
  Verdict {
    free_seconds: @free_seconds,
    powered_times: @powered.map(samples => samples.map(sample => sample.time)),
  }
}

fn Verdict.agrees_with(self, other: Verdict) -> Bool {
  @free_seconds == other.free_seconds and could_be_equal(@powered_times, other.powered_times)
}

// What an earlier release didn't save could have been anything.
fn could_be_equal<T: Equal>(ours: T?, theirs: T?) -> Bool {
  ours is none or theirs is none or ours == theirs
}

// Returns how many marks the two share, or 0 unless they're together for nine tenths of those. A
// tug and its glider part too soon for that, as do gliders that meet in a thermal.
fn marks_together(ours: [Mark], theirs: [Mark]) -> Int {
  var shared_marks = 0, apart = 0
  for mark in ours {
    if position_at(theirs, mark.minute) is some(their_position) {
      shared_marks += 1
      if not are_together(mark.at, their_position) { apart += 1 }
      if 10 * apart > ours.size { return 0 }
    }
  }

  if 10 * apart <= shared_marks { shared_marks } else { 0 }
}

// Says whether the two were together on the whole minute before a time, and on the one after. It
// leaves out a minute that either log lacks.
pub fn Flight.together_around(self, other: Flight, time: Int) -> List<Bool> {
  before = time.floor_div(60)
  [before, before + 1].filter_map(minute => {
    are_together(try position_at(@marks, minute), try position_at(other.marks, minute))
  })
}

fn position_at(marks: [Mark], minute: Int) -> Point? {
  mark = try marks.get(marks.partition_point(one => one.minute < minute))
  if mark.minute == minute { mark.at } else { none }
}

fn are_together(a: Point, b: Point) -> Bool { a.distance_to(b) <= max_recorder_difference }
