// Compares two logs. There are five ways for them to be alike, each for its own question:
//
//   was_with      They flew together for 2 minutes. Can either say anything about the other?
//   is_same_as    They did so for half of the shorter. Would counting both count a flight twice?
//   has_track_of  They have the very same takeoff and marks. The two below start from this.
//   looks_like    As each was loaded, its engine and free flight came out the same. Could loading
//                 the second add anything?
//   is_copy_of    They came from one file, at whatever noise levels. Is it being loaded again?
//
// Each implies those above it, but for the last two: one file can look different at two levels, and
// two files can look the same at one.
part of flight

// Two recorders in one glider differ by less than this, even if their clocks and intervals do.
pub const max_recorder_difference = 150.0

// Where and when a log went, which is all that the first three go by.
pub data Route { takeoff: Int, marks: [Mark] }

pub fn Flight.route(self) -> Route { Route { takeoff: @takeoff, marks: @marks } }

pub fn Flight.was_with(self, other: Flight) -> Bool { @route().was_with(other.route()) }

pub fn Flight.is_same_as(self, other: Flight) -> Bool {
  claim if result { @was_with(other) }

  @route().is_same_as(other.route())
}

// Says whether the two went the same way where they overlap, which may be only at their ends.
pub fn Route.was_with(self, other: Route) -> Bool {
  @has_track_of(other) or marks_together(@marks, other.marks) >= 2
}

// Flights are told apart by where they went, since one flight can come under several names, from
// several recorders, or with part of it missing. Two logs have to share half of the shorter.
pub fn Route.is_same_as(self, other: Route) -> Bool {
  if @has_track_of(other) { return true }
  together = marks_together(@marks, other.marks)
  together >= 2 and 2 * together >= min(@marks.size, other.marks.size)
}

pub fn Route.has_track_of(self, other: Route) -> Bool {
  @takeoff == other.takeoff and @marks == other.marks
}

// Just enough of a log to know it again, which is all that the last two go by.
pub data Fingerprint {
  takeoff: Int,
  marks: List<Mark>,
  sensor_checksum: u32?,
  verdict: Verdict,  // at the level that it was loaded with
  own_level: OwnLevel?,
}

pub fn Flight.fingerprint(self) -> Fingerprint {
  Fingerprint {
    takeoff: @takeoff,
    marks: @marks,
    sensor_checksum: @sensor_checksum,
    verdict: @verdict(),
    own_level: @own_level,
  }
}

pub fn Fingerprint.route(self) -> Route { Route { takeoff: @takeoff, marks: @marks } }

// Says whether the two have one track and were judged the same, even if their sensors differ.
pub fn Fingerprint.looks_like(self, other: Fingerprint) -> Bool {
  @route().has_track_of(other.route()) and @verdict.agrees_with(other.verdict)
}

// Says whether the two came from one log, under whatever name and whatever noise level.
pub fn Fingerprint.is_copy_of(self, other: Fingerprint) -> Bool {
  // So at the usual level, looks alone decide whether a log is new.
  claim if result and @own_level is none and other.own_level is none { @looks_like(other) }

  @route().has_track_of(other.route())
    and could_be_equal(@sensor_checksum, other.sensor_checksum)
    and @usual_verdict().agrees_with(other.usual_verdict())
}

pub proof fn is_known_at_any_level(names: [Text; 2], fixes: [Fix], levels: [NoiseLevel; 2]) {
  claim if Flight.of(names[0], fixes, levels[0]) returns first
      and Flight.of(names[1], fixes, levels[1]) returns again {
    first.fingerprint().is_copy_of(again.fingerprint())
  }
}

fn Flight.verdict(self) -> Verdict {
  Verdict {
    free_seconds: @free_seconds,
    powered_times: @powered.map(samples => samples.map(sample => sample.time)),
  }
}

fn Fingerprint.usual_verdict(self) -> Verdict { @own_level?.usual_verdict else @verdict }

fn Verdict.agrees_with(self, other: Verdict) -> Bool {
  @free_seconds == other.free_seconds and could_be_equal(@powered_times, other.powered_times)
}

// What an earlier release didn't save could have been anything.
fn could_be_equal<T: Equal>(ours: T?, theirs: T?) -> Bool {
  ours is none or theirs is none or ours == theirs
}

// Returns how many marks the two share, or 0 unless they're together for nine tenths of those. A
// tug and its glider part too soon for that, as do gliders that meet in a thermal.
fn marks_together(ours: [Mark], theirs: [Mark]) -> Int {
  var shared_marks = 0, apart = 0
  for mark in ours {
    if position_at(theirs, mark.minute) is some(their_position) {
      shared_marks += 1
      if not are_together(mark.at, their_position) { apart += 1 }
      if 10 * apart > ours.size { return 0 }
    }
  }

  if 10 * apart <= shared_marks { shared_marks } else { 0 }
}

// Their marks may share one minute, which is too little to show that they were together.
pub fn Flight.ends_before(self, other: Flight) -> Bool {
  @marks.last() is some(end) and other.marks.first() is some(start) and end.minute <= start.minute
}

// Says whether the two were together on the whole minute before a time, and on the one after. It
// leaves out a minute that either log lacks.
pub fn Flight.together_around(self, other: Flight, time: Int) -> List<Bool> {
  before = time.floor_div(60)
  [before, before + 1].filter_map(minute => {
    are_together(try position_at(@marks, minute), try position_at(other.marks, minute))
  })
}

fn position_at(marks: [Mark], minute: Int) -> Point? {
  mark = try marks.get(marks.partition_point(one => one.minute < minute))
  if mark.minute == minute { mark.at } else { none }
}

fn are_together(a: Point, b: Point) -> Bool { a.distance_to(b) <= max_recorder_difference }
