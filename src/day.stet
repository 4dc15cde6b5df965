// All that's saved about one flying day.
//
// The flights are kept beside the counts, and the day is counted afresh when they change, because a
// late flight may share a thermal with an earlier one, or show the wind that another flew in.
import bytes { Bytes }
import crc
import ./air { Air, Wind }
import ./counts { Counts, air_of }
import ./flight { Flight }
import ./logbook { Entry, Logbook, Uncounted, comes_before, counts_each_once }
import ./older_days
import ./thermal { Thermal }

// Raise this whenever the same flights would be counted differently. Saved days then follow.
const current_rules = 3

pub type Day {
  pub readonly logbook: Logbook = Logbook.of([], []),
  pub readonly reported_wind: Wind? = none,
  pub readonly counts: Counts = Counts {},
  rules: Int = 1,  // that the counts were made by
}
  // Whatever changes a day, now or in a later release, leaves its counts those of its flights.
  claim every pub method {
    is_counted(self)
      or (identical(@flights(), old @flights())
        and identical(self, Day { ..old self, logbook: @logbook }))
  }

  // Nor does it ever make a flight count twice.
  claim every pub method {
    if counts_each_once(old @flights()) { counts_each_once(@flights()) }
  }

pub Day is Bytes {
  is_saved = true
  version = 2

  fn upgrade(take old: DayV1) -> Day {
    var uncounted = List<Uncounted>()
    for log in take old.replaced { uncounted.push(:replaced(log)) }
    for log in take old.spares { uncounted.push(:spare(log)) }
    for log in old.refused { uncounted.push(:refused(log.fingerprint())) }
    Day {
      logbook: Logbook.of(take old.flights, uncounted),
      reported_wind: old.reported_wind,
      counts: take old.counts,
      rules: old.rules,
    }
  }
}

// Earlier releases kept a list of logs for each standing.
data DayV1 {
  flights: List<Flight> = [],
  reported_wind: Wind? = none,
  counts: Counts = Counts {},
  rules: Int = 1,
  replaced: List<Flight> = [],
  refused: List<Flight> = [],
  spares: List<Flight> = [],
}

pub DayV1 is Bytes

claim every day: Day { bytes.try_decode<Day>(bytes.encode(day)) == day }

pub spec fn is_counted(day: Day) -> Bool {
  day.rules == current_rules
    and day.logbook.is_sorted()
    and day.counts == counts_for(day.flights(), day.reported_wind)
}

// Returns the logs that count.
pub fn Day.flights(self) -> [Flight] { @logbook.counted }

pub fn Day.new() -> Day {
  claim is_counted(result) and result.flights().is_empty()

  var day = Day {}
  day.recount()
  day
}

// The bytes end with a checksum, since a damaged number would still decode.
pub fn Day.saved(self) -> List<u8> {
  var saved = bytes.encode(self)
  saved.put_le32(crc.crc32(0, saved))
  saved
}

// Returns none if the bytes are damaged. A day that other rules counted is counted afresh.
pub fn Day.read(saved: [u8]) -> Day? {
  claim (result is none) == (decode(saved) is none)
  claim if result is some(day) and decode(saved) is some(stored) {
    if stored.rules == current_rules {
      identical(day, stored)
    } else {
      is_counted(day)
        and is_permutation(day.flights(), stored.flights())
        and day.reported_wind == stored.reported_wind
    }
  }

  var day = try decode(saved)
  if day.rules != current_rules { day.recount() }
  day
}

fn decode(saved: [u8]) -> Day? {
  end = saved.size - 4
  if saved.le32(end) is some(sum) and sum == crc.crc32(0, saved[..end]) {
    return bytes.try_decode<Day>(saved[..end])
  }

  // The first rules' days were saved with no checksum. Their counts are made afresh.
  day = try bytes.try_decode<Day>(saved)
  if day.rules == 1 and day.flights().all(flight => older_days.is_possible(flight)) {
    day
  } else {
    none
  }
}

pub proof fn reads_back(day: Day) { claim decode(day.saved()) == day }

pub proof fn stays_counted_when_saved(day: Day, saved: [u8]) {
  require counts_for(day.flights(), day.reported_wind) returns _, is_counted(day)
  require day.saved() returns _, saved == day.saved()

  claim if Day.read(saved) returns read {
    read is some(again) and again == day and is_counted(again)
  }

  reads_back(day)
  if decode(saved) is some(stored) {
    equal_counts(stored.counts, day.counts, counts_for(day.flights(), day.reported_wind))
  }
}

proof fn equal_counts(a: Counts, b: Counts, c: Counts) {
  require a == b, b == c

  claim a == c
}

// So neither the order of loading nor its batches can change a day's counts.
pub proof fn same_flights_count_alike(a: Day, b: Day) {
  require counts_for(a.flights(), a.reported_wind) returns _
  require is_counted(a), is_counted(b), a.reported_wind == b.reported_wind
  require is_permutation(a.flights(), b.flights())
  require every later in 0..b.flights().size {
    every earlier in 0..later { not is_repeat(b.flights()[earlier], b.flights()[later]) }
  }

  claim a.flights() == b.flights() and a.counts == b.counts

  permutation_sorted(a.flights(), b.flights(), (x, y) => comes_before(x, y))
  equal_counts(a.counts, counts_for(a.flights(), a.reported_wind), b.counts)
}

spec fn is_repeat(a: Flight, b: Flight) -> Bool { a.takeoff == b.takeoff and a.marks == b.marks }

// Adds the logs that are of new flights or are better than those that count, and says what became
// of each.
pub fn Day.load(edit self, logs: [Flight]) -> List<Entry> {
  // So all that `Logbook.load` claims is true of the day.
  claim identical(@logbook, (old @logbook).after_loading(logs))

  // A better log does replace a worse, and the entries say what happened.
  claim is_permutation(result.map(entry => entry.log), logs)
  claim if (old @logbook).wholes_with(logs) returns wholes {
    logbook.counts_the_best(old @logbook, logs, @logbook, wholes)
      and logbook.is_true_account(old @logbook, @logbook, result, wholes)
  }

  claim @reported_wind == old @reported_wind
  claim if every log in logs { not (old @logbook).is_new(log) } {
    identical(self, Day { ..old self, logbook: @logbook })
  }

  claim if every log in logs { (old @logbook).has_loaded(log) } { identical(self, old self) }

  receipt = @logbook.load(logs)
  if receipt.has_new_logs { @recount() }
  receipt.entries
}

// Removes the logs that were loaded from a file, and returns how many there were.
pub fn Day.forget(edit self, name: Str) -> Size {
  claim is_counted(self) and @reported_wind == old @reported_wind

  // So all that `Logbook.forget` claims is true of the day.
  claim identical((@logbook, result), (old @logbook).after_forgetting(name))

  forgotten = @logbook.forget(name)
  @recount()
  forgotten
}

pub fn Day.report_wind(edit self, wind: Wind) {
  claim is_counted(self) and @reported_wind == wind and is_permutation(@flights(), old @flights())

  @reported_wind = wind
  @recount()
}

// Returns none if nobody circled and no wind was reported. Then nothing can be counted.
pub fn Day.air(self) -> Air? { air_of(@flights(), @reported_wind) }

pub fn Day.thermals(self) -> List<Thermal> {
  if @air() is some(day_air) { thermal.thermals(@flights(), day_air) } else { [] }
}

fn Day.recount(edit self) {
  claim is_counted(self) and @reported_wind == old @reported_wind
  claim is_permutation(@flights(), old @flights())
  claim if (old @logbook).is_sorted() { identical(@logbook, old @logbook) }

  @logbook.sort()  // The first rules' days may be in another order.
  @counts = counts_for(@flights(), @reported_wind)
  @rules = current_rules
}

fn counts_for(flights: [Flight], reported: Wind?) -> Counts {
  claim match air_of(flights, reported) {
    some(day_air) => identical(result, Counts.of(flights, day_air))
    none => result.by_slot.is_empty() and result.overflown.is_empty()
  }

  if air_of(flights, reported) is some(day_air) { Counts.of(flights, day_air) } else { Counts {} }
}
