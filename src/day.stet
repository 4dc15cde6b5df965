// All that's saved about one flying day.
//
// The flights are kept beside the counts, and the day is counted afresh when they change, because a
// late flight may share a thermal with an earlier one, or show the wind that another flew in.
import bytes { Bytes }
import crc
import ./air { Air, Wind }
import ./counts { Counts, air_of }
import ./flight { Flight }
import ./recording

// Raise this whenever the same flights would be counted differently. Saved days then follow.
const current_rules = 2

pub type Day {
  pub readonly flights: List<Flight> = [],  // the logs that count
  pub readonly reported_wind: Wind? = none,
  pub readonly counts: Counts = Counts {},
  rules: Int = 1,               // that the counts were made by
  replaced: List<Flight> = [],  // the logs that once counted, in the order that they gave way

  // The logs that were turned away, with just enough of each to know it again. Or else one that's
  // loaded again could win, against whichever log had since replaced its rival.
  refused: List<Flight> = [],
}
  // Whatever changes a day, now or in a later release, leaves its counts those of its flights.
  claim every pub method { is_counted(self) or identical(self, old self) }

pub Day is Bytes { is_saved = true }

claim every day: Day { bytes.try_decode<Day>(bytes.encode(day)) == day }

pub spec fn is_counted(day: Day) -> Bool {
  day.rules == current_rules
    and day.flights.sorted((a, b) => comes_before(a, b))
    and day.counts == counts_for(day.flights, day.reported_wind)
}

pub fn Day.new() -> Day {
  claim is_counted(result) and result.flights.is_empty()

  var day = Day {}
  day.recount()
  day
}

// The bytes end with a checksum, since a damaged number would still decode.
pub fn Day.saved(self) -> List<u8> {
  var saved = bytes.encode(self)
  saved.put_le32(crc.crc32(0, saved))
  saved
}

// Returns none if the bytes are damaged. A day that other rules counted is counted afresh.
pub fn Day.read(saved: [u8]) -> Day? {
  claim (result is none) == (decode(saved) is none)
  claim if result is some(day) and decode(saved) is some(stored) {
    if stored.rules == current_rules {
      identical(day, stored)
    } else {
      is_counted(day)
        and is_permutation(day.flights, stored.flights)
        and day.reported_wind == stored.reported_wind
    }
  }

  var day = try decode(saved)
  if day.rules != current_rules { day.recount() }
  day
}

fn decode(saved: [u8]) -> Day? {
  end = saved.size - 4
  if saved.le32(end) is some(sum) and sum == crc.crc32(0, saved[..end]) {
    return bytes.try_decode<Day>(saved[..end])
  }

  // The first rules' days were saved with no checksum. Their counts are made afresh.
  day = try bytes.try_decode<Day>(saved)
  if day.rules == 1 and day.flights.all(flight => flight.is_possible()) { day } else { none }
}

pub proof fn reads_back(day: Day) { claim decode(day.saved()) == day }

pub proof fn stays_counted_when_saved(day: Day, saved: [u8]) {
  require counts_for(day.flights, day.reported_wind) returns _, is_counted(day)
  require day.saved() returns _, saved == day.saved()

  claim if Day.read(saved) returns read {
    read is some(again) and again == day and is_counted(again)
  }

  reads_back(day)
  if decode(saved) is some(stored) {
    equal_counts(stored.counts, day.counts, counts_for(day.flights, day.reported_wind))
  }
}

proof fn equal_counts(a: Counts, b: Counts, c: Counts) {
  require a == b, b == c

  claim a == c
}

// So neither the order of loading nor its batches can change a day's counts.
pub proof fn same_flights_count_alike(a: Day, b: Day) {
  require counts_for(a.flights, a.reported_wind) returns _
  require is_counted(a), is_counted(b), a.reported_wind == b.reported_wind
  require is_permutation(a.flights, b.flights)
  require every later in 0..b.flights.size {
    every earlier in 0..later { not is_repeat(b.flights[earlier], b.flights[later]) }
  }

  claim a.flights == b.flights and a.counts == b.counts

  permutation_sorted(a.flights, b.flights, (x, y) => comes_before(x, y))
  equal_counts(a.counts, counts_for(a.flights, a.reported_wind), b.counts)
}

spec fn is_repeat(a: Flight, b: Flight) -> Bool { a.takeoff == b.takeoff and a.marks == b.marks }

spec fn comes_before(a: Flight, b: Flight) -> Bool {
  (a.takeoff, a.name[..], a.marks[..]) < (b.takeoff, b.name[..], b.marks[..])
}

pub type Outcome = added | in_place_of(List<Text>) | known_as(Text)

// Adds the logs that are of new flights or are better than those that count, and says what became
// of each.
pub fn Day.load(edit self, flights: [Flight]) -> List<Outcome> {
  claim result.size == flights.size

  // Together, these two say that loading the same flights again changes nothing.
  claim every flight in flights { knows(@flights, flight) }
  claim if every flight in flights { knows(old @flights, flight) } { identical(self, old self) }

  // No flight is lost.
  claim every flight in old @flights { @flights.has(flight) }

  // Flights that are all different are all added.
  claim if are_different(old @flights + flights) {
    is_permutation(@flights, old @flights + flights)
  }

  // None is made up.
  claim every flight in @flights { (old @flights).has(flight) or flights.has(flight) }
  claim @flights.size == old @flights.size + result.count(outcome => outcome is :added)
  claim @reported_wind == old @reported_wind

  var outcomes = List<Outcome>()
  for flight in flights { outcomes.push(@offer(flight)) }
  if outcomes.any(outcome => outcome is not :known_as(_)) { @recount() }
  outcomes
}

fn Day.offer(edit self, log: Flight) -> Outcome {
  if @has_loaded(log) { return :known_as(@name_of(log)) }

  var rivals = @flights.filter(known => known.is_same_as(log))
  if not rivals.all(rival => recording.is_better(log, rival)) {
    @refused.push(Flight { ..log, circlings: [], glides: [] })
    return :known_as(rivals[0].name)
  }

  @flights.retain(known => not known.is_same_as(log))
  @flights.push(log)
  if rivals.is_empty() { return :added }

  rivals.sort_by(rival => (rival.takeoff, rival.name[..]))
  @replaced.extend(rivals)
  :in_place_of(rivals.map(rival => rival.name))
}

fn Day.has_loaded(self, log: Flight) -> Bool {
  has_copy(@flights, log) or has_copy(@replaced, log) or has_copy(@refused, log)
}

fn has_copy(logs: [Flight], log: Flight) -> Bool { logs.any(known => known.is_copy_of(log)) }

// Returns the name that a loaded log's flight is kept under. The log that counts now may be too
// short to share anything with it.
fn Day.name_of(self, log: Flight) -> Text {
  @flights.first_where(known => known.is_same_as(log))?.name
    else @replaced.first_where(known => known.is_same_as(log))?.name
    else panic("a refused log is dropped along with its rival")
}

spec fn are_different(flights: [Flight]) -> Bool {
  every later in 0..flights.size {
    every earlier in 0..later { not flights[earlier].is_same_as(flights[later]) }
  }
}

spec fn knows(flights: [Flight], flight: Flight) -> Bool {
  any known in flights { known.is_same_as(flight) }
}

// Removes the logs that were loaded from a file, and returns how many there were. Those that they
// replaced count again, starting with the latest, unless a flight would then count twice. Those
// that were refused for them can be loaded afresh.
pub fn Day.forget(edit self, name: Str) -> Size {
  claim is_counted(self) and @reported_wind == old @reported_wind
  claim is_permutation(@flights, (old @flights).filter(flight => flight.name != name))
  claim result == (old @flights).count(flight => flight.name == name)

  var forgotten = @flights.filter(flight => flight.name == name), still_replaced = List<Flight>()
  @flights.retain(flight => flight.name != name)
  for log in reverse @replaced {
    if log.name == name {
      forgotten.push(log)
    } else if has_flight(forgotten, log) and not has_flight(@flights, log) {
      @flights.push(log)
    } else {
      still_replaced.insert(0, log)
    }
  }

  @replaced = still_replaced
  @refused.retain(log => not has_flight(forgotten, log))
  @recount()
  forgotten.size
}

fn has_flight(logs: [Flight], log: Flight) -> Bool { logs.any(known => known.is_same_as(log)) }

pub fn Day.report_wind(edit self, wind: Wind) {
  claim is_counted(self) and @reported_wind == wind and is_permutation(@flights, old @flights)

  @reported_wind = wind
  @recount()
}

// Returns none if nobody circled and no wind was reported. Then nothing can be counted.
pub fn Day.air(self) -> Air? { air_of(@flights, @reported_wind) }

fn Day.recount(edit self) {
  claim is_counted(self) and @reported_wind == old @reported_wind
  claim is_permutation(@flights, old @flights)

  // This way, the order of loading can't decide a tie or how a sum is rounded. Flights can't tie
  // here, since two with the same takeoff and marks are the same flight.
  @flights.sort_by(flight => (flight.takeoff, flight.name[..], flight.marks[..]))
  @counts = counts_for(@flights, @reported_wind)
  @rules = current_rules
}

fn counts_for(flights: [Flight], reported: Wind?) -> Counts {
  claim match air_of(flights, reported) {
    some(day_air) => identical(result, Counts.of(flights, day_air))
    none => result.by_slot.is_empty() and result.overflown.is_empty()
  }

  if air_of(flights, reported) is some(day_air) { Counts.of(flights, day_air) } else { Counts {} }
}
