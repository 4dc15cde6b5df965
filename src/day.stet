// All that's saved about one flying day.
//
// The flights are kept beside the counts, and the day is counted afresh when they change, because a
// late flight may share a thermal with an earlier one, or show the wind that another flew in.
import bytes { Bytes }
import crc
import ./air { Air, Wind }
import ./counts { Counts, air_of }
import ./flight { Flight }
import ./recording
import ./thermal { Thermal }

// Raise this whenever the same flights would be counted differently. Saved days then follow.
const current_rules = 3

pub type Day {
  pub readonly flights: List<Flight> = [],  // the logs that count
  pub readonly reported_wind: Wind? = none,
  pub readonly counts: Counts = Counts {},
  rules: Int = 1,               // that the counts were made by
  replaced: List<Flight> = [],  // the logs that once counted, in the order that they gave way

  // The logs that can never count, with just enough of each to know it again. Or else one that's
  // loaded again could win, against whichever log had since replaced its rival. Each looks like
  // another log, or was turned away by a release that had no spares.
  refused: List<Flight> = [],

  spares: List<Flight> = [],  // the logs that lost to another, and haven't yet counted
}
  // Whatever changes a day, now or in a later release, leaves its counts those of its flights.
  claim every pub method {
    is_counted(self) or identical(self, Day { ..old self, refused: @refused, spares: @spares })
  }

  // Nor does it ever make a flight count twice.
  claim every pub method {
    if counts_each_once(old @flights) { counts_each_once(@flights) }
  }

pub Day is Bytes { is_saved = true }

claim every day: Day { bytes.try_decode<Day>(bytes.encode(day)) == day }

pub spec fn is_counted(day: Day) -> Bool {
  day.rules == current_rules
    and day.flights.sorted((a, b) => comes_before(a, b))
    and day.counts == counts_for(day.flights, day.reported_wind)
}

pub fn Day.new() -> Day {
  claim is_counted(result) and result.flights.is_empty()

  var day = Day {}
  day.recount()
  day
}

// The bytes end with a checksum, since a damaged number would still decode.
pub fn Day.saved(self) -> List<u8> {
  var saved = bytes.encode(self)
  saved.put_le32(crc.crc32(0, saved))
  saved
}

// Returns none if the bytes are damaged. A day that other rules counted is counted afresh.
pub fn Day.read(saved: [u8]) -> Day? {
  claim (result is none) == (decode(saved) is none)
  claim if result is some(day) and decode(saved) is some(stored) {
    if stored.rules == current_rules {
      identical(day, stored)
    } else {
      is_counted(day)
        and is_permutation(day.flights, stored.flights)
        and day.reported_wind == stored.reported_wind
    }
  }

  var day = try decode(saved)
  if day.rules != current_rules { day.recount() }
  day
}

fn decode(saved: [u8]) -> Day? {
  end = saved.size - 4
  if saved.le32(end) is some(sum) and sum == crc.crc32(0, saved[..end]) {
    return bytes.try_decode<Day>(saved[..end])
  }

  // The first rules' days were saved with no checksum. Their counts are made afresh.
  day = try bytes.try_decode<Day>(saved)
  if day.rules == 1 and day.flights.all(flight => flight.is_possible()) { day } else { none }
}

pub proof fn reads_back(day: Day) { claim decode(day.saved()) == day }

pub proof fn stays_counted_when_saved(day: Day, saved: [u8]) {
  require counts_for(day.flights, day.reported_wind) returns _, is_counted(day)
  require day.saved() returns _, saved == day.saved()

  claim if Day.read(saved) returns read {
    read is some(again) and again == day and is_counted(again)
  }

  reads_back(day)
  if decode(saved) is some(stored) {
    equal_counts(stored.counts, day.counts, counts_for(day.flights, day.reported_wind))
  }
}

proof fn equal_counts(a: Counts, b: Counts, c: Counts) {
  require a == b, b == c

  claim a == c
}

// So neither the order of loading nor its batches can change a day's counts.
pub proof fn same_flights_count_alike(a: Day, b: Day) {
  require counts_for(a.flights, a.reported_wind) returns _
  require is_counted(a), is_counted(b), a.reported_wind == b.reported_wind
  require is_permutation(a.flights, b.flights)
  require every later in 0..b.flights.size {
    every earlier in 0..later { not is_repeat(b.flights[earlier], b.flights[later]) }
  }

  claim a.flights == b.flights and a.counts == b.counts

  permutation_sorted(a.flights, b.flights, (x, y) => comes_before(x, y))
  equal_counts(a.counts, counts_for(a.flights, a.reported_wind), b.counts)
}

spec fn is_repeat(a: Flight, b: Flight) -> Bool { a.takeoff == b.takeoff and a.marks == b.marks }

spec fn comes_before(a: Flight, b: Flight) -> Bool {
  (a.takeoff, a.name[..], a.marks[..]) < (b.takeoff, b.name[..], b.marks[..])
}

pub type Outcome = added | in_place_of(List<Text>) | known_as(Text)

// Adds the logs that are of new flights or are better than those that count, and says what became
// of each.
pub fn Day.load(edit self, flights: [Flight]) -> List<Outcome> {
  claim result.size == flights.size

  // Together, these two say that loading the same logs again changes nothing. The third keeps that
  // so after any other loads.
  claim every flight in flights { @has_loaded(flight) }
  claim if every flight in flights { (old self).has_loaded(flight) } { identical(self, old self) }
  claim every log: Flight {
    if (old self).has_loaded(log) { @has_loaded(log) }
  }

  // Logs that only look like those that were loaded are noted, and change nothing else.
  claim if every flight in flights { not (old self).is_new(flight) } {
    identical(self, Day { ..old self, refused: @refused })
  }

  claim every log: Flight {
    if (old self).has_lookalike(log) { @has_lookalike(log) }
  }

  // No log is lost, and one only stops counting for a better one.
  claim every flight in old @replaced { @replaced.has(flight) }
  claim every flight in old @flights {
    @flights.has(flight)
      or (@replaced.has(flight) and any log in flights { recording.is_better(log, flight) })
  }

  // Flights that are all different, and weren't loaded before, are all added.
  claim if are_different(old @flights + flights)
      and every flight in flights { (old self).is_new(flight) } {
    is_permutation(@flights, old @flights + flights)
  }

  // None is made up.
  claim every flight in @flights { (old @flights).has(flight) or flights.has(flight) }
  claim @flights.size + @replaced.size
    == old @flights.size + old @replaced.size + result.count(outcome => outcome is not :known_as(_))
  claim @reported_wind == old @reported_wind

  has_new = flights.any(flight => @is_new(flight))
  var outcomes = List<Outcome?>()
  for done, flight in flights {
    invariant every offered in flights[..done] { @has_loaded(offered) }
    invariant every log: Flight {
      if (old self).has_loaded(log) { @has_loaded(log) }
    }

    invariant if every offered in flights { (old self).has_loaded(offered) } {
      identical(self, old self) and outcomes.all(outcome => outcome is :known_as(_))
    }

    invariant every log: Flight {
      if (old self).has_lookalike(log) { @has_lookalike(log) }
    }

    invariant if every offered in flights { not (old self).is_new(offered) } {
      outcomes.all(outcome => outcome is :known_as(_))
    }

    invariant outcomes.any(outcome => outcome is not :known_as(_))
      or identical(self, Day { ..old self, refused: @refused })
    invariant if counts_each_once(old @flights) { counts_each_once(@flights) }
    invariant if are_different(old @flights + flights)
        and every offered in flights { (old self).is_new(offered) } {
      identical(self, Day { ..old self, flights: @flights })
        and identical(@flights, old @flights + flights[..done])
    }

    invariant every known in @flights { (old @flights).has(known) or flights.has(known) }
    invariant every known in old @flights {
      @flights.has(known)
        or (@replaced.has(known) and any log in flights { recording.is_better(log, known) })
    }

    prove if are_different(old @flights + flights)
        and identical(@flights, old @flights + flights[..done]) {
      every known in @flights {
        not known.is_same_as(flight)
          and not known.is_copy_of(flight)
          and not known.looks_like(flight)
      }
    }

    outcomes.push(@offer(flight))
  }

  if has_new {
    for (log, outcome) in @retry() {
      if flights.find(log) is some(index) { outcomes[index] = outcome }
    }

    @recount()
  }

  List.filled_by(flights.size, index => outcomes[index] else :known_as(@name_of(flights[index])))
}

// Counts the log in place of its rivals, or returns none. It leaves recounting to the caller.
fn Day.offer(edit self, log: Flight) -> Outcome? {
  // A log counts just if it's new, and is better than every counted log of its flight.
  claim (result is not :known_as(_))
    == ((old self).is_new(log) and every known in old @flights {
      not known.is_same_as(log) or recording.is_better(log, known)
    })

  claim if result is :known_as(_) {
    identical(@flights, old @flights) and identical(@replaced, old @replaced)
  } else {
    identical(@flights, (old @flights).filter(known => not known.is_same_as(log)) + [log])
      and is_permutation(
        @replaced,
        old @replaced + (old @flights).filter(known => known.is_same_as(log)),
      )
  }

  // The rest are what `load` needs of each step.
  claim identical(self, Day {
    ..old self,
    flights: @flights,
    replaced: @replaced,
    refused: @refused,
  })

  claim if (old self).is_new(log) and not has_flight(old @flights, log) {
    identical(self, Day { ..old self, flights: @flights })
      and identical(@flights, old @flights + [log])
  }

  claim @has_loaded(log)
  claim every other: Flight {
    if (old self).has_loaded(other) { @has_loaded(other) }
  }

  claim every other: Flight {
    if (old self).has_lookalike(other) { @has_lookalike(other) }
  }

  claim if (old self).has_loaded(log) { identical(self, old self) }
  claim if result is not :known_as(_) { identical(@refused, old @refused) }
  claim if counts_each_once(old @flights) { counts_each_once(@flights) }

  if @has_loaded(log) { return none }
  if @has_lookalike(log) {
    @refused.push(Flight { ..log, circlings: [], glides: [] })
    return none
  }

  if @flights.all(known => not known.is_same_as(log) or recording.is_better(log, known)) {
    return @count(log)
  }

  @spares.push(log)
  none
}

// Counts the logs that nothing keeps out any more, and says what became of each.
fn Day.retry(edit self) -> List<(Flight, Outcome)> {
  logs = @flights + @replaced + @spares
  ready = (@replaced.reversed() + @spares).filter(log => recording.may_return(log, @flights, logs))
  var returned = List<(Flight, Outcome)>()
  for log in recording.in_loading_order(ready) {
    // One that came back before it may be of the same flight.
    if not recording.may_return(log, @flights, logs) { continue }
    @replaced.retain(other => other != log)
    @spares.retain(other => other != log)
    returned.push((log, @count(log)))
  }

  returned
}

// Counts the log in place of its rivals.
fn Day.count(edit self, log: Flight) -> Outcome {
  var rivals = @flights.filter(known => known.is_same_as(log))
  @flights.retain(known => not known.is_same_as(log))
  proof adds_once(old @flights, @flights, log)
  @flights.push(log)
  if rivals.is_empty() { return :added }

  rivals.sort_by(rival => (rival.takeoff, rival.name[..]))
  @replaced.extend(rivals)
  :in_place_of(rivals.map(rival => rival.name))
}

fn Day.is_new(self, log: Flight) -> Bool { not @has_loaded(log) and not @has_lookalike(log) }

fn Day.has_loaded(self, log: Flight) -> Bool {
  has_copy(@flights, log)
    or has_copy(@replaced, log)
    or has_copy(@refused, log)
    or has_copy(@spares, log)
}

fn has_copy(logs: [Flight], log: Flight) -> Bool { logs.any(known => known.is_copy_of(log)) }

// A log that looks like one that was loaded has had its try too. But it's noted as a log of its
// own, since another noise level could tell the two apart.
fn Day.has_lookalike(self, log: Flight) -> Bool {
  @flights.any(known => known.looks_like(log))
    or @replaced.any(known => known.looks_like(log))
    or @refused.any(known => known.looks_like(log))
    or @spares.any(known => known.looks_like(log))
}

// Returns the name that a loaded log's flight is kept under. The log that counts now may be too
// short to share anything with it.
fn Day.name_of(self, log: Flight) -> Text {
  @flights.first_where(known => known.is_same_as(log))?.name
    else @replaced.first_where(known => known.is_same_as(log))?.name
    else @spares.first_where(known => known.is_same_as(log))?.name
    else panic("a refused log is dropped along with its rival")
}

spec fn are_different(flights: [Flight]) -> Bool {
  every later in 0..flights.size {
    every earlier in 0..later { not flights[earlier].is_same_as(flights[later]) }
  }
}

// It's only tested that `is_same_as` gives one answer either way round, so this asks both ways.
spec fn counts_each_once(flights: [Flight]) -> Bool {
  every flight in flights {
    flights.count(other => other.is_same_as(flight) and flight.is_same_as(other)) <= 1
  }
}

proof fn adds_once(before: [Flight], others: [Flight], log: Flight) {
  require identical(others, before.filter(known => not known.is_same_as(log)))

  claim if counts_each_once(before) { counts_each_once(others + [log]) }

  prove if counts_each_once(before) { counts_each_once(others) }
}

// Removes the logs that were loaded from a file, and returns how many there were. Those that they
// replaced count again, starting with the latest, unless a flight would then count twice. Those
// that were turned away for them can be loaded afresh.
pub fn Day.forget(edit self, name: Str) -> Size {
  claim is_counted(self) and @reported_wind == old @reported_wind
  claim is_permutation(
    @flights + @replaced,
    (old @flights + old @replaced).filter(flight => flight.name != name),
  )
  claim result == (old @flights + old @replaced).count(flight => flight.name == name)
  claim every flight in old @flights { flight.name == name or @flights.has(flight) }

  // If a replaced log is of a forgotten log's flight, that flight still counts.
  claim every log in @replaced {
    every gone in old @flights {
      if gone.name == name and gone.is_same_as(log) { has_flight(@flights, log) }
    }
  }

  var forgotten = @flights.filter(flight => flight.name == name), still_replaced = List<Flight>()
  @flights.retain(flight => flight.name != name)
  for done, log in reverse @replaced {
    invariant is_permutation(
      @flights + still_replaced,
      (old @flights + @replaced[done..]).filter(flight => flight.name != name),
    )
    invariant forgotten.size
      == (old @flights + @replaced[done..]).count(flight => flight.name == name)
    invariant every kept in still_replaced {
      every gone in old @flights {
        if gone.name == name and gone.is_same_as(kept) { has_flight(@flights, kept) }
      }
    }

    invariant if counts_each_once(old @flights) { counts_each_once(@flights) }

    if log.name == name {
      forgotten.push(log)
    } else if has_flight(forgotten, log) and not has_flight(@flights, log) {
      @flights.push(log)
    } else {
      still_replaced.insert(0, log)
    }
  }

  @replaced = still_replaced
  @refused.retain(log => not has_flight(forgotten, log))
  @spares.retain(log => not has_flight(forgotten, log))
  @recount()
  forgotten.size
}

fn has_flight(logs: [Flight], log: Flight) -> Bool { logs.any(known => known.is_same_as(log)) }

pub fn Day.report_wind(edit self, wind: Wind) {
  claim is_counted(self) and @reported_wind == wind and is_permutation(@flights, old @flights)

  @reported_wind = wind
  @recount()
}

// Returns none if nobody circled and no wind was reported. Then nothing can be counted.
pub fn Day.air(self) -> Air? { air_of(@flights, @reported_wind) }

pub fn Day.thermals(self) -> List<Thermal> {
  if @air() is some(day_air) { thermal.thermals(@flights, day_air) } else { [] }
}

fn Day.recount(edit self) {
  claim is_counted(self) and @reported_wind == old @reported_wind
  claim is_permutation(@flights, old @flights)

  // This way, the order of loading can't decide a tie or how a sum is rounded. Flights can't tie
  // here, since two with the same takeoff and marks are the same flight.
  @flights.sort_by(flight => (flight.takeoff, flight.name[..], flight.marks[..]))
  @counts = counts_for(@flights, @reported_wind)
  @rules = current_rules
}

fn counts_for(flights: [Flight], reported: Wind?) -> Counts {
  claim match air_of(flights, reported) {
    some(day_air) => identical(result, Counts.of(flights, day_air))
    none => result.by_slot.is_empty() and result.overflown.is_empty()
  }

  if air_of(flights, reported) is some(day_air) { Counts.of(flights, day_air) } else { Counts {} }
}
