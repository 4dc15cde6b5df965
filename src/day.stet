// All that's saved about one flying day.
//
// The flights are kept beside the counts, and the day is counted afresh when they change, because a
// late flight may share a thermal with an earlier one, or show the wind that another flew in.
import bytes { Bytes }
import crc
import ./admission { has_flight }
import ./air { Air, Wind }
import ./counts { Counts, air_of }
import ./flight { Flight }
import ./older_days
import ./parts { Whole }
import ./recording
import ./thermal { Thermal }

// Raise this whenever the same flights would be counted differently. Saved days then follow.
const current_rules = 3

pub type Day {
  pub readonly flights: List<Flight> = [],  // the logs that count
  pub readonly reported_wind: Wind? = none,
  pub readonly counts: Counts = Counts {},
  rules: Int = 1,               // that the counts were made by
  replaced: List<Flight> = [],  // the logs that once counted, in the order that they gave way

  // The logs that can never count, with just enough of each to know it again. Or else one that's
  // loaded again could win, against whichever log had since replaced its rival. Each looks like
  // another log, or was turned away by a release that had no spares.
  refused: List<Flight> = [],

  spares: List<Flight> = [],  // the logs that lost to another, and haven't yet counted
}
  // Whatever changes a day, now or in a later release, leaves its counts those of its flights.
  claim every pub method {
    is_counted(self) or identical(self, Day { ..old self, refused: @refused })
  }

  // Nor does it ever make a flight count twice.
  claim every pub method {
    if counts_each_once(old @flights) { counts_each_once(@flights) }
  }

pub Day is Bytes { is_saved = true }

claim every day: Day { bytes.try_decode<Day>(bytes.encode(day)) == day }

pub spec fn is_counted(day: Day) -> Bool {
  day.rules == current_rules
    and day.flights.sorted((a, b) => comes_before(a, b))
    and day.counts == counts_for(day.flights, day.reported_wind)
}

pub fn Day.new() -> Day {
  claim is_counted(result) and result.flights.is_empty()

  var day = Day {}
  day.recount()
  day
}

// The bytes end with a checksum, since a damaged number would still decode.
pub fn Day.saved(self) -> List<u8> {
  var saved = bytes.encode(self)
  saved.put_le32(crc.crc32(0, saved))
  saved
}

// Returns none if the bytes are damaged. A day that other rules counted is counted afresh.
pub fn Day.read(saved: [u8]) -> Day? {
  claim (result is none) == (decode(saved) is none)
  claim if result is some(day) and decode(saved) is some(stored) {
    if stored.rules == current_rules {
      identical(day, stored)
    } else {
      is_counted(day)
        and is_permutation(day.flights, stored.flights)
        and day.reported_wind == stored.reported_wind
    }
  }

  var day = try decode(saved)
  if day.rules != current_rules { day.recount() }
  day
}

fn decode(saved: [u8]) -> Day? {
  end = saved.size - 4
  if saved.le32(end) is some(sum) and sum == crc.crc32(0, saved[..end]) {
    return bytes.try_decode<Day>(saved[..end])
  }

  // The first rules' days were saved with no checksum. Their counts are made afresh.
  day = try bytes.try_decode<Day>(saved)
  if day.rules == 1 and day.flights.all(flight => older_days.is_possible(flight)) {
    day
  } else {
    none
  }
}

pub proof fn reads_back(day: Day) { claim decode(day.saved()) == day }

pub proof fn stays_counted_when_saved(day: Day, saved: [u8]) {
  require counts_for(day.flights, day.reported_wind) returns _, is_counted(day)
  require day.saved() returns _, saved == day.saved()

  claim if Day.read(saved) returns read {
    read is some(again) and again == day and is_counted(again)
  }

  reads_back(day)
  if decode(saved) is some(stored) {
    equal_counts(stored.counts, day.counts, counts_for(day.flights, day.reported_wind))
  }
}

proof fn equal_counts(a: Counts, b: Counts, c: Counts) {
  require a == b, b == c

  claim a == c
}

// So neither the order of loading nor its batches can change a day's counts.
pub proof fn same_flights_count_alike(a: Day, b: Day) {
  require counts_for(a.flights, a.reported_wind) returns _
  require is_counted(a), is_counted(b), a.reported_wind == b.reported_wind
  require is_permutation(a.flights, b.flights)
  require every later in 0..b.flights.size {
    every earlier in 0..later { not is_repeat(b.flights[earlier], b.flights[later]) }
  }

  claim a.flights == b.flights and a.counts == b.counts

  permutation_sorted(a.flights, b.flights, (x, y) => comes_before(x, y))
  equal_counts(a.counts, counts_for(a.flights, a.reported_wind), b.counts)
}

spec fn is_repeat(a: Flight, b: Flight) -> Bool { a.takeoff == b.takeoff and a.marks == b.marks }

spec fn comes_before(a: Flight, b: Flight) -> Bool {
  (a.takeoff, a.name[..], a.marks[..]) < (b.takeoff, b.name[..], b.marks[..])
}

pub type Outcome = added | in_place_of(List<Text>) | known_as(Text)

// Adds the logs that are of new flights or are better than those that count, and says what became
// of each.
pub fn Day.load(edit self, flights: [Flight]) -> List<Outcome> {
  claim result.size == flights.size

  // Together, these two say that loading the same logs again changes nothing. The third keeps that
  // so after any other loads.
  claim every flight in flights { @has_loaded(flight) }
  claim if every flight in flights { (old self).has_loaded(flight) } { identical(self, old self) }
  claim every log: Flight {
    if (old self).has_loaded(log) { @has_loaded(log) }
  }

  // Logs that only look like those that were loaded are noted, and change nothing else.
  claim if every flight in flights { not (old self).is_new(flight) } {
    identical(self, Day { ..old self, refused: @refused })
  }

  claim every log: Flight {
    if (old self).has_lookalike(log) { @has_lookalike(log) }
  }

  // No log is lost, and none is made up.
  claim every log: Flight {
    if (old self).keeps(log) { @keeps(log) }
  }

  claim every log: Flight {
    if @keeps(log) { (old self).keeps(log) or flights.has(log) }
  }

  claim every flight in old @flights { @flights.has(flight) or @replaced.has(flight) }

  // A new flight is always added.
  claim every flight in flights {
    if (old self).is_new(flight)
        and is_alone(flight, flights)
        and (old self).has_no_log_of(flight) {
      @flights.has(flight)
    }
  }

  claim @reported_wind == old @reported_wind

  fresh = @take_in(flights)
  spec taken_in = self
  prove every log: Flight {
    if (old self).has_loaded(log) { @has_loaded(log) }
  }

  prove every flight in flights {
    if is_alone(flight, flights) and (old self).has_no_log_of(flight) { @has_no_log_of(flight) }
  }

  entries: List<Entry> = if fresh.is_empty() { [] } else { @choose(fresh) }
  proof knows_the_same_logs(taken_in, self)
  List.filled_by(flights.size, index => {
    log = flights[index]
    if flights.find(log) == index and entries.last_where(one => one.log == log) is some(entry) {
      entry.outcome
    } else {
      :known_as(@name_of(log))
    }
  })
}

// Keeps the new logs as spares, and returns them.
fn Day.take_in(edit self, flights: [Flight]) -> List<Flight> {
  claim identical(self, Day { ..old self, refused: @refused, spares: @spares })
  claim identical(@spares, old @spares + result)
  claim every log in result { flights.has(log) }
  claim every flight in flights { @has_loaded(flight) }
  claim every log in old @refused { @refused.has(log) }
  claim if every flight in flights { (old self).has_loaded(flight) } { identical(self, old self) }
  claim if every flight in flights { not (old self).is_new(flight) } { result.is_empty() }
  claim every flight in flights {
    if (old self).is_new(flight) and is_alone(flight, flights) { result.has(flight) }
  }

  var fresh = List<Flight>()
  for done, log in flights {
    invariant identical(@spares, old @spares + fresh)
    invariant every offered in flights[..done] { @has_loaded(offered) }
    invariant every stub in @refused {
      (old @refused).has(stub) or any offered in flights[..done] {
        stub.takeoff == offered.takeoff
          and stub.marks == offered.marks
          and not ((old self).is_new(offered) and is_alone(offered, flights))
      }
    }

    invariant every flight in flights[..done] {
      if (old self).is_new(flight) and is_alone(flight, flights) { fresh.has(flight) }
    }

    if @has_loaded(log) { continue }
    if @has_lookalike(log) {
      @refused.push(Flight { ..log, circlings: [], glides: [] })
    } else {
      @spares.push(log)
      fresh.push(log)
    }
  }

  fresh
}

// A log that has started to count.
data Entry { log: Flight, outcome: Outcome }

// Decides which logs count, now that there are new ones. Those are tried first, and then any that
// nothing keeps out any more.
fn Day.choose(edit self, fresh: [Flight]) -> List<Entry> {
  proved require every log in fresh { @spares.has(log) }

  spec joined = parts.joined(old @flights + old @replaced + old @spares)
  claim is_counted(self) and rearranges(old self, self)

  // No part counts if an engine shows that its log is the worse of two.
  claim every log in @flights { not admission.loses_in_parts(log, joined) }

  // A log only stops counting for a better one.
  claim every log in old @flights { @flights.has(log) or (old self).has_better(log, joined) }
  claim every log in fresh {
    if (old self).has_no_log_of(log) { @flights.has(log) }
  }

  wholes = parts.joined(@flights + @replaced + @spares)
  prove every whole in wholes {
    every part in whole.parts { @keeps(part) }
  }

  prove every log in fresh {
    if @has_no_log_of(log) { not admission.loses_in_parts(log, wholes) }
  }

  var entries = List<Entry>()
  for done, log in fresh {
    invariant rearranges(old self, self)
    invariant every one in old @flights { @flights.has(one) or (old self).has_better(one, wholes) }
    invariant every one in fresh[..done] {
      if (old self).has_no_log_of(one) { @flights.has(one) }
    }

    prove if (old self).has_no_log_of(log) { is_alone(log, @flights) }
    if admission.counts_on_arrival(log, @flights, wholes) { entries.push(@count(log, wholes)) }
  }

  ready = (@replaced.reversed() + @spares).filter(
    log => admission.counts_after_all(log, @flights, wholes)
  )
  for log in admission.best_first(ready) {
    invariant rearranges(old self, self)
    invariant every one in old @flights { @flights.has(one) or (old self).has_better(one, wholes) }
    invariant every one in fresh {
      if (old self).has_no_log_of(one) { @flights.has(one) }
    }

    prove (old self).keeps(log)

    // One that came back before it may be of the same flight.
    if admission.counts_after_all(log, @flights, wholes) { entries.push(@count(log, wholes)) }
  }

  @drop_beaten_parts(wholes)
  @recount()
  entries
}

// Counts a spare or a replaced log in place of its rivals. It leaves recounting to the caller.
fn Day.count(edit self, log: Flight, wholes: [Whole]) -> Entry {
  proved require @keeps(log), admission.outdoes_its_rivals(log, @flights, wholes)

  claim rearranges(old self, self) and @flights.has(log)
  claim every known in old @flights {
    @flights.has(known)
      or (known != log and known.was_with(log) and recording.is_better(log, known, wholes))
  }

  @spares.retain(other => other != log)
  @replaced.retain(other => other != log)
  var rivals = @flights.filter(known => admission.displaces(log, known, wholes))
  @flights.retain(known => not admission.displaces(log, known, wholes))
  proof adds_once(old @flights, @flights, rivals, log)
  @flights.push(log)
  if rivals.is_empty() { return Entry { log, outcome: :added } }

  rivals.sort_by(rival => (rival.takeoff, rival.name[..]))
  @replaced.extend(rivals)
  Entry { log, outcome: :in_place_of(rivals.map(rival => rival.name)) }
}

// A part may have counted beside a better log, until the rest of either showed which that was.
fn Day.drop_beaten_parts(edit self, wholes: [Whole]) {
  claim rearranges(old self, self)
  claim identical(@flights, (old @flights).filter(log => not admission.loses_in_parts(log, wholes)))

  @replaced.append(@flights.filter(log => admission.loses_in_parts(log, wholes)))
  @flights.retain(log => not admission.loses_in_parts(log, wholes))
}

spec fn Day.keeps(self, log: Flight) -> Bool {
  @flights.has(log) or @replaced.has(log) or @spares.has(log)
}

// The day keeps the same logs, though others may count, and no flight comes to count twice.
spec fn rearranges(before: Day, after: Day) -> Bool {
  (every log: Flight { after.keeps(log) == before.keeps(log) })
    and (every log: Flight {
      if before.has_counted(log) { after.has_counted(log) }
    })
    and (if counts_each_once(before.flights) { counts_each_once(after.flights) })
    and identical(after.refused, before.refused)
    and after.reported_wind == before.reported_wind
}

spec fn Day.has_counted(self, log: Flight) -> Bool { @flights.has(log) or @replaced.has(log) }

spec fn Day.has_better(self, log: Flight, wholes: [Whole]) -> Bool {
  admission.loses_in_parts(log, wholes)
    or any other: Flight { @keeps(other) and recording.is_better(other, log, wholes) }
}

spec fn Day.has_no_log_of(self, log: Flight) -> Bool {
  is_alone(log, @flights) and is_alone(log, @replaced) and is_alone(log, @spares)
}

spec fn is_alone(log: Flight, logs: [Flight]) -> Bool {
  every other in logs {
    other == log or not (other.was_with(log) or log.was_with(other))
  }
}

spec fn Day.is_new(self, log: Flight) -> Bool { not @has_loaded(log) and not @has_lookalike(log) }

fn Day.has_loaded(self, log: Flight) -> Bool {
  has_copy(@flights, log)
    or has_copy(@replaced, log)
    or has_copy(@refused, log)
    or has_copy(@spares, log)
}

fn has_copy(logs: [Flight], log: Flight) -> Bool { logs.any(known => known.is_copy_of(log)) }

// A log that looks like one that was loaded has had its try too. But it's noted as a log of its
// own, since another noise level could tell the two apart.
fn Day.has_lookalike(self, log: Flight) -> Bool {
  @flights.any(known => known.looks_like(log))
    or @replaced.any(known => known.looks_like(log))
    or @refused.any(known => known.looks_like(log))
    or @spares.any(known => known.looks_like(log))
}

// Returns the name that a loaded log's flight is kept under. The log that counts now may be too
// short to share anything with it.
fn Day.name_of(self, log: Flight) -> Text {
  name_among(@flights, log)
    else name_among(@replaced, log)
    else name_among(@spares, log)
    else panic("a refused log is dropped along with its rival")
}

fn name_among(logs: [Flight], log: Flight) -> Text? {
  logs.first_where(known => known.is_same_as(log))?.name
    else logs.first_where(known => known.was_with(log))?.name
}

// It's only tested that `is_same_as` gives one answer either way round, so this asks both ways.
spec fn counts_each_once(flights: [Flight]) -> Bool {
  every flight in flights {
    flights.count(other => other.is_same_as(flight) and flight.is_same_as(other)) <= 1
  }
}

proof fn adds_once(before: [Flight], others: [Flight], rivals: [Flight], log: Flight) {
  require is_permutation(before, others + rivals)
  require every known in others { not known.is_same_as(log) }

  claim if counts_each_once(before) { counts_each_once(others + [log]) }

  prove if counts_each_once(before) { counts_each_once(others) }
}

proof fn knows_the_same_logs(before: Day, after: Day) {
  require rearranges(before, after)

  claim every log: Flight {
    if before.has_loaded(log) { after.has_loaded(log) }
  }

  claim every log: Flight {
    if before.has_lookalike(log) { after.has_lookalike(log) }
  }

  // Whichever list a log was in, it's still in one of them.
  prove every log in before.flights { after.keeps(log) }
  prove every log in before.replaced { after.keeps(log) }
  prove every log in before.spares { after.keeps(log) }
}

// Removes the logs that were loaded from a file, and returns how many there were. Those that they
// replaced count again, starting with the latest, unless a flight would then count twice. Those
// that were turned away for them can be loaded afresh.
pub fn Day.forget(edit self, name: Str) -> Size {
  claim is_counted(self) and @reported_wind == old @reported_wind
  claim is_permutation(
    @flights + @replaced,
    (old @flights + old @replaced).filter(flight => flight.name != name),
  )
  claim result == (old @flights + old @replaced).count(flight => flight.name == name)
  claim every flight in old @flights { flight.name == name or @flights.has(flight) }

  // If a replaced log is of a forgotten log's flight, that flight still counts.
  claim every log in @replaced {
    every gone in old @flights {
      if gone.name == name and gone.is_same_as(log) { has_flight(@flights, log) }
    }
  }

  var forgotten = @flights.filter(flight => flight.name == name), still_replaced = List<Flight>()
  @flights.retain(flight => flight.name != name)
  for done, log in reverse @replaced {
    invariant is_permutation(
      @flights + still_replaced,
      (old @flights + @replaced[done..]).filter(flight => flight.name != name),
    )
    invariant forgotten.size
      == (old @flights + @replaced[done..]).count(flight => flight.name == name)
    invariant every kept in still_replaced {
      every gone in old @flights {
        if gone.name == name and gone.is_same_as(kept) { has_flight(@flights, kept) }
      }
    }

    invariant if counts_each_once(old @flights) { counts_each_once(@flights) }

    if log.name == name {
      forgotten.push(log)
    } else if admission.is_restored(log, forgotten, @flights) {
      @flights.push(log)
    } else {
      still_replaced.insert(0, log)
    }
  }

  @replaced = still_replaced
  @refused.retain(log => not admission.is_freed(log, forgotten, @flights))
  @spares.retain(log => not admission.is_freed(log, forgotten, @flights))
  @recount()
  forgotten.size
}

pub fn Day.report_wind(edit self, wind: Wind) {
  claim is_counted(self) and @reported_wind == wind and is_permutation(@flights, old @flights)

  @reported_wind = wind
  @recount()
}

// Returns none if nobody circled and no wind was reported. Then nothing can be counted.
pub fn Day.air(self) -> Air? { air_of(@flights, @reported_wind) }

pub fn Day.thermals(self) -> List<Thermal> {
  if @air() is some(day_air) { thermal.thermals(@flights, day_air) } else { [] }
}

fn Day.recount(edit self) {
  claim is_counted(self) and @reported_wind == old @reported_wind
  claim is_permutation(@flights, old @flights)

  // Flights can't tie here, since two with the same takeoff and marks are the same flight.
  @flights.sort_by(flight => flight.sort_key())
  @counts = counts_for(@flights, @reported_wind)
  @rules = current_rules
}

fn counts_for(flights: [Flight], reported: Wind?) -> Counts {
  claim match air_of(flights, reported) {
    some(day_air) => identical(result, Counts.of(flights, day_air))
    none => result.by_slot.is_empty() and result.overflown.is_empty()
  }

  if air_of(flights, reported) is some(day_air) { Counts.of(flights, day_air) } else { Counts {} }
}
