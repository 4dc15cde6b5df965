// All that's saved about one flying day.
//
// The flights are kept beside the counts, and the day is counted afresh when they change, because a
// late flight may share a thermal with an earlier one, or show the wind that another flew in.
import bytes { Bytes }
import crc
import ./air { Air, Wind }
import ./counts { Counts, air_of }
import ./flight { Flight }

// Raise this whenever the same flights would be counted differently. Saved days then follow.
const current_rules = 2

pub type Day {
  pub readonly flights: List<Flight> = [],
  pub readonly reported_wind: Wind? = none,
  pub readonly counts: Counts = Counts {},
  rules: Int = 1,  // that the counts were made by
}

pub Day is Bytes { is_saved = true }

claim every day: Day { bytes.try_decode<Day>(bytes.encode(day)) == day }

pub fn Day.new() -> Day { Day { rules: current_rules } }

// The bytes end with a checksum, since a damaged number would still decode.
pub fn Day.saved(self) -> List<u8> {
  var saved = bytes.encode(self)
  saved.put_le32(crc.crc32(0, saved))
  saved
}

// Returns none if the bytes are damaged. A day that other rules counted is counted afresh.
pub fn Day.read(saved: [u8]) -> Day? {
  var day = try decode(saved)
  if day.rules != current_rules { day.recount() }
  day
}

fn decode(saved: [u8]) -> Day? {
  end = saved.size - 4
  if saved.le32(end) is some(sum) and sum == crc.crc32(0, saved[..end]) {
    return bytes.try_decode<Day>(saved[..end])
  }

  // The first rules' days were saved with no checksum.
  day = try bytes.try_decode<Day>(saved)
  if day.rules == 1 { day } else { none }
}

pub proof fn reads_back(day: Day) { claim decode(day.saved()) == day }

pub type Outcome = added | known_as(Text)

// Adds the flights that are new, and says what became of each.
pub fn Day.load(edit self, flights: [Flight]) -> List<Outcome> {
  claim result.size == flights.size

  // Together, these two say that loading the same flights again changes nothing.
  claim every flight in flights { knows(@flights, flight) }
  claim if every flight in flights { knows(old @flights, flight) } { identical(self, old self) }

  // No flight is lost.
  claim every flight in old @flights { @flights.has(flight) }

  var outcomes = List<Outcome>(), is_changed = false
  for flight in flights {
    if @flights.find_where(known => known.is_same_as(flight)) is some(index) {
      outcomes.push(:known_as(@flights[index].name))
    } else {
      outcomes.push(:added)
      @flights.push(flight)
      is_changed = true
    }
  }

  if is_changed { @recount() }
  outcomes
}

spec fn knows(flights: [Flight], flight: Flight) -> Bool {
  any known in flights { known.is_same_as(flight) }
}

// Removes the flights that were loaded from a file, and returns how many there were.
pub fn Day.forget(edit self, name: Str) -> Size {
  before = @flights.size
  @flights.retain(flight => flight.name != name)
  @recount()
  before - @flights.size
}

pub fn Day.report_wind(edit self, wind: Wind) {
  @reported_wind = wind
  @recount()
}

// Returns none if nobody circled and no wind was reported. Then nothing can be counted.
pub fn Day.air(self) -> Air? { air_of(@flights, @reported_wind) }

fn Day.recount(edit self) {
  // This way, the order of loading can't decide a tie or how a sum is rounded. Flights can't tie
  // here, since two with the same takeoff and marks are the same flight.
  @flights.sort_by(flight => (flight.takeoff, flight.name[..], flight.marks[..]))
  @counts = if @air() is some(day_air) { Counts.of(@flights, day_air) } else { Counts {} }
  @rules = current_rules
}
