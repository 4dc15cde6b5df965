// Judges one cell or spot from its counts.
import ./counts { Count }
import ./geo { Point }

// A chance is worked out as though this many more crossings had found nothing. That hardly affects
// ground that's often crossed, and keeps one lucky climb from topping the list.
const doubt = 4

// What's known of a cell or a spot, in conditions like a forecast's.
pub data Record {
  count: Count = Count {},
  days: Size = 0,  // on which it was crossed
  thermal_days: Size = 0,
  is_overflown: Bool = false,  // in any conditions
}

pub type Evidence = nothing | weak | moderate | strong

pub table Rating | symbol: Str {
  dependable     | "#"
  mixed          | "+"
  poor           | "x"
  unsure         | "o"
  unknown        | "."
}

pub fn Record.crossings(self) -> Int { @count.thermals + @count.blanks }

// Returns a cautious chance that a crossing finds a thermal, in thousandths.
pub fn chance(thermals: Size, blanks: Size) -> Int {
  // It's never more than the share of crossings that did.
  claim 0 <= result < 1000 and result * (thermals + blanks) <= 1000 * thermals

  // One lucky climb is worth a fifth at most, but doubt wears off with evidence.
  claim if thermals <= 1 { result <= 200 }
  claim if thermals + blanks >= 36 { (result + 1) * (thermals + blanks) > 900 * thermals }

  1000 * thermals / (thermals + blanks + doubt)
}

pub proof fn more_blanks_never_help(thermals: Size, fewer: Size, more: Size) {
  require fewer <= more

  claim chance(thermals, more) <= chance(thermals, fewer)
}

pub fn Record.chance(self) -> Int { chance(@count.thermals, @count.blanks) }

pub fn Record.percent(self) -> Int { @chance() / 10 }

// One day's crossings share its weather, so they're weak evidence however many there are.
pub fn Record.evidence(self) -> Evidence {
  if @crossings() == 0 { return :nothing }
  if @crossings() >= 20 and @days >= 5 { return :strong }
  if @crossings() >= 6 and @days >= 2 { :moderate } else { :weak }
}

pub fn Record.rating(self) -> Rating {
  claim if @count.thermals == 0 and (@count.blanks == 0 or not @is_overflown) { result == :unknown }
  claim if result == :poor { @is_overflown and @count.blanks >= 10 and @days >= 2 }
  claim if result == :dependable { @count.thermals >= 3 and @thermal_days >= 2 }

  // Ground that's been well tried isn't let off, either.
  claim if @is_overflown and @count.thermals == 0 and @count.blanks >= 10 and @days >= 2 {
    result == :poor
  }

  if @crossings() == 0 or (@count.thermals == 0 and not @is_overflown) { return :unknown }
  if @evidence() == :weak { return :unsure }
  if @chance() >= 300 and @thermal_days >= 2 { return :dependable }
  if 10 * @count.thermals >= @crossings() { return :mixed }
  if @crossings() < 10 { return :unsure }
  if @is_overflown { :poor } else { :unknown }
}

// Returns the mean of the places where its thermals started, or none if it has had none.
pub fn Record.source(self) -> Point? {
  if @count.thermals == 0 { return none }
  Point {
    latitude: @count.total_latitude / @count.thermals,
    longitude: geo.wrapped(@count.total_longitude / @count.thermals),
  }
}
