// Adds up the days' counts that were made in conditions like a forecast's.
import ./air { Wind }
import ./counts { Conditions, Count, Counts, Hour }
import ./geo { Cell, Vector }
import ./rating { Record }

pub data Forecast { wind: Wind, hour: Hour }

// How far a wind may be from the forecast's, in knots, taking both as velocities. At 12 knots that
// allows 6 to 18 knots, or 29° to either side. In a calm, direction hardly matters.
pub fn Forecast.tolerance(self) -> F64 { 3.0 + F64(@wind.knots) / 4.0 }

fn Forecast.is_like(self, conditions: Conditions) -> Bool {
  if not conditions.hours.any(hour => (hour - @hour).floor_mod(24) is 23 | 0 | 1) { return false }
  wind = Vector { east: F64(conditions.wind_east), north: F64(conditions.wind_north) }

  // The slack keeps the sine's rounding from deciding a wind that's just at the edge.
  wind.minus(air.in_knots(@wind.velocity())).length() <= @tolerance() + 1e-9
}

pub type Outlook {
  pub readonly forecast: Forecast,
  pub readonly days: Int = 0,
  pub readonly like_days: Int = 0,
  records: Map<Cell, Record> = Map(),
  overflown: Set<Cell> = Set(),
}

pub fn Outlook.new(forecast: Forecast) -> Outlook { Outlook { forecast } }

pub fn Outlook.add_day(edit self, counts: Counts) {
  var by_cell = Map<Cell, Count>()
  for slot, count in counts.by_slot {
    if @forecast.is_like(slot.conditions) { by_cell.get_or_insert(slot.cell, Count {}).add(count) }
  }

  for cell, count in by_cell {
    edit record = @records.get_or_insert(cell, Record {})
    record.count.add(count)
    record.days += 1
    if count.thermals > 0 { record.thermal_days += 1 }
  }

  @overflown.add_all(counts.overflown)
  @days += 1
  if not by_cell.is_empty() { @like_days += 1 }
}

pub fn Outlook.record(self, cell: Cell) -> Record {
  Record { ..@records.get(cell) else Record {}, is_overflown: @overflown.has(cell) }
}

// Returns the cells that have had a thermal and may be worth a try. The dependable ones come
// first, so that one good day can't outrank them, and then the best chance.
pub fn Outlook.spots(self) -> List<Record> {
  var ranked = @records.map((cell, _) => (cell, @record(cell)))
  ranked.retain(
    ((_, record)) => record.count.thermals > 0 and record.rating() is not (:poor | :unknown)
  )
  ranked.sort_by(
    ((cell, record)) => (
      record.rating() != :dependable,
      -record.chance(),
      -record.days,
      cell.row,
      cell.column,
    )
  )
  ranked.map(((_, record)) => record)
}

// Returns the cell that has been crossed most, which will be near the airfield.
pub fn Outlook.busiest_cell(self) -> Cell? {
  @records.keys().max_by(cell => (@records[cell].crossings(), cell.row, cell.column))
}
