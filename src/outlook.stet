// Adds up the days' counts that were made in conditions like a forecast's.
import ./air { Wind }
import ./counts { Conditions, Count, Counts, Hour, Slot }
import ./geo { Cell, Vector }
import ./rating { Record }

pub data Forecast { wind: Wind, hour: Hour }

// How far a wind may be from the forecast's, in knots, taking both as velocities. At 12 knots that
// allows 6 to 18 knots, or 29° to either side. In a calm, direction hardly matters.
pub fn Forecast.tolerance(self) -> F64 { 3.0 + F64(@wind.knots) / 4.0 }

pub fn Forecast.is_like(self, conditions: Conditions) -> Bool {
  claim never panics
  claim result
    == (@is_near_wind(conditions)
      and any hour in conditions.hours { hour - @hour is -23 | -1 | 0 | 1 | 23 })

  conditions.hours.any(hour => (hour - @hour).floor_mod(24) is 23 | 0 | 1)
    and @is_near_wind(conditions)
}

pub fn Forecast.is_near_wind(self, conditions: Conditions) -> Bool {
  claim never panics

  wind = Vector { east: F64(conditions.wind_east), north: F64(conditions.wind_north) }

  // The slack keeps the sine's rounding from deciding a wind that's just at the edge.
  wind.minus(air.in_knots(@wind.velocity())).length() <= @tolerance() + 1e-9
}

pub type Outlook {
  pub readonly forecast: Forecast,
  pub readonly days: Int = 0,
  pub readonly like_days: Int = 0,
  pub readonly added: ProofOnly<List<Counts>> = proof_only([]),
  records: Map<Cell, Record> = Map(),
  overflown: Set<Cell> = Set(),
}
  claim @days == @added.size
  claim every cell: Cell {
    adds_up(@records.get(cell) else Record {}, @added, @forecast, cell)
  }
  claim every cell: Cell {
    @overflown.has(cell) == any day in @added { day.overflown.has(cell) }
  }

// The record holds all that these days counted in the cell in like conditions, and nothing else.
pub spec fn adds_up(record: Record, days: [Counts], forecast: Forecast, cell: Cell) -> Bool {
  record.count.thermals == days.sum(day => thermals_in(day, forecast, cell))
    and record.count.blanks == days.sum(day => blanks_in(day, forecast, cell))
    and record.days == days.count(day => is_crossed(day, forecast, cell))
    and record.thermal_days == days.count(day => thermals_in(day, forecast, cell) > 0)
}

pub spec fn thermals_in(day: Counts, forecast: Forecast, cell: Cell) -> Int {
  thermals_among(day.by_slot.entry_list(), forecast, cell)
}

pub spec fn blanks_in(day: Counts, forecast: Forecast, cell: Cell) -> Int {
  blanks_among(day.by_slot.entry_list(), forecast, cell)
}

pub spec fn thermals_among(
  entries: [MapEntry<Slot, Count>],
  forecast: Forecast,
  cell: Cell,
) -> Int {
  entries.sum(entry => if applies(entry.key, forecast, cell) { entry.value.thermals } else { 0 })
}

spec fn blanks_among(entries: [MapEntry<Slot, Count>], forecast: Forecast, cell: Cell) -> Int {
  entries.sum(entry => if applies(entry.key, forecast, cell) { entry.value.blanks } else { 0 })
}

pub spec fn is_crossed(day: Counts, forecast: Forecast, cell: Cell) -> Bool {
  any slot, _ in day.by_slot { applies(slot, forecast, cell) }
}

pub spec fn applies(slot: Slot, forecast: Forecast, cell: Cell) -> Bool {
  slot.cell == cell and forecast.is_like(slot.conditions)
}

pub fn Outlook.new(forecast: Forecast) -> Outlook {
  claim result.forecast == forecast and result.added.is_empty()

  Outlook { forecast }
}

pub fn Outlook.add_day(edit self, counts: Counts) {
  claim @forecast == old @forecast and identical(@added, old @added + [counts])

  by_cell = like_counts(counts, @forecast)
  add_records(edit @records, by_cell)
  @overflown.add_all(counts.overflown)
  @days += 1
  if not by_cell.is_empty() { @like_days += 1 }
  @added = proof_only(@added + [counts])
}

fn like_counts(day: Counts, forecast: Forecast) -> Map<Cell, Count> {
  claim every cell: Cell {
    count = result.get(cell) else Count {}
    result.has(cell) == is_crossed(day, forecast, cell)
      and count.thermals == thermals_in(day, forecast, cell)
      and count.blanks == blanks_in(day, forecast, cell)
  }

  var by_cell = Map<Cell, Count>()
  for slot, count in day.by_slot {
    invariant every cell: Cell {
      so_far = by_cell.get(cell) else Count {}
      so_far.thermals + thermals_among(_rest.entry_list(), forecast, cell)
          == thermals_in(day, forecast, cell)
        and so_far.blanks + blanks_among(_rest.entry_list(), forecast, cell)
          == blanks_in(day, forecast, cell)
    }

    if forecast.is_like(slot.conditions) { by_cell.get_or_insert(slot.cell, Count {}).add(count) }
  }

  by_cell
}

fn add_records(edit records: Map<Cell, Record>, day: Map<Cell, Count>) {
  claim every cell: Cell {
    (was, now) = ((old records).get(cell) else Record {}, records.get(cell) else Record {})
    count = day.get(cell) else Count {}
    now.count.thermals == was.count.thermals + count.thermals
      and now.count.blanks == was.count.blanks + count.blanks
      and now.days == was.days + Int(day.has(cell))
      and now.thermal_days == was.thermal_days + Int(count.thermals > 0)
  }

  for cell, count in day {
    edit record = records.get_or_insert(cell, Record {})
    record.count.add(count)
    record.days += 1
    if count.thermals > 0 { record.thermal_days += 1 }
  }
}

pub fn Outlook.record(self, cell: Cell) -> Record {
  claim adds_up(result, @added, @forecast, cell)
  claim result.is_overflown == any day in @added { day.overflown.has(cell) }

  Record { ..@records.get(cell) else Record {}, is_overflown: @overflown.has(cell) }
}

// Returns the cell that has been crossed most, which will be near the airfield.
pub fn Outlook.busiest_cell(self) -> Cell? {
  @records.keys().max_by(cell => (@records[cell].crossings(), cell.row, cell.column))
}
