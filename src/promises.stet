// The rules that reach from a day's flights to a forecast's answer. Each module claims its own
// part, and these join the parts up. Nothing here is ever run.
import ./air { Air }
import ./circling { Circling }
import ./counts { Count, Counts, Hour, Slot, is_during, searched, slots_of }
import ./flight { Flight }
import ./geo { Cell }
import ./outlook { Forecast, Outlook, applies, blanks_in, is_crossed, thermals_among, thermals_in }
import ./thermal { Thermal }

// These are a day's flights, and what the program made of them.
pub data Counted {
  flights: List<Flight>,
  air: Air,
  thermals: List<Thermal>,
  slots: List<Slot>,
  counts: Counts,
}

pub spec fn Counted.is_real(self) -> Bool {
  thermal.thermals(@flights, @air) returns _
    and identical(thermal.thermals(@flights, @air), @thermals)
    and slots_of(@thermals) returns _
    and identical(slots_of(@thermals), @slots)
    and Counts.of(@flights, @air) returns _
    and identical(Counts.of(@flights, @air), @counts)
}

// A forecast finds each of a day's thermals once if it's like it, in its source's cell alone.
pub proof fn counts_each_thermal_once(day: Counted, forecast: Forecast, cell: Cell) {
  require day.is_real()

  claim thermals_in(day.counts, forecast, cell)
    == day.slots.count(slot => applies(slot, forecast, cell))

  add_by_slot(day.counts.by_slot.entry_list(), day.slots, forecast, cell)
}

proof fn add_by_slot(
  entries: [MapEntry<Slot, Count>],
  slots: [Slot],
  forecast: Forecast,
  cell: Cell,
) {
  require every later in 0..entries.size {
    every earlier in 0..later { entries[earlier].key != entries[later].key }
  }

  require every entry in entries {
    entry.value.thermals == slots.count(slot => slot == entry.key)
  }

  require every slot in slots {
    any entry in entries { entry.key == slot }
  }

  claim thermals_among(entries, forecast, cell)
    == slots.count(slot => applies(slot, forecast, cell))

  if entries.last() is some(last) {
    others = slots.filter(slot => slot != last.key)

    add_by_slot(entries[..entries.size - 1], others, forecast, cell)
  }
}

// However many gliders there are, a climb's thermal is credited in each forecast for its wind whose
// hours hold the start of that climb.
pub proof fn credits_every_climb(day: Counted, climb: Circling, hour: Hour, forecast: Forecast) {
  require day.is_real(), any flight in day.flights { flight.climbs().has(climb) }
  require is_during(climb.entry.time, hour), hour - forecast.hour is -23 | -1 | 0 | 1 | 23

  claim any index, found in day.thermals {
    found.climb_starts.has(climb.entry.time)
      and (not forecast.is_near_wind(day.slots[index].conditions)
        or thermals_in(day.counts, forecast, found.source.cell()) >= 1)
  }

  if day.thermals.find_where(found => found.climb_starts.has(climb.entry.time)) is some(index) {
    cell = day.thermals[index].source.cell()
    counts_each_thermal_once(day, forecast, cell)
    prove day.slots[index].conditions.hours.has(hour)
  }
}

// A day says nothing of a cell unless a thermal or a glide's air was traced to it.
pub proof fn says_nothing_of_uncrossed_ground(day: Counted, forecast: Forecast, cell: Cell) {
  require day.is_real()
  require every found in day.thermals { found.source.cell() != cell }
  require every flight in day.flights { not searched(flight, day.air, cell) }

  claim not is_crossed(day.counts, forecast, cell)

  prove every slot, count in day.counts.by_slot { slot.cell != cell or count.blanks == 0 }
  prove every slot, count in day.counts.by_slot { slot.cell != cell or count.thermals == 0 }
}

pub proof fn uncrossed_ground_is_unknown(outlook: Outlook, cell: Cell) {
  require every day in outlook.added { not is_crossed(day, outlook.forecast, cell) }

  claim outlook.record(cell).crossings() == 0 and outlook.record(cell).rating() == :unknown
}

pub proof fn poor_ground_was_tried(outlook: Outlook, cell: Cell) {
  require outlook.record(cell).rating() == :poor

  claim any day in outlook.added { day.overflown.has(cell) }
  claim outlook.added.count(day => is_crossed(day, outlook.forecast, cell)) >= 2
  claim outlook.added.sum(day => blanks_in(day, outlook.forecast, cell)) >= 10
}
