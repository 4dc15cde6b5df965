// The text that the commands print.
import time
import unicode
import ./air { Wind }
import ./briefing { Request, Waypoint }
import ./day { Day }
import ./flight { Flight }
import ./geo { Cell, Point }
import ./logbook { Entry }
import ./outlook { Outlook }
import ./rating { Rating, Record }
import ./spot { Spot }
import ./thermal { Thermal }

const all_unknown = "Nobody has flown in such conditions, so all the ground is unknown."

pub fn loaded(date: time.Date, day: Day, entries: [Entry]) -> Text {
  var rows = List<List<Text>>()
  for entry in entries {
    flight = entry.log
    rows.push(match entry.outcome {
      :added => flight_row(flight)
      :in_place_of(names) => flight_row(flight, ", in place of {names.join(" and ")}")
      :known_as(name) => ["  {flight.name}", clock(flight.takeoff), "already loaded as {name}"]
    })
  }

  added = entries.count(entry => entry.outcome is not :known_as(_))
  heading = "{date}: {added.with_noun("new flight", "new flights")}. {day_totals(day)}"
  "{heading}\n{unicode.format_table(rows, []).trim_end()}"
}

pub fn flying_day(date: time.Date, day: Day) -> Text {
  var parts: List<Text> = ["{date}: {day_totals(day)}"]
  if not day.flights().is_empty() {
    parts.push(unicode.format_table(day.flights().map(flight => flight_row(flight)), []).trim_end())
  }

  thermals = day.thermals()
  if not thermals.is_empty() { parts.push(thermal_table(thermals)) }
  parts.join("\n\n")
}

fn thermal_table(thermals: [Thermal]) -> Text {
  var rows: List<List<Text>> = [["From", "To", "Source", "Wind", "Climb", "Gliders"]]
  for found in thermals {
    rows.push([
      clock(found.start),
      clock(found.end),
      "{found.source}",
      "{Wind.of(found.wind)}",
      "{found.climb_rate.to_fixed(1)} m/s",
      "{found.gliders}",
    ])
  }

  unicode.format_table(rows, [:left, :left, :left, :left, :right, :right]).trim_end()
}

fn flight_row(flight: Flight, ending: Str = "") -> List<Text> {
  climbs = flight.climbs().size.with_noun("climb", "climbs")
  free = "{flight.free_seconds / 60} min of free flight"
  ["  {flight.name}", clock(flight.takeoff), "{climbs} in {free}{ending}"]
}

pub fn day_totals(day: Day) -> Text {
  if day.flights().is_empty() { return "The day has no flights." }
  if day.air() is none {
    return "Nobody circled, so nothing is counted until the wind command gives the day's wind."
  }

  counts = day.counts.by_slot.values()
  thermals = counts.sum(count => count.thermals).with_noun("thermal", "thermals")
  blanks = counts.sum(count => count.blanks).with_noun("crossing", "crossings")
  "The day has {thermals}, and {blanks} that found nothing."
}

fn clock(seconds: Int) -> Text {
  moment = time.time_of_day(Moment.from_seconds(seconds))
  "{moment.hour.zero_pad(2)}:{moment.minute.zero_pad(2)}"
}

pub fn spots(outlook: Outlook, listed: [Spot], request: Request) -> Text {
  shown = briefing.waypoints(listed, outlook.forecast.wind, request)
  body = if outlook.like_days == 0 {
    all_unknown
  } else if listed.is_empty() {
    "No spot has shown itself in such conditions yet."
  } else if shown.is_empty() {
    "No spot is in range."
  } else {
    "{spot_table(shown, request)}\n\nCrossings and Days give how many found a thermal. Unlisted ground may just be unknown."
  }

  "{forecast_heading(outlook)}\n\n{body}"
}

// A listed spot speaks for the ground around it, and the cell does anywhere else.
pub fn place(outlook: Outlook, listed: [Spot], point: Point) -> Text {
  spec opening = "{forecast_heading(outlook)}\n\nThe ground at {point} is "
  spec judged = spot.nearest(listed, point)?.record else outlook.record(point.cell())
  claim match judged.rating() {
    :unknown => result == "{opening}unknown: it has no crossings in such conditions."
      or result == "{opening}unknown: gliders have only flown downwind of it."
    else => result.starts_with("{opening}rated {judged.rating().name}.")
  }

  record = spot.nearest(listed, point)?.record else outlook.record(point.cell())
  body = if record.crossings() == 0 {
    "The ground at {point} is unknown: it has no crossings in such conditions."
  } else if record.rating() == :unknown {
    "The ground at {point} is unknown: gliders have only flown downwind of it."
  } else {
    "The ground at {point} is rated {record.rating().name}.\n\n{table_of(record_columns, [record_row(record)])}"
  }

  "{forecast_heading(outlook)}\n\n{body}"
}

// The map shows `radius` cells on each side of its centre, with north at the top.
pub fn map(outlook: Outlook, listed: [Spot], around: Point?, radius: Size) -> Text {
  claim if (around?.cell() else outlook.busiest_cell()) is some(middle) {
    result
      == "{forecast_heading(outlook)}\n\n{longitude_scale(middle, radius)}\n{grid(outlook, spot.ratings_by_cell(listed), middle, radius)}\n{legend()}"
  } else {
    result == "{forecast_heading(outlook)}\n\n{all_unknown}"
  }

  heading = forecast_heading(outlook)
  centre = around?.cell() else outlook.busiest_cell() else return "{heading}\n\n{all_unknown}"
  "{heading}\n\n{longitude_scale(centre, radius)}\n{grid(outlook, spot.ratings_by_cell(listed), centre, radius)}\n{legend()}"
}

// The ratings that cells take from the listed spots in them.
type Marked = Map<Cell, Rating>

fn rating_of(outlook: Outlook, marked: Marked, cell: Cell) -> Rating {
  claim result == if marked.has(cell) { marked[cell] } else { outlook.record(cell).rating() }

  marked.get(cell) else outlook.record(cell).rating()
}

fn grid(outlook: Outlook, marked: Marked, centre: Cell, radius: Size) -> Text {
  // No row is moved or left out.
  claim result == map_rows(outlook, marked, centre, radius).join("")

  map_rows(outlook, marked, centre, radius).join("")
}

fn map_rows(outlook: Outlook, marked: Marked, centre: Cell, radius: Size) -> List<Text> {
  claim result.size == 2 * radius + 1
  claim every row, text in result {
    shows_row(text, outlook, marked, centre, radius - row, radius)
  }

  List.filled_by(2 * radius + 1, row => map_row(outlook, marked, centre, radius - row, radius))
}

fn map_row(outlook: Outlook, marked: Marked, centre: Cell, north: Int, radius: Size) -> Text {
  claim shows_row(result, outlook, marked, centre, north, radius)

  var text = centre.shifted(north, east: 0).latitude().to_fixed(3).pad_start(margin - 1)
  for east in -radius..radius + 1 {
    invariant text.size >= 2 * (east + radius)
    invariant every done in -radius..east {
      text.bytes[text.size - 2 * (east - done) + 1]
        == symbol_for(rating_of(outlook, marked, centre.shifted(north, done)))
    }

    text.add(" {rating_of(outlook, marked, centre.shifted(north, east)).symbol}")
  }

  text + "\n"
}

// The line ends with each cell's symbol from west to east, in every second place.
spec fn shows_row(
  line: [u8],
  outlook: Outlook,
  marked: Marked,
  centre: Cell,
  north: Int,
  radius: Size,
) -> Bool {
  line.size > 2 * (2 * radius + 1) and every east in -radius..=radius {
    line[line.size - 2 - 2 * (radius - east)]
      == symbol_for(rating_of(outlook, marked, centre.shifted(north, east)))
  }
}

spec fn symbol_for(rating: Rating) -> u8 {
  match rating {
    :dependable => '#'
    :mixed => '+'
    :poor => 'x'
    :unsure => 'o'
    :unknown => '.'
  }
}

fn legend() -> Text {
  Rating.all.map(rating => "{rating.symbol} {rating.name}").join("   ")
}

// How many characters come before a row's first cell.
const margin = 8

// Labels every fifth column, with a bar above the cell that's meant.
fn longitude_scale(centre: Cell, radius: Size) -> Text {
  var scale = " ".repeat(margin)
  for east in -radius..=radius by 5 {
    scale.add("|{centre.shifted(north: 0, east).longitude().to_fixed(3)}".pad_end(10))
  }

  scale.trim_end()
}

fn forecast_heading(outlook: Outlook) -> Text {
  forecast = outlook.forecast
  (from, to) = ((forecast.hour + 23) % 24, (forecast.hour + 2) % 24)
  wind = "Wind {forecast.wind} (within {forecast.tolerance()} kt)"
  hours = "{from.zero_pad(2)}:00 to {to.zero_pad(2)}:00 UTC"
  "{wind}, {hours}: flown on {outlook.like_days} of {outlook.days.with_noun("day", "days")}."
}

fn spot_table(shown: [Waypoint], request: Request) -> Text {
  var columns = copy record_columns, rows = shown.map(one => record_row(one.spot.record))
  if request.height is not none {
    columns.push(("Look at", :left))
    for index, one in shown { rows[index].push("{one.place}") }
  }

  if request.start is some(start) {
    columns.append([("Bearing", :right), ("Distance", :right)])
    for index, one in shown {
      course = start.from.course_to(one.place)
      rows[index].append([course.bearing.zero_pad(3), "{course.kilometres.to_fixed(1)} km"])
    }
  }

  table_of(columns, rows)
}

type Column = (Text, unicode.Align)

const record_columns: List<Column> = [
  ("Source", :left),
  ("Rating", :left),
  ("Chance", :right),
  ("Crossings", :right),
  ("Days", :right),
  ("Climb", :right),
  ("Evidence", :left),
]

fn record_row(record: Record) -> List<Text> {
  [
    if record.source() is some(source) { "{source}" } else { "-" },
    record.rating().name,
    if record.rating() == :unknown { "-" } else { "{record.percent()}%" },
    "{record.count.thermals} of {record.crossings()}",
    "{record.thermal_days} of {record.days}",
    if record.count.climb_rate() is some(rate) { "{rate.to_fixed(1)} m/s" } else { "-" },
    record.evidence().name,
  ]
}

fn table_of(columns: [Column], rows: [List<Text>]) -> Text {
  headings = columns.map(((heading, _)) => heading)
  unicode.format_table([headings] + rows, columns.map(((_, align)) => align)).trim_end()
}
