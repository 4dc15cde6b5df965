// The text that the commands print.
import time
import unicode
import ./day { Day, Outcome }
import ./flight { Flight }
import ./outlook { Outlook }
import ./rating { Record }

pub fn loaded(date: time.Date, day: Day, flights: [Flight], outcomes: [Outcome]) -> Text {
  var rows = List<List<Text>>()
  for index, flight in flights {
    rows.push(match outcomes[index] {
      :added => flight_row(flight)
      :known_as(name) => ["  {flight.name}", clock(flight.takeoff), "already loaded as {name}"]
    })
  }

  added = outcomes.count(outcome => outcome is :added)
  heading = "{date}: {added.with_noun("new flight", "new flights")}. {day_totals(day)}"
  "{heading}\n{unicode.format_table(rows, []).trim_end()}"
}

fn flight_row(flight: Flight) -> List<Text> {
  climbs = flight.climbs().size.with_noun("climb", "climbs")
  free = "{flight.free_seconds / 60} min of free flight"
  ["  {flight.name}", clock(flight.takeoff), "{climbs} in {free}"]
}

fn day_totals(day: Day) -> Text {
  if day.air() is none {
    return "Nobody circled, so the wind is unknown and nothing is counted yet."
  }

  counts = day.counts.by_slot.values()
  thermals = counts.sum(count => count.thermals).with_noun("thermal", "thermals")
  blanks = counts.sum(count => count.blanks).with_noun("crossing", "crossings")
  "The day has {thermals}, and {blanks} that found nothing."
}

fn clock(seconds: Int) -> Text {
  moment = time.time_of_day(Moment.from_seconds(seconds))
  "{moment.hour.zero_pad(2)}:{moment.minute.zero_pad(2)}"
}

pub fn spots(outlook: Outlook, top: Size) -> Text {
  ranked = outlook.spots()
  body = if outlook.like_days == 0 {
    "Nobody has flown in such conditions, so all the ground is unknown."
  } else if ranked.is_empty() {
    "No spot has shown itself in such conditions yet."
  } else {
    "{record_table(ranked.first_items(top))}\n\nCrossings and Days give how many found a thermal. Unlisted ground may just be unknown."
  }

  "{forecast_heading(outlook)}\n\n{body}"
}

fn forecast_heading(outlook: Outlook) -> Text {
  forecast = outlook.forecast
  (from, to) = ((forecast.hour + 23) % 24, (forecast.hour + 2) % 24)
  wind = "Wind {forecast.wind} (within {forecast.tolerance().to_fixed(0)} kt)"
  hours = "{from.zero_pad(2)}:00 to {to.zero_pad(2)}:00 UTC"
  "{wind}, {hours}: flown on {outlook.like_days} of {outlook.days.with_noun("day", "days")}."
}

fn record_table(records: [Record]) -> Text {
  var rows: List<List<Text>> = [
    ["Source", "Rating", "Chance", "Crossings", "Days", "Climb", "Evidence"],
  ]
  for record in records {
    rows.push([
      if record.source() is some(source) { "{source}" } else { "-" },
      record.rating().name,
      if record.rating() == :unknown { "-" } else { "{record.chance() / 10}%" },
      "{record.count.thermals} of {record.crossings()}",
      "{record.thermal_days} of {record.days}",
      if record.climb_rate() is some(rate) { "{rate.to_fixed(1)} m/s" } else { "-" },
      record.evidence().name,
    ])
  }

  unicode.format_table(rows, [:left, :left, :right, :right, :right, :right]).trim_end()
}
