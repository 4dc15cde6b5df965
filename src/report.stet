// The text that the commands print.
import time
import unicode
import ./day { Day, Outcome }
import ./flight { Flight }

pub fn loaded(date: time.Date, day: Day, flights: [Flight], outcomes: [Outcome]) -> Text {
  var rows = List<List<Text>>()
  for index, flight in flights {
    rows.push(match outcomes[index] {
      :added => flight_row(flight)
      :known_as(name) => ["  {flight.name}", clock(flight.takeoff), "already loaded as {name}"]
    })
  }

  added = outcomes.count(outcome => outcome is :added)
  heading = "{date}: {added.with_noun("new flight", "new flights")}. {day_totals(day)}"
  "{heading}\n{unicode.format_table(rows, []).trim_end()}"
}

fn flight_row(flight: Flight) -> List<Text> {
  climbs = flight.climbs().size.with_noun("climb", "climbs")
  free = "{flight.free_seconds / 60} min of free flight"
  ["  {flight.name}", clock(flight.takeoff), "{climbs} in {free}"]
}

fn day_totals(day: Day) -> Text {
  if day.air() is none {
    return "Nobody circled, so the wind is unknown and nothing is counted yet."
  }

  counts = day.counts.by_slot.values()
  thermals = counts.sum(count => count.thermals).with_noun("thermal", "thermals")
  blanks = counts.sum(count => count.blanks).with_noun("crossing", "crossings")
  "The day has {thermals}, and {blanks} that found nothing."
}

fn clock(seconds: Int) -> Text {
  moment = time.time_of_day(Moment.from_seconds(seconds))
  "{moment.hour.zero_pad(2)}:{moment.minute.zero_pad(2)}"
}
