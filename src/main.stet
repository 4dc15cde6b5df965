// The command line. Each command reads its files here, and leaves the decisions to other modules.
import cli
import error
import io
import system
import time
import ./air { Wind }
import ./briefing { Height, Kilometres, Request, Start, Top }
import ./cup
import ./day { Day }
import ./flight { Flight }
import ./geo { Place }
import ./igc
import ./memory
import ./outlook { Forecast, Outlook }
import ./power { NoiseLevel, usual_noise_level }
import ./report
import ./spot { Spot }
import ./track

// Remembers which ground gives thermals in which winds, from a gliding club's flight logs.
data Options {
  memory: cli.File?,  // the folder that the memory is in (thermal-memory if left out)
  command: Command,
}

type Command =
  | load(files: Files, Load)  // add flights from IGC files
  | spots(Spots)  // list the most dependable spots for a forecast
  | at(place: Place, At)  // say what's known of one place, given as LATITUDE,LONGITUDE
  | map(Chart)  // draw a map of the ground's ratings for a forecast
  | day(date: time.Date)  // list one day's flights and thermals
  | wind(date: time.Date, wind: Wind)  // give the wind for a day on which nobody circled
  | forget(date: time.Date, name: Text)  // take back a day's flights from one file

type Files = List<cli.File> where it.size > 0

data Load {
  // the airfield's height, for logs that neither start nor end on the ground
  ground: Ground?,

  // the least ENL that shows an engine in these files, from 100 to 999
  engine_noise: NoiseLevel = usual_noise_level,
}

// This is what an IGC file has room for.
type Ground = Int where -9999 <= it <= 99_999

data Spots {
  wind: Wind,            // the forecast wind at flying height, such as 270/12
  time: time.TimeOfDay,  // the time of day, in UTC
  top: Top = 10,         // how many spots to list
  height: Height?,       // say where the lift is at this height above the airfield
  from: Place?,          // give each spot's bearing and distance from here
  within: Kilometres?,   // leave out spots that are further than this from there
  cup: Bool,             // print only a SeeYou waypoint file, for a flight computer
} where within is none or from is not none, "--within needs --from"

fn Spots.request(self) -> Request {
  start = @from.map(place => Start { from: place.point, within: @within })
  Request { top: @top, height: @height, start }
}

data At {
  wind: Wind,            // the forecast wind at flying height, such as 270/12
  time: time.TimeOfDay,  // the time of day, in UTC
}

data Chart {
  wind: Wind,            // the forecast wind at flying height, such as 270/12
  time: time.TimeOfDay,  // the time of day, in UTC
  around: Place?,        // the middle of the map (the ground that's crossed most, if left out)
  radius: Radius = 15,   // how many cells to show on each side, each about 1 km
}

type Radius = Int where 0 <= it <= 1000, "must be from 0 to 1000"

Options is cli.Cli { memory as "--memory FOLDER", command as "COMMAND" }

Load is cli.Cli {
  ground as "--ground METRES", engine_noise as "--engine-noise LEVEL"
}

Spots is cli.Cli {
  wind as "--wind DEGREES/KNOTS", time as "--time HH:MM", top as "--top N"
  height as "--height METRES", from as "--from LATITUDE,LONGITUDE", within as "--within KM"
}

At is cli.Cli { wind as "--wind DEGREES/KNOTS", time as "--time HH:MM" }

Chart is cli.Cli {
  wind as "--wind DEGREES/KNOTS", time as "--time HH:MM"
  around as "--around LATITUDE,LONGITUDE", radius as "--radius N"
}

// The memory is only ever written a whole day at a time, with other runs locked out.
claim never uses files except [files.read, io.make_folders, memory.change_day]

pub fn main() -> u8 {
  options = cli.read<Options>("thermals") catch e { return cli.report(e) }
  folder: Path = options.memory?.path() else "thermal-memory"
  run(folder, options.command) catch e { io.report(2, "thermals: {e}") }
}

fn run(folder: Path, command: Command) -> u8 {
  // Printing to a closed pipe ends the program, so nothing is printed while there's more to save.
  claim before memory.change_day(_, _, _) { Console.print never called }

  // A question changes nothing.
  claim if command is :spots(_) | :at(_, _) | :map(_) | :day(_) { memory.change_day never called }

  match command {
    :load(files, options) => return load(folder, files, options)
    :spots(options) => {
      found = findings_for(folder, options.wind, options.time)
      Console.print(
        if options.cup {
          cup.file(briefing.waypoints(found.spots, options.wind, options.request()))
        } else {
          report.spots(found.cells, found.spots, options.request())
        }
      )
    }
    :at(place, options) => {
      found = findings_for(folder, options.wind, options.time)
      Console.print(report.place(found.cells, found.spots, place.point))
    }
    :map(options) => {
      found = findings_for(folder, options.wind, options.time)
      Console.print(report.map(found.cells, found.spots, options.around?.point, options.radius))
    }
    :day(date) => {
      require_loaded(folder, date)
      Console.print(report.flying_day(date, memory.read_day(folder, date)))
    }
    :wind(date, wind) => report_wind(folder, date, wind)
    :forget(date, name) => forget(folder, date, name)
  }

  0
}

// What the saved days say for one forecast.
data Findings { cells: Outlook, spots: List<Spot> }

fn findings_for(folder: Path, wind: Wind, time_of_day: time.TimeOfDay) -> Findings {
  claim if succeeds {
    result.cells.forecast == Forecast { wind, hour: time_of_day.hour }
  }

  // The days are read once. The cells and the spots both come from all of them, and nothing else.
  claim flying_days.calls.size <= 1
  claim if succeeds {
    last flying_days returned days
      and identical(result.cells.added, days.map(day => day.counts))
      and identical(result.spots, spot.listed(days, result.cells.forecast))
  }

  forecast = Forecast { wind, hour: time_of_day.hour }
  days = flying_days(folder)
  var cells = Outlook(forecast)
  for day in days { cells.add_day(day.counts) }
  Findings { cells, spots: spot.listed(days, forecast) }
}

fn flying_days(folder: Path) -> List<Day> {
  // Each saved day is read once.
  claim before memory.read_day(_, date) {
    last memory.dates returned dates and dates.get(memory.read_day.calls.size) == date
  }

  claim if succeeds {
    last memory.dates returned dates and memory.read_day.calls.size == dates.size
  }

  // Those that have flights are returned, each once, and nothing else is.
  claim if succeeds {
    identical(result, with_flights(memory.read_day.calls.filter_map(call => call.result)))
  }

  var days = List<Day>()
  for date in memory.dates(folder) {
    day = memory.read_day(folder, date)
    if not day.flights().is_empty() { days.push(day) }
  }

  days
}

spec fn with_flights(days: [Day]) -> [Day] { days.filter(day => not day.flights().is_empty()) }

fn require_loaded(folder: Path, date: time.Date) {
  if not memory.dates(folder).has(date) {
    fail error.other("no flight has been loaded for {system.unquoted_line("{date}")}")
  }
}

fn report_wind(folder: Path, date: time.Date, wind: Wind) {
  require_loaded(folder, date)
  summary = memory.change_day(folder, date, (edit day) => {
    if day.flights().any(flight => not flight.circlings.is_empty()) {
      fail error.other("gliders circled on that day, so its wind has been measured")
    }

    day.report_wind(wind)
    "{date}: the wind was {wind}. {report.day_totals(day)}"
  })

  Console.print(summary)
}

fn forget(folder: Path, date: time.Date, name: Str) {
  require_loaded(folder, date)
  summary = memory.change_day(folder, date, (edit day) => {
    removed = day.forget(name)
    if removed == 0 { fail error.other("that day has no flight from {name}") }
    "{date}: forgot {removed.with_noun("flight", "flights")}. {report.day_totals(day)}"
  })

  Console.print(summary)
}

// A file that can't be used doesn't hold up the others, but makes the exit code 1.
fn load(folder: Path, files: [cli.File], options: Load) -> u8 {
  var by_date = Map<time.Date, List<Flight>>(), exit_code: u8 = 0
  for file in files {
    flights = read_flights(file, options) catch e {
      warn(
        file,
        "not loaded: " + match e {
          io.Error(failure) => "{failure.reason}"
          igc.Problem(problem) => "{problem.message}"
          track.UnknownGround(_) =>
            "it's never on the ground, so give the airfield's height with --ground"
        },
      )

      exit_code = 1
      continue
    }

    for flight in take flights { by_date.get_or_insert(flight.date, []).push(flight) }
  }

  if not by_date.is_empty() { io.make_folders(folder) }
  var summaries = List<Text>()
  for date in by_date.keys().sorted() {
    summary = memory.change_day(folder, date, (edit day) => {
      entries = day.load(by_date[date])
      report.loaded(date, day, entries)
    }) catch e {
      print_all(summaries)
      fail e
    }

    summaries.push(summary)
  }

  print_all(summaries)
  exit_code
}

fn print_all(summaries: [Text]) {
  for summary in summaries { Console.print(summary) }
}

fn read_flights(file: cli.File, options: Load) -> List<Flight> {
  log = igc.read(io.read(file.path()))
  tracks = track.flights(log.fixes, options.ground)
  flights = tracks
    .filter(fixes => track.can_show_circling(fixes, log.fixes))
    .map(fixes => Flight.of(file.text(), fixes, options.engine_noise))
  if log.damaged_lines > 0 {
    warn(file, "skipped {log.damaged_lines.with_noun("damaged fix", "damaged fixes")}")
  }

  if flights.size < tracks.size {
    skipped = (tracks.size - flights.size).with_noun("flight", "flights")
    interval = "over {track.max_usual_leg_seconds} s between fixes"
    warn(file, "skipped {skipped} with {interval}, which can't show circling")
  }

  if tracks.is_empty() {
    warn(file, "has no flight that lasts 2 minutes and reaches 100 m")
  } else if not flights.is_empty() and not log.has_engine_sensor {
    warn(file, "has no engine sensor, so only the way it flew can show an engine")
  }

  flights
}

fn warn(file: cli.File, message: Str) {
  Log.line("thermals: {file}: {system.unquoted_line(message)}")
}
