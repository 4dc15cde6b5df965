// The saved memory, which is a folder with a file for each flying day, such as 2026-06-14.day.
import error
import io
import time
import ./day { Day }

// Changes a day all at once or not at all, while other runs wait their turn. Returns what `change`
// says that it did.
pub fn change_day<E>(
  folder: Path,
  date: time.Date,
  change: pure fn(edit Day) -> Text fails E,
) -> Text {
  var summary = ""
  file: Path = "{folder}/{date}.day"
  io.update(file, contents => {
    var day = if contents is some(saved) { decode(saved, file) } else { Day() }
    summary = change(edit day)
    day.saved()
  })

  summary
}

// Returns the dates that have been saved, in order.
pub fn dates(folder: Path) -> List<time.Date> {
  names = io.list_names(folder) catch io.Error { reason: :missing, .. } {
    fail error.other("there's no memory in {folder} yet, so load some flights first")
  }

  names.filter_map(name => time.Date.parse(try name.strip_suffix(".day")))
}

pub fn read_day(folder: Path, date: time.Date) -> Day {
  file: Path = "{folder}/{date}.day"
  decode(io.read(file), file)
}

fn decode(saved: [u8], file: Path) -> Day {
  Day.read(saved) else fail error.other("{file} is damaged: remove it, and load its flights again")
}
