// Writes a SeeYou waypoint file, for a flight computer.
import ./briefing { Waypoint }
import ./geo { Point }

const header = "name,code,country,lat,lon,elev,style,rwdir,rwlen,freq,desc"

pub fn file(shown: [Waypoint]) -> Text {
  var lines: List<Text> = [header]
  for index, one in shown {
    (code, record) = ("T{index + 1}", one.spot.record)
    name = "{code} {record.percent()}%"
    description = "{record.rating().name}, {one.spot.climb_rate.to_fixed(1)} m/s"
    lines.push("\"{name}\",{code},,{position(one.place)},,1,,,,\"{description}\"")
  }

  lines.join("\n")
}

fn position(place: Point) -> Text {
  latitude = angle(place.latitude.abs(), width: 2) + if place.latitude < 0 { "S" } else { "N" }
  longitude = angle(place.longitude.abs(), width: 3) + if place.longitude < 0 { "W" } else { "E" }
  "{latitude},{longitude}"
}

fn angle(millionths: Size, width: Size) -> Text {
  (degrees, minutes, thousandths) = in_minutes(millionths)
  "{degrees.zero_pad(width)}{minutes.zero_pad(2)}.{thousandths.zero_pad(3)}"
}

// Turns millionths of a degree into degrees, minutes and thousandths of a minute.
fn in_minutes(millionths: Size) -> (Int, Int, Int) {
  claim 0 <= result.0 and 0 <= result.1 < 60 and 0 <= result.2 < 1000

  // It's off by half a thousandth of a minute at most. This compares millionths of a minute.
  claim -500
    < 60_000_000 * result.0 + 1_000_000 * result.1 + 1000 * result.2 - 60 * millionths
    <= 500

  thousandths = (60 * millionths + 500) / 1000
  (thousandths / 60_000, thousandths / 1000 % 60, thousandths % 1000)
}
