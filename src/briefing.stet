// Picks the spots that a pilot is shown, and says where to fly for each.
import ./air { Wind }
import ./geo { Point }
import ./spot { Spot }

pub type Top = Int where it >= 1, "must be at least 1"
pub type Height = Int where 0 <= it <= 5000, "must be from 0 to 5000"

pub type Kilometres = F64 where it > 0.0, "must be over 0"

// Where the pilot starts from, and how far they'll go.
pub data Start { from: Point, within: Kilometres? = none }

pub data Request {
  top: Top,
  height: Height? = none,  // above the airfield, in metres
  start: Start? = none,
}

// The place is where the spot's lift is at the height that was asked for, or else its Source.
pub data Waypoint { spot: Spot, place: Point }

pub fn waypoints(listed: [Spot], wind: Wind, request: Request) -> List<Waypoint> {
  // Whatever is asked, spots are only left out, and never changed or moved.
  claim identical(
    result,
    located(listed, wind, request.height)
      .filter(one => is_in_range(one.place, request.start))
      .first_items(request.top),
  )

  var shown = located(listed, wind, request.height)
  shown.retain(one => is_in_range(one.place, request.start))
  shown.truncate(request.top)
  shown
}

fn located(listed: [Spot], wind: Wind, height: Height?) -> List<Waypoint> {
  claim result.size == listed.size
  claim every index, spot in listed { identical(result[index].spot, spot) }

  listed.map(spot => Waypoint { spot, place: place_of(spot, wind, height) })
}

fn is_in_range(place: Point, start: Start?) -> Bool {
  claim if start?.within is none { result }

  some(Start { from, within: some(limit) }) = start else return true
  from.course_to(place).kilometres <= limit
}

fn place_of(spot: Spot, wind: Wind, height: Height?) -> Point {
  metres = height else return spot.source
  air.lift_from(spot.source, metres, wind.velocity(), spot.climb_rate)
}
