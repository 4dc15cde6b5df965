// Picks the spots that a pilot is shown, and says where to fly for each.
import ./air { Wind }
import ./geo { Point }
import ./spot { Spot }

pub type Top = Int where it >= 1, "must be at least 1"
pub type Height = Int where 0 <= it <= 5000, "must be from 0 to 5000"

pub data Request {
  top: Top,
  height: Height? = none,  // above the airfield, in metres
}

// The place is where the spot's lift is at the height that was asked for, or else its Source.
pub data Waypoint { spot: Spot, place: Point }

pub fn waypoints(listed: [Spot], wind: Wind, request: Request) -> List<Waypoint> {
  listed.first_items(request.top)
    .map(spot => Waypoint { spot, place: place_of(spot, wind, request.height) })
}

fn place_of(spot: Spot, wind: Wind, height: Height?) -> Point {
  metres = height else return spot.source
  air.lift_from(spot.source, metres, wind.velocity(), spot.climb_rate)
}
