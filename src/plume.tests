type Metres = Int where -8000 <= it <= 8000
type Tenths = Int where 3 <= it <= 80  // of a metre per second
type Height = Int where -100 <= it <= 5000

// The test moves its points as though the ground were flat, which it isn't near a pole.
type Latitude = Int where -85 <= it <= 85

test "it finds the same plumes as tracing the air to each of them does" (
  latitude: Latitude,
  longitude: geo.Longitude,
  height: Height,
  wind_east: i8,
  wind_north: i8,
  rates: [Tenths; 8],
  misses: [(Metres, Metres); 8],
) {
  place = Sample { time: 0, at: Point { latitude: latitude * 1_000_000, longitude }, height }
  wind = Vector { east: F64(wind_east), north: F64(wind_north) }.times(0.2)
  sources = rates.map(rate => air.source_of(place, wind, F64(rate) / 10.0))
  plumes = List.filled_by(8, number => {
    (east, north) = misses[number]
    centre = sources[number].moved(Vector { east: F64(east), north: F64(north) }.times(0.1))
    Plume { centre, climb_rate: F64(rates[number]) / 10.0 }
  })

  found = Plumes(plumes).at(place, wind)
  over_first = Plumes(plumes).over(sources[0])
  for number, plume in plumes {
    expect over_first.count(one => one == number)
      == Int(plume.centre.distance_to(sources[0]) <= 600.0)
    expect found.count(one => one == number)
      == Int(plume.centre.distance_to(sources[number]) <= 600.0)
  }
}
