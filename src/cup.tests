fn at(latitude: Int, longitude: Int) -> Text { position(Point { latitude, longitude }) }

test "a position is in degrees and minutes, with its side of the world" {
  expect at(5_050_000, 7_500_000) == "0503.000N,00730.000E"
  expect at(-33_512_345, -151_000_025) == "3330.741S,15100.002W"
  expect at(0, 0) == "0000.000N,00000.000E"
  expect at(-90_000_000, -180_000_000) == "9000.000S,18000.000W"
}

test "minutes that round up to 60 are carried into the degrees" {
  expect at(51_999_991, -1_999_991) == "5159.999N,00159.999W"
  expect at(51_999_992, -1_999_992) == "5200.000N,00200.000W"
}
