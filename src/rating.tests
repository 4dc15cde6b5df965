fn seen(thermals: Size, of: Size, days: Size) -> Record {
  Record {
    count: Count { thermals, blanks: of - thermals },
    days,
    thermal_days: min(thermals, days),
    is_overflown: true,
  }
}

test "a quiet spot that mostly works beats a busy one with more climbs, and both beat luck" {
  expect seen(7, of: 9, days: 5).chance() > seen(40, of: 150, days: 30).chance()
  expect seen(40, of: 150, days: 30).chance() > seen(1, of: 1, days: 1).chance()
}

test "evidence needs both crossings and days" {
  expect seen(0, of: 0, days: 0).evidence() == :nothing
  expect seen(3, of: 5, days: 5).evidence() == :weak
  expect seen(3, of: 50, days: 1).evidence() == :weak
  expect seen(3, of: 6, days: 2).evidence() == :moderate
  expect seen(3, of: 50, days: 4).evidence() == :moderate
  expect seen(3, of: 19, days: 9).evidence() == :moderate
  expect seen(3, of: 20, days: 5).evidence() == :strong
}

test "each rating, at its edges" {
  expect seen(0, of: 0, days: 0).rating() == :unknown
  expect seen(2, of: 2, days: 2).rating() == :unsure
  expect seen(0, of: 9, days: 9).rating() == :unsure
  expect seen(0, of: 10, days: 2).rating() == :poor
  expect seen(2, of: 21, days: 2).rating() == :poor
  expect seen(2, of: 20, days: 2).rating() == :mixed
  expect seen(3, of: 7, days: 2).rating() == :mixed
  expect seen(3, of: 6, days: 2).rating() == :dependable
  expect Record { ..seen(6, of: 7, days: 2), thermal_days: 1 }.rating() == :mixed
}

test "ground that no glider has been over can earn credit, but not blame" {
  expect Record { ..seen(each(0, 1), of: 30, days: 9), is_overflown: false }.rating() == :unknown
  expect Record { ..seen(20, of: 30, days: 9), is_overflown: false }.rating() == :dependable
}
