import ./counts { Slot }

const westerly_noon = Conditions { wind_east: 12, wind_north: 0, hours: [12] }

fn forecast(wind: Str, hour: Hour = 12) -> Forecast {
  Forecast { wind: Wind.read(wind) else panic("that's a wind"), hour }
}

fn cell(row: Int) -> Cell { Cell { row, column: 0 } }

// Each entry is a cell's row, its thermals and its blanks.
fn day_of(entries: [(Int, Size, Size)], conditions: Conditions = westerly_noon) -> Counts {
  var day = Counts {}
  for (row, thermals, blanks) in entries {
    day.by_slot[Slot { cell: cell(row), conditions }] = Count { thermals, blanks }
    day.overflown.add(cell(row))
  }

  day
}

test "a forecast matches winds near its own" {
  expect forecast(each("270/12", "245/12", "295/12", "270/8", "270/20")).is_like(westerly_noon)
  expect not forecast(each("090/12", "235/12", "305/12", "270/7", "270/21")).is_like(westerly_noon)
}

test "in a calm, or at north, the direction's number doesn't matter" {
  expect forecast(each("000/0", "090/1", "270/1"))
    .is_like(Conditions { ..westerly_noon, wind_east: 2 })
  northerly = Conditions { wind_east: 0, wind_north: -12, hours: [12] }
  expect forecast(each("000/12", "360/12", "350/12", "010/12")).is_like(northerly)
}

test "a forecast matches its hour and the two beside it, even at midnight" {
  expect forecast("270/12", each(11, 12, 13)).is_like(westerly_noon)
  expect not forecast("270/12", each(0, 10, 14)).is_like(westerly_noon)
  expect forecast("270/12", 0).is_like(Conditions { ..westerly_noon, hours: [23] })
}

test "like days are added up, and others are left out" {
  var outlook = Outlook(forecast("270/12"))
  var two_hours = day_of([(1, 1, 2)])
  two_hours.by_slot[
    Slot { cell: cell(1), conditions: Conditions { ..westerly_noon, hours: [13] } }
  ] = Count { thermals: 1 }
  outlook.add_day(two_hours)
  outlook.add_day(day_of([(1, 0, 1)]))
  outlook.add_day(day_of([(1, 0, 50), (2, 0, 50)], Conditions { ..westerly_noon, wind_east: -12 }))
  expect (outlook.days, outlook.like_days) == (3, 2)
  expect outlook.record(cell(1)) == Record {
    count: Count { thermals: 2, blanks: 3 },
    days: 2,
    thermal_days: 1,
    is_overflown: true,
  }

  expect outlook.record(cell(each(2, 3))).rating() == :unknown
}
