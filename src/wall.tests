import ./helpers { utc, wall_time, zone_named }

test "a time that's skipped or shown twice is read as RFC 5545 says" {
  new_york = zone_named("America/New_York")
  expect wall_time("2007-03-11 02:30").moment_in(new_york) == utc("2007-03-11 07:30")
  expect wall_time("2007-11-04 01:30").moment_in(new_york) == utc("2007-11-04 05:30")
}

test "a moment reads back from its wall time" {
  tokyo = zone_named("Asia/Tokyo")
  moment = utc(each("0000-01-01 00:00", "1969-12-31 14:59", "2027-01-06 15:00", "9999-12-31 23:59"))
  expect WallTime.at(moment, tokyo).moment_in(tokyo) == moment
}

test "the day after the year 9999 has a moment but no date" {
  after = wall_time("9999-12-31 00:00").plus_days(1)
  expect after.moment_in(Zone.new_utc()) == utc("9999-12-31 23:59") + 1m and after.date() is none
}
