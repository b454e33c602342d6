import ./helpers { day_of, wall_time, zone_named }

test "a stamp says whose clock it's on" {
  wall = wall_time("2027-01-06 09:30")
  expect parse_stamp("20270106T093000") == Stamp { wall, basis: :floating }
  expect parse_stamp("20270106T093000", "Asia/Tokyo") == Stamp { wall, basis: :named("Asia/Tokyo") }
  expect parse_stamp("20270106T093000Z", "Asia/Tokyo") == Stamp { wall, basis: :utc }
  expect parse_stamp("20270106", "Asia/Tokyo")
    == Stamp { wall: wall_time("2027-01-06 00:00"), basis: :date }
}

test "a date or a time that doesn't exist is refused" {
  text =
    each("", "20270229", "2027-01-06", "20270106T", "20270106T240000", "20270106T0930", "+0270106")
  expect parse_stamp(text) fails Unreadable { .. }
}

test "offsets" {
  expect parse_offset("-0500") == -18_000 and parse_offset("+053015") == 19_815
  expect parse_offset(each("0500", "+5", "+2400", "--0500")) fails Unreadable { .. }
}

test "a length keeps its days apart from its hours" {
  expect parse_length("PT25H30M") == Length { time: 1530m }
  expect parse_length("+P1DT1S") == Length { days: 1, time: 1s }
  expect parse_length("P2W") == Length { days: 14 }
  expect parse_length(each("", "P", "1h", "-PT1H", "P1M", "P9999999D")) fails Unreadable { .. }
}

test "every part of a rule is read" {
  text = "FREQ=yearly;INTERVAL=2;COUNT=3;UNTIL=20300101;WKST=SU;BYDAY=MO,-1FR,+2TU,MO;BYMONTH=1,7;"
    + "BYMONTHDAY=31,-1;BYSETPOS=-2;BYHOUR=9;BYMINUTE=30;BYSECOND=0;X-APP=1;"
  expect parse_recurrence(text, wall_time("2027-01-06 09:30")) == Recurrence {
    rule: Rule {
      frequency: :yearly,
      interval: 2,
      months: [1, 7],
      month_days: [31, -1],
      weekdays: [
        WeekdayChoice { weekday: 1 },
        WeekdayChoice { weekday: 5, ordinal: -1 },
        WeekdayChoice { weekday: 2, ordinal: 2 },
      ],
      positions: [-2],
      week_start: 7,
    },
    count: 3,
    until: Stamp { wall: wall_time("2030-01-01 00:00"), basis: :date },
  }
}

test "a rule that can't be followed exactly is refused" {
  text = each(
    "COUNT=3",
    "FREQ=HOURLY",
    "FREQ=DAILY;INTERVAL=0",
    "FREQ=DAILY;COUNT=0",
    "FREQ=DAILY;BYHOUR=9,17",
    "FREQ=WEEKLY;BYDAY=",
    "FREQ=WEEKLY;BYDAY=2MO",
    "FREQ=WEEKLY;BYMONTHDAY=3",
    "FREQ=MONTHLY;BYDAY=0MO",
    "FREQ=MONTHLY;BYMONTHDAY=32",
    "FREQ=YEARLY;BYWEEKNO=20",
  )
  expect parse_recurrence(text, wall_time("2027-01-06 09:30")) fails Unreadable { .. }
}

fn last_day(ending: Str) -> DayNumber {
  start = wall_time("2027-01-06 20:00")
  parse_recurrence("FREQ=DAILY;{ending}", start)
    .schedule(start, zone_named("America/New_York")).last
}

test "a series ends with the last date that starts by its UNTIL" {
  expect last_day("UNTIL=20270110") == day_of("2027-01-10")
  expect last_day("UNTIL=20270110T200000") == day_of("2027-01-10")
  expect last_day("UNTIL=20270110T195959") == day_of("2027-01-09")
  expect last_day("UNTIL=20270111T010000Z") == day_of("2027-01-10")
  expect last_day("UNTIL=20270111T005959Z") == day_of("2027-01-09")
  expect last_day("UNTIL=20270110;COUNT=2") == day_of("2027-01-07")
  expect last_day("UNTIL=20270110;COUNT=20") == day_of("2027-01-10")
}
