import ./helpers { day_of, wall_time, zone_named }

test "a stamp says whose clock it's on" {
  wall = wall_time("2027-01-06 09:30")
  expect parse_stamp("20270106T093000") == Stamp { wall, basis: :floating }
  expect parse_stamp("20270106T093000", "Asia/Tokyo") == Stamp { wall, basis: :named("Asia/Tokyo") }
  expect parse_stamp("20270106T093000Z", "Asia/Tokyo") == Stamp { wall, basis: :utc }
  expect parse_stamp("20270106", "Asia/Tokyo")
    == Stamp { wall: wall_time("2027-01-06 00:00"), basis: :date }
}

test "a date or a time that doesn't exist is refused" {
  text =
    each("", "20270229", "2027-01-06", "20270106T", "20270106T240000", "20270106T0930", "+0270106")
  expect parse_stamp(text) fails Unreadable { .. }
}

test "offsets" {
  expect parse_offset("-0500") == -18_000 and parse_offset("+053015") == 19_815
  expect parse_offset(each("0500", "+5", "+2400", "--0500")) fails Unreadable { .. }
}

test "a length keeps its days apart from its hours" {
  expect parse_length("PT25H30M") == Length { time: 1530m }
  expect parse_length("+P1DT1S") == Length { days: 1, time: 1s }
  expect parse_length("P2W") == Length { days: 14 }
  expect parse_length(each("", "P", "1h", "-PT1H", "P1M", "P9999999D")) fails Unreadable { .. }
}

test "every part of a rule is read" {
  text = "FREQ=yearly;INTERVAL=2;COUNT=3;UNTIL=20300101;WKST=SU;BYDAY=MO,-1FR,+2TU,MO;BYMONTH=1,7;"
    + "BYMONTHDAY=31,-1;BYSETPOS=-2;BYHOUR=9;BYMINUTE=30;BYSECOND=0;X-APP=1;COUNT=3;"
  expect parse_recurrence(text, wall_time("2027-01-06 09:30")) == Recurrence {
    rule: Rule {
      frequency: :yearly,
      interval: 2,
      months: [1, 7],
      month_days: [31, -1],
      weekdays: [
        WeekdayChoice { weekday: 1 },
        WeekdayChoice { weekday: 5, ordinal: -1 },
        WeekdayChoice { weekday: 2, ordinal: 2 },
      ],
      positions: [-2],
      week_start: 7,
    },
    count: 3,
    until: Stamp { wall: wall_time("2030-01-01 00:00"), basis: :date },
  }
}

test "a rule that can't be followed exactly is refused" {
  text = each(
    "COUNT=3",
    "FREQ=HOURLY",
    "FREQ=DAILY;INTERVAL=0",
    "FREQ=DAILY;COUNT=0",
    "FREQ=DAILY;BYHOUR=9,17",
    "FREQ=WEEKLY;BYDAY=",
    "FREQ=WEEKLY;BYDAY=2MO",
    "FREQ=WEEKLY;BYMONTHDAY=3",
    "FREQ=MONTHLY;BYDAY=0MO",
    "FREQ=MONTHLY;BYMONTHDAY=32",
    "FREQ=YEARLY;BYWEEKNO=20",
    "FREQ=WEEKLY;BYDAY=MO;BYDAY=TU",
    "FREQ=DAILY;COUNT",
  )
  expect parse_recurrence(text, wall_time("2027-01-06 09:30")) fails Unreadable { .. }
}

fn last_day(ending: Str) -> DayNumber {
  start = wall_time("2027-01-06 20:00")
  parse_recurrence("FREQ=DAILY;{ending}", start)
    .schedule(start, zone_named("America/New_York")).last
}

test "a series ends with the last date that starts by its UNTIL" {
  expect last_day("UNTIL=20270110") == day_of("2027-01-10")
  expect last_day("UNTIL=20270110T200000") == day_of("2027-01-10")
  expect last_day("UNTIL=20270110T195959") == day_of("2027-01-09")
  expect last_day("UNTIL=20270111T010000Z") == day_of("2027-01-10")
  expect last_day("UNTIL=20270111T005959Z") == day_of("2027-01-09")
  expect last_day("UNTIL=20270110;COUNT=2") == day_of("2027-01-07")
  expect last_day("UNTIL=20270110;COUNT=20") == day_of("2027-01-10")
}

test "a date that the clocks skip past its UNTIL is left out" {
  // In Nuuk, 23:30 on the 27th is skipped, and so starts at 01:30 UTC.
  start = wall_time("2027-03-25 23:30")
  for (until, last) in [("012959", "2027-03-26"), ("013000", "2027-03-27")] {
    recurrence = parse_recurrence("FREQ=DAILY;UNTIL=20270328T{until}Z", start)
    expect recurrence.schedule(start, zone_named("America/Nuuk")).last == day_of(last)
  }
}

test "the 31st skips shorter months, however it's written and however it ends" {
  day = each("", ";BYMONTHDAY=31", ";BYMONTHDAY=31;BYSETPOS=1")
  ending = each("COUNT=4", "UNTIL=20280630", "UNTIL=20280731T085959Z", "COUNT=9;UNTIL=20280531")
  start = wall_time("2027-12-31 09:00")
  schedule = parse_recurrence("FREQ=MONTHLY{day};{ending}", start).schedule(start, Zone.new_utc())
  expect List.filled_by(400, at => DayNumber(start.day + at)).filter(it => schedule.has(it))
    == ["2027-12-31", "2028-01-31", "2028-03-31", "2028-05-31"].map(day_of)
}

// Random rules, each with its start and then the dates that Python's dateutil gives from a week on.
const reference = """
  20111010 FREQ=DAILY;BYDAY=SA 20111022,20111029,20111105,20111112
  20210308 FREQ=YEARLY;INTERVAL=3;BYDAY=TH,TU 20210316,20210318,20210323,20210325
  19880223 FREQ=MONTHLY;INTERVAL=4;BYDAY=1SA 19880604,19881001,19890204,19890603
  19650611 FREQ=MONTHLY;BYDAY=MO,SU 19650620,19650621,19650627,19650628
  19620109 FREQ=MONTHLY;BYMONTH=11,6 19620609,19621109,19630609,19631109
  20390402 FREQ=MONTHLY;INTERVAL=2;BYDAY=2TU,4SA;BYSETPOS=-1,3 20390423,20390625,20390827,20391022
  19800913 FREQ=WEEKLY;BYMONTH=6,11 19801101,19801108,19801115,19801122
  19730125 FREQ=WEEKLY;INTERVAL=3;BYDAY=MO;WKST=MO 19730212,19730305,19730326,19730416
  20260515 FREQ=MONTHLY;BYMONTHDAY=-31 20260701,20260801,20261001,20261201
  19990713 FREQ=DAILY;INTERVAL=5;BYDAY=MO,TH;BYMONTH=4 20000403,20000413,20010423,20020408
  20150202 FREQ=WEEKLY;INTERVAL=2;BYDAY=TU,FR,MO;WKST=TU 20150210,20150213,20150216,20150224
  20220201 FREQ=MONTHLY;BYDAY=1TU 20220301,20220405,20220503,20220607
  20370614 FREQ=WEEKLY;BYDAY=WE,TU,FR;WKST=SA 20370623,20370624,20370626,20370630
  20291122 FREQ=DAILY;BYDAY=TU,WE 20291204,20291205,20291211,20291212
  20301119 FREQ=WEEKLY;BYMONTH=8,6,1 20310107,20310114,20310121,20310128
  20010720 FREQ=MONTHLY;BYMONTH=6,2,7 20020220,20020620,20020720,20030220
  20141113 FREQ=MONTHLY;BYDAY=2MO 20141208,20150112,20150209,20150309
  19820805 FREQ=DAILY;INTERVAL=2;BYDAY=TH;BYMONTH=1 19830106,19830120,19840105,19840119
  20290830 FREQ=MONTHLY;BYMONTHDAY=-31 20291001,20291201,20300101,20300301
  19701018 FREQ=WEEKLY;BYMONTH=8 19710801,19710808,19710815,19710822
  19620702 FREQ=YEARLY;INTERVAL=5;BYMONTHDAY=1,29,15;BYMONTH=9 19620901,19620915,19620929,19670901
  20200823 FREQ=WEEKLY;BYDAY=WE,MO;BYSETPOS=-1 20200902,20200909,20200916,20200923
  20311201 FREQ=MONTHLY;INTERVAL=5;BYMONTHDAY=28;BYSETPOS=1 20311228,20320528,20321028,20330328
  20151010 FREQ=MONTHLY;INTERVAL=3;BYDAY=MO,WE 20151019,20151021,20151026,20151028
  19870812 FREQ=YEARLY;INTERVAL=5;BYDAY=SA,TH 19870820,19870822,19870827,19870829
  20260620 FREQ=WEEKLY;BYDAY=SA,SU,TU;BYSETPOS=2;WKST=SA 20260628,20260705,20260712,20260719
  20290821 FREQ=DAILY;BYDAY=TU,MO;BYMONTHDAY=-2;BYMONTH=4,12,9 20300429,20301230,20310429,20310929
  20160307 FREQ=WEEKLY;INTERVAL=2;BYDAY=MO,TH 20160321,20160324,20160404,20160407
  20351129 FREQ=YEARLY;BYDAY=5SA;BYMONTH=2,8,5 20360531,20360830,20370530,20370829
  19700819 FREQ=MONTHLY;BYDAY=1WE,-1SA;BYMONTHDAY=30,-31 19710130,19711030,19711201,19720301
  """

test "rules give the dates that another implementation does" {
  for line in reference.lines() {
    [first, rule, dates] = line.words().list() else panic("a line has three parts")
    start = parse_stamp(first).wall
    schedule = parse_recurrence(rule, start).schedule(start, Zone.new_utc())
    var from = start.day + 7
    for date in dates.split(',') {
      day = parse_stamp(date).wall.day
      expect schedule.first_from(from) is some(found) and found == day
      from = day + 1
    }
  }
}
