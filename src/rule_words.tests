import ./helpers { archive_of, calendar }

fn words_of(properties: Str) -> Text {
  describe(archive_of(calendar([properties])).entries[0].series.plan)
}

// For an all-day series with no end that starts on Wednesday 6 January.
fn words(rule: Str) -> Text {
  words_of("DTSTART:20270106 RRULE:FREQ={rule}").trim_suffix(", with no end.")
}

test "the time, the zone and the end" {
  expect words_of("DTSTART:20270106T093000") == "No repeat rule."
  expect words_of("DTSTART:20270106T093000 RRULE:FREQ=DAILY") == "Every day at 09:30, with no end."
  expect words_of("DTSTART;TZID=Asia/Tokyo:20270106T093000 RRULE:FREQ=WEEKLY;COUNT=12")
    == "Every week on Wednesday at 09:30 (Asia/Tokyo), 12 times."
  expect words("DAILY;INTERVAL=3;UNTIL=20270301") == "Every 3 days, until 1 March 2027."
}

test "weekdays" {
  expect words("WEEKLY;BYDAY=MO,TU,WE,TH,FR") == "Every weekday"
  expect words("WEEKLY;INTERVAL=2;BYDAY=FR,MO,WE")
    == "Every 2 weeks on Monday, Wednesday and Friday"
  expect words("DAILY;BYMONTH=7,1") == "Every day in January and July"
}

test "days of the month" {
  expect words_of("DTSTART:20270131 RRULE:FREQ=MONTHLY")
    == "Every month on the 31st, skipping shorter months, with no end."
  expect words("MONTHLY;BYMONTHDAY=2,11,23,-1") == "Every month on the 2nd, 11th, 23rd and last day"
  expect words("MONTHLY;BYDAY=2TU,-2FR")
    == "Every month on the second Tuesday and the second-to-last Friday"
  expect words("MONTHLY;BYDAY=FR;BYMONTHDAY=13") == "Every month on the 13th if it falls on Friday"
}

test "positions" {
  expect words("MONTHLY;BYDAY=MO,TU,WE,TH,FR;BYSETPOS=-1") == "Every month on the last weekday"
  expect words("YEARLY;BYMONTH=11;BYDAY=TH;BYSETPOS=4")
    == "Every year on the fourth Thursday in November"
  expect words("MONTHLY;BYDAY=SA,SU;BYSETPOS=1")
    == "Every month on Saturday and Sunday, but only the first of those in the month"
}

test "a rule that falls back to a short month's last day doesn't say that it skips" {
  expect words("MONTHLY;BYMONTHDAY=28,29,30;BYSETPOS=-1")
    == "Every month on the 28th, 29th and 30th, but only the last of those in the month"
}

test "years" {
  expect words("YEARLY") == "Every year on the 6th of January"
  expect words("YEARLY;BYMONTH=12;BYMONTHDAY=31") == "Every year on the 31st of December"
  expect words("YEARLY;BYDAY=20MO") == "Every year on the 20th Monday"
  expect words("YEARLY;INTERVAL=2;BYMONTHDAY=1") == "Every 2 years on the 1st of each month"
}

// What follows the rule of a daily series that has a range from each of these days in January.
fn changes(days: [Int]) -> Text {
  events = days.map(day => "UID:1 RECURRENCE-ID;RANGE=THISANDFUTURE:202701{day} DTSTART:20270301")
  file = calendar(events.map(event => event[..]) + ["UID:1 DTSTART:20270106 RRULE:FREQ=DAILY"])
  describe(archive_of(file).entries[0].series.plan).trim_prefix("Every day, with no end. ")
}

test "the dates from which a series changed" {
  expect changes([16]) == "Changed from 16 January 2027."
  expect changes([20, 10]) == "Changed from 10 January 2027 and 20 January 2027."
  expect changes([10, 11, 12, 13, 14])
    == "Changed 5 times, first from 10 January 2027 and last from 14 January 2027."
}
