// Most of these cases are the examples in RFC 5545, 3.8.5.3.

// The first five dates that the rule falls on.
fn first_dates(rule: Rule, start: Str) -> Text {
  first = Date.parse(start) else panic("not a date")
  filled = rule.starting_on(first)
  var found = List<Text>(), date = first
  while found.size < 5 {
    if filled.falls_on(first, date) { found.push("{date}") }
    date = date.plus_days(1) else break
  }

  found.join(" ")
}

fn on(weekday: Weekday, ordinal: Ordinal? = none) -> WeekdayChoice {
  WeekdayChoice { weekday, ordinal }
}

expect Date.from_day_number(final_day) == Date { year: 9999, month: 12, day: 31 }

test "every tenth day" {
  expect first_dates(Rule { frequency: :daily, interval: 10 }, "1997-09-02")
    == "1997-09-02 1997-09-12 1997-09-22 1997-10-02 1997-10-12"
}

test "a weekly rule keeps the weekday of its first date, also before 1970" {
  expect first_dates(Rule { frequency: :weekly, interval: 2 }, "1969-12-02")
    == "1969-12-02 1969-12-16 1969-12-30 1970-01-13 1970-01-27"
}

test "the day that starts the week decides which weeks are skipped" {
  rule = Rule { frequency: :weekly, interval: 2, weekdays: [on(2), on(7)] }
  expect first_dates(rule, "1997-08-05") == "1997-08-05 1997-08-10 1997-08-19 1997-08-24 1997-09-02"
  expect first_dates(Rule { ..rule, week_start: 7 }, "1997-08-05")
    == "1997-08-05 1997-08-17 1997-08-19 1997-08-31 1997-09-02"
}

test "the 31st skips shorter months, and the last day doesn't" {
  expect first_dates(Rule { frequency: :monthly }, "2028-01-31")
    == "2028-01-31 2028-03-31 2028-05-31 2028-07-31 2028-08-31"
  expect first_dates(Rule { frequency: :monthly, month_days: [-1] }, "2028-01-31")
    == "2028-01-31 2028-02-29 2028-03-31 2028-04-30 2028-05-31"
}

test "the first and last Sunday of every other month" {
  rule = Rule { frequency: :monthly, interval: 2, weekdays: [on(7, 1), on(7, -1)] }
  expect first_dates(rule, "1997-09-07") == "1997-09-07 1997-09-28 1997-11-02 1997-11-30 1998-01-04"
}

test "Friday the 13th" {
  expect first_dates(
    Rule { frequency: :monthly, weekdays: [on(5)], month_days: [13] },
    "1997-09-02",
  ) == "1998-02-13 1998-03-13 1998-11-13 1999-08-13 2000-10-13"
}

test "the second-to-last working day of the month" {
  weekdays: List<WeekdayChoice> = [on(1), on(2), on(3), on(4), on(5)]
  expect first_dates(Rule { frequency: :monthly, weekdays, positions: [-2] }, "1997-09-29")
    == "1997-09-29 1997-10-30 1997-11-27 1997-12-30 1998-01-29"
}

test "29 February waits for a leap year" {
  expect first_dates(Rule { frequency: :yearly }, "2088-02-29")
    == "2088-02-29 2092-02-29 2096-02-29 2104-02-29 2108-02-29"
}

test "a yearly rule counts weekdays by the year, unless it names months" {
  expect first_dates(Rule { frequency: :yearly, weekdays: [on(1, 20)] }, "1997-05-19")
    .starts_with("1997-05-19 1998-05-18 1999-05-17")
  expect first_dates(Rule { frequency: :yearly, months: [11], weekdays: [on(4, 4)] }, "2026-11-26")
    .starts_with("2026-11-26 2027-11-25 2028-11-23")
}
