import ./helpers { day_of }
import ./repeat { Frequency, WeekdayChoice }

fn all_days(schedule: Schedule) -> List<DayNumber> {
  var days = List<DayNumber>(), from: Int = schedule.first
  while schedule.first_from(from) is some(day) {
    days.push(day)
    from = day + 1
  }

  days
}

fn all_dates(schedule: Schedule) -> Text {
  all_days(schedule).map(day => "{Date.from_day_number(day)}").join(" ")
}

test "skipped months don't use up the count" {
  expect all_dates(
    Schedule.repeating(day_of("2027-01-31"), Rule { frequency: :monthly }, :count(4))
  ) == "2027-01-31 2027-03-31 2027-05-31 2027-07-31"
}

test "the until day is included" {
  limit = Limit.until(day_of("2027-01-20"))
  expect all_dates(Schedule.repeating(day_of("2027-01-06"), Rule { frequency: :weekly }, limit))
    == "2027-01-06 2027-01-13 2027-01-20"
}

test "the first day counts, even if the rule or its end leaves it out" {
  fridays = Rule { frequency: :weekly, weekdays: [WeekdayChoice { weekday: 5 }] }
  wednesday = day_of("2027-01-06")
  expect all_dates(Schedule.repeating(wednesday, fridays, :count(2))) == "2027-01-06 2027-01-08"
  expect all_dates(Schedule.repeating(wednesday, fridays, :until(0))) == "2027-01-06"
}

test "a rule that never falls on any day leaves only the first" {
  rule = Rule { frequency: :monthly, months: [2], month_days: [30] }
  expect all_dates(Schedule.repeating(day_of("9900-01-30"), rule, :endless)) == "9900-01-30"
}

test "a series stops where the calendar does" {
  limit = each(Limit.endless, Limit.count(Int.max_value()))
  expect all_dates(Schedule.repeating(day_of("9999-10-31"), Rule { frequency: :monthly }, limit))
    == "9999-10-31 9999-12-31"
}

type Small = Int where 1 <= it <= 14

// Jumps from each period to the next, as a person with a paper calendar would.
fn jumped_days(first: Date, frequency: Frequency, interval: Int, count: Int) -> List<DayNumber> {
  var days = List<DayNumber>(), jumped = 0
  while days.size < count {
    month = first.month - 1 + jumped
    date = match frequency {
      :daily => first.plus_days(jumped)
      :weekly => first.plus_days(7 * jumped)
      :monthly => Date.of(first.year + month / 12, month % 12 + 1, first.day)
      :yearly => Date.of(first.year + jumped, first.month, first.day)
    }

    if date is some(real) { days.push(real.day_number()) }
    jumped += interval
  }

  days
}

test "plain rules give the days that jumping does" (
  first: i16,
  frequency: Frequency,
  interval: Small,
  count: Small,
) {
  schedule = Schedule.repeating(first, Rule { frequency, interval }, :count(count))
  expect all_days(schedule) == jumped_days(Date.from_day_number(first), frequency, interval, count)
}
