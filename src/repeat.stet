// Which days a repeat rule falls on, as RFC 5545 (3.3.10) defines it. This module knows nothing
// about times of day, time zones or exceptions.
import time { Date, DayNumber, Month }

// The first and last days that a calendar can name, 1 January 0000 and 31 December 9999.
pub const initial_day: DayNumber = -719_528
pub const final_day: DayNumber = 2_932_896

pub type Frequency = daily | weekly | monthly | yearly
pub type Positive = Int where it >= 1

// Monday is 1, and Sunday is 7.
pub type Weekday = Int where 1 <= it <= 7

// A place in a sequence of days: 1 is the first, and -1 is the last.
pub type Ordinal = Int where -366 <= it <= 366 and it != 0

// Every Friday, or with an ordinal, just the second or the last Friday.
pub data WeekdayChoice { weekday: Weekday, ordinal: Ordinal? = none }

// A rule divides time into periods (days, weeks, months or years), and uses one period in every
// `interval`. Each list that isn't empty narrows the days of that period, and then `positions`
// chooses among those that are left.
pub data Rule {
  frequency: Frequency,
  interval: Positive = 1,
  months: List<Month> = [],
  month_days: List<Ordinal> = [],
  weekdays: List<WeekdayChoice> = [],
  positions: List<Ordinal> = [],
  week_start: Weekday = 1,
}

// Fills in what the rule leaves to its first date, such as the weekday of "every week".
pub fn Rule.starting_on(take self, first: Date) -> Rule {
  var rule = self
  if not rule.weekdays.is_empty() or not rule.month_days.is_empty() { return rule }

  match rule.frequency {
    :daily => {}
    :weekly => rule.weekdays = [WeekdayChoice { weekday: first.weekday() }]
    :monthly => rule.month_days = [first.day]
    :yearly => {
      rule.month_days = [first.day]
      if rule.months.is_empty() { rule.months = [first.month] }
    }
  }

  rule
}

// Whether the rule falls on `date`, in a series that began on `first`.
pub fn Rule.falls_on(self, first: Date, date: Date) -> Bool {
  @allows(date)
    and (@period_of(date) - @period_of(first)) % @interval == 0
    and (@positions.is_empty() or @positions.any(position => @is_at_position(position, date)))
}

fn Rule.allows(self, date: Date) -> Bool {
  month_size = time.days_in_month(date.year, date.month)
  (@months.is_empty() or @months.has(date.month))
    and (@month_days.is_empty()
      or @month_days.has(date.day)
      or @month_days.has(date.day - month_size - 1))
    and (@weekdays.is_empty() or @weekdays.any(choice => @is_chosen_weekday(choice, date)))
}

fn Rule.is_chosen_weekday(self, choice: WeekdayChoice, date: Date) -> Bool {
  if choice.weekday != date.weekday() { return false }
  ordinal = choice.ordinal else return true
  (before, after) = if @counts_weekdays_by_year() {
    rest_of_year(date)
  } else {
    rest_of_month(date)
  }

  (if ordinal > 0 { before } else { after }) / 7 + 1 == ordinal.abs()
}

// Whether "the second Friday" means of the year, and not of the month.
pub fn Rule.counts_weekdays_by_year(self) -> Bool { @frequency is :yearly and @months.is_empty() }

// Whether the date has this place among the allowed days of its period. It counts outward from the
// date and stops early, since most dates are soon ruled out.
fn Rule.is_at_position(self, position: Ordinal, date: Date) -> Bool {
  (days_before, days_after) = @rest_of_period(date)
  (direction, days) = if position > 0 { (-1, days_before) } else { (1, days_after) }
  var place = 1
  for distance in 1..=days {
    if date.plus_days(direction * distance) is some(other) and @allows(other) { place += 1 }
    if place > position.abs() { return false }
  }

  place == position.abs()
}

// Numbers the periods, so that each is one more than the one before it.
fn Rule.period_of(self, date: Date) -> Int {
  match @frequency {
    :daily => date.day_number()
    :weekly => (date.day_number() - @days_into_week(date)).floor_div(7)
    :monthly => date.year * 12 + date.month
    :yearly => date.year
  }
}

fn Rule.days_into_week(self, date: Date) -> Int { (date.weekday() - @week_start).floor_mod(7) }

// Returns how many days of the date's period come before it, and how many come after it.
fn Rule.rest_of_period(self, date: Date) -> (Int, Int) {
  match @frequency {
    :daily => (0, 0)
    :weekly => (@days_into_week(date), 6 - @days_into_week(date))
    :monthly => rest_of_month(date)
    :yearly => rest_of_year(date)
  }
}

fn rest_of_month(date: Date) -> (Int, Int) {
  (date.day - 1, time.days_in_month(date.year, date.month) - date.day)
}

fn rest_of_year(date: Date) -> (Int, Int) {
  year_size = if time.days_in_month(date.year, 2) == 29 { 366 } else { 365 }
  (date.day_of_year() - 1, year_size - date.day_of_year())
}

// Whether this is a monthly rule for one day of the month. It may name that day, as BYMONTHDAY=31
// does, or leave it to its first date.
pub spec fn Rule.is_monthly_on(self, day: Int, first: Date) -> Bool {
  @frequency is :monthly
    and @weekdays.is_empty()
    and day > 0
    and if @month_days.is_empty() { day == first.day } else { @month_days.all(each => each == day) }
}

// **Short months.** A monthly event keeps to its day of the month, in every month of its own that
// has that day. So one on the 31st skips the shorter months.
pub proof fn monthly_keeps_its_day(rule: Rule, day: Int, first: Date, date: Date) {
  require rule.is_monthly_on(day, first)

  spec falls = rule.starting_on(first).falls_on(first, date)
  claim if falls { date.day == day }
  claim if rule.positions.is_empty() {
    falls
      == (date.day == day
        and (rule.months.is_empty() or rule.months.has(date.month))
        and ((date.year - first.year) * 12 + date.month - first.month) % rule.interval == 0)
  }
}
