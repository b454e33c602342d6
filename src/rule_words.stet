// Puts a repeat rule into plain words.
import time
import zone
import ./ranges { Ranges }
import ./repeat { Frequency, Ordinal, Rule, WeekdayChoice }
import ./series { Plan }
import ./wall { utc_midnight }

// Such as "Every 2 weeks on Monday at 09:30, 12 times. Changed from 16 March 2026."
pub fn describe(plan: Plan) -> Text { "{as_first_planned(plan)}{when_changed(plan.ranges)}" }

fn as_first_planned(plan: Plan) -> Text {
  rule = plan.schedule.rule else return "No repeat rule."
  var text = "{how_often(rule)}{which_days(rule)}"
  if not plan.is_all_day {
    text.add(" at {(plan.second / 3600).zero_pad(2)}:{(plan.second / 60 % 60).zero_pad(2)}")
    if plan.zone_name is some(name) { text.add(" ({name})") }
  }

  if skips_short_months(rule) { text.add(", skipping shorter months") }
  match plan.schedule.limit {
    :endless => text.add(", with no end.")
    :count(count) => text.add(", {count.with_noun("time", "times")}.")
    :until(day) => text.add(", until {day_name(day)}.")
  }

  text
}

// A longer list could push a series' dates off its screen.
const max_listed_changes = 4

fn when_changed(ranges: Ranges) -> Text {
  days = ranges.in_order.map(range => range.first.day)
  last = days.last() else return ""
  if days.size <= max_listed_changes { return " Changed from {listed(days.map(day_name))}." }
  " Changed {days.size.with_commas()} times, first from {day_name(days[0])} and last from {day_name(last)}."
}

fn day_name(day: Int) -> Text { zone.format("%-d %B %Y", utc_midnight(day)) }

table period_name(frequency: Frequency) -> Str {
  :daily   => "day"
  :weekly  => "week"
  :monthly => "month"
  :yearly  => "year"
}

fn how_often(rule: Rule) -> Text {
  period = period_name(rule.frequency)
  if is_every_weekday(rule) { return "Every weekday" }
  if rule.interval == 1 { "Every {period}" } else { "Every {rule.interval} {period}s" }
}

fn is_every_weekday(rule: Rule) -> Bool {
  rule.frequency is :daily | :weekly
    and rule.interval == 1
    and is_working_week(rule.weekdays)
    and rule.month_days.is_empty()
    and rule.positions.is_empty()
}

fn is_working_week(choices: [WeekdayChoice]) -> Bool {
  choices.size == 5 and choices.all(choice => choice.weekday <= 5 and choice.ordinal is none)
}

fn which_days(rule: Rule) -> Text {
  days = "{allowed_days(rule)}{which_months(rule)}"
  if rule.positions.is_empty() { return days }

  places = listed(rule.positions.map(place => place_name(place)))
  is_by_weekday =
    rule.month_days.is_empty() and (rule.frequency is not :yearly or rule.months.size <= 1)
  if is_by_weekday and is_working_week(rule.weekdays) {
    " on the {places} weekday{which_months(rule)}"
  } else if is_by_weekday and rule.weekdays is [only] and only.ordinal is none {
    " on the {places} {weekday_name(only)}{which_months(rule)}"
  } else {
    "{days}, but only the {places} of those in the {period_name(rule.frequency)}"
  }
}

fn allowed_days(rule: Rule) -> Text {
  if is_every_weekday(rule) { return "" }
  weekdays = rule.weekdays.sorted_by(choice => choice.weekday).map(choice => weekday_name(choice))
  if rule.month_days.is_empty() {
    return if weekdays.is_empty() { "" } else { " on {listed(weekdays)}" }
  }

  month_days = listed(rule.month_days.map(day => if day > 0 {
    numbered(day)
  } else {
    "{place_name(day)} day"
  }))

  condition = if weekdays.is_empty() { "" } else { " if it falls on {listed(weekdays, "or")}" }
  " on the {month_days}{condition}"
}

fn which_months(rule: Rule) -> Text {
  months = listed(rule.months.sorted().map(month => Text(time.month_names[month - 1])))
  is_yearly_date = rule.frequency is :yearly and not rule.month_days.is_empty()
  if months.is_empty() {
    return if is_yearly_date { " of each month" } else { "" }
  }

  if is_yearly_date and rule.weekdays.is_empty() { " of {months}" } else { " in {months}" }
}

// Whether one of the rule's months can be too short to have any of its days.
fn skips_short_months(rule: Rule) -> Bool {
  common_year = 2001
  shortest = rule.months.map(month => time.days_in_month(common_year, month)).min() else 28
  not rule.month_days.is_empty() and rule.month_days.all(day => day.abs() > shortest)
}

const weekday_names: [Str; 7] = [
  "Monday", "Tuesday", "Wednesday", "Thursday", "Friday", "Saturday", "Sunday",
]

fn weekday_name(choice: WeekdayChoice) -> Text {
  name = weekday_names[choice.weekday - 1]
  if choice.ordinal is some(ordinal) { "the {place_name(ordinal)} {name}" } else { name }
}

const first_places: [Str; 5] = ["first", "second", "third", "fourth", "fifth"]

fn place_name(ordinal: Ordinal) -> Text {
  if ordinal == -1 { return "last" }
  place = ordinal.abs()
  name = if place <= first_places.size { Text(first_places[place - 1]) } else { numbered(place) }
  if ordinal < 0 { "{name}-to-last" } else { name }
}

fn numbered(number: Int) -> Text {
  if number % 100 is 11..=13 { return "{number}th" }
  match number % 10 {
    1 => "{number}st"
    2 => "{number}nd"
    3 => "{number}rd"
    else => "{number}th"
  }
}

// Such as "a, b and c".
fn listed(items: [Text], conjunction: Str = "and") -> Text {
  if items.size <= 1 { return items.join("") }
  "{items[..items.size - 1].join(", ")} {conjunction} {items[items.size - 1]}"
}
