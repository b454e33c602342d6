// The dates, times, lengths and repeat rules in an iCalendar file's properties (RFC 5545, 3.3).
import time { Date, DayNumber, Month, TimeOfDay }
import zone { Zone }
import ./repeat { Frequency, Ordinal, Positive, Rule, Weekday, WeekdayChoice, final_day }
import ./schedule { Schedule, no_more_days, repeats_on }
import ./series { Length, calendar_days }
import ./wall { WallTime, max_days_from_utc, utc_day }

// `reason` is a sentence without its full stop.
pub data Unreadable { reason: Text }

// Whose clock a time is on. A date or a floating time is on the clock of whoever reads it.
pub type Basis = date | floating | utc | named(Text)

pub data Stamp { wall: WallTime, basis: Basis }

// Reads 20270106, 20270106T090000 or 20270106T090000Z. `zone_name` is the property's TZID.
pub fn parse_stamp(text: Str, zone_name: Str? = none) -> Stamp {
  try_stamp(text.trim().upper_ascii(), zone_name)
    else fail Unreadable { reason: "\"{text}\" isn't a date or a time" }
}

fn try_stamp(text: Str, zone_name: Str?) -> Stamp? {
  (date_part, time_part) = text.cut('T')
  (year, month, day) = try split_digits(date_part, 8)
  date = try Date.of(year, month, day)
  clock = time_part else return Stamp { wall: WallTime { day: date.day_number() }, basis: :date }

  // A leap second is read as the second before it.
  (hour, minute, second) = try split_digits(clock.trim_suffix("Z"), 6)
  time_of_day = try TimeOfDay.of(hour, minute, if second == 60 { 59 } else { second })
  Stamp {
    wall: WallTime { day: date.day_number(), second: time_of_day.ms_since_midnight() / 1000 },
    basis: if clock.ends_with("Z") {
      :utc
    } else if zone_name is some(name) {
      :named(name)
    } else {
      :floating
    },
  }
}

// Splits a number of `size` digits before its last two pairs of digits.
fn split_digits(text: Str, size: Size) -> (Int, Int, Int)? {
  if text.size != size { return none }
  number = Int(try text.parse_digits(10))
  (number / 10_000, number / 100 % 100, number % 100)
}

// Reads an offset from UTC, such as -0500 or +053000, in seconds.
pub fn parse_offset(text: Str) -> Int {
  try_offset(text.trim()) else fail Unreadable { reason: "\"{text}\" isn't an offset from UTC" }
}

fn try_offset(text: Str) -> Int? {
  digits = try (text.strip_prefix("+") else text.strip_prefix("-"))
  (hour, minute, second) = try split_digits(if digits.size == 4 { "{digits}00" } else { digits }, 6)
  seconds = (try TimeOfDay.of(hour, minute, second)).ms_since_midnight() / 1000
  if text.starts_with("-") { -seconds } else { seconds }
}

// Reads a duration such as PT1H30M, P2D or P1W.
pub fn parse_length(text: Str) -> Length {
  try_length(text.trim().trim_prefix("+").upper_ascii())
    else fail Unreadable { reason: "\"{text}\" isn't a length of time" }
}

fn try_length(text: Str) -> Length? {
  whole = try time.parse_duration(text)
  if not text.starts_with("P") or whole > 24h * calendar_days { return none }
  (date_part, _) = text.cut('T')
  in_days = if date_part == "P" { 0s } else { try time.parse_duration(date_part) }
  Length { days: in_days / 24h, time: whole - in_days.round_down(24h) }
}

// A rule as it's written, before `until` is put on the event's own clock.
pub data Recurrence { rule: Rule, count: Positive? = none, until: Stamp? = none }

// The days of an event that starts at `start` in this zone. A rule that has both a count and an
// end date stops at whichever comes first.
pub fn Recurrence.schedule(self, start: WallTime, zone: Zone) -> Schedule {
  claim result.first == start.day
  claim every day: DayNumber {
    result.has(day) == (day <= result.last and repeats_on(result.first, @rule, day))
  }

  // It passes neither its count nor its end date, and stops no sooner than one of them says.
  claim if @count is some(count) { result.day_count() <= count }
  claim result.last == result.first or @is_by_end_date(result.last, start, zone)
  claim (@count is some(count) and result.day_count() == count) or every day: DayNumber {
    if repeats_on(result.first, @rule, day) and @is_by_end_date(day, start, zone) {
      result.has(day)
    }
  }

  first = DayNumber(start.day)
  until = @until else return Schedule.repeating(
    first,
    @rule,
    if @count is some(count) { :count(count) } else { :endless },
  )

  last = DayNumber(last_day_by(until, start, zone).clamp(first, final_day))
  if @count is some(count) {
    counted = Schedule.repeating(first, @rule, :count(count))
    if counted.last <= last { return counted }
    proof no_more_days(Schedule.repeating(first, @rule, :until(last)), counted)
  }

  Schedule.repeating(first, @rule, :until(last))
}

spec fn Recurrence.is_by_end_date(self, day: Int, start: WallTime, zone: Zone) -> Bool {
  until = @until else return true
  day <= last_day_by(until, start, zone)
}

// **The 31st.** However a monthly series on the 31st is written, and however it ends, it never
// slides to another day.
pub proof fn never_slides(recurrence: Recurrence, start: WallTime, zone: Zone, day: DayNumber) {
  require DayNumber.of(start.day) is some(first)
    and recurrence.rule.is_monthly_on(31, Date.from_day_number(first))

  claim if recurrence.schedule(start, zone) returns schedule {
    if schedule.has(day) and day != start.day { Date.from_day_number(day).day == 31 }
  }
}

// The last day on which an event at the time of `start` begins no later than `until`.
fn last_day_by(until: Stamp, start: WallTime, zone: Zone) -> Int {
  match until.basis {
    :date => until.wall.day
    :floating | :named(_) => until.wall.day - if start.second > until.wall.second { 1 } else { 0 }
    :utc => last_day_starting_by(until.wall.moment_in(Zone.new_utc()), start, zone)
  }
}

fn last_day_starting_by(end: Moment, start: WallTime, zone: Zone) -> Int {
  claim WallTime { ..start, day: result }.moment_in(zone) <= end
  claim every day: DayNumber {
    day <= result or WallTime { ..start, day }.moment_in(zone) > end
  }

  var last = utc_day(end) + max_days_from_utc
  while WallTime { ..start, day: last }.moment_in(zone) > end { last -= 1 }

  last
}

// Reads an RRULE for an event that starts at `start`.
pub fn parse_recurrence(text: Str, start: WallTime) -> Recurrence {
  var recurrence = Recurrence { rule: Rule { frequency: :daily } }, seen = Map<Text, Text>()
  for part in text.trim().upper_ascii().split(';') {
    if part.is_empty() or part.starts_with("X-") { continue }
    (name, value) = part.cut('=')
    _ = recurrence.set(name, value else "", start)
      else fail Unreadable { reason: "The repeat rule has {part}, which this program can't follow" }

    if seen.put(name, part) is some(earlier) and earlier != part {
      fail Unreadable { reason: "The repeat rule has both {earlier} and {part}" }
    }
  }

  if not seen.has("FREQ") {
    fail Unreadable { reason: "The repeat rule doesn't say how often" }
  }

  rule = recurrence.rule
  if (rule.frequency is :daily | :weekly
        and rule.weekdays.any(choice => choice.ordinal is not none))
      or (rule.frequency is :weekly and not rule.month_days.is_empty()) {
    fail Unreadable { reason: "The repeat rule is {rule.frequency}, but counts days by the month" }
  }

  recurrence
}

// Returns none if the part is unknown or has a bad value.
fn Recurrence.set(edit self, name: Str, value: Str, start: WallTime) -> ()? {
  match name {
    "FREQ" => @rule.frequency = try Frequency.from_name(value.lower_ascii())
    "INTERVAL" => @rule.interval = try Positive.of(try value.to_int())
    "COUNT" => @count = try Positive.of(try value.to_int())
    "UNTIL" => @until = try try_stamp(value, none)
    "WKST" => @rule.week_start = try parse_weekday(value)
    "BYDAY" => @rule.weekdays = try parse_list(value, parse_weekday_choice)
    "BYMONTH" => @rule.months = try parse_list(value, item => Month.of(try item.to_int()))
    "BYMONTHDAY" => @rule.month_days = try parse_list(value, item => parse_ordinal(item, 31))
    "BYSETPOS" => @rule.positions = try parse_list(value, item => parse_ordinal(item, 366))

    // Some apps repeat the start time in the rule, which changes nothing.
    "BYHOUR" if value.to_int() == start.second / 3600 => {}
    "BYMINUTE" if value.to_int() == start.second / 60 % 60 => {}
    "BYSECOND" if value.to_int() == start.second % 60 => {}
    else => return none
  }

  some(())
}

fn parse_list<T: Equal + Copy>(text: Str, parse_item: fn(Str) -> T?) -> List<T>? {
  var items = List<T>()
  for item in text.split(',') { items.push_unique(try parse_item(item.trim())) }
  items
}

fn parse_ordinal(text: Str, largest: Ordinal) -> Ordinal? {
  ordinal = try Ordinal.of(try text.to_int())
  if ordinal.abs() <= largest { ordinal } else { none }
}

const weekday_codes: [Str; 7] = ["MO", "TU", "WE", "TH", "FR", "SA", "SU"]

fn parse_weekday(code: Str) -> Weekday? { (try weekday_codes.find(code)) + 1 }

// Reads FR, 2FR or -1FR.
fn parse_weekday_choice(text: Str) -> WeekdayChoice? {
  code = text.last_bytes(2)
  weekday = try parse_weekday(code)
  if code == text { return WeekdayChoice { weekday } }
  WeekdayChoice { weekday, ordinal: try parse_ordinal(text.trim_suffix(code), 53) }
}
