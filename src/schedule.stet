// The days of one series: its first day, the rule that gives the others, and where they end.
// Nothing is expanded ahead of time, so a series with no end costs no more than a short one.
import time { Date, DayNumber }
import ./repeat { Positive, Rule, final_day }

pub type Limit = endless | count(Positive) | until(DayNumber)

// `first` is always one of the days, even if the rule wouldn't fall on it. No day is after `last`.
pub type Schedule {
  pub readonly first: DayNumber,
  pub readonly last: DayNumber,
  pub readonly rule: Rule?,
  pub readonly limit: Limit,
} where first <= last

pub fn Schedule.once(day: DayNumber) -> Schedule {
  claim every other: DayNumber { result.has(other) == (other == day) }

  Schedule { first: day, last: day, rule: none, limit: :count(1) }
}

// Whether a series would have this day if it never ended.
pub spec fn repeats_on(first: DayNumber, rule: Rule, day: DayNumber) -> Bool {
  start = Date.from_day_number(first)
  day == first
    or (day > first and rule.starting_on(start).falls_on(start, Date.from_day_number(day)))
}

// How many of its days come before `end`.
pub spec fn Schedule.count_before(self, end: Int) -> Int {
  range_list(@first, end).count(at => DayNumber.of(at) is some(day) and @has(day))
}

pub spec fn Schedule.day_count(self) -> Int { @count_before(@last + 1) }

pub fn Schedule.repeating(first: DayNumber, rule: Rule, limit: Limit) -> Schedule {
  // However it ends, it has its rule's days up to its last one, and no others.
  claim result.first == first and result.limit == limit and result.has(result.last)
  claim every day: DayNumber {
    result.has(day) == (day <= result.last and repeats_on(first, rule, day))
  }

  // A series with no end has every day that its rule falls on.
  claim if limit is :endless {
    every day: DayNumber { result.has(day) == repeats_on(first, rule, day) }
  }

  claim if limit is :until(end) {
    every day: DayNumber {
      result.has(day) == (day <= max(end, first) and repeats_on(first, rule, day))
    }
  }

  // It falls short of its count only if the calendar has no more days for it.
  claim if limit is :count(count) {
    result.day_count() == count
      or (result.day_count() < count
        and every day: DayNumber { result.has(day) == repeats_on(first, rule, day) })
  }

  filled = rule.starting_on(Date.from_day_number(first))
  unlimited = Schedule { first, last: final_day, rule: filled, limit }
  last = match limit {
    :count(count) => unlimited.last_of(count)
    :until(day) => unlimited.last_by(max(day, first))
    :endless => unlimited.last_by(final_day)
  }

  Schedule { ..unlimited, last }
}

// The day that completes the count, or the last day if the calendar ends before that.
fn Schedule.last_of(self, count: Positive) -> DayNumber {
  claim @has(result) and @count_before(result + 1) <= count
  claim @count_before(result + 1) == count
    or every later: DayNumber { later <= result or not @has(later) }

  var day = @first
  for found in 1..count {
    invariant @has(day) and @count_before(day + 1) == found

    next = @first_from(day + 1) else break
    prove @count_before(next) == found
    day = next
  }

  day
}

// Finding the true last day once spares every later search the empty years after it.
fn Schedule.last_by(self, day: DayNumber) -> DayNumber {
  require day >= @first

  @last_up_to(day) else panic("the first day is always in a schedule")
}

pub fn Schedule.has(self, day: DayNumber) -> Bool {
  if day == @first { return true }
  @first < day <= @last
    and @rule is some(rule)
    and rule.falls_on(Date.from_day_number(@first), Date.from_day_number(day))
}

// The earliest of its days that's `from` or later, and no later than `to`.
pub fn Schedule.first_from(self, from: Int, to: Int = Int.max_value()) -> DayNumber? {
  claim if result is some(found) { from <= found <= to and @has(found) }
  claim every day: DayNumber {
    if from <= day <= to and @has(day) { result is some(found) and found <= day }
  }

  for day in max(from, @first)..min(to, @last) + 1 {
    if @has(day) { return day }
  }

  none
}

// The latest of its days that's `to` or earlier, and no earlier than `from`.
pub fn Schedule.last_up_to(self, to: Int, from: Int = Int.min_value()) -> DayNumber? {
  claim if result is some(found) { from <= found <= to and @has(found) }
  claim every day: DayNumber {
    if from <= day <= to and @has(day) { result is some(found) and found >= day }
  }

  for day in reverse max(from, @first)..min(to, @last) + 1 {
    if @has(day) { return day }
  }

  none
}

pub proof fn no_more_days(part: Schedule, whole: Schedule) {
  require part.first == whole.first, part.last <= whole.last
  require every day: DayNumber { day > part.last or part.has(day) == whole.has(day) }

  claim part.day_count() <= whole.day_count()

  range_list_join(whole.first, part.last + 1, whole.last + 1)
}
