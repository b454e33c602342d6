// A run of whole days, such as a quarter: how it's typed, and how it steps.
import time { Date }
import unicode
import zone { Zone }
import ./occurrence { Span }
import ./wall { WallTime }

// It has both `first` and `last`. It steps by months if it was typed without a day.
pub data Period { first: Date, last: Date, steps_by_months: Bool } where first <= last

const max_days = 3660

pub table PeriodRefusal | reason: Str {
  unreadable            | "That can't be read as a period."
  nonexistent           | "That quarter, month or day doesn't exist."
  backwards             | "That runs backwards."
  too_long              | "That's more than 3,660 days."
}

pub fn Period.month_of(date: Date) -> Period {
  month = date.year_month()
  Period { first: month.first_day(), last: month.last_day(), steps_by_months: true }
}

pub fn Period.day_count(self) -> Int { @last.day_number() - @first.day_number() + 1 }

// Reads 2026, 2026-Q4, 2026-11, 2026-11-17, or two of these joined by "..", which runs from the
// first day of one to the last day of the other.
pub fn Period.parse(typed: Str) -> Period {
  claim if succeeds { 1 <= result.day_count() <= 3660 }

  (before, after) = typed.cut_text("..")
  (one, other) = (parse_one(before), parse_one(after else before))
  if other.last < one.first { fail PeriodRefusal.backwards }
  period = Period {
    first: one.first,
    last: other.last,
    steps_by_months: one.steps_by_months and other.steps_by_months,
  }

  if period.day_count() > max_days { fail PeriodRefusal.too_long }
  period
}

fn parse_one(typed: Str) -> Period {
  text = unicode.trim(typed).upper_ascii()
  parts = text.split('-').list()
  year = number(parts[0], 4)
  match parts[1..] {
    [] => months(year, 1, 12)
    [part] => if part.strip_prefix("Q") is some(digit) {
      quarter = number(digit, 1)
      months(year, 3 * quarter - 2, 3 * quarter)
    } else {
      months(year, number(part, 2), number(part, 2))
    }
    [month, day] => {
      date = Date.of(year, number(month, 2), number(day, 2)) else fail PeriodRefusal.nonexistent
      Period { first: date, last: date, steps_by_months: false }
    }
    else => fail PeriodRefusal.unreadable
  }
}

fn number(digits: Str, size: Int) -> Int {
  if digits.size != size { fail PeriodRefusal.unreadable }
  digits.parse_digits(10) else fail PeriodRefusal.unreadable
}

fn months(year: Int, first_month: Int, last_month: Int) -> Period {
  first = Date.of(year, first_month, 1) else fail PeriodRefusal.nonexistent
  last = Date.of(year, last_month, 1) else fail PeriodRefusal.nonexistent
  Period { first, last: last.year_month().last_day(), steps_by_months: true }
}

// The period of the same length just after or before it, if all of that is in the years 0 to 9999.
pub fn Period.step(self, is_forward: Bool) -> Period? {
  // A step in days leaves no gap, and keeps the length.
  claim if not @steps_by_months and result is some(next) {
    (earlier, later) = if is_forward { (self, next) } else { (next, self) }
    later.first.day_number() == earlier.last.day_number() + 1 and next.day_count() == @day_count()
  }

  sign = if is_forward { 1 } else { -1 }
  if not @steps_by_months {
    days = sign * @day_count()
    return Period { ..self, first: try @first.plus_days(days), last: try @last.plus_days(days) }
  }

  (first, last) = (@first.year_month(), @last.year_month())
  count = sign * (first.months_until(last) + 1)
  Period {
    ..self,
    first: (try first.plus_months(count)).first_day(),
    last: (try last.plus_months(count)).last_day(),
  }
}

// From its first midnight to its last, in the user's zone. It's empty if the clocks skip all of it.
pub fn Period.span(self, local: Zone) -> Span {
  Span.on_clock(
    WallTime { day: @first.day_number() },
    WallTime { day: @last.day_number() + 1 },
    local,
  )
}
