import time { DayNumber }

fn Period.days(self) -> Text { "{@first} {@last}" }

test "a year, a quarter, a month, a day, or two of them" {
  (typed, days) = each(
    ("2026", "2026-01-01 2026-12-31"),
    ("2026-Q1", "2026-01-01 2026-03-31"),
    ("2026-Q4", "2026-10-01 2026-12-31"),
    ("2028-02", "2028-02-01 2028-02-29"),
    ("2026-11-17", "2026-11-17 2026-11-17"),
    (" 2026-q2 .. 2026-11-17 ", "2026-04-01 2026-11-17"),
    ("2017..2026", "2017-01-01 2026-12-31"),
    ("2017..2027-01-08", "2017-01-01 2027-01-08"),
    ("0000", "0000-01-01 0000-12-31"),
  )
  expect Period.parse(typed).days() == days
}

test "two parts run from the first's first day to the second's last, if one is inside the other" {
  (typed, days) = each(
    ("2026..2026-03", "2026-01-01 2026-03-31"),
    ("2026-11..2026", "2026-11-01 2026-12-31"),
    ("2026-Q4..2026-11-17", "2026-10-01 2026-11-17"),
    ("2026..2026-01-01", "2026-01-01 2026-01-01"),
    ("2026-12-31..2026", "2026-12-31 2026-12-31"),
    ("2026..2026", "2026-01-01 2026-12-31"),
  )
  expect Period.parse(typed).days() == days
}

test "each refusal has its reason" {
  expect Period.parse(
    each(
      "soon",
      "",
      "26",
      "+026",
      "10000",
      "2026-",
      "2026-1",
      "2026-Q",
      "2026-Q4-01",
      "2026-11-17-1",
      "2026..",
      "..2026",
      "2025..2026..2027",
    )
  ) fails :unreadable
  expect Period.parse(
    each("2026-02-30", "2026-02-29", "2026-Q5", "2026-Q0", "2026-13", "2026-00", "2026..2026-11-00")
  ) fails :nonexistent
  expect Period.parse(each("2026-12..2026-11", "2026-11-18..2026-11-17")) fails :backwards
  expect Period.parse(each("2016..2026", "2017..2027-01-09", "0000..9999")) fails :too_long
}

test "any text is either refused or a period of at most 3,660 days" (one: Text, other: Text) {
  period = Period.parse(each(one, "2026{one}", "2026-{one}..{other}")) catch _ { return }
  expect 1 <= period.day_count() <= 3660
}

test "a step is in months if no day was typed, and otherwise in days" {
  (typed, next) = each(
    ("2026-11-02..2026-11-08", "2026-11-09 2026-11-15"),
    ("2026-10..2026-11", "2026-12-01 2027-01-31"),
    ("2026-Q4", "2027-01-01 2027-03-31"),
    ("2026..2026-03", "2026-04-01 2026-06-30"),
    ("2027-02", "2027-03-01 2027-03-31"),
    ("2027-02..2027-02-28", "2027-03-01 2027-03-28"),
    ("2027-02-01..2027-02", "2027-03-01 2027-03-28"),
    ("2027", "2028-01-01 2028-12-31"),
  )
  expect Period.parse(typed).step(true)?.days() == next
}

test "no step takes any of a period out of the calendar" {
  expect Period.parse(each("9999", "9999-12-31", "9997..9998", "9999-12-29..9999-12-30")).step(true)
    is none
  expect Period.parse(each("0000", "0000-01-01", "0001..0002", "0000-01-02..0000-01-03"))
      .step(false)
    is none
  expect Period.parse("9998").step(true) == Period.parse("9999")
  expect Period.parse("0000-01-02").step(false) == Period.parse("0000-01-01")
}

type Days = Int where 0 <= it <= 3599

test "a step leaves no gap, stays within the limit, and is undone by a step back" (
  day: DayNumber,
  more: Days,
  by_months: Bool,
) {
  first = Date.from_day_number(day)
  last = first.plus_days(more) else first
  period = Period.parse(
    if by_months { "{first.year_month()}..{last.year_month()}" } else { "{first}..{last}" }
  )
  next = period.step(true) else {
    expect period.last.year >= 9989
    return
  }

  expect period.last.plus_days(1) == next.first and next.day_count() <= 3660
  expect next.step(false) == period
}
