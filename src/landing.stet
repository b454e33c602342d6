// Finds a plan's dates by the days that they land on, once its ranges have moved them. A range may
// move its dates past any others, so each stretch of the plan has to be looked at.
part of series

// Whether the plan has a date that was first planned for `day`, and that's now on a day from
// `earliest` to `latest`.
spec fn Plan.lands(self, day: DayNumber, earliest: Int, latest: Int) -> Bool {
  @has(@start_on(day)) and earliest <= @ranges.shifted(@start_on(day)).day <= latest
}

// The first such day that's `from` or later.
fn Plan.first_landing(self, from: Int, earliest: Int, latest: Int) -> DayNumber? {
  claim if result is some(found) { found >= from and @lands(found, earliest, latest) }
  claim every day: DayNumber {
    if day >= from and @lands(day, earliest, latest) { result is some(found) and found <= day }
  }

  var next = max(from, @schedule.first)
  while next <= @schedule.last {
    stretch = @ranges.stretch_around(@start_on(next))
    last = min(stretch.last, @schedule.last)
    low = max(next, max(earliest, initial_day) - stretch.days_moved)
    high = min(last, min(latest, final_day) - stretch.days_moved)
    if @schedule.first_from(low, to: high) is some(day) { return day }
    next = last + 1
  }

  none
}

// The last such day that's `to` or earlier.
fn Plan.last_landing(self, to: Int, earliest: Int, latest: Int) -> DayNumber? {
  claim if result is some(found) { found <= to and @lands(found, earliest, latest) }
  claim every day: DayNumber {
    if day <= to and @lands(day, earliest, latest) { result is some(found) and found >= day }
  }

  var next = min(to, @schedule.last)
  while next >= @schedule.first {
    invariant every day: DayNumber { not (next < day <= to and @lands(day, earliest, latest)) }

    stretch = @ranges.stretch_around(@start_on(next))
    first = max(stretch.first, @schedule.first)
    low = max(first, max(earliest, initial_day) - stretch.days_moved)
    high = min(next, min(latest, final_day) - stretch.days_moved)
    if @schedule.last_up_to(high, from: low) is some(day) { return day }
    next = first - 1
  }

  none
}
