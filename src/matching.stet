// Finds which date of a series is meant by a move, an edit or a deletion. Apps write it in many
// ways: on the series' own clock or another, or as just its day.
import zone { Zone }
import ./all_day
import ./event { Time }
import ./occurrence { Position }
import ./series { Plan, Series }
import ./wall { WallTime, max_days_from_utc, utc_midnight }

// Whether the time can only mean this date of the plan. It gives the date's day, or on any clock a
// moment at which no other date starts.
pub spec fn points_to(time: Time, plan: Plan, original: WallTime) -> Bool {
  if not plan.has(original) { return false }
  if time.basis is :date { return original.day == time.wall.day }

  if plan.is_all_day { return false }
  moment = time.wall.moment_in(if time.basis is :floating { plan.zone } else { time.zone })
  plan.starts_at(original, moment)
    and every other: WallTime { other == original or not plan.starts_at(other, moment) }
}

// A change may still give the time of day that its series once had, so any time on a date's day
// will do.
pub fn changed_date(series: Series, time: Time) -> WallTime {
  claim every original: WallTime {
    if points_to(time, series.plan, original) { result == original }
  }

  // It's an extra date only if the series has none on that day.
  claim series.has_original(result)
    or every other: WallTime { other.day != result.day or not series.has_original(other) }

  named = named_date(series, time)
  if series.has_original(named) { named } else { series.date_on(named.day) else named }
}

pub spec fn deletes(time: Time, series: Series, original: WallTime) -> Bool {
  points_to(time, series.plan, original)
    or (time.basis is :date and original.day == time.wall.day and series.has_original(original))
}

// A deletion that gives only a day cancels every date that was planned or added for that day.
pub fn deleted_dates(series: Series, deletions: [Time]) -> List<WallTime> {
  claim every time in deletions {
    every original: WallTime {
      if deletes(time, series, original) { result.has(original) }
    }
  }

  var dates = List<WallTime>(), days = Set<Int>()
  for at, time in deletions {
    invariant every done in deletions[..at] {
      (done.basis is not :date
          or (days.has(done.wall.day) and dates.has(series.plan.start_on(done.wall.day))))
        and every original: WallTime {
          if points_to(done, series.plan, original) { dates.has(original) }
        }
    }

    dates.push(named_date(series, time))
    if means_day(series, time) { days.add(time.wall.day) }
  }

  if not days.is_empty() { dates.append(series.exceptions_on(days)) }
  dates
}

// The deletions that match no date, but may have been meant for one that's still held, since it was
// planned for their day or now starts on it. Each comes with that day. `local` is the user's zone.
pub fn missed_deletions(series: Series, deletions: [Time], local: Zone) -> List<(Time, Int)> {
  unmatched = deletions.filter_map(time => {
    named = named_date(series, time)
    if series.has_original(named) { none } else { (time, named.day) }
  })

  if unmatched.is_empty() { return [] }
  days = unmatched.map(((_, day)) => day)
  planned = days.map(day => series.plan.start_on(day)).filter(start => series.plan.has(start))
  var days_planned = Set<Int>(), days_uncanceled = Set<Int>()
  for original in planned + series.exceptions_on(Set.of(days)) {
    days_planned.add(original.day)
    found = series.occurrence(Position { start: series.span_at(original).start, original })
    if not found.is_canceled { days_uncanceled.add(original.day) }
  }

  unmatched.filter(((time, day)) => {
    // One that gives only a day does match a date that was added at any time on that day.
    if means_day(series, time) and days_planned.has(day) { return false }
    days_uncanceled.has(day) or is_held_on(series, day, local)
  })
}

// Whether an uncanceled date now starts on this day of the series' clock. An all-day date is on the
// user's.
fn is_held_on(series: Series, day: Int, local: Zone) -> Bool {
  (from, to) = (utc_midnight(day - max_days_from_utc), utc_midnight(day + max_days_from_utc + 1))
  series.between(from, to).any(found => {
    start =
      WallTime.at(found.span.start, if found.span.is_all_day { local } else { series.plan.zone })
    start.day == day and not found.is_canceled
  })
}

fn named_date(series: Series, time: Time) -> WallTime {
  claim every original: WallTime {
    if points_to(time, series.plan, original) { result == original }
  }

  plan = series.plan
  if means_day(series, time) { plan.start_on(time.wall.day) } else { original_start(plan, time) }
}

// Some apps write midnight when they mean only the day.
fn means_day(series: Series, time: Time) -> Bool {
  time.basis is :date
    or (time.wall.second == 0
      and time.basis is not :utc
      and not series.has_original(original_start(series.plan, time)))
}

// Puts a time on the series' own clock, whichever clock it was written for.
pub fn original_start(plan: Plan, time: Time) -> WallTime {
  claim every original: WallTime {
    if points_to(time, plan, original) { result == original }
  }

  if time.basis is :date { return plan.start_on(time.wall.day) }
  if plan.is_all_day {
    return plan.start_on(all_day.day_meant(time, plan.home_zone else plan.zone))
  }

  // Where the clocks skip the usual time, its moment shows as a later one, maybe on the next day.
  moment = moment_for(plan, time)
  plan.start_at(moment, time.wall.day) else WallTime.at(moment, plan.zone)
}

// A time with no zone is on the series' own clock.
pub fn moment_for(plan: Plan, time: Time) -> Moment {
  if time.basis is :floating { time.wall.moment_in(plan.zone) } else { time.moment() }
}
