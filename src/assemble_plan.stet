// The dates that a series has before any change: those of its rule, and those that it adds.
part of assemble

// The series with its planned and added dates, before any change to them.
pub fn as_first_planned(sources: Sources) -> Series {
  unchanged_series(base_event(sources), canceled_with_series(sources))
}

// The event that gives the series its rule and its usual details.
fn base_event(sources: Sources) -> Event {
  claim every added in result.added_dates {
    (sources.newest_copy() is some(newest) and not newest.event.added_dates.is_empty())
      or is_named(added.start, sources.changes)
  }

  match sources.origin {
    :series(newest) => newest.event
    :notices(newest) => notice_as_stand_in(newest.event, sources.changes)
    :changes => changes_as_stand_in(sources.changes)
  }
}

spec fn is_planned_by(schedule: Schedule, event: Event) -> Bool {
  event.start is some(start) and schedule.first == start.wall.day and every day: DayNumber {
    schedule.has(day)
      == if event.recurrence is some(recurrence) {
        day <= schedule.last and repeats_on(schedule.first, recurrence.rule, day)
      } else {
        day == schedule.first
      }
  }
}

fn unchanged_series(event: Event, canceled: CanceledDates) -> Series {
  claim is_planned_by(result.plan.schedule, event) and result.plan.canceled == canceled
  claim result.plan.ranges.in_order.is_empty()
  claim every original: WallTime {
    if result.has_exception(original) {
      adds_to(result.plan, event.added_dates) and not result.plan.has(original)
    }
  }

  with_added_dates(plan_of(event, canceled), event.added_dates)
}

fn with_added_dates(take plan: Plan, added_dates: [AddedDate]) -> Series {
  claim identical(result.plan, old plan)
  claim every original: WallTime {
    if result.has_exception(original) {
      adds_to(result.plan, added_dates) and not result.plan.has(original)
    }
  }

  var series = Series.new(plan)
  for added in added_dates {
    original = original_start(series.plan, added.start)
    if series.plan.ranges.drops(original) { continue }
    series.add_date(original, span_of_added(added, original, series.plan))
  }

  series
}

fn plan_of(event: Event, canceled: CanceledDates) -> Plan {
  start = event.start else panic("a copy of a series has a start")
  is_all_day = start.basis is :date
  Plan {
    schedule: if event.recurrence is some(recurrence) {
      corrected = if is_all_day {
        all_day.until_as_day(recurrence, start.zone, event.home_zone is none)
      } else {
        recurrence
      }

      corrected.schedule(start.wall, event.home_zone else start.zone)
    } else {
      Schedule.once(start.wall.day)
    },
    second: start.wall.second,
    zone: start.zone,
    zone_name: match start.basis {
      :date | :floating => none
      :utc => "UTC"
      :named(name) => name
    },
    home_zone: event.home_zone,
    length: event.length else default_length(is_all_day),
    details: Frozen.of(details_of(event, Details {})),
    is_all_day,
    canceled,
  }
}

fn span_of_added(added: AddedDate, original: WallTime, plan: Plan) -> Span {
  shifted = plan.ranges.shifted(original)
  length = plan.ranges.at(original)?.length else added.length else plan.length
  span = span_of(shifted, plan.zone, length, plan.is_all_day)
  if plan.is_all_day or added.start.basis is :date or shifted != original { return span }

  // In the hour that the clocks repeat, `original` stands for the first time that they show it.
  start = moment_for(plan, added.start)
  Span { start, end: start + (span.end - span.start) }
}

fn default_length(is_all_day: Bool) -> Length {
  Length { days: if is_all_day { 1 } else { 0 } }
}
