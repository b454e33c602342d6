// Builds one series from all of the events that share an identity: copies of it from several
// exports, and changes to its single dates.
import zone { Zone }
import ./event { Event, Time }
import ./occurrence { Details, Guest }
import ./schedule { Schedule }
import ./series { Exception, Length, Plan, Series, span_of }
import ./values { Recurrence }
import ./wall { WallTime }

// `file` is the index of the file that the event came from.
pub data Source { file: Size, event: Event }

// The newest copy of the event itself. It's none if there are only changes, as in the calendar of
// someone who was invited to just a few dates.
pub fn newest_copy(sources: [Source]) -> Source? {
  var newest: Source? = none
  for source in sources {
    if source.event.replaces is not none { continue }
    if not (newest is some(kept) and source.event.revision.is_before(kept.event.revision)) {
      newest = source
    }
  }

  newest
}

pub fn assemble(sources: [Source]) -> Series {
  require not sources.is_empty()

  main = newest_copy(sources)
  base = if main is some(whole) { whole.event } else { stand_in(sources[0].event) }
  var series = Series.new(plan_of(base))
  for added in base.added_dates {
    series.add_date(original_start(series, added.start), added.length else series.plan.length)
  }

  for original, change in newest_changes(series, sources, main) {
    series.set_exception(original, exception_of(change, series.plan))
  }

  // This comes last, so that a date that was moved and then deleted stays canceled.
  for date in base.canceled_dates { series.cancel(named_date(series, date)) }
  series
}

// The one date that a change replaces, in place of a series that's missing.
fn stand_in(change: Event) -> Event {
  start = change.replaces else panic("only a change has no series")
  Event { ..change, start, recurrence: none, is_canceled: false }
}

fn plan_of(event: Event) -> Plan {
  start = event.start
  is_all_day = start.basis is :date
  Plan {
    schedule: if event.recurrence is some(recurrence) {
      (if is_all_day { with_until_date(recurrence) } else { recurrence }).schedule(
        start.wall, start.zone,
      )
    } else {
      Schedule.once(start.wall.day)
    },
    second: start.wall.second,
    zone: start.zone,
    zone_name: match start.basis {
      :date | :floating => none
      :utc => "UTC"
      :named(name) => name
    },
    length: event.length else default_length(is_all_day),
    details: Frozen.of(details_of(event, Details {})),
    is_all_day,
    is_canceled: event.is_canceled,
  }
}

fn default_length(is_all_day: Bool) -> Length {
  Length { days: if is_all_day { 1 } else { 0 } }
}

// An all-day series should end with a date, but some apps write that date's first or last second
// in UTC. In the user's zone, that could be another day.
fn with_until_date(take recurrence: Recurrence) -> Recurrence {
  var corrected = recurrence
  if edit corrected.until is some(until) and until.wall.second is 0 | 86_399 { until.basis = :date }
  corrected
}

// What the event leaves out is taken from `usual`.
fn details_of(event: Event, usual: Details) -> Details {
  // The organizer is often listed again as an attendee.
  var seen = Set<Text>(), guests = List<Guest>()
  for guest in event.guests {
    key = if guest.address.is_empty() { guest.name } else { guest.address.lower_ascii() }
    if not key.is_empty() and seen.add(key) { guests.push(guest) }
  }

  Details {
    title: event.title else usual.title,
    place: event.place else usual.place,
    guests: if guests.is_empty() { usual.guests } else { guests },
  }
}

fn exception_of(change: Event, plan: Plan) -> Exception {
  is_all_day = change.start.basis is :date
  usual_length = if is_all_day == plan.is_all_day {
    plan.length
  } else {
    default_length(is_all_day)
  }

  zone = if change.start.basis is :floating and not plan.is_all_day {
    plan.zone
  } else {
    change.start.zone
  }

  Exception {
    span: span_of(change.start.wall, zone, change.length else usual_length, is_all_day),
    details: Frozen.of(details_of(change, plan.details)),
    is_canceled: change.is_canceled,
  }
}

// The newest change to each date, by the date's original start.
fn newest_changes(series: Series, sources: [Source], main: Source?) -> Map<WallTime, Event> {
  var changes = Map<WallTime, Event>()
  for source in sources {
    replaced = source.event.replaces else continue
    original = changed_date(series, replaced)
    if not series.has_original(original) and main is some(whole) and is_left_over(source, whole) {
      continue
    }

    if changes.get(original) is some(kept) and source.event.revision.is_before(kept.revision) {
      continue
    }

    changes[original] = source.event
  }

  changes
}

// Whether a change comes from an earlier export than the series does. If the series no longer has
// its date, it would be a meeting that never was.
fn is_left_over(change: Source, main: Source) -> Bool {
  is_later = change.event.revision.modified is some(changed)
    and main.event.revision.modified is some(exported)
    and changed > exported
  change.file != main.file and not is_later
}

// A change may still give the time of day that its series once had. A rule has at most one date on
// a day, so that's the one that it means.
fn changed_date(series: Series, time: Time) -> WallTime {
  named = named_date(series, time)
  same_day = series.plan.start_on(named.day)
  if not series.has_original(named) and series.plan.has(same_day) { same_day } else { named }
}

// Some apps write midnight when they mean only the day.
fn named_date(series: Series, time: Time) -> WallTime {
  start = original_start(series, time)
  means_day = time.wall.second == 0 and time.basis is not :utc and not series.has_original(start)
  if means_day { series.plan.start_on(time.wall.day) } else { start }
}

// Puts a time on the series' own clock, whichever clock it was written for.
fn original_start(series: Series, time: Time) -> WallTime {
  plan = series.plan
  if time.basis is :date { return plan.start_on(time.wall.day) }
  if plan.is_all_day { return plan.start_on(day_meant(time, plan.zone)) }
  if time.basis is :floating { return time.wall }

  // On the day that the clocks skip the usual time, the moment shows as a later one.
  wall = WallTime.at(time.moment(), plan.zone)
  usual = plan.start_on(wall.day)
  if usual.moment_in(plan.zone) == time.moment() { usual } else { wall }
}

// A time in UTC that stands for a day is the midnight that began it, in a zone near the user's.
fn day_meant(time: Time, local: Zone) -> Int {
  if time.basis is not :utc or time.wall.second == 0 { return time.wall.day }
  WallTime.at(time.moment() + 12h, local).day
}
