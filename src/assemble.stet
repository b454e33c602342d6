// Builds one series from all of the events that share an identity: copies of it from several
// exports, and changes to its single dates.
import ./event { AddedDate, Event, Revision }
import ./matching { changed_date, deleted_dates, moment_for, original_start }
import ./occurrence { Details, Guest, Span }
import ./schedule { Schedule }
import ./series { Exception, Length, Plan, Series, span_of }
import ./values { Recurrence }
import ./wall { WallTime }

// `file` is the index of the file that the event came from.
pub data Source { file: Size, event: Event }

// The newest of some sources, by its index. A source that doesn't say when it was modified wins by
// coming later, so `revision` remembers the latest time that any has given.
data Newest { index: Size, revision: Revision }

fn Newest.or_later(self, later: Newest) -> Newest {
  if later.revision.is_before(@revision) { return self }
  is_undated = later.revision.sequence == @revision.sequence and later.revision.modified is none
  if is_undated { Newest { ..self, index: later.index } } else { later }
}

// The newest copy of the event itself. It's none if there are only changes, as in the calendar of
// someone who was invited to just a few dates.
pub fn newest_copy(sources: [Source]) -> Source? {
  var newest: Newest? = none
  for index, source in sources {
    if source.event.replaces is not none { continue }
    offered = Newest { index, revision: source.event.revision }
    newest = if newest is some(kept) { kept.or_later(offered) } else { offered }
  }

  sources[(try newest).index]
}

pub fn assemble(sources: [Source]) -> Series {
  require not sources.is_empty()

  main = newest_copy(sources)
  base = if main is some(whole) { whole.event } else { stand_in(sources[0].event) }
  var series = Series.new(plan_of(base))
  for added in base.added_dates {
    original = original_start(series.plan, added.start)
    series.add_date(original, span_of_added(added, original, series.plan))
  }

  for original, newest in newest_changes(series, sources, main) {
    series.set_exception(original, exception_of(sources[newest.index].event, series.plan))
  }

  // This comes last, so that a date that was moved and then deleted stays canceled.
  for original in deleted_dates(series, base.canceled_dates) { series.cancel(original) }
  series
}

// The one date that a change replaces, in place of a series that's missing.
fn stand_in(change: Event) -> Event {
  start = change.replaces else panic("only a change has no series")
  Event { ..change, start, recurrence: none, is_canceled: false }
}

fn plan_of(event: Event) -> Plan {
  start = event.start
  is_all_day = start.basis is :date
  Plan {
    schedule: if event.recurrence is some(recurrence) {
      (if is_all_day { with_until_date(recurrence) } else { recurrence }).schedule(
        start.wall, start.zone,
      )
    } else {
      Schedule.once(start.wall.day)
    },
    second: start.wall.second,
    zone: start.zone,
    zone_name: match start.basis {
      :date | :floating => none
      :utc => "UTC"
      :named(name) => name
    },
    length: event.length else default_length(is_all_day),
    details: Frozen.of(details_of(event, Details {})),
    is_all_day,
    is_canceled: event.is_canceled,
  }
}

fn span_of_added(added: AddedDate, original: WallTime, plan: Plan) -> Span {
  span = span_of(original, plan.zone, added.length else plan.length, plan.is_all_day)
  if plan.is_all_day or added.start.basis is :date { return span }

  // In the hour that the clocks repeat, `original` stands for the first time that they show it.
  start = moment_for(plan, added.start)
  Span { start, end: start + (span.end - span.start) }
}

fn default_length(is_all_day: Bool) -> Length {
  Length { days: if is_all_day { 1 } else { 0 } }
}

// An all-day series should end with a date, but some apps write that date's first or last second
// in UTC. In the user's zone, that could be another day.
fn with_until_date(take recurrence: Recurrence) -> Recurrence {
  var corrected = recurrence
  if edit corrected.until is some(until) and until.wall.second is 0 | 86_399 { until.basis = :date }
  corrected
}

// What the event leaves out is taken from `usual`.
fn details_of(event: Event, usual: Details) -> Details {
  // The organizer is often listed again as an attendee.
  var seen = Set<Text>(), guests = List<Guest>()
  for guest in event.guests {
    key = if guest.address.is_empty() { guest.name } else { guest.address.lower_ascii() }
    if not key.is_empty() and seen.add(key) { guests.push(guest) }
  }

  Details {
    title: event.title else usual.title,
    place: event.place else usual.place,
    guests: if guests.is_empty() { usual.guests } else { guests },
  }
}

fn exception_of(change: Event, plan: Plan) -> Exception {
  is_all_day = change.start.basis is :date
  usual_length = if is_all_day == plan.is_all_day {
    plan.length
  } else {
    default_length(is_all_day)
  }

  zone = if change.start.basis is :floating and not plan.is_all_day {
    plan.zone
  } else {
    change.start.zone
  }

  Exception {
    span: span_of(change.start.wall, zone, change.length else usual_length, is_all_day),
    details: Frozen.of(details_of(change, plan.details)),
    is_canceled: change.is_canceled,
  }
}

// The newest change to each date, by the date's original start.
fn newest_changes(series: Series, sources: [Source], main: Source?) -> Map<WallTime, Newest> {
  var changes = Map<WallTime, Newest>()
  for index, source in sources {
    replaced = source.event.replaces else continue
    original = changed_date(series, replaced)
    if not series.has_original(original) and main is some(whole) and is_left_over(source, whole) {
      continue
    }

    offered = Newest { index, revision: source.event.revision }
    changes[original] = if changes.get(original) is some(kept) {
      kept.or_later(offered)
    } else {
      offered
    }
  }

  changes
}

// Whether a change comes from an earlier export than the series does. If the series no longer has
// its date, it would be a meeting that never was.
fn is_left_over(change: Source, main: Source) -> Bool {
  is_later = change.event.revision.modified is some(changed)
    and main.event.revision.modified is some(exported)
    and changed > exported
  change.file != main.file and not is_later
}
