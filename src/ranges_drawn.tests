// Draws a series with ranges, single changes and deletions, loads it, and compares its dates, hours
// and days with a list that's worked out one date at a time.
import time
import zone { LocalTime }
import ./agenda { Agenda }
import ./helpers { archive_of, browse, calendar, dates_in_period, utc, zone_named }
import ./history
import ./occurrence { Occurrence }

type Hours = Int where -300 <= it <= 300
type Lasting = Int where 1 <= it <= 30
type Spelling = own_zone | utc | floating

// `shift` is in hours from the time first planned.
data Change { shift: Hours?, spelling: Spelling, hours: Lasting?, has_place: Bool }
data Fate { range: Change?, own: Change?, is_deleted: Bool }

// The series is daily at 10:00 in Berlin, where the clocks change on its third day. Its fourth date
// is an added one, at 15:00 on that day.
data Story { fates: [Fate; 6], is_autumn: Bool, has_changes_first: Bool }
const planned_hours = [10, 34, 58, 63, 82, 106]

// What Berlin's clocks show so many hours from a date's planned time, as if that were in UTC.
fn Story.wall(self, at: Int, shift: Int = 0) -> Moment {
  utc(if @is_autumn { "2026-10-23 00:00" } else { "2026-03-27 00:00" })
    + 1h * (planned_hours[at] + shift)
}

fn in_berlin(wall: Moment) -> Moment {
  local = LocalTime { date: time.date(wall), time: time.time_of_day(wall) }
  match zone_named("Europe/Berlin").to_moment(local) {
    :unique(moment) | :ambiguous(moment, _) | :skipped(_, moment) => moment
  }
}

// UTC has no way to name a time that the clocks skip, so that's written in its own zone.
fn written(wall: Moment, spelling: Spelling = :own_zone) -> Text {
  pattern = "%Y%m%dT%H%M%S"
  match spelling {
    :floating => ":{zone.format(pattern, wall)}"
    :utc if wall != utc("2026-03-29 02:00") => ":{zone.format(pattern, in_berlin(wall))}Z"
    else => ";TZID=Europe/Berlin:{zone.format(pattern, wall)}"
  }
}

fn Story.event(self, at: Int, change: Change, range: Str, place: Str) -> Text {
  var text = "UID:1 RECURRENCE-ID{range}{written(@wall(at), change.spelling)}"
  if change.shift is some(shift) {
    text.add(" DTSTART{written(@wall(at, shift), change.spelling)}")
  }

  if change.hours is some(hours) { text.add(" DURATION:PT{hours}H") }
  if change.has_place { text.add(" LOCATION:{place}{at}") }
  text
}

fn Story.export(self) -> Text {
  var whole = "UID:1 DTSTART{written(@wall(0))} DURATION:PT1H LOCATION:usual"
  whole.add(" RRULE:FREQ=DAILY;COUNT=5 RDATE{written(@wall(3))}")
  var events = List<Text>()
  for at, fate in @fates {
    if fate.range is some(change) {
      events.push(@event(at, change, ";RANGE=THISANDFUTURE", "range"))
    }

    if fate.own is some(change) { events.push(@event(at, change, "", "own")) }
    if fate.is_deleted { whole.add(" EXDATE{written(@wall(at))}") }
  }

  events.insert(0, whole)
  if @has_changes_first { events.reverse() }
  calendar(events.map(event => event[..]))
}

data Meeting { start: Moment, end: Moment, place: Text, is_canceled: Bool, planned: Moment }
Meeting is Ordered

fn Story.meeting(self, at: Int) -> Meeting {
  first = @fates[..at + 1].find_last_where(fate => fate.range is not none) else 0
  var shift = 0, hours = 1, place = "usual"
  for (layer, name) in [(@fates[first].range, "range{first}"), (@fates[at].own, "own{at}")] {
    change = layer else continue
    shift = change.shift else shift
    hours = change.hours else hours
    if change.has_place { place = name }
  }

  start = in_berlin(@wall(at, shift))
  Meeting {
    start,
    end: start + 1h * hours,
    place,
    is_canceled: @fates[at].is_deleted,
    planned: in_berlin(@wall(at)),
  }
}

fn meeting_of(found: Occurrence) -> Meeting {
  Meeting {
    start: found.span.start,
    end: found.span.end,
    place: found.details.place,
    is_canceled: found.is_canceled,
    planned: found.moved_from?.start else found.span.start,
  }
}

test "each date is where its latest range and its own change put it, and counts there once" (
  story: Story,
  hour: Hours,
) {
  archive = archive_of(story.export())
  expect archive.problems == [] and archive.entries.size == 1
  series = archive.entries[0].series
  meetings = List.filled_by(6, at => story.meeting(at)).sorted()
  positions = browse(series)
  expect positions.map(position => meeting_of(series.occurrence(position))).sorted() == meetings
  for at, position in positions { expect series.before(position) == positions.get(at - 1) }

  now = story.wall(0, hour)
  held = meetings.filter(it => it.start <= now and not it.is_canceled)
  due = meetings.filter(it => it.start > now and not it.is_canceled)
  hours = history.hours(series, now, :exact)
  expect hours.so_far.seconds == held.sum(it => (it.end - it.start).seconds())
  expect hours.to_come?.seconds == due.sum(it => (it.end - it.start).seconds())
  expect history.last_held(series, now)?.span.start == held.last()?.start
  expect history.next_due(series, now)?.span.start == due.first()?.start

  for day in -14..20 {
    date = time.date(story.wall(0, 24 * day))
    expect Agenda.new(archive, date, :exact).items.map(item => meeting_of(item.occurrence)).sorted()
      == meetings.filter(it => time.date(it.start) <= date <= time.date(it.end - 1s))
  }
}

type Day = Int where -14 <= it <= 20

test "a period lists each matching date once, and its parts' hours add up" (
  story: Story,
  days: [Day; 3],
) {
  archive = archive_of(story.export(), "Europe/Berlin")
  walls = days.sorted().map(day => story.wall(0, 24 * day - 10))
  (first, cut, last) = (time.date(walls[0]), walls[1], time.date(walls[2] + 24h))
  (from, to) = (in_berlin(walls[0]), in_berlin(walls[2] + 48h))
  for typed in ["", "usual", "range", "own"] {
    meetings = List
      .filled_by(6, at => story.meeting(at))
      .filter(it => it.place.starts_with(typed) and it.start < to and it.end > from)
      .sorted()
    dates = dates_in_period(archive, typed, "{first}..{last}")
    expect dates.items.map(item => meeting_of(item.occurrence)).sorted() == meetings
    expect dates.items.map(item => item.occurrence.span.start).is_sorted()

    held = meetings.filter(it => not it.is_canceled)
    expect (dates.totals.count, dates.totals.canceled) == (held.size, meetings.size - held.size)
    expect dates.totals.seconds == held.sum(it => (min(it.end, to) - max(it.start, from)).seconds())
    parts = ["{first}..{time.date(cut)}", "{time.date(cut + 24h)}..{last}"]
    expect parts.sum(part => dates_in_period(archive, typed, part).totals.seconds)
      == dates.totals.seconds
  }
}
