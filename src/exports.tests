// Writes the story of a series in the many ways that apps export one, loads that text, and compares
// the dates, the hours, the days and the screen with the story.
import time { Date, TimeOfDay }
import zone { LocalTime }
import ./agenda { Agenda }
import ./helpers { archive_of, browse, calendar, zone_named }
import ./history
import ./occurrence { Occurrence }
import ./screens { Screen, down, home, up }

// Each series is daily, and the clocks change on its third day.
table Setting | zone_name: Str        | first: Str   | hour: Int {
  plain       | "Europe/Berlin"       | "2027-03-26" | 9
  skipped     | "America/New_York"    | "2027-03-12" | 2
  repeated    | "America/New_York"    | "2026-10-30" | 1
  overnight   | "America/Nuuk"        | "2027-03-25" | 23
  half_hour   | "Australia/Lord_Howe" | "2026-10-02" | 2
}

type Spelling = own_zone | utc | other_zone | floating | day_only
type Hour = Int where -30 <= it <= 170

type Fate =
  | kept
  | edited
  | moved(Hour)
  | moved_again(Hour, Hour)
  | canceled
  | deleted
  | moved_and_deleted(Hour)

// The rule gives five dates, and the last is added on the day after them, at noon.
data Story { setting: Setting, fates: [(Fate, Spelling); 6], has_changes_first: Bool }

fn Story.local_start(self, at: Int) -> LocalTime {
  LocalTime {
    date: Date.parse(@setting.first)?.plus_days(at) else panic("not a date"),
    time: TimeOfDay.of(if at < 5 { @setting.hour } else { 12 }, if at < 5 { 15 } else { 0 }, 0)
      else panic("not a time"),
  }
}

fn Story.start(self, at: Int) -> Moment {
  match zone_named(@setting.zone_name).to_moment(@local_start(at)) {
    :unique(moment) | :ambiguous(moment, _) | :skipped(_, moment) => moment
  }
}

fn stamp(moment: Moment) -> Text { zone.format("%Y%m%dT%H%M%S", moment) }

// What follows a property's name, to name one of the dates.
fn Story.name(self, at: Int, spelling: Spelling) -> Text {
  local = stamp(@local_start(at).date.at(@local_start(at).time))
  match spelling {
    :own_zone => ";TZID={@setting.zone_name}:{local}"
    :utc => ":{stamp(@start(at))}Z"
    :other_zone => ";TZID=Asia/Tokyo:{stamp(@start(at) + 9h)}"
    :floating => ":{local}"
    :day_only => ";VALUE=DATE:{local[..8]}"
  }
}

// A date lasts an hour, or two once it's been moved.
fn Story.move(self, id: Str, to: Hour, sequence: Int) -> Text {
  "{id} DTSTART:{stamp(@start(0) + 1h * to)}Z DURATION:PT2H SEQUENCE:{sequence}"
}

fn Story.export(self) -> Text {
  var whole = "UID:1 DTSTART{@name(0, :own_zone)} DURATION:PT1H RRULE:FREQ=DAILY;COUNT=5"
  whole.add(" RDATE{@name(5, :utc)}")
  var events = List<Text>()
  for at, (fate, spelling) in @fates {
    id = "UID:1 RECURRENCE-ID{@name(at, spelling)}"
    exact_id = "UID:1 RECURRENCE-ID{@name(at, :utc)}"
    match fate {
      :kept | :deleted => {}
      :edited => events.push("{id} LOCATION:Attic")
      :moved(to) | :moved_and_deleted(to) => events.push(@move(id, to, 1))
      :moved_again(first, to) => events.append([@move(id, to, 2), @move(exact_id, first, 1)])
      :canceled => events.push("{id} DTSTART{@name(at, :utc)} STATUS:CANCELLED")
    }

    if fate is :deleted | :moved_and_deleted(_) { whole.add(" EXDATE{@name(at, spelling)}") }
  }

  events.insert(0, whole)
  if @has_changes_first { events.reverse() }
  calendar(events.map(event => event[..]))
}

data Meeting { start: Moment, end: Moment, is_canceled: Bool }
Meeting is Ordered

// What really happened, in order.
fn Story.meetings(self) -> List<Meeting> {
  List
    .filled_by(6, at => {
      fate = @fates[at].0
      (start, length) = match fate {
        :kept | :edited | :canceled | :deleted => (@start(at), 1h)
        :moved(to) | :moved_again(_, to) | :moved_and_deleted(to) => (@start(0) + 1h * to, 2h)
      }

      Meeting {
        start,
        end: start + length,
        is_canceled: fate is :canceled | :deleted | :moved_and_deleted(_),
      }
    })
    .sorted()
}

fn meeting_of(found: Occurrence) -> Meeting {
  Meeting { start: found.span.start, end: found.span.end, is_canceled: found.is_canceled }
}

fn seconds_held(meetings: [Meeting]) -> Int {
  meetings.filter(it => not it.is_canceled).sum(it => (it.end - it.start).seconds())
}

test "each meeting is listed once, at its new time, and counts unless it's canceled" (
  story: Story,
  hour: Hour,
) {
  archive = archive_of(story.export())
  expect archive.problems == [] and archive.entries.size == 1
  series = archive.entries[0].series
  meetings = story.meetings()
  expect browse(series).map(position => meeting_of(series.occurrence(position))).sorted()
    == meetings

  now = story.start(0) + 1h * hour
  (past, future) = (meetings.filter(it => it.start <= now), meetings.filter(it => it.start > now))
  hours = history.hours(series, now, :exact)
  expect hours.so_far.seconds == seconds_held(past)
    and hours.to_come?.seconds == seconds_held(future)
  expect history.last_held(series, now)?.span.start
    == past.last_where(it => not it.is_canceled)?.start
  expect history.next_due(series, now)?.span.start
    == future.first_where(it => not it.is_canceled)?.start
}

test "the days have each meeting, and their hours add up to the series'" (story: Story) {
  archive = archive_of(story.export())
  meetings = story.meetings()
  var seconds = 0
  for day in -3..10 {
    date = story.local_start(0).date.plus_days(day) else panic("not a date")
    agenda = Agenda.new(archive, date, :exact)
    expect agenda.items.map(item => meeting_of(item.occurrence)).sorted()
      == meetings.filter(it => time.date(it.start) == date or time.date(it.end - 1s) == date)
    seconds += agenda.totals.seconds
  }

  expect seconds == seconds_held(meetings)
}

test "the arrow keys go through each meeting on the screen, down and back up" (story: Story) {
  var screen = Screen.new(story.export(), (80, 11))
  screen.press("\r{home}")
  starts = story.meetings().map(it => zone.format("%a %-d %b %Y %R", it.start))
  for (key, expected) in [(down, starts), (up, starts.reversed())] {
    for start in expected {
      expect screen.selection().contains("{start}–")
      screen.press(key)
    }
  }
}
