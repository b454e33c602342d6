// An all-day series is on the same days for everyone, though apps may write those as times in UTC.
import time { Date }
import zone
import ./archive { Archive }
import ./helpers {
  archive_of, browse, calendar, dates_in_period, in_either_order, message, november_total,
  shown_dates, utc_dates, zone_named,
}

// The days of the month on which it takes place, for a user in this zone.
fn days_held(event: Str, zone_name: Str) -> List<Int> {
  archive = archive_of(calendar([event]), zone_name)
  series = archive.entries[0].series
  browse(series)
    .filter(position => not series.occurrence(position).is_canceled)
    .map(position => Int(archive.zone.to_local(position.start).date.day))
}

test "an all-day series from Berlin keeps its last day in London" {
  event = "DTSTART;VALUE=DATE:20270105 RRULE:FREQ=DAILY;UNTIL=20270106T230000Z"
  expect days_held(event, "Europe/London") == [5, 6, 7]
}

test "an all-day series reads times in UTC as days" {
  until = each("20270107", "20270107T235959Z", "20270107T000000Z", "20270106T230000Z")
  date = each("20270106", "20270106T000000Z", "20270105T230000Z", "20270106T050000Z")
  expect utc_dates(loaded(["DTSTART:20270106 RRULE:FREQ=DAILY;UNTIL={until} EXDATE:{date}"]))
    == ["01-05 23:00 canceled", "01-06 23:00"]
}

// The first four are less than twelve hours apart.
const places: [Str; 7] = [
  "America/New_York", "Europe/London", "Europe/Berlin", "Asia/Kathmandu", "Asia/Tokyo",
  "Pacific/Auckland", "Pacific/Honolulu",
]

// Daily until the 8th, but for the 6th.
fn repeats_in_utc(author: Str, ends_at_midnight: Bool) -> Text {
  midnight = zone_named(author).start_of_day(Date { year: 2027, month: 1, day: 6 })
  until = midnight + if ends_at_midnight { 48h } else { 72h - 1s }
  pattern = "%Y%m%dT%H%M%SZ"
  "RRULE:FREQ=DAILY;UNTIL={zone.format(pattern, until)} EXDATE:{zone.format(pattern, midnight)}"
}

test "its days are the same anywhere if it names its zone, and within twelve hours if it doesn't" {
  ends_at_midnight = each(true, false)
  for i, author in places {
    repeats = repeats_in_utc(author, ends_at_midnight)
    named = "DTSTART;TZID={author}:20270105T000000 X-MICROSOFT-CDO-ALLDAYEVENT:TRUE {repeats}"
    for j, user in places {
      expect (author, user, days_held(named, user)) == (author, user, [5, 7, 8])
      if i < 4 and j < 4 {
        expect days_held("DTSTART:20270105 {repeats}", user) == [5, 7, 8]
      }
    }
  }
}

const mark = "X-MICROSOFT-CDO-ALLDAYEVENT:TRUE"
const audit = "UID:1 SUMMARY:Audit DTSTART:20261101T230000Z DTEND:20261102T230000Z"

fn loaded(events: [Str], zone_name: Str = "Europe/Berlin") -> Archive {
  archive = archive_of(calendar(events), zone_name)
  expect archive.problems == []
  archive
}

test "Outlook's all-day event is all-day though it's written in UTC" {
  archive = loaded(["{audit} {mark}"])
  expect shown_dates(archive) == ["2 Nov all day"] and november_total(archive) == "1 date, 0 h"
}

test "its rule and its deletions go by its days" {
  event = "{audit} {mark} RRULE:FREQ=WEEKLY;COUNT=3 EXDATE:20261108T230000Z"
  archive = loaded([event], each("Europe/Berlin", "America/New_York"))
  expect shown_dates(archive) == ["2 Nov all day", "9 Nov all day canceled", "16 Nov all day"]
  expect november_total(archive) == "2 dates, 0 h (+1 canceled)"
}

test "its added dates go by its days, and so does a notice of one date" {
  repeats = "RRULE:FREQ=WEEKLY;COUNT=2 RDATE;VALUE=PERIOD:20261117T230000Z/20261119T230000Z"
  event = "{audit} {mark} {repeats}"
  added = "18 Nov all day, to Thu 19 Nov"
  expect shown_dates(loaded([event])) == ["2 Nov all day", "9 Nov all day", added]
  expect november_total(loaded([event])) == "3 dates, 0 h"

  notice = message("CANCEL", ["UID:1 RECURRENCE-ID:20261108T230000Z"])
  archive = in_either_order(calendar([event]), notice)
  expect shown_dates(archive) == ["2 Nov all day", "9 Nov all day canceled", added]
  expect november_total(archive) == "2 dates, 0 h (+1 canceled)"
}

test "it's on one day when the clocks change" {
  (times, shown) = each(
    ("DTSTART:20260328T230000Z DTEND:20260329T220000Z", "29 Mar all day"),
    ("DTSTART:20261024T220000Z DTEND:20261025T230000Z", "25 Oct all day"),
  )
  expect shown_dates(loaded(["{times} {mark}"])) == [shown]
}

test "it keeps its hours if it has no mark, or is shorter than 23 hours" {
  expect november_total(loaded([audit])) == "1 date, 24 h"
  short = loaded(["DTSTART:20261102T080000Z DTEND:20261102T090000Z {mark}"])
  expect shown_dates(short) == ["2 Nov 09:00–10:00"] and november_total(short) == "1 date, 1 h"
  expect november_total(loaded(["DTSTART:20261101T230000Z DURATION:PT22H59M {mark}"]))
    == "1 date, 22 h 59 min"
}

test "one that starts at midnight in UTC is on that day for everyone" {
  event = "DTSTART:20261102T000000Z DTEND:20261103T000000Z {mark}"
  for user in places {
    expect shown_dates(loaded([event], user)) == ["2 Nov all day"]
  }
}

// The second and the third of these weeks have a change of the clocks in Europe.
table Season | first: Str {
  winter     | "2026-11-02"
  spring     | "2026-03-22"
  autumn     | "2026-10-11"
}

// Each is less than twelve hours from the other, all year.
const neighbors: [(Str, Str); 6] = [
  ("Europe/Berlin", "Europe/Berlin"),
  ("Europe/Berlin", "America/New_York"),
  ("America/New_York", "Europe/Berlin"),
  ("Asia/Kathmandu", "Europe/London"),
  ("Pacific/Auckland", "Asia/Tokyo"),
  ("Europe/Berlin", "Asia/Tokyo"),
]

type Pair = Int where 0 <= it < 6
type Days = Int where 1 <= it <= 3
type Omission = nothing | end | mark
type Fate = kept | deleted | canceled | edited | moved(Days, Omission) | moved_with_later(Days)

// Four weekly dates, and one that's added after them.
data Outing { season: Season, pair: Pair, days: Days, fates: [Fate; 4] }

// What follows a property's name, for the start of one of the author's days.
fn Outing.day(self, offset: Int, is_in_utc: Bool) -> Text {
  date = Date.parse(@season.first)?.plus_days(offset) else panic("not a date")
  if not is_in_utc { return zone.format("%Y%m%d", date.start_of_day()) }
  zone.format("%Y%m%dT%H%M%SZ", zone_named(neighbors[@pair].0).start_of_day(date))
}

fn Outing.times(self, offset: Int, is_in_utc: Bool, omission: Omission = :nothing) -> Text {
  end = if omission is :end { "" } else { "DTEND:{@day(offset + @days, is_in_utc)}" }
  "DTSTART:{@day(offset, is_in_utc)} {end} {if omission is :mark { "" } else { mark }}"
}

fn Outing.events(self, is_in_utc: Bool) -> List<Text> {
  var whole = "UID:1 {@times(0, is_in_utc)} RRULE:FREQ=WEEKLY;UNTIL={@day(21, is_in_utc)}"
  whole.add(" RDATE:{@day(30, is_in_utc)}/{@day(31, is_in_utc)}")
  var changes = List<Text>()
  for week, fate in @fates {
    day = @day(7 * week, is_in_utc)
    match fate {
      :kept => {}
      :deleted => whole.add(" EXDATE:{day}")
      :canceled => changes.push("UID:1 RECURRENCE-ID:{day} STATUS:CANCELLED")
      :edited => changes.push("UID:1 RECURRENCE-ID:{day} LOCATION:Attic")
      :moved(days, omission) =>
        changes.push("UID:1 RECURRENCE-ID:{day} {@times(7 * week + days, is_in_utc, omission)}")
      :moved_with_later(days) => changes.push(
        "UID:1 RECURRENCE-ID;RANGE=THISANDFUTURE:{day} {@times(7 * week + days, is_in_utc)}"
      )
    }
  }

  [whole] + changes
}

test "an all-day series adds no hours, and has the same days whether it's written in UTC or not" (
  outing: Outing,
  has_series: Bool,
) {
  [in_dates, in_utc] = [false, true].map(is_in_utc => {
    var events = outing.events(is_in_utc)

    // Someone who's invited to just a few dates has the added one, and the changes.
    if not has_series {
      events[0] = "UID:1 RECURRENCE-ID:{outing.day(30, is_in_utc)} {outing.times(30, is_in_utc)}"
    }

    archive_of(calendar(events.map(event => event[..])), neighbors[outing.pair].1)
  }) else panic("there are two")

  expect shown_dates(in_utc) == shown_dates(in_dates) and in_utc.problems == in_dates.problems
  expect dates_in_period(in_utc, "", "2026").totals.seconds == 0
}

test "it starts at the nearest midnight, even on a day of 23 or 25 hours, and lasts at least a day" {
  (start, length, shown) = each(
    ("20260329T100000Z", "P1D", "29 Mar all day, to Mon 30 Mar"),
    ("20261025T104500Z", "P1D", "26 Oct all day"),
    ("20261102T110000Z", "P1D", "3 Nov all day"),
    ("20261102T113000Z", "PT23H", "3 Nov all day"),
  )
  expect shown_dates(loaded(["DTSTART:{start} DURATION:{length} {mark}"])) == [shown]
}

test "a change is timed if it says so, or if it or its series is short" {
  change = "UID:1 RECURRENCE-ID:20261101T230000Z DTSTART:20261103T080000Z"
  (series, rest, total) = each(
    ("{audit} {mark}", "DURATION:PT2H", "1 date, 2 h"),
    ("{audit} {mark}", "DURATION:P1D {mark.replace("TRUE", "FALSE")}", "1 date, 24 h"),
    ("UID:1 DTSTART:20261101T230000Z DURATION:PT1H", mark, "1 date, 1 h"),
    (audit, mark, "1 date, 0 h"),
  )
  expect november_total(loaded([series, "{change} {rest}"])) == total
}

test "an all-day event in UTC loads at either end of the calendar" {
  start = each("00000101T000100Z", "00000101T230000Z", "99991230T230000Z", "99991231T230000Z")
  event = "DTSTART:{start} DURATION:P{each(1, 3_652_425)}D {mark}"
  for user in places {
    expect browse(loaded([event], user).entries[0].series).size == 1
  }
}
