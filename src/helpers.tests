// Short ways to write dates, times and series in tests.
import time { Date, DayNumber }
import tzdata
import zone { Zone }
import ./archive { Archive }
import ./date_list { DateList }
import ./ics { Problem }
import ./loader { Loader }
import ./occurrence { Details, Position, Span }
import ./period { Period }
import ./repeat { Frequency, Rule }
import ./schedule { Limit, Schedule }
import ./series { Exception, Length, Plan, Series }
import ./totals { Rounding }
import ./wall { WallTime }
import ./words

pub fn day_of(date: Str) -> DayNumber { (Date.parse(date) else panic("not a date")).day_number() }

// Reads a time such as "2027-01-06 09:30" as UTC.
pub fn utc(text: Str) -> Moment { time.parse("{text}:00Z") else panic("not a time") }

pub fn wall_time(text: Str) -> WallTime { WallTime.at(utc(text), Zone.new_utc()) }

pub fn zone_named(name: Str) -> Zone { tzdata.load(name) else panic("no such zone") }

// A one-hour meeting.
pub fn meeting(start: Str, frequency: Frequency, limit: Limit, zone: Str = "UTC") -> Series {
  first = wall_time(start)
  Series.new(Plan {
    schedule: Schedule.repeating(DayNumber(first.day), Rule { frequency }, limit),
    second: first.second,
    zone: Frozen.of(zone_named(zone)),
    length: Length { time: 1h },
    details: Frozen.of(Details {}),
  })
}

pub fn move(edit series: Series, original: WallTime, start: Moment, length: Duration = 1h) {
  span = Span { start, end: start + length }
  series.set_exception(original, Exception { span, details: series.plan.details })
}

// Every position of a series that ends.
pub fn browse(series: Series) -> List<Position> {
  var positions: List<Position> = [series.first()]
  while series.after(positions[positions.size - 1]) is some(position) { positions.push(position) }
  positions
}

// A line for each date, with its start in UTC.
pub fn listing(series: Series) -> List<Text> {
  browse(series).map(position => {
    found = series.occurrence(position)
    moved = if found.moved_from is none { "" } else { " moved" }
    canceled = if found.is_canceled { " canceled" } else { "" }
    "{zone.format("%m-%d %R", found.span.start)}{moved}{canceled}"
  })
}

pub const office: Str = embed "../examples/office.ics"

// What follows a property's name, for a time in 2026 in Berlin such as "0302T1000".
pub fn berlin(start: Str) -> Text { ";TZID=Europe/Berlin:2026{start}00" }

// Six Mondays from 2 March 2026. The clocks change before the fifth.
pub fn monday_budget() -> Text {
  "UID:1 SUMMARY:Budget LOCATION:Room-1 RRULE:FREQ=WEEKLY;COUNT=6 "
    + "DTSTART{berlin("0302T1000")} DTEND{berlin("0302T1100")}"
}

// Changes to `monday_budget`. A range is one of "this and all later dates".
pub fn range_from(first: Str) -> Text { "UID:1 RECURRENCE-ID;RANGE=THISANDFUTURE{berlin(first)}" }
pub fn range_to(first: Str, to: Str) -> Text { "{range_from(first)} DTSTART{berlin(to)}" }
pub fn change_of(date: Str) -> Text { "UID:1 RECURRENCE-ID{berlin(date)}" }

pub fn to_tuesdays() -> Text {
  "{range_to("0316T1000", "0317T1400")} DTEND{berlin("0317T1530")} LOCATION:Room-2"
}

// Four Mondays from 2 November 2026, unless other repeats are given.
pub fn november_budget(repeats: Str = "RRULE:FREQ=WEEKLY;COUNT=4") -> Text {
  "UID:s SUMMARY:Budget LOCATION:Room~4 DTSTART{berlin("1102T0900")} DTEND{berlin("1102T1000")} {repeats}"
}

// Three Tuesdays from 5 January 2027, in UTC.
pub const january_budget =
  "UID:1 SUMMARY:Budget SEQUENCE:1 DTSTART:20270105T100000Z RRULE:FREQ=WEEKLY;COUNT=3"

// The time at which the tests look at their calendars.
pub fn today() -> Moment { utc("2027-01-06 12:00") }

// Five series of late 2026, for a user in Berlin.
pub fn autumn() -> Text {
  ann = "CN=Ann~Lee:mailto:ann@example.com"
  budget = "SUMMARY:Budget LOCATION:Room~4 ATTENDEE;{ann} DURATION:PT1H"
  calendar([
    "UID:1 {budget} DTSTART{berlin("1005T1000")} RRULE:FREQ=WEEKLY;COUNT=4",
    "UID:2 {budget} DTSTART{berlin("1103T1000")} RRULE:FREQ=WEEKLY EXDATE{berlin("1124T1000")}",
    "UID:2 RECURRENCE-ID{berlin("1110T1000")} ATTENDEE;{ann} "
      + "ATTENDEE;CN=Priya~Rao:mailto:priya@example.com",
    "UID:2 RECURRENCE-ID{berlin("1201T1000")} DTSTART{berlin("1130T1400")} DURATION:PT90M "
      + "LOCATION:Boardroom",
    "UID:3 SUMMARY:Stand-up LOCATION:Room~14 DTSTART{berlin("1102T0915")} DURATION:PT15M "
      + "RRULE:FREQ=WEEKLY;BYDAY=MO,TU,WE,TH,FR;COUNT=10",
    "UID:4 SUMMARY:Stocktake LOCATION:ROOM~4 ORGANIZER;{ann} ATTENDEE;{ann} "
      + "DTSTART{berlin("1231T2200")} DTEND;TZID=Europe/Berlin:20270101T020000",
    "UID:5 SUMMARY:Audit DTSTART;VALUE=DATE:20261130 DTEND;VALUE=DATE:20261202",
  ])
}

// Five series of November 2026, for a user in Berlin. Most don't fill their half hours.
pub fn short_meetings() -> Text {
  ann = "ATTENDEE;CN=Ann~Lee:mailto:ann@example.com"
  calendar([
    "UID:1 SUMMARY:Check-in LOCATION:Room~1 {ann} DTSTART{berlin("1102T0900")} DURATION:PT25M "
      + "RRULE:FREQ=WEEKLY;COUNT=5 EXDATE{berlin("1116T0900")}",
    "UID:1 RECURRENCE-ID{berlin("1123T0900")} DTSTART{berlin("1124T1400")} DURATION:PT40M",
    "UID:2 SUMMARY:Interview LOCATION:Room~14 DTSTART{berlin("1102T0910")} DURATION:PT50M {ann} "
      + "ATTENDEE;CN=Priya~Rao:mailto:priya@example.com",
    "UID:3 SUMMARY:Training LOCATION:Room~14 DTSTART{berlin("1103T1300")} DURATION:PT2H",
    "UID:4 SUMMARY:Audit DTSTART;VALUE=DATE:20261103",
    "UID:5 SUMMARY:Reminder DTSTART{berlin("1103T0800")} DTEND{berlin("1103T0800")}",
  ])
}

// A calendar file with these events, whose properties have spaces between them. Within a property,
// ~ stands for a space.
pub fn calendar(events: [Str]) -> Text {
  blocks = events.map(properties => "BEGIN:VEVENT {properties} END:VEVENT ").join("")
  "BEGIN:VCALENDAR {blocks}END:VCALENDAR".replace(" ", "\r\n").replace("~", " ")
}

pub fn dates_in_period(
  archive: Archive,
  typed: Str,
  period: Str,
  rounding: Rounding = :exact,
) -> DateList {
  DateList.new(archive, typed, Period.parse(period).span(archive.zone), rounding)
}

// A calendar file that was sent as a message, such as an invitation or a reply to one.
pub fn message(method: Str, events: [Str]) -> Text {
  calendar(events).replace("BEGIN:VCALENDAR", "BEGIN:VCALENDAR\r\nMETHOD:{method}")
}

pub fn archive_of_files(files: [Text], zone: Str = "UTC") -> Archive {
  var loader = Loader.new(zone_named(zone))
  for contents in files { loader.add_file("test.ics", contents) }
  loader.finish(today())
}

pub fn archive_of(contents: Str, zone: Str = "UTC") -> Archive {
  archive_of_files([contents], zone)
}

// Two files that have no problem, for a user in Berlin. The test runs once for each order.
pub fn in_either_order(one: Text, other: Text) -> Archive {
  archive = archive_of_files(each([one, other], [other, one]), "Europe/Berlin")
  expect archive.problems == []
  archive
}

// A line for each date of the first series, with its start in UTC.
pub fn utc_dates(archive: Archive) -> List<Text> { listing(archive.entries[0].series) }

pub fn dates_in(files: [Text]) -> List<Text> { utc_dates(archive_of_files(files)) }

// Such as "3: It has no start, so the event is left out.", where 3 is the line.
pub fn problem_text(problem: Problem) -> Text { "{problem.line}: {problem.message}" }

pub fn problems_of(archive: Archive) -> List<Text> {
  archive.problems.map(found => problem_text(found.problem))
}

pub fn problems_in(contents: Str) -> List<Text> { problems_of(archive_of(contents)) }

// Such as "3 dates, 3 h (+1 canceled)".
pub fn november_total(archive: Archive) -> Text {
  words.total_of_dates(dates_in_period(archive, "", "2026-11").totals)
}

// A line for each date of the first series, as the user sees it.
pub fn shown_dates(archive: Archive) -> List<Text> {
  series = archive.entries[0].series
  browse(series).map(position => {
    found = series.occurrence(position)
    status = if words.status(found, archive.zone) is some(text) { " {text}" } else { "" }
    day = archive.zone.format("%-d %b", found.span.start)
    "{day} {words.times(found.span, archive.zone)}{status}"
  })
}
