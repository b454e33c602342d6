// Loads an export together with the messages that were mailed about its meetings.
import ./helpers {
  archive_of_files, calendar, dates_in, message, problems_in, problems_of, utc, utc_dates,
}
import ./history

const budget = "UID:1 SUMMARY:Budget SEQUENCE:1 DTSTART:20270105T100000Z RRULE:FREQ=WEEKLY;COUNT=3"

test "a time that a guest only proposed doesn't move the meeting" {
  proposal = message("COUNTER", ["UID:1 RECURRENCE-ID:20270112T100000Z DTSTART:20270114T100000Z"])
  archive = archive_of_files([calendar([budget]), proposal])
  expect utc_dates(archive) == ["01-05 10:00", "01-12 10:00", "01-19 10:00"]
  expect problems_of(archive)
    == ["3: This program doesn't follow COUNTER messages, so the event is left out."]
}

type Sequence = Int where 0 <= it <= 2

test "a message that isn't an invitation or a cancellation is reported, and changes nothing" (
  sequence: Sequence,
  is_first: Bool,
) {
  for method in ["REPLY", "COUNTER", "DECLINECOUNTER", "REFRESH", "add"] {
    for detail in ["STATUS:CANCELLED", "RRULE:FREQ=DAILY", "RECURRENCE-ID:20270112T100000Z"] {
      event = "UID:1 SEQUENCE:{sequence} DTSTART:20270114T100000Z {detail}"
      var files = [calendar([budget]), message(method, [event])]
      if is_first { files.reverse() }
      archive = archive_of_files(files)
      expect utc_dates(archive) == ["01-05 10:00", "01-12 10:00", "01-19 10:00"]
      expect archive.problems.size == 1
    }
  }
}

test "canceling this and all later dates cancels the later ones too" {
  notice =
    message("CANCEL", ["UID:1 SEQUENCE:2 RECURRENCE-ID;RANGE=THISANDFUTURE:20270112T100000Z"])
  archive = archive_of_files([calendar([budget]), notice])
  expect utc_dates(archive) == ["01-05 10:00", "01-12 10:00 canceled", "01-19 10:00 canceled"]
  expect archive.problems == []
}

type Day = Int where 10 <= it <= 19

test "no date that was planned from a canceled range's start on is held, due or counted" (
  from: Day,
  moved: (Day, Day),
  added: Day,
  today: Day,
  has_end: Bool,
) {
  rule = if has_end { "RRULE:FREQ=DAILY;COUNT=10" } else { "RRULE:FREQ=DAILY" }
  series = archive_of_files([
    calendar([
      "UID:1 DTSTART:20270110T100000Z DURATION:PT1H {rule} RDATE:202701{added}T150000Z",
      "UID:1 RECURRENCE-ID:202701{moved.0}T100000Z DTSTART:202701{moved.1}T100000Z",
    ]),
    message("CANCEL", ["UID:1 RECURRENCE-ID;RANGE=THISANDFUTURE:202701{from}T100000Z"]),
  ]).entries[0].series

  var starts = List<Moment>()
  for day in 10..from {
    starts.push(utc("2027-01-{if day == moved.0 { moved.1 } else { day }} 10:00"))
  }

  if added < from { starts.push(utc("2027-01-{added} 15:00")) }

  now = utc("2027-01-{today} 12:00")
  (held, due) = (starts.filter(start => start <= now), starts.filter(start => start > now))
  expect history.last_held(series, now)?.span.start == held.max()
  expect history.next_due(series, now)?.span.start == due.min()
  expect history.hours(series, now, :exact).so_far.seconds == 3600 * held.size
}

test "a notice cancels each date of its series, though it doesn't repeat the rule or the start" {
  notice = message("CANCEL", ["UID:1 SEQUENCE:2{each("", " DTSTART:20270105T100000Z")}"])
  archive = archive_of_files([calendar([budget]), notice])
  expect utc_dates(archive)
    == ["01-05 10:00 canceled", "01-12 10:00 canceled", "01-19 10:00 canceled"]
  expect archive.problems == [] and archive.search("budget") == [0]
}

test "however short a notice is, it cancels every date unless it's older, and loses none" (
  sequence: Sequence,
  is_first: Bool,
) {
  export = calendar([budget, "UID:1 RECURRENCE-ID:20270112T100000Z DTSTART:20270114T100000Z"])
  dates = dates_in([export])
  for detail in ["", "STATUS:CANCELLED", "SUMMARY:Off", "DTSTART:20270105T100000Z DURATION:PT1H"] {
    var files = [export, message("CANCEL", ["UID:1 SEQUENCE:{sequence} {detail}"])]
    if is_first { files.reverse() }
    archive = archive_of_files(files)
    expect utc_dates(archive)
      == dates.map(date => if sequence == 0 { date } else { "{date} canceled" })
    expect archive.problems == []
  }
}

test "a notice with no series cancels its single dates, or else is reported" {
  notice = message("CANCEL", ["UID:1 SEQUENCE:1"])
  invitation = calendar(["UID:1 RECURRENCE-ID:20270112T100000Z DTSTART:20270112T100000Z"])
  expect dates_in([invitation, notice]) == ["01-12 10:00 canceled"]
  expect problems_in(notice)
    == ["3: This cancels an event that isn't in these files, so it's ignored."]
}

test "in an export, a canceled event with no start isn't taken for a notice" {
  archive = archive_of_files([calendar([budget, "UID:1 SEQUENCE:2 STATUS:CANCELLED"])])
  expect utc_dates(archive) == ["01-05 10:00", "01-12 10:00", "01-19 10:00"]
  expect archive.problems.size == 1
}

test "a date without its series is canceled by any notice of it, and keeps its title" {
  id = each(":20270112T150000Z", ";VALUE=DATE:20270112")
  start = each("", "DTSTART:20270112T150000Z")
  var files = [
    calendar(["UID:1 SUMMARY:Budget RECURRENCE-ID:20270112T150000Z DTSTART:20270112T150000Z"]),
    message("CANCEL", ["UID:1 SEQUENCE:1 RECURRENCE-ID{id} {start}"]),
  ]
  if each(false, true) { files.reverse() }
  archive = archive_of_files(files)
  expect utc_dates(archive) == ["01-12 15:00 canceled"]
  expect archive.search("budget") == [0]
}
