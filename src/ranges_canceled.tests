// Loads cancellations of "this and all later dates", and the ranges that may replace one.
import ./helpers {
  archive_of_files, berlin, calendar, change_of, dates_in, dates_in_period, in_either_order,
  january_budget, message, monday_budget, november_budget, november_total, range_from, range_to,
  shown_dates, to_tuesdays, utc, utc_dates,
}
import ./history
import ./screens { opened_in_berlin }

test "canceling this and all later dates cancels the later ones too" {
  notice =
    message("CANCEL", ["UID:1 SEQUENCE:2 RECURRENCE-ID;RANGE=THISANDFUTURE:20270112T100000Z"])
  archive = archive_of_files([calendar([january_budget]), notice])
  expect utc_dates(archive) == ["01-05 10:00", "01-12 10:00 canceled", "01-19 10:00 canceled"]
  expect archive.problems == []
}

type Day = Int where 10 <= it <= 19

test "no date that was planned from a canceled range's start on is held, due or counted" (
  from: Day,
  moved: (Day, Day),
  added: Day,
  today: Day,
  has_end: Bool,
) {
  rule = if has_end { "RRULE:FREQ=DAILY;COUNT=10" } else { "RRULE:FREQ=DAILY" }
  series = archive_of_files([
    calendar([
      "UID:1 DTSTART:20270110T100000Z DURATION:PT1H {rule} RDATE:202701{added}T150000Z",
      "UID:1 RECURRENCE-ID:202701{moved.0}T100000Z DTSTART:202701{moved.1}T100000Z",
    ]),
    message("CANCEL", ["UID:1 RECURRENCE-ID;RANGE=THISANDFUTURE:202701{from}T100000Z"]),
  ]).entries[0].series

  var starts = List<Moment>()
  for day in 10..from {
    starts.push(utc("2027-01-{if day == moved.0 { moved.1 } else { day }} 10:00"))
  }

  if added < from { starts.push(utc("2027-01-{added} 15:00")) }

  now = utc("2027-01-{today} 12:00")
  (held, due) = (starts.filter(start => start <= now), starts.filter(start => start > now))
  expect history.last_held(series, now)?.span.start == held.max()
  expect history.next_due(series, now)?.span.start == due.min()
  expect history.hours(series, now, :exact).so_far.seconds == 3600 * held.size
}

test "a move that's no newer brings back no date that a range canceled" {
  (first, so_far) = each(
    ("0309T1000", "1 date, 1 h (+5 canceled)"),
    ("0316T1000", "2 dates, 2 h (+4 canceled)"),
    ("0330T1000", "4 dates, 5 h (+2 canceled)"),
  )
  var screen =
    opened_in_berlin([monday_budget(), "{range_from(first)} STATUS:CANCELLED", to_tuesdays()])
  expect screen.shows("So far {so_far}") and screen.shows("Tue 7 Apr 2026 14:00–15:30 canceled")
}

fn canceled_from(first: Str, sequence: Int) -> Text {
  "{range_from(first)} SEQUENCE:{sequence} STATUS:CANCELLED"
}

test "a newer move replaces a cancellation from the same date" {
  move = "{range_to("0316T1000", "0317T1000")} SEQUENCE:2"
  var events = [monday_budget(), canceled_from("0316T1000", 1), move]
  if each(false, true) { events.reverse() }
  var screen = opened_in_berlin(events.map(event => event[..]))
  expect screen.dates().map(row => Text(row.cut_text(" 2026").0))
    == ["Mon 2 Mar", "Mon 9 Mar", "Tue 17 Mar", "Tue 24 Mar", "Tue 31 Mar", "last Tue 7 Apr"]
  expect screen.shows("So far 6 dates, 6 h") and not screen.shows("canceled")
  expect screen.app.archive.problems == []
}

test "dates stay canceled if the move is from a later date, is older, isn't followed or only edits" {
  (sequence, change) = each(
    (1, "{range_to("0330T1000", "0331T1000")} SEQUENCE:2"),
    (2, "{range_to("0316T1000", "0317T1000")} SEQUENCE:1"),
    (1, "{range_from("0316T1000")} DTSTART:20260317 SEQUENCE:2"),
    (1, "{range_from("0316T1000")} LOCATION:Room-2 SEQUENCE:2"),
  )
  var screen = opened_in_berlin([monday_budget(), canceled_from("0316T1000", sequence), change])
  expect screen.shows("So far 2 dates, 2 h (+4 canceled)")
}

test "an edit of all later dates replaces an older cancellation of its first date alone" {
  var screen = opened_in_berlin([
    monday_budget(),
    "{change_of("0316T1000")} SEQUENCE:1 STATUS:CANCELLED",
    "{range_from("0316T1000")} SEQUENCE:2 LOCATION:Room-2",
  ])
  expect screen.shows("So far 6 dates, 6 h") and not screen.shows("canceled")
}

test "an old export's cancellation of all later dates applies though the series lacks its date" {
  stamp = "DTSTAMP:20260201T000000Z"
  earlier = calendar(["{monday_budget()} {stamp}", "{canceled_from("0330T1000", 0)} {stamp}"])
  on_tuesdays = "{monday_budget().replace("0302", "0303")} DTSTAMP:20260220T000000Z"
  expect dates_in([earlier, calendar([on_tuesdays])])[3..]
    == ["03-24 09:00", "03-31 08:00 canceled", "04-07 08:00 canceled"]
}

test "a cancellation of all later dates lapses for the later ones if the series is issued again" {
  change = "UID:s RECURRENCE-ID;RANGE=THISANDFUTURE{berlin("1116T0900")} STATUS:CANCELLED"
  earlier = each(calendar([november_budget(), change]), message("CANCEL", [change]))
  (sequence, last, total) = each(
    (1, "23 Nov 09:00–10:00", "3 dates, 3 h (+1 canceled)"),
    (0, "23 Nov 09:00–10:00 canceled", "2 dates, 2 h (+2 canceled)"),
  )
  archive = in_either_order(earlier, calendar(["{november_budget()} SEQUENCE:{sequence}"]))
  expect shown_dates(archive)[2..] == ["16 Nov 09:00–10:00 canceled", last]
  expect november_total(archive) == total
}

test "with no series, a cancellation of all later dates cancels even a newer invitation" {
  notice = "UID:s SEQUENCE:1 RECURRENCE-ID;RANGE=THISANDFUTURE{berlin("1109T0900")}"
  date = berlin("1116T0900")
  invitation = "UID:s SUMMARY:Budget SEQUENCE:2 DURATION:PT1H RECURRENCE-ID{date} DTSTART{date}"
  archive = in_either_order(message("CANCEL", [notice]), message("REQUEST", [invitation]))
  expect shown_dates(archive) == ["9 Nov 09:00–10:00 canceled", "16 Nov 09:00–10:00 canceled"]
  expect dates_in_period(archive, "budget", "2026-11").items.size == 2
  expect november_total(archive) == "0 dates, 0 h (+2 canceled)"
}

test "a deleted date stays canceled when a move brings back the others" {
  var screen = opened_in_berlin([
    "{monday_budget()} EXDATE{berlin(each("0316T1000", "0330T1000"))}",
    canceled_from("0316T1000", 1),
    "{to_tuesdays()} SEQUENCE:2",
  ])
  expect screen.shows("So far 5 dates, 6 h 30 min (+1 canceled)")
}

const mondays: [Str; 6] = ["0302", "0309", "0316", "0323", "0330", "0406"]
type Week = Int where 0 <= it <= 5
type Sequence = Int where 0 <= it <= 3
data Message { week: Week, sequence: Sequence, cancels: Bool }

test "a date is canceled just if a cancellation reaches it that no move has replaced" (
  sent: List<Message>,
) {
  events = [monday_budget()] + sent.map(it => {
    first = "{mondays[it.week]}T1000"
    if it.cancels { return canceled_from(first, it.sequence) }
    "{range_to(first, "{mondays[it.week]}T1400")} SEQUENCE:{it.sequence}"
  })

  standing = sent.filter(
    it => it.cancels
      and not sent.any(
        move => not move.cancels and move.week == it.week and move.sequence > it.sequence
      )
  )
  expect dates_in([calendar(events.map(event => event[..]))])
      .map(date => date.ends_with("canceled"))
    == List.filled_by(6, week => standing.any(it => it.week <= week))
}
