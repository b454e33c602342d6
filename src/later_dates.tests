// Loads changes of "this and all later dates", which are called ranges here.
import ./helpers { archive_of, berlin, calendar, dates_in, monday_budget, problems_of }
import ./screens { Screen, down, home, left, opened_in_berlin, up }

fn range_from(first: Str) -> Text { "UID:1 RECURRENCE-ID;RANGE=THISANDFUTURE{berlin(first)}" }
fn range(first: Str, to: Str) -> Text { "{range_from(first)} DTSTART{berlin(to)}" }
fn change_of(date: Str) -> Text { "UID:1 RECURRENCE-ID{berlin(date)}" }

fn to_tuesdays() -> Text {
  "{range("0316T1000", "0317T1400")} DTEND{berlin("0317T1530")} LOCATION:Room-2"
}

// The rows between the two lines of a series' screen.
fn Screen.dates(edit self) -> List<Text> {
  @rows().split_where(row => row.starts_with("─")).list()[1].filter(row => not row.is_empty())
}

test "a move of this and all later dates moves them all, as one series" {
  var screen = opened_in_berlin([monday_budget(), to_tuesdays()])
  expect screen.dates() == [
    "Mon 2 Mar 2026 10:00–11:00",
    "Mon 9 Mar 2026 10:00–11:00",
    "Tue 17 Mar 2026 14:00–15:30 moved from Mon 16 Mar 2026 10:00 · Room-2",
    "Tue 24 Mar 2026 14:00–15:30 moved from Mon 23 Mar 2026 10:00 · Room-2",
    "Tue 31 Mar 2026 14:00–15:30 moved from Mon 30 Mar 2026 10:00 · Room-2",
    "last Tue 7 Apr 2026 14:00–15:30 moved from Mon 6 Apr 2026 10:00 · Room-2",
  ]
  expect screen.shows("Last held Tue 7 Apr 2026 14:00 So far 6 dates, 8 h")
  expect screen.shows("on Monday at 10:00 (Europe/Berlin), 6 times. Changed from 16 March 2026.")
  expect screen.app.archive.search("") == [0] and screen.app.archive.problems == []
  screen.press("{up}{up}\r{left}")
  expect screen.shows("Monday 23 March 2026") and screen.shows("Nothing is on this day.")
}

test "deletions and a date's own change go by the time first planned, on top of the range" {
  var screen = opened_in_berlin([
    "{monday_budget()} EXDATE{berlin("0330T1000")}",
    to_tuesdays(),
    "{change_of("0323T1000")} DTSTART{berlin("0327T0900")} DTEND{berlin("0327T1000")}",
  ])
  expect screen.dates()[2..] == [
    "Tue 17 Mar 2026 14:00–15:30 moved from Mon 16 Mar 2026 10:00 · Room-2",
    "Fri 27 Mar 2026 09:00–10:00 moved from Mon 23 Mar 2026 10:00 · Room-2",
    "Tue 31 Mar 2026 14:00–15:30 canceled · Room-2",
    "last Tue 7 Apr 2026 14:00–15:30 moved from Mon 6 Apr 2026 10:00 · Room-2",
  ]
  expect screen.shows("So far 5 dates, 6 h (+1 canceled)") and screen.app.archive.problems == []
}

test "the arrow keys keep to the order in which moved dates pass unmoved ones" {
  var screen = opened_in_berlin([
    "UID:1 DTSTART{berlin("0301T1000")} RRULE:FREQ=DAILY",
    range("0310T1000", "0307T0900"),
    range("0320T1000", "0320T1100"),
  ])
  var starts = List<Text>()
  for day in 1..=31 {
    if 7 <= day <= 16 { starts.push(" {day} Mar 2026 09:00") }
    if day <= 9 { starts.push(" {day} Mar 2026 10:00") }
    if day >= 20 { starts.push(" {day} Mar 2026 11:00") }
  }

  screen.press(home)
  for (key, expected) in [(down, starts), (up, starts.reversed())] {
    for at, start in expected {
      if at > 0 { screen.press(key) }
      expect screen.selection()[3..].starts_with(start)
    }
  }
}

test "a series that's moved from the 31st to the 30th still skips the shorter months" {
  var screen = opened_in_berlin([
    "UID:1 DTSTART{berlin("0131T1000")} RRULE:FREQ=MONTHLY;COUNT=4",
    range("0331T1000", "0330T1000"),
  ])
  expect screen.dates().map(row => Text(row.cut_text(" 2026").0))
    == ["Sat 31 Jan", "Mon 30 Mar", "Sat 30 May", "last Thu 30 Jul"]
}

// The problems in a file of one series, which has to be marked just if there are any.
fn reported(file: Str) -> List<Text> {
  archive = archive_of(file)
  expect archive.entries[0].has_problems == not archive.problems.is_empty()
  problems_of(archive)
}

test "a range that only edits gives the later dates its details, and doesn't say that they moved" {
  var screen = opened_in_berlin([
    monday_budget(),
    "{range_from("0330T1000")} SUMMARY:Forecast ATTENDEE;CN=Bo:mailto:bo@example.com",
    "{change_of("0330T1000")} SUMMARY:Handover",
  ])
  expect screen.dates()[3..] == [
    "Mon 23 Mar 2026 10:00–11:00",
    "Mon 30 Mar 2026 10:00–11:00 Handover · with Bo",
    "last Mon 6 Apr 2026 10:00–11:00 Forecast · with Bo",
  ]
  expect screen.app.archive.search("forecast") == [0]
}

test "a range lapses for the later dates if another file has the series with a higher SEQUENCE" {
  reissued = "{monday_budget()} SEQUENCE:1"
  expect dates_in([calendar([to_tuesdays()]), calendar([reissued])])[2..4]
    == ["03-17 13:00 moved", "03-23 09:00"]
  for other in [calendar([monday_budget()]), calendar([reissued, to_tuesdays()])] {
    expect dates_in([calendar([to_tuesdays()]), other])[2..4]
      == ["03-17 13:00 moved", "03-24 13:00 moved"]
  }
}

test "a range replaces an older range or change from its own first date" {
  older = "{each(range_from("0316T1000"), change_of("0316T1000"))} DTSTART{berlin("0318T1000")}"
  file = calendar([monday_budget(), "{to_tuesdays()} SEQUENCE:1", older])
  expect dates_in([file])[2..4] == ["03-17 13:00 moved", "03-24 13:00 moved"]
    and reported(file) == []
}

test "of two ranges from one date that are just as new, the one that's left out is reported" {
  file = calendar([range("0316T1000", "0318T1000"), to_tuesdays(), monday_budget()])
  expect dates_in([file])[2..4] == ["03-17 13:00 moved", "03-24 13:00 moved"]
  expect reported(file)
    == ["2: The event at line 7 changes the same date, so this one is left out."]
}

test "a move that's no newer brings back no date that a range canceled" {
  (first, so_far) = each(
    ("0309T1000", "1 date, 1 h (+5 canceled)"),
    ("0316T1000", "2 dates, 2 h (+4 canceled)"),
    ("0330T1000", "4 dates, 5 h (+2 canceled)"),
  )
  var screen =
    opened_in_berlin([monday_budget(), "{range_from(first)} STATUS:CANCELLED", to_tuesdays()])
  expect screen.shows("So far {so_far}") and screen.shows("Tue 7 Apr 2026 14:00–15:30 canceled")
}

fn canceled_from(first: Str, sequence: Int) -> Text {
  "{range_from(first)} SEQUENCE:{sequence} STATUS:CANCELLED"
}

test "a newer move replaces a cancellation from the same date" {
  move = "{range("0316T1000", "0317T1000")} SEQUENCE:2"
  var events = [monday_budget(), canceled_from("0316T1000", 1), move]
  if each(false, true) { events.reverse() }
  var screen = opened_in_berlin(events.map(event => event[..]))
  expect screen.dates().map(row => Text(row.cut_text(" 2026").0))
    == ["Mon 2 Mar", "Mon 9 Mar", "Tue 17 Mar", "Tue 24 Mar", "Tue 31 Mar", "last Tue 7 Apr"]
  expect screen.shows("So far 6 dates, 6 h") and not screen.shows("canceled")
  expect screen.app.archive.problems == []
}

test "dates stay canceled if the move is from a later date, is older, isn't followed or only edits" {
  (sequence, change) = each(
    (1, "{range("0330T1000", "0331T1000")} SEQUENCE:2"),
    (2, "{range("0316T1000", "0317T1000")} SEQUENCE:1"),
    (1, "{range_from("0316T1000")} DTSTART:20260317 SEQUENCE:2"),
    (1, "{range_from("0316T1000")} LOCATION:Room-2 SEQUENCE:2"),
  )
  var screen = opened_in_berlin([monday_budget(), canceled_from("0316T1000", sequence), change])
  expect screen.shows("So far 2 dates, 2 h (+4 canceled)")
}

test "an edit of all later dates replaces an older cancellation of its first date alone" {
  var screen = opened_in_berlin([
    monday_budget(),
    "{change_of("0316T1000")} SEQUENCE:1 STATUS:CANCELLED",
    "{range_from("0316T1000")} SEQUENCE:2 LOCATION:Room-2",
  ])
  expect screen.shows("So far 6 dates, 6 h") and not screen.shows("canceled")
}

test "an old export's cancellation of all later dates applies though the series lacks its date" {
  stamp = "DTSTAMP:20260201T000000Z"
  earlier = calendar(["{monday_budget()} {stamp}", "{canceled_from("0330T1000", 0)} {stamp}"])
  on_tuesdays = "{monday_budget().replace("0302", "0303")} DTSTAMP:20260220T000000Z"
  expect dates_in([earlier, calendar([on_tuesdays])])[3..]
    == ["03-24 09:00", "03-31 08:00 canceled", "04-07 08:00 canceled"]
}

test "a deleted date stays canceled when a move brings back the others" {
  var screen = opened_in_berlin([
    "{monday_budget()} EXDATE{berlin(each("0316T1000", "0330T1000"))}",
    canceled_from("0316T1000", 1),
    "{to_tuesdays()} SEQUENCE:2",
  ])
  expect screen.shows("So far 5 dates, 6 h 30 min (+1 canceled)")
}

const mondays: [Str; 6] = ["0302", "0309", "0316", "0323", "0330", "0406"]
type Week = Int where 0 <= it <= 5
type Sequence = Int where 0 <= it <= 3
data Message { week: Week, sequence: Sequence, cancels: Bool }

test "a date is canceled just if a cancellation reaches it that no move has replaced" (
  sent: List<Message>,
) {
  events = [monday_budget()] + sent.map(it => {
    first = "{mondays[it.week]}T1000"
    if it.cancels { return canceled_from(first, it.sequence) }
    "{range(first, "{mondays[it.week]}T1400")} SEQUENCE:{it.sequence}"
  })

  standing = sent.filter(
    it => it.cancels
      and not sent.any(
        move => not move.cancels and move.week == it.week and move.sequence > it.sequence
      )
  )
  expect dates_in([calendar(events.map(event => event[..]))])
      .map(date => date.ends_with("canceled"))
    == List.filled_by(6, week => standing.any(it => it.week <= week))
}

fn refused(reason: Str) -> List<Text> {
  ["4: This program can't change a range of dates {reason}, so no later one is changed."]
}

test "a range that matches no date is reported, and is one extra date" {
  file = calendar([range("0317T1000", "0318T1400"), monday_budget()])
  expect dates_in([file])[2..5] == ["03-16 09:00", "03-18 13:00 moved", "03-23 09:00"]
  expect reported(file) == refused("that matches no date")
  expect reported(calendar([to_tuesdays()])) == refused("that matches no date")
}

const all_day = "UID:1 DTSTART:20260323 RRULE:FREQ=WEEKLY;COUNT=2"
const from_23_march = "UID:1 RECURRENCE-ID;RANGE=THISANDFUTURE:20260323"

test "a range that switches between timed and all-day is reported, and changes one date" {
  to_all_day = calendar(["{from_23_march} DTSTART:20260324", monday_budget()])
  expect dates_in([to_all_day])[3..5] == ["03-24 00:00 moved", "03-30 08:00"]
  to_timed = calendar(["{from_23_march} DTSTART:20260324T100000Z", all_day])
  expect dates_in([to_timed]) == ["03-24 10:00 moved", "03-30 00:00"]
  expect reported(each(to_all_day, to_timed)) == refused("between timed and all-day")
}

test "an all-day series moves by whole days, though the clocks change" {
  var screen = opened_in_berlin([all_day, "{from_23_march} DTSTART:20260331 DTEND:20260402"])
  expect screen.selection()
    == "last Tue 7 Apr 2026 all day, to Wed 8 Apr moved from Mon 30 Mar 2026"
}

test "UNTIL goes by the times first planned" {
  whole = monday_budget().replace("COUNT=6", "UNTIL=20260323T090000Z")
  expect dates_in([calendar([whole, range("0316T1000", each("0317T1000", "0303T1000"))])]).size == 4
}

test "an added date keeps its own length if its range gives none" {
  whole = "{monday_budget()} RDATE;VALUE=PERIOD:20260408T060000Z/PT3H"
  var screen = opened_in_berlin([whole, range("0316T1000", "0317T1400")])
  expect screen.selection().starts_with("last Thu 9 Apr 2026 12:00–15:00 moved from Wed 8 Apr")
}

test "a range moves no date off the end of the calendar" {
  whole = "UID:1 DTSTART;TZID=Asia/Tokyo:00010101T120000 DURATION:P3650000D RRULE:FREQ=DAILY"
  id = "UID:1 RECURRENCE-ID;RANGE=THISANDFUTURE:00010101"
  file = calendar(["{whole} EXDATE:99990101 RDATE:99990101T150000", "{id} DTSTART:99991230T120000"])
  expect dates_in([file]) == ["12-30 03:00 moved", "12-31 03:00 moved"]
  var screen = Screen.new(file)
  screen.press("\r{down}{down}\r")
  expect screen.shows("Friday 31 December 9999")
  expect reported(calendar(["{id} DTSTART:99991231T230000Z", whole]))
    == refused("to outside the years 0 to 9999")
}
