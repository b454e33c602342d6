// Moves and edits of "this and all later dates". Cancellations of those are in
// ranges_canceled.tests, and ranges_drawn.tests compares drawn files with a model.
import ./helpers {
  archive_of, berlin, browse, calendar, change_of, dates_in, meeting, monday_budget, problems_of,
  range_from, range_to, to_tuesdays,
}
import ./screens { Screen, down, home, left, opened_in_berlin, up }
import ./series { Plan, Series }

test "a move of this and all later dates moves them all, as one series" {
  var screen = opened_in_berlin([monday_budget(), to_tuesdays()])
  expect screen.dates() == [
    "Mon 2 Mar 2026 10:00–11:00",
    "Mon 9 Mar 2026 10:00–11:00",
    "Tue 17 Mar 2026 14:00–15:30 moved from Mon 16 Mar 2026 10:00 · Room-2",
    "Tue 24 Mar 2026 14:00–15:30 moved from Mon 23 Mar 2026 10:00 · Room-2",
    "Tue 31 Mar 2026 14:00–15:30 moved from Mon 30 Mar 2026 10:00 · Room-2",
    "last Tue 7 Apr 2026 14:00–15:30 moved from Mon 6 Apr 2026 10:00 · Room-2",
  ]
  expect screen.shows("Last held Tue 7 Apr 2026 14:00 So far 6 dates, 8 h")
  expect screen.shows("on Monday at 10:00 (Europe/Berlin), 6 times. Changed from 16 March 2026.")
  expect screen.app.archive.search("") == [0] and screen.app.archive.problems == []
  screen.press("{up}{up}\r{left}")
  expect screen.shows("Monday 23 March 2026") and screen.shows("Nothing is on this day.")
}

test "deletions and a date's own change go by the time first planned, on top of the range" {
  var screen = opened_in_berlin([
    "{monday_budget()} EXDATE{berlin("0330T1000")}",
    to_tuesdays(),
    "{change_of("0323T1000")} DTSTART{berlin("0327T0900")} DTEND{berlin("0327T1000")}",
  ])
  expect screen.dates()[2..] == [
    "Tue 17 Mar 2026 14:00–15:30 moved from Mon 16 Mar 2026 10:00 · Room-2",
    "Fri 27 Mar 2026 09:00–10:00 moved from Mon 23 Mar 2026 10:00 · Room-2",
    "Tue 31 Mar 2026 14:00–15:30 canceled · Room-2",
    "last Tue 7 Apr 2026 14:00–15:30 moved from Mon 6 Apr 2026 10:00 · Room-2",
  ]
  expect screen.shows("So far 5 dates, 6 h (+1 canceled)") and screen.app.archive.problems == []
}

test "the arrow keys keep to the order in which moved dates pass unmoved ones" {
  var screen = opened_in_berlin([
    "UID:1 DTSTART{berlin("0301T1000")} RRULE:FREQ=DAILY",
    range_to("0310T1000", "0307T0900"),
    range_to("0320T1000", "0320T1100"),
  ])
  var starts = List<Text>()
  for day in 1..=31 {
    if 7 <= day <= 16 { starts.push(" {day} Mar 2026 09:00") }
    if day <= 9 { starts.push(" {day} Mar 2026 10:00") }
    if day >= 20 { starts.push(" {day} Mar 2026 11:00") }
  }

  screen.press(home)
  for (key, expected) in [(down, starts), (up, starts.reversed())] {
    for at, start in expected {
      if at > 0 { screen.press(key) }
      expect screen.selection()[3..].starts_with(start)
    }
  }
}

test "a series that's moved from the 31st to the 30th still skips the shorter months" {
  var screen = opened_in_berlin([
    "UID:1 DTSTART{berlin("0131T1000")} RRULE:FREQ=MONTHLY;COUNT=4",
    range_to("0331T1000", "0330T1000"),
  ])
  expect screen.dates().map(row => Text(row.cut_text(" 2026").0))
    == ["Sat 31 Jan", "Mon 30 Mar", "Sat 30 May", "last Thu 30 Jul"]
}

// The problems in a file of one series, which has to be marked just if there are any.
fn reported(file: Str) -> List<Text> {
  archive = archive_of(file)
  expect archive.entries[0].has_problems == not archive.problems.is_empty()
  problems_of(archive)
}

test "a range that only edits gives the later dates its details, and doesn't say that they moved" {
  var screen = opened_in_berlin([
    monday_budget(),
    "{range_from("0330T1000")} SUMMARY:Forecast ATTENDEE;CN=Bo:mailto:bo@example.com",
    "{change_of("0330T1000")} SUMMARY:Handover",
  ])
  expect screen.dates()[3..] == [
    "Mon 23 Mar 2026 10:00–11:00",
    "Mon 30 Mar 2026 10:00–11:00 Handover · with Bo",
    "last Mon 6 Apr 2026 10:00–11:00 Forecast · with Bo",
  ]
  expect screen.app.archive.search("forecast") == [0]
}

test "a range lapses for the later dates if another file has the series with a higher SEQUENCE" {
  reissued = "{monday_budget()} SEQUENCE:1"
  expect dates_in([calendar([to_tuesdays()]), calendar([reissued])])[2..4]
    == ["03-17 13:00 moved", "03-23 09:00"]
  for other in [calendar([monday_budget()]), calendar([reissued, to_tuesdays()])] {
    expect dates_in([calendar([to_tuesdays()]), other])[2..4]
      == ["03-17 13:00 moved", "03-24 13:00 moved"]
  }
}

test "a range replaces an older range or change from its own first date" {
  older = "{each(range_from("0316T1000"), change_of("0316T1000"))} DTSTART{berlin("0318T1000")}"
  file = calendar([monday_budget(), "{to_tuesdays()} SEQUENCE:1", older])
  expect dates_in([file])[2..4] == ["03-17 13:00 moved", "03-24 13:00 moved"]
    and reported(file) == []
}

test "of two ranges from one date that are just as new, the one that's left out is reported" {
  file = calendar([range_to("0316T1000", "0318T1000"), to_tuesdays(), monday_budget()])
  expect dates_in([file])[2..4] == ["03-17 13:00 moved", "03-24 13:00 moved"]
  expect reported(file)
    == ["2: The event at line 7 changes the same date, so this one is left out."]
}

fn refused(reason: Str) -> List<Text> {
  ["4: This program can't change a range of dates {reason}, so no later one is changed."]
}

test "a range that matches no date is reported, and is one extra date" {
  file = calendar([range_to("0317T1000", "0318T1400"), monday_budget()])
  expect dates_in([file])[2..5] == ["03-16 09:00", "03-18 13:00 moved", "03-23 09:00"]
  expect reported(file) == refused("that matches no date")
  expect reported(calendar([to_tuesdays()])) == refused("that matches no date")
}

const all_day = "UID:1 DTSTART:20260323 RRULE:FREQ=WEEKLY;COUNT=2"
const from_23_march = "UID:1 RECURRENCE-ID;RANGE=THISANDFUTURE:20260323"

test "a range that switches between timed and all-day is reported, and changes one date" {
  to_all_day = calendar(["{from_23_march} DTSTART:20260324", monday_budget()])
  expect dates_in([to_all_day])[3..5] == ["03-24 00:00 moved", "03-30 08:00"]
  to_timed = calendar(["{from_23_march} DTSTART:20260324T100000Z", all_day])
  expect dates_in([to_timed]) == ["03-24 10:00 moved", "03-30 00:00"]
  expect reported(each(to_all_day, to_timed)) == refused("between timed and all-day")
}

test "an all-day series moves by whole days, though the clocks change" {
  var screen = opened_in_berlin([all_day, "{from_23_march} DTSTART:20260331 DTEND:20260402"])
  expect screen.selection()
    == "last Tue 7 Apr 2026 all day, to Wed 8 Apr moved from Mon 30 Mar 2026"
}

test "UNTIL goes by the times first planned" {
  whole = monday_budget().replace("COUNT=6", "UNTIL=20260323T090000Z")
  expect dates_in([calendar([whole, range_to("0316T1000", each("0317T1000", "0303T1000"))])]).size
    == 4
}

test "an added date keeps its own length if its range gives none" {
  whole = "{monday_budget()} RDATE;VALUE=PERIOD:20260408T060000Z/PT3H"
  var screen = opened_in_berlin([whole, range_to("0316T1000", "0317T1400")])
  expect screen.selection().starts_with("last Thu 9 Apr 2026 12:00–15:00 moved from Wed 8 Apr")
}

test "a range moves no date off the end of the calendar" {
  whole = "UID:1 DTSTART;TZID=Asia/Tokyo:00010101T120000 DURATION:P3650000D RRULE:FREQ=DAILY"
  id = "UID:1 RECURRENCE-ID;RANGE=THISANDFUTURE:00010101"
  file = calendar(["{whole} EXDATE:99990101 RDATE:99990101T150000", "{id} DTSTART:99991230T120000"])
  expect dates_in([file]) == ["12-30 03:00 moved", "12-31 03:00 moved"]
  var screen = Screen.new(file)
  screen.press("\r{down}{down}\r")
  expect screen.shows("Friday 31 December 9999")
  expect reported(calendar(["{id} DTSTART:99991231T230000Z", whole]))
    == refused("to outside the years 0 to 9999")
}

type Hour = Int where -30 <= it <= 200
type FarHours = Int where -900 <= it <= 900

test "browsing and periods agree with a list of every date, however ranges pass each other" (
  drawn: Map<Hour, (FarHours, FarHours)>,
) {
  usual = meeting("1970-01-01 10:00", :daily, :count(8)).plan
  ranges = drawn.map((hour, change) => Range {
    first: WallTime { day: 0 }.plus_seconds(3600 * hour),
    shift: 3600 * change.0,
    length: Length { time: 1h * change.1.abs() },
    details: usual.details,
  })

  series = Series.new(Plan { ..usual, ranges: Ranges.new(ranges) })
  expected = List.filled_by(8, day => {
    planned = 24 * day + 10
    latest = drawn.keys().filter(hour => hour <= planned).max()
    (shift, length) = if latest is some(hour) { drawn[hour] } else { (0, 1) }
    start = Moment.epoch() + 1h * (planned + shift)
    (start, day, start + 1h * length.abs(), shift != 0)
  })

  positions = browse(series)
  found = positions.map(position => series.occurrence(position))
  expect found.map(
    it => (it.span.start, it.position.original.day, it.span.end, it.moved_from is not none)
  ) == expected.sorted()
  for at, position in positions { expect series.before(position) == positions.get(at - 1) }
  for day in -40..=90 {
    start = Moment.epoch() + 24h * day
    expect series.between(start, start + 24h).map(it => it.position).sorted()
      == found.filter(it => it.span.overlaps(start, start + 24h)).map(it => it.position)
  }
}
