// Loads changes of "this and all later dates", which are called ranges here.
import ./helpers { berlin, monday_budget }
import ./screens { Screen, down, home, left, opened_in_berlin, up }

fn range_from(first: Str) -> Text { "UID:1 RECURRENCE-ID;RANGE=THISANDFUTURE{berlin(first)}" }
fn range(first: Str, to: Str) -> Text { "{range_from(first)} DTSTART{berlin(to)}" }
fn change_of(date: Str) -> Text { "UID:1 RECURRENCE-ID{berlin(date)}" }

fn to_tuesdays() -> Text {
  "{range("0316T1000", "0317T1400")} DTEND{berlin("0317T1530")} LOCATION:Room-2"
}

// The rows between the two lines of a series' screen.
fn Screen.dates(edit self) -> List<Text> {
  @rows().split_where(row => row.starts_with("─")).list()[1].filter(row => not row.is_empty())
}

test "a move of this and all later dates moves them all, as one series" {
  var screen = opened_in_berlin([monday_budget(), to_tuesdays()])
  expect screen.dates() == [
    "Mon 2 Mar 2026 10:00–11:00",
    "Mon 9 Mar 2026 10:00–11:00",
    "Tue 17 Mar 2026 14:00–15:30 moved from Mon 16 Mar 2026 10:00 · Room-2",
    "Tue 24 Mar 2026 14:00–15:30 moved from Mon 23 Mar 2026 10:00 · Room-2",
    "Tue 31 Mar 2026 14:00–15:30 moved from Mon 30 Mar 2026 10:00 · Room-2",
    "last Tue 7 Apr 2026 14:00–15:30 moved from Mon 6 Apr 2026 10:00 · Room-2",
  ]
  expect screen.shows("Last held Tue 7 Apr 2026 14:00 So far 6 dates, 8 h")
  expect screen.app.archive.search("") == [0] and screen.app.archive.problems == []
  screen.press("{up}{up}\r{left}")
  expect screen.shows("Monday 23 March 2026") and screen.shows("Nothing is on this day.")
}

test "deletions and a date's own change go by the time first planned, on top of the range" {
  var screen = opened_in_berlin([
    "{monday_budget()} EXDATE{berlin("0330T1000")}",
    to_tuesdays(),
    "{change_of("0323T1000")} DTSTART{berlin("0327T0900")} DTEND{berlin("0327T1000")}",
  ])
  expect screen.dates()[2..] == [
    "Tue 17 Mar 2026 14:00–15:30 moved from Mon 16 Mar 2026 10:00 · Room-2",
    "Fri 27 Mar 2026 09:00–10:00 moved from Mon 23 Mar 2026 10:00 · Room-2",
    "Tue 31 Mar 2026 14:00–15:30 canceled · Room-2",
    "last Tue 7 Apr 2026 14:00–15:30 moved from Mon 6 Apr 2026 10:00 · Room-2",
  ]
  expect screen.shows("So far 5 dates, 6 h (+1 canceled)") and screen.app.archive.problems == []
}

test "the arrow keys keep to the order in which moved dates pass unmoved ones" {
  var screen = opened_in_berlin([
    "UID:1 DTSTART{berlin("0301T1000")} RRULE:FREQ=DAILY",
    range("0310T1000", "0307T0900"),
    range("0320T1000", "0320T1100"),
  ])
  var starts = List<Text>()
  for day in 1..=31 {
    if 7 <= day <= 16 { starts.push(" {day} Mar 2026 09:00") }
    if day <= 9 { starts.push(" {day} Mar 2026 10:00") }
    if day >= 20 { starts.push(" {day} Mar 2026 11:00") }
  }

  screen.press(home)
  for (key, expected) in [(down, starts), (up, starts.reversed())] {
    for at, start in expected {
      if at > 0 { screen.press(key) }
      expect screen.selection()[3..].starts_with(start)
    }
  }
}

test "a series that's moved from the 31st to the 30th still skips the shorter months" {
  var screen = opened_in_berlin([
    "UID:1 DTSTART{berlin("0131T1000")} RRULE:FREQ=MONTHLY;COUNT=4",
    range("0331T1000", "0330T1000"),
  ])
  expect screen.dates().map(row => Text(row.cut_text(" 2026").0))
    == ["Sat 31 Jan", "Mon 30 Mar", "Sat 30 May", "last Thu 30 Jul"]
}
