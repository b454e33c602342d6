import zone
import ./helpers { berlin, calendar, november_budget, office, utc }
import ./screens { Screen, down, end, escape, home, left, opened_in_berlin, page_down, right, up }

fn opened(query: Str, size: (Int, Int) = (80, 24)) -> Screen {
  var screen = Screen.new(office, size)
  screen.press("{query}\r")
  screen
}

test "a series shows its rule, its hours and what became of each date" {
  var screen = opened("budget", (90, 15))
  screen.press(up.repeat(4))
  expect screen.rows()[..5] == [
    "Budget meeting",
    "Every week on Tuesday at 10:00, with no end.",
    "Room 4, with Ann Lee, José Núñez",
    "Last held Fri 18 Dec 2026 14:00 So far 8 dates, 11 h 30 min (+2 canceled)",
    "Next Tue 12 Jan 2027 10:00 To come no end",
  ]
  expect screen.rows()[6..12] == [
    "Tue 15 Dec 2026 10:00–11:30",
    "last Fri 18 Dec 2026 14:00–15:00 moved from Tue 22 Dec 2026 10:00 · Boardroom",
    "Tue 29 Dec 2026 10:00–11:30 canceled",
    "Tue 5 Jan 2027 10:00–11:30 canceled",
    "next Tue 12 Jan 2027 10:00–11:30",
    "Tue 19 Jan 2027 10:00–11:30",
  ]
}

test "a guest with no name is shown by address, and only an added date is called extra" {
  guests = "ATTENDEE:mailto:bo@example.com ATTENDEE;CN=Ann~Lee:mailto:ann@example.com"
  var screen = opened_in_berlin(["{november_budget()} RDATE{berlin("1110T1400")} {guests}"])
  expect screen.rows()[2] == "Room 4, with bo@example.com, Ann Lee"
  expect screen.dates().filter(row => row.contains("extra date"))
    == ["Tue 10 Nov 2026 14:00–15:00 extra date"]
}

test "the 31st skips shorter months" {
  var screen = opened("payroll")
  expect screen.rows()
      .filter(row => row.ends_with("16:00–17:00"))
      .map(row => row.cut_text("31 ").1?.first_bytes(3) else "")
    == ["Aug", "Oct", "Dec", "Jan", "Mar", "May", "Jul", "Aug"]
  expect screen.shows("To come 5 dates, 5 h")
}

test "a series with no end scrolls on a week at a time" {
  var screen = opened("budget", (60, 12))
  for week in 1..=120 {
    screen.press(down)
    expect screen.selection()
      .starts_with(zone.format("%a %-d %b %Y", utc("2027-01-12 10:00") + 24h * 7 * week))
  }
}

test "a page moves by the rows on the screen, so it passes over no date unseen" {
  var screen = opened("budget", (80, 12))
  screen.press(page_down)
  expect screen.selection().starts_with("Tue 9 Feb 2027") and screen.shows("Tue 19 Jan 2027")
}

test "the keys that jump" {
  var screen = opened("supplier")
  for (key, date) in [
    (home, "Tue 13 Oct 2026"),
    (up, "Tue 13 Oct 2026"),
    (right, "Tue 12 Oct 2027"),
    (right, "Tue 14 Dec 2027"),
    (left, "Tue 8 Dec 2026"),
    ("t", "Tue 12 Jan 2027"),
    (end, "Tue 14 Dec 2027"),
    (down, "Tue 14 Dec 2027"),
  ] {
    screen.press(key)
    expect screen.selection().contains(date)
  }
}

// The date that's selected after Home, and then after each key.
fn jumps(start: Str, rule: Str, keys: [Str]) -> List<Text> {
  var screen =
    opened_in_berlin(["DTSTART;TZID=Europe/Berlin:{start}T090000 DURATION:PT1H RRULE:FREQ={rule}"])
  screen.press(home)
  keys.map(key => {
    screen.press(key)
    zone.format("%-d %b %Y", (screen.app.series_page else panic("it's closed")).selected.start)
  })
}

test "← and → miss no year of a meeting on the fourth Thursday in November" {
  expect jumps("20251127", "YEARLY;BYMONTH=11;BYDAY=4TH", [right, right, right, left, left, left])
    == ["26 Nov 2026", "25 Nov 2027", "23 Nov 2028", "25 Nov 2027", "26 Nov 2026", "27 Nov 2025"]
}

test "→ goes to the date that's nearest to a year later" {
  expect jumps("20260105", "MONTHLY;BYDAY=1MO", [right, right]) == ["4 Jan 2027", "3 Jan 2028"]
  expect jumps("20261102", "WEEKLY", [right]) == ["1 Nov 2027"]
  expect jumps("20261102", "YEARLY;INTERVAL=3", [right]) == ["2 Nov 2029"]
  expect jumps("20261102", "WEEKLY;COUNT=4", [right, right]) == ["23 Nov 2026", "23 Nov 2026"]
}

test "a year is one of the calendar, and a tie goes to the shorter jump" {
  expect jumps("20270601", "DAILY", [right, left]) == ["1 Jun 2028", "1 Jun 2027"]
  expect jumps("20280229", "DAILY", [right]) == ["28 Feb 2029"]
  expect jumps("20260601", "DAILY;INTERVAL=2", [right, down, left])
    == ["31 May 2027", "2 Jun 2027", "3 Jun 2026"]
  expect jumps("99990101", "DAILY", [right, left]) == ["31 Dec 9999", "1 Jan 9999"]
}

test "events of more than a day say when they end" {
  var party = opened("party"), audit = opened("audit")
  expect party.selection() == "last Fri 18 Dec 2026 19:00–01:00 Sat 19 Dec"
  expect audit.selection() == "next Mon 11 Jan 2027 all day, to Wed 13 Jan"
}

test "the summary follows the clock" {
  var screen = opened("budget")
  screen.app.set_time(utc("2027-01-12 10:00"))
  expect screen.shows("Last held Tue 12 Jan 2027 10:00 So far 9 dates, 13 h (+2 canceled)")
}

test "Esc goes back to the search as it was" {
  var screen = opened("ann{down}")
  screen.press(escape)
  expect screen.shows("Search: ann") and screen.selection().contains("Payroll check")
}

test "a long series' totals aren't cut off" {
  daily = "DTSTART:20200101T090000Z DTEND:20200101T094500Z RRULE:FREQ=DAILY;UNTIL=20261231T090000Z"
  var screen = Screen.new(
    calendar(["{daily} EXDATE:20260406T090000Z,20260407T090000Z"]),
    (each(80, 60, 56), 24),
  )
  screen.press("\r")
  expect screen.shows("So far 2,555 dates, 1,916 h 15 min (+2 canceled)")
  expect screen.shows("Last held Thu 31 Dec 2026 09:00")
}

type Columns = Int where 56 <= it <= 110
type Digits = Int where 0 <= it <= 9

test "from 56 columns up, the last and next dates and both totals are whole" (
  columns: Columns,
  digits: Digits,
  is_long: Bool,
) {
  (first, last) = if is_long { (2020, 2033) } else { (2027, 2027) }
  rule = "DTSTART:{first}0101T090000Z RRULE:FREQ=DAILY;UNTIL={last}0112 EXDATE:20270102,20270109"
  var screen = Screen.new(calendar(["{rule} DURATION:PT{Int(10).pow(digits)}H1M"]), (columns, 24))
  screen.press("\r")
  hours = history.hours(screen.app.archive.entries[0].series, screen.app.now, :exact)
  text = screen.rows().join(" ")
  for whole in [
    "Last held Wed 6 Jan 2027 09:00",
    "Next Thu 7 Jan 2027 09:00",
    "So far {words.total_of_dates(hours.so_far)}",
    "To come {words.total_of_dates(hours.to_come else panic("it ends"))}",
  ] {
    expect text.contains(whole)
  }
}
