import ./helpers { calendar, office }
import ./screens { Screen, down, escape }

test "typing narrows the list, which says when each was last held and is next due" {
  var screen = Screen.new(office)
  expect screen.shows("7 of 7")
  screen.press("budget")
  expect screen.shows("1 of 7") and not screen.shows("Stand-up")
  expect screen.selection() == "↻ Budget meeting Room 4 Fri 18 Dec 2026 14:00 Tue 12 Jan 2027 10:00"
  expect screen.shows("Every week on Tuesday at 10:00, with no end.")
  expect screen.shows("Room 4, with Ann Lee, José Núñez")
}

test "the arrows choose while the search box keeps the letters" {
  var screen = Screen.new(office)
  screen.press("ann l{down}")
  expect screen.selection().contains("Payroll check")
  screen.press("ee q")
  expect screen.shows("Nothing matches.") and not screen.session.has_quit()
}

test "Esc clears the search, and then quits" {
  var screen = Screen.new(office)
  screen.press("budget{escape}")
  expect screen.shows("7 of 7") and not screen.session.has_quit()
  screen.press(escape)
  expect screen.session.has_quit()
}

test "times are shown in the user's zone" {
  var screen = Screen.new(office, zone: "America/New_York")
  screen.press("supplier")
  expect screen.selection().ends_with("Tue 12 Jan 2027 06:00")
}

test "a narrow screen keeps the titles and dates" {
  var screen = Screen.new(office, (56, 12))
  screen.press("budget")
  expect screen.selection() == "↻ Budget meeting Fri 18 Dec 2026 Tue 12 Jan 2027"
}

test "a calendar may be empty" {
  var screen = Screen.new(calendar([]))
  screen.press("{down}\r")
  expect screen.shows("These files have no events.")
}
