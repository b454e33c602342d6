// Loads deletions (EXDATE) that match no date.
import ./helpers { archive_of, berlin, calendar, monday_budget }
import ./screens { escape, opened_in_berlin }

test "a deletion at the wrong time is reported, and cancels nothing" {
  var screen = opened_in_berlin(["{monday_budget()} EXDATE{berlin("0406T0900")}"])
  expect screen.shows("So far 6 dates, 6 h") and screen.shows("Tab 1 problem")
  screen.press(escape)
  expect screen.selection().starts_with("! Budget")
  screen.press("\t")
  expect screen.shows(
    "test.ics, line 9: The deletion on 6 Apr 2026 matches no date, so it cancels nothing."
  )
}

test "a deletion on a day that has no date isn't reported" {
  archive = archive_of(calendar(["{monday_budget()} EXDATE{berlin("0407T1000")}"]))
  expect archive.problems == [] and not archive.entries[0].has_problems
}
