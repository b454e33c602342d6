import ./helpers { berlin, calendar, november_budget, office, today, zone_named }
import ./loader { Loader }
import ./screens { Screen, escape }

test "a series that couldn't be read in full is marked, and Tab says why on any screen" {
  var screen =
    Screen.new(calendar(["SUMMARY:Rounds DTSTART:20270107T090000 RRULE:FREQ=HOURLY"]), (120, 20))
  expect screen.selection().starts_with("! Rounds") and screen.shows("its dates may be wrong")
  screen.press(each("", "\r", "\r\r", screens.ctrl_r))
  before = screen.rows()
  expect screen.shows("Tab 1 problem")
  screen.press("\t")
  expect screen.shows(
    "test.ics, line 5: The repeat rule has FREQ=HOURLY, which this program can't follow"
  )
  screen.press(escape)
  expect screen.rows() == before
}

test "problems are listed by file and then by line, whenever they were found" {
  range = "RECURRENCE-ID;RANGE=THISANDFUTURE{berlin("1117T0900")} DTSTART{berlin("1118T0900")}"
  var loader = Loader.new(zone_named("Europe/Berlin"))
  loader.add_file("a.ics", calendar(["DTSTART:20261102 {"X-FILLER:1 ".repeat(20)}STATUS:MAYBE"]))
  loader.add_file("b.ics", calendar([
    "{november_budget()} EXDATE{berlin("1109T1000")}",
    "UID:s {range} RRULE:FREQ=DAILY",
  ]))

  var screen = Screen.showing(loader.finish(today()), (130, 20))
  screen.press("\t")
  expect screen.rows().filter(row => row.contains(".ics")) == [
    `a.ics, line 24: "MAYBE" isn't a status, so it's ignored.`,
    "b.ics, line 9: The deletion on 9 Nov 2026 matches no date, so it cancels nothing.",
    "b.ics, line 11: This changes a range of dates, so its own repeats, deletions and added dates are ignored.",
    "b.ics, line 13: This program can't change a range of dates that matches no date, so no later one is changed.",
  ]
}

test "with no problems, there's nothing to open" {
  var screen = Screen.new(office)
  screen.press("\tbudget")
  expect not screen.shows("roblem") and screen.shows("1 of 7")
}
