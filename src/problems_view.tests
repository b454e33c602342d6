import ./helpers { calendar, office }
import ./screens { Screen, escape }

test "a series that couldn't be read in full is marked, and Tab says why on any screen" {
  var screen =
    Screen.new(calendar(["SUMMARY:Rounds DTSTART:20270107T090000 RRULE:FREQ=HOURLY"]), (120, 20))
  expect screen.selection().starts_with("! Rounds") and screen.shows("its dates may be wrong")
  screen.press(each("", "\r", "\r\r", screens.ctrl_r))
  before = screen.rows()
  expect screen.shows("Tab 1 problem")
  screen.press("\t")
  expect screen.shows(
    "test.ics, line 5: The repeat rule has FREQ=HOURLY, which this program can't follow"
  )
  screen.press(escape)
  expect screen.rows() == before
}

test "with no problems, there's nothing to open" {
  var screen = Screen.new(office)
  screen.press("\tbudget")
  expect not screen.shows("roblem") and screen.shows("1 of 7")
}
