import ./helpers { short_meetings, utc }
import ./screens { Screen, ctrl_r, down, escape, home, left, right }
import ./totals { Minutes }

const notice = "Hours rounded up to 30 minutes per date"

fn november(rounding: Rounding, columns: Int = 100) -> Screen {
  var screen = Screen.new(short_meetings(), (columns, 24), "Europe/Berlin", rounding)
  screen.press("{ctrl_r}p2026-11\r")
  screen
}

// What's drawn below the totals and their line, cell for cell.
fn Screen.body(edit self) -> List<Text> {
  lines = @frame().text().lines()
  line = lines.find_where(it => it.contains("──")) else panic("there's no line")
  lines[line + 1..].map(it => Text(it))
}

test "a period's total is rounded and says so, and its rows stay as they are" {
  (minutes, unit, hours) = each(
    (1, "1 minute", "4 h 45 min"),
    (15, "15 minutes", "5 h 15 min"),
    (30, "30 minutes", "5 h 30 min"),
    (60, "60 minutes", "7 h"),
    (120, "120 minutes", "12 h"),
  )
  var exact = november(:exact), rounded = november(:up_to(minutes))
  expect exact.shows("Total 8 dates, 4 h 45 min (+1 canceled)") and not exact.shows("round")
  expect rounded.shows("Total 8 dates, {hours} (+1 canceled)")
  expect rounded.shows("Hours rounded up to {unit} per date")
  expect rounded.body() == exact.body() and rounded.body().count(it => it.contains("Nov")) == 9

  rounded.press("{right}{left}")
  expect rounded.shows("Total 8 dates, {hours} (+1 canceled)")
}

test "groups are ordered by their rounded hours" {
  var screen = november(:up_to(30))
  screen.press("g")
  expect screen.rows()[5..10] == [
    "Check-in 4 dates, 2 h 30 min (+1 canceled)",
    "Training 1 date, 2 h",
    "Interview 1 date, 1 h",
    "Audit 1 date, 0 h",
    "Reminder 1 date, 0 h",
  ]
  screen.press("g")
  expect screen.rows()[5..8]
    == ["Room 14 2 dates, 3 h", "Room 1 4 dates, 2 h 30 min (+1 canceled)", "(none) 2 dates, 0 h"]
  screen.press("g")
  expect screen.rows()[5..8]
    == ["Ann Lee 5 dates, 3 h 30 min (+1 canceled)", "(none) 3 dates, 2 h", "Priya Rao 1 date, 1 h"]

  screen = november(:exact)
  screen.press("g")
  expect screen.rows()[5..7]
    == ["Training 1 date, 2 h", "Check-in 4 dates, 1 h 55 min (+1 canceled)"]
}

test "an open group has its rounded total" {
  var screen = november(:up_to(30))
  screen.press("gg{down}\r")
  expect screen.rows()[3..5] == ["Place Room 1", "4 dates, 2 h 30 min (+1 canceled)"]
  expect screen.rows().count(it => it.contains("Check-in")) == 5 and not screen.shows("Room 14")
}

test "a series' totals are rounded however it's opened, and as the clock goes on" {
  var screen = november(:up_to(30), 56)
  screen.press(if each(true, false) { "\r\r" } else { escape })
  if screen.shows("Search:") { screen.press("check\r{home}") }
  expect screen.shows("So far 4 dates, 2 h 30 min (+1 canceled)") and screen.shows(notice)
  expect screen.selection() == "Mon 2 Nov 2026 09:00–09:25"

  screen.app.set_time(utc("2026-11-10 12:00"))
  expect screen.shows("So far 2 dates, 1 h")
  expect screen.shows("To come 2 dates, 1 h 30 min (+1 canceled)")
}

test "a day's total is rounded, and its blocks stay where they are" {
  columns = each(56, 100)
  var exact = november(:exact, columns), rounded = november(:up_to(30), columns)
  for (keys, heading) in [
    ("\r", "Monday 2 November 2026 2 events, 1 h 30 min"),
    (right, "Tuesday 3 November 2026 3 events, 2 h"),
    (right.repeat(13), "Monday 16 November 2026 0 events, 0 h (+1 canceled)"),
  ] {
    exact.press(keys)
    rounded.press(keys)
    expect rounded.rows()[0] == heading and rounded.shows(notice)
    expect rounded.body() == exact.body()
  }
}

type Columns = Int where 56 <= it <= 110

test "each screen with a total has the whole notice from 56 columns up, just if it's rounded" (
  columns: Columns,
  minutes: Minutes,
) {
  var exact = november(:exact, columns), rounded = november(:up_to(minutes), columns)

  // The dates, the groups, a group's dates, a day, a series, and the prompt over an empty period.
  for keys in ["", "g", "\r", "\r", "\r", escape, "{right}p"] {
    exact.press(keys)
    rounded.press(keys)
    expect rounded.shows("rounded up to {minutes.with_noun("minute", "minutes")} per date ─")
    expect not exact.shows("round")
  }
}
