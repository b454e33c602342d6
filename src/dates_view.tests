import ./helpers { autumn, berlin, calendar, utc }
import ./screens { Screen, ctrl_r, down, end, escape, home, page_down, page_up, right, up }

// The search, for a user in Berlin in November 2026.
fn in_november(contents: Str, size: (Int, Int) = (100, 30)) -> Screen {
  var screen = Screen.new(contents, size, "Europe/Berlin")
  screen.app.set_time(utc("2026-11-15 12:00"))
  screen
}

// The rows between the screen's two lines.
fn Screen.listed(edit self) -> List<Text> {
  @rows()
    .split_where(row => row.starts_with("─"))
    .list()[1]
    .map(row => Text(row.trim_suffix("┃").trim()))
    .filter(row => not row.is_empty())
}

test "Ctrl+R lists this month's matching dates below their total" {
  var screen = in_november(autumn())
  expect screen.shows("Ctrl+R dates")
  screen.press("budget{ctrl_r}")
  expect screen.rows()[..3] == [
    "Search budget",
    "Period 1 November 2026 to 30 November 2026",
    "Total 4 dates, 4 h 30 min (+1 canceled)",
  ]
  expect screen.listed() == [
    "Tue 3 Nov 2026 10:00–11:00 Budget · Room 4",
    "Tue 10 Nov 2026 10:00–11:00 Budget · Room 4",
    "Tue 17 Nov 2026 10:00–11:00 Budget · Room 4",
    "Tue 24 Nov 2026 10:00–11:00 Budget · Room 4 · canceled",
    "Mon 30 Nov 2026 14:00–15:30 Budget · Boardroom · moved from Tue 1 Dec 2026 10:00",
  ]
}

test "the current month is the user's" {
  var screen = in_november(autumn())
  screen.app.set_time(utc("2026-11-30 23:30"))
  screen.press(ctrl_r)
  expect screen.shows("1 December 2026 to 31 December 2026")
}

test "what doesn't fit on a row goes below it" {
  title = "Quarterly~review~of~the~budget~for~the~northern~and~southern~offices"
  event = "SUMMARY:{title} LOCATION:Boardroom DTSTART{berlin("1105T1000")} STATUS:CANCELLED"
  var screen = in_november(calendar([event]), (56, 12))
  screen.press(ctrl_r)
  rows = screen.listed()
  expect rows[0] == "Thu 5 Nov 2026 10:00" and rows[1].starts_with("Quarterly review")
  expect rows[2..] == ["Boardroom · canceled"]
}

type Columns = Int where 56 <= it <= 100

test "a moved date's row is whole at any width, beside the scroll bar too" (columns: Columns) {
  var screen = in_november(autumn(), (columns, 12))
  screen.press("{ctrl_r}{end}")
  expect screen.selection().replace(" ·", "")
    == "Mon 30 Nov 2026 14:00–15:30 Budget Boardroom moved from Tue 1 Dec 2026 10:00"
}

test "the keys move through the dates, and a page passes over none unseen" {
  var screen = in_november(autumn(), (100, 10))
  screen.press("{ctrl_r}{up}{down}{down}")
  expect screen.selection().starts_with("Tue 3 Nov 2026 10:00")
  screen.press("{end}{down}{up}")
  expect screen.selection() == "Mon 30 Nov 2026 all day, to Tue 1 Dec Audit"
  screen.press(home)
  for key in [page_down, page_up] {
    var seen = Set.of(screen.listed())
    for _ in 0..6 {
      screen.press(key)
      seen.extend(screen.listed())
    }

    expect seen.size == 16
  }

  expect screen.selection().starts_with("Mon 2 Nov 2026")
}

test "Esc from a day, or from a series opened there, returns to the row and then to the search" {
  var screen = in_november(autumn())
  screen.press("room{down}")
  search = screen.rows()
  chosen = screen.selection()
  screen.press("{ctrl_r}{down.repeat(8)}")
  row = screen.selection()
  screen.press("\r")
  expect screen.shows("Tuesday 10 November 2026") and screen.shows("Budget · 10:00–11:00")
  screen.press(each("", right, "\r", "{up}\r{down}"))
  screen.press(escape)
  expect screen.selection() == row and row.starts_with("Tue 10 Nov 2026 10:00")
  screen.press(escape)
  expect screen.rows() == search and screen.selection() == chosen
}

test "it says so if nothing matches" {
  var screen = in_november(each(autumn(), calendar([])))
  screen.press("nobody{ctrl_r}{down}{end}\r")
  expect screen.shows("Nothing matches in this period.") and screen.shows("Total 0 dates, 0 h")
  screen.press("q")
  expect screen.session.has_quit()
}
