import ./helpers { autumn, berlin, calendar, office, utc }
import ./screens { Screen, ctrl_r, down, end, escape, home, left, page_down, page_up, right, up }

// The search, for a user in Berlin in November 2026.
fn in_november(contents: Str, size: (Int, Int) = (100, 30)) -> Screen {
  var screen = Screen.new(contents, size, "Europe/Berlin")
  screen.app.set_time(utc("2026-11-15 12:00"))
  screen
}

// The rows between the screen's two lines.
fn Screen.listed(edit self) -> List<Text> {
  @rows()
    .split_where(row => row.starts_with("─"))
    .list()[1]
    .map(row => Text(row.trim_suffix("┃").trim()))
    .filter(row => not row.is_empty())
}

test "Ctrl+R lists this month's matching dates below their total" {
  var screen = in_november(autumn())
  expect screen.shows("Ctrl+R dates")
  screen.press("budget{ctrl_r}")
  expect screen.rows()[..3] == [
    "Search budget",
    "Period 1 November 2026 to 30 November 2026",
    "Total 4 dates, 4 h 30 min (+1 canceled)",
  ]
  expect screen.listed() == [
    "Tue 3 Nov 2026 10:00–11:00 Budget · Room 4",
    "Tue 10 Nov 2026 10:00–11:00 Budget · Room 4",
    "Tue 17 Nov 2026 10:00–11:00 Budget · Room 4",
    "Tue 24 Nov 2026 10:00–11:00 Budget · Room 4 · canceled",
    "Mon 30 Nov 2026 14:00–15:30 Budget · Boardroom · moved from Tue 1 Dec 2026 10:00",
  ]
}

test "the example in README.md gives the answer that it shows" {
  var screen = Screen.new(office, zone: "Europe/Berlin")
  screen.press("\"room 4\"{ctrl_r}p2026-Q4\r")
  expect screen.rows()[..3] == [
    `Search "room 4"`,
    "Period 1 October 2026 to 31 December 2026",
    "Total 7 dates, 10 h 30 min (+1 canceled)",
  ]
  expect screen.listed().size == 8 and not screen.shows("Boardroom")
}

test "the current month is the user's" {
  var screen = in_november(autumn())
  screen.app.set_time(utc("2026-11-30 23:30"))
  screen.press(ctrl_r)
  expect screen.shows("1 December 2026 to 31 December 2026")
}

test "what doesn't fit on a row goes below it" {
  title = "Quarterly~review~of~the~budget~for~the~northern~and~southern~offices"
  event = "SUMMARY:{title} LOCATION:Boardroom DTSTART{berlin("1105T1000")} STATUS:CANCELLED"
  var screen = in_november(calendar([event]), (56, 12))
  screen.press(ctrl_r)
  rows = screen.listed()
  expect rows[0] == "Thu 5 Nov 2026 10:00" and rows[1].starts_with("Quarterly review")
  expect rows[2..] == ["Boardroom · canceled"]
}

type Columns = Int where 56 <= it <= 100

test "a moved date's row is whole at any width, beside the scroll bar too" (columns: Columns) {
  var screen = in_november(autumn(), (columns, 12))
  screen.press("{ctrl_r}{end}")
  expect screen.selection().replace(" ·", "")
    == "Mon 30 Nov 2026 14:00–15:30 Budget Boardroom moved from Tue 1 Dec 2026 10:00"
}

test "the keys move through the dates, and a page passes over none unseen" {
  var screen = in_november(autumn(), (100, 10))
  screen.press("{ctrl_r}{up}{down}{down}")
  expect screen.selection().starts_with("Tue 3 Nov 2026 10:00")
  screen.press("{end}{down}{up}")
  expect screen.selection() == "Mon 30 Nov 2026 all day, to Tue 1 Dec Audit"
  screen.press(home)
  for key in [page_down, page_up] {
    var seen = Set.of(screen.listed())
    for _ in 0..6 {
      screen.press(key)
      seen.extend(screen.listed())
    }

    expect seen.size == 16
  }

  expect screen.selection().starts_with("Mon 2 Nov 2026")
}

test "Esc from a day, or from a series opened there, returns to the row and then to the search" {
  var screen = in_november(autumn())
  screen.press("room{down}")
  search = screen.rows()
  chosen = screen.selection()
  screen.press("{ctrl_r}{down.repeat(8)}")
  row = screen.selection()
  screen.press("\r")
  expect screen.shows("Tuesday 10 November 2026") and screen.shows("Budget · 10:00–11:00")
  screen.press(each("", right, "\r", "{up}\r{down}"))
  screen.press(escape)
  expect screen.selection() == row and row.starts_with("Tue 10 Nov 2026 10:00")
  screen.press(escape)
  expect screen.rows() == search and screen.selection() == chosen
}

test "it says so if nothing matches" {
  var screen = in_november(each(autumn(), calendar([])))
  screen.press("nobody{ctrl_r}{down}{end}\r")
  expect screen.shows("Nothing matches in this period.") and screen.shows("Total 0 dates, 0 h")
  screen.press("q")
  expect screen.session.has_quit()
}

fn dates_of(typed: Str, period: Str, size: (Int, Int) = (100, 30)) -> Screen {
  var screen = in_november(autumn(), size)
  screen.press("{typed}{ctrl_r}p{period}\r")
  screen
}

fn Screen.top(edit self) -> List<Text> { @rows()[1..3] }

test "p asks for another period, and the arrows step by its length" {
  var screen = dates_of("budget", "2026-Q4")
  expect screen.top()
    == ["Period 1 October 2026 to 31 December 2026", "Total 12 dates, 12 h 30 min (+1 canceled)"]
  expect screen.listed().size == 13 and screen.shows("←→ step p period")
  screen.press("{end}p2026-10\r")
  expect screen.top() == ["Period 1 October 2026 to 31 October 2026", "Total 4 dates, 4 h"]
  screen.press(right)
  expect screen.top()[1] == "Total 4 dates, 4 h 30 min (+1 canceled)"
  expect screen.listed()[4].starts_with("Mon 30 Nov") and screen.shows("moved from Tue 1 Dec")
  screen.press(right)
  expect screen.top()[1] == "Total 4 dates, 4 h" and screen.selection().starts_with("Tue 8 Dec")
  screen.press("{left}{left}")
  expect screen.selection().starts_with("Mon 5 Oct")
}

test "a date that began before the period comes first, and opens on the day that it starts" {
  var screen = dates_of(`"room 4"`, "2026-Q4")
  expect screen.shows("Total 12 dates, 13 h (+1 canceled)") and not screen.shows("Boardroom")
  screen.press(right)
  expect screen.top() == ["Period 1 January 2027 to 31 March 2027", "Total 14 dates, 15 h"]
  expect screen.listed()[0] == "Thu 31 Dec 2026 22:00–02:00 Fri 1 Jan Stocktake · ROOM 4"
  screen.press("\r")
  expect screen.shows("Thursday 31 December 2026") and screen.shows("Stocktake · 22:00")
}

test "the period is kept between searches" {
  var screen = dates_of("priya", "2026")
  expect screen.listed().size == 1 and screen.shows("Total 1 date, 1 h")
  screen.press("\r")
  expect screen.shows("Tuesday 10 November 2026") and screen.shows("Budget · 10:00–11:00")
  screen.press(escape)
  expect screen.selection().starts_with("Tue 10 Nov 2026")
  screen.press(escape)
  expect screen.shows("Search: priya 1 of 5")
  screen.press(" boardroom")
  expect screen.shows("Search: priya boardroom 1 of 5")
  screen.press(ctrl_r)
  expect screen.top() == ["Period 1 January 2026 to 31 December 2026", "Total 0 dates, 0 h"]
  expect screen.listed() == ["Nothing matches in this period."]
}

test "one day has the Day screen's total" {
  var screen = dates_of("", "2026-11-30")
  expect screen.top() == ["Period 30 November 2026", "Total 2 dates, 1 h 30 min"]
  expect screen.listed()[0].ends_with("Audit") and screen.listed()[1].contains("Budget")
  screen.press(right)
  expect screen.top() == ["Period 1 December 2026", "Total 1 date, 0 h"]
  expect screen.listed() == ["Mon 30 Nov 2026 all day, to Tue 1 Dec Audit"]
  screen.press("\r")
  expect screen.shows("Monday 30 November 2026 2 events, 1 h 30 min")
  screen.press(right)
  expect screen.shows("Tuesday 1 December 2026 1 event, 0 h")
}

test "a step that would leave the calendar changes nothing" {
  (period, key) = each(("9999", right), ("0000", left))
  var screen = dates_of("", period)
  screen.press(down)
  before = (screen.rows(), screen.selection())
  screen.press(key)
  expect (screen.rows(), screen.selection()) == before and screen.shows("31 December {period}")
}

test "a period that's refused leaves the old one, and can be corrected or given up" {
  (typed, reason) = each(
    ("soon", "can't be read"),
    ("2026-02-30", "doesn't exist"),
    ("2026-Q5", "doesn't exist"),
    ("2026-12..2026-11", "runs backwards"),
    ("2016..2026", "more than 3,660 days"),
  )
  var screen = dates_of("", "2017..2026", (56, 24))
  screen.press(down)
  before = (screen.rows(), screen.selection())
  screen.press("p{typed}\r")
  expect screen.shows(reason) and screen.shows("Period 1 January 2017 to 31 December 2026")
  if each(true, false) {
    screen.press(escape)
    expect (screen.rows(), screen.selection()) == before
  } else {
    screen.press("\x152026-10\r")
    expect screen.shows("Period 1 October 2026 to 31 October 2026") and not screen.shows(reason)
  }
}

test "the prompt keeps the letters and the arrows" {
  var screen = dates_of("", "2026")
  screen.press("p2025-q4{left}{left}{left}\x7f6{home}{end}\r")
  expect screen.shows("1 October 2026 to 31 December 2026") and not screen.session.has_quit()
}

test "the period and the total are whole from 56 columns up" (columns: Columns) {
  var screen = dates_of("a".repeat(200), "2026-09-30..2027-09-30", (columns, 12))
  expect screen.shows("Period 30 September 2026 to 30 September 2027")
  screen = dates_of("", "2026-Q4", (columns, 12))
  expect screen.shows("Total 24 dates, 17 h (+1 canceled)")
}

test "g goes through the totals by title, place and guest, and back to the dates" {
  var screen = dates_of("", "2026-Q4", (each(56, 100), 40))
  dates = screen.rows()
  expect screen.shows("g group")
  screen.press("g")
  expect screen.shows("Groups by title")
    and screen.listed() == [
      "Budget 12 dates, 12 h 30 min (+1 canceled)",
      "Stand-up 10 dates, 2 h 30 min",
      "Stocktake 1 date, 2 h",
      "Audit 1 date, 0 h",
    ]
  screen.press("{end}g")
  expect screen.shows("Groups by place")
  expect screen.selection() == "Room 4 12 dates, 13 h (+1 canceled)"
  screen.press("g")
  expect screen.shows("Groups by guest") and screen.shows("Total 24 dates, 17 h (+1 canceled)")
  expect screen.selection() == "Ann Lee 13 dates, 14 h 30 min (+1 canceled)"
  screen.press("g")
  expect screen.rows() == dates
}

test "Enter lists a group's dates, and Esc returns the way it came" {
  var screen = dates_of("", "2026-Q4", (100, 40))
  screen.press("gg{down}{down}\r")
  expect screen.rows()[3..5] == ["Place Boardroom", "1 date, 1 h 30 min"]
  expect screen.listed().size == 1 and screen.selection().starts_with("Mon 30 Nov 2026 14:00")
  screen.press("\r")
  expect screen.shows("Monday 30 November 2026") and screen.shows("Budget · 14:00–15:30")
  screen.press(escape)
  expect screen.listed().size == 1 and screen.shows("Place Boardroom")
  screen.press(escape)
  expect screen.listed().size == 4 and screen.selection() == "Boardroom 1 date, 1 h 30 min"
  screen.press(escape)
  expect screen.shows("5 of 5")
  screen.press(ctrl_r)
  expect screen.listed().size == 25
}

test "a new period keeps the grouping and the open group" {
  var screen = dates_of("", "2026-10")
  screen.press("gg{right}")
  expect screen.selection() == "Room 4 3 dates, 3 h (+1 canceled)"
  screen.press("{down}{down}\r{right}")
  expect screen.shows("Place Boardroom") and screen.listed() == ["Nothing matches in this period."]
  screen.press("\rp2026\r")
  expect screen.listed().size == 1 and screen.selection().starts_with("Mon 30 Nov 2026")
  screen.press(escape)
  expect screen.selection() == "Boardroom 1 date, 1 h 30 min"
}

test "a group's totals are whole from 56 columns up, whatever its name" (
  columns: Columns,
  size: u8,
) {
  rule = "DURATION:PT2401H1M RRULE:FREQ=DAILY EXDATE:20261102"
  event = "SUMMARY:{"会".repeat(size / 4)} DTSTART:20260101T000000Z {rule}"
  var screen = in_november(calendar([event]), (columns, 12))
  screen.press("{ctrl_r}p2026\rg")
  total = screen.top()[1].trim_prefix("Total ")
  expect total.ends_with("min (+1 canceled)") and screen.listed().any(row => row.ends_with(total))
}
