import zone
import ./helpers { calendar, office, today }
import ./screens { Screen }
import ./totals { Rounding }

const odd_events: [Str; 5] = [
  "SUMMARY:first DTSTART:00000101T000000Z DURATION:PT1H RRULE:FREQ=YEARLY;COUNT=2",
  "SUMMARY:last DTSTART:99991230T233000Z DURATION:P3650000D RRULE:FREQ=DAILY",
  "SUMMARY:\x1b[2J会議\u{202e} DTSTART:20270106 DTEND:99991231",
  "DTSTART:20270106T120000 RRULE:FREQ=WEEKLY STATUS:CANCELLED",
  "DTSTART:20270106T120000 RRULE:FREQ=SOMETIMES EXDATE:20270106T120000",
]

type Columns = Int where 0 <= it <= 100
type Rows = Int where 0 <= it <= 30

test "any keys work on a screen of any size" (
  choices: [u8; 24],
  columns: Columns,
  rows: Rows,
  is_odd: Bool,
  is_east: Bool,
  rounding: Rounding,
) {
  contents = if is_odd { calendar(odd_events) } else { office }
  var screen = Screen.new(
    contents,
    (columns, rows),
    if is_east { "Pacific/Auckland" } else { "America/Lima" },
    rounding,
  )
  for choice in choices {
    events = screen.session.active_events()
    screen.session.send_event(events[choice % events.size])
    _ = screen.frame()
  }
}

test "any keys work on the dates of any period" (choices: [u8; 16], columns: Columns, rows: Rows) {
  var screen =
    Screen.new(calendar(odd_events), (columns, rows), each("Pacific/Auckland", "America/Lima"))
  screen.press("{screens.ctrl_r}p{each("0000-01", "2027-01", "9999-12-31")}\r")
  for choice in choices {
    events = screen.session.active_events()
    screen.session.send_event(events[choice % events.size])
    _ = screen.frame()
  }
}

test "each odd event can be opened, and the days around it" {
  var screen = Screen.new(calendar(odd_events), zone: each("Pacific/Auckland", "America/Lima"))
  screen.press("{screens.down.repeat(each(0..5))}\r")
  for key in [screens.home, screens.right, screens.end] {
    screen.press("{key}\r{screens.left}{screens.right}{screens.right}")
    expect screen.shows("Enter its series")
    screen.press(screens.escape)
  }
}

test "each screen keeps up with a series that has thousands of exceptions" {
  kind = each("EXDATE", "RDATE", "STATUS:CANCELLED", "DTSTART:19900101T120000")
  range = if kind.starts_with("DTSTART") { each("", ";RANGE=THISANDFUTURE") } else { "" }
  days = List.filled_by(8000, at => zone.format("%Y%m%d", today() + 24h * (at - 4000)))
  whole = "UID:1 DTSTART:20000101T100000 RRULE:FREQ=DAILY"
  events: List<Text> = if kind is "EXDATE" | "RDATE" {
    ["{whole} {kind}:{days.join(if kind == "RDATE" { "T120000," } else { "," })}"]
  } else {
    days.map(day => "UID:1 RECURRENCE-ID{range}:{day}T100000 {kind}") + [whole]
  }

  var screen = Screen.new(calendar(events.map(event => event[..])), (80, 10))
  screen.press("\r{screens.down}\r")
  expect screen.shows("Enter its series")
  screen.press(screens.escape)
  screen.press(screens.escape)
  screen.press("{screens.ctrl_r}p2020..2029\r{screens.end}g")
  expect screen.shows("Groups by title")
}
