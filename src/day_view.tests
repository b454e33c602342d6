import ./helpers { calendar, office }
import ./screens { Screen, down, escape, left, right, up }

// The day of the next budget meeting.
fn busy_day(size: (Int, Int) = (80, 24)) -> Screen {
  var screen = Screen.new(office, size)
  screen.press("budget\r\r")
  screen
}

test "a date opens its whole day, with overlapping events side by side" {
  var screen = busy_day()
  expect screen.rows()[0] == "Tuesday 12 January 2027 5 events, 3 h 15 min"
  expect screen.frame().text().lines()[2..14] == [
    " all day [ Auditors on site",
    " 08:00",
    " 09:00",
    " 09:15   [ Stand-up",
    " 09:30",
    " 10:00   ┌ Budget meeting",
    " 10:30   │ 10:00–11:30",
    " 10:45   │ Room 4               ┌ Fire drill",
    " 11:00   │                      └ 10:45–11:15          ┌ Supplier call",
    " 11:15   └                                             │ 11:00–12:00",
    " 11:30                                                 └ Phone",
    " 12:00",
  ]
  expect screen.selection().starts_with("┌ Budget meeting")
}

test "a canceled event says so, and isn't in the total" {
  var screen = busy_day()
  screen.press(left.repeat(7))
  expect screen.rows()[0] == "Tuesday 5 January 2027 1 event, 15 min (+1 canceled)"
  expect screen.shows("Canceled: Budget meeting")
}

test "an empty day has nothing to select or open" {
  var screen = busy_day()
  screen.press("{right.repeat(4)}{down}{up}\r")
  expect screen.shows("Saturday 16 January 2027 0 events, 0 h")
    and screen.shows("Nothing is on this day.")
}

test "Enter opens the selected event's series at that date, and Esc goes back" {
  var screen = busy_day()
  screen.press("{up}\r")
  expect screen.rows()[0] == "Stand-up" and screen.selection() == "Tue 12 Jan 2027 09:15–09:30"
  screen.press("\r{escape}")
  expect screen.selection() == "Tue 12 Jan 2027 09:15–09:30"
}

test "on a crowded day, each event can be brought into view" {
  events = List.filled_by(
    30,
    at => "SUMMARY:#{at.zero_pad(2)} DTSTART:20270107T{(at / 10 * 7).zero_pad(2)}0000 DURATION:PT6H",
  )
  var screen = Screen.new(calendar(events.map(event => event[..])), (50, 14))
  screen.press("#00\r\r")
  expect screen.shows("20 more below, 8 more to the side")
  for at in 0..30 {
    expect screen.selection().starts_with("┌ #{at.zero_pad(2)}")
    screen.press(down)
  }
}
