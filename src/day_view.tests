import zone
import ./helpers { berlin, calendar, office, utc }
import ./screens { Screen, down, escape, left, opened_in_berlin, right, up }
import ./totals { Rounding }

// The day of the next budget meeting.
fn busy_day(size: (Int, Int) = (80, 24)) -> Screen {
  var screen = Screen.new(office, size)
  screen.press("budget\r\r")
  screen
}

test "a date opens its whole day, with overlapping events side by side" {
  var screen = busy_day()
  expect screen.rows()[0] == "Tuesday 12 January 2027 5 events, 3 h 15 min"
  expect screen.frame().text().lines()[2..14] == [
    " all day [ Auditors on site",
    " 08:00",
    " 09:00",
    " 09:15   [ Stand-up",
    " 09:30",
    " 10:00   ┌ Budget meeting",
    " 10:30   │ 10:00–11:30",
    " 10:45   │ Room 4               ┌ Fire drill",
    " 11:00   │                      └ 10:45–11:15          ┌ Supplier call",
    " 11:15   └                                             │ 11:00–12:00",
    " 11:30                                                 └ Phone",
    " 12:00",
  ]
  expect screen.selection().starts_with("┌ Budget meeting")
}

test "a canceled event says so, and isn't in the total" {
  var screen = busy_day()
  screen.press(left.repeat(7))
  expect screen.rows()[0] == "Tuesday 5 January 2027 1 event, 15 min (+1 canceled)"
  expect screen.shows("Canceled: Budget meeting")
}

test "of events that start together, longer ones are to the left, and canceled ones come last" {
  start = "DTSTART{berlin("1102T0900")}"
  var screen = opened_in_berlin([
    "SUMMARY:Alpha {start} DTEND{berlin("1102T1200")} STATUS:CANCELLED",
    "SUMMARY:Beta {start} DTEND{berlin("1102T1000")}",
    "SUMMARY:Gamma {start} DTEND{berlin("1102T1100")}",
  ])
  screen.press("\r")
  expect screen.rows()[0] == "Monday 2 November 2026 2 events, 3 h (+1 canceled)"
  expect screen.shows("09:00 ┌ Gamma ┌ Beta ┌ Canceled: Alpha")
}

test "a day's date and total are whole at 56 columns, with or without rounding" {
  (rounding, hours) = each((Rounding.exact, "10 h 25 min"), (Rounding.up_to(30), "10 h 30 min"))
  file = calendar([
    "UID:1 DTSTART{berlin("0930T0700")} DTEND{berlin("0930T1700")}",
    "UID:2 DTSTART{berlin("0930T0800")} DTEND{berlin("0930T0825")}",
    "UID:3 DTSTART{berlin("0930T0900")} DTEND{berlin("0930T1000")} STATUS:CANCELLED",
  ])
  var screen = Screen.new(file, (56, 24), "Europe/Berlin", rounding)
  for keys in ["\r\r", "{right}{left}"] {
    screen.press(keys)
    expect screen.rows()[..2] == ["Wednesday 30 September 2026", "2 events, {hours} (+1 canceled)"]
    expect screen.shows("rounded up to 30 minutes per date") == (rounding is not :exact)
  }
}

test "an empty day has nothing to select or open" {
  var screen = busy_day()
  screen.press("{right.repeat(4)}{down}{up}\r")
  expect screen.shows("Saturday 16 January 2027 0 events, 0 h")
    and screen.shows("Nothing is on this day.")
}

test "Enter opens the selected event's series at that date, and Esc goes back" {
  var screen = busy_day()
  screen.press("{up}\r")
  expect screen.rows()[0] == "Stand-up" and screen.selection() == "Tue 12 Jan 2027 09:15–09:30"
  screen.press("\r{escape}")
  expect screen.selection() == "Tue 12 Jan 2027 09:15–09:30"
}

test "on a crowded day, each event can be brought into view" {
  events = List.filled_by(
    30,
    at => "SUMMARY:#{at.zero_pad(2)} DTSTART:20270107T{(at / 10 * 7).zero_pad(2)}0000 DURATION:PT6H",
  )
  var screen = Screen.new(calendar(events.map(event => event[..])), (50, 14))
  screen.press("#00\r\r")
  expect screen.shows("20 more below, 8 more to the side")
  for at in 0..30 {
    expect screen.selection().starts_with("┌ #{at.zero_pad(2)}")
    screen.press(down)
  }
}

test "a narrow screen still counts every event that's out of view" {
  events = List.filled_by(6, at => "UID:{at} DTSTART:20270107T{10 + at / 3 * 9}0000 DURATION:PT1H")
  var screen = Screen.new(calendar(events.map(event => event[..])), (30, 12))
  screen.press("\r\r")
  expect screen.rows()[7] == "5 more"
}

type Quarter = Int where 0 <= it <= 12
type Crowd = List<(Quarter, Quarter)> where 1 <= it.size <= 10
type Columns = Int where 30 <= it <= 120
type Rows = Int where 12 <= it <= 30

test "each event of a day is on the screen or counted as out of view, and can be chosen" (
  crowd: Crowd,
  columns: Columns,
  rows: Rows,
) {
  events = List.filled_by(crowd.size, at => {
    start = zone.format("%Y%m%dT%H%M%S", utc("2027-01-07 08:00") + 15m * crowd[at].0)
    "SUMMARY:#{at} DTSTART:{start} DURATION:PT{15 * crowd[at].1}M"
  })

  var screen = Screen.new(calendar(events.map(event => event[..])), (columns, rows))
  screen.press("\r\r{up.repeat(crowd.size)}")
  var chosen = Set<Text>()
  for _ in crowd {
    // The timeline is between the heading and the details, and ends with what's out of view.
    timeline = screen.rows()[2..rows - 4]
    hidden = timeline[timeline.size - 1].words().filter_map(word => word.to_int()).sum()
    expect timeline.sum(row => row.count("#")) + hidden == crowd.size
    chosen.add(
      screen.selection().words().first_where(word => word.starts_with("#"))
        else panic("none is chosen")
    )
    screen.press(down)
  }

  expect chosen.size == crowd.size
}

type WideEnough = Int where 56 <= it <= 110
type DayOfYear = Int where 0 <= it < 365
type Count = Int where 0 <= it <= 12
type Length = Int where 0 <= it <= 900

data Day { of_year: DayOfYear, held: Count, canceled: Count, minutes: Length, rounding: Rounding }

// No date is longer than Wednesday 30 September.
const longest_date = Day { of_year: 272, held: 0, canceled: 1, minutes: 60, rounding: :up_to(45) }

test "from 56 columns up, any day's date and total are whole" (columns: WideEnough, drawn: Day) {
  for day in [drawn, longest_date] {
    start = utc("2026-01-01 08:00") + 24h * day.of_year
    events = List.filled_by(1 + day.held + day.canceled, at => {
      times = "DTSTART:{zone.format("%Y%m%dT%H%M%S", start)} DURATION:PT{day.minutes}M"
      "UID:{at} {times} {if at > day.held { "STATUS:CANCELLED" } else { "" }}"
    })

    var screen =
      Screen.new(calendar(events.map(it => it[..])), (columns, 24), rounding: day.rounding)
    screen.press("\r\r")
    totals = screen.app.day_page?.agenda.totals else panic("no day is open")
    expect screen.shows(zone.format("%A %-d %B %Y", start))
    expect screen.shows(words.total_of_events(totals))
    if day == longest_date {
      expect screen.shows("Wednesday 30 September 2026") and screen.shows("45 minutes per date")
      expect screen.shows("1 event, 1 h 30 min (+1 canceled)")
    }
  }
}
