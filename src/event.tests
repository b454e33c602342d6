import ./helpers {
  archive_of, berlin, calendar, monday_budget, problem_text, problems_of, utc, utc_dates, wall_time,
  zone_named,
}
import ./ics
import ./screens { Screen, opened_in_berlin }

// Reads these lines as an event, for a user in Berlin.
fn read_lines(lines: [Str]) -> (Event?, List<Text>) {
  document = ics.parse("BEGIN:VEVENT\n{lines.join("\n")}\nEND:VEVENT")
  var reader = Reader.new(zone_named("Europe/Berlin"))
  (event, problems) = reader.read_event(document.blocks[0])
  (event, problems.map(problem_text))
}

fn event_of(lines: [Str]) -> Event {
  (event, problems) = read_lines(lines)
  expect problems == []
  event else panic("it was left out")
}

test "an event's details are read" {
  event = event_of([
    "DTSTART:20270106T090000",
    `SUMMARY:Budget\, Q1`,
    "LOCATION:Room 4",
    "STATUS:Cancelled",
    "ORGANIZER;CN=Ann Lee:MAILTO:ann@example.com",
    "ATTENDEE;EMAIL=bo@example.com:urn:uuid:1",
  ])
  expect event.title == "Budget, Q1" and event.place == "Room 4" and event.is_canceled
  expect event.guests
    == [Guest { name: "Ann Lee", address: "ann@example.com" }, Guest { address: "bo@example.com" }]
  expect event.start?.moment() == utc("2027-01-06 08:00")
}

test "an event may end in another zone" {
  event = event_of([
    "DTSTART;TZID=Europe/London:20270106T090000", "DTEND;TZID=America/New_York:20270106T120000",
  ])
  expect event.length == Length { time: 8h }
}

test "an all-day event lasts whole days, even when the clocks change" {
  expect event_of(["DTSTART;VALUE=DATE:20271031", "DTEND;VALUE=DATE:20271102"]).length
    == Length { days: 2 }
  expect event_of(["DTSTART;VALUE=DATE:20271031", "DTEND;VALUE=DATE:20271031"]).length
    == Length { days: 1 }
  outlook = event_of([
    "DTSTART;TZID=Asia/Tokyo:20271031T000000",
    "DTEND;TZID=Asia/Tokyo:20271101T000000",
    "X-MICROSOFT-CDO-ALLDAYEVENT:TRUE",
  ])
  expect outlook.start?.basis is some(:date) and outlook.length == Length { days: 1 }
}

test "canceled and added dates may be on several lines" {
  event = event_of([
    "DTSTART:20270106T090000",
    "EXDATE:20270107T090000,20270108T090000",
    "EXDATE;VALUE=DATE:20270109",
    "RDATE;VALUE=PERIOD:20270201T090000/PT2H,20270202T090000/20270202T120000",
  ])
  expect event.canceled_dates.map(date => date.wall)
    == ["2027-01-07 09:00", "2027-01-08 09:00", "2027-01-09 00:00"].map(wall_time)
  expect event.added_dates.map(date => date.length?.time) == [some(2h), some(3h)]
}

test "an event with no readable start is left out, and reported" {
  (event, problems) = read_lines([each("SUMMARY:Lunch", "DTSTART:20270230")])
  expect event is none and problems.size == 1 and problems[0].ends_with("so the event is left out.")
}

test "each other part that can't be read is reported, and the event is kept" {
  (event, problems) = read_lines([
    "DTSTART;TZID=Mars:20270106T090000",
    "DTEND:20270106T080000",
    "RRULE:FREQ=HOURLY",
    "EXRULE:FREQ=DAILY",
    "RECURRENCE-ID;RANGE=THISANDPRIOR:20270106T090000",
    "EXDATE:soon",
    "RDATE:later",
  ])
  expect event is not none
  expect problems == [
    `2: The time zone "Mars" is unknown, so your own is used.`,
    "3: It ends before it starts, so its end is ignored.",
    "4: The repeat rule has FREQ=HOURLY, which this program can't follow, so its repeats aren't shown.",
    "5: This program follows only one rule for an event, so this EXRULE is ignored.",
    "6: This program can't change a range of dates, so only its first is changed.",
    `7: "soon" isn't a date or a time, so that date isn't canceled.`,
    `8: "later" isn't a date or a time, so that date isn't added.`,
  ]
}

test "a second value that disagrees with the first is reported, and a plain repeat isn't" {
  first: List<Str> = ["DTSTART:20270106T090000", "DTEND:20270106T100000", "SUMMARY:Budget"]
  expect event_of(first + first + ["DURATION:PT1H"]).length == Length { time: 1h }
  (event, problems) = read_lines(
    first + ["DTSTART;TZID=Asia/Tokyo:20270106T090000", "DURATION:PT2H", "SUMMARY:Lunch"]
  )
  expect event?.title == "Budget" and event?.length == Length { time: 1h }
  expect problems == [
    "5: The event already has its DTSTART, so this one is ignored.",
    "6: The event already has its end, so this one is ignored.",
    "7: The event already has its SUMMARY, so this one is ignored.",
  ]
}

test "a status that isn't known is reported, since it might have meant canceled" {
  expect read_lines(["DTSTART:20270106", "STATUS:CANCELLD"]).1
    == [`3: "CANCELLD" isn't a status, so it's ignored.`]
  expect not event_of(["DTSTART:20270106", each("STATUS:", "STATUS:tentative")]).is_canceled
}

test "a canceled date doesn't count, in either spelling" {
  status = each("CANCELED", "CANCELLED", "canceled")
  var screen =
    opened_in_berlin([monday_budget(), "UID:1 RECURRENCE-ID{berlin("0406T1000")} STATUS:{status}"])
  expect screen.shows("Last held Mon 30 Mar 2026 10:00 So far 5 dates, 5 h (+1 canceled)")
  expect screen.app.archive.problems == []
}

test "an end with no zone is in its start's zone, and not the user's" {
  var screen = Screen.new(calendar(["DTSTART{berlin("0302T1000")} DTEND:20260302T110000"]))
  screen.press("\r")
  expect screen.selection() == "last Mon 2 Mar 2026 09:00–10:00"
  expect screen.shows("So far 1 date, 1 h")
}

test "any other range than this and all later dates is reported, and cancels one date" {
  id = "RECURRENCE-ID;RANGE={each("THISANDPRIOR", "THISANDFUTUR", "")}{berlin("0316T1000")}"
  archive = archive_of(calendar([monday_budget(), "UID:1 {id} STATUS:CANCELLED"]))
  expect utc_dates(archive).filter(date => date.ends_with("canceled")) == ["03-16 09:00 canceled"]
  expect problems_of(archive)
    == ["12: This program can't change a range of dates, so only its first is changed."]
}
