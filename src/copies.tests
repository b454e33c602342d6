// Loads several copies of one event, as successive exports of a calendar have.
import time { Date }
import ./agenda { Agenda }
import ./helpers { archive_of_files, berlin, calendar, dates_in, problems_in }

const budget = "UID:1 SUMMARY:Budget DTSTART:20270105T100000Z RRULE:FREQ=WEEKLY;COUNT=3"

test "the later export wins, even if deleting a date didn't count as modifying the series" {
  unmodified = "{budget} LAST-MODIFIED:20261101T000000Z"
  expect dates_in([
    calendar(["{unmodified} DTSTAMP:20270106T000000Z EXDATE:20270105T100000Z"]),
    calendar(["{unmodified} DTSTAMP:20261201T000000Z"]),
  ]) == ["01-05 10:00 canceled", "01-12 10:00", "01-19 10:00"]
}

type Age = Int where 1 <= it <= 2

test "the newest copy or change wins: by SEQUENCE, modification, export and then order" (
  ages: [(Age, Age, Age); 3],
  is_change: Bool,
) {
  id = if is_change { "UID:1 RECURRENCE-ID:20270105T100000Z" } else { "UID:1" }
  files = List.filled_by(3, at => {
    (sequence, modified, exported) = ages[at]
    stamps = "LAST-MODIFIED:2026110{modified}T000000Z DTSTAMP:2026120{exported}T000000Z"
    calendar(["{id} SEQUENCE:{sequence} {stamps} DTSTART:2027011{at}T100000Z"])
  })

  (_, newest) = List.filled_by(3, at => (ages[at], at)).sorted()[2]
  expect dates_in(files).map(date => Text(date[..5])) == ["01-1{newest}"]
}

test "someone who was invited to one date sees its latest title and place" {
  id = "UID:1 RECURRENCE-ID:20270112T100000Z DTSTART:20270112T100000Z"
  archive = archive_of_files([
    calendar(["{id} SUMMARY:Draft LOCATION:Attic"]),
    calendar(["{id} SUMMARY:Final LOCATION:Cellar SEQUENCE:1"]),
  ])
  details = archive.entries[0].series.plan.details
  expect details.title == "Final" and details.place == "Cellar"
}

test "a copy or a change that's been replaced leaves no trace" (is_change: Bool, is_first: Bool) {
  id = if is_change { "UID:1 RECURRENCE-ID:20270105T100000Z" } else { "UID:1" }
  newer = calendar(["{id} SEQUENCE:1 DTSTART:20270107T100000Z"])
  alone = archive_of_files([newer]).entries[0]
  for detail in [
    "SUMMARY:Draft", "LOCATION:Attic", "ATTENDEE:mailto:a@example.com", "DURATION:PT1H",
  ] {
    var files = [newer, calendar(["{id} DTSTART:20270106T100000Z {detail}"])]
    if is_first { files.reverse() }
    both = archive_of_files(files).entries[0]
    expect both.search_text == alone.search_text
    expect both.series.occurrence(both.series.first())
      == alone.series.occurrence(alone.series.first())
  }
}

// It's for the week after the series' last date.
const extra = "UID:1 RECURRENCE-ID:20270126T100000Z DTSTART:20270127T100000Z"

test "a newer change in a file of its own is shown, even if it matches no date" {
  expect dates_in([calendar([budget]), calendar(["{extra} SEQUENCE:5"])]).last()
    == "01-27 10:00 moved"
}

test "a change that matches no date is dropped only if something shows that it's older" (
  sequences: (Age, Age),
  stamps: (Age?, Age?),
  has_own_series: Bool,
) {
  ages = [(sequences.0, stamps.0), (sequences.1, stamps.1)].map(((sequence, stamp)) => {
    exported = if stamp is some(day) { " DTSTAMP:2026120{day}T000000Z" } else { "" }
    "SEQUENCE:{sequence}{exported}"
  })

  change = "{extra} {ages[0]}"
  first = if has_own_series { calendar([budget, change]) } else { calendar([change]) }
  is_older = match stamps {
    (some(1), some(2)) => true
    (some(2), some(1)) => false
    else => has_own_series or sequences == (1, 2)
  }

  expect dates_in([first, calendar(["{budget} {ages[1]}"])]).size == if is_older { 3 } else { 4 }
}

test "a change that has lost its RECURRENCE-ID doesn't replace its series without a word" {
  expect problems_in(calendar([budget, "UID:1 SEQUENCE:1 DTSTART:20270114T100000Z"]))
    == ["2: The event at line 8 has the same UID, so this one is left out."]
}

test "two changes that are taken for the same date are reported" {
  expect problems_in(calendar([
    "UID:1 RECURRENCE-ID:20270112T100000Z DTSTART:20270114T100000Z",
    "UID:1 RECURRENCE-ID:20270112T150000Z DTSTART:20270115T100000Z",
    budget,
  ])) == ["2: The event at line 7 changes the same date, so this one is left out."]
}

test "of two events in a file that are just as new, one is left out silently only if they agree" {
  id = each("UID:1", "UID:1 RECURRENCE-ID:20270105T100000Z")
  details = [
    "SUMMARY:a", "SUMMARY:b", "LOCATION:a", "ATTENDEE:mailto:a@example.com", "DURATION:PT1H",
    "STATUS:CANCELLED", "RRULE:FREQ=DAILY", "RRULE:FREQ=WEEKLY", "EXDATE:20270106",
    "RDATE:20270107", "RDATE:20270108", "CLASS:PUBLIC",
  ]
  for one in details {
    for other in details {
      events = [one, other].map(detail => "{id} DTSTART:20270106T100000Z {detail}")
      problems = problems_in(calendar([events[0], events[1]]))
      is_reported = problems.any(problem => problem.ends_with("this one is left out."))
      expect (one, other, is_reported) == (one, other, one != other)
    }
  }
}

test "an event with no UID is one event in two exports" {
  drill = "SUMMARY:Fire-drill DTSTART{berlin("0302T1000")} DTEND{berlin("0302T1100")}"
  first = calendar(["{drill} DTSTAMP:20260303T000000Z"])
  archive = archive_of_files([first, calendar(["{drill} DTSTAMP:20260403T000000Z"])])
  expect archive.search("drill") == [0]
  totals = Agenda.new(archive, Date { year: 2026, month: 3, day: 2 }, :exact).totals
  expect totals.count == 1 and totals.seconds == 3600

  elsewhere = calendar(["{drill} DTSTAMP:20260403T000000Z LOCATION:Yard"])
  expect archive_of_files([first, elsewhere]).search("drill") == [0, 1]
}

type Choice = Int where 0 <= it <= 2
data Drill { day: Age, place: Age, stamp: Choice, is_stamp_first: Bool, file: Choice }

test "events with no UID are listed once each, whenever and however often they were exported" (
  drills: List<Drill>,
) {
  files = List.filled_by(3, file => {
    events = drills.filter(drill => drill.file == file).map(drill => {
      stamp = if drill.stamp == 0 { "" } else { "DTSTAMP:2026120{drill.stamp}T000000Z" }
      rest = "DTSTART:2027010{drill.day}T100000Z LOCATION:{drill.place}"
      if drill.is_stamp_first { "{stamp} {rest}" } else { "{rest} {stamp}" }
    })

    calendar(events.map(event => event[..]))
  })

  archive = archive_of_files(files)
  expect archive.entries.size == Set.of(drills.map(drill => (drill.day, drill.place))).size
  expect archive.problems == []
}
