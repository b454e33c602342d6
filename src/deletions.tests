// Loads deletions (EXDATE) that match no date.
import zone
import ./helpers { archive_of, berlin, calendar, monday_budget, problems_of, utc, utc_dates }
import ./screens { escape, opened_in_berlin }

test "a deletion at the wrong time is reported, and cancels nothing" {
  var screen = opened_in_berlin(["{monday_budget()} EXDATE{berlin("0406T0900")}"])
  expect screen.shows("So far 6 dates, 6 h") and screen.shows("Tab 1 problem")
  screen.press(escape)
  expect screen.selection().starts_with("! Budget")
  screen.press("\t")
  expect screen.shows(
    "test.ics, line 9: The deletion on 6 Apr 2026 matches no date, so it cancels nothing."
  )
}

test "a deletion on a day that has no date isn't reported" {
  archive = archive_of(calendar(["{monday_budget()} EXDATE{berlin("0407T1000")}"]))
  expect archive.problems == [] and not archive.entries[0].has_problems
}

// Half days from 10 January in Tokyo, at 06:00 and at 18:00. The mornings are on the day before in
// UTC, where the user is.
type Slot = Int where 0 <= it < 12
type Spelling = own_zone | utc | day_only

fn written(slot: Int, spelling: Spelling = :own_zone) -> Text {
  wall = utc("2027-01-10 06:00") + 12h * slot
  match spelling {
    :own_zone => zone.format(";TZID=Asia/Tokyo:%Y%m%dT%H%M%S", wall)
    :utc => zone.format(":%Y%m%dT%H%M%SZ", wall - 9h)
    :day_only => zone.format(";VALUE=DATE:%Y%m%d", wall)
  }
}

data Deletion { slot: Slot, spelling: Spelling }

fn Deletion.matches(self, planned: Int) -> Bool {
  if @spelling is :day_only { @slot / 2 == planned / 2 } else { @slot == planned }
}

test "a deletion that matches nothing is reported just if its day had or has a date that's held" (
  deletions: [Deletion; 3],
  moved_to: Slot,
  range_to: Slot,
) {
  // Each date's slot as it was first planned, and now.
  dates = [(0, 0), (3, 3), (4, Int(moved_to)), (8, Int(range_to)), (12, range_to + 4)]
  lines = deletions.map(it => "EXDATE{written(it.slot, it.spelling)}").join(" ")
  archive = archive_of(calendar([
    "{lines} UID:1 DTSTART{written(0)} DURATION:PT20H RRULE:FREQ=DAILY;INTERVAL=2;COUNT=4 RDATE{written(3)}",
    "UID:1 RECURRENCE-ID{written(4)} DTSTART{written(moved_to)}",
    "UID:1 RECURRENCE-ID;RANGE=THISANDFUTURE{written(8)} DTSTART{written(range_to)}",
  ]))

  held = dates.filter(((planned, _)) => not deletions.any(it => it.matches(planned)))
  var expected = List<Text>()
  for at, deletion in deletions {
    day = deletion.slot / 2
    if not dates.any(((planned, _)) => deletion.matches(planned))
        and held.any(((planned, now)) => planned / 2 == day or now / 2 == day) {
      expected.push(
        "{3 + at}: The deletion on {10 + day} Jan 2027 matches no date, so it cancels nothing."
      )
    }
  }

  expect problems_of(archive) == expected
  expect archive.entries[0].has_problems == not expected.is_empty()
  expect utc_dates(archive).count(date => not date.ends_with("canceled")) == held.size
}

test "a date that became all-day starts on its own day, wherever the user is" {
  user = each("Asia/Tokyo", "America/Lima")
  change = "UID:1 RECURRENCE-ID{berlin("0406T1000")} DTSTART:20260409"
  for day in ["08", "09", "10"] {
    file = calendar(["{monday_budget()} EXDATE{berlin("04{day}T1000")}", change])
    expect archive_of(file, user).entries[0].has_problems == (day == "09")
  }
}

test "deletions that are thousands of years apart don't slow the loading" {
  whole = "DTSTART:20260302T100000Z RRULE:FREQ=DAILY EXDATE:20260303T090000Z,99991230T090000Z"
  events = List.filled_by(500, uid => "UID:{uid} {whole}")
  expect archive_of(calendar(events.map(event => event[..]))).problems.size == 1000
}
