import ./helpers { archive_of, calendar, dates_in, problems_in, problems_of }

test "two events with one UID are reported" {
  archive = archive_of(calendar(["UID:1 DTSTART:20270101", "UID:1 DTSTART:20270102"]))
  expect problems_of(archive)
    == ["2: The event at line 6 has the same UID, so this one is left out."]
}

test "a start outside an event is reported, unless it's a to-do's or the like" {
  plain = calendar(["DTSTART:20270101"])
  expect problems_in(plain.replace("VEVENT", "VEVNT"))
    == ["3: This start is in VEVNT and not in an event, so it's ignored."]
  expect problems_in(plain.replace("BEGIN:VEVENT", "X:").replace("END:VEVENT", "X:"))
    == ["3: This start is in VCALENDAR and not in an event, so it's ignored."]
  expect problems_in(plain.replace("VEVENT", each("VTODO", "VJOURNAL", "VFREEBUSY"))) == []
}

test "a method that isn't known is reported, since it might have meant canceled" {
  notice = calendar(["DTSTART:20270101"]).replace("BEGIN:VEVENT", "METHOD:CANCL\nBEGIN:VEVENT")
  expect problems_in(notice) == [`2: "CANCL" isn't a method, so it's ignored.`]
  expect problems_in(notice.replace("CANCL", each("PUBLISH", "request"))) == []
}

test "events that differ only in their zone aren't taken for one without a word" {
  starts = ["DTSTART;TZID=Asia/Tokyo:20270101T090000", "DTSTART;TZID=Europe/Oslo:20270101T090000"]
  expect archive_of(calendar(starts)).entries.size == 2
  expect problems_in(calendar(["UID:1 {starts[0]}", "UID:1 {starts[1]}"]))
    == ["2: The event at line 6 has the same UID, so this one is left out."]
}

test "a change's own repeats are reported, unless they're copied from its series" {
  own = each("RRULE:FREQ=DAILY", "EXDATE:20270108", "RDATE:20270109")
  whole = "UID:1 DTSTART:20270101"
  change = "UID:1 RECURRENCE-ID:20270101 DTSTART:20270102 {own}"
  expected: List<Text> = [
    "2: This changes one date, so its own repeats, deletions and added dates are ignored.",
  ]
  expect problems_in(calendar([change, whole])) == expected
    and problems_in(calendar([change])) == expected
  expect dates_in([calendar([change])]) == ["01-02 00:00 moved"]
  expect problems_in(calendar([change, "{whole} {own}"])) == []
}
