import ./helpers { archive_of, calendar, listing, office, today }

fn titles(archive: Archive, query: Str = "") -> List<Text> {
  archive.search(query).map(index => archive.entries[index].series.plan.details.title)
}

test "what's due soonest comes first, and what's over comes last" {
  archive = archive_of(office)
  expect archive.problems == []
  expect titles(archive) == [
    "Stand-up", "Auditors on site", "Budget meeting", "Fire drill", "Supplier call",
    "Payroll check", "Holiday party",
  ]
}

test "each word narrows by title, place or guest, whatever its case and accents" {
  archive = archive_of(office)
  expect titles(archive, each("BUDG", "room 4", "nunez", "José@", " lee  budget "))
    == ["Budget meeting"]
  expect titles(archive, "ann lee") == ["Budget meeting", "Payroll check"]
  expect titles(archive, "cafe") == ["Holiday party"]
  expect titles(archive, "budget kitchen") == []
}

test "a place that only one date has is found" {
  expect titles(archive_of(office), "boardroom") == ["Budget meeting"]
}

test "loading an export twice doubles nothing, even without UIDs" {
  var loader = Loader.new(Zone.new_utc())
  for _ in 0..2 {
    loader.add_file("office.ics", office)
    loader.add_file("plain.ics", calendar([
      "DTSTART:20270101 SUMMARY:a",
      "DTSTART:20270101 SUMMARY:b",
    ]))
  }

  archive = loader.finish(today())
  expect archive.entries.size == 9 and archive.problems == []
}

test "a cancellation notice cancels its event" {
  notice = calendar(["UID:1 DTSTART:20270101T090000Z"])
    .replace("BEGIN:VEVENT", "METHOD:CANCEL\nBEGIN:VEVENT")
  expect listing(archive_of(notice).entries[0].series) == ["01-01 09:00 canceled"]
}

test "a series is marked if a change to it was left out" {
  archive = archive_of(calendar([
    "UID:1 DTSTART:20270102",
    "UID:2 DTSTART:20270101",
    "UID:1 RECURRENCE-ID:?",
  ]))
  expect archive.entries.map(entry => entry.has_problems) == [true, false]
  expect archive.problems.map(found => found.problem.line) == [10]
}

test "two events with one UID are reported" {
  archive = archive_of(calendar(["UID:1 DTSTART:20270101", "UID:1 DTSTART:20270102"]))
  expect archive.problems.map(found => found.problem) == [
    Problem { line: 2, message: "The event at line 6 has the same UID, so this one is left out." },
  ]
}

test "a file that's cut short keeps its whole events" {
  archive = archive_of(office[..office.size - 40])
  expect archive.entries.size == 6 and not archive.problems.is_empty()
}

test "a file that isn't a calendar is refused" {
  expect archive_of(each("", "name,date\nBudget,2027-01-06\n")) fails NotACalendar {}
}

test "an event can't end before it starts, even where the clocks skip more than a day" {
  zone = "BEGIN:VTIMEZONE TZID:Odd BEGIN:STANDARD DTSTART:20270107T000000 TZOFFSETFROM:-1300 "
    + "TZOFFSETTO:+1400 END:STANDARD END:VTIMEZONE "
  event = calendar(["DTSTART;TZID=Odd:20270107T120000 DURATION:P1D"])
  series = archive_of(zone.replace(" ", "\n") + event).entries[0].series
  span = series.occurrence(series.first()).span
  expect span.start == span.end
}
