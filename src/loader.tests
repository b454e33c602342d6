import ./helpers { archive_of, calendar, listing, office, problems_of, today }

test "loading an export twice doubles nothing, even without UIDs" {
  var loader = Loader.new(Zone.new_utc())
  for _ in 0..2 {
    loader.add_file("office.ics", office)
    loader.add_file("plain.ics", calendar([
      "DTSTART:20270101 SUMMARY:a",
      "DTSTART:20270101 SUMMARY:b",
    ]))
  }

  archive = loader.finish(today())
  expect archive.entries.size == 9 and archive.problems == []
}

test "a series is marked if a change to it was left out" {
  archive = archive_of(calendar([
    "UID:1 DTSTART:20270102",
    "UID:2 DTSTART:20270101",
    "UID:1 RECURRENCE-ID:?",
  ]))
  expect archive.entries.map(entry => entry.has_problems) == [true, false]
  expect problems_of(archive) == [`10: "?" isn't a date or a time, so the event is left out.`]
}

test "a file that's cut short keeps its whole events" {
  archive = archive_of(office[..office.size - 40])
  expect archive.entries.size == 6 and not archive.problems.is_empty()
}

test "a file that isn't a calendar is refused" {
  expect archive_of(each("", "name,date\nBudget,2027-01-06\n")) fails NotACalendar {}
}

test "an event can't end before it starts, even where the clocks skip more than a day" {
  zone = "BEGIN:VTIMEZONE TZID:Odd BEGIN:STANDARD DTSTART:20270107T000000 TZOFFSETFROM:-1300 "
    + "TZOFFSETTO:+1400 END:STANDARD END:VTIMEZONE "
  event = calendar(["DTSTART;TZID=Odd:20270107T120000 DURATION:P1D"])
  series = archive_of(zone.replace(" ", "\n") + event).entries[0].series
  span = series.occurrence(series.first()).span
  expect span.start == span.end
}

// A calendar with a zone of its own, and a meeting at 10:00 there.
fn branch_office(number: Int, hours_ahead: Int) -> Text {
  offset = "+{hours_ahead.zero_pad(2)}00"
  zone = "BEGIN:VTIMEZONE TZID:Custom BEGIN:STANDARD DTSTART:16010101T000000 "
    + "TZOFFSETFROM:{offset} TZOFFSETTO:{offset} END:STANDARD END:VTIMEZONE END:VCALENDAR "
  calendar(["SUMMARY:#{number}# DTSTART;TZID=Custom:20270112T100000"])
    .replace("END:VCALENDAR", zone.replace(" ", "\r\n"))
}

fn Archive.dates_of(self, query: Str) -> List<Text> { listing(@entries[@search(query)[0]].series) }

test "two calendars in one file may mean different zones by one name" {
  archive = archive_of(branch_office(0, 1) + branch_office(1, 9))
  expect archive.dates_of("#0#") == ["01-12 09:00"] and archive.dates_of("#1#") == ["01-12 01:00"]
}

type HoursAhead = Int where 0 <= it <= 10

test "each calendar keeps its own zone, whatever else is in its file" (offsets: [HoursAhead; 4]) {
  archive = archive_of(List.filled_by(4, at => branch_office(at, offsets[at])).join(""))
  for at, ahead in offsets {
    expect archive.dates_of("#{at}#") == ["01-12 {(10 - ahead).zero_pad(2)}:00"]
  }
}
