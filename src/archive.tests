import ./helpers {
  archive_of, autumn, calendar, dates_in, listing, office, problems_in, problems_of, today,
}

fn titles(archive: Archive, query: Str = "") -> List<Text> {
  archive.search(query).map(index => archive.entries[index].series.plan.details.title)
}

test "what's due soonest comes first, and what's over comes last" {
  archive = archive_of(office)
  expect archive.problems == []
  expect titles(archive) == [
    "Stand-up", "Auditors on site", "Budget meeting", "Fire drill", "Supplier call",
    "Payroll check", "Holiday party",
  ]
}

test "each word narrows by title, place or guest, whatever its case and accents" {
  archive = archive_of(office)
  expect titles(archive, each("BUDG", "room 4", "nunez", "José@", " lee  budget "))
    == ["Budget meeting"]
  expect titles(archive, "ann lee") == ["Budget meeting", "Payroll check"]
  expect titles(archive, "cafe") == ["Holiday party"]
  expect titles(archive, "budget kitchen") == []
}

test "a phrase in quotes doesn't find a longer word" {
  archive = archive_of(autumn())
  expect titles(archive, `"room 4"`).sorted() == ["Budget", "Budget", "Stocktake"]
  expect titles(archive, "room 4").size == 4
  expect titles(archive, `"room 1`) == ["Stand-up"] and titles(archive, `"room 1"`) == []
}

test "a place that only one date has is found" {
  expect titles(archive_of(office), "boardroom") == ["Budget meeting"]
}

test "loading an export twice doubles nothing, even without UIDs" {
  var loader = Loader.new(Zone.new_utc())
  for _ in 0..2 {
    loader.add_file("office.ics", office)
    loader.add_file("plain.ics", calendar([
      "DTSTART:20270101 SUMMARY:a",
      "DTSTART:20270101 SUMMARY:b",
    ]))
  }

  archive = loader.finish(today())
  expect archive.entries.size == 9 and archive.problems == []
}

test "a series is marked if a change to it was left out" {
  archive = archive_of(calendar([
    "UID:1 DTSTART:20270102",
    "UID:2 DTSTART:20270101",
    "UID:1 RECURRENCE-ID:?",
  ]))
  expect archive.entries.map(entry => entry.has_problems) == [true, false]
  expect problems_of(archive) == [`10: "?" isn't a date or a time, so the event is left out.`]
}

test "two events with one UID are reported" {
  archive = archive_of(calendar(["UID:1 DTSTART:20270101", "UID:1 DTSTART:20270102"]))
  expect problems_of(archive)
    == ["2: The event at line 6 has the same UID, so this one is left out."]
}

test "a file that's cut short keeps its whole events" {
  archive = archive_of(office[..office.size - 40])
  expect archive.entries.size == 6 and not archive.problems.is_empty()
}

test "a file that isn't a calendar is refused" {
  expect archive_of(each("", "name,date\nBudget,2027-01-06\n")) fails NotACalendar {}
}

test "an event can't end before it starts, even where the clocks skip more than a day" {
  zone = "BEGIN:VTIMEZONE TZID:Odd BEGIN:STANDARD DTSTART:20270107T000000 TZOFFSETFROM:-1300 "
    + "TZOFFSETTO:+1400 END:STANDARD END:VTIMEZONE "
  event = calendar(["DTSTART;TZID=Odd:20270107T120000 DURATION:P1D"])
  series = archive_of(zone.replace(" ", "\n") + event).entries[0].series
  span = series.occurrence(series.first()).span
  expect span.start == span.end
}

test "a start outside an event is reported, unless it's a to-do's or the like" {
  plain = calendar(["DTSTART:20270101"])
  expect problems_in(plain.replace("VEVENT", "VEVNT"))
    == ["3: This start is in VEVNT and not in an event, so it's ignored."]
  expect problems_in(plain.replace("BEGIN:VEVENT", "X:").replace("END:VEVENT", "X:"))
    == ["3: This start is in VCALENDAR and not in an event, so it's ignored."]
  expect problems_in(plain.replace("VEVENT", each("VTODO", "VJOURNAL", "VFREEBUSY"))) == []
}

test "a method that isn't known is reported, since it might have meant canceled" {
  notice = calendar(["DTSTART:20270101"]).replace("BEGIN:VEVENT", "METHOD:CANCL\nBEGIN:VEVENT")
  expect problems_in(notice) == [`2: "CANCL" isn't a method, so it's ignored.`]
  expect problems_in(notice.replace("CANCL", each("PUBLISH", "request"))) == []
}

test "events that differ only in their zone aren't taken for one without a word" {
  starts = ["DTSTART;TZID=Asia/Tokyo:20270101T090000", "DTSTART;TZID=Europe/Oslo:20270101T090000"]
  expect archive_of(calendar(starts)).entries.size == 2
  expect problems_in(calendar(["UID:1 {starts[0]}", "UID:1 {starts[1]}"]))
    == ["2: The event at line 6 has the same UID, so this one is left out."]
}

test "a change's own repeats are reported, unless they're copied from its series" {
  own = each("RRULE:FREQ=DAILY", "EXDATE:20270108", "RDATE:20270109")
  whole = "UID:1 DTSTART:20270101"
  change = "UID:1 RECURRENCE-ID:20270101 DTSTART:20270102 {own}"
  expected: List<Text> = [
    "2: This changes one date, so its own repeats, deletions and added dates are ignored.",
  ]
  expect problems_in(calendar([change, whole])) == expected
    and problems_in(calendar([change])) == expected
  expect dates_in([calendar([change])]) == ["01-02 00:00 moved"]
  expect problems_in(calendar([change, "{whole} {own}"])) == []
}

// A calendar with a zone of its own, and a meeting at 10:00 there.
fn branch_office(number: Int, hours_ahead: Int) -> Text {
  offset = "+{hours_ahead.zero_pad(2)}00"
  zone = "BEGIN:VTIMEZONE TZID:Custom BEGIN:STANDARD DTSTART:16010101T000000 "
    + "TZOFFSETFROM:{offset} TZOFFSETTO:{offset} END:STANDARD END:VTIMEZONE END:VCALENDAR "
  calendar(["SUMMARY:#{number}# DTSTART;TZID=Custom:20270112T100000"])
    .replace("END:VCALENDAR", zone.replace(" ", "\r\n"))
}

fn Archive.dates_of(self, query: Str) -> List<Text> { listing(@entries[@search(query)[0]].series) }

test "two calendars in one file may mean different zones by one name" {
  archive = archive_of(branch_office(0, 1) + branch_office(1, 9))
  expect archive.dates_of("#0#") == ["01-12 09:00"] and archive.dates_of("#1#") == ["01-12 01:00"]
}

type HoursAhead = Int where 0 <= it <= 10

test "each calendar keeps its own zone, whatever else is in its file" (offsets: [HoursAhead; 4]) {
  archive = archive_of(List.filled_by(4, at => branch_office(at, offsets[at])).join(""))
  for at, ahead in offsets {
    expect archive.dates_of("#{at}#") == ["01-12 {(10 - ahead).zero_pad(2)}:00"]
  }
}

test "a guest is found by name, even if the organizer's line has only the address" {
  guests = "ORGANIZER:mailto:a@example.com ATTENDEE;CN=Lee:mailto:a@example.com"
  expect archive_of(calendar(["DTSTART:20270101 {guests}"])).search("lee") == [0]
}

type Person = ann | bob
data Mention { name: Person?, address: Person, has_scheme: Bool }

test "each name and address of a guest finds the event, and no other does" (
  mentions: List<Mention>,
) {
  lines = mentions.map(it => {
    name = if it.name is some(person) { ";CN=Dr.{person.name}" } else { "" }
    "ATTENDEE{name}:{if it.has_scheme { "mailto:" } else { "" }}{it.address.name}@example.com"
  })

  archive = archive_of(calendar(["DTSTART:20270101 {lines.join(" ")}"]))
  for person in Person.all {
    expect archive.search("dr.{person.name}").has(0) == mentions.any(it => it.name == person)
    expect archive.search("{person.name}@").has(0) == mentions.any(it => it.address == person)
  }
}
