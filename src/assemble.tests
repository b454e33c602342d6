import ./event { Reader }
import ./helpers { listing, zone_named }
import ./ics
import ./occurrence { Guest }

// Each event is its file and its properties, which have spaces between them. The user is in Berlin.
fn series_of(events: [(Size, Str)]) -> Series {
  var reader = Reader.new(zone_named("Europe/Berlin")), sources = List<Source>()
  for (file, properties) in events {
    document = ics.parse("BEGIN:VEVENT {properties} END:VEVENT".replace(" ", "\n"))
    (event, problems) = reader.read_event(document.blocks[0])
    expect problems == []
    sources.push(Source { file, event: event else panic("it was left out") })
  }

  assemble(Sources.new(sources))
}

// At 01:00 UTC on the 6th, 13th and 20th.
const weekly =
  "DTSTART;TZID=America/New_York:20270105T200000 DURATION:PT1H RRULE:FREQ=WEEKLY;COUNT=3"

const moved = "RECURRENCE-ID:20270113T010000Z DTSTART:20270115T120000Z"

test "a change finds its date, however that's written" {
  id = each(
    ":20270113T010000Z",
    ":20270112T200000",
    ";TZID=America/New_York:20270112T200000",
    ";TZID=Asia/Tokyo:20270113T100000",
    ";VALUE=DATE:20270112",
    ";TZID=America/New_York:20270112T000000",
    ";TZID=America/New_York:20270112T190000",
  )
  expect listing(series_of([(0, "RECURRENCE-ID{id} DTSTART:20270115T120000Z"), (0, weekly)]))
    == ["01-06 01:00", "01-15 12:00 moved", "01-20 01:00"]
}

test "EXDATE cancels a date by its start or its day, and not by another time" {
  dates = "EXDATE:20270106T010000Z,20270113T020000Z EXDATE;VALUE=DATE:20270119"
  expect listing(series_of([(0, "{weekly} {dates}")]))
    == ["01-06 01:00 canceled", "01-13 01:00", "01-20 01:00 canceled"]
}

test "a date whose time the clocks skip can be canceled" {
  daily = "DTSTART;TZID=America/New_York:20270313T023000 RRULE:FREQ=DAILY;COUNT=2"
  date = each(":20270314T073000Z", ";TZID=America/New_York:20270314T023000")
  expect listing(series_of([(0, "{daily} EXDATE{date}")]))
    == ["03-13 07:30", "03-14 07:30 canceled"]
}

test "a change keeps what it leaves out" {
  series =
    series_of([(0, "{weekly} SUMMARY:Budget LOCATION:Attic"), (0, "{moved} LOCATION:Cellar")])
  found = series.occurrence(series.after(series.first()) else panic("it has three dates"))
  expect found.details.value == Details { title: "Budget", place: "Cellar" }
  expect found.span.end - found.span.start == 1h
}

test "a change may only cancel, and a date that's moved and deleted is canceled" {
  stub = "RECURRENCE-ID:20270106T010000Z STATUS:CANCELLED"
  expect listing(series_of([(0, "{weekly} EXDATE:20270113T010000Z"), (0, stub), (0, moved)]))
    == ["01-06 01:00 canceled", "01-15 12:00 moved canceled", "01-20 01:00"]
}

test "of two exports the newer wins, in either order" {
  older = "SEQUENCE:1 DTSTAMP:20270101T000000Z"
  newer = each("SEQUENCE:2", "SEQUENCE:1 DTSTAMP:20270102T000000Z")
  texts = [
    "{weekly} {older}",
    "{moved} {older}",
    "RECURRENCE-ID:20270120T010000Z DTSTART:20270121T120000Z {older}",
    "{weekly.replace("COUNT=3", "COUNT=2")} {newer}",
    "{moved.replace("0115", "0116")} {newer}",
  ]
  var events = List.filled_by(texts.size, at => (Size(at / 3), texts[at][..]))
  if each(false, true) { events.reverse() }
  expect listing(series_of(events)) == ["01-06 01:00", "01-16 12:00 moved"]
}

test "changes without their series are shown by themselves" {
  expect listing(series_of([(0, "RECURRENCE-ID:20270106T010000Z STATUS:CANCELLED"), (0, moved)]))
    == ["01-06 01:00 canceled", "01-15 12:00 moved"]
}

test "an added date can be moved" {
  expect listing(series_of([
    (0, "DTSTART:20270106T010000Z RDATE:20270113T010000Z,20270106T010000Z"),
    (0, moved),
  ])) == ["01-06 01:00", "01-15 12:00 moved"]
}

test "a guest is listed once" {
  series = series_of([
    (0, "{weekly} ORGANIZER;CN=Ann:mailto:Ann@example.com ATTENDEE:mailto:ann@example.com"),
  ])
  expect series.plan.details.guests == [Guest { name: "Ann", address: "Ann@example.com" }]
}

test "a date is found when the clocks skip it into the next day" {
  // Nuuk's clocks go from 23:00 on the 27th to midnight.
  daily = "DTSTART;TZID=America/Nuuk:20270326T233000 RRULE:FREQ=DAILY;COUNT=3"
  date = each(":20270328T013000Z", ";TZID=America/Nuuk:20270327T233000")
  expect listing(series_of([(0, "{daily} EXDATE{date}")]))
    == ["03-27 01:30", "03-28 01:30 canceled", "03-29 00:30"]
  expect listing(series_of([(0, daily), (0, "RECURRENCE-ID{date} DTSTART:20270401T120000Z")]))
    == ["03-27 01:30", "03-29 00:30", "04-01 12:00 moved"]
}

test "a day's name finds an added date, at whatever time that is" {
  added = "{weekly} RDATE:20270108T150000Z"
  expect listing(series_of([(0, "{added} EXDATE;VALUE=DATE:20270108")]))
    == ["01-06 01:00", "01-08 15:00 canceled", "01-13 01:00", "01-20 01:00"]
  id = each(";VALUE=DATE:20270108", ":20270108T160000Z")
  expect listing(series_of([(0, added), (0, "RECURRENCE-ID{id} DTSTART:20270109T120000Z")]))
    == ["01-06 01:00", "01-09 12:00 moved", "01-13 01:00", "01-20 01:00"]
}

test "a date that's added in the hour that the clocks repeat keeps its moment" {
  expect listing(series_of([(0, "{weekly} RDATE:20271107T063000Z")])).last() == "11-07 06:30"
}

test "a change to a series that's missing is shown once, even if the clocks skip its date" {
  change = "RECURRENCE-ID;TZID=America/Nuuk:20270327T233000 DTSTART:20270401T120000Z"
  expect listing(series_of([(0, change)])) == ["04-01 12:00 moved"]
}

test "a copy with no date of export doesn't let an older one beat a newer one" {
  stamps = ["DTSTAMP:20270102T000000Z", "SEQUENCE:0", "DTSTAMP:20270101T000000Z"]
  copies = List.filled_by(3, at => "DTSTART:2027011{at}T120000Z {stamps[at]}")
  expect listing(series_of(copies.map(text => (Size(0), text[..])))) == ["01-11 12:00"]
  changes = copies.map(text => "RECURRENCE-ID:20270113T010000Z {text}") + [weekly]
  expect listing(series_of(changes.map(text => (Size(0), text[..]))))
    == ["01-06 01:00", "01-11 12:00 moved", "01-20 01:00"]
}

test "an edit that names a day and gives no start leaves its meeting at its time" {
  expect listing(series_of([(0, weekly), (0, "RECURRENCE-ID;VALUE=DATE:20270112 LOCATION:Attic")]))
    == ["01-06 01:00", "01-13 01:00", "01-20 01:00"]
}
