import zone { Offset, Zone }
import ./helpers { archive_of, calendar, office, utc }
import ./loader { Loader }

fn agenda_of(contents: Str, date: Str, zone: Str = "UTC") -> Agenda {
  Agenda.new(archive_of(contents, zone), Date.parse(date) else panic("not a date"), :exact)
}

fn Agenda.titles(self) -> List<Text> { @items.map(item => item.occurrence.details.title) }
fn Agenda.time(self) -> Duration { 1s * @totals.seconds }

test "a day has every series' events, and all-day ones add no hours" {
  agenda = agenda_of(office, "2027-01-12")
  expect agenda.titles()
    == ["Auditors on site", "Stand-up", "Budget meeting", "Fire drill", "Supplier call"]
  expect agenda.items.map(item => item.slot.lane) == [0, 0, 0, 1, 2]
  expect agenda.time() == 15m + 90m + 30m + 1h
}

test "a moved event is only on its new day" {
  expect agenda_of(office, "2026-12-22").titles() == ["Stand-up"]
  expect agenda_of(office, "2026-12-18").titles() == ["Stand-up", "Budget meeting", "Holiday party"]
}

test "a canceled event is shown, but adds no hours" {
  agenda = agenda_of(office, "2027-01-05")
  expect agenda.titles() == ["Stand-up", "Budget meeting"] and agenda.time() == 15m
}

test "an event that passes midnight shares its hours between the days" {
  expect agenda_of(office, "2026-12-18").time() == 15m + 1h + 5h
  expect agenda_of(office, "2026-12-19").time() == 1h
}

test "an event that ends at midnight isn't on the next day" {
  expect agenda_of(office, "2027-01-14").titles() == ["Stand-up"]
}

test "a day is as long as the clocks make it" {
  long = calendar(["DTSTART:20270101T120000 DURATION:P400D"])
  expect agenda_of(long, "2027-03-28", "Europe/Berlin").time() == 23h
  expect agenda_of(long, "2027-10-31", "Europe/Berlin").time() == 25h
  earlier = calendar(["DTSTART:20110101T120000 DURATION:P400D"])
  expect agenda_of(earlier, "2011-12-30", "Pacific/Apia").time() == 0s
}

test "a series in a distant zone is found on the user's day" {
  tokyo = calendar(["SUMMARY:a DTSTART;TZID=Asia/Tokyo:20270106T010000 RRULE:FREQ=WEEKLY"])
  expect agenda_of(tokyo, "2027-01-12", "Pacific/Honolulu").titles() == ["a"]
  expect agenda_of(tokyo, "2027-01-13", "Pacific/Honolulu").titles() == []
}

test "the first and last days of the calendar" {
  date = each("0000-01-01", "9999-12-31")
  events =
    calendar(["DTSTART:00000101 RRULE:FREQ=DAILY", "DTSTART:00000101T233000 RRULE:FREQ=DAILY"])
  expect agenda_of(events, date, each("Asia/Tokyo", "America/Lima")).items.size == 2
}

type Minute = Int where 0 <= it <= 59

test "events share rows exactly when they overlap" (times: List<(Minute, Minute)>) {
  events = List.filled_by(
    times.size,
    at => "UID:{at} DTSTART:20270106T23{times[at].0.zero_pad(2)}00 DURATION:PT{times[at].1 + 1}M",
  )
  agenda = agenda_of(calendar(events.map(event => event[..])), "2027-01-06")
  expect agenda.items.size == times.size
  for at, later in agenda.items {
    expect later.extent.bottom <= agenda.rows.size
    for earlier in agenda.items[..at] {
      expect (earlier.extent.bottom > later.extent.top)
        == (earlier.occurrence.span.end > later.occurrence.span.start)
    }
  }
}

test "a day opens even if its clocks skipped the whole morning" {
  // As McMurdo's did on 1 January 1956, in the longer history that many systems have.
  jump = (utc("1956-01-01 00:00"), Offset { seconds: 12 * 3600, name: "" })
  var loader = Loader.new(Zone.from_changes(Offset { seconds: 0, name: "" }, [jump]))
  loader.add_file("test.ics", calendar(["DTSTART:19560101T200000 DURATION:PT1H"]))
  expect Agenda.new(loader.finish(jump.0), time.date(jump.0), :exact).time() == 1h
}

type Hour = Int where 0 <= it <= 72
type Jump = Int where -48 <= it <= 48

test "each day opens, whenever and however far the user's clocks jump" (hour: Hour, jump: Jump) {
  from = utc("2027-01-05 00:00")
  change = (from + 1h * hour, Offset { seconds: jump * 3600, name: "" })
  var loader = Loader.new(Zone.from_changes(Offset { seconds: 0, name: "" }, [change]))
  loader.add_file("test.ics", calendar(["DTSTART:20270101T000000Z DURATION:P20D"]))
  archive = loader.finish(from)
  for day in 0..5 {
    expect Agenda.new(archive, time.date(from + 24h * day), :exact).items.size == 1
  }
}
