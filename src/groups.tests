import ./helpers { archive_of, autumn, calendar, dates_in_period }
import ./words

fn totals_by(contents: Str, grouping: Grouping) -> List<Text> {
  dates = dates_in_period(archive_of(contents, "Europe/Berlin"), "", "2026-Q4")
  groups_of(dates, grouping).map(it => "{it.name.text}: {words.total_of_dates(it.totals)}")
}

test "a quarter by title, by place and by guest" {
  expect totals_by(autumn(), :title) == [
    "Budget: 12 dates, 12 h 30 min (+1 canceled)",
    "Stand-up: 10 dates, 2 h 30 min",
    "Stocktake: 1 date, 2 h",
    "Audit: 1 date, 0 h",
  ]
  expect totals_by(autumn(), :place) == [
    "Room 4: 12 dates, 13 h (+1 canceled)",
    "Room 14: 10 dates, 2 h 30 min",
    "Boardroom: 1 date, 1 h 30 min",
    "(none): 1 date, 0 h",
  ]
  expect totals_by(autumn(), :guest) == [
    "Ann Lee: 13 dates, 14 h 30 min (+1 canceled)",
    "(none): 11 dates, 2 h 30 min",
    "Priya Rao: 1 date, 1 h",
  ]
}

fn meetings(details: [Str]) -> Text {
  events =
    List.filled_by(details.size, at => "DTSTART:2026110{at + 1}T100000 DURATION:PT1H {details[at]}")
  calendar(events.map(event => event[..]))
}

test "groups with the same hours are in order of name, whatever its case and accents" {
  file = meetings(["SUMMARY:Zoo", "SUMMARY:Éclair", "SUMMARY:fair", "SUMMARY:dance", "SUMMARY:"])
  expect totals_by(file, :title).map(row => Text(row.cut(':').0))
    == ["(none)", "dance", "Éclair", "fair", "Zoo"]
}

test "a guest is known by name, or else by address, and a date counts once under each" {
  file = meetings([
    "ATTENDEE;CN=José:mailto:a@example.com ATTENDEE;CN=JOSE:mailto:b@example.com",
    "ORGANIZER;CN=jose:mailto:c@example.com ATTENDEE:mailto:a@example.com",
    "ATTENDEE;CN=\"~\":mailto:A@example.com",
  ])
  expect totals_by(file, :guest) == ["a@example.com: 2 dates, 2 h", "José: 2 dates, 2 h"]
}

table Spelling | text: Str | key: Str {
  missing      | ""        | "(none)"
  plain        | "cafe"    | "cafe"
  accented     | "CAFÉ"    | "cafe"
  other        | "Hall"    | "hall"
}

type Hour = Int where 0 <= it <= 23

data Meeting {
  title: Spelling,
  place: Spelling,
  guests: [Spelling; 3],
  hour: Hour,
  hours: Hour,
  is_canceled: Bool,
}

fn Meeting.event(self, uid: Int) -> Text {
  guests = @guests.map(guest => " ATTENDEE;CN={guest.text}:").join("")
  status = if @is_canceled { "CANCELLED" } else { "CONFIRMED" }
  "UID:{uid} SUMMARY:{@title.text} LOCATION:{@place.text}{guests} STATUS:{status} "
    + "DTSTART:20261105T{@hour.zero_pad(2)}0000 DURATION:PT{@hours}H"
}

fn Meeting.keys(self, grouping: Grouping) -> List<Str> {
  guests = @guests.filter(guest => guest is not :missing).map(guest => guest.key)
  match grouping {
    :title => [@title.key]
    :place => [@place.key]
    :guest => if guests.is_empty() { ["(none)"] } else { guests }
  }
}

test "each group has just its own dates and hours, and titles and places add up" (
  drawn: List<Meeting>,
  grouping: Grouping,
) {
  events = List.filled_by(drawn.size, at => drawn[at].event(at))
  dates = dates_in_period(archive_of(calendar(events.map(event => event[..]))), "", "2026-11-05")
  groups = groups_of(dates, grouping)
  expect groups.map(it => -it.totals.seconds).is_sorted()
  expect grouping is :guest or groups.sum(it => it.totals.seconds) == dates.totals.seconds
  for key in ["(none)", "cafe", "hall"] {
    own = drawn.filter(it => it.keys(grouping).has(key))
    held = own.filter(it => not it.is_canceled)
    expect groups.count(it => it.name.key == key) == min(own.size, 1)
    group = groups.first_where(it => it.name.key == key) else continue
    expect (group.totals.count, group.totals.canceled) == (held.size, own.size - held.size)
    expect group.totals.seconds == held.sum(it => 3600 * min(it.hours, 24 - it.hour))
    expect dates_under(dates, grouping, group.name).totals == group.totals
  }
}
