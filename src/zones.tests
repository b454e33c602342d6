import ./helpers { utc, zone_named }
import ./ics

const eastern = """
  BEGIN:VTIMEZONE
  TZID:Eastern Standard Time
  BEGIN:STANDARD
  DTSTART:16010101T020000
  TZOFFSETFROM:-0400
  TZOFFSETTO:-0500
  RRULE:FREQ=YEARLY;BYDAY=1SU;BYMONTH=11;UNTIL=20300101T000000Z
  END:STANDARD
  BEGIN:DAYLIGHT
  DTSTART:20070311T020000
  TZOFFSETFROM:-0500
  TZOFFSETTO:-0400
  RRULE:FREQ=YEARLY;BYDAY=2SU;BYMONTH=3;COUNT=22
  RDATE:20290311T020000
  END:DAYLIGHT
  END:VTIMEZONE
  """

fn zones_in(text: Str) -> Zones {
  var zones = Zones.new(Zone.new_utc())
  zones.begin_file(ics.parse(text))
  zones
}

fn Zones.summer_offset(edit self, name: Str) -> Duration {
  1s * @named(name).offset_at(utc("2027-07-01 12:00")).seconds
}

test "a zone that the file defines changes its clocks when the real one does" {
  var zones = zones_in(eastern), now = utc("2008-01-01 00:00")
  defined = zones.named("Eastern Standard Time")
  real = zone_named("America/New_York")
  while real.next_change(now) is some(change) and change < utc("2030-01-01 00:00") {
    expect defined.next_change(now) == change
    expect defined.offset_at(change).seconds == real.offset_at(change).seconds
    now = change
  }
}

test "a place's name goes by the database, and a short name by the file" {
  var place = zones_in(eastern.replace("Eastern Standard Time", "Asia/Tokyo"))
  expect place.summer_offset("Asia/Tokyo") == 9h
  var short = zones_in(eastern.replace("Eastern Standard Time", "EST"))
  expect short.summer_offset("EST") == -4h
}

test "one file's definition isn't used for another's" {
  var zones = zones_in(eastern)
  expect zones.summer_offset("Eastern Standard Time") == -4h
  zones.begin_file(ics.parse(eastern.replace("-0400", "-0300")))
  expect zones.summer_offset("Eastern Standard Time") == -3h
  zones.begin_file(ics.parse(""))
  expect zones.named("Eastern Standard Time") fails Unreadable { .. }
}

test "each of a definition's rules is followed" {
  var zones = zones_in(eastern.replace("COUNT=22", "COUNT=1\nRRULE:FREQ=YEARLY;COUNT=22"))
  expect zones.summer_offset("Eastern Standard Time") == -4h
}

test "a definition that lacks a part is refused" {
  var zones = zones_in(eastern.replace(each("TZOFFSETFROM", "TZOFFSETTO", "DTSTART"), "X"))
  expect zones.named("Eastern Standard Time") fails Unreadable { .. }
}
