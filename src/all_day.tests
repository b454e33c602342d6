// An all-day series is on the same days for everyone, though apps may write those as times in UTC.
import time { Date }
import zone
import ./helpers { archive_of, browse, calendar, zone_named }

// The days of the month on which it takes place, for a user in this zone.
fn days_held(event: Str, zone_name: Str) -> List<Int> {
  archive = archive_of(calendar([event]), zone_name)
  series = archive.entries[0].series
  browse(series)
    .filter(position => not series.occurrence(position).is_canceled)
    .map(position => Int(archive.zone.to_local(position.start).date.day))
}

test "an all-day series from Berlin keeps its last day in London" {
  event = "DTSTART;VALUE=DATE:20270105 RRULE:FREQ=DAILY;UNTIL=20270106T230000Z"
  expect days_held(event, "Europe/London") == [5, 6, 7]
}

// The first four are less than twelve hours apart.
const places: [Str; 7] = [
  "America/New_York", "Europe/London", "Europe/Berlin", "Asia/Kathmandu", "Asia/Tokyo",
  "Pacific/Auckland", "Pacific/Honolulu",
]

// Daily until the 8th, but for the 6th.
fn repeats_in_utc(author: Str, ends_at_midnight: Bool) -> Text {
  midnight = zone_named(author).start_of_day(Date { year: 2027, month: 1, day: 6 })
  until = midnight + if ends_at_midnight { 48h } else { 72h - 1s }
  pattern = "%Y%m%dT%H%M%SZ"
  "RRULE:FREQ=DAILY;UNTIL={zone.format(pattern, until)} EXDATE:{zone.format(pattern, midnight)}"
}

test "its days are the same anywhere if it names its zone, and within twelve hours if it doesn't" {
  ends_at_midnight = each(true, false)
  for i, author in places {
    repeats = repeats_in_utc(author, ends_at_midnight)
    named = "DTSTART;TZID={author}:20270105T000000 X-MICROSOFT-CDO-ALLDAYEVENT:TRUE {repeats}"
    for j, user in places {
      expect (author, user, days_held(named, user)) == (author, user, [5, 7, 8])
      if i < 4 and j < 4 {
        expect days_held("DTSTART:20270105 {repeats}", user) == [5, 7, 8]
      }
    }
  }
}
