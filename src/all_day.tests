// An all-day series is on the same days for everyone, though apps may write those as times in UTC.
import ./helpers { archive_of, browse, calendar }

// The days of the month on which it takes place, for a user in this zone.
fn days_held(event: Str, zone_name: Str) -> List<Int> {
  archive = archive_of(calendar([event]), zone_name)
  series = archive.entries[0].series
  browse(series)
    .filter(position => not series.occurrence(position).is_canceled)
    .map(position => Int(archive.zone.to_local(position.start).date.day))
}

test "an all-day series from Berlin keeps its last day in London" {
  event = "DTSTART;VALUE=DATE:20270105 RRULE:FREQ=DAILY;UNTIL=20270106T230000Z"
  expect days_held(event, "Europe/London") == [5, 6, 7]
}
