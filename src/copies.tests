// Loads several copies of one event, as successive exports of a calendar have.
import ./helpers { archive_of_files, calendar, listing }

const budget = "UID:1 SUMMARY:Budget DTSTART:20270105T100000Z RRULE:FREQ=WEEKLY;COUNT=3"

fn dates_in(files: [Text]) -> List<Text> { listing(archive_of_files(files).entries[0].series) }

test "the later export wins, even if deleting a date didn't count as modifying the series" {
  unmodified = "{budget} LAST-MODIFIED:20261101T000000Z"
  expect dates_in([
    calendar(["{unmodified} DTSTAMP:20270106T000000Z EXDATE:20270105T100000Z"]),
    calendar(["{unmodified} DTSTAMP:20261201T000000Z"]),
  ]) == ["01-05 10:00 canceled", "01-12 10:00", "01-19 10:00"]
}
