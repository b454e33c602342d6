// Loads an export together with replies, proposals and the other messages that change nothing.
import ./helpers { archive_of_files, calendar, january_budget, message, problems_of, utc_dates }

test "a time that a guest only proposed doesn't move the meeting" {
  proposal = message("COUNTER", ["UID:1 RECURRENCE-ID:20270112T100000Z DTSTART:20270114T100000Z"])
  archive = archive_of_files([calendar([january_budget]), proposal])
  expect utc_dates(archive) == ["01-05 10:00", "01-12 10:00", "01-19 10:00"]
  expect problems_of(archive)
    == ["3: This program doesn't follow COUNTER messages, so the event is left out."]
}

type Sequence = Int where 0 <= it <= 2

test "a message that isn't an invitation or a cancellation is reported, and changes nothing" (
  sequence: Sequence,
  is_first: Bool,
) {
  for method in ["REPLY", "COUNTER", "DECLINECOUNTER", "REFRESH", "add"] {
    for detail in ["STATUS:CANCELLED", "RRULE:FREQ=DAILY", "RECURRENCE-ID:20270112T100000Z"] {
      event = "UID:1 SEQUENCE:{sequence} DTSTART:20270114T100000Z {detail}"
      var files = [calendar([january_budget]), message(method, [event])]
      if is_first { files.reverse() }
      archive = archive_of_files(files)
      expect utc_dates(archive) == ["01-05 10:00", "01-12 10:00", "01-19 10:00"]
      expect archive.problems.size == 1
    }
  }
}
