// Loads cancellation notices with exports and invitations, in each order of the files.
import ./archive { Archive }
import ./helpers { archive_of_files, berlin, calendar, message, november_total, shown_dates }

fn in_either_order(one: Text, other: Text) -> Archive {
  archive = archive_of_files(each([one, other], [other, one]), "Europe/Berlin")
  expect archive.problems == []
  archive
}

const weekly = "RRULE:FREQ=WEEKLY;COUNT=4"

fn budget(sequence: Int) -> Text {
  "UID:s SUMMARY:Budget LOCATION:Room~4 DTSTART{berlin("1102T0900")} DTEND{berlin("1102T1000")} "
    + "SEQUENCE:{sequence} DTSTAMP:20261001T000000Z"
}

test "a notice cancels its series unless it's older, whichever file is named first" {
  (rule, sequence, total) = each(
    (weekly, 1, "0 dates, 0 h (+4 canceled)"),
    ("", 1, "0 dates, 0 h (+1 canceled)"),
    (weekly, 0, "4 dates, 4 h"),
  )
  notice = message("CANCEL", ["{budget(sequence)} {rule} STATUS:CANCELLED"])
  expect november_total(in_either_order(notice, calendar(["{budget(1)} {rule}"]))) == total
}

test "a notice of one date cancels a move that's just as new" {
  id = "UID:s SEQUENCE:1 RECURRENCE-ID{berlin("1109T0900")}"
  export = calendar(["{budget(1)} {weekly}", "{id} DTSTART{berlin("1110T0900")}"])
  expect november_total(in_either_order(message("CANCEL", [id]), export))
    == "3 dates, 3 h (+1 canceled)"
}

test "a notice that's just as new as its series leaves it its details" {
  notice = "UID:s SEQUENCE:1 DTSTART{berlin("1102T0900")}"
  archive = in_either_order(message("CANCEL", [notice]), calendar([budget(1)]))
  expect shown_dates(archive) == ["2 Nov 09:00–10:00 canceled"] and archive.search("budget") == [0]
}
