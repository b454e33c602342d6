// Loads invitations to single dates, without their series.
import ./helpers { archive_of, berlin, calendar, november_total, shown_dates }
import ./screens { Screen }

fn invitation(title: Str, id: Str, start: Str, modified: Str) -> Text {
  "UID:a SUMMARY:{title} RECURRENCE-ID{id} DTSTART{berlin(start)} DURATION:PT1H "
    + "DTSTAMP:20261001T000000Z LAST-MODIFIED:2026{modified}T000000Z"
}

fn morning() -> Text {
  invitation("Morning", berlin("1102T0900"), "1102T0900", "0901")
}

test "two invitations on one day are two dates" {
  afternoon = invitation("Afternoon", berlin("1102T1500"), "1102T1500", each("0902", "0901"))
  var screen = Screen.new(calendar([morning(), afternoon]), zone: "Europe/Berlin")
  expect november_total(screen.app.archive) == "2 dates, 2 h" and screen.app.archive.problems == []
  screen.press("\r\r")
  expect screen.shows("09:00 [ Morning") and screen.shows("15:00 [ Afternoon")
}

test "two that name the same moment are one date, and the newest wins" {
  afternoon = invitation("Afternoon", ":20261102T080000Z", "1102T1500", "0902")
  archive = archive_of(calendar([morning(), afternoon]), "Europe/Berlin")
  expect shown_dates(archive) == ["2 Nov 15:00–16:00 moved from Mon 2 Nov 2026 09:00"]
  expect november_total(archive) == "1 date, 1 h" and archive.problems == []
}
