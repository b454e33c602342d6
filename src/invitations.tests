// Loads invitations to single dates, without their series.
import zone
import ./helpers {
  archive_of, archive_of_files, berlin, browse, calendar, message, november_total, shown_dates, utc,
  zone_named,
}
import ./screens { Screen }

fn invitation(title: Str, id: Str, start: Str, modified: Str) -> Text {
  "UID:a SUMMARY:{title} RECURRENCE-ID{id} DTSTART{berlin(start)} DURATION:PT1H "
    + "DTSTAMP:20261001T000000Z LAST-MODIFIED:2026{modified}T000000Z"
}

fn morning() -> Text {
  invitation("Morning", berlin("1102T0900"), "1102T0900", "0901")
}

test "two invitations on one day are two dates" {
  afternoon = invitation("Afternoon", berlin("1102T1500"), "1102T1500", each("0902", "0901"))
  var screen = Screen.new(calendar([morning(), afternoon]), zone: "Europe/Berlin")
  expect november_total(screen.app.archive) == "2 dates, 2 h" and screen.app.archive.problems == []
  screen.press("\r\r")
  expect screen.shows("09:00 ┌ Morning") and screen.shows("15:00 ┌ Afternoon")
}

test "two that name the same moment are one date, and the newest wins" {
  afternoon = invitation("Afternoon", ":20261102T080000Z", "1102T1500", "0902")
  archive = archive_of(calendar([morning(), afternoon]), "Europe/Berlin")
  expect shown_dates(archive) == ["2 Nov 15:00–16:00 moved from Mon 2 Nov 2026 09:00"]
  expect november_total(archive) == "1 date, 1 h" and archive.problems == []
}

// In UTC. Berlin's clocks show the second and the third alike, and the first as midnight.
const moments: [Str; 6] = [
  "2026-10-24 22:00", "2026-10-25 00:30", "2026-10-25 01:30", "2026-10-25 14:00",
  "2026-10-26 08:00", "2026-10-26 14:00",
]

type Slot = Int where 0 <= it < 6
type Spelling = in_utc | in_berlin | in_tokyo
type Sequence = Int where 0 <= it <= 2
data Invitation { slot: Slot, spelling: Spelling, sequence: Sequence }

fn Invitation.file(self, title: Int) -> Text {
  moment = utc(moments[@slot])
  id = match @spelling {
    :in_berlin if @slot != 2 =>
      zone_named("Europe/Berlin").format(";TZID=Europe/Berlin:%Y%m%dT%H%M%S", moment)
    :in_tokyo => zone.format(";TZID=Asia/Tokyo:%Y%m%dT%H%M%S", moment + 9h)
    else => zone.format(":%Y%m%dT%H%M%SZ", moment)
  }

  calendar(["UID:a SUMMARY:{title} SEQUENCE:{@sequence} RECURRENCE-ID{id} DTSTART{id}"])
}

type Invitations = List<Invitation> where 1 <= it.size <= 5

test "each moment that's named is listed once, with its newest invitation" (
  sent: Invitations,
  has_whole_day: Bool,
) {
  var files = List.filled_by(sent.size, at => sent[at].file(at))
  var expected = List<(Moment, Text)>()
  for slot, moment in moments {
    rivals = List.filled_by(sent.size, at => at).filter(at => sent[at].slot == slot)
    newest = rivals.max_by(at => (sent[at].sequence, at)) else continue
    expected.push((utc(moment), "{newest}"))
  }

  if has_whole_day {
    files.push(calendar(["UID:a SUMMARY:Day SEQUENCE:3 RECURRENCE-ID:20261027 DTSTART:20261027"]))
    expected.push((utc("2026-10-27 00:00"), "Day"))
  }

  archive = archive_of_files(files)
  series = archive.entries[0].series
  expect browse(series).map(it => (it.start, series.occurrence(it).details.title)) == expected
  expect archive.problems == []
}

test "a notice that gives only a day cancels one date on it, and the same in either order" (
  one: Invitation,
  other: Invitation,
) {
  notice = message("CANCEL", ["UID:a SEQUENCE:2 RECURRENCE-ID;VALUE=DATE:20261026"])
  dates = shown_dates(archive_of_files([one.file(0), other.file(0), notice]))
  expect shown_dates(archive_of_files([notice, other.file(0), one.file(0)])) == dates
  if one.slot >= 4 or other.slot >= 4 {
    expect dates.size == if one.slot == other.slot { 1 } else { 2 }
    expect dates.count(date => date.ends_with("canceled")) == 1
  }
}
