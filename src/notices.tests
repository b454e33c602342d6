// Loads cancellation notices with exports and invitations, in each order of the files.
import ./helpers {
  archive_of_files, berlin, calendar, dates_in, in_either_order, january_budget, listing, message,
  november_budget, november_total, problems_in, shown_dates, utc_dates,
}
import ./screens { Screen, ctrl_r }

const weekly = "RRULE:FREQ=WEEKLY;COUNT=4"

fn budget(sequence: Int) -> Text {
  "{november_budget(repeats: "")} SEQUENCE:{sequence} DTSTAMP:20261001T000000Z"
}

test "a notice cancels its series unless it's older, whichever file is named first" {
  (rule, sequence, total) = each(
    (weekly, 1, "0 dates, 0 h (+4 canceled)"),
    ("", 1, "0 dates, 0 h (+1 canceled)"),
    (weekly, 0, "4 dates, 4 h"),
  )
  notice = message("CANCEL", ["{budget(sequence)} {rule} STATUS:CANCELLED"])
  expect november_total(in_either_order(notice, calendar(["{budget(1)} {rule}"]))) == total
}

test "a notice of one date cancels a move that's just as new" {
  id = "UID:s SEQUENCE:1 RECURRENCE-ID{berlin("1109T0900")}"
  export = calendar(["{budget(1)} {weekly}", "{id} DTSTART{berlin("1110T0900")}"])
  expect november_total(in_either_order(message("CANCEL", [id]), export))
    == "3 dates, 3 h (+1 canceled)"
}

test "a notice that's just as new as its series leaves it its details" {
  notice = "UID:s SEQUENCE:1 DTSTART{berlin("1102T0900")}"
  archive = in_either_order(message("CANCEL", [notice]), calendar([budget(1)]))
  expect shown_dates(archive) == ["2 Nov 09:00–10:00 canceled"] and archive.search("budget") == [0]
}

test "a cancellation notice cancels its event" {
  notice = calendar(["UID:1 DTSTART:20270101T090000Z"])
    .replace("BEGIN:VEVENT", "METHOD:CANCEL\nBEGIN:VEVENT")
  expect dates_in([notice]) == ["01-01 09:00 canceled"]
}

test "a notice cancels each date of its series, though it doesn't repeat the rule or the start" {
  notice = message("CANCEL", ["UID:1 SEQUENCE:2{each("", " DTSTART:20270105T100000Z")}"])
  archive = archive_of_files([calendar([january_budget]), notice])
  expect utc_dates(archive)
    == ["01-05 10:00 canceled", "01-12 10:00 canceled", "01-19 10:00 canceled"]
  expect archive.problems == [] and archive.search("budget") == [0]
}

test "a notice that gives only a start leaves a series its added dates and its details" {
  export = calendar([november_budget(repeats: "RDATE{berlin("1110T1400")}")])
  notice = message("CANCEL", ["UID:s SEQUENCE:1 DTSTART{berlin("1102T0900")}"])
  var screen = Screen.showing(in_either_order(export, notice))
  screen.press("{ctrl_r}p2026-11\r")
  expect screen.dates() == [
    "Mon 2 Nov 2026 09:00–10:00 Budget · Room 4 · canceled",
    "Tue 10 Nov 2026 14:00–15:00 Budget · Room 4 · canceled",
  ]
}

type Sequence = Int where 0 <= it <= 2

test "however short a notice is, it cancels every date unless it's older, and loses none" (
  sequence: Sequence,
  is_first: Bool,
) {
  export =
    calendar([january_budget, "UID:1 RECURRENCE-ID:20270112T100000Z DTSTART:20270114T100000Z"])
  dates = dates_in([export])
  for detail in ["", "STATUS:CANCELLED", "SUMMARY:Off", "DTSTART:20270105T100000Z DURATION:PT1H"] {
    var files = [export, message("CANCEL", ["UID:1 SEQUENCE:{sequence} {detail}"])]
    if is_first { files.reverse() }
    archive = archive_of_files(files)
    expect utc_dates(archive)
      == dates.map(date => if sequence == 0 { date } else { "{date} canceled" })
    expect archive.problems == []
  }
}

test "a notice with no series cancels its single dates, or else is reported" {
  notice = message("CANCEL", ["UID:1 SEQUENCE:1"])
  invitation = calendar(["UID:1 RECURRENCE-ID:20270112T100000Z DTSTART:20270112T100000Z"])
  expect dates_in([invitation, notice]) == ["01-12 10:00 canceled"]
  expect problems_in(notice)
    == ["3: This cancels an event that isn't in these files, so it's ignored."]
}

test "in an export, a canceled event with no start isn't taken for a notice" {
  archive = archive_of_files([calendar([january_budget, "UID:1 SEQUENCE:2 STATUS:CANCELLED"])])
  expect utc_dates(archive) == ["01-05 10:00", "01-12 10:00", "01-19 10:00"]
  expect archive.problems.size == 1
}

test "a date without its series is canceled by any notice of it, and keeps its title" {
  id = each(":20270112T150000Z", ";VALUE=DATE:20270112")
  start = each("", "DTSTART:20270112T150000Z")
  var files = [
    calendar(["UID:1 SUMMARY:Budget RECURRENCE-ID:20270112T150000Z DTSTART:20270112T150000Z"]),
    message("CANCEL", ["UID:1 SEQUENCE:1 RECURRENCE-ID{id} {start}"]),
  ]
  if each(false, true) { files.reverse() }
  archive = archive_of_files(files)
  expect utc_dates(archive) == ["01-12 15:00 canceled"]
  expect archive.search("budget") == [0]
}

fn taken_off(age: Str, rule: Str = "") -> Text {
  times = "DTSTART{berlin("1102T0900")} DURATION:PT1H {rule}"
  message("CANCEL", ["UID:a SUMMARY:Budget {age} STATUS:CANCELLED {times}"])
}

fn invited_to(date: Str) -> Text {
  times = "RECURRENCE-ID{date} DTSTART{date} DURATION:PT1H"
  message("REQUEST", ["UID:a SUMMARY:Budget SEQUENCE:2 DTSTAMP:20261005T000000Z {times}"])
}

const before_invitation = "SEQUENCE:1 DTSTAMP:20261001T000000Z"

test "an invitation to one date is held if it's newer than the notice" {
  (rule, canceled) = each(("", 1), (weekly, 3))
  archive = in_either_order(taken_off(before_invitation, rule), invited_to(berlin("1109T0900")))
  expect shown_dates(archive)[..2] == ["2 Nov 09:00–10:00 canceled", "9 Nov 09:00–10:00"]
  expect november_total(archive) == "1 date, 1 h (+{canceled} canceled)"
  var screen = Screen.showing(archive)
  screen.press("\r")
  expect screen.shows("Last held Mon 9 Nov 2026 09:00")
}

test "a series isn't called canceled while it has such a date" {
  date = ";TZID=Europe/Berlin:20270111T090000"
  var screen = Screen.showing(in_either_order(taken_off(before_invitation), invited_to(date)))
  expect screen.selection() == "Budget – Mon 11 Jan 2027 09:00"
  screen.press("\r")
  expect screen.rows()[0] == "Budget"
}

test "an invitation that's older than the notice is listed as canceled" {
  notice = taken_off("SEQUENCE:3 DTSTAMP:20261009T000000Z")
  archive = in_either_order(notice, invited_to(berlin("1109T0900")))
  expect shown_dates(archive) == ["2 Nov 09:00–10:00 canceled", "9 Nov 09:00–10:00 canceled"]
  expect november_total(archive) == "0 dates, 0 h (+2 canceled)"
  var screen = Screen.showing(archive)
  expect screen.selection() == "Budget – canceled"
  screen.press("\r")
  expect screen.rows()[0] == "Budget (canceled)"
}

type Rank = Int where 1 <= it <= 2
data Age { sequence: Rank, stamp: Rank? }

fn Age.text(self) -> Text {
  "UID:1 SEQUENCE:{@sequence} {if @stamp is some(day) { "DTSTAMP:2026100{day}T000000Z" } else { "" }}"
}

fn Age.is_older_than(self, other: Age) -> Bool {
  match (@stamp, other.stamp) {
    (some(mine), some(theirs)) => (@sequence, mine) < (other.sequence, theirs)
    else => @sequence < other.sequence
  }
}

// The series is on the first two of these days.
type Day = Int where 1 <= it <= 3
const series_start = "DTSTART:20261101T100000Z"
const series_rule = "RRULE:FREQ=DAILY;COUNT=2"

table Form      | lines: Text {
  bare          | ""
  with_start    | "{series_start}"
  in_full       | "{series_start} {series_rule}"
  with_deletion | "{series_start} {series_rule} EXDATE:20261102T100000Z"
}

type Mail =
  | export
  | notice(Form)
  | invitation(Day)
  | date_notice(Day)
  | later_notice(Day)
  | export_and_later_notice(Day, Age)

fn Mail.file(self, age: Age) -> Text {
  match self {
    :export => calendar(["{age.text()} {series_start} {series_rule}"])
    :notice(form) => message("CANCEL", ["{age.text()} {form.lines}"])
    :invitation(day) => {
      start = "2026110{day}T100000Z"
      message("REQUEST", ["{age.text()} RECURRENCE-ID:{start} DTSTART:{start}"])
    }
    :date_notice(day) => message("CANCEL", ["{age.text()} RECURRENCE-ID:2026110{day}T100000Z"])
    :later_notice(day) =>
      message("CANCEL", ["{age.text()} RECURRENCE-ID;RANGE=THISANDFUTURE:2026110{day}T100000Z"])
    :export_and_later_notice(day, own) =>
      "{Mail.export.file(age)}\r\n{Mail.later_notice(day).file(own)}"
  }
}

fn every_order(files: [Text]) -> List<List<Text>> {
  if files.is_empty() { return [[]] }
  every_order(files[1..])
    .flat_map(rest => List.filled_by(files.size, at => rest[..at] + [files[0]] + rest[at..]))
}

// The dates that are listed in any order of the files.
fn all_listed(sent: [(Mail, Age)]) -> Set<Text> {
  Set.of(
    every_order(sent.map(((mail, age)) => mail.file(age)))
      .flat_map(files => archive_of_files(files).entries.flat_map(entry => listing(entry.series)))
  )
}

fn expect_no_order_to_matter(sent: [(Mail, Age)]) {
  listed = all_listed(sent)
  expect listed.keys().filter(date => listed.has("{date} canceled")) == []
}

type Sent = List<(Mail, Age)> where it.size <= 4

test "no date is held in one order of the files and canceled in another" (sent: Sent) {
  expect_no_order_to_matter(sent)
}

test "nor is one where the order picks among copies or invitations that are just as new" {
  (undated, early, late) =
    (Age { sequence: 2, stamp: none }, Age { sequence: 2, stamp: 1 }, Age { sequence: 2, stamp: 2 })
  older = Age { sequence: 1, stamp: 1 }
  cases: List<List<(Mail, Age)>> = [
    [(:export, undated), (:export, late), (:notice(:bare), early)],
    [(:invitation(1), undated), (:invitation(1), late), (:notice(:bare), early)],
    [(:export, undated), (:export, late), (:invitation(3), undated), (:date_notice(3), early)],
    [(:export, late), (:export_and_later_notice(1, older), late)],
    [
      (:export, undated),
      (:export_and_later_notice(3, Age { sequence: 1, stamp: 2 }), late),
      (:invitation(3), early),
      (:date_notice(3), early),
    ],
  ]
  expect_no_order_to_matter(cases[each(0..5)])
}

test "an invitation outlasts an older notice, though only one of two tied exports is older than it" {
  (undated, late) = (Age { sequence: 1, stamp: none }, Age { sequence: 1, stamp: 2 })
  invitation = (Mail.invitation(3), Age { sequence: 2, stamp: 1 })
  cases: List<List<(Mail, Age)>> = [
    [(:date_notice(3), undated), (:export, late), invitation, (:export, undated)],
    [
      (:export_and_later_notice(3, late), Age { sequence: 2, stamp: 2 }),
      invitation,
      (:export, Age { sequence: 2, stamp: none }),
    ],
  ]
  for files in every_order(cases[each(0..2)].map(((mail, age)) => mail.file(age))) {
    expect dates_in(files) == ["11-01 10:00", "11-02 10:00", "11-03 10:00"]
  }
}

type Exports = List<Age> where 1 <= it.size <= 2
type Notices = List<(Form, Age)> where it.size <= 2

test "a series is canceled just if some notice isn't older than any copy of it" (
  exports: Exports,
  notices: Notices,
) {
  listed = all_listed(
    exports.map(age => (Mail.export, age)) + notices.map(((form, age)) => (Mail.notice(form), age))
  )
  is_canceled = notices.any(((_, age)) => not exports.any(it => age.is_older_than(it)))
  status = if is_canceled { " canceled" } else { "" }
  expect listed.keys() == ["11-01 10:00{status}", "11-02 10:00{status}"]
}

data Invitation { day: Day, is_late: Bool, age: Age }

fn Invitation.start(self) -> Text { "11-0{@day} {if @is_late { 15 } else { 10 }}:00" }

fn Invitation.file(self) -> Text {
  start = "2026110{@day}T{if @is_late { 15 } else { 10 }}0000Z"
  message("REQUEST", ["{@age.text()} RECURRENCE-ID:{start} DTSTART:{start}"])
}

type Invitations = List<Invitation> where 1 <= it.size <= 3

test "with only notices, each invitation is listed, and held just if it's newer than they are" (
  first: (Form, Age),
  others: Notices,
  invitations: Invitations,
  are_notices_last: Bool,
) {
  notices = [first] + others
  var files =
    notices.map(((form, age)) => Mail.notice(form).file(age)) + invitations.map(it => it.file())
  if are_notices_last { files.reverse() }
  archive = archive_of_files(files)
  listed = utc_dates(archive)
  held = invitations
    .filter(it => notices.all(((_, age)) => age.is_older_than(it.age)))
    .map(it => it.start())
  expect Set.of(listed.filter(date => not date.ends_with("canceled"))) == Set.of(held)
  expect invitations.all(it => listed.count(date => date.starts_with(it.start())) == 1)
  expect archive.problems == []

  // With the series itself, none is held.
  files.push(calendar(["UID:1 {series_start} {series_rule}"]))
  expect dates_in(files).all(date => date.ends_with("canceled"))
}
