import ./agenda { Agenda }
import ./helpers { archive_of, autumn, berlin, calendar, dates_in_period }
import ./period { Period }
import ./words

fn in_autumn(typed: Str, period: Str) -> DateList {
  dates_in_period(archive_of(autumn(), "Europe/Berlin"), typed, period)
}

fn DateList.total(self) -> Text { words.total_of_dates(@totals) }
fn DateList.titles(self) -> List<Text> { @items.map(item => item.occurrence.details.title) }

fn DateList.days(self) -> List<Text> {
  local = helpers.zone_named("Europe/Berlin")
  @items.map(item => local.format("%m-%d", item.occurrence.span.start))
}

test "the dates of several series are listed together, and a moved one at its new time" {
  quarter = in_autumn("budget", "2026-Q4")
  expect quarter.days() == [
    "10-05", "10-12", "10-19", "10-26", "11-03", "11-10", "11-17", "11-24", "11-30", "12-08",
    "12-15", "12-22", "12-29",
  ]
  expect quarter.total() == "12 dates, 12 h 30 min (+1 canceled)"
  expect in_autumn("budget", "2026-12").days() == ["12-08", "12-15", "12-22", "12-29"]
}

test "a date matches only by its own details" {
  expect in_autumn("priya", "2026").days() == ["11-10"]
  expect in_autumn("priya boardroom", "2026").total() == "0 dates, 0 h"
  room = in_autumn(`"room 4"`, "2026-Q4")
  expect room.total() == "12 dates, 13 h (+1 canceled)" and not room.days().has("11-30")
  expect in_autumn("room 4", "2026-Q4").total() == "22 dates, 15 h 30 min (+1 canceled)"
  expect in_autumn("", "2026-Q4").total() == "24 dates, 17 h (+1 canceled)"
}

test "a date has the details that its range gives" {
  range = "UID:1 RECURRENCE-ID;RANGE=THISANDFUTURE{berlin("0330T1000")} LOCATION:Room-2"
  archive = archive_of(calendar([helpers.monday_budget(), range]))
  expect dates_in_period(archive, `"room 2"`, "2026").days() == ["03-30", "04-06"]
  expect dates_in_period(archive, `"room 1"`, "2026").items.size == 4
}

test "dates that start together are in order of title, whatever its case and accents" {
  events = ["Zoo", "fair", "Éclair", "dance", "Egg"].map(
    title => "SUMMARY:{title} DTSTART:20261105T100000"
  )
  archive =
    archive_of(calendar(events.map(event => event[..]) + ["SUMMARY:Zzz DTSTART:20261105T090000"]))
  expect dates_in_period(archive, "", "2026").titles()
    == ["Zzz", "dance", "Éclair", "Egg", "fair", "Zoo"]
}

test "only the hours within the period count, over a change of the clocks too" {
  night = "SUMMARY:Night~watch DTSTART{berlin("1024T2200")} DTEND{berlin("1025T0600")}"
  archive = archive_of(calendar([night]), "Europe/Berlin")
  (period, total) = each(
    ("2026-10-23", "0 dates, 0 h"),
    ("2026-10-24", "1 date, 2 h"),
    ("2026-10-25", "1 date, 7 h"),
    ("2026-10", "1 date, 9 h"),
  )
  expect dates_in_period(archive, "", period).total() == total
}

test "the first and last days of the calendar" {
  events = [
    "DTSTART:00000101 RRULE:FREQ=DAILY",
    "DTSTART:00000101T233000 DURATION:PT20M RRULE:FREQ=DAILY",
  ]
  archive = archive_of(calendar(events), each("Asia/Tokyo", "America/Lima"))
  expect dates_in_period(archive, "", each("0000-01", "9999-12")).total() == "62 dates, 10 h 20 min"
}

test "with nothing typed, each day has the Day screen's total, and the days add up" {
  archive = archive_of(autumn(), each("Europe/Berlin", "Pacific/Auckland", "America/Los_Angeles"))
  whole = Period.parse("2026-10..2027-01")
  var seconds = 0
  for date in whole.first.through(whole.last) {
    totals = dates_in_period(archive, "", "{date}").totals
    expect totals == Agenda.new(archive, date, :exact).totals
    seconds += totals.seconds
  }

  expect seconds == dates_in_period(archive, "", "2026-10..2027-01").totals.seconds
}
