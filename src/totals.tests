import time { Date }
import zone
import ./agenda { Agenda }
import ./groups { dates_under, groups_of }
import ./helpers { archive_of, berlin, calendar, dates_in_period, short_meetings, utc }
import ./history
import ./words

fn total_of(contents: Str, period: Str, rounding: Rounding) -> Text {
  dates = dates_in_period(archive_of(contents, "Europe/Berlin"), "", period, rounding)
  words.total_of_dates(dates.totals)
}

test "each date is rounded up before it's added" {
  (minutes, hours) =
    each((1, "4 h 45 min"), (15, "5 h 15 min"), (30, "5 h 30 min"), (60, "7 h"), (120, "12 h"))
  expect total_of(short_meetings(), "2026-11", :up_to(minutes)) == "8 dates, {hours} (+1 canceled)"
  expect total_of(short_meetings(), "2026-11", :exact) == "8 dates, 4 h 45 min (+1 canceled)"
}

test "one second over begins another unit, and an exact multiple stays" {
  (end, minutes, hours) =
    each(("103001", 30, "1 h"), ("103000", 30, "30 min"), ("103001", 1, "31 min"))
  file = calendar(["DTSTART{berlin("1102T1000")} DTEND;TZID=Europe/Berlin:20261102T{end}"])
  expect total_of(file, "2026-11-02", :up_to(minutes)) == "1 date, {hours}"
}

test "a meeting over midnight is rounded once, and each unit counts on the day that it begins" {
  (start, length, days) = each(
    ("2350", "20M", ["30 min", "0 h", "30 min"]),
    ("2345", "30M", ["30 min", "0 h", "30 min"]),
    ("2350", "50M", ["30 min", "30 min", "1 h"]),
    ("2300", "70M", ["1 h", "30 min", "1 h 30 min"]),
  )
  file = calendar(["DTSTART{berlin("1130T{start}")} DURATION:PT{length}"])
  for at, period in [each("2026-11-30", "2026-11"), "2026-12-01", "2026-Q4"] {
    expect total_of(file, period, :up_to(30)) == "1 date, {days[at]}"
  }
}

test "a date is rounded by its real length when the clocks change" {
  file = calendar(["DTSTART{berlin("1025T0130")} DTEND{berlin("1025T0330")}"])
  expect total_of(file, "2026-10-25", :up_to(120)) == "1 date, 4 h"
}

// Up to about a day and a half, in minutes, and a few seconds more.
type Offset = Int where 0 <= it <= 2000
type Seconds = Int where 0 <= it <= 2

data Booking { start: Offset, minutes: Offset, seconds: Seconds, is_canceled: Bool, room: Bool }

fn Booking.begins(self) -> Moment { utc("2026-11-01 23:30") + 1m * @start }

fn Booking.event(self, uid: Int) -> Text {
  "UID:{uid} LOCATION:{@room} STATUS:{if @is_canceled { "CANCELLED" } else { "CONFIRMED" }} "
    + "DTSTART:{zone.format("%Y%m%dT%H%M%SZ", @begins())} DURATION:PT{@minutes}M{@seconds}S"
}

// A slow model: when each unit that's charged begins.
fn Booking.units(self, unit: Minutes) -> List<Moment> {
  var starts = List<Moment>(), at = @begins()
  while not @is_canceled and at < @begins() + 1m * @minutes + 1s * @seconds {
    starts.push(at)
    at += 1m * unit
  }

  starts
}

test "each total has the units that begin within it, and the same dates as without rounding" (
  drawn: [Booking; 4],
  unit: Minutes,
) {
  events = List.filled_by(drawn.size, at => drawn[at].event(at))
  archive = archive_of(calendar(events.map(event => event[..])))
  units = drawn.flat_map(it => it.units(unit))
  month = dates_in_period(archive, "", "2026-11", :up_to(unit))
  expect month.totals.seconds == 60 * unit * units.size

  for day in 1..=5 {
    date = Date.of(2026, 11, day) else panic("not a date")
    (exact, rounded) = (Agenda.new(archive, date, :exact), Agenda.new(archive, date, :up_to(unit)))
    expect rounded.totals.seconds == 60 * unit * units.count(at => time.date(at) == date)
    expect (rounded.totals.count, rounded.totals.canceled)
      == (exact.totals.count, exact.totals.canceled)
    expect rounded.items == exact.items and rounded.rows == exact.rows

    dates = dates_in_period(archive, "", "{date}", :up_to(unit))
    expect dates.totals == rounded.totals
    expect dates.items == dates_in_period(archive, "", "{date}").items
    groups = groups_of(dates, :place)
    expect groups.map(it => -it.totals.seconds).is_sorted()
    for group in groups {
      own = drawn.filter(it => "{it.room}" == group.name.text).flat_map(it => it.units(unit))
      expect group.totals.seconds == 60 * unit * own.count(at => time.date(at) == date)
      expect dates_under(dates, :place, group.name).totals == group.totals
    }
  }

  now = utc("2026-11-02 12:00")
  hours = archive.entries.map(entry => history.hours(entry.series, now, :up_to(unit)))
  held = drawn.filter(it => it.begins() <= now).sum(it => 60 * unit * it.units(unit).size)
  expect hours.sum(it => it.so_far.seconds) == held
  expect hours.sum(it => it.to_come?.seconds else panic("it ends")) == month.totals.seconds - held
}
