import ./helpers { browse, listing, meeting, move, utc, wall_time }

test "a moved date appears once, at its new time, even past other dates" {
  var series = meeting("2027-01-05 09:00", :weekly, :count(3))
  move(edit series, wall_time("2027-01-05 09:00"), utc("2027-01-14 15:00"))
  move(edit series, wall_time("2027-01-19 09:00"), utc("2027-01-01 08:00"))
  expect listing(series) == ["01-01 08:00 moved", "01-12 09:00", "01-14 15:00 moved"]
}

test "dates that are moved onto another's time are all kept" {
  var series = meeting("2027-01-05 09:00", :daily, :count(3))
  move(edit series, wall_time("2027-01-05 09:00"), utc("2027-01-06 09:00"))
  move(edit series, wall_time("2027-01-07 09:00"), utc("2027-01-06 09:00"))
  expect listing(series) == ["01-06 09:00 moved", "01-06 09:00", "01-06 09:00 moved"]
}

test "canceling marks a date wherever it is, and doesn't invent one" {
  var series = meeting("2027-01-05 09:00", :weekly, :count(3))
  move(edit series, wall_time("2027-01-12 09:00"), utc("2027-01-13 09:00"))
  for start in ["2027-01-05 09:00", "2027-01-12 09:00", "2027-01-20 09:00"] {
    series.cancel(wall_time(start))
  }

  expect listing(series) == ["01-05 09:00 canceled", "01-13 09:00 moved canceled", "01-19 09:00"]
}

test "an added date isn't listed twice" {
  var series = meeting("2027-01-05 09:00", :weekly, :count(1))
  for start in ["2027-01-05 09:00", "2027-01-05 16:00", "2027-01-05 16:00"] {
    series.add_date(wall_time(start), series.plan.span_from(wall_time(start)))
  }

  expect listing(series) == ["01-05 09:00", "01-05 16:00"]
}

test "a meeting keeps its local time when the clocks change" {
  expect listing(meeting("2027-03-09 09:00", :weekly, :count(2), "America/New_York"))
    == ["03-09 14:00", "03-16 13:00"]
}

type Nearby = Int where -2 <= it <= 8
type Change = move(Nearby, Nearby) | cancel(Nearby) | add(Nearby)

test "browsing agrees with a list of every date, in both directions" (changes: List<Change>) {
  var series = meeting("1970-01-01 00:00", :daily, :count(6))

  // From each date's original day to the day that it's on now, and whether it's canceled.
  var dates = Map<Int, (Int, Bool)>()
  for day in 0..6 { dates[day] = (day, false) }
  for change in changes {
    match change {
      :move(day, to) => {
        move(edit series, WallTime { day }, Moment.epoch() + 24h * to)
        dates[day] = (to, false)
      }
      :cancel(day) => {
        series.cancel(WallTime { day })
        if edit dates.get(day) is some(date) { date.1 = true }
      }
      :add(day) => {
        series.add_date(WallTime { day }, series.plan.span_from(WallTime { day }))
        if not dates.has(day) { dates[day] = (day, false) }
      }
    }
  }

  positions = browse(series)
  found = positions.map(position => series.occurrence(position))
  expect found.map(
    it => (it.span.start.seconds() / 86_400, it.position.original.day, it.is_canceled)
  ) == dates.map((original, date) => (date.0, original, date.1)).sorted()
  for at, position in positions { expect series.before(position) == positions.get(at - 1) }
  for day in -2..=8 {
    start = Moment.epoch() + 24h * day
    on_day = series.between(start, start + 24h).map(it => it.position)
    expect on_day.sorted() == positions.filter(position => position.start == start)
  }

  expect series.last() == positions.last()
}

type Hours = Int where -100 <= it <= 300
type Days = Int where 0 <= it <= 20

test "a period has the dates that touch it, however long they last and whatever their zone" (
  days: Days,
  hours: Hours,
  from_hour: Hours,
  to_hour: Hours,
  is_east: Bool,
) {
  zone = if is_east { "Pacific/Kiritimati" } else { "America/Adak" }
  usual = meeting("2027-02-20 23:00", :daily, :count(40), zone).plan
  series = Series.new(Plan { ..usual, length: Length { days, time: 1h * hours.abs() } })
  (from, to) = (utc("2027-03-14 00:00") + 1h * from_hour, utc("2027-03-14 00:00") + 1h * to_hour)
  expect series.between(from, to).list()
    == browse(series)
      .map(position => series.occurrence(position))
      .filter(
        found => found.span.start < to and (found.span.end > from or found.span.start >= from)
      )
}
