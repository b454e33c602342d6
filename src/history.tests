import ./helpers { browse, meeting, move, utc, wall_time }
import ./series { Plan }

fn last_and_next(series: Series, now: Str) -> (Moment?, Moment?) {
  (last_held(series, utc(now))?.span.start, next_due(series, utc(now))?.span.start)
}

fn Totals.parts(self) -> (Int, Int, Duration) { (@count, @canceled, 1s * @seconds) }

test "the last and next dates pass over canceled ones, and follow moved ones" {
  var series = meeting("2027-01-05 09:00", :weekly, :endless)
  series.cancel(wall_time("2027-01-12 09:00"))
  series.cancel(wall_time("2027-01-19 09:00"))
  expect last_and_next(series, "2027-01-15 12:00")
    == (utc("2027-01-05 09:00"), utc("2027-01-26 09:00"))

  move(edit series, wall_time("2027-01-26 09:00"), utc("2027-01-14 16:00"))
  expect last_and_next(series, "2027-01-15 12:00")
    == (utc("2027-01-14 16:00"), utc("2027-02-02 09:00"))
}

test "a meeting is held from the moment that it starts" {
  series = meeting("2027-01-05 09:00", :daily, :count(2))
  expect last_and_next(series, "2027-01-05 08:59") == (none, utc("2027-01-05 09:00"))
  expect last_and_next(series, "2027-01-06 09:00") == (utc("2027-01-06 09:00"), none)
}

test "a meeting stays held when the clocks go back to before its time" {
  series = meeting("2027-11-06 01:30", :daily, :endless, "America/New_York")
  expect last_and_next(series, "2027-11-07 06:10")
    == (utc("2027-11-07 05:30"), utc("2027-11-08 06:30"))
}

test "hours leave out canceled dates, and count a moved one once at its new length" {
  var series = meeting("2027-01-05 09:00", :weekly, :count(5))
  series.cancel(wall_time("2027-01-12 09:00"))
  move(edit series, wall_time("2027-01-19 09:00"), utc("2027-06-01 09:00"), 90m)
  found = hours(series, utc("2027-01-26 09:30"), :exact)
  expect found.so_far.parts() == (2, 1, 2h) and found.to_come?.parts() == (2, 0, 150m)
}

test "a series with no end only has hours so far" {
  found = hours(meeting("2026-01-01 09:00", :daily, :endless), utc("2027-01-01 00:00"), :exact)
  expect found.so_far.parts() == (365, 0, 365h) and found.to_come is none
}

test "a canceled series was never held and isn't due" {
  var series = Series.new(Plan {
    ..meeting("2027-01-05 09:00", :weekly, :endless).plan,
    canceled: :every_date,
  })

  move(edit series, wall_time("2027-01-05 09:00"), utc("2027-01-06 09:00"))
  expect last_and_next(series, "2027-01-15 12:00") == (none, none)
  expect hours(series, utc("2027-01-15 12:00"), :exact).so_far.parts() == (0, 2, 0s)
}

type Hour = Int where -48 <= it <= 240
type Day = Int where 0 <= it < 8

test "last, next and the hours agree with a list of every date" (
  moves: List<(Day, Hour)>,
  cancellations: List<Day>,
  hour: Hour,
) {
  var series = meeting("2027-11-03 01:00", :daily, :count(8), "America/New_York")
  first = wall_time("2027-11-03 01:00")
  for (day, to) in moves {
    move(edit series, first.plus_days(day), utc("2027-11-03 05:00") + 1h * to)
  }

  for day in cancellations { series.cancel(first.plus_days(day)) }

  now = utc("2027-11-03 05:00") + 1h * hour
  starts = browse(series)
    .filter(position => not cancellations.any(day => position.original == first.plus_days(day)))
    .map(position => series.occurrence(position).span.start)
  (held, due) = (starts.filter(start => start <= now), starts.filter(start => start > now))
  expect last_held(series, now)?.span.start == held.max()
  expect next_due(series, now)?.span.start == due.min()

  found = hours(series, now, :exact)
  expect found.so_far.seconds == 3600 * held.size and found.to_come?.seconds == 3600 * due.size
}

test "dates keep their real order in the hour that the clocks repeat" {
  var series = meeting("2027-11-06 01:30", :daily, :count(2), "America/New_York")

  // This is at 01:10, but after the clocks have gone back, so it's the later of the two.
  move(edit series, wall_time("2027-11-06 01:30"), utc("2027-11-07 06:10"))
  expect last_and_next(series, "2027-11-07 00:00") == (none, utc("2027-11-07 05:30"))
  expect last_and_next(series, "2027-11-08 00:00") == (utc("2027-11-07 06:10"), none)
}

test "a long run of canceled dates is passed over quickly" {
  var series = meeting("1990-01-01 09:00", :daily, :endless)
  for day in 1..20_000 { series.cancel(wall_time("1990-01-01 09:00").plus_days(day)) }
  first = utc("1990-01-01 09:00")
  expect last_and_next(series, "2027-01-06 12:00") == (first, first + 24h * 20_000)
}
