import ./helpers { browse, meeting }
import ./series { Plan, Series }

type Hour = Int where -30 <= it <= 200
type FarHours = Int where -900 <= it <= 900

test "browsing and periods agree with a list of every date, however ranges pass each other" (
  drawn: Map<Hour, (FarHours, FarHours)>,
) {
  usual = meeting("1970-01-01 10:00", :daily, :count(8)).plan
  ranges = drawn.map((hour, change) => Range {
    first: WallTime { day: 0 }.plus_seconds(3600 * hour),
    shift: 3600 * change.0,
    length: Length { time: 1h * change.1.abs() },
    details: usual.details,
  })

  series = Series.new(Plan { ..usual, ranges: Ranges.new(ranges) })
  expected = List.filled_by(8, day => {
    planned = 24 * day + 10
    latest = drawn.keys().filter(hour => hour <= planned).max()
    (shift, length) = if latest is some(hour) { drawn[hour] } else { (0, 1) }
    start = Moment.epoch() + 1h * (planned + shift)
    (start, day, start + 1h * length.abs(), shift != 0)
  })

  positions = browse(series)
  found = positions.map(position => series.occurrence(position))
  expect found.map(
    it => (it.span.start, it.position.original.day, it.span.end, it.moved_from is not none)
  ) == expected.sorted()
  for at, position in positions { expect series.before(position) == positions.get(at - 1) }
  for day in -40..=90 {
    start = Moment.epoch() + 24h * day
    expect series.between(start, start + 24h).map(it => it.position).sorted()
      == found.filter(it => it.span.overlaps(start, start + 24h)).map(it => it.position)
  }
}
