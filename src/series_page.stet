// Where the user is in a series' dates. It keeps only the selected date, and finds the others from
// there, so it can go on for as long as the series does.
import ./history { Hours }
import ./occurrence { Position }
import ./series { Series }

pub data SeriesPage {
  // An index of the archive's entries.
  entry: Size,
  selected: Position,
  // How many dates to show above the selected one. None centers it.
  row: Size? = none,
  hours: Hours,
}

pub fn SeriesPage.new(entry: Size, series: Series, now: Moment) -> SeriesPage {
  SeriesPage { entry, selected: nearest(series, now), hours: history.hours(series, now) }
}

// The next date that's due, or else the last of all.
pub fn nearest(series: Series, now: Moment) -> Position {
  history.next_due(series, now)?.position else series.after(Position.behind(now)) else series.last()
}

// The dates that fill so many rows. They include the selected one, unless there's no room at all.
pub fn SeriesPage.visible(self, series: Series, rows: Size) -> List<Position> {
  if rows == 0 { return [] }
  earlier = walk(series, @selected, -(rows - 1))
  above = min(@row else rows / 2, earlier.size)
  later = walk(series, @selected, rows - 1 - above)

  // Near the end of the series, earlier dates fill the rest.
  earlier.first_items(rows - 1 - later.size).reversed() + [@selected] + later
}

// Moves forward, or back if `steps` is negative. The list scrolls only when it has to.
pub fn SeriesPage.step(edit self, series: Series, steps: Int, rows: Size) {
  row = @visible(series, rows).find(@selected) else 0
  passed = walk(series, @selected, steps)
  @selected = passed.last() else return
  @row = (row + steps.sign() * passed.size).clamp(0, max(rows - 1, 0))
}

pub fn SeriesPage.jump_to(edit self, position: Position) {
  @selected = position
  @row = none
}

// Half a day short, so that a change of the clocks can't make a jump pass the same date next year.
const nearly_a_year = 365 * 24h - 12h

pub fn SeriesPage.jump_year_on(edit self, series: Series) {
  @jump_to(series.after(Position.ahead_of(@selected.start + nearly_a_year)) else series.last())
}

pub fn SeriesPage.jump_year_back(edit self, series: Series) {
  @jump_to(series.before(Position.behind(@selected.start - nearly_a_year)) else series.first())
}

// The dates that are passed in so many steps from `start`, nearest first.
fn walk(series: Series, start: Position, steps: Int) -> List<Position> {
  var passed = List<Position>(), position = start
  while passed.size < steps.abs() {
    position = (if steps > 0 { series.after(position) } else { series.before(position) }) else break
    passed.push(position)
  }

  passed
}
