// Where the user is in a series' dates. It keeps only the selected date, and finds the others from
// there, so it can go on for as long as the series does.
import ./history { Hours }
import ./occurrence { Position }
import ./series { Series }
import ./wall { WallTime }

pub data SeriesPage {
  // An index of the archive's entries.
  entry: Size,
  selected: Position,
  // How many dates to show above the selected one. None centers it.
  row: Size? = none,
  hours: Hours,
}

pub fn SeriesPage.new(entry: Size, series: Series, now: Moment) -> SeriesPage {
  SeriesPage { entry, selected: nearest(series, now), hours: history.hours(series, now) }
}

// The next date that's due, or else the last of all.
pub fn nearest(series: Series, now: Moment) -> Position {
  history.next_due(series, now)?.position
    else series.after(Position.unmoved(WallTime.at(now, series.plan.zone)))
    else series.last()
}

// The dates that fill so many rows. They include the selected one, unless there's no room at all.
pub fn SeriesPage.visible(self, series: Series, rows: Size) -> List<Position> {
  if rows == 0 { return [] }
  earlier = walk(series, @selected, -(rows - 1))
  above = min(@row else rows / 2, earlier.size)
  later = walk(series, @selected, rows - 1 - above)

  // Near the end of the series, earlier dates fill the rest.
  earlier.first_items(rows - 1 - later.size).reversed() + [@selected] + later
}

// Moves forward, or back if `steps` is negative. The list scrolls only when it has to.
pub fn SeriesPage.step(edit self, series: Series, steps: Int, rows: Size) {
  row = @visible(series, rows).find(@selected) else 0
  passed = walk(series, @selected, steps)
  @selected = passed.last() else return
  @row = (row + steps.sign() * passed.size).clamp(0, max(rows - 1, 0))
}

pub fn SeriesPage.jump_to(edit self, position: Position) {
  @selected = position
  @row = none
}

// Goes to the first date that's at least so many days on, or back, or else as far as it can.
pub fn SeriesPage.jump_days(edit self, series: Series, days: Int) {
  day = @selected.at.day + days
  @jump_to(
    if days > 0 {
      series.after(end_of(day - 1)) else series.last()
    } else {
      series.before(end_of(day)) else series.first()
    }
  )
}

fn end_of(day: Int) -> Position {
  Position { at: WallTime { day, second: 86_399 }, original: WallTime { day: Int.max_value() } }
}

// The dates that are passed in so many steps from `start`, nearest first.
fn walk(series: Series, start: Position, steps: Int) -> List<Position> {
  var passed = List<Position>(), position = start
  while passed.size < steps.abs() {
    position = (if steps > 0 { series.after(position) } else { series.before(position) }) else break
    passed.push(position)
  }

  passed
}
