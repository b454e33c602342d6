// Where the user is in a series' dates. It keeps only the selected date, and finds the others from
// there, so it can go on for as long as the series does.
part proofs/series_page

import zone { Zone }
import ./history { Hours }
import ./occurrence { Position }
import ./series { Series }
import ./totals { Rounding }
import ./wall { WallTime }

pub data SeriesPage {
  // An index of the archive's entries.
  entry: Size,
  selected: Position,
  // How many dates to show above the selected one. None centers it.
  row: Size? = none,
  hours: Hours,
}

pub fn SeriesPage.new(entry: Size, series: Series, now: Moment, rounding: Rounding) -> SeriesPage {
  claim series.lists(result.selected)

  SeriesPage { entry, selected: nearest(series, now), hours: history.hours(series, now, rounding) }
}

// The next date that's due, or else the last of all.
pub fn nearest(series: Series, now: Moment) -> Position {
  claim series.lists(result)

  history.next_due(series, now)?.position else series.after(Position.behind(now)) else series.last()
}

// Whether `later` comes after `earlier`, with none of the series' dates between them.
spec fn are_neighbors(series: Series, earlier: Position, later: Position) -> Bool {
  earlier < later
    and every other: Position { not (series.lists(other) and earlier < other < later) }
}

// Whether the series has no date past this one, going forward or back.
spec fn is_at_end(series: Series, position: Position, is_forward: Bool) -> Bool {
  every other: Position {
    not series.lists(other) or if is_forward { other <= position } else { other >= position }
  }
}

// The dates that fill so many rows. They include the selected one, unless there's no room at all.
pub fn SeriesPage.visible(self, series: Series, rows: Size) -> List<Position> {
  // **Browsing.** Each row is a date of the series, and the very next after the row above it.
  claim every position in result { series.lists(position) or position == @selected }
  claim every at in 1..result.size { are_neighbors(series, result[at - 1], result[at]) }

  // Rows are left empty only if the whole series is shown.
  claim result.size <= rows and (rows == 0 or result.has(@selected))
  claim result.size == rows
    or (result.size > 0
      and is_at_end(series, result[0], false)
      and is_at_end(series, result[result.size - 1], true))

  // The selected date is on the row that was asked for, unless the series begins or ends too soon.
  claim if @row is some(row) and row < rows {
    result.find(@selected) is some(at)
      and (at >= row or is_at_end(series, result[0], false))
      and (result.size - at >= rows - row or is_at_end(series, result[result.size - 1], true))
  }

  if rows == 0 { return [] }
  earlier = walk(series, @selected, -(rows - 1))
  above = min(@row else rows / 2, earlier.size)
  later = walk(series, @selected, rows - 1 - above)

  // Near the end of the series, earlier dates fill the rest.
  spec selected_at = min(earlier.size, rows - 1 - later.size)
  shown = earlier.first_items(rows - 1 - later.size).reversed() + [@selected] + later
  prove shown[selected_at] == @selected and every at in 0..selected_at { shown[at] < @selected }
  shown
}

// Moves forward, or back if `steps` is negative. The list scrolls only when it has to.
pub fn SeriesPage.step(edit self, series: Series, steps: Int, rows: Size) {
  claim series.lists(@selected) or @selected == old @selected

  // An arrow key goes to the very next date, and stays put only at the end.
  claim if steps == 1 {
    are_neighbors(series, old @selected, @selected)
      or (@selected == old @selected and is_at_end(series, @selected, true))
  }

  claim if steps == -1 {
    are_neighbors(series, @selected, old @selected)
      or (@selected == old @selected and is_at_end(series, @selected, false))
  }

  // A page key passes over no date unseen.
  claim if steps.abs() <= rows and @visible(series, rows) returns shown {
    every other: Position {
      if series.lists(other)
          and (old @selected < other <= @selected or @selected <= other < old @selected) {
        shown.has(other)
      }
    }
  }

  row = @visible(series, rows).find(@selected) else 0
  passed = walk(series, @selected, steps)
  @selected = passed.last() else return
  @row = (row + steps.sign() * passed.size).clamp(0, max(rows - 1, 0))
  proof if steps.abs() <= rows {
    shown = @visible(series, rows)
    if shown.find(@selected) is some(at) {
      walk_is_shown(series, old @selected, passed, steps > 0, shown, at)
    }
  }
}

pub fn SeriesPage.jump_to(edit self, position: Position) {
  @selected = position
  @row = none
}

// The same day and time on this clock, in the next year or the last. 29 February gives the 28th.
fn a_year_from(start: Moment, zone: Zone, is_forward: Bool) -> Moment {
  wall = WallTime.at(start, zone)
  years = if is_forward { 1 } else { -1 }

  // Any day will do that's outside the calendar too.
  day = wall.date()?.plus_months(12 * years)?.day_number() else wall.day + 366 * years
  WallTime { ..wall, day }.moment_in(zone)
}

fn is_past(position: Position, from: Position, is_forward: Bool) -> Bool {
  if is_forward { position > from } else { position < from }
}

spec fn distance(one: Moment, other: Moment) -> Int { (one.micros() - other.micros()).abs() }

// Whether `to` is the nearest to `aim` of the dates past `from`, and the shorter jump in a tie.
// With no date that way, it's `from`.
spec fn is_jump(
  series: Series,
  from: Position,
  to: Position,
  aim: Moment,
  is_forward: Bool,
) -> Bool {
  if is_at_end(series, from, is_forward) { return to == from }
  series.lists(to) and is_past(to, from, is_forward) and every other: Position {
    if series.lists(other) and is_past(other, from, is_forward) {
      distance(to.start, aim) < distance(other.start, aim)
        or (distance(to.start, aim) == distance(other.start, aim)
          and distance(to.start, from.start) <= distance(other.start, from.start))
    }
  }
}

pub fn SeriesPage.jump_year(edit self, series: Series, is_forward: Bool) {
  claim if a_year_from(old @selected.start, series.plan.zone, is_forward) returns aim {
    is_jump(series, old @selected, @selected, aim, is_forward)
  }

  next = neighbor(series, @selected, is_forward) else return
  aim = a_year_from(@selected.start, series.plan.zone, is_forward)

  // The nearest is the last date that falls short of the aim, or the one after that.
  short = neighbor(series, Position.ahead_of(aim), not is_forward) else next
  if not is_past(short, @selected, is_forward) { return @jump_to(next) }
  long = neighbor(series, short, is_forward) else short
  @jump_to(if (long.start - aim).abs() < (short.start - aim).abs() { long } else { short })
}

fn neighbor(series: Series, position: Position, is_forward: Bool) -> Position? {
  if is_forward { series.after(position) } else { series.before(position) }
}

// The dates that are passed in so many steps from `start`, nearest first.
fn walk(series: Series, start: Position, steps: Int) -> List<Position> {
  claim is_walk(series, start, result, steps > 0) and result.size <= steps.abs()
  claim every position in result {
    if steps > 0 { position > start } else { position < start }
  }

  claim result.size == steps.abs() or is_at_end(series, result.last() else start, steps > 0)

  var passed = List<Position>(), position = start
  while passed.size < steps.abs() {
    invariant is_walk(series, start, passed, steps > 0) and position == (passed.last() else start)

    position = neighbor(series, position, steps > 0) else break
    passed.push(position)
  }

  passed
}

spec fn is_walk(series: Series, start: Position, passed: [Position], is_forward: Bool) -> Bool {
  every at, position in passed {
    previous = if at == 0 { start } else { passed[at - 1] }
    series.lists(position)
      and if is_forward {
        are_neighbors(series, previous, position)
      } else {
        are_neighbors(series, position, previous)
      }
  }
}
