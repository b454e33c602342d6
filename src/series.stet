// An event with all of its dates: those that its plan gives, and the exceptions to that plan.
// A single event is a series with one date.
import time { DayNumber }
import zone { Zone }
import ./occurrence { Details, Occurrence, Position, Span }
import ./schedule { Schedule }
import ./wall { SecondOfDay, WallTime, margin_days }

// `days` are days of the calendar, which aren't always 24 hours long.
pub data Length { days: Size = 0, time: Duration = 0s } where time >= 0s

// What happens on each day of the schedule, unless there's an exception.
pub data Plan {
  schedule: Schedule,
  second: SecondOfDay,
  zone: Frozen<Zone>,
  // None if the series is on the user's own clock.
  zone_name: Text? = none,
  length: Length,
  details: Frozen<Details>,
  is_all_day: Bool = false,
  // The whole series is canceled, and its exceptions with it.
  is_canceled: Bool = false,
}

pub fn Plan.start_on(self, day: Int) -> WallTime { WallTime { day, second: @second } }

pub fn Plan.has(self, start: WallTime) -> Bool {
  start.second == @second and DayNumber.of(start.day) is some(day) and @schedule.has(day)
}

pub fn Plan.span_from(self, start: WallTime) -> Span { span_of(start, @zone, @length, @is_all_day) }

pub fn span_of(start: WallTime, zone: Zone, length: Length, is_all_day: Bool) -> Span {
  begins = start.moment_in(zone)
  last_day_begins = if length.days == 0 {
    begins
  } else {
    start.plus_days(length.days).moment_in(zone)
  }

  Span { start: begins, end: last_day_begins + length.time, is_all_day }
}

// A date that's been moved, edited, canceled or added.
pub data Exception { span: Span, details: Frozen<Details>, is_canceled: Bool = false }

// `at` is the exception's start, on the plan's clock.
data Placed { at: WallTime, exception: Exception }

// An exception is kept under its original start, and takes the place of what the plan has then.
pub type Series { pub readonly plan: Plan, exceptions: Map<WallTime, Placed> }

pub fn Series.new(take plan: Plan) -> Series { Series { plan, exceptions: Map() } }

// Whether the series has an occurrence at this position.
pub spec fn Series.lists(self, position: Position) -> Bool {
  if @exceptions.get(position.original) is some(placed) {
    position.at == placed.at
  } else {
    position.at == position.original and @plan.has(position.at)
  }
}

pub spec fn Series.is_canceled(self, original: WallTime) -> Bool {
  @plan.is_canceled or (@exceptions.get(original) is some(placed) and placed.exception.is_canceled)
}

// **Moved once.** No occurrence is listed at two times.
pub proof fn appears_once(series: Series, one: Position, other: Position) {
  require series.lists(one), series.lists(other), one.original == other.original

  claim one == other
}

pub fn Series.set_exception(edit self, original: WallTime, take exception: Exception) {
  // It's listed at its new time, and the other occurrences stay where they were.
  claim @lists(Position { at: WallTime.at((old exception).span.start, @plan.zone), original })
  claim every other: Position {
    other.original == original or @lists(other) == (old self).lists(other)
  }

  @exceptions[original] = Placed { at: WallTime.at(exception.span.start, @plan.zone), exception }
}

// Adds a date with the plan's details, unless the series has it already.
pub fn Series.add_date(edit self, start: WallTime, length: Length) {
  if @has_original(start) { return }
  span = span_of(start, @plan.zone, length, @plan.is_all_day)
  @set_exception(start, Exception { span, details: @plan.details })
}

// Cancels the occurrence that was first planned for this time, wherever it's been moved to.
pub fn Series.cancel(edit self, original: WallTime) {
  claim if (old self).has_original(original) { @is_canceled(original) }

  if edit @exceptions.get(original) is some(placed) {
    placed.exception.is_canceled = true
  } else if @plan.has(original) {
    span = @plan.span_from(original)
    @set_exception(original, Exception { span, details: @plan.details, is_canceled: true })
  }
}

pub fn Series.has_original(self, start: WallTime) -> Bool {
  @exceptions.has(start) or @plan.has(start)
}

// The occurrence at a position that the series lists.
pub fn Series.occurrence(self, position: Position) -> Occurrence {
  claim result.position == position
  claim result.is_canceled == @is_canceled(position.original)
  claim if @exceptions.get(position.original) is some(placed) {
    result.span == placed.exception.span
  }

  planned = @plan.span_from(position.original)
  placed = @exceptions.get(position.original) else return Occurrence {
    position,
    span: planned,
    details: @plan.details,
    is_canceled: @plan.is_canceled,
  }

  Occurrence {
    position,
    span: placed.exception.span,
    details: placed.exception.details,
    is_canceled: @plan.is_canceled or placed.exception.is_canceled,
    moved_from: if placed.exception.span.start == planned.start { none } else { planned },
  }
}

// **Browsing.** The first occurrence that's later than `from`, with none passed over.
pub fn Series.after(self, from: Position) -> Position? {
  claim if result is some(found) { found > from and @lists(found) }
  claim every other: Position {
    if other > from and @lists(other) { result is some(found) and found <= other }
  }

  var nearest = @planned_after(from)
  for original, placed in @exceptions {
    invariant if nearest is some(found) { found > from and @lists(found) }
    invariant every other: Position {
      if other > from and @lists(other) and not _rest.has(other.original) {
        nearest is some(found) and found <= other
      }
    }

    position = Position { at: placed.at, original }
    if position > from and not (nearest is some(best) and best < position) { nearest = position }
  }

  nearest
}

// The last occurrence that's earlier than `from`, with none passed over.
pub fn Series.before(self, from: Position) -> Position? {
  claim if result is some(found) { found < from and @lists(found) }
  claim every other: Position {
    if other < from and @lists(other) { result is some(found) and found >= other }
  }

  var nearest = @planned_before(from)
  for original, placed in @exceptions {
    invariant if nearest is some(found) { found < from and @lists(found) }
    invariant every other: Position {
      if other < from and @lists(other) and not _rest.has(other.original) {
        nearest is some(found) and found >= other
      }
    }

    position = Position { at: placed.at, original }
    if position < from and not (nearest is some(best) and best > position) { nearest = position }
  }

  nearest
}

spec fn Series.is_as_planned(self, position: Position) -> Bool {
  @lists(position) and not @exceptions.has(position.original)
}

fn Series.planned_after(self, from: Position) -> Position? {
  claim if result is some(found) { found > from and @is_as_planned(found) }
  claim every other: Position {
    if other > from and @is_as_planned(other) { result is some(found) and found <= other }
  }

  var earliest = from.at.day
  while @plan.schedule.first_from(earliest) is some(day) {
    invariant every other: Position {
      if other > from and @is_as_planned(other) { other.at.day >= earliest }
    }

    position = Position.unmoved(@plan.start_on(day))
    if position > from and not @exceptions.has(position.original) { return position }
    earliest = day + 1
  }

  none
}

fn Series.planned_before(self, from: Position) -> Position? {
  claim if result is some(found) { found < from and @is_as_planned(found) }
  claim every other: Position {
    if other < from and @is_as_planned(other) { result is some(found) and found >= other }
  }

  var latest = from.at.day
  while @plan.schedule.last_up_to(latest) is some(day) {
    invariant every other: Position {
      if other < from and @is_as_planned(other) { other.at.day <= latest }
    }

    position = Position.unmoved(@plan.start_on(day))
    if position < from and not @exceptions.has(position.original) { return position }
    latest = day - 1
  }

  none
}

pub fn Series.first(self) -> Position {
  @after(Position.unmoved(WallTime { day: Int.min_value() })) else panic("a series has a date")
}

pub fn Series.last(self) -> Position {
  @before(Position.unmoved(WallTime { day: Int.max_value() })) else panic("a series has a date")
}

// Visits each occurrence that falls at least partly between `from` and `to`, in no set order.
pub fn Series.each_between(self, from: Moment, to: Moment, visit: fn(Occurrence)) {
  for original, placed in @exceptions {
    if placed.exception.span.overlaps(from, to) {
      visit(@occurrence(Position { at: placed.at, original }))
    }
  }

  earliest = WallTime.at(from - @plan.length.time, @plan.zone).day - @plan.length.days - margin_days
  latest = WallTime.at(to, @plan.zone).day + margin_days
  for day in max(earliest, @plan.schedule.first)..=min(latest, @plan.schedule.last) {
    start = @plan.start_on(day)
    if not @plan.has(start) or @exceptions.has(start) { continue }
    found = @occurrence(Position.unmoved(start))
    if found.span.overlaps(from, to) { visit(found) }
  }
}

// Visits the usual details, and those of each exception.
pub fn Series.each_details(self, visit: fn(Details)) {
  visit(@plan.details)
  for _, placed in @exceptions { visit(placed.exception.details) }
}
