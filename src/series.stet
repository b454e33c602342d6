// An event with all of its dates: those that its plan gives, and the exceptions to that plan.
// A single event is a series with one date.
part between, landing

import time { DayNumber }
import zone { Zone }
import ./occurrence { Details, Occurrence, Position, Span }
import ./ranges { Range, Ranges }
import ./repeat { final_day, initial_day }
import ./schedule { Schedule }
import ./wall { SecondOfDay, WallTime, distant_future, distant_past, max_days_from_utc, utc_day }

// Nothing can last longer than the years 0 to 9999 do.
pub const calendar_days = 3_652_425
pub type DayCount = Int where 0 <= it <= calendar_days

// `days` are days of the calendar, which aren't always 24 hours long.
pub data Length { days: DayCount = 0, time: Duration = 0s } where time >= 0s

// How long it is when the clocks don't change.
pub fn Length.usual_time(self) -> Duration { 24h * @days + @time }

// The dates that are canceled because their whole series is. With `planned_dates`, each exception
// says for itself.
pub type CanceledDates = no_date | planned_dates | every_date

// What happens on each day of the schedule, unless there's an exception.
pub data Plan {
  schedule: Schedule,
  second: SecondOfDay,
  zone: Frozen<Zone>,
  // None if the series is on the user's own clock.
  zone_name: Text? = none,
  // The zone that an all-day series was written in, if that's known.
  home_zone: Frozen<Zone>? = none,
  length: Length,
  details: Frozen<Details>,
  ranges: Ranges = Ranges.new([]),
  is_all_day: Bool = false,
  canceled: CanceledDates = :no_date,
}

pub fn Plan.is_canceled(self) -> Bool { @canceled is not :no_date }

pub fn Plan.start_on(self, day: Int) -> WallTime { WallTime { day, second: @second } }

// Whether it has a date that was first planned for this time.
pub fn Plan.has(self, start: WallTime) -> Bool { @is_scheduled(start) and not @ranges.drops(start) }

fn Plan.is_scheduled(self, start: WallTime) -> Bool {
  start.second == @second and DayNumber.of(start.day) is some(day) and @schedule.has(day)
}

pub fn Plan.position_of(self, original: WallTime) -> Position {
  Position { start: @ranges.shifted(original).moment_in(@zone), original }
}

// The date that was first planned for this moment. There are two where a zone skips a whole day,
// and then it's the one on `likely_day`, if either is.
pub fn Plan.start_at(self, moment: Moment, likely_day: Int) -> WallTime? {
  claim if result is some(found) { @starts_at(found, moment) }
  claim every start: WallTime {
    if @starts_at(start, moment) { result is not none }
  }

  if @starts_at(@start_on(likely_day), moment) { return @start_on(likely_day) }
  for day in utc_day(moment) - max_days_from_utc..utc_day(moment) + max_days_from_utc + 1 {
    if @starts_at(@start_on(day), moment) { return @start_on(day) }
  }

  none
}

pub fn Plan.starts_at(self, start: WallTime, moment: Moment) -> Bool {
  @is_scheduled(start) and start.moment_in(@zone) == moment
}

// A date as it was first planned.
pub fn Plan.span_from(self, start: WallTime) -> Span { span_of(start, @zone, @length, @is_all_day) }

// The same date as its range leaves it.
pub fn Plan.span_at(self, original: WallTime) -> Span {
  span_of(@ranges.shifted(original), @zone, @length_at(original), @is_all_day)
}

pub fn Plan.length_at(self, original: WallTime) -> Length {
  @ranges.at(original)?.length else @length
}

pub fn Plan.details_at(self, original: WallTime) -> Frozen<Details> {
  @ranges.at(original)?.details else @details
}

pub fn span_of(start: WallTime, zone: Zone, length: Length, is_all_day: Bool) -> Span {
  begins = start.moment_in(zone)
  last_day_begins = if length.days == 0 {
    begins
  } else {
    start.plus_days(length.days).moment_in(zone)
  }

  // A file's own zone may skip more than a day, which can put the later day first.
  Span { start: begins, end: max(begins, last_day_begins) + length.time, is_all_day }
}

// A date that's been moved, edited, canceled or added.
pub data Exception { span: Span, details: Frozen<Details>, is_canceled: Bool = false }

// An exception is kept under its original start, and takes the place of what the plan has then.
pub type Series {
  pub readonly plan: Plan,
  exceptions: Map<WallTime, Exception>,
  // Every date that was first planned for this time or later is canceled.
  canceled_from: WallTime? = none,
}

pub fn Series.new(take plan: Plan) -> Series { Series { plan, exceptions: Map() } }

// Whether the series has an occurrence at this position.
pub spec fn Series.lists(self, position: Position) -> Bool {
  if @exceptions.get(position.original) is some(exception) {
    position.start == exception.span.start
  } else {
    @plan.has(position.original) and position == @plan.position_of(position.original)
  }
}

pub spec fn Series.has_exception(self, original: WallTime) -> Bool { @exceptions.has(original) }

pub fn Series.span_at(self, original: WallTime) -> Span {
  if @exceptions.get(original) is some(exception) {
    exception.span
  } else {
    @plan.span_at(original)
  }
}

pub spec fn Series.details_at(self, original: WallTime) -> Frozen<Details> {
  if @exceptions.get(original) is some(exception) {
    exception.details
  } else {
    @plan.details_at(original)
  }
}

pub spec fn Series.is_canceled(self, original: WallTime) -> Bool {
  exception = @exceptions.get(original) else return @is_planned_date_canceled(original)
  @is_exception_canceled(original, exception)
}

fn Series.is_exception_canceled(self, original: WallTime, exception: Exception) -> Bool {
  exception.is_canceled or @is_in_canceled_range(original) or @plan.canceled is :every_date
}

// Whether the series is canceled, and has no date that's held all the same.
pub fn Series.is_wholly_canceled(self) -> Bool {
  claim if result {
    every original: WallTime { @is_canceled(original) }
  }

  @plan.is_canceled()
    and @exceptions.all((original, exception) => @is_exception_canceled(original, exception))
}

// For a date that has no exception.
fn Series.is_planned_date_canceled(self, original: WallTime) -> Bool {
  @plan.is_canceled() or @is_in_canceled_range(original)
}

// Whether a cancellation of "this and all later dates" reaches it.
fn Series.is_in_canceled_range(self, original: WallTime) -> Bool {
  @canceled_from is some(first) and first <= original
}

// **Moved once.** No occurrence is listed at two times.
pub proof fn appears_once(series: Series, one: Position, other: Position) {
  require series.lists(one), series.lists(other), one.original == other.original

  claim one == other
}

// **Moved with the others.** A date with no exception is listed where the latest range that has
// begun by then shifts it to, and nowhere else.
pub proof fn moves_with_its_range(series: Series, original: WallTime, begun: Range) {
  require series.plan.has(original), not series.has_exception(original)
  require series.plan.ranges.in_order.has(begun), begun.first <= original

  claim series.plan.ranges.at(original) is some(range)
    and begun.first <= range.first <= original
    and every start: Moment {
      series.lists(Position { start, original })
        == (start == original.plus_seconds(range.shift).moment_in(series.plan.zone))
    }
}

pub fn Series.set_exception(edit self, original: WallTime, take exception: Exception) {
  // It's listed at its new time, and the other occurrences stay where they were.
  claim @lists(Position { start: (old exception).span.start, original })
  claim every other: Position {
    other.original == original or @lists(other) == (old self).lists(other)
  }

  @exceptions[original] = exception
}

// Adds a date with the plan's details, unless the series has it already.
pub fn Series.add_date(edit self, start: WallTime, span: Span) {
  if @has_original(start) { return }
  @set_exception(start, Exception {
    span,
    details: @plan.details_at(start),
    is_canceled: @plan.is_canceled(),
  })
}

// Cancels the occurrence that was first planned for this time, wherever it's been moved to.
pub fn Series.cancel(edit self, original: WallTime) {
  claim if (old self).has_original(original) { @is_canceled(original) }

  // No date is added, lost or moved, and no other is canceled.
  claim identical(@plan, old @plan)
  claim every other: WallTime {
    @has_original(other) == (old self).has_original(other)
      and (not @has_original(other) or @span_at(other) == (old self).span_at(other))
      and (other == original or @is_canceled(other) == (old self).is_canceled(other))
  }

  if edit @exceptions.get(original) is some(exception) {
    exception.is_canceled = true
  } else if @plan.has(original) {
    (span, details) = (@plan.span_at(original), @plan.details_at(original))
    @set_exception(original, Exception { span, details, is_canceled: true })
  }
}

// Cancels every occurrence that was first planned for this time or later.
pub fn Series.cancel_from(edit self, first: WallTime) {
  claim every original: WallTime {
    @is_canceled(original) == ((old self).is_canceled(original) or first <= original)
  }

  if not @is_in_canceled_range(first) { @canceled_from = first }
}

pub fn Series.has_original(self, start: WallTime) -> Bool {
  @exceptions.has(start) or @plan.has(start)
}

// The original start of the day's planned date, or else of the first that was added on that day.
pub fn Series.date_on(self, day: Int) -> WallTime? {
  claim if result is some(found) { found.day == day and @has_original(found) }
  claim every start: WallTime {
    if start.day == day and @has_original(start) { result is not none }
  }

  if @plan.has(@plan.start_on(day)) { return @plan.start_on(day) }
  @exceptions_on(Set.of([day])).min()
}

// The original starts of the exceptions that were first planned for any of these days.
pub fn Series.exceptions_on(self, days: Set<Int>) -> List<WallTime> {
  claim every start: WallTime {
    result.has(start) == (@has_exception(start) and days.has(start.day))
  }

  @exceptions.keys().filter(original => days.has(original.day))
}

// The occurrence at a position that the series lists.
pub fn Series.occurrence(self, position: Position) -> Occurrence {
  claim result.position == position and result.span == @span_at(position.original)
  claim result.is_canceled == @is_canceled(position.original)
  claim result.details == @details_at(position.original)
  claim if @lists(position) { result.span.start == position.start }

  planned = @plan.span_from(position.original)
  exception = @exceptions.get(position.original) else {
    span = if @plan.ranges.at(position.original) is none {
      planned
    } else {
      @plan.span_at(position.original)
    }

    return Occurrence {
      position,
      span,
      details: @plan.details_at(position.original),
      is_canceled: @is_planned_date_canceled(position.original),
      moved_from: if span.start == planned.start { none } else { planned },
    }
  }

  // A date that's added in the hour that the clocks repeat may be at either showing of its time.
  is_in_place = exception.span.start == planned.start
    or (WallTime.at(exception.span.start, @plan.zone) == position.original
      and not @plan.has(position.original))
  Occurrence {
    position,
    span: exception.span,
    details: exception.details,
    is_canceled: @is_exception_canceled(position.original, exception),
    moved_from: if is_in_place { none } else { planned },
  }
}

pub type Among = all_dates | uncanceled

pub spec fn Series.lists_among(self, position: Position, among: Among) -> Bool {
  @lists(position) and (among is :all_dates or not @is_canceled(position.original))
}

// **Browsing.** The first occurrence that's later than `from`, with none passed over.
pub fn Series.after(self, from: Position, among: Among = :all_dates) -> Position? {
  claim if result is some(found) { found > from and @lists_among(found, among) }
  claim every other: Position {
    if other > from and @lists_among(other, among) { result is some(found) and found <= other }
  }

  var nearest = @planned_after(from, among)
  for original, exception in @exceptions {
    invariant every other: Position {
      if other > from and @lists_among(other, among) and not _rest.has(other.original) {
        nearest is some(found) and found <= other
      }
    }

    if among is :uncanceled and @is_exception_canceled(original, exception) { continue }
    position = Position { start: exception.span.start, original }
    if position > from and not (nearest is some(best) and best < position) { nearest = position }
  }

  nearest
}

// The last occurrence that's earlier than `from`, with none passed over.
pub fn Series.before(self, from: Position, among: Among = :all_dates) -> Position? {
  claim if result is some(found) { found < from and @lists_among(found, among) }
  claim every other: Position {
    if other < from and @lists_among(other, among) { result is some(found) and found >= other }
  }

  var nearest = @planned_before(from, among)
  for original, exception in @exceptions {
    invariant every other: Position {
      if other < from and @lists_among(other, among) and not _rest.has(other.original) {
        nearest is some(found) and found >= other
      }
    }

    if among is :uncanceled and @is_exception_canceled(original, exception) { continue }
    position = Position { start: exception.span.start, original }
    if position < from and not (nearest is some(best) and best > position) { nearest = position }
  }

  nearest
}

spec fn Series.is_as_planned(self, position: Position, among: Among) -> Bool {
  @lists_among(position, among) and not @exceptions.has(position.original)
}

// A change of the clocks could put the plan's days out of order, so this looks a few days further
// than the first that it finds.
fn Series.planned_after(self, from: Position, among: Among) -> Position? {
  claim if result is some(found) { found > from and @is_as_planned(found, among) }
  claim every other: Position {
    if other > from and @is_as_planned(other, among) { result is some(found) and found <= other }
  }

  earliest = utc_day(from.start) - max_days_from_utc
  var nearest: Position? = none, next: Int = @plan.schedule.first
  loop {
    invariant every other: Position {
      if other > from and @is_as_planned(other, among) and other.original.day < next {
        nearest is some(found) and found <= other
      }
    }

    latest = utc_day(nearest?.start else distant_future) + max_days_from_utc
    day = @plan.first_landing(next, earliest, latest) else break
    position = @plan.position_of(@plan.start_on(day))
    if among is :uncanceled and @is_planned_date_canceled(position.original) { break }
    is_nearer = position > from and not (nearest is some(best) and best < position)
    if is_nearer and not @exceptions.has(position.original) { nearest = position }
    next = day + 1
  }

  nearest
}

fn Series.planned_before(self, from: Position, among: Among) -> Position? {
  claim if result is some(found) { found < from and @is_as_planned(found, among) }
  claim every other: Position {
    if other < from and @is_as_planned(other, among) { result is some(found) and found >= other }
  }

  if among is :uncanceled and @plan.is_canceled() { return none }
  latest = utc_day(from.start) + max_days_from_utc
  var nearest: Position? = none, next: Int = @plan.schedule.last
  if among is :uncanceled and @canceled_from is some(first) {
    next = min(next, if @plan.second < first.second { first.day } else { first.day - 1 })
  }

  loop {
    invariant every other: Position {
      if other < from and @is_as_planned(other, among) and other.original.day > next {
        nearest is some(found) and found >= other
      }
    }

    earliest = utc_day(nearest?.start else distant_past) - max_days_from_utc
    day = @plan.last_landing(next, earliest, latest) else break
    position = @plan.position_of(@plan.start_on(day))
    is_nearer = position < from and not (nearest is some(best) and best > position)
    if is_nearer and not @exceptions.has(position.original) { nearest = position }
    next = day - 1
  }

  nearest
}

pub fn Series.first(self) -> Position {
  claim @lists(result)
  claim every other: Position {
    if @lists(other) and other.start > distant_past { result <= other }
  }

  @after(Position.ahead_of(distant_past)) else panic("a series has a date")
}

pub fn Series.last(self) -> Position {
  claim @lists(result)
  claim every other: Position {
    if @lists(other) and other.start < distant_future { result >= other }
  }

  @before(Position.behind(distant_future)) else panic("a series has a date")
}

// Visits the usual details, and those of each range and exception.
pub fn Series.each_details(self, visit: fn(Details)) {
  visit(@plan.details)
  for range in @plan.ranges.in_order { visit(range.details) }
  for _, exception in @exceptions { visit(exception.details) }
}
