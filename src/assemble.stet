// Builds one series from all of the events that share an identity: copies of it from several
// exports, and changes to its dates.
part assemble_ranges, assemble_stand_in, proofs/assemble

import time { DayNumber }
import ./all_day
import ./event { AddedDate, Event, Revision, Time }
import ./matching { changed_date, deleted_dates, deletes, moment_for, original_start, points_to }
import ./occurrence { Details, Guest, Span }
import ./ranges { Range, Ranges }
import ./repeat { final_day, initial_day }
import ./schedule { Schedule, repeats_on }
import ./series { Exception, Length, Plan, Series, span_of }
import ./wall { WallTime }

// `file` is the index of the file that the event came from.
pub data Source { file: Size, event: Event }

// The newest of some sources, by its index. A source that doesn't say when it was modified wins by
// coming later, so `revision` remembers the latest time that any has given.
data Newest { index: Size, revision: Revision }

fn Newest.or_later(self, later: Newest) -> Newest {
  if later.revision.is_before(@revision) { return self }
  is_undated = later.revision.sequence == @revision.sequence and later.revision.modified is none
  if is_undated { Newest { ..self, index: later.index } } else { later }
}

// The newest copy of the event itself. It's none if there are only changes, as in the calendar of
// someone who was invited to just a few dates.
pub fn newest_copy(sources: [Source]) -> Source? {
  claim if result is some(kept) { sources.has(kept) and kept.event.replaces is none }
  claim every source in sources {
    if source.event.replaces is none {
      result is some(kept) and not kept.event.revision.is_before(source.event.revision)
    }
  }

  var newest: Newest? = none
  for index, source in sources {
    invariant if newest is some(kept) {
      kept.is_among(sources) and sources[kept.index].event.replaces is none
    }

    invariant every earlier in sources[..index] {
      if earlier.event.replaces is none {
        newest is some(kept) and kept.has_seen(earlier.event.revision)
      }
    }

    if source.event.replaces is not none { continue }
    offered = Newest { index, revision: source.event.revision }
    newest = if newest is some(kept) { kept.or_later(offered) } else { offered }
  }

  sources[(try newest).index]
}

spec fn is_change_to(source: Source, plan: Plan, original: WallTime) -> Bool {
  source.event.replaces is some(replaced) and points_to(replaced, plan, original)
}

// Whether it's a change, and doesn't point to some other date.
spec fn may_change(source: Source, plan: Plan, original: WallTime) -> Bool {
  source.event.replaces is not none
    and every other: WallTime { other == original or not is_change_to(source, plan, other) }
}

// Whether the date is at the time that this change gives, and canceled if it says so.
spec fn follows(series: Series, original: WallTime, change: Source) -> Bool {
  may_change(change, series.plan, original)
    and series.has_original(original)
    and starts_as_given(series.span_at(original), change.event, series.plan, original)
    and (series.is_canceled(original) or not change.event.is_canceled)
}

// A change that gives no start leaves a planned date where its plan has it.
spec fn starts_as_given(span: Span, change: Event, plan: Plan, original: WallTime) -> Bool {
  start = change.start
    else return not plan.has(original) or span.start == plan.position_of(original).start
  is_on_plans_clock = start.basis is :floating and not plan.is_all_day
  span.start == start.wall.moment_in(if is_on_plans_clock { plan.zone } else { start.zone })
}

pub fn assemble(sources: [Source]) -> Series {
  require not sources.is_empty()

  // **At its new time.** A date that a change points to follows that change, or one that's as new.
  claim every source in sources {
    every original: WallTime {
      if is_change_to(source, result.plan, original) {
        any change in sources {
          follows(result, original, change)
            and not change.event.revision.is_before(source.event.revision)
        }
      }
    }
  }

  // **Once.** Changes that point to dates of the plan don't make the series longer or shorter.
  claim if every source in sources {
    source.event.added_dates.is_empty()
      and (source.event.replaces is none
        or any original: WallTime { is_change_to(source, result.plan, original) })
  } {
    every original: WallTime { result.has_original(original) == result.plan.has(original) }
  }

  // The plan's other dates stay where it has them.
  claim every original: WallTime {
    if result.plan.has(original)
        and every source in sources { not may_change(source, result.plan, original) } {
      result.span_at(original) == result.plan.span_at(original)
    }
  }

  // **With all the later ones.** The plan follows each range that it should, or one that's as new
  // from the same date. It has no range that a source doesn't give.
  claim are_ranges_of(result.plan.ranges.in_order, result.plan, sources, newest_copy(sources))

  // **Canceled.** If the series itself is loaded, canceling it cancels every date, and a deleted
  // date is canceled wherever it was moved to.
  claim if newest_copy(sources) is some(whole) {
    result.plan.is_canceled == whole.event.is_canceled
  }

  claim if has_series(sources) and newest_copy(sources) is some(whole) {
    (not whole.event.is_canceled or every original: WallTime { result.is_canceled(original) })
      and every deletion in whole.event.canceled_dates {
        every original: WallTime {
          if deletes(deletion, result, original) { result.is_canceled(original) }
        }
      }
  }

  // So is each date from the one that a canceled range points to, unless a newer move replaces it.
  claim every source in sources {
    if cancels_range(source, newest_copy(sources)) {
      is_range_canceled(result, source, sources, newest_copy(sources))
    }
  }

  // Its plan has the days of the newest copy's rule.
  claim if newest_copy(sources) is some(whole) { is_planned_by(result.plan.schedule, whole.event) }

  main = newest_copy(sources)
  base = base_event(sources, main)
  var series = ranged_series(base, sources, main)
  moves = newest_moves(series, sources, main)
  apply_changes(edit series, sources, main)

  // These come last, so that a date that was moved and then deleted stays canceled.
  cancel_all(edit series, deleted_dates(series, base.canceled_dates))
  cancel_ranges(edit series, sources, main, moves)
  series
}

// The index of each change that `assemble` passes over, with that of the one that it uses instead.
pub fn overruled_changes(sources: [Source], main: Source?) -> List<(Size, Size)> {
  if sources.count(source => source.event.replaces is not none) < 2 { return [] }
  series = as_first_planned(sources, main)
  changes = newest_changes(series, sources, main)
  ranges = newest_ranges(series, sources, main)
  var pairs = List<(Size, Size)>()
  for index, source in sources {
    replaced = source.event.replaces else continue
    winner = if followed_from(source, series, main) is some(first) {
      ranges.get(first)
    } else {
      changes.get(changed_date(series, replaced))
    }

    if winner is some(kept) and kept.index != index { pairs.push((index, kept.index)) }
  }

  pairs
}

// The series with its planned and added dates, before any change to them.
pub fn as_first_planned(sources: [Source], main: Source?) -> Series {
  unchanged_series(base_event(sources, main))
}

pub fn has_series(sources: [Source]) -> Bool { sources.any(source => source.event.is_series()) }

fn base_event(sources: [Source], main: Source?) -> Event {
  claim every added in result.added_dates {
    (main is some(kept) and not kept.event.added_dates.is_empty()) or is_named(added.start, sources)
  }

  whole = main else return stand_in(sources)
  if not has_series(sources) { return notice_as_stand_in(whole.event, sources) }
  Event { ..whole.event, is_stand_in: false }
}

spec fn is_planned_by(schedule: Schedule, event: Event) -> Bool {
  event.start is some(start) and schedule.first == start.wall.day and every day: DayNumber {
    schedule.has(day)
      == if event.recurrence is some(recurrence) {
        day <= schedule.last and repeats_on(schedule.first, recurrence.rule, day)
      } else {
        day == schedule.first
      }
  }
}

fn unchanged_series(event: Event) -> Series {
  claim is_planned_by(result.plan.schedule, event) and result.plan.is_canceled == event.is_canceled
  claim result.plan.ranges.in_order.is_empty()
  claim every original: WallTime {
    if result.has_exception(original) {
      adds_to(result.plan, event.added_dates) and not result.plan.has(original)
    }
  }

  with_added_dates(plan_of(event), event.added_dates)
}

fn with_added_dates(take plan: Plan, added_dates: [AddedDate]) -> Series {
  claim identical(result.plan, old plan)
  claim every original: WallTime {
    if result.has_exception(original) {
      adds_to(result.plan, added_dates) and not result.plan.has(original)
    }
  }

  var series = Series.new(plan)
  for added in added_dates {
    original = original_start(series.plan, added.start)
    if series.plan.ranges.drops(original) { continue }
    series.add_date(original, span_of_added(added, original, series.plan))
  }

  series
}

fn apply_changes(edit series: Series, sources: [Source], main: Source?) {
  proved require every original: WallTime {
    not (series.plan.has(original) and series.has_exception(original))
  }

  claim identical(series.plan, old series.plan)
  claim every source in sources {
    every original: WallTime {
      if is_change_to(source, series.plan, original) {
        any change in sources {
          follows(series, original, change)
            and not change.event.revision.is_before(source.event.revision)
        }
      }
    }
  }

  // Any other date is left as it was.
  claim every original: WallTime {
    is_alike(series, old series, original)
      or any source in sources { may_change(source, series.plan, original) }
  }

  spec unchanged = series
  changes = newest_changes(series, sources, main)
  for original, newest in changes {
    invariant identical(series.plan, unchanged.plan)
    invariant every date, kept in changes {
      _rest.has(date) or follows(series, date, sources[kept.index])
    }

    invariant every date: WallTime {
      (changes.has(date) and not _rest.has(date)) or is_alike(series, unchanged, date)
    }

    series.set_exception(original, exception_of(sources[newest.index].event, series, original))
  }
}

fn cancel_all(edit series: Series, dates: [WallTime]) {
  claim identical(series.plan, old series.plan)
  claim every original: WallTime { is_canceled_from(series, old series, original, dates) }

  for original in dates {
    invariant identical(series.plan, old series.plan)

    series.cancel(original)
  }
}

fn cancels_range(change: Source, main: Source?) -> Bool {
  change.event.cancels_later and not has_lapsed(change, main)
}

// A range lapses if another file has since issued the series again, with a higher SEQUENCE.
fn has_lapsed(change: Source, main: Source?) -> Bool {
  main is some(whole)
    and whole.file != change.file
    and whole.event.revision.sequence > change.event.revision.sequence
}

spec fn is_range_canceled(
  series: Series,
  change: Source,
  sources: [Source],
  main: Source?,
) -> Bool {
  every first: WallTime {
    every later: WallTime {
      if is_change_to(change, series.plan, first) and first <= later {
        series.is_canceled(later) or any move in sources {
          may_move(move, series.plan, first, main)
            and change.event.revision.is_before(move.event.revision)
        }
      }
    }
  }
}

fn cancel_ranges(
  edit series: Series,
  sources: [Source],
  main: Source?,
  moves: Map<WallTime, Newest>,
) {
  proved require are_moves_of(moves, series.plan, sources, main)

  claim every source in sources {
    if cancels_range(source, main) { is_range_canceled(series, source, sources, main) }
  }

  claim is_only_canceled_more(series, old series)

  for source in sources {
    if source.event.replaces is some(replaced) and cancels_range(source, main) {
      first = changed_date(series, replaced)
      is_replaced =
        moves.get(first) is some(move) and source.event.revision.is_before(move.revision)
      if not is_replaced { series.cancel_from(first) }
    }
  }
}

fn plan_of(event: Event) -> Plan {
  start = event.start else panic("a copy of a series has a start")
  is_all_day = start.basis is :date
  Plan {
    schedule: if event.recurrence is some(recurrence) {
      corrected = if is_all_day {
        all_day.until_as_day(recurrence, start.zone, event.home_zone is none)
      } else {
        recurrence
      }

      corrected.schedule(start.wall, event.home_zone else start.zone)
    } else {
      Schedule.once(start.wall.day)
    },
    second: start.wall.second,
    zone: start.zone,
    zone_name: match start.basis {
      :date | :floating => none
      :utc => "UTC"
      :named(name) => name
    },
    home_zone: event.home_zone,
    length: event.length else default_length(is_all_day),
    details: Frozen.of(details_of(event, Details {})),
    is_all_day,
    is_canceled: event.is_canceled,
    is_stand_in: event.is_stand_in,
  }
}

fn span_of_added(added: AddedDate, original: WallTime, plan: Plan) -> Span {
  shifted = plan.ranges.shifted(original)
  length = plan.ranges.at(original)?.length else added.length else plan.length
  span = span_of(shifted, plan.zone, length, plan.is_all_day)
  if plan.is_all_day or added.start.basis is :date or shifted != original { return span }

  // In the hour that the clocks repeat, `original` stands for the first time that they show it.
  start = moment_for(plan, added.start)
  Span { start, end: start + (span.end - span.start) }
}

fn default_length(is_all_day: Bool) -> Length {
  Length { days: if is_all_day { 1 } else { 0 } }
}

// What the event leaves out is taken from `usual`.
fn details_of(event: Event, usual: Details) -> Details {
  guests = distinct_guests(event.guests)
  Details {
    title: event.title else usual.title,
    place: event.place else usual.place,
    guests: if guests.is_empty() { usual.guests } else { guests },
  }
}

// The organizer is often listed again as an attendee, and may be named only once.
fn distinct_guests(listed: [Guest]) -> List<Guest> {
  named = Set.of(listed.filter(has_name).map(guest => guest.address.lower_ascii()))
  var seen = Set<(Text, Text)>(), guests = List<Guest>()
  for guest in listed {
    address = guest.address.lower_ascii()
    if not has_name(guest) and (address.is_empty() or named.has(address)) { continue }
    if seen.add((if has_name(guest) { guest.name } else { "" }, address)) { guests.push(guest) }
  }

  guests
}

// Some apps give the address again in place of a name.
fn has_name(guest: Guest) -> Bool {
  not guest.name.is_empty() and not guest.name.equals_no_case_ascii(guest.address)
}

// A change applies on top of its date's range. One that matches no date is in no range.
fn exception_of(change: Event, series: Series, original: WallTime) -> Exception {
  plan = series.plan
  (usual, length, details) = if series.has_original(original) {
    (series.span_at(original), plan.length_at(original), plan.details_at(original))
  } else {
    (plan.span_from(original), plan.length, plan.details)
  }

  span = if change.start is some(start) {
    kept_length = if switches_kind(change, plan) {
      default_length(start.basis is :date)
    } else {
      length
    }

    moved_span(start, change.length else kept_length, plan)
  } else {
    Span { ..usual, end: change.length.map(it => usual.start + it.usual_time()) else usual.end }
  }

  Exception {
    span,
    details: Frozen.of(details_of(change, details)),
    is_canceled: change.is_canceled,
  }
}

fn moved_span(start: Time, length: Length, plan: Plan) -> Span {
  zone = if start.basis is :floating and not plan.is_all_day { plan.zone } else { start.zone }
  span_of(start.wall, zone, length, start.basis is :date)
}

// The newest change to each date, by the date's original start.
fn newest_changes(series: Series, sources: [Source], main: Source?) -> Map<WallTime, Newest> {
  claim are_newest(result, sources, sources.size, series.plan)

  var changes = Map<WallTime, Newest>()
  for index, source in sources {
    invariant are_newest(changes, sources, index, series.plan)

    replaced = source.event.replaces else continue
    original = changed_date(series, replaced)

    // A notice comes after the other changes, and counts against any extra date that they've kept.
    if not series.has_original(original)
        and not (source.event.method is :cancel and changes.has(original))
        and not series.plan.is_stand_in
        and main is some(whole)
        and is_left_over(source, whole, sources) {
      continue
    }

    offered = Newest { index, revision: source.event.revision }
    changes[original] = if changes.get(original) is some(kept) {
      // A date's own change goes on top of a range that's just as new, whichever comes later.
      is_below = source.event.changes_later and not sources[kept.index].event.changes_later
      if is_below { offered.or_later(kept) } else { kept.or_later(offered) }
    } else {
      offered
    }
  }

  changes
}

// Whether a change comes from an earlier export than the series does. If the series no longer has
// its date, it would be a meeting that never was.
fn is_left_over(change: Source, main: Source, sources: [Source]) -> Bool {
  if change.file == main.file { return false }
  if change.event.revision.modified is some(changed)
      and main.event.revision.modified is some(exported)
      and changed != exported {
    return changed < exported
  }

  change.event.revision.is_before(main.event.revision)
    or sources.any(other => other.file == change.file and other.event.replaces is none)
}
