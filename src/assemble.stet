// Builds one series from all of the events that share an identity: copies of it from several
// exports, and changes to its dates.
part assemble_plan
part assemble_stand_in
part assemble_ranges
part assemble_changes
part assemble_cancellations
part proofs/assemble

import time { DayNumber }
import ./all_day
import ./details { details_of }
import ./event { AddedDate, Event, Revision, Time }
import ./matching { changed_date, deleted_dates, deletes, moment_for, original_start, points_to }
import ./occurrence { Details, Span }
import ./ranges { Range, Ranges }
import ./repeat { final_day, initial_day }
import ./schedule { Schedule, repeats_on }
import ./series { Exception, Length, Plan, Series, span_of }
import ./wall { WallTime }

// `file` is the index of the file that the event came from.
pub data Source { file: Size, event: Event }

// The newest of some sources, by its index. A source that doesn't say when it was modified wins by
// coming later, so `revision` remembers the latest time that any has given.
data Newest { index: Size, revision: Revision }

fn Newest.or_later(self, later: Newest) -> Newest {
  if later.revision.is_before(@revision) { return self }
  is_undated = later.revision.sequence == @revision.sequence and later.revision.modified is none
  if is_undated { Newest { ..self, index: later.index } } else { later }
}

// The newest copy of the event itself. It's none if there are only changes, as in the calendar of
// someone who was invited to just a few dates.
pub fn newest_copy(sources: [Source]) -> Source? {
  claim if result is some(kept) { sources.has(kept) and kept.event.replaces is none }
  claim every source in sources {
    if source.event.replaces is none {
      result is some(kept) and not kept.event.revision.is_before(source.event.revision)
    }
  }

  var newest: Newest? = none
  for index, source in sources {
    invariant if newest is some(kept) {
      kept.is_among(sources) and sources[kept.index].event.replaces is none
    }

    invariant every earlier in sources[..index] {
      if earlier.event.replaces is none {
        newest is some(kept) and kept.has_seen(earlier.event.revision)
      }
    }

    if source.event.replaces is not none { continue }
    offered = Newest { index, revision: source.event.revision }
    newest = if newest is some(kept) { kept.or_later(offered) } else { offered }
  }

  sources[(try newest).index]
}

spec fn is_change_to(source: Source, plan: Plan, original: WallTime) -> Bool {
  source.event.replaces is some(replaced) and points_to(replaced, plan, original)
}

// Whether it's a change, and doesn't point to some other date.
spec fn may_change(source: Source, plan: Plan, original: WallTime) -> Bool {
  source.event.replaces is not none
    and every other: WallTime { other == original or not is_change_to(source, plan, other) }
}

// Whether the date is at the time that this change gives, and canceled if it says so.
spec fn follows(series: Series, original: WallTime, change: Source) -> Bool {
  may_change(change, series.plan, original)
    and series.has_original(original)
    and starts_as_given(series.span_at(original), change.event, series.plan, original)
    and (series.is_canceled(original) or not change.event.is_canceled)
}

// A change that gives no start leaves a planned date where its plan has it.
spec fn starts_as_given(span: Span, change: Event, plan: Plan, original: WallTime) -> Bool {
  start = change.start
    else return not plan.has(original) or span.start == plan.position_of(original).start
  is_on_plans_clock = start.basis is :floating and not plan.is_all_day
  span.start == start.wall.moment_in(if is_on_plans_clock { plan.zone } else { start.zone })
}

pub fn assemble(sources: [Source]) -> Series {
  require not sources.is_empty()

  // **At its new time.** A date that a change points to follows that change, or one that's as new.
  claim every source in sources {
    every original: WallTime {
      if is_change_to(source, result.plan, original) {
        any change in sources {
          follows(result, original, change)
            and not change.event.revision.is_before(source.event.revision)
        }
      }
    }
  }

  // **Once.** Changes that point to dates of the plan don't make the series longer or shorter.
  claim if every source in sources {
    source.event.added_dates.is_empty()
      and (source.event.replaces is none
        or any original: WallTime { is_change_to(source, result.plan, original) })
  } {
    every original: WallTime { result.has_original(original) == result.plan.has(original) }
  }

  // The plan's other dates stay where it has them.
  claim every original: WallTime {
    if result.plan.has(original)
        and every source in sources { not may_change(source, result.plan, original) } {
      result.span_at(original) == result.plan.span_at(original)
    }
  }

  // **With all the later ones.** The plan follows each range that it should, or one that's as new
  // from the same date. It has no range that a source doesn't give.
  claim are_ranges_of(result.plan.ranges.in_order, result.plan, sources, newest_copy(sources))

  // **Canceled.** If the series itself is loaded, canceling it cancels every date, and a deleted
  // date is canceled wherever it was moved to.
  claim if newest_copy(sources) is some(whole) {
    result.plan.is_canceled == whole.event.is_canceled
  }

  claim if has_series(sources) and newest_copy(sources) is some(whole) {
    (not whole.event.is_canceled or every original: WallTime { result.is_canceled(original) })
      and every deletion in whole.event.canceled_dates {
        every original: WallTime {
          if deletes(deletion, result, original) { result.is_canceled(original) }
        }
      }
  }

  // So is each date from the one that a canceled range points to, unless a newer move replaces it.
  claim every source in sources {
    if cancels_range(source, newest_copy(sources)) {
      is_range_canceled(result, source, sources, newest_copy(sources))
    }
  }

  // Its plan has the days of the newest copy's rule.
  claim if newest_copy(sources) is some(whole) { is_planned_by(result.plan.schedule, whole.event) }

  main = newest_copy(sources)
  base = base_event(sources, main)
  var series = ranged_series(base, sources, main)
  moves = newest_moves(series, sources, main)
  apply_changes(edit series, sources, main)

  // These come last, so that a date that was moved and then deleted stays canceled.
  cancel_all(edit series, deleted_dates(series, base.canceled_dates))
  cancel_ranges(edit series, sources, main, moves)
  series
}
