// Builds one series from all of the events that share an identity: copies of it from several
// exports, and changes to its dates.
part assemble_plan
part assemble_stand_in
part assemble_ranges
part assemble_changes
part assemble_cancellations
part proofs/assemble

import time { DayNumber }
import ./all_day
import ./details { details_of }
import ./event { AddedDate, Event, Revision, Time }
import ./matching { changed_date, deleted_dates, deletes, moment_for, original_start, points_to }
import ./newest { Newest, newest_of }
import ./occurrence { Details, Span }
import ./ranges { Range, Ranges }
import ./repeat { final_day, initial_day }
import ./schedule { Schedule, repeats_on }
import ./series { CanceledDates, Exception, Length, Plan, Series, span_of }
import ./sources { Source, Sources }
import ./wall { WallTime }

spec fn is_change_to(source: Source, plan: Plan, original: WallTime) -> Bool {
  source.event.replaces is some(replaced) and points_to(replaced, plan, original)
}

// Whether it's a change, and doesn't point to some other date.
spec fn may_change(source: Source, plan: Plan, original: WallTime) -> Bool {
  source.event.replaces is not none
    and every other: WallTime { other == original or not is_change_to(source, plan, other) }
}

// Whether the date is at the time that this change gives, and canceled if it says so.
spec fn follows(series: Series, original: WallTime, change: Source) -> Bool {
  may_change(change, series.plan, original)
    and series.has_original(original)
    and starts_as_given(series.span_at(original), change.event, series.plan, original)
    and (series.is_canceled(original) or not change.is_canceled())
}

// A change that gives no start leaves a planned date where its plan has it.
spec fn starts_as_given(span: Span, change: Event, plan: Plan, original: WallTime) -> Bool {
  start = change.start
    else return not plan.has(original) or span.start == plan.position_of(original).start
  is_on_plans_clock = start.basis is :floating and not plan.is_all_day
  span.start == start.wall.moment_in(if is_on_plans_clock { plan.zone } else { start.zone })
}

pub fn assemble(sources: Sources) -> Series {
  require not sources.is_empty()

  // **At its new time.** A date that a change points to follows that change, or one that's as new.
  claim every source in sources.changes {
    every original: WallTime {
      if is_change_to(source, result.plan, original) {
        any change in sources.changes {
          follows(result, original, change)
            and not change.event.revision.is_before(source.event.revision)
        }
      }
    }
  }

  // **Once.** Changes that point to dates of the plan don't make the series longer or shorter.
  claim if (every source in sources.copies { source.event.added_dates.is_empty() })
      and every source in sources.changes {
        any original: WallTime { is_change_to(source, result.plan, original) }
      } {
    every original: WallTime { result.has_original(original) == result.plan.has(original) }
  }

  // The plan's other dates stay where it has them.
  claim every original: WallTime {
    if result.plan.has(original)
        and every source in sources.changes { not may_change(source, result.plan, original) } {
      result.span_at(original) == result.plan.span_at(original)
    }
  }

  // **With all the later ones.** The plan follows each range that it should, or one that's as new
  // from the same date. It has no range that a source doesn't give.
  claim are_ranges_of(result.plan.ranges.in_order, result.plan, sources)

  // **Canceled.** If the series itself is loaded, canceling it cancels every date, and a deleted
  // date is canceled wherever it was moved to.
  claim if sources.newest_copy() is some(newest) {
    result.plan.is_canceled() == newest.is_canceled()
  }

  claim if sources.origin is :series(newest) {
    (not newest.is_canceled() or every original: WallTime { result.is_canceled(original) })
      and every deletion in newest.event.canceled_dates {
        every original: WallTime {
          if deletes(deletion, result, original) { result.is_canceled(original) }
        }
      }
  }

  // So is each date from the one that a canceled range points to, unless a newer move replaces it.
  claim every source in sources.changes {
    if cancels_range(source, sources) { is_range_canceled(result, source, sources) }
  }

  // Its plan has the days of the newest copy's rule.
  claim if sources.newest_copy() is some(newest) {
    is_planned_by(result.plan.schedule, newest.event)
  }

  base = base_event(sources)
  var series = ranged_series(base, sources)
  moves = newest_ranges(series, sources, :only_moves)
  apply_changes(edit series, sources)

  // These come last, so that a date that was moved and then deleted stays canceled.
  cancel_all(edit series, deleted_dates(series, base.canceled_dates))
  cancel_ranges(edit series, sources, moves)
  series
}
