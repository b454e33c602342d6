// Turns the moves and edits of "this and all later dates" into a plan's ranges. Each is also an
// ordinary change to its first date, which is all that's left of one that isn't followed.
part of assemble

// Whether it's a range from this date that hasn't lapsed, and keeps its dates timed or all-day.
spec fn may_follow(source: Source, plan: Plan, first: WallTime, sources: Sources) -> Bool {
  source.event.changes_later()
    and may_change(source, plan, first)
    and sources.origin is not :changes
    and not sources.has_lapsed(source)
    and not switches_kind(source.event, plan)
}

// No change of zone can take a time off the calendar from this many days inside it.
const calendar_margin = 20

spec fn must_follow(source: Source, plan: Plan, first: WallTime, sources: Sources) -> Bool {
  may_follow(source, plan, first, sources)
    and is_change_to(source, plan, first)
    and if source.event.start is some(start) {
      initial_day + calendar_margin <= start.wall.day <= final_day - calendar_margin
    }
}

// Whether the range has the change's length, and shifts its first date to the change's start if
// that's written on the series' own clock.
spec fn is_given_by(range: Range, change: Event, plan: Plan) -> Bool {
  range.length == change.length
    and if change.start is some(start) {
      if start.basis is :floating
          or (start.basis is not :utc and identical(start.zone, plan.zone)) {
        range.shift
          == (start.wall.day - range.first.day) * 86_400 + start.wall.second - range.first.second
      }
    } else {
      range.shift == 0
    }
}

// Whether the range is this change's, and no other that has to be followed from its date is newer.
spec fn comes_from(range: Range, change: Source, plan: Plan, sources: Sources) -> Bool {
  may_follow(change, plan, range.first, sources)
    and is_given_by(range, change.event, plan)
    and every rival in sources.changes {
      if must_follow(rival, plan, range.first, sources) {
        not change.event.revision.is_before(rival.event.revision)
      }
    }
}

spec fn are_ranges_of(ranges: [Range], plan: Plan, sources: Sources) -> Bool {
  (every range in ranges {
    any change in sources.changes { comes_from(range, change, plan, sources) }
  })
    and every source in sources.changes {
      every first: WallTime {
        if must_follow(source, plan, first, sources) {
          any range in ranges { range.first == first }
        }
      }
    }
}

pub type RangeRefusal = no_date | switches_kind | off_calendar

// Why a range can't be followed. `series` has only the dates that were planned or added.
pub fn range_refusal(
  change: Event,
  first: WallTime,
  series: Series,
  sources: Sources,
) -> RangeRefusal? {
  if sources.origin is :changes or not series.has_original(first) { return :no_date }
  if switches_kind(change, series.plan) { return :switches_kind }
  if new_start(try change.start, series, first).date() is none { :off_calendar } else { none }
}

fn switches_kind(change: Event, plan: Plan) -> Bool {
  change.start is some(start) and (start.basis is :date) != plan.is_all_day
}

// The original start of a range's first date, if the range is followed.
fn followed_from(change: Source, series: Series, sources: Sources) -> WallTime? {
  claim if result is some(first) { may_follow(change, series.plan, first, sources) }
  claim every first: WallTime {
    if must_follow(change, series.plan, first, sources) { result == first }
  }

  if not change.event.changes_later() or sources.has_lapsed(change) { return none }
  first = changed_date(series, try change.event.replaces)
  if range_refusal(change.event, first, series, sources) is none { first } else { none }
}

// A move is a range that gives a start.
type RangeChoice = all_ranges | only_moves

// The newest range from each date, by the date's original start. `series` has no changes to single
// dates yet, since one that matches no date would add its own.
fn newest_ranges(series: Series, sources: Sources, choice: RangeChoice) -> Map<WallTime, Newest> {
  claim choice is :only_moves
    or are_newest_ranges(result, sources, sources.changes.size, series.plan)
  claim choice is :all_ranges or are_moves_of(result, series.plan, sources)

  var ranges = Map<WallTime, Newest>()
  for index, source in sources.changes {
    invariant choice is :only_moves or are_newest_ranges(ranges, sources, index, series.plan)
    invariant choice is :all_ranges or are_moves_of(ranges, series.plan, sources)

    if choice is :only_moves and source.event.start is none { continue }
    first = followed_from(source, series, sources) else continue
    offered = Newest { index, revision: source.event.revision }
    ranges[first] = if ranges.get(first) is some(kept) { kept.or_later(offered) } else { offered }
  }

  ranges
}

spec fn may_move(source: Source, plan: Plan, first: WallTime, sources: Sources) -> Bool {
  may_follow(source, plan, first, sources) and source.event.start is not none
}

spec fn are_moves_of(moves: Map<WallTime, Newest>, plan: Plan, sources: Sources) -> Bool {
  every first, kept in moves {
    any move in sources.changes {
      may_move(move, plan, first, sources) and move.event.revision == kept.revision
    }
  }
}

// The series with its ranges, but with none of its changes to single dates.
fn ranged_series(base: Event, sources: Sources) -> Series {
  claim are_ranges_of(result.plan.ranges.in_order, result.plan, sources)
  claim is_planned_by(result.plan.schedule, base)
    and result.plan.canceled == canceled_with_series(sources)
  claim every original: WallTime {
    if result.has_exception(original) {
      adds_to(result.plan, base.added_dates) and not result.plan.has(original)
    }
  }

  series = unchanged_series(base, canceled_with_series(sources))
  ranges = ranges_of(series, sources)
  if ranges.is_empty() { return series }
  spec before = series.plan
  plan = Plan { ..series.plan, ranges: Ranges.new(ranges) }
  proof ranges_carry_over(ranges, before, plan, sources)
  with_added_dates(plan, base.added_dates)
}

fn ranges_of(series: Series, sources: Sources) -> List<Range> {
  claim are_ranges_of(result, series.plan, sources)

  newest_ranges(series, sources, :all_ranges)
    .map((first, newest) => range_of(sources.changes[newest.index].event, series, first))
}

fn range_of(change: Event, series: Series, first: WallTime) -> Range {
  claim result.first == first and is_given_by(result, change, series.plan)

  Range {
    first,
    shift: if change.start is some(start) {
      new_start(start, series, first).seconds_after(first)
    } else {
      0
    },
    length: change.length,
    details: Frozen.of(details_of(change, series.plan.details)),
  }
}

// Where a date is moved to, on its series' own clock. A time that the clocks skip on that day shows
// as a later one, which mustn't be passed on to the other dates.
fn new_start(start: Time, series: Series, original: WallTime) -> WallTime {
  moment = moment_for(series.plan, start)
  if start.basis is not :utc and start.wall.moment_in(series.plan.zone) == moment {
    return start.wall
  }

  if moment == series.span_at(original).start {
    original
  } else {
    WallTime.at(moment, series.plan.zone)
  }
}
