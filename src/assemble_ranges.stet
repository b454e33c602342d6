// Turns the moves and edits of "this and all later dates" into a plan's ranges. Each is also an
// ordinary change to its first date, which is all that's left of one that isn't followed.
part of assemble

table Refusal   | words: Str {
  no_date       | "that matches no date"
  switches_kind | "between timed and all-day"
  off_calendar  | "to outside the years 0 to 9999"
}

// Why a range can't be followed. `series` has only the dates that were planned or added, and is a
// stand-in if there's no `main`.
fn refusal(change: Event, first: WallTime, series: Series, main: Source?) -> Refusal? {
  if main is none or not series.has_original(first) { return :no_date }
  if switches_kind(change, series.plan) { return :switches_kind }
  if new_start(try change.start, series, first).date() is none { :off_calendar } else { none }
}

fn switches_kind(change: Event, plan: Plan) -> Bool {
  change.start is some(start) and (start.basis is :date) != plan.is_all_day
}

// The ranges that can't be followed, each with its file.
pub fn refused_ranges(sources: [Source], main: Source?) -> List<(Size, Problem)> {
  if not sources.any(source => source.event.changes_later) { return [] }
  series = unchanged_series(base_event(sources, main))
  sources.filter_map(source => {
    if not source.event.changes_later { return none }
    replaced = try source.event.replaces
    reason = try refusal(source.event, changed_date(series, replaced), series, main)
    message =
      "This program can't change a range of dates {reason.words}, so no later one is changed."
    (source.file, Problem { line: replaced.line, message })
  })
}

// The original start of a range's first date, if the range is followed.
fn followed_from(change: Source, series: Series, main: Source?) -> WallTime? {
  if not change.event.changes_later or has_lapsed(change, main) { return none }
  first = changed_date(series, try change.event.replaces)
  if refusal(change.event, first, series, main) is none { first } else { none }
}

// The newest range from each date, by the date's original start.
fn newest_ranges(series: Series, sources: [Source], main: Source?) -> Map<WallTime, Newest> {
  var ranges = Map<WallTime, Newest>()
  for index, source in sources {
    first = followed_from(source, series, main) else continue
    offered = Newest { index, revision: source.event.revision }
    ranges[first] = if ranges.get(first) is some(kept) { kept.or_later(offered) } else { offered }
  }

  ranges
}

// The series with its ranges, but with none of its changes to single dates.
fn ranged_series(base: Event, sources: [Source], main: Source?) -> Series {
  series = unchanged_series(base)
  ranges = newest_ranges(series, sources, main)
    .map((first, newest) => range_of(sources[newest.index].event, series, first))
  if ranges.is_empty() { return series }
  with_added_dates(Plan { ..series.plan, ranges: Ranges.new(ranges) }, base.added_dates)
}

fn range_of(change: Event, series: Series, first: WallTime) -> Range {
  Range {
    first,
    shift: if change.start is some(start) {
      new_start(start, series, first).seconds_after(first)
    } else {
      0
    },
    length: change.length,
    details: Frozen.of(details_of(change, series.plan.details)),
  }
}

// Where a date is moved to, on its series' own clock. A time that the clocks skip on that day shows
// as a later one, which mustn't be passed on to the other dates.
fn new_start(start: Time, series: Series, original: WallTime) -> WallTime {
  moment = moment_for(series.plan, start)
  if start.basis is not :utc and start.wall.moment_in(series.plan.zone) == moment {
    return start.wall
  }

  if moment == series.span_at(original).start {
    original
  } else {
    WallTime.at(moment, series.plan.zone)
  }
}
