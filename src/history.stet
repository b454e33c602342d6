// A series as it's seen from now: when it last happened, when it's next due, and its hours.
// An occurrence counts as held from the moment that it starts.
import ./occurrence { Occurrence, Position }
import ./series { Series }
import ./totals { Rounding, Totals }
import ./wall { distant_future, distant_past }

spec fn takes_place(series: Series, position: Position) -> Bool {
  series.lists(position) and not series.is_canceled(position.original)
}

pub fn last_held(series: Series, now: Moment) -> Occurrence? {
  // It's the latest occurrence that has started and wasn't canceled, if there's any.
  claim if result is some(found) {
    takes_place(series, found.position) and found.span.start <= now
  }

  claim every other: Position {
    if takes_place(series, other) and other < Position.behind(now) {
      result is some(found) and found.span.start >= other.start
    }
  }

  series.occurrence(try series.before(Position.behind(now), :uncanceled))
}

pub fn next_due(series: Series, now: Moment) -> Occurrence? {
  // It's the earliest occurrence that's still to start and isn't canceled, if there's any.
  claim if result is some(found) {
    takes_place(series, found.position) and found.span.start > now
  }

  claim every other: Position {
    if takes_place(series, other) and other.start > now {
      result is some(found) and found.span.start <= other.start
    }
  }

  var position = Position.behind(now)
  while position.start <= now {
    invariant position.start <= now or takes_place(series, position)

    position = try series.after(position, :uncanceled)
  }

  series.occurrence(position)
}

// `to_come` is none if the series has no end. `dates` are those that were added up.
pub data Hours { so_far: Totals, to_come: Totals?, dates: ProofOnly<List<Occurrence>> }

pub fn hours(series: Series, now: Moment, rounding: Rounding) -> Hours {
  // **Total hours.** Each date that browsing lists is counted once, on its own side of now.
  claim if series.plan.schedule.limit is :endless {
    series.has_just(result.dates, distant_past, now + 1s) and result.to_come is none
  } else {
    series.has_just(result.dates, distant_past, distant_future) and result.to_come is not none
  }

  claim result.so_far.are_of(result.dates.filter(found => found.span.start <= now), rounding)
  claim if result.to_come is some(later) {
    later.are_of(result.dates.filter(found => found.span.start > now), rounding)
  }

  // A series whose dates were all canceled has no hours.
  claim if every position: Position { not takes_place(series, position) } {
    result.so_far.seconds == 0 and (result.to_come?.seconds else 0) == 0
  }

  is_endless = series.plan.schedule.limit is :endless
  var dates = series.between(distant_past, if is_endless { now + 1s } else { distant_future })
  var so_far = Totals.new(rounding), to_come = Totals.new(rounding)
  while dates.next() is some(found) {
    invariant so_far.are_of(dates.given.filter(it => it.span.start <= now), rounding)
    invariant to_come.are_of(dates.given.filter(it => it.span.start > now), rounding)

    edit totals = if found.span.start <= now { so_far } else { to_come }
    totals.add(found, found.span.start, found.span.end)
  }

  Hours { so_far, to_come: if is_endless { none } else { to_come }, dates: dates.given }
}
