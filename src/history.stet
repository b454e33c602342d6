// A series as it's seen from now: when it last happened, when it's next due, and its hours.
// An occurrence counts as held from the moment that it starts.
import ./occurrence { Occurrence, Position }
import ./series { Series }
import ./totals { Totals }
import ./wall { WallTime, margin_days }

pub fn last_held(series: Series, now: Moment) -> Occurrence? {
  claim if result is some(found) {
    series.lists(found.position)
      and not series.is_canceled(found.position.original)
      and found.span.start <= now
  }

  if series.plan.is_canceled { return none }
  var position = Position.unmoved(WallTime.at(now, series.plan.zone).plus_days(margin_days))
  loop {
    position = try series.before(position)
    found = series.occurrence(position)
    if not found.is_canceled and found.span.start <= now { return found }
  }
}

pub fn next_due(series: Series, now: Moment) -> Occurrence? {
  claim if result is some(found) {
    series.lists(found.position)
      and not series.is_canceled(found.position.original)
      and found.span.start > now
  }

  if series.plan.is_canceled { return none }
  var position = Position.unmoved(WallTime.at(now, series.plan.zone).plus_days(-margin_days))
  loop {
    position = try series.after(position)
    found = series.occurrence(position)
    if not found.is_canceled and found.span.start > now { return found }
  }
}

// `to_come` is none if the series has no end.
pub data Hours { so_far: Totals, to_come: Totals? }

pub fn hours(series: Series, now: Moment) -> Hours {
  is_endless = series.plan.schedule.limit is :endless
  var so_far = Totals.new(), to_come = Totals.new()
  beginning = series.occurrence(series.first()).span.start - 24h * margin_days
  horizon = if is_endless { now } else { series.occurrence(series.last()).span.start }
  series.each_between(beginning, horizon + 24h * margin_days, found => {
    edit totals = if found.span.start <= now { so_far } else { to_come }
    totals.add(found, found.span.start, found.span.end)
  })

  Hours { so_far, to_come: if is_endless { none } else { to_come } }
}
