// Makes up for a series that's missing, as in the calendar of someone who was invited to just a few
// of its dates.
part of assemble

// An event with the details of the newest change, and a date for each moment that a change names.
fn changes_as_stand_in(changes: [Source]) -> Event {
  claim every added in result.added_dates { is_named(added.start, changes) }

  // The date that's planned gives the others their clock, so the order of the files mustn't pick
  // it. If it were a whole day, the other moments on that day couldn't be told apart.
  by_date = changes.sorted_by(source => (named_by(source).wall, named_by(source).moment()))
  timed = by_date.filter(is_timed)
  planned = fullest(if timed.is_empty() { by_date } else { timed })
  moments = named_moments(by_date)
  Event {
    ..fullest(changes).event,
    start: on_clear_clock(named_by(planned), moments),
    length: planned.event.length,
    recurrence: none,
    canceled_dates: [],
    added_dates: moments.map(start => AddedDate { start }),
  }
}

// A notice that's all there is of its series, with a date for each moment that a change names. Its
// deletions could only cancel invitations that are newer. A range still has to match a date.
fn notice_as_stand_in(notice: Event, changes: [Source]) -> Event {
  moments = named_moments(changes.filter(source => not source.event.changes_later()))
  Event {
    ..notice,
    canceled_dates: [],
    added_dates: notice.added_dates + moments.map(start => AddedDate { start }),
  }
}

fn named_by(change: Source) -> Time {
  change.event.replaces else panic("only a change has no series")
}

fn is_timed(change: Source) -> Bool {
  named_by(change).basis is not :date
    and change.event.start is some(start)
    and start.basis is not :date
}

fn named_moments(changes: [Source]) -> List<Time> {
  claim every time in result { is_named(time, changes) }

  changes.filter_map(source => source.event.replaces).filter(time => time.basis is not :date)
}

// The newest change. One that cancels or has no start may say little else, so it's used only if
// there's no other.
fn fullest(changes: [Source]) -> Source {
  full = changes.filter(source => source.event.start is not none and not source.is_canceled())
  newest_of(full) else newest_of(changes) else panic("a series with no copy has a change")
}

// In the hour that it repeats, the start's clock may show two of the moments alike. The second of
// those was written for a clock that doesn't, so it's used instead.
fn on_clear_clock(start: Time, moments: [Time]) -> Time {
  if start.basis is :date { return start }
  moments.first_where(time => {
    first_showing = WallTime.at(time.moment(), start.zone).moment_in(start.zone)
    first_showing != time.moment() and moments.any(other => other.moment() == first_showing)
  }) else start
}
