// Outlook may write an all-day event as one that runs between its author's midnights, in UTC. This
// rewrites such events in the user's days, so that they're like any other all-day event.
import zone { Zone }
import ./assemble { Source, newest_copy }
import ./event { Event, Time }
import ./matching { day_begun_at }
import ./series { Length, calendar_days }
import ./wall { WallTime }

// The length of the day on which the clocks go forward.
const shortest_day = 23h

// `sources` are those of one series, and `local` is the user's zone.
pub fn apply(take sources: List<Source>, local: Frozen<Zone>) -> List<Source> {
  if not sources.any(source => source.event.has_all_day_mark == true) { return sources }

  // A change takes the mark and the length from its series, if it gives none.
  whole = newest_copy(sources)?.event
  is_in_utc = if whole is some(kept) { is_day_in_utc(kept) } else { all_name_midnights(sources) }
  is_all_day = is_in_utc or whole?.start?.basis is some(:date)
  var rewritten = sources
  for edit source in rewritten {
    edit event = source.event
    is_change = event.replaces is not none
    length = event.length else if is_change and not is_all_day { whole?.length } else { none }
    is_marked = event.has_all_day_mark else (is_change and is_in_utc)
    is_long = if length is none { is_change and is_all_day } else { lasts_a_day(length) }
    if is_marked and is_long { put_in_days(edit event, length, local) }

    // With no series to say that its dates are days, the changes have to.
    if whole is none and is_in_utc and event.replaces is some(replaced) {
      event.replaces = nearest_day(replaced, local) else replaced
    }
  }

  rewritten
}

fn is_day_in_utc(event: Event) -> Bool {
  event.has_all_day_mark == true and event.start?.basis is some(:utc) and lasts_a_day(event.length)
}

fn lasts_a_day(length: Length?) -> Bool { length is some(it) and it.usual_time() >= shortest_day }

// Whether some of these changes are all-day in UTC, and each names a day or the time at which those
// start. That's an hour out if the author's clocks have changed.
fn all_name_midnights(changes: [Source]) -> Bool {
  midnights = Set.of(
    changes.filter(it => is_day_in_utc(it.event)).filter_map(it => it.event.start?.wall.second)
  )
  not midnights.is_empty() and changes.filter_map(it => it.event.replaces).all(named => {
    nearby = [-3600, 0, 3600].map(shift => named.wall.plus_seconds(shift).second)
    named.basis is :date or (named.basis is :utc and nearby.any(second => midnights.has(second)))
  })
}

fn put_in_days(edit event: Event, length: Length?, local: Frozen<Zone>) {
  start = event.start else return
  event.start = nearest_day(start, local) else return
  event.length = length.map(it => in_days(start, it, local))
  for edit added in event.added_dates {
    added.length = added.length.map(it => in_days(added.start, it, local))
  }
}

// None if the time isn't in UTC, or that day is outside the years 0 to 9999.
fn nearest_day(time: Time, local: Frozen<Zone>) -> Time? {
  wall = WallTime { day: day_begun_at(time.moment(), local) }
  if time.basis is not :utc or wall.date() is none { return none }
  Time { ..time, wall, basis: :date, zone: local }
}

// It has one day even if the same midnight is nearest to both of its ends.
fn in_days(start: Time, length: Length, local: Zone) -> Length {
  from = start.moment()
  days = day_begun_at(from + length.usual_time(), local) - day_begun_at(from, local)
  Length { days: days.clamp(1, calendar_days) }
}
