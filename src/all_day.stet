// All-day events whose days are written as times, mostly as their author's midnights in UTC. Each
// reading of such a time is here, in the order in which they're used:
// - `start_on_written_day`, as an event is read, for one that Outlook marks and starts at 00:00.
// - `rewrite_in_days`, once a series is gathered, for those that it marks and starts at other
//   times.
// - `until_as_day` and `day_meant`, as any all-day series is assembled, for its UNTIL, and for the
//   dates that its deletions, added dates and changes name.
import zone { Zone }
import ./event { Event, Time }
import ./series { Length, calendar_days }
import ./sources { Source, Sources }
import ./values { Recurrence, Stamp }
import ./wall { WallTime }

// This comes before the event's end is read, since an all-day event's length is in days.
pub fn start_on_written_day(edit event: Event, local: Frozen<Zone>) {
  if event.has_all_day_mark == true and event.start is some(start) and start.wall.second == 0 {
    if start.basis is :named(_) { event.home_zone = start.zone }
    event.start = Time { ..start, basis: :date, zone: local }
  }
}

// How a series writes its dates. A timed one has its usual length, if that's known.
type Spelling = days_in_utc | days_as_dates | timed(Length?)

// Puts the events of one series that are all-day in UTC on the days of the user's zone, so that
// they're like any other all-day event.
pub fn rewrite_in_days(take sources: Sources, local: Frozen<Zone>) -> Sources {
  if not sources.copies.any(is_marked) and not sources.changes.any(is_marked) { return sources }
  series = spelling_of(sources)

  // With no copy to say that its dates are days, the changes have to.
  must_name_days = sources.origin is :changes and series is :days_in_utc
  var rewritten = sources.into_list()
  for edit source in rewritten {
    edit event = source.event
    if event.replaces is some(named) {
      if must_name_days { event.replaces = nearest_day(named, local) else named }
      rewrite_change(edit event, series, local)
    } else if is_day_in_utc(event) {
      put_in_days(edit event, none, local)
    }
  }

  Sources.new(rewritten)
}

fn is_marked(source: Source) -> Bool { source.event.has_all_day_mark == true }

fn spelling_of(sources: Sources) -> Spelling {
  newest = sources.newest_copy()
    else return if all_name_midnights(sources.changes) { :days_in_utc } else { :timed(none) }
  if is_day_in_utc(newest.event) { return :days_in_utc }
  if newest.event.start?.basis is some(:date) {
    :days_as_dates
  } else {
    :timed(newest.event.length)
  }
}

// A change too needs the mark, and has to last a day. If it gives no mark, it has that of a series
// in UTC, and if it gives no length, it lasts as long as its series' dates.
fn rewrite_change(edit change: Event, series: Spelling, local: Frozen<Zone>) {
  if not (change.has_all_day_mark else (series is :days_in_utc)) { return }
  match series {
    :days_in_utc | :days_as_dates => if change.length is none or lasts_a_day(change.length) {
      put_in_days(edit change, none, local)
    }
    :timed(usual) => if lasts_a_day(change.length else usual) {
      put_in_days(edit change, usual, local)
    }
  }
}

fn is_day_in_utc(event: Event) -> Bool {
  event.has_all_day_mark == true and event.start?.basis is some(:utc) and lasts_a_day(event.length)
}

// The length of the day on which the clocks go forward.
const shortest_day = 23h

fn lasts_a_day(length: Length?) -> Bool { length is some(it) and it.usual_time() >= shortest_day }

// Whether some of these changes are all-day in UTC, and each names a day or the time at which those
// start. That's an hour out if the author's clocks have changed.
fn all_name_midnights(changes: [Source]) -> Bool {
  midnights = Set.of(
    changes.filter(it => is_day_in_utc(it.event)).filter_map(it => it.event.start?.wall.second)
  )
  not midnights.is_empty() and changes.filter_map(it => it.event.replaces).all(named => {
    nearby = [-3600, 0, 3600].map(shift => named.wall.plus_seconds(shift).second)
    named.basis is :date or (named.basis is :utc and nearby.any(second => midnights.has(second)))
  })
}

// `usual` is its length if it gives none. It's left as it is unless it starts in UTC.
fn put_in_days(edit event: Event, usual: Length?, local: Frozen<Zone>) {
  start = event.start else return
  first = nearest_day(start, local) else return
  event.length = (event.length else usual).map(it => in_days(start, first.wall.day, it, local))
  event.start = first
  for edit added in event.added_dates {
    added.length = added.length.map(
      it => in_days(added.start, day_begun_at(added.start.moment(), local), it, local)
    )
  }
}

// None if the time isn't in UTC, or that day is outside the years 0 to 9999.
fn nearest_day(time: Time, local: Frozen<Zone>) -> Time? {
  wall = WallTime { day: day_begun_at(time.moment(), local) }
  if time.basis is not :utc or wall.date() is none { return none }
  Time { ..time, wall, basis: :date, zone: local }
}

// It has one day even if the same midnight is nearest to both of its ends.
fn in_days(start: Time, first_day: Int, length: Length, local: Zone) -> Length {
  days = day_begun_at(start.moment() + length.usual_time(), local) - first_day
  Length { days: days.clamp(1, calendar_days) }
}

// Every zone's midnight is on a quarter of an hour in UTC.
const quarter_hour_seconds = 900

// An all-day series should end with a date, but some apps write that date's first second or last
// minute in UTC. It may be UTC's own day, or the author's, whose zone has to be guessed at if the
// event doesn't name it.
pub fn until_as_day(take recurrence: Recurrence, local: Zone, may_guess: Bool) -> Recurrence {
  var corrected = recurrence
  if edit corrected.until is some(until) and until.basis is :utc {
    end = until.wall.moment_in(Zone.new_utc())
    to_midnight = (-until.wall.second).floor_mod(quarter_hour_seconds)
    if until.wall.second is 0 | 86_399 {
      until.basis = :date
    } else if may_guess and to_midnight <= 60 {
      day = day_begun_at(end + 1s * to_midnight, local) - if to_midnight == 0 { 0 } else { 1 }
      until = Stamp { wall: WallTime { day }, basis: :date }
    }
  }

  corrected
}

// The day that a time names, in an all-day series whose author is in this zone or near it.
pub fn day_meant(time: Time, near: Zone) -> Int {
  if time.basis is not :utc or time.wall.second == 0 { return time.wall.day }
  day_begun_at(time.moment(), near)
}

// The day that begins at this midnight, in some zone within twelve hours of `near`. It's the one
// whose start there is nearest, or the later of two.
fn day_begun_at(midnight: Moment, near: Zone) -> Int {
  day = WallTime.at(midnight, near).day
  (start, end) = (WallTime { day }.moment_in(near), WallTime { day: day + 1 }.moment_in(near))
  if midnight - start < end - midnight { day } else { day + 1 }
}
