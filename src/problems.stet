// Finds and words the problems that no single event shows: what's outside the events, and what a
// series leaves out once its events are put together. ics and event report what they can't read.
import zone { Zone }
import ./assemble { RangeRefusal, as_first_planned, overruled_changes, range_refusal }
import ./event { Event, Method }
import ./ics { Block, Problem }
import ./matching { changed_date, missed_deletions }
import ./series { Series }
import ./sources { Source, Sources }
import ./wall { utc_midnight }

pub data FileProblem { file: Size, problem: Problem }

// Besides events, these are the blocks that may have a start.
const blocks_with_starts: [Str; 7] = [
  "STANDARD", "DAYLIGHT", "VTODO", "VJOURNAL", "VFREEBUSY", "VAVAILABILITY", "AVAILABLE",
]

// What may be left of an event, or of a notice that it's canceled.
pub fn problems_outside_events(block: Block) -> List<Problem> {
  block.properties.filter_map(property => {
    reason = match property.name {
      "DTSTART" if not blocks_with_starts.has(block.name) =>
        "This start is in {block.name} and not in an event"
      "METHOD" if Method.of(property) is none => "\"{property.value}\" isn't a method"
      else => return none
    }

    Problem { line: property.line, message: "{reason}, so it's ignored." }
  })
}

pub fn lone_notice_problem(notice: Source) -> FileProblem {
  problem_in(notice, "This cancels an event that isn't in these files, so it's ignored.")
}

// `series` was assembled from `sources`, and `local` is the user's zone.
pub fn problems_in_series(series: Series, sources: Sources, local: Zone) -> List<FileProblem> {
  clashes(sources)
    + repeating_changes(sources)
    + refused_ranges(sources)
    + deletion_problems(series, sources, local)
}

// Reports the copies and changes that lost to a different one in their own file.
fn clashes(sources: Sources) -> List<FileProblem> {
  of_copies =
    sources.copies.filter_map(it => clash(it, try sources.newest_copy(), "has the same UID"))

  of_changes = overruled_changes(sources).filter_map(
    ((lost, kept)) => clash(sources.changes[lost], sources.changes[kept], "changes the same date")
  )
  of_copies + of_changes
}

fn clash(lost: Source, kept: Source, reason: Str) -> FileProblem? {
  are_rivals = lost.file == kept.file and lost.event.line != kept.event.line
  if not are_rivals or is_covered_by(lost, kept) { return none }
  problem_in(lost, "The event at line {kept.event.line} {reason}, so this one is left out.")
}

// An older copy is rightly dropped. But one that's just as new may be a different event that was
// given the same UID. And if only one repeats, the other may have lost its RECURRENCE-ID.
fn is_covered_by(lost: Source, kept: Source) -> Bool {
  if lost.event.replaces is none and lost.event.repeats() != kept.event.repeats() { return false }
  lost.event.revision.is_before(kept.event.revision)
    or (lost.event.agrees_with(kept.event) and lost.is_canceled() == kept.is_canceled())
}

// Some apps copy a series' repeats into each change to it, which loses nothing.
fn repeating_changes(sources: Sources) -> List<FileProblem> {
  sources.changes.filter(source => has_own_dates(source.event, sources)).map(source => {
    dates = if source.event.changes_later() { "a range of dates" } else { "one date" }
    outcome = "its own repeats, deletions and added dates are ignored"
    problem_in(source, "This changes {dates}, so {outcome}.")
  })
}

fn has_own_dates(change: Event, sources: Sources) -> Bool {
  newest = sources.newest_copy()
    else return change.recurrence is not none
      or not change.canceled_dates.is_empty()
      or not change.added_dates.is_empty()

  (change.recurrence is not none and change.recurrence != newest.event.recurrence)
    or not newest.event.has_listed_dates_of(change)
}

table refusal_words(reason: RangeRefusal) -> Str {
  :no_date       => "that matches no date"
  :switches_kind => "between timed and all-day"
  :off_calendar  => "to outside the years 0 to 9999"
}

fn refused_ranges(sources: Sources) -> List<FileProblem> {
  if not sources.changes.any(source => source.event.changes_later()) { return [] }
  series = as_first_planned(sources)
  sources.changes.filter_map(source => {
    if not source.event.changes_later() { return none }
    replaced = try source.event.replaces
    words = refusal_words(
      try range_refusal(source.event, changed_date(series, replaced), series, sources)
    )
    message = "This program can't change a range of dates {words}, so no later one is changed."
    problem_at(source.file, replaced.line, message)
  })
}

fn deletion_problems(series: Series, sources: Sources, local: Zone) -> List<FileProblem> {
  newest = sources.newest_copy() else return []
  missed_deletions(series, newest.event.canceled_dates, local).map(((deletion, day)) => {
    date = zone.format("%-d %b %Y", utc_midnight(day))
    message = "The deletion on {date} matches no date, so it cancels nothing."
    problem_at(newest.file, deletion.line, message)
  })
}

fn problem_in(source: Source, message: Str) -> FileProblem {
  problem_at(source.file, source.event.line, message)
}

fn problem_at(file: Size, line: Int, message: Str) -> FileProblem {
  FileProblem { file, problem: Problem { line, message } }
}
