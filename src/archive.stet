// All of the series in a set of calendar files, and the search through them.
import zone { Zone }
import ./assemble { Source, assemble, newest_copy, overruled_changes, refused_ranges }
import ./event { Event, Method, Reader, identity, is_read_in_full }
import ./history
import ./ics { Block, Document, Problem }
import ./matching { missed_deletions }
import ./notices
import ./outlook
import ./query { Query, parts_of, search_text }
import ./series { Series }
import ./wall { utc_midnight }

// `search_text` has every title, place and guest of its dates, without case or accents.
pub data Entry { series: Series, has_problems: Bool, search_text: Text }

pub data FileProblem { file: Size, problem: Problem }

// `zone` is the user's, in which all times are shown.
pub data Archive {
  zone: Frozen<Zone>,
  file_names: List<Text>,
  entries: List<Entry>,
  problems: List<FileProblem>,
}

// The indexes of the entries that have everything typed, on any of their dates.
pub fn Archive.search(self, typed: Str) -> List<Size> {
  query = Query.new(typed)
  var found = List<Size>()
  for index, entry in @entries {
    if query.is_in(entry.search_text) { found.push(index) }
  }

  found
}

// The events that have one identity.
data Gathered { sources: List<Source> = [], has_problems: Bool = false }

// Collects the files, since a series may be spread over several.
pub type Loader {
  zone: Frozen<Zone>,
  reader: Reader,
  file_names: List<Text> = [],
  groups: Map<Text, Gathered> = Map(),
  problems: List<FileProblem> = [],
}

pub data NotACalendar {}

pub fn Loader.new(zone: Zone) -> Loader {
  Loader { zone: Frozen.of(zone), reader: Reader.new(copy zone) }
}

spec fn has_event(groups: Map<Text, Gathered>, file: Int, block: Block) -> Bool {
  any _, group in groups {
    any source in group.sources { source.file == file and is_read_in_full(source.event, block) }
  }
}

pub fn Loader.add_file(edit self, name: Str, contents: [u8]) {
  // A file that adds no problem had no bad line, and each of its events is kept in full.
  claim @problems.size >= old @problems.size
  claim if succeeds
      and @problems.size == old @problems.size
      and ics.parse(contents) returns parsed {
    parsed.problems.is_empty() and every block in parsed.blocks {
      block.name != "VEVENT" or has_event(@groups, old @file_names.size, block)
    }
  }

  document = ics.parse(contents)
  if not document.blocks.any(block => block.name == "VCALENDAR") { fail NotACalendar {} }

  file = @file_names.size
  @file_names.push(name)
  @reader.begin_file(document)
  for problem in document.problems { @problems.push(FileProblem { file, problem }) }
  for at, block in document.blocks {
    invariant @problems.size > old @problems.size or every done in document.blocks[..at] {
      done.name != "VEVENT" or has_event(@groups, file, done)
    }

    if block.name == "VCALENDAR" { @reader.begin_calendar(at) }
    if block.name == "VEVENT" {
      @add_event(file, block, method_around(document, block))
    } else {
      for problem in problems_outside_events(block) {
        @problems.push(FileProblem { file, problem })
      }
    }
  }
}

// Besides events, these are the blocks that may have a start.
const blocks_with_starts: [Str; 7] = [
  "STANDARD", "DAYLIGHT", "VTODO", "VJOURNAL", "VFREEBUSY", "VAVAILABILITY", "AVAILABLE",
]

// What may be left of an event, or of a notice that it's canceled.
fn problems_outside_events(block: Block) -> List<Problem> {
  block.properties.filter_map(property => {
    reason = match property.name {
      "DTSTART" if not blocks_with_starts.has(block.name) =>
        "This start is in {block.name} and not in an event"
      "METHOD" if Method.of(property) is none => "\"{property.value}\" isn't a method"
      else => return none
    }

    Problem { line: property.line, message: "{reason}, so it's ignored." }
  })
}

// A calendar is a plain export unless it says otherwise.
fn method_around(document: Document, block: Block) -> Method {
  parent = block.parent else return :publish
  property = document.blocks[parent].find("METHOD") else return :publish
  Method.of(property) else :publish
}

fn Loader.add_event(edit self, file: Size, block: Block, method: Method) {
  claim @problems.size > old @problems.size
    or (@problems.size == old @problems.size and has_event(@groups, file, block))
  claim every key, group in old @groups {
    @groups.get(key) is some(now) and group.sources.is_prefix_of(now.sources)
  }

  (found, problems) = @reader.read_event(block, method)
  for problem in problems { @problems.push(FileProblem { file, problem }) }
  edit group = @groups.get_or_insert(identity(block), Gathered {})
  if block.is_damaged or not problems.is_empty() { group.has_problems = true }
  event = found else return
  group.sources.push(Source { file, event })
}

// Puts the series that are due soonest first, and then those that were held most recently.
pub fn Loader.finish(take self, now: Moment) -> Archive {
  claim every found in old @problems { result.problems.has(found) }

  var entries = List<Entry>(), problems = take @problems
  for _, group in @groups {
    sources = outlook.apply(notices.apply(group.sources), @zone)
    if sources.is_empty() {
      message = "This cancels an event that isn't in these files, so it's ignored."
      problems.append(group.sources.map(notice => problem_in(notice, message)))
      continue
    }

    series = assemble(sources)
    kept = newest_copy(sources)
    ignored = clashes(sources, kept)
      + repeating_changes(sources, kept)
      + range_problems(sources, kept)
      + deletion_problems(series, kept, @zone)
    has_problems = group.has_problems or not ignored.is_empty()
    entries.push(Entry { has_problems, search_text: search_text_of(series), series })
    problems.append(ignored)
  }

  entries.sort_by_int(entry => distance_rank(entry.series, now))
  problems.sort_by(found => (found.file, found.problem.line))
  Archive { zone: @zone, file_names: @file_names, entries, problems }
}

// Reports the copies and changes that lost to a different one in their own file.
fn clashes(sources: [Source], newest: Source?) -> List<FileProblem> {
  of_copies = sources.filter_map(source => {
    if source.event.replaces is not none { return none }
    clash(source, try newest, "has the same UID")
  })

  of_changes = overruled_changes(sources, newest)
    .filter_map(((lost, kept)) => clash(sources[lost], sources[kept], "changes the same date"))
  of_copies + of_changes
}

fn clash(lost: Source, kept: Source, reason: Str) -> FileProblem? {
  are_rivals = lost.file == kept.file and lost.event.line != kept.event.line
  if not are_rivals or is_covered_by(lost.event, kept.event) { return none }
  problem_in(lost, "The event at line {kept.event.line} {reason}, so this one is left out.")
}

// An older copy is rightly dropped. But one that's just as new may be a different event that was
// given the same UID. And if only one repeats, the other may have lost its RECURRENCE-ID.
fn is_covered_by(lost: Event, kept: Event) -> Bool {
  if lost.replaces is none and lost.repeats() != kept.repeats() { return false }
  lost.revision.is_before(kept.revision) or lost.agrees_with(kept)
}

// Some apps copy a series' repeats into each change to it, which loses nothing.
fn repeating_changes(sources: [Source], newest: Source?) -> List<FileProblem> {
  sources
    .filter(source => source.event.replaces is not none and has_own_dates(source.event, newest))
    .map(source => {
      dates = if source.event.changes_later { "a range of dates" } else { "one date" }
      outcome = "its own repeats, deletions and added dates are ignored"
      problem_in(source, "This changes {dates}, so {outcome}.")
    })
}

fn has_own_dates(change: Event, newest: Source?) -> Bool {
  some(Source { event: whole, .. }) = newest
    else return change.recurrence is not none
      or not change.canceled_dates.is_empty()
      or not change.added_dates.is_empty()

  (change.recurrence is not none and change.recurrence != whole.recurrence)
    or not whole.has_listed_dates_of(change)
}

fn range_problems(sources: [Source], newest: Source?) -> List<FileProblem> {
  refused_ranges(sources, newest).map(((file, problem)) => FileProblem { file, problem })
}

fn deletion_problems(series: Series, newest: Source?, local: Zone) -> List<FileProblem> {
  whole = newest else return []
  missed_deletions(series, whole.event.canceled_dates, local).map(((deletion, day)) => {
    date = zone.format("%-d %b %Y", utc_midnight(day))
    message = "The deletion on {date} matches no date, so it cancels nothing."
    FileProblem { file: whole.file, problem: Problem { line: deletion.line, message } }
  })
}

fn problem_in(source: Source, message: Str) -> FileProblem {
  FileProblem { file: source.file, problem: Problem { line: source.event.line, message } }
}

fn search_text_of(series: Series) -> Text {
  var parts = Set<Text>()
  series.each_details(details => {
    for part in parts_of(details) { parts.add(part) }
  })

  search_text(parts.map(part => part[..]))
}

// Longer than any time between two dates, in seconds.
const age_of_calendar = 1 << 40

fn distance_rank(series: Series, now: Moment) -> Int {
  if history.next_due(series, now) is some(next) { return (next.span.start - now).seconds() }
  last = history.last_held(series, now) else return 2 * age_of_calendar
  age_of_calendar + (now - last.span.start).seconds()
}
