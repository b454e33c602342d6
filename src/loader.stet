// Reads calendar files into an archive.
import zone { Zone }
import ./all_day
import ./archive { Archive, Entry }
import ./assemble { assemble }
import ./event { Method, Reader, identity, is_read_in_full }
import ./history
import ./ics { Block, Document }
import ./notices
import ./problems { FileProblem, lone_notice_problem, problems_in_series, problems_outside_events }
import ./series { Series }
import ./sources { Source, Sources }

// The events that have one identity.
data Gathered { sources: List<Source> = [], has_problems: Bool = false }

// Collects the files, since a series may be spread over several.
pub type Loader {
  zone: Frozen<Zone>,
  reader: Reader,
  file_names: List<Text> = [],
  by_identity: Map<Text, Gathered> = Map(),
  problems: List<FileProblem> = [],
}

pub data NotACalendar {}

pub fn Loader.new(zone: Zone) -> Loader {
  Loader { zone: Frozen.of(zone), reader: Reader.new(copy zone) }
}

spec fn has_event(by_identity: Map<Text, Gathered>, file: Int, block: Block) -> Bool {
  any _, gathered in by_identity {
    any source in gathered.sources { source.file == file and is_read_in_full(source.event, block) }
  }
}

pub fn Loader.add_file(edit self, name: Str, contents: [u8]) {
  // A file that adds no problem had no bad line, and each of its events is kept in full.
  claim @problems.size >= old @problems.size
  claim if succeeds
      and @problems.size == old @problems.size
      and ics.parse(contents) returns parsed {
    parsed.problems.is_empty() and every block in parsed.blocks {
      block.name != "VEVENT" or has_event(@by_identity, old @file_names.size, block)
    }
  }

  document = ics.parse(contents)
  if not document.blocks.any(block => block.name == "VCALENDAR") { fail NotACalendar {} }

  file = @file_names.size
  @file_names.push(name)
  @reader.begin_file(document)
  for problem in document.problems { @problems.push(FileProblem { file, problem }) }
  for at, block in document.blocks {
    invariant @problems.size > old @problems.size or every done in document.blocks[..at] {
      done.name != "VEVENT" or has_event(@by_identity, file, done)
    }

    if block.name == "VCALENDAR" { @reader.begin_calendar(at) }
    if block.name == "VEVENT" {
      @add_event(file, block, method_around(document, block))
    } else {
      for problem in problems_outside_events(block) {
        @problems.push(FileProblem { file, problem })
      }
    }
  }
}

// A calendar is a plain export unless it says otherwise.
fn method_around(document: Document, block: Block) -> Method {
  parent = block.parent else return :publish
  property = document.blocks[parent].find("METHOD") else return :publish
  Method.of(property) else :publish
}

fn Loader.add_event(edit self, file: Size, block: Block, method: Method) {
  claim @problems.size > old @problems.size
    or (@problems.size == old @problems.size and has_event(@by_identity, file, block))
  claim every key, gathered in old @by_identity {
    @by_identity.get(key) is some(now) and gathered.sources.is_prefix_of(now.sources)
  }

  (found, problems) = @reader.read_event(block, method)
  for problem in problems { @problems.push(FileProblem { file, problem }) }
  edit gathered = @by_identity.get_or_insert(identity(block), Gathered {})
  if block.is_damaged or not problems.is_empty() { gathered.has_problems = true }
  event = found else return
  gathered.sources.push(Source { file, event })
}

// Puts the series that are due soonest first, and then those that were held most recently.
pub fn Loader.finish(take self, now: Moment) -> Archive {
  claim every found in old @problems { result.problems.has(found) }

  var entries = List<Entry>(), problems = take @problems
  for _, gathered in take @by_identity {
    loaded = Sources.new(take gathered.sources)
    if notices.are_alone(loaded) {
      problems.append(loaded.copies.map(lone_notice_problem))
      continue
    }

    sources = all_day.rewrite_in_days(notices.apply(loaded), @zone)
    series = assemble(sources)
    ignored = problems_in_series(series, sources, @zone)
    entries.push(Entry.new(series, gathered.has_problems or not ignored.is_empty()))
    problems.append(ignored)
  }

  entries.sort_by_int(entry => distance_rank(entry.series, now))
  problems.sort_by(found => (found.file, found.problem.line))
  Archive { zone: @zone, file_names: @file_names, entries, problems }
}

// Longer than any time between two dates, in seconds.
const age_of_calendar = 1 << 40

fn distance_rank(series: Series, now: Moment) -> Int {
  if history.next_due(series, now) is some(next) { return (next.span.start - now).seconds() }
  last = history.last_held(series, now) else return 2 * age_of_calendar
  age_of_calendar + (now - last.span.start).seconds()
}
