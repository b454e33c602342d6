// Finds the time zone that a TZID names, either in IANA's database or in the file's own VTIMEZONE
// blocks. Outlook's names, such as "W. Europe Standard Time", are only defined by those.
import tzdata
import zone { Offset, Zone }
import ./ics { Block, Document }
import ./values { Unreadable, parse_offset, parse_recurrence, parse_stamp }
import ./wall { WallTime }

type Answer = found(Frozen<Zone>) | refused(Unreadable)

// The STANDARD and DAYLIGHT parts of each zone, by its name.
type Definitions = Map<Text, List<Block>>

// Working out a zone's clock changes takes a while, and exports repeat the same definitions, so
// `built` keeps them from one file to the next.
pub type Zones {
  pub readonly local: Frozen<Zone>,
  pub readonly utc: Frozen<Zone>,
  definitions: Definitions = Map(),
  // Those of each of the file's calendars, by the index of its block.
  by_calendar: Map<Size, Definitions> = Map(),
  by_name: Map<Text, Answer> = Map(),
  built: Map<Text, Frozen<Zone>> = Map(),
}

pub fn Zones.new(take local: Zone) -> Zones {
  Zones { local: Frozen.of(local), utc: Frozen.of(Zone.new_utc()) }
}

// Uses this file's definitions from now on, in place of the last one's.
pub fn Zones.begin_file(edit self, document: Document) {
  @by_name.clear()
  var parts = Map<Size, List<Block>>()
  for block in document.blocks {
    if block.name is "STANDARD" | "DAYLIGHT" and block.parent is some(parent) {
      parts.get_or_insert(parent, []).push(block)
    }
  }

  @definitions.clear()
  @by_calendar.clear()
  for parent, blocks in parts {
    name = document.blocks[parent].find("TZID")?.text() else continue
    @definitions[name] = blocks
    if document.blocks[parent].parent is some(calendar) {
      @by_calendar.get_or_insert(calendar, Map())[name] = blocks
    }
  }
}

// A calendar's own definitions come before those of the file's other calendars.
pub fn Zones.begin_calendar(edit self, calendar: Size) {
  own = @by_calendar.swap_remove(calendar) else return
  for name, blocks in own {
    @definitions[name] = blocks
    _ = @by_name.swap_remove(name)
  }
}

pub fn Zones.named(edit self, name: Str) -> Frozen<Zone> {
  if not @by_name.has(name) {
    answer = Answer.found(@look_up(name)) catch e { Answer.refused(e) }
    @by_name[name] = answer
  }

  match @by_name[name] {
    :found(known) => known
    :refused(failure) => fail failure
  }
}

// A file often gives only today's rules for a place, so IANA's history of it is better. But a
// short name such as EST means whatever the file says.
fn Zones.look_up(edit self, name: Str) -> Frozen<Zone> {
  if (name.has('/') or not @definitions.has(name)) and tzdata.load(name) is some(standard) {
    return Frozen.of(standard)
  }

  parts = @definitions.get(name)
    else fail Unreadable { reason: "The time zone \"{name}\" is unknown" }
  key = parts.map(part => part.fingerprint()).join("\n\n")
  if @built.get(key) is some(known) { return known }
  defined = Frozen.of(build(parts))
  @built[key] = defined
  defined
}

data Change { at: Moment, before: Int, after: Int }

fn build(parts: [Block]) -> Zone {
  var changes = List<Change>()
  for part in parts { add_changes(part, edit changes) }
  earliest = changes.min_by(change => change.at) else panic("a definition has a part")
  Zone.from_changes(
    offset_of(earliest.before),
    changes.map(change => (change.at, offset_of(change.after))),
  )
}

fn add_changes(part: Block, edit changes: List<Change>) {
  before = parse_offset(required(part, "TZOFFSETFROM"))
  after = parse_offset(required(part, "TZOFFSETTO"))
  start = parse_stamp(required(part, "DTSTART")).wall
  old_clock = Zone.from_changes(offset_of(before), [])

  var times: List<WallTime> = [start]
  for property in part.properties {
    if property.name == "RDATE" {
      times.append(property.items().map(item => parse_stamp(item).wall))
    }

    if property.name != "RRULE" { continue }
    schedule = parse_recurrence(property.value, start).schedule(start, old_clock)
    var from = start.day + 1
    while schedule.first_from(from) is some(day) {
      times.push(WallTime { ..start, day })
      from = day + 1
    }
  }

  for time in times {
    changes.push(Change { at: time.moment_in(old_clock), before, after })
  }
}

fn required(part: Block, name: Str) -> Text {
  (part.find(name)
    else fail Unreadable { reason: "The time zone at line {part.line} has no {name}" }).value
}

fn offset_of(seconds: Int) -> Offset { Offset { seconds, name: "" } }
