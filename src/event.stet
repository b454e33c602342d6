// One VEVENT block, read on its own. It may be a whole event, or a change to one date of another.
import zone { Zone }
import ./all_day
import ./ics { Block, Document, Problem, Property }
import ./occurrence { Guest }
import ./series { Length }
import ./values { Basis, Recurrence, Unreadable, parse_length, parse_recurrence, parse_stamp }
import ./wall { WallTime }
import ./zones { Zones }

// A stamp whose zone has been found.
pub data Time { line: Int, wall: WallTime, basis: Basis, zone: Frozen<Zone> }

pub fn Time.moment(self) -> Moment { @wall.moment_in(@zone) }

// Whether the two are written alike.
pub fn Time.is_like(self, other: Time) -> Bool { @wall == other.wall and @basis == other.basis }

// The length is none if it's the event's usual one.
pub data AddedDate { start: Time, length: Length? = none }

// What a calendar was sent for (RFC 5546, 1.4).
pub type Method = publish | request | cancel | add | reply | refresh | counter | declinecounter

pub fn Method.of(property: Property) -> Method? {
  Method.from_name(property.keyword().lower_ascii())
}

// When a copy was last edited, and when it was exported. If it gives only one, that stands for
// both.
pub data Modified { edited: WallTime, exported: WallTime }
pub Modified is Ordered

// Of two copies of an event, the greater revision is the newer.
pub data Revision { sequence: Int, modified: Modified? }

// What's optional here is what a change or a notice may leave out, to keep what its series has.
pub data Event {
  line: Int,
  method: Method,
  revision: Revision,
  start: Time? = none,
  // The zone whose midnights an all-day event was written in, if it names one.
  home_zone: Frozen<Zone>? = none,
  // Whether Outlook marked it as all-day, if it says.
  has_all_day_mark: Bool? = none,
  length: Length? = none,
  title: Text? = none,
  place: Text? = none,
  guests: List<Guest> = [],
  is_canceled: Bool = false,
  // The original start of the date that this changes.
  replaces: Time? = none,
  // Whether it applies to every later date too (RANGE=THISANDFUTURE).
  reaches_later: Bool = false,
  recurrence: Recurrence? = none,
  canceled_dates: List<Time> = [],
  added_dates: List<AddedDate> = [],
}

pub fn Event.is_notice(self) -> Bool { @method is :cancel }

pub fn Event.cancels_later(self) -> Bool { @reaches_later and @is_canceled }

// Whether it moves or edits every later date too.
pub fn Event.changes_later(self) -> Bool { @reaches_later and not @is_canceled }

pub fn Event.repeats(self) -> Bool { @recurrence is not none or not @added_dates.is_empty() }

// Whether the two give the same dates and details, canceled or not.
pub fn Event.agrees_with(self, other: Event) -> Bool {
  (@start?.wall, @start?.basis) == (other.start?.wall, other.start?.basis)
    and @length?.usual_time() == other.length?.usual_time()
    and (@title, @place, @guests) == (other.title, other.place, other.guests)
    and @recurrence == other.recurrence
    and @has_listed_dates_of(other)
    and other.has_listed_dates_of(self)
}

// Whether it deletes and adds every date that the other does.
pub fn Event.has_listed_dates_of(self, other: Event) -> Bool {
  other.canceled_dates.all(date => @canceled_dates.any(it => it.is_like(date)))
    and other.added_dates.all(date => @added_dates.any(it => it.start.is_like(date.start)))
}

// Copies of an event, and changes to its dates, have the same identity.
pub fn identity(block: Block) -> Text {
  if block.find("UID") is some(uid) and not uid.value.is_blank() {
    uid.text()
  } else {
    block.fingerprint()
  }
}

// `problems` are those of the block that's being read.
pub type Reader { zones: Zones, problems: List<Problem> = [] }

// `local` is the user's time zone.
pub fn Reader.new(take local: Zone) -> Reader { Reader { zones: Zones.new(local) } }

pub fn Reader.begin_file(edit self, document: Document) { @zones.begin_file(document) }
pub fn Reader.begin_calendar(edit self, index: Size) { @zones.begin_calendar(index) }

// Reads as much as it can, and reports the rest. There's no event if it needs a start and has none,
// or if it's cut short, since the missing part might have canceled it.
pub fn Reader.read_event(
  edit self,
  block: Block,
  method: Method = :publish,
) -> (Event?, List<Problem>) {
  // **Nothing is silently dropped.** With no problem to show, the event has been read in full.
  claim if result.1.is_empty() { result.0 is some(event) and is_read_in_full(event, block) }

  event = some(@event(block, method)) catch e {
    @problems.push(Problem { line: block.line, message: "{e.reason}, so the event is left out." })
    none
  }

  (event, replace(edit @problems, []))
}

pub spec fn is_read_in_full(event: Event, block: Block) -> Bool {
  block.is_complete and event.line == block.line and has_all_of(event, block.properties)
}

// Whether the event has what these properties say about its dates.
spec fn has_all_of(event: Event, properties: [Property]) -> Bool {
  event.canceled_dates.size == item_count(properties, "EXDATE")
    and event.added_dates.size == item_count(properties, "RDATE")
    and every property in properties {
      property.name != "EXRULE"
        and (property.name != "RRULE" or event.recurrence is not none)
        and (property.name != "RECURRENCE-ID" or event.replaces is not none)
        and (property.name is not "DTEND" | "DURATION" or event.length is not none)
    }
}

spec fn item_count(properties: [Property], name: Str) -> Int {
  properties.sum(property => if property.name == name { property.item_count() } else { 0 })
}

fn no_start() -> Unreadable { Unreadable { reason: "It has no start" } }

fn Reader.report(edit self, property: Property, reason: Str, outcome: Str) {
  @problems.push(Problem { line: property.line, message: "{reason}, so {outcome}." })
}

fn Reader.event(edit self, block: Block, method: Method) -> Event {
  claim if succeeds and @problems.is_empty() { is_read_in_full(result, block) }

  if not block.is_complete { fail Unreadable { reason: "Its end is missing" } }

  // The others give only part of an event, or a time that nobody has agreed to.
  if method is not :publish | :request | :cancel {
    fail Unreadable { reason: "This program doesn't follow {method.name.upper_ascii()} messages" }
  }

  var event = Event {
    line: block.line,
    method,
    revision: @revision(block),
    has_all_day_mark: block.find("X-MICROSOFT-CDO-ALLDAYEVENT").map(it => it.keyword() == "TRUE"),
    title: block.find("SUMMARY")?.text(),
    place: block.find("LOCATION")?.text(),
    is_canceled: method is :cancel
      or block.find("STATUS")?.keyword() is some("CANCELLED" | "CANCELED"),
  }

  if block.find("DTSTART") is some(property) {
    event.start = @time(property, property.value)
  } else if block.find("RECURRENCE-ID") is none and method is not :cancel {
    fail no_start()
  }

  all_day.start_on_written_day(edit event, @zones.local)
  for at, property in block.properties {
    invariant if @problems.is_empty() { has_all_of(event, block.properties[..at]) }

    if property.name is "UID" | "DTSTART" | "RECURRENCE-ID" | "SUMMARY" | "LOCATION" | "STATUS"
          | "SEQUENCE"
        and block.find(property.name) is some(first)
        and not property.is_like(first) {
      // Two events look like one if the lines between them are lost.
      @report(property, "The event already has its {property.name}", "this one is ignored")
    } else {
      @add_property(property, edit event)
    }
  }

  event
}

fn Reader.add_property(edit self, property: Property, edit event: Event) {
  claim @problems.size >= old @problems.size
  claim if succeeds and @problems.is_empty() {
    every earlier: List<Property> {
      not has_all_of(old event, earlier) or has_all_of(event, earlier + [property])
    }
  }

  match property.name {
    "STATUS"
        if property.keyword() is not "" | "CONFIRMED" | "TENTATIVE" | "CANCELLED" | "CANCELED" => {
      @report(property, "\"{property.value}\" isn't a status", "it's ignored")
    }
    "ATTENDEE" | "ORGANIZER" => event.guests.push(guest_of(property))
    "DTEND" | "DURATION" => {
      length = @length(event.start, property, property.value) catch e {
        return @report(property, e.reason, "its end is ignored")
      }

      if event.length is some(first) and first.usual_time() != length.usual_time() {
        return @report(property, "The event already has its end", "this one is ignored")
      }

      event.length = length
    }
    "RECURRENCE-ID" => {
      event.replaces = @time(property, property.value)
      range = property.parameter("RANGE") else return
      event.reaches_later = range.equals_no_case_ascii("THISANDFUTURE")
      if not event.reaches_later {
        @report(property, "This program can't change a range of dates", "only its first is changed")
      }
    }
    "EXDATE" => for at, item in property.items() {
      invariant if @problems.is_empty() {
        event.canceled_dates.size == old event.canceled_dates.size + at
      }

      event.canceled_dates.push(@time(property, item)) catch e {
        @report(property, e.reason, "that date isn't canceled")
      }
    }
    "RDATE" => for at, item in property.items() {
      invariant if @problems.is_empty() {
        event.added_dates.size == old event.added_dates.size + at
      }

      event.added_dates.push(@added_date(property, item)) catch e {
        @report(property, e.reason, "that date isn't added")
      }
    }
    "RRULE" if event.recurrence is none => {
      start = event.start else return @report(property, no_start().reason, "this rule is ignored")
      event.recurrence = parse_recurrence(property.value, start.wall) catch e {
        return @report(property, e.reason, "its repeats aren't shown")
      }
    }
    "RRULE" | "EXRULE" => @report(
      property,
      "This program follows only one rule for an event",
      "this {property.name} is ignored",
    )
    else => {}
  }
}

fn Reader.revision(edit self, block: Block) -> Revision {
  var revision = Revision { sequence: 0, modified: none }
  if block.find("SEQUENCE") is some(property) {
    if property.value.trim().to_int() is some(sequence) {
      revision.sequence = sequence
    } else {
      @report(property, "SEQUENCE isn't a number", "it's ignored")
    }
  }

  exported = @stamp(block, "DTSTAMP")
  edited = @stamp(block, "LAST-MODIFIED") else exported else return revision
  revision.modified = Modified { edited, exported: exported else edited }
  revision
}

fn Reader.stamp(edit self, block: Block, name: Str) -> WallTime? {
  property = try block.find(name)
  some(parse_stamp(property.value).wall) catch e {
    @report(property, e.reason, "it's ignored")
    none
  }
}

fn Reader.time(edit self, property: Property, text: Str) -> Time {
  stamp = parse_stamp(text, property.parameter("TZID"))
  zone = match stamp.basis {
    :date | :floating => @zones.local
    :utc => @zones.utc
    :named(name) => @zones.named(name) catch e {
      @report(property, e.reason, "your own is used")
      return Time { line: property.line, wall: stamp.wall, basis: :floating, zone: @zones.local }
    }
  }

  Time { line: property.line, wall: stamp.wall, basis: stamp.basis, zone }
}

// `text` is an end or a duration.
fn Reader.length(edit self, start: Time?, property: Property, text: Str) -> Length {
  length = if text.upper_ascii().has('P') {
    parse_length(text)
  } else {
    length_between(start else fail no_start(), @time(property, text))
  }

  if start?.basis is not some(:date) { return length }

  // Some apps end a one-day event on its own day, and not on the next.
  Length { days: max(length.days + length.time.round_up(24h) / 24h, 1) }
}

fn length_between(start: Time, end: Time) -> Length {
  zone = if end.basis is :floating | :date { start.zone } else { end.zone }
  time = if start.basis is :date {
    end.wall.moment_in(Zone.new_utc()) - start.wall.moment_in(Zone.new_utc())
  } else {
    end.wall.moment_in(zone) - start.moment()
  }

  if time < 0s { fail Unreadable { reason: "It ends before it starts" } }
  Length { time }
}

// Reads a start, which may have a slash and an end or a duration after it.
fn Reader.added_date(edit self, property: Property, text: Str) -> AddedDate {
  (first, rest) = text.cut('/')
  start = @time(property, first)
  AddedDate { start, length: if rest is some(end) { @length(start, property, end) } else { none } }
}

fn guest_of(property: Property) -> Guest {
  value = property.value.trim()
  address = if value.lower_ascii().starts_with("mailto:") {
    value["mailto:".size..]
  } else {
    property.parameter("EMAIL") else if value.has('@') { value } else { "" }
  }

  Guest { name: property.parameter("CN") else "", address }
}

pub fn Revision.is_before(self, other: Revision) -> Bool {
  if @sequence != other.sequence { return @sequence < other.sequence }
  @modified is some(mine) and other.modified is some(theirs) and mine < theirs
}
