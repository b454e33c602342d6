// One date of an event, as it really was or will be.
import zone { Zone }
import ./wall { WallTime }

// Either part may be empty.
pub data Guest { name: Text = "", address: Text = "" }

pub data Details { title: Text = "", place: Text = "", guests: List<Guest> = [] }

// `end` is just after the event. An all-day event runs from midnight to midnight in the user's
// zone.
pub data Span { start: Moment, end: Moment, is_all_day: Bool = false } where start <= end

// From one time on a zone's clock to another. It's empty if the clocks skip so far that they put
// `to` first.
pub fn Span.on_clock(from: WallTime, to: WallTime, zone: Zone) -> Span {
  start = from.moment_in(zone)
  Span { start, end: max(start, to.moment_in(zone)) }
}

// `to` is just after the period. An event with no length is in the period that it starts in.
pub fn Span.overlaps(self, from: Moment, to: Moment) -> Bool {
  claim result == if @start == @end { from <= @start < to } else { @start < to and from < @end }

  @start < to and (@end > from or @start >= from)
}

// Where an occurrence stands in its series. `original` is when it was first planned for, on the
// series' own clock. It identifies the occurrence, and tells apart two that start together.
pub data Position { start: Moment, original: WallTime }
pub Position is Ordered

// Places to search from, just before and just after the occurrences that start at this moment.
pub fn Position.ahead_of(start: Moment) -> Position {
  Position { start, original: WallTime { day: Int.min_value() } }
}

pub fn Position.behind(start: Moment) -> Position {
  Position { start, original: WallTime { day: Int.max_value() } }
}

pub data Occurrence {
  position: Position,
  span: Span,
  details: Frozen<Details>,
  is_canceled: Bool = false,
  moved_from: Span? = none,
}
