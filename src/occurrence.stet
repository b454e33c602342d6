// One date of an event, as it really was or will be.
import ./wall { WallTime }

// Either part may be empty.
pub data Guest { name: Text = "", address: Text = "" }

pub data Details { title: Text = "", place: Text = "", guests: List<Guest> = [] }

// `end` is just after the event. An all-day event runs from midnight to midnight in the user's
// zone.
pub data Span { start: Moment, end: Moment, is_all_day: Bool = false } where start <= end

// `to` is just after the period. An event with no length is in the period that it starts in.
pub fn Span.overlaps(self, from: Moment, to: Moment) -> Bool {
  @start < to and (@end > from or @start >= from)
}

// Where an occurrence stands in its series. Both times are on the series' own clock. `original` is
// when it was first planned for, so it identifies the occurrence, and tells apart two that have
// been moved to the same time.
pub data Position { at: WallTime, original: WallTime }
pub Position is Ordered

pub fn Position.unmoved(at: WallTime) -> Position { Position { at, original: at } }

pub data Occurrence {
  position: Position,
  span: Span,
  details: Frozen<Details>,
  is_canceled: Bool = false,
  moved_from: Span? = none,
}
