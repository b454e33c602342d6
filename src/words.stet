// How dates, times and an event's details are written on the screens.
import zone { Zone }
import ./occurrence { Details, Guest, Span }

pub fn title(details: Details) -> Text {
  if details.title.is_empty() { "(no title)" } else { details.title }
}

pub fn guests(details: Details) -> Text {
  details.guests.map(guest => guest_name(guest)).join(", ")
}

fn guest_name(guest: Guest) -> Text {
  if guest.name.is_empty() { guest.address } else { guest.name }
}

// Such as "Wed  6 Jan 2027", which lines up in a column.
pub fn date(span: Span, local: Zone) -> Text { local.format("%a %e %b %Y", span.start) }

// The date and, if it has one, the time.
pub fn start(span: Span, local: Zone) -> Text {
  if span.is_all_day {
    date(span, local)
  } else {
    "{date(span, local)} {local.format("%R", span.start)}"
  }
}
