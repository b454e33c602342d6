// How dates, times and an event's details are written on the screens.
import zone { Zone }
import ./occurrence { Details, Guest, Occurrence, Span }
import ./totals { Totals }

pub fn title(details: Details) -> Text {
  if details.title.is_empty() { "(no title)" } else { details.title }
}

pub fn guests(details: Details) -> Text {
  details.guests.map(guest => guest_name(guest)).join(", ")
}

fn guest_name(guest: Guest) -> Text {
  if guest.name.is_empty() { guest.address } else { guest.name }
}

// Such as "Wed  6 Jan 2027", which lines up in a column.
pub fn date(span: Span, local: Zone) -> Text { local.format("%a %e %b %Y", span.start) }

// The date and, if it has one, the time.
pub fn start(span: Span, local: Zone) -> Text {
  if span.is_all_day {
    date(span, local)
  } else {
    "{date(span, local)} {local.format("%R", span.start)}"
  }
}

pub fn start_if_any(occurrence: Occurrence?, local: Zone) -> Text {
  if occurrence is some(found) { start(found.span, local) } else { "–" }
}

// Such as "09:00–10:30", with the date of the end if that's on a later day.
pub fn times(span: Span, local: Zone) -> Text {
  from = local.format("%R", span.start)
  if span.start == span.end { return from }

  // An event that ends at midnight isn't on the day that starts then.
  final_second = span.end - 1s
  is_one_day = local.to_local(final_second).date == local.to_local(span.start).date
  if span.is_all_day {
    return if is_one_day {
      "all day"
    } else {
      "all day, to {local.format("%a %-d %b", final_second)}"
    }
  }

  "{from}–{local.format(if is_one_day { "%R" } else { "%R %a %-d %b" }, span.end)}"
}

// None if it's as planned.
pub fn status(occurrence: Occurrence, local: Zone) -> Text? {
  if occurrence.is_canceled { return "canceled" }
  "moved from {start(try occurrence.moved_from, local).replace("  ", " ")}"
}

// Such as "7 dates, 10 h 30 min (+2 canceled)".
pub fn total_of_dates(sum: Totals) -> Text { total(sum, "date", "dates") }

pub fn total_of_events(sum: Totals) -> Text { total(sum, "event", "events") }

fn total(sum: Totals, one: Str, several: Str) -> Text {
  noun = if sum.count == 1 { one } else { several }
  var text = "{sum.count.with_commas()} {noun}, {hours_and_minutes(sum.seconds)}"
  if sum.canceled > 0 { text.add(" (+{sum.canceled.with_commas()} canceled)") }
  text
}

fn hours_and_minutes(seconds: Int) -> Text {
  (hours, minutes) = (seconds / 3600, seconds / 60 % 60)
  if minutes == 0 { return "{hours.with_commas()} h" }
  if hours == 0 { "{minutes} min" } else { "{hours.with_commas()} h {minutes} min" }
}

// Empty if there's neither.
pub fn place_and_guests(details: Details) -> Text {
  if details.guests.is_empty() { return details.place }
  if details.place.is_empty() {
    "With {guests(details)}"
  } else {
    "{details.place}, with {guests(details)}"
  }
}
