// The title, place and guests that an event gives its dates.
import ./event { Event }
import ./occurrence { Details, Guest }

// What the event leaves out is taken from `usual`.
pub fn details_of(event: Event, usual: Details) -> Details {
  guests = distinct_guests(event.guests)
  Details {
    title: event.title else usual.title,
    place: event.place else usual.place,
    guests: if guests.is_empty() { usual.guests } else { guests },
  }
}

// The organizer is often listed again as an attendee, and may be named only once.
fn distinct_guests(listed: [Guest]) -> List<Guest> {
  named = Set.of(listed.filter(has_name).map(guest => guest.address.lower_ascii()))
  var seen = Set<(Text, Text)>(), guests = List<Guest>()
  for guest in listed {
    address = guest.address.lower_ascii()
    if not has_name(guest) and (address.is_empty() or named.has(address)) { continue }
    if seen.add((if has_name(guest) { guest.name } else { "" }, address)) { guests.push(guest) }
  }

  guests
}

// Some apps give the address again in place of a name.
fn has_name(guest: Guest) -> Bool {
  not guest.name.is_empty() and not guest.name.equals_no_case_ascii(guest.address)
}
