// The names that a date is sorted and grouped by.
import text_search
import unicode
import ./occurrence { Details, Guest }

// Names that differ only in case or accents have the same key.
pub data Name { text: Text, key: Text }

fn Name.of(written: Str) -> Name {
  trimmed = unicode.trim(written)
  text = if trimmed.is_empty() { "(none)" } else { trimmed }
  Name { text, key: text_search.fold(text) }
}

// `guests` has each key once, and is "(none)" if there are no guests.
pub type Names {
  pub readonly title: Name,
  pub readonly place: Name,
  pub readonly guests: List<Name>,
}

pub fn Names.of(details: Details) -> Names {
  var keys = Set<Text>(), guests = List<Name>()
  for guest in details.guests {
    name = known_by(guest) else continue
    if keys.add(name.key) { guests.push(name) }
  }

  if guests.is_empty() { guests.push(Name.of("")) }
  Names { title: Name.of(details.title), place: Name.of(details.place), guests }
}

fn known_by(guest: Guest) -> Name? {
  Name.of(
    try [guest.name[..], guest.address[..]].first_where(it => not unicode.trim(it).is_empty())
  )
}
