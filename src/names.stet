// The names that a date is sorted by.
import text_search
import unicode
import ./occurrence { Details }

// Names that differ only in case or accents have the same key.
pub data Name { text: Text, key: Text }

fn Name.of(written: Str) -> Name {
  trimmed = unicode.trim(written)
  text = if trimmed.is_empty() { "(none)" } else { trimmed }
  Name { text, key: text_search.fold(text) }
}

pub data Names { title: Name }

pub fn Names.of(details: Details) -> Names { Names { title: Name.of(details.title) } }
