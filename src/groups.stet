// A period's dates, totaled by title, by place or by guest.
import ./date_list { DateList, Item }
import ./names { Name }
import ./occurrence { Span }
import ./totals { Totals }

pub table Grouping | label: Str {
  title            | "Title"
  place            | "Place"
  guest            | "Guest"
}

// Its name is spelled as on its first date.
pub data Group { name: Name, totals: Totals }

// Most hours come first, and then names in order.
pub fn groups_of(dates: DateList, grouping: Grouping) -> List<Group> {
  var by_key = Map<Text, Group>()
  for item in dates.items {
    match grouping {
      :title => count_under(edit by_key, item.names.title, item, dates.period)
      :place => count_under(edit by_key, item.names.place, item, dates.period)
      :guest => for guest in item.names.guests {
        count_under(edit by_key, guest, item, dates.period)
      }
    }
  }

  var groups = by_key.values()
  groups.sort_by(group => (-group.totals.seconds, group.name.key[..]))
  groups
}

fn count_under(edit by_key: Map<Text, Group>, name: Name, item: Item, period: Span) {
  edit group = by_key.get_or_insert_by(name.key, () => Group { name, totals: Totals.new() })
  group.totals.add(item.occurrence, period.start, period.end)
}

fn is_under(item: Item, grouping: Grouping, key: Str) -> Bool {
  match grouping {
    :title => item.names.title.key == key
    :place => item.names.place.key == key
    :guest => item.names.guests.any(guest => guest.key == key)
  }
}

pub fn dates_under(dates: DateList, grouping: Grouping, name: Name) -> DateList {
  DateList.of(dates.items.filter(item => is_under(item, grouping, name.key)), dates.period)
}
