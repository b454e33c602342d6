// A period's dates, totaled by title, by place or by guest.
import ./date_list { DateList, ListedDate, are_totals_of }
import ./names { Name }
import ./totals { Totals, seconds_within }

pub table Grouping | label: Str {
  title            | "Title"
  place            | "Place"
  guest            | "Guest"
}

// Its name is spelled as on its first date.
pub data Group { name: Name, totals: Totals }

// Most hours come first, and then names in order.
pub fn groups_of(dates: DateList, grouping: Grouping) -> List<Group> {
  // **Groups add up.** By title or by place, they have all of the dates and hours, once.
  spec from = dates.period.start
  spec to = dates.period.end
  spec rounding = dates.totals.rounding
  claim if grouping is not :guest {
    result.sum(group => group.totals.seconds)
        == dates.items.sum(item => seconds_within(item.occurrence, from, to, rounding))
      and result.sum(group => group.totals.count)
        == dates.items.count(item => not item.occurrence.is_canceled)
  }

  var by_key = Map<Text, Group>()
  for at, item in dates.items {
    invariant every _, group in by_key { group.totals.rounding == rounding }
    invariant if grouping is not :guest {
      by_key.values().sum(group => group.totals.seconds)
          == dates.items[..at].sum(it => seconds_within(it.occurrence, from, to, rounding))
        and by_key.values().sum(group => group.totals.count)
          == dates.items[..at].count(it => not it.occurrence.is_canceled)
    }

    match grouping {
      :title => count_under(edit by_key, item.names.title, item, dates)
      :place => count_under(edit by_key, item.names.place, item, dates)
      :guest => for guest in item.names.guests { count_under(edit by_key, guest, item, dates) }
    }
  }

  var groups = by_key.values()
  groups.sort_by(group => (-group.totals.seconds, group.name.key[..]))
  groups
}

fn count_under(edit by_key: Map<Text, Group>, name: Name, item: ListedDate, dates: DateList) {
  edit group = by_key.get_or_insert_by(name.key, () => Group {
    name,
    totals: Totals.new(dates.totals.rounding),
  })

  group.totals.add(item.occurrence, dates.period.start, dates.period.end)
}

fn is_under(item: ListedDate, grouping: Grouping, key: Str) -> Bool {
  match grouping {
    :title => item.names.title.key == key
    :place => item.names.place.key == key
    :guest => item.names.guests.any(guest => guest.key == key)
  }
}

pub fn dates_under(dates: DateList, grouping: Grouping, name: Name) -> DateList {
  claim are_totals_of(result.totals, result.items, dates.period, dates.totals.rounding)

  items = dates.items.filter(item => is_under(item, grouping, name.key))
  DateList.of(items, dates.period, dates.totals.rounding)
}
