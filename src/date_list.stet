// The dates of every series that match a search and touch a period, with their totals.
import ./archive { Archive }
import ./names { Names }
import ./occurrence { Details, Occurrence, Span }
import ./query { Query, parts_of, search_text }
import ./totals { Totals }

// `entry` is an index of the archive's entries.
pub data Item { entry: Size, occurrence: Occurrence, names: Frozen<Names> }

// The items are in order of start and then title. Only their hours within `period` count.
pub data DateList { period: Span, items: List<Item>, totals: Totals }

pub fn DateList.new(archive: Archive, typed: Str, period: Span) -> DateList {
  query = Query.new(typed)
  var items = List<Item>()
  for index in archive.search(typed) {
    // A series' dates mostly have the same details, so those are only looked at when they change.
    var seen: (Frozen<Details>, Frozen<Names>?)? = none
    var dates = archive.entries[index].series.between(period.start, period.end)
    while dates.next() is some(occurrence) {
      if not (seen is some((details, _)) and details == occurrence.details) {
        seen = (occurrence.details, names_if_matching(occurrence.details, query))
      }

      if seen is some((_, some(names))) { items.push(Item { entry: index, occurrence, names }) }
    }
  }

  items.sort_by(item => (item.occurrence.span.start, item.names.title.key[..]))
  DateList.of(items, period)
}

fn names_if_matching(details: Details, query: Query) -> Frozen<Names>? {
  if query.is_in(search_text(parts_of(details))) { Frozen.of(Names.of(details)) } else { none }
}

pub fn DateList.of(take items: List<Item>, period: Span) -> DateList {
  var totals = Totals.new()
  for item in items { totals.add(item.occurrence, period.start, period.end) }
  DateList { period, items, totals }
}
