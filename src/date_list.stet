// The dates of every series that match a search and touch a period, with their totals.
import ./archive { Archive, Entry }
import ./names { Names }
import ./occurrence { Details, Occurrence, Position, Span }
import ./query { Query, parts_of, search_text }
import ./series { Series }
import ./totals { Rounding, Totals, seconds_within }

// `entry` is an index of the archive's entries.
pub data ListedDate { entry: Size, occurrence: Occurrence, names: Frozen<Names> }

// The items are in order of start and then title. Only their hours within `period` count.
pub data DateList { period: Span, items: List<ListedDate>, totals: Totals }

pub fn DateList.new(archive: Archive, typed: Str, period: Span, rounding: Rounding) -> DateList {
  // **Each matching date once,** where browsing its series has it, and nothing else.
  claim if Query.new(typed) returns query {
    is_all_of(result.items, archive.entries, query, period)
  }

  claim every j, later in result.items {
    every earlier in result.items[..j] {
      earlier.occurrence.span.start <= later.occurrence.span.start
    }
  }

  claim result.period == period and are_totals_of(result.totals, result.items, period, rounding)

  query = Query.new(typed)
  var items = List<ListedDate>()
  for index, entry in archive.entries {
    invariant is_all_of(items, archive.entries[..index], query, period)

    if query.is_in(entry.search_text) { items.append(items_of(index, entry.series, query, period)) }
  }

  items.sort_by(item => (item.occurrence.span.start, item.names.title.key[..]))
  DateList.of(items, period, rounding)
}

spec fn is_wanted(series: Series, position: Position, query: Query, period: Span) -> Bool {
  series.lists(position)
    and series.span_at(position.original).overlaps(period.start, period.end)
    and matches(series.details_at(position.original), query)
}

spec fn is_date_of(item: ListedDate, series: Series, query: Query, period: Span) -> Bool {
  series.has_between(item.occurrence, period.start, period.end)
    and matches(series.details_at(item.occurrence.position.original), query)
}

// Only the series that the search finds have to be looked at.
spec fn is_all_of(items: [ListedDate], entries: [Entry], query: Query, period: Span) -> Bool {
  (every item in items {
    item.entry < entries.size and is_date_of(item, entries[item.entry].series, query, period)
  })
    and items.all_distinct(item => (item.entry, item.occurrence.position.original))
    and every index, entry in entries {
      every position: Position {
        if query.is_in(entry.search_text) and is_wanted(entry.series, position, query, period) {
          any item in items { item.entry == index and item.occurrence.position == position }
        }
      }
    }
}

fn items_of(entry: Size, series: Series, query: Query, period: Span) -> List<ListedDate> {
  claim every item in result {
    item.entry == entry and is_date_of(item, series, query, period)
  }

  claim result.all_distinct(item => item.occurrence.position.original)
  claim every position: Position {
    if is_wanted(series, position, query, period) {
      any item in result { item.occurrence.position == position }
    }
  }

  // A series' dates mostly have the same details, so those are only looked at when they change.
  var seen: (Frozen<Details>, Frozen<Names>?)? = none
  var items = List<ListedDate>(), dates = series.between(period.start, period.end)
  while dates.next() is some(occurrence) {
    invariant if seen is some((details, names)) { (names is not none) == matches(details, query) }
    invariant every item in items {
      item.entry == entry
        and is_date_of(item, series, query, period)
        and dates.given.has(item.occurrence)
    }

    invariant items.all_distinct(item => item.occurrence.position.original)
    invariant every found in dates.given {
      if matches(found.details, query) {
        any item in items { item.occurrence.position == found.position }
      }
    }

    if not (seen is some((details, _)) and details == occurrence.details) {
      seen = (occurrence.details, names_if_matching(occurrence.details, query))
    }

    if seen is some((_, some(names))) { items.push(ListedDate { entry, occurrence, names }) }
  }

  items
}

fn matches(details: Details, query: Query) -> Bool { query.is_in(search_text(parts_of(details))) }

fn names_if_matching(details: Details, query: Query) -> Frozen<Names>? {
  claim (result is not none) == matches(details, query)

  if matches(details, query) { Frozen.of(Names.of(details)) } else { none }
}

pub spec fn are_totals_of(
  totals: Totals,
  items: [ListedDate],
  period: Span,
  rounding: Rounding,
) -> Bool {
  totals.rounding == rounding
    and totals.count == items.count(item => not item.occurrence.is_canceled)
    and totals.canceled == items.count(item => item.occurrence.is_canceled)
    and totals.seconds
      == items.sum(item => seconds_within(item.occurrence, period.start, period.end, rounding))
}

pub fn DateList.of(take items: List<ListedDate>, period: Span, rounding: Rounding) -> DateList {
  claim identical(result.items, old items) and result.period == period
  claim are_totals_of(result.totals, result.items, period, rounding)

  var totals = Totals.new(rounding)
  for item in items { totals.add(item.occurrence, period.start, period.end) }

  DateList { period, items, totals }
}
