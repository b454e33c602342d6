// Everything that's on one day, laid out in rows and lanes.
import time { Date }
import zone { Zone }
import ./archive { Archive, Entry }
import ./lanes { Extent, Slot, arrange }
import ./occurrence { Occurrence, Position, Span }
import ./rows { Row, are_at_once, first_row, is_in_order, rows_and_extents }
import ./totals { Rounding, Totals, seconds_within }
import ./wall { WallTime }

// `entry` is an index of the archive's entries.
pub data PlacedEvent { entry: Size, occurrence: Occurrence, extent: Extent, slot: Slot }

// The items are in the order of their rows.
pub data Agenda { date: Date, rows: List<Row>, items: List<PlacedEvent>, totals: Totals }

// These hours have rows even if they're empty. The others do if an event comes that early or late.
const office_opens = 8 * 3600
const office_closes = 18 * 3600

pub fn Agenda.new(archive: Archive, date: Date, rounding: Rounding) -> Agenda {
  spec from = WallTime { day: date.day_number() }.moment_in(archive.zone)
  spec to = max(from, WallTime { day: date.day_number() + 1 }.moment_in(archive.zone))

  // **The whole day.** It has each date of each series that touches the day, exactly once.
  claim is_all_of(
    result.items.map(item => (item.entry, item.occurrence)),
    archive.entries,
    from,
    to,
  )

  // Its hours are those that fall within it, of the events that aren't canceled.
  claim result.totals.rounding == rounding
  claim result.totals.count == result.items.count(item => not item.occurrence.is_canceled)
  claim result.totals.canceled == result.items.count(item => item.occurrence.is_canceled)
  claim result.totals.seconds
    == result.items.sum(item => seconds_within(item.occurrence, from, to, rounding))

  // Each event is drawn from the row that has its start, on rows that the day has.
  claim every item in result.items {
    item.extent.bottom <= result.rows.size
      and result.rows[item.extent.top] == first_row(item.occurrence.span, from)
  }

  // Events that overlap share a row, and events that share a row are side by side.
  claim every j, later in result.items {
    every earlier in result.items[..j] {
      if are_at_once(earlier.occurrence.span, later.occurrence.span) {
        earlier.extent.shares_a_row(later.extent)
      }
    }
  }

  claim every item in result.items { item.slot.lane < item.slot.lane_count }
  claim every j, later in result.items {
    every earlier in result.items[..j] {
      if earlier.extent.shares_a_row(later.extent) { earlier.slot.is_beside(later.slot) }
    }
  }

  midnight = WallTime { day: date.day_number() }
  day = Span.on_clock(midnight, midnight.plus_days(1), archive.zone)
  office_hours = Span.on_clock(
    WallTime { ..midnight, second: office_opens },
    WallTime { ..midnight, second: office_closes },
    archive.zone,
  )

  found = occurrences_on(archive, day)
  (rows, extents) = rows_and_extents(found.map(((_, it)) => it.span), day, office_hours)
  slots = arrange(extents)
  prove day.start == from and day.end == to
  var items = List<PlacedEvent>(), totals = Totals.new(rounding)
  for at, (entry, occurrence) in found {
    invariant items.size == at and totals.rounding == rounding
    invariant totals.seconds
      == items.sum(item => seconds_within(item.occurrence, from, to, rounding))
    invariant every i, item in items {
      (item.entry, item.occurrence) == found[i]
        and item.extent == extents[i]
        and item.slot == slots[i]
    }

    spec before = totals.seconds
    totals.add(occurrence, day.start, day.end)
    prove totals.seconds == before + seconds_within(occurrence, from, to, rounding)
    items.push(PlacedEvent { entry, occurrence, extent: extents[at], slot: slots[at] })
  }

  prove items.map(item => (item.entry, item.occurrence)) == found
  Agenda { date, rows, items, totals }
}

// Whether `found` has each of the entries' occurrences in the period exactly once, with its entry's
// index, and nothing else.
spec fn is_all_of(found: [(Size, Occurrence)], entries: [Entry], from: Moment, to: Moment) -> Bool {
  (every (index, it) in found {
    index < entries.size and entries[index].series.has_between(it, from, to)
  })
    and found.all_distinct(((index, it)) => (index, it.position.original))
    and every index, entry in entries {
      every position: Position {
        if entry.series.lists(position)
            and entry.series.span_at(position.original).overlaps(from, to) {
          any pair in found { pair.0 == index and pair.1.position == position }
        }
      }
    }
}

// All-day events come first, and then the others by their start, with longer ones first.
fn occurrences_on(archive: Archive, day: Span) -> List<(Size, Occurrence)> {
  claim is_all_of(result, archive.entries, day.start, day.end)
  claim is_in_order(result.map(((_, it)) => it.span))

  var found = List<(Size, Occurrence)>()
  for index, entry in archive.entries {
    invariant is_all_of(found, archive.entries[..index], day.start, day.end)

    spec earlier = found
    var dates = entry.series.between(day.start, day.end)
    while dates.next() is some(occurrence) {
      invariant found.size == earlier.size + dates.given.size
      invariant every i, pair in earlier { found[i] == pair }
      invariant every i, it in dates.given { found[earlier.size + i] == (index, it) }

      found.push((index, occurrence))
    }
  }

  found.sort_by(
    ((_, it)) => (
      not it.span.is_all_day,
      it.span.start,
      it.is_canceled,
      it.span.start - it.span.end,
    )
  )
  found
}
