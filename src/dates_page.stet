// Where the user is in the matching dates of a period.
import ./archive { Archive }
import ./date_list { DateList, Item }
import ./period { Period }

pub data DatesPage {
  period: Period,
  dates: Frozen<DateList>,
  // An index of the dates, or 0 if there are none.
  selected: Size = 0,
}

pub fn DatesPage.new(archive: Archive, query: Str, period: Period) -> DatesPage {
  DatesPage { period, dates: Frozen.of(DateList.new(archive, query, period.span(archive.zone))) }
}

pub fn DatesPage.selected_date(self) -> Item? { @dates.items.get(@selected) }
