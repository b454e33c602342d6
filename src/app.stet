// The state of the interface, and what the user can do to it. It's copied for every key, so the
// archive is shared.
import ./agenda { Agenda }
import ./archive { Archive }
import ./dates_page { DatesPage }
import ./history
import ./occurrence { Position }
import ./period { Period }
import ./series_page { SeriesPage }
import ./totals { Rounding }

// `selected` is an index of the agenda's items, or 0 if it has none.
pub data DayPage { agenda: Frozen<Agenda>, selected: Size }

// Each screen covers those before it: the search, a period's dates, a series, a day and the
// problems.
pub data App {
  archive: Frozen<Archive>,
  now: Moment,
  rounding: Rounding,
  query: Text = "",
  // Indexes of the archive's entries, and the position of the selected one among them.
  matches: Frozen<List<Size>>,
  selected: Size = 0,
  // The period that the dates were last closed on.
  last_period: Period? = none,
  dates_page: DatesPage? = none,
  series_page: SeriesPage? = none,
  day_page: DayPage? = none,
  shows_problems: Bool = false,
}

pub fn App.new(take archive: Archive, now: Moment, rounding: Rounding) -> App {
  App { matches: Frozen.of(archive.search("")), archive: Frozen.of(archive), now, rounding }
}

pub fn App.search(edit self, take query: Text) {
  @matches = Frozen.of(@archive.search(query))
  @query = query
  @selected = 0
}

pub fn App.selected_entry(self) -> Size? { @matches.get(@selected) }

pub fn App.open_selected(edit self) {
  entry = @selected_entry() else return
  @series_page = SeriesPage.new(entry, @archive.entries[entry].series, @now, @rounding)
}

pub fn App.open_dates(edit self) {
  period = @last_period else Period.month_of(@archive.zone.to_local(@now).date)
  @dates_page = DatesPage.new(@archive, @query, period, @rounding)
}

pub fn App.close_dates(edit self) {
  page = @dates_page.take() else return
  @last_period = page.period
}

pub fn App.open_listed_date(edit self) {
  item = @dates_page?.selected_date() else return
  @open_day(item.entry, item.occurrence.position)
}

pub fn App.open_date(edit self) {
  page = @series_page else return
  @open_day(page.entry, page.selected)
}

// Opens the day on which this date starts, with it selected.
fn App.open_day(edit self, entry: Size, position: Position) {
  agenda = Agenda.new(@archive, @archive.zone.to_local(position.start).date, @rounding)

  // It's missing only if the user's zone puts it outside the years 0 to 9999.
  selected = agenda.items.find_where(
    item => item.entry == entry and item.occurrence.position == position
  ) else 0
  @day_page = DayPage { agenda: Frozen.of(agenda), selected }
}

pub fn App.step_event(edit self, steps: Int) {
  edit page = @day_page else return
  if 0 <= page.selected + steps < page.agenda.items.size { page.selected += steps }
}

pub fn App.step_day(edit self, days: Int) {
  date = @day_page?.agenda.date.plus_days(days) else return
  @day_page = DayPage { agenda: Frozen.of(Agenda.new(@archive, date, @rounding)), selected: 0 }
}

// Leaves the day for the series of its selected event, at that date.
pub fn App.open_event(edit self) {
  day = @day_page else return
  item = day.agenda.items.get(day.selected) else return
  var page = SeriesPage.new(item.entry, @archive.entries[item.entry].series, @now, @rounding)
  page.jump_to(item.occurrence.position)
  @series_page = page
  @day_page = none
}

pub fn App.set_time(edit self, now: Moment) {
  @now = now
  if edit @series_page is some(page) {
    page.hours = history.hours(@archive.entries[page.entry].series, now, @rounding)
  }
}
