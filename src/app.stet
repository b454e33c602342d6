// The state of the interface, and what the user can do to it. It's copied for every key, so the
// archive is shared.
import ./archive { Archive }
import ./history
import ./series_page { SeriesPage }

pub data App {
  archive: Frozen<Archive>,
  now: Moment,
  query: Text = "",
  // Indexes of the archive's entries, and the position of the selected one among them.
  matches: Frozen<List<Size>>,
  selected: Size = 0,
  series_page: SeriesPage? = none,
}

pub fn App.new(take archive: Archive, now: Moment) -> App {
  App { matches: Frozen.of(archive.search("")), archive: Frozen.of(archive), now }
}

pub fn App.search(edit self, take query: Text) {
  @matches = Frozen.of(@archive.search(query))
  @query = query
  @selected = 0
}

pub fn App.selected_entry(self) -> Size? { @matches.get(@selected) }

pub fn App.open_selected(edit self) {
  entry = @selected_entry() else return
  @series_page = SeriesPage.new(entry, @archive.entries[entry].series, @now)
}

pub fn App.set_time(edit self, now: Moment) {
  @now = now
  if edit @series_page is some(page) {
    page.hours = history.hours(@archive.entries[page.entry].series, now)
  }
}
