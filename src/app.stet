// The state of the interface, and what the user can do to it. It's copied for every key, so the
// archive is shared.
import ./archive { Archive }

pub data App {
  archive: Frozen<Archive>,
  now: Moment,
  query: Text = "",
  // Indexes of the archive's entries, and the position of the selected one among them.
  matches: Frozen<List<Size>>,
  selected: Size = 0,
}

pub fn App.new(take archive: Archive, now: Moment) -> App {
  App { matches: Frozen.of(archive.search("")), archive: Frozen.of(archive), now }
}

pub fn App.search(edit self, take query: Text) {
  @matches = Frozen.of(@archive.search(query))
  @query = query
  @selected = 0
}

pub fn App.selected_entry(self) -> Size? { @matches.get(@selected) }
