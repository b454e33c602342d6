// All of the series in a set of calendar files, and the search through them.
import zone { Zone }
import ./problems { FileProblem }
import ./query { Query, parts_of, search_text }
import ./series { Series }

// `search_text` has every title, place and guest of its dates, without case or accents.
pub data Entry { series: Series, has_problems: Bool, search_text: Text }

pub fn Entry.new(take series: Series, has_problems: Bool) -> Entry {
  var parts = Set<Text>()
  series.each_details(details => {
    for part in parts_of(details) { parts.add(part) }
  })

  Entry { has_problems, search_text: search_text(parts.map(part => part[..])), series }
}

// `zone` is the user's, in which all times are shown.
pub data Archive {
  zone: Frozen<Zone>,
  file_names: List<Text>,
  entries: List<Entry>,
  problems: List<FileProblem>,
}

// The indexes of the entries that have everything typed, on any of their dates.
pub fn Archive.search(self, typed: Str) -> List<Size> {
  query = Query.new(typed)
  var found = List<Size>()
  for index, entry in @entries {
    if query.is_in(entry.search_text) { found.push(index) }
  }

  found
}
