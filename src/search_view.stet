// The first screen: a search box, and each series that matches with its last and next dates.
import extra/term_ui as ui
import ./app { App }
import ./archive { Entry }
import ./history
import ./problems_view
import ./rule_words
import ./styles
import ./words

type Field = title | place | last_held | next

const wide_fields: List<Field> = [:title, :place, :last_held, :next]

// A narrow table leaves out places and times of day, to keep room for the titles.
const narrow_fields: List<Field> = [:title, :last_held, :next]
const min_wide_columns = 72

pub fn show(edit app: App) {
  search_box(edit app)
  ui.separator()
  ui.with_size((columns, _) => {
    if app.archive.entries.is_empty() {
      ui.label("These files have no events.")
    } else if app.matches.is_empty() {
      ui.label("Nothing matches.")
    } else {
      match_table(edit app, columns >= min_wide_columns)
    }
  })

  ui.separator()
  ui.column(height: :fixed(2), () => {
    if app.selected_entry() is some(index) { preview(app.archive.entries[index]) }
  })

  escape_help = if app.query.is_empty() { "quit" } else { "clear" }
  problems_view.footer(edit app, "↑↓ choose  Enter open  Ctrl+R dates  Esc {escape_help}")
  if ui.is_pressed(:char('r'), mods: :ctrl) { app.open_dates() }
  if ui.is_pressed(:escape) {
    if app.query.is_empty() { ui.quit() } else { app.search("") }
  }
}

fn search_box(edit app: App) {
  ui.row(gap: 1, () => {
    ui.label("Search:", style: styles.heading)
    var typed = app.query
    if ui.text_input("search", edit typed, placeholder: "title, place or guest") {
      app.open_selected()
    }

    if typed != app.query { app.search(typed) }
    ui.label(
      "{app.matches.size.with_commas()} of {app.archive.entries.size.with_commas()}",
      style: styles.muted,
    )
  })
}

fn match_table(edit app: App, is_wide: Bool) {
  fields = if is_wide { wide_fields } else { narrow_fields }
  columns = fields.map(field => column_of(field, is_wide))
  app.selected = ui.table_list(
    "matches",
    columns,
    app.matches.size,
    app.selected,
    takes_focus: false,
    (row, column) => {
      ui.label(cell_text(app, app.archive.entries[app.matches[row]], fields[column], is_wide))
    },
  )
}

fn column_of(field: Field, is_wide: Bool) -> ui.TableColumn {
  date_width = ui.Length.fixed(if is_wide { 22 } else { 16 })
  match field {
    :title => ui.TableColumn { title: "  Title", width: :weighted(2) }
    :place => ui.TableColumn { title: "Place", width: :weighted(1) }
    :last_held => ui.TableColumn { title: "Last held", width: date_width }
    :next => ui.TableColumn { title: "Next", width: date_width }
  }
}

fn cell_text(app: App, entry: Entry, field: Field, is_wide: Bool) -> Text {
  plan = entry.series.plan
  found = match field {
    :title => return "{marker(entry)} {words.title(plan.details)}"
    :place => return plan.details.place
    :last_held => history.last_held(entry.series, app.now)
    :next if entry.series.is_wholly_canceled() => return "canceled"
    :next => history.next_due(entry.series, app.now)
  }

  if not is_wide and found is some(date) { return words.date(date.span, app.archive.zone) }
  words.start_if_any(found, app.archive.zone)
}

fn marker(entry: Entry) -> Str {
  if entry.has_problems { "!" } else if entry.series.plan.schedule.rule is none { " " } else { "↻" }
}

fn preview(entry: Entry) {
  plan = entry.series.plan
  ui.label(rule_words.describe(plan))
  if entry.has_problems {
    problems_view.warning()
  } else {
    ui.label(words.place_and_guests(plan.details))
  }
}
