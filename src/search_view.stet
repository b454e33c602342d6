// The first screen: a search box, and each series that matches with its last and next dates.
import extra/term_ui as ui
import ./app { App }
import ./archive { Entry }
import ./history
import ./problems_view
import ./rule_words
import ./styles
import ./words

const columns = [
  ui.TableColumn { title: "Title", width: :weighted(2) },
  ui.TableColumn { title: "Place", width: :weighted(1) },
  ui.TableColumn { title: "Last held", width: :fixed(22) },
  ui.TableColumn { title: "Next", width: :fixed(21) },
]

pub fn show(edit app: App) {
  search_box(edit app)
  ui.separator()
  if app.matches.is_empty() {
    ui.label(
      if app.archive.entries.is_empty() {
        "These files have no events."
      } else {
        "Nothing matches."
      }
    )
    ui.spacer()
  } else {
    app.selected = ui.table_list(
      "matches",
      columns,
      app.matches.size,
      app.selected,
      takes_focus: false,
      (row, column) => {
        ui.label(cell_text(app, app.archive.entries[app.matches[row]], column))
      },
    )
  }

  ui.separator()
  ui.column(height: :fixed(2), () => {
    if app.selected_entry() is some(index) { preview(app.archive.entries[index]) }
  })

  if app.query.is_empty() {
    if ui.is_pressed(:escape) { ui.quit() }
  } else if ui.is_pressed(:escape) {
    app.search("")
  }

  problems_view.footer(
    edit app,
    "↑↓ choose  Enter open  Esc {if app.query.is_empty() { "quit" } else { "clear" }}",
  )
}

fn search_box(edit app: App) {
  ui.row(gap: 1, () => {
    ui.label("Search:", style: styles.heading)
    var typed = app.query
    if ui.text_input("search", edit typed, placeholder: "title, place or guest") {
      app.open_selected()
    }

    if typed != app.query { app.search(typed) }
    ui.label(
      "{app.matches.size.with_commas()} of {app.archive.entries.size.with_commas()}",
      style: styles.muted,
    )
  })
}

fn cell_text(app: App, entry: Entry, column: Size) -> Text {
  plan = entry.series.plan
  match column {
    0 => "{marker(entry)} {words.title(plan.details)}"
    1 => plan.details.place
    2 => words.start_if_any(history.last_held(entry.series, app.now), app.archive.zone)
    _ if plan.is_canceled => "canceled"
    else => words.start_if_any(history.next_due(entry.series, app.now), app.archive.zone)
  }
}

fn marker(entry: Entry) -> Str {
  if entry.has_problems { "!" } else if entry.series.plan.schedule.rule is none { " " } else { "↻" }
}

fn preview(entry: Entry) {
  plan = entry.series.plan
  ui.label(rule_words.describe(plan))
  if entry.has_problems {
    problems_view.warning()
  } else {
    ui.label(words.place_and_guests(plan.details))
  }
}
