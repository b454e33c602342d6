// One series: its rule in plain words, its hours, and a list of its dates.
import unicode
import extra/term_ui as ui
import extra/tui { Style }
import ./app { App }
import ./history
import ./occurrence { Occurrence }
import ./problems_view
import ./rule_words
import ./series { Series }
import ./series_page { SeriesPage, nearest }
import ./styles
import ./totals { Totals }
import ./words

pub fn show(edit app: App, take shown: SeriesPage) {
  var page = shown
  archive = app.archive
  series = archive.entries[page.entry].series
  last = history.last_held(series, app.now)
  next = history.next_due(series, app.now)

  heading(series)
  if archive.entries[page.entry].has_problems { problems_view.warning() }
  summary_line(
    "Last held",
    words.start_if_any(last, archive.zone),
    "So far",
    totals_text(page.hours.so_far),
  )
  summary_line(
    "Next",
    words.start_if_any(next, archive.zone),
    "To come",
    if page.hours.to_come is some(totals) { totals_text(totals) } else { "no end" },
  )
  ui.separator()
  ui.with_size((_, rows) => {
    for position in page.visible(series, rows) {
      found = series.occurrence(position)
      mark = if position == last?.position {
        "last"
      } else if position == next?.position {
        "next"
      } else {
        ""
      }

      style = Style { ..styles.of(found), reverse: position == page.selected }
      ui.row(style: style, () => ui.label("{mark.pad_end(4)}  {row_text(app, series, found)}"))
    }

    handle_keys(edit page, series, app.now, rows)
  })

  ui.separator()
  problems_view.footer(edit app, "↑↓ date  ←→ year  t today  Enter its day  Esc back  q quit")
  app.series_page = page
  if ui.is_pressed(:enter) { app.open_date() }
  if ui.is_pressed(:escape) { app.series_page = none }
  if ui.is_pressed(:char('q')) { ui.quit() }
}

fn heading(series: Series) {
  details = series.plan.details
  ui.label(
    "{words.title(details)}{if series.plan.is_canceled { " (canceled)" } else { "" }}",
    style: styles.heading,
  )
  ui.text(rule_words.describe(series.plan))
  about = words.place_and_guests(details)
  if not about.is_empty() { ui.label(about) }
}

fn summary_line(first_name: Str, first: Str, second_name: Str, second: Str) {
  ui.row(() => {
    ui.label(first_name, style: styles.muted, width: :fixed(10))
    ui.label(first, width: :fixed(24))
    ui.label(second_name, style: styles.muted, width: :fixed(8))
    ui.label(second)
  })
}

fn totals_text(totals: Totals) -> Text { words.total_hours(totals, "date", "dates") }

// The date and time, and then whatever sets this date apart from the usual ones.
fn row_text(app: App, series: Series, found: Occurrence) -> Text {
  local = app.archive.zone
  usual = series.plan.details
  var notes = List<Text>()
  if words.status(found, local) is some(status) { notes.push(status) }
  if not series.plan.has(found.position.original) { notes.push("extra date") }
  if found.details.title != usual.title { notes.push(words.title(found.details)) }
  if found.details.place != usual.place and not found.details.place.is_empty() {
    notes.push(found.details.place)
  }

  if found.details.guests != usual.guests { notes.push("with {words.guests(found.details)}") }
  "{words.date(found.span, local)}  {unicode.pad_end(words.times(found.span, local), 11)}  {notes.join(" · ")}"
}

fn handle_keys(edit page: SeriesPage, series: Series, now: Moment, rows: Size) {
  if ui.is_pressed(:up) { page.step(series, -1, rows) }
  if ui.is_pressed(:down) { page.step(series, 1, rows) }
  if ui.is_pressed(:page_up) { page.step(series, -rows, rows) }
  if ui.is_pressed(:page_down) { page.step(series, rows, rows) }
  if ui.is_pressed(:left) { page.jump_year_back(series) }
  if ui.is_pressed(:right) { page.jump_year_on(series) }
  if ui.is_pressed(:home) { page.jump_to(series.first()) }
  if series.plan.schedule.limit is not :endless and ui.is_pressed(:end) {
    page.jump_to(series.last())
  }

  if ui.is_pressed(:char('t')) { page.jump_to(nearest(series, now)) }
}
