// One series: its rule in plain words, its hours, and a list of its dates.
import unicode
import zone { Zone }
import extra/term_ui as ui
import extra/tui { Style }
import ./app { App }
import ./history { Hours }
import ./occurrence { Occurrence }
import ./problems_view
import ./rule_words
import ./series { Series }
import ./series_page { SeriesPage, nearest }
import ./styles
import ./totals_view
import ./words

pub fn show(edit app: App, take shown: SeriesPage) {
  var page = shown
  archive = app.archive
  series = archive.entries[page.entry].series
  last = history.last_held(series, app.now)
  next = history.next_due(series, app.now)

  heading(series)
  if archive.entries[page.entry].has_problems { problems_view.warning() }
  summary(last, next, page.hours, archive.zone)
  totals_view.separator(app.rounding)
  ui.with_size((_, rows) => {
    for position in page.visible(series, rows) {
      found = series.occurrence(position)
      mark = if position == last?.position {
        "last"
      } else if position == next?.position {
        "next"
      } else {
        ""
      }

      style = Style { ..styles.of(found), reverse: position == page.selected }
      ui.row(style: style, () => ui.label("{mark.pad_end(4)}  {row_text(app, series, found)}"))
    }

    handle_keys(edit page, series, app.now, rows)
  })

  ui.separator()
  problems_view.footer(edit app, "↑↓ date  ←→ year  t today  Enter its day  Esc back  q quit")
  app.series_page = page
  if ui.is_pressed(:enter) { app.open_date() }
  if ui.is_pressed(:escape) { app.series_page = none }
  if ui.is_pressed(:char('q')) { ui.quit() }
}

fn heading(series: Series) {
  details = series.plan.details
  ui.label(
    "{words.title(details)}{if series.is_wholly_canceled() { " (canceled)" } else { "" }}",
    style: styles.heading,
  )
  ui.text(rule_words.describe(series.plan))
  about = words.place_and_guests(details)
  if not about.is_empty() { ui.label(about) }
}

// The widths of the summary's columns, before the totals.
const name_columns = 10
const date_columns = 24
const total_name_columns = 8

// The totals are beside the dates if they fit there, and otherwise below them.
fn summary(last: Occurrence?, next: Occurrence?, hours: Hours, local: Zone) {
  dates = [
    ("Last held", words.start_if_any(last, local)),
    ("Next", words.start_if_any(next, local)),
  ]
  totals = [
    ("So far", words.total_of_dates(hours.so_far)),
    ("To come", if hours.to_come is some(later) { words.total_of_dates(later) } else { "no end" }),
  ]
  ui.with_size(height: :fit, (columns, _) => {
    room = columns - name_columns - date_columns - total_name_columns
    fits_beside = totals.all(((_, text)) => text.char_count() <= room)
    for at, (name, text) in dates {
      ui.row(() => {
        summary_cell(name, name_columns, text, :fixed(date_columns))
        if fits_beside {
          summary_cell(totals[at].0, total_name_columns, totals[at].1, :fill)
        }
      })
    }

    if not fits_beside {
      for (name, text) in totals { ui.row(() => summary_cell(name, name_columns, text, :fill)) }
    }
  })
}

fn summary_cell(name: Str, name_width: Size, text: Str, width: ui.Length) {
  ui.label(name, style: styles.muted, width: :fixed(name_width))
  ui.text(text, width: width)
}

// The date and time, and then whatever sets this date apart from the usual ones.
fn row_text(app: App, series: Series, found: Occurrence) -> Text {
  local = app.archive.zone
  usual = series.plan.details
  var notes = List<Text>()
  if words.status(found, local) is some(status) { notes.push(status) }
  if not series.plan.has(found.position.original) { notes.push("extra date") }
  if found.details.title != usual.title { notes.push(words.title(found.details)) }
  if found.details.place != usual.place and not found.details.place.is_empty() {
    notes.push(found.details.place)
  }

  if found.details.guests != usual.guests { notes.push("with {words.guests(found.details)}") }
  "{words.date(found.span, local)}  {unicode.pad_end(words.times(found.span, local), 11)}  {notes.join(" · ")}"
}

fn handle_keys(edit page: SeriesPage, series: Series, now: Moment, rows: Size) {
  if ui.is_pressed(:up) { page.step(series, -1, rows) }
  if ui.is_pressed(:down) { page.step(series, 1, rows) }
  if ui.is_pressed(:page_up) { page.step(series, -rows, rows) }
  if ui.is_pressed(:page_down) { page.step(series, rows, rows) }
  if ui.is_pressed(:left) { page.jump_year(series, is_forward: false) }
  if ui.is_pressed(:right) { page.jump_year(series, is_forward: true) }
  if ui.is_pressed(:home) { page.jump_to(series.first()) }
  if series.plan.schedule.limit is not :endless and ui.is_pressed(:end) {
    page.jump_to(series.last())
  }

  if ui.is_pressed(:char('t')) { page.jump_to(nearest(series, now)) }
}
