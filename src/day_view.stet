// One whole day, with the details of the selected event below it.
import zone { Zone }
import extra/term_ui as ui
import ./agenda { Agenda }
import ./app { App, DayPage }
import ./occurrence { Occurrence }
import ./problems_view
import ./styles
import ./timeline
import ./totals_view
import ./words

pub fn show(edit app: App, page: DayPage) {
  local = app.archive.zone
  agenda = page.agenda
  heading(agenda)
  totals_view.separator(app.rounding)
  ui.canvas((edit frame) => timeline.draw(edit frame, agenda, page.selected, local))
  ui.separator()
  ui.column(height: :fixed(2), () => {
    if agenda.items.get(page.selected) is some(item) {
      details(item.occurrence, local)
    } else {
      ui.label("Nothing is on this day.")
    }
  })

  problems_view.footer(edit app, "↑↓ event  ←→ day  Enter its series  Esc back  q quit")

  if ui.is_pressed(:up) { app.step_event(-1) }
  if ui.is_pressed(:down) { app.step_event(1) }
  if ui.is_pressed(:left) { app.step_day(-1) }
  if ui.is_pressed(:right) { app.step_day(1) }
  if ui.is_pressed(:enter) { app.open_event() }
  if ui.is_pressed(:escape) { app.day_page = none }
  if ui.is_pressed(:char('q')) { ui.quit() }
}

const heading_gap = 3

// The total goes below the date if it doesn't fit beside it, so that neither is cut off.
fn heading(agenda: Agenda) {
  date = zone.format("%A %-d %B %Y", agenda.date.start_of_day())
  total = words.total_of_events(agenda.totals)
  ui.with_size(height: :fit, (columns, _) => {
    is_beside = date.size + heading_gap + total.size <= columns
    ui.row(gap: heading_gap, () => {
      ui.label(date, style: styles.heading)
      if is_beside { ui.label(total) }
    })

    if not is_beside { ui.text(total) }
  })
}

fn details(found: Occurrence, local: Zone) {
  var parts: List<Text> = [words.title(found.details), words.times(found.span, local)]
  if words.status(found, local) is some(status) { parts.push(status) }
  ui.label(parts.join(" · "), style: styles.heading)
  ui.label(words.place_and_guests(found.details))
}
