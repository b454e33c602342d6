// The matching dates of a period, from every series, below their totals.
import unicode
import zone { Zone }
import extra/term_ui as ui
import ./app { App }
import ./dates_page { DatesPage, Prompt, grouping_after }
import ./occurrence { Occurrence }
import ./period { Period }
import ./problems_view
import ./styles
import ./totals { Totals }
import ./totals_view
import ./words

pub fn show(edit app: App, take shown: DatesPage) {
  var page = shown
  heading(page, app.query)
  totals_view.separator(app.rounding)
  ui.with_size((columns, _) => {
    if page.listed().items.is_empty() {
      ui.label("Nothing matches in this period.")
    } else if page.shows_groups() {
      group_rows(edit page, columns - scroll_bar_columns)
    } else {
      date_rows(edit page, app.archive.zone, columns - scroll_bar_columns)
    }
  })

  ui.separator()
  if page.prompt is not none {
    period_prompt(edit page, app)
    app.dates_page = page
    return
  }

  enter_help = if page.shows_groups() { "dates" } else { "day" }
  problems_view.footer(
    edit app,
    "↑↓ row  ←→ step  p period  g group  Enter {enter_help}  Esc back  q quit",
  )
  if ui.is_pressed(:left) { page.step(app.archive, app.query, is_forward: false) }
  if ui.is_pressed(:right) { page.step(app.archive, app.query, is_forward: true) }
  if ui.is_pressed(:char('p')) { page.prompt = Prompt {} }
  if ui.is_pressed(:char('g')) { page.group_by(grouping_after(page.group_list?.grouping)) }
  if page.shows_groups() and ui.is_pressed(:enter) { page.open_selected_group() }
  if page.open_group is not none and ui.is_pressed(:escape) { page.open_group = none }
  app.dates_page = page
  if not shown.shows_groups() and ui.is_pressed(:enter) { app.open_listed_date() }
  if shown.open_group is none and ui.is_pressed(:escape) { app.close_dates() }
  if ui.is_pressed(:char('q')) { ui.quit() }
}

fn heading(page: DatesPage, query: Str) {
  heading_row("Search", if query.is_blank() { "(everything)" } else { query })
  heading_row("Period", period_text(page.period))
  total_row("Total", page.dates.totals)
  list = page.group_list else return
  group =
    page.open_group else return heading_row("Groups", "by {list.grouping.label.lower_ascii()}")
  heading_row(list.grouping.label, group.name.text)
  total_row("", group.dates.totals)
}

// It takes the footer's place, and all of the keys that edit text.
fn period_prompt(edit page: DatesPage, app: App) {
  edit prompt = page.prompt else return
  var is_answered = false
  ui.row(gap: 1, () => {
    ui.label("New period:", style: styles.heading)
    is_answered = ui.text_input("period", edit prompt.typed)
  })

  if prompt.refusal is some(refusal) { ui.text(refusal.reason, style: styles.warning) }
  ui.text("2026, 2026-Q4, 2026-11, 2026-11-17 or two joined by ..", style: styles.muted)
  ui.label("Enter show it  Esc give up", style: styles.muted)
  if is_answered { page.answer_prompt(app.archive, app.query) }
  if ui.is_pressed(:escape) { page.prompt = none }
}

const name_columns = 8
const scroll_bar_columns = 1

fn heading_row(name: Str, text: Str) {
  ui.row(() => {
    ui.label(name, style: styles.muted, width: :fixed(name_columns))
    ui.label(text, style: styles.heading, width: :fill)
  })
}

// It wraps, since a total that's cut off would mislead.
fn total_row(name: Str, totals: Totals) {
  ui.row(() => {
    ui.label(name, style: styles.muted, width: :fixed(name_columns))
    ui.text(words.total_of_dates(totals), style: styles.heading, width: :fill)
  })
}

fn period_text(period: Period) -> Text {
  days = [period.first, period.last].map(date => zone.format("%-d %B %Y", date.start_of_day()))
  if period.first == period.last { days[0] } else { days.join(" to ") }
}

fn date_rows(edit page: DatesPage, local: Zone, columns: Int) {
  dates = page.listed()
  page.selected = ui.list("dates", dates.items.size, page.selected, takes_focus: false, at => {
    found = dates.items[at].occurrence
    ui.column(() => {
      for line in date_lines(found, local, columns) { ui.label(line, style: styles.of(found)) }
    })
  })
}

// A part that doesn't fit goes on the next line, so a long title can't hide that it's canceled.
fn date_lines(found: Occurrence, local: Zone, columns: Int) -> List<Text> {
  var parts: List<Text> = [words.title(found.details)]
  if not found.details.place.is_empty() { parts.push(found.details.place) }
  if words.status(found, local) is some(status) { parts.push(status) }

  var lines = List<Text>()
  var line =
    "{words.date(found.span, local)}  {unicode.pad_end(words.times(found.span, local), 11)}"
  for at, part in parts {
    longer = "{line}{if at == 0 { "  " } else { " · " }}{part}"
    if unicode.display_width(longer) <= columns {
      line = longer
    } else {
      lines.push(replace(edit line, "    {part}"))
    }
  }

  lines + [line]
}

// The totals line up after this much of a name, and go below one that leaves them no room.
const group_name_columns = 20

fn group_rows(edit page: DatesPage, columns: Int) {
  edit list = page.group_list else return
  groups = list.groups
  list.selected = ui.list("groups", groups.size, list.selected, takes_focus: false, at => {
    (name, totals) = (groups[at].name.text, words.total_of_dates(groups[at].totals))
    name_room = columns - totals.size - 2
    ui.column(() => {
      if unicode.display_width(name) <= name_room {
        ui.label("{unicode.pad_end(name, min(group_name_columns, name_room))}  {totals}")
      } else {
        ui.label(name)
        ui.text("    {totals}")
      }
    })
  })
}
