// Lists what couldn't be read in the files, and what was done about it.
import extra/term_ui as ui
import ./app { App }
import ./styles

pub fn show(edit app: App) {
  archive = app.archive
  ui.label("Problems in the files", style: styles.heading)
  ui.separator()
  ui.scroll_list("problems", archive.problems.size, at => {
    found = archive.problems[at]
    ui.text("{archive.file_names[found.file]}, line {found.problem.line}: {found.problem.message}")
  })

  ui.separator()
  ui.label("↑↓ scroll  Esc back  q quit", style: styles.muted)
  if ui.is_pressed(:escape) { app.shows_problems = false }
  if ui.is_pressed(:char('q')) { ui.quit() }
}

// The last row of the other screens. It has their keys, and the way here if there's anything to
// see.
pub fn footer(edit app: App, keys: Str) {
  count = app.archive.problems.size
  ui.row(gap: 2, () => {
    ui.label(keys, style: styles.muted, width: :fill)
    if count > 0 {
      ui.label("Tab {count.with_noun("problem", "problems")}", style: styles.warning)
    }
  })

  if count > 0 and ui.is_pressed(:tab) { app.shows_problems = true }
}

pub fn warning() {
  ui.label("Part of this event couldn't be read, so its dates may be wrong.", style: styles.warning)
}
