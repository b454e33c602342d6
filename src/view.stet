// Chooses the screen to show.
import extra/term_ui as ui
import ./app { App }
import ./dates_view
import ./day_view
import ./problems_view
import ./search_view
import ./series_view

// This runs again after every key or timer, so the screens change the state only inside a handler,
// such as `if ui.is_pressed(…)`.
pub fn show(edit app: App) {
  ui.column(height: :fill, padding: (1, 0), () => {
    if app.shows_problems {
      problems_view.show(edit app)
    } else if app.day_page is some(day) {
      day_view.show(edit app, day)
    } else if app.series_page is some(page) {
      series_view.show(edit app, page)
    } else if app.dates_page is some(page) {
      dates_view.show(edit app, page)
    } else {
      search_view.show(edit app)
    }
  })
}
