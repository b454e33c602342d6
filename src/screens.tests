// Types at the program's screens, with no terminal.
import extra/term_ui as ui
import extra/tui { Frame }
import ./app { App }
import ./archive { Archive }
import ./helpers { archive_of, today }
import ./totals { Rounding }
import ./view

pub const up = "\x1b[A"
pub const down = "\x1b[B"
pub const right = "\x1b[C"
pub const left = "\x1b[D"
pub const home = "\x1b[H"
pub const end = "\x1b[F"
pub const page_down = "\x1b[6~"
pub const page_up = "\x1b[5~"
pub const ctrl_r = "\x12"
pub const escape = "\x1b"

pub data Screen { app: App, session: ui.Session }

pub fn Screen.new(
  calendar: Str,
  size: (Int, Int) = (80, 24),
  zone: Str = "UTC",
  rounding: Rounding = :exact,
) -> Screen {
  Screen.showing(archive_of(calendar, zone), size, rounding)
}

pub fn Screen.showing(
  take archive: Archive,
  size: (Int, Int) = (80, 24),
  rounding: Rounding = :exact,
) -> Screen {
  var screen = Screen { app: App.new(archive, today(), rounding), session: ui.Session.new(size) }
  _ = screen.frame()
  screen
}

// The screen of the first series, for a user in Berlin.
pub fn opened_in_berlin(events: [Str]) -> Screen {
  var screen = Screen.new(helpers.calendar(events), (100, 30), "Europe/Berlin")
  screen.press("\r")
  screen
}

pub fn Screen.frame(edit self) -> Frame {
  @session.render((edit provider) => with ui.View = edit provider { view.show(edit @app) })
}

pub fn Screen.press(edit self, keys: Str) {
  @session.send_keys(keys)
  _ = @frame()
}

// The rows, with single spaces between their words.
pub fn Screen.rows(edit self) -> List<Text> { @frame().text().lines().map(line => squeezed(line)) }

// The rows between the two lines of a series' screen, or of the Dates screen.
pub fn Screen.dates(edit self) -> List<Text> {
  @rows().split_where(row => row.starts_with("─")).list()[1].filter(row => not row.is_empty())
}

pub fn Screen.shows(edit self, text: Str) -> Bool { @rows().any(row => row.contains(text)) }

pub fn Screen.selection(edit self) -> Text { squeezed(ui.highlighted_text(@frame())) }

fn squeezed(text: Str) -> Text { text.words().list().join(" ") }
