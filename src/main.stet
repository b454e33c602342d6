// calendars [--round MINUTES] FILE...
//
// Loads exported calendars, and browses them on the terminal until the user quits.
import cli
import io
import screen_io { ScreenIo }
import system
import terminal
import zone
import extra/term_ui as ui
import ./app { App }
import ./archive { Archive }
import ./loader { Loader }
import ./totals { Minutes, Rounding }
import ./view

// Searches iCalendar (.ics) files, and opens each repeating event into its real dates.
data Options {
  round: Minutes?,  // in totals, round each date up to a multiple of MINUTES
  files: Files,     // the calendars, of which there has to be at least one
}

// With its own message, this is checked in its field's turn, and not before all the values. So a
// file that was taken for the minutes is blamed on --round.
type Files = List<cli.File> where it.size > 0, "a file is needed"

Options is cli.Cli { files as "FILE", round as "--round MINUTES" }

type Failure { message: LogLine }

// How long the program has to finish after a signal such as SIGTERM.
const time_to_stop = 5s

// How often "last" and "next" catch up with the clock.
const clock_interval = 1m

fn load(files: [cli.File]) -> Archive {
  local = zone.local(system.time_zone()) catch e { fail Failure { message: "{e}" } }
  var loader = Loader.new(local)
  for file in files {
    contents = io.read(file.path()) catch e { fail Failure { message: "{e}" } }
    loader.add_file(file.text(), contents) catch _ {
      fail Failure { message: "{file} isn't an iCalendar (.ics) file" }
    }
  }

  loader.finish(Clock.now())
}

// Takes over the terminal, runs the view until it ends, and then puts the terminal back.
fn run_on_screen(edit app: App) -> ui.Ending {
  (ending, received) = terminal.full_screen(time_to_stop, screen => with ScreenIo = screen.io() {
    ui.run(edit app, (edit draft, edit provider) => with ui.View = edit provider {
      if ui.every("clock", clock_interval) { draft.set_time(Clock.now()) }
      view.show(edit draft)
    })
  })

  // If a signal stopped the program, it exits by that signal once main has returned.
  if received is some(signal) { Signals.exit_with_signal(signal) }
  ending
}

fn main() -> u8 {
  options = cli.read<Options>("calendars") catch e { return cli.report(e) }
  archive = load(options.files) catch e { return io.report(1, "calendars: {e.message}") }
  rounding: Rounding = if options.round is some(minutes) { :up_to(minutes) } else { :exact }
  var app = App.new(archive, Clock.now(), rounding)
  ending = run_on_screen(edit app) catch e {
    return io.report(1, "calendars: can't use the terminal: {e}")
  }

  match ending {
    :quit => 0
    :interrupted => 130  // as a shell reports Ctrl-C
  }
}
