// Types into the built program, PROGRAM, on a terminal of its own, and checks what it draws. It
// loads the example and an archive far larger than an office's. Whole screens are tested in src/.
import exec
import io
import net
import settings
import tasks
import extra/tui

const office: [u8] = embed "../examples/office.ics"

// Twenty years of events, of which one in twenty repeats with no end. Those are moved to 18:30 from
// their first date on, and have two deletions, far apart, that match no date.
fn large_calendar(size: Int) -> Text {
  var text = "BEGIN:VCALENDAR\r\n"
  for at in 0..size {
    date = "{2008 + at / 20 % 20}{(1 + at % 12).zero_pad(2)}{(1 + at % 28).zero_pad(2)}"
    start = "TZID=Europe/Berlin:{date}T{(7 + at % 11).zero_pad(2)}0000"
    text.add("BEGIN:VEVENT\r\nUID:{at}\r\nSUMMARY:Visit {at.zero_pad(6)}\r\nDURATION:PT45M\r\n")
    text.add("DTSTART;{start}\r\n")
    if at % 20 == 0 {
      text.add("RRULE:FREQ=WEEKLY\r\nEXDATE:{date}T060000,99991230T060000\r\nEND:VEVENT\r\n")
      text.add("BEGIN:VEVENT\r\nUID:{at}\r\nRECURRENCE-ID;RANGE=THISANDFUTURE;{start}\r\n")
      text.add("DTSTART:{date}T183000\r\n")
    }

    text.add("END:VEVENT\r\n")
  }

  text + "END:VCALENDAR\r\n"
}

// Plays the program's output on `screen`, which is a terminal emulator, until that shows `text`.
fn wait_for(terminal: net.Conn, edit screen: tui.Pane, text: Str) {
  while not screen.frame(0).text().contains(text) {
    output = tasks.limit_waits(30s, () => terminal.next()) catch _ { none }
    _ = screen.push(output else panic("it didn't show {text}, but {screen.frame(0).text()}"))
  }
}

// Each step is some keys, and text that they bring to the screen.
const steps: [(Str, Str); 10] = [
  ("", "100,007 of 100,007"),
  ("payroll", " 1 of 100,007"),
  ("\r", "on the 31st at 16:00, skipping shorter months, 8 times."),
  ("\x1b[H\x1b[B\r", "Saturday 31 October 2026"),
  ("\x1b[C", "Sunday 1 November 2026"),
  ("\x1b", "Enter its day"),
  ("\x1b", "Search: payroll"),
  ("\x15visit 099980\r", "with no end."),
  ("", "Changed from 21\n September 2027."),
  ("", "moved from Tue 28 Sep 2027"),
]

// These go on from there, and each has two seconds. The year has over 250,000 dates.
const period_steps: [(Str, Str); 11] = [
  ("\x1b", "Search: visit 099980"),
  ("\x15\"visit 09998", " 10 of 100,007"),
  ("\x15\x12p2027\r", "1 January 2027 to 31 December 2027"),
  ("\x1b[F", "Dec 2027  "),
  ("\x1b[D", "1 January 2026 to 31 December 2026"),
  ("g", "by title"),
  ("g", "by place"),
  ("g", "by guest"),
  ("\r", "Guest   (none)"),
  ("\r", "Enter its series"),
  ("\x1b", "Guest   (none)"),
]

fn main() {
  program = settings.program("PROGRAM") else panic("PROGRAM isn't set")
  options = exec.Start {
    input: :terminal,
    output: :terminal,
    rows: 24,
    columns: 80,
    input_permit: exec.any_input(),
  }

  io.save("office.ics", office)
  io.save("large.ics", large_calendar(100_000))
  :started(child) =
    exec.start("{program} office.ics large.ics", options) else panic("it didn't start")
  terminal = Exec.stream(child, :input) else panic("it has no terminal")
  var screen = tui.Pane.new(80, 24, 0)
  for (keys, text) in steps {
    terminal.add(keys.bytes)
    wait_for(terminal, edit screen, text)
  }

  for (keys, text) in period_steps {
    start = Clock.monotonic()
    terminal.add(keys.bytes)
    wait_for(terminal, edit screen, text)
    if Clock.monotonic() - start > 2s { panic("it took over two seconds to show {text}") }
  }

  terminal.add("q".bytes)

  // Read to the end, since it can't end while the terminal's buffer is full.
  while tasks.limit_waits(30s, () => terminal.next()) is not none {}
  if not exec.wait_for_end(child) is :exited(0) { panic("it didn't end cleanly") }
}
