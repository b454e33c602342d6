// These tests run the real main on a fake terminal. Time is simulated, so waiting takes no time.
import sockets { FakeSignals }
import system { FakeDisk, FakeEnv, FakeLog, FakeStdin, FakeStdout }
import unix { FakeTerminal }
import extra/tui
import ./helpers { office, short_meetings }

fn disk_with_calendar() -> FakeDisk {
  var disk = FakeDisk.new()
  disk.files["office.ics"] = copy office.bytes
  disk
}

with Env = FakeEnv { vars: Map(), arguments: ["office.ics"] },
  Fs, Disk = disk_with_calendar(),
  Log = FakeLog.new(),
  Signals = FakeSignals.new(),
  Stdin = FakeStdin { input: [], stays_open: true },
  Stdout, Console = FakeStdout.new(),
  Terminal = FakeTerminal.new()

test "Esc quits, and the terminal is put back" {
  // If the key were lost, the program would rightly keep running.
  run_as_written()
  Stdin.after(1s, "\x1b")
  expect main() == 0 and Terminal.mode is :normal
  expect Stdout.out.contains("Budget meeting")
}

test "Ctrl-C isn't a success" {
  run_as_written()
  Stdin.after(1s, "\x03")
  expect main() == 130
}

test "the terminal is put back after SIGTERM" {
  run_as_written()  // If the signal were lost, the program would rightly keep running.
  Signals.after(1s, :term)
  _ = main()
  expect Terminal.mode is :normal and Signals.exit_signal == :term
}

test "it says so if there's no terminal" {
  Terminal.attached = false
  expect main() == 1 and Log.lines.any(line => line.contains("can't use the terminal"))
}

test "a file that's missing or isn't a calendar is named" {
  run_as_written()
  Fs.files["list.txt"] = copy "milk".bytes
  name = each("gone.ics", "list.txt")
  Env.arguments = ["office.ics", name]
  expect main() == 1 and Log.lines.any(line => line.contains(name))
}

test "it needs a file" {
  run_as_written()
  Env.arguments = []
  expect main() == 2
}

test "--round takes 1 to 120 minutes, and without it the totals are exact" {
  run_as_written()
  Fs.files["short.ics"] = short_meetings().into_bytes()
  (option, hours) = each(
    ("", "4 h 45 min"),
    ("--round 1", "4 h 45 min"),
    ("--round 30", "5 h 30 min"),
    ("--round 120", "12 h"),
  )
  Env.arguments = "{option} short.ics".words().map(word => Text(word))
  Stdin.after(1s, "\x12p2026-11\r")
  Stdin.after(2s, "q")
  expect main() == 0

  var terminal = tui.Pane.new(80, 24, 0)
  _ = terminal.push(Stdout.out.cut_bytes("\x1b[?1049l").0)  // up to where it leaves the screen
  shown = terminal.frame(0).text()
  expect shown.contains("8 dates, {hours} (+1 canceled)")
  expect shown.contains("rounded up to {option.trim_prefix("--round ")}") == (option != "")
}

test "a value for --round that's missing or isn't allowed stops it, and the option is named" {
  run_as_written()
  value = each("0", "121", "7.5", "half", "-30", "99999999999999999999", "")
  Env.arguments = "office.ics --round {value}".words().map(word => Text(word))
  expect main() == 2 and Log.lines.any(line => line.contains("--round"))
}

test "--round is named if its minutes are forgotten" {
  run_as_written()
  Env.arguments = ["--round", "office.ics"]
  expect main() == 2 and Log.lines.any(line => line.contains("--round"))
}

test "wherever the files are, bad minutes are blamed on --round, and otherwise a missing file is" {
  run_as_written()
  (before, after) = (each("", "office.ics"), each("", "office.ics"))
  option = each("--round 30", "--round 0", "--round=half", "--round office.ics", "--round", "")
  is_good = option is "--round 30" | ""
  if is_good and (before, after) != ("", "") { return }

  Env.arguments = "{before} {option} {after}".words().map(word => Text(word))
  expect main() == 2 and Log.lines.size == 1
  expect Log.lines[0].contains("--round") == not is_good
  expect Log.lines[0].contains("a file is needed") == is_good
}
