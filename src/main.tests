// These tests run the real main on a fake terminal. Time is simulated, so waiting takes no time.
import sockets { FakeSignals }
import system { FakeDisk, FakeEnv, FakeLog, FakeStdin, FakeStdout }
import unix { FakeTerminal }
import extra/tui

with Env = FakeEnv.new(),
  Fs, Disk, FileInfo, FileControl = FakeDisk.new(),
  Log = FakeLog.new(),
  Signals = FakeSignals.new(),
  Stdin = FakeStdin { input: [], stays_open: true },
  Stdout, Console = FakeStdout.new(),
  Terminal = FakeTerminal.new()

test "q quits, and the terminal is put back" {
  // If the q were lost, the program would rightly keep running.
  run_as_written()
  Stdin.after(1s, "1")
  Stdin.after(2s, "q")
  expect main() == 0 and Terminal.mode is :normal
  expect Stdout.out.contains("THE MAIL BOAT JUMPER")
}

// Returns what the terminal showed just before it was put back.
fn last_screen() -> Text {
  var screen = tui.Pane.new(80, 24, 0)
  _ = screen.push(Stdout.out.cut_bytes("\x1b[?1049l").0)
  screen.frame(0).text()
}

test "with Space held down, a jump and a swim still take 3.1 seconds" {
  run_as_written()  // If the q were lost, the program would rightly keep running.
  (held_ms, times_fished_out) = each((3080, 0), (3120, 1))
  Stdin.after(1s, "3")
  for ms in 10..held_ms by 10 { Stdin.after(1s + Duration.from_ms(ms), " ") }
  Stdin.after(1s + Duration.from_ms(held_ms), "q")
  expect main() == 0 and last_screen().contains("Fished out {times_fished_out}")
}

test "Ctrl-C isn't a success" {
  run_as_written()
  Stdin.after(1s, "\x03")
  expect main() == 130
}

test "the terminal is put back after SIGTERM" {
  run_as_written()  // If the signal were lost, the program would rightly keep running.
  Signals.after(1s, :term)
  _ = main()
  expect Terminal.mode is :normal and Signals.exit_signal == :term
}

test "it says so if there's no terminal" {
  Terminal.attached = false
  expect main() == 1 and Log.lines.any(line => line.contains("can't use the terminal"))
}

test "--route chooses the route" {
  run_as_written()
  Env.arguments = ["--route", "1916"]
  Stdin.after(1s, "q")
  expect main() == 0 and Stdout.out.contains("Route 1916")
}

test "a route that isn't a number from 1 up is refused" {
  Env.arguments = ["--route", each("0", "-3", "lake", "99999999999999999999")]
  expect main() == 2
}
