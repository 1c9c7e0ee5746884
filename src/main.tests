// These tests run the real main on a fake terminal. Time is simulated, so waiting takes no time.
import sockets { FakeSignals }
import system { FakeDisk, FakeEnv, FakeLog, FakeStdin, FakeStdout }
import unix { FakeTerminal }
import extra/tui
import ./week { Logbook }

with Env = FakeEnv.new(),
  Fs, Disk, FileInfo, FileControl = FakeDisk.new(),
  Log = FakeLog.new(),
  Signals = FakeSignals.new(),
  Stdin = FakeStdin { input: [], stays_open: true },
  Stdout, Console = FakeStdout.new(),
  Terminal = FakeTerminal.new()

test "q quits, and the terminal is put back" {
  // If the q were lost, the program would rightly keep running.
  run_as_written()
  Stdin.after(1s, "1")
  Stdin.after(2s, "q")
  expect main() == 0 and Terminal.mode is :normal
  expect Stdout.out.contains("THE MAIL BOAT JUMPER")
}

// Returns what the terminal showed just before it was put back.
fn last_screen() -> Text {
  var screen = tui.Pane.new(80, 24, 0)
  _ = screen.push(Stdout.out.cut_bytes("\x1b[?1049l").0)
  screen.frame(0).text()
}

test "with Space held down, a jump and a swim still take 3.1 seconds" {
  run_as_written()  // If the q were lost, the program would rightly keep running.
  (held_ms, times_fished_out) = each((3080, 0), (3120, 1))
  Stdin.after(1s, "3")
  for ms in 10..held_ms by 10 { Stdin.after(1s + Duration.from_ms(ms), " ") }
  Stdin.after(1s + Duration.from_ms(held_ms), "q")
  expect main() == 0 and last_screen().contains("Fished out {times_fished_out}")
}

test "q exits with 0 from a window that has become too small" {
  run_as_written()  // If the q were lost, the program would rightly keep running.
  Terminal.after(1s, 79, 24)
  Signals.after(1s, :winch)
  Stdin.after(2s, "q")
  expect main() == 0 and last_screen().contains("The lake needs a window of 80 by 24.")
}

test "Ctrl-C isn't a success" {
  run_as_written()
  Stdin.after(1s, "\x03")
  expect main() == 130
}

test "the terminal is put back after SIGTERM" {
  run_as_written()  // If the signal were lost, the program would rightly keep running.
  Signals.after(1s, :term)
  _ = main()
  expect Terminal.mode is :normal and Signals.exit_signal == :term
}

test "it says so if there's no terminal" {
  Terminal.attached = false
  expect main() == 1 and Log.lines.any(line => line.contains("can't use the terminal"))
}

test "--route chooses the route" {
  run_as_written()
  Env.arguments = ["--route", "1916"]
  Stdin.after(1s, "q")
  expect main() == 0 and Stdout.out.contains("Route 1916")
}

test "a route that isn't a number from 1 up is refused" {
  Env.arguments = ["--route", each("0", "-3", "lake", "99999999999999999999")]
  expect main() == 2
}

fn open_game(number: RouteNumber) -> State { State.load(number, :file("week.json")) }

fn on_disk() -> Logbook { open_game(1).app.logbook }

// Begins a week, or else rides out a day, which may begin with a swim.
fn State.play_until_save_is_due(edit self, has_swim: Bool) {
  if @app.logbook.week is none { return @app.begin_week() }
  @app.continue_week()
  if has_swim { @app.obey(:jump) }
  while @app.due_save is none { @app.tick() }
}

data Turn { is_second_game: Bool, has_swim: Bool, is_disk_full: Bool }

test "a save leaves a game with the file's best, or with its own if it fails" (turns: [Turn; 24]) {
  set_time_limit(300s)
  var games = [open_game(1), open_game(2)]
  for turn in turns {
    edit game = games[if turn.is_second_game { 1 } else { 0 }]
    game.play_until_save_is_due(turn.has_swim)
    unsaved = copy game.app.logbook
    Fs.free_bytes = if turn.is_disk_full { 0 } else { 1_000_000 }
    game.save_if_due()
    has_failed = turn.is_disk_full and game.app.save_warning is some(:failed(:unwritable))
    expect game.app.logbook.best == if has_failed { unsaved.best } else { on_disk().best }
    expect game.app.logbook.week == unsaved.week
  }
}
