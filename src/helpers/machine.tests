// Runs the real `main` on a simulated machine, with a terminal and a disk.
import tasks
import extra/tui
import server/scenarios { HostProcess, read_file, start_command, write_file }
import ../game { Game }
import ../main
import ./keyboard { key_for }
import ./pilot { Pilot }

pub fn on_a_machine(settings: [Str] = ["HOME=/home/ada"], story: fn()) {
  run_as_written()
  scenarios.run(main.main, autostart: false, settings: settings, story)
}

pub fn start_game(arguments: Str) -> HostProcess {
  process = start_command(arguments, has_terminal: true)
  _ = tasks.sleep(1s)
  process
}

pub fn screen_of(process: HostProcess) -> Text {
  var screen = tui.Pane.new(80, 24, 0)
  _ = screen.push(process.terminal_output().bytes)
  screen.frame(0).text()
}

// Takes `step` again and again, until the screen shows `text`, and returns that screen.
fn repeat_until(process: HostProcess, text: Str, max_steps: Int, step: fn()) -> Text {
  var screen = tui.Pane.new(80, 24, 0), seen = 0, steps = 0
  while not screen.frame(0).text().contains(text) {
    expect steps < max_steps
    step()
    output = process.terminal_output()
    _ = screen.push(output.bytes[seen..])
    (seen, steps) = (output.size, steps + 1)
  }

  screen.frame(0).text()
}

// Returns the screen as soon as it shows this text, which it has a second to do.
pub fn wait_for(process: HostProcess, text: Str) -> Text {
  repeat_until(process, text, max_steps: 1000, () => { _ = tasks.sleep(1ms) })
}

pub fn press(process: HostProcess, keys: Str, until: Str) -> Text {
  process.type_text(keys)
  wait_for(process, until)
}

// Types the pilot's keys. `game` is the pilot's copy of the day that the process has just begun.
pub fn type_along(
  process: HostProcess,
  edit game: Game,
  take pilot: Pilot,
  is_done: fn(Game) -> Bool,
) {
  _ = tasks.sleep(20ms)  // The keys come between ticks.
  while not is_done(game) {
    if pilot.command(game) is some(command) {
      process.type_text(key_for(command))
      _ = game.obey(command)
    }

    _ = game.tick()
    _ = tasks.sleep(50ms)
  }
}

// Keeps pressing f, and returns the day's report once it offers Enter.
pub fn ride_to_report(process: HostProcess) -> Text {
  repeat_until(process, "enter ", max_steps: 120, () => {
    process.type_text("f")
    _ = tasks.sleep(500ms)
  })
}

// Goes on from each day's report, and returns the last of them.
pub fn ride_out(process: HostProcess, days: Int = 1) -> Text {
  var report = ""
  for _ in 0..days {
    report = ride_to_report(process)
    process.type_text("\r")
  }

  report
}

pub table Exit | code: Int {
  q            | 0
  ctrl_c       | 130
  sigterm      | 143
  sighup       | 129
  closed_input | 130
}

pub fn leave(process: HostProcess, exit: Exit) {
  match exit {
    :q => process.type_text("q")
    :ctrl_c => process.type_text("\x03")
    :sigterm => process.signal(:term)
    :sighup => process.signal(:hup)
    :closed_input => process.close_input()
  }

  expect process.wait_for_exit(1s) == exit.code
}

pub const perfect_until_friday: Text =
  `{"week":{"route":1,"day":"friday","leftovers":{"aboard":[],"posted":[]},`
    + `"tally":{"delivered":40,"on_time":40,"collected":28,"times_fished_out":0}}}`

// Rides out route 1's Monday, and returns what's then in the save.
pub fn save_a_tuesday() -> Text {
  process = start_game("--route 1 --save mine")
  process.type_text("w")
  _ = ride_to_report(process)
  leave(process, :q)
  read_file("mine") else panic("Monday wasn't saved")
}

pub type Fault = junk | full_disk | failing_disk

// The fault is put right afterwards.
pub fn with_fault(fault: Fault?, story: fn()) {
  good = read_file("mine") else panic("there's no save")
  match fault {
    some(:junk) => write_file("mine", "junk")
    some(:full_disk) => scenarios.set_disk_fault(:full)
    some(:failing_disk) => scenarios.set_disk_fault(:error)
    none => {}
  }

  story()
  scenarios.set_disk_fault(:ok)
  if fault is some(:junk) { write_file("mine", good) }
}
