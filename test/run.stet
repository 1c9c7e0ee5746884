// Types into the built program, PROGRAM, on a terminal of its own, and checks what it draws.
import exec
import net
import settings
import tasks
import extra/tui

// Plays the program's output on `screen`, which is a terminal emulator, until that shows `text`.
fn wait_for(terminal: net.Conn, edit screen: tui.Pane, text: Str) {
  while not screen.frame(0).text().contains(text) {
    output = tasks.limit_waits(10s, () => terminal.next()) catch _ { none }
    _ = screen.push(output else panic("it didn't show {text}, but {screen.frame(0).text()}"))
  }
}

// Presses a key again as soon as anything is drawn, so that the program always has one to answer.
fn hold_while_showing(terminal: net.Conn, edit screen: tui.Pane, key: Str, text: Str) {
  started = Clock.monotonic()
  while screen.frame(0).text().contains(text) {
    if Clock.monotonic() - started > 30s { panic("with {key} held down, it still shows {text}") }
    terminal.add(key.bytes)
    _ = screen.push(tasks.limit_waits(10s, () => terminal.next()) else panic("it ended early"))
  }
}

fn main() {
  program = settings.program("PROGRAM") else panic("PROGRAM isn't set")
  options = exec.Start {
    input: :terminal,
    output: :terminal,
    rows: 24,
    columns: 80,
    input_permit: exec.any_input(),
  }

  :started(child) = exec.start(program, options) else panic("it didn't start")
  terminal = Exec.stream(child, :input) else panic("it has no terminal")
  var screen = tui.Pane.new(80, 24, 0)
  wait_for(terminal, edit screen, "THE MAIL BOAT JUMPER")

  // Casts off, and jumps long before the first pier.
  terminal.add("3 ".bytes)
  wait_for(terminal, edit screen, "(@)")

  // Once aboard, this key packs and unpacks a parcel, so each press is answered at once. The news
  // of the rescue fades only if the timer still beats.
  wait_for(terminal, edit screen, "The satchel stayed dry.")
  hold_while_showing(terminal, edit screen, "1", "The satchel stayed dry.")
  terminal.add("q".bytes)

  // Read to the end, since it can't end while the terminal's buffer is full.
  while tasks.limit_waits(10s, () => terminal.next()) is not none {}
  if not exec.wait_for_end(child) is :exited(0) { panic("it didn't end cleanly") }
}
