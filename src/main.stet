// mailboat [--route N] [--save FILE]
//
// Plays The Mail Boat Jumper on the terminal.
import cli
import io
import screen_io { ScreenIo }
import terminal
import extra/term_ui as ui
import ./app { App }
import ./route { RouteNumber, any_route_number }
import ./save { SaveFile }
import ./view

// Leap from the mail boat, run the mail up each pier, and get back aboard.
data Options {
  route: RouteNumber?,  // play this route, and not one chosen at random
  save: cli.File?,      // keep the week and the best in this file
}

Options is cli.Cli { route as "--route N", save as "--save FILE" }

// How long the program has to finish after a signal such as SIGTERM.
const time_to_stop = 5s

data State { app: App, file: SaveFile }

fn State.load(number: RouteNumber, place: save.Place) -> State {
  var file = SaveFile.new(place)
  logbook = file.load() catch trouble {
    var app = App.new(number)
    app.note_failure(trouble)
    return State { app, file }
  }

  State { app: App.new(number, logbook), file }
}

// This follows every pass of the view, so a day is on the disk before its report is painted.
fn State.save_if_due(edit self) {
  claim SaveFile.store.calls.size == if old @app.due_save is none { 0 } else { 1 }
  claim before SaveFile.store(_, logbook, is_first) {
    logbook == old @app.logbook and is_first == (old @app.due_save is some(:new_week))
  }

  due = @app.due_save else return

  // A signal mustn't cancel the save.
  saved = as_cleanup(() => @file.store(@app.logbook, begins_week: due is :new_week)) catch trouble {
    return @app.note_failure(trouble)
  }

  @app.note_save(saved)
}

// Takes over the terminal, runs the view until it ends, and then puts the terminal back.
fn run_on_screen(edit state: State) -> ui.Ending {
  (ending, received) = terminal.full_screen(time_to_stop, screen => with ScreenIo = screen.io() {
    ended_by = ui.run(edit state, ui.Options { uses_mouse: false }, (edit draft, edit provider) => {
      with ui.View = edit provider { view.show(edit draft.app) }
      draft.save_if_due()
    })

    // Signals are still caught here, so a second one can't cut this short. If it fails too, the
    // player has already been warned.
    as_cleanup(() => state.file.retry_if_failed()) catch _ {}
    ended_by
  })

  // If a signal stopped the program, it exits by that signal once main has returned.
  if received is some(signal) { Signals.exit_with_signal(signal) }
  ending
}

pub fn main() -> u8 {
  options = cli.read<Options>("mailboat") catch e { return cli.report(e) }
  place: save.Place = if options.save is some(file) {
    :file(file.path())
  } else {
    save.usual_place()
  }

  var state = State.load(options.route else any_route_number(), place)
  ending = run_on_screen(edit state) catch e {
    return io.report(1, "mailboat: can't use the terminal: {e}")
  }

  match ending {
    :quit => 0
    :interrupted => 130  // as a shell reports Ctrl-C
  }
}
