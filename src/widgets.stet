// The pieces and the keys that more than one screen has.
import extra/term_ui as ui
import extra/tui { Style }
import ./app { App }
import ./route { any_route_number }
import ./scene

pub const heading_style = Style { color: :yellow, bold: true }
const warning_style = Style { color: :red, bold: true }

pub fn lake(app: App) {
  ui.canvas((edit frame) => scene.draw(edit frame, app.game, app.focus))
}

pub fn save_warning(app: App) {
  if app.save_warning is some(warning) { ui.text(warning.message(), style: warning_style) }
}

pub fn restart_keys(edit app: App) {
  if ui.is_pressed(:char('r'), help: "start again") { app.start_again() }
  leaving_keys(edit app)
}

pub fn leaving_keys(edit app: App) {
  if ui.is_pressed(:char('n'), help: "new route") { app.show_title(any_route_number()) }
  quit_key_and_help()
}

// A dialog takes every key, so it needs its own for quitting.
pub fn quit_key_and_help() {
  if ui.is_pressed(:char('q'), help: "quit") { ui.quit() }
  ui.key_help()
}
