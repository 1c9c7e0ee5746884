// Someone at the keyboard of the real view, for tests that press keys and read the screen.
import extra/term_ui as ui
import ../app { App }
import ../game { Game }
import ../mail { HouseId }
import ../route { RouteNumber }
import ../view
import ./keyboard { key_for, pick_for }
import ./pilot { Pilot }
import ./route_1 { holt }

// A Session runs the view with no terminal.
pub data Player { app: App, session: ui.Session }

pub fn after_pressing(keys: Str, route: RouteNumber = 1) -> Player {
  var player = Player { app: App.new(route), session: ui.Session.new((80, 24)) }
  _ = player.screen()
  player.press(keys)
  player
}

pub fn Player.screen(edit self) -> Text {
  @session.render((edit provider) => with ui.View = edit provider { view.show(edit @app) }).text()
}

// Returns the line under the lake, without the countdown, and the screen's last line.
pub fn Player.lines(edit self) -> (Text, Text) {
  screen = @screen()
  rows = screen.lines()
  (rows[19].trim().cut_text("  ").0, rows[23].trim())
}

pub fn Player.press(edit self, keys: Str) {
  @session.send_keys(keys)
  _ = @screen()
}

pub fn Player.pack(edit self, houses: [HouseId]) {
  for house in houses { @press(key_for(pick_for(@app.game, house))) }
}

pub fn Player.wait(edit self, ticks: Int) {
  for _ in 0..ticks {
    @session.advance(50ms)
    _ = @screen()
  }
}

// Plays without drawing until `is_done`, or the report. With no pilot, nothing is pressed.
pub fn Player.play_until(edit self, take pilot: Pilot?, is_done: fn(Game) -> Bool) {
  while @app.screen is :playing and not is_done(@app.game) {
    if edit pilot is some(each) { each.play_app_tick(edit @app) } else { @app.tick() }
  }
}

// The view learns that a report has been painted a millisecond later.
pub fn Player.paint_report(edit self) {
  _ = @screen()
  @session.advance(1ms)
  _ = @screen()
}

// Returns the report, once it has been up for a second.
pub fn Player.finish_day(edit self, pilot: Pilot?) -> Text {
  @play_until(pilot, _ => false)
  @paint_report()
  @session.advance(1s)
  @screen()
}

pub fn Player.stay_aboard_for(edit self, days: Int) {
  for _ in 0..days {
    _ = @finish_day(none)
    @press("\r")
  }
}

// Holt was passed on Monday.
pub fn on_tuesday() -> Player {
  var player = after_pressing("w")
  screen = player.finish_day(Pilot { passes: [holt] })
  expect screen.contains("delivered    9 of 10") and screen.contains("collected   6 of 7")
  expect screen.contains("Undelivered: Holt  ") and screen.contains("Uncollected: Holt  ")
  player.press("\r")
  player
}
