// Which screen is showing, and the run that's under way. There are no ports here.
import ./boat { Pace }
import ./game { Command, Game }
import ./route { RouteNumber }
import ./scene
import ./space { Point }

pub type Screen = title | playing | paused | report

// `focus` is the point that the view of the lake follows.
pub type App { pub readonly screen: Screen, pub readonly game: Game, pub readonly focus: Point }

pub fn App.new(number: RouteNumber) -> App { on_route(number, :sunday, :title) }

fn on_route(number: RouteNumber, pace: Pace, screen: Screen) -> App {
  game = Game.new(number, pace)
  App { screen, focus: game.carrier.at, game }
}

pub fn App.cast_off(edit self, pace: Pace) { self = on_route(@game.route.number, pace, :playing) }

pub fn App.pause(edit self) {
  if @screen is :playing { @screen = :paused }
}

pub fn App.resume(edit self) {
  if @screen is :paused { @screen = :playing }
}

pub fn App.obey(edit self, command: Command) {
  if @screen is :playing { _ = @game.obey(command) }
}

pub fn App.tick(edit self) {
  if @screen is not :playing { return }
  _ = @game.tick()
  @focus = scene.follow(@focus, @game.carrier.at)
  if @game.is_over() { @screen = :report }
}
