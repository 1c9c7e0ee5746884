// Which screen is showing, and the run that's under way. There are no ports here.
import ./advice
import ./boat { Pace }
import ./game { Command, Game, News }
import ./route { RouteNumber }
import ./scene
import ./space { Point, ticks_per_second }

pub type Screen = title | playing | paused | report

const notice_ticks = ticks_per_second * 3 / 2

data Notice { text: Text, until_tick: Int }

// `focus` is the point that the view of the lake follows.
pub type App {
  pub readonly screen: Screen,
  pub readonly game: Game,
  pub readonly focus: Point,
  notice: Notice? = none,
}

pub fn App.new(number: RouteNumber) -> App { on_route(number, :sunday, :title) }

fn on_route(number: RouteNumber, pace: Pace, screen: Screen) -> App {
  game = Game.new(number, pace)
  App { screen, focus: game.carrier.at, game }
}

pub fn App.cast_off(edit self, pace: Pace) { self = on_route(@game.route.number, pace, :playing) }

pub fn App.pause(edit self) {
  if @screen is :playing { @screen = :paused }
}

pub fn App.resume(edit self) {
  if @screen is :paused { @screen = :playing }
}

pub fn App.obey(edit self, command: Command) {
  if @screen is :playing { @announce(@game.obey(command)) }
}

pub fn App.tick(edit self) {
  if @screen is not :playing { return }
  @announce(@game.tick())
  @focus = scene.follow(@focus, scene.target_of(@game))
  if @game.is_over() { @screen = :report }
}

fn App.announce(edit self, news: News?) {
  if news is some(latest) and advice.describe(latest, @game) is some(text) {
    @notice = Notice { text, until_tick: @game.ticks + notice_ticks }
  }
}

pub fn App.fresh_news(self) -> Text? {
  notice = try @notice
  if @game.ticks < notice.until_tick { notice.text } else { none }
}
