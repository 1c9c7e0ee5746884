// Which screen is showing, and the run that's under way. There are no ports here.
import ./advice
import ./boat { Pace }
import ./first_second { FirstSecond }
import ./game { Command, Game, News }
import ./ownership { Merged }
import ./route { RouteNumber }
import ./save { Trouble, Warning }
import ./scene
import ./space { Point, ticks_per_second }
import ./week { Logbook, Week }

pub type Screen = title | confirming | playing | paused | report

// Why the logbook has to be saved.
pub type DueSave = new_week | end_of_day

const notice_ticks = ticks_per_second * 3 / 2

// News is worded each time that it's shown, so that an offer in it can't go stale.
data Notice { news: News, until_tick: Int, covers_hint: Bool = true }

// `focus` is the point that the view of the lake follows. `week` is the morning that `game` began
// from, or none on a single route.
pub type App {
  pub readonly screen: Screen,
  pub readonly game: Game,
  pub readonly focus: Point,
  pub readonly week: Week? = none,
  pub readonly logbook: Logbook,
  pub first_second: FirstSecond = FirstSecond.new(),
  pub readonly due_save: DueSave? = none,
  pub readonly save_warning: Warning? = none,
  notice: Notice? = none,
}
  // A run goes on by itself, so it never goes on with its hint hidden.
  claim if @game.carrier.stance is :running and @notice is some(notice) { not notice.covers_hint }

pub fn App.new(number: RouteNumber, take logbook: Logbook = Logbook {}) -> App {
  game = Game.new(number, :sunday)
  App { screen: :title, focus: game.carrier.at, game, logbook }
}

fn App.open(edit self, screen: Screen, take game: Game, take morning: Week? = none) {
  self = App { ..self, screen, focus: game.carrier.at, game, week: morning, notice: none }
}

pub fn App.show_title(edit self, number: RouteNumber) {
  claim @logbook == old @logbook

  @open(:title, Game.new(number, :sunday))
}

// Begins a single route.
pub fn App.cast_off(edit self, pace: Pace) {
  claim @week is none and @logbook == old @logbook

  @open(:playing, Game.new(@game.route.number, pace))
}

// Begins a week on the route that's shown, or first asks whether to replace an unfinished one.
pub fn App.ask_for_week(edit self) {
  claim if old @logbook.week is not none { @logbook == old @logbook }

  if @logbook.week is none { @begin_week() } else { @screen = :confirming }
}

pub fn App.begin_week(edit self) {
  claim @logbook.best == old @logbook.best and @due_save is some(:new_week)

  @logbook.week = Week.new(@game.route.number)
  @due_save = :new_week
  @continue_week()
}

// Every day begins from the logbook, so one that's finished can't be played again.
pub fn App.continue_week(edit self) {
  claim @logbook == old @logbook
  claim if @logbook.week is some(unfinished) {
    @week == some(unfinished) and @game == unfinished.morning()
  }

  if @logbook.week is some(unfinished) { @open(:playing, unfinished.morning(), unfinished) }
}

pub fn App.start_again(edit self) {
  claim @logbook == old @logbook

  if @week is none { @cast_off(@game.pace) } else { @continue_week() }
}

pub fn App.run_title(self) -> Str {
  if @week is none { @game.pace.title } else { @game.day.title }
}

pub fn App.pause(edit self) {
  claim @game == old @game
  claim @screen == if old @screen is :playing { Screen.paused } else { old @screen }

  if @screen is :playing { @screen = :paused }
}

pub fn App.resume(edit self) {
  claim @game == old @game
  claim @screen == if old @screen is :paused { Screen.playing } else { old @screen }

  if @screen is :paused { @screen = :playing }
}

spec fn nothing_misdelivered(earlier: Game, now: Game) -> Bool {
  every each in now.mail.posted {
    each.letter.is_for(each.box) or earlier.mail.posted.has(each)
  }
}

// Whether the box in reach was due its parcel or held a wrong one, and that's been seen to.
spec fn box_put_right(earlier: Game, now: Game) -> Bool {
  earlier.box_in_reach() is some(box)
    and now.mail.holds_only_its_own(box)
    and (earlier.mail.has_stray_in(box)
      or earlier.mail.has_in_hand(box) and now.mail.holds_its_bundle(box, earlier.mail.satchel))
}

pub fn App.obey(edit self, command: Command) {
  // During a run, each command reaches the game once. None holds the boat back.
  claim Game.obey.calls.size == if old @screen is :playing { 1 } else { 0 }
  claim before Game.obey(_, given) { given == command }
  claim @screen == old @screen and @game.ticks == old @game.ticks
  claim @logbook == old @logbook and @week == old @week

  // Pressing Enter when the hint or the news offers it always works, and never puts a parcel in the
  // wrong box.
  spec is_enter = command is :swap and old @screen is :playing
  claim if (old self).line() returns text and text.contains("Enter") {
    nothing_misdelivered(old @game, @game) and if is_enter { box_put_right(old @game, @game) }
  }

  claim if (old self).fresh_news() returns some(text) and text.contains("Enter") {
    nothing_misdelivered(old @game, @game) and if is_enter { box_put_right(old @game, @game) }
  }

  if @screen is not :playing { return }
  news = @game.obey(command)
  announce(edit @notice, news, @game)
}

pub fn App.tick(edit self) {
  // A run goes on a tick at a time, until it's over. On any other screen, nothing moves.
  claim if old @screen is :playing {
    @game.ticks == old @game.ticks + 1
      and @screen == if @game.is_over() { Screen.report } else { :playing }
  } else {
    self == old self
  }

  // Only the end of a week's day goes in the logbook, and it does so once.
  claim @week == old @week
  claim if old @screen is :playing and @screen is :report and @week is not none {
    Logbook.end_day.calls.size == 1 and @due_save is some(:end_of_day)
  } else {
    @logbook == old @logbook and @due_save == old @due_save
  }

  // Every command is the player's own.
  claim Game.obey never called

  if @screen is not :playing { return }
  news = @game.tick()
  announce(edit @notice, news, @game)
  @focus = scene.follow(@focus, scene.target_of(@game))
  if @game.is_over() { @end_run() }
}

pub fn App.skip(edit self) {
  // During a run, it reaches the game once. On any other screen, nothing changes.
  claim Game.skip.calls.size == if old @screen is :playing { 1 } else { 0 }
  claim Game.obey never called
  claim after Game.skip(_) returned _ { Game.tick never called }
  claim @game.mail == old @game.mail and @game.times_fished_out == old @game.times_fished_out

  // The view is there at once, and the run ends as it does on a tick.
  claim if Game.skip returned true {
    @focus == scene.target_of(@game)
      and @screen == if @game.is_over() { Screen.report } else { :playing }
  } else {
    self == old self
  }

  claim @week == old @week
  claim if old @screen is :playing and @screen is :report and @week is not none {
    Logbook.end_day.calls.size == 1 and @due_save is some(:end_of_day)
  } else {
    @logbook == old @logbook and @due_save == old @due_save
  }

  if @screen is not :playing or not @game.skip() { return }
  @focus = scene.target_of(@game)
  if @game.is_over() { @end_run() }
}

fn App.end_run(edit self) {
  (@screen, @first_second) = (:report, FirstSecond.new())
  morning = @week else return
  @logbook.end_day(morning, @game)
  @due_save = :end_of_day
}

// Records a save that reached the file, whose best may be another game's.
pub fn App.note_save(edit self, saved: Merged) {
  claim @logbook == Logbook { week: old @logbook.week, best: saved.logbook.best }

  @due_save = none
  @save_warning = if saved.is_overtaken { :overtaken } else { none }
  @logbook.best = saved.logbook.best
}

// Records that the save couldn't be read or written.
pub fn App.note_failure(edit self, trouble: Trouble) {
  (@due_save, @save_warning) = (none, :failed(trouble))
}

fn announce(edit notice: Notice?, news: News?, game: Game) {
  if news is some(latest) and advice.describe(latest, game) is not none {
    notice = Notice { news: latest, until_tick: game.ticks + notice_ticks }
  }

  if notice is some(stale) and advice.describe(stale.news, game) is none { notice = none }
  if game.carrier.stance is :running and edit notice is some(shown) { shown.covers_hint = false }
}

pub fn App.fresh_news(self) -> Text? {
  notice = try @notice
  if @game.ticks < notice.until_tick { advice.describe(notice.news, @game) } else { none }
}

pub fn App.is_hint_covered(self) -> Bool {
  @notice is some(notice) and notice.covers_hint and @game.ticks < notice.until_tick
}

// Returns the line under the lake.
pub fn App.line(self) -> Text {
  claim if @game.carrier.stance is :running { result == advice.hint(@game) }

  if @is_hint_covered() and @fresh_news() is some(text) { text } else { advice.hint(@game) }
}
