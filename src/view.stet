// What the screen shows, and what each key does.
import extra/term_ui as ui
import extra/tui { Frame, Key, Style }
import ./app { App }
import ./boat { Pace }
import ./game { Command }
import ./mail { house_count }
import ./panels
import ./report
import ./scene
import ./space { ticks_per_second }
import ./week { FinishedWeek, Week }
import ./widgets { heading_style, lake, quit_key_and_help, restart_keys, save_warning }
import ./words { key_of }

const min_columns = 80
const min_rows = 24

const paces: List<(Key, Pace)> = [
  (:char('1'), :sunday),
  (:char('2'), :weekday),
  (:char('3'), :express),
  (:enter, :sunday),
  (:char(' '), :sunday),
]

const commands: List<(Key, Command)> = [
  (:char(' '), :jump),
  (:enter, :swap),
  (:char('e'), :swap),
  (:up, :steer(:north)),
  (:down, :steer(:south)),
  (:left, :steer(:west)),
  (:right, :steer(:east)),
]

const banner: [Str] = [
  "   THE                                                             ",
  "   █▄ ▄█ ▄▀▄ █ █     █▀▄ ▄▀▄ ▄▀▄ ▀█▀     █ █ █ █▄ ▄█ █▀▄ █▀▀ █▀▄   ",
  "   █ ▀ █ █▀█ █ █     █▀▄ █ █ █▀█  █    ▄ █ █ █ █ ▀ █ █▀  █▀  █▀▄   ",
  "   ▀   ▀ ▀ ▀ ▀ ▀▀▀   ▀▀   ▀  ▀ ▀  ▀     ▀  ▀▀▀ ▀   ▀ ▀   ▀▀▀ ▀ ▀   ",
]

// This runs again after every key or timer, so the state changes only inside handlers.
pub fn show(edit app: App) {
  ui.with_size((columns, rows) => {
    claim if columns >= 80 and rows >= 24 and old app.screen is :playing { play called }

    if columns < min_columns or rows < min_rows {
      ui.text(
        "The lake needs a window of {min_columns} by {min_rows}. Enlarge it, or press q to quit."
      )
      if ui.after("too small", 1ms) { app.pause() }
    } else {
      match app.screen {
        :title => title(edit app)
        :confirming => confirm_new_week(edit app)
        :playing => play(edit app, columns)
        :paused => pause(edit app, columns)
        :report => report.show(edit app)
      }
    }
  })

  if ui.is_pressed(:char('q')) { ui.quit() }
}

fn lake_with_panels(app: App, columns: Int) {
  panels.above(app)
  lake(app)
  panels.below(app, columns)
}

fn draw_banner(edit frame: Frame) {
  style = Style { color: :numbered(231), background: :numbered(19) }
  for row, line in banner {
    frame.put((frame.columns - line.char_count()) / 2, 1 + row, line, style)
  }
}

fn week_name(week: Week) -> Text { "route {week.route}'s {week.day.title}" }

fn describe_best(best: FinishedWeek) -> Text {
  tally = best.tally
  "Best week: {tally.delivered} delivered, {tally.on_time} on time, {tally.collected} collected, "
    + "{tally.times_fished_out} fished out, route {best.route}"
}

fn title_page(app: App) {
  ui.canvas((edit frame) => {
    scene.draw(edit frame, app.game, app.focus)
    draw_banner(edit frame)
  })

  ui.column(padding: (2, 0), () => {
    ui.label("THE MAIL BOAT JUMPER   Route {app.game.route.number}", style: heading_style)
    ui.label("The boat never stops, so you'll have to jump. You keep its speed in the air.")
    ui.label("  1-0     pick the parcel for the next house    Space   jump, or hop a dog")
    ui.label("  Arrows  run, or stop with the opposite one    Enter   swap at a box")
    ui.label("Wet planks (≈) give no grip. Get back aboard before the stern slides past!")
    ui.label("")
    ui.label(
      "Cast off:  1 Sunday cruise (easiest)   2 Weekday round   3 Express   q quit",
      style: heading_style,
    )
    offer = app.logbook.week.map(week => "   c Continue {week_name(week)}") else ""
    ui.text("           w Begin a week{offer}", style: heading_style)
    if app.logbook.best is some(best) { ui.text(describe_best(best)) }
    save_warning(app)
  })
}

fn title(edit app: App) {
  title_page(app)
  for (key, pace) in paces {
    if ui.is_pressed(key) { app.cast_off(pace) }
  }

  if ui.is_pressed(:char('w')) { app.ask_for_week() }
  if ui.is_pressed(:char('c')) { app.continue_week() }
}

fn confirm_new_week(edit app: App) {
  title_page(app)
  number = app.game.route.number
  ui.dialog("confirm", "Replace your unfinished week?", () => {
    if app.logbook.week is some(week) {
      ui.text("You'd lose {week_name(week)}, and begin again on route {number}.")
    }

    if ui.is_pressed(:char('y'), help: "replace it") { app.begin_week() }
    if ui.is_pressed(:char('n'), help: "keep it") or ui.is_pressed(:escape) {
      app.show_title(number)
    }

    quit_key_and_help()
  })
}

fn play(edit app: App, columns: Int) {
  proved require app.screen is :playing

  // Whatever is pressed, the timer is asked, and each of its beats is one tick, short of a pause.
  claim ui.every.calls.size == 1
  claim before ui.every(name, period) { name == "tick" and period == 50ms }
  claim app.screen is :paused
    or app.game.ticks >= old app.game.ticks + if ui.every returned true { 1 } else { 0 }

  // Only `f` moves the boat any further.
  claim ui.is_pressed(key: :char('f')) returned true
    or app.game.ticks <= old app.game.ticks + if ui.every returned true { 1 } else { 0 }

  lake_with_panels(app, columns)
  for (key, command) in commands {
    if ui.is_pressed(key) { app.obey(command) }
  }

  for pigeonhole in 0..house_count {
    if ui.is_pressed(:char(key_of(pigeonhole))) { app.obey(:pick(pigeonhole)) }
  }

  if ui.is_pressed(:char('f')) { app.skip() }
  if ui.is_pressed(:char('p')) or ui.is_pressed(:escape) { app.pause() }
  if ui.every("tick", 1s / ticks_per_second) { app.tick() }
}

fn pause(edit app: App, columns: Int) {
  lake_with_panels(app, columns)
  ui.dialog("pause", "Paused", () => {
    if ui.is_pressed(:char('p'), help: "carry on") or ui.is_pressed(:escape) { app.resume() }
    restart_keys(edit app)
  })
}
