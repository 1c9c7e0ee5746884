// The rows above and below the lake: the tally, the chart, the hint, the satchel and the rack.
import extra/term_ui as ui
import extra/tui { Frame, Run, Style }
import ./advice { Window }
import ./app { App }
import ./game { Game }
import ./mail { bundle_size }
import ./space { ticks_per_second }
import ./words { bundle_name, key_of, name_of }

const pigeonholes_per_row = 5
const pigeonhole_width = 16
const gauge_width = 10
const countdown_width = 26

const key_list = "1-0 parcel   Space jump   Arrows run   Enter swap   f skip   p pause   q quit"

const plain = Style {}
const faint = Style { dim: true }
const strong = Style { bold: true }
const bright = Style { color: :yellow, bold: true }
const packed = Style { color: :yellow, bold: true, reverse: true }
const good = Style { color: :green, bold: true }
const urgent = Style { color: :red, bold: true }

pub fn above(app: App) {
  game = app.game
  mail = game.mail
  ui.row(gap: 3, padding: (1, 0), () => {
    ui.label(app.run_title(), style: bright)
    if app.week is not none and app.save_warning is not none {
      ui.label("Can't save", style: urgent)
    }

    ui.spacer()
    ui.label("Delivered {mail.delivered()}/{mail.parcel_total()}", style: strong)
    ui.label("Collected {mail.collected()}/{mail.outgoing_total()}", style: strong)
    ui.label("Fished out {game.times_fished_out}", style: strong)
  })

  ui.canvas(height: :fixed(1), (edit frame) => draw_chart(edit frame, game))
}

// The whole route on one row, with the boat and the carrier on it.
fn draw_chart(edit frame: Frame, game: Game) {
  frame.put(0, 0, "─".repeat(frame.columns), faint)
  for id, house in game.route.houses {
    (mark, style) = if not game.mail.has_undelivered(id) {
      ("✓", good)
    } else if house.is_lighthouse {
      ("▼", plain)
    } else {
      ("┬", plain)
    }

    put_on_chart(edit frame, game, house.box.column, mark, style)
  }

  put_on_chart(edit frame, game, game.boat().bow.cell().column, "►", bright)
  if not game.carrier.is_aboard() {
    put_on_chart(edit frame, game, game.carrier.at.cell().column, "@", bright)
  }
}

fn put_on_chart(edit frame: Frame, game: Game, column: Int, mark: Str, style: Style) {
  frame.put(column * (frame.columns - 1) / game.route.finish_column, 0, mark, style)
}

// Fresh news takes the place of the hint, or of the list of keys once the hint is needed.
pub fn below(app: App, columns: Int) {
  game = app.game
  var satchel = due_and_satchel(game)
  overflow = satchel.split_off(runs_that_fit(satchel, columns - 1))
  rack_row = if overflow.is_empty() { 2 } else { 3 }
  last_row = rack_row + 2
  ui.canvas(height: :fixed(last_row + 1), (edit frame) => {
    frame.put(1, 0, app.line(), if app.is_hint_covered() { bright } else { plain })
    if advice.boarding_window(game) is some(window) {
      frame.put_row(frame.columns - countdown_width, 0, [countdown(window)])
    }

    frame.put_row(1, 1, satchel)
    frame.put_row(columns - 1 - overflow.sum(run => run.text.char_count()), 2, overflow)
    draw_rack(edit frame, game, top: rack_row)
    if not app.is_hint_covered() and app.fresh_news() is some(news) {
      frame.put(1, last_row, news, bright)
    } else {
      frame.put(1, last_row, key_list, faint)
    }
  })
}

fn runs_that_fit(runs: [Run], columns: Int) -> Int {
  var width = 0
  for index, run in runs {
    width += run.text.char_count()
    if width > columns { return index }
  }

  runs.size
}

fn seconds(ticks: Int) -> Text {
  "{ticks / ticks_per_second}.{ticks * 10 / ticks_per_second % 10}s"
}

fn countdown(window: Window) -> Run {
  match window {
    :opens_in(ticks) => Run { text: "Boat due in {seconds(ticks)}", style: plain }
    :closes_in(ticks) => {
      // Each block is half a second.
      blocks = min((2 * ticks).ceil_div(ticks_per_second), gauge_width)
      gauge = "█".repeat(blocks).pad_end(gauge_width, '.')
      Run {
        text: "Time left {gauge} {seconds(ticks)}",
        style: if blocks <= 3 { urgent } else { good },
      }
    }
    :closed => Run { text: "The stern has passed", style: urgent }
  }
}

fn due_and_satchel(game: Game) -> List<Run> {
  due = advice.houses_due(game).map(house => name_of(game, house))
  var runs: List<Run> = [
    Run { text: "Next: " },
    Run { text: (if due.is_empty() { "-" } else { due.join(", ") }).pad_end(29), style: bright },
    Run { text: "Satchel:" },
  ]

  for index, house in game.mail.carried() {
    name = bundle_name(game, house, bundle_size(game.mail.satchel, house))
    runs.push(Run { text: " " })
    runs.push(if index == 0 { Run { text: "[{name}]", style: packed } } else { Run { text: name } })
  }

  outgoing = game.mail.satchel.count(letter => letter is :outgoing(_, _))
  if outgoing > 0 { runs.push(Run { text: " +{outgoing} out", style: good }) }
  if game.mail.satchel.is_empty() { runs.push(Run { text: " empty", style: faint }) }
  runs
}

fn draw_rack(edit frame: Frame, game: Game, top: Int) {
  for pigeonhole, house in game.route.rack {
    name = name_of(game, house)
    in_rack = bundle_size(game.mail.aboard, house)
    (label, style) = if game.mail.carried().has(house) {
      ("{name} *", bright)
    } else if in_rack > 0 {
      (bundle_name(game, house, in_rack), if game.carrier.is_aboard() { plain } else { faint })
    } else if game.mail.has_undelivered(house) {
      ("{name} ?", urgent)
    } else {
      ("{name} ✓", faint)
    }

    frame.put_row(
      1 + pigeonhole % pigeonholes_per_row * pigeonhole_width,
      top + pigeonhole / pigeonholes_per_row,
      [
        Run { text: " {key_of(pigeonhole)} ", style: Style { ..style, reverse: true } },
        Run { text: " {label}", style },
      ],
    )
  }
}
