// A new player, who reads the line under the lake and does only what it says.
import ../advice
import ../app { App }
import ../carrier { Carrier, Heading }
import ../game { Game }
import ../mail { HouseId, Letter }
import ../route { Ground }
import ../space { Cell }
import ./keyboard { pick_by_digit }

pub fn first_arrow(hint: Str) -> Heading? {
  for char in hint.chars {
    match char {
      '↑' => return :north
      '↓' => return :south
      '←' => return :west
      '→' => return :east
      else => {}
    }
  }

  none
}

// Does what the line says for one tick, and nothing more. It doesn't even hop the dogs.
fn follow(edit app: App) {
  line = app.line()
  if line.contains("Enter") {
    app.obey(:swap)
  } else if line.bytes.first_where(byte => byte.is_digit()) is some(key) {
    app.obey(pick_by_digit(key - '0'))
  } else if line.contains("Space leaps") {
    app.obey(:jump)
  } else if first_arrow(line) is some(heading) {
    app.obey(:steer(heading))
  }

  app.tick()
}

// Gives up after 40 seconds, which is longer than the boat takes to round a headland.
pub fn follow_until(edit app: App, is_done: fn(App) -> Bool) {
  for _ in 0..800 {
    if not is_done(app) { follow(edit app) }
  }

  expect is_done(app)
}

pub fn contents(app: App, box: HouseId) -> List<Letter> {
  app.game.mail.posted.filter(each => each.box == box).map(each => each.letter)
}

// Gives up after the time that it takes to run across the widest pier.
fn press_until(edit game: Game, arrow: Heading, is_done: fn(Carrier) -> Bool) {
  for _ in 0..16 {
    if is_done(game.carrier) { return }
    _ = game.obey(:steer(arrow))
    _ = game.tick()
  }
}

pub fn underfoot(game: Game) -> Ground { game.route.ground_at(game.carrier.at.cell()) }

// Pressing the hint's first arrow has to take the carrier one cell that way, and keep them dry.
// This takes a Game, since an App would stop at the finish with the step half taken.
pub fn check_first_arrow(take game: Game) {
  hint = advice.hint(game)
  expect hint.char_count() <= 52
  arrow = first_arrow(hint) else return
  if not game.carrier.is_on_foot() { return }

  // Someone who has just landed on wet planks is carried off them before any arrow counts.
  while underfoot(game) is :wet_planks and game.carrier.heading is :north { _ = game.tick() }

  from = game.carrier.at.cell()
  next = Cell { column: from.column + arrow.columns, row: from.row + arrow.rows }
  if arrow is :south and game.route.ground_at(next) is :water {
    // At a pier's end it has to turn them to face the boat, once any run along the edge is over.
    expect game.carrier.heading is not :south
    press_until(edit game, arrow, carrier => carrier.heading is :south)
    expect game.carrier.heading is :south and game.carrier.at.cell().row == from.row
  } else {
    press_until(edit game, arrow, carrier => carrier.at.cell() != from)
    expect game.carrier.at.cell() == next
  }

  expect underfoot(game).is_footing()
}
