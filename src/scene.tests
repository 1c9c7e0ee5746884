import ./boat { Pace }
import ./day { Day }
import ./helpers/route_1 { lindgren }

fn game_at(ticks: Int, pace: Pace = :weekday, day: Day = :monday) -> Game {
  var game = Game.new(1, pace, day)
  for _ in 0..ticks { _ = game.tick() }
  game
}

fn picture(game: Game) -> Frame {
  var frame = Frame.new((80, 17))
  draw(edit frame, game, target_of(game))
  frame
}

test "the first pier comes into view with its name and its flag" {
  game = game_at(200)
  lines = picture(game).text().lines().map(line => "{line}")
  expect lines[2].contains(game.route.houses[lindgren].name) and lines[3].contains("[ ]►")
  expect lines[11].char_list()[39..46] == "═══════".char_list()
  expect lines[14].char_list()[32] == '@'
}

// Returns what's drawn on an area's top row. The view's focus is at the frame's column 32.
fn drawn_on(game: Game, area: Area) -> List<Char> {
  var frame = Frame.new((80, 17))
  draw(edit frame, game, Cell { column: area.left, row: 0 }.center())
  frame.text().lines()[area.top].char_list()[32..33 + area.right - area.left]
}

test "every sleeping dog and wet plank is drawn just where it lies" {
  game = game_at(0, day: each(:monday, :tuesday, :wednesday, :friday))
  for dog in game.route.dogs {
    expect ["U_U", "U-.-U", "U-.-U)~"].any(glyphs => glyphs.char_list() == drawn_on(game, dog))
  }

  for pier in game.route.piers {
    for row in 9..=11 {
      plank = if pier.is_wet and row >= 10 { '≈' } else { '═' }
      expect drawn_on(game, Area { ..pier.area, top: row }).all(glyph => glyph == plank)
    }
  }
}

test "a box with the wrong parcel isn't drawn as delivered" {
  var game = game_at(228)
  _ = game.obey(:pick(0))
  _ = game.obey(:jump)
  while game.box_in_reach() is none { _ = game.tick() }
  expect game.obey(:swap) is some(:misdelivered(_))
  expect picture(game).text().lines()[3].contains("[?]")
}

test "the landing is marked only on the Sunday cruise" {
  expect picture(game_at(0, :sunday)).text().lines()[11].char_list()[34] == '×'
  expect not picture(game_at(0, each(:weekday, :express))).text().contains("×")
}

test "the hull is drawn just where a jump would land aboard" {
  game = game_at(each(0, 1, 2, 3, 800, 900, 1000, 1100))
  viewport = Viewport { game, boat: game.boat(), corner: Cell { column: 0, row: 0 } }
  bow = game.boat().bow.cell()
  for column in bow.column - 32..bow.column + 8 {
    for row in 10..34 {
      cell = Cell { column, row }
      is_deck =
        [1, 101].any(depth => game.boat().covers(Point { x: column * 100, y: row * 200 + depth }))
      expect (viewport.paint(cell) != ground_paint(game.route, cell, game.ticks)) == is_deck
    }
  }
}

test "the view follows the boat around a headland" {
  text = picture(game_at(each(850, 950, 1050))).text()
  expect text.contains("@") and text.contains("MAIL")
}

test "the view catches up with a carrier who's far away" {
  var focus = Point { x: 0, y: 0 }
  target = Point { x: 60_000, y: 2900 }
  for _ in 0..20 { focus = follow(focus, target) }
  expect focus == target
}

// Returns where the raindrops are on a row of open water.
fn raindrops(game: Game) -> List<Bool> {
  picture(game).text().lines()[9].char_list().map(glyph => glyph == '/')
}

test "rain falls on Wednesday and Friday" {
  day = each(Day.all)
  (earlier, later) = (raindrops(game_at(0, :sunday, day)), raindrops(game_at(2, :sunday, day)))
  expect earlier.has(true) == (day is :wednesday | :friday)
  if earlier.has(true) { expect earlier != later }
}

test "in fog, a plank 12 columns from the carrier is drawn, and one 13 away isn't" {
  // The first pier covers columns 57 to 63. It's ahead of the carrier, and then behind.
  (ticks, column, side) = each((190, 48, 1), (286, 72, -1))
  game = game_at(ticks, day: :thursday)
  expect game.carrier.at.cell().column == column
  row = picture(game).text().lines()[9].char_list()
  expect row[32 + 12 * side] == '═' and row[32 + 13 * side] == '░'
}

test "fog hides all but the boat, and goes by the carrier even if the view lags" {
  // The carrier lands on the first pier, and watches the boat go by.
  var game = game_at(228, day: :thursday)
  if each(true, false) { _ = game.obey(:jump) }
  lag = each(0, 5)
  while not game.is_over() {
    for _ in 0..50 { _ = game.tick() }
    var frame = Frame.new((80, 17))
    left = game.carrier.at.cell().column - lag - 32
    draw(edit frame, game, Cell { column: left + 32, row: 0 }.center())
    for row, line in frame.text().lines() {
      for column, glyph in line.char_list() {
        x = (left + column) * 100
        is_deck = [1, 101].any(depth => game.boat().covers(Point { x, y: row * 200 + depth }))
        expect (glyph == '░') == ((column - 32 - lag).abs() > 12 and not is_deck)
      }
    }

    if game.carrier.is_aboard() { expect picture(game).text().contains(" MAIL ") }
  }
}

test "the whole hull shows through fog" {
  hull = picture(game_at(0, day: :thursday)).text().lines()[14].char_list()[6..37]
  expect hull == picture(game_at(0)).text().lines()[14].char_list()[6..37]
}

expect not picture(game_at(0, day: each(:monday, :tuesday, :wednesday, :friday)))
  .text()
  .contains("░")
