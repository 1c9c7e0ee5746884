import ./boat { Pace }

fn game_at(ticks: Int, pace: Pace = :weekday) -> Game {
  var game = Game.new(1, pace)
  for _ in 0..ticks { _ = game.tick() }
  game
}

fn picture(game: Game) -> Frame {
  var frame = Frame.new((80, 17))
  draw(edit frame, game, target_of(game))
  frame
}

test "the first pier comes into view with its name and its flag" {
  game = game_at(200)
  lines = picture(game).text().lines().map(line => "{line}")
  expect lines[2].contains(game.route.houses[0].name) and lines[3].contains("[ ]►")
  expect lines[11].char_list()[39..46] == "═══════".char_list()
  expect lines[14].char_list()[32] == '@'
}

// Returns what's drawn on an area's top row. The view's focus is at the frame's column 32.
fn drawn_on(game: Game, area: Area) -> List<Char> {
  var frame = Frame.new((80, 17))
  draw(edit frame, game, Cell { column: area.left, row: 0 }.center())
  frame.text().lines()[area.top].char_list()[32..33 + area.right - area.left]
}

test "every sleeping dog and wet plank is drawn just where it lies" {
  game = game_at(0)
  for dog in game.route.dogs {
    expect ["U_U", "U-.-U", "U-.-U)~"].any(glyphs => glyphs.char_list() == drawn_on(game, dog))
  }

  for pier in game.route.piers {
    for row in 9..=11 {
      plank = if pier.is_wet and row >= 10 { '≈' } else { '═' }
      expect drawn_on(game, Area { ..pier.area, top: row }).all(glyph => glyph == plank)
    }
  }
}

test "a box with the wrong parcel isn't drawn as delivered" {
  var game = game_at(228)
  _ = game.obey(:pick(0))
  _ = game.obey(:jump)
  while game.box_in_reach() is none { _ = game.tick() }
  expect game.obey(:swap) is some(:misdelivered(_))
  expect picture(game).text().lines()[3].contains("[?]")
}

test "the landing is marked only on the Sunday cruise" {
  expect picture(game_at(0, :sunday)).text().lines()[11].char_list()[34] == '×'
  expect not picture(game_at(0, each(:weekday, :express))).text().contains("×")
}

test "the hull is drawn just where a jump would land aboard" {
  game = game_at(each(0, 1, 2, 3, 800, 900, 1000, 1100))
  view = View { game, boat: game.boat(), corner: Cell { column: 0, row: 0 } }
  bow = game.boat().bow.cell()
  for column in bow.column - 32..bow.column + 8 {
    for row in 10..34 {
      cell = Cell { column, row }
      is_deck =
        [1, 101].any(depth => game.boat().covers(Point { x: column * 100, y: row * 200 + depth }))
      expect (view.paint(cell) != ground_paint(game.route, cell, game.ticks)) == is_deck
    }
  }
}

test "the view follows the boat around a headland" {
  text = picture(game_at(each(850, 950, 1050))).text()
  expect text.contains("@") and text.contains("MAIL")
}

test "the view catches up with a carrier who's far away" {
  var focus = Point { x: 0, y: 0 }
  target = Point { x: 60_000, y: 2900 }
  for _ in 0..20 { focus = follow(focus, target) }
  expect focus == target
}
