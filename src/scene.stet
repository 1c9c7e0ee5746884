// Draws the lake from above. Everything has its own glyph, so the game can be read without color.
import random
import extra/tui { Frame, Style }
import ./boat { Boat, Spot, bow_to_stern }
import ./carrier { landing_from }
import ./game { Game }
import ./mail { HouseId, house_count }
import ./route { House, Route, beach_row, lane_row }
import ./space { Area, Cell, Point, column_width, tile_size }

// Colors from the terminal's table of 256.
const deep_water = u8(25)
const shallows = u8(31)
const ripple = u8(74)
const spray = u8(195)
const raindrop = u8(153)
const thin_fog = u8(248)
const thick_fog = u8(244)
const grass = u8(28)
const tuft = u8(149)
const forest = u8(22)
const sand = u8(180)
const timber = u8(94)
const wet_timber = u8(66)
const grain = u8(137)
const varnish = u8(179)
const white = u8(231)
const black = u8(16)
const silver = u8(252)
const red = u8(160)
const coral = u8(203)
const yellow = u8(226)
const cream = u8(230)
const pale_green = u8(120)
const navy = u8(19)
const roof_colors: [u8] = [124, 60, 130, 238, 88]

// The viewport has to reach this far below the point that it follows, to show the whole boat.
const rows_below_focus = 3

// How far the carrier can see to each side in fog.
const clear_columns = 12

data Paint { glyph: Str, color: u8, background: u8 }

const fog = Paint { glyph: "░", color: thin_fog, background: thick_fog }

// The part of the lake that's in view. `corner` is the cell at the frame's top left.
data Viewport { game: read Game, boat: Boat, corner: Cell }

// The viewport follows the carrier, but stays low enough to show the stern as the boat turns in.
pub fn target_of(game: Game) -> Point {
  at = game.carrier.at
  if not game.carrier.is_aboard() { return at }
  Point { ..at, y: max(at.y, game.boat().point_astern(bow_to_stern).y) }
}

// Moves the point that the viewport follows. It keeps up with any run or jump, and glides back to
// the boat after a swim.
pub fn follow(focus: Point, target: Point) -> Point {
  gap = target.minus(focus)
  if gap.x.abs() + gap.y.abs() <= 4 * column_width { return target }
  focus.plus(Point { x: gap.x / 3, y: gap.y / 3 })
}

pub fn draw(edit frame: Frame, game: Game, focus: Point) {
  corner = Cell {
    column: focus.cell().column - frame.columns * 2 / 5,
    row: max(focus.cell().row + rows_below_focus - frame.rows, min(0, (20 - frame.rows) / 3)),
  }

  viewport = Viewport { game, boat: game.boat(), corner }
  viewport.draw_ground_and_hull(edit frame)
  viewport.draw_trim(edit frame)
  for house in 0..house_count { viewport.draw_house(edit frame, house) }
  for dog in game.route.dogs { viewport.draw_dog(edit frame, dog) }
  viewport.put(
    edit frame,
    Cell { column: game.route.finish_column, row: lane_row },
    " POST OFFICE ",
    white,
    red,
  )
  viewport.draw_carrier(edit frame)
}

fn Viewport.is_fogged(self, column: Int) -> Bool {
  @game.day.has_fog and (column - @game.carrier.at.cell().column).abs() > clear_columns
}

// Writes text that's centered on a cell. With no background, it takes that of what's underneath.
fn Viewport.put(
  self,
  edit frame: Frame,
  at: Cell,
  text: Str,
  color: u8,
  background: u8? = none,
  shows_in_fog: Bool = false,
) {
  var column = at.column - (text.char_count() - 1) / 2
  for char in text.chars {
    behind = background else @paint(Cell { column, row: at.row }).background
    style = Style { color: :numbered(color), background: :numbered(behind), bold: true }
    if shows_in_fog or not @is_fogged(column) {
      frame.put(column - @corner.column, at.row - @corner.row, "{char}", style)
    }

    column += 1
  }
}

fn Viewport.draw_ground_and_hull(self, edit frame: Frame) {
  for row in 0..frame.rows {
    for column in 0..frame.columns {
      paint = @paint(Cell { column: @corner.column + column, row: @corner.row + row })
      style = Style { color: :numbered(paint.color), background: :numbered(paint.background) }
      frame.put(column, row, paint.glyph, style)
    }
  }
}

// Rain is drawn only on blank cells, so that it never hides the footing.
fn Viewport.ground_in_weather(self, cell: Cell) -> Paint {
  if @is_fogged(cell.column) { return fog }
  ground = ground_paint(@game.route, cell, @game.ticks)
  if @game.day.has_rain and ground.glyph == " " and has_raindrop(cell, @game.ticks) {
    return Paint { ..ground, glyph: "/", color: raindrop }
  }

  ground
}

// Each drop slants down to the west, a row every other tick.
fn has_raindrop(cell: Cell, ticks: Int) -> Bool {
  fallen = ticks / 2
  scatter(cell.column + fallen, cell.row - fallen) >= 94
}

// The hull is drawn a tile at a time, by the same measure that judges a landing.
fn Viewport.paint(self, cell: Cell) -> Paint {
  ground = @ground_in_weather(cell)
  lower = hull_color(@boat.locate(cell.center()))
  upper = hull_color(@boat.locate(cell.center().minus(Point { x: 0, y: tile_size })))
  match (upper, lower) {
    (none, none) => ground
    (none, some(color)) => Paint { glyph: "▄", color, background: ground.background }
    (some(color), none) => Paint { glyph: "▀", color, background: ground.background }
    (some(top), some(bottom)) if top == varnish and bottom == varnish => Paint {
      glyph: "─",
      color: grain,
      background: varnish,
    }
    (some(top), some(bottom)) if bottom == white => Paint {
      glyph: "▄",
      color: bottom,
      background: top,
    }
    (some(top), some(bottom)) => Paint { glyph: "▀", color: top, background: bottom }
  }
}

fn hull_color(spot: Spot) -> u8? {
  if not spot.is_on_deck() { return none }
  if spot.astern > bow_to_stern - 2 * tile_size { return red }
  if spot.inset() <= tile_size { white } else { varnish }
}

// Returns a number below 100 that looks random, and is always the same for a cell.
fn scatter(column: Int, row: Int) -> Int {
  var rng = random.stream(column, row)
  rng.below(100)
}

fn ground_paint(route: Route, cell: Cell, ticks: Int) -> Paint {
  chance = scatter(cell.column, cell.row)
  match route.ground_at(cell) {
    :planks => Paint { glyph: "═", color: grain, background: timber }
    :wet_planks => Paint { glyph: "≈", color: spray, background: wet_timber }
    :lane => Paint { glyph: "·", color: grain, background: sand }
    :water => {
      is_shallow =
        route.ground_at(Cell { ..cell, row: cell.row - 2 }) is :brush or cell.row <= beach_row + 2
      is_rippling = chance < 9 and (ticks / 12 + chance) % 3 > 0
      Paint {
        glyph: if is_rippling { "~" } else { " " },
        color: ripple,
        background: if is_shallow { shallows } else { deep_water },
      }
    }
    :brush if route.ground_at(Cell { ..cell, row: cell.row + 1 }) is :water => Paint {
      glyph: "▀",
      color: grass,
      background: shallows,
    }
    :brush if chance < 12 => Paint { glyph: "♠", color: forest, background: grass }
    :brush if chance < 15 => Paint { glyph: "'", color: tuft, background: grass }
    :brush => Paint { glyph: " ", color: forest, background: grass }
  }
}

// Draws the boat's wake and its lettering.
fn Viewport.draw_trim(self, edit frame: Frame) {
  for step in 1..=6 {
    foam = @boat.point_astern(bow_to_stern + 2 * step * column_width).cell()
    spread = if step > 2 and (step + @game.ticks / 4) % 2 == 0 { 1 } else { 0 }
    for row in [foam.row - spread, foam.row + spread] {
      cell = Cell { ..foam, row }
      if @game.route.ground_at(cell) is :water { @put(edit frame, cell, "~", spray) }
    }
  }

  @put(
    edit frame,
    @boat.point_astern(bow_to_stern / 2).cell(),
    " MAIL ",
    white,
    navy,
    shows_in_fog: true,
  )
}

fn Viewport.draw_house(self, edit frame: Frame, id: HouseId) {
  house = @game.route.houses[id]
  if house.is_lighthouse {
    @draw_lighthouse(edit frame, house)
  } else {
    roof = roof_colors[id % roof_colors.size]
    @put(edit frame, Cell { ..house.box, row: 0 }, "▄▄█████▄█", roof)
    @put(edit frame, Cell { ..house.box, row: 1 }, "███████████", roof)
    @put(edit frame, Cell { ..house.box, row: 2 }, centered(house.name, 11), black, cream)
  }

  mail = @game.mail
  if mail.is_delivered(id) {
    @put(edit frame, house.box, "[✓]", black, pale_green)
  } else if mail.posted.any(each => each.box == id and each.letter is :parcel(_, _)) {
    @put(edit frame, house.box, "[?]", white, red)
  } else {
    @put(edit frame, house.box, "[ ]", black, silver)
  }

  if mail.has_outgoing(id) {
    @put(edit frame, Cell { ..house.box, column: house.box.column + 2 }, "►", coral)
  }
}

fn centered(text: Str, width: Size) -> Text {
  text.pad_start((width + text.char_count()) / 2).pad_end(width)
}

fn Viewport.draw_lighthouse(self, edit frame: Frame, house: House) {
  (column, row) = (house.box.column + 5, house.box.row)
  beam = if @game.ticks / 10 % 2 == 0 { "-=█=-" } else { "█" }
  @put(edit frame, Cell { column, row: row - 5 }, "▄█▄", red)
  @put(edit frame, Cell { column, row: row - 4 }, beam, yellow)
  for stripe in 1..=3 {
    @put(edit frame, Cell { column, row: row - stripe }, "▀▀▀", red, white)
  }

  @put(
    edit frame,
    Cell { column: house.box.column - 8, row },
    centered(house.name, 11),
    black,
    cream,
  )
}

table sleeping_dog(length: Int) -> Str {
  3    => "U_U"
  5    => "U-.-U"
  else => "U-.-U)~"
}

// A sleeping dog stretches across the whole way, and one that's awake has moved out of it.
fn Viewport.draw_dog(self, edit frame: Frame, dog: Area) {
  middle = Cell { column: (dog.left + dog.right) / 2, row: dog.top }
  is_blinking = @game.ticks / 10 % 2 == 0
  if @game.woken_dogs.has(dog) {
    seat = if dog.top == lane_row {
      Cell { ..middle, row: lane_row - 1 }
    } else if @game.route.ground_at(middle) is :planks {
      Cell { column: dog.left - 6, row: lane_row }
    } else {
      Cell { ..middle, column: dog.left - 6 }
    }

    @put(edit frame, seat, if is_blinking { "Uo.oU/" } else { "UoOoU_" }, timber, cream)
    return
  }

  @put(edit frame, middle, sleeping_dog(dog.right - dog.left + 1), timber, cream)
  snore = Cell {
    column: dog.right + 1,
    row: if dog.top == lane_row { dog.top - 1 } else { dog.top },
  }

  @put(edit frame, snore, if is_blinking { "z" } else { "Z" }, white)
}

fn Viewport.draw_carrier(self, edit frame: Frame) {
  stance = @game.carrier.stance
  if stance is :aboard(0) and @game.pace is :sunday {
    @put(edit frame, landing_from(@boat).cell(), "×", yellow)
  }

  cell = @game.carrier.at.cell()
  limbs = match stance {
    :airborne(_, _) => "\\@/"
    :skidding(_, _) => "=@="
    :sprawled(_) => "*@*"
    :swapping(_) => "<@>"
    :swimming(ticks_left) => if ticks_left / 5 % 2 == 0 { "~(@)~" } else { "(@)" }
    :aboard(_) | :running | :standing => "@"
  }

  @put(edit frame, cell, limbs, yellow)
  @put(edit frame, cell, "@", black, yellow)
}
