// Positions on the lake, seen from above. x grows to the east, which is the way the boat goes, and
// y grows to the south, away from the shore.

// A terminal's cell is about twice as tall as it's wide, so it holds two square tiles.
pub const tile_size = 100
pub const column_width = tile_size
pub const row_height = 2 * tile_size

pub const ticks_per_second = 20

// A position, or a velocity in units per tick.
pub data Point { x: Int, y: Int }

pub fn Point.plus(self, other: Point) -> Point { Point { x: @x + other.x, y: @y + other.y } }
pub fn Point.minus(self, other: Point) -> Point { Point { x: @x - other.x, y: @y - other.y } }
pub fn Point.times(self, factor: Int) -> Point { Point { x: @x * factor, y: @y * factor } }

pub fn Point.cell(self) -> Cell {
  claim 0 <= @x - 100 * result.column < 100 and 0 <= @y - 200 * result.row < 200

  Cell { column: @x.floor_div(column_width), row: @y.floor_div(row_height) }
}

pub data Cell { column: Int, row: Int }

pub fn Cell.center(self) -> Point {
  Point { x: @column * column_width + column_width / 2, y: @row * row_height + row_height / 2 }
}

// A rectangle of cells, which includes all four of its edges.
pub data Area { left: Int, right: Int, top: Int, bottom: Int }

// An area whose middle is at this column, or just east of it if the width is even.
pub fn Area.around(column: Int, width: Int, top: Int, bottom: Int) -> Area {
  left = column - (width - 1) / 2
  Area { left, right: left + width - 1, top, bottom }
}

pub fn Area.has(self, cell: Cell) -> Bool {
  @left <= cell.column <= @right and @top <= cell.row <= @bottom
}

expect Point { x: -1, y: 399 }.cell() == Cell { column: -1, row: 1 }
expect Area.around(10, 4, 0, 0) == Area { left: 9, right: 12, top: 0, bottom: 0 }
