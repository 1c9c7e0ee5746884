const course = Course { detours: [100, 200] }
const bends = [10_000, 13_500, 14_700, 18_200, 22_800, 26_300, 27_500, 31_000]

fn covers_cell(boat: Boat, column: Int, row: Int) -> Bool {
  boat.covers(Cell { column, row }.center())
}

test "the deck ends at the stern and at the rails" {
  boat = course.boat_at(course.distance_to(50), :weekday)
  expect boat.bow.cell() == Cell { column: 50, row: 14 }
  expect covers_cell(boat, 24, 14) and not covers_cell(boat, 23, 14)
  expect covers_cell(boat, 54, 14) and not covers_cell(boat, 55, 14)
  expect covers_cell(boat, 40, 13) and not covers_cell(boat, 40, 12)
  expect covers_cell(boat, 40, 15) and not covers_cell(boat, 40, 16)
}

test "the boat keeps its speed on every tick, around headlands too" {
  pace = each(Pace.all)
  for tick in 0..2000 {
    boat = course.boat_at(tick * pace.speed, pace)
    expect boat.velocity.x > 0

    // A tick that rounds a bend covers the same distance, but not in a straight line.
    if not bends.any(bend => tick * pace.speed < bend < (tick + 1) * pace.speed) {
      expect boat.velocity.x.pow(2) + boat.velocity.y.pow(2) == pace.speed.pow(2)
    }

    expect course.boat_at((tick + 1) * pace.speed, pace).bow == boat.bow.plus(boat.velocity)
  }
}

test "a detour rejoins the channel 28 columns late" {
  column = 100 + detour_columns
  expect course.distance_to(column) == (column + 28) * column_width
  expect course.boat_at(course.distance_to(column), :sunday).bow
    == Cell { column, row: 14 }.center()
}

// Returns how far a point is along the hull and across it, by trigonometry.
fn measured(boat: Boat, point: Point) -> (F64, F64) {
  gap = point.minus(boat.bow)
  (x, y) = (F64(gap.x), F64(gap.y))
  angle = y.atan2(x) - F64(boat.heading.y).atan2(F64(boat.heading.x))
  (x.hypot(y) * angle.cos(), (x.hypot(y) * angle.sin()).abs())
}

test "a turning deck covers what's well inside the hull, and nothing that's well outside" {
  for distance in 10_000..24_000 by 325 {
    boat = course.boat_at(distance, :weekday)
    for x in -3000..800 by 70 {
      for y in -2600..2600 by 70 {
        point = boat.bow.plus(Point { x, y })
        (ahead, aside) = measured(boat, point)
        if -2400.0 < ahead < -200.0 and aside < 130.0 { expect boat.covers(point) }
        if ahead < -2800.0 or ahead > 600.0 or aside > 480.0 { expect not boat.covers(point) }
      }
    }
  }
}
