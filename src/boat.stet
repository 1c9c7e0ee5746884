// The boat's course, and where its deck is on each tick.
import ./space { Cell, Point, column_width, tile_size }

part proofs/course

// Speeds are in units per tick. The slopes of a detour are 3-4-5 triangles, so a multiple of five
// keeps every position exact.
pub table Pace | speed: Int | title: Str {
  sunday       | 20         | "Sunday cruise"
  weekday      | 25         | "Weekday round"
  express      | 30         | "Express"
}

// The row that the boat follows past the piers.
const channel_row = 14

// The bow is the spot that the carrier jumps from. The prow comes to a point just ahead of it.
pub const bow_to_stern = 26 * column_width
const bow_to_prow = 4 * column_width
const half_beam = 3 * tile_size

// A detour slopes out from the channel, runs level past the headland's point, and slopes back.
const slope_length = 35 * column_width
const level_length = 12 * column_width
const detour_delay = 2 * slope_length * 2 / 5
pub const detour_columns = (2 * slope_length + level_length - detour_delay) / column_width

// The course starts at column 0. `detours` has the columns at which it turns out, from west to
// east, and each detour is over before the next begins.
pub data Course { detours: List<Int> }
  where every i in 1..detours.size { detours[i - 1] + detour_columns <= detours[i] }

// Returns how far the boat has gone when its bow passes this column of the channel.
pub fn Course.distance_to(self, column: Int) -> Int {
  column * column_width + @detours.count(start => start < column) * detour_delay
}

fn Course.point_at(self, distance: Int) -> Point {
  claim if distance % 5 == 0 {
    5 * (50 + distance - result.x) == 2 * @sloped(@detours.size, distance)
  }

  var point = Cell { column: 0, row: channel_row }.center().plus(Point { x: distance, y: 0 })
  for done, start in @detours {
    invariant if distance % 5 == 0 { 5 * (50 + distance - point.x) == 2 * @sloped(done, distance) }

    gone = distance - @distance_to(start)
    outward = gone.clamp(0, slope_length)
    inward = (gone - slope_length - level_length).clamp(0, slope_length)
    point = point.plus(Point { x: -(outward + inward) * 2 / 5, y: (outward - inward) * 4 / 5 })
  }

  point
}

const heading_length = 1000

// `velocity` is how far the bow moves in the next tick, and `heading` points from stern to bow.
pub data Boat { bow: Point, velocity: Point, heading: Point }

// Whether the heading is a thousand long, give or take rounding. Any other length would stretch or
// shrink the deck.
pub spec fn Boat.is_to_scale(self) -> Bool {
  998 * 998 <= @heading.x * @heading.x + @heading.y * @heading.y <= 1001 * 1001
}

// The hull swings around behind the bow, towards where the bow was a boat's length ago.
pub fn Course.boat_at(self, distance: Int, pace: Pace) -> Boat {
  // Even on a slope, three fifths of the boat's speed is to the east.
  claim if distance % 5 == 0 { pace.speed * 3 / 5 <= result.velocity.x <= pace.speed }

  // The hull goes bow first, and lies along the line from where the bow was 26 tiles ago.
  claim if distance % 5 == 0 { result.is_to_scale() and result.heading.x >= 0 }
  claim if distance % 5 == 0 and @point_at(distance - 2600) returns wake {
    spec east = result.bow.x - wake.x
    spec south = result.bow.y - wake.y
    spec rounding = east + max(south, -south)
    spec skew = result.heading.x * south - result.heading.y * east
    max(skew, -skew) <= rounding
  }

  proof slopes_never_overlap(self, @detours.size, distance - bow_to_stern, distance)
  proof slopes_never_overlap(self, @detours.size, distance, distance + pace.speed)
  bow = @point_at(distance)
  keel = bow.minus(@point_at(distance - bow_to_stern))
  length = (keel.x * keel.x + keel.y * keel.y).isqrt()
  proof scales_to_a_thousand(keel.x, keel.y, length)
  proof keeps_its_direction(keel.x, keel.y, length)
  Boat {
    bow,
    velocity: @point_at(distance + pace.speed).minus(bow),
    heading: Point { x: keel.x * heading_length / length, y: keel.y * heading_length / length },
  }
}

// Returns the point on the keel that's this far behind the bow.
pub fn Boat.point_astern(self, astern: Int) -> Point {
  @bow.minus(Point {
    x: @heading.x * astern / heading_length,
    y: @heading.y * astern / heading_length,
  })
}

// A place as it's measured from the boat: behind the bow, and to either side of the keel.
pub data Spot { astern: Int, abeam: Int }

// This measures between whole tiles, so that the deck that's drawn is the deck that's landed on.
// The keel runs along the top of the bow's tile.
pub fn Boat.locate(self, point: Point) -> Spot {
  east = (point.x.floor_div(tile_size) - @bow.x.floor_div(tile_size)) * tile_size
  south = (point.y.floor_div(tile_size) - @bow.y.floor_div(tile_size)) * tile_size + tile_size / 2
  Spot {
    astern: -(east * @heading.x + south * @heading.y) / heading_length,
    abeam: (south * @heading.x - east * @heading.y).abs() / heading_length,
  }
}

// How far inside the hull's side this is. The sides taper towards the prow.
pub fn Spot.inset(self) -> Int {
  min(half_beam, (@astern + bow_to_prow) / 2 + tile_size) - @abeam
}

pub fn Spot.is_on_deck(self) -> Bool { -bow_to_prow <= @astern <= bow_to_stern and @inset() > 0 }

// The hull's outline, grown by `margin` units. It reaches 26 tiles behind the bow, 4 ahead and 3 to
// each side, and its last 4 taper to 1 on each side at the prow. This shares nothing with the code
// above, so that a slip there can't change it too.
spec fn is_in_hull(boat: Boat, point: Point, margin: Int) -> Bool {
  east = point.x - point.x.floor_mod(100) - (boat.bow.x - boat.bow.x.floor_mod(100))
  south = point.y - point.y.floor_mod(100) + 50 - (boat.bow.y - boat.bow.y.floor_mod(100))

  // These are in thousandths of a unit, so nothing is rounded.
  ahead = east * boat.heading.x + south * boat.heading.y
  starboard = south * boat.heading.x - east * boat.heading.y
  aside = max(starboard, -starboard) - 1000 * margin
  -1000 * (2600 + margin) <= ahead <= 1000 * (400 + margin)
    and aside <= 300_000
    and 2 * aside + ahead <= 600_000
}

pub fn Boat.covers(self, point: Point) -> Bool {
  // In the channel, the deck is the bow's row and the row on each side, for the length of the hull.
  claim if @heading == Point { x: heading_length, y: 0 } and @bow.y == 2900 {
    spec columns_astern = @bow.cell().column - point.cell().column
    spec is_abreast = 13 <= point.cell().row <= 15
    (if result { is_abreast and -4 <= columns_astern <= 26 })
      and (if is_abreast and 0 <= columns_astern <= 26 { result })
  }

  // At any heading, the deck is the hull's outline, to within a fiftieth of a tile.
  claim if is_in_hull(self, point, margin: -2) { result }
  claim if result { is_in_hull(self, point, margin: 2) }

  @locate(point).is_on_deck()
}
