// The shore: its houses, piers, lanes and dogs. A route's number and the day decide all of it.
import random
import ./boat { Course, detour_columns }
import ./day { Day }
import ./mail { HouseId, house_count }
import ./space { Area, Cell }

pub type RouteNumber = Int where it >= 1

// Four digits are easy to remember, and to pass on to a rival. A player may ask for a higher route.
pub const last_drawn_route = 9999

pub fn any_route_number() -> RouteNumber {
  // The tests play every one of these.
  claim result <= last_drawn_route

  1 + Random.below(last_drawn_route)
}

// The rows of the shore, from north to south.
const box_row = 3
pub const lane_row = 4
pub const beach_row = 5
pub const pier_end_row = 11
const lighthouse_box_row = 17
const point_row = 21

const wet_rows = 2

// These are in columns. A dog on a pier or on a lighthouse's path lies across all of it.
const lighthouse_path_width = 3
const lane_dog_length = 3

pub const sender_count = 7

// Where the first pier is, and how far a headland's piers are from the boat's detour, in columns.
const first_pier_column = 60
const pier_to_detour = 14
const detour_to_pier = 17
const last_pier_to_finish = 44

const names: List<Text> = [
  "Abbott", "Baxter", "Bixby", "Crane", "Delgado", "Eriksen", "Finch", "Gupta", "Hale", "Holt",
  "Ito", "Kowalski", "Lindgren", "Marsh", "Moreau", "Novak", "Okafor", "Pruitt", "Quill", "Rossi",
  "Sato", "Tuttle", "Voss", "Wrigley",
]

pub type Ground = water | brush | lane | planks | wet_planks

pub fn Ground.is_footing(self) -> Bool { self is :lane | :planks | :wet_planks }

// `reach` is where the box can be reached from. `stop` is the same for the houses that one trip
// ashore can serve.
pub data House { name: Text, box: Cell, reach: Area, stop: Int, is_lighthouse: Bool = false }

// The reach is the two rows in front of the box, and one to three columns to each side.
spec fn House.reach_adjoins_box(self) -> Bool {
  1 <= @box.column - @reach.left <= 3
    and @reach.right - @box.column == @box.column - @reach.left
    and @reach.top == @box.row + (if @is_lighthouse { -2 } else { 1 })
    and @reach.bottom == @reach.top + 1
}

// The last rows of a wet pier are slippery.
pub data Pier { area: Area, house: HouseId, stop: Int, is_wet: Bool }

pub type Route {
  pub readonly number: RouteNumber,
  pub readonly houses: List<House> = [],
  pub readonly piers: List<Pier> = [],
  pub readonly lanes: List<Area> = [],
  pub readonly dogs: List<Area> = [],
  // The column of each headland's point.
  pub readonly headlands: List<Int> = [],
  pub readonly course: Course = Course { detours: [] },
  pub readonly finish_column: Int = 0,
  // Whose parcel belongs in each pigeonhole of the boat's rack.
  pub readonly rack: List<HouseId> = [],
  pub readonly senders: List<HouseId> = [],
}
  // A box is reached from just in front of it, and the boxes are far apart, from west to east.
  claim every house in @houses { house.reach_adjoins_box() }
  claim every east in 0..@houses.size {
    every west in 0..east { @houses[west].box.column + 40 <= @houses[east].box.column }
  }

  // No name could be read as an offer of that key.
  claim every house in @houses { not house.name.contains("Enter") }

  // A pier leads to its own house's box, at the same stop.
  claim every pier in @piers {
    pier.house < @houses.size
      and @houses[pier.house].reach == Area { ..pier.area, top: 4, bottom: 5 }
      and @houses[pier.house].stop == pier.stop
  }

  // The piers are at least five columns wide, and in the order of their houses.
  claim every pier in @piers { pier.area.left + 4 <= pier.area.right }
  claim every east in 0..@piers.size {
    every west in 0..east { @piers[west].house < @piers[east].house }
  }

// Whether the next house can have its box at this column.
spec fn Route.has_room_at(self, column: Int) -> Bool {
  every house in @houses { house.box.column + 40 <= column }
}

type PierWidth = Int where it == 5 or it == 7

data PierPlan { width: PierWidth, is_wet: Bool = false, has_dog: Bool = false }

type StopPlan = single(PierPlan) | headland(before: PierPlan, after: PierPlan)

// The piers get narrower, and each hazard is met alone before it's met with the other.
fn plan_stops(edit rng: random.Rng) -> List<StopPlan> {
  is_wet = rng.chance(0.5)
  [
    :single(PierPlan { width: 7 }),
    :single(PierPlan { width: 7, has_dog: true }),
    :headland(PierPlan { width: 7, is_wet: true }, PierPlan { width: 5 }),
    :single(PierPlan { width: 5, is_wet, has_dog: not is_wet }),
    :headland(PierPlan { width: 5, has_dog: true }, PierPlan { width: 5, is_wet: not is_wet }),
    :single(PierPlan { width: 5, is_wet: true, has_dog: true }),
  ]
}

pub fn Route.new(number: RouteNumber) -> Route {
  var rng = random.new(number), route = Route { number }, column = first_pier_column
  for stop, plan in plan_stops(edit rng) {
    invariant route.has_room_at(if stop > 0 { column + 40 } else { column })

    if stop > 0 { column += 56 + rng.below(9) }
    match plan {
      :single(pier) => route.add_pier(column, stop, pier, edit rng)
      :headland(before, after) => {
        route.add_pier(column, stop, before, edit rng)
        column = route.add_headland(column, stop, edit rng)
        route.add_pier(column, stop, after, edit rng)
      }
    }
  }

  route.finish_column = column + last_pier_to_finish
  route.choose_mail(List.filled_by(house_count, house => HouseId(house)), edit rng)
  route
}

// Returns the same shore with that day's weather and mail. Monday's is the route as it is.
pub fn Route.on(number: RouteNumber, day: Day) -> Route {
  claim result.number == number

  var route = Route.new(number)
  if day is :monday { return route }

  // A later day takes the houses in the order of Monday's rack. Any other would change its mail.
  var rng = random.stream(number, Int(day))
  route.choose_mail(route.rack, edit rng)
  if day.has_dogs { route.put_a_dog_on_every_pier() }
  if day.has_rain {
    route.piers = route.piers.map(pier => Pier { ..pier, is_wet: true })
  }

  route
}

// Chooses which of the houses have a letter to send, and which pigeonhole each one has.
fn Route.choose_mail(edit self, take houses: List<HouseId>, edit rng: random.Rng) {
  @senders = rng.sample(houses, sender_count)
  @rack = houses
  rng.shuffle(edit @rack)
}

// The dogs have a stream of their own, after those of the days, so Friday's lie where Tuesday's
// did.
fn Route.put_a_dog_on_every_pier(edit self) {
  var rng = random.stream(@number, Day.all.size)
  for pier in @piers {
    has_dog = @dogs.any(dog => pier.area.has(Cell { column: dog.left, row: dog.top }))
    if not has_dog { @dogs.push(dog_across(pier.area, edit rng)) }
  }
}

fn dog_across(pier: Area, edit rng: random.Rng) -> Area {
  row = 7 + rng.below(2)
  Area { ..pier, top: row, bottom: row }
}

fn Route.unused_name(self, edit rng: random.Rng) -> Text {
  claim names.has(result)

  unused = names.filter(name => not @houses.any(house => house.name == name))
  rng.choice(unused) else panic("there are more names than houses")
}

fn Route.add_pier(edit self, column: Int, stop: Int, plan: PierPlan, edit rng: random.Rng) {
  proved require @has_room_at(column)
  claim @has_room_at(column + 40)

  box = Cell { column, row: box_row }
  reach = Area.around(column, plan.width, lane_row, beach_row)
  @houses.push(House { name: @unused_name(edit rng), box, reach, stop })
  @lanes.push(Area.around(column, plan.width, lane_row, lane_row))
  area = Area.around(column, plan.width, beach_row, pier_end_row)
  @piers.push(Pier { area, house: @houses.size - 1, stop, is_wet: plan.is_wet })
  if plan.has_dog { @dogs.push(dog_across(area, edit rng)) }
}

// A lane crosses the headland's neck from the pier at `start`, and a path leads from it out to the
// lighthouse. Returns the column at which the lane ends.
fn Route.add_headland(edit self, start: Int, stop: Int, edit rng: random.Rng) -> Int {
  proved require @has_room_at(start + 40)
  claim @has_room_at(result)

  middle = start + pier_to_detour + detour_columns / 2
  end = start + pier_to_detour + detour_columns + detour_to_pier
  @course.detours.push(start + pier_to_detour)
  @headlands.push(middle)
  @lanes.push(Area { left: start, right: end, top: lane_row, bottom: lane_row })
  @lanes.push(Area.around(middle, lighthouse_path_width, beach_row, lighthouse_box_row - 1))
  box = Cell { column: middle, row: lighthouse_box_row }
  reach = Area.around(middle, lighthouse_path_width, box.row - 2, box.row - 1)
  @houses.push(House { name: @unused_name(edit rng), box, reach, stop, is_lighthouse: true })

  row = 9 + rng.below(4)
  @dogs.push(Area.around(middle, lighthouse_path_width, row, row))
  for from in [start, middle] {
    @dogs.push(Area.around(from + 14 + rng.below(14), lane_dog_length, lane_row, lane_row))
  }

  end
}

// A headland narrows towards its point about as steeply as the boat's detour does.
fn is_on_headland(middle: Int, cell: Cell) -> Bool {
  cell.row <= point_row and 2 * (cell.column - middle).abs() <= 8 + 3 * (point_row - cell.row)
}

// The claim has its own test, so that a slip in `Area.has` can't change it too.
spec fn is_within(cell: Cell, area: Area) -> Bool {
  area.left <= cell.column <= area.right and area.top <= cell.row <= area.bottom
}

pub fn Route.ground_at(self, cell: Cell) -> Ground {
  // There's footing on the piers and the lanes, and nowhere else.
  claim result.is_footing()
    == (@piers.any(pier => is_within(cell, pier.area)) or @lanes.any(lane => is_within(cell, lane)))

  if @piers.first_where(pier => pier.area.has(cell)) is some(pier) {
    return if pier.is_wet and cell.row > pier_end_row - wet_rows { :wet_planks } else { :planks }
  }

  if @lanes.any(lane => lane.has(cell)) { return :lane }
  is_land = cell.row <= beach_row or @headlands.any(middle => is_on_headland(middle, cell))
  if is_land { :brush } else { :water }
}

// Returns the house whose box can be reached from this cell.
pub fn Route.box_in_reach(self, cell: Cell) -> HouseId? {
  // No box is reached from afar.
  claim if result is some(id) {
    id < @houses.size
      and -3 <= cell.column - @houses[id].box.column <= 3
      and -2 <= cell.row - @houses[id].box.row <= 2
  }

  // A pier's box is reached from its top plank and the lane above that, and from nowhere else.
  claim every pier in @piers {
    (result == some(pier.house))
      == (pier.area.left <= cell.column <= pier.area.right and 4 <= cell.row <= 5)
  }

  // A lighthouse's is reached from the last two rows of its path.
  claim every id: HouseId {
    if @houses.get(id) is some(house)
        and house.is_lighthouse
        and -1 <= cell.column - house.box.column <= 1
        and 1 <= house.box.row - cell.row <= 2 {
      result == some(id)
    }
  }

  HouseId.of(try @houses.find_where(house => house.reach.has(cell)))
}
