// How the carrier moves: on deck, in the air, on foot and in the lake.
import ./boat { Boat, bow_to_stern }
import ./route { Route, beach_row, lane_row }
import ./space { Cell, Point }

// Speeds are in units per tick. A leap covers three rows or six columns.
const run_speed = 50
const deck_speed = 100
pub const leap_ticks = 12
const skid_ticks = 8
const sprawl_ticks = 16
const swap_ticks = 8
const swim_ticks = 50

pub table Heading | columns: Int | rows: Int {
  north           | 0            | -1
  south           | 0            | 1
  west            | -1           | 0
  east            | 1            | 0
}

fn Heading.stride(self) -> Point { Point { x: @columns, y: @rows }.times(run_speed) }

fn Heading.is_opposite(self, other: Heading) -> Bool {
  @columns == -other.columns and @rows == -other.rows
}

fn Heading.next_to(self, cell: Cell) -> Cell {
  Cell { column: cell.column + @columns, row: cell.row + @rows }
}

pub type Stance =
  | aboard(astern: Int)  // walking forward until this is 0, which is the bow
  | airborne(velocity: Point, ticks_left: Int)
  | skidding(speed: Int, ticks_left: Int)  // eastward, after landing on wet planks
  | sprawled(ticks_left: Int)
  | running
  | standing
  | swapping(ticks_left: Int)
  | swimming(ticks_left: Int)

pub type Event = boarded | landed | splashed | fished_out

// A terminal doesn't report that a key was released, so the carrier keeps running. `next_turn` is a
// direction that was asked for, which is taken as soon as there's a way to go.
pub data Carrier {
  at: Point,
  stance: Stance,
  heading: Heading = :north,
  next_turn: Heading? = none,
}

pub fn Carrier.new(boat: Boat) -> Carrier { Carrier { at: boat.bow, stance: :aboard(0) } }

pub fn Carrier.is_aboard(self) -> Bool { @stance is :aboard(_) }

pub fn Carrier.is_on_foot(self) -> Bool { @stance is :running | :standing }

pub fn Carrier.steer(edit self, heading: Heading) {
  if @stance is not :aboard(_) | :swimming(_) { @next_turn = heading }
}

// A jump from the bow adds a spring towards the shore to the boat's own motion.
fn spring_velocity(boat: Boat) -> Point { boat.velocity.plus(Heading.north.stride()) }

// Whether a jump with this velocity began at the bow. That one always goes both east, with the
// boat, and north, since the spring is faster than any boat turns out. A leap on foot goes just one
// way.
pub fn is_spring(velocity: Point) -> Bool { velocity.x > 0 and velocity.y < 0 }

// Returns where a jump from the bow would come down, if it began now.
pub fn landing_from(boat: Boat) -> Point {
  claim result.x == boat.bow.x + 12 * boat.velocity.x
    and result.y == boat.bow.y + 12 * (boat.velocity.y - 50)

  boat.bow.plus(spring_velocity(boat).times(leap_ticks))
}

// Springs from the bow, or leaps ahead on foot. Nobody leaps into a bush or a wall.
pub fn Carrier.jump(edit self, route: Route, boat: Boat) {
  if @stance is :aboard(0) {
    self = Carrier { at: boat.bow, stance: :airborne(spring_velocity(boat), leap_ticks) }
  } else if @is_on_foot() {
    landing = @at.plus(@heading.stride().times(leap_ticks))
    if route.ground_at(landing.cell()) is not :brush {
      @stance = :airborne(@heading.stride(), leap_ticks)
    }
  }
}

// A dog only trips someone whose feet are on the ground.
pub fn Carrier.trip(edit self) {
  require @is_on_foot()

  @stance = :sprawled(sprawl_ticks)
}

pub fn Carrier.start_swap(edit self) { @stop(:swapping(swap_ticks)) }

// Moves on by one tick. `boat` is where the boat is at the end of that tick.
pub fn Carrier.tick(edit self, route: Route, boat: Boat) -> Event? {
  match @stance {
    :aboard(astern) => @stand_on_deck(boat, max(astern - deck_speed, 0))
    :airborne(velocity, ticks_left) => {
      @at = @at.plus(velocity)
      if ticks_left <= 1 { return @come_down(route, boat, velocity) }
      @stance = :airborne(velocity, ticks_left - 1)
    }
    :skidding(speed, ticks_left) => {
      @at.x += speed
      if not route.ground_at(@at.cell()).is_footing() { return @fall_in() }
      @stance = if ticks_left > 1 { :skidding(speed, ticks_left - 1) } else { :running }
    }
    :sprawled(ticks_left) => {
      @stance = if ticks_left > 1 { :sprawled(ticks_left - 1) } else { :running }
    }
    :running if route.ground_at(@at.cell()) is :wet_planks => {
      // Wet planks give no grip to turn or stop, even at the end of the pier.
      @at = @at.plus(@heading.stride())
      if not route.ground_at(@at.cell()).is_footing() { return @fall_in() }
    }
    :running | :standing => {
      @turn(route)
      if @stance is :running { @run(route) }
    }
    :swapping(ticks_left) => @stance = if ticks_left > 1 {
      :swapping(ticks_left - 1)
    } else {
      :standing
    }
    :swimming(ticks_left) => {
      if ticks_left <= 1 {
        @stand_on_deck(boat, bow_to_stern)
        return :fished_out
      }

      @stance = :swimming(ticks_left - 1)
    }
  }

  none
}

fn Carrier.stand_on_deck(edit self, boat: Boat, astern: Int) {
  self = Carrier { at: boat.point_astern(astern), stance: :aboard(astern) }
}

fn Carrier.come_down(edit self, route: Route, boat: Boat, velocity: Point) -> Event {
  if boat.covers(@at) {
    @stance = :aboard(boat.locate(@at).astern)
    return :boarded
  }

  ground = route.ground_at(@at.cell())
  if not ground.is_footing() { return @fall_in() }
  skids = ground is :wet_planks and velocity.x != 0
  @stance = if skids { :skidding(velocity.x, skid_ticks) } else { :running }
  :landed
}

fn Carrier.fall_in(edit self) -> Event {
  @stance = :swimming(swim_ticks)
  :splashed
}

// Asking to go back the other way stops a run. Someone who's standing can face any way.
fn Carrier.turn(edit self, route: Route) {
  wanted = @next_turn else return
  if @stance is :running and wanted.is_opposite(@heading) {
    @stance = :standing
  } else if @stance is :standing or can_turn_at_a_run(route, @at.cell(), wanted) {
    (@heading, @stance) = (wanted, :running)
  } else {
    return
  }

  @next_turn = none
}

// A turn to the side waits for the lane. On a wide path, it would only run into the verge.
fn can_turn_at_a_run(route: Route, cell: Cell, wanted: Heading) -> Bool {
  (wanted is :north | :south or cell.row == lane_row)
    and route.ground_at(wanted.next_to(cell)).is_footing()
}

fn Carrier.run(edit self, route: Route) {
  next = @at.plus(@heading.stride())
  if route.ground_at(next.cell()).is_footing() { @at = next } else { @stop(:standing) }
}

// A run down has left the lane behind, so a sideways turn that's waiting for it ends with the run.
fn Carrier.stop(edit self, stance: Stance) {
  is_run_down = @stance is :running and @heading is :south and @at.cell().row > beach_row
  if is_run_down and @next_turn is some(:west | :east) { @next_turn = none }
  @stance = stance
}
