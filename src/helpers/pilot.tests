// A player for the tests, who goes by what's in sight and gives the commands that a person could.
import ../app { App }
import ../carrier { Heading, landing_from }
import ../game { Command, Game }
import ../mail { HouseId }
import ../route { lane_row, pier_end_row }
import ../space { Cell }
import ./keyboard { pick_for }

pub data Pilot {
  // Whether to cross a headland on foot, or to go back to the boat from each pier.
  stays_ashore: Bool = true,
  // How many ticks to dither at each box.
  hesitation: Int = 0,
  waited: Int = 0,
  // The houses to stay aboard for.
  passes: List<HouseId> = [],
  // Pairs of a box, and whose parcel to take there in place of its own.
  mix_ups: List<(HouseId, HouseId)> = [],
  // Whether to bring a parcel that was taken back to the boat, and not go looking for its house.
  leaves_strays_for_later: Bool = false,
}

// One who can put right the mistakes of earlier days.
pub const careful = Pilot { leaves_strays_for_later: true }

fn Pilot.parcel_for(self, box: HouseId) -> HouseId {
  @mix_ups.first_where(pair => pair.0 == box)?.1 else box
}

// Returns the box to take the parcel in hand to.
fn Pilot.next_box(self, game: Game) -> HouseId? {
  in_hand = try game.mail.carried().first()
  if @mix_ups.is_empty() and not @leaves_strays_for_later { return in_hand }
  column = game.carrier.at.cell().column
  stop = (try game.route.houses.first_where(house => house.reach.right >= column)).stop
  for box, house in game.route.houses {
    if house.stop == stop and house.reach.right >= column and @parcel_for(box) == in_hand {
      return box
    }
  }

  none
}

fn house_ahead(game: Game) -> HouseId? {
  bow = game.boat().bow.cell()
  HouseId.of(
    try game.route.houses.find_where(
      house => not house.is_lighthouse and house.box.column > bow.column
    )
  )
}

fn Pilot.on_deck(self, game: Game) -> Command? {
  next = try house_ahead(game)
  if @passes.has(next) { return none }
  if HouseId.of(next + game.mail.carried().size) is some(house)
      and game.route.houses[house].stop == game.route.houses[next].stop
      and (@stays_ashore or house == next) {
    return pick_for(game, @parcel_for(house))
  }

  pier = try game.route.piers.first_where(each => each.house == next)
  if landing_from(game.boat()).cell().column == pier.area.left + 1 { :jump } else { none }
}

fn heading_towards(cell: Cell, box: Cell) -> Heading {
  if (cell.column - box.column).abs() > 3 or box.row > lane_row and cell.column < box.column - 1 {
    if cell.row == lane_row { :east } else { :north }
  } else if box.row > cell.row {
    :south
  } else {
    :north
  }
}

fn go(game: Game, heading: Heading) -> Command? {
  if game.carrier.heading != heading or game.carrier.stance is :standing { return :steer(heading) }
  cell = game.carrier.at.cell()
  ahead = Cell { column: cell.column + heading.columns, row: cell.row + heading.rows }
  if game.route.dogs.any(dog => dog.has(ahead)) { :jump } else { none }
}

fn Pilot.ashore(edit self, game: Game) -> Command? {
  cell = game.carrier.at.cell()
  if @next_box(game) is some(house) {
    if game.box_in_reach() != some(house) {
      return go(game, heading_towards(cell, game.route.houses[house].box))
    }

    @waited += 1
    if @waited <= @hesitation { return none }
    @waited = 0
    return :swap
  }

  // Wait at the top of the pier, since its end may be too wet to stop on.
  if game.boat().bow.cell().column < cell.column - 4 { return none }
  if cell.row == pier_end_row and game.carrier.heading is :south { :jump } else { go(game, :south) }
}

pub fn Pilot.command(edit self, game: Game) -> Command? {
  if game.carrier.is_aboard() {
    @on_deck(game)
  } else if game.carrier.is_on_foot() {
    @ashore(game)
  } else {
    none
  }
}

// Gives the game this tick's command, for a test that has something to do before the tick.
pub fn Pilot.act(edit self, edit game: Game) {
  if @command(game) is some(command) { _ = game.obey(command) }
}

pub fn Pilot.play_tick(edit self, edit game: Game) {
  @act(edit game)
  _ = game.tick()
}

// The same through an App, so that there's news, and the run ends with its report.
pub fn Pilot.play_app_tick(edit self, edit app: App) {
  if @command(app.game) is some(command) { app.obey(command) }
  app.tick()
}
