// Which key gives which command. This is written apart from the view's own lists, to check them.
import ../game { Command, Game }
import ../mail { HouseId }

// Returns the command that packs this house's parcel, or takes it in hand.
pub fn pick_for(game: Game, house: HouseId) -> Command {
  :pick(game.route.rack.find(house) else panic("every house has a pigeonhole"))
}

// The pigeonholes go from 1 to 9, and then 0.
pub fn pick_by_digit(digit: Int) -> Command { :pick((digit + 9) % 10) }

pub fn key_for(command: Command) -> Text {
  match command {
    :pick(pigeonhole) => "{(pigeonhole + 1) % 10}"
    :steer(:north) => "\x1b[A"
    :steer(:south) => "\x1b[B"
    :steer(:east) => "\x1b[C"
    :steer(:west) => "\x1b[D"
    :jump => " "
    :swap => "\r"
  }
}
