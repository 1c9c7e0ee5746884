// What houses, bundles and pigeonholes are called, wherever they're shown.
import ./game { Game, Pigeonhole }
import ./mail { HouseId }

pub fn name_of(game: Game, house: HouseId) -> Str { game.route.houses[house].name }

pub fn bundle_name(game: Game, house: HouseId, size: Int) -> Text {
  name = name_of(game, house)
  if size > 1 { "{name} ×{size}" } else { name }
}

// The keys for the rack's pigeonholes, in the order that they're on a keyboard.
const pigeonhole_keys = "1234567890"

pub fn key_of(pigeonhole: Pigeonhole) -> Char { Char(pigeonhole_keys[pigeonhole]) }
