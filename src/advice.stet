// What the player needs to know next, in words.
import ./boat { bow_to_stern }
import ./carrier { is_spring, leap_ticks }
import ./game { Game, News }
import ./mail { HouseId, Mail, bundle_size, satchel_room }
import ./route { Ground, House, Pier, lane_row, pier_end_row }
import ./words { key_of, name_of }

// Returns the pier that the carrier is on, or else the next one to the east. From the boat, that's
// the next one to jump to.
fn next_pier(game: Game) -> Pier? {
  if game.carrier.is_aboard() { return game.pier_ahead() }
  game.route.piers.first_where(pier => pier.area.right >= game.carrier.at.cell().column)
}

// Returns the houses that still want their parcels, on this trip ashore or the next one.
pub fn houses_due(game: Game) -> List<HouseId> {
  // From the boat, the first is the house whose pier a skip goes to.
  claim if game.carrier.is_aboard() { result.first() == game.pier_ahead()?.house }

  pier = next_pier(game) else return []
  var due = List<HouseId>()
  for id, house in game.route.houses {
    invariant if game.carrier.is_aboard() {
      due.first() == if id > pier.house { some(pier.house) } else { none }
    }

    is_passed = game.carrier.is_aboard() and id < pier.house
    if house.stop == pier.stop and not is_passed and game.mail.is_due(id) { due.push(id) }
  }

  due
}

// Returns what a jump that's under way will come down on. The deck counts as water.
fn ground_at_landing(game: Game) -> Ground? {
  :airborne(velocity, ticks_left) = game.carrier.stance else return none
  game.route.ground_at(game.carrier.at.plus(velocity.times(ticks_left)).cell())
}

// When a leap from the pier would meet the boat, in ticks from now.
pub type Window = opens_in(Int) | closes_in(Int) | closed

pub fn boarding_window(game: Game) -> Window? {
  if game.carrier.stance is :aboard(_) | :swimming(_) { return none }
  if ground_at_landing(game) is some(:water) { return none }
  pier = try next_pier(game)
  column = max(pier.area.left, game.carrier.at.cell().column)
  to_bow = game.route.course.distance_to(column) - game.distance()
  opens = to_bow.floor_div(game.pace.speed) - leap_ticks
  closes = (to_bow + bow_to_stern).floor_div(game.pace.speed) - leap_ticks
  if opens > 0 { :opens_in(opens) } else if closes >= 0 { :closes_in(closes) } else { :closed }
}

// Whether the carrier is at a box where a swap would deliver its parcel or take a wrong one back.
pub spec fn is_swap_useful(game: Game) -> Bool {
  game.box_in_reach() is some(box) and (game.mail.has_in_hand(box) or game.mail.has_stray_in(box))
}

// The box's own parcel has to be taken in hand first, if it's in the satchel.
pub spec fn is_time_to_swap(game: Game) -> Bool {
  game.box_in_reach() is some(box)
    and if game.mail.satchel.any(letter => letter.is_for(box)) {
      game.mail.has_in_hand(box)
    } else {
      game.mail.has_stray_in(box)
    }
}

pub fn hint(game: Game) -> Text {
  claim result.contains("Enter") == is_time_to_swap(game)

  match game.carrier.stance {
    :aboard(astern) => hint_aboard(game, is_at_bow: astern == 0)
    :swimming(_) => "Hold on. The crew is fishing you out."
    :airborne(velocity, _) => hint_in_the_air(game, is_from_bow: is_spring(velocity))
    else => hint_ashore(game)
  }
}

fn hint_in_the_air(game: Game, is_from_bow: Bool) -> Text {
  match ground_at_landing(game) {
    some(:water) => "Out over the water..."
    some(:wet_planks) if is_from_bow => "Wet planks! You'll skid when you land."
    _ if is_from_bow => "You'll land running. Watch for dogs."
    else => hint_ashore(game)
  }
}

fn hint_aboard(game: Game, is_at_bow: Bool) -> Text {
  claim not result.contains("Enter")

  due = houses_due(game)
  first = due.first() else return "That was the last pier. Enjoy the ride in."
  is_packed =
    due.all(house => game.mail.carried().has(house) or bundle_size(game.mail.aboard, house) == 0)
  if not is_packed and due.size > 1 { return "A headland! Pack all three in order. Stay ashore." }
  if not is_packed {
    return "Press the number of {name_of(game, first)}'s parcel."
  }

  if not is_at_bow { return "Back to the bow." }
  "Space jumps. Go early: you keep the boat's speed."
}

type Errand = deliver | take_in_hand | take_back(whose: HouseId)

// Returns what to do next at this box, or none if it's time to move on.
fn errand_at(box: HouseId, mail: Mail) -> Errand? {
  if mail.carried().first() == some(box) { return :deliver }
  if mail.carried().has(box) { return :take_in_hand }
  :take_back(try mail.stray_in(box))
}

fn hint_at_box(game: Game) -> Text? {
  claim (result is some(text) and text.contains("Enter")) == is_time_to_swap(game)

  box = try game.box_in_reach()
  match try errand_at(box, game.mail) {
    :deliver => "Enter swaps the mail."
    :take_in_hand => {
      pigeonhole = game.route.rack.find(box) else panic("every house has a pigeonhole")
      "Press {key_of(pigeonhole)} to take {name_of(game, box)}'s parcel in hand."
    }
    :take_back(whose) => "Enter takes back {name_of(game, whose)}'s parcel."
  }
}

fn hint_ashore(game: Game) -> Text {
  if hint_at_box(game) is some(text) { return text }

  cell = game.carrier.at.cell()
  if next_delivery(game) is some(house) and not is_sliding_off(game) {
    if cell.column < house.reach.left {
      if house.is_lighthouse {
        return by_lane(game, "→ then ↓ to the lighthouse. Space hops a dog.")
      }

      return by_lane(game, "Take the lane → to {house.name}. Space hops a dog.")
    }

    if house.is_lighthouse { return "↓ to the lighthouse. Space hops a dog." }
    return "↑ to the box. Space hops a dog."
  }

  if next_pier(game) is some(pier)
      and cell.column < pier.area.left
      and game.route.ground_at(cell).is_footing() {
    return by_lane(game, meet_the_boat)
  }

  match boarding_window(game) {
    some(:opens_in(_)) => "Wait for the boat, somewhere dry."
    some(:closes_in(_)) if is_poised(game) => "Space leaps for the deck!"
    some(:closes_in(_)) => "↓ down the pier, and Space at its end!"
    some(:closed) | none => missed_hint(game)
  }
}

// Returns the first house that's due, whose parcel is in the satchel, and that hasn't been passed.
fn next_delivery(game: Game) -> House? {
  carried = game.mail.carried()
  column = game.carrier.at.cell().column
  id = try houses_due(game)
    .first_where(each => carried.has(each) and column <= game.route.houses[each].reach.right)
  game.route.houses[id]
}

// Whether the carrier is on foot at a pier's end, and facing the lake.
fn is_poised(game: Game) -> Bool {
  game.carrier.is_on_foot()
    and game.carrier.at.cell().row >= pier_end_row
    and game.carrier.heading is :south
}

// No arrow can turn back someone who has run down onto wet planks.
fn is_sliding_off(game: Game) -> Bool {
  game.carrier.heading is :south and game.route.ground_at(game.carrier.at.cell()) is :wet_planks
}

const meet_the_boat = "Take the lane → and meet the boat past the headland."

// Every hint that begins with → goes through here, since off the lane that arrow is a dead end.
fn by_lane(game: Game, hint_on_lane: Str) -> Text {
  if game.carrier.at.cell().row > lane_row {
    "↑ to the lane, then →. Space hops a dog."
  } else {
    hint_on_lane
  }
}

fn missed_hint(game: Game) -> Text {
  claim not result.contains("Enter")

  pier = next_pier(game)
  has_lane = game.route.piers.any(
    other => pier is some(here) and other.stop == here.stop and other.area.left > here.area.left
  )
  if has_lane and not is_sliding_off(game) {
    by_lane(game, meet_the_boat)
  } else if is_poised(game) {
    "Missed it! Space leaps in. They'll fish you out."
  } else {
    "Missed it! ↓ down the pier, to be fished out."
  }
}

fn can_take_back(game: Game, box: HouseId) -> Bool {
  game.box_in_reach() == some(box) and game.mail.stray_in(box) is not none
}

// Returns none if there's nothing to say, or it's no longer true.
pub fn describe(news: News, game: Game) -> Text? {
  claim if result is some(text) and text.contains("Enter") { is_swap_useful(game) }

  match news {
    :moved(:landed) => none
    :moved(:boarded) | :satchel_full if not game.carrier.is_aboard() => none
    :moved(:boarded) => "Safe aboard!"
    :moved(:splashed) => "SPLASH!"
    :moved(:fished_out) => "Fished out. The satchel stayed dry."
    :tripped => "WOOF! Space hops over a sleeping dog."
    :satchel_full if game.mail.carried().size < satchel_room => none
    :satchel_full => "The satchel is full. Press a number again to unpack."
    :delivered(house) => "Delivered to {name_of(game, house)}!"
    :misdelivered(house) if can_take_back(game, house) =>
      "That isn't {name_of(game, house)}'s! Enter takes it back."
    :misdelivered(house) => "That isn't {name_of(game, house)}'s!"
    :taken_back(whose) => "Took back {name_of(game, whose)}'s parcel."
    :nothing_delivered => "Nothing delivered."
  }
}
