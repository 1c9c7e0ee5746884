import ./helpers/keyboard { pick_for }
import ./helpers/pilot { Pilot }
import ./helpers/route_1 { baxter, holt, ito, lindgren, wrigley }
import ./mail { Letter }

fn Game.wait(edit self, ticks: Int) -> List<News> {
  var all_news = List<News>()
  for _ in 0..ticks {
    if @tick() is some(news) { all_news.push(news) }
  }

  all_news
}

fn Game.pick_parcel(edit self, house: HouseId) -> News? { @obey(pick_for(self, house)) }

// Packs these parcels, jumps to the first pier and runs up to its box.
fn at_first_box(parcels: [HouseId]) -> Game {
  var game = Game.new(1, :weekday)
  for house in parcels { expect game.pick_parcel(house) is none }
  expect game.wait(228).is_empty() and game.obey(:jump) is none
  expect game.wait(40) == [News.moved(:landed)]
  game
}

fn Game.run_down_and_leap(edit self) -> List<News> {
  _ = @obey(:steer(:south))
  _ = @wait(38)
  _ = @obey(:jump)
  @wait(12)
}

test "a parcel is run up the pier, and the outgoing letter is brought back" {
  var game = at_first_box([lindgren])
  expect game.mail.has_outgoing(lindgren)
  expect game.obey(:swap) == some(News.delivered(lindgren)) and game.mail.collected() == 0
  expect game.run_down_and_leap() == [News.moved(:boarded)]
  expect (game.mail.delivered(), game.mail.collected(), game.times_fished_out) == (1, 1, 0)
}

test "someone else's parcel earns nothing" {
  var game = at_first_box([holt, lindgren])
  expect game.obey(:swap) == some(News.misdelivered(lindgren)) and game.mail.delivered() == 0
}

test "a swap with an empty hand says that nothing was delivered" {
  var game = at_first_box([])
  expect game.obey(:swap) == some(News.nothing_delivered)
}

test "ashore, a key takes a packed parcel in hand, but can't fetch one from the boat" {
  var game = at_first_box([holt, lindgren])
  _ = game.pick_parcel(lindgren)
  _ = game.pick_parcel(baxter)
  expect game.mail.carried() == [lindgren, holt]
}

test "a fourth parcel doesn't fit" {
  var game = Game.new(1, :weekday)
  expect [lindgren, holt, baxter, ito].map(house => game.pick_parcel(house))
    == [none, none, none, some(News.satchel_full)]
}

test "dawdling ends in a swim, and the satchel comes back too" {
  var game = at_first_box([lindgren, holt])
  _ = game.obey(:swap)
  _ = game.wait(40)
  expect game.run_down_and_leap() == [News.moved(:splashed)]
  expect game.wait(50) == [News.moved(:fished_out)] and game.times_fished_out == 1
  expect game.mail.aboard.has(Letter.parcel(holt, :monday)) and game.mail.collected() == 1
}

test "a carrier who stays ashore is left behind with the outgoing mail" {
  var game = at_first_box([lindgren])
  _ = game.obey(:swap)
  while not game.is_over() { _ = game.tick() }
  expect (game.mail.delivered(), game.mail.collected(), game.times_fished_out) == (1, 0, 0)
}

test "the route ends when the bow reaches the post office" {
  var game = Game.new(1, each(Pace.all))
  while not game.is_over() { _ = game.tick() }
  expect game.boat().bow.cell().column == game.route.finish_column
}

test "the route's end doesn't wait for a carrier who is running or swapping" {
  var game = at_first_box([lindgren])
  finish = game.route.course.distance_to(game.route.finish_column)
  while game.distance() + 25 < finish { _ = game.tick() }
  _ = game.obey(each(Command.swap, :steer(:south)))
  _ = game.tick()
  expect game.carrier.stance is :running | :swapping(_) and game.is_over()
}

test "a jump at the finish line is still counted" {
  var game = Game.new(1, :express)
  finish = game.route.course.distance_to(game.route.finish_column)
  while game.distance() + 30 < finish { _ = game.tick() }
  _ = game.obey(:jump)
  while not game.is_over() { _ = game.tick() }
  expect game.times_fished_out == 1
}

// Lands on the second pier, and runs until the dog is two rows ahead.
fn nearing_a_dog() -> Game {
  var game = Game.new(1, :weekday)
  dog = game.route.dogs[0]
  while game.carrier.at.cell().column < dog.left { _ = game.tick() }
  _ = game.obey(:jump)
  while not game.carrier.is_on_foot() or game.carrier.at.cell().row > dog.top + 2 {
    _ = game.tick()
  }

  game
}

test "a sleeping dog trips the carrier once, and then keeps out of the way" {
  var game = nearing_a_dog()
  expect game.wait(28) == [News.tripped] and game.box_in_reach() is none
  expect game.wait(20).is_empty() and game.box_in_reach() == some(holt)
  _ = game.obey(:steer(:south))
  expect game.wait(40).is_empty() and game.carrier.at.cell().row == 11
}

test "a trip costs 0.8 seconds" {
  var game = nearing_a_dog()
  while game.tick() is not some(:tripped) {}
  tripped_at = game.carrier.at
  expect game.wait(16).is_empty() and game.carrier.at == tripped_at
  expect game.wait(1).is_empty() and game.carrier.at != tripped_at
}

test "a leap clears a dog and leaves it asleep" {
  var game = nearing_a_dog()
  _ = game.obey(:jump)
  expect game.wait(24) == [News.moved(:landed)]
  expect game.woken_dogs.is_empty() and game.box_in_reach() == some(holt)
}

test "a skip ends 15 columns before the first pier, and another goes no further" {
  var game = Game.new(1, each(Pace.all))
  expect game.skip() and game.boat().bow.cell().column == 42
  waiting = copy game
  expect not game.skip() and game == waiting
}

test "a skip stays put for as long as a jump could reach the pier" {
  var game = Game.new(1, each(Pace.all))
  _ = game.skip()

  // The pier's last plank is at column 63.
  while landing_from(game.boat()).cell().column <= 63 {
    expect not game.skip()
    _ = game.tick()
  }

  expect game.skip() and game.boat().bow.cell().column == 103
}

test "a short skip leaves the carrier part of the way to the bow" {
  // The swim ends at the stern, with the bow at column 40.
  var game = Game.new(1, :weekday)
  _ = game.wait(96)
  _ = game.obey(:jump)
  _ = game.wait(62)
  expect game.carrier.stance == :aboard(2600)
  expect game.skip() and game.carrier.stance == :aboard(1800)
}

test "a skip goes by a pier that was served on foot ahead of the boat" {
  var game = Game.new(1, :sunday), pilot = Pilot {}
  while not game.mail.is_delivered(wrigley) { pilot.play_tick(edit game) }

  // The carrier leaps in without waiting for the boat, which is still rounding the headland.
  _ = game.run_down_and_leap()
  _ = game.wait(50)
  expect game.times_fished_out == 1 and game.boat().bow.cell().column < 261
  expect game.skip() and game.boat().bow.cell().column == game.route.piers[4].area.left - 15
}
