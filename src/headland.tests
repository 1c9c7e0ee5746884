// Tests that play route 1's first headland, and read the line under the lake as a new player does.
import ./advice
import ./app { App }
import ./carrier { Heading, landing_from }
import ./game { Game }
import ./mail { HouseId, Letter }
import ./route { beach_row, lane_row, pier_end_row }

// Their keys are 2, 0 and 4. Ito has the lighthouse.
const baxter = 2
const ito = 3
const wrigley = 4

fn App.line(self) -> Text { @fresh_news() else advice.hint(@game) }

fn App.press(edit self, key: Int) { @obey(:pick((key + 9) % 10)) }

// Presses Enter, and lets the swap finish.
fn App.enter(edit self) {
  @obey(:swap)
  while not @game.carrier.is_on_foot() { @tick() }
}

fn App.let_news_fade(edit self) {
  while @fresh_news() is not none { @tick() }
}

fn App.run_to_row(edit self, heading: Heading, row: Int) {
  while @game.carrier.at.cell().row != row {
    @obey(:steer(heading))
    @tick()
  }
}

// Runs east by the lane, whatever the hint says.
fn App.run_to_box(edit self, box: HouseId) {
  reach = @game.route.houses[box].reach
  @run_to_row(:north, lane_row)
  @obey(:steer(:east))
  while @game.carrier.at.cell().column < reach.left { @tick() }
  if reach.top > lane_row { @run_to_row(:south, reach.top) }
}

fn first_arrow(hint: Str) -> Heading? {
  for char in hint.chars {
    match char {
      '↑' => return :north
      '↓' => return :south
      '←' => return :west
      '→' => return :east
      else => {}
    }
  }

  none
}

// Does what the line says for one tick, and nothing more. It doesn't even hop the dogs.
fn App.follow(edit self) {
  line = @line()
  is_at_end = @game.carrier.at.cell().row == pier_end_row and @game.carrier.heading is :south
  if line.contains("Enter") {
    @obey(:swap)
  } else if line.bytes.first_where(byte => byte.is_digit()) is some(key) {
    @press(key - '0')
  } else if line.contains("Space") and not line.contains("dog") and is_at_end {
    @obey(:jump)
  } else if first_arrow(line) is some(heading) {
    @obey(:steer(heading))
  }

  @tick()
}

// Gives up after 40 seconds, which is longer than the boat takes to round a headland.
fn App.follow_until(edit self, is_done: fn(Game) -> Bool) {
  for _ in 0..800 {
    if not is_done(@game) { @follow() }
  }

  expect is_done(@game)
}

fn App.contents(self, box: HouseId) -> List<Letter> {
  @game.mail.posted.filter(each => each.box == box).map(each => each.letter)
}

// Packs with these keys, and lands on Baxter's pier.
fn on_baxters_pier(keys: [Int]) -> App {
  var app = App.new(1)
  app.cast_off(:weekday)
  for key in keys { app.press(key) }
  while landing_from(app.game.boat()).cell().column <= app.game.route.houses[baxter].reach.left {
    app.tick()
  }

  app.obey(:jump)
  while not app.game.carrier.is_on_foot() { app.tick() }
  app
}

// Goes on to the top plank, which is the first place that the box is in reach.
fn at_baxters_box(keys: [Int]) -> App {
  var app = on_baxters_pier(keys)
  app.run_to_row(:north, beach_row)
  app
}

test "a parcel that's taken back costs no other, and the message says whose it is" {
  var app = at_baxters_box([0, 4])
  app.enter()
  expect app.contents(baxter) == [Letter.parcel(ito)]
  expect app.line() == "That isn't Baxter's! Enter takes it back."
  app.let_news_fade()
  expect app.line() == "Enter takes back Ito's parcel."
  app.enter()
  expect app.contents(baxter).is_empty() and app.game.mail.carried() == [wrigley, ito]
  expect app.line() == "Took back Ito's parcel."
}

test "an empty hand takes a parcel back too" {
  var app = at_baxters_box([0])
  app.enter()
  app.let_news_fade()
  expect app.line() == "Enter takes back Ito's parcel."
  app.enter()
  expect app.contents(baxter).is_empty() and app.game.mail.carried() == [ito]
  expect app.line() == "Took back Ito's parcel."
}

test "after packing in the wrong order, a misdelivery can be undone and put right" {
  var app = at_baxters_box([4, 0, 2])
  expect app.line() == "Press 2 to take Baxter's parcel in hand."
  app.enter()
  expect app.contents(baxter) == [Letter.parcel(wrigley)] and app.game.mail.delivered() == 0
  app.enter()
  expect app.contents(baxter).is_empty() and app.game.mail.carried() == [ito, baxter, wrigley]
  app.press(2)
  app.enter()
  expect app.game.mail.is_delivered(baxter)
}

test "with the right parcel in hand, one swap takes the wrong one back and delivers" {
  var app = at_baxters_box([0, 2])
  app.enter()
  expect app.contents(baxter) == [Letter.parcel(ito)]
  app.enter()
  expect app.contents(baxter) == [Letter.parcel(baxter)] and app.game.mail.carried() == [ito]
  expect app.game.mail.delivered() == 1 and app.line() == "Delivered to Baxter!"
}

test "past the lighthouse, the hint names the key for the parcel that's behind Ito's" {
  var app = at_baxters_box([2, 0, 4])
  app.enter()
  app.run_to_box(wrigley)
  app.let_news_fade()
  expect app.line() == "Press 4 to take Wrigley's parcel in hand."
  app.press(4)
  expect app.line() == "Enter swaps the mail."
  app.enter()
  expect app.game.mail.is_delivered(wrigley) and app.game.mail.carried() == [ito]
}

test "at a box whose parcel wasn't packed, the hint gives the way onward" {
  var app = at_baxters_box([0, 4])
  app.run_to_box(baxter)
  expect app.game.box_in_reach() == some(baxter)
  expect app.line() == "→ then ↓ to the lighthouse. Space hops a dog."
}

test "from the top plank, the hints lead up to the lane and on to the lighthouse" {
  var app = at_baxters_box([2, 0, 4])
  app.enter()
  app.let_news_fade()
  expect app.game.carrier.at.cell().row == lane_row + 1 and first_arrow(app.line()) == :north
  app.follow_until(game => game.carrier.at.cell().row == lane_row)
  expect first_arrow(app.line()) == :east
  app.follow_until(game => game.box_in_reach() == some(ito))
}

test "with nothing for Baxter, the way is up all of the pier and then along the lane" {
  var app = on_baxters_pier([0, 4])
  while app.game.carrier.at.cell().row > lane_row {
    expect first_arrow(app.line()) == :north and not app.line().contains("Enter")
    app.tick()
  }

  expect first_arrow(app.line()) == :east
}

test "from the lighthouse with no parcel left, the hints lead back to the boat" {
  var app = at_baxters_box([2, 0])
  app.enter()
  app.run_to_box(ito)
  app.enter()
  app.let_news_fade()
  expect app.game.mail.delivered() == 2 and first_arrow(app.line()) == :north
  app.follow_until(game => game.box_in_reach() == some(wrigley))
  app.follow_until(game => game.carrier.is_aboard())
  expect app.game.times_fished_out == 0
}

test "with Baxter's parcel forgotten in the satchel, the hints still lead to the other two" {
  var app = at_baxters_box([2, 0, 4])
  app.run_to_box(ito)
  app.run_to_row(:north, beach_row)
  expect first_arrow(app.line()) == :south
  app.follow_until(game => game.carrier.is_aboard())
  expect app.game.mail.is_delivered(ito) and app.game.mail.is_delivered(wrigley)
}

test "on the lane, a hop or a trip doesn't change the way" {
  var app = at_baxters_box([])
  app.run_to_box(ito)
  app.follow_until(game => game.carrier.at.cell().column > game.route.houses[ito].reach.right)
  app.obey(:jump)
  dogs_woken = app.game.woken_dogs.size
  while app.game.carrier.at.cell().column < app.game.route.houses[wrigley].reach.left {
    expect first_arrow(advice.hint(app.game)) == :east
    app.tick()
  }

  expect app.game.woken_dogs.size == dogs_woken + 1
}

// Tries every way of pressing Enter and the parcels' keys, up to `presses` of them in a row. What's
// on the line is checked before each, both while the news is fresh and once it has faded.
fn check_offers(app: App, box: HouseId, presses: Int) {
  mail = app.game.mail
  hint = advice.hint(app.game)
  var swapped = app
  swapped.enter()

  // An offer of Enter leaves no wrong parcel, and always does some good.
  if app.line().contains("Enter") or hint.contains("Enter") {
    expect swapped.contents(box).all(letter => letter == :parcel(box))
    expect swapped.contents(box) != app.contents(box)
  }

  // The hint doesn't send the player away from a delivery, or from a parcel that's gone astray.
  if mail.carried().has(box) {
    var ready = app
    if hint.bytes.first_where(byte => byte.is_digit()) is some(key) { ready.press(key - '0') }
    expect advice.hint(ready.game).contains("Enter")
    ready.enter()
    expect ready.game.mail.is_delivered(box)
  } else {
    expect hint.contains("Enter")
      == app.contents(box).any(letter => letter is :parcel(to) and to != box)
  }

  expect hint.char_count() <= 52
  if presses == 0 { return }
  check_offers(swapped, box, presses - 1)
  for key in [2, 0, 4] {
    var pressed = app
    pressed.press(key)
    if pressed.game.mail != mail { check_offers(pressed, box, presses - 1) }
  }
}

test "whatever is packed or in the box, Enter is offered only when it's safe" {
  // Key 5's parcel isn't due at this headland. A key that's pressed twice unpacks its parcel.
  var keys = List<Int>()
  for _ in 0..each(0..=3) { keys.push(each(2, 0, 4, 5)) }
  var app = on_baxters_pier(keys)
  for box in [baxter, ito, wrigley] {
    app.run_to_box(box)
    check_offers(app, box, presses: 3)
  }
}
