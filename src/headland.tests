// Tests that play route 1's first headland, and read the line under the lake as a new player does.
import ./advice
import ./app { App }
import ./carrier { Heading, landing_from }
import ./mail { HouseId, Letter }
import ./route { beach_row, lane_row }

// Their keys are 2, 0 and 4. Ito has the lighthouse.
const baxter = 2
const ito = 3
const wrigley = 4

fn App.line(self) -> Text { @fresh_news() else advice.hint(@game) }

fn App.press(edit self, key: Int) { @obey(:pick((key + 9) % 10)) }

// Presses Enter, and lets the swap finish.
fn App.enter(edit self) {
  @obey(:swap)
  while not @game.carrier.is_on_foot() { @tick() }
}

fn App.let_news_fade(edit self) {
  while @fresh_news() is not none { @tick() }
}

fn App.run_to_row(edit self, heading: Heading, row: Int) {
  while @game.carrier.at.cell().row != row {
    @obey(:steer(heading))
    @tick()
  }
}

// Runs east by the lane, whatever the hint says.
fn App.run_to_box(edit self, box: HouseId) {
  reach = @game.route.houses[box].reach
  @run_to_row(:north, lane_row)
  @obey(:steer(:east))
  while @game.carrier.at.cell().column < reach.left { @tick() }
  if reach.top > lane_row { @run_to_row(:south, reach.top) }
}

fn App.contents(self, box: HouseId) -> List<Letter> {
  @game.mail.posted.filter(each => each.box == box).map(each => each.letter)
}

// Packs with these keys, and lands on Baxter's pier.
fn on_baxters_pier(keys: [Int]) -> App {
  var app = App.new(1)
  app.cast_off(:weekday)
  for key in keys { app.press(key) }
  while landing_from(app.game.boat()).cell().column <= app.game.route.houses[baxter].reach.left {
    app.tick()
  }

  app.obey(:jump)
  while not app.game.carrier.is_on_foot() { app.tick() }
  app
}

// Goes on to the top plank, which is the first place that the box is in reach.
fn at_baxters_box(keys: [Int]) -> App {
  var app = on_baxters_pier(keys)
  app.run_to_row(:north, beach_row)
  app
}

test "a parcel that's taken back costs no other, and the message says whose it is" {
  var app = at_baxters_box([0, 4])
  app.enter()
  expect app.contents(baxter) == [Letter.parcel(ito)]
  expect app.line() == "That isn't Baxter's! Enter takes it back."
  app.let_news_fade()
  expect app.line() == "Enter takes back Ito's parcel."
  app.enter()
  expect app.contents(baxter).is_empty() and app.game.mail.carried() == [wrigley, ito]
  expect app.line() == "Took back Ito's parcel."
}

test "an empty hand takes a parcel back too" {
  var app = at_baxters_box([0])
  app.enter()
  app.let_news_fade()
  expect app.line() == "Enter takes back Ito's parcel."
  app.enter()
  expect app.contents(baxter).is_empty() and app.game.mail.carried() == [ito]
  expect app.line() == "Took back Ito's parcel."
}

test "after packing in the wrong order, a misdelivery can be undone and put right" {
  var app = at_baxters_box([4, 0, 2])
  expect app.line() == "Press 2 to take Baxter's parcel in hand."
  app.enter()
  expect app.contents(baxter) == [Letter.parcel(wrigley)] and app.game.mail.delivered() == 0
  app.enter()
  expect app.contents(baxter).is_empty() and app.game.mail.carried() == [ito, baxter, wrigley]
  app.press(2)
  app.enter()
  expect app.game.mail.is_delivered(baxter)
}

test "with the right parcel in hand, one swap takes the wrong one back and delivers" {
  var app = at_baxters_box([0, 2])
  app.enter()
  expect app.contents(baxter) == [Letter.parcel(ito)]
  app.enter()
  expect app.contents(baxter) == [Letter.parcel(baxter)] and app.game.mail.carried() == [ito]
  expect app.game.mail.delivered() == 1 and app.line() == "Delivered to Baxter!"
}

test "past the lighthouse, the hint names the key for the parcel that's behind Ito's" {
  var app = at_baxters_box([2, 0, 4])
  app.enter()
  app.run_to_box(wrigley)
  app.let_news_fade()
  expect app.line() == "Press 4 to take Wrigley's parcel in hand."
  app.press(4)
  expect app.line() == "Enter swaps the mail."
  app.enter()
  expect app.game.mail.is_delivered(wrigley) and app.game.mail.carried() == [ito]
}

test "at a box whose parcel wasn't packed, the hint gives the way onward" {
  var app = at_baxters_box([0, 4])
  app.run_to_box(baxter)
  expect app.game.box_in_reach() == some(baxter)
  expect app.line() == "→ then ↓ to the lighthouse. Space hops a dog."
}

// Tries every way of pressing Enter and the parcels' keys, up to `presses` of them in a row. What's
// on the line is checked before each, both while the news is fresh and once it has faded.
fn check_offers(app: App, box: HouseId, presses: Int) {
  mail = app.game.mail
  hint = advice.hint(app.game)
  var swapped = app
  swapped.enter()

  // An offer of Enter leaves no wrong parcel, and always does some good.
  if app.line().contains("Enter") or hint.contains("Enter") {
    expect swapped.contents(box).all(letter => letter == :parcel(box))
    expect swapped.contents(box) != app.contents(box)
  }

  // The hint doesn't send the player away from a delivery, or from a parcel that's gone astray.
  if mail.carried().has(box) {
    var ready = app
    if hint.bytes.first_where(byte => byte.is_digit()) is some(key) { ready.press(key - '0') }
    expect advice.hint(ready.game).contains("Enter")
    ready.enter()
    expect ready.game.mail.is_delivered(box)
  } else {
    expect hint.contains("Enter")
      == app.contents(box).any(letter => letter is :parcel(to) and to != box)
  }

  expect hint.char_count() <= 52
  if presses == 0 { return }
  check_offers(swapped, box, presses - 1)
  for key in [2, 0, 4] {
    var pressed = app
    pressed.press(key)
    if pressed.game.mail != mail { check_offers(pressed, box, presses - 1) }
  }
}

test "whatever is packed or in the box, Enter is offered only when it's safe" {
  // Key 5's parcel isn't due at this headland. A key that's pressed twice unpacks its parcel.
  var keys = List<Int>()
  for _ in 0..each(0..=3) { keys.push(each(2, 0, 4, 5)) }
  var app = on_baxters_pier(keys)
  for box in [baxter, ito, wrigley] {
    app.run_to_box(box)
    check_offers(app, box, presses: 3)
  }
}
