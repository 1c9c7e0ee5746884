// The swaps and the hints at route 1's first headland, as a new player meets them.
import ./advice
import ./app { App }
import ./carrier { Heading, landing_from }
import ./helpers/follower { check_first_arrow, contents, first_arrow, follow_until }
import ./helpers/keyboard { pick_by_digit }
import ./helpers/route_1 { baxter, ito, wrigley }
import ./mail { HouseId, Letter }
import ./route { beach_row, lane_row }
import ./space { Cell }

fn App.cell(self) -> Cell { @game.carrier.at.cell() }

fn App.press(edit self, key: Int) { @obey(pick_by_digit(key)) }

// Presses Enter, and lets the swap finish.
fn App.enter(edit self) {
  @obey(:swap)
  while not @game.carrier.is_on_foot() { @tick() }
}

fn App.let_news_fade(edit self) {
  while @fresh_news() is not none { @tick() }
}

fn App.run_to_row(edit self, heading: Heading, row: Int) {
  while @cell().row != row {
    @obey(:steer(heading))
    @tick()
  }
}

// Runs east by the lane, whatever the hint says.
fn App.run_to_box(edit self, box: HouseId) {
  reach = @game.route.houses[box].reach
  @run_to_row(:north, lane_row)
  @obey(:steer(:east))
  while @cell().column < reach.left { @tick() }
  if reach.top > lane_row { @run_to_row(:south, reach.top) }
}

// Packs with these keys, and lands on Baxter's pier. Baxter's key is 2, Ito's 0 and Wrigley's 4.
fn on_baxters_pier(keys: [Int]) -> App {
  var app = App.new(1)
  app.cast_off(:weekday)
  for key in keys { app.press(key) }
  while landing_from(app.game.boat()).cell().column <= app.game.route.houses[baxter].reach.left {
    app.tick()
  }

  app.obey(:jump)
  while not app.game.carrier.is_on_foot() { app.tick() }
  app
}

// Goes on to the top plank, which is the first place that the box is in reach.
fn at_baxters_box(keys: [Int]) -> App {
  var app = on_baxters_pier(keys)
  app.run_to_row(:north, beach_row)
  app
}

test "a parcel that's taken back costs no other, and the message says whose it is" {
  var app = at_baxters_box([0, 4])
  app.enter()
  expect contents(app, baxter) == [Letter.parcel(ito, :monday)]
  expect app.line() == "That isn't Baxter's! Enter takes it back."
  app.let_news_fade()
  expect app.line() == "Enter takes back Ito's parcel."
  app.enter()
  expect contents(app, baxter).is_empty() and app.game.mail.carried() == [wrigley, ito]
  expect app.line() == "Took back Ito's parcel."
}

test "an empty hand takes a parcel back too" {
  var app = at_baxters_box([0])
  app.enter()
  app.let_news_fade()
  expect app.line() == "Enter takes back Ito's parcel."
  app.enter()
  expect contents(app, baxter).is_empty() and app.game.mail.carried() == [ito]
  expect app.line() == "Took back Ito's parcel."
}

test "after packing in the wrong order, a misdelivery can be undone and put right" {
  var app = at_baxters_box([4, 0, 2])
  expect app.line() == "Press 2 to take Baxter's parcel in hand."
  app.enter()
  expect contents(app, baxter) == [Letter.parcel(wrigley, :monday)]
    and app.game.mail.delivered() == 0
  app.enter()
  expect contents(app, baxter).is_empty() and app.game.mail.carried() == [ito, baxter, wrigley]
  app.press(2)
  app.enter()
  expect app.game.mail.is_delivered(baxter)
}

test "with the right parcel in hand, one swap takes the wrong one back and delivers" {
  var app = at_baxters_box([0, 2])
  app.enter()
  expect contents(app, baxter) == [Letter.parcel(ito, :monday)]
  app.enter()
  expect contents(app, baxter) == [Letter.parcel(baxter, :monday)]
    and app.game.mail.carried() == [ito]
  expect app.game.mail.delivered() == 1 and app.line() == "Delivered to Baxter!"
}

test "past the lighthouse, the hint names the key for the parcel that's behind Ito's" {
  var app = at_baxters_box([2, 0, 4])
  app.enter()
  app.run_to_box(wrigley)
  app.let_news_fade()
  expect app.line() == "Press 4 to take Wrigley's parcel in hand."
  app.press(4)
  expect app.line() == "Enter swaps the mail."
  app.enter()
  expect app.game.mail.is_delivered(wrigley) and app.game.mail.carried() == [ito]
}

test "at a box whose parcel wasn't packed, the hint gives the way onward" {
  var app = at_baxters_box([0, 4])
  app.run_to_box(baxter)
  expect app.game.box_in_reach() == some(baxter)
  expect app.line() == "→ then ↓ to the lighthouse. Space hops a dog."
}

test "from the top plank, the hints lead up to the lane and on to the lighthouse" {
  var app = at_baxters_box([2, 0, 4])
  app.enter()
  app.let_news_fade()
  expect app.cell().row == lane_row + 1 and first_arrow(app.line()) == :north
  follow_until(edit app, now => now.cell().row == lane_row)
  expect first_arrow(app.line()) == :east
  follow_until(edit app, now => now.game.box_in_reach() == some(ito))
}

test "with nothing for Baxter, the way is up all of the pier and then along the lane" {
  var app = on_baxters_pier([0, 4])
  while app.cell().row > lane_row {
    expect first_arrow(app.line()) == :north and not app.line().contains("Enter")
    app.tick()
  }

  expect first_arrow(app.line()) == :east
}

test "from the lighthouse with no parcel left, the hints lead back to the boat" {
  var app = at_baxters_box([2, 0])
  app.enter()
  app.run_to_box(ito)
  app.enter()
  app.let_news_fade()
  expect app.game.mail.delivered() == 2 and first_arrow(app.line()) == :north
  follow_until(edit app, now => now.game.box_in_reach() == some(wrigley))
  follow_until(edit app, now => now.game.carrier.is_aboard())
  expect app.game.times_fished_out == 0
}

test "with Baxter's parcel forgotten in the satchel, the hints still lead to the other two" {
  var app = at_baxters_box([2, 0, 4])
  app.run_to_box(ito)
  app.run_to_row(:north, beach_row)
  expect first_arrow(app.line()) == :south
  follow_until(edit app, now => now.game.carrier.is_aboard())
  expect app.game.mail.is_delivered(ito) and app.game.mail.is_delivered(wrigley)
}

test "on the lane, a hop or a trip doesn't change the way" {
  var app = at_baxters_box([])
  app.run_to_box(ito)
  follow_until(edit app, now => now.cell().column > now.game.route.houses[ito].reach.right)
  app.obey(:jump)
  dogs_woken = app.game.woken_dogs.size
  while app.cell().column < app.game.route.houses[wrigley].reach.left {
    expect first_arrow(advice.hint(app.game)) == :east
    app.tick()
  }

  expect app.game.woken_dogs.size == dogs_woken + 1
}

test "after a ↓ that's pressed during a swap, the hint is seen before the wet planks" {
  var app = at_baxters_box([2, 0, 4])
  app.obey(:swap)
  app.obey(:steer(:south))
  follow_until(edit app, now => now.game.carrier.is_aboard())
  expect app.game.mail.delivered() == 3 and app.game.times_fished_out == 0
}

test "the news stops offering Enter once the box is out of reach" {
  var app = at_baxters_box([0, 4])
  app.enter()
  expect app.fresh_news() == "That isn't Baxter's! Enter takes it back."
  app.run_to_row(:south, beach_row + 1)
  expect app.fresh_news() == "That isn't Baxter's!"
  app.run_to_row(:north, beach_row)
  expect app.fresh_news() == "That isn't Baxter's! Enter takes it back."
}

test "Enter takes a wrong parcel back as soon as the news says that it does" {
  var app = at_baxters_box([0, 4])
  app.obey(:swap)
  expect app.line().starts_with("That isn't Baxter's!")
  follow_until(edit app, now => now.line().contains("Enter"))
  app.obey(:swap)
  expect contents(app, baxter).is_empty()
}

// Tries every way of pressing Enter and the parcels' keys, up to `presses` of them in a row. What's
// on the line is checked before each, both while the news is fresh and once it has faded.
fn check_offers(app: App, box: HouseId, presses: Int) {
  mail = app.game.mail
  hint = advice.hint(app.game)
  var swapped = app
  swapped.enter()

  // An offer of Enter leaves no wrong parcel, and always does some good.
  if app.line().contains("Enter") or hint.contains("Enter") {
    expect contents(swapped, box).all(letter => letter == :parcel(box, :monday))
    expect contents(swapped, box) != contents(app, box)
  }

  // The hint doesn't send the player away from a delivery, or from a parcel that's gone astray.
  if mail.carried().has(box) {
    var ready = app
    if hint.bytes.first_where(byte => byte.is_digit()) is some(key) { ready.press(key - '0') }
    expect advice.hint(ready.game).contains("Enter")
    ready.enter()
    expect ready.game.mail.is_delivered(box)
  } else {
    expect hint.contains("Enter")
      == contents(app, box).any(letter => letter is :parcel(to, _) and to != box)
  }

  expect hint.char_count() <= 52
  if presses == 0 { return }
  check_offers(swapped, box, presses - 1)
  for key in [2, 0, 4] {
    var pressed = app
    pressed.press(key)
    if pressed.game.mail != mail { check_offers(pressed, box, presses - 1) }
  }
}

test "whatever is packed or in the box, Enter is offered only when it's safe" {
  // Key 5's parcel isn't due at this headland. A key that's pressed twice unpacks its parcel.
  var keys = List<Int>()
  for _ in 0..each(0..=3) { keys.push(each(2, 0, 4, 5)) }
  var app = on_baxters_pier(keys)
  for box in [baxter, ito, wrigley] {
    app.run_to_box(box)
    check_offers(app, box, presses: 3)
  }
}

// Checks this spot at a run, at a standstill, and after setting off in each other direction.
fn check_spot(app: App) {
  check_first_arrow(app.game)
  var stopped = copy app
  stopped.obey(:steer(if app.game.carrier.heading is :south { :north } else { :west }))
  stopped.tick()
  check_first_arrow(stopped.game)
  for heading in [Heading.north, :west, :east] {
    var turned = copy stopped
    turned.obey(:steer(heading))
    turned.tick()
    check_first_arrow(turned.game)
  }
}

test "from every spot on a headland, the hint's first arrow gets the carrier moving" {
  var app = at_baxters_box([2, 0, 4].filter(_ => each(true, false)))
  app.run_to_row(:north, lane_row)
  app.obey(:steer(:west))

  // These make the carrier early, in time and late for the boat at the far pier.
  for _ in 0..each(8, 270, 500) { app.tick() }
  houses = copy app.game.route.houses
  for column in houses[baxter].reach.left..=houses[wrigley].reach.right {
    while app.cell().column < column or not app.game.carrier.is_on_foot() {
      app.obey(:steer(:east))
      app.tick()
    }

    expect app.cell() == Cell { column, row: lane_row }
    check_spot(app)
    var down = copy app, row = lane_row + 1
    while app.game.route.ground_at(Cell { column, row }).is_footing() {
      down.run_to_row(:south, row)
      while not down.game.carrier.is_on_foot() { down.tick() }
      check_spot(down)
      row += 1
    }
  }
}
