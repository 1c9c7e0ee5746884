// Tests that play route 1's first headland, and read the line under the lake as a new player does.
import ./advice
import ./app { App }
import ./carrier { landing_from }
import ./mail { HouseId, Letter }
import ./route { beach_row }

// Their keys are 2, 0 and 4. Ito has the lighthouse.
const baxter = 2
const ito = 3
const wrigley = 4

fn App.line(self) -> Text { @fresh_news() else advice.hint(@game) }

fn App.press(edit self, key: Int) { @obey(:pick((key + 9) % 10)) }

// Presses Enter, and lets the swap finish.
fn App.enter(edit self) {
  @obey(:swap)
  while not @game.carrier.is_on_foot() { @tick() }
}

fn App.run_to_row(edit self, row: Int) {
  while @game.carrier.at.cell().row != row { @tick() }
}

fn App.contents(self, box: HouseId) -> List<Letter> {
  @game.mail.posted.filter(each => each.box == box).map(each => each.letter)
}

// Packs with these keys, and lands on Baxter's pier.
fn on_baxters_pier(keys: [Int]) -> App {
  var app = App.new(1)
  app.cast_off(:weekday)
  for key in keys { app.press(key) }
  while landing_from(app.game.boat()).cell().column <= app.game.route.houses[baxter].reach.left {
    app.tick()
  }

  app.obey(:jump)
  while not app.game.carrier.is_on_foot() { app.tick() }
  app
}

// Goes on to the top plank, which is the first place that the box is in reach.
fn at_baxters_box(keys: [Int]) -> App {
  var app = on_baxters_pier(keys)
  app.run_to_row(beach_row)
  app
}

test "a parcel that's taken back costs no other, and the message says whose it is" {
  var app = at_baxters_box([0, 4])
  app.enter()
  expect app.contents(baxter) == [Letter.parcel(ito)]
  expect app.line() == "That isn't Baxter's! Enter takes it back."
  app.enter()
  expect app.contents(baxter).is_empty() and app.game.mail.carried() == [wrigley, ito]
  expect app.line() == "Took back Ito's parcel."
}

test "an empty hand takes a parcel back too" {
  var app = at_baxters_box([0])
  app.enter()
  app.enter()
  expect app.contents(baxter).is_empty() and app.game.mail.carried() == [ito]
  expect app.line() == "Took back Ito's parcel."
}

test "after packing in the wrong order, a misdelivery can be undone and put right" {
  var app = at_baxters_box([4, 0, 2])
  app.enter()
  expect app.contents(baxter) == [Letter.parcel(wrigley)] and app.game.mail.delivered() == 0
  app.enter()
  expect app.contents(baxter).is_empty() and app.game.mail.carried() == [ito, baxter, wrigley]
  app.press(2)
  app.enter()
  expect app.game.mail.is_delivered(baxter)
}

test "with the right parcel in hand, one swap takes the wrong one back and delivers" {
  var app = at_baxters_box([0, 2])
  app.enter()
  expect app.contents(baxter) == [Letter.parcel(ito)]
  app.enter()
  expect app.contents(baxter) == [Letter.parcel(baxter)] and app.game.mail.carried() == [ito]
  expect app.game.mail.delivered() == 1 and app.line() == "Delivered to Baxter!"
}
