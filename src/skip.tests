// Skipping the ride with f: against a model that waits, and then on the screen. Where a single skip
// stops is in game.tests.
import ./advice
import ./boat { Pace }
import ./day { Day }
import ./game { Game }
import ./helpers/pilot { Pilot }
import ./helpers/player { Player, after_pressing }
import ./helpers/route_1 { baxter, ito, lindgren, wrigley }
import ./helpers/strays { Stray, StrayKeys }
import ./route { RouteNumber }

// Waits for what a skip should bring, going by the first house that's named after "Next:".
fn after_waiting(take game: Game) -> Game {
  next = advice.houses_due(game).first()
  first_plank = game.route.piers.first_where(pier => some(pier.house) == next)?.area.left
  while game.carrier.is_aboard() and not game.is_over() {
    if first_plank is some(column) and column - game.boat().bow.cell().column <= 15 { break }
    _ = game.tick()
  }

  game
}

test "wherever a skip is asked for, it's the same as waiting" (
  number: RouteNumber,
  pace: Pace,
  day: Day,
  stays_ashore: Bool,
  strays: List<Stray>,
) {
  var game = Game.new(number, pace, day), pilot = Pilot { stays_ashore }
  var keys = StrayKeys.new(strays)
  while not game.is_over() {
    if keys.tick() is some(stray) { _ = game.obey(stray) }
    if game.ticks % 7 == 0 {
      var skipped = copy game
      expect skipped.skip() == (skipped != game) and skipped == after_waiting(game)
    }

    pilot.play_tick(edit game)
  }
}

test "someone who skips every ride can still finish dry, with all of the mail" (
  number: RouteNumber,
  pace: Pace,
  day: Day,
) {
  var game = Game.new(number, pace, day), pilot = Pilot {}
  while not game.is_over() {
    if not game.skip() { pilot.play_tick(edit game) }
  }

  expect (game.mail.delivered(), game.mail.collected(), game.times_fished_out) == (10, 7, 0)
}

fn Player.bow(self) -> Int { @app.game.boat().bow.cell().column }

// Returns what's drawn at this column of the lake, half way down the piers. The view has the
// carrier at the screen's column 32.
fn Player.glyph_at(edit self, column: Int) -> Char {
  @screen().lines()[11].char_list()[32 + column - @app.game.carrier.at.cell().column]
}

test "f brings the first pier into view at once, and play goes on at the usual pace" {
  (pace, ticks_to_jump) = each(("1", 80), ("2", 60), ("3", 50))
  var player = after_pressing(pace)
  player.pack([lindgren])
  player.press("f")
  expect player.bow() == 42 and player.screen().contains("Satchel: [Lindgren]")
  expect player.glyph_at(56) != '═' and player.glyph_at(57) == '═'
  skipped_to = player.app.game.ticks
  player.wait(ticks_to_jump)
  expect player.app.game.ticks == skipped_to + ticks_to_jump
  player.press(" ")
  player.wait(12)
  expect player.app.game.route.piers[0].area.has(player.app.game.carrier.at.cell())
  expect player.app.game.carrier.is_on_foot()
}

fn Player.play_until_aboard_after(edit self, deliveries: Int) {
  @play_until(Pilot {}, game => game.mail.delivered() == deliveries and game.carrier.is_aboard())
}

test "the walk to the bow goes on during a skip, and the news fades" {
  var player = after_pressing("2")
  player.play_until_aboard_after(1)
  expect player.app.game.carrier.stance is :aboard(astern) and astern > 0
  expect player.screen().contains("Safe aboard!")
  player.press("f")
  expect player.app.game.carrier.stance == :aboard(0) and player.bow() == 103
  screen = player.screen()
  expect screen.contains("Next: Holt  ") and screen.contains("Delivered 1/10   Collected 1/7")
  expect not screen.contains("Safe aboard!")
}

test "a skip keeps the order of the satchel, and rounds a headland" {
  var player = after_pressing("2")
  player.play_until_aboard_after(2)
  player.pack([baxter, ito, wrigley])
  player.press("f")
  expect player.bow() == 160 and player.screen().contains("Satchel: [Baxter] Ito Wrigley")
  while player.bow() < 186 { player.wait(1) }
  expect player.screen().contains("Next: Wrigley  ")
  player.press("f")
  expect player.bow() == 246 and player.screen().contains("Satchel: [Baxter] Ito Wrigley")

  // The view is low, to show the stern as the boat turns in, so just the pier's end is in sight.
  expect player.screen().contains(" MAIL ")
  expect player.screen().lines()[2].char_list()[47..52] == "═════".char_list()
}

test "on Thursday, a skip ends with the pier still in the fog" {
  var player = after_pressing("w")
  player.stay_aboard_for(3)
  player.press("f")
  expect player.bow() == 42
  while player.bow() < 45 {
    expect player.glyph_at(57) == '░'
    player.wait(1)
  }

  expect player.glyph_at(57) == '═'
}

fn Player.expect_no_skip(edit self) {
  (app, screen) = (copy @app, @screen())
  @press("f")
  expect @app == app and @screen() == screen
}

test "f does nothing in the air, on a pier or in the lake" {
  var player = after_pressing("2f")
  player.wait(60)
  player.press(" ")
  player.expect_no_skip()
  player.wait(60)
  expect player.app.game.carrier.stance is :standing
  player.expect_no_skip()

  player = after_pressing("2 ")
  player.expect_no_skip()
  player.wait(12)
  expect player.app.game.carrier.stance is :swimming(_)
  player.expect_no_skip()
}

test "f does nothing on the title, in a pause or at a question" {
  var player = after_pressing(each("", "2p", "wpnw"))
  player.expect_no_skip()
}

test "after the last pier, f brings the report that waiting would, and then does nothing" {
  var player = after_pressing(each("2", "w"))
  player.play_until_aboard_after(10)
  var patient = copy player.app
  while patient.screen is :playing { patient.tick() }
  player.press("f")
  expect player.app == patient
  screen = player.screen()
  expect screen.contains("delivered    10 of 10") and screen.contains("collected   7 of 7")
  expect screen.contains("Times fished out     0")
  player.expect_no_skip()
}

test "with f held down, the boat still sails by every pier at its own pace" {
  var player = after_pressing("3"), sailed_by = List<Int>()
  while player.app.screen is :playing {
    player.press("ff")
    sailed_by.push(player.bow())
    player.wait(1)
  }

  for pier in player.app.game.route.piers {
    for column in pier.area.left - 15..=pier.area.left { expect sailed_by.has(column) }
  }
}
