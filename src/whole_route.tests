// Tests that play a route from start to finish.
import ./advice
import ./boat { Pace }
import ./day { Day }
import ./game { Game }
import ./helpers/pilot { Pilot }
import ./helpers/strays { Stray, StrayKeys }
import ./route { RouteNumber, last_drawn_route }

// Returns the letters delivered, the letters collected and the times fished out.
fn tally(
  number: RouteNumber,
  pace: Pace,
  take pilot: Pilot,
  day: Day = :monday,
) -> (Int, Int, Int) {
  var game = Game.new(number, pace, day)
  while not game.is_over() { pilot.play_tick(edit game) }
  (game.mail.delivered(), game.mail.collected(), game.times_fished_out)
}

test "every route that the game draws can be finished dry, with all of its mail, at every pace" {
  expect tally(each(1..=last_drawn_route), each(Pace.all), Pilot {}) == (10, 7, 0)
}

test "so can each later day of its week" {
  day = each(Day.tuesday, :wednesday, :thursday, :friday)
  expect tally(each(1..=last_drawn_route), day.pace, Pilot {}, day) == (10, 7, 0)
}

test "so can a route that has to be asked for by its number" (
  number: RouteNumber,
  pace: Pace,
  day: Day,
) {
  expect tally(number, pace, Pilot {}) == (10, 7, 0)
  expect tally(number, day.pace, Pilot {}, day) == (10, 7, 0)
}

expect tally(Int.max_value(), each(Pace.all), Pilot {}, each(Day.all)) == (10, 7, 0)

test "going back to the boat at every pier misses both lighthouses" {
  (delivered, _, fished_out) = tally(each(1..=5), :weekday, Pilot { stays_ashore: false })
  expect (delivered, fished_out) == (8, 0)
}

test "a second's hesitation at each box is safe on a weekday, but not on the express" {
  number = each(1..=5)
  expect tally(number, :weekday, Pilot { hesitation: 20 }) == (10, 7, 0)
  expect tally(number, :express, Pilot { hesitation: 20 }).2 > 0
}

// The pilot gets the carrier onto the piers, where a stray key has the most to upset.
test "whatever is pressed, the route ends, feet stay on the ground and the tally is true" (
  number: RouteNumber,
  pace: Pace,
  day: Day,
  strays: List<Stray>,
) {
  var game = Game.new(number, pace, day), pilot = Pilot {}, splashes = 0
  var keys = StrayKeys.new(strays)
  while not game.is_over() {
    if keys.tick(counts: not game.carrier.is_aboard()) is some(stray) {
      _ = game.obey(stray)
    } else {
      pilot.act(edit game)
    }

    if game.tick() is some(:moved(:splashed)) { splashes += 1 }
    ground = game.route.ground_at(game.carrier.at.cell())
    match game.carrier.stance {
      :aboard(_) => expect ground is :water
      :airborne(_, _) => {}
      :swimming(_) => expect ground is :water
      else => expect ground.is_footing()
    }

    expect game.ticks < 4000
  }

  expect game.times_fished_out == splashes
  expect game.mail.aboard.size + game.mail.satchel.size + game.mail.posted.size == 17
}

// Waits for what a skip should bring, going by the first house that's named after "Next:".
fn after_waiting(take game: Game) -> Game {
  next = advice.houses_due(game).first()
  first_plank = game.route.piers.first_where(pier => some(pier.house) == next)?.area.left
  while game.carrier.is_aboard() and not game.is_over() {
    if first_plank is some(column) and column - game.boat().bow.cell().column <= 15 { break }
    _ = game.tick()
  }

  game
}

test "wherever a skip is asked for, it's the same as waiting" (
  number: RouteNumber,
  pace: Pace,
  day: Day,
  stays_ashore: Bool,
  strays: List<Stray>,
) {
  var game = Game.new(number, pace, day), pilot = Pilot { stays_ashore }
  var keys = StrayKeys.new(strays)
  while not game.is_over() {
    if keys.tick() is some(stray) { _ = game.obey(stray) }
    if game.ticks % 7 == 0 {
      var skipped = copy game
      expect skipped.skip() == (skipped != game) and skipped == after_waiting(game)
    }

    pilot.play_tick(edit game)
  }
}

test "someone who skips every ride can still finish dry, with all of the mail" (
  number: RouteNumber,
  pace: Pace,
  day: Day,
) {
  var game = Game.new(number, pace, day), pilot = Pilot {}
  while not game.is_over() {
    if not game.skip() { pilot.play_tick(edit game) }
  }

  expect (game.mail.delivered(), game.mail.collected(), game.times_fished_out) == (10, 7, 0)
}
