// Tests that play a route from start to finish.
import ./boat { Pace }
import ./day { Day }
import ./game { Game }
import ./helpers/pilot { Pilot }
import ./helpers/strays { Stray, StrayKeys }
import ./route { RouteNumber, last_drawn_route }

// Returns the letters delivered, the letters collected and the times fished out.
fn tally(
  number: RouteNumber,
  pace: Pace,
  take pilot: Pilot,
  day: Day = :monday,
) -> (Int, Int, Int) {
  var game = Game.new(number, pace, day)
  while not game.is_over() { pilot.play_tick(edit game) }
  (game.mail.delivered(), game.mail.collected(), game.times_fished_out)
}

test "every route that the game draws can be finished dry, with all of its mail, at every pace" {
  expect tally(each(1..=last_drawn_route), each(Pace.all), Pilot {}) == (10, 7, 0)
}

test "so can each later day of its week" {
  day = each(Day.tuesday, :wednesday, :thursday, :friday)
  expect tally(each(1..=last_drawn_route), day.pace, Pilot {}, day) == (10, 7, 0)
}

test "so can a route that has to be asked for by its number" (
  number: RouteNumber,
  pace: Pace,
  day: Day,
) {
  expect tally(number, pace, Pilot {}) == (10, 7, 0)
  expect tally(number, day.pace, Pilot {}, day) == (10, 7, 0)
}

expect tally(Int.max_value(), each(Pace.all), Pilot {}, each(Day.all)) == (10, 7, 0)

test "going back to the boat at every pier misses both lighthouses" {
  (delivered, _, fished_out) = tally(each(1..=5), :weekday, Pilot { stays_ashore: false })
  expect (delivered, fished_out) == (8, 0)
}

test "a second's hesitation at each box is safe on a weekday, but not on the express" {
  number = each(1..=5)
  expect tally(number, :weekday, Pilot { hesitation: 20 }) == (10, 7, 0)
  expect tally(number, :express, Pilot { hesitation: 20 }).2 > 0
}

// The pilot gets the carrier onto the piers, where a stray key has the most to upset.
test "whatever is pressed, the route ends, feet stay on the ground and the tally is true" (
  number: RouteNumber,
  pace: Pace,
  day: Day,
  strays: List<Stray>,
) {
  var game = Game.new(number, pace, day), pilot = Pilot {}, splashes = 0
  var keys = StrayKeys.new(strays)
  while not game.is_over() {
    if keys.tick(counts: not game.carrier.is_aboard()) is some(stray) {
      _ = game.obey(stray)
    } else {
      pilot.act(edit game)
    }

    if game.tick() is some(:moved(:splashed)) { splashes += 1 }
    ground = game.route.ground_at(game.carrier.at.cell())
    match game.carrier.stance {
      :aboard(_) => expect ground is :water
      :airborne(_, _) => {}
      :swimming(_) => expect ground is :water
      else => expect ground.is_footing()
    }

    expect game.ticks < 4000
  }

  expect game.times_fished_out == splashes
  expect game.mail.aboard.size + game.mail.satchel.size + game.mail.posted.size == 17
}
