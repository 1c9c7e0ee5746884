import ./boat { Pace }
import ./helpers/pilot { Pilot }
import ./helpers/route_1 { kowalski }
import ./space

// Plays a whole route, and shows the game to `watch` before each tick.
fn play(pace: Pace, take pilot: Pilot, watch: fn(Game)) {
  var game = Game.new(1, pace)
  while not game.is_over() {
    pilot.act(edit game)
    watch(game)
    _ = game.tick()
  }
}

test "the houses are announced a stop at a time, and leave the list as they're served" {
  var lists = List<List<HouseId>>()
  play(:weekday, Pilot {}, game => {
    due = houses_due(game)
    if not due.is_empty() { lists.push_unique(due) }
  })

  expect "{lists}" == "[[0], [1], [2, 3, 4], [3, 4], [4], [5], [6, 7, 8], [7, 8], [8], [9]]"
}

test "while the countdown runs, a leap from the end of the pier finds the deck" {
  play(each(Pace.all), Pilot { stays_ashore: each(true, false), hesitation: each(0, 30) }, game => {
    if boarding_window(game) is some(:closes_in(ticks)) and game.carrier.is_on_foot() {
      pier = next_pier(game) else panic("a window belongs to a pier")
      column = max(pier.area.left, game.carrier.at.cell().column)
      for delay in [0, ticks] {
        later = game.route.course.boat_at((game.ticks + delay + 12) * game.pace.speed, game.pace)
        expect later.covers(space.Cell { column, row: 14 }.center())
      }
    }
  })
}

test "beside a boat that's running straight, the countdown ends at most two ticks early" {
  play(each(Pace.all), Pilot {}, game => {
    if boarding_window(game) is some(:closes_in(ticks))
        and game.route.piers.any(pier => pier.area.has(game.carrier.at.cell())) {
      later = game.route.course.boat_at((game.ticks + ticks + 3 + 12) * game.pace.speed, game.pace)
      spot = space.Cell { ..game.carrier.at.cell(), row: 14 }
      if later.heading.y == 0 { expect not later.covers(spot.center()) }
    }
  })
}

// Sees a jump through, and checks all that's said on the way against how it ends.
fn check_flight(take game: Game) {
  var said = List<(Text, Window?)>()
  while game.carrier.stance is :airborne(_, _) {
    said.push((hint(game), boarding_window(game)))
    _ = game.tick()
  }

  for (text, window) in said {
    if game.carrier.is_aboard() {
      expect not text.contains("Missed") and window != some(:closed)
    }

    if text.contains("land running") { expect game.carrier.stance is :running }
    if text.contains("skid") { expect game.carrier.stance is :skidding(_, _) }

    // Directions are no use to someone who won't come down ashore, and Space does nothing in the
    // air.
    if text.chars.any(char => char is '↑' | '↓' | '→') {
      expect game.carrier.stance is not :aboard(_) | :swimming(_)
    }

    expect not text.contains("Space leaps") and text.char_count() <= 52
  }
}

test "whenever Space is pressed, what's said in the air is true of where the jump ends" {
  pilot = Pilot { stays_ashore: each(true, false), hesitation: each(0, 30, 200) }
  play(each(Pace.all), pilot, game => {
    var jumped = copy game
    _ = jumped.obey(:jump)
    check_flight(jumped)
  })
}

test "a hint fits beside the countdown" {
  play(:express, Pilot { stays_ashore: each(true, false), hesitation: each(0, 200) }, game => {
    expect hint(game).char_count() <= 52
  })
}

test "someone who boards early at the prow is told of the next house straight away" {
  play(each(Pace.all), Pilot {}, game => {
    if game.carrier.is_aboard() {
      expect houses_due(game).is_empty() == game.mail.is_delivered(kowalski)
    }
  })
}
